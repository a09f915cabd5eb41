// Reads a chart from CSV. The first row names the traits, the second has their costs, and each of
// the rest is a species.
import csv
import unicode
import ./chart { Amount, Chart, Range, Species, Trait, max_species, no, yes }
import ./names
import ./readings

// What's wrong with a file. It has no line if it's about the file as a whole.
pub data Mistake { line: Size?, message: Text }

type Row { line: Size, cells: List<Text> }

const name_column = 0
const frequency_column = 1
const first_trait_column = 2

fn Row.mistake(self, message: Str) -> Mistake { Mistake { line: @line, message } }

fn Row.has_label(self, column: Size, label: Str) -> Bool {
  @cells.get(column) is some(cell) and cell.equals_no_case_ascii(label)
}

// Returns the file's text, or fails with the line of the first byte that isn't UTF-8.
pub fn decode(contents: [u8]) -> Str {
  if contents.find_invalid_utf8() is some(at) {
    line = contents[..at].count(byte => byte == '\n') + 1
    fail Mistake { line, message: "the file has to be saved as UTF-8" }
  }

  contents.utf8() else panic("no byte is invalid")
}

// Leaves out the rows that have nothing in them, which a spreadsheet writes as bare commas.
fn read_rows(text: Str) -> List<Row> {
  strict = csv.repair(text, ',', csv.Leniency { trim_around_quotes: true })
  var reader = csv.reader(strict, ','), rows = List<Row>()
  while (reader.next() catch e { fail Mistake { line: e.line, message: "{e.kind.message()}" } }) {
    cells: List<Text> = reader.row.map(cell => copy unicode.trim(cell))
    if cells.any(cell => not cell.is_empty()) { rows.push(Row { line: reader.line, cells }) }
  }

  rows
}

// Whether no name is blank, and no two differ only in case, spacing or invisible characters.
spec fn are_usable(listed: [Text]) -> Bool {
  every at, name in listed {
    not names.as_seen(name).is_empty()
      and every earlier in listed[..at] { names.key(earlier) != names.key(name) }
  }
}

// Names are all that a reader of the key has to go by, so each has to be printable and distinct.
fn read_name(row: Row, column: Size, noun: Str, edit taken: Set<Text>) -> Text {
  name = row.cells[column]
  if names.as_seen(name).is_empty() {
    fail row.mistake("the {noun} in column {column + 1} has no name")
  }

  if name.chars.any(char => char.is_unsafe_to_print()) {
    fail row.mistake("the name in column {column + 1} has a line break or a control character")
  }

  if not taken.add(names.key(name)) { fail row.mistake("the {noun} \"{name}\" is listed twice") }

  name
}

fn is_written_as_zero(number: Str) -> Bool {
  not number.lower_ascii().cut('e').0.bytes.any(byte => byte is '1'..='9')
}

table BadAmount | rule: Str {
  out_of_range  | "a number from 0 to 1e18"
  too_small     | "0 or at least 1e-300"
}

fn parse_amount(number: Str) -> Amount {
  some(some(amount)) =
    number.to_float().map(value => Amount.of(value)) else fail BadAmount.out_of_range

  // Much below this, a float loses digits and then becomes 0, so only the text can tell.
  if amount < 1e-300 and not is_written_as_zero(number) { fail BadAmount.too_small }

  amount
}

fn Row.bad_amount(self, column: Size, what: Str, problem: BadAmount) -> Mistake {
  @mistake("{what} has to be {problem.rule}, and not \"{@cells[column]}\"")
}

fn read_cost(costs: Row, column: Size, trait_name: Str) -> Amount {
  parse_amount(costs.cells[column]) catch problem {
    fail costs.bad_amount(column, "the cost of {trait_name}", problem)
  }
}

// Returns the number in a frequency's cell, and whether a percent sign follows it.
fn split_sign(cell: Str) -> (Str, Bool) {
  number = cell.strip_suffix("%") else return (cell, false)
  (unicode.trim(number), true)
}

// 0.3 beside 40% could mean 0.3% or 30%, so each row has to have the sign if the first one does.
fn read_frequency(row: Row, first: Row) -> Amount {
  proved require row.cells.size >= first_trait_column and first.cells.size >= first_trait_column

  (number, has_sign) = split_sign(row.cells[frequency_column])
  frequency = parse_amount(number) catch problem {
    fail row.bad_amount(frequency_column, "the frequency of {row.cells[name_column]}", problem)
  }

  (_, first_has_sign) = split_sign(first.cells[frequency_column])
  if has_sign != first_has_sign {
    (signed, bare) = if has_sign { (row, first) } else { (first, row) }
    fail row.mistake(
      "the frequency of {signed.cells[name_column]} has a % sign and that of "
        + "{bare.cells[name_column]} hasn't, so put one on every frequency or on none"
    )
  }

  frequency
}

fn read_species(rows: [Row]) -> List<Species> {
  proved require every row in rows { row.cells.size >= first_trait_column }
  claim if succeeds { result.size == rows.size }
  claim if succeeds {
    are_usable(result.map(one => one.name)) and any one in result { one.frequency != 0.0 }
  }

  var taken = Set<Text>(), species = List<Species>()
  for row in rows {
    // The names so far are usable, and a new one differs from them because they are all taken.
    invariant are_usable(species.map(one => one.name))
    invariant every one in species { taken.has(names.key(one.name)) }

    name = read_name(row, name_column, "species", edit taken)
    species.push(Species { name, frequency: read_frequency(row, rows[0]) })
  }

  if species.all(one => one.frequency == 0.0) {
    fail Mistake { line: none, message: "at least one species needs a frequency above 0" }
  }

  species
}

table feature_range(word: Str) -> Range? {
  "yes"    => Range { low: yes, high: yes }
  "no"     => Range { low: no, high: no }
  "either" => Range { low: yes, high: no }
  else     => none
}

fn Row.bad_cell(self, column: Size, trait_name: Str, problem: Str) -> Mistake {
  @mistake("{trait_name} of {@cells[name_column]}: \"{@cells[column]}\" {problem}")
}

fn read_feature(name: Str, cost: Amount, rows: [Row], column: Size) -> Trait {
  ranges = rows.map(row => {
    feature_range(row.cells[column].lower_ascii())
      else fail row.bad_cell(column, name, "isn't yes, no or either")
  })

  Trait { name, cost, kind: :feature, ranges }
}

fn read_measurement(name: Str, cost: Amount, rows: [Row], column: Size) -> Trait {
  proved require every row in rows { column < row.cells.size }

  ends = rows.map(row => {
    readings.parse_ends(row.cells[column])
      else fail row.bad_cell(column, name, "isn't a number or a range such as 62-70")
  })

  var places: Size = 0, ranges = List<Range>()
  for at, (low, high) in ends {
    invariant every done in ends[..at] { done.0.places <= places and done.1.places <= places }

    places = max(places, max(low.places, high.places))
  }

  for at, row in rows {
    (some(low), some(high)) = (ends[at].0.in_steps(places), ends[at].1.in_steps(places))
      else fail row.bad_cell(column, name, "needs over 18 digits at this trait's precision")
    if low > high { fail row.bad_cell(column, name, "has its larger end first") }
    ranges.push(Range { low, high })
  }

  Trait { name, cost, kind: :measurement(places), ranges }
}

// The cells of a column vote on its kind, so that a slip is blamed on its own cell and not on the
// others.
fn is_feature(rows: [Row], column: Size) -> Bool {
  numeric = rows.count(row => row.cells[column].bytes.any(byte => byte.is_digit()))
  rows.count(row => feature_range(row.cells[column].lower_ascii()) is not none) >= numeric
}

fn read_traits(header: Row, costs: Row, rows: [Row]) -> List<Trait> {
  proved require costs.cells.size == header.cells.size
  proved require every row in rows { row.cells.size == header.cells.size }
  claim if succeeds {
    every one in result { one.ranges.size == rows.size }
  }

  claim if succeeds { are_usable(result.map(one => one.name)) }

  var taken = Set<Text>(), traits = List<Trait>()
  for column in first_trait_column..header.cells.size {
    invariant are_usable(traits.map(one => one.name))
    invariant every one in traits { taken.has(names.key(one.name)) }

    name = read_name(header, column, "trait", edit taken)
    cost = read_cost(costs, column, name)
    traits.push(
      if is_feature(rows, column) {
        read_feature(name, cost, rows, column)
      } else {
        read_measurement(name, cost, rows, column)
      }
    )
  }

  traits
}

pub fn parse(text: Str) -> Chart {
  claim never panics
  claim terminates

  // A chart that's accepted has usable names, and some species that's met.
  claim if succeeds {
    are_usable(result.species.map(species => species.name))
      and are_usable(result.traits.map(column => column.name))
      and any species in result.species { species.frequency != 0.0 }
  }

  rows = read_rows(text)
  header = rows.first() else fail Mistake { line: none, message: "the file is empty" }
  if not (header.has_label(name_column, "species")
      and header.has_label(frequency_column, "frequency")) {
    fail header.mistake("the first row has to begin with \"species,frequency\"")
  }

  if rows.first_where(row => row.cells.size != header.cells.size) is some(row) {
    fail row.mistake("expected {header.cells.size} cells, but found {row.cells.size}")
  }

  if rows.get(1) is some(row)
      and not (row.has_label(name_column, "cost") and row.has_label(frequency_column, "")) {
    fail row.mistake("the second row has to begin with \"cost,,\" and give each trait's cost")
  }

  if rows.size <= 2 {
    fail Mistake { line: none, message: "the file lists no species" }
  }

  species_rows = rows[2..]
  if species_rows.get(max_species) is some(row) {
    fail row.mistake(
      "a key can have at most {max_species} species, and this file has {species_rows.size}"
    )
  }

  Chart { species: read_species(species_rows), traits: read_traits(header, rows[1], species_rows) }
}
