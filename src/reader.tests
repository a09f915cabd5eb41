// Reads a printed key as a naturalist would, and puts it in the model's terms. It uses none of the
// program's code.
import ./model { Specimen }
import ./sheet { Sheet }

// `shares` are as they're printed, such as "95" or "<1".
pub type Destination = go_to(Int) | species(List<Int>, shares: List<Text>)

// One printed lead, such as "2a  wing: 6.2 or less  -> Blue Tit or Coal Tit".
pub data PrintedLead { trait_index: Int, condition: Text, destination: Destination }

pub data PrintedPair { species: List<Int>, extent: Text }

pub data PrintedKey {
  cost: F64,
  notes: List<Text>,
  start: Destination,
  why_no_question: Text = "",
  leads: Map<Text, PrintedLead>,
  pairs: List<PrintedPair>,
  risks: List<Text>,  // the lines under "Not always named first"
}

fn number_in(text: Str) -> Int { text.to_int() else panic("{text} isn't a number") }

fn between(text: Str, start: Str, end: Str) -> Str? { text.strip_prefix(start)?.strip_suffix(end) }

// A reader takes the key's own words in any capitals.
fn after_words(text: Str, words: Str) -> Str? {
  if text.lower_ascii().starts_with(words) { text[words.size..] } else { none }
}

// Returns the first name in a list, and all that follows it. Outside quotes, whatever looks like a
// joiner or a share is taken for one.
fn first_name(list: Str, joiner: Str) -> (Text, Str) {
  var rest = list.strip_prefix(`"`) else {
    item = list[..list.lower_ascii().find_bytes(joiner) else list.size]
    name = if item.ends_with("%)") { item.cut_last('(').0.trim_end() } else { item }
    return (name, list[name.size..])
  }

  var name = ""
  loop {
    (part, some(after)) = rest.cut('"') else panic("{list} has no closing quote")
    name.add(part)
    rest = after.strip_prefix(`"`) else return (name, after)
    name.push('"')
  }
}

// Returns the species in a list, and their shares.
fn read_species(sheet: Sheet, list: Str, joiner: Str) -> (List<Int>, List<Text>) {
  var listed = List<Int>(), shares = List<Text>(), rest = list
  loop {
    (name, after_name) = first_name(rest, joiner)
    listed.push(sheet.species.find(name) else panic("{name} isn't a species"))
    rest = after_name
    if rest.strip_prefix(" (")?.cut_text("%)") is some((share, some(after_share))) {
      shares.push(share)
      rest = after_share
    }

    if rest.is_empty() { return (listed, shares) }
    rest = after_words(rest, joiner) else panic("{list} has more after {name}")
  }
}

fn read_destination(sheet: Sheet, text: Str) -> Destination {
  if after_words(text, "go to ") is some(number) { return :go_to(number_in(number)) }
  (listed, shares) = read_species(sheet, text, " or ")
  :species(listed, shares)
}

fn read_lead(sheet: Sheet, line: Str) -> (Text, PrintedLead) {
  (label, some(rest)) = line.trim().cut_text("  ") else panic("{line} has no label")
  (question, some(destination)) = rest.cut_text("  -> ") else panic("{line} leads nowhere")
  (name, some(condition)) = question.cut_last(':') else panic("{line} has no condition")
  trait_index = sheet.traits.find(name) else panic("{name} isn't a trait")
  (
    label,
    PrintedLead {
      trait_index,
      condition: condition.trim(),
      destination: read_destination(sheet, destination),
    },
  )
}

fn read_pairs(sheet: Sheet, section: Str) -> List<PrintedPair> {
  if section == "Every pair of species can be told apart." { return [] }
  lines = section.lines()
  expect lines.size > 1 and lines[0] == "Pairs that no trait reliably separates:"
  lines[1..].map(line => {
    words = between(line, "  ", " can be told apart)") else panic("{line} isn't a pair")
    (names, some(extent)) = words.cut_last('(') else panic("{line} doesn't say how alike they are")
    (species, []) = read_species(sheet, names.trim_end(), " and ") else panic("{line} has a share")
    PrintedPair { species, extent }
  })
}

fn read_risks(section: Str) -> List<Text> {
  lines = section.lines()
  expect lines.size > 1 and lines[0] == "Not always named first:"
  lines[1..].map(line => copy line)
}

pub fn read_key(sheet: Sheet, printed: Str) -> PrintedKey {
  (heading, couplets, pairs, risks) = match printed.split_text("\n\n").list() {
    [heading, couplets, pairs, _] => (heading, couplets, pairs, List<Text>())
    [heading, couplets, pairs, risks, _] => (heading, couplets, pairs, read_risks(risks))
    else => panic("{printed} isn't a key")
  }

  title = "Key to {sheet.species.size} species, with an expected cost of "
  var key = PrintedKey {
    cost: heading.lines()[0].strip_prefix(title)?.to_float() else panic("{heading} has no cost"),
    notes: heading.lines()[1..].map(line => copy line),
    start: :go_to(1),
    leads: Map(),
    pairs: read_pairs(sheet, pairs),
    risks,
  }

  if between(couplets, "No question ", ".")?.cut_text(". Every specimen is ")
      is some((reason, some(names))) {
    key.why_no_question = reason
    key.start = read_destination(sheet, names)
  } else {
    key.leads = Map.of(couplets.lines(), line => read_lead(sheet, line))
    expect key.leads.size == couplets.lines().size
  }

  key
}

// It has to be true of all the steps that the specimen's reading stands for, or of none.
pub fn PrintedLead.is_true_of(self, sheet: Sheet, specimen: Specimen) -> Bool {
  (reading, scale) = (specimen.readings[@trait_index], sheet.scales[@trait_index])
  if sheet.world.columns[@trait_index].is_feature {
    return reading == (["yes", "no"].find(@condition) else panic("{@condition} isn't yes or no"))
  }

  (limit, is_upper) = match @condition.words().list() {
    [number, "or", "less"] => (number, true)
    ["more", "than", number] => (number, false)
    else => panic("{@condition} isn't a condition")
  }

  expect (limit.cut('.').1 else "").size == scale.places
  steps = number_in(limit.replace(".", ""))
  expect (scale.first_step(reading) <= steps) == (scale.last_step(reading) <= steps)
  (scale.first_step(reading) <= steps) == is_upper
}

// Returns the labels of the leads that the specimen takes, and the species that it ends up at.
pub fn PrintedKey.walk(self, sheet: Sheet, specimen: Specimen) -> (List<Text>, List<Int>) {
  var path = List<Text>(), destination = @start
  loop {
    number = match destination {
      :go_to(next) => next
      :species(listed, _) => return (path, listed)
    }

    labels: List<Text> = ["{number}a", "{number}b"]
    [label] =
      labels.filter(each => @leads[each].is_true_of(sheet, specimen)) else panic("one lead is true")
    path.push(label)
    destination = @leads[label].destination
    if destination is :go_to(next) { expect next > number }
  }
}
