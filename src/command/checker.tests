// Checks a printed key against the model, in exact integers, by following it with every specimen.
// It sees only what the program prints.
import ../main { printed_key }
import ../model { can_narrow, species_among }
import ../reader { Destination, PrintedKey }
import ../sheet { Sheet }

// The lines that should say how finely to take each measurement.
pub fn notes_for(sheet: Sheet, key: PrintedKey) -> List<Text> {
  var notes = List<Text>()
  for t, column in sheet.world.columns {
    if column.is_feature or not key.leads.any((_, lead) => lead.trait_index == t) { continue }
    places = sheet.scales[t].places
    step = if places == 0 { "1" } else { "0.{1.zero_pad(places)}" }
    notes.push("Measure {sheet.traits[t]} to the nearest {step}.")
  }

  notes
}

// Checks every path from this couplet on, given the specimens that reach it.
pub fn check_questions(
  sheet: Sheet,
  key: PrintedKey,
  number: Int,
  reached: [model.Specimen],
  paid: [Int],
) {
  pair = [key.leads["{number}a"], key.leads["{number}b"]]
  sides = pair.map(lead => reached.filter(specimen => lead.is_true_of(sheet, specimen)))
  expect sides.all(side => not side.is_empty())
  expect species_among(sides[0]) != species_among(sides[1])

  (asked, columns) = (pair[0].trait_index, sheet.world.columns)
  for t, column in columns {
    comes_first = paid.has(t) or (column.cost == 0 and columns[asked].cost > 0)
    if comes_first and not paid.has(asked) { expect not can_narrow(reached, t) }
  }

  for side, lead in pair {
    :go_to(next) = lead.destination else continue
    check_questions(sheet, key, next, sides[side], paid + [asked])
  }
}

// What's found by following a printed key. `named_first` adds up each species' chances.
data Findings {
  cost: Int = 0,
  named_first: List<Int>,
  behind: Set<Int> = Set(),
  couplets: Set<Int> = Set(),
}

// The ending that a key with --sure should have where these specimens arrive.
fn expected_ending(world: model.World, reached: [model.Specimen]) -> Destination {
  listed = species_among(reached)
    .keys()
    .sorted_by(species => (-world.weight_of(species, reached), species))
  total = reached.sum(specimen => specimen.weight)
  if listed.size == 1 or total == 0 { return :species(listed, []) }
  shares: List<Text> = listed.map(species => {
    match (200 * world.weight_of(species, reached) + total) / (2 * total) {
      0 => "<1"
      100 => ">99"
      percent => "{percent}"
    }
  })

  :species(listed, shares)
}

// Checks every path from here on, given the specimens that arrive.
fn check_sure_paths(
  sheet: Sheet,
  key: PrintedKey,
  percent: Int,
  destination: Destination,
  reached: [model.Specimen],
  paid: [Int],
  edit found: Findings,
) {
  world = sheet.world
  is_midway = paid.any(t => can_narrow(reached, t))
  is_done = every t in 0..world.columns.size { not can_narrow(reached, t) }
  if is_done or (not is_midway and world.is_sure(reached, percent)) {
    expect destination == expected_ending(world, reached)
    :species(listed, _) = destination else panic("it's an ending")
    found.named_first[listed[0]] += reached.sum(specimen => specimen.chances[listed[0]])
    found.behind.extend(listed[1..])
    return
  }

  :go_to(number) = destination else panic("the key stops too soon")
  found.couplets.add(number)
  pair = [key.leads["{number}a"], key.leads["{number}b"]]
  sides = pair.map(lead => reached.filter(specimen => lead.is_true_of(sheet, specimen)))
  expect sides.all(side => not side.is_empty()) and sides[0].size + sides[1].size == reached.size
  expect species_among(sides[0]) != species_among(sides[1])

  asked = pair[0].trait_index
  expect paid.has(asked) == is_midway
  weight = reached.sum(specimen => specimen.weight)
  if not is_midway { found.cost += weight * world.columns[asked].cost }

  // Where there are no shares, it goes on as the full key does.
  if weight == 0 and not is_midway { check_questions(sheet, key, number, reached, paid) }

  for side, lead in pair {
    if lead.destination is :go_to(next) { expect next > number }
    check_sure_paths(sheet, key, percent, lead.destination, sides[side], paid + [asked], edit found)
  }
}

fn rounded_down(part: Int, whole: Int) -> Text {
  tenths = 1000 * part / whole
  "{tenths / 10}.{tenths % 10}%"
}

// Checks all that's printed with --sure: where it stops, its endings, its cost and its figures.
pub fn check_sure_key(sheet: Sheet, percent: Int) {
  (world, key) = (sheet.world, printed_key(sheet, "--sure {percent}"))
  specimens = world.specimens()
  var found = Findings { named_first: world.frequencies.map(_ => 0) }
  check_sure_paths(sheet, key, percent, key.start, specimens, [], edit found)
  expect found.cost == world.lowest_sure_total(percent)
  expect (key.cost - world.average(found.cost)).abs() <= 0.000_050_001

  // Every couplet is used, and no two read the same.
  distinct = Set.of(found.couplets.map(number => (key.leads["{number}a"], key.leads["{number}b"])))
  expect 2 * distinct.size == key.leads.size
  if key.leads.is_empty() {
    can_help = any t in 0..world.columns.size { can_narrow(specimens, t) }
    expect key.why_no_question == if can_help { "is needed" } else { "can help" }
  }

  var right = 0, risks = List<Text>()
  for species, name in sheet.species {
    right += world.frequencies[species] * found.named_first[species]
    if not found.behind.has(species) { continue }
    figure = rounded_down(found.named_first[species], specimens.sum(one => one.chances[species]))
    needs_quotes =
      name.lower_ascii().starts_with("go to") or name.starts_with(`"`) or name.ends_with("%)")
    shown = if needs_quotes { `"` + name.replace(`"`, `""`) + `"` } else { name }
    risks.push("  {shown} (first for {figure} of its specimens)")
  }

  overall = rounded_down(right, specimens.sum(specimen => specimen.weight))
  expect key.notes[0]
    == "It stops when {percent}% sure. The first name is right for {overall} of specimens."
  expect key.notes[1..] == notes_for(sheet, key)
  expect key.risks == risks
  expect key.pairs == printed_key(sheet).pairs
}
