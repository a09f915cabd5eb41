// These tests run the real main on a simulated machine.
import server/scenarios { CommandResult, run_command }
import ./model

const tits = """
  species,frequency,crest,wing (mm)
  cost,,1,4
  Crested Tit,5,yes,60-67
  Great Tit,30,no,72-80
  Marsh Tit,8,no,60-67
  Willow Tit,3,no,56-63.5
  """

fn with_tool(scene: fn()) {
  scenarios.run(main, autostart: false, files: [("tits.csv", tits)], scene)
}

fn refusal(exit_code: u8, message: Str) -> CommandResult {
  CommandResult { exit_code, stderr: "idkey: {message}\n" }
}

test "a chart is read from a file or from standard input" with scenarios {
  stdout = """
    Key to 4 species, with an expected cost of 4.3135
    Measure wing (mm) to the nearest 0.1.

    1a  wing (mm): 69.5 or less    -> go to 2
    1b  wing (mm): more than 69.5  -> Great Tit
    2a  wing (mm): 59.9 or less    -> Willow Tit
    2b  wing (mm): more than 59.9  -> go to 3
    3a  wing (mm): 63.5 or less    -> go to 4
    3b  wing (mm): more than 63.5  -> go to 5
    4a  crest: yes                 -> Crested Tit
    4b  crest: no                  -> Marsh Tit or Willow Tit
    5a  crest: yes                 -> Crested Tit
    5b  crest: no                  -> Marsh Tit

    Pairs that no trait reliably separates:
      Marsh Tit and Willow Tit (only some specimens can be told apart)

    The expected cost spreads each species evenly over its range, or half and half for "either".
    A trait is paid for once, however many questions use it.

    """
  with_tool(() => {
    expect run_command("tits.csv") == CommandResult { stdout }
    expect run_command("-", input: tits) == CommandResult { stdout }
  })
}

// Returns what's printed for a chart that's accepted.
fn key_for(chart: Str) -> Text {
  result = run_command("-", input: chart)
  expect result.exit_code == 0 and result.stderr == ""
  result.stdout
}

test "charts that leave nothing to ask" with scenarios {
  with_tool(() => {
    twins = key_for("species,frequency,spots\ncost,,1\nA,1,2-4\nB,1,2-4")
    expect twins.starts_with("Key to 2 species, with an expected cost of 0\n\n")
    expect twins.contains("\nNo question can help. Every specimen is A or B.\n")
    expect twins.contains("\n  A and B (no specimen can be told apart)\n")
    expect key_for("species,frequency\ncost,\nA,1")
      .contains("Every specimen is A.\n\nEvery pair of species can be told apart.\n")
  })
}

test "a small cost isn't rounded to nothing" with scenarios {
  with_tool(() => {
    expect key_for("species,frequency,crest\ncost,,0.00001234\nA,1,yes\nB,1,no")
      .contains("expected cost of 0.00001234\n")
  })
}

// One printed lead, such as "2a  T1: 2 or less  -> S0 or S3".
data PrintedLead { trait_index: Int, condition: Text, destination: Text }

fn number_in(text: Str) -> Int { text.to_int() else panic("{text} isn't a number") }

fn read_leads(printed: Str) -> Map<Text, PrintedLead> {
  var leads = Map<Text, PrintedLead>()
  for line in printed.lines() {
    (question, some(destination)) = line.trim().cut_text("  -> ") else continue
    (label, some(rest)) = question.cut_text("  T") else panic("{line} has no trait")
    (name, some(condition)) = rest.cut_text(": ") else panic("{line} has no condition")
    leads[label] = PrintedLead {
      trait_index: number_in(name),
      condition: condition.trim(),
      destination,
    }
  }

  leads
}

fn PrintedLead.is_true_of(self, specimen: model.Specimen) -> Bool {
  reading = specimen.readings[@trait_index]
  match @condition.words().list() {
    ["yes"] => reading == 0
    ["no"] => reading == 1
    [limit, "or", "less"] => reading <= number_in(limit)
    ["more", "than", limit] => reading > number_in(limit)
    else => panic("{@condition} isn't a condition")
  }
}

// Uses the printed key as a naturalist would, and returns the labels of the leads that were taken.
fn walk(leads: Map<Text, PrintedLead>, specimen: model.Specimen) -> List<Text> {
  var path = List<Text>(), number = 1
  while not leads.is_empty() {
    labels: List<Text> = ["{number}a", "{number}b"]
    [label] = labels.filter(each => leads[each].is_true_of(specimen)) else panic("one lead is true")
    path.push(label)
    next = leads[label].destination.strip_prefix("go to ") else break
    expect number_in(next) > number
    number = number_in(next)
  }

  path
}

test "the printed key names each specimen exactly, at the lowest cost" (seed: u32) with scenarios {
  world = model.random_world(seed)
  var printed = "", total = 0, taken = Set<Text>()
  with_tool(() => printed = key_for(world.csv()))
  leads = read_leads(printed)
  for specimen in world.specimens() {
    path = walk(leads, specimen)
    taken.extend(path)
    names = specimen.species.map(species => "S{species}").join(" or ")
    if path.last() is some(last) {
      expect leads[last].destination == names
    } else {
      expect printed.contains("Every specimen is {names}.\n")
    }

    for t in Set.of(path.map(label => leads[label].trait_index)) {
      total += specimen.weight * world.columns[t].cost
    }
  }

  expect taken.size == leads.size
  expect total == world.lowest_total()
  shown = printed.lines()[0].cut_last(' ').1?.to_float() else panic("the title ends with the cost")
  expect (shown - world.average(total)).abs() <= 0.000_050_001
}

test "the printed pairs are those that share a specimen, and say if they share all" (seed: u32)
    with scenarios {
  world = model.random_world(seed)
  specimens = world.specimens()
  var printed = "", pairs = List<Text>()
  with_tool(() => printed = key_for(world.csv()))
  for first in 0..world.frequencies.size {
    for second in first + 1..world.frequencies.size {
      if not specimens.any(one => one.species.has(first) and one.species.has(second)) { continue }
      share_all = specimens.all(one => one.species.has(first) == one.species.has(second))
      extent = if share_all { "no specimen" } else { "only some specimens" }
      pairs.push("\n  S{first} and S{second} ({extent} can be told apart)")
    }
  }

  expect printed.split_text("\n\n").get(2)
    == if pairs.is_empty() {
      "Every pair of species can be told apart."
    } else {
      "Pairs that no trait reliably separates:{pairs.join("")}"
    }
}

fn species_among(specimens: [model.Specimen]) -> Set<Int> {
  Set.of(specimens.flat_map(specimen => specimen.species))
}

// Whether some question about this trait has an answer that would rule out a species.
fn can_narrow(specimens: [model.Specimen], trait_index: Int) -> Bool {
  specimens
    .group_by(specimen => specimen.readings[trait_index])
    .any((_, alike) => species_among(alike) != species_among(specimens))
}

// Checks every path from this couplet on, given the specimens that reach it.
fn check_questions(
  world: model.World,
  leads: Map<Text, PrintedLead>,
  number: Int,
  reached: [model.Specimen],
  paid: [Int],
) {
  pair = [leads["{number}a"], leads["{number}b"]]
  sides = pair.map(lead => reached.filter(specimen => lead.is_true_of(specimen)))
  expect sides.all(side => not side.is_empty())
  expect species_among(sides[0]) != species_among(sides[1])

  asked = pair[0].trait_index
  for t, column in world.columns {
    comes_first = paid.has(t) or (column.cost == 0 and world.columns[asked].cost > 0)
    if comes_first and not paid.has(asked) { expect not can_narrow(reached, t) }
  }

  for side, lead in pair {
    next = lead.destination.strip_prefix("go to ") else continue
    check_questions(world, leads, number_in(next), sides[side], paid + [asked])
  }
}

test "each printed question is needed, and free ones come first" (seed: u32) with scenarios {
  world = model.random_world(seed)
  var printed = ""
  with_tool(() => printed = key_for(world.csv()))
  leads = read_leads(printed)
  if not leads.is_empty() { check_questions(world, leads, 1, world.specimens(), []) }
}

test "each way to fail has its message and its exit code" with scenarios {
  with_tool(() => {
    expect run_command("-", input: tits.replace("72-80", "80-72"))
      == refusal(1, `line 4: wing (mm) of Great Tit: "80-72" has its larger end first`)
    expect run_command("-", input: "") == refusal(1, "the file is empty")
    scenarios.write_file("latin.csv", [0xe9])
    expect run_command("latin.csv") == refusal(1, "the file has to be saved as UTF-8")
    expect run_command("x") == refusal(2, `"x": no such file or folder`)
    expect run_command("").exit_code == 2
  })
}
