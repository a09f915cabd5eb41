// These tests run the real main on a simulated machine.
import random
import server/scenarios { CommandResult, run_command }
import ./model
import ./reader { PrintedKey, PrintedPair }
import ./sheet { Sheet, random_sheet }
import ./command/checker { check_questions, notes_for }

const tits = """
  species,frequency,crest,wing (mm)
  cost,,1,4
  Crested Tit,5,yes,60-67
  Great Tit,30,no,72-80
  Marsh Tit,8,no,60-67
  Willow Tit,3,no,56-63.5
  """

// The last lines of every key.
pub const footer = """
  The expected cost spreads each species evenly over its range, or half and half for "either".
  A trait is paid for once, however many questions use it.
  """

// A chart of two species, the first of which has a wing of 10-20.
fn two_wings(second: Str) -> Text { "species,frequency,wing\ncost,,1\nA,1,10-20\nB,1,{second}\n" }

// Runs the scene on a machine that has the program, and `tits` in tits.csv.
pub fn with_tool(scene: fn()) {
  scenarios.run(main, autostart: false, files: [("tits.csv", tits)], scene)
}

pub fn refusal(exit_code: u8, message: Str) -> CommandResult {
  CommandResult { exit_code, stderr: "idkey: {message}\n" }
}

// Returns what's printed for a chart that's accepted.
pub fn key_for(chart: Str, options: Str = "") -> Text {
  result = run_command("{options} -", input: chart)
  expect result.exit_code == 0 and result.stderr == ""
  result.stdout
}

pub fn printed_key(sheet: Sheet, options: Str = "") -> PrintedKey {
  var printed = ""
  with_tool(() => printed = key_for(sheet.csv(), options))
  reader.read_key(sheet, printed)
}

// Returns all that would be printed, or none if the program would give up.
fn output_within(chart: Chart, sureness: Sureness?, take work: Work) -> Text? {
  var report = report_for(chart, sureness, work) catch OutOfEffort {} { return none }
  var output = ""
  while report.next_page() is some(page) { output.add(page) }
  output
}

test "a chart is read from a file or from standard input" with scenarios {
  stdout = """
    Key to 4 species, with an expected cost of 4.3135
    Measure wing (mm) to the nearest 0.1.

    1a  wing (mm): 69.5 or less    -> go to 2
    1b  wing (mm): more than 69.5  -> Great Tit
    2a  wing (mm): 59.9 or less    -> Willow Tit
    2b  wing (mm): more than 59.9  -> go to 3
    3a  wing (mm): 63.5 or less    -> go to 4
    3b  wing (mm): more than 63.5  -> go to 5
    4a  crest: yes                 -> Crested Tit
    4b  crest: no                  -> Marsh Tit or Willow Tit
    5a  crest: yes                 -> Crested Tit
    5b  crest: no                  -> Marsh Tit

    Pairs that no trait reliably separates:
      Marsh Tit and Willow Tit (only some specimens can be told apart)

    The expected cost spreads each species evenly over its range, or half and half for "either".
    A trait is paid for once, however many questions use it.

    """
  with_tool(() => {
    expect run_command("tits.csv") == CommandResult { stdout }
    expect run_command("-", input: tits) == CommandResult { stdout }
  })
}

test "charts that leave nothing to ask" with scenarios {
  with_tool(() => {
    twins = key_for("species,frequency,spots\ncost,,1\nA,1,2-4\nB,1,2-4")
    expect twins.starts_with("Key to 2 species, with an expected cost of 0\n\n")
    expect twins.contains("\nNo question can help. Every specimen is A or B.\n")
    expect twins.contains("\n  A and B (no specimen can be told apart)\n")
    expect key_for("species,frequency\ncost,\nA,1")
      .contains("Every specimen is A.\n\nEvery pair of species can be told apart.\n")
  })
}

test "a small cost isn't rounded to nothing" with scenarios {
  with_tool(() => {
    expect key_for("species,frequency,crest\ncost,,0.00001234\nA,1,yes\nB,1,no")
      .contains("expected cost of 0.00001234\n")
    expect key_for("species,frequency,crest\ncost,,1.23456e-200\nA,1,yes\nB,1,no")
      .contains("expected cost of 1.235e-200\n")
  })
}

test "the printed key names each specimen exactly, at the lowest cost" (seed: u32) with scenarios {
  sheet = random_sheet(seed)
  (world, key) = (sheet.world, printed_key(sheet))
  var total = 0, taken = Set<Text>()
  for specimen in world.specimens() {
    (path, listed) = key.walk(sheet, specimen)
    expect listed == specimen.species
    taken.extend(path)
    for t in Set.of(path.map(label => key.leads[label].trait_index)) {
      total += specimen.weight * world.columns[t].cost
    }
  }

  expect taken.size == key.leads.size
  expect key.risks.is_empty() and key.why_no_question is "" | "can help"
  expect total == world.lowest_total()
  expect (key.cost - world.average(total)).abs() <= 0.000_050_001
}

test "the key says how finely to take each measurement that it uses" (seed: u32) with scenarios {
  sheet = random_sheet(seed)
  key = printed_key(sheet)
  expect key.notes == notes_for(sheet, key)
}

test "the printed pairs are those that share a specimen, and say if they share all" (seed: u32)
    with scenarios {
  sheet = random_sheet(seed)
  specimens = sheet.world.specimens()
  var pairs = List<PrintedPair>()
  for first in 0..sheet.species.size {
    for second in first + 1..sheet.species.size {
      if not specimens.any(one => one.species.has(first) and one.species.has(second)) { continue }
      share_all = specimens.all(one => one.species.has(first) == one.species.has(second))
      extent = if share_all { "no specimen" } else { "only some specimens" }
      pairs.push(PrintedPair { species: [first, second], extent })
    }
  }

  expect printed_key(sheet).pairs == pairs
}

test "each printed question is needed, and free ones come first" (seed: u32) with scenarios {
  sheet = random_sheet(seed)
  key = printed_key(sheet)
  if key.start is :go_to(first) {
    check_questions(sheet, key, first, sheet.world.specimens(), [])
  }
}

test "each way to fail has its message and its exit code" with scenarios {
  with_tool(() => {
    expect run_command("-", input: tits.replace("72-80", "80-72"))
      == refusal(1, `line 4: wing (mm) of Great Tit: "80-72" has its larger end first`)
    expect run_command("-", input: "") == refusal(1, "the file is empty")
    scenarios.write_file("latin.csv", [0xe9])
    expect run_command("latin.csv") == refusal(1, "line 1: the file has to be saved as UTF-8")
    expect run_command("x") == refusal(2, `"x": no such file or folder`)
    expect run_command("").exit_code == 2
  })
}

test "the best of thirteen traits is found, though it looks the least promising" with scenarios {
  chart = """
    species,frequency,t1,t2,t3,t4,t5,t6,t7,t8,t9,t10,t11,t12,t13
    cost,,1,2,3,2,3,2,2,2,2,2,1,2,1
    A,9,either,yes,yes,yes,yes,either,yes,yes,yes,no,either,either,either
    B,7,no,either,no,either,no,no,either,either,either,no,no,yes,yes
    C,7,yes,either,no,no,no,no,yes,yes,either,no,either,no,either
    D,2,either,yes,no,either,yes,no,yes,no,either,either,no,yes,no
    """
  key = """
    Key to 4 species, with an expected cost of 4.44

    1a  t5: yes  -> go to 2
    1b  t5: no   -> go to 3
    2a  t8: yes  -> A
    2b  t8: no   -> D
    3a  t1: yes  -> C
    3b  t1: no   -> B

    Every pair of species can be told apart.

    {footer}

    """
  with_tool(() => { expect key_for(chart) == key })
}

test "the thirteenth trait is paid for only once" with scenarios {
  chart = """
    species,frequency,t1,t2,t3,t4,t5,t6,t7,t8,t9,t10,t11,t12,t13
    cost,,5,8,1,6,1,9,5,8,9,8,4,8,4
    A,1,no,no,yes,either,yes,either,yes,either,yes,no,no,either,no
    B,1,no,no,yes,either,yes,either,yes,either,yes,no,no,yes,either
    """
  key = """
    Key to 2 species, with an expected cost of 10

    1a  t13: yes  -> B
    1b  t13: no   -> go to 2
    2a  t12: yes  -> A or B
    2b  t12: no   -> A

    Pairs that no trait reliably separates:
      A and B (only some specimens can be told apart)

    {footer}

    """
  with_tool(() => { expect key_for(chart) == key })
}

test "a small chart gets its key at the least effort and at the most" with scenarios {
  overlapping = """
    Key to 2 species, with an expected cost of 1
    Measure wing to the nearest 1.

    1a  wing: 14 or less    -> A
    1b  wing: more than 14  -> go to 2
    2a  wing: 20 or less    -> A or B
    2b  wing: more than 20  -> B

    Pairs that no trait reliably separates:
      A and B (only some specimens can be told apart)

    {footer}

    """
  apart = """
    Key to 2 species, with an expected cost of 1
    Measure wing to the nearest 1.

    1a  wing: 30 or less    -> A
    1b  wing: more than 30  -> B

    Every pair of species can be told apart.

    {footer}

    """
  command = "--effort {each(1, 1_000_000)} -"
  with_tool(() => {
    expect run_command(command, input: two_wings("15-25")) == CommandResult { stdout: overlapping }
    expect run_command(command, input: two_wings("40-50")) == CommandResult { stdout: apart }
  })
}

test "an effort that isn't a whole number from 1 to a million is refused" with scenarios {
  effort = each("0", "2.5", "-1", "1000001", "1e3", "much", "99999999999999999999")
  with_tool(() => {
    result = run_command("--effort {effort} tits.csv")
    expect result.exit_code == 2 and result.stdout == "" and result.stderr.contains("--effort")
  })
}

test "a mistake in the file is reported at any effort" with scenarios {
  with_tool(() => {
    expect run_command("--effort {each(1, 1_000_000)} -", input: two_wings("25-15"))
      == refusal(1, `line 4: wing of B: "25-15" has its larger end first`)
  })
}

test "effort decides only whether there's a key, and more of it never loses one" (seed: u32) {
  chart = chart_file.parse(random_sheet(seed).csv())
  sureness: Sureness? = if each(false, true) { model.random_sureness(seed) } else { none }
  (ample, is_memory_short) = (1 << 40, each(false, true))
  key = output_within(chart, sureness, Work.of(steps: ample, bytes: ample))
    else panic("the chart is small")

  // This closes in on the least that's enough, where a key that was settled for would show.
  var too_little = -1, enough: Size = ample, rng = random.new(seed)
  for round in 0..50 {
    limit: Size = if round <= 40 {
      (too_little + enough + 1) / 2
    } else {
      rng.between(0, 3 * enough)
    }

    work = if is_memory_short { Work.of(ample, bytes: limit) } else { Work.of(limit, bytes: ample) }
    output = output_within(chart, sureness, work)
    expect output is none or output == key
    if output is none { too_little = max(too_little, limit) } else { enough = min(enough, limit) }
    expect too_little < enough
  }
}

test "the help gives the effort and its default" with scenarios {
  with_tool(() => {
    help = run_command("--help").stdout
    expect help.contains("--effort N") and help.contains("(30 by default)")
  })
}

test "a byte that isn't UTF-8 is refused with its line" with scenarios {
  top = "species,frequency,wing\ncost,,1\nBlackcap,1,10-20\n"
  with_tool(() => {
    scenarios.write_file("latin.csv", concat([top, "R", [0xfc], "ppell's Warbler,1,15-25\n"]))
    expect run_command("latin.csv") == refusal(1, "line 4: the file has to be saved as UTF-8")
  })
}

// Latin-1, half of a character, a stray end of one, an overlong form and a surrogate.
const bad_bytes: List<List<u8>> = [[0xfc], [0xe2, 0x80], [0x80], [0xc0, 0x8a], [0xed, 0xa0, 0x80]]

// Rows that are ignored, some of which have more than one line.
const empty_rows: List<Text> = ["\n", "\r\n", ",,\n", "\"\n\",\n", "\"\r\"\n", "\u{2028}\n"]

test "the first bad byte gets the line that another mistake would get there" (seed: u32)
    with scenarios {
  var rng = random.new(seed), above = if rng.chance(0.5) { "\u{feff}" } else { "" }
  text = random_sheet(seed).csv()
  rows = text.lines()
  at = rng.between(1, rows.size - 1)
  for row in rows[..at] {
    above.add(row + ["\n", "\r\n"][rng.below(2)])
    if rng.chance(0.5) { above.add(empty_rows[rng.below(empty_rows.size)]) }
  }

  (row, bad) = (rows[at].bytes, bad_bytes[rng.below(bad_bytes.size)])
  cut = rng.between(0, row.size)
  with_tool(() => {
    slip = run_command("-", input: "{above}{rows[at]},one cell too many").stderr
    place = slip.trim_prefix("idkey: ").cut(':').0
    scenarios.write_file("bad.csv", concat([above, row[..cut], bad, row[cut..], "\n", bad]))
    expect run_command("bad.csv") == refusal(1, "{place}: the file has to be saved as UTF-8")
  })
}

test "a sureness that isn't a whole number from 51 to 99 is refused" with scenarios {
  sureness = each("50", "100", "0", "-95", "95.5", "0.95", "95%", "9e1", "very", "")
  with_tool(() => {
    result = run_command("tits.csv --sure {sureness}")
    expect result.exit_code == 2 and result.stdout == "" and result.stderr.contains("--sure")
  })
}

test "the help gives the sureness" with scenarios {
  with_tool(() => { expect run_command("--help").stdout.contains("--sure P") })
}

test "a mistake in the file is refused in the same way with --sure" with scenarios {
  with_tool(() => {
    expect run_command("--sure 95 -", input: two_wings("25-15"))
      == refusal(1, `line 4: wing of B: "25-15" has its larger end first`)
  })
}

test "with --initials, a mistake names the species as the file does" with scenarios {
  chart = "species,frequency,wing\ncost,,1\nParus major,3,72-80\nPeriparus ater,1,65-57\n"
  with_tool(() => {
    expect run_command("--initials -", input: chart)
      == refusal(1, `line 4: wing of Periparus ater: "65-57" has its larger end first`)
  })
}

test "--initials takes no value, and the help gives it" with scenarios {
  with_tool(() => {
    expect run_command("--help").stdout.contains("--initials")
    expect run_command("tits.csv --initials") == run_command("tits.csv")
    result = run_command("--initials=yes tits.csv")
    expect result.exit_code == 2 and result.stdout == "" and result.stderr.contains("--initials")
  })
}

test "frequencies may be percentages, with any total" with scenarios {
  chart = """
    species,frequency,crest,blue cap
    cost,,3,1
    Blue Tit,40%,no,yes
    Coal Tit,7.5 %,no,no
    Crested Tit,2.5%,yes,no
    """
  key = """
    Key to 3 species, with an expected cost of 1.6

    1a  blue cap: yes  -> Blue Tit
    1b  blue cap: no   -> go to 2
    2a  crest: yes     -> Crested Tit
    2b  crest: no      -> Coal Tit

    Every pair of species can be told apart.

    {footer}

    """
  with_tool(() => { expect key_for(chart) == key })
}

test "a percent sign is refused on only some frequencies, and on a cost" with scenarios {
  top = "species,frequency,crest\ncost,,"
  rule = "so put one on every frequency or on none"
  with_tool(() => {
    expect run_command("-", input: "{top}1\nA,40%,yes\nB,30%,no\nC,0.3,no\n")
      == refusal(1, "line 5: the frequency of A has a % sign and that of C hasn't, {rule}")
    expect run_command("-", input: "{top}1\nA,40,yes\nB,30,no\nC,30%,no\n")
      == refusal(1, "line 5: the frequency of C has a % sign and that of A hasn't, {rule}")
    expect run_command("-", input: "{top}5%\nA,40%,yes\nB,60%,no\n")
      == refusal(1, `line 2: the cost of crest has to be a number from 0 to 1e18, and not "5%"`)
  })
}

test "a hybrid is listed with each parent that it can't be told from" with scenarios {
  chart = """
    species,frequency,downy,toothed,catkins
    cost,,2,1,4
    Goat,10,yes,yes,yes
    Grey,6,no,no,yes
    Eared,32,yes,no,no
    Goat x Grey,2,either,either,yes
    """
  key = """
    Key to 4 species, with an expected cost of 4.84

    1a  toothed: yes  -> go to 2
    1b  toothed: no   -> go to 3
    2a  downy: yes    -> Goat or Goat x Grey
    2b  downy: no     -> Goat x Grey
    3a  catkins: yes  -> go to 4
    3b  catkins: no   -> Eared
    4a  downy: yes    -> Goat x Grey
    4b  downy: no     -> Grey or Goat x Grey

    Pairs that no trait reliably separates:
      Goat and Goat x Grey (only some specimens can be told apart)
      Grey and Goat x Grey (only some specimens can be told apart)

    {footer}

    """
  with_tool(() => { expect key_for(chart) == key })
}
