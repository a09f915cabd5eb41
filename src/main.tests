// Runs the real main on a simulated machine, for the tests in command/. Those have a file for each
// group of rules.
import server/scenarios { CommandResult, run_command }
import ./reader { PrintedKey }
import ./sheet { Sheet }

pub const tits = """
  species,frequency,crest,wing (mm)
  cost,,1,4
  Crested Tit,5,yes,60-67
  Great Tit,30,no,72-80
  Marsh Tit,8,no,60-67
  Willow Tit,3,no,56-63.5
  """

// The last lines of every key.
pub const footer = """
  The expected cost spreads each species evenly over its range, or half and half for "either".
  A trait is paid for once, however many questions use it.
  """

// A chart of two species, the first of which has a wing of 10-20.
pub fn two_wings(second: Str) -> Text {
  "species,frequency,wing\ncost,,1\nA,1,10-20\nB,1,{second}\n"
}

// Runs the scene on a machine that has the program, and `tits` in tits.csv.
pub fn with_tool(scene: fn()) {
  scenarios.run(main, autostart: false, files: [("tits.csv", tits)], scene)
}

pub fn refusal(exit_code: u8, message: Str) -> CommandResult {
  CommandResult { exit_code, stderr: "idkey: {message}\n" }
}

// Returns what's printed for a chart that's accepted.
pub fn key_for(chart: Str, options: Str = "") -> Text {
  result = run_command("{options} -", input: chart)
  expect result.exit_code == 0 and result.stderr == ""
  result.stdout
}

pub fn printed_key(sheet: Sheet, options: Str = "") -> PrintedKey {
  var printed = ""
  with_tool(() => printed = key_for(sheet.csv(), options))
  reader.read_key(sheet, printed)
}

// Returns all that would be printed, or none if the program would give up.
pub fn output_within(chart: Chart, sureness: Sureness?, take work: Work) -> Text? {
  var report = report_for(chart, sureness, work) catch OutOfEffort {} { return none }
  var output = ""
  while report.next_page() is some(page) { output.add(page) }
  output
}
