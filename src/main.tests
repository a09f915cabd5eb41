// These tests run the real main on a simulated machine.
import server/scenarios { CommandResult, run_command }

const tits = """
  species,frequency,crest,wing (mm)
  cost,,1,4
  Crested Tit,5,yes,60-67
  Great Tit,30,no,72-80
  Marsh Tit,8,no,60-67
  Willow Tit,3,no,56-63.5
  """

fn with_tool(scene: fn()) {
  scenarios.run(main, autostart: false, files: [("tits.csv", tits)], scene)
}

fn refusal(exit_code: u8, message: Str) -> CommandResult {
  CommandResult { exit_code, stderr: "idkey: {message}\n" }
}

test "a chart is read from a file or from standard input" with scenarios {
  stdout = """
    Pairs that no trait reliably separates:
      Marsh Tit and Willow Tit (only some specimens can be told apart)

    """
  with_tool(() => {
    expect run_command("tits.csv") == CommandResult { stdout }
    expect run_command("-", input: tits) == CommandResult { stdout }
  })
}

test "species with the same traits are reported as inseparable" with scenarios {
  with_tool(() => {
    expect run_command("-", input: "species,frequency,spots\ncost,,1\nA,1,2-4\nB,1,2-4").stdout
      .contains("\n  A and B (no specimen can be told apart)\n")
  })
}

test "each way to fail has its message and its exit code" with scenarios {
  with_tool(() => {
    expect run_command("-", input: tits.replace("72-80", "80-72"))
      == refusal(1, `line 4: wing (mm) of Great Tit: "80-72" has its larger end first`)
    expect run_command("-", input: "") == refusal(1, "the file is empty")
    scenarios.write_file("latin.csv", [0xe9])
    expect run_command("latin.csv") == refusal(1, "the file has to be saved as UTF-8")
    expect run_command("x") == refusal(2, `"x": no such file or folder`)
    expect run_command("").exit_code == 2
  })
}
