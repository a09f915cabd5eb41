// The command line: its help, the values that it refuses, and the exit codes.
import server/scenarios { CommandResult, run_command }
import ../main { refusal, tits, with_tool }

test "a chart is read from a file or from standard input" with scenarios {
  stdout = """
    Key to 4 species, with an expected cost of 4.3135
    Measure wing (mm) to the nearest 0.1.

    1a  wing (mm): 69.5 or less    -> go to 2
    1b  wing (mm): more than 69.5  -> Great Tit
    2a  wing (mm): 59.9 or less    -> Willow Tit
    2b  wing (mm): more than 59.9  -> go to 3
    3a  wing (mm): 63.5 or less    -> go to 4
    3b  wing (mm): more than 63.5  -> go to 5
    4a  crest: yes                 -> Crested Tit
    4b  crest: no                  -> Marsh Tit or Willow Tit
    5a  crest: yes                 -> Crested Tit
    5b  crest: no                  -> Marsh Tit

    Pairs that no trait reliably separates:
      Marsh Tit and Willow Tit (only some specimens can be told apart)

    The expected cost spreads each species evenly over its range, or half and half for "either".
    A trait is paid for once, however many questions use it.

    """
  with_tool(() => {
    expect run_command("tits.csv") == CommandResult { stdout }
    expect run_command("-", input: tits) == CommandResult { stdout }
  })
}

test "each way to fail has its message and its exit code" with scenarios {
  with_tool(() => {
    expect run_command("-", input: tits.replace("72-80", "80-72"))
      == refusal(1, `line 4: wing (mm) of Great Tit: "80-72" has its larger end first`)
    expect run_command("-", input: "") == refusal(1, "the file is empty")
    scenarios.write_file("latin.csv", [0xe9])
    expect run_command("latin.csv") == refusal(1, "line 1: the file has to be saved as UTF-8")
    expect run_command("x") == refusal(2, `"x": no such file or folder`)
    expect run_command("").exit_code == 2
  })
}

test "the help gives the effort and its default" with scenarios {
  with_tool(() => {
    help = run_command("--help").stdout
    expect help.contains("--effort N") and help.contains("(30 by default)")
  })
}

test "the help gives the sureness" with scenarios {
  with_tool(() => { expect run_command("--help").stdout.contains("--sure P") })
}

test "--initials takes no value, and the help gives it" with scenarios {
  with_tool(() => {
    expect run_command("--help").stdout.contains("--initials")
    expect run_command("tits.csv --initials") == run_command("tits.csv")
    result = run_command("--initials=yes tits.csv")
    expect result.exit_code == 2 and result.stdout == "" and result.stderr.contains("--initials")
  })
}

test "an effort that isn't a whole number from 1 to a million is refused" with scenarios {
  effort = each("0", "2.5", "-1", "1000001", "1e3", "much", "99999999999999999999")
  with_tool(() => {
    result = run_command("--effort {effort} tits.csv")
    expect result.exit_code == 2 and result.stdout == "" and result.stderr.contains("--effort")
  })
}

test "a sureness that isn't a whole number from 51 to 99 is refused" with scenarios {
  sureness = each("50", "100", "0", "-95", "95.5", "0.95", "95%", "9e1", "very", "")
  with_tool(() => {
    result = run_command("tits.csv --sure {sureness}")
    expect result.exit_code == 2 and result.stdout == "" and result.stderr.contains("--sure")
  })
}
