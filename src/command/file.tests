// What the file may hold, and how a mistake in it is reported, with any of the options.
import random
import server/scenarios { run_command }
import ../main { footer, key_for, refusal, two_wings, with_tool }
import ../sheet { random_sheet }

// Latin-1, half of a character, a stray end of one, an overlong form and a surrogate.
const bad_bytes: List<List<u8>> = [[0xfc], [0xe2, 0x80], [0x80], [0xc0, 0x8a], [0xed, 0xa0, 0x80]]

// Rows that are ignored, some of which have more than one line.
const empty_rows: List<Text> = ["\n", "\r\n", ",,\n", "\"\n\",\n", "\"\r\"\n", "\u{2028}\n"]

test "a point is always a decimal point, and a range may be negative" with scenarios {
  chart = """
    species,frequency,mass (g),frost
    cost,,1,5
    A,1,1.100-1.400,-9..-6
    B,1,1.3–1.5,-1
    """
  key = """
    Key to 2 species, with an expected cost of 3.0951
    Measure mass (g) to the nearest 0.001.
    Measure frost to the nearest 1.

    1a  mass (g): 1.299 or less    -> A
    1b  mass (g): more than 1.299  -> go to 2
    2a  mass (g): 1.400 or less    -> go to 3
    2b  mass (g): more than 1.400  -> B
    3a  frost: -4 or less          -> A
    3b  frost: more than -4        -> B

    Every pair of species can be told apart.

    {footer}

    """
  with_tool(() => { expect key_for(chart) == key })
}

test "a file may be as a spreadsheet saves it" with scenarios {
  chart = "\u{feff}Species, Frequency ,\"spots, dark\"\r\nCost,,2\r\n,,\r\n"
    + "\"Thrush, Song\",3, YES \r\nBlackbird,1,No\r\n"
  key = """
    Key to 2 species, with an expected cost of 2

    1a  spots, dark: yes  -> Thrush, Song
    1b  spots, dark: no   -> Blackbird

    Every pair of species can be told apart.

    {footer}

    """
  with_tool(() => { expect key_for(chart) == key })
}

test "frequencies may be percentages, with any total" with scenarios {
  chart = """
    species,frequency,crest,blue cap
    cost,,3,1
    Blue Tit,40%,no,yes
    Coal Tit,7.5 %,no,no
    Crested Tit,2.5%,yes,no
    """
  key = """
    Key to 3 species, with an expected cost of 1.6

    1a  blue cap: yes  -> Blue Tit
    1b  blue cap: no   -> go to 2
    2a  crest: yes     -> Crested Tit
    2b  crest: no      -> Coal Tit

    Every pair of species can be told apart.

    {footer}

    """
  with_tool(() => { expect key_for(chart) == key })
}

test "a percent sign is refused on only some frequencies, and on a cost" with scenarios {
  top = "species,frequency,crest\ncost,,"
  rule = "so put one on every frequency or on none"
  with_tool(() => {
    expect run_command("-", input: "{top}1\nA,40%,yes\nB,30%,no\nC,0.3,no\n")
      == refusal(1, "line 5: the frequency of A has a % sign and that of C hasn't, {rule}")
    expect run_command("-", input: "{top}1\nA,40,yes\nB,30,no\nC,30%,no\n")
      == refusal(1, "line 5: the frequency of C has a % sign and that of A hasn't, {rule}")
    expect run_command("-", input: "{top}5%\nA,40%,yes\nB,60%,no\n")
      == refusal(1, `line 2: the cost of crest has to be a number from 0 to 1e18, and not "5%"`)
  })
}

test "a seventeenth species is refused with its line" with scenarios {
  rows = List.filled_by(17, at => "S{at + 1},1,{at + 1}\n").join("")
  with_tool(() => {
    expect run_command("-", input: "species,frequency,wing\ncost,,1\n{rows}")
      == refusal(1, "line 19: a key can have at most 16 species, and this file has 17")
  })
}

test "a name that looks like an earlier one is refused with its line" with scenarios {
  chart = "species,frequency,crest\ncost,,1\nBlue Tit,1,yes\n\nblue\u{a0}tit,1,no\n"
  with_tool(() => {
    expect run_command("-", input: chart)
      == refusal(1, "line 5: the species \"blue\u{a0}tit\" is listed twice")
  })
}

test "a byte that isn't UTF-8 is refused with its line" with scenarios {
  top = "species,frequency,wing\ncost,,1\nBlackcap,1,10-20\n"
  with_tool(() => {
    scenarios.write_file("latin.csv", concat([top, "R", [0xfc], "ppell's Warbler,1,15-25\n"]))
    expect run_command("latin.csv") == refusal(1, "line 4: the file has to be saved as UTF-8")
  })
}

test "the first bad byte gets the line that another mistake would get there" (seed: u32)
    with scenarios {
  var rng = random.new(seed), above = if rng.chance(0.5) { "\u{feff}" } else { "" }
  text = random_sheet(seed).csv()
  rows = text.lines()
  at = rng.between(1, rows.size - 1)
  for row in rows[..at] {
    above.add(row + ["\n", "\r\n"][rng.below(2)])
    if rng.chance(0.5) { above.add(empty_rows[rng.below(empty_rows.size)]) }
  }

  (row, bad) = (rows[at].bytes, bad_bytes[rng.below(bad_bytes.size)])
  cut = rng.between(0, row.size)
  with_tool(() => {
    slip = run_command("-", input: "{above}{rows[at]},one cell too many").stderr
    place = slip.trim_prefix("idkey: ").cut(':').0
    scenarios.write_file("bad.csv", concat([above, row[..cut], bad, row[cut..], "\n", bad]))
    expect run_command("bad.csv") == refusal(1, "{place}: the file has to be saved as UTF-8")
  })
}

test "a mistake in the file is reported at any effort" with scenarios {
  with_tool(() => {
    expect run_command("--effort {each(1, 1_000_000)} -", input: two_wings("25-15"))
      == refusal(1, `line 4: wing of B: "25-15" has its larger end first`)
  })
}

test "a mistake in the file is refused in the same way with --sure" with scenarios {
  with_tool(() => {
    expect run_command("--sure 95 -", input: two_wings("25-15"))
      == refusal(1, `line 4: wing of B: "25-15" has its larger end first`)
  })
}

test "with --initials, a mistake names the species as the file does" with scenarios {
  chart = "species,frequency,wing\ncost,,1\nParus major,3,72-80\nPeriparus ater,1,65-57\n"
  with_tool(() => {
    expect run_command("--initials -", input: chart)
      == refusal(1, `line 4: wing of Periparus ater: "65-57" has its larger end first`)
  })
}
