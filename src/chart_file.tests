import random
import sim
import ./sheet { disguise, random_sheet }

const top = "species,frequency,crest,wing\ncost,,1,2.5\n"

fn mistake_in(text: Str) -> Text {
  _ = parse(text) catch e { return "{e.line else 0}: {e.message}" }
  "accepted"
}

test "a chart with both kinds of trait" {
  expect parse("{top}Crested Tit,3,yes,60-67.5\nBlue Tit,0.5,either,64\nCoal Tit,0,no,58..63\n")
    == Chart {
      species: [
        Species { name: "Crested Tit", frequency: 3.0 },
        Species { name: "Blue Tit", frequency: 0.5 },
        Species { name: "Coal Tit", frequency: 0.0 },
      ],
      traits: [
        Trait {
          name: "crest",
          cost: 1.0,
          kind: :feature,
          ranges: [
            Range { low: yes, high: yes },
            Range { low: yes, high: no },
            Range { low: no, high: no },
          ],
        },
        Trait {
          name: "wing",
          cost: 2.5,
          kind: :measurement(1),
          ranges: [
            Range { low: 600, high: 675 },
            Range { low: 640, high: 640 },
            Range { low: 580, high: 630 },
          ],
        },
      ],
    }
}

test "what a spreadsheet adds makes no difference" {
  exported =
    "\u{feff}Species, Frequency ,crest,wing\r\nCost,,1,2.5\r\n,,,\r\n\r\n\"A\",1, YES ,5\r\n"
  expect parse(exported) == parse("{top}A,1,yes,5")
}

test "spaces around a quoted cell are ignored too" {
  (start, before, after, end) =
    (each("", "\u{feff}"), each("", " ", "\t"), each("", "  "), each("\n", "\r\n"))
  rows: List<List<Text>> = [
    ["species", "frequency", "spots, dark"],
    ["cost", "", "1"],
    [`Tit, ""Great""`, "1", "yes"],
  ]

  lines = rows.map(row => row.map(cell => "{before}\"{cell}\"{after}").join(","))
  expect parse(start + lines.join(end))
    == parse("species,frequency,\"spots, dark\"\ncost,,1\n\"Tit, \"\"Great\"\"\",1,yes")
}

test "mistakes in the layout" {
  expect mistake_in("\n") == "0: the file is empty"
  expect mistake_in(each("species", "name,frequency", "species;frequency"))
    == `1: the first row has to begin with "species,frequency"`
  expect mistake_in("species,frequency,crest\n{each("A,1,yes", "cost,1,1")}")
    == `2: the second row has to begin with "cost,," and give each trait's cost`
  expect mistake_in(each(top, "species,frequency")) == "0: the file lists no species"
  expect mistake_in("{top}\nA,1,yes") == "4: expected 4 cells, but found 3"
  expect mistake_in("{top}A,1,yes,6,5") == "3: expected 4 cells, but found 5"
  expect mistake_in("{top}\"A,1,yes,5").starts_with("3: ")
}

test "sixteen species are accepted, and seventeen aren't" {
  sixteen = top + List.filled_by(16, n => "S{n},1,yes,5\n").join("")
  expect parse(sixteen).species.size == 16
  expect mistake_in("{sixteen}Z,1,no,5")
    == "19: a key can have at most 16 species, and this file has 17"
}

test "mistakes in names" {
  expect mistake_in("{top},1,yes,5") == "3: the species in column 1 has no name"
  expect mistake_in("{top}Tit,1,yes,5\ntit,1,no,5") == `4: the species "tit" is listed twice`
  expect mistake_in("{top}\"A\nB\",1,yes,5")
    == "3: the name in column 1 has a line break or a control character"
  expect mistake_in("species,frequency,a,a\ncost,,1,1\nA,1,no,no")
    == `1: the trait "a" is listed twice`
}

test "a name that only differs in what can't be seen is listed twice, or is no name" {
  twin = each("Blue\u{a0}Tit", "Blue  Tit", "Blue Tit\u{200b}")
  expect mistake_in("{top}Blue Tit,1,yes,5\n{twin},1,no,5")
    == "4: the species \"{twin}\" is listed twice"
  expect mistake_in("{top}\u{200b},1,yes,5") == "3: the species in column 1 has no name"
}

test "mistakes in frequencies and costs" {
  bad = each("", "-1", "nan", "inf", "1e19", "often")
  expect mistake_in("{top}A,{bad},yes,5")
    == "3: the frequency of A has to be a number from 0 to 1e18, and not \"{bad}\""
  expect mistake_in("species,frequency,crest\ncost,,{bad}\nA,1,no")
    == "2: the cost of crest has to be a number from 0 to 1e18, and not \"{bad}\""
  expect mistake_in("{top}A,{each("0", "0%")},yes,5")
    == "0: at least one species needs a frequency above 0"
}

test "a frequency or a cost that's too small to hold isn't taken for 0" {
  tiny = each("1e-400", "-1e-400", "7e-324")
  expect mistake_in("{top}A,{tiny},yes,5\nB,1,no,5")
    == "3: the frequency of A has to be 0 or at least 1e-300, and not \"{tiny}\""
  expect mistake_in("species,frequency,crest\ncost,,{tiny}\nA,1,no")
    == "2: the cost of crest has to be 0 or at least 1e-300, and not \"{tiny}\""
}

test "a percentage that's too small to hold isn't taken for 0" {
  expect mistake_in("{top}A,1e-400%,yes,5\nB,1%,no,5")
    == `3: the frequency of A has to be 0 or at least 1e-300, and not "1e-400%"`
}

test "an amount of any size is read as its value, or else it's out of range and is refused" {
  (digit, sign) = (each(0, 1, 7), each("", "-"))
  for power in -420..=320 {
    spellings: List<Text> = [
      "{digit}e{power}",
      "{digit}.0E{power}",
      if power < 0 { "0.{"0".repeat(-power - 1)}{digit}" } else { "{digit}{"0".repeat(power)}" },
    ]

    is_in_range = digit == 0 or (sign == "" and -300 <= power <= 18 - Int(digit > 1))
    for spelling in spellings {
      text = "species,frequency,crest\ncost,,{sign}{spelling}\nA,1,no"
      if not is_in_range {
        expect mistake_in(text).starts_with("2: the cost of crest has to be ")
        continue
      }

      cost = parse(text).traits[0].cost
      expect (cost == 0.0) == (digit == 0)
      expect digit == 0 or (cost.log10() - F64(digit).log10() - F64(power)).abs() < 1e-12
    }
  }
}

test "mistakes in traits" {
  others = "B,1,no,5\nC,1,no,5.5"
  expect mistake_in("{top}A,1,1,5\n{others}") == `3: crest of A: "1" isn't yes, no or either`
  expect mistake_in("{top}A,1,,5\n{others}") == `3: crest of A: "" isn't yes, no or either`
  expect mistake_in("{top}A,1,no,no\n{others}")
    == `3: wing of A: "no" isn't a number or a range such as 62-70`
  expect mistake_in("{top}A,1,no,9-5\n{others}") == `3: wing of A: "9-5" has its larger end first`
  expect mistake_in("{top}A,1,no,100000000000000000\n{others}")
    == `3: wing of A: "100000000000000000" needs over 18 digits at this trait's precision`
}

test "a slip in any cell is refused, with its line" (seed: u32) {
  var sheet = random_sheet(seed)
  at = Sim.below(sheet.rows.size)
  edit row = sheet.rows[at]
  column = Sim.below(row.size)
  is_name = if at == 0 { column >= first_trait_column } else { at > 1 and column == name_column }
  slips: List<Text> = if is_name {
    ["", "a\tb"]
  } else {
    ["?", "9-1", "1,5", "2 mm", "yes?", "1e19", "%", "%5", "5%%", "5 % %", "-5%", "1e19%"]
  }

  row[column] = slips[Sim.below(slips.size)]

  // An empty row is ignored, but still counts as a line.
  sheet.rows.insert(Sim.below(at + 1), ["", ""])
  expect mistake_in(sheet.csv()).starts_with("{at + 2}: ")
}

test "frequencies are their numbers if all or none have a percent sign, and else are refused" (
  seed: u32,
) {
  var sheet = random_sheet(seed), rng = random.new(seed)
  chance = [0.0, 0.5, 1.0][rng.below(3)]
  has_sign = sheet.species.map(_ => rng.chance(chance))
  for at, frequency in sheet.world.frequencies {
    sheet.rows[2 + at][frequency_column] = "{frequency}{if has_sign[at] { "%" } else { "" }}"
  }

  if has_sign.find(not has_sign[0]) is some(at) {
    mistake = mistake_in(sheet.csv())
    expect mistake.starts_with("{at + 3}: ") and mistake.ends_with("on every frequency or on none")
  } else {
    expect parse(sheet.csv()).species.map(species => F64(species.frequency))
      == sheet.world.frequencies.map(frequency => F64(frequency))
  }
}

test "no cost or trait takes a percent sign" (seed: u32) {
  var sheet = random_sheet(seed), rng = random.new(seed)
  at = rng.between(1, sheet.rows.size - 1)
  sheet.rows[at][first_trait_column + rng.below(sheet.traits.size)].add("%")
  expect mistake_in(sheet.csv()).starts_with("{at + 1}: ")
}

test "any species or trait that looks like an earlier one is refused" (seed: u32) {
  var sheet = random_sheet(seed), rng = random.new(seed)
  if rng.chance(0.5) {
    twin = disguise(sheet.species[0], edit rng)
    last = sheet.rows.size - 1
    sheet.rows[last][name_column] = twin
    expect mistake_in(sheet.csv()) == "{last + 1}: the species \"{twin}\" is listed twice"
  } else {
    twin = disguise(sheet.traits[0], edit rng)
    sheet.rows[0][first_trait_column + 1] = twin
    expect mistake_in(sheet.csv()) == "1: the trait \"{twin}\" is listed twice"
  }
}
