// Writes one of the model's worlds as a naturalist might, in any of the ways that the file allows.
// It uses none of the program's code.
import random
import ./model { Column, World }

// Many of these look like the key's own words, or need quotes in CSV, or aren't one column a
// letter.
const species_names: List<Text> = [
  "Marsh",
  "Willow Tit",
  "Marsh or Willow Tit",
  "Marsh or",
  "or",
  "Black and White Warbler",
  "Black",
  "go to 1",
  "go to 2",
  `"Marsh`,
  `Willow Tit"`,
  `Tit "B"`,
  "Tit, Great",
  "Tit (juv.)",
  "Marsh (95%)",
  "Black (<1%)",
  "Tit (5%) hybrid",
  "シジュウカラ",
  "Mésange bleue",
  "cost",
  "3",
  "a -> b",
]

const trait_names: List<Text> = [
  "wing (mm)",
  "bill",
  "bill: depth",
  "翼長",
  "spots, dark",
  "1a",
  "yes",
  "x -> y",
  `5" mark`,
  "species",
]

// How a measurement is written. The model's reading r stands for the `stretch` steps that begin at
// `origin + r * stretch`, and a step is 1 in the last of `places` decimal places.
pub data Scale { origin: Int, stretch: Int, places: Int }

pub fn Scale.first_step(self, reading: Int) -> Int { @origin + reading * @stretch }

pub fn Scale.last_step(self, reading: Int) -> Int { @first_step(reading + 1) - 1 }

pub data Sheet {
  world: World,
  species: List<Text>,
  traits: List<Text>,
  scales: List<Scale>,
  rows: List<List<Text>>,
}

// Leaves out some of the zeros at the end, so that the cells of a column differ in their places.
fn Scale.write(self, steps: Int, edit rng: random.Rng) -> Text {
  var size = steps.abs(), places = @places
  while places > 0 and size % 10 == 0 and rng.chance(0.8) {
    size /= 10
    places -= 1
  }

  fraction = if places == 0 { "" } else { ".{(size % 10.pow(places)).zero_pad(places)}" }
  "{if steps < 0 { "-" } else { "" }}{size / 10.pow(places)}{fraction}"
}

fn pick(edit rng: random.Rng, choices: [Str]) -> Text { choices[rng.below(choices.size)] }

fn cell(column: Column, scale: Scale, species: Int, edit rng: random.Rng) -> Text {
  (low, high) = column.ranges[species]
  if column.is_feature {
    return pick(edit rng, [["yes", "YES"], ["either", "Either"], ["no", " no "]][low + high])
  }

  (first, last) = (scale.first_step(low), scale.last_step(high))
  if first == last and rng.chance(0.5) { return scale.write(first, edit rng) }
  separator = pick(edit rng, ["-", "..", "–", " - "])
  scale.write(first, edit rng) + separator + scale.write(last, edit rng)
}

// Leaves the name as it is, or makes some or all of its letters capitals.
fn recased(name: Str, edit rng: random.Rng) -> Text {
  chance = [0.0, 0.5, 1.0][rng.below(3)]
  name.chars
    .map(char => if rng.chance(chance) { "{char}".upper_ascii() } else { "{char}" })
    .join("")
}

pub fn random_sheet(seed: Int) -> Sheet {
  world = model.random_world(seed)
  var rng = random.new(seed + (1 << 32))
  species = rng.sample(species_names, world.frequencies.size).map(name => recased(name, edit rng))
  traits = rng.sample(trait_names, world.columns.size)
  scales = world.columns.map(_ => Scale {
    origin: [0, 98, -2, -100, -1001, 6200, 999_999_999_999_999_000][rng.below(7)],
    stretch: [1, 1, 5, 10, 100][rng.below(5)],
    places: [0, 1, 2, 3, 18][rng.below(5)],
  })

  var rows: List<List<Text>> = [["species", "frequency"], ["cost", ""]]
  rows[0].extend(traits)
  for column in world.columns {
    rows[1].push("{column.cost}{pick(edit rng, ["", ".0", "e0"])}")
  }

  signs: List<Str> = if rng.chance(0.5) { [""] } else { ["%", " %", "\u{a0}%", "\u{202f}%"] }
  for at, frequency in world.frequencies {
    number = "{frequency}{pick(edit rng, ["", ".00", "e0"])}"
    var row: List<Text> = [species[at], number + pick(edit rng, signs)]
    for t, column in world.columns { row.push(cell(column, scales[t], at, edit rng)) }
    rows.push(row)
  }

  Sheet { world, species, traits, scales, rows }
}

// What may come along unseen with a name that's pasted from a web page or a PDF.
const odd_spaces: List<Text> = ["\u{a0}", "\u{2009}", "\u{202f}"]
const invisibles: List<Text> = ["\u{ad}", "\u{200b}", "\u{200d}", "\u{2060}", "\u{feff}"]

// Returns a name that looks just like this one.
pub fn disguise(name: Str, edit rng: random.Rng) -> Text {
  var text = ""
  for char in name.chars {
    if rng.chance(0.2) { text.add(invisibles[rng.below(invisibles.size)]) }
    text.add(if char == ' ' { odd_spaces[rng.below(odd_spaces.size)] } else { "{char}" })
  }

  text
}

pub fn undisguise(text: Str) -> Text {
  var plain: Text = text
  for space in odd_spaces { plain = plain.replace(space, " ") }
  for invisible in invisibles { plain = plain.replace(invisible, "") }
  plain
}

fn csv_cell(text: Str) -> Text {
  if text.has(',') or text.has('"') { `"` + text.replace(`"`, `""`) + `"` } else { text }
}

pub fn Sheet.csv(self) -> Text { @rows.map(row => row.map(csv_cell).join(",")).join("\n") }
