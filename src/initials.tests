import ./samples { chart_of }

// A genus is shortened, and the rest is as it was written.
expect short_form("Parus major") == "P. major"
expect short_form("Aa a") == "A. a"
expect short_form("Zz z") == "Z. z"
expect short_form("Parus  major\u{2009}L., 1758") == "P.  major\u{2009}L., 1758"
expect short_form("Parus\u{3000}major") == "P.\u{3000}major"
expect short_form("Sylvia rüppelli") == "S. rüppelli"

// Invisible characters don't hide a genus, or part two words.
expect short_form("\u{feff} Pa\u{ad}rus\u{200b} \u{200b}ma\u{ad}jor") == "P. \u{200b}ma\u{ad}jor"
expect short_form("Parus\u{200b}major") == "Parus\u{200b}major"

test "a name with no genus is left alone" {
  name = each(
    "Parus",
    "Parus \u{200b}",
    "P major",
    "P. major",
    "parus major",
    "PARUS major",
    "Parus Major",
    "Parus (Parus) major",
    "Parus 2",
    "Parus, major",
    "Long-tailed tit",
    "Cetti's warbler",
    "@arus major",
    "[arus major",
    "Parus `major`",
    "Parus \{major}",
    "Étourneau sansonnet",
    "Mésange bleue",
    "Me\u{301}sange bleue",
    "Pic épeiche",
    "Pic e\u{301}peiche",
  )
  expect short_form(name) == name
}

fn shortened(written: [Str]) -> List<Text> {
  var chart = chart_of([written.map(_ => (1, 1))])
  for at, name in written { chart.species[at].name = name }
  shorten(edit chart)
  chart.species.map(species => species.name)
}

test "two names stay in full if their short forms would look the same" {
  other = each(
    "Passer major",
    "Passer\u{a0} major",
    "Passer ma\u{ad}jor",
    "Passer mAJOR",
    "P. major",
    "p. Major",
  )
  expect shortened(["Parus major", "Parus minor", other]) == ["Parus major", "P. minor", other]
  expect shortened([other, "Parus minor", "Parus major"]) == [other, "P. minor", "Parus major"]
}

test "names that share only an initial, or only their second word, are shortened" {
  expect shortened(["Parus major", "Passer major minor", "Dendrocopos major", "Pica pica"])
    == ["P. major", "P. major minor", "D. major", "P. pica"]
}
