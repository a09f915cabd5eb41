import ./samples { ample_work, chart_of, cheapest_for }
import ./work { OutOfEffort }

fn pages_for(chart: Chart) -> List<Text> {
  cheapest = cheapest_for(chart)
  var work = ample_work(), pages = List<Text>()
  var report = Report(chart, cheapest.key, cheapest.expected_cost, none, edit work)
  while report.next_page() is some(page) { pages.push(page) }
  pages
}

test "a key is whole and lined up, wherever its pages end" {
  var chart = chart_of([[(1, 1), (2, 2), (3, 3), (3, 3)], [(1, 1), (1, 1), (1, 1), (2, 2)]])
  name = "x".repeat(each(1, page_bytes / 2, page_bytes))
  for edit species in chart.species { species.name = name }
  chart.traits[1].name = "翼長"

  pages = pages_for(chart)
  expect (pages.size > 1) == (name.size > 1)
  expect pages.join("") == """
    Key to 4 species, with an expected cost of 1.5
    Measure length to the nearest 1.
    Measure 翼長 to the nearest 1.

    1a  length: 2 or less    -> go to 2
    1b  length: more than 2  -> go to 3
    2a  length: 1 or less    -> {name}
    2b  length: more than 1  -> {name}
    3a  翼長: 1 or less      -> {name}
    3b  翼長: more than 1    -> {name}

    Every pair of species can be told apart.

    {assumptions}
    """
}

test "long names are paid for before the first page" {
  var chart = chart_of([[(1, 1), (2, 2)]])
  cheapest = cheapest_for(chart)
  var work = Work.of(steps: 1_000_000, bytes: 0)
  _ = Report(chart, cheapest.key, cheapest.expected_cost, none, edit work)

  long = "x".repeat(100_000)
  if each(false, true) { chart.species[1].name = long } else { chart.traits[0].name = long }
  expect Report(chart, cheapest.key, cheapest.expected_cost, none, edit work) fails OutOfEffort {}
}

test "a share follows its name, outside any quotes, and is never 0% or 100%" {
  var chart = chart_of([[(1, 1), (1, 1)]])
  chart.species[0].name = "A"
  chart.species[1].name = "B or C"
  (first, second, expected): (Percent, Percent, Str) =
    each((99, 1, `"B or C" (99%) or A (1%)`), (100, 0, `"B or C" (>99%) or A (<1%)`))
  listed: List<Name> = [Name { species: 1, share: first }, Name { species: 0, share: second }]
  expect target_text(chart, :names(listed)) == expected
}
