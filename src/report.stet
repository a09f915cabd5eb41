// Writes what the naturalist reads.
import unicode
import ./chart { Chart, Reading, Trait }
import ./key { Key, Lead }
import ./readings

const assumptions = """
  The expected cost spreads each species evenly over its range, or half and half for "either".
  A trait is paid for once, however many questions use it.

  """

// Keeps four decimal places, or more if a small cost needs them to show four digits.
fn format_cost(cost: F64) -> Text {
  if cost == 0.0 { return "0" }
  places = (3.0 - cost.log10().floor()).to_int_clamped(4, 100)
  cost.to_fixed(places).without_trailing_zeros()
}

// Returns the words for a reading that's at most the threshold, and for one that's above it.
fn answers(column: Trait, threshold: Reading) -> (Text, Text) {
  match column.kind {
    :feature => ("yes", "no")
    :measurement(places) => {
      limit = readings.format(threshold, places)
      ("{limit} or less", "more than {limit}")
    }
  }
}

// Couplets are numbered from the last one, so that a reader starts at 1 and only goes forward.
fn couplet_number(key: Key, index: Size) -> Int { key.couplets.size - index }

fn destination(chart: Chart, key: Key, lead: Lead) -> Text {
  match lead {
    :couplet(index) => "go to {couplet_number(key, index)}"
    :ending(listed) => listed.map(species => chart.species[species].name).join(" or ")
  }
}

fn couplets_section(chart: Chart, key: Key) -> Text {
  if key.start is :ending(_) {
    return "No question can help. Every specimen is {destination(chart, key, key.start)}.\n"
  }

  var rows = List<List<Text>>()
  for index in reverse 0..key.couplets.size {
    couplet = key.couplets[index]
    column = chart.traits[couplet.question.trait_index]
    (at_most, above) = answers(column, couplet.question.threshold)
    number = couplet_number(key, index)
    rows.push([
      "{number}a",
      "{column.name}: {at_most}",
      "-> {destination(chart, key, couplet.at_most)}",
    ])
    rows.push([
      "{number}b",
      "{column.name}: {above}",
      "-> {destination(chart, key, couplet.above)}",
    ])
  }

  unicode.format_table(rows, [:right])
}

fn precision_notes(chart: Chart, key: Key) -> Text {
  var notes = ""
  for t, column in chart.traits {
    :measurement(places) = column.kind else continue
    if key.couplets.any(couplet => couplet.question.trait_index == t) {
      notes.add("Measure {column.name} to the nearest {readings.format(1, places)}.\n")
    }
  }

  notes
}

fn lookalikes_section(chart: Chart) -> Text {
  pairs = chart.lookalikes()
  if pairs.is_empty() { return "Every pair of species can be told apart.\n" }

  var section = "Pairs that no trait reliably separates:\n"
  for pair in pairs {
    is_identical =
      chart.traits.all(column => column.ranges[pair.first] == column.ranges[pair.second])
    extent = if is_identical { "no specimen" } else { "only some specimens" }
    names = "{chart.species[pair.first].name} and {chart.species[pair.second].name}"
    section.add("  {names} ({extent} can be told apart)\n")
  }

  section
}

pub fn text(chart: Chart, key: Key, expected_cost: F64) -> Text {
  title =
    "Key to {chart.species.size} species, with an expected cost of {format_cost(expected_cost)}\n"
  [
    title + precision_notes(chart, key),
    couplets_section(chart, key),
    lookalikes_section(chart),
    assumptions,
  ].join("\n")
}
