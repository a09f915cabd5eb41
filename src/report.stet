// Writes what the naturalist reads.
import unicode
import ./chart { Chart, Kind }
import ./key { Key }
import ./layout { Condition, Target }
import ./names
import ./readings

const assumptions = """
  The expected cost spreads each species evenly over its range, or half and half for "either".
  A trait is paid for once, however many questions use it.

  """

// Keeps four decimal places, or more if a small cost needs them to show four digits.
fn format_cost(cost: F64) -> Text {
  if cost == 0.0 { return "0" }

  // A smaller one would need over a hundred places, so it keeps its exponent.
  if cost < 1e-97
      and "{cost}".cut('e') is (digits, some(exponent))
      and digits.to_float() is some(scaled) {
    return "{scaled.to_fixed(3).without_trailing_zeros()}e{exponent}"
  }

  places = (3.0 - cost.log10().floor()).to_int_clamped(4, 100)
  cost.to_fixed(places).without_trailing_zeros()
}

fn condition_text(condition: Condition, kind: Kind) -> Text {
  places = if kind is :measurement(count) { count } else { 0 }
  match condition {
    :is_yes => "yes"
    :is_no => "no"
    :or_less(limit) => "{readings.format(limit, places)} or less"
    :more_than(limit) => "more than {readings.format(limit, places)}"
  }
}

// Puts a name in quotes, as CSV does, if it could be taken for two names or for a "go to".
fn name_in_list(name: Str, joiner: Str) -> Text {
  seen = names.as_seen(name)
  is_plain = not (seen.words().has(joiner) or seen.starts_with("go to") or seen.starts_with(`"`))
  if is_plain { name } else { `"` + name.replace(`"`, `""`) + `"` }
}

fn names_text(chart: Chart, listed: [Size], joiner: Str) -> Text {
  proved require every species in listed { species < chart.species.size }

  listed.map(species => name_in_list(chart.species[species].name, joiner)).join(" {joiner} ")
}

fn target_text(chart: Chart, target: Target) -> Text {
  proved require target.is_for(chart)

  match target {
    :go_to(number) => "go to {number}"
    :names(listed) => names_text(chart, listed, "or")
  }
}

fn couplets_section(chart: Chart, key: Key) -> Text {
  proved require key.is_for(chart) and key.is_exact(chart)

  if key.start is :ending(listed) {
    return "No question can help. Every specimen is {target_text(chart, :names(listed))}.\n"
  }

  var rows = List<List<Text>>()
  for entry in layout.entries_of(chart, key) {
    column = chart.traits[entry.trait_index]
    for (letter, line) in [("a", entry.a), ("b", entry.b)] {
      rows.push([
        "{entry.number}{letter}",
        "{column.name}: {condition_text(line.condition, column.kind)}",
        "-> {target_text(chart, line.target)}",
      ])
    }
  }

  unicode.format_table(rows, [:right])
}

fn precision_notes(chart: Chart, key: Key) -> Text {
  var notes = ""
  for t, column in chart.traits {
    :measurement(places) = column.kind else continue
    if key.couplets.any(couplet => couplet.question.trait_index == t) {
      notes.add("Measure {column.name} to the nearest {readings.format(1, places)}.\n")
    }
  }

  notes
}

fn lookalikes_section(chart: Chart) -> Text {
  pairs = chart.lookalikes()
  if pairs.is_empty() { return "Every pair of species can be told apart.\n" }

  var section = "Pairs that no trait reliably separates:\n"
  for pair in pairs {
    extent = if chart.are_twins(pair) { "no specimen" } else { "only some specimens" }
    both = names_text(chart, [pair.first, pair.second], "and")
    section.add("  {both} ({extent} can be told apart)\n")
  }

  section
}

pub fn text(chart: Chart, key: Key, expected_cost: F64) -> Text {
  proved require key.is_for(chart) and key.is_exact(chart)
  claim never panics
  claim terminates

  title =
    "Key to {chart.species.size} species, with an expected cost of {format_cost(expected_cost)}\n"
  [
    title + precision_notes(chart, key),
    couplets_section(chart, key),
    lookalikes_section(chart),
    assumptions,
  ].join("\n")
}
