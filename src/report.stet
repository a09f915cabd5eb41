// Writes what the naturalist reads.
import ./chart { Chart }

fn lookalikes_section(chart: Chart) -> Text {
  pairs = chart.lookalikes()
  if pairs.is_empty() { return "Every pair of species can be told apart.\n" }

  var section = "Pairs that no trait reliably separates:\n"
  for pair in pairs {
    is_identical =
      chart.traits.all(column => column.ranges[pair.first] == column.ranges[pair.second])
    extent = if is_identical { "no specimen" } else { "only some specimens" }
    names = "{chart.species[pair.first].name} and {chart.species[pair.second].name}"
    section.add("  {names} ({extent} can be told apart)\n")
  }

  section
}

pub fn text(chart: Chart) -> Text { lookalikes_section(chart) }
