// Writes what the naturalist reads.
import unicode
import ./accuracy { Accuracy, Risk }
import ./chart { Chart, Kind, Trait }
import ./ending { Name, Percent }
import ./figures { percent_rounded_down }
import ./key { Key }
import ./layout { Condition, Entry, Target }
import ./names
import ./position { Position }
import ./readings
import ./sure { Sureness }
import ./work { Work, never_ran_out }

const page_bytes = 65_536

const assumptions = """
  The expected cost spreads each species evenly over its range, or half and half for "either".
  A trait is paid for once, however many questions use it.

  """

// Keeps four decimal places, or more if a small cost needs them to show four digits.
fn format_cost(cost: F64) -> Text {
  if cost == 0.0 { return "0" }

  // A smaller one would need over a hundred places, so it keeps its exponent.
  if cost < 1e-97
      and "{cost}".cut('e') is (digits, some(exponent))
      and digits.to_float() is some(scaled) {
    return "{scaled.to_fixed(3).without_trailing_zeros()}e{exponent}"
  }

  places = (3.0 - cost.log10().floor()).to_int_clamped(4, 100)
  cost.to_fixed(places).without_trailing_zeros()
}

fn condition_text(condition: Condition, kind: Kind) -> Text {
  places = if kind is :measurement(count) { count } else { 0 }
  match condition {
    :is_yes => "yes"
    :is_no => "no"
    :or_less(limit) => "{readings.format(limit, places)} or less"
    :more_than(limit) => "more than {readings.format(limit, places)}"
  }
}

// Puts a name in quotes, as CSV does, if it could be taken for two names, for a "go to" or for a
// name with its share.
fn name_in_list(name: Str, joiner: Str?) -> Text {
  seen = names.as_seen(name).lower_ascii()
  needs_quotes = (joiner is some(word) and seen.words().has(word))
    or seen.starts_with("go to")
    or seen.starts_with(`"`)
    or seen.ends_with("%)")
  if needs_quotes { `"` + name.replace(`"`, `""`) + `"` } else { name }
}

// A species that's listed with others is never certain, nor impossible.
table share_text(share: Percent?) -> Text {
  none          => ""
  some(0)       => " (<1%)"
  some(100)     => " (>99%)"
  some(percent) => " ({percent}%)"
}

fn names_text(chart: Chart, listed: [Name], joiner: Str) -> Text {
  proved require every name in listed { name.species < chart.species.size }

  listed
    .map(name => name_in_list(chart.species[name.species].name, joiner) + share_text(name.share))
    .join(" {joiner} ")
}

fn target_text(chart: Chart, target: Target) -> Text {
  proved require target.is_for(chart)

  match target {
    :go_to(number) => "go to {number}"
    :names(listed) => names_text(chart, listed, "or")
  }
}

fn question_text(column: Trait, condition: Condition) -> Text {
  "{column.name}: {condition_text(condition, column.kind)}"
}

// Pays for printing each of these lines, and returns the width of the widest question.
fn measure_lines(chart: Chart, entries: [Entry], edit work: Work) -> Size {
  proved require every entry in entries { entry.is_for(chart) }
  claim if succeeds { never_ran_out() }

  var widest: Size = 0
  for entry in entries {
    for line in [entry.a, entry.b] {
      question = question_text(chart.traits[entry.trait_index], line.condition)
      work.spend(:word_question, question.size)
      widest = max(widest, unicode.display_width(question))

      :names(listed) = line.target else continue
      for name in listed {
        work.spend(:word_name, chart.species[name.species].name.size + share_text(name.share).size)
      }
    }
  }

  work.spend(:pad_line, widest, times: 2 * entries.size)
  widest
}

fn precision_notes(chart: Chart, key: Key) -> Text {
  asked = Set.of(key.couplets.map(couplet => couplet.question.trait_index))
  var notes = ""
  for t, column in chart.traits {
    :measurement(places) = column.kind else continue
    if asked.has(t) {
      notes.add("Measure {column.name} to the nearest {readings.format(1, places)}.\n")
    }
  }

  notes
}

fn lookalikes_section(chart: Chart) -> Text {
  pairs = chart.lookalikes()
  if pairs.is_empty() { return "Every pair of species can be told apart.\n" }

  var section = "Pairs that no trait reliably separates:\n"
  for pair in pairs {
    extent = if chart.are_twins(pair) { "no specimen" } else { "only some specimens" }
    both = names_text(chart, ending.without_shares([pair.first, pair.second]), "and")
    section.add("  {both} ({extent} can be told apart)\n")
  }

  section
}

fn risks_section(chart: Chart, risks: [Risk]) -> Text {
  proved require every risk in risks { risk.species < chart.species.size }

  var section = "Not always named first:\n"
  for risk in risks {
    name = name_in_list(chart.species[risk.species].name, none)
    section.add("  {name} (first for {percent_rounded_down(risk.named_first)} of its specimens)\n")
  }

  section
}

// What's left to print. It's worded a page at a time, since a key's text can be far larger than the
// key.
pub type Report {
  chart: Chart,
  opening: Text,
  entries: List<Entry>,
  entries_done: Size = 0,
  question_width: Size,
  closing: Text,
}
  claim @entries_done <= @entries.size and every entry in @entries { entry.is_for(@chart) }

spec fn Report.parts_left(self) -> Int {
  Int(not @opening.is_empty()) + @entries.size - @entries_done + Int(not @closing.is_empty())
}

// Pays for all of the pages at once, so that the effort can't run out partway through the key.
pub fn Report.new(
  chart: Chart,
  key: Key,
  expected_cost: F64,
  sureness: Sureness?,
  edit work: Work,
) -> Report {
  proved require key.is_for(chart) and key.loses_no_name(chart)
  proved require sureness is not none or key.is_exact(chart)
  claim never panics
  claim terminates

  var opening =
    "Key to {chart.species.size} species, with an expected cost of {format_cost(expected_cost)}\n"
  var closing = "\n{lookalikes_section(chart)}\n"
  if sureness is some(percent) {
    Accuracy { overall, risks } = Accuracy(chart, key, edit work)
    opening.add("It stops when {percent}% sure. ")
    opening.add("The first name is right for {percent_rounded_down(overall)} of specimens.\n")
    if not risks.is_empty() { closing.add("{risks_section(chart, risks)}\n") }
  }

  closing.add(assumptions)
  opening.add("{precision_notes(chart, key)}\n")
  if key.start is :ending(listed) {
    reason = if Position.start(chart).is_ending() { "can help" } else { "is needed" }
    opening.add("No question {reason}. Every specimen is {target_text(chart, :names(listed))}.\n")
  }

  entries = layout.entries_of(chart, key)
  question_width = measure_lines(chart, entries, edit work)
  Report { chart, opening, entries, question_width, closing }
}

fn Report.add_entry(self, entry: Entry, edit page: Text) {
  proved require entry.is_for(@chart)

  number = "{entry.number}".pad_start("{@entries.size}".size)
  for (letter, line) in [("a", entry.a), ("b", entry.b)] {
    question = question_text(@chart.traits[entry.trait_index], line.condition)
    target = target_text(@chart, line.target)
    page.add("{number}{letter}  {unicode.pad_end(question, @question_width)}  -> {target}\n")
  }
}

pub fn Report.next_page(edit self) -> Text? {
  claim never panics
  claim terminates

  // Each page gets further, and they only run out when nothing is left.
  claim if result is none {
    (old self).parts_left() == 0
  } else {
    @parts_left() < (old self).parts_left()
  }

  var page = replace(edit @opening, "")
  while @entries_done < @entries.size and page.size < page_bytes {
    @add_entry(@entries[@entries_done], edit page)
    @entries_done += 1
  }

  if @entries_done == @entries.size { page.add(replace(edit @closing, "")) }
  if page.is_empty() { none } else { page }
}
