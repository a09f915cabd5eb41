// Numbers a key's couplets and says what each of its lines is to read, short of the very words.
import ./chart { Chart, Reading, no, yes }
import ./ending { Name, species_in }
import ./key { Couplet, Key, Lead, follow }

// What a line says of a trait: "yes", "no", "62 or less" or "more than 62".
pub type Condition = is_yes | is_no | or_less(Reading) | more_than(Reading)

pub type Target = go_to(Int) | names(List<Name>)

pub data Line { condition: Condition, target: Target }

// A couplet as it's printed, such as the lines 3a and 3b.
pub data Entry { number: Int, trait_index: Size, a: Line, b: Line }

spec fn Condition.is_true_of(self, reading: Int) -> Bool {
  match self {
    :is_yes => reading == yes
    :is_no => reading == no
    :or_less(limit) => reading <= limit
    :more_than(limit) => reading > limit
  }
}

// The species that a reader ends up at, who goes to this number and takes the line that's true of
// the specimen. A reader finds none who has no such line, or two, or is sent back or off the page.
pub spec fn read_from(entries: [Entry], number: Int, specimen: [Int]) -> [Size] {
  decreases max(entries.size + 1 - number, 0)

  entry = entries.get(number - 1) else return []
  reading = specimen.get(entry.trait_index) else return []
  if entry.a.condition.is_true_of(reading) == entry.b.condition.is_true_of(reading) { return [] }
  line = if entry.a.condition.is_true_of(reading) { entry.a } else { entry.b }
  match line.target {
    :go_to(next) => if next > number { read_from(entries, next, specimen) } else { [] }
    :names(listed) => species_in(listed)
  }
}

pub spec fn Target.is_for(self, chart: Chart) -> Bool {
  self is not :names(listed) or every name in listed { name.species < chart.species.size }
}

pub spec fn Entry.is_for(self, chart: Chart) -> Bool {
  @trait_index < chart.traits.size and @a.target.is_for(chart) and @b.target.is_for(chart)
}

// Couplets are numbered from the last one, so that a reader starts at 1 and only goes forward.
fn target_of(key: Key, lead: Lead) -> Target {
  match lead {
    :couplet(index) => :go_to(key.couplets.size - index)
    :ending(listed) => :names(listed)
  }
}

fn entry_of(chart: Chart, key: Key, number: Size) -> Entry {
  require 1 <= number <= key.couplets.size

  Couplet { question, at_most, above } = key.couplets[key.couplets.size - number]
  (a, b): (Condition, Condition) = match chart.traits[question.trait_index].kind {
    :feature => (:is_yes, :is_no)
    :measurement(_) => (:or_less(question.threshold), :more_than(question.threshold))
  }

  Entry {
    number,
    trait_index: question.trait_index,
    a: Line { condition: a, target: target_of(key, at_most) },
    b: Line { condition: b, target: target_of(key, above) },
  }
}

pub fn entries_of(chart: Chart, key: Key) -> List<Entry> {
  proved require key.is_for(chart)
  claim result.size == key.couplets.size
  claim every at, entry in result { entry.number == at + 1 and entry.is_for(chart) }

  // A reader who starts at 1 with a valid specimen ends up where the key leads it.
  claim every specimen: List<Int> {
    if chart.is_valid(specimen) and key.start is :couplet(_) {
      read_from(result, 1, specimen) == follow(key.couplets, key.start, specimen)
    }
  }

  // In a full key, that's at just the species that it fits.
  claim every specimen: List<Int> {
    if key.is_exact(chart) and chart.is_valid(specimen) and key.start is :couplet(_) {
      chart.names_exactly(specimen, read_from(result, 1, specimen))
    }
  }

  entries = List.filled_by(key.couplets.size, at => entry_of(chart, key, at + 1))
  prove every specimen: List<Int> {
    if chart.is_valid(specimen) and key.start is :couplet(_) {
      read_from(entries, 1, specimen) == follow(key.couplets, key.start, specimen)
    }
  } by {
    reader_follows_the_key(chart, key, entries, key.couplets.size - 1, key.couplets.size, specimen)
  }

  entries
}

proof fn reader_follows_the_key(
  chart: Chart,
  key: Key,
  entries: [Entry],
  index: Size,
  count: Int,
  specimen: [Int],
) {
  require key.is_for(chart), chart.is_valid(specimen), index < count <= key.couplets.size
  require entries.size == key.couplets.size,
    every at, entry in entries { entry == entry_of(chart, key, at + 1) }
  decreases index
  claim read_from(entries, entries.size - index, specimen)
    == follow(key.couplets[..count], :couplet(index), specimen)

  if key.couplets[index].lead_for(specimen) is :couplet(next) {
    reader_follows_the_key(chart, key, entries, next, index, specimen)
  }
}
