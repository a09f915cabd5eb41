// How often a key's first name is right. It's worked out from the couplets that are printed, and
// takes nothing from the search.
import ./chart { Chart, Range }
import ./key { Key, Lead }
import ./work { Work, never_ran_out }

// A species that some ending has after another name, and the part of its own specimens that reach
// an ending where it's first.
pub data Risk { species: Size, named_first: F64 }

pub data Accuracy { overall: F64, risks: List<Risk> }

// Returns the lead by which a reading leaves the run of questions about one trait that starts at
// this couplet, and the last reading in the range that goes the same way.
fn leave_trait(chart: Chart, key: Key, start: Size, readings: Range) -> (read Lead, Int) {
  proved require key.is_for(chart) and start < key.couplets.size
  claim result.0.is_for(chart, start) and readings.has(result.1)

  trait_index = key.couplets[start].question.trait_index
  var index = start, last: Int = readings.high
  loop {
    decreases index

    couplet = key.couplets[index]
    is_at_most = readings.low <= couplet.question.threshold
    if is_at_most { last = min(last, couplet.question.threshold) }
    lead = if is_at_most { couplet.at_most } else { couplet.above }
    :couplet(next) = lead else return (lead, last)
    if key.couplets[next].question.trait_index != trait_index { return (lead, last) }
    index = next
  }
}

// `chances` has the answer for each couplet that the lead may go to.
fn chance_at(lead: Lead, species: Size, chances: [F64]) -> F64 {
  match lead {
    :couplet(index) => chances[index]
    :ending(names) => if names.first() is some(name) and name.species == species {
      1.0
    } else {
      0.0
    }
  }
}

// A key never comes back to a trait. So what becomes of a species' specimens from the first
// question about a trait doesn't depend on the path that led there.
fn chance_named_first(chart: Chart, key: Key, species: Size) -> F64 {
  proved require key.is_for(chart) and species < chart.species.size

  var chances = List<F64>()
  for index, couplet in key.couplets {
    range = chart.traits[couplet.question.trait_index].ranges[species]
    var first: Int = range.low, total = 0.0
    while first <= range.high {
      decreases range.high + 1 - first

      (lead, last) = leave_trait(chart, key, index, Range { low: first, high: range.high })
      total += F64(last - first + 1) * chance_at(lead, species, chances)
      first = last + 1
    }

    chances.push(total / F64(range.width()))
  }

  chance_at(key.start, species, chances)
}

fn has_after_another(lead: Lead, species: Size) -> Bool {
  lead is :ending(names)
    and names.find_where(name => name.species == species) is some(at)
    and at > 0
}

fn is_ever_behind(key: Key, species: Size) -> Bool {
  has_after_another(key.start, species) or key.couplets.any(couplet => {
    has_after_another(couplet.at_most, species) or has_after_another(couplet.above, species)
  })
}

pub fn Accuracy.new(chart: Chart, key: Key, edit work: Work) -> Accuracy {
  proved require key.is_for(chart)
  claim never panics
  claim terminates
  claim if succeeds {
    every risk in result.risks { risk.species < chart.species.size }
  }

  claim if succeeds { never_ran_out() }

  work.spend(:weigh_couplet, chart.species.size, times: key.couplets.size)
  var right = 0.0, risks = List<Risk>()
  for species in 0..chart.species.size {
    named_first = chance_named_first(chart, key, species)
    right += chart.species[species].frequency * named_first
    if is_ever_behind(key, species) { risks.push(Risk { species, named_first }) }
  }

  Accuracy { overall: right / chart.species.sum(one => F64(one.frequency)), risks }
}
