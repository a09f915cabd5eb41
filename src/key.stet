// Builds a key from a choice of which trait to observe at each position. The claims here hold
// whatever is chosen, so a fault in the search can make a key dearer or less sure, but can't make
// it lose a name.
import ./chart { Chart, yes }
import ./clues { Clues, no_clues }
import ./ending { Name, are_names_of, species_in }
import ./position { Position, Question }
import ./work { OutOfEffort, Work, never_ran_out }

// Where an answer leads: to another couplet, by its index, or to the species that are left.
pub type Lead = couplet(Size) | ending(List<Name>)

// One question of a key, with a lead for each answer.
pub data Couplet { question: Question, at_most: Lead, above: Lead }

// A couplet only leads to those before it in the list. Several may lead to the same one.
pub data Key { couplets: List<Couplet>, start: Lead }

// Decides which trait a key observes next, once those that are paid for have no more to tell.
pub trait Chooser {
  spec chart(self) -> Chart

  // Whether it goes on for as long as any question can narrow the candidates.
  spec is_full(self) -> Bool

  // Returns none to end the key here.
  choose(edit self, position: Position, edit work: Work) -> Size? fails OutOfEffort
    proved require position.is_for(@chart())
    proved require not position.is_ending() and position.trait_in_hand() is none
    claim identical(@chart(), (old self).chart()) and @is_full() == (old self).is_full()
    claim if succeeds and result is some(t) { t < position.is_open.size and position.is_open[t] }
    claim if succeeds and result is none { not @is_full() }

  names_at(self, position: Position, edit work: Work) -> List<Name> fails OutOfEffort
    proved require position.is_for(@chart()) and position.trait_in_hand() is none
    claim if succeeds { are_names_of(result, position.candidates) }
}

pub spec fn Couplet.lead_for(self, specimen: [Int]) -> Lead {
  match @question.answer_for(specimen) {
    :at_most => @at_most
    :above => @above
  }
}

// The species that someone with this specimen ends up at. A lead that doesn't go to an earlier
// couplet finds none.
pub spec fn follow(couplets: [Couplet], lead: Lead, specimen: [Int]) -> [Size] {
  decreases couplets.size

  match lead {
    :ending(names) => species_in(names)
    :couplet(index) => {
      couplet = couplets.get(index) else return []
      follow(couplets[..index], couplet.lead_for(specimen), specimen)
    }
  }
}

// Whether each valid specimen ends up at every species that it fits, and perhaps at others too.
pub spec fn Key.loses_no_name(self, chart: Chart) -> Bool {
  every specimen: List<Int> {
    if chart.is_valid(specimen) {
      chart.names_all(specimen, follow(@couplets, @start, specimen))
    }
  }
}

// Whether each valid specimen ends up at every species that it fits, and no other.
pub spec fn Key.is_exact(self, chart: Chart) -> Bool {
  every specimen: List<Int> {
    if chart.is_valid(specimen) {
      chart.names_exactly(specimen, follow(@couplets, @start, specimen))
    }
  }
}

// Whether each question on each path from this lead can narrow the candidates, and pays for a new
// trait only when those that are paid for have no more to tell. A path ends only then too, and with
// just the species that its answers leave possible.
pub spec fn wastes_nothing(chart: Chart, couplets: [Couplet], lead: Lead, clues: Clues) -> Bool {
  decreases couplets.size

  index = match lead {
    :couplet(index) => index
    :ending(names) => return clues.may_end_with(chart, species_in(names))
  }

  Couplet { question, at_most, above } = couplets.get(index) else return false
  clues.are_narrowed_by(chart, question)
    and not clues.would_pay_early(chart, question)
    and wastes_nothing(chart, couplets[..index], at_most, clues.after(question, :at_most))
    and wastes_nothing(chart, couplets[..index], above, clues.after(question, :above))
}

spec fn Lead.is_within(self, couplet_count: Int) -> Bool {
  if self is :couplet(index) { index < couplet_count } else { true }
}

pub spec fn Lead.is_for(self, chart: Chart, couplet_count: Int) -> Bool {
  match self {
    :couplet(index) => index < couplet_count
    :ending(names) => every name in names { name.species < chart.species.size }
  }
}

// Whether the couplets name only the chart's traits and species, and lead only to earlier ones. A
// question about a feature is printed without its threshold, so that has to part yes from no.
spec fn are_for(chart: Chart, couplets: [Couplet]) -> Bool {
  every index, couplet in couplets {
    chart.traits.get(couplet.question.trait_index) is some(column)
      and (column.kind is not :feature or couplet.question.threshold == yes)
      and couplet.at_most.is_for(chart, index)
      and couplet.above.is_for(chart, index)
  }
}

// Whether the key can be printed with this chart, starting from its last couplet.
pub spec fn Key.is_for(self, chart: Chart) -> Bool {
  are_for(chart, @couplets)
    and @start.is_for(chart, @couplets.size)
    and (@start is not :couplet(index) or index == @couplets.size - 1)
}

// Whether the lead takes each specimen that can be at this position to the species it fits, and in
// a full key to no others, and wastes nothing, whichever path led here.
spec fn finishes(
  chart: Chart,
  is_full: Bool,
  couplets: [Couplet],
  lead: Lead,
  position: Position,
) -> Bool {
  lead.is_for(chart, couplets.size)
    and (every clues: Clues {
      if position.sums_up(chart, clues) { wastes_nothing(chart, couplets, lead, clues) }
    })
    and every specimen: List<Int> {
      if position.describes(chart, specimen) {
        listed = follow(couplets, lead, specimen)
        chart.names_all(specimen, listed) and (not is_full or chart.names_exactly(specimen, listed))
      }
    }
}

// The couplets so far, each of which is written only once.
type Couplets { list: List<Couplet> = [], indexes: Map<Couplet, Size> = Map() }
  claim every couplet, index in @indexes {
    index < @list.size
      and @list[index] == couplet
      and couplet.at_most.is_within(index)
      and couplet.above.is_within(index)
  }

fn Couplets.add(edit self, couplet: Couplet) -> Size {
  proved require couplet.at_most.is_within(@list.size) and couplet.above.is_within(@list.size)
  claim (old @list).is_prefix_of(@list)
  claim @list == old @list or @list == old @list + [couplet]
  claim result < @list.size and @list[result] == couplet
  claim couplet.at_most.is_within(result) and couplet.above.is_within(result)

  if @indexes.get(couplet) is some(index) { return index }
  @indexes[couplet] = @list.size
  @list.push(couplet)
  @list.size - 1
}

proof fn later_couplets_change_nothing(chart: Chart, earlier: [Couplet], later: [Couplet]) {
  require earlier.is_prefix_of(later)
  claim every lead: Lead {
    every specimen: List<Int> {
      if lead.is_within(earlier.size) {
        follow(later, lead, specimen) == follow(earlier, lead, specimen)
      }
    }
  }

  claim every lead: Lead {
    every clues: Clues {
      if lead.is_within(earlier.size) {
        wastes_nothing(chart, later, lead, clues) == wastes_nothing(chart, earlier, lead, clues)
      }
    }
  }
}

spec fn all_finish(
  chart: Chart,
  is_full: Bool,
  couplets: [Couplet],
  leads: Map<Position, Lead>,
) -> Bool {
  are_for(chart, couplets)
    and every position, lead in leads { finishes(chart, is_full, couplets, lead, position) }
}

fn ending_at(chart: Chart, position: Position, chooser: any Chooser, edit work: Work) -> Lead {
  proved require position.is_for(chart) and identical(chooser.chart(), chart)
  proved require position.trait_in_hand() is none
  proved require position.is_ending() or not chooser.is_full()
  claim every couplets: List<Couplet> {
    if succeeds {
      finishes(chart, chooser.is_full(), couplets, result, position)
    }
  }

  claim if succeeds { result is :ending(_) and never_ran_out() }

  work.keep(:ending, position.candidates.size)
  names = chooser.names_at(position, edit work)
  prove every clues: Clues {
    if position.sums_up(chart, clues) { clues.may_end_with(chart, species_in(names)) }
  } by {
    position.may_end(chart, clues, species_in(names))
  }

  :ending(names)
}

// Adds the rest of the key from this position on. `leads` has the positions that are done.
fn lead_from(
  chart: Chart,
  position: Position,
  edit chooser: any Chooser,
  edit couplets: Couplets,
  edit leads: Map<Position, Lead>,
  edit work: Work,
) -> Lead {
  proved require position.is_for(chart) and identical(chooser.chart(), chart)
  proved require all_finish(chart, chooser.is_full(), couplets.list, leads)
  decreases position.room()
  claim identical(chooser.chart(), chart) and chooser.is_full() == (old chooser).is_full()
  claim (old couplets.list).is_prefix_of(couplets.list)
  claim all_finish(chart, chooser.is_full(), couplets.list, leads)
  claim if succeeds {
    finishes(chart, chooser.is_full(), couplets.list, result, position)
  }

  claim if succeeds { never_ran_out() }

  // If it adds any couplets, it leads to the last.
  claim fails
    or couplets.list.size == old couplets.list.size
    or (result is :couplet(index) and index == couplets.list.size - 1)

  if position.is_ending() { return ending_at(chart, position, chooser, edit work) }
  if leads.get(position) is some(lead) { return lead }
  work.spend(:pose_question, chart.traits.size)

  // More questions about a measurement are free, so they come first, however sure the key is.
  chosen = position.trait_in_hand() else chooser.choose(position, edit work)
  trait_index = chosen else return ending_at(chart, position, chooser, edit work)
  work.keep(:position, chart.traits.size)
  question = position.question_about(chart, trait_index)
  prove every clues: Clues {
    if position.sums_up(chart, clues) {
      clues.are_narrowed_by(chart, question) and not clues.would_pay_early(chart, question)
    }
  } by {
    position.question_narrows(chart, clues, question)
    prove every other: Question {
      if not clues.has_paid_for(question.trait_index) and clues.has_paid_for(other.trait_index) {
        not clues.are_narrowed_by(chart, other)
      }
    } by {
      position.settled_trait_is_no_help(chart, clues, other)
    }
  }

  // A key is printed from its last couplet to its first, so this puts `at_most` next on the page.
  above = lead_from(
    chart,
    position.after(chart, question, :above),
    edit chooser,
    edit couplets,
    edit leads,
    edit work,
  )
  spec with_above = couplets.list
  at_most = lead_from(
    chart,
    position.after(chart, question, :at_most),
    edit chooser,
    edit couplets,
    edit leads,
    edit work,
  )
  spec with_both = couplets.list
  index = couplets.add(Couplet { question, at_most, above })
  proof later_couplets_change_nothing(chart, with_above, couplets.list)
  proof later_couplets_change_nothing(chart, with_both, couplets.list)
  proof later_couplets_change_nothing(chart, couplets.list[..index], couplets.list)
  leads[position] = :couplet(index)
  :couplet(index)
}

pub fn build(chart: Chart, edit chooser: any Chooser, edit work: Work) -> Key {
  proved require identical(chooser.chart(), chart)
  claim identical(chooser.chart(), chart) and chooser.is_full() == (old chooser).is_full()

  claim if succeeds { result.is_for(chart) }

  // A valid specimen never loses its true name.
  claim every specimen: List<Int> {
    every species: Size {
      if succeeds and chart.fits(specimen, species) {
        follow(result.couplets, result.start, specimen).has(species)
      }
    }
  }

  // In a full key, its ending lists only species that it fits in every trait, so no question could
  // narrow them.
  claim every specimen: List<Int> {
    if succeeds and chooser.is_full() and chart.is_valid(specimen) {
      every species in follow(result.couplets, result.start, specimen) {
        chart.fits(specimen, species)
      }
    }
  }

  // Every question is needed where it's asked, no trait is paid for too soon, and every ending
  // lists just the species that its answers leave possible.
  claim if succeeds {
    wastes_nothing(chart, result.couplets, result.start, no_clues(chart))
  }

  claim if succeeds { never_ran_out() }

  var couplets = Couplets {}, leads = Map<Position, Lead>()
  start =
    lead_from(chart, Position.start(chart), edit chooser, edit couplets, edit leads, edit work)
  Key { couplets: couplets.list, start }
}
