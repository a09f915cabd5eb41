// What the answers so far say about a specimen, and which questions are still worth asking. This
// is for claims, and is worded from the chart alone, without the builder's positions.
import ./chart { Chart }
import ./position { Answer, Question }

// The readings of one trait that the answers leave possible.
pub spec data Interval { low: Int, high: Int }

// An interval for each trait.
pub spec data Clues { intervals: List<Interval> }

spec fn anything() -> Interval {
  Interval { low: -999_999_999_999_999_999, high: 999_999_999_999_999_999 }
}

pub spec fn no_clues(chart: Chart) -> Clues {
  Clues { intervals: chart.traits.map(_ => anything()) }
}

pub spec fn Clues.about(self, trait_index: Int) -> Interval {
  @intervals.get(trait_index) else anything()
}

pub spec fn Clues.after(self, question: Question, answer: Answer) -> Clues {
  if question.trait_index >= @intervals.size { return self }
  Interval { low, high } = @about(question.trait_index)
  narrowed = match answer {
    :at_most => Interval { low, high: min(high, question.threshold) }
    :above => Interval { low: max(low, question.threshold + 1), high }
  }

  Clues { intervals: @intervals.with_item_at(question.trait_index, narrowed) }
}

// Whether an answer has said something about this trait, which then costs nothing more.
pub spec fn Clues.has_paid_for(self, trait_index: Int) -> Bool { @about(trait_index) != anything() }

// Whether some specimen of this species would have given these answers.
pub spec fn Clues.allow(self, chart: Chart, species: Int) -> Bool {
  0 <= species < chart.species.size and every t in 0..chart.traits.size {
    range = chart.traits[t].ranges[species]
    max(range.low, @about(t).low) <= min(range.high, @about(t).high)
  }
}

// An answer keeps the species that were allowed and have a reading on that side.
pub proof fn Clues.answer_keeps(self, chart: Chart, question: Question, species: Int) {
  require @intervals.size == chart.traits.size, question.trait_index < chart.traits.size
  require 0 <= species < chart.species.size

  spec range = chart.traits[question.trait_index].ranges[species]
  spec known = @about(question.trait_index)
  claim @after(question, :at_most).allow(chart, species)
    == (@allow(chart, species) and max(range.low, known.low) <= question.threshold)
  claim @after(question, :above).allow(chart, species)
    == (@allow(chart, species) and min(range.high, known.high) > question.threshold)
}

// Whether a valid specimen could give either answer, and one answer would rule out a species.
pub spec fn Clues.are_narrowed_by(self, chart: Chart, question: Question) -> Bool {
  (at_most, above) = (@after(question, :at_most), @after(question, :above))
  (any species in 0..chart.species.size { at_most.allow(chart, species) })
    and (any species in 0..chart.species.size { above.allow(chart, species) })
    and any species in 0..chart.species.size {
      at_most.allow(chart, species) != above.allow(chart, species)
    }
}

// Whether a trait that's paid for has more to tell.
pub spec fn Clues.have_more_to_tell(self, chart: Chart) -> Bool {
  any other: Question {
    @has_paid_for(other.trait_index) and @are_narrowed_by(chart, other)
  }
}

pub spec fn Clues.would_pay_early(self, chart: Chart, question: Question) -> Bool {
  not @has_paid_for(question.trait_index) and @have_more_to_tell(chart)
}

// Whether an ending here has used all that's paid for, and lists just the species that are left.
pub spec fn Clues.may_end_with(self, chart: Chart, listed: [Size]) -> Bool {
  not @have_more_to_tell(chart)
    and every species: Size { listed.has(species) == @allow(chart, species) }
}
