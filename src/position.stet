// What someone knows about their specimen partway through a key, and what an answer adds to that.
import ./chart { Chart, Range, Reading }
import ./clues { Clues, Interval, no_clues }

// "Is the specimen's reading for this trait at most the threshold?"
pub data Question { trait_index: Size, threshold: Reading }

pub type Answer = at_most | above

pub spec fn Question.answer_for(self, specimen: [Int]) -> Answer {
  if (specimen.get(@trait_index) else 0) <= @threshold { :at_most } else { :above }
}

// The readings of a trait that the answers leave possible.
pub data Window { trait_index: Size, readings: Range }

// The builder remembers every position, so one takes only a byte for each trait.
pub data Position {
  // The species that no answer has ruled out.
  candidates: List<Size>,
  // For each trait, whether a question about it could rule out a candidate. If not, it's settled.
  is_open: List<Bool>,
  // The one open trait that has been observed already, and so is free to ask about again.
  in_hand: Window?,
}

const any_reading = Range { low: -999_999_999_999_999_999, high: 999_999_999_999_999_999 }

// The readings of an open trait that the answers leave possible.
fn Position.window(self, trait_index: Size) -> Range {
  match @in_hand {
    some(window) if window.trait_index == trait_index => window.readings
    else => any_reading
  }
}

// Whether this is a valid specimen, and all that the position says is true of it.
pub spec fn Position.describes(self, chart: Chart, specimen: [Int]) -> Bool {
  chart.is_valid(specimen)
    and @is_open.size == chart.traits.size
    and (every species in @candidates { species < chart.species.size })
    and (every species in 0..chart.species.size {
      if chart.fits(specimen, species) { @candidates.has(species) }
    })
    and every t in 0..chart.traits.size {
      if @is_open[t] {
        @window(t).has(specimen[t])
      } else {
        every species in @candidates { chart.traits[t].ranges[species].has(specimen[t]) }
      }
    }
}

// Whether two species allow just the same readings from low to high.
spec fn agree(one: Range, other: Range, low: Int, high: Int) -> Bool {
  max(one.low, low) == max(other.low, low) and min(one.high, high) == min(other.high, high)
}

// Whether some candidate allows other readings from low to high than the first one does.
spec fn some_differ(ranges: [Range], candidates: [Size], low: Int, high: Int) -> Bool {
  require every species in candidates { species < ranges.size }

  any species in candidates { not agree(ranges[species], ranges[candidates[0]], low, high) }
}

// Whether there's a candidate, and each one has some readings in every open window.
spec fn Position.has_candidates_in(self, chart: Chart) -> Bool {
  @is_open.size == chart.traits.size
    and @candidates.size > 0
    and (every species in @candidates { species < chart.species.size })
    and every t in 0..chart.traits.size {
      if @is_open[t] {
        every species in @candidates { chart.traits[t].ranges[species].overlaps(@window(t)) }
      }
    }
}

// Whether a key to this chart can go on from here: it has candidates, which differ in each open
// trait.
pub spec fn Position.is_for(self, chart: Chart) -> Bool {
  @has_candidates_in(chart)
    and (@in_hand is not some(window) or @is_open.get(window.trait_index) == true)
    and every t in 0..chart.traits.size {
      if @is_open[t] {
        some_differ(chart.traits[t].ranges, @candidates, @window(t).low, @window(t).high)
      }
    }
}

// Whether the position has just the species that the clues allow, and all that they say of the open
// traits. Paths with different clues share a position if those differ only in settled traits.
pub spec fn Position.sums_up(self, chart: Chart, clues: Clues) -> Bool {
  @has_candidates_in(chart)
    and clues.intervals.size == chart.traits.size
    and (every species in 0..chart.species.size {
      @candidates.has(species) == clues.allow(chart, species)
    })
    and every t in 0..chart.traits.size {
      (known, ranges) = (clues.about(t), chart.traits[t].ranges)
      if @is_open[t] {
        @window(t).low == known.low and @window(t).high == known.high
      } else {
        not some_differ(ranges, @candidates, known.low, known.high)
      }
    }
}

// How many readings the open windows have. Each answer makes it smaller.
pub spec fn Position.room(self) -> Int {
  claim result >= 0

  range_list(0, @is_open.size).sum(t => if @is_open[t] { @window(t).width() } else { 0 })
}

// Whether a candidate can give each answer, and some candidate can give only one of them.
spec fn divides(ranges: [Range], threshold: Int) -> Bool {
  (any range in ranges { range.low <= threshold })
    and (any range in ranges { range.high > threshold })
    and any range in ranges { range.high <= threshold or range.low > threshold }
}

// Whether the question is about an open trait, which is the one in hand if there is one, and
// divides the candidates.
pub spec fn Position.can_ask(self, chart: Chart, question: Question) -> Bool {
  (t, threshold) = (question.trait_index, question.threshold)
  @is_for(chart)
    and t < chart.traits.size
    and @is_open[t]
    and (@trait_in_hand() else t) == t
    and @window(t).low <= threshold < @window(t).high
    and (any species in @candidates { chart.traits[t].ranges[species].low <= threshold })
    and (any species in @candidates { chart.traits[t].ranges[species].high > threshold })
    and any species in @candidates {
      range = chart.traits[t].ranges[species]
      range.high <= threshold or range.low > threshold
    }
}

// Whether the candidates allow just the same readings within the window.
fn all_agree(ranges: [Range], candidates: [Size], window: Range) -> Bool {
  proved require every species in candidates { species < ranges.size }
  claim result == not some_differ(ranges, candidates, window.low, window.high)

  first = candidates.first() else return true
  candidates.all(species => {
    max(ranges[species].low, window.low) == max(ranges[first].low, window.low)
      and min(ranges[species].high, window.high) == min(ranges[first].high, window.high)
  })
}

fn Position.settled(self, chart: Chart) -> Position {
  proved require @has_candidates_in(chart)
  proved require @in_hand is not some(window) or window.trait_index < chart.traits.size
  claim result.is_for(chart) and result.room() <= @room()
  claim every clues: Clues {
    if @sums_up(chart, clues) { result.sums_up(chart, clues) }
  }

  claim every specimen: List<Int> {
    if @describes(chart, specimen) { result.describes(chart, specimen) }
  }

  is_open = List.filled_by(@is_open.size, t => {
    @is_open[t] and not all_agree(chart.traits[t].ranges, @candidates, @window(t))
  })

  in_hand = if @in_hand is some(window) and is_open[window.trait_index] { @in_hand } else { none }
  Position { candidates: @candidates, is_open, in_hand }
}

pub fn Position.start(chart: Chart) -> Position {
  claim never panics
  claim result.is_for(chart) and result.sums_up(chart, no_clues(chart))
  claim every specimen: List<Int> {
    if chart.is_valid(specimen) { result.describes(chart, specimen) }
  }

  candidates: List<Size> = List.filled_by(chart.species.size, species => species)
  is_open = List.filled(chart.traits.size, true)
  Position { candidates, is_open, in_hand: none }.settled(chart)
}

// A species whose range straddles the threshold stays a candidate after either answer.
pub fn Position.after(self, chart: Chart, question: Question, answer: Answer) -> Position {
  proved require @can_ask(chart, question)
  claim never panics
  claim result.is_for(chart) and result.room() < @room()
  claim every clues: Clues {
    if @sums_up(chart, clues) { result.sums_up(chart, clues.after(question, answer)) }
  }

  claim every specimen: List<Int> {
    if @describes(chart, specimen) and question.answer_for(specimen) == answer {
      result.describes(chart, specimen)
    }
  }

  window = @window(question.trait_index)
  narrowed = match answer {
    :at_most => Range { low: window.low, high: question.threshold }
    :above => Range { low: question.threshold + 1, high: window.high }
  }

  ranges = chart.traits[question.trait_index].ranges
  candidates = @candidates.filter(species => ranges[species].overlaps(narrowed))
  in_hand = Window { trait_index: question.trait_index, readings: narrowed }
  Position { candidates, is_open: @is_open, in_hand }.settled(chart)
}

pub fn Position.is_ending(self) -> Bool {
  claim every chart: Chart {
    every specimen: List<Int> {
      if result and @describes(chart, specimen) { chart.names_exactly(specimen, @candidates) }
    }
  }

  not @is_open.has(true)
}

// A question that divides the candidates is needed, whichever answers led here.
pub proof fn Position.question_narrows(self, chart: Chart, clues: Clues, question: Question) {
  require @sums_up(chart, clues), @can_ask(chart, question)
  claim clues.are_narrowed_by(chart, question)

  prove every species in @candidates {
    range = chart.traits[question.trait_index].ranges[species]
    clues.after(question, :at_most).allow(chart, species) == (range.low <= question.threshold)
      and clues.after(question, :above).allow(chart, species) == (range.high > question.threshold)
  } by {
    // A candidate is allowed already, so only its range in this trait matters.
    clues.answer_keeps(chart, question, species)
  }
}

// No question about a settled trait is needed.
pub proof fn Position.settled_trait_is_no_help(
  self,
  chart: Chart,
  clues: Clues,
  question: Question,
) {
  require @sums_up(chart, clues), @is_open.get(question.trait_index) != true
  claim not clues.are_narrowed_by(chart, question)
}

// With no trait in hand, every trait that's paid for is settled, so a key may end.
pub proof fn Position.may_end(self, chart: Chart, clues: Clues, listed: [Size]) {
  require @sums_up(chart, clues), @in_hand is none
  require every species: Size { listed.has(species) == @candidates.has(species) }
  claim clues.may_end_with(chart, listed)
}

pub fn Position.trait_in_hand(self) -> Size? { @in_hand?.trait_index }

// Returns a question about an open trait that has a candidate on each side, and rules one out on at
// least one side. Any such question would cost the same, since the next ones about the trait are
// free, so this picks the one that splits the candidates most evenly.
pub fn Position.question_about(self, chart: Chart, trait_index: Size) -> Question {
  require @is_open[trait_index]
  proved require @is_for(chart) and (@trait_in_hand() else trait_index) == trait_index
  claim never panics
  claim result.trait_index == trait_index and @can_ask(chart, result)

  window = @window(trait_index)
  ranges = @candidates.map(species => {
    range = chart.traits[trait_index].ranges[species]
    Range { low: max(range.low, window.low), high: min(range.high, window.high) }
  })

  var cuts = List<Int>()
  for at, range in ranges {
    invariant every cut in cuts { divides(ranges, cut) }
    invariant if cuts.is_empty() {
      every done in ranges[..at] {
        every other in ranges { other.high <= done.high and other.low >= done.low }
      }
    }

    if ranges.any(other => other.high > range.high) { cuts.push(range.high) }
    if ranges.any(other => other.low < range.low) { cuts.push(range.low - 1) }
  }

  best = cuts.min_by(cut => {
    (below, above) =
      (ranges.count(range => range.low <= cut), ranges.count(range => range.high > cut))
    (max(below, above), below + above, cut)
  }) else panic("the candidates differ in an open trait")

  Question { trait_index, threshold: middle_of_gap(ranges, best) }
}

// Where no candidate has the readings around a cut, the middle of that gap forgives the most error.
fn middle_of_gap(ranges: [Range], cut: Int) -> Reading {
  proved require divides(ranges, cut)

  // Moving the cut changes no candidate's answers.
  claim every range in ranges {
    (range.low <= result) == (range.low <= cut) and (range.high <= result) == (range.high <= cut)
  }

  var last_below: Int = any_reading.low, first_above: Int = any_reading.high
  for at, range in ranges {
    invariant any_reading.low <= last_below <= cut < first_above <= any_reading.high
    invariant every done in ranges[..at] {
      (done.low > cut or min(done.high, cut) <= last_below)
        and (done.high <= cut or first_above <= max(done.low, cut + 1))
    }

    if range.low <= cut { last_below = max(last_below, min(range.high, cut)) }
    if range.high > cut { first_above = min(first_above, max(range.low, cut + 1)) }
  }

  (last_below + first_above).floor_div(2)
}
