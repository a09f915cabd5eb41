// What --effort decides. test/effort.py has the charts that are too much for it.
import random
import server/scenarios { CommandResult, run_command }
import ../chart_file
import ../main { footer, output_within, two_wings, with_tool }
import ../model
import ../sheet { random_sheet }
import ../sure { Sureness }
import ../work { Work }

test "a small chart gets its key at the least effort and at the most" with scenarios {
  overlapping = """
    Key to 2 species, with an expected cost of 1
    Measure wing to the nearest 1.

    1a  wing: 14 or less    -> A
    1b  wing: more than 14  -> go to 2
    2a  wing: 20 or less    -> A or B
    2b  wing: more than 20  -> B

    Pairs that no trait reliably separates:
      A and B (only some specimens can be told apart)

    {footer}

    """
  apart = """
    Key to 2 species, with an expected cost of 1
    Measure wing to the nearest 1.

    1a  wing: 30 or less    -> A
    1b  wing: more than 30  -> B

    Every pair of species can be told apart.

    {footer}

    """
  command = "--effort {each(1, 1_000_000)} -"
  with_tool(() => {
    expect run_command(command, input: two_wings("15-25")) == CommandResult { stdout: overlapping }
    expect run_command(command, input: two_wings("40-50")) == CommandResult { stdout: apart }
  })
}

test "effort decides only whether there's a key, and more of it never loses one" (seed: u32) {
  chart = chart_file.parse(random_sheet(seed).csv())
  sureness: Sureness? = if each(false, true) { model.random_sureness(seed) } else { none }
  (ample, is_memory_short) = (1 << 40, each(false, true))
  key = output_within(chart, sureness, Work.of(steps: ample, bytes: ample))
    else panic("the chart is small")

  // This closes in on the least that's enough, where a key that was settled for would show.
  var too_little = -1, enough: Size = ample, rng = random.new(seed)
  for round in 0..50 {
    limit: Size = if round <= 40 {
      (too_little + enough + 1) / 2
    } else {
      rng.between(0, 3 * enough)
    }

    work = if is_memory_short { Work.of(ample, bytes: limit) } else { Work.of(limit, bytes: ample) }
    output = output_within(chart, sureness, work)
    expect output is none or output == key
    if output is none { too_little = max(too_little, limit) } else { enough = min(enough, limit) }
    expect too_little < enough
  }
}
