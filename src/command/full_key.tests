// The key without --sure: its endings, its questions, its cost and its pairs.
import server/scenarios
import ../main { footer, key_for, printed_key, with_tool }
import ../reader { PrintedPair }
import ../sheet { random_sheet }
import ./checker { check_questions, notes_for }

test "charts that leave nothing to ask" with scenarios {
  with_tool(() => {
    twins = key_for("species,frequency,spots\ncost,,1\nA,1,2-4\nB,1,2-4")
    expect twins.starts_with("Key to 2 species, with an expected cost of 0\n\n")
    expect twins.contains("\nNo question can help. Every specimen is A or B.\n")
    expect twins.contains("\n  A and B (no specimen can be told apart)\n")
    expect key_for("species,frequency\ncost,\nA,1")
      .contains("Every specimen is A.\n\nEvery pair of species can be told apart.\n")
  })
}

test "one species with no traits gets a key" with scenarios {
  chart = """
    species,frequency
    cost,
    Wren,1
    """
  key = """
    Key to 1 species, with an expected cost of 0

    No question can help. Every specimen is Wren.

    Every pair of species can be told apart.

    {footer}

    """
  with_tool(() => { expect key_for(chart) == key })
}

test "the printed key names each specimen exactly, at the lowest cost" (seed: u32) with scenarios {
  sheet = random_sheet(seed)
  (world, key) = (sheet.world, printed_key(sheet))
  var total = 0, taken = Set<Text>()
  for specimen in world.specimens() {
    (path, listed) = key.walk(sheet, specimen)
    expect listed == specimen.species
    taken.extend(path)
    for t in Set.of(path.map(label => key.leads[label].trait_index)) {
      total += specimen.weight * world.columns[t].cost
    }
  }

  expect taken.size == key.leads.size
  expect key.risks.is_empty() and key.why_no_question is "" | "can help"
  expect total == world.lowest_total()
  expect (key.cost - world.average(total)).abs() <= 0.000_050_001
}

test "each printed question is needed, and free ones come first" (seed: u32) with scenarios {
  sheet = random_sheet(seed)
  key = printed_key(sheet)
  if key.start is :go_to(first) {
    check_questions(sheet, key, first, sheet.world.specimens(), [])
  }
}

test "a free trait comes first, even if only a species that's never met needs it" with scenarios {
  chart = """
    species,frequency,crest,wing
    cost,,9,0
    A,1,yes,1-9
    B,1,no,1-9
    C,0,no,4-6
    """
  key = """
    Key to 3 species, with an expected cost of 9
    Measure wing to the nearest 1.

    1a  wing: 3 or less    -> go to 4
    1b  wing: more than 3  -> go to 2
    2a  wing: 6 or less    -> go to 3
    2b  wing: more than 6  -> go to 4
    3a  crest: yes         -> A
    3b  crest: no          -> B or C
    4a  crest: yes         -> A
    4b  crest: no          -> B

    Pairs that no trait reliably separates:
      B and C (only some specimens can be told apart)

    {footer}

    """
  with_tool(() => { expect key_for(chart) == key })
}

test "the key says how finely to take each measurement that it uses" (seed: u32) with scenarios {
  sheet = random_sheet(seed)
  key = printed_key(sheet)
  expect key.notes == notes_for(sheet, key)
}

test "the best of thirteen traits is found, though it looks the least promising" with scenarios {
  chart = """
    species,frequency,t1,t2,t3,t4,t5,t6,t7,t8,t9,t10,t11,t12,t13
    cost,,1,2,3,2,3,2,2,2,2,2,1,2,1
    A,9,either,yes,yes,yes,yes,either,yes,yes,yes,no,either,either,either
    B,7,no,either,no,either,no,no,either,either,either,no,no,yes,yes
    C,7,yes,either,no,no,no,no,yes,yes,either,no,either,no,either
    D,2,either,yes,no,either,yes,no,yes,no,either,either,no,yes,no
    """
  key = """
    Key to 4 species, with an expected cost of 4.44

    1a  t5: yes  -> go to 2
    1b  t5: no   -> go to 3
    2a  t8: yes  -> A
    2b  t8: no   -> D
    3a  t1: yes  -> C
    3b  t1: no   -> B

    Every pair of species can be told apart.

    {footer}

    """
  with_tool(() => { expect key_for(chart) == key })
}

test "the thirteenth trait is paid for only once" with scenarios {
  chart = """
    species,frequency,t1,t2,t3,t4,t5,t6,t7,t8,t9,t10,t11,t12,t13
    cost,,5,8,1,6,1,9,5,8,9,8,4,8,4
    A,1,no,no,yes,either,yes,either,yes,either,yes,no,no,either,no
    B,1,no,no,yes,either,yes,either,yes,either,yes,no,no,yes,either
    """
  key = """
    Key to 2 species, with an expected cost of 10

    1a  t13: yes  -> B
    1b  t13: no   -> go to 2
    2a  t12: yes  -> A or B
    2b  t12: no   -> A

    Pairs that no trait reliably separates:
      A and B (only some specimens can be told apart)

    {footer}

    """
  with_tool(() => { expect key_for(chart) == key })
}

test "a small cost isn't rounded to nothing" with scenarios {
  with_tool(() => {
    expect key_for("species,frequency,crest\ncost,,0.00001234\nA,1,yes\nB,1,no")
      .contains("expected cost of 0.00001234\n")
    expect key_for("species,frequency,crest\ncost,,1.23456e-200\nA,1,yes\nB,1,no")
      .contains("expected cost of 1.235e-200\n")
  })
}

test "of two equally good traits that cost very little, the first is asked" with scenarios {
  chart = """
    species,frequency,crest,bar
    cost,,0.00001234,0.00001234
    A,1,no,yes
    B,1,yes,no
    """
  key = """
    Key to 2 species, with an expected cost of 0.00001234

    1a  crest: yes  -> B
    1b  crest: no   -> A

    Every pair of species can be told apart.

    {footer}

    """
  with_tool(() => { expect key_for(chart) == key })
}

test "a hybrid is listed with each parent that it can't be told from" with scenarios {
  chart = """
    species,frequency,downy,toothed,catkins
    cost,,2,1,4
    Goat,10,yes,yes,yes
    Grey,6,no,no,yes
    Eared,32,yes,no,no
    Goat x Grey,2,either,either,yes
    """
  key = """
    Key to 4 species, with an expected cost of 4.84

    1a  toothed: yes  -> go to 2
    1b  toothed: no   -> go to 3
    2a  downy: yes    -> Goat or Goat x Grey
    2b  downy: no     -> Goat x Grey
    3a  catkins: yes  -> go to 4
    3b  catkins: no   -> Eared
    4a  downy: yes    -> Goat x Grey
    4b  downy: no     -> Grey or Goat x Grey

    Pairs that no trait reliably separates:
      Goat and Goat x Grey (only some specimens can be told apart)
      Grey and Goat x Grey (only some specimens can be told apart)

    {footer}

    """
  with_tool(() => { expect key_for(chart) == key })
}

test "the printed pairs are those that share a specimen, and say if they share all" (seed: u32)
    with scenarios {
  sheet = random_sheet(seed)
  specimens = sheet.world.specimens()
  var pairs = List<PrintedPair>()
  for first in 0..sheet.species.size {
    for second in first + 1..sheet.species.size {
      if not specimens.any(one => one.species.has(first) and one.species.has(second)) { continue }
      share_all = specimens.all(one => one.species.has(first) == one.species.has(second))
      extent = if share_all { "no specimen" } else { "only some specimens" }
      pairs.push(PrintedPair { species: [first, second], extent })
    }
  }

  expect printed_key(sheet).pairs == pairs
}
