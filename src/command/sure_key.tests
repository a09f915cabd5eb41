// Where a key with --sure stops, what it costs, and the figures that it gives.
import server/scenarios
import ../main { footer, key_for, with_tool }
import ../model
import ../sheet { random_sheet }
import ./checker { check_sure_key }

const warblers = """
  species,frequency,streaked,long notch
  cost,,1,8
  Marsh,4,no,no
  Reed,76,no,yes
  Sedge,20,yes,either
  """

test "a key stops when it's just as sure as it was asked to be" with scenarios {
  key = """
    Key to 3 species, with an expected cost of 1
    It stops when 95% sure. The first name is right for 96.0% of specimens.

    1a  streaked: yes  -> Sedge
    1b  streaked: no   -> Reed (95%) or Marsh (5%)

    Every pair of species can be told apart.

    Not always named first:
      Marsh (first for 0.0% of its specimens)

    {footer}

    """
  with_tool(() => { expect key_for(warblers, "--sure 95") == key })
}

test "a key goes on when it's not quite sure enough" with scenarios {
  key = """
    Key to 3 species, with an expected cost of 7.4
    It stops when 96% sure. The first name is right for 100.0% of specimens.

    1a  streaked: yes    -> Sedge
    1b  streaked: no     -> go to 2
    2a  long notch: yes  -> Reed
    2b  long notch: no   -> Marsh

    Every pair of species can be told apart.

    {footer}

    """
  with_tool(() => { expect key_for(warblers, "--sure 96 --effort 1") == key })
}

test "a measurement is finished, however sure its first answer makes the key" with scenarios {
  chart = """
    species,frequency,wing
    cost,,1
    A,1,10-19
    B,14,15-34
    """
  key = """
    Key to 2 species, with an expected cost of 1
    It stops when 95% sure. The first name is right for 96.6% of specimens.
    Measure wing to the nearest 1.

    1a  wing: 14 or less    -> A
    1b  wing: more than 14  -> go to 2
    2a  wing: 19 or less    -> B (88%) or A (13%)
    2b  wing: more than 19  -> B

    Pairs that no trait reliably separates:
      A and B (only some specimens can be told apart)

    Not always named first:
      A (first for 50.0% of its specimens)

    {footer}

    """
  with_tool(() => { expect key_for(chart, "--sure 95") == key })
}

test "a key that's sure at the start asks nothing, even for free" with scenarios {
  chart = """
    species,frequency,crest,bar
    cost,,0,2
    A,0,yes,yes
    B,1,yes,no
    C,999,no,no
    """
  key = """
    Key to 3 species, with an expected cost of 0
    It stops when 99% sure. The first name is right for 99.9% of specimens.

    No question is needed. Every specimen is C (>99%) or B (<1%) or A (<1%).

    Every pair of species can be told apart.

    Not always named first:
      A (first for 0.0% of its specimens)
      B (first for 0.0% of its specimens)

    {footer}

    """
  with_tool(() => { expect key_for(chart, "--sure 99") == key })
}

test "the cheapest key that stops needn't be the full key cut short" with scenarios {
  chart = """
    species,frequency,crest,notch,bar
    cost,,1,6,2
    A,10,no,no,no
    B,5,either,yes,yes
    C,2,yes,no,yes
    """
  key = """
    Key to 3 species, with an expected cost of 2.5882
    It stops when 80% sure. The first name is right for 85.2% of specimens.

    1a  crest: yes  -> go to 2
    1b  crest: no   -> A (80%) or B (20%)
    2a  notch: yes  -> B
    2b  notch: no   -> C

    Every pair of species can be told apart.

    Not always named first:
      B (first for 50.0% of its specimens)

    {footer}

    """
  with_tool(() => { expect key_for(chart, "--sure 80") == key })
}

test "a free trait is passed over if it would leave the key less sure" with scenarios {
  chart = """
    species,frequency,crest,cap,bar
    cost,,0,2,2
    A,2,no,yes,either
    B,5,either,no,no
    C,1,no,no,yes
    """
  key = """
    Key to 3 species, with an expected cost of 2
    It stops when 80% sure. The first name is right for 87.5% of specimens.

    1a  cap: yes  -> A
    1b  cap: no   -> B (83%) or C (17%)

    Every pair of species can be told apart.

    Not always named first:
      C (first for 0.0% of its specimens)

    {footer}

    """
  with_tool(() => { expect key_for(chart, "--sure 80") == key })
}

test "a key goes on without shares where no candidate is ever met" with scenarios {
  chart = """
    species,frequency,crest,bar
    cost,,1,2
    A,1,no,no
    B,1,no,no
    Y,0,yes,either
    Z,0,yes,no
    """
  key = """
    Key to 4 species, with an expected cost of 1
    It stops when 51% sure. The first name is right for 50.0% of specimens.

    1a  crest: yes  -> go to 2
    1b  crest: no   -> A (50%) or B (50%)
    2a  bar: yes    -> Y
    2b  bar: no     -> Y or Z

    Pairs that no trait reliably separates:
      A and B (no specimen can be told apart)
      Y and Z (only some specimens can be told apart)

    Not always named first:
      B (first for 0.0% of its specimens)
      Z (first for 0.0% of its specimens)

    {footer}

    """
  with_tool(() => { expect key_for(chart, "--sure 51") == key })
}

test "if no question could help, the key says that, whether or not it's sure" with scenarios {
  options = "--sure {each(51, 99)}"
  with_tool(() => {
    expect key_for("species,frequency,spots\ncost,,1\nA,1,2-4\nB,3,2-4", options)
      .contains("\n\nNo question can help. Every specimen is B (75%) or A (25%).\n")
    expect key_for("species,frequency\ncost,\nA,1", options)
      .contains("for 100.0% of specimens.\n\nNo question can help. Every specimen is A.\n")
  })
}

test "a hybrid is listed after each parent that's likelier" with scenarios {
  chart = """
    species,frequency,downy,toothed,catkins
    cost,,2,1,4
    Goat,20%,yes,yes,yes
    Grey,12%,no,no,yes
    Eared,64%,yes,no,no
    Goat x Grey,4%,either,either,yes
    """
  key = """
    Key to 4 species, with an expected cost of 2.56
    It stops when 90% sure. The first name is right for 96.0% of specimens.

    1a  toothed: yes  -> Goat (91%) or Goat x Grey (9%)
    1b  toothed: no   -> go to 2
    2a  downy: yes    -> Eared (98%) or Goat x Grey (2%)
    2b  downy: no     -> Grey (92%) or Goat x Grey (8%)

    Pairs that no trait reliably separates:
      Goat and Goat x Grey (only some specimens can be told apart)
      Grey and Goat x Grey (only some specimens can be told apart)

    Not always named first:
      Goat x Grey (first for 0.0% of its specimens)

    {footer}

    """
  with_tool(() => { expect key_for(chart, "--sure 90") == key })
}

test "with --sure, the cheapest of seventy like features come first" with scenarios {
  costs = List.filled_by(70, t => if t < 66 { 73 - t } else { 70 - t })
  chart = """
    species,frequency{List.filled_by(70, t => ",t{t + 1}").join("")}
    cost,{costs.map(cost => ",{cost}").join("")}
    A,1{",yes".repeat(70)}
    B,1{",either".repeat(70)}
    """
  key = """
    Key to 2 species, with an expected cost of 10.875
    It stops when 95% sure. The first name is right for 98.4% of specimens.

    1a  t70: yes  -> go to 2
    1b  t70: no   -> B
    2a  t69: yes  -> go to 3
    2b  t69: no   -> B
    3a  t68: yes  -> go to 4
    3b  t68: no   -> B
    4a  t67: yes  -> go to 5
    4b  t67: no   -> B
    5a  t66: yes  -> A (97%) or B (3%)
    5b  t66: no   -> B

    Pairs that no trait reliably separates:
      A and B (only some specimens can be told apart)

    Not always named first:
      B (first for 96.8% of its specimens)

    {footer}

    """
  with_tool(() => { expect key_for(chart, "--sure 95") == key })
}

test "a key with --sure stops just where it should, at the lowest cost, and its figures are true" (
  seed: u32,
) with scenarios {
  check_sure_key(random_sheet(seed), model.random_sureness(seed))
}
