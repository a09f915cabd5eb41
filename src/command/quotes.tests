// Which names are put in quotes, with any of the options.
import random
import server/scenarios
import ../main { footer, key_for, with_tool }
import ../sheet { disguise, random_sheet, undisguise }

test "a name that looks like the key's own words is put in quotes" with scenarios {
  with_tool(() => {
    printed = key_for("species,frequency,n\ncost,,1\nA,1,1\nB and C,1,1\nA or B,1,2\ngo to 1,1,3")
    expect printed.contains("-> A or B and C\n") and printed.contains("\n  A and \"B and C\" (")
    expect printed.contains("-> \"A or B\"\n") and printed.contains("-> \"go to 1\"\n")
  })
}

test "the key's own words are put in quotes in any capitals, and so is a name like a share"
    with scenarios {
  chart = """
    species,frequency,a,b
    cost,,1,2
    Go to 2,2,no,yes
    A OR B,4,yes,no
    X And Y,3,yes,no
    Orca (5%),1,no,no
    """
  key = """
    Key to 4 species, with an expected cost of 1.6

    1a  a: yes  -> "A OR B" or X And Y
    1b  a: no   -> go to 2
    2a  b: yes  -> "Go to 2"
    2b  b: no   -> "Orca (5%)"

    Pairs that no trait reliably separates:
      A OR B and "X And Y" (no specimen can be told apart)

    {footer}

    """
  with_tool(() => { expect key_for(chart) == key })
}

test "a name with no-break spaces is put in quotes just the same" with scenarios {
  name = each("A\u{a0}or\u{a0}B", "go\u{a0}to 1")
  with_tool(() => {
    expect key_for("species,frequency,n\ncost,,1\nA,1,1\nB,1,1\n{name},1,2")
      .contains("-> \"{name}\"\n")
  })
}

test "what can't be seen in a species' name doesn't change how the key looks" (seed: u32)
    with scenarios {
  sheet = random_sheet(seed)
  var pasted = copy sheet, rng = random.new(seed)
  for edit row in pasted.rows[2..] { row[0] = disguise(row[0], edit rng) }
  with_tool(() => {
    expect undisguise(key_for(pasted.csv())) == key_for(sheet.csv())
  })
}

test "with --sure, a name that ends like a share is put in quotes in every list" with scenarios {
  chart = """
    species,frequency,a
    cost,,1
    A (95%),1,yes
    Orca,9,yes
    GO TO 1,1,no
    B Or C,9,no
    """
  key = """
    Key to 4 species, with an expected cost of 1
    It stops when 90% sure. The first name is right for 90.0% of specimens.

    1a  a: yes  -> Orca (90%) or "A (95%)" (10%)
    1b  a: no   -> "B Or C" (90%) or "GO TO 1" (10%)

    Pairs that no trait reliably separates:
      "A (95%)" and Orca (no specimen can be told apart)
      "GO TO 1" and B Or C (no specimen can be told apart)

    Not always named first:
      "A (95%)" (first for 0.0% of its specimens)
      "GO TO 1" (first for 0.0% of its specimens)

    {footer}

    """
  with_tool(() => { expect key_for(chart, "--sure 90") == key })
}

test "a name that's not always first is quoted only for how it begins or ends" with scenarios {
  with_tool(() => {
    printed = key_for("species,frequency\ncost,\nA,1\nB or C and D,1\ngo to 1,1", "--sure 90")
    expect printed.contains("\n  B or C and D (first for 0.0% ")
    expect printed.contains("\n  \"go to 1\" (first for 0.0% ")
  })
}

test "with --initials, quotes go by the name as it's printed" with scenarios {
  chart = """
    species,frequency,webbed
    cost,,1
    Larus argentatus or fuscus,1,yes
    Larus canus and allies,1,yes
    Go to ground,2,no
    """
  key = """
    Key to 3 species, with an expected cost of 1

    1a  webbed: yes  -> "L. argentatus or fuscus" or L. canus and allies
    1b  webbed: no   -> G. to ground

    Pairs that no trait reliably separates:
      L. argentatus or fuscus and "L. canus and allies" (no specimen can be told apart)

    {footer}

    """
  with_tool(() => { expect key_for(chart, "--initials") == key })
}
