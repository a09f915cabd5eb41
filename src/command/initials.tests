// How --initials shortens names. Its quotes are in quotes.tests, and its mistakes in file.tests.
import random
import server/scenarios
import ../main { footer, key_for, with_tool }
import ../model
import ../sheet { disguise, random_sheet, undisguise }

const latin_tits = """
  species,frequency,Blue cap,White nape,Wing length
  cost,,1,3,4
  Cyanistes caeruleus,40,yes,no,62-71
  Parus major,30,no,no,72-80
  Periparus ater,14,no,yes,57-65
  Poecile palustris,8,no,either,57-65
  """

// Each genus is here once, with the rest of a name. Some would clash, and some need quotes.
const scientific_names: List<(Text, Text)> = [
  ("Parus", "major"),
  ("Dendrocopos", "major"),
  ("Passer", "montanus"),
  ("Poecile", "montanus"),
  ("Psarocolius", "montanus"),
  ("Phylloscopus", "collybita tristis"),
  ("Larus", "argentatus or fuscus"),
  ("Chroicocephalus", "ridibundus and allies"),
  ("Sylvia", `curruca "blythi", 1`),
  ("Go", "to ground"),
]

test "--initials shortens the names in the endings and the pairs" with scenarios {
  key = """
    Key to 4 species, with an expected cost of 3.9783
    Measure Wing length to the nearest 1.

    1a  Blue cap: yes              -> C. caeruleus
    1b  Blue cap: no               -> go to 2
    2a  Wing length: 68 or less    -> go to 3
    2b  Wing length: more than 68  -> P. major
    3a  White nape: yes            -> P. ater or P. palustris
    3b  White nape: no             -> P. palustris

    Pairs that no trait reliably separates:
      P. ater and P. palustris (only some specimens can be told apart)

    {footer}

    """
  with_tool(() => { expect key_for(latin_tits, "--initials") == key })
}

test "without --initials, scientific names are printed in full" with scenarios {
  key = """
    Key to 4 species, with an expected cost of 3.9783
    Measure Wing length to the nearest 1.

    1a  Blue cap: yes              -> Cyanistes caeruleus
    1b  Blue cap: no               -> go to 2
    2a  Wing length: 68 or less    -> go to 3
    2b  Wing length: more than 68  -> Parus major
    3a  White nape: yes            -> Periparus ater or Poecile palustris
    3b  White nape: no             -> Poecile palustris

    Pairs that no trait reliably separates:
      Periparus ater and Poecile palustris (only some specimens can be told apart)

    {footer}

    """
  with_tool(() => { expect key_for(latin_tits) == key })
}

test "--initials works with --sure and --effort, in any order" with scenarios {
  chart = """
    species,frequency,streaked,notch
    cost,,1,8
    Acrocephalus palustris,4,no,yes
    Acrocephalus scirpaceus,76,no,no
    Locustella naevia,20,yes,either
    """
  key = """
    Key to 3 species, with an expected cost of 1
    It stops when 95% sure. The first name is right for 96.0% of specimens.

    1a  streaked: yes  -> L. naevia
    1b  streaked: no   -> A. scirpaceus (95%) or A. palustris (5%)

    Every pair of species can be told apart.

    Not always named first:
      A. palustris (first for 0.0% of its specimens)

    {footer}

    """
  options = each(
    "--sure 95 --initials --effort 5",
    "--initials --effort 5 --sure 95",
    "--effort 5 --sure 95 --initials",
  )
  with_tool(() => { expect key_for(chart, options) == key })
}

test "--initials leaves a name alone unless it has a genus" with scenarios {
  chart = """
    species,frequency,size
    cost,,1
    Blue Tit,1,10-11
    Parus,1,20-21
    P. major,1,30-31
    SITTA europaea,1,40-41
    Phylloscopus collybita tristis,1,50-51
    Ia io,1,60-61
    Sylvia x2 hybrid,1,70-71
    McKay bunting,1,80-81
    """
  key = """
    Key to 8 species, with an expected cost of 1
    Measure size to the nearest 1.

    1a  size: 45 or less    -> go to 2
    1b  size: more than 45  -> go to 5
    2a  size: 25 or less    -> go to 3
    2b  size: more than 25  -> go to 4
    3a  size: 15 or less    -> Blue Tit
    3b  size: more than 15  -> Parus
    4a  size: 35 or less    -> P. major
    4b  size: more than 35  -> SITTA europaea
    5a  size: 65 or less    -> go to 6
    5b  size: more than 65  -> go to 7
    6a  size: 55 or less    -> P. collybita tristis
    6b  size: more than 55  -> I. io
    7a  size: 75 or less    -> S. x2 hybrid
    7b  size: more than 75  -> McKay bunting

    Every pair of species can be told apart.

    {footer}

    """
  with_tool(() => { expect key_for(chart, "--initials") == key })
}

test "--initials keeps the space that follows a genus, in a key with no questions" with scenarios {
  chart = """
    species,frequency,curved bill
    cost,,1
    Certhia brachydactyla,1,yes
    Certhia\u{a0}familiaris,3,yes
    """
  key = """
    Key to 2 species, with an expected cost of 0
    It stops when 90% sure. The first name is right for 75.0% of specimens.

    No question can help. Every specimen is C.\u{a0}familiaris (75%) or C. brachydactyla (25%).

    Pairs that no trait reliably separates:
      C. brachydactyla and C.\u{a0}familiaris (no specimen can be told apart)

    Not always named first:
      C. brachydactyla (first for 0.0% of its specimens)

    {footer}

    """
  with_tool(() => { expect key_for(chart, "--initials --sure 90") == key })
}

test "--initials never gives two species the same name" with scenarios {
  chart = """
    species,frequency,black bib,cheek spot
    cost,,1,2
    Passer montanus,1,yes,yes
    Poecile montanus,1,yes,no
    Prunella modularis,1,no,no
    """
  key = """
    Key to 3 species, with an expected cost of 2.3333

    1a  black bib: yes   -> go to 2
    1b  black bib: no    -> P. modularis
    2a  cheek spot: yes  -> Passer montanus
    2b  cheek spot: no   -> Poecile montanus

    Every pair of species can be told apart.

    {footer}

    """
  with_tool(() => { expect key_for(chart, "--initials") == key })
}

test "--initials changes nothing but each genus, however the names are typed" (seed: u32)
    with scenarios {
  var sheet = random_sheet(seed), rng = random.new(seed)
  drawn = rng.sample(scientific_names, sheet.species.size)
  for at, (genus, rest) in drawn { sheet.rows[2 + at][0] = "{genus} {rest}" }
  var pasted = copy sheet
  for edit row in pasted.rows[2..] { row[0] = disguise(row[0], edit rng) }

  options = each("", "--sure {model.random_sureness(seed)}")
  with_tool(() => {
    var expected = key_for(sheet.csv(), options)
    for (genus, rest) in drawn {
      initial = genus.first_chars(1)
      if drawn.count(other => other.0.starts_with(initial) and other.1 == rest) == 1 {
        expected = expected.replace("{genus} ", "{initial}. ")
      }
    }

    // This one needs its quotes only while it's in full.
    expected = expected.replace(`"G. to ground"`, "G. to ground")
    expect key_for(sheet.csv(), "{options} --initials") == expected
    expect undisguise(key_for(pasted.csv(), "{options} --initials")) == expected
  })
}
