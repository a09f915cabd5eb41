# idkey

An identification key is a chain of two-way questions, such as "Has it a crest?", that leads someone
holding a specimen to its species. idkey writes such a key for up to sixteen species. You give it a
chart of the species, how often each is met, their traits and what each trait costs to observe. It
prints the key with the lowest expected cost, which is the cost of identifying a specimen on
average. It also reports the pairs of species that no trait reliably separates.

## A first key

The chart in examples/tits.csv has six species. Its figures are only an illustration.

    species,frequency,crest,blue cap,white nape,glossy cap,wing (mm)
    cost,,1,1,2,6,4
    Blue Tit,40,no,yes,either,no,62-71
    Great Tit,30,no,no,either,yes,72-80
    Coal Tit,14,no,no,yes,yes,57-65
    Marsh Tit,8,no,no,no,yes,60-67
    Crested Tit,5,yes,no,no,no,60-67
    Willow Tit,3,no,no,no,either,56-63

From the top of this project, these commands build the program and run it on that chart:

    stet build -o tmp/idkey
    tmp/idkey examples/tits.csv

It prints this key. Start at 1, take the line of the pair that's true of your specimen, and go where
it points until you reach a name. Each numbered pair of lines is called a couplet.

    Key to 6 species, with an expected cost of 4.4025
    Measure wing (mm) to the nearest 1.

     1a  blue cap: yes            -> Blue Tit
     1b  blue cap: no             -> go to 2
     2a  wing (mm): 69 or less    -> go to 3
     2b  wing (mm): more than 69  -> Great Tit
     3a  wing (mm): 56 or less    -> Willow Tit
     3b  wing (mm): more than 56  -> go to 4
     4a  wing (mm): 59 or less    -> go to 5
     4b  wing (mm): more than 59  -> go to 6
     5a  white nape: yes          -> Coal Tit
     5b  white nape: no           -> Willow Tit
     6a  wing (mm): 65 or less    -> go to 7
     6b  wing (mm): more than 65  -> go to 12
     7a  wing (mm): 63 or less    -> go to 8
     7b  wing (mm): more than 63  -> go to 11
     8a  white nape: yes          -> Coal Tit
     8b  white nape: no           -> go to 9
     9a  crest: yes               -> Crested Tit
     9b  crest: no                -> go to 10
    10a  glossy cap: yes          -> Marsh Tit or Willow Tit
    10b  glossy cap: no           -> Willow Tit
    11a  white nape: yes          -> Coal Tit
    11b  white nape: no           -> go to 12
    12a  crest: yes               -> Crested Tit
    12b  crest: no                -> Marsh Tit

    Pairs that no trait reliably separates:
      Marsh Tit and Willow Tit (only some specimens can be told apart)

    The expected cost spreads each species evenly over its range, or half and half for "either".
    A trait is paid for once, however many questions use it.

## The file

The chart is a CSV file in UTF-8. The first row names the traits, the second has their costs, and
each of the rest is a species. Give `-` as the file to read standard input.

- A **feature** is `yes`, `no`, or `either` if it varies or you don't know.
- A **measurement** is a number, or a range that includes both ends: `62-71`, `6.2..7.1`, `-5..-1`.
  Its step is the finest decimal place in its column, so write `62.0-71` if you measure in tenths.
  A point is always a decimal point, so `1.100-1.400` means 1.1 to 1.4. Write `1100-1400` if you
  mean thousands.
- **Frequencies** are relative, so counts and percentages both work, with any total. `40%` and
  `40 %` mean the same as `40`, but the sign has to be on every frequency or on none. At least one
  frequency has to be above 0.
- **Costs** are plain numbers, in any one unit.
- **Names** can't be blank, and no two species or two traits can have the same one. Names count as
  the same if they differ only in case, spacing or invisible characters.

## How the key works

- **It's only for specimens that fit a species in the file.** It has no "none of these" endings, so
  any other specimen still reaches a name. With wings of 10-20 and 40-50, one of 29 is named as the
  first species.
- **It keeps asking** while any answer to any question could rule out a candidate, unless you give
  `--sure`. So for wings of 10-20 and 15-25, it still measures the wing. An ending lists every
  species that's still possible there.
- **A species that straddles a threshold goes down both branches.** Its frequency is divided by how
  many of its remaining readings lie on each side, so "14 or less" takes 5/11 of a species with the
  range 10-20, and `either` is half and half. Within a species, traits vary independently.
- **Reusing a measurement is free.** A trait is paid for the first time that a path asks about it,
  and the key then asks all that it can about that trait before going on.

## A shorter key

`--sure P` builds a key that stops once one species is P% likely, and shows what that risks. P is a
whole number from 51 to 99. `tmp/idkey --sure 95 examples/warblers.csv` prints:

    Key to 3 species, with an expected cost of 1
    It stops when 95% sure. The first name is right for 96.0% of specimens.

    1a  streaked: yes  -> Sedge
    1b  streaked: no   -> Reed (95%) or Marsh (5%)

    Every pair of species can be told apart.

    Not always named first:
      Marsh (first for 0.0% of its specimens)

    The expected cost spreads each species evenly over its range, or half and half for "either".
    A trait is paid for once, however many questions use it.

- **It stops if one candidate's share is P% or more,** at the start or before a new trait. A share
  is a species' part of the specimens that give the answers so far. Once the key has asked about a
  measurement, it first asks all that it can about it. Where every candidate has a frequency of 0,
  there are no shares, and it goes on as the full key does.
- **It's the cheapest key that works this way,** which needn't be the full key cut short, nor have
  the fewest couplets. A trait that costs 0 needn't come first.
- **An ending lists every species that's still possible,** likeliest first, with ties in file order.
  Shares are rounded to a whole percent, and 0 and 100 are shown as `<1%` and `>99%`. Where no
  question is left, the first name may have less than P%.
- **"Not always named first"** lists each species that some ending has after another name, with the
  part of its own specimens for which it comes first. That figure and the second line's are rounded
  down. In stopping, ordering and rounding, figures that agree to twelve digits count as equal.

Sixteen species with nine features and four overlapping measurements usually take under two seconds.
If most of the features' cells are `either`, the key can have tens of thousands of couplets, and
take five to ten seconds.

## Scientific names

`--initials` prints the genus in each species' name as its first letter and a full stop, so
`Parus major` is `P. major`. It takes no value, and works with `--sure` and `--effort`.

- **A name has a genus** if its first word is a capital A to Z and then only small letters a to z,
  at least one, and its second word begins with a small letter a to z. The rest is printed as
  written, as in `P. collybita tristis`. `Blue Tit`, `Parus` and `PARUS major` stay as they are, and
  so do the names of traits. A common name written like `Blue tit` does fit, and becomes `B. tit`.
- **A name stays in full if its short form could be taken for another species.** With both
  `Passer montanus` and `Poecile montanus` in the file, neither is printed as `P. montanus`.
- **It's the same key,** with the same couplets, numbers, shares, cost and order of species. Quotes
  go by the name as it's printed. A message about a mistake names the species as the file does.

## Effort

The search is branch and bound, and never settles for a key that's merely good. Sixteen species with
200 features usually take under a second, even with a hybrid or with `--sure`. But the work grows
exponentially when many traits overlap for most species. Sixteen close species with nine
measurements can need a key of over a million lines, and three with 30 can take gigabytes to search.
Traits that tell the same thing about the species cost little, however many there are.

`--effort N` sets how much work it may do, in searching, building the key and wording it, with or
without `--sure`. N is a whole number from 1 to 1000000, and is 30 if it isn't given. At the limit
it prints nothing on standard output, says that too many traits overlap, and exits with 4. Remove
some of those traits, or raise the effort.

- **A unit is roughly a second's worth of work, and allows about 60 MB.** At the default, a chart of
  up to 1,000 traits gets its key or is given up on within about a minute and 2 GB. Reading the file
  isn't counted, and a mistake in it is reported at any effort.
- **Effort decides only whether you get a key, and never which.** The work is counted, and isn't
  timed, so the same file and effort always have the same outcome. If one effort gives a key, every
  greater one gives the same output.

### Measured times

Each row is for a few random charts, on one machine, at the default effort. Each chart has sixteen
species. Unless the row says otherwise, it has 200 features that all cost the same. Most rows were
tried with equal frequencies and with unequal ones. A hybrid has `either` wherever its two parents
differ.

| Chart | Full key | `--sure` |
|-|-|-|
| One hybrid | about 1 s at most | about 1 s at most, at any P |
| Two hybrids, even with a parent in common | 1 to 5 s | about 1 s at 95 |
| Three hybrids | 5 to 9 s | 2 s at 95 |
| Three hybrids, with 50 features | under 1 s | under 1 s at 95 |
| A species that's `either` in every feature | 3 to 5 s | under 1 s at 95 |
| A tenth to a third of the cells `either` | 0.1 s | usually under 1 s, and up to 4 s with equal frequencies and P near 55 |
| A fifth of the cells `either`, with 500 features | 0.1 s | under 1 s at 95. With equal frequencies, 10 s at 70, and **given up on** after 24 to 29 s at 54 |
| One hybrid, and a twentieth of the other cells `either` | 2 to 9 s | 1 to 5 s at 95 |
| One hybrid, and a fifth of the other cells `either` | 1 to **14 s** | up to **15 s** at 95, and one of six **given up on** after 30 s |
| Half of the cells `either`, and costs from 1 to 9 | **given up on** after 22 to 33 s | **20 s** at 95, or **given up on** after 40 s |
| 20 features, and ten overlapping measurements that cost as little | **given up on** after 21 to 27 s | **given up on** after 50 s at 95 |

In the last of those, every trait costs 1, the frequencies are from 1 to 50, and a tenth of the
features' cells are `either`. In each measurement, every species' mean is within 10% of the same
size, and its range runs 8% to each side of that mean. If the measurements cost three times as much
as the features, the full key takes 0.1 s.

The charts that are slowest to give up on have many ranges that overlap. With `--sure`, they take
about 50 s, and have taken up to 71 s on a busy machine.

## Exit codes

| Code | Meaning |
|-|-|
| 0 | The key was printed. |
| 1 | The file has a mistake in it. |
| 2 | The command line is wrong, or the file can't be read. |
| 3 | The output can't be written. |
| 4 | It gave up, because the chart needs more work than `--effort` allows. |

## What's proved, and what's tested

A specimen *fits* a species if each of its readings is in that species' range, and it's *valid* if
it fits some species in the file.

### Proved, for every chart

These hold with or without `--sure`, unless they say otherwise.

- **No name is lost.** A specimen that fits a species reaches an ending that lists it, however rare
  it is. An ending lists just the species that the answers leave possible.
- **Without `--sure`, the key is exact.** That ending lists no species that the specimen doesn't
  fit, so no question could narrow it.
- **Every question is needed.** On every path, some valid specimen gives each answer, and at least
  one answer rules out a species.
- **No trait is paid for too soon.** The key asks about a new trait, or ends, only when no question
  about those that it has paid for could narrow the candidates.
- **The numbered lines say the same.** With a valid specimen, a reader who starts at 1 finds just
  one true line in each couplet, only goes forward, and reaches the names that the key gives it.
- **A pair is listed exactly when one specimen could fit both species,** and is marked as having no
  specimen that can be told apart exactly when the same specimens fit both.
- **A measurement isn't rounded.** What's proved is that one number is read exactly, and written
  exactly. Splitting a range into its two numbers, and using the right decimal places for its
  column, are only tested. Frequencies and costs are floating point, so they may be rounded.
- **A chart that's accepted** has no blank name, no two species or two traits with the same name,
  and some frequency above 0.
- **`--initials` never gives two species the same name,** and changes nothing in the chart but their
  names. Each name is shortened, unless it would then match another species' full or short name.
- **Giving up prints nothing on standard output,** and nothing is printed there if the effort ran
  out at any point. No clock is read.
- **No file makes the command panic,** unless it runs out of stack or memory. Reading, searching,
  building the key and wording it all come to an end.

The proofs about the key and the pairs take the chart as it was read, and don't cover the words that
are printed. They hold for any key that you get, but don't promise that your effort is enough to get
one. The proofs about names rely on the program's own way of telling whether two look the same, or
whether one is blank, and that is only tested.

### Only tested

- **That no other key is cheaper is tested, and isn't proved for every chart.** The search uses
  floating point, and takes costs that agree to twelve digits as tied. On small random charts, the
  key is compared with every possible key, with and without `--sure`. On larger ones, the search and
  its bounds are compared with searches that skip nothing. With sixteen species and more than twelve
  traits that overlap, most tests check only that the printed cost is the printed key's.
- **The full key's cost is also checked by a proved judge,** on random charts of up to sixteen
  species and twelve traits. The judge, src/judge.stet, is slow, works in exact integers and shares
  no code with the search. It's proved that no exact two-way key costs less than the judge says, for
  any chart with readings from 0 to 5. It doesn't cover `--sure`.
- **With `--sure`, where the key stops is only tested,** and so are its percentages, the order of an
  ending's names and the list of those "Not always named first". The tests work them out exactly
  from the printed key.
- **Reading the file is only tested,** apart from what's said above. That includes accepting a good
  file, and refusing a mistake with its line.
- **The printed words are only tested,** by following them with every specimen of small random
  charts, and with every range of some that have sixteen species.
- **With `--initials`, which names have a genus is only tested.** So is how it's shortened, and that
  the rest of the output is the same.
- **That a greater effort gives the same output is only tested.** What a unit takes in time and
  memory was measured on one machine.
- **A few smaller rules are only tested:** that a trait which costs 0 comes first in the full key,
  where a threshold goes in a gap, and the exit codes.

### Running the checks

    stet prove --thorough
    stet test --thorough --scripts

A module's tests are beside it in src/, and those of the whole command are in src/command/, with a
file for each group of rules. The scripts in test/ try the built program on large charts.

Two more checks take about ten minutes each, and need a machine that isn't busy. They hold the
hardest charts that we know of to a minute and 2 GB, for the full key and for the shorter one:

    slow/default_effort.py tmp/idkey
    slow/default_effort.py tmp/idkey 1 --sure 95
