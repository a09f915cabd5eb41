# Notes

## Open questions
None.

## Rules that must always hold
1. A valid specimen, which is one that fits a species in the file, never loses its true name,
   however rare that is. So no two species are printed under the same name, even with `--initials`.
2. The key doesn't give up early. Without `--sure`, an ending lists every species that fits the
   specimen, and no other, so no question is left that could narrow it. With `--sure P`, it lists
   every species that the answers leave possible, and if a question could still narrow it, its first
   name is right for at least P% of the specimens that reach it.
   Nor does a key ask a question that can't narrow the candidates, even a free one.
3. No other key that keeps those two rules has a lower expected cost. With `--sure`, that's among
   the keys that ask all that they can about a measurement, and stop as soon as they're sure enough
   between traits. The printed cost and percentages are the printed key's.
4. A pair is reported exactly when one specimen could fit both species.
5. A file with a mistake in it is refused, with the place of the mistake, and is never guessed at.
   That's so at any effort.
6. Any key that's printed is whole, and is the cheapest. If the effort runs out, in searching, in
   building the key or in wording it, nothing is printed on standard output.
7. Effort decides only whether there's a key, and never which. If one effort gives a key, every
   greater effort gives the same output. No clock is read.
8. `--initials` changes only how species' names are written. The couplets, numbers, shares, cost
   and order of species are the same as without it.

## Other rules
- A question can narrow the candidates if either of its answers rules one out. So for wings of 10-20
  and 15-25, the key still measures the wing.
- At the default effort, a chart of up to 1,000 traits gets its key or is given up on in about a
  minute at most, and within 2,000,000,000 bytes. One that needs under ten seconds gets its key.
- Sixteen species with 200 features get their key within ten seconds if one is a hybrid of two
  others, or with `--sure` at any P if a fifth of the cells are `either`. README.md gives measured
  times for charts of those kinds that take longer, or are given up on.
- A unit of effort also allows about 60 MB, so a chart that fills memory is given up on sooner.
- Species and traits need distinct names, without control characters. Apart from `--initials`, a
  name is printed as it was written. It's judged by how it looks: invisible characters don't count,
  and any run of spaces, of any kind, is one space. Names that differ only in those ways, or in
  case, are the same.
- With `--initials`, a genus is judged by how it looks too. Invisible characters in it or before it
  are dropped with it, and `é` isn't a letter from a to z, even if it's typed as `e` and an accent.
- With `--initials`, a name stays in full if its short form would be the same as another species'
  name or short form, wherever the two are in the key. The other names are still shortened.
- Effort is charged for names as they're printed, so `--initials` can need a little less.
- Spaces around a cell and rows of empty cells are ignored, and so is the case of `species`,
  `frequency`, `cost`, `yes`, `no` and `either`. An empty cell under a trait is a mistake.
- A byte that isn't UTF-8 is reported before any other mistake. A line ends with LF or CR LF, even
  inside quotes, and empty lines count.
- A frequency or a cost is 0, or from 1e-300 to 1e18, and at least one frequency is above 0. A
  species with a frequency of 0 is still in the key, and adds nothing to its cost.
- Any run of spaces, of any kind, may come before a frequency's `%`. Even a frequency of 0 needs the
  sign if the others have it. A file that mixes the two is refused at the first species that differs
  from the first one.
- A measurement has at most 18 digits, once it's written with all of its column's decimal places.
- A file may have one species, or no traits. If no question can help, the key says so.
- Once a key has paid for a measurement, it asks all that it can about it before going on, however
  sure it is. A trait that costs 0 is asked before any other, if it can narrow the candidates. With
  `--sure`, that's only so where every candidate has a frequency of 0.
- With `--sure`, two figures agree to twelve digits if they differ by at most 1e-12 of the larger.
  That's so however small they are, so a very rare species still comes before a rarer one.
- A threshold between two ranges is in the middle of the gap, rounded down.
- Branches share their couplets when all that's printed below them is the same, even if their shares
  differ before rounding. A "go to" always points forward.
- A species' name is printed in quotes, as in CSV, if it begins with `go to` or a quote, ends in
  `%)`, or has the word that joins its list: `or` in an ending, and `and` in a pair. Those words
  count in any mix of capitals and small letters. No word joins the names under "Not always named
  first". A share comes after the closing quote. With `--initials`, quotes go by the name as it's
  printed.
- Of several equally cheap keys, the same file always gives the same one.
- The expected cost is rounded to four decimal places, or to four digits if that shows more.
  Below 1e-97 it's written with an exponent. It's worked out in floating point, so only about its
  first twelve digits are sure, and one far below 1e-300 may be shown as 0. One that's exactly
  halfway, such as 3.65625, may be rounded either way.
