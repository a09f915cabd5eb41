# Notes

## Rules that must always hold
1. A valid specimen, which is one that fits a species in the file, never loses its true name,
   however rare that is. So no two species are printed under the same name.
2. The key doesn't give up early. Without `--sure`, an ending lists every species that fits the
   specimen, and no other, so no question is left that could narrow it. With `--sure P`, it lists
   every species that the answers leave possible, and if a question could still narrow it, its first
   name is right for at least P% of the specimens that reach it.
   Nor does a key ask a question that can't narrow the candidates, even a free one.
3. No other key that keeps those two rules has a lower expected cost. With `--sure`, that's among
   the keys that ask all that they can about a measurement, and stop as soon as they're sure enough
   between traits. The printed cost and percentages are the printed key's.
4. A pair is reported exactly when one specimen could fit both species.
5. A file with a mistake in it is refused at any effort, with the place of the mistake, and is never
   guessed at.
6. Effort decides only whether there's a key, and never which. If it runs out, in searching, in
   building the key or in wording it, nothing is printed on standard output. Otherwise the whole key
   is printed, and every greater effort gives the same output. No clock is read.
7. `--initials` changes only how species' names are written, and never gives two of them the same
   one. A name stays in full if its short form would be the same as another species' name or short
   form, wherever the two are in the key.

## Other rules

### The file
- A file may have one species, or no traits. If no question can help, the key says so.
- Spaces around a cell and rows of empty cells are ignored, and so is the case of `species`,
  `frequency`, `cost`, `yes`, `no` and `either`. An empty cell under a trait is a mistake.
- A byte that isn't UTF-8 is reported before any other mistake. A line ends with LF or CR LF, even
  inside quotes, and empty lines count.
- A name can't have a control character. It's printed as it was written, but is judged by how it
  looks: invisible characters don't count, and any run of spaces, of any kind, is one space.
- A frequency or a cost is 0, or from 1e-300 to 1e18. A species with a frequency of 0 is still in
  the key, and adds nothing to its cost.
- Any run of spaces, of any kind, may come before a frequency's `%`. Even a frequency of 0 needs the
  sign if the others have it. A file that mixes the two is refused at the first species that differs
  from the first one.
- A measurement has at most 18 digits, once it's written with all of its column's decimal places.

### The key
- A trait that costs 0 is asked before any other new trait, if it can narrow the candidates. With
  `--sure`, that's only so where every candidate has a frequency of 0.
- A threshold between two ranges is in the middle of the gap, rounded down.
- Of several equally cheap keys, the same file always gives the same one.
- Branches share their couplets when all that's printed below them is the same, even if their shares
  differ before rounding.
- A species' name is printed in quotes, as in CSV, if it begins with `go to` or a quote, ends in
  `%)`, or has the word that joins its list: `or` in an ending, and `and` in a pair. Those words
  count in any mix of capitals and small letters. No word joins the names under "Not always named
  first". A share comes after the closing quote.
- The expected cost is rounded to four decimal places, or to four digits if that shows more.
  Below 1e-97 it's written with an exponent. It's worked out in floating point, so only about its
  first twelve digits are sure, and one far below 1e-300 may be shown as 0. One that's exactly
  halfway, such as 3.65625, may be rounded either way.

### The options
- With `--sure`, two figures agree to twelve digits if they differ by at most 1e-12 of the larger.
  That's so however small they are, so a very rare species still comes before a rarer one.
- With `--initials`, a genus is judged by how it looks. Invisible characters in it or before it are
  dropped with it, and `é` isn't a letter from a to z, even if it's typed as `e` and an accent.
  Effort is charged for names as they're printed, so the option can need a little less.
- At the default effort, a chart of up to 1,000 traits gets its key if it needs under ten seconds.
  Sixteen species with 200 features get theirs in that time if one is a hybrid of two others, or
  with `--sure` at any P if a fifth of the cells are `either`. The limit of 2 GB is 2,000,000,000
  bytes.
