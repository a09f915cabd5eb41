# Notes

## Open questions
- **When can a question "narrow the candidates"?** We take it that one answer which rules out a
  species is enough. So for wings of 10-20 and 15-25, the key still measures the wing: it names one
  species up to 14, both from 15 to 20, and the other above 20. The other reading, that both answers
  have to rule one out, would give shorter keys that list both species for every specimen.

## Rules that must always hold
1. A valid specimen, which is one that fits a species in the file, never loses its true name.
2. The key doesn't give up early. An ending lists every species that fits the specimen, and no
   other, so no question is left that could narrow it.
3. No other key that keeps those two rules has a lower expected cost, and the printed cost is the
   printed key's.
4. A pair is reported exactly when one specimen could fit both species.
5. A file with a mistake in it is refused, with the place of the mistake, and is never guessed at.
