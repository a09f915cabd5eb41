# Reviews

## 2027-01-07, of commit 0a0ec6c

One bug, in how long `--sure` takes. No wrong key, wrong figure or panic was found.

### Bug: `--sure` gives up on sixteen species with 200 features

This prints the chart. Every cost and frequency is 1, and a fifth of the cells are `either`.

    import random
    r = random.Random(1)
    print("species,frequency," + ",".join(f"t{t}" for t in range(200)))
    print("cost," + ",1" * 200)
    for s in range(16):
        print(f"S{s},1," + ",".join(r.choices(["yes", "no", "either"], [2, 2, 1], k=200)))

- **The right answer** to `idkey --sure 95 chart.csv` is a key of 15 couplets that costs 4, within
  seconds. README.md says under "Effort" that sixteen species with 200 features usually take under
  a second, and makes no exception for `--sure`. Without the option, this chart takes 0.01 s.
- **What it did:** after 22 s and 1.2 GB, it said that too many traits overlap, and exited with 4.
  So did `--sure 80` and `--sure 51`, after 39 s and 31 s. `--sure 99` took 0.5 s. With
  `--sure 95 --effort 130` it took 57 s and 1.9 GB, and printed the very couplets of the full key.
- **It isn't one unlucky chart.** At `--sure 95`, six of eight others like it were given up on, and
  two took 11 s and 39 s. Half of the eight had frequencies from 1 to 50. With 100 features, or with
  a tenth of the cells `either`, eight more took 11 to 22 s. Every full key took 0.1 s at most. With
  costs from 1 to 9, or with no `either`, 200 features took under a second with `--sure` too.

### For the owner to decide

These follow README.md and NOTES.md, but could hurt a user.

1. **A few cheap measurements that overlap can cost an easy chart its key.** The chart below has 20
   features and 10 measurements, a size that README.md says usually takes under a second, though it
   warns of overlap. It's given up on after 33 s, and after three minutes at `--effort 200`. Its
   features alone get a key at once, which costs 3.8354. With three of the measurements, it takes
   2 s and costs 3.8291. With all ten at a cost of 3 each, it takes 0.1 s.

       import random
       r = random.Random(1)
       sizes = [r.uniform(10, 80) for _ in range(10)]
       print("species,frequency," + ",".join(f"t{t}" for t in range(30)))
       print("cost," + ",1" * 30)
       for s in range(16):
           cells = r.choices(["yes", "no", "either"], [9, 9, 2], k=20)
           for mean in (size * r.uniform(0.9, 1.1) for size in sizes):
               cells.append(f"{mean * 0.92:.1f}-{mean * 1.08:.1f}")
           print(f"S{s},{r.randint(1, 50)}," + ",".join(cells))

2. **A file that's cut short in its last cell can still be a chart.** Without its last four bytes,
   examples/tits.csv gives Willow Tit a wing of `56` and not `56-63`, and gets a key with no
   warning. Only the missing line end shows it, and CSV allows that.
3. **Traits that differ only in case are refused.** `M1` and `m1`, the usual names of a mammal's
   upper and lower first molars, get `the trait "m1" is listed twice`.
4. **`--initials` shortens common names too,** as the ticket's rule has it. `Blue tit` is `B. tit`.
5. **Some names that look like the key's own words get no quotes:** `Go to 2`, `A OR B`, and with
   `--sure`, `A (95%)`.

### What was tried

- About 37,000 drawn charts, with and without `--sure` and `--initials`, against a separate search
  in exact fractions. They had 1 to 16 species, up to 15 traits, ties, repeated traits, amounts of 0
  and from 1e-300 to 1e18, and negative and 18-digit ranges. Every path of each printed key was
  followed. The endings, shares, stops, pairs, percentages and lowest costs all agreed.
- A byte order mark, CR and CR LF, stray quotes, odd numbers and ranges, odd spaces and clashing
  short names, a chart given twice, a cut file, a link, a folder, the program's own output as its
  input, and wrong options. Apart from the list above, each was read rightly or refused.
- About 100 timed runs, with up to 20,000 traits. None ran out of stack, even with a path of 5,000
  questions, and none passed 1.2 GB at the default effort. The slowest to give up took 50 s alone,
  and 67 s beside two others.

## 2027-01-07, a second review, of commit df9da58

Two bugs, in time and in memory. No wrong key, wrong figure or panic was found. The code hasn't
changed since the review above, so its bug is still open.

### Bug 1: one hybrid among sixteen species makes the full key give up

Fifteen species have 200 plain yes-or-no features. The sixteenth is a hybrid of the first two, or
a row for specimens that may be either, so it has `either` in the 91 features where they differ.
No other cell is `either`, and every cost and frequency is 1.

    import random
    r = random.Random(1)
    rows = [r.choices(["yes", "no"], k=200) for s in range(15)]
    rows.append([a if a == b else "either" for a, b in zip(rows[0], rows[1])])
    print("species,frequency," + ",".join(f"t{t}" for t in range(200)))
    print("cost," + ",1" * 200)
    for s, row in enumerate(rows):
        print(f"S{s},1," + ",".join(row))

- **The right answer** to `idkey chart.csv` is a key that costs 15.2422, within seconds. README.md
  says that sixteen species with 200 features usually take under a second. It warns of traits that
  overlap "for most species", and here only one species varies. A separate exhaustive search, in C
  and written for charts with one such row, found that cost in 0.2 s.
- **What it did:** after 24 s, it said that too many traits overlap, and exited with 4. With
  `--effort 400` it took 105 s and 1.8 GB, and printed a key of that cost, with 194 couplets.
  Without the hybrid's row, it takes 0.03 s. Unlike the bug above, this needs no `--sure`.
- **It isn't one unlucky chart.** Eleven of twelve like it were given up on, and the other took
  26 s. Half had frequencies from 1 to 50. All three with a hybrid 100 times rarer than the other
  species were given up on too. With 100 features, one of twelve was, and the rest took 4 to 28 s.
  With 50 features and three hybrids, three charts took 9 to 29 s. These ran three at a time.

### Bug 2, a small one: the default effort can take more than 2 GB

    import random
    r = random.Random(2)
    print("species,frequency," + ",".join(f"t{t}" for t in range(200)))
    print("cost," + ",1" * 200)
    for s in range(16):
        cells = [f"{r.randint(100, 499)}-{r.randint(501, 900)}" for t in range(200)]
        print(f"S{s},1," + ",".join(cells))

- **The right answer** to `idkey chart.csv` is to give up within 2 GB, as NOTES.md and README.md say
  of any chart of up to 1,000 traits. slow/default_effort.py takes that to be 2,000,000,000 bytes.
- **What it did:** it gave up after 24 s, with a peak of 2,120,960 KiB, or 2.17 GB, by `time -f %M`.
  A second run had the same peak. Of about 55 others with 70 or more ranges that all overlap, three
  took 2.01 to 2.07 GB. Few real charts are like these.

### For the owner to decide

1. **A point between thousands is read as a decimal point.** With weights of `1.100-1.400` and
   `700-950`, the key sends the heavier species down "350.700 or less". The only sign is "to the
   nearest 0.001".
2. **A frequency of `40%` is refused,** though README.md says that percentages work. `40` does.
3. **An invisible direction mark in a name is refused,** as "a line break or a control character".
   U+200E and U+200F come with text that's pasted from the web, or written in Hebrew or Arabic.
   Other invisible characters are allowed, and the message doesn't say which one to look for.
4. **A measurement can't be unknown,** and trying it can blame the good cell. A column of `either`,
   `either` and `3-5` gets `"3-5" isn't yes, no or either`.
5. **`--initials` shortens a genus that's the whole identification.** `Carex sp.` is `C. sp.`, and
   `Cyperus spp.` in the same key is `C. spp.`, as the ticket's rule has it.
6. **`--help` exits with 101 if its output can't be written,** where a key exits with 3.

### What was tried

- Wide charts, where the review above stopped at 15 traits. About 6,500 had 3 to 9 species and 16 to
  130 traits, up to six of them overlapping. About 3,000 had over 64 traits, and most had `--sure`.
  A separate search with no bounds gave the same lowest cost. Every path was followed in fractions,
  and the names, their order, the stops and the second line's percentage all agreed.
- Charts shaped like real ones: hybrids, subspecies, twins, a species of which nothing is known,
  and features that few species have. With 200 features, an unknown species took up to 9 s.
- About 1,500 mixed charts at `--effort 2`, and then the fastest, slowest and largest of them at
  the default. The slowest to give up took 64 s, beside two others. None was found that needs under
  ten seconds and is given up on.
- Pipes that don't block, a slow reader, a terminal as input, signals while reading, searching and
  writing, a full disk, a file size limit, closed streams, odd file names, and repeated runs.
- UTF-16, semicolons, line numbers after line breaks in quotes, `-0`, 300 decimal places, and names
  in other scripts. Apart from the list above, each was read rightly or refused.
