# Reviews

## 2027-01-07, of commit 0a0ec6c

One bug, in how long `--sure` takes. No wrong key, wrong figure or panic was found.

### Bug: `--sure` gives up on sixteen species with 200 features

This prints the chart. Every cost and frequency is 1, and a fifth of the cells are `either`.

    import random
    r = random.Random(1)
    print("species,frequency," + ",".join(f"t{t}" for t in range(200)))
    print("cost," + ",1" * 200)
    for s in range(16):
        print(f"S{s},1," + ",".join(r.choices(["yes", "no", "either"], [2, 2, 1], k=200)))

- **The right answer** to `idkey --sure 95 chart.csv` is a key of 15 couplets that costs 4, within
  seconds. README.md says under "Effort" that sixteen species with 200 features usually take under
  a second, and makes no exception for `--sure`. Without the option, this chart takes 0.01 s.
- **What it did:** after 22 s and 1.2 GB, it said that too many traits overlap, and exited with 4.
  So did `--sure 80` and `--sure 51`, after 39 s and 31 s. `--sure 99` took 0.5 s. With
  `--sure 95 --effort 130` it took 57 s and 1.9 GB, and printed the very couplets of the full key.
- **It isn't one unlucky chart.** At `--sure 95`, six of eight others like it were given up on, and
  two took 11 s and 39 s. Half of the eight had frequencies from 1 to 50. With 100 features, or with
  a tenth of the cells `either`, eight more took 11 to 22 s. Every full key took 0.1 s at most. With
  costs from 1 to 9, or with no `either`, 200 features took under a second with `--sure` too.

### For the owner to decide

These follow README.md and NOTES.md, but could hurt a user.

1. **A few cheap measurements that overlap can cost an easy chart its key.** The chart below has 20
   features and 10 measurements, a size that README.md says usually takes under a second, though it
   warns of overlap. It's given up on after 33 s, and after three minutes at `--effort 200`. Its
   features alone get a key at once, which costs 3.8354. With three of the measurements, it takes
   2 s and costs 3.8291. With all ten at a cost of 3 each, it takes 0.1 s.

       import random
       r = random.Random(1)
       sizes = [r.uniform(10, 80) for _ in range(10)]
       print("species,frequency," + ",".join(f"t{t}" for t in range(30)))
       print("cost," + ",1" * 30)
       for s in range(16):
           cells = r.choices(["yes", "no", "either"], [9, 9, 2], k=20)
           for mean in (size * r.uniform(0.9, 1.1) for size in sizes):
               cells.append(f"{mean * 0.92:.1f}-{mean * 1.08:.1f}")
           print(f"S{s},{r.randint(1, 50)}," + ",".join(cells))

2. **A file that's cut short in its last cell can still be a chart.** Without its last four bytes,
   examples/tits.csv gives Willow Tit a wing of `56` and not `56-63`, and gets a key with no
   warning. Only the missing line end shows it, and CSV allows that.
3. **Traits that differ only in case are refused.** `M1` and `m1`, the usual names of a mammal's
   upper and lower first molars, get `the trait "m1" is listed twice`.
4. **`--initials` shortens common names too,** as the ticket's rule has it. `Blue tit` is `B. tit`.
5. **Some names that look like the key's own words get no quotes:** `Go to 2`, `A OR B`, and with
   `--sure`, `A (95%)`.

### What was tried

- About 37,000 drawn charts, with and without `--sure` and `--initials`, against a separate search
  in exact fractions. They had 1 to 16 species, up to 15 traits, ties, repeated traits, amounts of 0
  and from 1e-300 to 1e18, and negative and 18-digit ranges. Every path of each printed key was
  followed. The endings, shares, stops, pairs, percentages and lowest costs all agreed.
- A byte order mark, CR and CR LF, stray quotes, odd numbers and ranges, odd spaces and clashing
  short names, a chart given twice, a cut file, a link, a folder, the program's own output as its
  input, and wrong options. Apart from the list above, each was read rightly or refused.
- About 100 timed runs, with up to 20,000 traits. None ran out of stack, even with a path of 5,000
  questions, and none passed 1.2 GB at the default effort. The slowest to give up took 50 s alone,
  and 67 s beside two others.
