# Reviews

## 2027-01-07, at f4f2d08
**No bug was found.** These were tried on the built program:
- 5,000 random pots and breaks, within the promise and beyond it, with dots, overlaps, repeats, strays, labels
  and mixed line ends. Each was read in two orders, and with and without labels. Where the words came back, every
  row of the map was checked against the card.
- `encode`'s choice without `--min-shard`, against a separate search on 150 pots, and the advice in its refusals.
- Odd words, the edges of each number, bad codes, links, pipes, a full disk, a card twice and a report fed back in.
- The longest bands, whole, dotted and in hundreds of pieces. The slowest run took 6 seconds.
- 100,000 readings with one slip, 20,000 with a shard from another pot, 20,000 with a mistyped code, and
  `identify` on 48,000 small broken pots.

### For the owner to decide
README.md, NOTES.md or the ticket allows each of these, so none is counted as a bug. But each could mislead a
reader, with exit code 0 and no warning.

1. **`identify` can be sure of wrong words, from shards that were read correctly.** It happened once in the 48,000.
   These are from `encode "JACK & TOM" --circumference 306 --stamp 3`, which is 99-48-10:

       oxxoooooxoxxxoxoxox
       xxoooxxxooooxxxooxooooxxooxxxxxxxoxxo
       oooox
       xoxxxooooooxxoxxxooxoxoxxxoxxoxoxx

   `identify` prints `99-69-25      21 checks   sahi'jm` and a map. Is 20 checks enough to be sure?

2. **One slip can give wrong words that are "Confirmed".** That happened twice in the 100,000, and three times in
   the 20,000 with another pot's shard. `decode 93-32-3` reads these as `ANN & TOM`:

       ooooxooxxxxxxxoxxoxoxoxooxooxooxoooxooxxxxx
       xxxxoooxoxxoooxxoooooxoxxooxxxxxxx ooo xooxxxoxoo

   With that `ooo` miscounted as `oo`, it prints `DEV & XOM`, "Confirmed by 10 spare parity checks." Is 8 checks
   enough to say so?

3. **A misread chip is often shown in the wrong place, on top of another shard.** It happened to a quarter of the
   8-mark chips that had one wrong mark. Enter marks 9 to 124 of README.md's 124-32-12 as one shard. Then
   `chip: oooxo oxx` goes to 1-8, but `chip: ooxxo oxx` is shown as `shard 45-52`, inside the large one. The words
   are right. Should the map point out shards that overlap?

4. **A label that begins with `#` drops its shard.** `#4: xxox` is a comment, so it isn't refused as a bad label,
   and isn't in the map. Should a comment that looks like a labelled shard get a warning?
