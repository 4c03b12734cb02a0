# Reviews
The ticket "Five faults that mislead a reader" settled the questions below. It left the thresholds for "sure" and
"Confirmed" as they were, and changed the other five.

## 2027-01-07, at f4f2d08
**No bug was found.** These were tried on the built program:
- 5,000 random pots and breaks, within the promise and beyond it, with dots, overlaps, repeats, strays, labels
  and mixed line ends. Each was read in two orders, and with and without labels. Where the words came back, every
  row of the map was checked against the card.
- `encode`'s choice without `--min-shard`, against a separate search on 150 pots, and the advice in its refusals.
- Odd words, the edges of each number, bad codes, links, pipes, a full disk, a card twice and a report fed back in.
- The longest bands, whole, dotted and in hundreds of pieces. The slowest run took 6 seconds.
- 100,000 readings with one slip, 20,000 with a shard from another pot, 20,000 with a mistyped code, and
  `identify` on 48,000 small broken pots.

### For the owner to decide
README.md, NOTES.md or the ticket allows each of these, so none is counted as a bug. But each could mislead a
reader, with exit code 0 and no warning.

1. **`identify` can be sure of wrong words, from shards that were read correctly.** It happened once in the 48,000.
   These are from `encode "JACK & TOM" --circumference 306 --stamp 3`, which is 99-48-10:

       oxxoooooxoxxxoxoxox
       xxoooxxxooooxxxooxooooxxooxxxxxxxoxxo
       oooox
       xoxxxooooooxxoxxxooxoxoxxxoxxoxoxx

   `identify` prints `99-69-25      21 checks   sahi'jm` and a map. Is 20 checks enough to be sure?

2. **One slip can give wrong words that are "Confirmed".** That happened twice in the 100,000, and three times in
   the 20,000 with another pot's shard. `decode 93-32-3` reads these as `ANN & TOM`:

       ooooxooxxxxxxxoxxoxoxoxooxooxooxoooxooxxxxx
       xxxxoooxoxxoooxxoooooxoxxooxxxxxxx ooo xooxxxoxoo

   With that `ooo` miscounted as `oo`, it prints `DEV & XOM`, "Confirmed by 10 spare parity checks." Is 8 checks
   enough to say so?

3. **A misread chip is often shown in the wrong place, on top of another shard.** It happened to a quarter of the
   8-mark chips that had one wrong mark. Enter marks 9 to 124 of README.md's 124-32-12 as one shard. Then
   `chip: oooxo oxx` goes to 1-8, but `chip: ooxxo oxx` is shown as `shard 45-52`, inside the large one. The words
   are right. Should the map point out shards that overlap?

4. **A label that begins with `#` drops its shard.** `#4: xxox` is a comment, so it isn't refused as a bad label,
   and isn't in the map. Should a comment that looks like a labelled shard get a warning?

## 2027-01-08, at 9f7d641
**No bug was found.** This review looked where the last one didn't. These were tried on the built program:
- 160,000 readings of 3,000 pots, with the map's rows and labels checked where the reading failed too. Three
  quarters had a fault: a wrong mark, two marks swapped, miscounted dots, a shard upside down or with o and x
  exchanged, two lines run together, or shards from a twin pot whose words differ by one character. None gave
  wrong words that were "Confirmed".
- `identify` on 4,000 broken pots with room for 400 to 1,000 marks, where it was never sure of a wrong pattern.
  On 1,000 small pots, the card gave the same verdict and checks as the whole rim, as README.md's trial supposes.
- Every Unicode character but NUL in the words. Each came back exactly, or was refused: controls, line and
  paragraph separators, direction marks, and 128 private-use characters.
- Typing at a terminal, a card cut short at every byte, UTF-16 and Latin-1 files, and a word processor's `…`.
- The time that `encode` takes at its limits (under a second), and that `identify` takes on hundreds of chips or
  overlaps, twelve pots mixed, heavy glaze and plain decoration. The slowest run, on 200 overlapping half rims,
  took 14 seconds.

### For the owner to decide
README.md, NOTES.md or a ticket allows each of these, so none is counted as a bug.

1. **`decode` doesn't check the words against short shards, even when it has no other check.** These two pieces
   are the whole of `ANN & TOM` as 108-36-10, with A's 27th mark misread as `o`:

       A: oooooxooxxoxoxoooxxxoxxxooooxoxxxoxxoooooxoxxxxxxxxxoxxooxxoxxooxooooooox
       B: ooooxoooxoxxxoxoxoxoxxooxxxxxxooxxo

   `decode` prints `ANN &'KAT`, unconfirmed, with exit code 0. It places A, and lists B, which is right, as "none
   fits". With that mark put right, the words are right, but still unconfirmed, with "0 spare parity checks".
   Yet nothing is lost, and `identify` is sure of the same lines, with 25 checks. Should `decode` go on to the
   short shards when the words would be unconfirmed?

2. **A misread marker is reported as a loss.** Type README.md's 124-32-12 as one line, with `x` for its first
   mark. The map has "none fits", but the message is "too few marks could be placed", with no advice to look for
   a misread mark. That happens for 40 of its 124 marks. Should the message mention a long shard that fits nowhere?

3. **`encode` doesn't say when a band is too long for `identify`.** By default it fills the pot, so
   `encode "Made by Ann" --circumference 2200 --stamp 2` gives 1080-30-110. Given that whole card, `identify` says
   "add more shards, or leave out a doubtful one", and neither can help. With `--min-shard 40`, the band has 360
   marks and is identified. Should the card, or that message, name the limit of 1,000 marks?
