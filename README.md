# rim

`rim` turns a short inscription into a band of two stamps, `o` and `x`, to go round a pot's rim. If
the pot breaks, it reads the words back from the shards, in any order and with some of them lost.

Build it with `stet build`, which writes the program to tmp/main. The examples call it `rim`.

## Making a band
Give the words, the pot's circumference and the room that one stamp needs, in millimetres.

    $ rim encode "ANN & TOM" --circumference 450 --stamp 3 --min-shard 32 --loss 12
    # Pattern 124-32-12. Keep this code, since reading the shards needs it.
    # Stamp 124 marks from left to right, one every 3.63 mm.
    # Minimum shard: 32 marks (116.13 mm).
    # Loss allowance: 12 marks (43.55 mm).
    oooxo oxxxx xoxox xxxxx oxoxx xxxox x  # from 0.00 mm
    oooxx xxoxx ooxoo xxoox xxoox ooxox o  # from 112.50 mm
    oooxo oxoox xxxox xxooo oooox oxooo x  # from 225.00 mm
    oooxx oxoox xoxoo xxxxx xxoxx xooxo o  # from 337.50 mm

Stamp the rows one after another, evenly spaced, so that they close the circle. The spaces are only
there to help you count.

**The promise:** the words come back if shards of at least `--min-shard` marks cover all but `--loss`
marks of the band. Shorter shards count as lost, and so does a mark that a break has ruined.

You get the shortest band that keeps that promise, or are told how many marks it would need. Without
`--min-shard`, the pot's spare room goes to allowing the shortest shards that it can. Without `--loss`,
the allowance is a tenth of the marks that the pot has room for.

Any line of text is kept exactly. Letters of one case, with spaces and `.,'&-`, make the shortest band.

## Reading the shards
Hold each shard rim up, and type its marks from left to right on a line of its own. If glaze hides a
mark, leave it out and start a new line. Name a file after the pattern, or use standard input:

    $ rim decode 124-32-12 <<END
    xoxoo ooxoo xooxx xxoxx xoooo oooxo xooox ooo
    ooxxo xooxx xxxxx oxxxo oxooo ooxoo xxxxx o
    xox  # a chip
    xxxox oxxxx xoxxo ooxxx xoxxo oxoox xooxx xo
    END
    ANN & TOM

    Confirmed by 26 spare parity checks.
    filled    13-17        xoxxx
    shard     18-54        xxxox oxxxx xoxxo ooxxx xoxxo oxoox xooxx xo
    filled    55-58        oxoo
    shard     59-96        xoxoo ooxoo xooxx xxoxx xoooo oooxo xooox ooo
    filled    97-100       xxox
    shard     101-12       ooxxo xooxx xxxxx oxxxo oxooo ooxoo xxxxx o
    unplaced  several fit  xox

A worse break than the promise allows can often be read too, as this one was, with 13 marks lost. If
not, you get the map without the words, and a dot for each mark that's still unknown.

The exit code is 1 if the band doesn't fit or the words can't be recovered, 2 for a bad argument or
input, and 3 if the output couldn't be written.

## How it works
The band is cut into blocks that are no longer than the minimum shard. Each has a comb of fixed marks
and a block number (src/markers.stet). The other marks hold the words (src/inscription.stet), with
Reed-Solomon parity spread among them (src/parity.stet), enough for the worst break that the promise
allows (src/layout.stet).

## What's proved, and what's tested
Proved, for every run that finishes:
- The order of the shards never changes the words, the marks or the places that are worked out.
  Reading the lines and printing the map are only tested.
- A shard is given a place just when it agrees with the known marks there and nowhere else.
- Placing shards that were read correctly never puts one in the wrong place, or gives a wrong mark.
- The markers alone place every correctly read shard of the minimum length.
- A band that's accepted fits round the pot, has room for the words, and has the minimum shard and the
  loss allowance that were asked for.

Only tested:
- That the parity fills the gaps of every break within the promise, and gives the right words. It's
  tested on every such break of one small band, on random breaks of others, on the longest bands, and
  against a search for the worst break.
- That the band is the shortest, or allows the shortest shards, and is only refused if none would fit.
  It's compared with a search of every pattern on small pots.
- That words read back from their bits, and that the format matches a separately written encoder's.

A misread mark is outside the promise. The spare parity checks usually catch it, and the report warns
you when there are too few of them.
