# rim

`rim` turns a short inscription into a band of two stamps, `o` and `x`, to go round a pot's rim. If
the pot breaks, it reads the words back from the shards, in any order and with some of them lost.

Build it with `stet build`, which writes the program to tmp/main. The examples call it `rim`.

## Making a band
Give the words, the pot's circumference and the room that one stamp needs, in millimetres.

    $ rim encode "ANN & TOM" --circumference 450 --stamp 3 --min-shard 32 --loss 12
    # Pattern 124-32-12. Keep this code, since reading the shards needs it.
    # Stamp 124 marks from left to right, one every 3.62 mm.
    # Minimum shard: 32 marks (116.13 mm).
    # Loss allowance: 12 marks (43.55 mm).
    oooxo oxxxx xoxox xxxxx oxoxx xxxox x  # from 0.00 mm
    oooxx xxoxx ooxoo xxoox xxoox ooxox o  # from 112.50 mm
    oooxo oxoox xxxox xxooo oooox oxooo x  # from 225.00 mm
    oooxx oxoox xoxoo xxxxx xxoxx xooxo o  # from 337.50 mm

Stamp the rows one after another, evenly spaced, so that they close the circle. The spacing is rounded
down, so start each row at its own measure. The spaces are only there to help you count.

**The promise:** the words come back if runs of at least `--min-shard` whole, legible marks cover all but
`--loss` marks of the band. Shorter runs count as lost, and so does a mark that a break has ruined or
glaze has hidden. The promise is in marks, and the card's millimetres are only a guide to it.

You get the shortest band that `rim` can lay out to keep that promise. If it doesn't fit, you're told
how many marks it would need, and a `--min-shard` that would fit, if there is one. Without `--min-shard`,
the pot's spare room goes to allowing the shortest shards that it can. Without `--loss`, the allowance
is a tenth of the marks that the pot has room for.

If the band has over 1,000 marks, the card says that `rim identify` can't find it without the code. A
longer `--min-shard` usually makes a shorter band.

Any line of text is kept exactly. Letters of one case, with spaces and `.,'&-`, make the shortest band.

## Reading the shards
Hold each shard rim up, and type its marks from left to right on a line of its own. Type a dot for each
mark that's there but can't be read, as when glaze fills it. Type one for a doubtful mark too, since a
misread mark may stop the reading, and nothing is corrected. On an unbroken rim, begin anywhere, and read
on past your start to be sure of every mark.

Name a file after the pattern, or use standard input:

    $ rim decode 124-32-12 <<END
    xoxoo ooxoo xooxx xxoxx xoooo oooxo xooox ooo
    ooxxo xooxx xxxxx oxxxo oxooo ooxoo xxxxx o
    xox  # a chip
    xxxox oxxxx xoxxo ooxxx xoxxo oxoox xooxx xo
    END
    ANN & TOM

    Confirmed by 26 spare parity checks.
    filled    13-17        xoxxx
    shard     18-54        xxxox oxxxx xoxxo ooxxx xoxxo oxoox xooxx xo
    filled    55-58        oxoo
    shard     59-96        xoxoo ooxoo xooxx xxoxx xoooo oooxo xooox ooo
    filled    97-100       xxox
    shard     101-12       ooxxo xooxx xxxxx oxxxo oxooo ooxoo xxxxx o
    unplaced  several fit  xox

A worse break than the promise allows can often be read too, as this one was, with 13 marks lost. If
not, you get the map without the words, and a dot for each mark that's still unknown.

If the shards of at least the minimum length give the words with fewer than 8 spare checks, the shorter
ones are placed too. Their checks count if all the placed shards agree with each other and the parity. They
never change those words, or lower the count.

If too little parity was left to check the words, the report warns you, and is followed by
`rim: these words are unconfirmed` on standard error. The exit code is still 0. If the words are
unconfirmed, or too few marks could be placed, and the map has a "none fits" row, you're also told to
check the pattern, and look for a misread or stray shard.

A row begins with `overlaps` instead of `shard` if it shares any position with another placed shard, even
where one has a dot. Both are marked:

    filled    1-8          oooxo oxx
    overlaps  9-84         xxxox oxxxx xxoxo xxxxx oxxoo oxxxx oxxoo xooxx ooxxx ooxoo xoxoo ooxoo xooxx xxoxx xoooo o
    overlaps  45-52        ooxxo oxx
    shard     85-124       ooxox oooxo ooxxo xooxx oxoox xxxxx xoxxx ooxoo

Two pieces of one pot can't be in the same place, so read them again, unless you entered one twice or
mixed pots with the same band. Here the chip has one wrong mark, and belongs at 1-8. A misplaced chip that
overlaps nothing isn't marked.

## Labelling the shards
If you've pencilled a label on a shard, begin its line with the label and a colon, and the map shows it:

    $ rim decode 124-32-12 <<END
    A3: xoxoo ooxoo xooxx xxoxx xoooo oooxo xooox ooo
    B12: ooxxo xooxx xxxxx oxxxo oxooo ooxoo xxxxx o
    chip: xox
    A1: xxxox oxxxx xoxxo ooxxx xoxxo oxoox xooxx xo
    END
    ANN & TOM

    Confirmed by 26 spare parity checks.
    filled    13-17              xoxxx
    shard     18-54        A1    xxxox oxxxx xoxxo ooxxx xoxxo oxoox xooxx xo
    filled    55-58              oxoo
    shard     59-96        A3    xoxoo ooxoo xooxx xxoxx xoooo oooxo xooox ooo
    filled    97-100             xxox
    shard     101-12       B12   ooxxo xooxx xxxxx oxxxo oxooo ooxoo xxxxx o
    unplaced  several fit  chip  xox

A label has 1 to 16 characters, from A to Z, a to z, the digits, and `.`, `/`, `-` and `_`. Some lines may
have none, and two may share one, as when a piece carries two runs. Labels work in `identify` too, and
never change the words or where a shard is placed.

A line that begins with `#` is a comment, which is how to leave out a doubtful shard. If it looks like a
labelled shard, as `#4: oooxo oxx` does, `decode` and `identify` give its line's number on standard error,
and say that it was skipped. With a space after the `#`, they say nothing.

## If the pattern code is lost
`rim identify` takes the same lines as `decode`, from a file or standard input, and finds the pattern
from the shards alone. It lists each pattern that matches, with the most checks first:

    $ rim identify <<END
    ooxoo xxxxo xooox oxxxo xoxoo xoxxx oxxxo oxoxo oxooo oxxoo xxxox xo
    oxoxo oxxxx ooxxx oxoxx xxoxx ooooo oxxxx xooox xooxo xoxxo oxxoo xoxxx xxoxx
    xxxxo oooxx ooxxx xxoxo xxoxx ooo
    xoxxo xxoxx oooox xxo
    END
    176-44-18     20 checks   KIT & VAL 2027
    198-177-17    10 checks   tygfr.-dzrulie--sioau&aisoea

    filled    39-40        xx
    shard     41-68        xxxxo oooxx ooxxx xxoxo xxoxx ooo
    filled    69-70        xo
    shard     71-88        xoxxo xxoxx oooox xxo
    filled    89-90        oo
    shard     91-147       ooxoo xxxxo xooox oxxxo xoxoo xoxxx oxxxo oxoxo oxooo oxxoo xxxox xo
    filled    148-149      xx
    shard     150-38       oxoxo oxxxx ooxxx oxoxx xxoxx ooooo oxxxx xooox xooxo xoxxo oxxoo xoxxx xxoxx

A pattern matches if all of these hold:
1. The shards that its markers and one another place, short ones included, show at least half of its marks.
2. The parity then gives words with at least 8 checks spare, and the loss allowance is more than 1. There
   may be more checks than `decode` reports, since it leaves short shards unused if the long ones give 8.
3. Every shard fits somewhere on the completed band.

**Without the code, the shards can't always settle the answer.** That correct shards never give the wrong
words is only promised with the band's own pattern. A wrong one can pass by chance, as the second one here
did. So a match is only *sure* if it has at least 20 checks and no other has 20 or more, and even that is
strong evidence and not a promise. A sure match gets its map. Otherwise you get just the rows, and are
told on standard error that the words are only possible, or that no pattern matches.

Its limits:
- It only considers bands of up to 1,000 marks. If you know roughly how many yours has, `--marks 170-180`
  or `--marks 176` leaves out the other lengths, and their chance matches.
- A band with little parity can never be sure, or even match, though it's unbroken. A whole 86-43-8 has
  only 12 checks, and one made with a `--loss` of 0 or 1 never matches. To see how a band will do before
  you fire it, give `identify` its card.
- It needs half of the band, even if `decode` could do with less.
- One stray or misread shard can rule out the right pattern. Leave out a doubtful one, or type dots.

A 1,000-mark pot usually takes under a second, and a few seconds if its markers are sparse.

## Exit codes
The exit code is 1 if the band doesn't fit, the words can't be recovered or no pattern is sure, 2 for a
bad argument or input, and 3 if the output couldn't be written.

## How it works
The band is cut into blocks that are no longer than the minimum shard. Each has a comb of fixed marks
and a block number (src/markers.stet). The other marks hold the words (src/inscription.stet), with
Reed-Solomon parity spread among them (src/parity.stet), enough for the worst break that the promise
allows (src/layout.stet).

There are some 170 million codes of up to 1,000 marks, but only a few thousand ways to lay out their
markers. So `identify` (src/search.stet) places the shards once for each of those. Where they show half of
the band, a parity check or two rules out nearly every code (src/sieve.stet), and the few that are left
are judged in full (src/matching.stet).

## What's proved, and what's tested
The proofs go from the words to the band's marks, and from a list of shards to a *reading*: the words,
the band's marks and each shard's place, before they're printed. They suppose that memory doesn't run out.

A shard is *read correctly* if it's from this pot, and no mark is wrong, added or left out. It may have
dots, which count toward its length, and may go round the rim any number of times. The rules about such
shards suppose that `decode` is given the band's own pattern.

Proved:
- **The promise.** If the shards of at least the minimum length were read correctly, and their runs of
  that length with no dot cover all but the loss allowance, the words and the whole band come back. That
  holds for every pattern and every break, even if shards overlap, and whatever the shorter shards say.
- Shards that were read correctly never give the wrong words, a wrong mark or a wrong place, however
  much is lost. You get the true words, or are told that too much is lost.
- If the shards of at least the minimum length give the words by themselves, no shorter one changes them,
  takes them away or lowers their count of checks, and a count of 8 or more stays as it is. That holds for
  misread and stray shards too.
- Shards that were read correctly never get more checks than placing all of them gives. If they get fewer
  than 8, that's all there are.
- The order of the shards never changes the words, the marks or the places that are worked out.
- If correctly read shards give the words when they're split at their hidden marks, they give the words
  with dots instead.
- Reading correctly past the start of a whole rim, with no dots, gives the same words, marks and places
  as stopping after one turn.
- A line whose turns agree becomes one turn, with every mark that was read on any of them and no other.
  If they differ, it's kept whole and never placed.
- Every shard is in the reading. It's placed just when it fits exactly one place among the marks that were
  worked out.
- The markers alone place every correctly read shard that has a run of the minimum length with no dot.
- Working out a reading always ends, and never crashes, whatever the shards are. The same goes for
  making a band's marks, once its pattern has been chosen.
- A band that's accepted has no more marks than the pot has room for, holds the words, and has the
  minimum shard and the loss allowance that were asked for. Its pattern is all that's needed to work
  out its layout again.
- With `--min-shard`, you get the shortest band that `rim` can lay out to hold the words, and are only
  refused if no such band of up to 10,000 marks fits the pot. Which bands it can lay out is only tested.
- Labels never change the words, the checks, the marks or the places that are worked out. Each line with
  marks is in the reading once, placed or not, with its own label. The order of the lines doesn't matter
  even if only their labels differ.
- A placed shard is given the word `overlaps` just when it shares a position with another. Printing its
  row is only tested.
- If words were recovered, they're the first line of the report.

The first two are claims of `recover_unlabelled`, in src/recovery.stet. The reasons are in src/proofs/.

Proved of `identify`, from a list of any shards to the list of matches:
- The rows are exactly the patterns that `decode` accepts and that meet the three conditions for a match,
  within the lengths searched. Each comes once, with its checks and words. The most checks are first, and
  ties go by marks, minimum shard and loss allowance.
- If correctly read shards match their pot's own pattern, its row has the words that were stamped.
- Decoding the same lines with any listed pattern gives that row's words, with enough checks to confirm them.
- The order of the lines never changes the rows.
- A match is sure just when it alone has 20 checks or more.

Only tested:
- **That a fired pot stays readable.** The proofs would hold just as well for another format, so tests
  pin this one. src/fired/ has bands from the first version, of every symbol width and with every
  printable character of the narrow alphabets. src/format.tests has a second, plain copy of the format,
  which is compared on every pattern of up to 100 marks, and on random patterns and words of all
  lengths. If one of those tests fails, mend the program and leave the test as it is.
- Reading the arguments, the pattern's code and the lines of shards, printing the card and the map, and
  the exit codes. One test takes random words through all of that, by way of a broken band.
- That the dots at a line's ends are dropped, and how the map shows and orders shards with dots.
- Reading labels, refusing bad ones and printing their column, and that they change neither `identify`'s
  rows nor an exit code. One test compares the output of random readings with and without them.
- That the card's spacing and other millimetres fit the pot.
- That a break which is worse than the promise can ever be read, and that shards which contradict each
  other or the parity are reported as disagreeing.
- Without `--min-shard`, that the band allows the shortest shards, and is only refused if none would
  fit. That's compared with a search of every pattern on small pots, as is the choice with it.
- That a pattern gets the layout with the most room, and a refusal's number of marks and its advice.
- The exact count of spare parity checks that `decode` reports, when it's 8 or more or a shard was misread.
  It's compared with solving the parity again for all the placed shards.
- The warning when there are few checks, both in the report and on standard error, the messages about a
  skipped comment and a shard that fits nowhere, and what's said about bands of over 1,000 marks.
- Reading `--marks` and its default of 1 to 1,000, printing `identify`'s rows and map, and that its search
  ends in good time without crashing. On small pots, it's also compared with a slow trial of every pattern.

With a misread shard, one from another pot or a wrong pattern, the words can be wrong. The spare parity
checks usually catch that, and the report warns you when there are too few of them. It always warns with
a `--loss` of 0 or 1, which leaves too little parity to check a reading. But "Confirmed" is evidence and
not a promise, and it's only about the words: a misread chip may still be shown in the wrong place, and
is only marked if it overlaps another shard there.
