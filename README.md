# rim

`rim` is for a potter who wants a pot to tell its story even after it breaks. It turns a short
inscription into a band of two stamps, `o` and `x`, to go round the pot's rim. Later it reads the words
back from the shards, in any order and with some of them lost.

## Make a band, and read it back
Run `stet build`, which writes the program to tmp/main. It calls itself `rim` in its messages.

To make a band, give it the words, the pot's circumference and the room that one stamp needs, both in
millimetres. This band is to be read from shards of 32 marks or more, with up to 12 marks lost.

    $ tmp/main encode "ANN & TOM" --circumference 450 --stamp 3 --min-shard 32 --loss 12
    # Pattern 124-32-12. Keep this code, since reading the shards needs it.
    # Stamp 124 marks from left to right, one every 3.62 mm.
    # Minimum shard: 32 marks (116.13 mm).
    # Loss allowance: 12 marks (43.55 mm).
    oooxo oxxxx xoxox xxxxx oxoxx xxxox x  # from 0.00 mm
    oooxx xxoxx ooxoo xxoox xxoox ooxox o  # from 112.50 mm
    oooxo oxoox xxxox xxooo oooox oxooo x  # from 225.00 mm
    oooxx oxoox xoxoo xxxxx xxoxx xooxo o  # from 337.50 mm

That's the *card*. Stamp its rows one after another, evenly spaced, so that they close the circle.

Say that the pot breaks, and you find three large shards and a chip. Hold each with its rim up, and type
its marks from left to right on a line of its own. Give those lines to `decode`, with the card's pattern.

    $ tmp/main decode 124-32-12 <<END
    xoxoo ooxoo xooxx xxoxx xoooo oooxo xooox ooo
    ooxxo xooxx xxxxx oxxxo oxooo ooxoo xxxxx o
    xox  # a chip
    xxxox oxxxx xoxxo ooxxx xoxxo oxoox xooxx xo
    END
    ANN & TOM

    Confirmed by 26 spare parity checks.
    filled    13-17        xoxxx
    shard     18-54        xxxox oxxxx xoxxo ooxxx xoxxo oxoox xooxx xo
    filled    55-58        oxoo
    shard     59-96        xoxoo ooxoo xooxx xxoxx xoooo oooxo xooox ooo
    filled    97-100       xxox
    shard     101-12       ooxxo xooxx xxxxx oxxxo oxooo ooxoo xxxxx o
    unplaced  several fit  xox

You get the words, and then a *map* of the rim. Besides the words, a band has *markers*, which show where
a shard belongs, and *parity*, which fills in the lost marks. Parity that's left over checks the words.
The chip fits several places, so it isn't forced into one.

## More on making a band
**The promise** is that the words come back if runs of at least `--min-shard` whole, legible marks cover
all but `--loss` marks of the band. Shorter runs count as lost, and so does a mark that a break has ruined
or glaze has hidden. The promise is in marks, and the card's millimetres are only a guide to it.

You get the shortest band that `rim` can lay out to keep that promise. If it doesn't fit, you're told
how many marks it would need, and a `--min-shard` that would fit, if there is one. Without `--min-shard`,
the pot's spare room goes to allowing the shortest shards that it can. Without `--loss`, the allowance
is a tenth of the marks that the pot has room for.

The card's spacing is rounded down, so start each row at its own measure. The spaces in a row are only
there to help you count. The pattern isn't stamped, so keep the card. If the band has over 1,000 marks,
the card says that `identify` can't find it without the code. A longer `--min-shard` usually makes a
shorter band.

Any line of printable text is kept exactly. Letters of one case, with spaces and `.,'&-`, make the
shortest band.

## More on reading the shards
`decode` reads standard input, or a file that you name after the pattern.

### Hidden marks and unbroken rims
Type a dot for each mark that's there but can't be read, as when glaze fills it. Type one for a doubtful
mark too, since nothing is corrected. A dot takes one position and agrees with either mark, which a marker,
another shard or the parity may supply. Dots at either end of a line are dropped before anything else.
The others count toward the shard's length, and the map shows them in the shard's row, with no "gap" or
"filled" row of their own.

On an unbroken rim, begin anywhere, and read on past your start to be sure of every mark. If the turns
agree, they count as one shard of the band's length, from your first mark. A mark that you read on any
turn replaces a dot, and a dot that's left stays, even at the end. If the turns differ anywhere, `decode`
lists the line in full as "none fits", and for `identify` it rules out that length.

### When the words are missing or in doubt
A worse break than the promise allows can often be read too, as the first example was, with 13 marks
lost. If it can't, you get the map without the words, and a dot for each mark that's still unknown. You
also get no words if the shards that go toward them contradict each other or the parity, so one misread or
stray shard may stop the reading. A shard that fits nowhere is listed as "none fits", and otherwise ignored.

A shard is *long* if it has at least the minimum length, counting its dots. The short ones only go toward
the words if the long ones aren't enough. If the long ones give the words with fewer than 8 spare checks,
the short ones are placed too, by the markers and the other shards. Their checks count if all the placed
shards agree with each other and the parity. If they don't, or the long shards give 8 or more, you get the
long shards' count, even if a `--loss` of 1 leaves the words unconfirmed.

If fewer than 8 checks are spare, or the band was made with a `--loss` of 0 or 1, the report warns you,
and is followed by `rim: these words are unconfirmed` on standard error. If the words are unconfirmed, or
too few marks could be placed, and the map has a "none fits" row, you're also told to check the pattern,
and look for a misread or stray shard.

**"Confirmed" is evidence, and can be wrong.** With a misread shard, one from another pot or a wrong
pattern, the words can be wrong. The spare checks usually catch that, but not always. They also say
nothing about the map, where a misread chip may be shown in the wrong place.

### Shards that overlap
A row begins with `overlaps` instead of `shard` if it shares any position with another placed shard, even
where one has a dot. Both are marked.

    $ tmp/main decode 124-32-12 <<END
    xxxox oxxxx xxoxo xxxxx oxxoo oxxxx oxxoo xooxx ooxxx ooxoo xoxoo ooxoo xooxx xxoxx xoooo o
    ooxox oooxo ooxxo xooxx oxoox xxxxx xoxxx ooxoo
    ooxxo oxx
    END
    ANN & TOM

    Confirmed by 32 spare parity checks.
    filled    1-8          oooxo oxx
    overlaps  9-84         xxxox oxxxx xxoxo xxxxx oxxoo oxxxx oxxoo xooxx ooxxx ooxoo xoxoo ooxoo xooxx xxoxx xoooo o
    overlaps  45-52        ooxxo oxx
    shard     85-124       ooxox oooxo ooxxo xooxx oxoox xxxxx xoxxx ooxoo

Two pieces of one pot can't be in the same place, so read them again, unless you entered one twice or
mixed pots with the same band. Here the chip has one wrong mark, and belongs at 1-8. A misplaced chip that
overlaps nothing isn't marked.

### Labels and comments
If you've pencilled a label on a shard, begin its line with the label and a colon, and the map shows it.

    $ tmp/main decode 124-32-12 <<END
    A3: xoxoo ooxoo xooxx xxoxx xoooo oooxo xooox ooo
    B12: ooxxo xooxx xxxxx oxxxo oxooo ooxoo xxxxx o
    chip: xox
    A1: xxxox oxxxx xoxxo ooxxx xoxxo oxoox xooxx xo
    END
    ANN & TOM

    Confirmed by 26 spare parity checks.
    filled    13-17              xoxxx
    shard     18-54        A1    xxxox oxxxx xoxxo ooxxx xoxxo oxoox xooxx xo
    filled    55-58              oxoo
    shard     59-96        A3    xoxoo ooxoo xooxx xxoxx xoooo oooxo xooox ooo
    filled    97-100             xxox
    shard     101-12       B12   ooxxo xooxx xxxxx oxxxo oxooo ooxoo xxxxx o
    unplaced  several fit  chip  xox

A label has 1 to 16 characters, from A to Z, a to z, the digits, and `.`, `/`, `-` and `_`. Some lines may
have none, and two may share one, as when a piece carries two runs. Labels work in `identify` too.

A line that begins with `#` is a comment, which is how to leave out a doubtful shard. If it looks like a
labelled shard, as `#4: oooxo oxx` does, `decode` and `identify` give its line's number on standard error,
and say that it was skipped. With a space after the `#`, they say nothing.

## If the pattern code is lost
`identify` takes the same lines as `decode`, from a file or standard input, and finds the pattern from
the shards alone. It lists each pattern that matches, with the most checks first.

    $ tmp/main identify <<END
    ooxoo xxxxo xooox oxxxo xoxoo xoxxx oxxxo oxoxo oxooo oxxoo xxxox xo
    oxoxo oxxxx ooxxx oxoxx xxoxx ooooo oxxxx xooox xooxo xoxxo oxxoo xoxxx xxoxx
    xxxxo oooxx ooxxx xxoxo xxoxx ooo
    xoxxo xxoxx oooox xxo
    END
    176-44-18     20 checks   KIT & VAL 2027
    198-177-17    10 checks   tygfr.-dzrulie--sioau&aisoea

    filled    39-40        xx
    shard     41-68        xxxxo oooxx ooxxx xxoxo xxoxx ooo
    filled    69-70        xo
    shard     71-88        xoxxo xxoxx oooox xxo
    filled    89-90        oo
    shard     91-147       ooxoo xxxxo xooox oxxxo xoxoo xoxxx oxxxo oxoxo oxooo oxxoo xxxox xo
    filled    148-149      xx
    shard     150-38       oxoxo oxxxx ooxxx oxoxx xxoxx ooooo oxxxx xooox xooxo xoxxo oxxoo xoxxx xxoxx

A pattern matches if all of these hold:
1. The shards that its markers and one another place, short ones included, show at least half of its marks.
2. The parity then gives words with at least 8 checks spare, and the loss allowance is more than 1. There
   may be more checks than `decode` reports, since it leaves short shards unused if the long ones give 8.
3. Every shard fits somewhere on the completed band.

**Without the code, the shards can't always settle the answer.** A wrong pattern can pass by chance, as
the second one here did. So a match is only *sure* if it has at least 20 checks and no other has 20 or
more. That's strong evidence, but **a sure match can be wrong,** even if every shard was read correctly.
A sure match gets its map. Otherwise you get just the rows, and are told on standard error that the words
are only possible, or that no pattern matches.

`identify` has other limits too:
- It only considers bands of up to 1,000 marks. If you know roughly how many yours has, `--marks 170-180`
  or `--marks 176` leaves out the other lengths, and their chance matches.
- A band with little parity can never be sure, or even match, though it's unbroken. A whole 86-43-8 has
  only 12 checks, and one made with a `--loss` of 0 or 1 never matches. To see how a band will do before
  you fire it, give `identify` its card.
- It needs half of the band, even if `decode` could do with less.
- One stray or misread shard can rule out the right pattern. Leave out a doubtful one, or type dots.

A 1,000-mark pot usually takes under a second, and a few seconds if its markers are sparse.

## Exit codes
The exit code is 1 if the band doesn't fit, the words can't be recovered or no pattern is sure, 2 for a
bad argument or input, and 3 if the output couldn't be written. Unconfirmed words still exit with 0.

## What's proved, and what's only tested
The proofs go from the words to the band's marks, and from a list of shards to a *reading*: the words,
the band's marks and each shard's place, before they're printed. They suppose that memory doesn't run out.

A shard is *read correctly* if it's from this pot, and no mark is wrong, added or left out. It may have
dots, and may go round the rim any number of times. The rules about such shards suppose that `decode` is
given the band's own pattern.

### The band fits your pot
It's **proved** that a band that's accepted has no more marks than the pot has room for, holds the words,
and has the minimum shard and the loss allowance that you asked for. With `--min-shard`, it's the shortest
that `rim` can lay out to hold the words, and you're only refused if no such band of up to 10,000 marks
fits the pot. Once its pattern is chosen, making its marks always ends and never crashes.

It's **only tested** that, without `--min-shard`, the band allows the shortest shards and is only refused
if none would fit. On small pots, the choice with and without it is compared with a search of every pattern.
Which bands `rim` can lay out is only tested too, and so are its choice of the layout with the most room,
a refusal's number of marks and advice, and that the card's millimetres fit the pot.

### A fired pot stays readable
It's **proved** that the pattern is all that's needed to work out a band's layout again.

It's **only tested** that the format stays the same, since the proofs would hold just as well for another.
These tests pin it. If one of them fails, mend the program and leave the test as it is.
- src/fired/ has bands from the first version, of every symbol width and with every printable character
  of the narrow alphabets. test/largest.sh has the checksum of one with more parity.
- src/fired.tests checks those, and has six more bands from a separate encoder, one for each alphabet.
- src/format.tests has a second, plain copy of the format. It's compared on every pattern of up to 100
  marks, and on random patterns and words of all lengths.

### Your words come back
The promise is **proved.** If the long shards were read correctly, and their runs of the minimum length
with no dot cover all but the loss allowance, the words and the whole band come back. That holds for every
pattern and every break, even if shards overlap, and whatever the short ones say. These are proved too:
- If the long shards give the words by themselves, no short one changes them or takes them away, even if
  it's misread or stray.
- If correctly read shards give the words when they're split at their hidden marks, they give the words
  with dots instead.
- Working out a reading always ends and never crashes, whatever the shards are.

It's **only tested** that a break which is worse than the promise can ever be read.

### You know how far to trust the words
It's **proved** that correctly read shards never give the wrong words, a wrong mark or a wrong place,
however much is lost. You get the true words, or are told that too much is lost. Such shards never get
more checks than placing all of them gives, and if they get fewer than 8, that's all there are. If the long
shards give the words, no short one lowers their count of checks, even if it's misread or stray, and a
count of 8 or more stays as it is.

It's **only tested** that shards which contradict each other or the parity are reported as disagreeing,
and that you're warned when there are few checks. So is the exact count of checks when it's 8 or more or a
shard was misread, which is compared with solving the parity again for all the placed shards.

### Each shard is in its place on the map
It's **proved** that every shard is in the reading, and is placed just when it fits exactly one place among
the marks that were worked out. The markers alone place every correctly read shard that has a run of the
minimum length with no dot. Each line with marks is in the reading once, placed or not, with its own label.
A placed shard is given the word `overlaps` just when it shares a position with another.

Printing the map is **only tested,** including its `overlaps` rows, its column of labels, and how it shows
and orders shards with dots.

### How you enter the shards doesn't matter
These are **proved:**
- The order of the lines never changes the words, the marks or the places that are worked out, even if
  only their labels differ.
- Labels never change the words, the checks, the marks or the places.
- Reading correctly past the start of a whole rim, with no dots, gives the same words, marks and places
  as stopping after one turn. A line whose turns agree becomes one turn, with every mark that was read on
  any of them and no other. If they differ, it's kept whole and never placed.

It's **only tested** that labels change neither `identify`'s rows nor an exit code. One test compares the
output of random readings with and without them.

### A lost code can be searched for
These are **proved** of `identify`, from a list of any shards to the list of matches:
- The rows are exactly the patterns that `decode` accepts and that meet the three conditions for a match,
  within the lengths searched. Each comes once, with its checks and words. The most checks are first, and
  ties go by marks, minimum shard and loss allowance. The order of the lines never changes the rows.
- If correctly read shards match their pot's own pattern, its row has the words that were stamped.
- Decoding the same lines with any listed pattern gives that row's words, with enough checks to confirm them.
- A match is sure just when it alone has 20 checks or more.

It's **only tested** that the search ends in good time without crashing. On small pots, it's also compared
with a slow trial of every pattern.

### The program reads what you type, and prints what it found
It's **proved** that if words were recovered, they're the first line of the report.

The rest is **only tested.** That includes reading the arguments, the pattern's code, `--marks` and its
default of 1 to 1,000, and the lines of shards, with their labels, bad labels and the dots at their ends.
It includes printing the card, the map and `identify`'s rows, and the exit codes. It also includes the
messages about a skipped comment, a shard that fits nowhere and a band of over 1,000 marks. One test takes
random words through `encode` and `decode`, by way of a broken band.

## How it works
The band is cut into blocks that are no longer than the minimum shard. Each has a comb of fixed marks
and a block number (src/markers.stet). The other marks hold the words (src/inscription.stet), with
Reed-Solomon parity spread among them (src/parity.stet), enough for the worst break that the promise
allows (src/layout.stet).

`decode` reads the lines (src/parsing.stet), places the shards (src/placing.stet), fills the gaps
(src/band.stet) and prints the result (src/report.stet). The promise, and the rule that correct shards never
give the wrong words, are claims of `recover_unlabelled` in src/recovery.stet. The reasons are in src/proofs/.

There are some 170 million codes of up to 1,000 marks, but only a few thousand ways to lay out their
markers. So `identify` (src/search.stet) places the shards once for each of those. Where they show half of
the band, a parity check or two rules out nearly every code (src/sieve.stet), and the few that are left
are judged in full (src/matching.stet).

To check a change, run `stet prove --thorough` and then `stet test --thorough --scripts`. A module's tests
are beside it, and share the helpers in src/pots.tests. The tests in src/commands/ run the whole program,
with a file for each command or feature, and the scripts in test/ run the built one.
