# Notes

## Rules that always hold
1. The order in which I enter the lines never changes the result, of `decode` or of `identify`. The line
   number in a refusal, or in the message about a skipped line, is no part of that result.
2. I get my inscription back whenever runs of at least the minimum length, with no dot in them, cover
   all of the band but the loss allowance, wherever the breaks fall and even if runs overlap. Such a run may
   be a whole shard, or part of a line that has dots.
3. A shard that fits several places is never forced into one.
4. With the band's own pattern, shards that I read correctly never give the wrong words. If too much is
   lost, I'm told so.
5. The band fits round my pot, or else I'm told that it can't.
6. A pot that's been fired stays readable: the same words and pattern always give the same marks.
7. Reading correctly past the start of a whole rim, with no dots, gives the same result as stopping
   after exactly one turn.
8. If correctly read shards give the words when I split them at their hidden marks, they give the words
   when I type dots instead.
9. `identify` lists exactly the patterns that match, of all that `decode` accepts within the lengths
   searched. So if my correctly read shards match my pot's own pattern, it's listed with my words. Given
   the same lines, `decode` with any listed pattern gives that row's words. A pattern matches just when:
   - the shards that its markers and one another place, short ones included, show at least half of its
     marks (63 of 125), where a dot shows nothing, a position counts once, and a marker counts only if a
     placed shard shows it;
   - the parity then gives words, with at least 8 checks spare, and the loss allowance is more than 1;
   - and every shard fits somewhere on the completed band.
10. Each label is shown with the marks that I typed it with, once for each such line, whether the shard is
    placed or not. Labels never change the words, the checks, the patterns that match, where a shard is
    placed, or the exit code of a reading.
11. If the long shards give the words, no short shard changes them, takes them away or lowers their count
    of checks.
12. A placed shard is marked `overlaps` just when it shares a position with another, even at a dot. So a
    shard that's entered twice overlaps its copy, but shards that only touch don't overlap, and a rim
    that's read past its start doesn't overlap itself.

## Other rules that a user would notice
- A band is at least as long as its minimum shard and its loss allowance together, and has at most
  10,000 marks. Lengths in millimetres may have two decimal places.
- An inscription has no limit of its own on its length. It can't be empty, or have control characters or
  marks that change the text's direction.
- A line of shards may end with LF, CR LF or CR, and marks may be typed in either case. Any character but
  a mark, a dot, a space or a tab, outside a label or a comment, is refused with its line's number. That
  includes a second colon. A line with no marks is skipped, even if it has dots or a good label.
- All that's before a line's first colon, outside a comment, is its label, even if it looks like marks.
  Spaces and tabs around it are dropped, and its case is kept. A bad label is refused with its line's
  number and what a label may be, even if the line has no marks. If any shard has a label, each row of the
  map has a column before its marks, as wide as the longest label and two spaces. A skipped line's label
  doesn't count. The column is blank for a shard with no label, and in "gap" and "filled" rows.
- A comment is reported as a skipped shard if its line's first character after any spaces and tabs is `#`,
  a good label follows directly, and it would be a good labelled line with marks without that `#`. These
  messages come first on standard error, in the lines' order, but not if the input is refused.
- A shard fits a place if it differs from no marker and no mark that's known there. Lying over another
  shard doesn't rule a place out.
- In the map, shards that begin at the same place, and unplaced ones, are ordered by their marks: a dot,
  o, then x. Those that show the same marks go by label: no label first, then in ASCII order.
- The card's line about a band of over 1,000 marks comes after the loss allowance. `identify`'s message
  for no match always names that limit, whatever `--marks` is.
- Patterns that match with the same words still have a row each, and count as rivals for being sure.
