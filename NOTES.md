# Notes

## Open questions
None.

## Rules that always hold
Rules 1 to 4 cover lines with dots, overlaps and labels too.
1. The order in which I enter the shards never changes the result, of `decode` or of `identify`. The line
   number in a refusal, or in the message about a skipped line, is no part of that result.
2. I get my inscription back whenever runs of at least the minimum length, with no dot in them, cover
   all of the band but the loss allowance, wherever the breaks fall. Such a run may be a whole shard, or
   part of a line that has dots.
3. A shard that fits several places is never forced into one.
4. With the band's own pattern, shards that I read correctly never give the wrong words. If too much is
   lost, I'm told so.
5. The band fits round my pot, or else I'm told that it can't.
6. A pot that's been fired stays readable: the same words and pattern always give the same marks.
7. Reading correctly past the start of a whole rim, with no dots, gives the same result as stopping
   after exactly one turn.
8. If correctly read shards give the words when I split them at their hidden marks, they give the words
   when I type dots instead.
9. `identify` lists exactly the patterns that match, of all that `decode` accepts within the lengths
   searched. So if my correctly read shards match my pot's own pattern, it's listed with my words.
   A pattern matches just when:
   - the shards that its markers and one another place, short ones included, show at least half of its
     marks, where a dot shows nothing and a position counts once;
   - the parity then gives words, with at least 8 checks spare, and the loss allowance is more than 1;
   - and every shard fits somewhere on the completed band.
10. Given the same lines, `decode` with any pattern that `identify` lists gives that row's words.
11. Labels never change the words, the checks, the patterns that match, where a shard is placed, or the
    exit code of a reading.
12. Each label is shown with the marks that I typed it with, once for each such line, whether the shard
    is placed or not.
13. If the long shards give the words, no short shard changes them, takes them away or lowers their count
    of checks.
14. A placed shard is marked `overlaps` just when it shares a position with another.

## Other rules that a user would notice
- The potter states the minimum shard and the allowance. The pattern isn't stamped, so the reader gives it,
  or has `identify` search for it.
- A dot stands for a mark that's there but can't be read. It takes one position, agrees with either
  mark, and says nothing about it. A marker, another shard or the parity may supply that mark.
- Dots at either end of a line are dropped before anything else, and a line of dots alone is skipped.
  The other dots count toward the shard's length.
- Any character but a mark, a dot, a space or a tab, outside a label or a comment, is refused with its
  line's number. That includes a second colon.
- All that's before a line's first colon, outside a comment, is its label, even if it looks like marks.
  Spaces and tabs around it are dropped, and its case is kept.
- A bad label is refused with its line's number and what a label may be, even if the line has no marks.
  A line with a good label and no marks is skipped, and its label doesn't add or widen the column.
- A line is reported as skipped if its first character after any spaces and tabs is `#`, a good label follows
  directly, and it would be a good labelled line with marks without that `#`. It's still a comment. These
  messages come first on standard error, in the lines' order, but not if the input is refused.
- If any shard has a label, each row of the map has a column before its marks, as wide as the longest
  label and two spaces. It's blank for a shard with no label, and in "gap" and "filled" rows.
- A shard fits a place if it differs from no marker and no mark that's known there. Lying over another
  shard doesn't rule a place out, so a shard may be entered twice, and pots with the same band mixed.
- `decode` only uses short shards for the words if the long ones aren't enough. A shard is long if it has
  the minimum length, counting its dots, even if none of its runs counts toward the promise.
- If the long shards give the words with fewer than 8 spare checks, the short ones are placed too, by the
  markers and the other shards. If all that are placed agree with each other and the parity, the count is
  that of all of them. If not, or with 8 or more from the long shards, it's the long shards' count, even
  if a loss allowance of 1 leaves the words unconfirmed.
- `decode` lists a shard that fits nowhere as unplaced, and otherwise ignores it. If it then says that too few
  marks could be placed, or that the words are unconfirmed, one more line says that a shard fits nowhere.
- A line that's longer than the band has gone round more than once. If its turns agree wherever they
  overlap, it counts, and is shown, as one shard of the band's length, from the line's first mark. If
  they differ anywhere, `decode` lists it in full as "none fits" and ignores it, and for `identify` it
  rules out that length.
- Where a line's turns overlap, a mark that was read on any turn replaces a dot. A dot that's left at the
  end of the one turn stays.
- A dot takes up its position in an overlap, and a shard that's entered twice overlaps its copy. Shards that
  only touch don't overlap, and a rim that's read past its start doesn't overlap itself.
- The map shows a shard with its dots, placed or not, and gives them no "gap" or "filled" row.
- Shards that begin at the same place, and unplaced ones, are ordered by their marks: a dot, o, then x.
  Those that show the same marks go by label, so that rule 1 holds: no label first, then in ASCII order.
- If placed shards contradict each other or the parity, no words are printed. So a misread or stray
  shard may stop the reading. Nothing is corrected.
- The words come with a warning if fewer than 8 parity checks were spare, or the loss allowance is 1.
  Just then, `rim: these words are unconfirmed` follows the report, on standard error. The exit code is 0.
- A band is at least as long as its minimum shard and its loss allowance together, and has at most
  10,000 marks. The inscription has no limit of its own.
- An inscription can't be empty, or have control characters or marks that change the text's direction.
- Lengths may have two decimal places. Marks may be typed in either case.
- A line of shards may end with LF, CR LF or CR.
- Just when a band has over 1,000 marks, its card says, after the loss allowance, that `identify` can't find
  it. The message for no match always names that limit, whatever `--marks` is.
- A marker counts toward a match's half only where a placed shard shows it. Half of 125 marks is 63.
- Patterns that match with the same words still have a row each, and count as rivals for being sure.
