# Notes

## Open questions
- **Who states the minimum length and the loss allowance?** The potter does, in marks, when the band
  is made. With the band's length they form its *pattern*, such as `280-40-30`, and the reader has to
  be given that. It isn't stamped in the band, so it should be scratched into the foot or written down.
  If it's lost, the shards can't be read. Decoding could try every likely pattern, but more of the
  parity would then be needed to rule out the wrong ones.
- **Can a shard be read upside down?** It's assumed not, since a rim shard shows which way is up. Marks
  are read from left to right, from outside the pot, with the rim at the top. A shard that's typed
  backwards usually fits nowhere and counts as lost, but sometimes it fits and stops the reading.
- **Should one misread mark or stray shard stop the reading?** It does if that shard is placed, even if
  the others would be enough, and the map doesn't say which is at fault. Decoding could try leaving out
  each shard in turn, at a greater risk of wrong words.
- **Should words that come with a warning exit with 0?** They do. With `--loss 0` there's no parity, so
  most misread marks give wrong words, and a script that only takes the first line won't see the warning.
- **Should a mark that glaze hides split its shard?** It does, and the halves count as lost if they're
  too short. The reader could instead be allowed to type a dot for it.
- **Is the promise in marks or in millimetres?** In whole marks. A break may ruin a mark at each end, so a
  shard as long as the card's millimetres can be a mark short. The card could add a margin for that.
- **How short is "short"?** A band has at most 10,000 marks, which is 10 metres of rim at a millimetre
  each. The inscription has no limit of its own.

## Rules that always hold
1. The order in which I enter the shards never changes the result.
2. I get my inscription back whenever the shards of at least the minimum length cover all of the band
   but the loss allowance, wherever the breaks fall.
3. A shard that fits several places is never forced into one.
4. Shards that I read correctly never give the wrong words. If too much is lost, I'm told so.
5. The band fits round my pot, or else I'm told that it can't.
6. A pot that's been fired stays readable: the same words and pattern always give the same marks.
7. Reading correctly past the start of a whole rim, with no dots, gives the same result as stopping
   after exactly one turn.

## Other rules that a user would notice
- A shard fits a place if it differs from no marker and no mark that's known there. Lying over another
  shard doesn't rule a place out, so a shard may be entered twice, and pots with the same band mixed.
- Short shards are only used for the words if the long ones aren't enough.
- A shard that fits nowhere is listed as unplaced and otherwise ignored.
- A line that's longer than the band has gone round more than once. If its turns agree wherever they
  overlap, it counts, and is shown, as one shard of the band's length, from the line's first mark. If
  they differ anywhere, it's listed in full as "none fits" and ignored.
- If placed shards contradict each other or the parity, no words are printed. Nothing is corrected.
- The words come with a warning if fewer than 8 parity checks were spare, or the loss allowance is 1.
- A band is at least as long as its minimum shard and its loss allowance together.
- An inscription can't be empty, or have control characters or marks that change the text's direction.
- Lengths may have two decimal places. Marks may be typed in either case.
- A line of shards may end with LF, CR LF or CR.
