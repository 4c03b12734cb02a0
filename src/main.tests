// These tests run the real main on a simulated machine. This file has the helpers for that, and the
// tests that span the commands. Those of one command or feature are together in commands/.
import random
import shlex
import server/scenarios { CommandResult, run_command }
import ./marks
import ./recovery

pub fn with_tool(scene: fn()) { scenarios.run(main, autostart: false, scene) }

pub fn failure(exit_code: Int, message: Str) -> CommandResult {
  CommandResult { exit_code, stderr: "rim: {message}\n" }
}

// The lines that may follow a report, on standard error.
pub const unconfirmed = "rim: these words are unconfirmed\n"

pub const too_few_placed = "rim: too few marks could be placed to recover the words\n"

pub const disagree =
  "rim: the shards disagree: check the pattern, and look for a misread or stray shard\n"

pub const fits_nowhere =
  "rim: a shard fits nowhere: check the pattern, and look for a misread or stray shard\n"

// What decode prints when it has words. `confidence` is from one of the next two functions.
pub fn report_of(words: Str, confidence: Str, rows: [Text]) -> Text {
  map = rows.join("\n")
  "{words}\n\n{confidence}\n{map}\n"
}

pub fn confirmed(spare_checks: Int) -> Text { "Confirmed by {spare_checks} spare parity checks." }

pub fn warned(spare_checks: Int) -> Text {
  "With {spare_checks} spare parity checks, "
    + "a misread mark or a wrong pattern could have changed these words unnoticed."
}

type ShortWords = Inscription where it.size <= 40

// This goes by nothing but what the card says, as a potter and a reader would.
test "any words come back from the card's band, once it's broken as the card allows" (
  words: ShortWords,
  seed: u64,
) with scenarios {
  set_time_limit(120s)
  var rng = random.new(seed)
  asked = if rng.chance(0.5) { "--min-shard {rng.between(40, 90)}" } else { "" }
  options = "--circumference 1800 --stamp 2 --loss {rng.below(30)} {asked}"
  with_tool(() => {
    card = run_command("encode {options} -- {shlex.join([words])}")
    expect (card.exit_code, card.stderr) == (0, "")
    code = card.stdout.cut('.').0.trim_prefix("# Pattern ")
    [size, min_shard, loss] =
      code.split('-').filter_map(part => part.to_int()) else panic("it's a pattern")
    stamped = card.stdout.lines().map(line => line.cut('#').0.replace(" ", "")).join("")
    expect stamped.size == size and size <= 900

    // The last shard takes what's left over, and the last gap the rest of the allowance.
    var pieces = List<Text>(), start = rng.below(size), to_keep = size - loss, to_lose = loss
    while to_keep > 0 {
      length = if to_keep < 2 * min_shard { to_keep } else { min_shard }
      gap = rng.below(min(to_lose, 3) + 1)
      pieces.push(stamped.repeat(2)[start..start + length])
      (start, to_keep, to_lose) = (start + length + gap, to_keep - length, to_lose - gap)
    }

    result = run_command("decode {code}", input: pieces.join("\n"))
    expect result.exit_code == 0 and result.stdout.starts_with("{words}\n\n")
    rng.shuffle(edit pieces)
    expect run_command("decode {code}", input: pieces.join("\n")) == result
  })
}

test "no shards cause a panic, under any small pattern" (given: List<marks.Shard>, loss: u8) {
  for size in 1..=60 {
    some(layout) =
      Layout.of(Pattern { marks: size, min_shard: size.ceil_div(2), loss: loss % 12 }) else continue
    _ = report.text(layout, recovery.recover_unlabelled(layout, given))
  }
}
