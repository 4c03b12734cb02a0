// These tests run the real main on a simulated machine. This file has the helpers for that, and the
// tests that span the commands. Those of one command or feature are together in commands/.
import random
import shlex
import server/scenarios { CommandResult, run_command }
import ./commands/samples { mug_rim, vase_back, vase_front, vase_report }
import ./marks
import ./pots { fire, flip }
import ./recovery

pub fn with_tool(scene: fn()) { scenarios.run(main, autostart: false, scene) }

pub fn failure(exit_code: Int, message: Str) -> CommandResult {
  CommandResult { exit_code, stderr: "rim: {message}\n" }
}

// The lines that may follow a report, on standard error.
pub const unconfirmed = "rim: these words are unconfirmed\n"

pub const too_few_placed = "rim: too few marks could be placed to recover the words\n"

pub const disagree =
  "rim: the shards disagree: check the pattern, and look for a misread or stray shard\n"

pub const fits_nowhere =
  "rim: a shard fits nowhere: check the pattern, and look for a misread or stray shard\n"

// What decode prints when it has words. `confidence` is from one of the next two functions.
pub fn report_of(words: Str, confidence: Str, rows: [Text]) -> Text {
  map = rows.join("\n")
  "{words}\n\n{confidence}\n{map}\n"
}

pub fn confirmed(spare_checks: Int) -> Text { "Confirmed by {spare_checks} spare parity checks." }

pub fn warned(spare_checks: Int) -> Text {
  "With {spare_checks} spare parity checks, "
    + "a misread mark or a wrong pattern could have changed these words unnoticed."
}

test "an unbroken rim that's read on past its start is one shard" with scenarios {
  stdout = report_of("ANN & TOM", confirmed(12), ["shard     11-10        {mug_rim}"])
  with_tool(() => {
    expect run_command("decode 86-43-8", input: "{mug_rim}oxx\n") == CommandResult { stdout }
  })
}

test "a line whose turns differ is listed in full, and ignored" with scenarios {
  map = """
    gap       1-86         oooox ...x. ..x.. .x... x...x ..... ..... ..... ..xoo oox.. .x... x...x ...x. ..x.. ..... ..... ..... o
    unplaced  none fits    {mug_rim}oox

    """
  with_tool(() => {
    expect run_command("decode 86-43-8", input: "{mug_rim}oox\n")
      == CommandResult { exit_code: 1, stdout: map, stderr: too_few_placed + fits_nowhere }
  })
}

test "a dot keeps the halves of a shard joined" with scenarios {
  glazed = "xoxox ooxxo xxoxx oo.xo xxxoo ooxoo xxooo xxoxx oox"
  clean = "xoxox xxooo xoxxo xoxxx xxooo ooxxo oxxox xxoxx oxo"
  stdout = report_of("ANN & TOM", confirmed(11), [
    "shard     21-63        {glazed}",
    "shard     64-20        {clean}",
  ])
  with_tool(() => {
    expect run_command("decode 86-43-8", input: "{glazed}\n{clean}\n") == CommandResult { stdout }
    expect run_command("decode 86-43-8", input: "{glazed}\n{clean}\n".replace(".", "\n")).exit_code
      == 1
  })
}

test "the map has a shard's inner dots, and orders a dot before o" with scenarios {
  input = """
    ..xox .xxxo ooxox xoxox xxxxo oooox xooxx oxxxo xxoxo .
    ...
    xoxox ooxxo xxoxx oo.xo xxxoo ooxoo xxooo xxoxx oox
    xoo
    x.o
    xoxox o.xxo xxoxx oooxo xxxoo ooxoo xxooo xxoxx oox

    """
  stdout = report_of("ANN & TOM", confirmed(11), [
    "overlaps  21-63        xoxox o.xxo xxoxx oooxo xxxoo ooxoo xxooo xxoxx oox",
    "overlaps  21-63        xoxox ooxxo xxoxx oo.xo xxxoo ooxoo xxooo xxoxx oox",
    "shard     64-20        xox.x xxooo xoxxo xoxxx xxooo ooxxo oxxox xxoxx oxo",
    "unplaced  several fit  x.o",
    "unplaced  several fit  xoo",
  ])
  with_tool(() => {
    expect run_command("decode 86-43-8", input: input) == CommandResult { stdout }
  })
}

test "a rim's second turn supplies a mark that was hidden on its first" with scenarios {
  rest = "xxoxo xoxox ooxxo xxoxx oooxo .xxoo ooxoo xxooo xxoxx ooxxo xoxxx oooxo xxoxo xxxxx ooooo"
  stdout = report_of("ANN & TOM", confirmed(11), ["shard     11-10        oxxxo {rest} xxoox x"])
  with_tool(() => {
    expect run_command("decode 86-43-8", input: "o.xxo {rest} xxoox xoxx. o\n")
      == CommandResult { stdout }
  })
}

test "a long shard that's mostly dots isn't forced into the gap that it would fill" with scenarios {
  glazed = "xo... ..... ..... ..... ..... ..... ..... ..... .ox"
  other = "xox.x xxooo xoxxo xoxxx xxooo ooxxo oxxox xxoxx oxo"
  map = """
    gap       21-63        x...x ..... ..... ..... ..xoo oox.. .x... x...x ...
    shard     64-20        {other}
    unplaced  several fit  {glazed}

    """
  with_tool(() => {
    expect run_command("decode 86-43-8", input: "{glazed}\n{other}\n")
      == CommandResult { exit_code: 1, stdout: map, stderr: too_few_placed }
  })
}

type ShortWords = Inscription where it.size <= 40

// This goes by nothing but what the card says, as a potter and a reader would.
test "any words come back from the card's band, once it's broken as the card allows" (
  words: ShortWords,
  seed: u64,
) with scenarios {
  set_time_limit(120s)
  var rng = random.new(seed)
  asked = if rng.chance(0.5) { "--min-shard {rng.between(40, 90)}" } else { "" }
  options = "--circumference 1800 --stamp 2 --loss {rng.below(30)} {asked}"
  with_tool(() => {
    card = run_command("encode {options} -- {shlex.join([words])}")
    expect (card.exit_code, card.stderr) == (0, "")
    code = card.stdout.cut('.').0.trim_prefix("# Pattern ")
    [size, min_shard, loss] =
      code.split('-').filter_map(part => part.to_int()) else panic("it's a pattern")
    stamped = card.stdout.lines().map(line => line.cut('#').0.replace(" ", "")).join("")
    expect stamped.size == size and size <= 900

    // The last shard takes what's left over, and the last gap the rest of the allowance.
    var pieces = List<Text>(), start = rng.below(size), to_keep = size - loss, to_lose = loss
    while to_keep > 0 {
      length = if to_keep < 2 * min_shard { to_keep } else { min_shard }
      gap = rng.below(min(to_lose, 3) + 1)
      pieces.push(stamped.repeat(2)[start..start + length])
      (start, to_keep, to_lose) = (start + length + gap, to_keep - length, to_lose - gap)
    }

    result = run_command("decode {code}", input: pieces.join("\n"))
    expect result.exit_code == 0 and result.stdout.starts_with("{words}\n\n")
    rng.shuffle(edit pieces)
    expect run_command("decode {code}", input: pieces.join("\n")) == result
  })
}

test "decode warns when no parity was left to check the words" with scenarios {
  with_tool(() => {
    input = "oooxxoxoxxxxxxxxoxooxoxoxoooxoxxoxxooxxxooxoxooxxo"
    expect run_command("decode 50-25-0", input: input).stdout
      .starts_with("Hi!\n\nWith 0 spare parity checks, a misread mark or a wrong pattern could")
  })
}

const unchecked_rim = "oooxo oxxox ooxxx xxxox xxxxx xoooo xooxx oxoxx xxxox xoxox xxoxo ooxox "
  + "xxxxo xxxox xxoxx ooxxo o"

test "unconfirmed words are flagged on standard error, and still exit with 0" with scenarios {
  stdout = """
    ANN & TOM

    With 0 spare parity checks, a misread mark or a wrong pattern could have changed these words unnoticed.
    shard     1-81         {unchecked_rim}

    """
  with_tool(() => {
    expect run_command("decode 81-32-0", input: unchecked_rim)
      == CommandResult { stdout, stderr: unconfirmed }
  })
}

// As the shard shrinks, the words are first confirmed, then unconfirmed, and then lost.
test "standard error says that words are unconfirmed just when the report warns" with scenarios {
  with_tool(() => {
    var messages = Set<Text>()
    for size in 50..=86 {
      result = run_command("decode 86-43-8", input: mug_rim.replace(" ", "")[..size])
      expect result.stderr.contains(unconfirmed) == result.stdout.contains("unnoticed")
      messages.add(result.stderr)
    }

    expect messages.size == 3
  })
}

test "a misread mark that slips past a loss allowance of 1 comes with a warning" with scenarios {
  words: Inscription = "Salt glazed by Ann in 2027. ".repeat(11) + "End"
  var seen = fire(words, "3600-45-1").rim()
  flip(edit seen, 213)
  with_tool(() => {
    input = marks.show_known(seen[204..] + seen[..203])
    result = run_command("decode 3600-45-1", input: input)
    expect (result.exit_code, result.stderr) == (0, unconfirmed)
    lines = result.stdout.lines()
    expect lines[0].starts_with("Salt glazed by A~j in 2027.")
    expect lines[2].starts_with("With 8 spare parity checks, a misread mark")
  })
}

test "no shards cause a panic, under any small pattern" (given: List<marks.Shard>, loss: u8) {
  for size in 1..=60 {
    some(layout) =
      Layout.of(Pattern { marks: size, min_shard: size.ceil_div(2), loss: loss % 12 }) else continue
    _ = report.text(layout, recovery.recover_unlabelled(layout, given))
  }
}

// The whole rim of a 108-36-10, in two pieces. The second is one mark short of the minimum.
const jar_wall =
  "ooooo xooxx oxoxo ooxxx oxxxo oxoxo xxxox xoooo oxoxx xxxxx xxoxx ooxxo xxoox " + "ooooo oox"

const jar_lip = "oooox oooxo xxxox oxoxo xxoox xxxxx ooxxo"

test "a short shard confirms the words that a long one gave with no check to spare" with scenarios {
  stdout = """
    ANN & TOM

    Confirmed by 25 spare parity checks.
    shard     73-107       B  {jar_lip}
    shard     108-72       A  {jar_wall}

    """
  with_tool(() => {
    expect run_command("decode 108-36-10", input: "A: {jar_wall}\nB: {jar_lip}\n")
      == CommandResult { stdout }
  })
}

test "a short shard that contradicts the parity leaves the words unconfirmed" with scenarios {
  misread = "{jar_wall[..31]}o{jar_wall[32..]}"
  stdout = report_of("ANN &'KAT", warned(0), [
    "filled    73-107          oooox xxxxx oxxoo oxxoo xooxo oxooo xxxxo",
    "shard     108-72       A  {misread}",
    "unplaced  none fits    B  {jar_lip}",
  ])
  with_tool(() => {
    expect run_command("decode 108-36-10", input: "A: {misread}\nB: {jar_lip}\n")
      == CommandResult { stdout, stderr: unconfirmed + fits_nowhere }
  })
}

test "a stray short shard takes away neither the words nor their checks" with scenarios {
  long = "xxooo xoxxx oooox ooxxo ooxxo xxoox xoxox xxooo xoxxo xoxxx xxooo ooxxo oxxox xxoxx "
    + "oxoxo xox"
  stray = "oxoxo xooxo oxxox xooox"
  stdout = report_of("ANN & TOM", warned(4), [
    "filled    26-33        ooxxo xxo",
    "shard     34-25        {long}",
    "unplaced  none fits    {stray}",
  ])
  with_tool(() => {
    expect run_command("decode 86-43-8", input: "{long}\n{stray}\n")
      == CommandResult { stdout, stderr: unconfirmed + fits_nowhere }
  })
}

test "a misread chip that's placed inside another shard is marked, and so is that shard"
    with scenarios {
  big = "xxxox oxxxx xxoxo xxxxx oxxoo oxxxx oxxoo xooxx ooxxx ooxoo xoxoo ooxoo xooxx xxoxx "
    + "xoooo o"
  next = "ooxox oooxo ooxxo xooxx oxoox xxxxx xoxxx ooxoo"
  stdout = """
    ANN & TOM

    Confirmed by 32 spare parity checks.
    filled    1-8                oooxo oxx
    overlaps  9-84         big   {big}
    overlaps  45-52        chip  ooxxo oxx
    shard     85-124       next  {next}

    """
  with_tool(() => {
    expect run_command("decode 124-32-12", input: "big: {big}\nnext: {next}\nchip: ooxxo oxx\n")
      == CommandResult { stdout }
  })
}

test "identify marks two shards that share one position, past the band's end" with scenarios {
  with_tool(() => {
    expect run_command("identify --marks 124", input: "1: {vase_back}\n2: {vase_front}\n")
      == CommandResult { stdout: vase_report }
  })
}

test "a whole rim whose first mark is misread isn't only reported as a loss" with scenarios {
  rim = "xooxo oxxxx xoxox xxxxx oxoxx xxxox xooox xxxox xooxo oxxoo xxxoo xooxo xoooo xooxo "
    + "oxxxx oxxxo ooooo oxoxo ooxoo oxxox ooxxo xooxx xxxxx oxxxo oxoo"
  stdout = """
    gap       1-124        ooox. .x..x ..x.. x.... ..... ....x xooox ..x.. x..x. .x... ..... ..... xoooo x..x. .x..x ..x.. ..... ..... .oxoo ox..x ..x.. x..x. ..... ..... ..oo
    unplaced  none fits    {rim}

    """
  with_tool(() => {
    expect run_command("decode 124-32-12", input: rim)
      == CommandResult { exit_code: 1, stdout, stderr: too_few_placed + fits_nowhere }
  })
}

// The rim is cut back until its words are first confirmed, then unconfirmed, and then lost.
test "a lost or unconfirmed reading says so too if a shard fits nowhere, and no other does"
    with scenarios {
  set_time_limit(120s)
  rim = mug_rim.replace(" ", "")
  var rng = random.new(0), seen = Set<(Text, Bool)>()
  with_tool(() => {
    for _ in 0..300 {
      var lines: List<Text> = [rim[..rng.between(60, 86)]]
      if rng.chance(0.4) {
        at = rng.below(lines[0].size)
        lines[0] = "{rim[..at]}{if rim[at] == 'x' { "o" } else { "x" }}{lines[0][at + 1..]}"
      }

      if rng.chance(0.5) { lines.push("x".repeat(rng.between(1, 100 >> rng.below(4)))) }
      result = run_command("decode 86-43-8", input: lines.join("\n"))
      any_fits_nowhere = result.stdout.contains("\nunplaced  none fits ")
      message = result.stderr.trim_suffix(fits_nowhere)
      needs_advice = any_fits_nowhere and (message == too_few_placed or message == unconfirmed)
      expect result.stderr.ends_with(fits_nowhere) == needs_advice
      seen.add((message, any_fits_nowhere))
    }
  })

  // Each of the four outcomes was met, both with such a shard and without.
  messages: List<Text> = ["", unconfirmed, too_few_placed, disagree]
  expect seen == Set.of(messages.flat_map(message => [(message, false), (message, true)]))
}
