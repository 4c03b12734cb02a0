// Whether decode confirms its words, what short shards add to that, and its advice when a shard
// fits nowhere.
import random
import server/scenarios { CommandResult, run_command }
import ../inscription { Inscription }
import ../main { disagree, fits_nowhere, report_of, too_few_placed, unconfirmed, warned, with_tool }
import ../marks
import ../pots { fire, flip }
import ./samples { mug_rim }

const unchecked_rim = "oooxo oxxox ooxxx xxxox xxxxx xoooo xooxx oxoxx xxxox xoxox xxoxo ooxox "
  + "xxxxo xxxox xxoxx ooxxo o"

// The whole rim of a 108-36-10, in two pieces. The second is one mark short of the minimum.
const jar_wall =
  "ooooo xooxx oxoxo ooxxx oxxxo oxoxo xxxox xoooo oxoxx xxxxx xxoxx ooxxo xxoox " + "ooooo oox"

const jar_lip = "oooox oooxo xxxox oxoxo xxoox xxxxx ooxxo"

test "decode warns when no parity was left to check the words" with scenarios {
  with_tool(() => {
    input = "oooxxoxoxxxxxxxxoxooxoxoxoooxoxxoxxooxxxooxoxooxxo"
    expect run_command("decode 50-25-0", input: input).stdout
      .starts_with("Hi!\n\nWith 0 spare parity checks, a misread mark or a wrong pattern could")
  })
}

test "unconfirmed words are flagged on standard error, and still exit with 0" with scenarios {
  stdout = """
    ANN & TOM

    With 0 spare parity checks, a misread mark or a wrong pattern could have changed these words unnoticed.
    shard     1-81         {unchecked_rim}

    """
  with_tool(() => {
    expect run_command("decode 81-32-0", input: unchecked_rim)
      == CommandResult { stdout, stderr: unconfirmed }
  })
}

// As the shard shrinks, the words are first confirmed, then unconfirmed, and then lost.
test "standard error says that words are unconfirmed just when the report warns" with scenarios {
  with_tool(() => {
    var messages = Set<Text>()
    for size in 50..=86 {
      result = run_command("decode 86-43-8", input: mug_rim.replace(" ", "")[..size])
      expect result.stderr.contains(unconfirmed) == result.stdout.contains("unnoticed")
      messages.add(result.stderr)
    }

    expect messages.size == 3
  })
}

test "a misread mark that slips past a loss allowance of 1 comes with a warning" with scenarios {
  words: Inscription = "Salt glazed by Ann in 2027. ".repeat(11) + "End"
  var seen = fire(words, "3600-45-1").rim()
  flip(edit seen, 213)
  with_tool(() => {
    input = marks.show_known(seen[204..] + seen[..203])
    result = run_command("decode 3600-45-1", input: input)
    expect (result.exit_code, result.stderr) == (0, unconfirmed)
    lines = result.stdout.lines()
    expect lines[0].starts_with("Salt glazed by A~j in 2027.")
    expect lines[2].starts_with("With 8 spare parity checks, a misread mark")
  })
}

test "a short shard confirms the words that a long one gave with no check to spare" with scenarios {
  stdout = """
    ANN & TOM

    Confirmed by 25 spare parity checks.
    shard     73-107       B  {jar_lip}
    shard     108-72       A  {jar_wall}

    """
  with_tool(() => {
    expect run_command("decode 108-36-10", input: "A: {jar_wall}\nB: {jar_lip}\n")
      == CommandResult { stdout }
  })
}

test "a short shard that contradicts the parity leaves the words unconfirmed" with scenarios {
  misread = "{jar_wall[..31]}o{jar_wall[32..]}"
  stdout = report_of("ANN &'KAT", warned(0), [
    "filled    73-107          oooox xxxxx oxxoo oxxoo xooxo oxooo xxxxo",
    "shard     108-72       A  {misread}",
    "unplaced  none fits    B  {jar_lip}",
  ])
  with_tool(() => {
    expect run_command("decode 108-36-10", input: "A: {misread}\nB: {jar_lip}\n")
      == CommandResult { stdout, stderr: unconfirmed + fits_nowhere }
  })
}

test "a stray short shard takes away neither the words nor their checks" with scenarios {
  long = "xxooo xoxxx oooox ooxxo ooxxo xxoox xoxox xxooo xoxxo xoxxx xxooo ooxxo oxxox xxoxx "
    + "oxoxo xox"
  stray = "oxoxo xooxo oxxox xooox"
  stdout = report_of("ANN & TOM", warned(4), [
    "filled    26-33        ooxxo xxo",
    "shard     34-25        {long}",
    "unplaced  none fits    {stray}",
  ])
  with_tool(() => {
    expect run_command("decode 86-43-8", input: "{long}\n{stray}\n")
      == CommandResult { stdout, stderr: unconfirmed + fits_nowhere }
  })
}

test "a whole rim whose first mark is misread isn't only reported as a loss" with scenarios {
  rim = "xooxo oxxxx xoxox xxxxx oxoxx xxxox xooox xxxox xooxo oxxoo xxxoo xooxo xoooo xooxo "
    + "oxxxx oxxxo ooooo oxoxo ooxoo oxxox ooxxo xooxx xxxxx oxxxo oxoo"
  stdout = """
    gap       1-124        ooox. .x..x ..x.. x.... ..... ....x xooox ..x.. x..x. .x... ..... ..... xoooo x..x. .x..x ..x.. ..... ..... .oxoo ox..x ..x.. x..x. ..... ..... ..oo
    unplaced  none fits    {rim}

    """
  with_tool(() => {
    expect run_command("decode 124-32-12", input: rim)
      == CommandResult { exit_code: 1, stdout, stderr: too_few_placed + fits_nowhere }
  })
}

// The rim is cut back until its words are first confirmed, then unconfirmed, and then lost.
test "a lost or unconfirmed reading says so too if a shard fits nowhere, and no other does"
    with scenarios {
  set_time_limit(120s)
  rim = mug_rim.replace(" ", "")
  var rng = random.new(0), seen = Set<(Text, Bool)>()
  with_tool(() => {
    for _ in 0..300 {
      var lines: List<Text> = [rim[..rng.between(60, 86)]]
      if rng.chance(0.4) {
        at = rng.below(lines[0].size)
        lines[0] = "{rim[..at]}{if rim[at] == 'x' { "o" } else { "x" }}{lines[0][at + 1..]}"
      }

      if rng.chance(0.5) { lines.push("x".repeat(rng.between(1, 100 >> rng.below(4)))) }
      result = run_command("decode 86-43-8", input: lines.join("\n"))
      any_fits_nowhere = result.stdout.contains("\nunplaced  none fits ")
      message = result.stderr.trim_suffix(fits_nowhere)
      needs_advice = any_fits_nowhere and (message == too_few_placed or message == unconfirmed)
      expect result.stderr.ends_with(fits_nowhere) == needs_advice
      seen.add((message, any_fits_nowhere))
    }
  })

  // Each of the four outcomes was met, both with such a shard and without.
  messages: List<Text> = ["", unconfirmed, too_few_placed, disagree]
  expect seen == Set.of(messages.flat_map(message => [(message, false), (message, true)]))
}
