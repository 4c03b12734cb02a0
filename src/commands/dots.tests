// Dots, which stand for marks that can't be read.
import server/scenarios { CommandResult, run_command }
import ../main { confirmed, report_of, too_few_placed, with_tool }

test "a dot keeps the halves of a shard joined" with scenarios {
  glazed = "xoxox ooxxo xxoxx oo.xo xxxoo ooxoo xxooo xxoxx oox"
  clean = "xoxox xxooo xoxxo xoxxx xxooo ooxxo oxxox xxoxx oxo"
  stdout = report_of("ANN & TOM", confirmed(11), [
    "shard     21-63        {glazed}",
    "shard     64-20        {clean}",
  ])
  with_tool(() => {
    expect run_command("decode 86-43-8", input: "{glazed}\n{clean}\n") == CommandResult { stdout }
    expect run_command("decode 86-43-8", input: "{glazed}\n{clean}\n".replace(".", "\n")).exit_code
      == 1
  })
}

test "the map has a shard's inner dots, and orders a dot before o" with scenarios {
  input = """
    ..xox .xxxo ooxox xoxox xxxxo oooox xooxx oxxxo xxoxo .
    ...
    xoxox ooxxo xxoxx oo.xo xxxoo ooxoo xxooo xxoxx oox
    xoo
    x.o
    xoxox o.xxo xxoxx oooxo xxxoo ooxoo xxooo xxoxx oox

    """
  stdout = report_of("ANN & TOM", confirmed(11), [
    "overlaps  21-63        xoxox o.xxo xxoxx oooxo xxxoo ooxoo xxooo xxoxx oox",
    "overlaps  21-63        xoxox ooxxo xxoxx oo.xo xxxoo ooxoo xxooo xxoxx oox",
    "shard     64-20        xox.x xxooo xoxxo xoxxx xxooo ooxxo oxxox xxoxx oxo",
    "unplaced  several fit  x.o",
    "unplaced  several fit  xoo",
  ])
  with_tool(() => {
    expect run_command("decode 86-43-8", input: input) == CommandResult { stdout }
  })
}

test "a long shard that's mostly dots isn't forced into the gap that it would fill" with scenarios {
  glazed = "xo... ..... ..... ..... ..... ..... ..... ..... .ox"
  other = "xox.x xxooo xoxxo xoxxx xxooo ooxxo oxxox xxoxx oxo"
  map = """
    gap       21-63        x...x ..... ..... ..... ..xoo oox.. .x... x...x ...
    shard     64-20        {other}
    unplaced  several fit  {glazed}

    """
  with_tool(() => {
    expect run_command("decode 86-43-8", input: "{glazed}\n{other}\n")
      == CommandResult { exit_code: 1, stdout: map, stderr: too_few_placed }
  })
}
