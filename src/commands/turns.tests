// Lines that go round the rim more than once.
import server/scenarios { CommandResult, run_command }
import ../main { confirmed, fits_nowhere, report_of, too_few_placed, with_tool }
import ./samples { mug_rim }

test "an unbroken rim that's read on past its start is one shard" with scenarios {
  stdout = report_of("ANN & TOM", confirmed(12), ["shard     11-10        {mug_rim}"])
  with_tool(() => {
    expect run_command("decode 86-43-8", input: "{mug_rim}oxx\n") == CommandResult { stdout }
  })
}

test "a line whose turns differ is listed in full, and ignored" with scenarios {
  map = """
    gap       1-86         oooox ...x. ..x.. .x... x...x ..... ..... ..... ..xoo oox.. .x... x...x ...x. ..x.. ..... ..... ..... o
    unplaced  none fits    {mug_rim}oox

    """
  with_tool(() => {
    expect run_command("decode 86-43-8", input: "{mug_rim}oox\n")
      == CommandResult { exit_code: 1, stdout: map, stderr: too_few_placed + fits_nowhere }
  })
}

test "a rim's second turn supplies a mark that was hidden on its first" with scenarios {
  rest = "xxoxo xoxox ooxxo xxoxx oooxo .xxoo ooxoo xxooo xxoxx ooxxo xoxxx oooxo xxoxo xxxxx ooooo"
  stdout = report_of("ANN & TOM", confirmed(11), ["shard     11-10        oxxxo {rest} xxoox x"])
  with_tool(() => {
    expect run_command("decode 86-43-8", input: "o.xxo {rest} xxoox xoxx. o\n")
      == CommandResult { stdout }
  })
}
