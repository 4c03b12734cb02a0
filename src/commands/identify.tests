// `rim identify`: sure matches, then unsure ones, no match, and what it refuses.
import server/scenarios { CommandResult, run_command, start_command, write_file }
import ../main { failure, with_tool }
import ./samples { long_card }

const bowl = """
  ooxoo xxxxo xooox oxxxo xoxoo xoxxx oxxxo oxoxo oxooo oxxoo xxxox xo
  oxoxo oxxxx ooxxx oxoxx xxoxx ooooo oxxxx xooox xooxo xoxxo oxxoo xoxxx xxoxx
  xxxxo oooxx ooxxx xxoxo xxoxx ooo
  xoxxo xxoxx oooox xxo

  """

const bowl_row = "176-44-18     20 checks   KIT & VAL 2027\n"

const bowl_map = """
  filled    39-40        xx
  shard     41-68        xxxxo oooxx ooxxx xxoxo xxoxx ooo
  filled    69-70        xo
  shard     71-88        xoxxo xxoxx oooox xxo
  filled    89-90        oo
  shard     91-147       ooxoo xxxxo xooox oxxxo xoxoo xoxxx oxxxo oxoxo oxooo oxxoo xxxox xo
  filled    148-149      xx
  shard     150-38       oxoxo oxxxx ooxxx oxoxx xxoxx ooooo oxxxx xooox xooxo xoxxo oxxoo xoxxx xxoxx

  """

const no_match = "no pattern matches: add more shards, or leave out a doubtful one"
  + " (bands of over 1,000 marks aren't searched)"

test "identify reads an unbroken rim, with a dot and an overlap" with scenarios {
  input = """
    # an unbroken rim, read past its start
    xxx.o xooxo xoooo xooxo oxxxx oxxxo ooooo oxoxo ooxoo oxxox ooxxo xooxx xxxxx oxxxo .xooo ooxoo xxxxx oxoxx xxxxo xoxxx xxoxx oooxx xxoxx ooxoo xxoox xxoox o

    """
  stdout = """
    124-32-12     34 checks   ANN & TOM

    shard     51-50        xxxoo xooxo xoooo xooxo oxxxx oxxxo ooooo oxoxo ooxoo oxxox ooxxo xooxx xxxxx oxxxo .xooo ooxoo xxxxx oxoxx xxxxo xoxxx xxoxx oooxx xxoxx ooxoo xxoo

    """
  with_tool(() => {
    expect run_command("identify", input: input) == CommandResult { stdout }
  })
}

test "identify lists a chance match below the sure one" with scenarios {
  chance_row = "198-177-17    10 checks   tygfr.-dzrulie--sioau&aisoea\n"
  with_tool(() => {
    write_file("bowl.txt", each(bowl, bowl.lines().reversed().join("\n")))
    expect run_command("identify bowl.txt")
      == CommandResult { stdout: "{bowl_row}{chance_row}\n{bowl_map}" }
  })
}

test "identify only considers the lengths that it's given" with scenarios {
  with_tool(() => {
    expect run_command("identify --marks 170-176", input: bowl)
      == CommandResult { stdout: "{bowl_row}\n{bowl_map}" }
  })
}

test "identify counts the checks that a short shard adds, and forces no chip" with scenarios {
  input = """
    oooxx xoxox xxxxo ooxox xooxo xxoxx xoxxo xooxo xxxxo oooxx xxoox xxxxx xxooo oxxoo x
    xooxo ooxxo xooxx oxoxx xxooo xxxo
    xoooo
    ooxxo xooxx oxxox

    """
  stdout = """
    124-31-13     29 checks   JB 2027

    shard     2-16         ooxxo xooxx oxxox
    filled    17-17        x
    shard     18-88        oooxx xoxox xxxxo ooxox xooxo xxoxx xoxxo xooxo xxxxo oooxx xxoox xxxxx xxooo oxxoo x
    filled    89-89        x
    shard     90-118       xooxo ooxxo xooxx oxoxx xxooo xxxo
    filled    119-1        oxooo oo
    unplaced  several fit  xoooo

    """
  with_tool(() => {
    expect run_command("identify --marks 124", input: input) == CommandResult { stdout }
  })
}

test "identify reads a crock with dots and short shards" with scenarios {
  input = """
    oxxxx oxoxo xxxxo xoxxx xxoox xoxoo oooxo xoxox oxxoo xxxox oxxxo oxx
    oxoox xooxo oooxx xxxxx xxoxo xoxox ooxox ooxxx oooxx ooooo ooxxx oxoxo xxoox xoxxx oxoox oxxxx oo.ox x
    oxoox xxxox
    oooxx ooooo xx
    xxxxx oooxo ooxxo x.xxo ooxoo ooxxx oxooo xxoox xooxo .xoxo oooxo xxxoo ooooo oxxxx x
    oo.ox xxx
    xoxxx ooxxx xxxxx xoxoo xxx
    xoxoo xoooo xxoxo oooxo xoooo xxx
    xxoxx xxoxx xxxxx oxxo. oooxx oxoxo ooooo xxxxx oox.x xoxxo xxoxx xooxo ooxox xooxx oooox xxxxx ooxxo xxxxo xoooo xxoxo xxxxx ooxoo oooxx xoxox xxoo

    """
  stdout = """
    429-40-43     88 checks   SALT FIRED AT WOOD LANE BY ANN

    filled    10-10        o
    shard     11-68        oxxxx oxoxo xxxxo xoxxx xxoox xoxoo oooxo xoxox oxxoo xxxox oxxxo oxx
    filled    69-69        x
    shard     70-155       oxoox xooxo oooxx xxxxx xxoxo xoxox ooxox ooxxx oooxx ooooo ooxxx oxoxo xxoox xoxxx oxoox oxxxx oo.ox x
    filled    156-165      xoooo xxxxx
    shard     166-188      xoxxx ooxxx xxxxx xoxoo xxx
    filled    189-189      o
    shard     190-201      oooxx ooooo xx
    filled    202-202      o
    shard     203-212      oxoox xxxox
    filled    213-213      o
    shard     214-241      xoxoo xoooo xxoxo oooxo xoooo xxx
    filled    242-242      o
    shard     243-366      xxoxx xxoxx xxxxx oxxo. oooxx oxoxo ooooo xxxxx oox.x xoxxo xxoxx xooxo ooxox xooxx oooox xxxxx ooxxo xxxxo xoooo xxoxo xxxxx ooxoo oooxx xoxox xxoo
    filled    367-367      x
    shard     368-9        xxxxx oooxo ooxxo x.xxo ooxoo ooxxx oxooo xxoox xooxo .xoxo oooxo xxxoo ooooo oxxxx x
    unplaced  several fit  oo.ox xxx

    """
  with_tool(() => {
    expect run_command("identify", input: input) == CommandResult { stdout }
  })
}

test "identify prints only the rows when no match is sure" with scenarios {
  input = """
    oxxox oxoxo xooxx oxxox xoxxx oxxxo oooxo o
    ooxxo xxxxo xooxx oxooo oxxxo xxoxx xxooo ooxox oxxo

    """
  stdout = """
    86-43-8       8 checks    ANN & PIP
    132-87-30     8 checks    &TXG.F.NU-PV

    """
  unsure = failure(1, "no pattern is sure, so these words are only possible")
  with_tool(() => {
    expect run_command("identify", input: input) == CommandResult { ..unsure, stdout }
  })
}

test "identify finds no match with a stray shard, or with no shards" with scenarios {
  with_tool(() => {
    expect run_command("identify", input: each("{bowl}xooxo oxxoo xxxoo xooxo xooo\n", ""))
      == failure(1, no_match)
  })
}

test "identify names its limit when it's given the whole of a longer band" with scenarios {
  rim = long_card.lines().map(line => line.cut('#').0.trim()).join(" ").trim()
  with_tool(() => {
    expect run_command("identify", input: "{rim}\n") == failure(1, no_match)
  })
}

test "identify refuses bad lengths" with scenarios {
  lengths = each("180-170", "0", "1001", "-5", "many")
  with_tool(() => {
    expect run_command("identify --marks {lengths}") == failure(
      2,
      "--marks must be a length or a range of lengths from 1 to 1000, such as 176 or 170-180"
        + " (see --help)",
    )
  })
}

test "identify refuses bad input as decode does" with scenarios {
  file = each("", "lost.txt")
  with_tool(() => {
    refusal = run_command("identify {file}", input: "xo\nx?o")
    expect refusal.exit_code == 2
    expect refusal == run_command("decode 124-32-12 {file}", input: "xo\nx?o")
  })
}

test "identify reports lost output, whether or not a match is sure" with scenarios {
  with_tool(() => {
    write_file("bowl.txt", bowl)
    process = start_command("identify bowl.txt --marks {each(176, 198)}")
    process.close_output()
    expect process.wait_for_exit(1m) == 3
  })
}
