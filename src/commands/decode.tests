// `rim decode`: words that are recovered, lost or in dispute, and what it refuses.
import server/scenarios { CommandResult, run_command, write_file }
import ../main { disagree, failure, too_few_placed, with_tool }
import ./samples { jug_back, jug_front, tray, tray_report }

const partial_report = """
  gap       13-58        x..x. ..... ..... ..xxo oox.. x..x. .x..x ..... ..... .
  shard     59-96        xoxoo ooxoo xooxx xxoxx xoooo oooxo xooox ooo
  gap       97-100       x..x
  shard     101-12       ooxxo xooxx xxxxx oxxxo oxooo ooxoo xxxxx o
  unplaced  several fit  xox

  """

test "decode prints the same words and map, whichever shard comes first" with scenarios {
  with_tool(() => {
    for first in 0..tray.size {
      input = (tray[first..] + tray[..first]).join("\n")
      expect run_command("decode 124-32-12", input: input) == CommandResult { stdout: tray_report }
    }

    write_file("shards.txt", tray.reversed().join("\r\n"))
    expect run_command("decode 124-32-12 shards.txt") == CommandResult { stdout: tray_report }
  })
}

test "decode shows what's missing when too much is lost" with scenarios {
  with_tool(() => {
    expect run_command("decode 124-32-12", input: tray[..3].join("\n"))
      == CommandResult { exit_code: 1, stdout: partial_report, stderr: too_few_placed }
    expect run_command("decode 26-13-0", input: "") == CommandResult {
      exit_code: 1,
      stdout: "gap       1-26         oox.x .x... ..xoo x.x.x ..... o\n",
      stderr: too_few_placed,
    }
  })
}

test "decode prints no words when the pattern is wrong" with scenarios {
  with_tool(() => {
    result = run_command("decode 124-32-11", input: tray.join("\n"))
    expect result.exit_code == 1 and result.stdout.starts_with("gap ")
    expect result.stderr == disagree
  })
}

test "a misread mark that breaks the parity gives the map without the words" with scenarios {
  misread = "{jug_front[..18]}o{jug_front[19..]}"
  stdout = """
    gap       9-10         .x
    shard     11-60        {misread}
    gap       61-62        oo
    shard     63-8         {jug_back}

    """
  with_tool(() => {
    expect run_command("decode 120-30-10", input: "{misread}\n{jug_back}\n")
      == CommandResult { exit_code: 1, stdout, stderr: disagree }
  })
}

test "decode refuses bad input" with scenarios {
  with_tool(() => {
    expect run_command("decode 124-32-12", input: each("xo\nx?o", "ox.o\nox?o\n")) == failure(
      2,
      "line 2: a shard can only have the marks o and x, and a dot (.) for a hidden one",
    )
    expect run_command("decode 124-32-12 lost.txt")
      == failure(2, `"lost.txt": no such file or folder`)
    expect run_command("decode 124-3-12") == failure(2, "no band has the pattern 124-3-12")
    expect run_command("decode 124")
      == failure(2, "PATTERN must be the code from the band's card, such as 280-40-30 (see --help)")
  })
}

test "a code that no band has is refused, though the shards are good" with scenarios {
  with_tool(() => {
    expect run_command("decode 124-3-12", input: "xoxo\n")
      == failure(2, "no band has the pattern 124-3-12")
  })
}
