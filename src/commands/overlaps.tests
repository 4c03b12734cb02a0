// Placed shards that share a position.
import server/scenarios { CommandResult, run_command }
import ../main { with_tool }
import ./samples { vase_back, vase_front, vase_report }

test "a misread chip that's placed inside another shard is marked, and so is that shard"
    with scenarios {
  big = "xxxox oxxxx xxoxo xxxxx oxxoo oxxxx oxxoo xooxx ooxxx ooxoo xoxoo ooxoo xooxx xxoxx "
    + "xoooo o"
  next = "ooxox oooxo ooxxo xooxx oxoox xxxxx xoxxx ooxoo"
  stdout = """
    ANN & TOM

    Confirmed by 32 spare parity checks.
    filled    1-8                oooxo oxx
    overlaps  9-84         big   {big}
    overlaps  45-52        chip  ooxxo oxx
    shard     85-124       next  {next}

    """
  with_tool(() => {
    expect run_command("decode 124-32-12", input: "big: {big}\nnext: {next}\nchip: ooxxo oxx\n")
      == CommandResult { stdout }
  })
}

test "identify marks two shards that share one position, past the band's end" with scenarios {
  with_tool(() => {
    expect run_command("identify --marks 124", input: "1: {vase_back}\n2: {vase_front}\n")
      == CommandResult { stdout: vase_report }
  })
}
