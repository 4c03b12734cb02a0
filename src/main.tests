// These tests run the real main on a simulated machine.
import server/scenarios { CommandResult, run_command }

fn with_tool(scene: fn()) { scenarios.run(main, autostart: false, scene) }

fn failure(exit_code: Int, message: Str) -> CommandResult {
  CommandResult { exit_code, stderr: "rim: {message}\n" }
}

const ann_card = """
  # Pattern 280-40-30. Keep this code, since reading the shards needs it.
  # Stamp 280 marks from left to right, one every 3.21 mm.
  # Minimum shard: 40 marks (128.57 mm).
  # Loss allowance: 30 marks (96.43 mm).
  oooox oxxxx xxxxo oxxxo xoxxo xxoxo oxooo oxxxo  # from 0.00 mm
  oooox oxoxo oxxxo xxxxo xxxxx xoooo ooooo oxxox  # from 128.57 mm
  oooox oxoxx xoxxo oxxxx xoxxx oooox xxoxx oxxoo  # from 257.14 mm
  oooox xoxxx ooxoo xxoxo xoxxx xxoxx xxxxo xxoxx  # from 385.71 mm
  oooox xxoxo xoxxo xxxxx xxoxx xoxxx xoooo oooxo  # from 514.29 mm
  oooox xxoxo ooxox oxxox xooxx xxoox xxooo xooox  # from 642.86 mm
  oooox oxoxx xxxxx oxxxo xoxxx oxxoo oxxox oxooo  # from 771.43 mm

  """

const encode_ann = `encode "Made by Ann, 2027" --stamp 3 --min-shard 40 --loss 30`

test "encode prints the card" with scenarios {
  with_tool(() => {
    expect run_command("{encode_ann} --circumference 900") == CommandResult { stdout: ann_card }
  })
}

test "encode refuses a band that wouldn't fit" with scenarios {
  advice = "try fewer words, a longer --min-shard or a smaller --loss"
  with_tool(() => {
    expect run_command("{encode_ann} --circumference 839.99")
      == failure(1, "the band needs 280 marks, and the pot has room for 279: {advice}")
    expect run_command("encode salt --circumference 900 --stamp 3 --min-shard 5")
      == failure(1, "no band of up to 10000 marks can do that: {advice}")
  })
}

test "encode refuses bad arguments" with scenarios {
  with_tool(() => {
    expect run_command("encode salt --circumference 900 --stamp 0")
      == failure(2, "--stamp: must be more than 0 (see --help)")
    expect run_command("encode salt --circumference 900 --stamp 3 --loss -1")
      == failure(2, "--loss must be 0 to 10000 (see --help)")
    expect run_command(`encode "" --circumference 900 --stamp 3`)
      == failure(2, "WORDS: must be one line of printable text (see --help)")
  })
}
