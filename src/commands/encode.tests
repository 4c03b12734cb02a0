// `rim encode`: the card that it prints, and then what it refuses.
import server/scenarios { CommandResult, run_command, start_command }
import ../main { failure, with_tool }
import ./samples { long_card }

const ann_card = """
  # Pattern 280-40-30. Keep this code, since reading the shards needs it.
  # Stamp 280 marks from left to right, one every 3.21 mm.
  # Minimum shard: 40 marks (128.57 mm).
  # Loss allowance: 30 marks (96.43 mm).
  oooox oxxxx xxxxo oxxxo xoxxo xxoxo oxooo oxxxo  # from 0.00 mm
  oooox oxoxo oxxxo xxxxo xxxxx xoooo ooooo oxxox  # from 128.57 mm
  oooox oxoxx xoxxo oxxxx xoxxx oooox xxoxx oxxoo  # from 257.14 mm
  oooox xoxxx ooxoo xxoxo xoxxx xxoxx xxxxo xxoxx  # from 385.71 mm
  oooox xxoxo xoxxo xxxxx xxoxx xoxxx xoooo oooxo  # from 514.29 mm
  oooox xxoxo ooxox oxxox xooxx xxoox xxooo xooox  # from 642.86 mm
  oooox oxoxx xxxxx oxxxo xoxxx oxxoo oxxox oxooo  # from 771.43 mm

  """

const encode_ann = `encode "Made by Ann, 2027" --stamp 3 --min-shard 40 --loss 30`

const encode_jug = `encode "WOOD LANE" --stamp 2.5 --min-shard 30 --loss 10`

test "encode prints the card" with scenarios {
  with_tool(() => {
    expect run_command("{encode_ann} --circumference 900") == CommandResult { stdout: ann_card }
  })
}

test "the card reads as shards" with scenarios {
  with_tool(() => {
    expect run_command("decode 280-40-30", input: ann_card).stdout
      .starts_with("Made by Ann, 2027\n\nConfirmed by 90 spare parity checks.\nshard     1-40 ")
  })
}

// At 1.01 mm, these marks would take 969.60 mm.
test "the card's spacing doesn't carry the band past its own start" with scenarios {
  with_tool(() => {
    card = run_command(`encode "Made by Ann, 2027" --circumference 964.8 --stamp 1`)
    expect card.stdout.lines()[1] == "# Stamp 960 marks from left to right, one every 1.00 mm."
  })
}

test "a card of exactly 1,000 marks says nothing about identify" with scenarios {
  options = "--circumference 2345.67 --stamp 2 --min-shard 50 --loss 400"
  stdout = """
    # Pattern 1000-50-400. Keep this code, since reading the shards needs it.
    # Stamp 1000 marks from left to right, one every 2.34 mm.
    # Minimum shard: 50 marks (117.28 mm).
    # Loss allowance: 400 marks (938.27 mm).
    ooooo xoxxo xooxo xxxoo xxxox xoooo xoxox oooxx oxxxx xooxx  # from 0.00 mm
    ooooo xxoxx xooxx xxxoo xxxxo xxoxx oxxox oxoxx xxxoo xooxo  # from 117.28 mm
    ooooo xxxoo xxxxx xxxoo xxxoo xoxxx oooxx xooox xxxox xooox  # from 234.57 mm
    ooooo xoxox xxxoo xxxox xoooo xooxx oooxo xxxoo oooxo xoooo  # from 351.85 mm
    ooooo xooxx xxoxx xxxxx xxoxx xooox xoxxo xoxxo oxoxo oxxxx  # from 469.13 mm
    ooooo xxoxx xoooo xoxoo xxoxo xooxo xxoox xxooo xooox oxxxo  # from 586.42 mm
    ooooo xoxxx xxxxo xxoxo xoxoo xoooo oxxoo xooxo ooxox oxxox  # from 703.70 mm
    ooooo xxoox xoooo xoxoo xxxoo xxooo oooox oxxxo oooxo oxxoo  # from 820.98 mm
    ooooo xoxxo xxxoo xxxoo xxoox xxxxo ooxox xooox oxoxo oxoxx  # from 938.27 mm
    ooooo xoxox xoxox xooox xooxo xxooo xoxox xooox ooooo oxoxo  # from 1055.55 mm
    ooooo xxooo xooox xooox xoooo xxxxo xxoxx xxxoo xxxxx oxoox  # from 1172.84 mm
    ooooo xoxox xoxxo xooxo xooxx xxxxx ooxoo xxoxx oxooo oxooo  # from 1290.12 mm
    ooooo xxoxo xxoxo xoxoo xxoox xoxoo ooxxx oooxo xoxox ooxxx  # from 1407.40 mm
    ooooo xoxoo xooxx xxxxo xxxoo xoxox xoxox xooxo xxoox ooxxo  # from 1524.69 mm
    ooooo xooxo xooxo xxoxo xxxoo xxooo xxoxo oxoox ooooo ooxox  # from 1641.97 mm
    ooooo xoxox xooxx xoxxx xoooo xxxxo xxoxo xooxx ooxoo ooxoo  # from 1759.25 mm
    ooooo xoooo xxxxx xxxxx xxxxx xxoox xxoxx oxxxx oxxoo oooxx  # from 1876.54 mm
    ooooo xxoxo xxxox xoxox xxxox xxoox xxoxo oxxoo xooxx oooxo  # from 1993.82 mm
    ooooo xxooo xooxo xxxoo xoxxx xxooo ooooo oxoxx oooxo oooox  # from 2111.10 mm
    ooooo xxoxo xoxxo xooox xooxo xoxoo xxoox oooxx xoxxo ooooo  # from 2228.39 mm

    """
  with_tool(() => {
    expect run_command(`encode "SALT FIRED AT WOOD LANE BY ANN" ` + options)
      == CommandResult { stdout }
  })
}

test "the card says when its band is too long for identify" with scenarios {
  with_tool(() => {
    expect run_command(`encode "Made by Ann" --circumference 2200 --stamp 2`)
      == CommandResult { stdout: long_card }
  })
}

test "a band may fill its pot exactly, but not one that's a hundredth smaller" with scenarios {
  stdout = """
    # Pattern 120-30-10. Keep this code, since reading the shards needs it.
    # Stamp 120 marks from left to right, one every 2.50 mm.
    # Minimum shard: 30 marks (75.00 mm).
    # Loss allowance: 10 marks (25.00 mm).
    oooxo xxxxx oxxoo xoooo oxxoo xxoxx  # from 0.00 mm
    oooxo xxxox oxxxo xxoox xxxxo xxxxo  # from 75.00 mm
    oooxo xxoxx ooxxx xoxoo xxxxx xxxox  # from 150.00 mm
    oooxx xxxxx ooxoo xxxxx xoxxo xxooo  # from 225.00 mm

    """
  with_tool(() => {
    expect run_command("{encode_jug} --circumference 300") == CommandResult { stdout }
    expect run_command("{encode_jug} --circumference 299.99") == failure(
      1,
      "with --loss 10, the band needs 120 marks, and the pot has room for 119: try --min-shard 36",
    )
  })
}

test "encode refuses a band that wouldn't fit" with scenarios {
  with_tool(() => {
    expect run_command("{encode_ann} --circumference 839.99") == failure(
      1,
      "with --loss 30, the band needs 280 marks, and the pot has room for 279: try --min-shard 43",
    )
    expect run_command("encode salt --circumference 900 --stamp 3 --min-shard 5")
      == failure(1, "with --loss 30, no band of up to 10000 marks can do that: try --min-shard 23")
  })
}

test "a minimum shard that's longer than the rim isn't met with advice to lengthen it"
    with scenarios {
  with_tool(() => {
    expect run_command("encode salt --circumference 900 --stamp 3 --min-shard 400") == failure(
      1,
      "with --loss 30, the band needs 430 marks, and the pot has room for 300: try --min-shard 23",
    )
  })
}

test "a refusal advises a minimum shard just when one would do, and then it does" with scenarios {
  room = each(20, 70, 150, 300)
  request = "encode salt --circumference {room} --stamp 1 --loss {each(0, 30, 200)}"
  asked = each("", "--min-shard 5", "--min-shard 25", "--min-shard {room + 1}")
  with_tool(() => {
    result = run_command("{request} {asked}")
    if result.exit_code == 0 { return }
    advice = result.stderr.cut_text(": try ").1 else panic("a refusal gives advice")
    if run_command(request).exit_code == 0 {
      expect run_command("{request} {advice.trim()}").exit_code == 0
    } else {
      expect advice == "fewer words or a smaller --loss\n"
    }
  })
}

test "encode refuses bad arguments" with scenarios {
  with_tool(() => {
    expect run_command("encode salt --circumference 900 --stamp 0")
      == failure(2, "--stamp: must be more than 0 (see --help)")
    expect run_command("encode salt --circumference 900 --stamp 3 --loss -1")
      == failure(2, "--loss must be 0 to 10000 (see --help)")
    expect run_command(`encode "" --circumference 900 --stamp 3`)
      == failure(2, "WORDS: must be one line of printable text (see --help)")
  })
}

test "output that can't be written is reported" with scenarios {
  with_tool(() => {
    process = start_command("{encode_ann} --circumference 900")
    process.close_output()
    expect process.wait_for_exit(1m) == 3
  })
}
