// Labels on the lines of shards, and their column in the map.
import random
import server/scenarios { CommandResult, run_command, write_file }
import ../main { confirmed, failure, fits_nowhere, report_of, too_few_placed, with_tool }
import ../marks
import ../pots { fire }
import ./samples { jug_back, jug_front, mug_rim, tray, tray_report }

fn bad_label(line: Int) -> CommandResult {
  failure(2, "line {line}: a label has 1 to 16 characters, from A-Z, a-z, 0-9 and . / - _")
}

// Takes a column of `width` out of the map. Returns the output that's left, and each row's cell.
fn cut_column(stdout: Str, width: Size) -> (Text, List<(Text, Text)>) {
  var rest = "", cells = List<(Text, Text)>()
  for line in stdout.lines() {
    kind = line.cut(' ').0
    if kind is not "shard" | "overlaps" | "unplaced" | "gap" | "filled" {
      rest.add("{line}\n")
      continue
    }

    (cell, shown) = (line[23..23 + width], line[23 + width..])
    rest.add("{line[..23]}{shown}\n")
    if kind is "gap" | "filled" {
      expect cell.is_blank()
    } else {
      cells.push((cell, shown.replace(" ", "")))
    }
  }

  (rest, cells)
}

test "the map shows each shard's label, placed or not" with scenarios {
  input = """
    A3: xoxoo ooxoo xooxx xxoxx xoooo oooxo xooox ooo
    B12: ooxxo xooxx xxxxx oxxxo oxooo ooxoo xxxxx o
    chip: xox
    A1: xxxox oxxxx xoxxo ooxxx xoxxo oxoox xooxx xo

    """
  stdout = """
    ANN & TOM

    Confirmed by 26 spare parity checks.
    filled    13-17              xoxxx
    shard     18-54        A1    xxxox oxxxx xoxxo ooxxx xoxxo oxoox xooxx xo
    filled    55-58              oxoo
    shard     59-96        A3    xoxoo ooxoo xooxx xxoxx xoooo oooxo xooox ooo
    filled    97-100             xxox
    shard     101-12       B12   ooxxo xooxx xxxxx oxxxo oxooo ooxoo xxxxx o
    unplaced  several fit  chip  xox

    """
  with_tool(() => {
    expect run_command("decode 124-32-12", input: input) == CommandResult { stdout }
  })
}

test "the map shows labels when too much is lost" with scenarios {
  input = """
    1987.4/12-b_wall:ooxxo xooxx xxxxx oxxxo oxooo ooxoo xxxxx o
    7: xxxxxxxxxxxxxxxxxxxxxxxxxxxxxxxxxxxxxxxx
    Q: oo.x

    """
  stdout = """
    gap       13-100                         x..x. ..... ..... ..xxo oox.. x..x. .x..x ..... ..... ...xo ooox. .x..x ..x.. x.... ..... ....o xooox ..x
    shard     101-12       1987.4/12-b_wall  ooxxo xooxx xxxxx oxxxo oxooo ooxoo xxxxx o
    unplaced  several fit  Q                 oo.x
    unplaced  none fits    7                 xxxxx xxxxx xxxxx xxxxx xxxxx xxxxx xxxxx xxxxx

    """
  with_tool(() => {
    expect run_command("decode 124-32-12", input: input)
      == CommandResult { exit_code: 1, stdout, stderr: too_few_placed + fits_nowhere }
  })
}

test "a rim that's read on past its start keeps its label" with scenarios {
  stdout = report_of("ANN & TOM", confirmed(12), ["shard     11-10        whole  {mug_rim}"])
  with_tool(() => {
    expect run_command("decode 86-43-8", input: "whole: {mug_rim}oxxx ox\n")
      == CommandResult { stdout }
  })
}

test "identify shows labels, and two lines may share one" with scenarios {
  input = """
    N2: ooxoo xxxxo xooox oxxxo xoxoo xoxxx oxxxo oxoxo oxooo oxxoo xxxox xo
    N1: oxoxo oxxxx ooxxx oxoxx xxoxx ooooo oxxxx xooox xooxo xoxxo oxxoo xoxxx xxoxx
    S10: xxxxo oooxx ooxxx xxoxo xxoxx ooo
    S10: xoxxo xxoxx oooox xxo

    """
  stdout = """
    176-44-18     20 checks   KIT & VAL 2027
    198-177-17    10 checks   tygfr.-dzrulie--sioau&aisoea

    filled    39-40             xx
    shard     41-68        S10  xxxxo oooxx ooxxx xxoxo xxoxx ooo
    filled    69-70             xo
    shard     71-88        S10  xoxxo xxoxx oooox xxo
    filled    89-90             oo
    shard     91-147       N2   ooxoo xxxxo xooox oxxxo xoxoo xoxxx oxxxo oxoxo oxooo oxxoo xxxox xo
    filled    148-149           xx
    shard     150-38       N1   oxoxo oxxxx ooxxx oxoxx xxoxx ooooo oxxxx xooox xooxo xoxxo oxxoo xoxxx xxoxx

    """
  with_tool(() => {
    expect run_command("identify", input: input) == CommandResult { stdout }
  })
}

test "rows that tie have no label first, and then go by their labels in ASCII order"
    with scenarios {
  input = """
    b: {jug_front}
    z: xo
    {jug_front}
    B2: {jug_front}
    C: {jug_back}
    B10: {jug_front}
    y: xo

    """
  stdout = """
    WOOD LANE

    Confirmed by 29 spare parity checks.
    filled    9-10              xx
    overlaps  11-60             {jug_front}
    overlaps  11-60        B10  {jug_front}
    overlaps  11-60        B2   {jug_front}
    overlaps  11-60        b    {jug_front}
    filled    61-62             oo
    shard     63-8         C    {jug_back}
    unplaced  several fit  y    xo
    unplaced  several fit  z    xo

    """
  with_tool(() => {
    expect run_command("decode 120-30-10", input: input) == CommandResult { stdout }
  })
}

test "rows with the same marks go by label, however many turns were typed" with scenarios {
  lines: List<Text> = [
    "b: {mug_rim}",
    "B2: {mug_rim}o",
    "{mug_rim}ox",
    "B10: {mug_rim}oxx",
    "z: xo",
    "A: xox",
    "y: xo",
    "z: xo",
  ]
  input = each(lines, lines.reversed()).join("\n")
  stdout = report_of("ANN & TOM", confirmed(12), [
    "overlaps  11-10             {mug_rim}",
    "overlaps  11-10        B10  {mug_rim}",
    "overlaps  11-10        B2   {mug_rim}",
    "overlaps  11-10        b    {mug_rim}",
    "unplaced  several fit  y    xo",
    "unplaced  several fit  z    xo",
    "unplaced  several fit  z    xo",
    "unplaced  several fit  A    xox",
  ])
  with_tool(() => {
    expect run_command("decode 86-43-8", input: input) == CommandResult { stdout }
  })
}

test "a comment has no label, and a skipped line's doesn't widen the column" with scenarios {
  input = """
    # tray 2: the mug
    \t ox :  ..XOXOX OOXXO XXOXX OOOXO XXXOO OOXOO XXOOO XXOXX OOX.  # note: by the handle
    xoxox xxooo xoxxo xoxxx xxooo ooxxo oxxox xxoxx oxo  # B: no label here
    a-long-label: ...
    another_one:

    """
  stdout = """
    ANN & TOM

    Confirmed by 12 spare parity checks.
    shard     21-63        ox  xoxox ooxxo xxoxx oooxo xxxoo ooxoo xxooo xxoxx oox
    shard     64-20            xoxox xxooo xoxxo xoxxx xxooo ooxxo oxxox xxoxx oxo

    """
  with_tool(() => {
    write_file("mug.txt", input)
    expect run_command("decode 86-43-8 mug.txt") == CommandResult { stdout }
  })
}

test "labels on skipped lines alone add no column" with scenarios {
  with_tool(() => {
    expect run_command("decode 124-32-12", input: "A1:\nA2: ..\n" + tray.join("\n"))
      == CommandResult { stdout: tray_report }
  })
}

test "an overlong, bad or empty label is refused" with scenarios {
  command = each("decode 86-43-8", "identify")
  with_tool(() => {
    expect run_command(command, input: "A1: oxxo\n\n1987.4/12-b_walls: xoox\n") == bad_label(3)
    expect run_command(command, input: "A1: oxxo\nA 2: xoox\n") == bad_label(2)
    expect run_command(command, input: "# no name\n : xoox\n") == bad_label(2)
  })
}

test "labels add their column to the map, and change nothing else" (seed: u64) with scenarios {
  set_time_limit(120s)
  var rng = random.new(seed)
  rim = marks.show(fire("ANN & TOM", "124-32-12").marks).replace(" ", "").repeat(3)
  names: List<Text> = ["", "", "A1", "A10", "a1", "ox", ".", "1987.4/12-b_wall"]

  // Each is a label, the marks that are typed, and the marks that the map should show.
  var lines = List<(Text, Text, Text)>()
  for _ in 0..rng.below(9) {
    start = rng.below(124)
    run = rim[start..start + rng.between(1, 160 >> rng.below(4))]
    stray = "x".repeat(rng.between(1, 130)) + "o"
    (typed, shown): (Text, Text) = match rng.below(8) {
      0 => (stray, stray)
      1 => ("{run.first_bytes(9)}.x", "{run.first_bytes(9)}.x")
      else => (run, run.first_bytes(124))
    }

    for _ in 0..rng.between(1, 2) { lines.push((names[rng.below(names.size)], typed, shown)) }
  }

  longest = lines.map(line => line.0.size).max() else 0
  width = if longest == 0 { 0 } else { longest + 2 }
  var labelled = lines.map(((name, typed, _)) => if name == "" { typed } else { "{name}: {typed}" })
  command = if rng.chance(0.7) { "decode 124-32-12" } else { "identify --marks 124" }
  with_tool(() => {
    result = run_command(command, input: labelled.join("\n"))
    (stdout, cells) = cut_column(result.stdout, width)
    expect CommandResult { ..result, stdout }
      == run_command(command, input: lines.map(line => line.1).join("\n"))
    if command.starts_with("decode") or result.exit_code == 0 {
      expect cells.sorted()
        == lines.map(((name, _, shown)) => (name.pad_end(width), shown)).sorted()
    }

    rng.shuffle(edit labelled)
    expect run_command(command, input: labelled.join("\n")) == result
  })
}
