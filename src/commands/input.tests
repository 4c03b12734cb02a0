// Line ends, and comments that look like labelled shards.
import random
import server/scenarios { CommandResult, run_command, write_file }
import ../main { failure, with_tool }
import ./samples { jug_back, jug_front, tray, tray_report, vase_back, vase_front, vase_report }

fn skipped(line: Int) -> Text {
  "rim: line {line} was skipped as a comment: a label can't begin with #\n"
}

test "decode reads a file whose lines end with a carriage return alone" with scenarios {
  with_tool(() => {
    write_file("shards.txt", "# Ann's pot\r" + tray.join("\r"))
    expect run_command("decode 124-32-12 shards.txt") == CommandResult { stdout: tray_report }
  })
}

test "a shard whose label begins with # is skipped, and the reader is told" with scenarios {
  input = "1: {vase_back}\n#4: xxxoo xooxo xoooo xooxo\n# 5: xox\n2: {vase_front}\n"
  with_tool(() => {
    expect run_command("identify --marks 124", input: input)
      == CommandResult { stdout: vase_report, stderr: skipped(2) }
  })
}

test "a skipped shard has its line's number, after a byte-order mark and mixed line ends"
    with scenarios {
  input = "\u{feff}# tray 1\r\n{jug_front}\r\r\n\t#B2: xoxo\r{jug_back}\n"
  stdout = """
    WOOD LANE

    Confirmed by 29 spare parity checks.
    filled    9-10         xx
    shard     11-60        {jug_front}
    filled    61-62        oo
    shard     63-8         {jug_back}

    """
  with_tool(() => {
    expect run_command("decode 120-30-10", input: input)
      == CommandResult { stdout, stderr: skipped(4) }
  })
}

test "a second colon is refused, and then nothing is said of a skipped shard" with scenarios {
  with_tool(() => {
    expect run_command("decode 120-30-10", input: "#4: xoxo\nA1: xo: ox\n") == failure(
      2,
      "line 2: a shard can only have the marks o and x, and a dot (.) for a hidden one",
    )
  })
}

// The tool itself says which comments are labelled shards: their rows have labels once the # is
// gone.
test "each labelled shard behind a # is reported first, and nothing else changes" (seed: u64)
    with scenarios {
  set_time_limit(120s)
  var rng = random.new(seed)
  indents: List<Text> = ["", "", " ", "\t "]
  names: List<Text> = [
    "4:", "A3 \t:", "ox:", "1987.4/12-b_wall:", "1987.4/12-b_walls:", " A3:", "\tA3:", "#4:",
    "A 3:", "é:", ":", "4#:", "",
  ]
  rests: List<Text> = [
    "xox", " .X o.", "o # note: here", " by the handle", "x: o", " ..", "# x", "",
  ]
  endings: List<Text> = ["\n", "\r\n", "\r"]
  ending = endings[rng.below(3)]
  command = if rng.chance(0.7) { "decode 124-32-12" } else { "identify --marks 124" }
  comments =
    List.filled_by(rng.below(6), _ => names[rng.below(names.size)] + rests[rng.below(rests.size)])

  // These give words that are confirmed, unconfirmed or lost, or else are refused.
  readings: List<Text> = [
    vase_front + ending + vase_back,
    vase_front + ending + vase_back[..39],
    "xox",
    "x?o",
  ]
  kept = readings[rng.below(4)]
  with_tool(() => {
    var input = if rng.chance(0.2) { "\u{feff}" } else { "" }, blanked = "", warnings = ""
    for at, comment in comments {
      input.add("{indents[rng.below(4)]}#{comment}{ending}")
      blanked.add(ending)
      first_word = comment.cut(':').0.trim_end()
      row = run_command("decode 124-32-12", input: comment).stdout.lines().last() else ""
      if row.starts_with("unplaced  several fit  {first_word}  ") and not first_word.is_empty() {
        warnings.add(skipped(at + 1))
      }
    }

    plain = run_command(command, input: blanked + kept)
    stderr = if plain.exit_code == 2 { plain.stderr } else { warnings + plain.stderr }
    expect run_command(command, input: input + kept) == CommandResult { ..plain, stderr }
  })
}
