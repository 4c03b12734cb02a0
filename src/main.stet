// The command line. This is the only module that reads or writes anything.
import cli
import io
import system
import ./band
import ./card
import ./inscription { Inscription }
import ./labelling
import ./labels { Line, max_label_size, without_labels }
import ./layout { Layout, Loss, Pattern }
import ./markers { Length, max_marks }
import ./parsing { NotALabel, NotAMark, Parsed }
import ./plan { Distance, Pot }
import ./report
import ./search { Lengths, longest_band }

// Stamps words round a pot's rim so that they can be read from its shards.
type Command =
  | encode(words: Inscription, Encode)         // print the band of marks for an inscription
  | decode(pattern: Pattern, file: cli.File?)  // read shards, one on each line, and print the words
  | identify(file: cli.File?, Identify)        // read shards whose pattern code is lost

data Encode {
  circumference: Distance,  // the distance round the pot, where the band goes
  stamp: Distance,  // the room that one mark needs
  min_shard: Length?,  // the shortest shard to rely on (default: as short as the pot allows)
  loss: Loss?,  // the total that may be lost (default: a tenth of what the pot has room for)
}

data Identify {
  marks: Lengths = Lengths {},  // the lengths of band to consider
}

Command is cli.Cli

Encode is cli.Cli {
  circumference as "--circumference MM",
  stamp as "--stamp MM",
  min_shard as "--min-shard MARKS",
  loss as "--loss MARKS"
}

Identify is cli.Cli { marks as "--marks LOW-HIGH" }

table Exit    | code: u8 {
  success     | 0
  impossible  | 1
  bad_input   | 2
  lost_output | 3
}

// What stops a command before its end.
data Failure { exit: Exit, message: Text }

fn encode(words: Inscription, options: Encode) -> Exit {
  pot = Pot { circumference: options.circumference, stamp: options.stamp }
  bits = inscription.to_bits(words).size
  loss = options.loss else (pot.room() / 10)
  layout = plan.choose(pot, bits, options.min_shard, loss) catch e {
    fail impossible(why_too_long(pot, bits, loss, e.needs))
  }

  print(card.text(pot, layout, band.encode(layout, words)))
  :success
}

fn why_too_long(pot: Pot, bits: Size, loss: Loss, needs: Length?) -> Text {
  problem = match needs {
    some(size) => "the band needs {size} marks, and the pot has room for {pot.room()}"
    none => "no band of up to {max_marks} marks can do that"
  }

  "with --loss {loss}, {problem}: try {advice(pot, bits, loss)}"
}

// A minimum shard can be too long as well as too short, so this names one that's known to fit.
fn advice(pot: Pot, bits: Size, loss: Loss) -> Text {
  layout = plan.choose(pot, bits, none, loss) catch _ { return "fewer words or a smaller --loss" }
  "--min-shard {layout.pattern.min_shard}"
}

// The report is printed even if there are no words, since its map shows what's missing.
fn decode(pattern: Pattern, file: cli.File?) -> Exit {
  layout = Layout.of(pattern) else fail bad_input("no band has the pattern {pattern}")
  reading = labelling.recover_labelled(layout, read_lines(file))
  print(report.text(layout, reading))
  for message in report.messages(layout, reading) { tell(message) }
  if reading.verdict is :recovered(_, _) { :success } else { :impossible }
}

fn identify(file: cli.File?, options: Identify) -> Exit {
  lines = read_lines(file)
  matches = search.matches(without_labels(lines), options.marks)
  if matches.is_empty() {
    limit = "bands of over {longest_band.with_commas()} marks aren't searched"
    fail impossible("no pattern matches: add more shards, or leave out a doubtful one ({limit})")
  }

  print(matches.map(report.match_row).join(""))
  sure = search.sure(matches)
    else fail impossible("no pattern is sure, so these words are only possible")
  layout = Layout.of(sure.pattern) else panic("a pattern that matches has a layout")
  print("\n{report.map(labelling.recover_labelled(layout, lines))}")
  :success
}

fn read_lines(file: cli.File?) -> List<Line> {
  input = io.reader_or_stdin(file?.path()).read_all() catch e { fail bad_input("{e}") }
  Parsed { lines, skipped_shards } = parsing.parse(input) catch e {
    fail bad_input(match e {
      NotAMark { line } =>
        "line {line}: a shard can only have the marks o and x, and a dot (.) for a hidden one"
      NotALabel { line } =>
        "line {line}: a label has 1 to {max_label_size} characters, from A-Z, a-z, 0-9 and . / - _"
    })
  }

  for number in skipped_shards {
    tell("line {number} was skipped as a comment: a label can't begin with #")
  }

  lines
}

fn impossible(message: Str) -> Failure { Failure { exit: :impossible, message } }
fn bad_input(message: Str) -> Failure { Failure { exit: :bad_input, message } }

fn print(text: Str) {
  io.write_stdout(text) catch e {
    fail Failure { exit: :lost_output, message: "the output is incomplete: {e}" }
  }
}

fn tell(message: Str) { Log.line("rim: {system.unquoted_line(message)}") }

fn main() -> u8 {
  command = cli.read<Command>("rim") catch e { return cli.report(e) }
  exit = match command {
    :encode(words, options) => encode(words, options)
    :decode(pattern, file) => decode(pattern, file)
    :identify(file, options) => identify(file, options)
  } catch failure {
    tell(failure.message)
    failure.exit
  }

  exit.code
}
