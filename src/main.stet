// lights COMMAND SHOW [--out FILE]
//
// Exits with 1 for a mistake in the show, 2 for a wrong command line or a show that can't be read,
// and 3 if the output can't be written.
import cli
import io
import system
import ./ceilings { FloorsTooHigh }
import ./overwrite_guard { Overwrite, begins_as_show, refuse_to_overwrite }
import ./picture
import ./playback { play }
import ./power { can_idle }
import ./reader
import ./report
import ./show { Show, is_wired }
import ./statement { Mistake }
import ./tables

// Previews a show of string lights, and keeps it within its power supplies.
data Options { command: Command }

type Command =
  | svg(show: cli.FileOrDash, Output)    // draw the show, as an animated SVG
  | table(show: cli.FileOrDash, Output)  // list each bulb's color in each frame, as CSV
  | power(show: cli.FileOrDash, Output)  // say what each supply draws, and what's dimmed
  | bulbs(show: cli.FileOrDash, Output)  // list where each bulb is, as CSV

data Output {
  out: cli.File?,  // save to FILE instead of printing
}

Options is cli.Cli { command as "COMMAND" }
Output is cli.Cli { out as "-o --out FILE" }

data Failure { exit_code: u8, message: Text }

// Rule 13: nothing is saved over a file unless that was found not to be a show.
claim before io.save_or_print(out, _) {
  if out is some(path) { begins_as_show(path) returned false }
}

claim never uses files except [files.read, io.save_or_print]

// Rule 14: a show that's too large is never played.
claim before play(show) {
  show.timing.frames <= 1_000_000 and show.timing.frames * show.bulbs.size <= 500_000_000
}

fn read_input(input: Path?) -> List<u8> {
  io.reader_or_stdin(input).read_all() catch io.Error(e) {
    fail Failure { exit_code: 2, message: "{e}" }
  }
}

fn parse_show(bytes: [u8], purpose: reader.Purpose) -> Show {
  claim if succeeds {
    can_idle(result) and is_wired(result.strings, result.bulbs.size)
  }

  text = bytes.utf8() else fail Failure { exit_code: 1, message: "the show isn't UTF-8 text" }
  reader.read_show(text, purpose) catch Mistake(mistake) { fail failure_for(mistake) }
}

fn failure_for(mistake: Mistake) -> Failure {
  place = if mistake.line is some(line) { "line {line}: " } else { "" }
  Failure { exit_code: 1, message: "{place}{mistake.message}" }
}

fn run(command: Command) {
  // The table and the picture are both of the frames that the show plays.
  claim before tables.write_colors(shown, frames, _) { frames == play(shown) }
  claim before picture.write_svg(shown, frames, _) { frames == play(shown) }

  (file, output) = match command {
    :svg(show, options) | :table(show, options) | :power(show, options) | :bulbs(show, options) =>
      (show, options)
  }

  (input, out) = (file.path(), output.out?.path())
  bytes = read_input(input)
  if out is some(path) { refuse_to_overwrite(path, input, bytes) }
  show = parse_show(bytes, if command is :bulbs(_, _) { :list } else { :play })
  io.save_or_print(out, add => match command {
    :svg(_, _) => picture.write_svg(show, play(show), add)
    :table(_, _) => tables.write_colors(show, play(show), add)
    :power(_, _) => add(report.describe(show, play(show)))
    :bulbs(_, _) => tables.write_positions(show, add)
  }) catch FloorsTooHigh(e) {
    fail failure_for(report.explain_floors(show, e.supply))
  }
}

fn complain(exit_code: u8, message: Str) -> u8 {
  io.report(exit_code, "lights: {system.unquoted_line(message)}")
}

fn main() -> u8 {
  options = cli.read<Options>("lights") catch e { return cli.report(e) }
  run(options.command) catch e {
    return match e {
      Failure(failure) => complain(failure.exit_code, failure.message)
      Overwrite(refusal) => complain(2, refusal.message)
      io.Error(reason) => complain(3, "can't write the output: {reason}")
    }
  }

  0
}
