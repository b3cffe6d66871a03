// theme-contrast check THEME [--all]
// theme-contrast repair THEME [--max-distance N] [--out FILE]
import cli
import io
import system
import ./contrast { Curve }
import ./distance { Distance }
import ./report
import ./search
import ./theme { Theme }
import ./theme_file

// Checks the contrast of a theme's text through its translucent layers.
type Command =
  | check(theme: cli.File, CheckOptions)    // list the combinations that fail
  | repair(theme: cli.File, RepairOptions)  // propose nearby colors that fix them

data CheckOptions {
  all: Bool,  // list the passing combinations too
}

data RepairOptions {
  max_distance: MaxDistance = 25,  // how far a color may move, where black to white is 100
  out: cli.File?,                  // save the repaired theme in this file
}

type MaxDistance = Distance where it >= 0, "can't be negative"

Command is cli.Cli
CheckOptions is cli.Cli
RepairOptions is cli.Cli { max_distance as "--max-distance N" }

// The ways that a run can fail. Each one holds the message for the user.
type Failure = bad_input(Text) | write_failed(Text)

fn read_theme(file: cli.File) -> Theme {
  source = io.read(file.path()) catch e { fail Failure.bad_input(e.unquoted()) }
  theme_file.decode(source) catch e { fail Failure.bad_input("{file}: {e.message}") }
}

fn save_theme(theme: Theme, out: cli.File, original: cli.File) {
  // **The supplied theme is never overwritten.**
  claim before io.save_or_print(_, _) { io.is_same_file returned false }

  is_original = io.is_same_file(out.path(), original.path()) catch e {
    fail Failure.write_failed(e.unquoted())
  }

  if is_original { fail Failure.bad_input("--out can't be the theme itself") }

  io.save_or_print(out.path(), add => add(theme_file.encode(theme))) catch e {
    fail Failure.write_failed(e.unquoted())
  }
}

fn print(text: Str) {
  io.with_stdout(add => add(text)) catch e {
    fail Failure.write_failed("the output is incomplete: {e}")
  }
}

fn exit_code(theme: Theme, curve: Curve) -> u8 {
  claim (result == 0) == theme.combinations.all(combination => theme.passes(combination, curve))

  if theme.failure_count(curve) == 0 { 0 } else { 1 }
}

fn run_check(file: cli.File, options: CheckOptions) -> u8 {
  theme = read_theme(file)
  curve = Curve()
  print(report.of_check(theme, curve, options.all))
  exit_code(theme, curve)
}

fn run_repair(file: cli.File, options: RepairOptions) -> u8 {
  theme = read_theme(file)
  curve = Curve()
  proposal = search.propose(theme, options.max_distance, curve)
  if options.out is some(out) { save_theme(proposal.repair.after, out, original: file) }
  print(report.of_repair(proposal))
  exit_code(proposal.repair.after, curve)
}

fn run(command: Command) -> u8 {
  match command {
    :check(file, options) => run_check(file, options)
    :repair(file, options) => run_repair(file, options)
  }
}

// Prints the message on standard error, with any control characters escaped, and returns the code.
fn report_error(code: u8, message: Str) -> u8 {
  io.report(code, "theme-contrast: {system.unquoted_line(message)}")
}

fn main() -> u8 {
  command = cli.read<Command>("theme-contrast") catch e { return cli.report(e) }
  run(command) catch failure {
    match failure {
      :bad_input(message) => report_error(2, message)
      :write_failed(message) => report_error(3, message)
    }
  }
}
