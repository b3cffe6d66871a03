// theme-contrast check THEME [--all]
import cli
import io
import system
import ./contrast { Curve }
import ./report
import ./theme { Theme }
import ./theme_file

// Checks the contrast of a theme's text through its translucent layers.
type Command =
  | check(theme: cli.File, CheckOptions)  // list the combinations that fail

data CheckOptions {
  all: Bool,  // list the passing combinations too
}

Command is cli.Cli
CheckOptions is cli.Cli

// The ways that a run can fail. Each one holds the message for the user.
type Failure = bad_input(Text) | write_failed(Text)

fn read_theme(file: cli.File) -> Theme {
  source = io.read(file.path()) catch e { fail Failure.bad_input(e.unquoted()) }
  theme_file.decode(source) catch e { fail Failure.bad_input("{file}: {e.message}") }
}

fn print(text: Str) {
  io.with_stdout(add => add(text)) catch e {
    fail Failure.write_failed("the output is incomplete: {e}")
  }
}

fn exit_code(theme: Theme, curve: Curve) -> u8 {
  if theme.failure_count(curve) == 0 { 0 } else { 1 }
}

fn run_check(file: cli.File, options: CheckOptions) -> u8 {
  theme = read_theme(file)
  curve = Curve()
  print(report.of_check(theme, curve, options.all))
  exit_code(theme, curve)
}

fn run(command: Command) -> u8 {
  match command {
    :check(file, options) => run_check(file, options)
  }
}

// Prints the message on standard error, with any control characters escaped, and returns the code.
fn report_error(code: u8, message: Str) -> u8 {
  io.report(code, "theme-contrast: {system.unquoted_line(message)}")
}

fn main() -> u8 {
  command = cli.read<Command>("theme-contrast") catch e { return cli.report(e) }
  run(command) catch failure {
    match failure {
      :bad_input(message) => report_error(2, message)
      :write_failed(message) => report_error(3, message)
    }
  }
}
