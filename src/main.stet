// theme-contrast check THEME [--only CONTROL]... [--all]
// theme-contrast repair THEME [--only CONTROL]... [--max-distance N] [--max-opacity N] [--out FILE]
import cli
import io
import json
import system
import ./contrast { Curve }
import ./distance { Distance }
import ./opacity { Points }
import ./repair { Repair }
import ./report
import ./scope { Scope }
import ./search
import ./theme { Theme }
import ./theme_file { Document }

// Nothing but save_repair can change a file, and only run_repair calls it.
claim never uses files except [files.read, save_repair]
claim never uses save_repair except [run_repair]

// Checks the contrast of a theme's text through its translucent layers.
type Command =
  | check(theme: cli.File, CheckOptions)    // list the combinations that fail
  | repair(theme: cli.File, RepairOptions)  // propose nearby colors that fix them

data CheckOptions {
  only: List<cli.AnyText>,  // check just the named control
  all: Bool,                // list the passing combinations too
}

data RepairOptions {
  // fix just the named control, and spoil no other
  only: List<cli.AnyText>,
  // how far a color may move, where black to white is 100
  max_distance: MaxDistance = distance.default_limit,
  // how many percentage points a color's opacity may move
  max_opacity: Points = 0,
  // save the repaired theme in this file
  out: cli.File?,
}

type MaxDistance = Distance where it >= 0, "can't be negative"

Command is cli.Cli
CheckOptions is cli.Cli { only as "--only CONTROL" }

RepairOptions is cli.Cli {
  only as "--only CONTROL", max_distance as "--max-distance N", max_opacity as "--max-opacity N"
}

// The ways that a run can fail. Each one holds the message for the user.
type Failure = bad_input(Text) | write_failed(Text)

fn read_theme(file: cli.File) -> Document {
  source = io.read(file.path()) catch e { fail Failure.bad_input(e.unquoted()) }
  theme_file.decode(source) catch e { fail Failure.bad_input("{file}: {e.message}") }
}

// An argument comes with a few characters escaped, and a theme's names don't.
fn control_name(argument: cli.AnyText) -> Text {
  system.raw_name_bytes(argument.text()).into_text()
    else fail Failure.bad_input("--only: {json.quote(argument.text())} isn't UTF-8")
}

fn find_scope(theme: Theme, only: [cli.AnyText]) -> Scope {
  names = only.map(control_name)
  Scope(theme, names) catch unknown {
    quoted = unknown.names.map(json.quote).join(" or ")
    fail Failure.bad_input("--only: there's no control named {quoted}")
  }
}

fn save_repair(repair: Repair, document: Document, out: cli.File, original: cli.File) {
  // **The supplied theme is never overwritten.**
  claim never uses files except [files.read, io.save_or_print]
  claim before io.save_or_print(target, _) {
    any io.is_same_file(one, other) returned is_same {
      not is_same
        and target is some(path)
        and identical(one, path)
        and identical(other, original.path())
    }
  }

  claim before theme_file.encode(supplied, swatches) {
    supplied == document and swatches == repair.after.swatches
  }

  is_original = io.is_same_file(out.path(), original.path()) catch e {
    fail Failure.write_failed(e.unquoted())
  }

  if is_original { fail Failure.bad_input("--out can't be the theme itself") }

  text = theme_file.encode(document, repair.after.swatches)
  io.save_or_print(out.path(), add => add(text)) catch e { fail Failure.write_failed(e.unquoted()) }
}

fn print(text: Str) {
  io.with_stdout(add => add(text)) catch e {
    fail Failure.write_failed("the output is incomplete: {e}")
  }
}

fn exit_code(theme: Theme, scope: Scope, curve: Curve) -> u8 {
  claim (result == 0) == every combination in theme.combinations {
    if scope.covers(combination) { theme.passes(combination, curve) }
  }

  if scope.has_failures(theme, curve) { 1 } else { 0 }
}

fn run_check(file: cli.File, options: CheckOptions) -> u8 {
  claim never uses files except [files.read]

  theme = read_theme(file).theme
  scope = find_scope(theme, options.only)
  curve = Curve()
  print(report.of_check(theme, scope, curve, options.all))
  exit_code(theme, scope, curve)
}

spec fn is_repair_of(repair: Repair, file: cli.File, options: RepairOptions) -> Bool {
  repair.max_distance == options.max_distance
    and repair.max_opacity == options.max_opacity
    and any read_theme(source) returned document {
      identical(source, file) and document.theme == repair.before
    }
}

fn run_repair(file: cli.File, options: RepairOptions) -> u8 {
  // What's saved and printed is a repair of the user's theme, within the user's limits.
  claim before save_repair(repair, document, out, original) {
    identical(original, file)
      and document.theme == repair.before
      and options.out is some(asked)
      and identical(out, asked)
      and is_repair_of(repair, file, options)
  }

  claim before report.of_repair(proposal) { is_repair_of(proposal.repair, file, options) }

  // Nothing is saved or printed until the names are accepted, and the report covers their scope.
  claim before save_repair(_, _, _, _) { find_scope returned _ }
  claim before report.of_repair(proposal) {
    any find_scope(theme, only) returned scope {
      theme == proposal.repair.before and only == options.only and identical(scope, proposal.scope)
    }
  }

  // The report is of the repair that was saved.
  claim before save_repair(_, _, _, _) { report.of_repair never called }
  claim before report.of_repair(proposal) {
    every save_repair(saved, _, _, _) returned _ { saved.after == proposal.repair.after }
  }

  document = read_theme(file)
  scope = find_scope(document.theme, options.only)
  curve = Curve()
  proposal = search.propose(
    document.theme,
    options.max_distance,
    curve,
    max_opacity: options.max_opacity,
    scope: scope,
  )
  if options.out is some(out) { save_repair(proposal.repair, document, out, original: file) }
  print(report.of_repair(proposal))
  exit_code(proposal.repair.after, scope, curve)
}

fn run(command: Command) -> u8 {
  match command {
    :check(file, options) => run_check(file, options)
    :repair(file, options) => run_repair(file, options)
  }
}

// Prints the message on standard error, with any control characters escaped, and returns the code.
fn report_error(code: u8, message: Str) -> u8 {
  io.report(code, "theme-contrast: {system.unquoted_line(message)}")
}

fn main() -> u8 {
  command = cli.read<Command>("theme-contrast") catch e { return cli.report(e) }
  run(command) catch failure {
    match failure {
      :bad_input(message) => report_error(2, message)
      :write_failed(message) => report_error(3, message)
    }
  }
}
