// finish-sheets ENTRIES SHEET_A SHEET_B [--prizes N] [--rulings FILE]

import cli
import io
import printf
import ./day { Day, Volunteer }
import ./input { Mistake, Rulings }
import ./report
import ./rulings { Refusal }

// Reconciles two volunteers' finishing orders, scores the series, and says which disputes could
// change the prizes.
data Options {
  entries: cli.File,       // the entry list, with lines such as "142 Kestrel"
  sheet_a: cli.File,       // one volunteer's sheet, with lines such as "1: 142 57 8"
  sheet_b: cli.File,       // the other volunteer's sheet
  prizes: PrizeCount = 3,  // how many prizes there are
  rulings: cli.File?,      // the race officer's decisions, with lines such as "3: 357 142"
}

Options is cli.Cli {
  entries as "ENTRIES", sheet_a as "SHEET_A", sheet_b as "SHEET_B", rulings as "--rulings FILE"
}

type PrizeCount = Int where it >= 1, "must be at least 1"

data Failure { exit_code: u8, message: Text }

fn main() -> u8 {
  options = cli.read<Options>("finish-sheets") catch e { return cli.report(e) }
  if is_rulings_repeated() {
    message: LogLine = "--rulings can be given only once, so put all the rulings in one file"
    return cli.report(cli.invalid("finish-sheets", message))
  }

  run(options) catch failure {
    io.print_error("finish-sheets: {printf.replace_control_chars(failure.message)}")
    return failure.exit_code
  }

  0
}

// std/cli keeps just the last of a repeated option. Its `reject_repeats` would refuse a second
// --prizes too, and with a List the help would say that --rulings can be repeated.
fn is_rulings_repeated() -> Bool {
  args = Env.args()
  operands_start = args.find_where(arg => arg == "--") else args.size
  args[..operands_start].count(arg => arg == "--rulings" or arg.starts_with("--rulings=")) > 1
}

fn run(options: Options) {
  day = load(options) catch io.Error(e) { fail Failure { exit_code: 2, message: "{e.unquoted()}" } }
  io.with_stdout(add => add(report.write(day, options.rulings is not none))) catch e {
    fail Failure { exit_code: 3, message: "the report is incomplete: {e}" }
  }
}

fn load(options: Options) -> Day {
  // A sheet agrees with itself, so every prize would look settled.
  if io.is_same_file(options.sheet_a.path(), options.sheet_b.path()) {
    fail Failure { exit_code: 2, message: "the two sheets are the same file" }
  }

  entrants = parse_file(options.entries, input.parse_entrants)
  if entrants.is_empty() { fail mistake("no boats are entered", options.entries) }

  a = load_sheet(options.sheet_a, options.sheet_b)
  b = load_sheet(options.sheet_b, options.sheet_a)
  typed = match options.rulings {
    some(file) => parse_file(file, text => input.parse_rulings(text, entrants))
    none => Rulings {}
  }

  prize_count = min(options.prizes, entrants.size)
  loaded = Day(entrants, a, b, prize_count, typed) catch Refusal(refusal) {
    fail mistake(refusal.message(entrants), options.rulings, refusal.line)
  }

  if loaded.races.is_empty() {
    last = typed.settlements.last() else fail mistake("neither sheet has a race with a boat in it")
    problem = "this leaves no race with a finisher, so there's nothing to score"
    fail mistake(problem, options.rulings, last.line)
  }

  loaded
}

// The report calls a sheet by its file's name, with the folder only if that's needed to tell the
// two apart.
fn load_sheet(file: cli.File, other: cli.File) -> Volunteer {
  sheet = parse_file(file, input.parse_sheet)
  short = file_name(file.text())
  name = if short == file_name(other.text()) { file.text() } else { short }
  Volunteer { name: printf.replace_control_chars(name), sheet }
}

fn file_name(path: Str) -> Str { path.cut_last('/').1 else path }

fn parse_file<T: Owned>(file: cli.File, parse: fn(Str) -> T fails Mistake) -> T {
  parse(io.read_text(file.path())) catch Mistake(found) {
    fail mistake(found.problem.message(), file, found.line)
  }
}

// A mistake in what was typed. The message begins with as much as is known of where it is.
fn mistake(problem: Str, file: cli.File? = none, line: Int? = none) -> Failure {
  var message = ""
  if file is some(known) { message.add("{known.text()}: ") }
  if line is some(known) { message.add("line {known}: ") }
  Failure { exit_code: 1, message: message + problem }
}
