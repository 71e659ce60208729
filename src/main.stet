// The command line. This is the only module that reads or prints.
import cli
import io
import printf
import time { Date }
import ./book { Book }
import ./capping { Cap }
import ./claim_view
import ./development { Basis, Step, YearCount }
import ./log_file
import ./money
import ./movements { Threshold }
import ./projection { Tail, TooLarge }
import ./projection_view
import ./report_view
import ./selection { UnknownCoverages }
import ./transactions { BadLog, Remark }
import ./triangle { Measure }
import ./triangle_view

// Rebuilds auto claims from a transaction log, and shows how each accident year's cost developed.
data Options {
  as_of: AsOf?,  // leave out later transactions (default: the log's last date, up to today)
  command: Command,
}

type AsOf = Date where it.year <= 2099, "must be 2099-12-31 or earlier"

type Command =
  | report(log: cli.FileOrDash, ReportOptions)  // print the table, and explain large movements
  | table(log: cli.FileOrDash, TableOptions)  // print just the table by accident year and age
  | project(log: cli.FileOrDash, ProjectOptions)  // project each year's ultimate cost
  | reopenings(log: cli.FileOrDash, ReopeningsOptions)  // list the reopenings, real and clerical
  | show(log: cli.FileOrDash, number: Text)  // print the history of a claim and those linked to it

data ReportOptions {
  large: Threshold = :share(10),  // the smallest large movement, as a percentage or an amount
  top: Size = 5,  // how many claims to name for each movement
  cap: Cap?,  // count each accident only up to this amount
  coverage: List<Text>,  // use only the named coverages, where a final * matches any ending
}

data TableOptions {
  measure: Measure = :cost,  // what to show
  csv: Bool,                 // print CSV
  cap: Cap?,                 // count each accident only up to this amount
  coverage: List<Text>,      // use only the named coverages, where a final * matches any ending
}

data ProjectOptions {
  basis: Basis = :cost,  // what to project, where paid is net of recoveries
  average: YearCount?,   // use only the latest N years for each factor (default: all)
  tail: Tail = 1,        // the factor beyond the oldest age
  csv: Bool,             // print the projection alone, as CSV
  cap: Cap?,             // count each accident only up to this amount
  coverage: List<Text>,  // use only the named coverages, where a final * matches any ending
}

data ReopeningsOptions {
  coverage: List<Text>,  // use only the named coverages, where a final * matches any ending
}

Options is cli.Cli { as_of as "--as-of DATE", command as "COMMAND" }

ReportOptions is cli.Cli {
  large as "--large SIZE", cap as "--cap AMOUNT", coverage as "--coverage NAME"
}

TableOptions is cli.Cli {
  measure as "--measure", cap as "--cap AMOUNT", coverage as "--coverage NAME"
}

ProjectOptions is cli.Cli {
  basis as "--basis",
  average as "--average N",
  tail as "--tail FACTOR",
  cap as "--cap AMOUNT",
  coverage as "--coverage NAME"
}

ReopeningsOptions is cli.Cli { coverage as "--coverage NAME" }

type NotText {}
type UnknownClaim { number: Text, as_of: Date }

fn run(options: Options) -> Text {
  match options.command {
    :report(log, wanted) => {
      (rebuilt, heading) = load(log, options.as_of, wanted.coverage, wanted.cap)
      heading + report_view.report(rebuilt, wanted.large, wanted.top)
    }
    :table(log, wanted) => {
      (rebuilt, heading) = load(log, options.as_of, wanted.coverage, wanted.cap)
      if wanted.csv {
        warn_of_part_year(rebuilt.as_of)
        triangle_view.as_csv(rebuilt, wanted.measure)
      } else {
        heading + triangle_view.as_text(rebuilt, wanted.measure)
      }
    }
    :project(log, wanted) => {
      (rebuilt, heading) = load(log, options.as_of, wanted.coverage, wanted.cap)
      steps = development.steps(rebuilt, wanted.basis, wanted.average)
      warn_of_missing_factors(steps)
      lines = projection.project(rebuilt, wanted.basis, steps, wanted.tail)
      if wanted.csv {
        projection_view.as_csv(lines)
      } else {
        heading + projection_view.as_text(rebuilt, wanted.basis, steps, wanted.tail, lines)
      }
    }
    :reopenings(log, wanted) => {
      (rebuilt, heading) = load(log, options.as_of, wanted.coverage, cap: none)
      heading + claim_view.reopenings(rebuilt)
    }
    :show(log, number) => {
      (rebuilt, _) = load(log, options.as_of, patterns: [], cap: none)
      accident = rebuilt.find(log_file.identifier(number))
        else fail UnknownClaim { number, as_of: rebuilt.as_of }
      claim_view.history(accident)
    }
  }
}

// Returns the book of the picked coverages, and a heading that names them and any cap. With no
// patterns, it has every coverage, and names none.
fn load(file: cli.FileOrDash, as_of: Date?, patterns: [Text], cap: Cap?) -> (Book, Text) {
  claim if succeeds { result.0.is_in_order() }

  text = io.reader_or_stdin(file.path()).read_all().into_text() else fail NotText {}
  log = log_file.parse(text)
  var rebuilt = book.rebuild(log, as_of else last_date(log), cap)
  print_remarks("warning: ", rebuilt.warnings)

  var heading = ""
  if not patterns.is_empty() {
    picked = selection.pick(log, patterns)
    selection.narrow(edit rebuilt, picked)
    heading.add("Coverages: {printf.replace_control_chars(picked.keys().sorted().join(", "))}\n")
  }

  if cap is some(amount) { heading.add("Cap per accident: {money.format(amount)}\n") }
  (rebuilt, heading)
}

// One mistyped or placeholder year, such as 9999, mustn't stretch the table by thousands of ages.
fn last_date(log: log_file.LogFile) -> Date {
  today = time.date(Clock.now() + 14h)  // in the time zone that's furthest ahead
  if log.transactions.first_where(row => row.stamp.date > today) is some(row) {
    print_remarks("warning: ", [
      row.remark("rows dated in the future, such as this one, are left out"),
    ])
  }

  log.transactions.map(row => row.stamp.date).filter(date => date <= today).max() else today
}

// A star would spoil CSV's numbers.
fn warn_of_part_year(as_of: Date) {
  if triangle.is_year_end(as_of) { return }
  io.print_error(
    "claims: warning: each row's last cell is valued at {as_of}, before the year reached that age"
  )
}

fn warn_of_missing_factors(steps: [Step]) {
  for step in steps {
    if step.total.factor() is none {
      io.print_error("claims: warning: no factor for {step.name()}, so 1 is used")
    }
  }
}

fn print_remarks(prefix: Str, remarks: [Remark]) {
  for remark in remarks.sorted_by(each => each.line) {
    message = printf.replace_control_chars(remark.message)
    io.print_error("claims: {prefix}line {remark.line}: {message}")
  }
}

fn main() -> u8 {
  options = cli.read<Options>("claims") catch e { return cli.report(e) }
  output = run(options) catch failure {
    return match failure {
      BadLog(bad) => {
        print_remarks("", bad.problems)
        1
      }
      NotText(_) => io.report(1, "claims: the log isn't UTF-8 text")
      UnknownClaim(e) => io.report(1, "claims: {e.number} has no transactions as of {e.as_of}")
      UnknownCoverages(e) => {
        for pattern in e.patterns {
          io.print_error("claims: no coverage matches \"{printf.replace_control_chars(pattern)}\"")
        }

        1
      }
      TooLarge(_) =>
        io.report(1, "claims: the projection is too large: its ultimates add up to more than 10^15")
      io.Error(e) => io.report(2, "claims: {e}")
    }
  }

  io.with_stdout(add => add(output)) catch e { return io.report(3, "claims: output was lost: {e}") }
  0
}
