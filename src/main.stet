// The command line. This is the only module that reads or prints.
import cli
import io
import printf
import time { Date }
import ./book { Book }
import ./capping { Cap }
import ./claim_view
import ./development { Basis, Step, YearCount }
import ./log_file { LogFile }
import ./money
import ./movements { Threshold }
import ./projection { Tail, TooLarge }
import ./projection_view
import ./report_view
import ./selection { UnknownCoverages }
import ./transactions { BadLog, Remark }
import ./triangle { Measure }
import ./triangle_view

// Rebuilds auto claims from a transaction log, and shows how each accident year's cost developed.
data Options {
  as_of: AsOf?,  // leave out later transactions (default: the log's last date, up to today)
  command: Command,
}

type AsOf = Date where it.year <= 2099, "must be 2099-12-31 or earlier"

type Command =
  | report(log: cli.FileOrDash, ReportOptions)  // print the table, and explain large movements
  | table(log: cli.FileOrDash, TableOptions)  // print just the table by accident year and age
  | project(log: cli.FileOrDash, ProjectOptions)  // project each year's ultimate cost
  | reopenings(log: cli.FileOrDash, ReopeningsOptions)  // list the reopenings, real and clerical
  | show(log: cli.FileOrDash, number: Text)  // print the history of a claim and those linked to it

data ReportOptions {
  large: Threshold = :share(10),  // the smallest large movement, as a percentage or an amount
  top: Size = 5,  // how many claims to name for each movement
  cap: Cap?,  // count each accident only up to this amount
  coverage: List<Text>,  // use only the named coverages, where a final * matches any ending
}

data TableOptions {
  measure: Measure = :cost,  // what to show
  csv: Bool,                 // print CSV
  cap: Cap?,                 // count each accident only up to this amount
  coverage: List<Text>,      // use only the named coverages, where a final * matches any ending
}

data ProjectOptions {
  basis: Basis = :cost,  // what to project, where paid is net of recoveries
  average: YearCount?,   // use only the latest N years for each factor (default: all)
  tail: Tail = 1,        // the factor beyond the oldest age
  csv: Bool,             // print the projection alone, as CSV
  cap: Cap?,             // count each accident only up to this amount
  coverage: List<Text>,  // use only the named coverages, where a final * matches any ending
}

data ReopeningsOptions {
  coverage: List<Text>,  // use only the named coverages, where a final * matches any ending
}

Options is cli.Cli { as_of as "--as-of DATE", command as "COMMAND" }

ReportOptions is cli.Cli {
  large as "--large SIZE", cap as "--cap AMOUNT", coverage as "--coverage NAME"
}

TableOptions is cli.Cli {
  measure as "--measure", cap as "--cap AMOUNT", coverage as "--coverage NAME"
}

ProjectOptions is cli.Cli {
  basis as "--basis",
  average as "--average N",
  tail as "--tail FACTOR",
  cap as "--cap AMOUNT",
  coverage as "--coverage NAME"
}

ReopeningsOptions is cli.Cli { coverage as "--coverage NAME" }

type NotText {}
type UnknownClaim { number: Text, as_of: Date }

fn run(options: Options) -> Text {
  match options.command {
    :report(log, wanted) => {
      (rebuilt, picked) = picked_book(log, options.as_of, wanted.coverage, wanted.cap)
      heading(picked, wanted.cap) + report_view.report(rebuilt, wanted.large, wanted.top)
    }
    :table(log, wanted) => {
      (rebuilt, picked) = picked_book(log, options.as_of, wanted.coverage, wanted.cap)
      if wanted.csv {
        warn_of_part_year(rebuilt.as_of)
        triangle_view.as_csv(rebuilt, wanted.measure)
      } else {
        heading(picked, wanted.cap) + triangle_view.as_text(rebuilt, wanted.measure)
      }
    }
    :project(log, wanted) => {
      (rebuilt, picked) = picked_book(log, options.as_of, wanted.coverage, wanted.cap)
      steps = development.steps(rebuilt, wanted.basis, wanted.average)
      warn_of_missing_factors(steps)
      lines = projection.project(rebuilt, wanted.basis, steps, wanted.tail)
      if wanted.csv {
        projection_view.as_csv(lines)
      } else {
        heading(picked, wanted.cap)
          + projection_view.as_text(rebuilt, wanted.basis, steps, wanted.tail, lines)
      }
    }
    :reopenings(log, wanted) => {
      (rebuilt, picked) = picked_book(log, options.as_of, wanted.coverage)
      heading(picked) + claim_view.reopenings(rebuilt)
    }
    :show(log, number) => {
      rebuilt = whole_book(read_log(log), options.as_of)
      accident = rebuilt.find(log_file.identifier(number))
        else fail UnknownClaim { number, as_of: rebuilt.as_of }
      claim_view.history(accident)
    }
  }
}

fn read_log(file: cli.FileOrDash) -> LogFile {
  text = io.reader_or_stdin(file.path()).read_all().into_text() else fail NotText {}
  log_file.parse(text)
}

// Rebuilds every coverage, and prints the log's warnings.
fn whole_book(log: LogFile, as_of: Date?, cap: Cap? = none) -> Book {
  claim if succeeds { result.is_in_order() }

  rebuilt = book.rebuild(log, as_of else last_date(log), cap)
  for warning in by_line(rebuilt.warnings) { warn(describe(warning)) }
  rebuilt
}

// Returns the book of the coverages that the patterns pick, and their names. With no patterns, it
// has every coverage, and names none.
fn picked_book(
  file: cli.FileOrDash,
  as_of: Date?,
  patterns: [Text],
  cap: Cap? = none,
) -> (Book, Set<Text>) {
  claim if succeeds { result.0.is_in_order() }

  log = read_log(file)
  var rebuilt = whole_book(log, as_of, cap)
  if patterns.is_empty() { return (rebuilt, Set()) }
  picked = selection.pick(log, patterns)
  selection.narrow(edit rebuilt, picked)
  (rebuilt, picked)
}

fn heading(picked: Set<Text>, cap: Cap? = none) -> Text {
  var text = ""
  if not picked.is_empty() {
    text.add("Coverages: {printf.replace_control_chars(picked.keys().sorted().join(", "))}\n")
  }

  if cap is some(amount) { text.add("Cap per accident: {money.format(amount)}\n") }
  text
}

// One mistyped or placeholder year, such as 9999, mustn't stretch the table by thousands of ages.
fn last_date(log: LogFile) -> Date {
  today = time.date(Clock.now() + 14h)  // in the time zone that's furthest ahead
  if log.transactions.first_where(row => row.stamp.date > today) is some(row) {
    warn(describe(row.remark("rows dated in the future, such as this one, are left out")))
  }

  log.transactions.map(row => row.stamp.date).filter(date => date <= today).max() else today
}

// A star would spoil CSV's numbers.
fn warn_of_part_year(as_of: Date) {
  if triangle.is_year_end(as_of) { return }
  warn("each row's last cell is valued at {as_of}, before the year reached that age")
}

fn warn_of_missing_factors(steps: [Step]) {
  for step in steps {
    if step.total.factor() is none { warn("no factor for {step.name()}, so 1 is used") }
  }
}

fn warn(message: Str) { io.print_error("claims: warning: {message}") }

fn by_line(remarks: [Remark]) -> List<Remark> { remarks.sorted_by(remark => remark.line) }

fn describe(remark: Remark) -> Text {
  "line {remark.line}: {printf.replace_control_chars(remark.message)}"
}

fn main() -> u8 {
  options = cli.read<Options>("claims") catch e { return cli.report(e) }
  output = run(options) catch failure {
    return match failure {
      BadLog(bad) => {
        for problem in by_line(bad.problems) { io.print_error("claims: {describe(problem)}") }
        1
      }
      NotText(_) => io.report(1, "claims: the log isn't UTF-8 text")
      UnknownClaim(e) => io.report(1, "claims: {e.number} has no transactions as of {e.as_of}")
      UnknownCoverages(e) => {
        for pattern in e.patterns {
          io.print_error("claims: no coverage matches \"{printf.replace_control_chars(pattern)}\"")
        }

        1
      }
      TooLarge(_) =>
        io.report(1, "claims: the projection is too large: its ultimates add up to more than 10^15")
      io.Error(e) => io.report(2, "claims: {e}")
    }
  }

  io.with_stdout(add => add(output)) catch e { return io.report(3, "claims: output was lost: {e}") }
  0
}
