// Carries the slow model on to periods, verdicts, counts and movements.
import ./book { Book }
import ./capping { Cap }
import ./claim_view
import ./generated { Claim, Cover, Day, Draft, Step, days, dollars }
import ./model { Case, Figures, State, figures_at }
import ./movements { Threshold }
import ./report_view

const first_report = "first report"
const real = "real: renewed work"

// `undone` has the rows that undid a closing.
data Stretch { first: State, closed: Day?, change: Figures, verdict: Text, undone: List<State> }

// Whether the row at `at` is followed by more of the same period.
fn goes_on(states: [State], at: Int) -> Bool {
  today = states[at].step.day
  latest = states[..at + 1].find_last_where(state => state.is_open) else return false
  if latest == at { return true }
  states[latest + 1].step.day == today
    and states[at..].any(state => state.is_open and state.step.day == today)
}

fn is_new(number: Claim, states: [State], start: Int) -> Bool {
  at = states.find_where(state => state.step.number == number and state.step.act is :open | :reopen)
    else return false
  at >= start and states[at].step.act is :open
}

// Whether one number's steps have it open when its first day ends, or on a later day.
fn lasts(steps: [Step]) -> Bool {
  first = steps.first_where(step => step.act is :open | :reopen) else return false
  generated.is_open(steps.filter(step => step.day == first.day))
    or steps.any(step => step.day > first.day and step.act is :open | :reopen)
}

// Whether the row at `at` would be in a period if the other numbers that are new in it had never
// opened the coverage.
fn needs_no_duplicate(states: [State], start: Int, at: Int) -> Bool {
  kept = Claim.all.filter(
    number => number == states[at].step.number or not is_new(number, states, start)
  )
  steps = states.map(state => state.step)
  without = List.filled_by(states.size, end => State {
    ..states[end],
    is_open: kept.any(
      number => generated.is_open(steps[..end + 1].filter(step => step.number == number))
    ),
  })

  goes_on(without, at)
}

// A payment or a recovery that counts toward a verdict.
data Evidence { step: Step, change: Figures }

fn evidence_in(states: [State], start: Int, last: Int) -> List<Evidence> {
  var found = List<Evidence>()
  for at in start + 1..=last {
    step = states[at].step
    if step.act is :plus(_, _) | :minus(_, _) and needs_no_duplicate(states, start, at) {
      found.push(Evidence { step, change: states[at].figures.plus(states[at - 1].figures, -1) })
    }
  }

  found
}

fn Evidence.is_recovery(self) -> Bool { @step.act is :plus(:recovery, _) | :minus(:recovery, _) }

// The first and the last row of each period.
fn bounds_of(states: [State]) -> List<(Int, Int)> {
  var found = List<(Int, Int)>()
  for start, first in states {
    if not first.is_open or (start > 0 and goes_on(states, start - 1)) { continue }
    var last = start
    while last + 1 < states.size and goes_on(states, last) { last += 1 }
    found.push((start, last))
  }

  found
}

// The recoveries of every reopening that this step's number began on its day, picked or not.
fn recoveries_with(opening: Step, case: Case) -> List<Evidence> {
  var found = List<Evidence>()
  for states in case.all_covers {
    for (start, last) in bounds_of(states) {
      step = states[start].step
      if start > 0 and step.number == opening.number and step.day == opening.day {
        found.append(evidence_in(states, start, last).filter(each => each.is_recovery()))
      }
    }
  }

  found
}

fn stretches_of(case: Case) -> List<Stretch> {
  case.covers.flat_map(states => stretches_in(states, case))
}

fn stretches_in(states: [State], case: Case) -> List<Stretch> {
  var found = List<Stretch>()
  for (start, last) in bounds_of(states) {
    first = states[start]
    var undone = List<State>()
    for at in start..last {
      if not states[at].is_open and states[at + 1].is_open { undone.push(states[at + 1]) }
    }

    closed = if states[last].is_open { none } else { some(states[last].step.day) }
    inside = states[start..last + 1]
    change = states[last].figures.plus(first.figures, -1)
    is_new_number = is_new(first.step.number, states, start)
    evidence = evidence_in(states, start, last)
    recoveries = recoveries_with(first.step, case)
    has_reserved = Claim.all.any(number => {
      own = inside.map(each => each.step).filter(step => step.number == number)
      own.any(step => step.act is :estimate(pick) and generated.cents[pick] > 0)
        and not is_new(number, states, start)
        and lasts(own)
        and (generated.is_open(own) or not recoveries.any(each => each.step.number == number))
    })

    verdict: Text = if start == 0 {
      first_report
    } else if evidence.sum(each => each.change.paid) > 0 or has_reserved {
      real
    } else if is_new_number {
      "clerical: duplicate claim number"
    } else if recoveries.any(each => each.change.recovered != 0) {
      "clerical: recovery only"
    } else {
      "clerical: no new payment or reserve"
    }

    found.push(Stretch { first, closed, change, verdict, undone })
  }

  found
}

// The output, without its blank lines, its padding or its commas.
pub fn plain(text: Str) -> List<Text> {
  text.replace(",", "")
    .lines()
    .filter(line => not line.is_blank())
    .map(line => line.words().list().join(" "))
}

fn name_of(case: Case) -> Text {
  case.numbers.map(number => number.name.upper_ascii()).join("+")
}

fn cells(figures: Figures) -> Text {
  [figures.paid, figures.recovered, figures.reserve, figures.cost()].map(dollars).join(" ")
}

fn reopening_lines(cases: [Case]) -> List<Text> {
  var lines = List<Text>()
  for case in cases {
    for stretch in stretches_of(case) {
      var rows = stretch.undone.map(state => (state.step, "clerical: closing undone the same day"))
      if stretch.verdict != first_report { rows.push((stretch.first.step, stretch.verdict[..])) }
      for (step, verdict) in rows {
        number = step.number.name.upper_ascii()
        lines.push("{days[step.day]} {number} {step.cover.name} {case.year} {verdict}")
      }
    }
  }

  lines.sorted()
}

fn period_lines(case: Case) -> List<Text> {
  stretches_of(case).map(stretch => {
    closed = stretch.closed.map(each => days[each]) else "-"
    amounts = "{dollars(stretch.change.paid)} {dollars(stretch.change.recovered)}"
    undone = stretch.undone.map(state => "; closing undone on {days[state.step.day]}").join("")
    "{days[stretch.first.step.day]} {closed} {amounts} {stretch.verdict}{undone}"
  })
}

fn count_line(year: Int, cases: [Case]) -> Text {
  covers = cases.flat_map(case => case.covers)
  reopenings = reopening_lines(cases)
  counts = [
    cases.size,
    cases.sum(case => case.numbers.size),
    covers.count(states => states[states.size - 1].is_open),
    reopenings.count(line => line.contains("real:")),
    reopenings.count(line => line.contains("clerical:")),
    covers.sum(states => states.count(state => state.is_duplicate_row)),
  ]
  "{year} {counts.map(count => "{count}").join(" ")}"
}

fn events_in(calendar_year: Int, case: Case) -> Text {
  var text = ""
  for stretch in stretches_of(case) {
    if stretch.verdict.starts_with("clerical") { continue }
    step = stretch.first.step
    if model.year_of(step.day) == calendar_year {
      text.add(" {step.cover.name} {if stretch.verdict == real { "reopened" } else { "reported" }}")
    }

    if stretch.closed.map(model.year_of) == some(calendar_year) {
      text.add(" {step.cover.name} closed")
    }
  }

  text
}

// A large change is 50.00 or more, or else half of the cost before.
data Wanted { as_of: Day, is_share: Bool, top: generated.Pick }

fn Wanted.is_large(self, change: Figures, before: Figures) -> Bool {
  size = change.cost().abs()
  size > 0 and if @is_share { 2 * size >= before.cost().abs() } else { size >= 5000 }
}

fn change_in(calendar_year: Int, cases: [Case]) -> Figures {
  figures_at(cases, calendar_year).plus(figures_at(cases, calendar_year - 1), -1)
}

fn movement_lines(year: Int, calendar_year: Int, cases: [Case], wanted: Wanted) -> List<Text> {
  (before, whole) = (figures_at(cases, calendar_year - 1), change_in(calendar_year, cases))
  moved = cases
    .filter(case => change_in(calendar_year, [case]) != (Figures {}))
    .sorted_by(case => -change_in(calendar_year, [case]).cost().abs())
  age = 12 * (calendar_year - year)
  costs = "{dollars(before.cost())} to {dollars(before.plus(whole).cost())}"
  var lines: List<Text> = [
    "{year} age {age} to {age + 12}: cost went from {costs}",
    "Claim Paid Recovered Reserve Cost",
  ]
  var others = List<Case>(), is_large = wanted.is_large(whole, before)
  for rank, case in moved {
    change = change_in(calendar_year, [case])
    if wanted.is_large(change, before) { is_large = true }
    if wanted.is_large(change, before) or (rank < wanted.top and change.cost() != 0) {
      lines.push("{name_of(case)} {cells(change)}{events_in(calendar_year, case)}")
    } else {
      others.push(case)
    }
  }

  if not others.is_empty() {
    lines.push(
      "{others.size.with_noun("other", "others")} {cells(change_in(calendar_year, others))}"
    )
  }

  if is_large { lines + ["Change {cells(whole)}"] } else { [] }
}

// All of the report that follows its triangle.
fn report_lines(cases: [Case], wanted: Wanted) -> List<Text> {
  var positions = List<Text>(), counts = List<Text>(), moves = List<Text>()
  last_year = model.year_of(wanted.as_of)
  for year in model.years_of(cases) {
    own = cases.filter(case => case.year == year)
    positions.push("{year} {cells(figures_at(own, last_year))}")
    counts.push(count_line(year, own))
    for calendar_year in year + 1..=last_year {
      moves.append(movement_lines(year, calendar_year, own, wanted))
    }
  }

  size = if wanted.is_share { "50%" } else { "50.00" }
  var lines: List<Text> = ["Where each year stands", "Year Paid Recovered Reserve Cost"]
  lines.append(positions)
  lines.push("Total {cells(figures_at(cases, last_year))}")
  lines.push("Counts")
  lines.push("Year Accidents Claim numbers Open coverages Real reopenings Clerical Duplicate rows")
  lines.append(counts)
  lines.push(
    if moves.is_empty() { "No movements of {size} or more." } else { "Movements of {size} or more" }
  )
  lines + moves
}

// Checks the whole book, and then each coverage by itself.
fn expect_output(draft: Draft, wanted: Wanted, cap: Cap? = none) {
  history = draft.history()
  (rebuilt, cases) =
    (model.book_for(history, wanted.as_of, cap), model.cases_of(history, wanted.as_of, cap))
  expect_book(rebuilt, cases, wanted)
  for cover in Cover.all {
    expect_book(model.book_with(cover, rebuilt), model.cases_with(cover, cases), wanted)
  }
}

fn expect_book(rebuilt: Book, cases: [Case], wanted: Wanted) {
  expect plain(claim_view.reopenings(rebuilt))[1..] == reopening_lines(cases)

  for case in cases {
    for number in case.numbers {
      accident = rebuilt.find(number.name.upper_ascii()) else panic("every claim is in the book")

      // Only a period's line begins with a date.
      shown =
        plain(claim_view.history(accident)).filter(line => days.any(each => line.starts_with(each)))
      expect shown == period_lines(case)
    }
  }

  if cases.is_empty() { return }
  threshold: Threshold = if wanted.is_share { :share(50) } else { :amount(50) }
  lines = plain(report_view.report(rebuilt, threshold, wanted.top))
  start = lines.find("Where each year stands") else panic("a report has its totals")
  expect lines[start..] == report_lines(cases, wanted)
}

test "periods, reopenings and the report match the model" (draft: Draft, wanted: Wanted) {
  expect_output(draft, wanted)
}

test "a long log's periods, reopenings and report match the model" {
  for seed in 0..400 {
    wanted = Wanted { as_of: 7 - seed % 5, is_share: seed % 4 < 2, top: seed % 3 }
    expect_output(generated.long_draft(seed), wanted)
  }
}

test "a long log's periods, reopenings and report match the model under a cap" {
  for seed in 0..400 {
    wanted = Wanted { as_of: 7 - seed % 5, is_share: seed % 4 < 2, top: seed % 3 }
    expect_output(generated.long_draft(seed), wanted, model.caps[seed % model.caps.size])
  }
}

test "linked claims that keep reopening both coverages match the model" {
  for seed in 0..600 {
    expect_output(generated.reopening_draft(seed), Wanted {
      as_of: 7 - seed % 3,
      is_share: false,
      top: 2,
    })
  }
}

test "a cap above every figure changes nothing" {
  for seed in 0..100 {
    history = generated.long_draft(seed).history()
    expect report_view.report(model.book_for(history, as_of: 7, cap: 10_000), :share(10), 2)
      == report_view.report(model.book_for(history, as_of: 7), :share(10), 2)
  }
}

test "the long logs have reopenings of every kind" {
  lines = List
    .filled_by(100, seed => generated.long_draft(seed).history())
    .flat_map(history => reopening_lines(model.cases_of(history, as_of: 7)))
  verdict = each("renewed work", "recovery only", "same day", "duplicate", "no new payment")
  expect lines.any(line => line.contains(verdict))
}
