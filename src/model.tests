// Compares the output for generated logs with a slow model, which is written from the README and
// calls none of the program's code.
import ./book { Book }
import ./capping { Cap }
import ./generated { Claim, Cover, Day, Draft, History, Kind, Pick, Step, cents, days, dollars }
import ./helpers { day }
import ./log_file
import ./money { Money }
import ./movements
import ./report_view
import ./selection
import ./triangle { Measure }
import ./triangle_view

pub data Figures { paid: Int = 0, recovered: Int = 0, reserve: Int = 0 }

pub fn Figures.cost(self) -> Int { @paid - @recovered + @reserve }

pub fn Figures.plus(self, other: Figures, sign: Int = 1) -> Figures {
  Figures {
    paid: @paid + sign * other.paid,
    recovered: @recovered + sign * other.recovered,
    reserve: @reserve + sign * other.reserve,
  }
}

type Id = (Kind, Pick)

data Move { id: Id, number: Claim, amount: Int }

fn Step.move(self) -> Move? {
  match @act {
    :plus(kind, pick) => Move { id: (kind, pick), number: @number, amount: cents[pick] }
    :minus(kind, pick) => Move { id: (kind, pick), number: @number, amount: -cents[pick] }
    else => none
  }
}

// Takes the moves of one reference, and returns the number of each booking that's left. A reversal
// takes back one of its number's, or all of them if that number has never booked it.
fn holders_after(moves: [Move]) -> List<Claim> {
  var holders = List<Claim>(), bookers = List<Claim>()
  for move in moves {
    if move.amount == moves[0].amount {
      holders.push(move.number)
      bookers.push(move.number)
    } else if not bookers.has(move.number) {
      holders.clear()
    } else if holders.find(move.number) is some(at) {
      _ = holders.remove(at)
    }
  }

  holders
}

fn stands(moves: [Move]) -> Bool { not holders_after(moves).is_empty() }

// `unseen` has the payments that stood when the estimate was made, and that its number has yet to
// copy.
data Guess { number: Claim, first: Int, left: Int, unseen: List<Id>, closed_on: Int? = none }

// One coverage of one accident, after a step.
// `is_repeat` says that its number booked something that it still had a booking of.
pub data State {
  step: Step,
  figures: Figures,
  is_open: Bool,
  is_duplicate_row: Bool,
  is_repeat: Bool,
}

fn states_of(steps: [Step]) -> List<State> {
  var states = List<State>(), guesses = List<Guess>(), figures = Figures {}
  var standing = List<Id>(), seen = List<(Claim, Id)>()  // who holds what now stands
  for at, step in steps {
    var is_duplicate_row = false, is_repeat = false
    has_open = generated.is_open(steps[..at + 1].filter(each => each.number == step.number))
    guesses.retain(guess => guess.closed_on is none or guess.closed_on == some(step.day))
    for edit guess in guesses {
      if guess.number == step.number {
        guess.closed_on = if has_open { none } else { step.day }
      }
    }

    if step.act is :estimate(pick) {
      guesses.retain(guess => guess.number != step.number)
      unseen = standing.filter(id => id.0 is :payment and not seen.has((step.number, id)))
      if has_open {
        guesses.push(Guess { number: step.number, first: cents[pick], left: cents[pick], unseen })
      }
    }

    if step.move() is some(move) {
      moves = steps[..at + 1].filter_map(each => each.move()).filter(each => each.id == move.id)
      is_booking = move.amount == moves[0].amount
      is_duplicate_row = stands(moves) == standing.has(move.id)
      is_repeat = is_booking and seen.has((step.number, move.id))
      change = if is_duplicate_row { 0 } else { move.amount }
      if move.id.0 is :payment { figures.paid += change } else { figures.recovered += change }
      for edit guess in guesses {
        is_late_copy = is_booking and guess.number == step.number and guess.unseen.has(move.id)
        is_unseen_void = not stands(moves) and guess.unseen.has(move.id)
        if move.id.0 is :payment and not is_unseen_void {
          guess.left -= if is_late_copy { move.amount } else { change }
        }

        if is_late_copy or not stands(moves) { guess.unseen.retain(id => id != move.id) }
      }

      seen.retain(each => each.1 != move.id)
      for holder in holders_after(moves) { seen.push((holder, move.id)) }
      standing = Set.of(seen.map(each => each.1)).keys()
    }

    in_force = guesses.filter(guess => guess.closed_on is none)
    followed = in_force.last_where(guess => guess.first > 0) else in_force.last()
    figures.reserve = max(followed?.left else 0, 0)
    is_open = Claim.all.any(
      number => generated.is_open(steps[..at + 1].filter(each => each.number == number))
    )
    states.push(State { step, figures, is_open, is_duplicate_row, is_repeat })
  }

  states
}

// `covers` are those of `all_covers` that were picked. `cap` is in cents.
pub data Case {
  numbers: List<Claim>,
  year: Int,
  covers: List<List<State>>,
  all_covers: List<List<State>> = [],
  cap: Int?,
}

// The accidents that have a step by this day, in the order of their first steps.
pub fn cases_of(history: History, as_of: Day, cap: Cap? = none) -> List<Case> {
  history.steps
    .group_by(step => history.accident_of(step.number))
    .map((linked, steps) => Case {
      numbers: Set.of(steps.map(step => step.number)).keys(),
      year: linked.map(number => number.year).min() else panic("an accident has a number"),
      covers: steps
        .filter(step => step.day <= as_of)
        .group_by(step => step.cover)
        .values()
        .map(states_of),
      cap: cap?.units,
    })
    .map(case => Case { ..case, all_covers: case.covers })
    .filter(case => not case.covers.is_empty())
}

fn own_figures(covers: [List<State>], year_end: Int) -> Figures {
  var total = Figures {}
  for states in covers {
    latest = states.last_where(state => days[state.step.day] <= "{year_end}-12-31") else continue
    total = total.plus(latest.figures)
  }

  total
}

// What a cap takes off.
fn Figures.excess(self, cap: Int) -> Figures {
  (paid, net) = (max(@paid, cap) - cap, max(@paid - @recovered, cap) - cap)
  Figures { paid, recovered: paid - net, reserve: max(@cost(), cap) - cap - net }
}

// The part of an excess that falls on the first of two coverages.
fn first_part(excess: Int, first: Int, second: Int) -> Int {
  if first * excess <= 0 { return 0 }
  if second * excess <= 0 { excess } else { excess * first / (first + second) }
}

fn Case.counted_at(self, year_end: Int) -> Figures {
  own = own_figures(@covers, year_end)
  excess = own_figures(@all_covers, year_end).excess(@cap else return own)
  if @covers.size == @all_covers.size { return own.plus(excess, -1) }

  (a, b) = (own_figures(@all_covers[..1], year_end), own_figures(@all_covers[1..], year_end))
  recovered = first_part(excess.recovered, a.recovered, b.recovered)
  net = first_part(excess.paid - excess.recovered, a.paid - a.recovered, b.paid - b.recovered)
  reserve = first_part(excess.reserve, a.reserve, b.reserve)
  first = Figures { paid: net + recovered, recovered, reserve }
  is_first = @covers[0][0].step.cover == @all_covers[0][0].step.cover
  own.plus(if is_first { first } else { excess.plus(first, -1) }, -1)
}

pub fn figures_at(cases: [Case], year_end: Int) -> Figures {
  var total = Figures {}
  for case in cases { total = total.plus(case.counted_at(year_end)) }

  total
}

pub fn years_of(cases: [Case]) -> List<Int> { Set.of(cases.map(case => case.year)).keys().sorted() }

pub fn year_of(as_of: Day) -> Int {
  days[as_of][..4].to_int() else panic("a date begins with its year")
}

fn model_csv(cases: [Case], as_of: Day, measure: Measure) -> Text {
  years = years_of(cases)
  ages = year_of(as_of) + 1 - (years.first() else return "Year\n")
  var text = "Year,{List.filled_by(ages, age => "{12 * age + 12}").join(",")}\n"
  for year in years {
    cells = List.filled_by(ages, age => {
      if year + age > year_of(as_of) { return Text() }
      figures = figures_at(cases.filter(case => case.year == year), year + age)
      dollars(match measure {
        :cost => figures.cost()
        :paid => figures.paid
        :recovered => figures.recovered
        :reserve => figures.reserve
      })
    })

    text.add("{year},{cells.join(",")}\n")
  }

  text
}

pub fn book_for(history: History, as_of: Day, cap: Cap? = none) -> Book {
  book.rebuild(log_file.parse(history.log()), day(days[as_of]), cap)
}

fn expect_cells(draft: Draft, as_of: Day) {
  history = draft.history()
  (rebuilt, cases) = (book_for(history, as_of), cases_of(history, as_of))
  for measure in Measure.all {
    expect triangle_view.as_csv(rebuilt, measure) == model_csv(cases, as_of, measure)
  }
}

test "every cell matches the model" (draft: Draft, as_of: Day) { expect_cells(draft, as_of) }

test "every cell of a long log matches the model" {
  for seed in 0..400 {
    expect_cells(generated.long_draft(seed), as_of: 7 - seed % 5)
  }
}

test "a payment that's copied, reversed and booked again between estimates matches the model" {
  for seed in 0..1000 { expect_cells(generated.one_payment_draft(seed), as_of: 7) }
}

// The accidents that have this coverage, without their others.
pub fn cases_with(cover: Cover, cases: [Case]) -> List<Case> {
  cases
    .map(case => Case {
      ..case,
      covers: case.covers.filter(states => states[0].step.cover == cover),
    })
    .filter(case => not case.covers.is_empty())
}

pub fn book_with(cover: Cover, take rebuilt: Book) -> Book {
  selection.narrow(edit rebuilt, Set.of([Text(cover.name)]))
  rebuilt
}

// These are at, beside and between the amounts of a generated log.
pub const caps: List<Cap> = [0.01, 30, 30.01, 60.02, 100.49, 100.50, 130.52]

fn expect_capped_cells(draft: Draft, as_of: Day, cap: Cap) {
  history = draft.history()
  (rebuilt, cases) = (book_for(history, as_of, cap), cases_of(history, as_of, cap))
  for measure in Measure.all {
    expect triangle_view.as_csv(rebuilt, measure) == model_csv(cases, as_of, measure)
    for cover in Cover.all {
      expect triangle_view.as_csv(book_with(cover, rebuilt), measure)
        == model_csv(cases_with(cover, cases), as_of, measure)
    }
  }
}

test "every capped cell matches the model" (draft: Draft, as_of: Day, cap: Cap) {
  expect_capped_cells(draft, as_of, cap)
}

test "every capped cell of a long log matches the model" {
  for seed in 0..400 {
    expect_capped_cells(
      generated.long_draft(seed),
      as_of: 7 - seed % 5,
      cap: caps[seed % caps.size],
    )
  }
}

// Adds up the printed cells of these books' tables, by year and age.
fn summed_cells(books: [Book], measure: Measure) -> Map<Text, Money> {
  var sums = Map<Text, Money>()
  for rebuilt in books {
    text = triangle_view.as_csv(rebuilt, measure)
    rows = text.lines().map(line => line.split(',').list())
    for row in rows[1..] {
      for at in 1..row.size {
        if row[at].is_empty() { continue }
        amount = Money.read(row[at]) else panic("a cell is an amount")
        sums.get_or_insert("{row[0]} at {rows[0][at]}", 0) += amount
      }
    }
  }

  sums
}

test "each cell is the sum of that cell over the coverages, picked one at a time" {
  cap: Cap? = each(none, some(30), some(100.49))
  for seed in 0..200 {
    rebuilt = book_for(generated.long_draft(seed).history(), as_of: seed % 7 + 1, cap: cap)
    parts = Cover.all.map(cover => book_with(cover, rebuilt))
    for measure in Measure.all {
      expect summed_cells(parts, measure) == summed_cells([rebuilt], measure)
    }
  }
}

fn repeat_warnings(cases: [Case]) -> List<Text> {
  var warnings = List<Text>()
  for state in cases.flat_map(case => case.covers.flat_map(states => states)) {
    step = state.step
    if state.is_repeat and step.move() is some(Move { id: (kind, pick), .. }) {
      (number, reference) =
        (step.number.name.upper_ascii(), "{step.cover.name}{pick}".upper_ascii())
      warnings.push("{number} has already booked {kind.name} {reference}, so it counts once")
    }
  }

  warnings.sorted()
}

test "each row that repeats its number's own booking gets a warning, and no other row does" {
  for seed in 0..400 {
    for draft in [generated.long_draft(seed), generated.one_payment_draft(seed)] {
      (history, as_of) = (draft.history(), 7 - seed % 5)
      warnings = book_for(history, as_of).warnings.map(warning => warning.message)
      expect warnings.filter(message => message.contains("booked")).sorted()
        == repeat_warnings(cases_of(history, as_of))
    }
  }
}

// Takes the moves of one reference. Whether it was a number's own reversal that left it without
// one.
fn has_taken_back(moves: [Move], number: Claim) -> Bool {
  held_before = List.filled_by(moves.size, at => holders_after(moves[..at]).has(number))
  last = held_before.find_last_where(was_held => was_held) else return false
  moves[last].number == number and not holders_after(moves).has(number)
}

// Takes one coverage's states.
fn reissue_warnings(states: [State]) -> List<Text> {
  payments = states
    .filter_map(state => state.step.move())
    .group_by(move => move.id)
    .values()
    .filter(moves => moves[0].id.0 is :payment and moves[0].amount > 0 and stands(moves))
  var warnings = List<Text>()
  for number in Claim.all {
    amounts =
      payments.filter(moves => holders_after(moves).has(number)).map(moves => moves[0].amount)
    for moves in payments {
      if not has_taken_back(moves, number) or not amounts.has(moves[0].amount) { continue }
      reference = "{states[0].step.cover.name}{moves[0].id.1}".upper_ascii()
      warnings.push(
        "{number.name.upper_ascii()} reversed payment {reference} and may have reissued it, "
          + "but another number's copy still counts"
      )
    }
  }

  warnings
}

test "each payment that a number may have reissued gets one warning, and no other does" {
  var total = 0
  for seed in 0..1500 {
    (history, as_of) = (generated.reissue_draft(seed).history(), 7 - seed % 3)
    warnings = book_for(history, as_of).warnings.map(warning => warning.message)
    due = cases_of(history, as_of).flat_map(case => case.covers.flat_map(reissue_warnings))
    expect warnings.filter(message => message.contains("reissued")).sorted() == due.sorted()
    total += due.size
  }

  expect total > 100
}

test "the named claims and the others add up to each movement" (draft: Draft, top: Pick) {
  rebuilt = book_for(draft.history(), as_of: 6)
  for year in rebuilt.years {
    for movement in movements.find_large(year, rebuilt.as_of, :amount(50), top) {
      expect (movement.named + movement.others).sum(part => part.change.cost())
        == movement.after.balance.cost() - movement.before.balance.cost()
    }
  }
}

// Returns the report, or none if the log is refused.
fn report_for(text: Str) -> Text? {
  rebuilt = book.rebuild(log_file.parse(text), day("2023-12-31")) catch _ { return none }
  report_view.report(rebuilt, :share(10), 5)
}

test "rows in any order never cause a panic" (draft: Draft, are_opened: Bool) {
  var steps = List<Step>()
  for number in Claim.all {
    for cover in Cover.all {
      if are_opened { steps.push(Step { day: 0, number, cover, act: :open }) }
    }
  }

  _ = report_for(History { steps: steps + draft.steps, links: draft.links }.log())
}

const example: [u8] = embed "../examples/log.csv"

test "a damaged log never causes a panic" (position: u16, new_byte: u8?) {
  var bytes = copy example
  at = Int(position) % bytes.size
  if new_byte is some(byte) { bytes[at] = byte } else { bytes.truncate(at) }
  _ = report_for(bytes.utf8_lossy())
}
