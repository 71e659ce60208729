// Compares the triangles of generated logs with a slow model, which is written from the README and
// calls none of the program's code.
import ./book
import ./helpers { day, header }
import ./log_file
import ./movements
import ./report_view
import ./triangle { Measure }
import ./triangle_view

// a and b are linked. c is another accident in their year.
table Claim | accident: Int | year: Int {
  a         | 0             | 2020
  b         | 0             | 2020
  c         | 1             | 2020
  d         | 2             | 2019
}

type Cover = glass | injury

// The k-th reference always has the k-th amount.
type Pick = Int where 0 <= it < 3

const cents: [Int; 3] = [0, 3001, 10_050]
const days: List<Text> = ["2020-12-30", "2020-12-31", "2021-01-01", "2021-12-31", "2022-06-30"]

type Act = open | close | estimate(Pick) | pay(Pick) | void(Pick) | recover(Pick)
type Day = Int where 0 <= it < 5

data Step { day: Day, number: Claim, cover: Cover, act: Act }

// Opens everything first. Then it adds whatever a step needs to be valid: a reopening before an
// estimate, and a payment before its reversal.
fn valid_history(steps: [Step]) -> List<Step> {
  var history = List<Step>()
  for number in Claim.all {
    for cover in Cover.all { history.push(Step { day: 0, number, cover, act: :open }) }
  }

  for step in steps.sorted_by(each => each.day) {
    if step.act is :estimate(_) { history.push(Step { ..step, act: :open }) }
    if step.act is :void(pick)
        and not history.any(each => each == Step { ..step, day: each.day, act: :pay(pick) }) {
      history.push(Step { ..step, act: :pay(pick) })
    }

    history.push(step)
  }

  history
}

fn dollars(amount: Int) -> Text {
  "{if amount < 0 { "-" } else { "" }}{amount.abs() / 100}.{(amount.abs() % 100).zero_pad(2)}"
}

// The days are written newest first, since a log needn't be sorted.
fn log_of(history: [Step]) -> Text {
  var text = "{header}\n2022-06-30,b,,link,,,,a\n"
  for step in history.sorted_by(each => -each.day) {
    what: Text = match step.act {
      :open => "open,,"
      :close => "close,,"
      :estimate(pick) => "estimate,{dollars(cents[pick])},"
      :pay(pick) => "payment,{dollars(cents[pick])},{step.cover.name}{pick}"
      :void(pick) => "payment,{dollars(-cents[pick])},{step.cover.name}{pick}"
      :recover(pick) => "recovery,{dollars(cents[pick])},{step.cover.name}{pick}"
    }

    text.add(
      "{days[step.day]},{step.number.name},{step.cover.name},{what},{step.number.year}-07-01,\n"
    )
  }

  text
}

data Guess { number: Claim, left: Int, unseen: List<Int>, closed_on: Int? = none }

// Takes the steps of one coverage of one accident.
fn model_figure(steps: [Step], measure: Measure) -> Int {
  var held = List<(Claim, Int)>(), seen = List<(Claim, Int)>(), guesses = List<Guess>()
  for step in steps {
    paid_before = cents_held(held)
    match step.act {
      :open => for edit guess in guesses {
        if guess.number == step.number and guess.closed_on == some(step.day) {
          guess.closed_on = none
        }
      }
      :close => for edit guess in guesses {
        if guess.number == step.number and guess.closed_on is none { guess.closed_on = step.day }
      }
      :estimate(pick) => {
        guesses.retain(guess => guess.number != step.number)
        unseen = held.map(each => each.1).filter(each => not seen.has((step.number, each)))
        guesses.push(Guess { number: step.number, left: cents[pick], unseen })
      }
      :pay(pick) => {
        is_copy = held.any(each => each.1 == pick) and not seen.has((step.number, pick))
        for edit guess in guesses {
          if is_copy and guess.number == step.number and guess.unseen.has(pick) {
            guess.left -= cents[pick]
          }
        }

        held.push((step.number, pick))
        seen.push((step.number, pick))
      }
      :void(pick) => held.retain(each => each != (step.number, Int(pick)))
      :recover(_) => {}
    }

    seen.retain(((_, pick)) => held.any(each => each.1 == pick))
    for edit guess in guesses {
      guess.left -= cents_held(held) - paid_before
      guess.unseen.retain(pick => held.any(each => each.1 == pick))
    }
  }

  recovered =
    [0, 1, 2].filter(pick => steps.any(step => step.act == :recover(pick))).sum(pick => cents[pick])
  reserve = max(guesses.last_where(guess => guess.closed_on is none)?.left else 0, 0)
  match measure {
    :paid => cents_held(held)
    :recovered => recovered
    :reserve => reserve
    :cost => cents_held(held) - recovered + reserve
  }
}

fn cents_held(held: [(Claim, Int)]) -> Int {
  Set.of(held.map(each => each.1)).keys().sum(pick => cents[pick])
}

fn model_cell(history: [Step], year: Int, valued: Int, measure: Measure) -> Text {
  if valued > 2022 { return "" }
  known = history.filter(step => step.number.year == year and days[step.day] <= "{valued}-12-31")
  groups = known.group_by(step => (step.number.accident, step.cover))
  dollars(groups.values().sum(steps => model_figure(steps, measure)))
}

// With `is_crowded`, every step falls on one coverage of the two linked claims.
test "every cell matches the model" (steps: List<Step>, is_crowded: Bool) {
  history = valid_history(steps.map(step => {
    if is_crowded {
      Step { ..step, number: Claim.all[Int(step.number) % 2], cover: :glass }
    } else {
      step
    }
  }))

  rebuilt = book.rebuild(log_file.parse(log_of(history)), day("2022-06-30"))
  for measure in Measure.all {
    var expected = "Year,12,24,36,48\n"
    for year in 2019..=2020 {
      cells = List.filled_by(4, age => model_cell(history, year, year + age, measure))
      expected.add("{year},{cells.join(",")}\n")
    }

    expect triangle_view.as_csv(rebuilt, measure) == expected
  }
}

test "the named claims and the others add up to each movement" (steps: List<Step>, top: Pick) {
  rebuilt = book.rebuild(log_file.parse(log_of(valid_history(steps))), day("2022-06-30"))
  for year in rebuilt.years {
    for movement in movements.find_large(year, rebuilt.as_of, :amount(50), top) {
      expect (movement.named + movement.others).sum(part => part.change.cost())
        == movement.after.balance.cost() - movement.before.balance.cost()
    }
  }
}

// Returns the report, or none if the log is refused.
fn report_for(text: Str) -> Text? {
  rebuilt = book.rebuild(log_file.parse(text), day("2023-12-31")) catch _ { return none }
  report_view.report(rebuilt, :share(10), 5)
}

test "rows in any order never cause a panic" (steps: List<Step>, are_opened: Bool) {
  openings = if are_opened { valid_history([]) } else { [] }
  _ = report_for(log_of(openings + steps))
}

const example: [u8] = embed "../examples/log.csv"

test "nor does a damaged log" (position: u16, new_byte: u8?) {
  var bytes = copy example
  at = Int(position) % bytes.size
  if new_byte is some(byte) { bytes[at] = byte } else { bytes.truncate(at) }
  _ = report_for(bytes.utf8_lossy())
}
