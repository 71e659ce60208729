// Compares linked claims with the same claims taken apart. That needs no rule for copies, so it
// can't share a mistake with one.
import random
import ./helpers { book_of, reopened_periods, replay, verdicts }
import ./money { Balance }

const numbers: List<Text> = ["A", "B", "C"]

data Step { number: Text, what: Text }

// Each claim's rows make sense by themselves, since it only reverses what it has booked.
fn draw_steps(seed: Int) -> List<Step> {
  var rng = random.new(seed), steps = numbers.map(number => Step { number, what: "open" })
  for _ in 0..1 + rng.below(16) {
    (number, amount) = (numbers[rng.below(2 + seed % 2)], [30, 30, 7][rng.below(3)])
    booking = Step { number, what: "payment {amount} P{amount}" }
    steps.push(match rng.below(4) {
      0 => Step { number, what: "estimate {[0, 20, 100][rng.below(3)]}" }
      1 | 2 if steps.has(booking) => Step { number, what: "payment -{amount} P{amount}" }
      else => booking
    })
  }

  steps
}

fn together(steps: [Step]) -> Balance {
  replay(steps.map(step => "{step.number} {step.what}").join(", ")).balance
}

fn alone(steps: [Step], number: Str) -> Balance {
  together(steps.filter(step => step.number == number))
}

test "linked claims never cost more than they do apart" {
  for seed in 0..2000 {
    steps = draw_steps(seed)
    expect together(steps).cost() <= numbers.sum(number => alone(steps, number).cost())
  }
}

test "a link changes nothing for a claim that has the leading estimate and every payment" {
  for seed in 0..2000 {
    steps = draw_steps(seed)
    var in_force = List<Step>()
    for step in steps {
      if not step.what.starts_with("estimate") { continue }
      in_force.retain(each => each.number != step.number)
      in_force.push(step)
    }

    leading =
      (in_force.last_where(step => step.what != "estimate 0") else in_force.last()) else continue
    (linked, own) = (together(steps), alone(steps, leading.number))
    if own.paid == linked.paid { expect linked == own }
  }
}

test "a duplicate whose last word is zero leaves another's estimate as if it had made none" {
  for seed in 0..2000 {
    steps = draw_steps(seed)
    others = steps.filter(step => step.number != "B" or not step.what.starts_with("estimate"))
    own = others.last_where(step => step.number == "A" and step.what.starts_with("estimate"))
    if own is none or own?.what == some("estimate 0") { continue }
    expect together(steps + [Step { number: "B", what: "estimate 0" }]) == together(others)
  }
}

test "all that a duplicate's copies add to reissued checks is warned of, at the lines of the voids" {
  amounts = [30, 30, 7]
  for seed in 0..500 {
    var rng = random.new(seed), issues = [0, 0, 0]
    var rows: List<Text> = ["A,glass,open,,,2021-01-01", "B,glass,open,,,,A"]
    for at, amount in amounts { rows.push("A,glass,payment,{amount},P{at}-0") }
    var voided_on = Map<Int, Int>()
    for _ in 0..rng.below(12) {
      at = rng.below(amounts.size)
      check = "{amounts[at]},P{at}-{issues[at]}"
      if rng.below(2) == 0 { rows.push("B,glass,payment,{check}") }
      rows.push("A,glass,payment,-{check}")
      voided_on[rows.size + 1] = amounts[at]
      issues[at] += 1
      rows.push("A,glass,payment,{amounts[at]},P{at}-{issues[at]}")
      if rng.below(2) == 0 {
        rows.push("B,glass,payment,{["", "-"][rng.below(2)]}{check}")
      }
    }

    dated = rows.map(row => "2021-01-01,{row}")
    rebuilt = book_of(dated.map(row => row[..]), "2021-12-31")
    warned_of = rebuilt.warnings
      .filter(warning => warning.message.contains("reissued"))
      .sum(warning => voided_on[warning.line])
    expect rebuilt.years[0].balance_at(rebuilt.as_of).paid.units
      == 100 * (amounts.sum() + warned_of)
  }
}

// A step of a reopening, and how many days after the claim was settled it comes.
data Event { day: Int, step: Text }

fn steps_of(events: [Event]) -> Text {
  events
    .sorted_by(event => event.day)
    .group_by(event => event.day)
    .map((_, one_day) => one_day.map(event => event.step).join(", "))
    .join("; ")
}

fn real_reopenings(events: [Event]) -> Int {
  verdicts(steps_of(events)).count(cause => cause is :renewed_work)
}

// Takes the first step, and some of the others.
fn draw_events(edit rng: random.Rng, steps: [Str]) -> List<Event> {
  var events = List<Event>(), day = rng.below(3)
  for at, step in steps {
    if at == 0 or rng.below(2) == 0 { events.push(Event { day, step }) }
    if rng.below(3) == 0 { day += 1 }
  }

  events
}

test "a duplicate that pays nothing new neither makes a real reopening nor hides one" {
  for seed in 0..2000 {
    var rng = random.new(seed)
    own = draw_events(edit rng, [
      "A reopen", "A estimate 5", "A recovery 50 R1", "A payment 5 P2", "A close", "A close",
    ])
    other = draw_events(edit rng, ["B open", "B estimate 90", "B payment 80 P1", "B close"])
    expect real_reopenings(own + other) == real_reopenings(own)
    expect real_reopenings(other + own) == real_reopenings(own)
  }
}

// Puts the steps anywhere among the events, in their own order.
fn scatter(edit rng: random.Rng, edit events: List<Event>, steps: [Str]) {
  var at = 0, day = rng.below(4)
  for step in steps {
    at += rng.below(events.size - at + 1)
    events.insert(at, Event { day, step })
    at += 1
    day += rng.below(4)
  }
}

test "duplicates that only open and close turn no verdict, wherever the money moves" {
  transfers: List<Str> = [
    "A payment 5 P2", "A payment -80 P1", "A recovery 50 R1", "D payment 7 P3", "D recovery 9 R2",
  ]
  for seed in 0..4000 {
    var rng = random.new(seed), own = draw_events(edit rng, ["A reopen", "A estimate 5", "A close"])
    day = own[own.size - 1].day
    if rng.below(2) == 0 { own.push(Event { day, step: "A reopen" }) }
    if rng.below(4) > 0 { own.push(Event { day: day + rng.below(2), step: "A close" }) }
    for step in transfers {
      if rng.below(2) == 0 { scatter(edit rng, edit own, [step]) }
    }

    var all = copy own
    scatter(edit rng, edit all, ["B open", "B close"])
    if rng.below(2) == 0 { scatter(edit rng, edit all, ["C open", "C close"]) }
    expect real_reopenings(all) == real_reopenings(own)
    for period in reopened_periods(steps_of(all)) {
      if period.number == "A" { expect verdicts(steps_of(own)) == [period.cause] }
    }
  }
}
