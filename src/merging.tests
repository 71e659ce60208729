// Compares linked claims with the same claims taken apart. That needs no rule for copies, so it
// can't share a mistake with one.
import random
import ./helpers { replay }
import ./money { Balance }

const numbers: List<Text> = ["A", "B", "C"]

data Step { number: Text, what: Text }

// Each claim's rows make sense by themselves, since it only reverses what it has booked.
fn draw_steps(seed: Int) -> List<Step> {
  var rng = random.new(seed), steps = numbers.map(number => Step { number, what: "open" })
  for _ in 0..1 + rng.below(16) {
    (number, amount) = (numbers[rng.below(2 + seed % 2)], [30, 30, 7][rng.below(3)])
    booking = Step { number, what: "payment {amount} P{amount}" }
    steps.push(match rng.below(4) {
      0 => Step { number, what: "estimate {[0, 20, 100][rng.below(3)]}" }
      1 | 2 if steps.has(booking) => Step { number, what: "payment -{amount} P{amount}" }
      else => booking
    })
  }

  steps
}

fn together(steps: [Step]) -> Balance {
  replay(steps.map(step => "{step.number} {step.what}").join(", ")).balance
}

fn alone(steps: [Step], number: Str) -> Balance {
  together(steps.filter(step => step.number == number))
}

test "linked claims never cost more than they do apart" {
  for seed in 0..2000 {
    steps = draw_steps(seed)
    expect together(steps).cost() <= numbers.sum(number => alone(steps, number).cost())
  }
}

test "a link changes nothing for a claim that has the latest estimate and every payment" {
  for seed in 0..2000 {
    steps = draw_steps(seed)
    latest = steps.last_where(step => step.what.starts_with("estimate")) else continue
    (linked, own) = (together(steps), alone(steps, latest.number))
    if own.paid == linked.paid { expect linked == own }
  }
}
