// Makes valid logs from generated steps. It calls none of the program's code.
import random
import ./helpers { header }

// Each claim number gives the year of its accident.
pub table Claim | year: Int {
  a             | 2020
  b             | 2020
  c             | 2020
  d             | 2019
}

pub type Cover = glass | injury
pub type Kind = payment | recovery

// The k-th reference always has the k-th amount. Two are equal, as when a check is reissued.
pub type Pick = Int where 0 <= it < 4

pub const cents: [Int; 4] = [0, 3001, 10_050, 3001]

pub type Day = Int where 0 <= it < 8

pub const days: List<Text> = [
  "2020-12-30", "2020-12-31", "2021-01-01", "2021-06-30", "2021-12-31", "2022-01-01", "2022-06-30",
  "2022-12-31",
]

// Either sign can come first, and the other then reverses it.
pub type Act = open | reopen | close | estimate(Pick) | plus(Kind, Pick) | minus(Kind, Pick)

pub data Step { day: Day, number: Claim, cover: Cover, act: Act }

// With `is_crowded`, every step falls on one coverage of two linked claims.
pub data Draft { steps: List<Step>, links: List<(Claim, Claim)>, is_crowded: Bool }

// A valid log. Its steps are oldest first.
pub data History { steps: List<Step>, links: List<(Claim, Claim)> }

// Adds an opening only where a step needs one, so that a duplicate can turn up late. Leaves out a
// step that would be refused anyway.
pub fn Draft.history(self) -> History {
  var history = History { steps: [], links: if @is_crowded { [(:a, :b)] } else { @links } }
  for drawn in @steps.sorted_by(each => each.day) {
    var step = drawn
    if @is_crowded {
      step = Step { ..step, number: Claim.all[Int(step.number) % 2], cover: :glass }
    }

    shared = history.steps.filter(
      each => each.cover == step.cover and history.accident_of(each.number).has(step.number)
    )
    if is_reversed_first(shared + [step]) { continue }
    own = shared.filter(each => each.number == step.number)
    needs_opening = match step.act {
      :open => false
      :estimate(pick) if cents[pick] > 0 => not is_open(own)
      :estimate(_) | :close => not own.any(each => each.act is :open | :reopen)
      :reopen | :plus(_, _) | :minus(_, _) => shared.is_empty()
    }

    if needs_opening { history.steps.push(Step { ..step, act: :open }) }
    history.steps.push(step)
  }

  history
}

// Takes one coverage's steps. Whether the last one's reference begins below zero, and adds up to
// more.
fn is_reversed_first(steps: [Step]) -> Bool {
  :plus(kind, pick) = steps[steps.size - 1].act else return false
  amounts = steps
    .filter(step => step.act == :plus(kind, pick) or step.act == :minus(kind, pick))
    .map(step => if step.act is :plus(_, _) { cents[pick] } else { -cents[pick] })
  amounts[0] < 0 and amounts.sum() > 0
}

// Takes the steps of one claim number on one coverage.
pub fn is_open(steps: [Step]) -> Bool {
  steps.last_where(step => step.act is :open | :reopen | :close)?.act is some(:open | :reopen)
}

// All the numbers that a chain of links reaches from this one.
pub fn History.accident_of(self, number: Claim) -> List<Claim> {
  var reached: List<Claim> = [number]
  for _ in Claim.all {
    for (one, other) in @links {
      if reached.has(one) { reached.push_unique(other) }
      if reached.has(other) { reached.push_unique(one) }
    }
  }

  Claim.all.filter(each => reached.has(each))
}

// Generated lists are mostly short, and a reopening takes many steps on one coverage.
pub fn long_draft(seed: Int) -> Draft {
  var rng = random.new(seed), draft = Draft { steps: [], links: [], is_crowded: seed % 2 == 0 }
  for _ in 0..rng.below(4) {
    draft.links.push((Claim.all[rng.below(4)], Claim.all[rng.below(4)]))
  }

  for _ in 0..10 + rng.below(40) {
    (kind, pick) = (Kind.all[rng.below(2)], rng.below(3))
    act: Act = match rng.below(12) {
      0 => :open
      1 => :reopen
      2..=5 => :close
      6..=7 => :estimate(pick)
      8..=9 => :plus(kind, pick)
      10 => :plus(:payment, 1)
      else => :minus(kind, pick)
    }

    draft.steps.push(Step {
      day: rng.below(days.size),
      number: Claim.all[rng.below(4)],
      cover: Cover.all[rng.below(2)],
      act,
    })
  }

  draft
}

// Three linked claims that only estimate, and book or reverse one payment.
pub fn one_payment_draft(seed: Int) -> Draft {
  var rng = random.new(seed)
  acts: List<Act> = [:estimate(2), :plus(:payment, 1), :plus(:payment, 1), :minus(:payment, 1)]
  steps = List.filled_by(14, _ => Step {
    day: rng.below(days.size),
    number: Claim.all[rng.below(3)],
    cover: :glass,
    act: acts[rng.below(acts.size)],
  })

  Draft { steps, links: [(:a, :b), (:c, :b)], is_crowded: false }
}

// Claims that book and reverse references of equal amounts, and others. Three of them are linked.
pub fn reissue_draft(seed: Int) -> Draft {
  var rng = random.new(seed)
  steps = List.filled_by(40, _ => {
    kind: Kind = if rng.below(4) == 0 { :recovery } else { :payment }
    pick = [0, 1, 1, 1, 2, 3, 3, 3][rng.below(8)]
    Step {
      day: rng.below(days.size),
      number: Claim.all[rng.below(4)],
      cover: Cover.all[rng.below(1 + seed % 2)],
      act: if rng.below(5) < 3 { :plus(kind, pick) } else { :minus(kind, pick) },
    }
  })

  Draft { steps, links: [(:a, :b), (:c, :b)], is_crowded: false }
}

// Two linked claims that open and close both coverages at about the same times, and seldom pay.
pub fn reopening_draft(seed: Int) -> Draft {
  var rng = random.new(seed), steps = List<Step>()
  for start in 0..7 by 2 {
    usual = rng.below(2)
    for cover in Cover.all {
      kind: Kind = if rng.below(5) == 0 { :payment } else { :recovery }
      acts: List<Act> = [
        [Act.open, Act.reopen][rng.below(2)],
        :estimate(1),
        :plus(kind, rng.below(4)),
        :close,
      ]
      for act in acts {
        if act is :plus(_, _) and rng.below(2) == 0 { continue }
        number = Claim.all[if rng.below(10) == 0 { 1 - usual } else { usual }]
        day = if act is :close or rng.below(5) == 0 { start + 1 } else { start }
        steps.push(Step { day, number, cover, act })
      }
    }
  }

  Draft { steps, links: [(:a, :b)], is_crowded: false }
}

pub fn dollars(amount: Int) -> Text {
  "{if amount < 0 { "-" } else { "" }}{amount.abs() / 100}.{(amount.abs() % 100).zero_pad(2)}"
}

// The days are written newest first, since a log needn't be sorted. The links are booked after
// every other row, and each number gives its accident date on a link to itself.
pub fn History.log(self) -> Text {
  var text = "{header}\n"
  for (one, other) in @links { text.add("2023-01-01,{one.name},,link,,,,{other.name}\n") }
  for number in Claim.all {
    text.add("2023-01-01,{number.name},,link,,,{number.year}-07-01,{number.name}\n")
  }

  for step in @steps.sorted_by(each => -each.day) {
    what: Text = match step.act {
      :open => "open,,"
      :reopen => "reopen,,"
      :close => "close,,"
      :estimate(pick) => "estimate,{dollars(cents[pick])},"
      :plus(kind, pick) => "{kind.name},{dollars(cents[pick])},{step.cover.name}{pick}"
      :minus(kind, pick) => "{kind.name},{dollars(-cents[pick])},{step.cover.name}{pick}"
    }

    text.add("{days[step.day]},{step.number.name},{step.cover.name},{what},,\n")
  }

  text
}
