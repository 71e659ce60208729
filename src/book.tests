import random
import ./claim_view
import ./generated { Kind, Pick }
import ./helpers { book_of, day, log_of, problems_in }
import ./report_view
import ./selection

test "a later link holds at every date, but later transactions are left out" {
  rebuilt = book_of(
    [
      "2021-01-05,A,glass,open,,,2020-12-31",
      "2021-01-05,A,rental,open",
      "2021-01-05,A,rental,estimate,50",
      "2021-01-06,A,glass,payment,100,P1",
      "2021-01-07,B,glass,open,,,2020-12-31",
      "2021-01-07,B,glass,payment,100,P1",
      "2021-01-08,A,glass,payment,7,P2",
      "2022-01-01,B,,link,,,,A",
      "2022-01-01,C,glass,open,,,2021-01-01",
    ],
    as_of: "2021-01-07",
  )
  [year] = rebuilt.years else panic("there's one accident year")
  expect year.year == 2020
  expect year.accidents.map(accident => accident.name()) == ["A+B"]
  expect year.balance_at(day("2021-01-04")) == Balance {}
  expect year.balance_at(day("2021-01-05")) == Balance { reserve: 50 }
  expect year.balance_at(day("2030-01-01")) == Balance { paid: 100, reserve: 50 }
}

test "each accident's first problem is reported" {
  rows: List<Str> = [
    "2021-01-05,A,glass,close,,,2021-01-01",
    "2021-01-06,A,glass,close",
    "2021-01-05,B,glass,reopen,,,2021-01-01",
  ]
  expect problems_in(() => { _ = book_of(rows, "2021-12-31") })
    == ["2: A hasn't opened glass yet", "4: B hasn't opened glass yet"]
}

test "a lone claim's money is either counted or warned of, whatever references it uses" (
  transfers: List<(Kind, Pick)>,
) {
  amounts = transfers.map(((_, pick)) => 10 + pick)
  var rows: List<Text> = ["2021-01-01,A,glass,open,,,2021-01-01"]
  for at, (kind, pick) in transfers {
    rows.push("2021-01-02,A,glass,{kind.name},{amounts[at]},P{pick}")
  }

  rebuilt = book_of(rows.map(row => row[..]), "2021-12-31")
  balance = rebuilt.years[0].balance_at(rebuilt.as_of)
  warned_of = rebuilt.warnings.sum(warning => amounts[warning.line - 3])
  expect (balance.paid + balance.recovered).units == 100 * (amounts.sum() - warned_of)
}

// A row of one reference, for 9 or -9.
data Move { number: Text, amount: Int }

// Every order of up to six such rows, under two linked numbers.
fn every_order() -> List<List<Move>> {
  var orders = List<List<Move>>()
  for size in 1..=6 {
    for code in 0..4.pow(size) {
      digits = List.filled_by(size, at => code / 4.pow(at) % 4)
      orders.push(digits.map(n => Move { number: ["A", "B"][n / 2], amount: [9, -9][n % 2] }))
    }
  }

  orders
}

// What the moves count for, or why they're refused. The first is on line 4.
fn outcome(kind: Kind, moves: [Move]) -> Text {
  steps = moves.map(move => "{move.number} {kind.name} {move.amount} X").join(", ")
  rebuilt = rebuild(log_of("A open, B open; {steps}"), day("2021-12-31")) catch bad {
    return "{bad.problems[0].line}: {bad.problems[0].message}"
  }

  balance = rebuilt.years[0].balance_at(rebuilt.as_of)
  "{balance.paid + balance.recovered}"
}

test "no order loses a booking, when each of the other bookings has its own number's reversal" {
  kind = each(Kind.all)
  for moves in every_order() {
    of_a = moves.filter(move => move.number == "A")
    if of_a.sum(move => move.amount) != 9 or moves.sum(move => move.amount) != 9 { continue }

    // If B begins by reversing a booking of A's, that's an outright void.
    first_of_b = moves.first_where(move => move.number == "B")
    if moves[0].amount > 0 and first_of_b?.amount == some(-9) { continue }
    seen = outcome(kind, moves)
    if not seen.ends_with("before it's booked") { expect seen == "9.00" }
  }
}

test "rows are refused just where the positive ones overtake a negative first" {
  kind = each(Kind.all)
  for moves in every_order() {
    totals = List.filled_by(moves.size, at => moves[..at + 1].sum(move => move.amount))
    seen = outcome(kind, moves)
    if totals[0] < 0 and totals.find(9) is some(at) {
      expect seen == "{at + 4}: {kind.name} X is reversed on line 4 before it's booked"
    } else {
      expect seen == "0.00" or seen == "{totals[0]}.00"
    }
  }
}

test "a claim that's reopened only for a recovery isn't renewed work, on any of its coverages" {
  for seed in 0..300 {
    var rng = random.new(seed), rows = List<Text>()
    names = List.filled_by(1 + rng.below(6), at => "c{at}")
    recovering = rng.below(names.size)
    for at, name in names {
      closed = "2023-01-0{1 + rng.below(3)}"
      rows.push("2021-01-01,A,{name},open,,,2021-01-01")
      rows.push("2021-01-0{1 + rng.below(3)},A,{name},close")
      rows.push("2022-12-31,A,{name},{["open", "reopen"][rng.below(2)]}")
      rows.push("2022-12-31,A,{name},estimate,{[0, 1, 40_000][rng.below(3)]}")
      if at == recovering { rows.push("{closed},A,{name},recovery,500,R1") }
      rows.push("{closed},A,{name},close")
    }

    var rebuilt = book_of(rows.map(row => row[..]), "2023-12-31")
    picked = names.filter(_ => seed % 2 == 0 or rng.below(2) == 0)
    selection.narrow(edit rebuilt, Set.of(picked))
    expect claim_view.reopenings(rebuilt).count("clerical: recovery only") == picked.size
    expect not report_view.report(rebuilt, :amount(0), 5).contains("reopened")
    if rebuilt.find("A") is some(accident) {
      expect claim_view.history(accident).count("clerical: recovery only") == picked.size
    }
  }
}
