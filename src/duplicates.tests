import ./helpers { log_of }

fn standings(steps: [Str]) -> Text {
  rows = log_of(steps.join(", ")).transactions
  var warnings = List<Remark>()
  entries = mark(rows, edit warnings) catch Remark(problem) {
    return "{problem.line}: {problem.message}"
  }

  entries
    .map(entry => match entry.standing {
      :counted | :voids(_, _) => "counted"
      :copy_of(original, _) => "copy of {original.line}"
      :repeat => "repeat"
      :redundant => "redundant"
    })
    .join(", ")
}

const a_pays = "A payment 100 P1"
const b_pays = "B payment 100 p1"
const a_reverses = "A payment -100 P1"
const b_reverses = "B payment -100 P1"

test "a payment counts once, under however many numbers" {
  expect standings([a_pays, b_pays, a_pays, b_pays]) == "counted, copy of 2, repeat, repeat"
}

test "a copy is known however its reference was typed" {
  typed = each("chèque-1\u{a0}", "\u{200b}chèque-1", "CHÈQUE-1", "che\u{300}que-1")
  expect standings(["A payment 100 chèque-1", "B payment 100 {typed}"]) == "counted, copy of 2"
}

test "equal installments both count, and so does a recovery that quotes a payment's reference" {
  expect standings([a_pays, "B payment 100 P2", "A recovery 100 P1"]) == "counted, counted, counted"
}

test "moving a payment to the surviving claim doesn't lose it, in either order" {
  expect standings([a_pays, b_pays, a_reverses]) == "counted, copy of 2, redundant"
  expect standings([a_pays, a_reverses, b_pays]) == "counted, counted, counted"
}

test "a payment is void once every copy is reversed, and only once" {
  expect standings([a_pays, b_pays, b_reverses, b_reverses, a_reverses, a_reverses])
    == "counted, copy of 2, redundant, redundant, counted, redundant"
}

test "a linked claim can void a payment that it never booked" {
  expect standings([a_pays, b_reverses, a_reverses]) == "counted, counted, redundant"
}

test "reversing a copy that was already voided doesn't lose a later booking" {
  expect standings([a_pays, b_reverses, b_pays, a_reverses])
    == "counted, counted, counted, redundant"
}

test "a reference can't stand for two things" {
  expect standings([a_pays, each("B payment 100.01 P1", "B payment 100 P1 on rental")])
    == "3: payment P1 has another amount or coverage on line 2"
}

test "correcting a double entry doesn't lose the payment, and a second reversal voids it" {
  expect standings([a_pays, a_pays, a_reverses]) == "counted, repeat, redundant"
  expect standings([a_pays, a_pays, a_reverses, a_reverses])
    == "counted, repeat, redundant, counted"
}

const a_reissues = "A payment 100 P9"

fn lines_of_reissues(steps: [Str]) -> List<Int> {
  rows = log_of(steps.join(", ")).transactions
  var warnings = List<Remark>()
  _ = mark(rows, edit warnings)
  warnings.filter(each => each.message.contains("reissued")).map(each => each.line)
}

test "a possible reissue is warned of once, where its number's last booking was taken back" {
  expect lines_of_reissues([a_pays, a_pays, b_pays, a_reverses, a_reverses, a_reissues]) == [6]
  expect lines_of_reissues([a_pays, b_pays, a_reverses, a_reverses, a_reissues]) == [4]
  expect lines_of_reissues([a_reissues, a_pays, b_pays, a_reverses, a_pays, a_reverses]) == [7]
  expect lines_of_reissues([a_pays, a_reverses, a_reissues, b_pays]) == [3]
}

test "a number whose booking another voided has reversed nothing" {
  expect lines_of_reissues([a_pays, b_reverses, b_pays, a_reverses, a_reissues]) == []
}
