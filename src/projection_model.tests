// Compares `project` with a slow model, which is written from the README and calls none of the
// program's code. Its claims are simple, but their accidents fall all through five years.
import random
import server/scenarios { run_command }
import ./generated { Cover, dollars }
import ./helpers { header }
import ./main as tool
import ./report_model { plain }

// Dates are texts, which compare as dates do. A February 29 that doesn't exist falls between the
// 28th and March 1, so it acts as the 28th.
data Row { date: Text, kind: Text, cents: Int }
data Loss { year: Int, date: Text, cover: Cover, reported: Text, rows: List<Row> }

// `tail` is in ten-thousandths, and `cap` is in cents.
data Wanted {
  year: Int,
  day: Text,
  is_paid: Bool,
  average: Int?,
  tail: Int,
  cover: Cover?,
  cap: Int?,
}

fn draw_day(edit rng: random.Rng, year: Int) -> Text {
  days = ["01-01", "02-28", "03-01", "06-30", "07-01", "12-31", "02-29"]
  days[rng.below(if year % 4 == 0 { 7 } else { 6 })]
}

fn draw_loss(edit rng: random.Rng) -> Loss {
  year = 2020 + rng.below(5)
  var dates: List<Text> = ["{year}-{draw_day(edit rng, year)}"], rows = List<Row>()
  for at in 0..1 + rng.below(8) {
    booked = year + rng.below(at + 2) / 2
    dates.push("{booked}-{draw_day(edit rng, booked)}")
  }

  dates.sort()
  kinds = ["estimate", "estimate", "payment", "payment", "recovery"]
  for date in dates[1..] {
    rows.push(Row { date, kind: kinds[rng.below(5)], cents: rng.below(300) })
  }

  Loss { year, date: dates[0], cover: Cover.all[rng.below(2)], reported: dates[1], rows }
}

fn draw_wanted(edit rng: random.Rng, is_capped: Bool) -> Wanted {
  year = 2023 + rng.below(2)
  Wanted {
    year,
    day: draw_day(edit rng, year),
    is_paid: rng.below(2) == 0,
    average: if rng.below(2) == 0 { none } else { 1 + rng.below(3) },
    tail: [10_000, 15_000, 1 + rng.below(100_000)][rng.below(3)],
    cover: Cover.all.get(rng.below(4)),
    cap: if is_capped { 1 + rng.below(400) } else { none },
  }
}

fn log_of(losses: [Loss]) -> Text {
  // These rows come after every as-of date, and make both coverages known.
  var text = "{header}\n"
  for cover in Cover.all { text.add("2025-01-01,Z,{cover.name},open,,,2025-01-01,\n") }
  for number, loss in losses {
    text.add("{loss.reported},{number},{loss.cover.name},open,,,{loss.date},\n")
    for at, row in loss.rows {
      text.add("{row.date},{number},{loss.cover.name},{row.kind},{dollars(row.cents)},R{at},,\n")
    }
  }

  text
}

fn value(losses: [Loss], date: Str, cap: Int?, is_paid: Bool) -> Int {
  losses.sum(loss => {
    var net = 0, reserve = 0
    for row in loss.rows.filter(each => each.date <= date) {
      match row.kind {
        "estimate" => reserve = row.cents
        "recovery" => net -= row.cents
        else => {
          net += row.cents
          reserve = max(reserve - row.cents, 0)
        }
      }
    }

    own = if is_paid { net } else { net + reserve }
    min(own, cap else own)
  })
}

// A year's values at the start and the end of a step.
fn values(losses: [Loss], year: Int, step: Int, wanted: Wanted) -> (Int, Int) {
  (start, end) = ("{year + step}-{wanted.day}", "{year + step + 1}-{wanted.day}")
  counted = losses.filter(loss => loss.year == year and loss.date <= start)
  (
    value(counted, start, wanted.cap, wanted.is_paid),
    value(counted, end, wanted.cap, wanted.is_paid),
  )
}

fn rounded(above: i128, below: i128) -> Int {
  Int((2 * above + if above < 0 { -below } else { below }) / (2 * below))
}

fn four_places(above: i128, below: i128) -> Text {
  units = rounded(10_000 * above, below)
  "{units / 10_000}.{(units % 10_000).zero_pad(4)}"
}

fn amounts(losses: [Loss], as_of: Str, cap: Int?, factor: Str, ultimate: Int) -> Text {
  (net, cost) =
    (value(losses, as_of, cap, is_paid: true), value(losses, as_of, cap, is_paid: false))
  "{[net, cost - net, cost].map(dollars).join(" ")} {factor} {dollars(ultimate)} {dollars(ultimate - cost)}"
}

// Returns the output, with any spacing, and the warnings.
fn model(all: [Loss], wanted: Wanted) -> (Text, Text) {
  as_of = "{wanted.year}-{wanted.day}"
  losses =
    all.filter(loss => loss.reported <= as_of and loss.cover == (wanted.cover else loss.cover))
  var text = wanted.cover.map(cover => "Coverages: {cover.name}\n") else "", warnings = ""
  if wanted.cap is some(cap) { text.add("Cap per accident: {dollars(cap)}\n") }
  if losses.is_empty() { return ("{text}No claims as of {as_of}.", "") }

  years = Set.of(losses.map(loss => loss.year)).keys().sorted()
  month = wanted.day[..2].to_int() else panic("a day begins with its month")
  text.add("Development of {if wanted.is_paid { "net paid" } else { "cost" }}, as of {as_of}\nYear")
  var used = List<(Int, Int)>()
  for step in 0..wanted.year - years[0] {
    name = "{month + 12 * step}-{month + 12 * step + 12}"
    var pairs = years
      .filter(year => year + step + 1 <= wanted.year)
      .map(year => values(losses, year, step, wanted))
    while wanted.average is some(most) and pairs.size > most { _ = pairs.remove(0) }
    sums = (pairs.sum(pair => pair.0), pairs.sum(pair => pair.1))
    is_missing = min(sums.0, sums.1) <= 0
    if is_missing {
      warnings.add("claims: warning: no factor for {name}, so 1 is used\n")
    }

    used.push(if is_missing { (1, 1) } else { sums })
    text.add(" {name}")
  }

  text.add(" Tail")
  for year in years.filter(each => each < wanted.year) {
    text.add("\n{year}")
    for step in 0..wanted.year - year {
      (earlier, later) = values(losses, year, step, wanted)
      text.add(if min(earlier, later) > 0 { " {four_places(later, earlier)}" } else { " -" })
    }
  }

  used.push((10_000, wanted.tail))
  text.add("\nUsed {used.map(pair => four_places(pair.1, pair.0)).join(" ")}\n")
  text.add("Year Age Net paid Reserve Cost Factor Ultimate IBNR\n")
  var total = 0
  for year in years {
    var above: i128 = 1, below: i128 = 1
    for (earlier, later) in used[wanted.year - year..] {
      above *= later
      below *= earlier
    }

    own = losses.filter(loss => loss.year == year)
    ultimate = rounded(above * value(own, as_of, wanted.cap, wanted.is_paid), below)
    total += ultimate
    age = month + 12 * (wanted.year - year)
    text.add(
      "{year} {age} {amounts(own, as_of, wanted.cap, four_places(above, below), ultimate)}\n"
    )
  }

  ("{text}Total {amounts(losses, as_of, wanted.cap, "", total)}", warnings)
}

// The options that `report` takes too.
fn Wanted.shared_options(self) -> Text {
  "--as-of {@year}-{@day}"
    + (@cover.map(cover => " --coverage {cover.name}") else "")
    + (@cap.map(cap => " --cap {dollars(cap)}") else "")
}

fn Wanted.options(self) -> Text {
  "{@shared_options()} --basis {if @is_paid { "paid" } else { "cost" }}"
    + " --tail {four_places(@tail, 10_000)}"
    + (@average.map(count => " --average {count}") else "")
}

fn for_each_case(count: Int, check: fn([Loss], Wanted)) {
  is_capped = each(false, true)
  scenarios.run(tool.main, autostart: false, () => {
    for seed in 0..count {
      var rng = random.new(seed)
      losses = List.filled_by(seed % 20, _ => draw_loss(edit rng))
      check(losses, draw_wanted(edit rng, is_capped))
    }
  })
}

test "the factors, the projection and the warnings match the model" with scenarios {
  for_each_case(400, (losses, wanted) => {
    ran = run_command("project - {wanted.options()}", input: log_of(losses))
    (output, warnings) = model(losses, wanted)
    expect plain(ran.stdout) == plain(output)
    expect ran.stderr == warnings
  })
}

// The cells of each line from a heading to the total, without their decimal points.
fn cells_under(heading: Str, output: Str) -> List<List<Text>> {
  lines = plain(output)
  start = lines.find_where(line => line.starts_with(heading)) else return []
  end = lines.find_where(line => line.starts_with("Total")) else panic("the table has a total")
  lines[start + 1..end + 1].map(line => line.words().map(word => word.replace(".", "")))
}

fn cents(cell: Str) -> Int { cell.to_int() else panic("the cell is an amount") }

test "as printed, each line adds up, and agrees with the report" with scenarios {
  for_each_case(100, (losses, wanted) => {
    log = log_of(losses)
    projected =
      cells_under("Year Age", run_command("project - {wanted.options()}", input: log).stdout)
    reported =
      cells_under("Year Paid", run_command("report - {wanted.shared_options()}", input: log).stdout)
    expect projected.map(line => line[0]) == reported.map(line => line[0])

    var sums = [0; 5]
    for at, line in projected {
      is_total = line[0] == "Total"
      columns = if is_total { [1, 2, 3, 4, 5] } else { [2, 3, 4, 6, 7] }
      figures = columns.map(column => cents(line[column]))
      [net_paid, reserve, cost, ultimate, ibnr] = figures else panic("there are five columns")
      [paid, recovered, reserved, incurred] =
        reported[at][1..].map(cell => cents(cell)) else panic("the report has four")
      expect ultimate == net_paid + reserve + ibnr
      expect (net_paid, reserve, cost) == (paid - recovered, reserved, incurred)
      if is_total { expect figures == sums }
      for column, figure in figures { sums[column] += figure }
    }
  })
}
