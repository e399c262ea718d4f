import ./calendar { day }

fn left_alone(seed: Seed, minutes: Int) -> Practice {
  var practice = Practice.new(seed)
  practice.run(minutes)
  practice
}

test "a report is filed every eight hours" {
  expect left_alone(1, 8 * hour - 1).reports.is_empty()

  practice = left_alone(1, day)
  expect practice.reports.map(each => "{each.name()} {each.start / hour} {each.minutes}")
    == ["morning 6 480", "evening 14 480", "night 22 480"]
  expect practice.shift.start == 30 * hour and practice.shift.minutes == 0
}

test "on the first day the default controls meet the permit, but waste power at night" {
  reports = left_alone(1, day).reports
  expect reports.map(each => each.verdict()) == [:good, :good, :costly]
  expect reports.all(each => each.kilowatt_hours() == 240 and 100 < each.clarity() < 200)
}

test "a change counts from the minute that it's made" {
  var practice = left_alone(1, 4 * hour)
  practice.turn(:air, :up)
  practice.run(4 * hour)
  expect practice.reports[0].kilowatt_hours() == 4 * 30 + 4 * 65 / 2
}

type Minutes = Int where 0 <= it <= 600
type Move = turn(Control, Turn) | wait(Minutes)

test "the reports add up to the plant's ledger, and to all the time that has passed" (
  seed: Seed,
  moves: List<Move>,
) {
  var practice = Practice.new(seed)
  for move in moves {
    match move {
      :turn(control, turn) => practice.turn(control, turn)
      :wait(minutes) => practice.run(minutes)
    }
  }

  var total = practice.shift.ledger
  for each in practice.reports { total = total.plus(each.ledger) }
  expect total == practice.plant.ledger
  expect practice.now == 6 * hour + practice.reports.size * 8 * hour + practice.shift.minutes
}

test "a season at each extreme of the controls leaves every gauge readable" {
  var practice = Practice.new(3)
  for control in Control.all {
    turn = each(Turn.all)
    for _ in 0..controls.top_notch { practice.turn(control, turn) }
  }

  practice.run(90 * day)
  expect practice.reports.size == 270
  expect practice.reports.all(shift => 0 <= shift.clarity() <= 240 and 0 <= shift.waste_out() < 300)
  expect gauges.Gauge.all.all(gauge => 0.0 <= practice.reading().value(gauge) < 20_000.0)
}
