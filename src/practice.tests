import ./calendar { day }
import ./trainee { left_alone }

test "a report is filed every eight hours" {
  expect left_alone(1, 8 * hour - 1).reports.is_empty()

  practice = left_alone(1, day)
  expect practice.reports.map(each => "{each.name()} {each.start / hour} {each.minutes}")
    == ["morning 6 480", "evening 14 480", "night 22 480"]
  expect practice.shift.start == 30 * hour and practice.shift.minutes == 0
}

test "on the first day the default controls meet the permit, but waste power at night" {
  reports = left_alone(1, day).reports
  expect reports.map(each => each.verdict()) == [:good, :good, :costly]
  expect reports.all(each => each.kilowatt_hours() == 240 and 100 < each.clarity() < 200)
}

test "a change counts from the minute that it's made" {
  var practice = left_alone(1, 4 * hour)
  practice.turn(:air, :up)
  practice.run(4 * hour)
  expect practice.reports[0].kilowatt_hours() == 4 * 30 + 4 * 65 / 2
}

// This reads the gauges every minute, as the trainee sees them, and keeps its own totals.
test "a report agrees with the gauges, through a storm" (seed: Seed, air: controls.Notch) {
  var practice = left_alone(seed, 16 * hour)
  trainee.set_controls(edit practice, Controls { air })

  for _ in 0..9 {
    var liters = 0, waste = 0.0, budget = 0.0
    for _ in 0..8 * hour {
      (sewage, clarity) = (practice.sewage(), practice.reading().clarity)
      lost = practice.plant.ledger.overflowed
      practice.run(1)

      to_river = (sewage.flow - 2000) / 60
      expect clarity == report.clarity(practice.plant.ledger.overflowed - lost, to_river)
      liters += to_river
      waste += F64(to_river) * practice.reading().waste_out
      budget += (8.0 + 0.35 * F64(sewage.waste_grams_an_hour) / 1000.0) / 60.0
      budget += 0.04 * F64(sewage.flow) / 1000.0 / 60.0
    }

    shift = practice.reports[practice.reports.size - 1]
    expect shift.liters_out == liters and shift.kilowatt_hours() == 40 + 20 * air
    expect F64(shift.waste_out()) == (waste / F64(liters)).round()

    // It's rounded down, by up to 2 W in each minute and then to a whole kWh.
    expect -0.001 < budget - F64(shift.budget_kilowatt_hours()) < 1.017
  }
}

type Minutes = Int where 0 <= it <= 600
type Move = turn(Control, Turn) | call_tanker | wait(Minutes)

fn played(seed: Seed, moves: [Move]) -> Practice {
  var practice = Practice.new(seed)
  for move in moves {
    match move {
      :turn(control, turn) => practice.turn(control, turn)
      :call_tanker => practice.call_tanker()
      :wait(minutes) => practice.run(minutes)
    }
  }

  practice
}

test "the reports add up to the plant's ledger, and to all the time that has passed" (
  seed: Seed,
  moves: List<Move>,
) {
  practice = played(seed, moves)
  var total = practice.shift.ledger
  for each in practice.reports { total = total.plus(each.ledger) }
  expect total == practice.plant.ledger
  expect practice.now == 6 * hour + practice.reports.size * 8 * hour + practice.shift.minutes
}

fn Practice.with_no_call_waiting(self) -> Practice { Practice { ..self, is_tanker_called: false } }

test "a practice as it was at any minute is the one that stopped there" (
  seed: Seed,
  earlier: List<Move>,
  later: List<Move>,
) {
  stopped = played(seed, earlier)
  whole = played(seed, earlier + [Move.wait(1)] + later)
  var again = whole.as_it_was(stopped.now)
  expect again == stopped.with_no_call_waiting()

  again.replay(whole, whole.now)
  expect again == whole.with_no_call_waiting()
}

test "a season at each extreme of the controls leaves every gauge readable" {
  var practice = Practice.new(3)
  for control in Control.all { trainee.turn_fully(edit practice, control, each(Turn.all)) }
  practice.run(90 * day)
  expect practice.reports.size == 270
  expect practice.reports.all(shift => 0 <= shift.clarity() <= 240 and 0 <= shift.waste_out() < 300)
  expect gauges.Gauge.all.all(gauge => 0.0 <= practice.reading().value(gauge) < 20_000.0)
}

test "a minute with the tanker is the same as one without, but for the load at its end" (
  seed: Seed,
  moves: List<Move>,
) {
  var without = played(seed, moves)
  while without.tanker() is not :ready or without.shift.minutes == 8 * hour - 1 { without.run(1) }

  var called = copy without
  called.call_tanker()
  expect called.tanker() is :called and called.reading() == without.reading()

  without.run(1)
  called.run(1)
  var emptied = copy without.plant
  load = emptied.load_tanker()
  expect called.tanker() is :gone and called.plant == emptied

  (mine, theirs) = (called.shift, without.shift)
  expect mine.ledger == theirs.ledger.plus(load)
  expect mine.liters_out == theirs.liters_out and mine.watt_minutes == theirs.watt_minutes
}

test "however often it's called, the tanker comes once a shift, even after shifts without it" {
  var practice = left_alone(1, day)
  trainee.turn_fully(edit practice, :discard, :down)
  for _ in 0..day {
    practice.call_tanker()
    practice.run(1)
  }

  practice.run(day)
  expect practice.reports[3..].map(each => each.ledger.discarded)
    == [200_000, 200_000, 200_000, 0, 0, 0]
  expect practice.reports.map(each => each.had_tanker) == List.filled_by(9, at => 3 <= at < 6)
}
