// A shift that sends out 1,000 liters a minute, with a power budget of 30 kW.
fn steady_shift(solids_per_liter: Int, waste_out: F64, watts: Int) -> Report {
  var report = Report.new(6 * hour, 5_000_000)
  meters = Meters { liters_out: 1000, waste_out, watts, budget_watts: 30_000 }

  for _ in 0..shift_length {
    entries = Ledger { overflowed: solids_per_liter }
    report.record(entries, report.closing_mass - solids_per_liter, meters, Decisions {})
  }

  report
}

test clarity {
  0, 1000    => 240
  10, 1000   => 120
  30, 1000   => 60
  2390, 1000 => 1
  0, 0       => 240
}

test budget_watts {
  Sewage { flow: 200_000, waste_grams_an_hour: 0 }      => 16_000
  Sewage { flow: 200_000, waste_grams_an_hour: 44_000 } => 31_400
  Sewage { flow: 600_000, waste_grams_an_hour: 44_000 } => 47_400
}

test "a report adds up clarity, waste, power and losses" {
  report = steady_shift(10, 12.0, 25_000)
  expect report.name() == "morning" and report.clarity() == 120 and report.waste_out() == 12
  expect report.kilowatt_hours() == 200 and report.budget_kilowatt_hours() == 240
  expect report.ledger.overflowed == 4800 and report.closing_mass == 4_995_200
}

test "a shift that's exactly at every limit is good, and one past any of them isn't" {
  expect steady_shift(30, 25.0, 30_000).verdict() == :good
  expect steady_shift(31, 25.0, 30_000).verdict() == :cloudy
  expect steady_shift(30, 26.0, 30_000).verdict() == :dirty
  expect steady_shift(30, 25.0, 30_125).verdict() == :costly
}

test "a shift is judged on the whole numbers that it shows" {
  expect steady_shift(30, 25.49, 30_124).verdict() == :good
  expect steady_shift(30, 25.51, 30_000).verdict() == :dirty
}

test "a breach of the permit counts before the power" {
  expect steady_shift(31, 26.0, 80_000).verdict() == :cloudy
  expect steady_shift(30, 26.0, 80_000).verdict() == :dirty
}

test "the average of the waste is by volume, and not by time" {
  var report = Report.new(0, 0)
  for (liters_out, waste_out) in [(9000, 10.0), (1000, 110.0)] {
    meters = Meters { liters_out, waste_out, watts: 0, budget_watts: 0 }
    report.record(Ledger {}, 0, meters, Decisions {})
  }

  expect report.waste_out() == 20
}
