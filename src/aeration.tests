const ordinary_feed = Feed { flow: 300_000, waste_grams_an_hour: 44_000.0 }
const no_food = Feed { flow: 300_000, waste_grams_an_hour: 0.0 }

fn working_tank() -> AerationTank { AerationTank.new(4_000_000, 12.0, 2.0) }

// Runs a working tank, and gives it back every microbe that leaves. Returns it and its last minute.
fn after_hours(hours: Int, feed: Feed, air: AirPercent) -> (AerationTank, Minute) {
  var tank = working_tank(), last = Minute { grown: 0, decayed: 0, floc: 0, specks: 0 }
  for _ in 0..hours * 60 {
    last = tank.bubble(feed, air)
    tank.take_back(last.floc + last.specks)
  }

  (tank, last)
}

test "fed and aired, the microbes grow and eat nine tenths of the waste" {
  (tank, last) = after_hours(24, ordinary_feed, 50)
  expect tank.microbes > 4_300_000 and 1.5 < tank.oxygen < 4.0

  // If none were eaten, the tank would hold 147 mg/L.
  expect tank.waste < 14.7 and last.grown > last.decayed
}

test "without food they stop growing and dwindle" {
  (tank, last) = after_hours(24, no_food, 50)
  expect last.grown == 0 and 3_700_000 < tank.microbes < 3_800_000
}

test "without air they stop eating and die faster" {
  (tank, last) = after_hours(24, ordinary_feed, 0)
  expect last.grown == 0 and tank.waste > 140.0 and tank.microbes < 3_400_000
}

// The ledger's claims take this as given.
test decay_pace {
  0.0 => 300
  0.5 => 150
  2.0 => 108
  9.0 => 100
}

test "more air gives more oxygen" (air: AirPercent) {
  if air == 100 { return }
  expect after_hours(2, ordinary_feed, air).0.oxygen
    < after_hours(2, ordinary_feed, air + 1).0.oxygen
}

test "floc falls apart when it's starved, choked or torn by the air" {
  healthy = after_hours(6, ordinary_feed, 50).1.specks
  expect after_hours(6, no_food, 50).1.specks > 2 * healthy
  expect after_hours(6, ordinary_feed, 10).1.specks > 2 * healthy
  expect after_hours(6, ordinary_feed, 100).1.specks > 2 * healthy
}

// Waste, oxygen and air. Each cause starts at its own level, and they add up.
test specks_per_million {
  6.0, 1.0, 60  => 2000
  6.0, 1.0, 65  => 2500
  3.0, 1.0, 60  => 5000
  6.0, 0.5, 60  => 5000
  0.0, 0.0, 100 => 18_000
}

test "microbes leave with the water" {
  var tank = working_tank()

  // 960 m³ an hour is a hundredth of the tank a minute.
  minute = tank.bubble(Feed { ..no_food, flow: 960_000 }, 50)
  expect minute.floc + minute.specks == (4_000_000 + minute.grown - minute.decayed) / 100
}

test "levels stay physical for any population and feed" (
  grams: u32,
  steps: List<(ThroughFlow, u16, AirPercent)>,
) {
  var tank = AerationTank.new(grams, 12.0, 2.0)
  for (flow, waste_kg, air) in steps {
    _ = tank.bubble(Feed { flow, waste_grams_an_hour: F64(waste_kg) * 1000.0 }, air)
    expect 0.0 <= tank.oxygen <= saturated_oxygen and tank.waste >= 0.0
  }
}
