const dry = Sewage { flow: 200_000, waste_grams_an_hour: 44_000 }
const flood = Sewage { flow: 550_000, waste_grams_an_hour: 44_000 }

fn Plant.run_hours(edit self, hours: Int, sewage: Sewage, controls: Controls) {
  for _ in 0..hours * 60 { _ = @run_minute(sewage, controls) }
}

fn after_hours(hours: Int, sewage: Sewage, controls: Controls) -> Plant {
  var plant = Plant.new()
  plant.run_hours(hours, sewage, controls)
  plant
}

test "in dry weather the default controls hold the plant steady" {
  plant = after_hours(7 * 24, dry, Controls {})
  expect (plant.mass() - plant.opening_mass).abs() < plant.opening_mass / 20
  expect plant.waste_out < 20.0 and plant.settling.floc[0] == 0
}

test "a flood washes sludge over the rim, and the return pump saves much of it" {
  neglected = after_hours(16, flood, Controls {}).ledger.overflowed
  pumped = after_hours(16, flood, Controls { return_pump: 16 }).ledger.overflowed
  expect neglected > 300_000 and pumped < neglected / 5
}

test "with the return pump off, the microbes pile up in the settling tank" {
  plant = after_hours(24, dry, Controls { return_pump: 0 })
  expect plant.aeration.microbes < plant.mass() / 10 and plant.waste_out > 60.0
}

test "oxygen answers the air within the hour, and the river hours later" {
  usual = Controls {}
  cut = Controls { air: 4 }
  expect after_hours(1, dry, cut).aeration.oxygen < 0.5
  expect after_hours(1, dry, cut).waste_out < after_hours(1, dry, usual).waste_out + 2.0
  expect after_hours(12, dry, cut).waste_out > after_hours(12, dry, usual).waste_out + 25.0
}

test "every notch of air adds oxygen" {
  air = each(0..20)
  expect after_hours(1, dry, Controls { air }).aeration.oxygen
    < after_hours(1, dry, Controls { air: air + 1 }).aeration.oxygen
}

test "the population takes days to answer the discard pump" {
  doubled = Controls { discard: 8 }
  opening = Plant.new().mass()
  expect after_hours(8, dry, doubled).mass() > opening * 97 / 100
  expect after_hours(10 * 24, dry, doubled).mass() < opening * 80 / 100
}

type Hours = Int where 0 <= it <= 12

test "any sewage and any controls leave a sound plant" (
  spells: List<(Hours, SewageFlow, u16, Controls)>,
) {
  var plant = Plant.new()
  for (hours, flow, waste, controls) in spells {
    plant.run_hours(hours, Sewage { flow, waste_grams_an_hour: Int(waste) * 2 }, controls)

    Ledger { grown, decayed, discarded, overflowed } = plant.ledger
    expect plant.mass() == plant.opening_mass + grown - decayed - discarded - overflowed
    expect plant.waste_out >= 0.0
    expect plant.settling.floc.all(grams => settling.crowding(grams) < 15_000)
  }
}

// The grams of waste that are dissolved in both tanks.
fn Plant.waste_held(self) -> F64 { @aeration.waste * 1600.0 + @waste_out * 600.0 }

// Each entry is measured as an inspector would, from the gauges and the pumps' settings.
test "each entry in the ledger is what its name says" (
  flow: SewageFlow,
  air: controls.Notch,
  return_pump: controls.Notch,
  discard: controls.Notch,
) {
  set = Controls { air, return_pump, discard }
  sewage = Sewage { ..dry, flow }
  var plant = Plant.new()
  var eaten = plant.waste_held(), discarded = 0.0, least_decay = 0.0, most_decay = 0.0
  for _ in 0..8 * 60 {
    discarded += F64(discard * 500) / 60.0 * F64(plant.settling.floc[9]) / 60_000.0
    least_decay += F64(plant.mass() - plant.settling.specks) * 0.06 / 1440.0
    most_decay += F64(plant.mass() + 2 * plant.aeration.microbes) * 0.06 / 1440.0
    eaten += (44_000.0 - F64(flow) / 1000.0 * plant.waste_out) / 60.0
    _ = plant.run_minute(sewage, set)
  }

  eaten -= plant.waste_held()

  // Each minute's entry is rounded to a gram, and for decay that's done in each of 11 places.
  expect (F64(plant.ledger.grown) - 0.7 * eaten).abs() <= 480.0 / 2.0
  expect least_decay - 480.0 * 5.5 <= F64(plant.ledger.decayed) <= most_decay + 480.0 * 5.5
  expect (F64(plant.ledger.discarded) - discarded).abs() <= 480.0 * 2.0
}

test "what each tanker really takes goes under discarded" {
  var plant = Plant.new()
  for load in [200_000, 200_000, 200_000, 131_000, 0] {
    expect plant.load_tanker() == Ledger { discarded: load }
  }

  expect plant.ledger == Ledger { discarded: 731_000 } and plant.mass() == 4_302_000
  expect plant.aeration == Plant.new().aeration and plant.waste_out == Plant.new().waste_out
}
