const still = Flows { over_rim: 0, returned: 0, discarded: 0 }

// A tank whose layers all hold this many milligrams a liter.
fn mixed_tank(milligrams: Int) -> SettlingTank {
  SettlingTank.new([milligrams * layer_m3; layer_count], 0)
}

// Returns the floc that goes over the rim in that time.
fn floc_lost(edit tank: SettlingTank, flows: Flows, minutes: Int) -> Int {
  var lost = 0
  for _ in 0..minutes { lost += tank.settle(flows).floc_over_rim }
  lost
}

test sinking_speed {
  0                 => 6500
  2000 * layer_m3   => 3006
  7000 * layer_m3   => 203
  14_000 * layer_m3 => 0
  90_000 * layer_m3 => 0
}

test "still water clears from the top, and thickens toward the floor" {
  var tank = mixed_tank(2500)
  expect floc_lost(edit tank, still, 120) == 0
  expect crowding(tank.floc[0]) == 0 and crowding(tank.floc[layer_count - 1]) > 7000
  expect tank.floc.is_sorted() and tank.mass() == mixed_tank(2500).mass()
}

test "a thick mix clears more slowly than a thin one" {
  var thin = mixed_tank(1000), thick = mixed_tank(5000)
  _ = floc_lost(edit thin, still, 10)
  _ = floc_lost(edit thick, still, 10)
  expect crowding(thin.floc[0]) < 1000 / 10 and crowding(thick.floc[0]) > 5000 / 2
}

test "the same rising water leaves thin floc and carries off thick floc" {
  rising = Flows { ..still, over_rim: 2000 * area_m2 }
  var thin = mixed_tank(1000), thick = mixed_tank(5000)
  expect not thin.is_outrun(0, rising) and thick.is_outrun(0, rising)
  expect floc_lost(edit thin, rising, 30) == 0
  expect floc_lost(edit thick, rising, 30) > 500_000
}

test "specks escape in an ordinary flow, and sink in a trickle" {
  var tank = SettlingTank.new([0; layer_count], 72_000)
  expect tank.settle(Flows { ..still, over_rim: 300 * area_m2 }).specks_over_rim == 0
  expect tank.floc[feed_layer] == 300
  expect tank.settle(Flows { ..still, over_rim: 1000 * area_m2 }).specks_over_rim == 697
}

test "the pumps take the floor's sludge in proportion to their flows" {
  var tank = mixed_tank(6000)

  // In a minute they move 1,900 and 100 liters, at 6 grams a liter.
  out = tank.settle(Flows { ..still, returned: 114_000, discarded: 6000 })
  expect out.returned == 11_400 and out.discarded == 600
}

test "the discard pump's lowest notch takes its full share with the return pump off" {
  var tank = mixed_tank(6000)

  // In a minute it moves 8⅓ liters.
  expect tank.settle(Flows { ..still, discarded: 500 }).discarded == 50
}

test "floc that's fed in takes time to reach the floor" {
  var tank = mixed_tank(0)
  pumping = Flows { ..still, returned: 100_000 }
  tank.feed(100_000, 0)
  for _ in 0..5 { expect tank.settle(pumping).returned == 0 }
  _ = floc_lost(edit tank, pumping, 20)
  expect tank.settle(pumping).returned > 0
}

test "sludge decays in every layer" {
  var tank = mixed_tank(4000)
  expect tank.decay() == 100 and tank.floc.all(grams => grams == 239_990)
}

// These are worked by hand, so they check the tank's sizes, which the claims share with the code.
// Floc sinks at 3,006 mm/h at 2,000 mg/L, and 203 at 7,000. A layer is crossed in a minute at
// 18,000.
test "floc crosses the rim at the speed by which the water outruns it" {
  (rise, lost) = each((3005, 0), (3006, 0), (3007, 6), (3906, 6000))
  var tank = mixed_tank(2000)
  expect tank.settle(Flows { ..still, over_rim: rise * 200 }).floc_over_rim == lost
}

test "between two layers, floc sinks at the speed of the more crowded one" {
  (upper, lower, sunk) = each((120_000, 0, 20_040), (120_000, 420_000, 1353), (420_000, 0, 4736))
  var tank = SettlingTank.new([0, 0, 0, 0, 0, 0, 0, 0, upper, lower], 0)
  _ = tank.settle(still)
  expect tank.floc[8] == upper - sunk and tank.floc[9] == lower + sunk
}

test "the tanker takes 200 kg of floc, lowest first" {
  var tank = SettlingTank.new([0, 0, 0, 0, 9000, 50_000, 50_000, 0, 60_000, 120_000], 2000)
  expect tank.load_tanker() == 200_000
  expect tank == SettlingTank.new([0, 0, 0, 0, 9000, 50_000, 30_000, 0, 0, 0], 2000)
}

test "with no more than a load in the tank, the tanker takes all the floc and leaves the specks" {
  grams = each(0, 1, 19_999, 20_000)
  var tank = SettlingTank.new([grams; layer_count], 2000)
  expect tank.load_tanker() == 10 * grams and tank == SettlingTank.new([0; layer_count], 2000)
}
