// The settling tank: a stack of equal layers, fed in the middle. Above the feed, water rises to the
// rim. Below it, the pumps draw water down to the floor.
//
// Masses are whole grams, flows are liters an hour, speeds are millimeters an hour, and crowding is
// milligrams a liter, which is the same as grams a cubic meter.

import ./microbes { Grams }

// Layer 0 is at the rim.
pub const layer_count = 10
pub const feed_layer = 4

const area_m2 = 200
pub const layer_depth_mm = 300
const layer_m3 = area_m2 * layer_depth_mm / 1000
pub const volume_m3 = layer_m3 * layer_count

// The speed that crosses a whole layer in a minute, which is the length of a step.
const layer_a_minute = layer_depth_mm * 60

// Floc, the clumps that microbes form, sinks at `free_speed` in clear water and not at all once
// it's packed. Specks are microbes that haven't clumped, and they hardly sink.
const free_speed = 6500
const packed_crowding = 14_000
const hindrance_power = 5
const speck_speed = 300

pub type Layer = Int where 0 <= it < layer_count

// These ranges keep anything from crossing more than half a layer in a step.
pub type RisingFlow = Int where 0 <= it <= 1_000_000
pub type ReturnFlow = Int where 0 <= it <= 400_000
pub type DiscardFlow = Int where 0 <= it <= 10_000

pub data Flows { over_rim: RisingFlow, returned: ReturnFlow, discarded: DiscardFlow }

pub fn Flows.rising_speed(self) -> Int { @over_rim / area_m2 }

fn Flows.drawdown_speed(self) -> Int { (@returned + @discarded) / area_m2 }

pub fn crowding(layer_grams: Int) -> Int { layer_grams / layer_m3 }

// How fast floc sinks through still water, in a layer that holds this many grams. This is
// Richardson and Zaki's law of hindered settling: the free speed, times the fifth power of the room
// that's left.
pub fn sinking_speed(layer_grams: Grams) -> Int {
  claim 0 <= result <= free_speed
  claim result == hindered(room_left(layer_grams), hindrance_power)

  room = room_left(layer_grams)
  var speed = free_speed
  for power in 0..hindrance_power {
    invariant speed == hindered(room, power) and 0 <= speed <= free_speed

    speed = speed * room / packed_crowding
  }

  speed
}

fn room_left(layer_grams: Grams) -> Int { max(packed_crowding - crowding(layer_grams), 0) }

spec fn hindered(room: Int, power: Int) -> Int {
  if power <= 0 { free_speed } else { hindered(room, power - 1) * room / packed_crowding }
}

pub proof fn crowding_never_speeds_sinking(thin: Grams, thick: Grams) {
  require thin <= thick

  claim sinking_speed(thick) <= sinking_speed(thin)

  less_room_is_slower(room_left(thick), room_left(thin), hindrance_power)
}

proof fn less_room_is_slower(less: Int, more: Int, power: Int) {
  require 0 <= less <= more

  claim 0 <= hindered(less, power) <= hindered(more, power)

  if power > 0 { less_room_is_slower(less, more, power - 1) }
}

// The grams that leave a layer in a minute, if they move at this speed.
fn carried(grams: Int, speed: Int) -> Int {
  proved require grams >= 0 and 0 <= speed <= layer_a_minute / 2

  claim 0 <= result <= grams / 2

  grams * speed / layer_a_minute
}

// The grams that pass down from one layer to the next in a minute, or up if it's negative. Floc
// can't enter a thick layer faster than that layer sinks, so the more crowded of the two sets the
// speed.
fn crossing(upper: Grams, lower: Grams, boundary: Layer, flows: Flows) -> Int {
  claim -(lower / 2) <= result <= upper / 2

  current = if boundary < feed_layer { -flows.rising_speed() } else { flows.drawdown_speed() }
  speed = sinking_speed(max(upper, lower)) + current
  if speed >= 0 { carried(upper, speed) } else { -carried(lower, -speed) }
}

// Specks are spread evenly through the water above the feed, so they're kept as one amount.
pub type SettlingTank { pub readonly floc: [Int; layer_count], pub readonly specks: Int }
  claim @specks >= 0
  claim every grams in @floc { grams >= 0 }

pub fn SettlingTank.new(floc: [Int; layer_count], specks: Grams) -> SettlingTank {
  require floc.all(grams => grams >= 0)

  SettlingTank { floc, specks }
}

// This is `mass` for claims, whose sums can't overflow.
pub spec fn SettlingTank.held(self) -> Int { @floc.sum() + @specks }

pub fn SettlingTank.mass(self) -> Grams {
  claim result == @held()

  @floc.sum() + @specks
}

// Floc and specks together.
pub fn SettlingTank.crowding_at(self, layer: Layer) -> Int {
  crowding(@floc[layer] + if layer < feed_layer { @specks / feed_layer } else { 0 })
}

pub fn SettlingTank.is_outrun(self, layer: Layer, flows: Flows) -> Bool {
  layer < feed_layer and flows.rising_speed() > sinking_speed(@floc[layer])
}

pub fn SettlingTank.feed(edit self, floc: Grams, specks: Grams) {
  claim @held() == old @held() + floc + specks

  @floc[feed_layer] += floc
  @specks += specks
}

// Microbes die here too, so sludge can't be stored for free. Returns a minute's dead.
pub fn SettlingTank.decay(edit self) -> Grams {
  claim @held() + result == old @held()

  var total = 0
  for layer in 0..layer_count {
    dead = microbes.decay(@floc[layer])
    @floc[layer] -= dead
    total += dead
  }

  total
}

// What left the tank in a minute.
pub data Outflow { returned: Grams, discarded: Grams, floc_over_rim: Grams, specks_over_rim: Grams }

pub fn Outflow.over_rim(self) -> Grams { @floc_over_rim + @specks_over_rim }

// Lets one minute pass.
pub fn SettlingTank.settle(edit self, flows: Flows) -> Outflow {
  claim @held() + result.returned + result.discarded + result.over_rim() == old @held()

  // Nothing escapes unless the water outruns it.
  claim if result.floc_over_rim > 0 { flows.rising_speed() > sinking_speed(old @floc[0]) }
  claim if result.specks_over_rim > 0 { flows.rising_speed() > speck_speed }
  claim result.specks_over_rim <= old @specks

  // What's outrun does escape, if there's enough of it for a whole gram to cross in a minute.
  claim if flows.rising_speed() > sinking_speed(old @floc[0]) and old @floc[0] >= 18_000 {
    result.floc_over_rim > 0
  }

  claim if flows.rising_speed() > speck_speed and old @specks >= 72_000 {
    result.specks_over_rim > 0
  }

  claim if flows.returned == 0 { result.returned == 0 }
  claim if flows.discarded == 0 { result.discarded == 0 }

  // Every move is worked out from the start of the minute, so the order of the moves doesn't
  // matter.
  start = @floc
  floc_over_rim = carried(start[0], max(flows.rising_speed() - sinking_speed(start[0]), 0))
  drawn = carried(start[layer_count - 1], flows.drawdown_speed())

  @floc[0] -= floc_over_rim
  for upper in 0..layer_count - 1 {
    invariant @floc.sum() == start.sum() - floc_over_rim
    invariant @floc[upper] >= start[upper] / 2
    invariant every layer in upper + 1..layer_count { @floc[layer] == start[layer] }

    moved = crossing(start[upper], start[upper + 1], upper, flows)
    @floc[upper] -= moved
    @floc[upper + 1] += moved
  }

  @floc[layer_count - 1] -= drawn

  specks_per_layer = @specks / feed_layer
  specks_over_rim = carried(specks_per_layer, max(flows.rising_speed() - speck_speed, 0))
  specks_sunk = carried(specks_per_layer, speck_speed)
  @specks -= specks_over_rim + specks_sunk
  @floc[feed_layer] += specks_sunk

  discarded = discarded_share(drawn, flows)
  Outflow { returned: drawn - discarded, discarded, floc_over_rim, specks_over_rim }
}

// Both pumps draw from the floor, so they share its sludge in proportion to their flows.
fn discarded_share(drawn: Grams, flows: Flows) -> Int {
  claim 0 <= result <= drawn
  claim if flows.returned == 0 and flows.discarded > 0 { result == drawn }

  if flows.discarded == 0 { return 0 }
  drawn * flows.discarded / (flows.returned + flows.discarded)
}
