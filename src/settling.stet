// The settling tank: a stack of equal layers, fed in the middle. Above the feed, water rises to the
// rim. Below it, the pumps draw water down to the floor.
//
// Masses are whole grams, flows are liters an hour, speeds are millimeters an hour, and crowding is
// milligrams a liter, which is the same as grams a cubic meter.

import ./microbes { Grams }

// Layer 0 is at the rim.
pub const layer_count = 10
pub const feed_layer = 4

const area_m2 = 200
const layer_depth_mm = 300
const layer_m3 = area_m2 * layer_depth_mm / 1000
pub const volume_m3 = layer_m3 * layer_count

// The speed that crosses a whole layer in a minute, which is the length of a step.
const layer_a_minute = layer_depth_mm * 60

// Floc, the clumps that microbes form, sinks at `free_speed` in clear water and not at all once
// it's packed. Specks are microbes that haven't clumped, and they hardly sink.
const free_speed = 6500
const packed_crowding = 14_000
const hindrance_power = 5
const speck_speed = 300

pub const tanker_grams = 200_000

pub type Layer = Int where 0 <= it < layer_count

// These ranges keep anything from crossing more than half a layer in a step.
pub type RisingFlow = Int where 0 <= it <= 1_000_000
pub type ReturnFlow = Int where 0 <= it <= 400_000
pub type DiscardFlow = Int where 0 <= it <= 10_000

pub data Flows { over_rim: RisingFlow, returned: ReturnFlow, discarded: DiscardFlow }

pub fn Flows.rising_speed(self) -> Int { @over_rim / area_m2 }

fn Flows.drawdown_speed(self) -> Int { (@returned + @discarded) / area_m2 }

pub fn crowding(layer_grams: Int) -> Int { layer_grams / layer_m3 }

// How fast floc sinks through still water, in a layer that holds this many grams. This is
// Richardson and Zaki's law of hindered settling: the free speed, times the fifth power of the room
// that's left.
pub fn sinking_speed(layer_grams: Grams) -> Int {
  claim 0 <= result <= free_speed
  claim result == hindered(room_left(layer_grams), hindrance_power)

  room = room_left(layer_grams)
  var speed = free_speed
  for power in 0..hindrance_power {
    invariant speed == hindered(room, power) and 0 <= speed <= free_speed

    speed = speed * room / packed_crowding
  }

  speed
}

fn room_left(layer_grams: Grams) -> Int { max(packed_crowding - crowding(layer_grams), 0) }

spec fn hindered(room: Int, power: Int) -> Int {
  if power <= 0 { free_speed } else { hindered(room, power - 1) * room / packed_crowding }
}

pub proof fn crowding_never_speeds_sinking(thin: Grams, thick: Grams) {
  require thin <= thick

  claim sinking_speed(thick) <= sinking_speed(thin)

  less_room_is_slower(room_left(thick), room_left(thin), hindrance_power)
}

proof fn less_room_is_slower(less: Int, more: Int, power: Int) {
  require 0 <= less <= more

  claim 0 <= hindered(less, power) <= hindered(more, power)

  if power > 0 { less_room_is_slower(less, more, power - 1) }
}

// What follows, as far as `carried`, says for the claims how much crosses each level in a minute.
// It's kept apart from the code that moves the floc, so that one slip can't change both.

// The grams that leave a layer at this speed: the share of its depth that they cover in a minute.
spec fn swept(grams: Int, speed: Int) -> Int { grams * max(speed, 0) / (60 * layer_depth_mm) }

// The speed of a flow that's spread over the whole tank.
spec fn water_speed(flow: Int) -> Int { flow / area_m2 }

// How fast the water moves down through a level. Level 0 is the rim, and level n is the top of
// layer n.
spec fn Flows.current_at(self, level: Int) -> Int {
  if level <= feed_layer { -water_speed(@over_rim) } else { water_speed(@returned + @discarded) }
}

// The grams that pass down between two layers, in water that moves down at `current`.
spec fn passing(upper: Grams, lower: Grams, current: Int) -> Int {
  speed = min(sinking_speed(upper), sinking_speed(lower)) + current
  swept(upper, speed) - swept(lower, -speed)
}

pub spec fn SettlingTank.floc_escaping(self, flows: Flows) -> Int {
  swept(@floc[0], water_speed(flows.over_rim) - sinking_speed(@floc[0]))
}

pub spec fn SettlingTank.specks_escaping(self, flows: Flows) -> Int {
  swept(@specks / feed_layer, water_speed(flows.over_rim) - speck_speed)
}

spec fn SettlingTank.specks_sinking(self) -> Int { swept(@specks / feed_layer, speck_speed) }

// What both pumps draw from the floor, and the discard pump's share of it.
pub spec fn SettlingTank.pumped(self, flows: Flows) -> Int {
  @floc[layer_count - 1] * (flows.returned + flows.discarded) / (60 * 1000 * layer_m3)
}

pub spec fn SettlingTank.pumped_away(self, flows: Flows) -> Int {
  @pumped(flows) * flows.discarded / max(flows.returned + flows.discarded, 1)
}

// Whether this is, give or take a gram, what a minute of this flow holds of the bottom layer.
spec fn is_pumps_due(grams: Int, flow: Int, floor_grams: Int) -> Bool {
  (grams - floor_grams * flow / (60 * 1000 * layer_m3)).abs() <= 1
}

// The floc that passes down through a level.
spec fn SettlingTank.floc_through(self, level: Int, flows: Flows) -> Int {
  if level <= 0 { return -@floc_escaping(flows) }
  if level >= layer_count { return @pumped(flows) }
  passing(@floc[level - 1], @floc[level], flows.current_at(level))
}

// What a layer holds after a minute's settling.
spec fn SettlingTank.settled(self, layer: Layer, flows: Flows) -> Int {
  sunk_specks = if layer == feed_layer { @specks_sinking() } else { 0 }
  @floc[layer] + @floc_through(layer, flows) - @floc_through(layer + 1, flows) + sunk_specks
}

// The microbes that die in the tank after a minute's settling.
pub spec fn SettlingTank.dying(self, flows: Flows) -> Int {
  range_list(0, layer_count).sum(layer => microbes.dying(@settled(layer, flows), 100))
}

// The grams that leave a layer in a minute, if they move at this speed.
fn carried(grams: Int, speed: Int) -> Int {
  proved require grams >= 0 and 0 <= speed <= layer_a_minute / 2

  claim 0 <= result <= grams / 2
  claim result == swept(grams, speed)

  grams * speed / layer_a_minute
}

// The grams that pass down from one layer to the next in a minute, or up if it's negative. Floc
// can't enter a thick layer faster than that layer sinks, so the more crowded of the two sets the
// speed.
fn crossing(upper: Grams, lower: Grams, boundary: Layer, flows: Flows) -> Int {
  claim -(lower / 2) <= result <= upper / 2
  claim result == passing(upper, lower, flows.current_at(boundary + 1))

  proof crowding_never_speeds_sinking(min(upper, lower), max(upper, lower))
  current = if boundary < feed_layer { -flows.rising_speed() } else { flows.drawdown_speed() }
  speed = sinking_speed(max(upper, lower)) + current
  if speed >= 0 { carried(upper, speed) } else { -carried(lower, -speed) }
}

// Of the floc that really moves, a more crowded layer never sends down a greater share of what it
// holds. The 1 is for rounding to a gram.
pub proof fn crowding_never_sends_more_down(thin: Grams, thick: Grams, lower: Grams, current: Int) {
  require thin <= thick

  spec from_thin = max(passing(thin, lower, current), 0)
  claim passing(thick, lower, current) * thin <= (from_thin + 1) * thick

  crowding_never_speeds_sinking(thin, thick)
  slow = min(sinking_speed(thick), sinking_speed(lower)) + current
  fast = min(sinking_speed(thin), sinking_speed(lower)) + current
  slower_sweeps_a_smaller_share(thin, thick, slow, fast)
}

proof fn slower_sweeps_a_smaller_share(thin: Grams, thick: Grams, slow: Int, fast: Int) {
  require slow <= fast

  claim swept(thick, slow) * thin <= (swept(thin, fast) + 1) * thick

  prove swept(thick, slow) * layer_a_minute * thin <= thick * max(fast, 0) * thin
}

// Nor does more floc ever sink into a more crowded layer.
pub proof fn crowding_never_lets_more_in(upper: Grams, thin: Grams, thick: Grams, current: Int) {
  require thin <= thick

  claim passing(upper, thick, current) <= passing(upper, thin, current)

  crowding_never_speeds_sinking(thin, thick)
}

// Specks are spread evenly through the water above the feed, so they're kept as one amount.
pub type SettlingTank { pub readonly floc: [Int; layer_count], pub readonly specks: Int }
  claim @specks >= 0
  claim every grams in @floc { grams >= 0 }

pub fn SettlingTank.new(floc: [Int; layer_count], specks: Grams) -> SettlingTank {
  require floc.all(grams => grams >= 0)

  SettlingTank { floc, specks }
}

// This is `mass` for claims, whose sums can't overflow.
pub spec fn SettlingTank.held(self) -> Int { @floc.sum() + @specks }

pub fn SettlingTank.mass(self) -> Grams {
  claim result == @held()

  @floc.sum() + @specks
}

// Floc and specks together.
pub fn SettlingTank.crowding_at(self, layer: Layer) -> Int {
  crowding(@floc[layer] + if layer < feed_layer { @specks / feed_layer } else { 0 })
}

pub fn SettlingTank.is_outrun(self, layer: Layer, flows: Flows) -> Bool {
  // It's outrun just where the water at its top carries its floc up, which is never below the feed.
  claim result == (layer < 4 and flows.current_at(layer) + sinking_speed(@floc[layer]) < 0)

  // No floc goes over the rim without the top layer showing it.
  claim if layer == 0 and @floc_escaping(flows) > 0 { result }

  layer < feed_layer and flows.rising_speed() > sinking_speed(@floc[layer])
}

pub fn SettlingTank.feed(edit self, floc: Grams, specks: Grams) {
  claim @held() == old @held() + floc + specks
  claim every layer in 0..layer_count {
    @floc[layer] == (old @floc)[layer] + if layer == feed_layer { floc } else { 0 }
  }

  @floc[feed_layer] += floc
  @specks += specks
}

// Microbes die here too, so sludge can't be stored for free. Returns a minute's dead.
pub fn SettlingTank.decay(edit self) -> Grams {
  claim @held() + result == old @held()
  claim every layer in 0..layer_count {
    @floc[layer] == (old @floc)[layer] - microbes.dying((old @floc)[layer], 100)
  }

  claim @specks == old @specks

  var total = 0
  for layer in 0..layer_count {
    dead = microbes.decay(@floc[layer])
    @floc[layer] -= dead
    total += dead
  }

  total
}

// Whether this load was 200 kg, or was less and has left the tank with no floc.
pub spec fn SettlingTank.has_given_tanker(self, load: Int) -> Bool {
  load == 200_000 or (0 <= load < 200_000 and @floc.sum() == 0)
}

// Fills a tanker with floc from the floor up, or with all that there is. Returns the load.
pub fn SettlingTank.load_tanker(edit self) -> Grams {
  claim @has_given_tanker(result) and @held() + result == old @held()
  claim @specks == old @specks

  // No layer gains any floc, and none loses any while some is left below it.
  claim every layer in 0..layer_count { @floc[layer] <= (old @floc)[layer] }
  claim every layer in 0..layer_count {
    @floc[layer] == (old @floc)[layer]
      or every lower in layer + 1..layer_count { @floc[lower] == 0 }
  }

  var load = 0
  for layer in reverse 0..layer_count {
    taken = min(@floc[layer], tanker_grams - load)
    @floc[layer] -= taken
    load += taken
  }

  load
}

// What left the tank in a minute.
pub data Outflow { returned: Grams, discarded: Grams, floc_over_rim: Grams, specks_over_rim: Grams }

pub fn Outflow.over_rim(self) -> Grams { @floc_over_rim + @specks_over_rim }

// Lets one minute pass.
pub fn SettlingTank.settle(edit self, flows: Flows) -> Outflow {
  claim @held() + result.returned + result.discarded + result.over_rim() == old @held()

  // Exactly this much moves, within the tank and out of it.
  claim every layer in 0..layer_count { @floc[layer] == (old self).settled(layer, flows) }
  claim @specks == old @specks - result.specks_over_rim - (old self).specks_sinking()
  claim result.floc_over_rim == (old self).floc_escaping(flows)
  claim result.specks_over_rim == (old self).specks_escaping(flows)
  claim result.returned + result.discarded == (old self).pumped(flows)
  claim result.discarded == (old self).pumped_away(flows)

  // Nothing escapes unless the water outruns it.
  claim if result.floc_over_rim > 0 { flows.rising_speed() > sinking_speed(old @floc[0]) }
  claim if result.specks_over_rim > 0 { flows.rising_speed() > speck_speed }
  claim result.specks_over_rim <= old @specks

  // What's outrun does escape, if there's enough of it for a whole gram to cross in a minute. The
  // water may win by just 1 mm/h, which lifts one gram in 18,000 out of a 300 mm layer in that
  // time. Specks are spread over four layers, so it takes four times as many.
  claim if flows.rising_speed() > sinking_speed(old @floc[0]) and old @floc[0] >= 18_000 {
    result.floc_over_rim > 0
  }

  claim if flows.rising_speed() > speck_speed and old @specks >= 72_000 {
    result.specks_over_rim > 0
  }

  // A pump that's off takes nothing.
  claim if flows.returned == 0 { result.returned == 0 }
  claim if flows.discarded == 0 { result.discarded == 0 }

  // Each pump takes the sludge that's in the water it moves, whatever the other is set to.
  claim is_pumps_due(result.returned, flows.returned, old @floc[layer_count - 1])
  claim is_pumps_due(result.discarded, flows.discarded, old @floc[layer_count - 1])

  // Every move is worked out from the start of the minute, so the order of the moves doesn't
  // matter.
  start = @floc
  floc_over_rim = carried(start[0], max(flows.rising_speed() - sinking_speed(start[0]), 0))
  drawn = drawn_off(start[layer_count - 1], flows)

  @floc[0] -= floc_over_rim
  for upper in 0..layer_count - 1 {
    invariant @floc.sum() == start.sum() - floc_over_rim
    invariant @floc[upper] >= start[upper] / 2
    invariant every layer in upper + 1..layer_count { @floc[layer] == start[layer] }
    invariant @floc[upper] == start[upper] + (old self).floc_through(upper, flows)
    invariant every layer in 0..upper {
      @floc[layer]
        == start[layer]
          + (old self).floc_through(layer, flows)
          - (old self).floc_through(layer + 1, flows)
    }

    moved = crossing(start[upper], start[upper + 1], upper, flows)
    @floc[upper] -= moved
    @floc[upper + 1] += moved
  }

  @floc[layer_count - 1] -= drawn

  specks_per_layer = @specks / feed_layer
  specks_over_rim = carried(specks_per_layer, max(flows.rising_speed() - speck_speed, 0))
  specks_sunk = carried(specks_per_layer, speck_speed)
  @specks -= specks_over_rim + specks_sunk
  @floc[feed_layer] += specks_sunk

  discarded = discarded_share(drawn, flows)
  proof pumps_share_fairly(start[layer_count - 1], flows, drawn, discarded)
  Outflow { returned: drawn - discarded, discarded, floc_over_rim, specks_over_rim }
}

// This goes by the pumps' flows, since a speed in whole millimeters is too coarse for a slow pump.
fn drawn_off(floor_grams: Grams, flows: Flows) -> Int {
  claim 0 <= result <= floor_grams / 2

  floor_grams * (flows.returned + flows.discarded) / (layer_a_minute * area_m2)
}

// Both pumps draw from the floor, so they share its sludge in proportion to their flows.
fn discarded_share(drawn: Grams, flows: Flows) -> Int {
  claim 0 <= result <= drawn
  claim if flows.returned == 0 and flows.discarded > 0 { result == drawn }

  if flows.discarded == 0 { return 0 }
  drawn * flows.discarded / (flows.returned + flows.discarded)
}

proof fn pumps_share_fairly(floor_grams: Grams, flows: Flows, drawn: Int, discarded: Int) {
  spec both = flows.returned + flows.discarded

  require drawn == floor_grams * both / (60 * 1000 * layer_m3)
  require discarded == drawn * flows.discarded / max(both, 1)

  claim is_pumps_due(discarded, flows.discarded, floor_grams)
  claim is_pumps_due(drawn - discarded, flows.returned, floor_grams)

  if both > 0 {
    share_is_due(floor_grams, flows.discarded, both, drawn, discarded)
    share_is_due(floor_grams, flows.returned, both, drawn, drawn - discarded)
  }
}

// `share` is this flow's part of what's drawn, rounded either way.
proof fn share_is_due(floor_grams: Grams, flow: Int, both: Int, drawn: Int, share: Int) {
  spec whole = 60 * 1000 * layer_m3

  require 0 <= flow <= both and both > 0 and drawn == floor_grams * both / whole
  require (share - 1) * both < drawn * flow < (share + 1) * both

  claim is_pumps_due(share, flow, floor_grams)

  prove drawn * whole * flow <= floor_grams * both * flow <= (drawn + 1) * whole * flow
}
