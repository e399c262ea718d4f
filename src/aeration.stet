// The bubbling tank, where microbes eat waste and breathe oxygen. It's well mixed.
//
// Microbes are whole grams. Waste and oxygen are dissolved, in milligrams a liter, which is the
// same as grams a cubic meter. Flows are liters an hour, and a step is one minute.
import ./microbes { Grams }

pub const volume_m3 = 1600

// Monod kinetics. With plenty of both waste and oxygen, microbes eat one and a half times their
// weight a day. They eat at half that rate when either is down to its `half_rate` level.
const appetite = 1.5 / 1440.0
const half_rate_waste = 60.0
const half_rate_oxygen = 0.5

// Each of these is in grams for a gram.
const growth_per_waste = 0.7
const oxygen_per_waste = 0.55
const oxygen_per_decay = 1.1

// Full air makes up this share of the gap to saturation in a minute.
const full_air_transfer = 7.0 / 60.0
pub const saturated_oxygen = 9.0

// Floc starts to fall apart into specks beyond each of these.
const tearing_air = 60
pub const choking_oxygen = 1.0
const starving_waste = 6.0

pub type AirPercent = Int where 0 <= it <= 100
pub type ThroughFlow = Int where 0 <= it <= 1_400_000

// The sewage and the returned sludge together. As much water leaves as enters.
pub data Feed { flow: ThroughFlow, waste_grams_an_hour: F64 }

pub type AerationTank {
  pub readonly microbes: Int,
  pub readonly waste: F64,
  pub readonly oxygen: F64,
}
  claim @microbes >= 0

pub fn AerationTank.new(grams: Grams, waste: F64, oxygen: F64) -> AerationTank {
  AerationTank { microbes: grams, waste, oxygen }
}

pub fn AerationTank.crowding(self) -> Int { @microbes / volume_m3 }

pub fn AerationTank.take_back(edit self, returned: Grams) {
  claim @microbes == old @microbes + returned

  @microbes += returned
}

// What became of the microbes in a minute. The floc and the specks went on to the settling tank.
pub data Minute { grown: Grams, decayed: Grams, floc: Grams, specks: Grams }

// For claims: the tank is well mixed, so a minute's flow takes its share of the microbes.
pub spec fn flushed(grams: Int, flow: Int) -> Int { grams * flow / (60 * 1000 * volume_m3) }

// Lets one minute pass.
pub fn AerationTank.bubble(edit self, feed: Feed, air: AirPercent) -> Minute {
  claim @microbes == old @microbes + result.grown - result.decayed - result.floc - result.specks
  claim result.decayed == microbes.dying(old @microbes, decay_pace(@oxygen))
  claim result.floc + result.specks
    == flushed(old @microbes + result.grown - result.decayed, feed.flow)
  claim result.specks
    == (result.floc + result.specks) * specks_per_million(@waste, @oxygen, air) / 1_000_000
  claim before AerationTank.eat_and_breathe(_, fed, blown) { identical(fed, feed) and blown == air }

  eaten = @eat_and_breathe(feed, air)
  grown = whole_grams(eaten * F64(volume_m3) * growth_per_waste)
  decayed = microbes.decay(@microbes, decay_pace(@oxygen))
  alive = @microbes + grown - decayed

  leaving = alive * feed.flow / (volume_m3 * 1000 * 60)
  specks = leaving * specks_per_million(@waste, @oxygen, air) / 1_000_000
  @microbes = alive - leaving
  Minute { grown, decayed, floc: leaving - specks, specks }
}

// Updates the waste and the oxygen, and returns the waste that was eaten from each cubic meter.
//
// A big population can use up the oxygen in less than a step. So each loss is taken in proportion
// to the level at the end of the step, which can't take a level below zero or make it oscillate.
fn AerationTank.eat_and_breathe(edit self, feed: Feed, air: AirPercent) -> F64 {
  claim @microbes == old @microbes

  volume = F64(volume_m3)
  flushing = F64(feed.flow) / 1000.0 / 60.0 / volume
  hunger = appetite * F64(@microbes) / volume / (half_rate_waste + @waste)

  transfer = full_air_transfer * F64(air) / 100.0
  dying = F64(microbes.decay(@microbes)) / volume
  demand = hunger * @waste * oxygen_per_waste + dying * oxygen_per_decay
  breathing = demand / (half_rate_oxygen + @oxygen)
  @oxygen = (@oxygen + transfer * saturated_oxygen) / (1.0 + transfer + breathing + flushing)

  eating = hunger * breath(@oxygen)
  @waste = (@waste + feed.waste_grams_an_hour / 60.0 / volume) / (1.0 + eating + flushing)
  eating * @waste
}

// How freely the microbes breathe, from 0 to 1.
fn breath(oxygen: F64) -> F64 { oxygen / (half_rate_oxygen + oxygen) }

// Microbes die three times as fast with no oxygen at all.
pub fn decay_pace(oxygen: F64) -> microbes.DecayPace {
  pace = 100.0 + 200.0 * (1.0 - breath(oxygen)).powi(2)
  pace.to_int(100, 300) else panic("oxygen is never negative")
}

// How much of what leaves the tank has failed to clump.
fn specks_per_million(waste: F64, oxygen: F64, air: AirPercent) -> Int {
  claim 0 <= result <= 1_000_000

  torn = max(air - tearing_air, 0) * 100
  2000 + torn + loosened(oxygen, choking_oxygen) + loosened(waste, starving_waste)
}

// The specks in a million that come of having less of something than is needed.
fn loosened(level: F64, needed: F64) -> Int {
  claim 0 <= result <= 6000

  if level >= needed { return 0 }
  (6000.0 * (1.0 - level / needed)).to_int(0, 6000) else panic("a level is never negative")
}

fn whole_grams(grams: F64) -> Grams {
  grams.round().to_int(low: 0) else panic("microbes never eat a negative amount")
}
