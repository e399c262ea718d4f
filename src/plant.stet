// The two tanks piped together, and the ledger of every gram of microbes.
import ./aeration { AerationTank, Feed }
import ./controls { Controls }
import ./microbes { Grams }
import ./settling { Flows, SettlingTank }

// In liters an hour. The least is more than the discard pump can take, so the tanks stay full.
pub type SewageFlow = Int where 20_000 <= it <= 1_000_000

pub data Sewage { flow: SewageFlow, waste_grams_an_hour: Size }

// The only four ways in which the mass of microbes changes.
pub data Ledger {
  grown: Grams = 0,
  decayed: Grams = 0,
  discarded: Grams = 0,
  overflowed: Grams = 0,
}

pub spec fn Ledger.gain(self) -> Int { @grown - @decayed - @discarded - @overflowed }

pub fn Ledger.plus(self, other: Ledger) -> Ledger {
  claim result.grown == @grown + other.grown and result.decayed == @decayed + other.decayed
  claim result.discarded == @discarded + other.discarded
  claim result.overflowed == @overflowed + other.overflowed

  Ledger {
    grown: @grown + other.grown,
    decayed: @decayed + other.decayed,
    discarded: @discarded + other.discarded,
    overflowed: @overflowed + other.overflowed,
  }
}

pub type Plant {
  pub readonly aeration: AerationTank,
  pub readonly settling: SettlingTank,
  // The waste that's dissolved in the settling tank, and so in the water that goes to the river, in
  // milligrams a liter.
  pub readonly waste_out: F64,
  pub readonly opening_mass: Grams,
  pub readonly ledger: Ledger,
}
  // No microbes appear or vanish.
  claim @aeration.microbes + @settling.held() == @opening_mass + @ledger.gain()

// The plant as it stands at dawn, after weeks of dry weather on the default controls.
pub fn Plant.new() -> Plant {
  tank = AerationTank.new(4_300_000, 7.0, 4.4)
  settler = SettlingTank.new([0, 0, 0, 0, 30_000, 32_000, 41_000, 82_000, 196_000, 350_000], 2000)
  Plant {
    aeration: tank,
    settling: settler,
    waste_out: 8.0,
    opening_mass: tank.microbes + settler.mass(),
    ledger: Ledger {},
  }
}

pub fn Plant.mass(self) -> Grams {
  claim result == @opening_mass + @ledger.gain()

  @aeration.microbes + @settling.mass()
}

pub fn settling_flows(sewage: Sewage, controls: Controls) -> Flows {
  // Each pump moves what it's set to, and the rest of the sewage goes over the rim.
  claim result.returned == controls.return_pump * 20_000
  claim result.discarded == controls.discard * 500
  claim result.over_rim + result.discarded == sewage.flow

  Flows {
    over_rim: sewage.flow - controls.discard_flow(),
    returned: controls.return_flow(),
    discarded: controls.discard_flow(),
  }
}

// Lets one minute pass, and returns that minute's entries in the ledger.
pub fn Plant.run_minute(edit self, sewage: Sewage, controls: Controls) -> Ledger {
  claim @ledger == (old @ledger).plus(result) and @opening_mass == old @opening_mass

  // Each gram goes under the right entry. The Plant's own claim leaves growth as all the rest.
  // `SettlingTank.settle` says plainly what these amounts mean for the rim and a pump that's off.
  spec sludge = old @settling
  spec water = settling_flows(sewage, controls)
  claim result.discarded == sludge.pumped_away(water)
  claim result.overflowed == sludge.floc_escaping(water) + sludge.specks_escaping(water)
  claim result.decayed
    == sludge.dying(water)
      + microbes.dying(old @aeration.microbes, aeration.decay_pace(@aeration.oxygen))

  // Microbes leave the aeration tank with the water, and only the return pump brings any back.
  spec returned = sludge.pumped(water) - sludge.pumped_away(water)
  claim {
    alive = old @aeration.microbes + result.grown - (result.decayed - sludge.dying(water))
    @aeration.microbes == alive - aeration.flushed(alive, sewage.flow + water.returned) + returned
  }

  // The aeration tank gets the air that's set, and the water and the waste that the sewer and the
  // pump bring.
  claim before AerationTank.bubble(_, fed, air) {
    pumped_waste = F64(water.returned) / 1000.0 * old @waste_out
    air == controls.air * 5
      and fed.flow == sewage.flow + controls.return_pump * 20_000
      and identical(fed.waste_grams_an_hour, F64(sewage.waste_grams_an_hour) + pumped_waste)
  }

  flows = settling_flows(sewage, controls)
  outflow = @settling.settle(flows)
  decayed_in_sludge = @settling.decay()

  returned_waste = F64(flows.returned) / 1000.0 * @waste_out
  feed = Feed {
    flow: sewage.flow + flows.returned,
    waste_grams_an_hour: F64(sewage.waste_grams_an_hour) + returned_waste,
  }

  minute = @aeration.bubble(feed, controls.air_percent())
  @aeration.take_back(outflow.returned)
  @settling.feed(minute.floc, minute.specks)

  share_replaced = F64(feed.flow) / F64(settling.volume_m3 * 1000 * 60)
  @waste_out += (@aeration.waste - @waste_out) * share_replaced

  entries = Ledger {
    grown: minute.grown,
    decayed: minute.decayed + decayed_in_sludge,
    discarded: outflow.discarded,
    overflowed: outflow.over_rim(),
  }

  @ledger = @ledger.plus(entries)
  entries
}

// Takes a load from the settling tank, and returns its entry in the ledger.
pub fn Plant.load_tanker(edit self) -> Ledger {
  claim @settling.has_given_tanker(result.discarded)
  claim result == Ledger { discarded: result.discarded } and @ledger == (old @ledger).plus(result)
  claim identical(self, Plant { ..old self, settling: @settling, ledger: @ledger })

  entries = Ledger { discarded: @settling.load_tanker() }
  @ledger = @ledger.plus(entries)
  entries
}
