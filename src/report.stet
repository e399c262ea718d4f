// The report on one shift, which builds up a minute at a time.
import ./calendar { Time, hour }
import ./controls { Extremes }
import ./decision_log { Decisions }
import ./microbes { Grams }
import ./plant { Ledger, Sewage }

pub const shift_length = 8 * hour

// For claims: when the shift that has this position starts.
pub spec fn shift_start(position: Int) -> Int { calendar.after_opening(position * 8 * 60) }

// The permit is on all the water that a shift sends to the river, mixed together. The clarity is in
// centimeters, and the waste in milligrams a liter.
pub const permit_clarity = 60
pub const permit_waste = 25

// How far down a white disk can be seen, in centimeters, if this much water carries these solids.
// It's 240 in pure water, and 60 at 30 milligrams a liter.
pub fn clarity(solids: Grams, liters: Size) -> Int {
  if liters == 0 { return 240 }
  2400 * liters / (solids * 1000 + 10 * liters)
}

// What a careful operator needs to treat this sewage.
pub fn budget_watts(sewage: Sewage) -> Size {
  // 8 kW, plus 0.35 kWh a kilogram of waste, plus 0.04 kWh a m³. Each part is rounded down to a
  // watt.
  spec centiwatts = 800_000 + 35 * sewage.waste_grams_an_hour + 4 * sewage.flow
  claim centiwatts - 200 < result * 100 <= centiwatts

  8000 + sewage.waste_grams_an_hour * 35 / 100 + sewage.flow * 40 / 1000
}

// What the meters read in one minute.
pub data Meters { liters_out: Size, waste_out: F64, watts: Size, budget_watts: Size }

pub type Report {
  pub readonly start: Time,
  pub readonly minutes: Size = 0,
  pub readonly opening_mass: Grams,
  pub readonly closing_mass: Grams,
  pub readonly ledger: Ledger = Ledger {},
  pub readonly liters_out: Size = 0,
  pub readonly waste_out_milligrams: F64 = 0.0,
  pub readonly watt_minutes: Size = 0,
  pub readonly budget_watt_minutes: Size = 0,
  // What the plant ran with, which is none until it has run for a minute.
  pub readonly extremes: Extremes? = none,
  pub readonly had_tanker: Bool = false,
}
  // The books balance.
  claim @closing_mass == @opening_mass + @ledger.gain()

pub fn Report.new(start: Time, mass: Grams) -> Report {
  Report { start, opening_mass: mass, closing_mass: mass }
}

// `mass` is what the plant holds after that minute.
pub fn Report.record(edit self, entries: Ledger, mass: Grams, meters: Meters, decided: Decisions) {
  proved require mass == @closing_mass + entries.gain()

  @minutes += 1
  @closing_mass = mass
  @ledger = @ledger.plus(entries)
  @liters_out += meters.liters_out
  @waste_out_milligrams += meters.waste_out * F64(meters.liters_out)
  @watt_minutes += meters.watts
  @budget_watt_minutes += meters.budget_watts
  @extremes = controls.extremes(@extremes, decided.controls)
  if decided.had_tanker { @had_tanker = true }
}

// Whether this report is `before` with one more minute on it, which had these meters and decisions.
pub spec fn Report.has_metered(self, before: Report, meters: Meters, decided: Decisions) -> Bool {
  waste = meters.waste_out * F64(meters.liters_out)
  @minutes == before.minutes + 1
    and @liters_out == before.liters_out + meters.liters_out
    and identical(@waste_out_milligrams, before.waste_out_milligrams + waste)
    and @watt_minutes == before.watt_minutes + meters.watts
    and @budget_watt_minutes == before.budget_watt_minutes + meters.budget_watts
    and @extremes == controls.extremes(before.extremes, decided.controls)
    and @had_tanker == (before.had_tanker or decided.had_tanker)
}

pub spec fn Report.is_blank(self) -> Bool {
  @minutes == 0
    and @ledger == Ledger {}
    and @liters_out == 0
    and identical(@waste_out_milligrams, 0.0)
    and @watt_minutes == 0
    and @budget_watt_minutes == 0
    and @extremes is none
    and not @had_tanker
}

table shift_name(start_hour: Int) -> Str {
  6    => "morning"
  14   => "evening"
  else => "night"
}

pub fn Report.name(self) -> Str { shift_name(@start / hour % 24) }

pub fn Report.clarity(self) -> Int { clarity(@ledger.overflowed, @liters_out) }

// In milligrams a liter.
pub fn Report.waste_out(self) -> Int {
  if @liters_out == 0 { return 0 }
  (@waste_out_milligrams / F64(@liters_out)).round().to_int() else panic("waste is finite")
}

pub fn Report.kilowatt_hours(self) -> Int {
  claim 0 <= @watt_minutes - result * 60_000 < 60_000

  @watt_minutes / (1000 * hour)
}

pub fn Report.budget_kilowatt_hours(self) -> Int {
  claim 0 <= @budget_watt_minutes - result * 60_000 < 60_000

  @budget_watt_minutes / (1000 * hour)
}

pub table Verdict | meets_permit: Bool | meaning: Str {
  good            | true               | "clean water, within the power budget"
  costly          | true               | "clean water, but over the power budget"
  dirty           | false              | "too much waste reached the river"
  cloudy          | false              | "too many microbes went over the rim"
}

// This judges the whole numbers that the trainee sees, so the verdict never seems to contradict
// them.
pub fn Report.verdict(self) -> Verdict {
  claim (result is :cloudy) == (@clarity() < 60)
  claim (result is :dirty) == (@clarity() >= 60 and @waste_out() > 25)
  claim result.meets_permit == (@clarity() >= 60 and @waste_out() <= 25)
  claim (result is :good) == (result.meets_permit and @kilowatt_hours() <= @budget_kilowatt_hours())

  // No shift passes that sent the river more than 30 milligrams of microbes a liter, and none is
  // called cloudy that didn't.
  claim if @liters_out > 0 {
    (result is :cloudy) == (@ledger.overflowed * 1000 > 30 * @liters_out)
  }

  if @clarity() < permit_clarity { return :cloudy }
  if @waste_out() > permit_waste { return :dirty }
  if @kilowatt_hours() > @budget_kilowatt_hours() { :costly } else { :good }
}
