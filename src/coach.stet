// An old hand who looks at the gauges and the forecast, and says the one thing that matters most.
import ./calendar { day, hour }
import ./controls { Control, Controls, Notch, Turn }
import ./practice { Practice }
import ./recent_air
import ./report
import ./settling
import ./town

pub table Advice  | is_urgent: Bool | text: Str {
  washed_out      | true            | "Almost no microbes left. Go back (b in reports) or start again (n)."
  stop_discarding | true            | "Few microbes are left. Stop discarding, and they can grow back."
  regrow_pumping  | true            | "Few microbes are left. Pump the sludge back, so that they can eat."
  regrow_air      | true            | "Few microbes are left. Give them more air, so that they can grow."
  growing_back    | false           | "The microbes are growing back. This can take weeks."
  choking         | true            | "The microbes are short of oxygen. Give them more air."
  feasting        | true            | "Waste is getting through. The microbes eat faster with more air."
  storm_pumping   | true            | "Rain pushes sludge into the settling tank. Pump it back faster."
  sludge_piling   | true            | "Sludge is piling up in the settling tank. Pump it back faster."
  rush_pumping    | true            | "The town is back. Pump faster, to get the microbes to the waste."
  rush_air        | true            | "The town is back. Turn the air up before the waste peaks."
  thin_for_rain   | false           | "The rain will outrun sludge this thick. Discard more now."
  keep_for_rush   | false           | "You'll need every microbe after the holiday. Discard less."
  too_few         | false           | "Discard less, or there will be too few microbes for the waste."
  too_many        | false           | "Discard more, or the sludge will get too thick to settle."
  spare_air       | false           | "There's oxygen to spare. Less air would save power."
  wait_for_oxygen | false           | "You've turned the air down. Give the oxygen time to answer."
  spare_pumping   | false           | "The sludge is low and it's dry. Ease off the return pump."
  ride_it_out     | false           | "The water is outrunning the sludge. Hold on until the rain eases."
  steady          | false           | "Nothing to change. Give the plant time to answer."
}

// The turn of a control that each piece of advice asks for.
pub table remedy(advice: Advice) -> (Control, Turn)? {
  :regrow_air or :choking or :feasting or :rush_air => (:air, :up)
  :spare_air                                        => (:air, :down)
  :regrow_pumping or :storm_pumping or :sludge_piling or :rush_pumping => (:return_pump, :up)
  :spare_pumping                                    => (:return_pump, :down)
  :thin_for_rain or :too_many                       => (:discard, :up)
  :stop_discarding or :keep_for_rush or :too_few    => (:discard, :down)
  :washed_out or :growing_back or :wait_for_oxygen or :ride_it_out or :steady => none
}

// Whether what this advice says of the weather and the holidays agrees with the forecast.
spec fn agrees_with_forecast(advice: Advice, seed: town.Seed, now: calendar.Time) -> Bool {
  until_rain = town.next_storm(seed, now).start - now
  match advice {
    :spare_pumping => until_rain > 0
    :ride_it_out => until_rain <= 0
    :storm_pumping => until_rain <= hour
    :thin_for_rain => until_rain < 2 * day
    :keep_for_rush => town.next_holiday(now).start - now < day
    :rush_pumping | :rush_air => town.day_kind(now) is :homecoming
    :washed_out | :stop_discarding | :regrow_pumping | :regrow_air | :growing_back => true
    :choking | :feasting | :sludge_piling => true
    :too_few | :too_many | :spare_air | :wait_for_oxygen | :steady => true
  }
}

// The oxygen that's enough and not wasteful, in milligrams a liter.
const low_oxygen = 1.2
const high_oxygen = 3.0

// The aeration tank is overfed once its waste is this near the permit's limit, in milligrams a
// liter.
const waste_margin = 3

// The percent of the microbes that may be in the settling tank before the coach asks for more
// return. It's lower in an overfed plant, which needs them back to eat.
const piling_percent = 30
const overfed_piling_percent = 18

// With less than this percent there, the return pump can be eased off.
const low_sludge_percent = 20

// The coach wants a notch more discard for each this many grams over its plan, or one less if
// under.
const grams_a_discard_notch = 100_000

// Under the first of these, the coach teaches the recovery. Under the second, it gives up.
const depleted_grams = 100_000
const washed_out_grams = 3000

// Past the storm notch, the return pump costs much and gains little.
const storm_return_notch = 12
const dry_return_notch = 5

// The pump goes up only this long before a storm, since running it fast builds up the sludge.
const storm_lead = hour

// After a holiday, the waste climbs too fast to wait for the gauges. So from this early in the day,
// the pump is kept at its storm notch, and the air at this one.
const rush_start = 4 * hour
const rush_air_notch = 14

// The pumps come first, since they can lose microbes far faster than a lack of air can.
fn recovery_advice(set: Controls, oxygen: F64) -> Advice {
  if set.discard > 0 { return :stop_discarding }
  if set.return_pump < storm_return_notch { return :regrow_pumping }

  // So few microbes breathe so little that the oxygen lingers for hours after the air is off.
  needs_air = set.air == 0 or oxygen < low_oxygen
  if needs_air and set.air < controls.top_notch { :regrow_air } else { :growing_back }
}

// What the coach makes of the gauges and the forecast.
data Conditions {
  is_overfed: Bool,
  is_raining: Bool,
  // More than a shower is falling, or is about to.
  is_stormy: Bool,
  is_rush: Bool,
  // The share of the microbes that are in the settling tank, where they can't eat.
  settled_percent: Int,
}

fn Conditions.of(practice: Practice) -> Conditions {
  (plant, now) = (practice.plant, practice.now)
  storm = town.next_storm(practice.seed, now)
  Conditions {
    is_overfed: plant.aeration.waste > F64(report.permit_waste - waste_margin),
    is_raining: now >= storm.start,
    is_stormy: storm.strength is not :shower and now >= storm.start - storm_lead,
    is_rush: town.day_kind(now) is :homecoming and now % day >= rush_start,
    settled_percent: plant.settling.mass() * 100 / plant.mass(),
  }
}

fn Conditions.least_air(self) -> Notch {
  if @is_rush { rush_air_notch } else { 0 }
}

// What can't wait, if the water is to stay clean.
fn water_advice(practice: Practice, conditions: Conditions) -> Advice? {
  (set, oxygen) = (practice.controls, practice.plant.aeration.oxygen)
  has_air_left = set.air < controls.top_notch

  // Microbes that can't breathe can't eat, however many are pumped back.
  if has_air_left and oxygen < low_oxygen { return :choking }

  // The pump comes before any further air, which is no use to microbes in the settling tank. These
  // all ask for the same turn, so the ones that name a cause come first.
  if set.return_pump < storm_return_notch {
    if conditions.is_stormy { return :storm_pumping }
    if conditions.is_rush { return :rush_pumping }

    most_settled = if conditions.is_overfed { overfed_piling_percent } else { piling_percent }
    if conditions.settled_percent > most_settled { return :sludge_piling }
  }

  // Likewise for the air: the rush is a cause, and waste that's getting through is its effect.
  if set.air < conditions.least_air() { return :rush_air }
  if has_air_left and conditions.is_overfed and oxygen < high_oxygen { return :feasting }

  none
}

// The population to aim for. It takes days to move, so the aim depends on the forecast.
table Plan   | grams: Int {
  usual      | 5_000_000
  storm      | 4_800_000
  cloudburst | 4_200_000
  holiday    | 5_600_000
}

fn plan(practice: Practice) -> Plan {
  storm = town.next_storm(practice.seed, practice.now)

  // Rain comes before a holiday in the plan, and stays in it until it stops.
  if storm.start - practice.now < 2 * day {
    if storm.strength is :storm { return :storm }
    if storm.strength is :cloudburst { return :cloudburst }
  }

  if town.next_holiday(practice.now).start - practice.now < day { :holiday } else { :usual }
}

// Advice on a slow control has to be about its setting. If it were only about the population, it
// would go on asking for more long after the pump was doing enough.
fn discard_advice(practice: Practice) -> Advice? {
  claim if result is some(advice) { agrees_with_forecast(advice, practice.seed, practice.now) }

  aim = plan(practice)
  extra_notches = (practice.plant.mass() - aim.grams) / grams_a_discard_notch
  wanted = (Controls {}.discard + extra_notches).clamp(0, controls.top_notch)

  // A notch either way is near enough, unless the pump should be off.
  notch = practice.controls.discard
  if notch < wanted - 1 {
    return if aim is :storm | :cloudburst { :thin_for_rain } else { :too_many }
  }

  if notch > wanted + 1 or (notch > 0 and wanted == 0) {
    return if aim is :holiday { :keep_for_rush } else { :too_few }
  }

  none
}

// The air comes before the return pump, since it usually draws more power.
fn thrift_advice(practice: Practice, conditions: Conditions) -> Advice? {
  // There's nothing to spare while waste is getting through.
  if conditions.is_overfed { return none }

  set = practice.controls
  if practice.plant.aeration.oxygen > high_oxygen and set.air > conditions.least_air() {
    return if practice.recent_air.had_more_than(set.air) { :wait_for_oxygen } else { :spare_air }
  }

  is_calm = not conditions.is_raining and not conditions.is_stormy and not conditions.is_rush
  is_sludge_low = conditions.settled_percent < low_sludge_percent
  if is_calm and is_sludge_low and set.return_pump > dry_return_notch { return :spare_pumping }

  none
}

// There's no turn to ask for, but a trainee who sees the sludge rise in the rain needs to hear why.
fn waiting_advice(practice: Practice, conditions: Conditions) -> Advice {
  is_rising = practice.plant.settling.is_outrun(settling.feed_layer - 1, practice.flows())
  if conditions.is_raining and is_rising { :ride_it_out } else { :steady }
}

pub fn advise(practice: Practice) -> Advice {
  claim agrees_with_forecast(result, practice.seed, practice.now)

  // The coach gives up on a plant only when it has under 3 kg.
  spec grams = practice.plant.mass()
  claim (result is :washed_out) == (grams < 3000)

  // From there to 100 kg it teaches the recovery, and at no other time.
  claim (result is :stop_discarding | :regrow_pumping | :regrow_air | :growing_back)
    == (3000 <= grams < 100_000)

  // It never costs a plant that's nearly empty more microbes, or leaves it to go on losing them.
  claim if 3000 <= grams < 100_000 {
    match remedy(result) {
      some((control, turn)) => (turn is :down) == (control is :discard)
      none => practice.controls.discard == 0
        and practice.controls.return_pump > 0
        and practice.controls.air > 0
    }
  }

  // It never asks for less air until the plant has run 15 minutes with no more than is set now.
  spec minutes = calendar.since_opening(practice.now)
  spec has_oxygen_answered = every minute in minutes - 15..minutes {
    recent_air.air_at(practice.log.all(), minute) <= practice.controls.air
  }

  claim if remedy(result) is some((:air, :down)) { has_oxygen_answered }
  claim if result is :wait_for_oxygen { not has_oxygen_answered }

  // With so few microbes, nothing matters but growing them back.
  mass = practice.plant.mass()
  if mass < washed_out_grams { return :washed_out }
  if mass < depleted_grams {
    return recovery_advice(practice.controls, practice.plant.aeration.oxygen)
  }

  // Today's water comes before the population, which takes days, and both before the power bill.
  conditions = Conditions.of(practice)
  water_advice(practice, conditions)
    else discard_advice(practice)
    else thrift_advice(practice, conditions)
    else waiting_advice(practice, conditions)
}
