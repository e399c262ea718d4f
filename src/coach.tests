import ./trainee { coached, follow_coach, left_alone, quarter_hour, set_controls, turn_fully }

fn Practice.breaches(self) -> Int { @reports.count(each => not each.verdict().meets_permit) }

fn Practice.kilowatt_hours(self) -> Int { @reports.sum(each => each.kilowatt_hours()) }

test "left alone, the plant clouds the river in the first storm and fouls it after the holiday" {
  reports = left_alone(u32(each(1..=6)), 9 * day).reports
  expect reports[..4 * 3].any(each => each.verdict() is :cloudy)
  expect reports[8 * 3..].any(each => each.verdict() is :dirty)
}

test "left alone, the plant clouds the river on the evening of a first storm that was due overnight" {
  (seed, from, until, clarity, waste) = each((16, 13, 3, 27, 24), (25, 12, 4, 25, 24))
  shift = left_alone(u32(seed), 4 * day).reports[7]
  expect calendar.day_number(shift.start) == 3 and shift.name() == "evening"
  expect (shift.verdict(), shift.clarity(), shift.waste_out()) == (:cloudy, clarity, waste)

  storm = town.next_storm(u32(seed), calendar.opening_time)
  expect (storm.start, storm.end) == (2 * day + from * hour, 3 * day + until * hour)
}

test "a first storm that reaches into the day stays where it was" {
  storm = town.next_storm(10, calendar.opening_time)
  expect (storm.start, storm.end) == (2 * day + 21 * hour, 3 * day + 14 * hour)

  shift = left_alone(1, 4 * day).reports[7]
  expect (shift.verdict(), shift.clarity(), shift.waste_out()) == (:cloudy, 22, 25)
}

test "left alone in any weather, it suffers from the first storm and from every holiday" (
  seed: town.Seed,
) {
  reports = left_alone(seed, 23 * day).reports
  expect reports[..4 * 3].any(each => each.verdict() is :cloudy)
  for homecoming in [8, 22] {
    shift = reports[homecoming * 3 + 1]
    expect shift.name() == "evening" and shift.verdict() is :dirty
  }
}

test "the coach meets the permit for a fortnight, on less power" {
  seed = u32(each(1..=6))
  practice = coached(seed, 14 * day)
  expect practice.breaches() == 0
  expect practice.kilowatt_hours() < left_alone(seed, 14 * day).kilowatt_hours() * 95 / 100
}

// After four weeks, the storms' spells and the holidays fall on the same days again.
// slow/every_storm.stet tries each storm that those weeks can bring.
test "the coach meets the permit for five weeks in any weather" (seed: town.Seed) {
  set_time_limit(120s)
  expect coached(seed, 35 * day).breaches() == 0
}

test "the coach meets the permit for a year, on less power" {
  set_time_limit(120s)
  seed = u32(each(1, 2))
  practice = coached(seed, 364 * day)
  expect practice.breaches() == 0
  expect practice.kilowatt_hours() < left_alone(seed, 364 * day).kilowatt_hours() * 95 / 100
}

// The coach once fattened the population for the holiday, and these storms washed it over the rim.
test "the coach gets through a storm on the eve of a holiday" {
  seed = u32(each(15, 40))
  storm = town.next_storm(seed, 16 * day)
  expect storm.strength is :storm and town.day_kind(storm.start + day) is :holiday
  expect coached(seed, 20 * day).breaches() == 0
}

// The coach once waited for the gauges, and with rain on top of the rush that was too late.
test "the coach gets ahead of the rush after a holiday" {
  var practice = coached(u32(each(12, 23, 52, 53)), 22 * day)
  expect practice.now == 22 * day + 6 * hour and town.day_kind(practice.now) is :homecoming
  expect advise(practice) is :rush_pumping | :rush_air

  follow_coach(edit practice, 2 * day)
  expect practice.breaches() == 0
}

// On these seeds, a storm or a cloudburst once began in the rush, and the permit was broken.
test "the coach gets through the rain that's due on the day after a holiday" {
  expect coached(u32(each(3, 19, 20, 27, 38, 49)), 24 * day).breaches() == 0
}

test "the coach notices a control that's been turned off, and repairs the harm" {
  (control, advice) =
    each((Control.air, Advice.choking), (Control.return_pump, Advice.sludge_piling))
  var practice = Practice.new(1)
  turn_fully(edit practice, control, :down)
  practice.run(8 * hour)
  expect advise(practice) == advice

  follow_coach(edit practice, day)
  expect practice.reports[3].verdict().meets_permit
}

test "the coach says so when the population is gone" {
  var practice = Practice.new(1)
  trainee.start_draining(edit practice)
  practice.run(10 * day)
  expect advise(practice) == :washed_out
}

// Pumps the microbes out of the plant, until it holds at most this many grams.
fn Practice.drain_to(edit self, grams: Int) {
  trainee.start_draining(edit self)
  while @plant.mass() > grams { @run(1) }
}

type Fortnight = Int where 0 <= it <= 14 * day
type Kilograms = Int where 20 <= it <= 3000

test "from 20 kg up, at any time and from any settings, the coach has the plant back in 28 days" (
  seed: town.Seed,
  wait: Fortnight,
  kilograms: Kilograms,
  settings: Controls,
) {
  set_time_limit(120s)
  var practice = Practice.new(seed)
  practice.run(wait)
  practice.drain_to(each(20, kilograms) * 1000 + 200)
  set_controls(edit practice, settings)
  expect_recovery(edit practice)
}

test "the coach has the plant back in 28 days after a tanker has left as little as 20 kg" (
  seed: town.Seed,
  wait: Fortnight,
  settings: Controls,
) {
  set_time_limit(120s)
  var practice = Practice.new(seed)
  practice.run(wait)
  practice.drain_to(221_000)
  turn_fully(edit practice, :discard, :down)
  practice.call_tanker()
  practice.run(1)
  set_controls(edit practice, settings)
  expect_recovery(edit practice)
}

fn expect_recovery(edit practice: Practice) {
  expect practice.plant.mass() >= 20_000

  deadline = practice.now + 28 * day
  while practice.plant.mass() < 3_000_000 or not practice.has_just_passed() {
    expect advise(practice) is not :washed_out and practice.now < deadline
    follow_coach(edit practice, quarter_hour)
  }
}

fn Practice.has_just_passed(self) -> Bool {
  @reports.last() is some(last) and last.verdict().meets_permit
}

test recovery_advice {
  Controls { air: 0, return_pump: 0, discard: 1 }, 0.0   => :stop_discarding
  Controls { air: 0, return_pump: 11, discard: 0 }, 0.0  => :regrow_pumping
  Controls { air: 0, return_pump: 12, discard: 0 }, 8.0  => :regrow_air
  Controls { air: 19, return_pump: 12, discard: 0 }, 1.1 => :regrow_air
  Controls { air: 1, return_pump: 12, discard: 0 }, 1.2  => :growing_back
  Controls { air: 20, return_pump: 20, discard: 0 }, 0.0 => :growing_back
}

type FewKilograms = Int where 3 <= it <= 99

test "when the coach says that the microbes are growing back, there are more a day later" (
  seed: town.Seed,
  wait: Fortnight,
  kilograms: FewKilograms,
  air: controls.Notch,
) {
  var practice = Practice.new(seed)
  practice.run(wait)
  practice.drain_to(kilograms * 1000 + 200)
  set_controls(edit practice, Controls { ..practice.controls, air })
  while remedy(advise(practice)) is some((control, turn)) {
    practice.turn(control, turn)
    if control is :air { practice.run(15) }
  }

  if advise(practice) is not :growing_back { return }
  before = practice.plant.mass()
  follow_coach(edit practice, day)
  expect practice.plant.mass() > before
}

test "a washed-out population grows back from a few kilograms, but not from its last grams" {
  (days_neglected, recovers) = each((0, true), (1, true), (10, false))
  var practice = Practice.new(1)
  trainee.start_draining(edit practice)
  while practice.plant.mass() >= 100_000 { practice.run(15) }
  practice.run(days_neglected * day)
  expect (practice.plant.mass() > 1000) == recovers

  set_controls(edit practice, Controls { return_pump: storm_return_notch, discard: 0 })
  practice.run(28 * day)
  expect if recovers { practice.plant.mass() > 4_000_000 } else { practice.plant.mass() < 1000 }
}

// Leaves the plant alone through the first storm, but for raising the return pump this long before.
fn pumped_ahead(seed: town.Seed, lead: Int) -> Practice {
  var practice = Practice.new(seed)
  practice.run(town.next_storm(seed, 0).start - lead - practice.now)
  set_controls(edit practice, Controls { return_pump: storm_return_notch })
  practice.run(4 * day + calendar.opening_time - practice.now)
  practice
}

// One seed for each first storm that the town can send. Nothing else differs in the first four
// days.
fn seeds_for_every_first_storm() -> List<town.Seed> {
  var seen = Set<town.Storm>(), seeds = List<town.Seed>()
  for number in 0..10_000 {
    known = seen.size
    seen.add(town.next_storm(u32(number), 0))
    if seen.size > known { seeds.push(u32(number)) }
  }

  seeds
}

test "every first storm clouds the river, unless the trainee follows the coach or pumps ahead" {
  set_time_limit(120s)
  seeds = seeds_for_every_first_storm()
  expect seeds.filter(
    seed => left_alone(seed, 4 * day).reports.all(each => each.verdict() is not :cloudy)
  ) == []
  expect seeds.filter(seed => coached(seed, 4 * day).breaches() > 0) == []
  expect seeds.filter(seed => pumped_ahead(seed, hour).breaches() > 0) == []
}

test "raised a day early, the return pump builds up the population, and a storm can spill it" {
  (early, timely) = (pumped_ahead(43, day), pumped_ahead(43, hour))
  before_rain = (town.next_storm(43, 0).start - calendar.opening_time) / report.shift_length - 1
  expect early.reports[before_rain].closing_mass > timely.reports[before_rain].closing_mass + 50_000
  expect early.reports.any(each => each.verdict() is :cloudy) and timely.breaches() == 0
}

type Minutes = Int where 0 <= it <= 900

test "the coach never asks for a turn that a control can't make" (
  seed: town.Seed,
  moves: List<(Control, Turn, Minutes)>,
) {
  var practice = Practice.new(seed)
  for (moved, way, minutes) in moves {
    turn_fully(edit practice, moved, way)
    practice.run(minutes)
    if remedy(advise(practice)) is some((control, turn)) {
      expect practice.controls.notch(control) != if turn is :up { 20 } else { 0 }
    }
  }
}

test "when a storm has flushed out the microbes, the coach asks for the pump before the air" {
  var practice = Practice.new(1)
  practice.run(town.next_storm(1, 0).start + 3 * hour - practice.now)
  expect practice.plant.aeration.waste > 25.0 and advise(practice) == :storm_pumping
}

test "the coach doesn't call it dry in the middle of a shower" {
  var practice = coached(6, 14 * day)
  while practice.now < 15 * day + 2 * hour {
    is_raining = town.next_storm(6, practice.now).flow_at(practice.now) > 0
    expect not (is_raining and advise(practice).text.contains("it's dry"))
    follow_coach(edit practice, quarter_hour)
  }

  expect town.storm_forecast(6, practice.now).starts_with("shower now")
}

test "the coach doesn't blame the rain for sludge that piled up on a dry day" {
  var practice = Practice.new(1)
  turn_fully(edit practice, :return_pump, :down)
  practice.run(8 * hour)
  while advise(practice) is :sludge_piling { practice.turn(:return_pump, :up) }

  expect town.storm_forecast(1, practice.now) == "storm in 1 d 20 h"
  expect practice.plant.settling.is_outrun(settling.feed_layer - 1, practice.flows())
  expect not advise(practice).text.contains("rain")
}

test "a tanker every shift can empty the plant, and the coach still goes by what's left" {
  var practice = Practice.new(1)
  set_controls(edit practice, Controls { return_pump: 0, discard: 0 })
  for _ in 0..10 * 3 {
    practice.call_tanker()
    practice.run(8 * hour)
    expect (advise(practice) is :washed_out) == (practice.plant.mass() < 3000)
  }

  expect advise(practice) is :washed_out
  expect practice.reports[29].had_tanker and practice.reports[29].ledger.discarded == 0
}

// Plays as a trainee who pauses on every hour, and turns a notch for as long as the coach asks.
fn coached_hourly(seed: town.Seed, minutes: Size) -> Practice {
  var practice = Practice.new(seed)
  for _ in 0..minutes / hour {
    while remedy(advise(practice)) is some((control, turn)) { practice.turn(control, turn) }
    practice.run(hour)
  }

  practice
}

test "a trainee who pauses every hour to do all that the coach asks meets the permit for a week" {
  practice = coached_hourly(1, 7 * day)
  evening = practice.reports[1]
  expect (evening.verdict(), evening.clarity(), evening.waste_out()) == (:costly, 120, 15)
  expect (evening.kilowatt_hours(), evening.ledger.overflowed) == (321, 17_687)
  expect practice.reports.size == 21 and practice.breaches() == 0
}

test "turning the air back down waits for the oxygen only if the plant ran with more" {
  (minutes, advice) = each((0, Advice.spare_air), (1, Advice.wait_for_oxygen))
  var practice = Practice.new(1)
  practice.turn(:air, :up)
  practice.run(minutes)
  practice.turn(:air, :down)
  expect advise(practice) == advice
}

test "the coach doesn't wait to ask for more air" {
  var practice = Practice.new(1)
  turn_fully(edit practice, :air, :down)
  practice.run(14)
  expect advise(practice) is :choking
}
