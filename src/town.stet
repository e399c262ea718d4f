// What the town sends down the sewer: a daily rhythm, holiday weekends and storms. All of it
// follows from a seed and the time, so the forecast and the sewer can't disagree.
import random
import ./calendar { Time, day, hour }
import ./plant { Sewage, SewageFlow }

pub type Seed = u32

// The averages of an ordinary dry day, in liters and grams an hour.
const usual_flow = 200_000
const usual_waste = 44_000

// The percent of the average that arrives on each hour, from midnight.
const daily_rhythm = [
  70, 60, 55, 50, 50, 60, 80, 110, 130, 140, 135, 125,
  120, 115, 110, 105, 105, 110, 120, 125, 120, 110, 95, 80,
]

// On the day after a holiday, everyone comes home and the dairy washes out its vats.
pub table DayKind | flow_percent: Int | waste_percent: Int {
  ordinary        | 100               | 100
  holiday         | 55                | 30
  homecoming      | 105               | 118
}

// Every other weekend is a holiday, from Saturday to Monday, starting with the first.
const holiday_cycle = 14 * day
const first_holiday = 5 * day
const holiday_length = 3 * day

pub data Holiday { start: Time, end: Time }

// The holiday weekend that's coming or under way, or whose homecoming day this is.
pub fn next_holiday(now: Time) -> Holiday {
  claim result.start % (14 * day) == 5 * day and result.end == result.start + 3 * day
  claim now < result.end + day <= now + 14 * day

  first_is_over = first_holiday + holiday_length + day
  start = first_holiday + (now + holiday_cycle - first_is_over) / holiday_cycle * holiday_cycle
  Holiday { start, end: start + holiday_length }
}

pub fn day_kind(now: Time) -> DayKind {
  holiday = next_holiday(now)
  if now < holiday.start { :ordinary } else if now < holiday.end { :holiday } else { :homecoming }
}

// `rain_flow` is what the rain adds at its height, in liters an hour.
pub table Strength | rain_flow: Int {
  shower           | 160_000
  storm            | 320_000
  cloudburst       | 400_000
}

pub data Storm { strength: Strength, start: Time, end: Time }

// Each spell of four days has one storm, which is over before the next spell.
const spell_length = 4 * day
const storm_rise = 2 * hour
const storm_fall = 4 * hour

// The first rain scours the sewers, and brings this many grams of waste in each cubic meter.
const first_flush = 3 * hour
const first_flush_waste = 60

fn storm_of_spell(seed: Seed, spell: Size) -> Storm {
  claim spell * spell_length + day <= result.start and result.end <= (spell + 1) * spell_length
  claim result.start + 14 * hour <= result.end <= result.start + 22 * hour
  claim if spell == 0 { result.strength is :storm }
  claim day_kind(result.start) is not :homecoming

  // The first storm never fits between 17:00 and 11:00, whichever night that is.
  claim every night in 0..4 {
    spell > 0
      or result.start < night * day + 17 * hour
      or result.end > (night + 1) * day + 11 * hour
  }

  var rng = random.stream(seed, spell)
  due = spell * spell_length + rng.between(30, 70) * hour
  length = rng.between(14, 22) * hour
  is_overnight = due % day >= 17 * hour and due % day + length <= day + 11 * hour

  start = if day_kind(due) is :homecoming {
    // A first flush on top of the rush after a holiday is more than the coach can get the plant
    // through.
    due - day
  } else if spell == 0 and is_overnight {
    // The town sends so little at night that this storm would do no harm, and teach nothing.
    due - 6 * hour
  } else {
    due
  }

  // The first lesson is always a storm that the return pump can handle.
  strength: Strength = if spell == 0 { :storm } else { Strength.all[rng.below(Strength.all.size)] }
  Storm { strength, start, end: start + length }
}

// The storm that's coming or under way.
pub fn next_storm(seed: Seed, now: Time) -> Storm {
  claim now < result.end

  storm = storm_of_spell(seed, now / spell_length)
  if now < storm.end { storm } else { storm_of_spell(seed, now / spell_length + 1) }
}

// The rain that reaches the plant, in liters an hour.
pub fn Storm.flow_at(self, now: Time) -> Size {
  if now < @start or now >= @end { return 0 }

  peak = @strength.rain_flow
  min(peak, min(peak * (now - @start) / storm_rise, peak * (@end - now) / storm_fall))
}

// The rhythm runs in a straight line from each hour to the next. This is in sixtieths of a percent.
fn rhythm(now: Time) -> Int {
  this_hour = daily_rhythm[now / hour % 24]
  next_hour = daily_rhythm[(now / hour + 1) % 24]
  this_hour * hour + (next_hour - this_hour) * (now % hour)
}

// What the town itself sends, rain or no rain.
fn dry_sewage(now: Time) -> Sewage {
  kind = day_kind(now)
  scale = 100 * 100 * hour
  Sewage {
    flow: SewageFlow(usual_flow * kind.flow_percent * rhythm(now) / scale),
    waste_grams_an_hour: usual_waste * kind.waste_percent * rhythm(now) / scale,
  }
}

pub fn sewage(seed: Seed, now: Time) -> Sewage {
  dry = dry_sewage(now)
  storm = next_storm(seed, now)
  rain = storm.flow_at(now)
  scoured = if now < storm.start + first_flush { rain * first_flush_waste / 1000 } else { 0 }
  Sewage {
    flow: SewageFlow(dry.flow + rain),
    waste_grams_an_hour: dry.waste_grams_an_hour + scoured,
  }
}

// What each word of the forecast promises, in liters an hour.
spec fn promised(strength: Strength) -> Int {
  match strength {
    :shower => 160_000
    :storm => 320_000
    :cloudburst => 400_000
  }
}

// A storm stays in the forecast until it's over. No rain reaches the plant before it, and it brings
// what its name promises.
pub proof fn storm_comes_as_forecast(seed: Seed, now: Time, later: Time) {
  spec storm = next_storm(seed, now)

  require now <= later < storm.end

  spec rain = sewage(seed, later).flow - dry_sewage(later).flow
  claim next_storm(seed, later) == storm
  claim if later <= storm.start { sewage(seed, later) == dry_sewage(later) }
  claim if later > storm.start { 0 < rain <= promised(storm.strength) }
  claim if storm.start + 2 * hour <= later <= storm.end - 4 * hour {
    rain == promised(storm.strength)
  }

  // The town's own waste still comes. Rain adds 60 grams a m³, for its first three hours.
  spec scoured = if later < storm.start + 3 * hour { rain * 60 / 1000 } else { 0 }
  claim sewage(seed, later).waste_grams_an_hour == dry_sewage(later).waste_grams_an_hour + scoured
}

// A holiday stays in the forecast until the day after it is over. It brings 30% of the usual waste,
// and that day brings 118%.
pub proof fn holiday_comes_as_forecast(now: Time, later: Time) {
  spec holiday = next_holiday(now)

  require now <= later < holiday.end + day

  spec percent = if later < holiday.start { 100 } else if later < holiday.end { 30 } else { 118 }
  claim next_holiday(later) == holiday
  claim dry_sewage(later).waste_grams_an_hour
    == usual_waste * percent * rhythm(later) / (100 * 100 * hour)
}

pub fn storm_forecast(seed: Seed, now: Time) -> Text {
  storm = next_storm(seed, now)
  if now < storm.start {
    return "{storm.strength.name} in {calendar.span(storm.start - now)}"
  }

  "{storm.strength.name} now, for {calendar.span(storm.end - now)}"
}

pub fn holiday_forecast(now: Time) -> Text {
  holiday = next_holiday(now)
  match day_kind(now) {
    :ordinary => "holiday weekend in {calendar.span(holiday.start - now)}"
    :holiday => "holiday now, then a rush in {calendar.span(holiday.end - now)}"
    :homecoming => "the town is back: extra waste today"
  }
}
