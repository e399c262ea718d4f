test day_kind {
  0           => :ordinary
  5 * day - 1 => :ordinary
  5 * day     => :holiday
  8 * day - 1 => :holiday
  8 * day     => :homecoming
  9 * day - 1 => :homecoming
  9 * day     => :ordinary
  12 * day    => :ordinary
  19 * day    => :holiday
}

test "a holiday runs from Saturday to Monday" (now: u32) {
  holiday = next_holiday(now)
  expect calendar.weekday_and_clock(holiday.start) == "Sat 00:00"
  expect calendar.weekday_and_clock(holiday.end - 1) == "Mon 23:59"
  expect now < holiday.end + day and holiday.start - 10 * day <= now
}

test "a dry day peaks in the morning" {
  expect sewage(1, 4 * hour) == Sewage { flow: 100_000, waste_grams_an_hour: 22_000 }
  expect sewage(1, 9 * hour) == Sewage { flow: 280_000, waste_grams_an_hour: 61_600 }
  expect sewage(1, 6 * hour + 30).flow == 190_000
}

test "a holiday brings half the water and a third of the food" {
  expect sewage(1, 5 * day + 4 * hour) == Sewage { flow: 55_000, waste_grams_an_hour: 6600 }
}

test "the first storm comes on day 2 or 3, and adds water but little food" (seed: Seed) {
  storm = next_storm(seed, 0)
  expect storm.strength is :storm and day <= storm.start < 3 * day

  height = storm.start + 6 * hour
  dry = sewage(seed, height % day)
  expect sewage(seed, height) == Sewage { ..dry, flow: dry.flow + 320_000 }
}

// The weather as the seed draws it, with just the two moves that NOTES.md gives.
test "only an overnight first storm, and rain that's due after a holiday, come early" (base: u16) {
  for seed in u32(base)..u32(base) + 100 {
    for spell in 0..8 {
      var rng = random.stream(seed, spell)
      (due, hours) = (spell * 96 + rng.between(30, 70), rng.between(14, 22))
      strength = if spell == 0 { Strength.storm } else { Strength.all[rng.below(3)] }

      is_overnight = due % 24 >= 17 and due + hours <= (due / 24 + 1) * 24 + 11
      is_after_holiday = due / 24 % 14 == 8
      start = due - if spell == 0 and is_overnight { 6 } else if is_after_holiday { 24 } else { 0 }
      expect next_storm(seed, spell * 4 * day)
        == Storm { strength, start: start * hour, end: (start + hours) * hour }
    }
  }
}

test "it rains when the forecast said that it would, and at no other time" (seed: Seed, now: u32) {
  forecast = next_storm(seed, now)
  expect now < forecast.end

  for later in Int(now)..forecast.end by 10 {
    expect next_storm(seed, later) == forecast
    expect (forecast.flow_at(later) > 0) == (later > forecast.start)
    expect sewage(seed, later).flow - forecast.flow_at(later) <= 308_000
  }
}

// The liters an hour that reach the plant beyond the town's own.
fn rain_at(seed: Seed, now: Time) -> Int { sewage(seed, now).flow - dry_sewage(now).flow }

table most_rain(word: Str) -> Int? {
  "shower"     => 160_000
  "storm"      => 320_000
  "cloudburst" => 400_000
  else         => none
}

// This finds the storm by watching the sewer, and holds the forecast's words to it.
test "the forecast's words give the rain's strength, its start and its end" (seed: Seed, now: u32) {
  if rain_at(seed, now) > 0 or rain_at(seed, Int(now) + 1) > 0 { return }

  var start = Int(now)
  while rain_at(seed, start + 1) == 0 { start += 1 }
  var end = start + 1, most = 0
  while rain_at(seed, end) > 0 {
    most = max(most, rain_at(seed, end))
    end += 1
  }

  word = storm_forecast(seed, now).cut(' ').0
  expect most_rain(word) == most
  expect storm_forecast(seed, now) == "{word} in {calendar.span(start - now)}"
  for during in start..end by 7 {
    expect storm_forecast(seed, during) == "{word} now, for {calendar.span(end - during)}"
  }
}

test "only a storm's first three hours scour waste from the sewers" {
  start = next_storm(1, 0).start
  (after, grams) = each((0, 0), (hour, 9600), (3 * hour - 1, 19_200), (3 * hour, 0))
  expect sewage(1, start + after).waste_grams_an_hour
    == dry_sewage(start + after).waste_grams_an_hour + grams
}

test "a season has storms of every strength, and another seed has other storms" {
  season = List.filled_by(20, spell => storm_of_spell(1, spell))
  expect Strength.all.all(strength => season.any(storm => storm.strength == strength))
  expect season != List.filled_by(20, spell => storm_of_spell(2, spell))
}

test holiday_forecast {
  6 * hour            => "holiday weekend in 4 d 18 h"
  7 * day + 20 * hour => "holiday now, then a rush in 4 h"
  8 * day             => "the town is back: extra waste today"
}

expect storm_forecast(16, calendar.opening_time) == "storm in 2 d 7 h"

test "the forecast counts down to a storm, and then to its end" {
  storm = next_storm(1, 0)
  expect storm_forecast(1, storm.start - 5 * hour) == "storm in 5 h"
  expect storm_forecast(1, storm.end - 20) == "storm now, for 20 min"
}
