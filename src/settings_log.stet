// The settings that the plant has run with. With the seed, that's all that it takes to play a
// practice again.
import ./controls { Controls, Notch }

// How long the oxygen is given to answer a turn of the air.
const recent_minutes = 15

// All that the trainee decided about one minute.
pub data Settings { controls: Controls = Controls {}, had_tanker: Bool = false }

// Minutes count from the opening. Only those whose settings differ from the minute before are kept.
pub type SettingsLog {
  changes: Map<Int, Settings> = Map(),
  latest: Settings = Settings {},
  minutes: Int = 0,
  // A ring, in which each minute's air takes the place of the oldest.
  recent_air: [Notch; recent_minutes] = [Controls {}.air; recent_minutes],
}
  claim @minutes >= 0
  claim every minute, _ in @changes { minute < @minutes }
  claim @latest == (spelled_out(@changes, @minutes).last() else Settings {})
  claim every minute in @minutes - recent_minutes..@minutes {
    @recent_air[minute.floor_mod(recent_minutes)] == air_at(spelled_out(@changes, @minutes), minute)
  }

// The settings of every minute so far.
pub spec fn SettingsLog.all(self) -> [Settings] { spelled_out(@changes, @minutes) }

// Minutes before the opening count as 50%.
pub spec fn air_at(settings: [Settings], minute: Int) -> Int {
  settings.get(minute)?.controls.air else 10
}

spec fn spelled_out(changes: Map<Int, Settings>, minutes: Int) -> [Settings] {
  claim result.size == max(minutes, 0)
  claim every i in 0..minutes {
    result[i] == (changes.get(i) else if i == 0 { Settings {} } else { result[i - 1] })
  }

  if minutes <= 0 { return [] }
  earlier = spelled_out(changes, minutes - 1)
  earlier + [changes.get(minutes - 1) else earlier.last() else Settings {}]
}

proof fn later_changes_are_ignored(a: Map<Int, Settings>, b: Map<Int, Settings>, minutes: Int) {
  require every i in 0..minutes { a.get(i) == b.get(i) }

  claim spelled_out(a, minutes) == spelled_out(b, minutes)

  if minutes > 0 { later_changes_are_ignored(a, b, minutes - 1) }
}

pub spec fn SettingsLog.is_start_of(self, other: SettingsLog) -> Bool {
  @all().size <= other.all().size and every i in 0..@all().size { @all()[i] == other.all()[i] }
}

pub fn SettingsLog.new() -> SettingsLog { SettingsLog {} }

pub fn SettingsLog.add_minute(edit self, set: Settings) {
  claim @all() == (old self).all() + [set]

  spec before = @changes
  if set != @latest { @changes[@minutes] = set }
  proof later_changes_are_ignored(before, @changes, @minutes)
  @latest = set
  @recent_air[@minutes % recent_minutes] = set.controls.air
  @minutes += 1
}

pub fn SettingsLog.recently_had_more_air(self, than: Notch) -> Bool {
  claim result == any minute in @all().size - 15..@all().size { air_at(@all(), minute) > than }

  for minute in @minutes - recent_minutes..@minutes {
    if @recent_air[minute.floor_mod(recent_minutes)] > than { return true }
  }

  false
}

// This log is the start of `longer`. Returns the settings that come next there, if any do.
pub fn SettingsLog.next_in(self, longer: SettingsLog) -> Settings? {
  claim if @is_start_of(longer) { result == longer.all().get(@all().size) }

  if @minutes >= longer.minutes { return none }
  longer.changes.get(@minutes) else @latest
}
