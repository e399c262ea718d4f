// The decisions that the plant has run with. With the seed, that's all that it takes to play a
// practice again.
import ./controls { Controls }

// All that the trainee decided about one minute.
pub data Decisions { controls: Controls = Controls {}, had_tanker: Bool = false }

// Minutes count from the opening. Only those whose decisions differ from the minute before are
// kept.
pub type DecisionLog {
  changes: Map<Int, Decisions> = Map(),
  latest: Decisions = Decisions {},
  minutes: Int = 0,
}
  claim @minutes >= 0
  claim every minute, _ in @changes { minute < @minutes }
  claim @latest == (spelled_out(@changes, @minutes).last() else Decisions {})

// The decisions of every minute so far.
pub spec fn DecisionLog.all(self) -> [Decisions] { spelled_out(@changes, @minutes) }

spec fn spelled_out(changes: Map<Int, Decisions>, minutes: Int) -> [Decisions] {
  claim result.size == max(minutes, 0)
  claim every i in 0..minutes {
    result[i] == (changes.get(i) else if i == 0 { Decisions {} } else { result[i - 1] })
  }

  if minutes <= 0 { return [] }
  earlier = spelled_out(changes, minutes - 1)
  earlier + [changes.get(minutes - 1) else earlier.last() else Decisions {}]
}

proof fn later_changes_are_ignored(a: Map<Int, Decisions>, b: Map<Int, Decisions>, minutes: Int) {
  require every i in 0..minutes { a.get(i) == b.get(i) }

  claim spelled_out(a, minutes) == spelled_out(b, minutes)

  if minutes > 0 { later_changes_are_ignored(a, b, minutes - 1) }
}

pub spec fn DecisionLog.is_start_of(self, other: DecisionLog) -> Bool {
  @all().size <= other.all().size and every i in 0..@all().size { @all()[i] == other.all()[i] }
}

pub fn DecisionLog.new() -> DecisionLog { DecisionLog {} }

pub fn DecisionLog.add_minute(edit self, decided: Decisions) {
  claim @all() == (old self).all() + [decided]

  spec before = @changes
  if decided != @latest { @changes[@minutes] = decided }
  proof later_changes_are_ignored(before, @changes, @minutes)
  @latest = decided
  @minutes += 1
}

// This log is the start of `longer`. Returns the decisions that come next there, if any do.
pub fn DecisionLog.next_in(self, longer: DecisionLog) -> Decisions? {
  claim if @is_start_of(longer) { result == longer.all().get(@all().size) }

  if @minutes >= longer.minutes { return none }
  longer.changes.get(@minutes) else @latest
}
