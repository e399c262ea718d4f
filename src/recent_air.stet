// The air that the plant has run with lately, so that the coach can give the oxygen time to answer.
//
// This is a second copy of what's in the log of decisions. The log keeps only the changes, so to
// find one minute's air there could take a search back to the opening, and the coach asks at every
// frame.
import ./controls { Controls, Notch }
import ./decision_log { Decisions }

// How long the coach gives the oxygen to answer a turn of the air.
const answer_minutes = 15

// In the ring, each minute's air takes the place of the oldest. Minutes count from the opening.
pub type RecentAir {
  ring: [Notch; answer_minutes] = [Controls {}.air; answer_minutes],
  minutes: Int = 0,
}
  claim @minutes >= 0

// Minutes before the opening count as 50%.
pub spec fn air_at(decisions: [Decisions], minute: Int) -> Int {
  decisions.get(minute)?.controls.air else 10
}

pub spec fn RecentAir.is_copy_of(self, decisions: [Decisions]) -> Bool {
  @minutes == decisions.size and every minute in @minutes - answer_minutes..@minutes {
    @at(minute) == air_at(decisions, minute)
  }
}

pub fn RecentAir.new() -> RecentAir { RecentAir {} }

fn RecentAir.at(self, minute: Int) -> Notch { @ring[minute.floor_mod(answer_minutes)] }

pub fn RecentAir.add_minute(edit self, air: Notch) {
  claim @minutes == old @minutes + 1 and @at(old @minutes) == air
  claim every minute in @minutes - answer_minutes..old @minutes {
    @at(minute) == (old self).at(minute)
  }

  @ring[@minutes % answer_minutes] = air
  @minutes += 1
}

pub fn RecentAir.had_more_than(self, air: Notch) -> Bool {
  claim result == any minute in @minutes - 15..@minutes { @at(minute) > air }

  for minute in @minutes - answer_minutes..@minutes {
    if @at(minute) > air { return true }
  }

  false
}
