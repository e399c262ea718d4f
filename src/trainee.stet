// A scripted trainee, for the tests. It isn't in a .tests file because slow/every_storm.stet, which
// is a program, plays it too.
import ./coach
import ./controls { Control, Controls, Turn }
import ./practice { Practice }
import ./town { Seed }

pub const quarter_hour = 15

pub fn left_alone(seed: Seed, minutes: Size) -> Practice {
  var practice = Practice.new(seed)
  practice.run(minutes)
  practice
}

pub fn coached(seed: Seed, minutes: Size) -> Practice {
  var practice = Practice.new(seed)
  follow_coach(edit practice, minutes)
  practice
}

// Does what the coach says, one notch every quarter of an hour.
pub fn follow_coach(edit practice: Practice, minutes: Size) {
  require minutes % quarter_hour == 0

  for _ in 0..minutes / quarter_hour {
    if coach.remedy(coach.advise(practice)) is some((control, turn)) {
      practice.turn(control, turn)
    }

    practice.run(quarter_hour)
  }
}

pub fn turn_fully(edit practice: Practice, control: Control, turn: Turn) {
  for _ in 0..controls.top_notch { practice.turn(control, turn) }
}

pub fn set_controls(edit practice: Practice, wanted: Controls) {
  for control in Control.all {
    turn_fully(edit practice, control, :down)
    for _ in 0..wanted.notch(control) { practice.turn(control, :up) }
  }
}

// Made in full, these turns pump the microbes out of the plant.
pub const draining_turns: [(Control, Turn)] = [(:return_pump, :down), (:discard, :up)]

pub fn start_draining(edit practice: Practice) {
  for (control, turn) in draining_turns { turn_fully(edit practice, control, turn) }
}
