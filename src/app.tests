// These tests check going back against a plain model, which never goes back. It keeps the turns
// and the calls for the tanker that the trainee made, and makes them again in a new practice.
import ./calendar { day, opening_time }
import ./gauges { Gauge }

type Act = turn(Control, Turn) | call_tanker

data Made { time: Int, act: Act }
data Try { acts: List<Made> = [], end: Int = opening_time }

fn Try.played(self, seed: Seed, until: Int) -> Practice {
  var fresh = Practice.new(seed)
  for made in @acts.filter(each => each.time <= until) {
    fresh.run(made.time - fresh.now)
    match made.act {
      :turn(control, turn) => fresh.turn(control, turn)
      :call_tanker => fresh.call_tanker()
    }
  }

  fresh.run(until - fresh.now)
  fresh
}

type Minutes = Int where 0 <= it <= 1000
type Step = turn(Control, Turn) | call_tanker | wait(Minutes) | finish_shift | beat | go_back(u8)
type Steps = List<Step> where it.size <= 30

data Model { mine: Try = Try {}, last: Try? = none, first_shift: Size = 0, has_run: Bool = false }

fn Model.wait(edit self, minutes: Int) {
  @mine.end += minutes
  if minutes > 0 { @has_run = true }
}

fn Model.go_back(edit self, shift: Size) {
  if @has_run { @last = @mine }
  start = opening_time + shift * 8 * hour
  acts =
    @mine.acts.filter(made => made.time < start or (made.time == start and made.act is :turn(_, _)))
  @mine = Try { acts, end: start }
  @first_shift = shift
  @has_run = false
}

fn take_step(edit state: App, edit model: Model, step: Step) {
  minutes_run = model.mine.end - opening_time
  finished = minutes_run / (8 * hour)
  match step {
    :turn(control, turn) => {
      state.turn(control, turn)
      model.mine.acts.push(Made { time: model.mine.end, act: :turn(control, turn) })
    }
    :call_tanker => {
      state.call_tanker()
      model.mine.acts.push(Made { time: model.mine.end, act: :call_tanker })
    }
    :wait(minutes) => {
      state.run(minutes)
      model.wait(minutes)
    }
    :finish_shift => take_step(edit state, edit model, :wait(8 * hour - minutes_run % (8 * hour)))
    :beat => {
      state.is_paused = false
      state.run_beat()
      model.wait(2)
    }
    :go_back(choice) => if finished > 0 {
      state.go_back(Int(choice) % finished)
      model.go_back(Int(choice) % finished)
    }
  }
}

fn expect_same(state: App, model: Model) {
  (seed, now) = (state.practice.seed, model.mine.end)
  mine = model.mine.played(seed, now)
  expect state.practice == mine
  for shift in state.practice.reports {
    expect shift.had_tanker == model.mine.acts.any(made => {
      made.act is :call_tanker and shift.start <= made.time < shift.start + 8 * hour
    })
  }

  expect (state.last_try is none) == (model.last is none)

  (some(kept), some(last)) = (state.last_try, model.last) else return
  theirs = last.played(seed, last.end)
  expect kept.left.value == theirs
  expect kept.reading(now)
    == if now > last.end { none } else { some(last.played(seed, now).reading()) }

  (first, end) = (model.first_shift, min(mine.reports.size, theirs.reports.size))
  expect kept.compared(state.practice.reports)
    == (mine.reports[first..end], theirs.reports[first..end])
  for at in 0..mine.reports.size {
    expect kept.report(at) == if first <= at < end { some(theirs.reports[at]) } else { none }
  }
}

test "however often I go back, both tries are new practices with the same turns and calls" (
  seed: Seed,
  first_try: Steps,
  choice: u8,
  later_tries: Steps,
) {
  var state = App { ..App.new(seed), dialog: none }, model = Model {}
  for step in first_try + [Step.finish_shift, :go_back(choice)] + later_tries {
    take_step(edit state, edit model, step)
    expect_same(state, model)
  }
}

test "the differences reach a time that the last try's own trends had forgotten" (seed: Seed) {
  var state = App.new(seed), model = Model {}
  steps = [Step.wait(100), :turn(:air, :down)]
    + List.filled(60, Step.finish_shift)
    + [Step.go_back(0), :wait(50), :turn(:discard, :up), :wait(1000)]
  for step in steps { take_step(edit state, edit model, step) }
  expect_same(state, model)

  (some(kept), some(last)) = (state.last_try, model.last) else panic("there's a last try")
  expect last.end - state.practice.now > 14 * day
  readings = List.filled_by(70, at => {
    time = opening_time + at * 15
    (model.mine.played(seed, time).reading(), last.played(seed, time).reading())
  })

  for gauge in Gauge.all {
    expected = readings.map(((mine, theirs)) => some(mine.difference(theirs, gauge)))
    expect state.practice.history.differences(kept.replayed.history, gauge, 15, 99) == expected
  }
}
