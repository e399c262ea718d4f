// One run of the plant, shift after shift. It knows nothing of the screen or of real time.
import ./calendar { Time, after_opening, hour, since_opening }
import ./controls { Control, Controls, Turn }
import ./decision_log { Decisions, DecisionLog }
import ./gauges { Reading }
import ./history { History }
import ./plant { Ledger, Plant, Sewage }
import ./recent_air { RecentAir }
import ./report { Meters, Report }
import ./settling { Flows }
import ./town { Seed }

part practice_proofs

pub type Tanker = ready | called | gone

pub type Practice {
  pub readonly seed: Seed,
  pub readonly now: Time = calendar.opening_time,
  pub readonly controls: Controls = Controls {},
  pub readonly is_tanker_called: Bool = false,
  pub readonly plant: Plant,
  // The shift that's under way, and the finished ones from the first on.
  pub readonly shift: Report,
  pub readonly reports: List<Report> = [],
  pub readonly history: History = History.new(),
  pub readonly log: DecisionLog = DecisionLog.new(),
  pub readonly recent_air: RecentAir = RecentAir.new(),
}
  // Each shift opens with what the one before closed with, and the latest closes with what's in the
  // tanks.
  claim every i in 0..@reports.size {
    @reports[i].opening_mass == handed_over(@plant, @reports[..i])
  }
  claim @shift.opening_mass == handed_over(@plant, @reports)
  claim @shift.closing_mass == @plant.aeration.microbes + @plant.settling.held()

  // Each entry of the reports adds up to the plant's.
  claim @reports.sum(each => each.ledger.grown) + @shift.ledger.grown == @plant.ledger.grown
  claim @reports.sum(each => each.ledger.decayed) + @shift.ledger.decayed == @plant.ledger.decayed
  claim @reports.sum(each => each.ledger.discarded) + @shift.ledger.discarded
    == @plant.ledger.discarded
  claim @reports.sum(each => each.ledger.overflowed) + @shift.ledger.overflowed
    == @plant.ledger.overflowed

  // Every minute since 06:00 on the first day is in one 8-hour shift.
  claim every i in 0..@reports.size {
    @reports[i].start == report.shift_start(i) and @reports[i].minutes == 8 * 60
  }
  claim @shift.start == report.shift_start(@reports.size) and @shift.minutes < 8 * 60
  claim @now == @shift.start + @shift.minutes
  claim if @shift.minutes == 0 { @shift.is_blank() }
  claim @log.all().size == since_opening(@now)

  // The coach's copy of the air is never stale.
  claim @recent_air.is_copy_of(@log.all())

  // The tanker comes at most once a shift, and each report says whether it did.
  claim every i in 0..@reports.size { has_true_tanker(@reports[i], @log.all()) }
  claim has_true_tanker(@shift, @log.all())
  claim not (@is_tanker_called and @shift.had_tanker)

  // The tanks, and the grams in every report, follow from the weather and the decisions alone.
  claim identical(@plant, plant_after(@seed, @log.all(), since_opening(@now)))
  claim every i in 0..@reports.size { is_true_report(@reports[i], @seed, @log.all()) }
  claim is_true_report(@shift, @seed, @log.all())

pub fn Practice.new(seed: Seed) -> Practice {
  claim result.tanker() is :ready

  fresh = Plant.new()
  Practice { seed, plant: fresh, shift: Report.new(calendar.opening_time, fresh.mass()) }
}

pub fn Practice.turn(edit self, control: Control, turn: Turn) {
  claim @controls.is_turned(old @controls, control, turn)

  // The plant only answers as time passes.
  claim identical(self, Practice { ..old self, controls: @controls })

  @controls.turn(control, turn)
}

pub fn Practice.tanker(self) -> Tanker {
  if @shift.had_tanker { :gone } else if @is_tanker_called { :called } else { :ready }
}

pub fn Practice.call_tanker(edit self) {
  claim identical(self, Practice { ..old self, is_tanker_called: not old @shift.had_tanker })

  if @tanker() is :ready { @is_tanker_called = true }
}

pub fn Practice.sewage(self) -> Sewage { town.sewage(@seed, @now) }

pub fn Practice.flows(self) -> Flows { plant.settling_flows(@sewage(), @controls) }

pub fn Practice.reading(self) -> Reading {
  // The water's clarity comes of what's going over the rim, which a trial minute shows.
  var trial = copy @plant
  overflowing = trial.run_minute(@sewage(), @controls).overflowed
  Reading {
    controls: @controls,
    sewage_flow: @sewage().flow,
    oxygen: @plant.aeration.oxygen,
    settled_grams: @plant.settling.mass(),
    microbe_grams: @plant.mass(),
    waste_out: @plant.waste_out,
    clarity: report.clarity(overflowing, @liters_out_a_minute()),
  }
}

fn Practice.liters_out_a_minute(self) -> Int { @flows().over_rim / hour }

// Runs the plant for a minute, and then loads any tanker. Returns the entries for both.
fn run_plant(edit tanks: Plant, sewage: Sewage, decided: Decisions) -> Ledger {
  claim identical(tanks, a_minute_later(old tanks, sewage, decided))
  claim tanks.ledger == (old tanks.ledger).plus(result)
    and tanks.opening_mass == old tanks.opening_mass
  claim tanks.ledger.gain() == (old tanks.ledger).gain() + result.gain()

  spec sludge = old tanks.settling
  spec water = plant.settling_flows(sewage, decided.controls)
  claim result.overflowed == sludge.floc_escaping(water) + sludge.specks_escaping(water)
  claim {
    load = result.discarded - sludge.pumped_away(water)
    if decided.had_tanker { tanks.settling.has_given_tanker(load) } else { load == 0 }
  }

  entries = tanks.run_minute(sewage, decided.controls)
  if decided.had_tanker { entries.plus(tanks.load_tanker()) } else { entries }
}

fn Practice.update_history(edit self) {
  // With this claim, `run_minute`'s proof needn't look into the reading's trial minute.
  claim identical(self, Practice { ..old self, history: @history })

  if @now % history.interval == 0 { @history.add(@now, @reading()) }
}

fn log_minute(edit log: DecisionLog, edit recent: RecentAir, decided: Decisions) {
  claim log.all() == (old log).all() + [decided]
  claim if (old recent).is_copy_of((old log).all()) { recent.is_copy_of(log.all()) }

  log.add_minute(decided)
  recent.add_minute(decided.controls.air)
}

pub fn Practice.run_minute(edit self) {
  claim @now == old @now + 1 and @seed == old @seed and @controls == old @controls

  // The tanker comes just if it was called, and that uses up the call.
  spec was_called = old @is_tanker_called
  claim not @is_tanker_called
  claim @log.all() == (old @log).all() + [Decisions { controls: @controls, had_tanker: was_called }]

  // A report that has been filed never changes.
  claim @reports.size >= old @reports.size
  claim every i in 0..old @reports.size { identical(@reports[i], (old @reports)[i]) }

  // The plant gets the town's sewage and the trainee's controls, and the report has the result.
  spec arriving = town.sewage(old @seed, old @now)
  claim before Plant.run_minute(_, fed, set) { fed == arriving and set == old @controls }
  claim @has_reported_minute(old self)

  @update_history()

  sewage = @sewage()
  liters_out = @liters_out_a_minute()
  decided = Decisions { controls: @controls, had_tanker: @is_tanker_called }
  entries = run_plant(edit @plant, sewage, decided)
  meters = Meters {
    liters_out,
    waste_out: @plant.waste_out,
    watts: @controls.watts(),
    budget_watts: report.budget_watts(sewage),
  }

  @shift.record(entries, @plant.mass(), meters, decided)
  @now += 1
  @is_tanker_called = false
  log_minute(edit @log, edit @recent_air, decided)

  proof later_decisions_are_ignored(@seed, (old @log).all(), @log.all(), since_opening(old @now))
  proof one_more_minute(@seed, (old @log).all(), @log.all(), decided, old @now)
  prove @shift.ledger == (old @shift).ledger.plus(entries)
  prove @plant.ledger == (old @plant).ledger.plus(entries)
  prove identical(@plant, plant_after(@seed, @log.all(), since_opening(@now)))
  prove is_true_report(@shift, @seed, @log.all())
  prove has_true_tanker(@shift, @log.all())
  prove every i in 0..@reports.size { has_true_tanker(@reports[i], @log.all()) }

  if @shift.minutes == report.shift_length {
    @reports.push(@shift)
    @shift = Report.new(@now, @plant.mass())
  }
}

pub fn Practice.run(edit self, minutes: Size) {
  claim @now == old @now + minutes and @seed == old @seed and @controls == old @controls
  claim @is_tanker_called == (old @is_tanker_called and minutes == 0)

  for done in 0..minutes {
    invariant @now == old @now + done and @seed == old @seed and @controls == old @controls

    @run_minute()
  }
}

// The practice as it stood when that minute was about to run, but with no call for the tanker
// waiting. It's played again from Day 1, so nothing that came later can leave a trace. A year takes
// about a tenth of a second.
pub fn Practice.as_it_was(self, time: Time) -> Practice {
  require calendar.opening_time <= time <= @now

  claim result.now == time and result.follows(self)
  claim identical(result.plant, plant_after(@seed, @log.all(), since_opening(time)))
  claim result.keeps_books_of(self)

  var again = Practice.new(@seed)
  again.replay(self, time)
  proof later_decisions_are_ignored(@seed, again.log.all(), @log.all(), since_opening(time))
  again
}

// Runs on until that time, with the controls set and the tanker called as they were in `original`.
pub fn Practice.replay(edit self, original: Practice, until: Time) {
  require @now <= until <= original.now

  spec was_on_course = old @seed == original.seed
    and (old @log).is_start_of(original.log)
    and not old @is_tanker_called
  claim @now == until and @seed == old @seed
  claim if was_on_course { @follows(original) }

  while @now < until {
    invariant if was_on_course { @log.is_start_of(original.log) and not @is_tanker_called }

    proof if was_on_course { replayed_calls_are_taken(self, original) }
    next = @log.next_in(original.log) else panic("the original has run this minute")
    @controls = next.controls
    if next.had_tanker { @call_tanker() }
    @run_minute()
  }

  // The coming minute's call is left out, since the trainee couldn't undo it as they can a turn.
  @controls = @log.next_in(original.log)?.controls else original.controls
}
