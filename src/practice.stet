// One run of the plant, shift after shift. It knows nothing of the screen or of real time.
import ./calendar { Time, after_opening, hour, since_opening }
import ./controls { Control, Controls, Turn }
import ./decision_log { Decisions, DecisionLog }
import ./gauges { Reading }
import ./history { History }
import ./plant { Ledger, Plant, Sewage }
import ./report { Meters, Report }
import ./settling { Flows }
import ./town { Seed }

pub type Tanker = ready | called | gone

pub type Practice {
  pub readonly seed: Seed,
  pub readonly now: Time = calendar.opening_time,
  pub readonly controls: Controls = Controls {},
  pub readonly is_tanker_called: Bool = false,
  pub readonly plant: Plant,
  // The shift that's under way, and the finished ones from the first on.
  pub readonly shift: Report,
  pub readonly reports: List<Report> = [],
  pub readonly history: History = History.new(),
  pub readonly log: DecisionLog = DecisionLog.new(),
}
  // Each shift opens with what the one before closed with, and the latest closes with what's in the
  // tanks.
  claim every i in 0..@reports.size {
    @reports[i].opening_mass == handed_over(@plant, @reports[..i])
  }
  claim @shift.opening_mass == handed_over(@plant, @reports)
  claim @shift.closing_mass == @plant.aeration.microbes + @plant.settling.held()

  // Each entry of the reports adds up to the plant's.
  claim @reports.sum(each => each.ledger.grown) + @shift.ledger.grown == @plant.ledger.grown
  claim @reports.sum(each => each.ledger.decayed) + @shift.ledger.decayed == @plant.ledger.decayed
  claim @reports.sum(each => each.ledger.discarded) + @shift.ledger.discarded
    == @plant.ledger.discarded
  claim @reports.sum(each => each.ledger.overflowed) + @shift.ledger.overflowed
    == @plant.ledger.overflowed

  // Every minute since 06:00 on the first day is in one 8-hour shift.
  claim every i in 0..@reports.size {
    @reports[i].start == report.shift_start(i) and @reports[i].minutes == 8 * 60
  }
  claim @shift.start == report.shift_start(@reports.size) and @shift.minutes < 8 * 60
  claim @now == @shift.start + @shift.minutes
  claim if @shift.minutes == 0 { @shift.is_blank() }
  claim @log.all().size == since_opening(@now)

  // The tanker comes at most once a shift, and each report says whether it did.
  claim every i in 0..@reports.size { has_true_tanker(@reports[i], @log.all()) }
  claim has_true_tanker(@shift, @log.all())
  claim not (@is_tanker_called and @shift.had_tanker)

  // The tanks, and the grams in every report, follow from the weather and the decisions alone.
  claim identical(@plant, plant_after(@seed, @log.all(), since_opening(@now)))
  claim every i in 0..@reports.size { is_true_report(@reports[i], @seed, @log.all()) }
  claim is_true_report(@shift, @seed, @log.all())

fn a_minute_later(before: Plant, sewage: Sewage, decided: Decisions) -> Plant {
  var after = before
  _ = after.run_minute(sewage, decided.controls)
  if decided.had_tanker { _ = after.load_tanker() }
  after
}

// A new plant, once it has run for that many minutes with these decisions.
spec fn plant_after(seed: Seed, decisions: [Decisions], minutes: Int) -> Plant {
  if not (0 < minutes <= decisions.size) { return Plant.new() }
  time = Time.of(after_opening(minutes - 1)) else return Plant.new()
  a_minute_later(
    plant_after(seed, decisions, minutes - 1),
    town.sewage(seed, time),
    decisions[minutes - 1],
  )
}

spec fn is_true_report(shift: Report, seed: Seed, decisions: [Decisions]) -> Bool {
  before = plant_after(seed, decisions, since_opening(shift.start))
  after = plant_after(seed, decisions, since_opening(shift.start + shift.minutes))
  shift.closing_mass == after.aeration.microbes + after.settling.held()
    and shift.ledger.grown == after.ledger.grown - before.ledger.grown
    and shift.ledger.decayed == after.ledger.decayed - before.ledger.decayed
    and shift.ledger.discarded == after.ledger.discarded - before.ledger.discarded
    and shift.ledger.overflowed == after.ledger.overflowed - before.ledger.overflowed
}

// How many times the tanker came in that many minutes from the opening.
spec fn loads_after(decisions: [Decisions], minutes: Int) -> Int {
  if not (0 < minutes <= decisions.size) { return 0 }
  loads_after(decisions, minutes - 1) + if decisions[minutes - 1].had_tanker { 1 } else { 0 }
}

spec fn has_true_tanker(shift: Report, decisions: [Decisions]) -> Bool {
  before = loads_after(decisions, since_opening(shift.start))
  after = loads_after(decisions, since_opening(shift.start + shift.minutes))
  after - before == if shift.had_tanker { 1 } else { 0 }
}

proof fn later_decisions_are_ignored(seed: Seed, a: [Decisions], b: [Decisions], minutes: Int) {
  require minutes <= a.size <= b.size, every i in 0..a.size { a[i] == b[i] }

  claim every m in 0..=minutes { identical(plant_after(seed, a, m), plant_after(seed, b, m)) }
  claim every m in 0..=minutes { loads_after(a, m) == loads_after(b, m) }

  if minutes > 0 { later_decisions_are_ignored(seed, a, b, minutes - 1) }
}

spec fn handed_over(plant: Plant, earlier: [Report]) -> Int {
  if earlier.size == 0 { plant.opening_mass } else { earlier[earlier.size - 1].closing_mass }
}

// The report that has the last minute on it.
spec fn Practice.latest(self) -> Report {
  if @shift.minutes == 0 and @reports.size > 0 { @reports[@reports.size - 1] } else { @shift }
}

pub fn Practice.new(seed: Seed) -> Practice {
  claim result.tanker() is :ready

  fresh = Plant.new()
  Practice { seed, plant: fresh, shift: Report.new(calendar.opening_time, fresh.mass()) }
}

pub fn Practice.turn(edit self, control: Control, turn: Turn) {
  claim @controls.is_turned(old @controls, control, turn)

  // The plant only answers as time passes.
  claim identical(self, Practice { ..old self, controls: @controls })

  @controls.turn(control, turn)
}

pub fn Practice.tanker(self) -> Tanker {
  if @shift.had_tanker { :gone } else if @is_tanker_called { :called } else { :ready }
}

pub fn Practice.call_tanker(edit self) {
  claim identical(self, Practice { ..old self, is_tanker_called: not old @shift.had_tanker })

  if @tanker() is :ready { @is_tanker_called = true }
}

pub fn Practice.sewage(self) -> Sewage { town.sewage(@seed, @now) }

pub fn Practice.flows(self) -> Flows { plant.settling_flows(@sewage(), @controls) }

pub fn Practice.reading(self) -> Reading {
  // The water's clarity comes of what's going over the rim, which a trial minute shows.
  var trial = copy @plant
  overflowing = trial.run_minute(@sewage(), @controls).overflowed
  Reading {
    controls: @controls,
    sewage_flow: @sewage().flow,
    oxygen: @plant.aeration.oxygen,
    settled_grams: @plant.settling.mass(),
    microbe_grams: @plant.mass(),
    waste_out: @plant.waste_out,
    clarity: report.clarity(overflowing, @liters_out_a_minute()),
  }
}

fn Practice.liters_out_a_minute(self) -> Int { @flows().over_rim / hour }

// Runs the plant for a minute, and then loads any tanker. Returns the entries for both.
fn run_plant(edit tanks: Plant, sewage: Sewage, decided: Decisions) -> Ledger {
  claim identical(tanks, a_minute_later(old tanks, sewage, decided))
  claim tanks.ledger == (old tanks.ledger).plus(result)
    and tanks.opening_mass == old tanks.opening_mass

  spec sludge = old tanks.settling
  spec water = plant.settling_flows(sewage, decided.controls)
  claim result.overflowed == sludge.floc_escaping(water) + sludge.specks_escaping(water)
  claim {
    load = result.discarded - sludge.pumped_away(water)
    if decided.had_tanker { tanks.settling.has_given_tanker(load) } else { load == 0 }
  }

  entries = tanks.run_minute(sewage, decided.controls)
  if decided.had_tanker { entries.plus(tanks.load_tanker()) } else { entries }
}

pub fn Practice.run_minute(edit self) {
  claim @now == old @now + 1 and @seed == old @seed and @controls == old @controls

  // The tanker comes just if it was called, and that uses up the call.
  spec was_called = old @is_tanker_called
  claim not @is_tanker_called
  claim @log.all() == (old @log).all() + [Decisions { controls: @controls, had_tanker: was_called }]

  // A report that has been filed never changes.
  claim @reports.size >= old @reports.size
  claim every i in 0..old @reports.size { identical(@reports[i], (old @reports)[i]) }

  // The plant gets the town's sewage and the trainee's settings.
  spec arriving = town.sewage(old @seed, old @now)
  claim before Plant.run_minute(_, fed, set) { fed == arriving and set == old @controls }

  // The minute goes on its shift's report, with those and the water that goes to the river.
  spec water = plant.settling_flows(arriving, old @controls)
  spec sludge = (old @plant).settling
  spec before = old @shift
  claim {
    load = @latest().ledger.discarded - before.ledger.discarded - sludge.pumped_away(water)
    if was_called { @plant.settling.has_given_tanker(load) } else { load == 0 }
  }

  claim @latest().ledger.overflowed
    == before.ledger.overflowed + sludge.floc_escaping(water) + sludge.specks_escaping(water)
  claim @latest().has_metered(
    before,
    Meters {
      liters_out: water.over_rim / 60,
      waste_out: @plant.waste_out,
      watts: @controls.watts(),
      budget_watts: report.budget_watts(arriving),
    },
    Decisions { controls: @controls, had_tanker: was_called },
  )

  if @now % history.interval == 0 { @history.add(@now, @reading()) }

  sewage = @sewage()
  liters_out = @liters_out_a_minute()
  decided = Decisions { controls: @controls, had_tanker: @is_tanker_called }
  entries = run_plant(edit @plant, sewage, decided)
  meters = Meters {
    liters_out,
    waste_out: @plant.waste_out,
    watts: @controls.watts(),
    budget_watts: report.budget_watts(sewage),
  }

  @now += 1
  @is_tanker_called = false
  @log.add_minute(decided)
  proof later_decisions_are_ignored(@seed, (old @log).all(), @log.all(), since_opening(old @now))
  @shift.record(entries, @plant.mass(), meters, decided)
  prove @shift.ledger == before.ledger.plus(entries)
  prove @plant.ledger == (old @plant).ledger.plus(entries)
  prove identical(@plant, plant_after(@seed, @log.all(), since_opening(@now)))
  prove is_true_report(@shift, @seed, @log.all())
  if @shift.minutes == report.shift_length {
    @reports.push(@shift)
    @shift = Report.new(@now, @plant.mass())
  }
}

pub fn Practice.run(edit self, minutes: Size) {
  claim @now == old @now + minutes and @seed == old @seed and @controls == old @controls
  claim @is_tanker_called == (old @is_tanker_called and minutes == 0)

  for done in 0..minutes {
    invariant @now == old @now + done and @seed == old @seed and @controls == old @controls

    @run_minute()
  }
}

// Whether this practice has the other's weather, has run each minute with the other's decisions,
// has its controls as the other did at this time, and has no call for the tanker waiting.
pub spec fn Practice.follows(self, other: Practice) -> Bool {
  @seed == other.seed
    and @log.is_start_of(other.log)
    and @controls == (other.log.all().get(since_opening(@now))?.controls else other.controls)
    and not @is_tanker_called
}

// Whether each of this practice's reports has the same grams as the other's.
pub spec fn Practice.keeps_books_of(self, other: Practice) -> Bool {
  @reports.size <= other.reports.size and every i in 0..@reports.size {
    @reports[i].ledger == other.reports[i].ledger
      and @reports[i].closing_mass == other.reports[i].closing_mass
  }
}

// The practice as it stood when that minute was about to run, but with no call for the tanker
// waiting. It's played again from Day 1, so nothing that came later can leave a trace. A year takes
// about a tenth of a second.
pub fn Practice.as_it_was(self, time: Time) -> Practice {
  require calendar.opening_time <= time <= @now

  claim result.now == time and result.follows(self)
  claim identical(result.plant, plant_after(@seed, @log.all(), since_opening(time)))
  claim result.keeps_books_of(self)

  var again = Practice.new(@seed)
  again.replay(self, time)
  proof later_decisions_are_ignored(@seed, again.log.all(), @log.all(), since_opening(time))
  again
}

// Runs on until that time, with the controls set and the tanker called as they were in `original`.
pub fn Practice.replay(edit self, original: Practice, until: Time) {
  require @now <= until <= original.now

  spec was_on_course = old @seed == original.seed
    and (old @log).is_start_of(original.log)
    and not old @is_tanker_called
  claim @now == until and @seed == old @seed
  claim if was_on_course { @follows(original) }

  while @now < until {
    invariant if was_on_course { @log.is_start_of(original.log) and not @is_tanker_called }

    proof if was_on_course { replayed_calls_are_taken(self, original) }
    next = @log.next_in(original.log) else panic("the original has run this minute")
    @controls = next.controls
    if next.had_tanker { @call_tanker() }
    @run_minute()
  }

  // The coming minute's call is left out, since the trainee couldn't undo it as they can a turn.
  @controls = @log.next_in(original.log)?.controls else original.controls
}

// The original had one tanker a shift at most, so no call that's played again finds it gone.
proof fn replayed_calls_are_taken(again: Practice, original: Practice) {
  require again.log.is_start_of(original.log) and again.now < original.now

  spec all = original.log.all()
  spec minute = since_opening(again.now)
  claim not (all[minute].had_tanker and again.shift.had_tanker)

  shift = original.reports.get(again.reports.size) else original.shift
  later_decisions_are_ignored(again.seed, again.log.all(), all, minute)
  loads_only_add_up(all, minute + 1, since_opening(shift.start + shift.minutes))
}

proof fn loads_only_add_up(decisions: [Decisions], earlier: Int, later: Int) {
  require 0 <= earlier <= later <= decisions.size

  claim loads_after(decisions, earlier) <= loads_after(decisions, later)

  if earlier < later { loads_only_add_up(decisions, earlier, later - 1) }
}
