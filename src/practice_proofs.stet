// The terms that a practice's claims use, and the lemmas that prove them. None of this runs.
part of practice

// The claims' model of `run_plant`. It's kept apart from that, so that one slip can't change both.
// It can't be a `spec fn`, which may not assume that a call that edits a plant returns.
fn a_minute_later(before: Plant, sewage: Sewage, decided: Decisions) -> Plant {
  var after = before
  _ = after.run_minute(sewage, decided.controls)
  if decided.had_tanker { _ = after.load_tanker() }
  after
}

// A new plant, once it has run for that many minutes with these decisions.
spec fn plant_after(seed: Seed, decisions: [Decisions], minutes: Int) -> Plant {
  if not (0 < minutes <= decisions.size) { return Plant.new() }
  time = Time.of(after_opening(minutes - 1)) else return Plant.new()
  a_minute_later(
    plant_after(seed, decisions, minutes - 1),
    town.sewage(seed, time),
    decisions[minutes - 1],
  )
}

// Whether a report's grams are those of a new plant that has run with these decisions.
spec fn is_true_report(shift: Report, seed: Seed, decisions: [Decisions]) -> Bool {
  before = plant_after(seed, decisions, since_opening(shift.start))
  after = plant_after(seed, decisions, since_opening(shift.start + shift.minutes))
  shift.closing_mass == after.aeration.microbes + after.settling.held()
    and shift.ledger.grown == after.ledger.grown - before.ledger.grown
    and shift.ledger.decayed == after.ledger.decayed - before.ledger.decayed
    and shift.ledger.discarded == after.ledger.discarded - before.ledger.discarded
    and shift.ledger.overflowed == after.ledger.overflowed - before.ledger.overflowed
}

// How many times the tanker came in that many minutes from the opening.
spec fn loads_after(decisions: [Decisions], minutes: Int) -> Int {
  if not (0 < minutes <= decisions.size) { return 0 }
  loads_after(decisions, minutes - 1) + if decisions[minutes - 1].had_tanker { 1 } else { 0 }
}

spec fn has_true_tanker(shift: Report, decisions: [Decisions]) -> Bool {
  before = loads_after(decisions, since_opening(shift.start))
  after = loads_after(decisions, since_opening(shift.start + shift.minutes))
  after - before == if shift.had_tanker { 1 } else { 0 }
}

// The grams that the shift after these reports opens with.
spec fn handed_over(plant: Plant, earlier: [Report]) -> Int {
  if earlier.size == 0 { plant.opening_mass } else { earlier[earlier.size - 1].closing_mass }
}

// The report that has the last minute on it.
spec fn Practice.latest(self) -> Report {
  if @shift.minutes == 0 and @reports.size > 0 { @reports[@reports.size - 1] } else { @shift }
}

// Whether the minute that followed `earlier` is on its shift's report: what the discard pump and
// any tanker took, what went over the rim, the meters and the trainee's decisions.
spec fn Practice.has_reported_minute(self, earlier: Practice) -> Bool {
  (before, after) = (earlier.shift, @latest())
  decided = Decisions { controls: earlier.controls, had_tanker: earlier.is_tanker_called }
  arriving = town.sewage(earlier.seed, earlier.now)
  water = plant.settling_flows(arriving, earlier.controls)
  sludge = earlier.plant.settling

  load = after.ledger.discarded - before.ledger.discarded - sludge.pumped_away(water)
  escaped = sludge.floc_escaping(water) + sludge.specks_escaping(water)
  meters = Meters {
    liters_out: water.over_rim / 60,
    waste_out: @plant.waste_out,
    watts: earlier.controls.watts(),
    budget_watts: report.budget_watts(arriving),
  }

  (if decided.had_tanker { @plant.settling.has_given_tanker(load) } else { load == 0 })
    and after.ledger.overflowed == before.ledger.overflowed + escaped
    and after.has_metered(before, meters, decided)
}

// Whether this practice has the other's weather, has run each minute with the other's decisions,
// has its controls as the other did at this time, and has no call for the tanker waiting.
pub spec fn Practice.follows(self, other: Practice) -> Bool {
  @seed == other.seed
    and @log.is_start_of(other.log)
    and @controls == (other.log.all().get(since_opening(@now))?.controls else other.controls)
    and not @is_tanker_called
}

// Whether each of this practice's reports has the same grams as the other's.
pub spec fn Practice.keeps_books_of(self, other: Practice) -> Bool {
  @reports.size <= other.reports.size and every i in 0..@reports.size {
    @reports[i].ledger == other.reports[i].ledger
      and @reports[i].closing_mass == other.reports[i].closing_mass
  }
}

proof fn later_decisions_are_ignored(seed: Seed, a: [Decisions], b: [Decisions], minutes: Int) {
  require minutes <= a.size <= b.size, every i in 0..a.size { a[i] == b[i] }

  claim every m in 0..=minutes { identical(plant_after(seed, a, m), plant_after(seed, b, m)) }
  claim every m in 0..=minutes { loads_after(a, m) == loads_after(b, m) }

  if minutes > 0 { later_decisions_are_ignored(seed, a, b, minutes - 1) }
}

proof fn one_more_minute(
  seed: Seed,
  earlier: [Decisions],
  later: [Decisions],
  decided: Decisions,
  time: Time,
) {
  require later == earlier + [decided] and earlier.size == since_opening(time)

  claim identical(
    plant_after(seed, later, later.size),
    a_minute_later(plant_after(seed, earlier, earlier.size), town.sewage(seed, time), decided),
  )

  later_decisions_are_ignored(seed, earlier, later, earlier.size)
}

proof fn loads_only_add_up(decisions: [Decisions], earlier: Int, later: Int) {
  require 0 <= earlier <= later <= decisions.size

  claim loads_after(decisions, earlier) <= loads_after(decisions, later)

  if earlier < later { loads_only_add_up(decisions, earlier, later - 1) }
}

// The original had one tanker a shift at most, so no call that's played again finds it gone.
proof fn replayed_calls_are_taken(again: Practice, original: Practice) {
  require again.log.is_start_of(original.log) and again.now < original.now

  spec all = original.log.all()
  spec minute = since_opening(again.now)
  claim not (all[minute].had_tanker and again.shift.had_tanker)

  shift = original.reports.get(again.reports.size) else original.shift
  later_decisions_are_ignored(again.seed, again.log.all(), all, minute)
  loads_only_add_up(all, minute + 1, since_opening(shift.start + shift.minutes))
}
