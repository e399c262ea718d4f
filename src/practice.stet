// One run of the plant, shift after shift. It knows nothing of the screen or of real time.
import ./calendar { Time, hour }
import ./controls { Control, Controls, Turn }
import ./gauges { Reading }
import ./history { History }
import ./plant { Plant, Sewage }
import ./report { Meters, Report }
import ./settling { Flows }
import ./town { Seed }

pub type Practice {
  pub readonly seed: Seed,
  pub readonly now: Time = calendar.opening_time,
  pub readonly controls: Controls = Controls {},
  pub readonly plant: Plant,
  // The shift that's under way, and the finished ones from the first on.
  pub readonly shift: Report,
  pub readonly reports: List<Report> = [],
  pub readonly history: History = History.new(),
}
  // Each shift opens with what the one before closed with, and the latest closes with what's in the
  // tanks.
  claim every i in 0..@reports.size {
    @reports[i].opening_mass == handed_over(@plant, @reports[..i])
  }
  claim @shift.opening_mass == handed_over(@plant, @reports)
  claim @shift.closing_mass == @plant.aeration.microbes + @plant.settling.held()

  // The reports' losses over the rim add up to the plant's.
  claim @reports.sum(each => each.ledger.overflowed) + @shift.ledger.overflowed
    == @plant.ledger.overflowed

spec fn handed_over(plant: Plant, earlier: [Report]) -> Int {
  if earlier.size == 0 { plant.opening_mass } else { earlier[earlier.size - 1].closing_mass }
}

pub fn Practice.new(seed: Seed) -> Practice {
  fresh = Plant.new()
  Practice { seed, plant: fresh, shift: Report.new(calendar.opening_time, fresh.mass()) }
}

pub fn Practice.turn(edit self, control: Control, turn: Turn) { @controls.turn(control, turn) }

pub fn Practice.sewage(self) -> Sewage { town.sewage(@seed, @now) }

pub fn Practice.flows(self) -> Flows { plant.settling_flows(@sewage(), @controls) }

pub fn Practice.reading(self) -> Reading {
  // The water's clarity comes of what's going over the rim, which a trial minute shows.
  var trial = copy @plant
  overflowing = trial.run_minute(@sewage(), @controls).overflowed
  Reading {
    controls: @controls,
    sewage_flow: @sewage().flow,
    oxygen: @plant.aeration.oxygen,
    settled_grams: @plant.settling.mass(),
    microbe_grams: @plant.mass(),
    waste_out: @plant.waste_out,
    clarity: report.clarity(overflowing, @liters_out_a_minute()),
  }
}

fn Practice.liters_out_a_minute(self) -> Int { @flows().over_rim / hour }

pub fn Practice.run_minute(edit self) {
  if @now % history.interval == 0 { @history.add(@now, @reading()) }

  sewage = @sewage()
  liters_out = @liters_out_a_minute()
  entries = @plant.run_minute(sewage, @controls)
  meters = Meters {
    liters_out,
    waste_out: @plant.waste_out,
    watts: @controls.watts(),
    budget_watts: report.budget_watts(sewage),
  }

  @now += 1
  @shift.record(entries, @plant.mass(), meters)
  if @shift.minutes == report.shift_length {
    @reports.push(@shift)
    @shift = Report.new(@now, @plant.mass())
  }
}

pub fn Practice.run(edit self, minutes: Size) {
  for _ in 0..minutes { @run_minute() }
}
