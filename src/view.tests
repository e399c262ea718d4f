// What the pages share. The tests of one part of the screen are beside its module, and those of a
// subject that spans several are in going_back.tests and tanker.tests.
import extra/tui { Frame }
import ./calendar { hour }
import ./controls { Controls }
import ./desk { Desk, ExtraColumns, ExtraRows, Quarters, down, left, right, turn_key, up }
import ./gauges { Gauge }
import ./report
import ./trainee { quarter_hour }

// The forecast and the gauges

test "the first screen has the time, the forecast, the controls and the gauges" {
  desk = Desk.new()
  expect desk.shows(["Day 1 · Mon 06:00", "storm in", "holiday weekend in 4 d 18 h"])
  expect desk.shows(["▸ Air", "50 %", "100 m³/h", "2.0 m³/h", "30.0 kW", "4.4 mg/L", "5,033 kg"])
}

fn thousands(amount: Int) -> Text { (F64(amount) / 1000.0).to_fixed(0).with_commas() }

type Hour = Int where 0 <= it <= 10 * 24

test "at any hour, the forecast and the gauges on the screen are the plant's own" (
  seed: town.Seed,
  hours: Hour,
) {
  var desk = Desk.new(seed: seed)
  desk.state.run(hours * hour)
  desk.press("")

  practice = copy desk.state.practice
  expect desk.shows([
    "{town.storm_forecast(seed, practice.now)} · {town.holiday_forecast(practice.now)}",
  ])
  budget = F64(report.budget_watts(town.sewage(seed, practice.now))) / 1000.0
  expect desk.shows(["Power   30.0 kW (budget {budget.to_fixed(1)} kW)"])

  desk.press("\t")
  expect desk.shows([
    "Sewage    {thousands(town.sewage(seed, practice.now).flow)} m³/h",
    "Oxygen    {practice.plant.aeration.oxygen.to_fixed(1)} mg/L",
    "Settled   {thousands(practice.plant.settling.mass())} kg",
    "Microbes  {thousands(practice.plant.mass())} kg",
    "Waste out {practice.plant.waste_out.to_fixed(0)} mg/L",
    "Clarity   {practice.reading().clarity} cm",
  ])
}

fn Desk.forecast_style(self, words: Str) -> tui.Style? {
  @runs[1].first_where(run => run.text.contains(words))?.style
}

test "the forecast turns yellow for just the event that's under twelve hours off" {
  var desk = Desk.paused()
  desk.run_until(2, 22)
  expect desk.forecast_style("storm in 12 h") == tui.Style {}

  desk.state.run(1)
  desk.press("")
  expect desk.forecast_style("storm in 11 h") == tui.Style { color: :yellow }
  expect desk.forecast_style("holiday weekend in 3 d 1 h") == tui.Style {}
}

test "after an hour with no air, the oxygen is red on both pages, and with air it isn't" {
  is_air_off = each(true, false)
  var desk = Desk.new()
  if is_air_off { desk.turn_fully(:air, :down) }
  desk.state.run(hour)
  for (key, page) in [("", "Aeration"), ("\t", "a column")] {
    desk.press(key)
    expect desk.shows(["Mon 07:00", page])
    expect desk.shows(["Oxygen    0.0 mg/L"]) == is_air_off and desk.is_red(:oxygen) == is_air_off
  }
}

// The first storm clouds the river, and then the air is off for twelve hours. In the other order,
// enough microbes would die that some storms wouldn't spill.
test "on both pages, just the gauges that are alarming are red, and so are their charts' bars" (
  seed: town.Seed,
) {
  var desk = Desk.new(seed: seed), seen_red = Set<Gauge>()
  while desk.state.practice.now < 5 * calendar.day {
    if desk.state.practice.now == 4 * calendar.day { desk.turn_fully(:air, :down) }
    if desk.state.practice.now == 4 * calendar.day + 12 * hour { desk.press("A".repeat(10)) }
    desk.press("")
    reading = desk.state.practice.reading()
    for gauge in [Gauge.oxygen, :microbes, :waste_out, :clarity] {
      expect desk.is_red(gauge) == reading.is_alarming(gauge)
    }

    desk.press("\t")
    for gauge in Gauge.all {
      expect desk.is_red(gauge) == reading.is_alarming(gauge)
      if desk.is_red(gauge) { seen_red.add(gauge) }
    }

    // A minute later, that reading is the last bar of each chart, which has two rows.
    desk.state.run(1)
    desk.press("")
    for gauge in Gauge.all {
      last_bar = desk.runs[desk.row_of(gauge) + 1].last() else panic("a chart has a bar")
      expect (last_bar.style.color is :red) == reading.is_alarming(gauge)
    }

    desk.press("\t\t")
    desk.state.run(2 * hour - 1)
  }

  expect seen_red == Set.of([Gauge.oxygen, :waste_out, :clarity])
}

test "a finished shift's result appears" {
  var desk = Desk.new()
  desk.state.run(8 * hour)
  desk.press("")
  last = desk.state.practice.reports[0]
  expect desk.shows(["This shift  just begun", "Last shift  good    clarity {last.clarity()} cm"])
  expect desk.shows(["240/{last.budget_kilowatt_hours()} kWh", "kg lost"])
}

// The controls and the clock

test "the arrows choose a control and set it" {
  var desk = Desk.new()
  desk.press("{up}{left}{down}{right}{right}{down}{down}{left}")
  expect desk.state.practice.controls == Controls { air: 9, return_pump: 7, discard: 3 }
  expect desk.shows(["▸ Discard", "45 %", "140 m³/h", "1.5 m³/h"])
}

test "a small letter turns a control down, and a capital turns it up" {
  var desk = Desk.new()
  desk.press("AAAarrRdDD")
  expect desk.state.practice.controls == Controls { air: 12, return_pump: 4, discard: 5 }
}

test "time passes at the chosen speed, and not while it's paused" {
  var desk = Desk.new()
  desk.wait_beats(10)
  expect desk.shows(["Mon 06:20", "20 min/s"])

  desk.press(" ")
  desk.wait_beats(10)
  expect desk.shows(["Mon 06:20", "PAUSED"])

  desk.press(" +++")
  desk.wait_beats(10)
  expect desk.shows(["Mon 10:20", "4 h/s"])
}

test "= speeds the plant up as + does" {
  var desk = Desk.paused()
  desk.press("= ")
  expect desk.shows(["1 h/s"])

  desk.press("==")
  expect desk.shows(["4 h/s"])
}

test "the speed makes no difference to the plant" {
  var slow = Desk.new(), fast = Desk.new()
  slow.press("-aR")
  slow.wait_beats(48)
  fast.press("++aR")
  fast.wait_beats(2)
  expect slow.state.practice == fast.state.practice
}

type Beats = Int where 0 <= it <= 12

type KeyStep =
  | turn(Control, controls.Turn)
  | call_tanker
  | faster
  | slower
  | pause
  | next_page
  | help
  | wait(Beats)

type KeySteps = List<KeyStep> where it.size <= 30

test "speeds, pauses, pages and help leave the plant as if it had run minute by minute" (
  seed: town.Seed,
  steps: KeySteps,
) {
  // A storm and the end of a shift are near.
  var plain = Practice.new(seed)
  plain.run(town.next_storm(seed, 0).start / (8 * hour) * (8 * hour) - 10)
  var desk = Desk.new()
  desk.state.practice = plain

  var speed = 1, page = 0, is_paused = false
  for step in steps {
    match step {
      :turn(control, turn) => {
        desk.press(turn_key(control, turn))
        if page != 2 { plain.turn(control, turn) }
      }
      :call_tanker => {
        desk.press("t")
        if page != 2 { plain.call_tanker() }
      }
      :faster => {
        desk.press("+")
        speed = min(speed + 1, 3)
      }
      :slower => {
        desk.press("-")
        speed = max(speed - 1, 0)
      }
      :pause => {
        desk.press(" ")
        is_paused = not is_paused
      }
      :next_page => {
        desk.press("\t")
        page = (page + 1) % 3
      }
      :help => {
        desk.press("?")
        desk.wait_beats(3)
        desk.press("\r")
      }
      :wait(beats) => {
        desk.wait_beats(beats)
        if not is_paused {
          for _ in 0..beats * [1, 2, 6, 24][speed] { plain.run_minute() }
        }
      }
    }

    expect desk.state.practice == plain
    if page != 2 {
      expect desk.shows(["t tanker", "Tanker {plain.tanker().name}"])
    }
  }
}

// The coach's line

const oxygen_to_spare = "There's oxygen to spare. Less air would save power."
const give_it_time = "You've turned the air down. Give the oxygen time to answer."
const go_back_or_restart = "Almost no microbes left. Go back (b in reports) or start again (n)."

test "all the coach's advice fits on the smallest screen" {
  expect "Coach       {each(coach.Advice.all).text}".char_count() <= min_columns
}

test "the coach lets the discard pump be a notch from what it wants, and no more" {
  var desk = Desk.paused()
  for (keys, discard, advice) in [
    ("dd", "1.0 m³/h", "Discard more, or the sludge will get too thick to settle."),
    ("D", "1.5 m³/h", oxygen_to_spare),
    ("D", "2.0 m³/h", oxygen_to_spare),
    ("D", "2.5 m³/h", oxygen_to_spare),
    ("D", "3.0 m³/h", "Discard less, or there will be too few microbes for the waste."),
  ] {
    desk.press(keys)
    expect desk.shows([discard, advice])
  }
}

test "the coach thins the sludge before a storm, then asks for the pump, and then says to hold on" {
  var desk = Desk.paused()
  desk.run_until(3, 8)
  desk.state.run(59)
  desk.press("")
  expect desk.shows(["Wed 08:59", "The rain will outrun sludge this thick. Discard more now."])

  desk.run_until(3, 9)
  expect desk.shows(["Rain pushes sludge into the settling tank. Pump it back faster."])

  desk.run_until(3, 17)
  desk.press("R".repeat(7))
  expect desk.shows([
    "240 m³/h",
    "The water is outrunning the sludge. Hold on until the rain eases.",
  ])
}

test "once I've turned the air down, the coach gives the oxygen 15 minutes to answer" {
  var desk = Desk.new()
  for (keys, air, advice) in [
    (" -", "50 %", oxygen_to_spare),
    ("a", "45 %", give_it_time),
    ("A", "50 %", oxygen_to_spare),
    ("a ", "45 %", give_it_time),
  ] {
    desk.press(keys)
    expect desk.shows(["Mon 06:00", air, advice])
  }

  desk.wait_beats(14)
  expect desk.shows(["Mon 06:14", give_it_time])

  desk.wait_beats(1)
  expect desk.shows(["Mon 06:15", oxygen_to_spare])
}

test "after going back, the coach counts the air of the minutes that were kept, and no later ones" {
  (minutes_early, advice) = each((14, give_it_time), (15, oxygen_to_spare))
  var desk = Desk.new()
  desk.turn_fully(:air, :up)
  desk.press("DD")
  desk.state.run(8 * hour - minutes_early)
  desk.press("a")
  desk.run_until(1, 21)
  desk.press("A")
  desk.run_until(1, 22)
  desk.go_back_to("Day 1 Mon evening")
  expect desk.shows(["Mon 14:00", "95 %", advice])
}

test "the coach brings the plant back from 23 kg, and the reports are kept" {
  desk = Desk.draining_until(4)
  expect desk.shows(["Microbes  23 kg"])

  var practice = copy desk.state.practice, was_reassured = false
  expect coach.remedy(coach.advise(practice)) is some((:discard, :down) | (:return_pump, :up))

  for _ in 0..28 * calendar.day / quarter_hour {
    advice = coach.advise(practice)
    expect not advice.text.contains("start again")
    if coach.remedy(advice) is none and not was_reassured {
      was_reassured = Desk.taking_over(practice).shows(["growing back", "can take weeks"])
    }

    trainee.follow_coach(edit practice, quarter_hour)
  }

  earlier = desk.state.practice.reports
  expect was_reassured and practice.plant.mass() >= 3_000_000
  expect practice.reports[earlier.size..].any(shift => shift.verdict().meets_permit)
  expect practice.reports[..earlier.size] == earlier
}

test "with 957 g left, the coach says to go back or start again" {
  desk = Desk.draining_until(5)
  expect desk.state.practice.plant.mass() == 957 and desk.shows([go_back_or_restart])
}

test "the tanker doesn't spare the last 172 kg, and going back as the coach says undoes that" {
  var desk = Desk.draining_until(3)
  desk.run_until(3, 11)
  desk.turn_fully(:discard, :down)
  desk.run_until(5, 0)
  expect desk.shows(["Microbes  172 kg"])

  desk.press("t-")
  desk.wait_beats(1)
  expect desk.shows(["Fri 00:01", "Microbes  0 kg", go_back_or_restart])

  desk.go_back_to("Day 4 Thu evening")
  expect desk.state.practice.reports.size == 10 and not desk.shows([go_back_or_restart])
}

// The pages and the window's size

test "the screen can be drawn at any size" (columns: u8, rows: u8) {
  desk = Desk.new((columns, rows))
  expect desk.shows(["Settling"]) == (columns >= 80 and rows >= 24)
}

test "the tanks and the trends draw on a canvas of any size, even one that no window would give" (
  columns: u8,
  rows: u8,
) {
  state = Desk.each_way_of_comparing().state
  var tanks = Frame.new((columns, rows)), charts = Frame.new((columns, rows))
  picture.draw(edit tanks, state.practice, state.beats)
  trends.draw(edit charts, state)
  if columns >= min_columns and rows >= 2 {
    expect tanks.text().starts_with("Sewage") and charts.text().starts_with("  Sewage")
  }
}

pub fn shows_all_keys(desk: Desk) -> Bool { desk.shows([page_keys(desk.state.page), "q quit"]) }

fn Desk.expect_tab_goes_round(edit self) {
  before = copy @state
  for tabs in 1..=3 {
    @press("\t")
    page = [app.Page.plant, :trends, :reports][(Int(before.page) + tabs) % 3]
    expect @state == App { ..before, page } and shows_all_keys(self)
    expect @runs == Desk.of(@state, @size).runs
  }
}

type WindowStep =
  | event(u8)
  | wait(Quarters)
  | resize_to_fit(ExtraColumns, ExtraRows)
  | resize(u8, u8)
  | go_round

type WindowSteps = List<WindowStep> where it.size <= 30

test "after any keys and changes of size, Tab goes round the pages and draws each one whole" (
  steps: WindowSteps,
) {
  var desk = Desk.each_way_of_comparing(), size = (80, 24)
  for step in steps + [WindowStep.go_round] {
    match step {
      :event(choice) => desk.send_any_but_quit(choice)
      :wait(quarters) => desk.state.run(quarters * 15)
      :resize_to_fit(columns, rows) => size = (80 + columns, 24 + rows)
      :resize(columns, rows) => size = (Int(columns), Int(rows))
      :go_round => if size.0 >= 80 and size.1 >= 24 and desk.state.dialog is none {
        desk.expect_tab_goes_round()
      }
    }

    desk.resize(size)
    desk.wait_beats(1)
    expect desk.shows(["q quit"]) == (size.0 >= 80 and size.1 >= 24)
  }
}
