import extra/tui { Frame }
import ./calendar { hour }
import ./controls { Controls }
import ./desk { Desk, ExtraColumns, ExtraRows, Quarters, down, left, right, up }
import ./gauges { Gauge }
import ./report
import ./settling

test "the first screen has the time, the forecast, the controls and the gauges" {
  desk = Desk.new()
  expect desk.shows(["Day 1 · Mon 06:00", "storm in", "holiday weekend in 4 d 18 h"])
  expect desk.shows(["▸ Air", "50 %", "100 m³/h", "2.0 m³/h", "30.0 kW", "4.4 mg/L", "5,033 kg"])
}

type Hour = Int where 0 <= it <= 10 * 24

test "at any hour, the forecast and the gauges on the screen are the plant's own" (
  seed: town.Seed,
  hours: Hour,
) {
  var desk = Desk.new(seed: seed)
  desk.state.run(hours * hour)
  desk.press("")

  run = copy desk.state.practice
  expect desk.shows(["{town.storm_forecast(seed, run.now)} · {town.holiday_forecast(run.now)}"])
  budget = F64(report.budget_watts(town.sewage(seed, run.now))) / 1000.0
  expect desk.shows(["Power   30.0 kW (budget {budget.to_fixed(1)} kW)"])

  desk.press("\t")
  expect desk.shows([
    "Sewage    {thousands(town.sewage(seed, run.now).flow)} m³/h",
    "Oxygen    {run.plant.aeration.oxygen.to_fixed(1)} mg/L",
    "Settled   {thousands(run.plant.settling.mass())} kg",
    "Microbes  {thousands(run.plant.mass())} kg",
    "Waste out {run.plant.waste_out.to_fixed(0)} mg/L",
    "Clarity   {run.reading().clarity} cm",
  ])
}

fn thousands(amount: Int) -> Text { (F64(amount) / 1000.0).to_fixed(0).with_commas() }

test "after an hour with no air, the oxygen is red on both pages, and with air it isn't" {
  is_air_off = each(true, false)
  var desk = Desk.new()
  if is_air_off { desk.press("a".repeat(10)) }
  desk.state.run(hour)
  for (key, page) in [("", "Aeration"), ("\t", "a column")] {
    desk.press(key)
    expect desk.shows(["Mon 07:00", page])
    expect desk.shows(["Oxygen    0.0 mg/L"]) == is_air_off and desk.is_red(:oxygen) == is_air_off
  }
}

// The first storm clouds the river, and then the air is off for twelve hours. In the other order,
// enough microbes would die that some storms wouldn't spill.
test "on both pages, just the gauges that are alarming are red, and so are their charts' bars" (
  seed: town.Seed,
) {
  var desk = Desk.new(seed: seed), seen_red = Set<Gauge>()
  while desk.state.practice.now < 5 * calendar.day {
    if desk.state.practice.now == 4 * calendar.day { desk.press("a".repeat(10)) }
    if desk.state.practice.now == 4 * calendar.day + 12 * hour { desk.press("A".repeat(10)) }
    desk.press("")
    reading = desk.state.practice.reading()
    for gauge in [Gauge.oxygen, :microbes, :waste_out, :clarity] {
      expect desk.is_red(gauge) == reading.is_alarming(gauge)
    }

    desk.press("\t")
    for gauge in Gauge.all {
      expect desk.is_red(gauge) == reading.is_alarming(gauge)
      if desk.is_red(gauge) { seen_red.add(gauge) }
    }

    // A minute later, that reading is the last bar of each chart, which has two rows.
    desk.state.run(1)
    desk.press("")
    for gauge in Gauge.all {
      last_bar = desk.runs[desk.row_of(gauge) + 1].last() else panic("a chart has a bar")
      expect (last_bar.style.color is :red) == reading.is_alarming(gauge)
    }

    desk.press("\t\t")
    desk.state.run(2 * hour - 1)
  }

  expect seen_red == Set.of([Gauge.oxygen, :waste_out, :clarity])
}

test "the arrows choose a control and set it" {
  var desk = Desk.new()
  desk.press("{up}{left}{down}{right}{right}{down}{down}{left}")
  expect desk.state.practice.controls == Controls { air: 9, return_pump: 7, discard: 3 }
  expect desk.shows(["▸ Discard", "45 %", "140 m³/h", "1.5 m³/h"])
}

test "a small letter turns a control down, and a capital turns it up" {
  var desk = Desk.new()
  desk.press("AAAarrRdDD")
  expect desk.state.practice.controls == Controls { air: 12, return_pump: 4, discard: 5 }
}

test "time passes at the chosen speed, and not while it's paused" {
  var desk = Desk.new()
  desk.wait_beats(10)
  expect desk.shows(["Mon 06:20", "20 min/s"])

  desk.press(" ")
  desk.wait_beats(10)
  expect desk.shows(["Mon 06:20", "PAUSED"])

  desk.press(" +++")
  desk.wait_beats(10)
  expect desk.shows(["Mon 10:20", "4 h/s"])
}

test "the speed makes no difference to the plant" {
  var slow = Desk.new(), fast = Desk.new()
  slow.press("-aR")
  slow.wait_beats(48)
  fast.press("++aR")
  fast.wait_beats(2)
  expect slow.state.practice == fast.state.practice
}

type Beats = Int where 0 <= it <= 12

type Act =
  | turn(Control, controls.Turn)
  | call_tanker
  | faster
  | slower
  | pause
  | next_page
  | help
  | wait(Beats)

type Acts = List<Act> where it.size <= 30

table turn_key(control: Control, turn: controls.Turn) -> Str {
  :air         | :down => "a"
  :air         | :up   => "A"
  :return_pump | :down => "r"
  :return_pump | :up   => "R"
  :discard     | :down => "d"
  :discard     | :up   => "D"
}

test "speeds, pauses, pages and help leave the plant as if it had run minute by minute" (
  seed: town.Seed,
  acts: Acts,
) {
  // A storm and the end of a shift are near.
  var plain = Practice.new(seed)
  plain.run(town.next_storm(seed, 0).start / (8 * hour) * (8 * hour) - 10)
  var desk = Desk.new()
  desk.state.practice = plain

  var speed = 1, page = 0, is_paused = false
  for act in acts {
    match act {
      :turn(control, turn) => {
        desk.press(turn_key(control, turn))
        if page != 2 { plain.turn(control, turn) }
      }
      :call_tanker => {
        desk.press("t")
        if page != 2 { plain.call_tanker() }
      }
      :faster => {
        desk.press("+")
        speed = min(speed + 1, 3)
      }
      :slower => {
        desk.press("-")
        speed = max(speed - 1, 0)
      }
      :pause => {
        desk.press(" ")
        is_paused = not is_paused
      }
      :next_page => {
        desk.press("\t")
        page = (page + 1) % 3
      }
      :help => {
        desk.press("?")
        desk.wait_beats(3)
        desk.press("\r")
      }
      :wait(beats) => {
        desk.wait_beats(beats)
        if not is_paused {
          for _ in 0..beats * [1, 2, 6, 24][speed] { plain.run_minute() }
        }
      }
    }

    expect desk.state.practice == plain
    if page != 2 {
      expect desk.shows(["t tanker", "Tanker {plain.tanker().name}"])
    }
  }
}

test "a finished shift's result appears" {
  var desk = Desk.new()
  desk.state.run(8 * hour)
  desk.press("")
  last = desk.state.practice.reports[0]
  expect desk.shows(["This shift  just begun", "Last shift  good    clarity {last.clarity()} cm"])
  expect desk.shows(["240/{last.budget_kilowatt_hours()} kWh", "kg lost"])
}

test "the tanks move while the plant runs, and hold still while it's paused" {
  var desk = Desk.new()
  expect desk.shows(["Aeration 2,687 mg/L", "water rises 0.8 m/h", "5,833┃", "◂", "><°>"])

  before = copy desk.screen
  desk.wait_beats(1)
  expect desk.screen.lines()[5] != before.lines()[5]

  desk.press(" ")
  paused = copy desk.screen
  desk.wait_beats(5)
  expect desk.screen == paused
}

test "with the air and the return pump off, the bubbles and the arrows stop" {
  var desk = Desk.new()
  expect desk.screen.lines()[4..14].any(line => line.contains("O"))

  desk.press("a".repeat(10) + "r".repeat(5))
  expect not desk.screen.lines()[4..14].any(line => line.contains("O"))
  expect not desk.shows(["◂"])
}

test "in a neglected storm, sludge is seen to rise and pour over the rim" {
  var desk = Desk.new()
  while not desk.state.practice.reading().is_alarming(:clarity) { desk.state.run(1) }
  desk.press("")
  expect desk.shows(["storm now", "▓▓▓", "><x>"]) and desk.screen.lines()[4].contains("↑")
}

// What's between the settling tank's walls, from the surface to the floor.
fn Desk.settling_rows(self) -> List<Text> {
  lines = @screen.lines()
  floor = lines.find_where(line => line.contains("┗")) else panic("the tanks have floors")
  corners = lines[floor].char_list()
  from = corners.find_last_where(char => char == '┗') else panic("a floor has a left end")
  to = corners.find_last_where(char => char == '┛') else panic("a floor has a right end")
  lines[4..floor].map(line => {
    var inside = ""
    for char in line.char_list()[from + 1..to] { inside.push_char(char) }
    inside
  })
}

test "in seed 1's storm, the arrows are in the third and fourth layers, and no other" {
  var desk = Desk.new()
  desk.state.run(55 * hour)
  desk.press("")
  expect desk.shows(["Day 3 · Wed 13:00", "water rises 2.7 m/h"])

  rows = desk.settling_rows()
  expect rows.size == 10
    and rows.map(row => row.contains("↑")) == List.filled_by(10, at => at is 2 | 3)
  expect rows[1].ends_with(" 207") and rows[2].ends_with(" 2,529") and rows[3].ends_with(" 2,623")
}

test "through a storm, at any size, arrows are in just the layers above the feed that are outrun" (
  seed: town.Seed,
  columns: ExtraColumns,
  rows: ExtraRows,
) {
  var desk = Desk.new((min_columns + columns, min_rows + rows), seed)
  storm = town.next_storm(seed, 0)
  desk.state.run(storm.start - calendar.opening_time)

  // With the return pump off, the sludge rises to the rim, and stays there after the rain.
  desk.press(each("", "rrrrr"))
  while desk.state.practice.now < storm.end + 4 * hour {
    desk.state.run(hour)
    desk.wait_beats(1)

    // The tank's surface is 200 m², and the feed is below its fourth layer.
    tank = desk.state.practice.plant.settling
    rise = desk.state.practice.flows().over_rim / 200
    drawn = desk.settling_rows()
    for at, row in drawn {
      layer = at * 10 / drawn.size
      expect row.contains("↑") == (layer < 4 and rise > settling.sinking_speed(tank.floc[layer]))

      is_labeled =
        (at == 0 or (at - 1) * 10 / drawn.size < layer) and tank.crowding_at(layer) >= 100
      if is_labeled {
        expect row.ends_with(" {tank.crowding_at(layer).with_commas()}")
      }
    }
  }
}

test "the screen can be drawn at any size" (columns: u8, rows: u8) {
  desk = Desk.new((columns, rows))
  expect desk.shows(["Settling"]) == (columns >= 80 and rows >= 24)
}

test "the trends page charts a change of air, and the oxygen's answer below it" {
  var desk = Desk.new()
  desk.state.run(hour)
  desk.press("\t" + "a".repeat(10))
  desk.state.run(hour)
  desk.press("")

  // Each chart has two rows, and these are the lower ones.
  lines = desk.screen.lines()
  expect lines[4].starts_with("▸ Air") and lines[5].ends_with(" ████▁▁▁▁")
  expect lines[6].starts_with("  Oxygen") and lines[7].ends_with("▁▁▁")
  expect desk.shows(["15 min a column", "╵06:00"])

  desk.press("z")
  expect desk.shows(["1 h a column"]) and desk.screen.lines()[5].ends_with(" █▁")
}

test "on the smallest screen, the trends show that the air was off thirteen days ago" {
  var desk = Desk.new()
  desk.press("a".repeat(10))
  desk.state.run(calendar.day)
  desk.press("A".repeat(10))
  desk.state.run(13 * calendar.day)
  desk.press("\tzz")

  lines = desk.screen.lines()
  expect lines[4].starts_with("▸ Air") and lines[5].contains("▁▁▁")
}

test "at any width and any time, some zoom charts the whole of the last fortnight" (
  extra: ExtraColumns,
  quarters: Quarters,
) {
  var desk = Desk.new((min_columns + extra, min_rows))
  desk.state.run(14 * calendar.day + quarters * 15)
  desk.press("\t")

  // The air stays at half, which fills the lower row of its chart.
  var longest = 0
  for _ in app.Zoom.all {
    bars = desk.screen.lines()[5].count("█")
    longest = max(longest, bars * desk.state.zoom.minutes_a_column)
    desk.press("z")
  }

  expect longest >= 14 * calendar.day
}

test "the reports page follows the latest shift, unless an earlier one is chosen" {
  var desk = Desk.new()
  desk.press("\t\t")
  expect desk.shows(["The first report is filed"])

  desk.state.run(16 * hour)
  desk.press("")
  expect desk.shows(["╭ Day 1 Mon evening ─", "2/2 shifts met the permit, 2 within budget"])

  desk.press(up)
  desk.state.run(8 * hour)
  desk.press("")
  expect desk.shows(["╭ Day 1 Mon morning ─", "3/3 shifts met the permit, 2 within budget"])

  desk.press("{down}{down}")
  desk.state.run(8 * hour)
  desk.press("")
  expect desk.shows(["╭ Day 2 Tue morning ─"])

  desk.press("\t")
  expect desk.shows(["Aeration"])
}

test "the figures on the screen are the report's own, each under its name" {
  var desk = Desk.new()
  desk.state.run(64 * hour)
  desk.press("\t\t")

  shift = desk.state.practice.reports[7]
  expect desk.ledger_grams("Microbes before") == shift.opening_mass
  expect desk.ledger_grams("+ grown") == shift.ledger.grown
  expect desk.ledger_grams("- decayed") == shift.ledger.decayed
  expect desk.ledger_grams("- discarded") == shift.ledger.discarded
  expect desk.ledger_grams("- over the rim") == shift.ledger.overflowed
  expect desk.ledger_grams("= Microbes after") == shift.closing_mass
  expect desk.shows(["Clarity    {shift.clarity()} cm", "Power      240 kWh", "too many microbes"])
}

test "a breached shift's figures are the same on the dashboard, in its row and in the tally" {
  var desk = Desk.new()
  desk.state.run(64 * hour + 100)
  desk.press("")

  reports = copy desk.state.practice.reports
  last = reports[7]
  for (title, shift) in [("This shift", desk.state.practice.shift), ("Last shift", last)] {
    water = "clarity {shift.clarity()} cm · waste {shift.waste_out()}"
    energy = "{shift.kilowatt_hours()}/{shift.budget_kilowatt_hours()} kWh"
    lost = (F64(shift.ledger.overflowed) / 1000.0).to_fixed(1)
    expect desk.shows(["{title}  {shift.verdict().name.pad_end(8)}{water} · {energy} · {lost} kg"])
  }

  desk.press("\t\t")
  row = desk.screen.lines()
    .first_where(line => line.contains("cloudy") and line.contains("evening"))
  lost = (F64(last.ledger.overflowed) / 1000.0).to_fixed(3)
  expect (row else "").words()
    .list()
    .join(" ")
    .contains(
      "Day 3 Wed evening {last.clarity()} cm {last.waste_out()} mg/L 240 kWh {lost} kg cloudy"
    )
  expect desk.shows(["Treated    {(last.liters_out / 1000).with_commas()} m³"])
  expect desk.shows(["Waste out  {last.waste_out()} mg/L", "budget {last.budget_kilowatt_hours()}"])

  expect reports.map(each => each.verdict().name).join(" ")
    == "good good costly good good costly good cloudy"
  total = (F64(reports.sum(each => each.ledger.overflowed)) / 1000.0).to_fixed(0)
  expect desk.shows(["7/8 shifts met the permit, 5 within budget · 1,920 kWh · {total} kg lost"])
}

test "the coach brings the plant back from 23 kg, and the reports are kept" {
  var desk = Desk.draining_until(4), was_reassured = false
  earlier = copy desk.state.practice.reports
  expect desk.shows(["Microbes  23 kg"])
  expect coach.remedy(coach.advise(desk.state.practice))
    is some((:discard, :down) | (:return_pump, :up))

  for _ in 0..28 * 24 * 4 {
    advice = coach.advise(desk.state.practice)
    expect not advice.text.contains("start again")
    if coach.remedy(advice) is some((control, turn)) {
      desk.state.turn(control, turn)
    } else if not was_reassured {
      desk.press("")
      was_reassured = desk.shows(["growing back", "can take weeks"])
    }

    desk.state.run(15)
  }

  run = desk.state.practice
  expect was_reassured and run.plant.mass() >= 3_000_000
  expect run.reports[earlier.size..].any(shift => shift.verdict().meets_permit)
  expect run.reports[..earlier.size] == earlier
}

test "all the coach's advice fits on the smallest screen" {
  expect "Coach       {each(coach.Advice.all).text}".char_count() <= min_columns
}

const go_back_or_restart = "Almost no microbes left. Go back (b in reports) or start again (n)."

test "with 957 g left, the coach says to go back or start again" {
  desk = Desk.draining_until(5)
  expect desk.state.practice.plant.mass() == 957 and desk.shows([go_back_or_restart])
}

test "the tanker doesn't spare the last 172 kg, and going back as the coach says undoes that" {
  var desk = Desk.draining_until(3)
  desk.run_until(3, 11)
  desk.press("d".repeat(20))
  desk.run_until(5, 0)
  expect desk.shows(["Microbes  172 kg"])

  desk.press("t-")
  desk.wait_beats(1)
  expect desk.shows(["Fri 00:01", "Microbes  0 kg", go_back_or_restart])

  desk.go_back_to("Day 4 Thu evening")
  expect desk.state.practice.reports.size == 10 and not desk.shows([go_back_or_restart])
}

test "a year's reports still fit on the smallest screen" {
  var desk = Desk.new()
  desk.state.run(365 * calendar.day)
  desk.press("\t\t")
  expect desk.shows(["Day 365 Mon night", "/1095 shifts", "262,800 kWh"]) and not desk.shows(["…"])
}

test "a report gives the lowest and highest settings that the plant ran with, and no others" {
  var desk = Desk.new()
  desk.press("A")
  desk.state.run(hour)
  desk.press("RRRrDd")
  desk.state.run(7 * hour - 1)
  desk.press("rrr")
  desk.state.run(1)
  desk.press("D\t\t")
  expect desk.shows(["Settings  air 55% · return 80 to 140 m³/h · discard 2.0 m³/h"])

  desk.state.run(8 * hour)
  desk.press("")
  expect desk.shows(["Settings  air 55% · return 80 m³/h · discard 2.5 m³/h"])
}

test "the widest settings fit on the smallest screen" {
  var desk = Desk.new()
  desk.state.run(hour)
  desk.press("ARD".repeat(20))
  desk.state.run(7 * hour)
  desk.press("\t\t")
  expect desk.shows(["air 50 to 100% · return 100 to 400 m³/h · discard 2.0 to 10.0 m³/h"])
}

test "going back pauses at the start of the chosen shift, and takes the later reports away" {
  var desk = Desk.back_before_storm()
  desk.wait_beats(3)
  expect desk.shows(["Day 3 · Wed 06:00", "PAUSED", "Aeration", "5,045 kg", "storm in 4 h"])

  desk.open(:reports)
  expect desk.shows(["6/6 shifts met the permit, 4 within budget · 1,440 kWh · 47 kg lost"])
  expect desk.shows(["╭ Day 2 Tue night ─", "b go back"]) and not desk.shows(["Day 3 Wed"])
  expect not desk.shows(["compared"]) and not desk.shows(["Last try"])

  desk.run_until(4, 6)
  expect desk.shows(["╭ Day 3 Wed night ─"])
}

test "going back keeps the speed and the zoom, and sets the controls as for the first minute" {
  var desk = Desk.new()
  desk.run_until(1, 14)
  desk.press("A")
  desk.wait_beats(1)
  desk.press("AR+\tz")
  desk.run_until(1, 23)
  desk.go_back_to("Day 1 Mon evening")
  desk.press(" \t")
  expect desk.shows(["Mon 14:00", "55 %", "100 m³/h", "1 h/s", "1 h a column"])
}

test "b does nothing with no finished shift, or on another page" {
  (page, hours) = each((app.Page.reports, 13), (:plant, 14), (:trends, 14))
  var desk = Desk.new()
  desk.run_until(1, hours)
  desk.open(page)
  before = copy desk.state
  desk.press("b")
  expect desk.state == before
}

test "the plant waits while b asks, and Esc or n leaves everything as it was" {
  var desk = Desk.new()
  desk.run_until(1, 14)
  desk.open(:reports)
  (state, screen) = (copy desk.state, copy desk.screen)
  desk.press("b")
  desk.wait_beats(3)
  expect desk.shows(["Go back?", "y go back"])

  desk.press_event(each(:key(:escape, :plain), :key(:char('n'), :plain)))
  expect desk.state == state and desk.screen == screen
}

fn Desk.trends_at_every_zoom(edit self) -> List<List<List<Run>>> {
  @open(:trends)
  app.Zoom.all.map(_ => {
    @press("z")
    copy @runs
  })
}

test "twenty days later, going back brings back the trends with their fortnight of charts" {
  var desk = Desk.new()
  desk.press(" ")
  desk.run_until(20, 6)
  first_time = desk.trends_at_every_zoom()
  desk.run_until(40, 6)
  desk.go_back_to("Day 20 Sat morning")
  expect desk.trends_at_every_zoom() == first_time
}

fn Desk.report_has_last_try(self) -> Bool { @shows(["│ Last try"]) }

test "a compared shift's report gives both tries, and the page sums them up" {
  var desk = Desk.storm_retried()
  desk.choose("Day 3 Wed morning")
  expect desk.shows(["Settings  air 50% · return 100 to 240 m³/h · discard 2.0 m³/h"])
  expect desk.report_has_last_try()

  desk.choose("Day 3 Wed evening")
  expect desk.shows([
    "Clarity    157 cm", "Waste out  18 mg/L", "Power      300 kWh", "Verdict    good",
  ])
  expect desk.ledger_grams("- over the rim") == 22_577
  expect desk.ledger_grams("= Microbes after") == 5_086_639
  expect desk.shows([
    "│ Settings  air 50% · return 240 m³/h · discard 2.0 m³/h",
    "│ Last try  cloudy · clarity 22 cm · waste 25 mg/L · power 240 kWh",
    "│           over the rim 418.243 kg · microbes after 4,622.072 kg",
    "│           air 50% · return 100 m³/h · discard 2.0 m³/h",
    "\n3 compared shifts",
    "This try  3 met the permit · 877 kWh · 53 kg lost",
    "Last try  2 met the permit · 720 kWh · 439 kg lost",
  ])

  for name in ["morning", "evening", "night"] {
    desk.choose("Day 2 Tue {name}")
    expect not desk.report_has_last_try()
  }
}

test "going back again replaces the last try" {
  var desk = Desk.storm_retried()
  desk.go_back_to("Day 3 Wed evening")
  expect desk.shows([" 240 m³/h"])

  desk.press("r".repeat(7))
  desk.run_until(4, 6)
  desk.choose("Day 3 Wed evening")
  expect desk.ledger_grams("- over the rim") == 375_762
  expect desk.shows([
    "Clarity    24 cm",
    "Verdict    cloudy",
    "Settings  air 50% · return 100 m³/h",
    "Last try  good · clarity 157 cm",
    "over the rim 22.577 kg",
    "\n2 compared shifts",
    "This try  1 met the permit · 480 kWh · 383 kg lost",
    "Last try  2 met the permit · 600 kWh · 36 kg lost",
  ])
}

test "going back again before any time passes keeps the last try, and compares from further back" {
  var desk = Desk.back_before_storm()
  desk.go_back_to("Day 2 Tue morning")
  desk.run_until(4, 14)
  for at, shift in copy desk.state.practice.reports {
    desk.choose(logbook.title(shift))
    expect desk.shows(["\n6 compared shifts, from Day 2 Tue morning", "\n{logbook.title(shift)} "])
    expect desk.report_has_last_try() == (3 <= at <= 8)
    if desk.report_has_last_try() { expect desk.state.last_try?.report(at) == shift }
  }
}

test "a single minute is enough to replace the last try" {
  var desk = Desk.back_before_storm()
  desk.press("- ")
  desk.wait_beats(1)
  expect desk.shows(["Wed 06:01"])

  desk.go_back_to("Day 2 Tue night")
  desk.run_until(4, 6)
  desk.open(:reports)
  expect desk.shows(["\n1 compared shift, from Day 2 Tue night"])
}

test "two tries of a year each still fit on the smallest screen" {
  var desk = Desk.new()
  desk.run_until(366, 6)
  desk.state.go_back(0)
  desk.press("AR".repeat(20))
  desk.run_until(366, 6)
  desk.open(:reports)
  expect desk.shows([
    "\nDay 365 Mon night",
    "/1095 shifts",
    "095 compared shifts",
    "262,800 kWh",
    "q quit",
  ])
  expect desk.report_has_last_try() and not desk.shows(["…"])
}

// The rows of a gauge's chart on the trends page, without their labels.
fn Desk.chart(self, gauge: Gauge, rows: Int = 2) -> List<Text> {
  top = 2 + Int(gauge) * rows
  @screen.lines()[top..top + rows].map(line => {
    line.pad_end(min_columns).char_list()[22..].map(char => "{char}").join("")
  })
}

// The second try has one more notch of discard from the opening, and the differences are showing.
fn Desk.discarding_more(size: (Int, Int) = (80, 24)) -> Desk {
  var desk = Desk.new(size)
  desk.run_until(3, 6)
  desk.go_back_to("Day 1 Mon morning")
  desk.press("D\tc")
  desk
}

test "the differences show what one more notch of discard costs" {
  var desk = Desk.discarding_more()
  desk.run_until(1, 14)
  expect desk.shows(["Showing differences", "Sewage    0 m³/h", "Oxygen    0.0 mg/L"])
  expect desk.shows(["Discard   +0.5 m³/h", "Microbes  -28 kg"])

  desk.run_until(2, 6)
  expect desk.shows(["Microbes  -79 kg", "-79 to +79", "-0.5 to +0.5", "-0.1 to +0.1"])
  for columns in [58, 24, 4] {
    expect desk.chart(:discard).map(row => row.trim()) == ["⣿".repeat(columns), "‾".repeat(columns)]
    microbes = desk.chart(:microbes)
    expect microbes[0].trim() == "_".repeat(columns)
    expect microbes[1].trim().char_count() == columns and microbes[1].ends_with("⣿")
    desk.press("z")
  }
}

test "past the last try's end, the figures are dashes and the charts are blank" {
  var desk = Desk.discarding_more()
  desk.run_until(3, 6)
  expect desk.shows(["Discard   +0.5 m³/h"]) and not desk.shows(["—"])

  desk.run_until(3, 8)
  for gauge in Gauge.all {
    expect desk.shows(["{gauge.title.pad_end(10)}— "])
    expect desk.chart(gauge).all(row => row.ends_with(" ".repeat(8)))
    expect desk.chart(gauge)[0].count(" ") == 8
  }

  desk.run_until(20, 6)
  desk.press("zz")
  expect Gauge.all.all(gauge => desk.chart(gauge).all(row => row.is_blank()))

  desk.press("c")
  expect desk.shows(["Showing readings", "Discard   2.5 m³/h"]) and not desk.shows(["—"])
}

test "at every zoom, the differences are zero before the time that I went back to" {
  var desk = Desk.new()
  desk.run_until(40, 6)
  desk.go_back_to("Day 20 Sat morning")
  desk.press("A\tc")
  desk.run_until(21, 6)
  for (before, after) in [(0, 58), (34, 24), (52, 4)] {
    expect desk.shows(["Air       +5 %", "-5 to +5"])
    expect desk.chart(:air).map(row => row.trim())
      == ["_".repeat(before) + "⣿".repeat(after), "‾".repeat(after)]
    for gauge in Gauge.all {
      expect desk.chart(gauge)[0].trim().starts_with("_".repeat(before))
      expect desk.chart(gauge)[1].starts_with(" ".repeat(58 - after))
    }

    desk.press("z")
  }
}

test "no difference is red, and the controls and the coach still work on my own plant" {
  var desk = Desk.back_before_storm()
  desk.press("\tc" + "a".repeat(10))
  desk.run_until(3, 18)
  expect desk.shows(["Air       -50 %", coach.advise(desk.state.practice).text])
  for row in 0..min_rows { expect desk.red_text(row) == "" }

  desk.press("c")
  expect desk.is_red(:oxygen) and desk.is_red(:waste_out)
}

test "at any height, the zero line is in the middle and the page says what it shows" (
  extra: ExtraRows,
) {
  var desk = Desk.discarding_more((min_columns, min_rows + extra))
  desk.run_until(1, 7)
  desk.press("dd")
  desk.run_until(1, 8)
  expect desk.shows(["Showing differences", "15 min a column"]) and desk.screen.count(" to +") == 9
  expect desk.shows(["t tanker", "Tanker ready"])
  expect Gauge.all.all(gauge => desk.shows([" {gauge.title} "]))

  rows = (19 + extra) / 9
  for at, row in desk.chart(:discard, rows) {
    expected = if at < rows / 2 - 1 {
      "⣿⣿⣿⣿    "
    } else if at < rows / 2 {
      "⣿⣿⣿⣿____"
    } else if at == rows / 2 {
      "‾‾‾‾⣿⣿⣿⣿"
    } else if at < rows / 2 * 2 {
      "    ⣿⣿⣿⣿"
    } else {
      ""
    }

    expect row == expected.pad_start(58)
  }

  desk.press("c")
  expect desk.shows(["Showing readings", "0 to 200"])
}

test "in a new practice, or after starting again, there's no last try and c does nothing" {
  var desk = Desk.new()
  if each(false, true) {
    desk = Desk.storm_retried()
    desk.press("\tc")
    expect desk.shows(["Showing differences"])
    desk.press("ny")
  }

  desk.run_until(1, each(6, 14))
  desk.open(:trends)
  before = copy desk.state
  desk.press("c")
  expect desk.state == before and desk.shows(["Showing readings", "c compare", "q quit"])

  desk.open(:reports)
  expect not desk.shows(["Last try"]) and desk.state.times_gone_back == 0
}

test "three Tabs bring back the differences just as they were, at every zoom in a small window" {
  size = each((80, 24), (80, 25), (80, 26), (80, 27), (80, 28), (80, 29), (80, 30), (120, 24))
  var desk = Desk.comparing_at_ten(size)
  desk.press(each("", "z", "zz"))
  before = copy desk.runs
  for page in ["The first report is filed", "Aeration", "Showing differences"] {
    desk.press("\t")
    expect desk.shows([page])
  }

  expect desk.runs == before
  expect desk.shows(["Discard   +0.5 m³/h", "Settled   -9 kg", "Microbes  -13 kg"])
  (discard, microbes) = (desk.chart(:discard), desk.chart(:microbes))
  expect discard[0].ends_with("⣿") and discard[1].ends_with("‾")
  expect microbes[0].ends_with("_") and microbes[1].ends_with("⣿")

  desk.press("c")
  expect desk.shows(["Showing readings", "Discard   2.5 m³/h"])
}

test "Tab opens the differences while the plant runs, and then the compared report" {
  var desk = Desk.comparing_at_ten()
  desk.open(:plant)
  desk.press(" ")
  desk.wait_beats(30)
  desk.press("\t")
  expect desk.shows(["Mon 11:00", "20 min/s", "Showing differences"])

  desk.wait_beats(90)
  desk.press(" ")
  expect desk.shows(["Mon 14:00", "PAUSED", "Microbes  -28 kg"])

  desk.press("\t")
  expect desk.shows(["\n1 compared shift,", "Power      244 kWh"])
  expect desk.ledger_grams("= Microbes after") == 5_035_323
  expect desk.shows(["power 240 kWh", "microbes after 5,063.320 kg"])
}

test "past the last try's end, Tab opens the dashes and the charts of the hours before it" {
  var desk = Desk.comparing_at_ten()
  desk.open(:plant)
  desk.run_until(1, 16)
  desk.press("\t")
  for gauge in Gauge.all { expect desk.shows(["{gauge.title.pad_end(10)}— "]) }
  expect desk.chart(:discard)[0] == ("⣿".repeat(8 * 4) + " ".repeat(2 * 4)).pad_start(58)
}

test "after going back with the differences chosen, Tab opens them and then the reports" {
  var desk = Desk.storm_retried()
  desk.open(:trends)
  desk.press("cz")
  expect desk.shows(["Microbes  +488 kg"])

  desk.go_back_to("Day 3 Wed evening")
  desk.press("r".repeat(7))
  desk.run_until(4, 6)
  desk.press("\t")
  expect desk.shows(["Return    -140 m³/h", "Oxygen    +0.3 mg/L", "Microbes  -424 kg"])

  desk.press("\t")
  expect desk.shows(["\n2 compared shifts"])
}

test "after the window has shrunk, Tab opens the differences as they are at its new size" {
  var desk = Desk.comparing_at_ten((120, 40))
  desk.open(:plant)
  desk.resize((60, 10))
  desk.resize((80, 24))
  desk.press("\t")
  expect desk.runs == Desk.comparing_at_ten().runs
}

test "the tanks and the trends draw on a canvas of any size, even one that no window would give" (
  columns: u8,
  rows: u8,
) {
  state = Desk.each_way_of_comparing().state
  var tanks = Frame.new((columns, rows)), charts = Frame.new((columns, rows))
  picture.draw(edit tanks, state.practice, state.beats)
  trends.draw(edit charts, state)
  if columns >= min_columns and rows >= 2 {
    expect tanks.text().starts_with("Sewage") and charts.text().starts_with("  Sewage")
  }
}

type Move =
  | event(u8)
  | wait(Quarters)
  | resize_to_fit(ExtraColumns, ExtraRows)
  | resize(u8, u8)
  | go_round

type Moves = List<Move> where it.size <= 30

fn Desk.expect_tab_goes_round(edit self) {
  before = copy @state
  for tabs in 1..=3 {
    @press("\t")
    page = [app.Page.plant, :trends, :reports][(Int(before.page) + tabs) % 3]
    expect @state == App { ..before, page } and @shows([page_keys(page)])
    expect @runs == Desk.of(@state, @size).runs
  }
}

test "after any keys and changes of size, Tab goes round the pages and draws each one whole" (
  moves: Moves,
) {
  var desk = Desk.each_way_of_comparing(), size = (80, 24)
  for move in moves + [Move.go_round] {
    match move {
      :event(choice) => desk.send_any_but_quit(choice)
      :wait(quarters) => desk.state.run(quarters * 15)
      :resize_to_fit(columns, rows) => size = (80 + columns, 24 + rows)
      :resize(columns, rows) => size = (Int(columns), Int(rows))
      :go_round => if size.0 >= 80 and size.1 >= 24 and desk.state.dialog is none {
        desk.expect_tab_goes_round()
      }
    }

    desk.resize(size)
    desk.wait_beats(1)
    expect desk.shows(["q quit"]) == (size.0 >= 80 and size.1 >= 24)
  }
}

// The chosen report's grams, from "Microbes before" down to "Microbes after".
fn Desk.ledger(self) -> List<Int?> {
  [
    "Microbes before", "+ grown", "- decayed", "- discarded", "- over the rim", "= Microbes after",
  ].map(name => @ledger_grams(name))
}

test "the tanker waits while I'm paused, loads a minute later, and comes just once" {
  is_impatient = each(false, true)
  var desk = Desk.new()
  desk.press(" -")
  expect desk.shows(["Tanker ready", "t tanker", "q quit"]) and not desk.shows(["…"])

  desk.press(if is_impatient { "ttt" } else { "t" })
  desk.wait_beats(20)
  expect desk.shows(["Mon 06:00", "Tanker called", "Microbes  5,033 kg"])

  desk.press(" ")
  desk.wait_beats(1)
  expect desk.shows(["Mon 06:01", "Tanker gone", "Microbes  4,833 kg"])

  desk.open(:trends)
  expect desk.shows(["Settled   535 kg"])

  desk.open(:plant)
  desk.run_until(1, 10)
  if is_impatient { desk.press("t") }
  expect desk.shows(["Tanker gone"])

  desk.run_until(1, 14)
  expect desk.shows(["Tanker ready"])

  desk.open(:reports)
  expect desk.ledger() == [5_033_000, 257_241, 99_913, 309_329, 9712, 4_871_287]
  expect desk.shows(["Power      240 kWh", "discard 2.0 m³/h · tanker"])

  desk.run_until(1, 22)
  expect desk.discarded_and_left() == (116_881, 4_901_498) and not desk.shows(["tanker"])
}

fn Desk.discarded_and_left(self) -> (Int?, Int?) {
  (@ledger_grams("- discarded"), @ledger_grams("= Microbes after"))
}

test "a call in a shift's last minute is that shift's, and the next has a tanker of its own" {
  var desk = Desk.new()
  desk.state.run(8 * hour - 1)
  desk.press(" \tt")
  desk.run_until(1, 14)
  desk.press("t- ")
  desk.wait_beats(1)
  expect desk.shows(["Mon 14:01", "Microbes  4,663 kg", "Settled   966 kg"])

  desk.open(:reports)
  expect desk.discarded_and_left() == (314_240, 4_863_320) and desk.shows(["tanker"])

  desk.run_until(1, 22)
  expect desk.discarded_and_left() == (309_921, 4_703_150) and desk.shows(["tanker"])
}

fn Desk.expect_t_does_nothing(edit self, title: Str) {
  before = copy @state
  @press("t")
  expect @shows([title]) and @state == before
}

test "t does nothing in a dialog, or on the reports page" {
  var desk = Desk.at_briefing()
  desk.expect_t_does_nothing("Your job")
  desk.press("\rn")
  desk.expect_t_does_nothing("Start again?")
  desk.press("n\t\t")
  desk.expect_t_does_nothing("The first report is filed")

  // Nor does it when the keys arrive all at once.
  desk.press("\t?t\rntn\t\tt\t")
  expect desk.shows(["Tanker ready"])

  desk.run_until(1, 14)
  desk.open(:reports)
  expect desk.discarded_and_left() == (114_240, 5_063_320) and not desk.shows(["tanker"])

  desk.expect_t_does_nothing("Microbes after")
  desk.press("b")
  desk.expect_t_does_nothing("Go back?")
}

test "two loads before the storm save its evening shift, at every speed" {
  var desk = Desk.new()
  desk.press(each("-", "", "+", "++"))
  for (day_number, hours, keys) in [(2, 22, "t"), (3, 6, "t"), (3, 22, "")] {
    time = (day_number - 1) * calendar.day + hours * hour
    while desk.state.practice.now < time { desk.state.run_beat() }
    desk.press(keys)
  }

  desk.choose("Day 3 Wed evening")
  expect desk.shows(["Verdict    good", "Clarity    96 cm", "Waste out  25 mg/L"])
  expect desk.ledger_grams("- over the rim") == 64_986
}

fn Desk.one_load_too_many() -> Desk {
  var desk = Desk.new()
  for (day_number, hours) in [(2, 14), (2, 22), (3, 6)] {
    desk.run_until(day_number, hours)
    desk.press("t")
  }

  desk.run_until(3, 22)
  desk
}

test "a third load leaves too few microbes for the waste" {
  var desk = Desk.one_load_too_many()
  desk.choose("Day 3 Wed evening")
  expect desk.shows(["Verdict    dirty", "Clarity    186 cm", "Waste out  26 mg/L"])
  expect desk.ledger_grams("- over the rim") == 12_558
  expect desk.ledger_grams("= Microbes after") == 4_476_460
}

test "going back undoes a load from the shift's first minute, which the last try keeps" {
  var desk = Desk.one_load_too_many()
  desk.go_back_to("Day 2 Tue evening")
  expect desk.shows(["Tanker ready"])

  desk.press("\tc- ")
  expect desk.shows(["Microbes  0 kg"])

  desk.wait_beats(1)
  expect desk.shows(["Tue 14:01", "Microbes  +200 kg", "Settled   +200 kg"])
}

test "a call that's waiting doesn't follow me when I go back or start again" {
  var desk = Desk.new()
  desk.run_until(1, 14)
  desk.press("t")
  desk.press(each("\t\tby", "ny"))
  expect desk.shows(["Tanker ready"]) and desk.state.practice == Practice.new(1)
}

test "each try's settings have the word for its own tanker" {
  var desk = Desk.one_load_too_many()
  desk.go_back_to("Day 2 Tue morning")
  desk.press("t")
  desk.run_until(2, 22)

  settings = "air 50% · return 100 m³/h · discard 2.0 m³/h"
  desk.choose("Day 2 Tue morning")
  expect desk.shows(["│ Settings  {settings} · tanker ", "│           {settings}   "])

  desk.choose("Day 2 Tue evening")
  expect desk.shows(["│ Settings  {settings}   ", "│           {settings} · tanker "])
}

test "with the tanker in both tries, settings of any width fit on the smallest screen" {
  (air_keys, air) = each(("", "50"), ("a", "0 to 50"), ("A", "50 to 100"))
  (return_keys, returned) = each(("", "100"), ("r", "0 to 100"), ("R", "100 to 400"))
  (discard_keys, discard) = each(("", "2.0"), ("d", "0.0 to 2.0"), ("D", "2.0 to 10.0"))
  var desk = Desk.new()
  for is_retry in [false, true] {
    if is_retry { desk.go_back_to("Day 1 Mon morning") }
    desk.run_until(1, 7)
    desk.press("t" + "{air_keys}{return_keys}{discard_keys}".repeat(20))
    desk.run_until(1, 14)
  }

  desk.open(:reports)
  settings = "air {air}% · return {returned} m³/h · discard {discard} m³/h · tanker"
  expect desk.screen.count(settings) == 2 and not desk.shows(["…"])
  expect desk.shows(["\nDay 1 Mon morning", "│ Settings", "─╯", "\nLast try", "q quit"])
}

test "the widest settings and a year's tally still leave a row for the chosen shift" {
  var desk = Desk.new()
  while desk.state.practice.now < 365 * calendar.day {
    if coach.remedy(coach.advise(desk.state.practice)) is some((control, turn)) {
      desk.state.turn(control, turn)
    }

    desk.state.run(15)
  }

  for is_retry in [false, true] {
    if is_retry { desk.go_back_to("Day 366 Tue morning") }
    desk.press("ard".repeat(20))
    desk.run_until(366, 7)
    desk.press("t" + "ARD".repeat(20))
    desk.run_until(366, 14)
  }

  desk.open(:reports)
  expect logbook.tally(desk.state.practice.reports).char_count() > min_columns
  expect desk.screen.count("m³/h · tanker │") == 2 and not desk.shows(["…"])
  expect desk.shows(["\nDay 366 Tue morning", "\nLast try", "q quit"])
}

const oxygen_to_spare = "There's oxygen to spare"
const give_it_time = "You've turned the air down. Give the oxygen time to answer."

test "once I've turned the air down, the coach gives the oxygen 15 minutes to answer" {
  var desk = Desk.new()
  for (keys, air, advice) in [
    (" -", "50 %", oxygen_to_spare),
    ("a", "45 %", give_it_time),
    ("A", "50 %", oxygen_to_spare),
    ("a ", "45 %", give_it_time),
  ] {
    desk.press(keys)
    expect desk.shows(["Mon 06:00", air, advice])
  }

  desk.wait_beats(14)
  expect desk.shows(["Mon 06:14", give_it_time])

  desk.wait_beats(1)
  expect desk.shows(["Mon 06:15", oxygen_to_spare])
}

test "after going back, the coach counts the air of the minutes that were kept, and no later ones" {
  (minutes_early, advice) = each((14, give_it_time), (15, oxygen_to_spare))
  var desk = Desk.new()
  desk.press("A".repeat(10) + "DD")
  desk.state.run(8 * hour - minutes_early)
  desk.press("a")
  desk.run_until(1, 21)
  desk.press("A")
  desk.run_until(1, 22)
  desk.go_back_to("Day 1 Mon evening")
  expect desk.shows(["Mon 14:00", "95 %", advice])
}

test "the trends page shows the tanker ready, called and gone, with readings or differences" {
  var desk = Desk.new()
  desk.press(" -\t")
  expect desk.shows(["Showing readings", "t tanker", "Tanker ready"])

  desk.press("t")
  expect desk.shows(["Tanker called"])

  desk.press(" ")
  desk.wait_beats(1)
  expect desk.shows(["Mon 06:01", "Tanker gone", "Microbes  4,833 kg"])

  desk.run_until(1, 14)
  expect desk.shows(["Tanker ready"])

  desk.go_back_to("Day 1 Mon morning")
  desk.press("\tct")
  expect desk.shows([
    "Showing differences: this try less the last try",
    "t tanker",
    "Tanker called",
  ])
}

test "wherever t calls the tanker, in a window of any size, the screen gives the key and its effect" (
  columns: ExtraColumns,
  rows: ExtraRows,
) {
  var desk = Desk.each_way_of_comparing()
  desk.resize((min_columns + each(0, columns), min_rows + rows))
  desk.open(each(app.Page.all))
  before = copy desk
  desk.press("t")
  if desk.state == before.state { return }

  expect before.shows(["t tanker", "Tanker ready"]) and desk.shows(["t tanker", "Tanker called"])
  desk.run_until(1, 12)
  expect desk.shows(["t tanker", "Tanker gone", page_keys(desk.state.page), "q quit"])
}

// The label below a gauge's figure on the trends page.
fn Desk.scale(self, gauge: Gauge, rows: Int = 2) -> Text {
  @screen.lines()[3 + Int(gauge) * rows].words().list().first_items(3).join(" ")
}

// The height of each bar in a chart of readings, in eighths of a row.
fn Desk.bar_heights(self, gauge: Gauge, rows: Int = 2) -> List<Int> {
  (cells, bars) = (@chart(gauge, rows).map(row => row.char_list()), " ▁▂▃▄▅▆▇█".char_list())
  heights = List.filled_by(cells[rows - 1].size, at => {
    cells.sum(row => bars.find(row.get(at) else ' ') else panic("a chart has only bars"))
  })

  heights.filter(height => height > 0)
}

test "the scales move out to show a plant that was washed out, and is growing back" {
  var desk = Desk.draining_until(4)
  desk.press("d".repeat(20) + "R".repeat(12))
  desk.run_until(15, 0)

  // The small chart keeps its usual scale, which begins at 3,000 kg.
  expect desk.shows(["Microbes  2,431 kg  {"▁".repeat(18)}"])

  desk.press("\t")
  expect [Gauge.microbes, :waste_out, :oxygen].map(gauge => desk.scale(gauge))
    == ["2,132 to 6,500", "0 to 44", "0 to 7"]

  desk.press("zz")
  expect desk.shows(["6 h a column"])
  expect [Gauge.microbes, :waste_out, :oxygen, :settled, :air].map(gauge => desk.scale(gauge))
    == ["24 to 6,500", "0 to 208", "0 to 9", "0 to 3,109", "0 to 100"]

  regrowth = desk.bar_heights(:microbes).last_items(11 * 4)
  expect regrowth.is_sorted() and regrowth.first() == 1 and regrowth.last() == 6
}

test "on an ordinary day, the scales stay as they are" {
  var desk = Desk.new()
  desk.state.run(16 * hour + 1)
  desk.press("\t")
  expect desk.scale(:microbes) == "3,000 to 6,500" and desk.scale(:waste_out) == "0 to 40"
}

fn Desk.expect_chart_fits_scale(self, gauge: Gauge, width: Size, rows: Int) {
  [low, high] = @scale(gauge, rows).replace(",", "").words().filter_map(word => word.to_float())
    else panic("a scale has two ends")
  columns = @state.practice.history.columns(gauge, @state.zoom.minutes_a_column, width)
  expect columns.all(column => low <= column.value <= high)

  // An end never moves in, and moves out no farther than it has to.
  expect low == gauge.low or (low < gauge.low and columns.any(column => column.value < low + 1.0))
  expect high == gauge.high
    or (high > gauge.high and columns.any(column => column.value > high - 1.0))

  heights = @bar_heights(gauge, rows)
  expect heights.size == columns.size
  for at, column in columns {
    exact = (column.value - low) / (high - low) * F64(rows * 8)
    expect F64(heights[at]) == max(exact.round(), 1.0)
  }
}

type Upsets = List<(Control, controls.Turn, Quarters)> where it.size <= 8

test "after any upset, at any size and zoom, every column is drawn within the scale beside it" (
  seed: town.Seed,
  upsets: Upsets,
  columns: ExtraColumns,
  rows: ExtraRows,
) {
  var desk = Desk.new((min_columns + columns, min_rows + rows), seed)
  for (control, turn, quarters) in upsets {
    for _ in 0..controls.top_notch { desk.state.turn(control, turn) }
    desk.state.run(quarters * 15)
  }

  for key in ["\t", "z", "z"] {
    desk.press(key)
    for gauge in Gauge.all {
      desk.expect_chart_fits_scale(gauge, 58 + columns, (19 + rows) / 9)
    }
  }
}

fn Desk.axis(self) -> Text {
  line =
    @screen.lines().first_where(each => each.contains(" a column")) else panic("there's an axis")
  line.trim_end()
}

test "the axis shows only a tick until there's room for its whole label" {
  var desk = Desk.new()
  desk.state.run(16 * hour + 1)
  desk.press("\t")
  expect desk.axis().ends_with("╵18:00      ╵")

  desk.state.run(15)
  desk.press("")
  expect desk.axis().ends_with("╵18:00      ╵21:00")
}

test "at any time, width and zoom, each tick has its whole label if that fits, and else none" (
  extra: ExtraColumns,
  quarters: Quarters,
) {
  var desk = Desk.new((min_columns + extra, min_rows))
  desk.state.run(quarters * 15)
  for key in ["\t", "z", "z"] {
    desk.press(key)
    zoom = desk.state.zoom
    columns = desk.state.practice.history.columns(:air, zoom.minutes_a_column, 58 + extra)
    var expected = List<Text>()
    for at, column in columns {
      if column.start % zoom.minutes_a_tick != 0 { continue }

      clock = calendar.clock(column.start)
      label = if clock == "00:00" { "╵{calendar.weekday(column.start)}" } else { "╵{clock}" }
      expected.push(if at + label.char_count() <= columns.size { label } else { "╵" })
    }

    expect desk.axis().words().filter(word => word.starts_with("╵")).join(" ") == expected.join(" ")
  }
}
