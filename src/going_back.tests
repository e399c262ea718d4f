// Going back to a shift, as the trainee does it. app.tests checks the result against a model, and
// trends.tests has the charts of differences.
import extra/tui { Run }
import ./app
import ./desk { Desk, down }
import ./logbook

// The question

test "b does nothing with no finished shift, or on another page" {
  (page, hours) = each((app.Page.reports, 13), (:plant, 14), (:trends, 14))
  var desk = Desk.new()
  desk.run_until(1, hours)
  desk.open(page)
  before = copy desk.state
  desk.press("b")
  expect desk.state == before
}

test "the plant waits while b asks, and Esc or n leaves everything as it was" {
  var desk = Desk.new()
  desk.run_until(1, 14)
  desk.open(:reports)
  (state, screen) = (copy desk.state, copy desk.screen)
  desk.press("b")
  desk.wait_beats(3)
  expect desk.shows(["Go back?", "y go back"])

  desk.press_event(each(:key(:escape, :plain), :key(:char('n'), :plain)))
  expect desk.state == state and desk.screen == screen
}

// Where it leaves me

test "going back pauses at the start of the chosen shift, and takes the later reports away" {
  var desk = Desk.back_before_storm()
  desk.wait_beats(3)
  expect desk.shows(["Day 3 · Wed 06:00", "PAUSED", "Aeration", "5,045 kg", "storm in 4 h"])

  desk.open(:reports)
  expect desk.shows(["6/6 shifts met the permit, 4 within budget · 1,440 kWh · 47 kg lost"])
  expect desk.shows(["╭ Day 2 Tue night ─", "b go back"]) and not desk.shows(["Day 3 Wed"])
  expect not desk.shows(["compared"]) and not desk.shows(["Last try"])

  desk.run_until(4, 6)
  expect desk.shows(["╭ Day 3 Wed night ─"])
}

test "going back keeps the speed and the zoom, and sets the controls as for the first minute" {
  var desk = Desk.new()
  desk.run_until(1, 14)
  desk.press("A")
  desk.wait_beats(1)
  desk.press("AR+\tz")
  desk.run_until(1, 23)
  desk.go_back_to("Day 1 Mon evening")
  desk.press(" \t")
  expect desk.shows(["Mon 14:00", "55 %", "100 m³/h", "1 h/s", "1 h a column"])
}

test "going back keeps the chosen control" {
  var desk = Desk.paused()
  desk.run_until(1, 14)
  desk.press("{down}{down}")
  desk.go_back_to("Day 1 Mon morning")
  expect desk.shows(["Mon 06:00", "▸ Discard"])
}

fn Desk.trends_at_every_zoom(edit self) -> List<List<List<Run>>> {
  @open(:trends)
  app.Zoom.all.map(_ => {
    @press("z")
    copy @runs
  })
}

test "twenty days later, going back brings back the trends with their fortnight of charts" {
  var desk = Desk.new()
  desk.press(" ")
  desk.run_until(20, 6)
  first_time = desk.trends_at_every_zoom()
  desk.run_until(40, 6)
  desk.go_back_to("Day 20 Sat morning")
  expect desk.trends_at_every_zoom() == first_time
}

// Comparing with the last try

fn Desk.report_has_last_try(self) -> Bool { @shows(["│ Last try"]) }

test "a compared shift's report gives both tries, and the page sums them up" {
  var desk = Desk.storm_retried()
  desk.choose("Day 3 Wed morning")
  expect desk.shows(["Settings  air 50% · return 100 to 240 m³/h · discard 2.0 m³/h"])
  expect desk.report_has_last_try()

  desk.choose("Day 3 Wed evening")
  expect desk.shows([
    "Clarity    157 cm", "Waste out  18 mg/L", "Power      300 kWh", "Verdict    good",
  ])
  expect desk.ledger_grams("- over the rim") == 22_577
  expect desk.ledger_grams("= Microbes after") == 5_086_639
  expect desk.shows([
    "│ Settings  air 50% · return 240 m³/h · discard 2.0 m³/h",
    "│ Last try  cloudy · clarity 22 cm · waste 25 mg/L · power 240 kWh",
    "│           over the rim 418.243 kg · microbes after 4,622.072 kg",
    "│           air 50% · return 100 m³/h · discard 2.0 m³/h",
    "\n3 compared shifts",
    "This try  3 met the permit · 877 kWh · 53 kg lost",
    "Last try  2 met the permit · 720 kWh · 439 kg lost",
  ])

  for name in ["morning", "evening", "night"] {
    desk.choose("Day 2 Tue {name}")
    expect not desk.report_has_last_try()
  }
}

test "going back again replaces the last try" {
  var desk = Desk.storm_retried()
  desk.go_back_to("Day 3 Wed evening")
  expect desk.shows([" 240 m³/h"])

  desk.press("r".repeat(7))
  desk.run_until(4, 6)
  desk.choose("Day 3 Wed evening")
  expect desk.ledger_grams("- over the rim") == 375_762
  expect desk.shows([
    "Clarity    24 cm",
    "Verdict    cloudy",
    "Settings  air 50% · return 100 m³/h",
    "Last try  good · clarity 157 cm",
    "over the rim 22.577 kg",
    "\n2 compared shifts",
    "This try  1 met the permit · 480 kWh · 383 kg lost",
    "Last try  2 met the permit · 600 kWh · 36 kg lost",
  ])
}

test "going back again before any time passes keeps the last try, and compares from further back" {
  var desk = Desk.back_before_storm()
  desk.go_back_to("Day 2 Tue morning")
  desk.run_until(4, 14)
  for at, shift in copy desk.state.practice.reports {
    desk.choose(logbook.title(shift))
    expect desk.shows(["\n6 compared shifts, from Day 2 Tue morning", "\n{logbook.title(shift)} "])
    expect desk.report_has_last_try() == (3 <= at <= 8)
    if desk.report_has_last_try() { expect desk.state.last_try?.report(at) == shift }
  }
}

test "a single minute is enough to replace the last try" {
  var desk = Desk.back_before_storm()
  desk.press("- ")
  desk.wait_beats(1)
  expect desk.shows(["Wed 06:01"])

  desk.go_back_to("Day 2 Tue night")
  desk.run_until(4, 6)
  desk.open(:reports)
  expect desk.shows(["\n1 compared shift, from Day 2 Tue night"])
}

test "two tries of a year each still fit on the smallest screen" {
  var desk = Desk.new()
  desk.run_until(366, 6)
  desk.state.go_back(0)
  desk.turn_fully(:air, :up)
  desk.turn_fully(:return_pump, :up)
  desk.run_until(366, 6)
  desk.open(:reports)
  expect desk.shows([
    "\nDay 365 Mon night",
    "/1095 shifts",
    "095 compared shifts",
    "262,800 kWh",
    "q quit",
  ])
  expect desk.report_has_last_try() and not desk.shows(["…"])
}
