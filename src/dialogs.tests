// The question before going back is tested in going_back.tests.
import ./calendar { hour }
import ./desk { Choices, Desk, up }
import ./practice { Practice }
import ./town
import ./trainee

// The briefing

test "the plant waits during the briefing, which fits on the smallest screen" {
  var desk = Desk.at_briefing()
  desk.press("A")
  desk.wait_beats(5)
  expect desk.shows(["Microbes eat", "Press Enter"]) and desk.state.practice == Practice.new(1)

  desk.press("\r")
  desk.wait_beats(5)
  desk.press("?")
  desk.wait_beats(5)
  expect desk.shows(["Your job", "Mon 06:10"])
}

test "Escape or Space closes the briefing, and leaves a paused plant paused" {
  var desk = Desk.paused()
  for event in [tui.Event.key(:escape, :plain), :key(:char(' '), :plain)] {
    desk.press("?")
    expect desk.shows(["Your job"])

    desk.press_event(event)
    desk.wait_beats(3)
    expect desk.shows(["Mon 06:00", "PAUSED"]) and not desk.shows(["Your job"])
  }
}

// A spill carries far more to the river than it takes off the gauge's average.
test "the briefing says that the permit is on a shift's water mixed together, as it is" {
  var practice = trainee.left_alone(1, 54 * 8 * hour), gauged = 0
  for _ in 0..8 * hour {
    gauged += practice.reading().clarity
    practice.run(1)
  }

  expect gauged / (8 * hour) > 2 * report.permit_clarity
    and practice.reports[54].verdict() is :cloudy

  desk = Desk.at_briefing()
  expect desk.shows(["mixed together", "60 cm", "25 mg/L"]) and not desk.shows(["average"])
}

test "the briefing mentions going back and comparing, and leaves the coach and the keys in sight" {
  expect Desk.at_briefing()
    .shows(["b c ", "Go back to a shift", "two tries (trends).", "Coach", "q quit"])
}

test "the briefing gives t, and what the tanker takes" {
  expect Desk.at_briefing().shows(["│ t  ", "tanker", "takes 200 kg, once a shift."])
}

test "the briefing says when to raise the return pump, and warns against running it for days" {
  desk = Desk.at_briefing()
  expect desk.shows(["Raise it about an hour before the rain.", "fast for days", "storm can spill"])

  // It's whole, and it leaves the forecast in sight.
  expect desk.shows(["╭ Your job", "Microbes eat", "Press Enter", "─╯"]) and not desk.shows(["…"])
  expect desk.shows(["Forecast  storm in 2 d 4 h"])
}

// The times at which a trainee could raise the return pump for this storm, and be doing as the
// briefing says. If it names no time, that's from the moment of reading it.
fn Desk.times_briefed(self, storm: town.Storm) -> (Int, Int) {
  if @shows(["about an hour before the rain"]) { return (storm.start - 90, storm.start - 30) }
  (@state.practice.now, storm.start)
}

test "raising the return pump at any time that the briefing allows gets through the first storm" (
  seed: town.Seed,
) {
  var desk = Desk.at_briefing(seed: seed)
  (earliest, latest) = desk.times_briefed(town.next_storm(seed, 0))
  desk.press("\r")

  desk.state.run(each(earliest, (earliest + latest) / 2, latest) - calendar.opening_time)
  desk.press("R".repeat(7))
  expect desk.shows(["240 m³/h"])

  while desk.state.practice.reports.size < 12 { desk.state.run(1) }
  expect desk.state.practice.reports.all(shift => shift.verdict().meets_permit)
}

// Starting again

test "starting again asks first, and brings back the same weather" {
  var desk = Desk.new(seed: 7)
  desk.press("AA")
  desk.wait_beats(5)
  desk.press("nn")
  expect desk.shows(["Mon 06:10", "60 %"]) and not desk.shows(["Start again?"])

  desk.press("ny")
  expect desk.state.practice == Practice.new(7) and desk.state.is_running()
}

test "starting again brings back the usual speed, page, control, settings and zoom" {
  var desk = Desk.paused()
  desk.press("++\tzDny")
  expect desk.shows(["20 min/s", "Aeration", "▸ Air", "2.0 m³/h"])

  desk.press("\t")
  expect desk.shows(["15 min a column"])
}

// Quitting

test "with nothing to lose, q quits at once" {
  var desk = Desk.new()
  if each(false, true) {
    desk = Desk.comparing_at_ten()
    desk.press("ny")
  }

  desk.state.run(each(0, 8 * hour - 1))
  desk.press(each("q", "\tq", "\t\tq", "?q", "nq"))
  expect desk.session.has_quit()
}

test "with a finished shift, q asks on any page, the plant waits, and Esc or n changes nothing" {
  var desk = Desk.new()
  desk.press(each("", " "))
  desk.run_until(1, 14)
  desk.open(each(app.Page.all))
  (state, screen) = (copy desk.state, copy desk.screen)
  desk.press(each("q", "qq"))
  desk.wait_beats(3)
  expect desk.is_asked_to_quit()

  desk.press_event(each(:key(:escape, :plain), :key(:char('n'), :plain)))
  expect desk.state == state and desk.screen == screen and not desk.session.has_quit()
}

test "the question takes the place of any open dialog, and y quits" {
  (key, title) = each(("?", "Your job"), ("n", "Start again?"), ("b", "Go back?"))
  var desk = Desk.new()
  desk.run_until(1, 22)
  desk.open(:reports)
  desk.press(key)
  expect desk.shows([title])

  desk.press("q")
  expect desk.is_asked_to_quit() and not desk.shows([title])

  desk.press("n{up}")
  expect desk.state.dialog is none and desk.shows(["╭ Day 1 Mon morning ─"])

  desk.press("{key}qy")
  expect desk.session.has_quit() and desk.state.practice.reports.size == 2
}

test "with just a last try, q asks, unless the window is too small" {
  var desk = Desk.new()
  desk.run_until(1, 14)
  desk.go_back_to("Day 1 Mon morning")
  desk.press("q")
  expect desk.state.practice.reports.is_empty() and desk.is_asked_to_quit()

  desk.press("n")
  expect not desk.shows(["Quit?"]) and not desk.shows(["Start again?"])

  desk.press(each("", "q", "?"))
  desk.resize((60, 20))
  desk.press("q")
  expect desk.session.has_quit()
}

test "in a window that's too small, the plant waits and q still quits" {
  var desk = Desk.new((60, 20))
  desk.wait_beats(10)
  expect desk.shows(["Enlarge"]) and desk.state.practice.now == calendar.opening_time

  desk.press("q")
  expect desk.session.has_quit()
}

test "q quits at once in just the windows that are too small, down to none at all" {
  (columns, rows) = (each(0, 1, 79, 80), each(0, 1, 23, 24))
  var desk = Desk.new()
  desk.run_until(1, 14)
  desk.session.resize((columns, rows))
  desk.press("q")
  expect desk.session.has_quit() == (columns < 80 or rows < 24)
}

test "any keys, at any time, leave a whole screen that q quits" (choices: Choices) {
  var desk = Desk.new()
  for (choice, minutes) in choices {
    desk.send_any_but_quit(choice)
    desk.state.run(Int(minutes) * 4)
    desk.wait_beats(1)
    expect desk.shows(["The Hungry Treatment Tank", "q quit"]) and not desk.shows(["…"])
  }

  desk.press("q")
  if desk.state.practice.reports.size > 0 or desk.state.last_try is not none {
    expect desk.is_asked_to_quit()
    desk.press("y")
  }

  expect desk.session.has_quit()
}

test "whatever came before, no single key loses a finished shift or a last try, but y when asked" (
  choices: Choices,
) {
  var desk = Desk.new()
  desk.run_until(1, 14)
  if each(false, true) { desk.go_back_to("Day 1 Mon morning") }
  for (choice, minutes) in choices {
    desk.send_any_but_quit(choice)
    desk.press("")
    desk.state.run(minutes)
  }

  // Starting again leaves nothing to lose, until another shift ends.
  if desk.state.practice.reports.is_empty() and desk.state.last_try is none {
    desk.run_until(1, 14)
  }

  // The key may arrive before the window has been drawn at its new size.
  desk.press("")
  (events, is_asking) = (desk.session.active_events(), desk.shows(["escape carry on"]))
  desk.resize(each((80, 24), (60, 20)))
  for event in events {
    if is_asking and event == :key(:char('y'), :plain) { continue }

    var slipped = copy desk
    slipped.session.resize((80, 24))
    slipped.press_event(event)
    expect not slipped.session.has_quit()
    expect slipped.state.practice.reports == desk.state.practice.reports
    expect slipped.state.last_try == desk.state.last_try
  }
}
