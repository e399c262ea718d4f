// What the tests of the screen share. They pass time only by beats or by `App.run`, which keep the
// last try in step.
import extra/term_ui as ui
import extra/tui { Run }
import ./app { App }
import ./calendar { hour }
import ./controls { Control, Turn }
import ./gauges { Gauge }
import ./practice { Practice }
import ./town { Seed }
import ./trainee
import ./view

pub const min_columns = 80
pub const min_rows = 24
const smallest = (min_columns, min_rows)

pub const up = "\x1b[A"
pub const down = "\x1b[B"
pub const right = "\x1b[C"
pub const left = "\x1b[D"
const end = "\x1b[F"

// A trainee at a terminal, with no real terminal or clock.
pub data Desk {
  state: App,
  session: ui.Session,
  size: (Int, Int),
  screen: Text = "",
  runs: List<List<Run>> = [],
}

// Shows this state in a window that has never shown anything else.
pub fn Desk.of(take state: App, size: (Int, Int) = smallest) -> Desk {
  var desk = Desk { state, session: ui.Session.new(size), size }
  desk.press("")
  desk
}

pub fn Desk.at_briefing(size: (Int, Int) = smallest, seed: Seed = 1) -> Desk {
  Desk.of(App.new(seed), size)
}

pub fn Desk.new(size: (Int, Int) = smallest, seed: Seed = 1) -> Desk {
  var desk = Desk.at_briefing(size, seed)
  desk.press("\r")
  desk
}

pub fn Desk.paused() -> Desk {
  var desk = Desk.new()
  desk.press(" ")
  desk
}

// Carries on with a practice that was played with no screen.
pub fn Desk.taking_over(take practice: Practice) -> Desk { Desk.of(App { practice, dialog: none }) }

// Keys and time

pub fn Desk.press(edit self, keys: Str) {
  @session.send_keys(keys)
  frame =
    @session.render((edit provider) => with ui.View = edit provider { view.show(edit @state) })
  @screen = frame.text()
  @runs = frame.runs()
}

pub fn Desk.press_event(edit self, event: tui.Event) {
  @session.send_event(event)
  @press("")
}

pub table turn_key(control: Control, turn: Turn) -> Str {
  :air         | :down => "a"
  :air         | :up   => "A"
  :return_pump | :down => "r"
  :return_pump | :up   => "R"
  :discard     | :down => "d"
  :discard     | :up   => "D"
}

pub fn Desk.turn_fully(edit self, control: Control, turn: Turn) {
  @press(turn_key(control, turn).repeat(controls.top_notch))
}

pub fn Desk.send_any_but_quit(edit self, choice: u8) {
  events = @session.active_events().filter(event => event != :key(:char('q'), :plain))
  @session.send_event(events[Int(choice) % events.size])
}

pub fn Desk.resize(edit self, size: (Int, Int)) {
  @size = size
  @session.resize(size)
  @press("")
}

pub fn Desk.wait_beats(edit self, beats: Int) {
  for _ in 0..beats {
    @session.advance(app.beat)
    @press("")
  }
}

// Runs the plant until that hour of that day.
pub fn Desk.run_until(edit self, day_number: Int, hours: Int) {
  @state.run((day_number - 1) * calendar.day + hours * hour - @state.practice.now)
  @press("")
}

pub fn Desk.open(edit self, page: app.Page) {
  while @state.page != page { @press("\t") }
}

// Chooses the shift that has this title on the reports page.
pub fn Desk.choose(edit self, title: Str) {
  @open(:reports)
  @press(end)
  for _ in 0..@state.practice.reports.size {
    if @shows(["╭ {title} ─"]) { return }
    @press(up)
  }

  panic("{title} has no report")
}

pub fn Desk.go_back_to(edit self, title: Str) {
  @choose(title)
  @press("b")
  expect @shows(["Go back?", "the start of {title}."])
  @press("y")
}

// Reading the screen

pub fn Desk.shows(self, parts: [Str]) -> Bool { parts.all(part => @screen.contains(part)) }

pub fn Desk.is_asked_to_quit(self) -> Bool {
  not @session.has_quit() and @shows(["Quit?", "Nothing is saved", "y quit"])
}

pub fn Desk.row_with(self, words: Str) -> Int {
  @screen.lines().find_where(line => line.contains(words)) else panic("{words} isn't on the screen")
}

pub fn Desk.row_of(self, gauge: Gauge) -> Int {
  @row_with(gauge.title.pad_end(10) + @state.practice.reading().text(gauge))
}

pub fn Desk.red_text(self, row: Int) -> Text {
  @runs[row].filter(run => run.style.color is :red).map(run => run.text).join("")
}

pub fn Desk.is_red(self, gauge: Gauge) -> Bool {
  @red_text(@row_of(gauge)).contains(@state.practice.reading().text(gauge))
}

// The grams on the line of the ledger that has this name.
pub fn Desk.ledger_grams(self, name: Str) -> Int? {
  rest = try @screen.cut_text(name).1
  rest.cut_text(" kg").0.trim().replace(",", "").replace(".", "").to_int()
}

// Practices that tests in several files start from

// Turns the return pump off and the discard pump to full at the opening, and waits for this day.
pub fn Desk.draining_until(day_number: Int) -> Desk {
  var desk = Desk.new()
  for (control, turn) in trainee.draining_turns { desk.turn_fully(control, turn) }
  desk.state.run((day_number - 1) * calendar.day - calendar.opening_time)
  desk.press("")
  expect desk.shows(["Day {day_number} · ", " 00:00", " 0 m³/h", "10.0 m³/h"])
  desk
}

// The first storm was left to spill, and the trainee has gone back to its morning.
pub fn Desk.back_before_storm() -> Desk {
  var desk = Desk.new()
  desk.run_until(4, 6)
  desk.go_back_to("Day 3 Wed morning")
  desk
}

// The second try raises the return pump an hour before the rain.
pub fn Desk.storm_retried() -> Desk {
  var desk = Desk.back_before_storm()
  desk.run_until(3, 9)
  desk.press("R".repeat(7))
  desk.run_until(4, 6)
  desk
}

// The last try ended at 14:00. This one has had another notch of discard until 10:00, where it's
// paused with the differences showing.
pub fn Desk.comparing_at_ten(size: (Int, Int) = smallest) -> Desk {
  var desk = Desk.new(size)
  desk.run_until(1, 14)
  desk.go_back_to("Day 1 Mon morning")
  desk.press("D")
  desk.run_until(1, 10)
  desk.open(:trends)
  desk.press("c")
  desk
}

// A trainee with no last try, or with one that differs and either the differences or the readings.
pub fn Desk.each_way_of_comparing() -> Desk {
  var desk = Desk.comparing_at_ten()
  desk.press(each("ny", "", "c"))
  desk.run_until(1, 11)
  desk
}

// Generated inputs

// How much larger a window is than the smallest.
pub type ExtraColumns = Int where 0 <= it <= 60
pub type ExtraRows = Int where 0 <= it <= 30

// A wait, in quarters of an hour.
pub type Quarters = Int where 0 <= it <= 2 * 24 * 4

// Each pair chooses a key for `send_any_but_quit`, and the wait after it.
pub type Choices = List<(u8, u8)> where it.size <= 40
