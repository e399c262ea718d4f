// The sludge tanker, as the trainee calls it and sees it on each page.
import ./app
import ./calendar { hour }
import ./controls { Control, Turn }
import ./desk { Desk, ExtraColumns, ExtraRows, min_columns, min_rows }
import ./logbook
import ./practice { Practice }
import ./trainee
import ./view

// The chosen report's grams, from "Microbes before" down to "Microbes after".
fn Desk.ledger(self) -> List<Int?> {
  [
    "Microbes before", "+ grown", "- decayed", "- discarded", "- over the rim", "= Microbes after",
  ].map(name => @ledger_grams(name))
}

fn Desk.discarded_and_left(self) -> (Int?, Int?) {
  (@ledger_grams("- discarded"), @ledger_grams("= Microbes after"))
}

// Calling it

test "the tanker waits while I'm paused, loads a minute later, and comes just once" {
  is_impatient = each(false, true)
  var desk = Desk.new()
  desk.press(" -")
  expect desk.shows(["Tanker ready", "t tanker", "q quit"]) and not desk.shows(["…"])

  desk.press(if is_impatient { "ttt" } else { "t" })
  desk.wait_beats(20)
  expect desk.shows(["Mon 06:00", "Tanker called", "Microbes  5,033 kg"])

  desk.press(" ")
  desk.wait_beats(1)
  expect desk.shows(["Mon 06:01", "Tanker gone", "Microbes  4,833 kg"])

  desk.open(:trends)
  expect desk.shows(["Settled   535 kg"])

  desk.open(:plant)
  desk.run_until(1, 10)
  if is_impatient { desk.press("t") }
  expect desk.shows(["Tanker gone"])

  desk.run_until(1, 14)
  expect desk.shows(["Tanker ready"])

  desk.open(:reports)
  expect desk.ledger() == [5_033_000, 257_241, 99_913, 309_329, 9712, 4_871_287]
  expect desk.shows(["Power      240 kWh", "discard 2.0 m³/h · tanker"])

  desk.run_until(1, 22)
  expect desk.discarded_and_left() == (116_881, 4_901_498) and not desk.shows(["tanker"])
}

test "a call in a shift's last minute is that shift's, and the next has a tanker of its own" {
  var desk = Desk.new()
  desk.state.run(8 * hour - 1)
  desk.press(" \tt")
  desk.run_until(1, 14)
  desk.press("t- ")
  desk.wait_beats(1)
  expect desk.shows(["Mon 14:01", "Microbes  4,663 kg", "Settled   966 kg"])

  desk.open(:reports)
  expect desk.discarded_and_left() == (314_240, 4_863_320) and desk.shows(["tanker"])

  desk.run_until(1, 22)
  expect desk.discarded_and_left() == (309_921, 4_703_150) and desk.shows(["tanker"])
}

fn Desk.expect_t_does_nothing(edit self, title: Str) {
  before = copy @state
  @press("t")
  expect @shows([title]) and @state == before
}

test "t does nothing in a dialog, or on the reports page" {
  var desk = Desk.at_briefing()
  desk.expect_t_does_nothing("Your job")
  desk.press("\rn")
  desk.expect_t_does_nothing("Start again?")
  desk.press("n\t\t")
  desk.expect_t_does_nothing("The first report is filed")

  // Nor does it when the keys arrive all at once.
  desk.press("\t?t\rntn\t\tt\t")
  expect desk.shows(["Tanker ready"])

  desk.run_until(1, 14)
  desk.open(:reports)
  expect desk.discarded_and_left() == (114_240, 5_063_320) and not desk.shows(["tanker"])

  desk.expect_t_does_nothing("Microbes after")
  desk.press("b")
  desk.expect_t_does_nothing("Go back?")
}

test "the trends page shows the tanker ready, called and gone, with readings or differences" {
  var desk = Desk.new()
  desk.press(" -\t")
  expect desk.shows(["Showing readings", "t tanker", "Tanker ready"])

  desk.press("t")
  expect desk.shows(["Tanker called"])

  desk.press(" ")
  desk.wait_beats(1)
  expect desk.shows(["Mon 06:01", "Tanker gone", "Microbes  4,833 kg"])

  desk.run_until(1, 14)
  expect desk.shows(["Tanker ready"])

  desk.go_back_to("Day 1 Mon morning")
  desk.press("\tct")
  expect desk.shows([
    "Showing differences: this try less the last try",
    "t tanker",
    "Tanker called",
  ])
}

test "the tanker shares the trends' caption row, or with none to spare goes below two scales" {
  var desk = Desk.paused()
  desk.press("\t")
  desk.resize((80, 32))
  expect desk.row_with("Tanker ready") == desk.row_with("0 to 3,000") + 1
  expect desk.row_with("t tanker") == desk.row_of(:discard) + 2
  expect desk.screen.lines()[desk.row_of(:discard) + 1].trim() == "0 to 10"
  expect desk.row_with("Showing readings") == desk.row_with("15 min a column") - 1

  desk.resize((80, 33))
  caption = desk.screen.lines()[desk.row_with("15 min a column") + 1]
  expect caption.contains("Showing readings") and caption.ends_with("Tanker ready   t tanker")
}

test "wherever t calls the tanker, in a window of any size, the screen gives the key and its effect" (
  columns: ExtraColumns,
  rows: ExtraRows,
) {
  var desk = Desk.each_way_of_comparing()
  desk.resize((min_columns + each(0, columns), min_rows + rows))
  desk.open(each(app.Page.all))
  before = copy desk
  desk.press("t")
  if desk.state == before.state { return }

  expect before.shows(["t tanker", "Tanker ready"]) and desk.shows(["t tanker", "Tanker called"])
  desk.run_until(1, 12)
  expect desk.shows(["t tanker", "Tanker gone"]) and view.shows_all_keys(desk)
}

// What its loads do

test "two loads before the storm save its evening shift, at every speed" {
  var desk = Desk.new()
  desk.press(each("-", "", "+", "++"))
  for (day_number, hours, keys) in [(2, 22, "t"), (3, 6, "t"), (3, 22, "")] {
    time = (day_number - 1) * calendar.day + hours * hour
    while desk.state.practice.now < time { desk.state.run_beat() }
    desk.press(keys)
  }

  desk.choose("Day 3 Wed evening")
  expect desk.shows(["Verdict    good", "Clarity    96 cm", "Waste out  25 mg/L"])
  expect desk.ledger_grams("- over the rim") == 64_986
}

fn Desk.one_load_too_many() -> Desk {
  var desk = Desk.new()
  for (day_number, hours) in [(2, 14), (2, 22), (3, 6)] {
    desk.run_until(day_number, hours)
    desk.press("t")
  }

  desk.run_until(3, 22)
  desk
}

test "a third load leaves too few microbes for the waste" {
  var desk = Desk.one_load_too_many()
  desk.choose("Day 3 Wed evening")
  expect desk.shows(["Verdict    dirty", "Clarity    186 cm", "Waste out  26 mg/L"])
  expect desk.ledger_grams("- over the rim") == 12_558
  expect desk.ledger_grams("= Microbes after") == 4_476_460
}

// Going back

test "going back undoes a load from the shift's first minute, which the last try keeps" {
  var desk = Desk.one_load_too_many()
  desk.go_back_to("Day 2 Tue evening")
  expect desk.shows(["Tanker ready"])

  desk.press("\tc- ")
  expect desk.shows(["Microbes  0 kg"])

  desk.wait_beats(1)
  expect desk.shows(["Tue 14:01", "Microbes  +200 kg", "Settled   +200 kg"])
}

test "a call that's waiting doesn't follow me when I go back or start again" {
  var desk = Desk.new()
  desk.run_until(1, 14)
  desk.press("t")
  desk.press(each("\t\tby", "ny"))
  expect desk.shows(["Tanker ready"]) and desk.state.practice == Practice.new(1)
}

// The reports' settings

test "each try's settings have the word for its own tanker" {
  var desk = Desk.one_load_too_many()
  desk.go_back_to("Day 2 Tue morning")
  desk.press("t")
  desk.run_until(2, 22)

  settings = "air 50% · return 100 m³/h · discard 2.0 m³/h"
  desk.choose("Day 2 Tue morning")
  expect desk.shows(["│ Settings  {settings} · tanker ", "│           {settings}   "])

  desk.choose("Day 2 Tue evening")
  expect desk.shows(["│ Settings  {settings}   ", "│           {settings} · tanker "])
}

test "with the tanker in both tries, settings of any width fit on the smallest screen" {
  (air_turn, air) = each((none, "50"), (some(Turn.down), "0 to 50"), (some(:up), "50 to 100"))
  (return_turn, returned) =
    each((none, "100"), (some(Turn.down), "0 to 100"), (some(:up), "100 to 400"))
  (discard_turn, discard) =
    each((none, "2.0"), (some(Turn.down), "0.0 to 2.0"), (some(:up), "2.0 to 10.0"))
  turns = [
    (Control.air, air_turn),
    (Control.return_pump, return_turn),
    (Control.discard, discard_turn),
  ]
  var desk = Desk.new()
  for is_retry in [false, true] {
    if is_retry { desk.go_back_to("Day 1 Mon morning") }
    desk.run_until(1, 7)
    desk.press("t")
    for (control, turn) in turns { desk.turn_fully(control, turn else continue) }
    desk.run_until(1, 14)
  }

  desk.open(:reports)
  settings = "air {air}% · return {returned} m³/h · discard {discard} m³/h · tanker"
  expect desk.screen.count(settings) == 2 and not desk.shows(["…"])
  expect desk.shows(["\nDay 1 Mon morning", "│ Settings", "─╯", "\nLast try", "q quit"])
}

test "the widest settings and a year's tally still leave a row for the chosen shift" {
  var desk = Desk.taking_over(trainee.coached(1, 365 * calendar.day - calendar.opening_time))
  for is_retry in [false, true] {
    if is_retry { desk.go_back_to("Day 366 Tue morning") }
    for control in Control.all { desk.turn_fully(control, :down) }
    desk.run_until(366, 7)
    desk.press("t")
    for control in Control.all { desk.turn_fully(control, :up) }
    desk.run_until(366, 14)
  }

  desk.open(:reports)
  expect logbook.tally(desk.state.practice.reports).char_count() > min_columns
  expect desk.screen.count("m³/h · tanker │") == 2 and not desk.shows(["…"])
  expect desk.shows(["\nDay 366 Tue morning", "\nLast try", "q quit"])
}
