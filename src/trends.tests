// These tests read the trends page from the screen.
import ./calendar { hour }
import ./coach
import ./controls { Control }
import ./desk { Desk, ExtraColumns, ExtraRows, Quarters, min_columns, min_rows }
import ./town

// Reading the page

// The layout is given here again, so that a slip in the page's own can't move the tests with it.
const label_columns = 22
const rows_above_charts = 2  // the header and the forecast
const rows_below_charts = 3  // the time axis, the coach and the keys
const chart_count = 9

fn Desk.chart_width(self) -> Size { @size.0 - label_columns }

fn Desk.chart_rows(self) -> Int {
  (@size.1 - rows_above_charts - rows_below_charts) / chart_count
}

fn Desk.chart_top(self, gauge: Gauge) -> Int { rows_above_charts + Int(gauge) * @chart_rows() }

// The rows of a gauge's chart, without their labels.
fn Desk.chart(self, gauge: Gauge) -> List<Text> {
  top = @chart_top(gauge)
  @screen.lines()[top..top + @chart_rows()].map(line => {
    line.pad_end(@size.0).char_list()[label_columns..].map(char => "{char}").join("")
  })
}

fn Desk.title_row(self, gauge: Gauge) -> Text { @screen.lines()[@chart_top(gauge)] }

// The label below a gauge's figure.
fn Desk.scale(self, gauge: Gauge) -> Text {
  @screen.lines()[@chart_top(gauge) + 1].words().list().first_items(3).join(" ")
}

// The height of each bar in a chart of readings, in eighths of a row.
fn Desk.bar_heights(self, gauge: Gauge) -> List<Int> {
  (cells, blocks) = (@chart(gauge).map(row => row.char_list()), " ▁▂▃▄▅▆▇█".char_list())
  heights = List.filled_by(@chart_width(), at => {
    cells.sum(row => blocks.find(row[at]) else panic("a chart has only bars"))
  })

  heights.filter(height => height > 0)
}

fn Desk.axis(self) -> Text {
  line =
    @screen.lines().first_where(each => each.contains(" a column")) else panic("there's an axis")
  line.trim_end()
}

// Charts of readings

test "the trends page charts a change of air, and the oxygen's answer below it" {
  var desk = Desk.new()
  desk.state.run(hour)
  desk.press("\t")
  desk.turn_fully(:air, :down)
  desk.state.run(hour)
  desk.press("")

  // Each chart has two rows, and these are the lower ones.
  expect desk.title_row(:air).starts_with("▸ Air") and desk.chart(:air)[1].ends_with(" ████▁▁▁▁")
  expect desk.title_row(:oxygen).starts_with("  Oxygen") and desk.chart(:oxygen)[1].ends_with("▁▁▁")
  expect desk.shows(["15 min a column", "╵06:00"])

  desk.press("z")
  expect desk.shows(["1 h a column"]) and desk.chart(:air)[1].ends_with(" █▁")
}

test "on the smallest screen, the trends show that the air was off thirteen days ago" {
  var desk = Desk.new()
  desk.turn_fully(:air, :down)
  desk.state.run(calendar.day)
  desk.press("A".repeat(10))
  desk.state.run(13 * calendar.day)
  desk.press("\tzz")
  expect desk.title_row(:air).starts_with("▸ Air") and desk.chart(:air)[1].contains("▁▁▁")
}

test "at any width and any time, some zoom charts the whole of the last fortnight" (
  extra: ExtraColumns,
  quarters: Quarters,
) {
  var desk = Desk.new((min_columns + extra, min_rows))
  desk.state.run(14 * calendar.day + quarters * 15)
  desk.press("\t")

  // The air stays at half, which fills the lower row of its chart.
  var longest = 0
  for _ in app.Zoom.all {
    bars = desk.chart(:air)[1].count("█")
    longest = max(longest, bars * desk.state.zoom.minutes_a_column)
    desk.press("z")
  }

  expect longest >= 14 * calendar.day
}

test "on an ordinary day, the scales stay as they are" {
  var desk = Desk.new()
  desk.state.run(16 * hour + 1)
  desk.press("\t")
  expect desk.scale(:microbes) == "3,000 to 6,500" and desk.scale(:waste_out) == "0 to 40"
}

test "the scales move out to show a plant that was washed out, and is growing back" {
  var desk = Desk.draining_until(4)
  desk.turn_fully(:discard, :down)
  desk.press("R".repeat(12))
  desk.run_until(15, 0)

  // The small chart keeps its usual scale, which begins at 3,000 kg.
  expect desk.shows(["Microbes  2,431 kg  {"▁".repeat(18)}"])

  desk.press("\t")
  expect [Gauge.microbes, :waste_out, :oxygen].map(gauge => desk.scale(gauge))
    == ["2,132 to 6,500", "0 to 44", "0 to 7"]

  desk.press("zz")
  expect desk.shows(["6 h a column"])
  expect [Gauge.microbes, :waste_out, :oxygen, :settled, :air].map(gauge => desk.scale(gauge))
    == ["24 to 6,500", "0 to 208", "0 to 9", "0 to 3,109", "0 to 100"]

  regrowth = desk.bar_heights(:microbes).last_items(11 * 4)
  expect regrowth.is_sorted() and regrowth.first() == 1 and regrowth.last() == 6
}

fn Desk.expect_chart_fits_scale(self, gauge: Gauge) {
  [low, high] = @scale(gauge).replace(",", "").words().filter_map(word => word.to_float())
    else panic("a scale has two ends")
  columns = @state.practice.history.columns(gauge, @state.zoom.minutes_a_column, @chart_width())
  expect columns.all(column => low <= column.value <= high)

  // An end never moves in, and moves out no farther than it has to.
  expect low == gauge.low or (low < gauge.low and columns.any(column => column.value < low + 1.0))
  expect high == gauge.high
    or (high > gauge.high and columns.any(column => column.value > high - 1.0))

  heights = @bar_heights(gauge)
  expect heights.size == columns.size
  for at, column in columns {
    exact = (column.value - low) / (high - low) * F64(@chart_rows() * 8)
    expect F64(heights[at]) == max(exact.round(), 1.0)
  }
}

type Upsets = List<(Control, controls.Turn, Quarters)> where it.size <= 8

test "after any upset, at any size and zoom, every column is drawn within the scale beside it" (
  seed: town.Seed,
  upsets: Upsets,
  columns: ExtraColumns,
  rows: ExtraRows,
) {
  var desk = Desk.new((min_columns + columns, min_rows + rows), seed)
  for (control, turn, quarters) in upsets {
    desk.turn_fully(control, turn)
    desk.state.run(quarters * 15)
  }

  for key in ["\t", "z", "z"] {
    desk.press(key)
    for gauge in Gauge.all { desk.expect_chart_fits_scale(gauge) }
  }
}

// The time axis

test "the axis shows only a tick until there's room for its whole label" {
  var desk = Desk.new()
  desk.state.run(16 * hour + 1)
  desk.press("\t")
  expect desk.axis().ends_with("╵18:00      ╵")

  desk.state.run(15)
  desk.press("")
  expect desk.axis().ends_with("╵18:00      ╵21:00")
}

test "at any time, width and zoom, each tick has its whole label if that fits, and else none" (
  extra: ExtraColumns,
  quarters: Quarters,
) {
  var desk = Desk.new((min_columns + extra, min_rows))
  desk.state.run(quarters * 15)
  for key in ["\t", "z", "z"] {
    desk.press(key)
    zoom = desk.state.zoom
    starts = desk.state.practice.history.column_starts(zoom.minutes_a_column, desk.chart_width())
    var expected = List<Text>()
    for at, start in starts {
      if start % zoom.minutes_a_tick != 0 { continue }

      clock = calendar.clock(start)
      label = if clock == "00:00" { "╵{calendar.weekday(start)}" } else { "╵{clock}" }
      expected.push(if at + label.char_count() <= starts.size { label } else { "╵" })
    }

    expect desk.axis().words().filter(word => word.starts_with("╵")).join(" ") == expected.join(" ")
  }
}

// Charts of differences

test "in a new practice, or after starting again, there's no last try and c does nothing" {
  var desk = Desk.new()
  if each(false, true) {
    desk = Desk.storm_retried()
    desk.press("\tc")
    expect desk.shows(["Showing differences"])
    desk.press("ny")
  }

  desk.run_until(1, each(6, 14))
  desk.open(:trends)
  before = copy desk.state
  desk.press("c")
  expect desk.state == before and desk.shows(["Showing readings", "c compare", "q quit"])

  desk.open(:reports)
  expect not desk.shows(["Last try"]) and desk.state.times_gone_back == 0
}

// The second try has one more notch of discard from the opening, and the differences are showing.
fn Desk.discarding_more(size: (Int, Int) = (80, 24)) -> Desk {
  var desk = Desk.new(size)
  desk.run_until(3, 6)
  desk.go_back_to("Day 1 Mon morning")
  desk.press("D\tc")
  desk
}

test "the differences show what one more notch of discard costs" {
  var desk = Desk.discarding_more()
  desk.run_until(1, 14)
  expect desk.shows(["Showing differences", "Sewage    0 m³/h", "Oxygen    0.0 mg/L"])
  expect desk.shows(["Discard   +0.5 m³/h", "Microbes  -28 kg"])

  desk.run_until(2, 6)
  expect desk.shows(["Microbes  -79 kg", "-79 to +79", "-0.5 to +0.5", "-0.1 to +0.1"])
  for columns in [desk.chart_width(), 24, 4] {
    expect desk.chart(:discard).map(row => row.trim()) == ["⣿".repeat(columns), "‾".repeat(columns)]
    microbes = desk.chart(:microbes)
    expect microbes[0].trim() == "_".repeat(columns)
    expect microbes[1].trim().char_count() == columns and microbes[1].ends_with("⣿")
    desk.press("z")
  }
}

test "past the last try's end, the figures are dashes and the charts are blank" {
  var desk = Desk.discarding_more()
  desk.run_until(3, 6)
  expect desk.shows(["Discard   +0.5 m³/h"]) and not desk.shows(["—"])

  desk.run_until(3, 8)
  for gauge in Gauge.all {
    expect desk.shows(["{gauge.title.pad_end(10)}— "])
    expect desk.chart(gauge).all(row => row.ends_with(" ".repeat(8)))
    expect desk.chart(gauge)[0].count(" ") == 8
  }

  desk.run_until(20, 6)
  desk.press("zz")
  expect Gauge.all.all(gauge => desk.chart(gauge).all(row => row.is_blank()))

  desk.press("c")
  expect desk.shows(["Showing readings", "Discard   2.5 m³/h"]) and not desk.shows(["—"])
}

test "at every zoom, the differences are zero before the time that I went back to" {
  var desk = Desk.new()
  desk.run_until(40, 6)
  desk.go_back_to("Day 20 Sat morning")
  desk.press("A\tc")
  desk.run_until(21, 6)
  for (before, after) in [(0, desk.chart_width()), (34, 24), (52, 4)] {
    expect desk.shows(["Air       +5 %", "-5 to +5"])
    expect desk.chart(:air).map(row => row.trim())
      == ["_".repeat(before) + "⣿".repeat(after), "‾".repeat(after)]
    for gauge in Gauge.all {
      expect desk.chart(gauge)[0].trim().starts_with("_".repeat(before))
      expect desk.chart(gauge)[1].starts_with(" ".repeat(desk.chart_width() - after))
    }

    desk.press("z")
  }
}

test "no difference is red, and the controls and the coach still work on my own plant" {
  var desk = Desk.back_before_storm()
  desk.press("\tc")
  desk.turn_fully(:air, :down)
  desk.run_until(3, 18)
  expect desk.shows(["Air       -50 %", coach.advise(desk.state.practice).text])
  for row in 0..min_rows { expect desk.red_text(row) == "" }

  desk.press("c")
  expect desk.is_red(:oxygen) and desk.is_red(:waste_out)
}

test "at any height, the zero line is in the middle and the page says what it shows" (
  extra: ExtraRows,
) {
  var desk = Desk.discarding_more((min_columns, min_rows + extra))
  desk.run_until(1, 7)
  desk.press("dd")
  desk.run_until(1, 8)
  expect desk.shows(["Showing differences", "15 min a column"]) and desk.screen.count(" to +") == 9
  expect desk.shows(["t tanker", "Tanker ready"])
  expect Gauge.all.all(gauge => desk.shows([" {gauge.title} "]))

  rows = desk.chart_rows()
  for at, row in desk.chart(:discard) {
    expected = if at < rows / 2 - 1 {
      "⣿⣿⣿⣿    "
    } else if at < rows / 2 {
      "⣿⣿⣿⣿____"
    } else if at == rows / 2 {
      "‾‾‾‾⣿⣿⣿⣿"
    } else if at < rows / 2 * 2 {
      "    ⣿⣿⣿⣿"
    } else {
      ""
    }

    expect row == expected.pad_start(desk.chart_width())
  }

  desk.press("c")
  expect desk.shows(["Showing readings", "0 to 200"])
}

// Coming to the differences from another page

test "three Tabs bring back the differences just as they were, at every zoom in a small window" {
  size = each((80, 24), (80, 25), (80, 26), (80, 27), (80, 28), (80, 29), (80, 30), (120, 24))
  var desk = Desk.comparing_at_ten(size)
  desk.press(each("", "z", "zz"))
  before = copy desk.runs
  for page in ["The first report is filed", "Aeration", "Showing differences"] {
    desk.press("\t")
    expect desk.shows([page])
  }

  expect desk.runs == before
  expect desk.shows(["Discard   +0.5 m³/h", "Settled   -9 kg", "Microbes  -13 kg"])
  (discard, microbes) = (desk.chart(:discard), desk.chart(:microbes))
  expect discard[0].ends_with("⣿") and discard[1].ends_with("‾")
  expect microbes[0].ends_with("_") and microbes[1].ends_with("⣿")

  desk.press("c")
  expect desk.shows(["Showing readings", "Discard   2.5 m³/h"])
}

test "Tab opens the differences while the plant runs, and then the compared report" {
  var desk = Desk.comparing_at_ten()
  desk.open(:plant)
  desk.press(" ")
  desk.wait_beats(30)
  desk.press("\t")
  expect desk.shows(["Mon 11:00", "20 min/s", "Showing differences"])

  desk.wait_beats(90)
  desk.press(" ")
  expect desk.shows(["Mon 14:00", "PAUSED", "Microbes  -28 kg"])

  desk.press("\t")
  expect desk.shows(["\n1 compared shift,", "Power      244 kWh"])
  expect desk.ledger_grams("= Microbes after") == 5_035_323
  expect desk.shows(["power 240 kWh", "microbes after 5,063.320 kg"])
}

test "past the last try's end, Tab opens the dashes and the charts of the hours before it" {
  var desk = Desk.comparing_at_ten()
  desk.open(:plant)
  desk.run_until(1, 16)
  desk.press("\t")
  for gauge in Gauge.all { expect desk.shows(["{gauge.title.pad_end(10)}— "]) }
  expect desk.chart(:discard)[0]
    == ("⣿".repeat(8 * 4) + " ".repeat(2 * 4)).pad_start(desk.chart_width())
}

test "after going back with the differences chosen, Tab opens them and then the reports" {
  var desk = Desk.storm_retried()
  desk.open(:trends)
  desk.press("cz")
  expect desk.shows(["Microbes  +488 kg"])

  desk.go_back_to("Day 3 Wed evening")
  desk.press("r".repeat(7))
  desk.run_until(4, 6)
  desk.press("\t")
  expect desk.shows(["Return    -140 m³/h", "Oxygen    +0.3 mg/L", "Microbes  -424 kg"])

  desk.press("\t")
  expect desk.shows(["\n2 compared shifts"])
}

test "after the window has shrunk, Tab opens the differences as they are at its new size" {
  var desk = Desk.comparing_at_ten((120, 40))
  desk.open(:plant)
  desk.resize((60, 10))
  desk.resize((80, 24))
  desk.press("\t")
  expect desk.runs == Desk.comparing_at_ten().runs
}
