// Charts of the gauges over time. Each control sits above the gauge that answers it, so that the
// trainee can see the delay between them. They show the readings, or their differences from the
// last try.
//
// term_ui draws a canvas before it lays it out, at the size that some earlier canvas had. So all of
// this has to work on a frame of any size, however large the window is.
must only panic explicitly

import extra/tui { Frame, Style }
import ./app { App }
import ./calendar { day }
import ./gauges { Gauge, Reading }
import ./history { Column }
import ./practice { Tanker }
import ./styles

// A gauge has its scale below its figure, and its differences need a row on each side of zero.
const min_chart_rows = 2

const label_width = 22
const bars = [" ", "▁", "▂", "▃", "▄", "▅", "▆", "▇", "█"]

// Differences are drawn in dots, since few fonts have blocks that hang from the top of a row.
const dots_above = [" ", "⣀", "⣤", "⣶", "⣿"]
const dots_below = [" ", "⠉", "⠛", "⠿", "⣿"]

type Rows = Size where it > 0

table bar_style(gauge: Gauge) -> Style {
  :sewage                          => Style { color: :blue }
  :air or :return_pump or :discard => Style { color: :cyan }
  :oxygen or :settled or :microbes => Style { color: :yellow }
  :waste_out or :clarity           => Style { color: :green }
}

// The ends of a chart of readings, in the gauge's unit.
pub data Scale { low: F64, high: F64 }

pub fn Scale.usual(gauge: Gauge) -> Scale { Scale { low: gauge.low, high: gauge.high } }

spec fn Scale.takes_in(self, columns: [Column]) -> Bool {
  every column in columns { column.value.is_nan() or @low <= column.value <= @high }
}

proof fn wider_scales_take_in(narrow: Scale, wide: Scale, columns: [Column]) {
  require narrow.takes_in(columns), wide.low <= narrow.low, wide.high >= narrow.high

  claim wide.takes_in(columns)
}

// The usual scale, with its ends moved out to whole numbers until they take in all the columns.
fn Scale.to_fit(gauge: Gauge, columns: [Column]) -> Scale {
  claim result.takes_in(columns)
  claim result.low <= gauge.low and result.high >= gauge.high

  var low = gauge.low, high = gauge.high
  for column in columns {
    invariant low <= gauge.low and high >= gauge.high

    if column.value < low { low = column.value }
    if column.value > high { high = column.value }
  }

  rounded = Scale { low: low.floor(), high: high.ceil() }
  proof wider_scales_take_in(Scale { low, high }, rounded, columns)
  rounded
}

fn Scale.label(self) -> Text {
  "{@low.to_fixed(0).with_commas()} to {@high.to_fixed(0).with_commas()}"
}

// A bar's height in eighths of a row. A value that's off the scale is drawn at the nearer end, and
// the lowest bar is a thin line, so that it can be told from no reading.
fn eighths(scale: Scale, value: F64, rows: Rows) -> Int {
  share = (value - scale.low) / (scale.high - scale.low)
  (share * F64(rows * 8)).round().to_int_clamped(1, rows * 8)
}

// Draws the columns so that the last one is at the frame's right edge.
pub fn draw_chart(
  edit frame: Frame,
  gauge: Gauge,
  scale: Scale,
  columns: [Column],
  top: Size,
  rows: Rows,
) {
  for at, column in columns {
    height = eighths(scale, column.value, rows)
    style = if column.is_alarming { styles.alarm } else { bar_style(gauge) }
    for row in 0..rows {
      bar = bars[(height - row * 8).clamp(0, 8)]
      frame.put(frame.columns - columns.size + at, top + rows - 1 - row, bar, style)
    }
  }
}

// How far a chart of differences reaches on each side of zero, in whole steps of the last digit.
fn reach(gauge: Gauge, differences: [F64?]) -> F64 {
  steps_a_unit = 10.0.powi(gauge.places)
  var steps = 1.0
  for column in differences {
    if column is some(difference) { steps = max(steps, (difference.abs() * steps_a_unit).ceil()) }
  }

  steps / steps_a_unit
}

// A bar's length in quarters of a row. A difference that the gauge could show has at least one.
fn quarters(gauge: Gauge, difference: F64, limit: F64, rows: Rows) -> Int {
  least = if gauge.rounds_to_zero(difference) { 0 } else { 1 }
  (difference.abs() / limit * F64(rows * 4)).round().to_int_clamped(least, rows * 4)
}

// Draws the scale, and the columns with the last one at the frame's right edge.
fn draw_differences(edit frame: Frame, gauge: Gauge, differences: [F64?], top: Size, rows: Rows) {
  require rows >= min_chart_rows

  (limit, half) = (reach(gauge, differences), rows / 2)
  frame.put(2, top + 1, "-{gauge.figure(limit)} to +{gauge.figure(limit)}", styles.faint)
  for at, column in differences {
    difference = column else continue
    x = frame.columns - differences.size + at
    length = quarters(gauge, difference, limit, half)

    // The zero line runs between two rows, and is drawn in the one that the bar leaves free.
    if difference > 0.0 and length > 0 {
      frame.put(x, top + half, "‾", styles.faint)
    } else {
      frame.put(x, top + half - 1, "_", styles.faint)
    }

    for row in 0..length.ceil_div(4) {
      filled = min(length - row * 4, 4)
      if difference > 0.0 {
        frame.put(x, top + half - 1 - row, dots_above[filled], bar_style(gauge))
      } else {
        frame.put(x, top + half + row, dots_below[filled], bar_style(gauge))
      }
    }
  }
}

fn difference_figure(gauge: Gauge, mine: Reading, last: Reading?) -> Text {
  if last is some(theirs) { gauge.difference_text(mine.difference(theirs, gauge)) } else { "—" }
}

pub fn draw(edit frame: Frame, state: App) {
  (past, reading) = (state.practice.history, state.practice.reading())
  minutes = state.zoom.minutes_a_column
  width = max(frame.columns - label_width, 0)
  rows = max((frame.rows - 1) / Gauge.all.size, min_chart_rows)

  for at, gauge in Gauge.all {
    top = at * rows
    is_selected = gauge == gauges.gauge_of(state.selected)
    marker = if is_selected { "▸" } else { " " }
    frame.put(
      0,
      top,
      "{marker} {gauge.title.pad_end(10)}",
      if is_selected { styles.accent } else { styles.plain },
    )
    if state.shows_differences and state.last_try is some(last) {
      frame.append(
        difference_figure(gauge, reading, last.reading(state.practice.now)),
        styles.strong,
      )
      differences = past.differences(last.replayed.history, gauge, minutes, width)
      draw_differences(edit frame, gauge, differences, top, rows)
    } else {
      frame.append(
        reading.text(gauge),
        if reading.is_alarming(gauge) { styles.alarm } else { styles.strong },
      )
      columns = past.columns(gauge, minutes, width)
      scale = Scale.to_fit(gauge, columns)
      frame.put(2, top + 1, scale.label(), styles.faint)
      draw_chart(edit frame, gauge, scale, columns, top, rows)
    }
  }

  axis_row = Gauge.all.size * rows
  draw_axis(edit frame, axis_row, past.columns(:sewage, minutes, width), state.zoom)
  draw_caption(edit frame, axis_row, state.shows_differences)
  draw_tanker(edit frame, axis_row, rows, state.practice.tanker())
}

// If the axis is on the last row, the charts have at least three rows, so one is free above its
// label.
fn draw_caption(edit frame: Frame, axis_row: Size, shows_differences: Bool) {
  has_own_row = axis_row + 1 < frame.rows
  caption = if shows_differences { "Showing differences" } else { "Showing readings" }
  frame.put(2, if has_own_row { axis_row + 1 } else { axis_row - 1 }, caption, styles.strong)
  if shows_differences and has_own_row {
    frame.append(": this try less the last try", styles.plain)
  }
}

// It shares the caption's row. If there's no such row, it goes in the free rows below the scales of
// Settled and Discard.
fn draw_tanker(edit frame: Frame, axis_row: Size, rows: Rows, tanker: Tanker) {
  (status_at, key_at) = if axis_row + 1 < frame.rows {
    ((frame.columns - 23, axis_row + 1), (frame.columns - 8, axis_row + 1))
  } else {
    ((2, Int(Gauge.settled) * rows + 2), (2, Int(Gauge.discard) * rows + 2))
  }

  frame.put(status_at.0, status_at.1, "Tanker {tanker.name}", styles.of_tanker(tanker))
  frame.put(key_at.0, key_at.1, "t tanker", styles.faint)
}

fn draw_axis(edit frame: Frame, row: Int, columns: [Column], zoom: app.Zoom) {
  frame.put(2, row, "{calendar.span(zoom.minutes_a_column)} a column", styles.faint)
  for at, column in columns {
    if column.start % zoom.minutes_a_tick != 0 { continue }

    label = if column.start % day == 0 {
      "{calendar.weekday(column.start)}"
    } else {
      calendar.clock(column.start)
    }

    room = columns.size - at
    frame.put(frame.columns - room, row, "╵", styles.plain)
    if label.size < room { frame.append(label, styles.plain) }
  }
}

test eighths {
  Scale.usual(:air), 0.0, 2         => 1
  Scale.usual(:air), 50.0, 2        => 8
  Scale.usual(:air), 100.0, 2       => 16
  Scale.usual(:microbes), 100.0, 1  => 1
  Scale.usual(:waste_out), 900.0, 1 => 8
}

test "an end moves only for a column that's past it, and is rounded outward" {
  (lowest, highest, label) = each(
    (3000.0, 6500.0, "3,000 to 6,500"),
    (2999.9, 6500.1, "2,999 to 6,501"),
    (0.0, 7000.0, "0 to 7,000"),
  )
  columns = [highest, lowest].map(value => Column { start: 0, value, is_alarming: false })
  expect Scale.to_fit(:microbes, columns).label() == label
}

expect reach(:microbes, []) == 1.0
expect reach(:oxygen, [none, some(0.0), some(-0.003)]) == 0.1
expect reach(:microbes, [some(3.0), some(-78.2), none]) == 79.0
expect reach(:discard, [some(0.5)]) == 0.5

test quarters {
  :microbes, -0.4, 400.0, 1   => 0
  :microbes, -0.5, 400.0, 1   => 1
  :microbes, 200.0, 400.0, 1  => 2
  :microbes, -400.0, 400.0, 2 => 8
}
