// One gauge's chart, of readings or of differences: its scale and its bars. Like all that draws on
// a canvas, it has to work on a frame of any size.
must only panic explicitly

import extra/tui { Frame, Style }
import ./gauges { Gauge }
import ./history { Column }
import ./styles

const bars = [" ", "▁", "▂", "▃", "▄", "▅", "▆", "▇", "█"]

// Differences are drawn in dots, since few fonts have blocks that hang from the top of a row.
const dots_above = [" ", "⣀", "⣤", "⣶", "⣿"]
const dots_below = [" ", "⠉", "⠛", "⠿", "⣿"]

pub type Rows = Size where it > 0

table bar_style(gauge: Gauge) -> Style {
  :sewage                          => Style { color: :blue }
  :air or :return_pump or :discard => Style { color: :cyan }
  :oxygen or :settled or :microbes => Style { color: :yellow }
  :waste_out or :clarity           => Style { color: :green }
}

// The ends of a chart of readings, in the gauge's unit.
pub data Scale { low: F64, high: F64 }

pub fn Scale.usual(gauge: Gauge) -> Scale { Scale { low: gauge.low, high: gauge.high } }

spec fn Scale.takes_in(self, columns: [Column]) -> Bool {
  every column in columns { column.value.is_nan() or @low <= column.value <= @high }
}

proof fn wider_scales_take_in(narrow: Scale, wide: Scale, columns: [Column]) {
  require narrow.takes_in(columns), wide.low <= narrow.low, wide.high >= narrow.high

  claim wide.takes_in(columns)
}

// The usual scale, with its ends moved out to whole numbers until they take in all the columns.
pub fn Scale.to_fit(gauge: Gauge, columns: [Column]) -> Scale {
  claim result.takes_in(columns)
  claim result.low <= gauge.low and result.high >= gauge.high

  var low = gauge.low, high = gauge.high
  for column in columns {
    invariant low <= gauge.low and high >= gauge.high

    if column.value < low { low = column.value }
    if column.value > high { high = column.value }
  }

  rounded = Scale { low: low.floor(), high: high.ceil() }
  proof wider_scales_take_in(Scale { low, high }, rounded, columns)
  rounded
}

pub fn Scale.label(self) -> Text {
  "{@low.to_fixed(0).with_commas()} to {@high.to_fixed(0).with_commas()}"
}

// A bar's height in eighths of a row. The lowest bar is a thin line, so that it can be told from no
// reading. A value can be off the scale only in the dashboard's small charts, which keep the usual
// one, and it's then drawn at the nearer end.
fn eighths(scale: Scale, value: F64, rows: Rows) -> Int {
  share = (value - scale.low) / (scale.high - scale.low)
  (share * F64(rows * 8)).round().to_int_clamped(1, rows * 8)
}

// Draws the columns so that the last one is at the frame's right edge.
pub fn draw_readings(
  edit frame: Frame,
  gauge: Gauge,
  scale: Scale,
  columns: [Column],
  top: Size,
  rows: Rows,
) {
  for at, column in columns {
    height = eighths(scale, column.value, rows)
    style = if column.is_alarming { styles.alarm } else { bar_style(gauge) }
    for row in 0..rows {
      bar = bars[(height - row * 8).clamp(0, 8)]
      frame.put(frame.columns - columns.size + at, top + rows - 1 - row, bar, style)
    }
  }
}

// How far a chart of differences reaches on each side of zero, in whole steps of the last digit.
pub fn reach(gauge: Gauge, differences: [F64?]) -> F64 {
  steps_a_unit = 10.0.powi(gauge.places)
  var steps = 1.0
  for column in differences {
    if column is some(difference) { steps = max(steps, (difference.abs() * steps_a_unit).ceil()) }
  }

  steps / steps_a_unit
}

// A bar's length in quarters of a row. A difference that the gauge could show has at least one.
fn quarters(gauge: Gauge, difference: F64, limit: F64, rows: Rows) -> Int {
  least = if gauge.rounds_to_zero(difference) { 0 } else { 1 }
  (difference.abs() / limit * F64(rows * 4)).round().to_int_clamped(least, rows * 4)
}

// Draws the columns so that the last one is at the frame's right edge. `limit` is the chart's
// reach.
pub fn draw_differences(
  edit frame: Frame,
  gauge: Gauge,
  limit: F64,
  differences: [F64?],
  top: Size,
  rows: Rows,
) {
  require rows >= 2  // one on each side of zero

  half = rows / 2
  for at, column in differences {
    difference = column else continue
    x = frame.columns - differences.size + at
    length = quarters(gauge, difference, limit, half)

    // The zero line runs between two rows, and is drawn in the one that the bar leaves free.
    if difference > 0.0 and length > 0 {
      frame.put(x, top + half, "‾", styles.faint)
    } else {
      frame.put(x, top + half - 1, "_", styles.faint)
    }

    for row in 0..length.ceil_div(4) {
      filled = min(length - row * 4, 4)
      if difference > 0.0 {
        frame.put(x, top + half - 1 - row, dots_above[filled], bar_style(gauge))
      } else {
        frame.put(x, top + half + row, dots_below[filled], bar_style(gauge))
      }
    }
  }
}

test eighths {
  Scale.usual(:air), 0.0, 2         => 1
  Scale.usual(:air), 50.0, 2        => 8
  Scale.usual(:air), 100.0, 2       => 16
  Scale.usual(:microbes), 100.0, 1  => 1
  Scale.usual(:waste_out), 900.0, 1 => 8
}

test "an end moves only for a column that's past it, and is rounded outward" {
  (lowest, highest, label) = each(
    (3000.0, 6500.0, "3,000 to 6,500"),
    (2999.9, 6500.1, "2,999 to 6,501"),
    (0.0, 7000.0, "0 to 7,000"),
  )
  columns = [highest, lowest].map(value => Column { value, is_alarming: false })
  expect Scale.to_fit(:microbes, columns).label() == label
}

expect reach(:microbes, []) == 1.0
expect reach(:oxygen, [none, some(0.0), some(-0.003)]) == 0.1
expect reach(:microbes, [some(3.0), some(-78.2), none]) == 79.0
expect reach(:discard, [some(0.5)]) == 0.5

test quarters {
  :microbes, -0.4, 400.0, 1   => 0
  :microbes, -0.5, 400.0, 1   => 1
  :microbes, 200.0, 400.0, 1  => 2
  :microbes, -400.0, 400.0, 2 => 8
}
