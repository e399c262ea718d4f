// Charts of the gauges over time. Each control sits above the gauge that answers it, so that the
// trainee can see the delay between them.
import extra/tui { Frame, Style }
import ./app { App }
import ./calendar { day }
import ./gauges { Gauge }
import ./history { Column }
import ./styles

const label_width = 22
const bars = [" ", "▁", "▂", "▃", "▄", "▅", "▆", "▇", "█"]

table bar_style(gauge: Gauge) -> Style {
  :sewage                          => Style { color: :blue }
  :air or :return_pump or :discard => Style { color: :cyan }
  :oxygen or :settled or :microbes => Style { color: :yellow }
  :waste_out or :clarity           => Style { color: :green }
}

// A bar's height in eighths of a row. A value that's off the scale is drawn at the nearer end, and
// the lowest bar is a thin line, so that it can be told from no reading.
fn eighths(gauge: Gauge, value: F64, rows: Int) -> Int {
  share = (value - gauge.low) / (gauge.high - gauge.low)
  (share * F64(rows * 8)).round().to_int_clamped(1, rows * 8)
}

// Draws the columns so that the last one is at the frame's right edge.
pub fn draw_chart(edit frame: Frame, gauge: Gauge, columns: [Column], top: Int, rows: Int) {
  for at, column in columns {
    height = eighths(gauge, column.value, rows)
    style = if column.is_alarming { styles.alarm } else { bar_style(gauge) }
    for row in 0..rows {
      bar = bars[(height - row * 8).clamp(0, 8)]
      frame.put(frame.columns - columns.size + at, top + rows - 1 - row, bar, style)
    }
  }
}

pub fn draw(edit frame: Frame, state: App) {
  (past, reading) = (state.practice.history, state.practice.reading())
  minutes = state.zoom.minutes_a_column
  width = max(frame.columns - label_width, 0)
  rows = max((frame.rows - 1) / Gauge.all.size, 1)

  for at, gauge in Gauge.all {
    top = at * rows
    is_selected = gauge == gauges.gauge_of(state.selected)
    marker = if is_selected { "▸" } else { " " }
    frame.put(
      0,
      top,
      "{marker} {gauge.title.pad_end(10)}",
      if is_selected { styles.accent } else { styles.plain },
    )
    frame.append(
      reading.text(gauge),
      if reading.is_alarming(gauge) { styles.alarm } else { styles.strong },
    )
    if rows > 1 { frame.put(2, top + 1, scale(gauge), styles.faint) }
    draw_chart(edit frame, gauge, past.columns(gauge, minutes, width), top, rows)
  }

  draw_axis(edit frame, Gauge.all.size * rows, past.columns(:sewage, minutes, width), state.zoom)
}

fn scale(gauge: Gauge) -> Text {
  "{gauge.low.to_fixed(0).with_commas()} to {gauge.high.to_fixed(0).with_commas()}"
}

fn draw_axis(edit frame: Frame, row: Int, columns: [Column], zoom: app.Zoom) {
  frame.put(2, row, "{calendar.span(zoom.minutes_a_column)} a column", styles.faint)
  for at, column in columns {
    if column.start % zoom.minutes_a_tick != 0 { continue }

    tick = if column.start % day == 0 {
      "{calendar.weekday(column.start)}"
    } else {
      calendar.clock(column.start)
    }

    frame.put(frame.columns - columns.size + at, row, "╵{tick}", styles.plain)
  }
}

test eighths {
  :air, 0.0, 2         => 1
  :air, 50.0, 2        => 8
  :air, 100.0, 2       => 16
  :microbes, 100.0, 1  => 1
  :waste_out, 900.0, 1 => 8
}
