// Charts of the gauges over time. Each control sits above the gauge that answers it, so that the
// trainee can see the delay between them. They show the readings, or their differences from the
// last try.
//
// term_ui draws a canvas before it lays it out, at the size that some earlier canvas had. So all of
// this has to work on a frame of any size, however large the window is.
must only panic explicitly

import extra/tui { Frame }
import ./app { App }
import ./calendar { day }
import ./chart { Rows, Scale }
import ./gauges { Gauge, Reading }
import ./history { Column }
import ./practice { Tanker }
import ./styles

// A gauge has its scale below its figure, and its differences need a row on each side of zero.
const min_chart_rows = 2

const label_width = 22

fn difference_figure(gauge: Gauge, mine: Reading, last: Reading?) -> Text {
  if last is some(theirs) { gauge.difference_text(mine.difference(theirs, gauge)) } else { "—" }
}

pub fn draw(edit frame: Frame, state: App) {
  (past, reading) = (state.practice.history, state.practice.reading())
  minutes = state.zoom.minutes_a_column
  width = max(frame.columns - label_width, 0)
  rows = max((frame.rows - 1) / Gauge.all.size, min_chart_rows)

  for at, gauge in Gauge.all {
    top = at * rows
    is_selected = gauge == gauges.gauge_of(state.selected)
    marker = if is_selected { "▸" } else { " " }
    frame.put(
      0,
      top,
      "{marker} {gauge.title.pad_end(10)}",
      if is_selected { styles.accent } else { styles.plain },
    )
    if state.shows_differences and state.last_try is some(last) {
      frame.append(
        difference_figure(gauge, reading, last.reading(state.practice.now)),
        styles.strong,
      )
      differences = past.differences(last.replayed.history, gauge, minutes, width)
      limit = chart.reach(gauge, differences)
      frame.put(2, top + 1, "-{gauge.figure(limit)} to +{gauge.figure(limit)}", styles.faint)
      chart.draw_differences(edit frame, gauge, limit, differences, top, rows)
    } else {
      frame.append(
        reading.text(gauge),
        if reading.is_alarming(gauge) { styles.alarm } else { styles.strong },
      )
      columns = past.columns(gauge, minutes, width)
      scale = Scale.to_fit(gauge, columns)
      frame.put(2, top + 1, scale.label(), styles.faint)
      chart.draw_readings(edit frame, gauge, scale, columns, top, rows)
    }
  }

  axis_row = Gauge.all.size * rows
  draw_axis(edit frame, axis_row, past.columns(:sewage, minutes, width), state.zoom)
  draw_caption(edit frame, axis_row, state.shows_differences)
  draw_tanker(edit frame, axis_row, rows, state.practice.tanker())
}

// If the axis is on the last row, the charts have at least three rows, so one is free above its
// label.
fn draw_caption(edit frame: Frame, axis_row: Size, shows_differences: Bool) {
  has_own_row = axis_row + 1 < frame.rows
  caption = if shows_differences { "Showing differences" } else { "Showing readings" }
  frame.put(2, if has_own_row { axis_row + 1 } else { axis_row - 1 }, caption, styles.strong)
  if shows_differences and has_own_row {
    frame.append(": this try less the last try", styles.plain)
  }
}

// It shares the caption's row. If there's no such row, it goes in the free rows below the scales of
// Settled and Discard.
fn draw_tanker(edit frame: Frame, axis_row: Size, rows: Rows, tanker: Tanker) {
  (status_at, key_at) = if axis_row + 1 < frame.rows {
    ((frame.columns - 23, axis_row + 1), (frame.columns - 8, axis_row + 1))
  } else {
    ((2, Int(Gauge.settled) * rows + 2), (2, Int(Gauge.discard) * rows + 2))
  }

  frame.put(status_at.0, status_at.1, "Tanker {tanker.name}", styles.of_tanker(tanker))
  frame.put(key_at.0, key_at.1, "t tanker", styles.faint)
}

fn draw_axis(edit frame: Frame, row: Int, columns: [Column], zoom: app.Zoom) {
  frame.put(2, row, "{calendar.span(zoom.minutes_a_column)} a column", styles.faint)
  for at, column in columns {
    if column.start % zoom.minutes_a_tick != 0 { continue }

    label = if column.start % day == 0 {
      "{calendar.weekday(column.start)}"
    } else {
      calendar.clock(column.start)
    }

    room = columns.size - at
    frame.put(frame.columns - room, row, "╵", styles.plain)
    if label.size < room { frame.append(label, styles.plain) }
  }
}
