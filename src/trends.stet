// Charts of the gauges over time. Each control sits above the gauge that answers it, so that the
// trainee can see the delay between them. They show the readings, or their differences from the
// last try.
//
// term_ui draws a canvas before it lays it out, at the size that some earlier canvas had. So all of
// this has to work on a frame of any size, however large the window is.
must only panic explicitly

import extra/tui { Frame }
import ./app { App, Zoom }
import ./calendar { Time, day }
import ./chart { Scale }
import ./gauges { Gauge }
import ./last_try { LastTry }
import ./practice { Practice, Tanker }
import ./styles

// The labels are to the left of the charts, indented to leave room for the chosen control's marker.
const label_width = 22
const indent = 2
const title_width = 10

// A gauge has its scale below its figure, and its differences need a row on each side of zero.
const min_chart_rows = 2

const tanker_key = "t tanker"

// The tanker's status has room for its longest words and a gap, so that it stays put as it changes.
const tanker_status_width = "Tanker called  ".size

// The height of all the charts together is a Size too.
type ChartRows = Size where it >= min_chart_rows and Size.of(it * Gauge.all.size) is not none

// The size of each chart. They're stacked from the top of the frame, with the time axis below them.
data Layout { columns: Size, rows: ChartRows }

fn Layout.of(frame: Frame) -> Layout {
  Layout {
    columns: max(frame.columns - label_width, 0),
    rows: max((frame.rows - 1) / Gauge.all.size, min_chart_rows),
  }
}

fn Layout.top(self, gauge: Gauge) -> Int { Int(gauge) * @rows }

fn Layout.scale_row(self, gauge: Gauge) -> Int { @top(gauge) + 1 }

fn Layout.axis_row(self) -> Int { Gauge.all.size * @rows }

pub fn draw(edit frame: Frame, state: App) {
  (layout, minutes) = (Layout.of(frame), state.zoom.minutes_a_column)
  draw_titles(edit frame, layout, gauges.gauge_of(state.selected))
  if state.shows_differences and state.last_try is some(last) {
    draw_differences(edit frame, layout, state.practice, last, minutes)
  } else {
    draw_readings(edit frame, layout, state.practice, minutes)
  }

  starts = state.practice.history.column_starts(minutes, layout.columns)
  draw_axis(edit frame, layout.axis_row(), starts, state.zoom)

  below_axis = layout.axis_row() + 1
  if below_axis < frame.rows {
    draw_notes_in_row(edit frame, below_axis, state)
  } else {
    draw_notes_among_labels(edit frame, layout, state)
  }
}

fn draw_titles(edit frame: Frame, layout: Layout, chosen: Gauge) {
  for gauge in Gauge.all {
    (marker, style) = if gauge == chosen { ("▸", styles.accent) } else { (" ", styles.plain) }
    frame.put(0, layout.top(gauge), "{marker} {gauge.title.pad_end(title_width)}", style)
  }
}

fn draw_readings(edit frame: Frame, layout: Layout, practice: Practice, minutes: Int) {
  reading = practice.reading()
  for gauge in Gauge.all {
    columns = practice.history.columns(gauge, minutes, layout.columns)
    scale = Scale.to_fit(gauge, columns)
    style = if reading.is_alarming(gauge) { styles.alarm } else { styles.strong }
    draw_labels(edit frame, layout, gauge, reading.text(gauge), style, scale.label())
    chart.draw_readings(edit frame, gauge, scale, columns, layout.top(gauge), layout.rows)
  }
}

fn draw_differences(
  edit frame: Frame,
  layout: Layout,
  practice: Practice,
  last: LastTry,
  minutes: Int,
) {
  (mine, theirs) = (practice.reading(), last.reading(practice.now))
  for gauge in Gauge.all {
    columns = practice.history.differences(last.replayed.history, gauge, minutes, layout.columns)
    limit = chart.reach(gauge, columns)
    figure = theirs.map(other => gauge.difference_text(mine.difference(other, gauge))) else "—"
    scale = "-{gauge.figure(limit)} to +{gauge.figure(limit)}"
    draw_labels(edit frame, layout, gauge, figure, styles.strong, scale)
    chart.draw_differences(edit frame, gauge, limit, columns, layout.top(gauge), layout.rows)
  }
}

// Draws a gauge's figure after its title, in that style, and its scale below.
fn draw_labels(
  edit frame: Frame,
  layout: Layout,
  gauge: Gauge,
  figure: Str,
  style: tui.Style,
  scale: Str,
) {
  frame.put(indent + title_width, layout.top(gauge), figure, style)
  frame.put(indent, layout.scale_row(gauge), scale, styles.faint)
}

fn draw_axis(edit frame: Frame, row: Int, starts: [Time], zoom: Zoom) {
  frame.put(indent, row, "{calendar.span(zoom.minutes_a_column)} a column", styles.faint)
  for at, start in starts {
    if start % zoom.minutes_a_tick != 0 { continue }

    label = if start % day == 0 { "{calendar.weekday(start)}" } else { calendar.clock(start) }
    room = starts.size - at
    frame.put(frame.columns - room, row, "╵", styles.plain)
    if label.size < room { frame.append(label, styles.plain) }
  }
}

// The notes are the caption, the tanker's status and its key. The last two go at the row's right
// end.
fn draw_notes_in_row(edit frame: Frame, row: Int, state: App) {
  draw_caption(edit frame, row, state.shows_differences)
  if state.shows_differences { frame.append(": this try less the last try", styles.plain) }

  key_column = frame.columns - tanker_key.size
  draw_tanker_status(edit frame, key_column - tanker_status_width, row, state.practice.tanker())
  frame.put(key_column, row, tanker_key, styles.faint)
}

// In a window where the axis is on the last row, the charts have at least three rows, so each has a
// free one below its scale.
fn draw_notes_among_labels(edit frame: Frame, layout: Layout, state: App) {
  draw_caption(edit frame, layout.axis_row() - 1, state.shows_differences)
  draw_tanker_status(edit frame, indent, layout.scale_row(:settled) + 1, state.practice.tanker())
  frame.put(indent, layout.scale_row(:discard) + 1, tanker_key, styles.faint)
}

fn draw_caption(edit frame: Frame, row: Int, shows_differences: Bool) {
  caption = if shows_differences { "Showing differences" } else { "Showing readings" }
  frame.put(indent, row, caption, styles.strong)
}

fn draw_tanker_status(edit frame: Frame, column: Int, row: Int, tanker: Tanker) {
  frame.put(column, row, "Tanker {tanker.name}", styles.of_tanker(tanker))
}
