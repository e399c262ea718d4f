// The screen's layout, and what each key does.
import extra/term_ui as ui
import extra/tui { Run }
import ./app { App }
import ./calendar
import ./coach
import ./controls { Control }
import ./dashboard
import ./dialogs
import ./logbook
import ./picture
import ./practice { Practice }
import ./styles
import ./town
import ./trends

const min_columns = 80
const min_rows = 24

// This runs again after every key or timer, so it changes the state only inside a handler.
pub fn show(edit state: App) {
  ui.with_size((columns, rows) => {
    // The plant waits while the trainee can't see it.
    if columns < min_columns or rows < min_rows {
      ui.text(
        "The plant needs {min_columns} columns and {min_rows} rows. Enlarge the window, or press q."
      )
      if ui.is_pressed(:char('q')) { ui.quit() }
    } else {
      full_screen(edit state)
    }
  })
}

fn full_screen(edit state: App) {
  if state.is_running() and ui.every("beat", app.beat) { state.run_beat() }
  clock_keys(edit state)
  if ui.is_pressed(:tab) { state.next_page() }
  if ui.is_pressed(:char('?')) { state.dialog = :briefing }
  if ui.is_pressed(:char('n')) { state.dialog = :restart }
  dialogs.quit_key(edit state)

  header(state)
  forecast(state.practice)
  match state.page {
    :plant => plant_page(edit state)
    :trends => trends_page(edit state)
    :reports => logbook.show(edit state)
  }

  coach_line(state.practice)
  ui.label("{page_keys(state.page)}  space pause  +- speed  ? help  q quit", style: styles.faint)
  dialogs.show(edit state)
}

table page_keys(page: app.Page) -> Str {
  :plant   => "↑↓ choose  ←→ set  t tanker  tab trends"
  :trends  => "↑↓←→ set  z zoom  c compare  tab reports"
  :reports => "↑↓ choose  b go back  tab plant"
}

fn plant_page(edit state: App) {
  control_keys(edit state)
  ui.canvas((edit frame) => picture.draw(edit frame, state.practice, state.beats))
  dashboard.show(state)
}

fn trends_page(edit state: App) {
  control_keys(edit state)
  if ui.is_pressed(:char('z')) { state.next_zoom() }
  if ui.is_pressed(:char('c')) { state.switch_trends() }
  ui.canvas((edit frame) => trends.draw(edit frame, state))
}

fn clock_keys(edit state: App) {
  if ui.is_pressed(:char(' ')) { state.is_paused = not state.is_paused }
  if ui.is_pressed(:char('+')) or ui.is_pressed(:char('=')) { state.change_speed(1) }
  if ui.is_pressed(:char('-')) { state.change_speed(-1) }
}

// The keys that turn a control down and up, without choosing it first.
table shortcuts(control: Control) -> (Char, Char) {
  :air         => ('a', 'A')
  :return_pump => ('r', 'R')
  :discard     => ('d', 'D')
}

fn control_keys(edit state: App) {
  if ui.is_pressed(:up) { state.move_selection(-1) }
  if ui.is_pressed(:down) { state.move_selection(1) }
  if ui.is_pressed(:left) { state.turn(state.selected, :down) }
  if ui.is_pressed(:right) { state.turn(state.selected, :up) }
  if ui.is_pressed(:char('t')) { state.call_tanker() }

  for control in Control.all {
    (less, more) = shortcuts(control)
    if ui.is_pressed(:char(less)) { state.turn(control, :down) }
    if ui.is_pressed(:char(more)) { state.turn(control, :up) }
  }
}

fn header(state: App) {
  now = state.practice.now
  ui.row(gap: 3, () => {
    ui.label("The Hungry Treatment Tank", style: styles.accent, width: :fill)
    ui.label(
      "Day {calendar.day_number(now)} · {calendar.weekday_and_clock(now)}",
      style: styles.strong,
    )
    ui.label("{state.practice.shift.name()} shift", width: :fixed(13))
    if not state.is_running() {
      ui.label("PAUSED", style: styles.notice, align: :right, width: :fixed(8))
    } else {
      ui.label(state.speed.title, align: :right, width: :fixed(8))
    }
  })
}

// An event is highlighted from this long before it starts.
const warning_time = 12 * calendar.hour

fn forecast(practice: Practice) {
  storm_is_near = town.next_storm(practice.seed, practice.now).start - practice.now < warning_time
  holiday_is_near = town.next_holiday(practice.now).start - practice.now < warning_time
  ui.styled_text(
    [
      Run { text: "Forecast  ", style: styles.faint },
      forecast_item(town.storm_forecast(practice.seed, practice.now), storm_is_near),
      Run { text: " · " },
      forecast_item(town.holiday_forecast(practice.now), holiday_is_near),
    ],
    wraps: false,
  )
}

fn forecast_item(text: Str, is_near: Bool) -> Run {
  Run { text, style: if is_near { styles.notice } else { styles.plain } }
}

fn coach_line(practice: Practice) {
  advice = coach.advise(practice)
  ui.styled_text(
    [
      Run { text: "Coach       ", style: styles.faint },
      Run { text: advice.text, style: if advice.is_urgent { styles.notice } else { styles.plain } },
    ],
    wraps: false,
  )
}
