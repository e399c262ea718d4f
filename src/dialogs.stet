// The briefing, and the questions before starting again, going back or quitting. The plant waits
// for each.
import extra/term_ui as ui
import extra/tui { Run }
import ./app { App }
import ./logbook
import ./report
import ./settling
import ./styles

pub fn show(edit state: App) {
  if state.dialog is :briefing { briefing(edit state) }
  if state.dialog is :restart { restart(edit state) }
  if state.dialog is :go_back(shift) { go_back(edit state, shift) }
  if state.dialog is :quit { quit(edit state) }
}

// An open dialog takes all the keys, so it has to listen for this one itself.
pub fn quit_key(edit state: App) {
  if ui.is_pressed(:char('q')) {
    if state.has_work_to_lose() { state.dialog = :quit } else { ui.quit() }
  }
}

fn briefing(edit state: App) {
  ui.dialog("briefing", "Your job", width: :fixed(80), gap: 1, () => {
    ui.column(() => {
      ui.text(
        "Microbes eat the town's waste (*) in the bubbling tank, then sink in the settling tank to "
          + "be pumped back. The more crowded a layer is, the slower it sinks. Where the rising "
          + "water outruns it (↑), it heads for the rim."
      )
      ui.text(
        "Each 8-hour shift's water, mixed together, needs at least {report.permit_clarity} cm of "
          + "clarity and at most {report.permit_waste} mg/L of waste. Keep within the power budget."
      )
    })

    ui.column(() => {
      topic("a A  Air", "Answers in minutes. Keep oxygen at about 2 mg/L.")
      topic("r R  Return", "Answers in hours. Raise it about an hour before the rain.")
      topic("", "Running it fast for days builds up sludge a storm can spill.")
      topic("d D  Discard", "Answers in days. Too few microbes let waste through,")
      topic("", "and too many won't settle. Plan by the forecast.")
      topic(
        "t    Tanker",
        "The sludge tanker takes {settling.tanker_grams / 1000} kg, once a shift.",
      )
      topic("Arrows", "Choose and set a control. Or type a to lower, A to raise.")
      topic("Tab", "See the tanks, the trends or the shift reports.")
      topic("b c", "Go back to a shift (reports), or compare two tries (trends).")
      topic("Space + -", "Pause, or change the speed.")
      topic("n ? q", "Start again, see this page, or quit.")
      ui.label("Press Enter to take the shift.", style: styles.notice, align: :center)
    })

    if ui.is_pressed(:enter) or ui.is_pressed(:escape) or ui.is_pressed(:char(' ')) {
      state.dialog = none
    }

    quit_key(edit state)
  })
}

fn topic(name: Str, text: Str) {
  ui.styled_text([Run { text: name.pad_end(15), style: styles.accent }, Run { text }], wraps: false)
}

fn restart(edit state: App) {
  ui.dialog("restart", "Start again?", gap: 1, () => {
    ui.text("You'll go back to day 1 with the same weather, and your reports will be cleared.")
    if ui.is_pressed(:char('y'), help: "start again") { state.restart() }
    other_answers(edit state)
  })
}

fn go_back(edit state: App, shift: Size) {
  name = logbook.title(state.practice.reports[shift])
  ui.dialog("go back", "Go back?", width: :fixed(60), gap: 1, () => {
    ui.text(
      "You'll go back to the start of {name}.\n"
        + "That shift and all later ones will leave your reports."
    )

    if ui.is_pressed(:char('y'), help: "go back") { state.go_back(shift) }
    other_answers(edit state)
  })
}

fn quit(edit state: App) {
  ui.dialog("quit", "Quit?", width: :fixed(52), gap: 1, () => {
    ui.text("Nothing is saved, so this practice will be lost.")
    if ui.is_pressed(:char('y'), help: "quit") { ui.quit() }
    other_answers(edit state)
  })
}

fn other_answers(edit state: App) {
  if ui.is_pressed(:escape, help: "carry on") or ui.is_pressed(:char('n')) { state.dialog = none }
  quit_key(edit state)
  ui.key_help()
}
