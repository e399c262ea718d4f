// The finished shifts: a row for each, and the chosen one's report in full.
import extra/term_ui as ui
import extra/tui { Run, Style }
import ./app { App }
import ./calendar
import ./controls { Control, Extremes }
import ./gauges
import ./last_try { LastTry }
import ./microbes
import ./report { Report }
import ./styles

table Heading | title: Str     | width: Size {
  shift       | "Shift"        | 20
  clarity     | "Clarity"      | 7
  waste       | "Waste out"    | 10
  power       | "Power"        | 9
  lost        | "Over the rim" | 14
  verdict     | "Verdict"      | 8
}

fn cell(shift: Report, heading: Heading) -> Text {
  match heading {
    :shift => title(shift)
    :clarity => "{shift.clarity()} cm"
    :waste => "{shift.waste_out()} mg/L"
    :power => "{shift.kilowatt_hours()} kWh"
    :lost => "{kilograms(shift.ledger.overflowed)} kg"
    :verdict => shift.verdict().name
  }
}

pub fn title(shift: Report) -> Text {
  "Day {calendar.day_number(shift.start)} {calendar.weekday(shift.start)} {shift.name()}"
}

// This keeps every gram, so that a report's figures add up as they're shown.
fn kilograms(grams: microbes.Grams) -> Text {
  "{(grams / 1000).with_commas()}.{(grams % 1000).zero_pad(3)}"
}

// All of the finished shifts in a line.
pub fn tally(reports: [Report]) -> Text {
  good = reports.count(shift => shift.verdict() is :good)
  "{permits_met(reports)}/{reports.size} shifts met the permit, {good} within budget · {costs(reports)}"
}

fn permits_met(reports: [Report]) -> Size { reports.count(shift => shift.verdict().meets_permit) }

fn costs(reports: [Report]) -> Text {
  energy = reports.sum(shift => shift.kilowatt_hours()).with_commas()
  lost = ((reports.sum(shift => shift.ledger.overflowed) + 500) / 1000).with_commas()
  "{energy} kWh · {lost} kg lost"
}

pub fn show(edit state: App) {
  chosen = state.chosen_report() else {
    ui.text("\nThe first report is filed when this shift ends.")
    return ui.spacer()
  }

  if ui.is_pressed(:char('b')) { state.dialog = :go_back(chosen) }
  state.choose_report(shift_table(state.practice.reports, chosen))
  full_report(state.practice.reports[chosen], state.last_try?.report(chosen))
  ui.text(tally(state.practice.reports), style: styles.strong)
  if state.last_try is some(last) { comparison(state.practice.reports, last) }
}

fn comparison(reports: [Report], last: LastTry) {
  (mine, theirs) = last.compared(reports)
  if mine.is_empty() { return }

  ui.label("{mine.size.with_noun("compared shift", "compared shifts")}, from {title(mine[0])}:")
  headed_line("This try", "{permits_met(mine)} met the permit · {costs(mine)}")
  headed_line("Last try", "{permits_met(theirs)} met the permit · {costs(theirs)}", styles.last_try)
}

fn align(heading: Heading) -> ui.Align {
  if heading is :shift { :left } else { :right }
}

// Returns the row that's chosen now.
fn shift_table(reports: [Report], chosen: Size) -> Size {
  columns = Heading.all.map(heading => {
    ui.TableColumn { title: heading.title, width: :fixed(heading.width), align: align(heading) }
  })

  ui.table_list("shifts", columns, reports.size, chosen, (row, column) => {
    (shift, heading) = (reports[row], Heading.all[column])
    style = if heading is :verdict { styles.of_verdict(shift.verdict()) } else { styles.plain }
    ui.label(cell(shift, heading), style: style, align: align(heading))
  })
}

fn full_report(shift: Report, last: Report?) {
  ui.panel(title(shift), height: :fit, padding: (1, 0), () => {
    figures(shift)
    settings_line("Settings", shift)
    if last is some(theirs) { last_try_figures(theirs) }
  })
}

fn last_try_figures(shift: Report) {
  water = "clarity {cell(shift, :clarity)} · waste {cell(shift, :waste)}"
  lines = [
    "{cell(shift, :verdict)} · {water} · power {cell(shift, :power)}",
    "over the rim {cell(shift, :lost)} · microbes after {kilograms(shift.closing_mass)} kg",
  ]

  for at, line in lines {
    headed_line(if at == 0 { "Last try" } else { "" }, line, styles.last_try)
  }

  settings_line("", shift, styles.last_try)
}

fn figures(shift: Report) {
  ui.row(gap: 3, () => {
    ui.column(width: :fixed(31), () => {
      ledger_line("  Microbes before", shift.opening_mass)
      ledger_line("+ grown", shift.ledger.grown)
      ledger_line("- decayed", shift.ledger.decayed)
      ledger_line("- discarded", shift.ledger.discarded)
      ledger_line("- over the rim", shift.ledger.overflowed)
      ledger_line("= Microbes after", shift.closing_mass)
    })

    ui.column(width: :fill, () => {
      measure("Treated", "{(shift.liters_out / 1000).with_commas()} m³", "")
      measure("Clarity", cell(shift, :clarity), "at least {report.permit_clarity}")
      measure("Waste out", cell(shift, :waste), "at most {report.permit_waste}")
      measure("Power", cell(shift, :power), "budget {shift.budget_kilowatt_hours()}")
      measure("Verdict", cell(shift, :verdict), "")
      ui.label(shift.verdict().meaning, style: styles.of_verdict(shift.verdict()))
    })
  })
}

// The columns inside a report's panel on the smallest screen, and those that a heading takes.
const panel_width = 76
const heading_width = 10

fn headed_line(heading: Str, text: Str, style: Style = styles.plain) {
  ui.label("{heading.pad_end(heading_width)}{text}", style: style)
}

// The widest settings just fit beside a heading, so with the tanker they can need its columns too.
fn settings_line(heading: Str, shift: Report, style: Style = styles.plain) {
  text = settings(shift)
  if heading_width + text.char_count() <= panel_width { return headed_line(heading, text, style) }

  if not heading.is_empty() { ui.label(heading, style: style) }
  ui.label(text.pad_start(panel_width), style: style)
}

fn settings(shift: Report) -> Text {
  ran = shift.extremes else panic("a finished shift has run")
  tanker = if shift.had_tanker { " · tanker" } else { "" }
  "air {setting_range(ran, :air)}% · return {setting_range(ran, :return_pump)} m³/h"
    + " · discard {setting_range(ran, :discard)} m³/h{tanker}"
}

fn setting_range(ran: Extremes, control: Control) -> Text {
  gauge = gauges.gauge_of(control)
  lowest = gauge.figure(gauges.setting(ran.lowest, control))
  highest = gauge.figure(gauges.setting(ran.highest, control))
  if lowest == highest { lowest } else { "{lowest} to {highest}" }
}

fn ledger_line(name: Str, grams: microbes.Grams) {
  ui.label("{name.pad_end(17)}{kilograms(grams).pad_start(11)} kg")
}

fn measure(name: Str, value: Str, limit: Str) {
  ui.styled_text(
    [
      Run { text: "{name.pad_end(11)}{value.pad_end(11)}" },
      Run { text: limit, style: styles.faint },
    ],
    wraps: false,
  )
}

test kilograms {
  7         => "0.007"
  5_033_040 => "5,033.040"
}
