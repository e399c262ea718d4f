// The controls and gauges below the tanks, and the shifts' results in brief.
import extra/term_ui as ui
import extra/tui { Run }
import ./app { App }
import ./calendar
import ./chart
import ./controls { Control }
import ./gauges { Gauge, Reading }
import ./history { History }
import ./report { Report }
import ./styles

const main_gauges: [Gauge] = [:oxygen, :microbes, :waste_out, :clarity]

pub fn show(state: App) {
  reading = state.practice.reading()
  ui.row(height: :fixed(main_gauges.size), () => {
    ui.column(width: :fixed(42), () => {
      for control in Control.all { slider(control, reading, control == state.selected) }
      power(state)
    })

    ui.column(
      width: :fill,
      () => for gauge in main_gauges { gauge_line(gauge, reading, state.practice.history) },
    )
  })

  shift_line("This shift", state.practice.shift)
  if state.practice.reports.last() is some(last) {
    shift_line("Last shift", last)
  } else {
    ui.label("Last shift  none yet", style: styles.faint)
  }
}

fn slider(control: Control, reading: Reading, is_selected: Bool) {
  gauge = gauges.gauge_of(control)
  notch = reading.controls.notch(control)
  style = if is_selected { styles.accent } else { styles.plain }
  marker = if is_selected { "▸" } else { " " }
  ui.styled_text(
    [
      Run { text: "{marker} {gauge.title.pad_end(8)}{"■".repeat(notch)}", style },
      Run { text: "·".repeat(controls.top_notch - notch), style: styles.faint },
      Run { text: " {reading.text(gauge)}", style },
    ],
    wraps: false,
  )
}

fn power(state: App) {
  watts = state.practice.controls.watts()
  budget = report.budget_watts(state.practice.sewage())
  ui.styled_text(
    [
      Run { text: "  Power   " },
      Run {
        text: kilowatts(watts),
        style: if watts > budget { styles.notice } else { styles.strong },
      },
      Run { text: " (budget {kilowatts(budget)})", style: styles.faint },
    ],
    wraps: false,
  )
}

fn kilowatts(watts: Int) -> Text { "{(F64(watts) / 1000.0).to_fixed(1)} kW" }

fn gauge_line(gauge: Gauge, reading: Reading, past: History) {
  style = if reading.is_alarming(gauge) { styles.alarm } else { styles.strong }
  ui.row(height: :fixed(1), () => {
    ui.label(gauge.title, width: :fixed(10))
    ui.label(reading.text(gauge), style: style, width: :fixed(10))
    ui.canvas((edit frame) => {
      columns = past.columns(gauge, calendar.hour, frame.columns)
      chart.draw_readings(edit frame, gauge, chart.Scale.usual(gauge), columns, 0, 1)
    })
  })
}

fn shift_line(title: Str, shift: Report) {
  if shift.minutes == 0 { return ui.label("{title}  just begun", style: styles.faint) }

  verdict = shift.verdict()
  lost = (F64(shift.ledger.overflowed) / 1000.0).to_fixed(1)
  water = "clarity {shift.clarity()} cm · waste {shift.waste_out()}"
  energy = "{shift.kilowatt_hours()}/{shift.budget_kilowatt_hours()} kWh"
  ui.styled_text(
    [
      Run { text: "{title}  ", style: styles.faint },
      Run { text: verdict.name.pad_end(8), style: styles.of_verdict(verdict) },
      Run { text: "{water} · {energy} · {lost} kg lost" },
    ],
    wraps: false,
  )
}
