// hungry-tank [--seed N]
//
// Runs the practice plant on the terminal until the trainee quits.
import cli
import io
import screen_io { ScreenIo }
import terminal
import extra/term_ui as ui
import ./app { App }
import ./logbook
import ./town
import ./view

// A practice wastewater plant. Keep its microbes fed, aired and settled.
data Options {
  seed: town.Seed = 1,  // choose the weather: the same number brings the same storms
}

Options is cli.Cli { seed as "--seed N" }

// How long the program has to finish after a signal such as SIGTERM.
const time_to_stop = 5s

// Takes over the terminal, runs the view until it ends, and then puts the terminal back.
fn run_on_screen(edit app: App) -> ui.Ending {
  (ending, received) = terminal.full_screen(time_to_stop, screen => with ScreenIo = screen.io() {
    ui.run(edit app, (edit draft, edit provider) => with ui.View = edit provider {
      view.show(edit draft)
    })
  })

  // If a signal stopped the program, it exits by that signal once main has returned.
  if received is some(signal) { Signals.exit_with_signal(signal) }
  ending
}

fn main() -> u8 {
  options = cli.read<Options>("hungry-tank") catch e { return cli.report(e) }
  var app = App.new(options.seed)
  ending = run_on_screen(edit app) catch e {
    return io.report(1, "hungry-tank: can't use the terminal: {e}")
  }

  reports = app.practice.reports
  if not reports.is_empty() { Console.print(logbook.tally(reports)) }
  if app.times_gone_back > 0 {
    Console.print("Went back {app.times_gone_back.with_noun("time", "times")}.")
  }

  match ending {
    :quit => 0
    :interrupted => 130  // as a shell reports Ctrl-C
  }
}
