// Times going back after a year of practice, in which a control was turned every minute and the
// tanker came every shift.
import /src/app { App }
import /src/calendar { day }

fn main() {
  var state = App.new(1)
  for minute in 0..365 * day {
    state.turn(:air, if minute % 2 == 0 { :up } else { :down })
    state.call_tanker()
    state.run(1)
  }

  reports = copy state.practice.reports
  for shift in [reports.size - 1, reports.size / 2, 0] {
    began = Clock.monotonic()
    state.go_back(shift)
    took = Clock.monotonic() - began
    Console.print("going back to shift {shift} took {took}")
    if took > 2s { panic("that's more than two seconds") }
    if state.practice.reports != reports[..shift] { panic("the earlier reports have changed") }
  }
}
