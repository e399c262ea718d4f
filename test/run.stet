// Types into the built program, PROGRAM, on a terminal of its own, and checks what it draws.
// It works one shift with a tanker, opens its report, goes back to compare another try, and goes
// round the pages.
import exec
import net
import settings
import tasks
import extra/tui

// Plays the program's output on `screen`, which is a terminal emulator, until that shows `text`.
fn wait_for(terminal: net.Conn, edit screen: tui.Pane, text: Str) {
  while not screen.frame(0).text().contains(text) {
    output = tasks.limit_waits(10s, () => terminal.next()) catch _ { none }
    _ = screen.push(output else panic("it didn't show {text}, but {screen.frame(0).text()}"))
  }
}

fn main() {
  program = settings.program("PROGRAM") else panic("PROGRAM isn't set")
  options = exec.Start {
    input: :terminal,
    output: :terminal,
    rows: 24,
    columns: 80,
    input_permit: exec.any_input(),
  }

  :started(child) = exec.start(program, options) else panic("it didn't start")
  terminal = Exec.stream(child, :input) else panic("it has no terminal")
  var screen = tui.Pane.new(80, 24, 0)
  wait_for(terminal, edit screen, "Press Enter")
  terminal.add("\r".bytes)
  wait_for(terminal, edit screen, "50 %")
  terminal.add("A".bytes)
  wait_for(terminal, edit screen, "55 %")
  for (keys, tanker) in [(" ", "ready"), ("t", "called"), (" ", "gone")] {
    terminal.add(keys.bytes)
    wait_for(terminal, edit screen, "Tanker {tanker}")
  }

  terminal.add("++".bytes)
  wait_for(terminal, edit screen, "evening shift")
  terminal.add(" \t\t\x1b[H".bytes)
  wait_for(terminal, edit screen, "Microbes after")
  wait_for(terminal, edit screen, "m³/h · tanker")
  terminal.add("b".bytes)
  wait_for(terminal, edit screen, "Go back?")
  terminal.add("yD\tc".bytes)
  wait_for(terminal, edit screen, "+0.5 m³/h")
  terminal.add(" ".bytes)
  wait_for(terminal, edit screen, "-0.5 to +0.5")
  terminal.add(" ".bytes)
  wait_for(terminal, edit screen, "PAUSED")
  for page in ["tab plant", "tab trends", "Showing differences"] {
    terminal.add("\t".bytes)
    wait_for(terminal, edit screen, page)
  }

  terminal.add("q".bytes)
  wait_for(terminal, edit screen, "Quit?")
  terminal.add("y".bytes)

  // Read to the end, since it can't end while the terminal's buffer is full.
  while tasks.limit_waits(10s, () => terminal.next()) is not none {}
  if not exec.wait_for_end(child) is :exited(0) { panic("it didn't end cleanly") }
}
