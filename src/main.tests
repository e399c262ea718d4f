// These tests run the real main on a fake terminal. Time is simulated, so waiting takes no time.
import sockets { FakeSignals }
import system { FakeEnv, FakeLog, FakeStdin, FakeStdout }
import unix { FakeTerminal }
import ./calendar

with Env = FakeEnv.new(),
  Log = FakeLog.new(),
  Signals = FakeSignals.new(),
  Stdin = FakeStdin { input: [], stays_open: true },
  Stdout, Console = FakeStdout.new(),
  Terminal = FakeTerminal.new()

test "q quits, and the terminal is put back" {
  // If the q were lost, the program would rightly keep running.
  run_as_written()
  Stdin.after(1s, "\r")
  Stdin.after(2s, "q")
  expect main() == 0 and Terminal.mode is :normal
  expect Stdout.out.contains("The Hungry Treatment Tank")
}

// Takes the shift at 4 h/s, and types these keys ten hours into the practice, when just one shift
// has finished. They come half a beat later, so that they can't tie with one.
fn type_in_second_shift(keys: Str) {
  (start, ten_hours) = (1s, 2500ms)
  Stdin.after(start, "\r++")
  Stdin.after(start + ten_hours + app.beat / 2, keys)
}

test "the finished shifts are summed up at the end" {
  run_as_written()
  type_in_second_shift("?qy")
  expect main() == 0
  expect Stdout.out.ends_with("1/1 shifts met the permit, 1 within budget · 240 kWh · 10 kg lost\n")
}

// What was printed after the terminal was put back.
fn parting_words() -> Text {
  Stdout.out.utf8_lossy().cut_text("\x1b[?1049l").1 else panic("the terminal was not put back")
}

test "after going back to the first shift, quitting says only that" {
  run_as_written()
  type_in_second_shift("\t\tbyqy")
  expect main() == 0 and parting_words() == "Went back 1 time.\n"
}

test "starting again forgets the times that I went back" {
  run_as_written()
  type_in_second_shift("\t\tbyny++")
  Stdin.after(6s, "qy")
  expect main() == 0
  expect parting_words() == "1/1 shifts met the permit, 1 within budget · 240 kWh · 10 kg lost\n"
}

// At 1 h/s, each stretch runs for as many seconds as it has hours, and is paused half a beat later.
test "after three tries at a storm, quitting sums up the last and counts the times gone back" {
  run_as_written()
  up = "\x1b[A"
  Stdin.after(1s, "\r +")
  var at = 2s
  for (keys, hours) in [
    ("", 72),
    ("\t\t{up}{up}by", 3),
    ("RRRRRRR", 21),
    ("\t\t{up}byrrrrrrr", 16),
  ] {
    Stdin.after(at, "{keys} ")
    Stdin.after(at + 1s * hours + 50ms, " ")
    at += 1s * (hours + 1)
  }

  Stdin.after(at, "qy")
  expect main() == 0
  expect parting_words()
    == "8/9 shifts met the permit, 5 within budget · 2,197 kWh · 447 kg lost\nWent back 2 times.\n"
}

test "after going round the pages with the differences chosen, quitting prints just its two lines" {
  run_as_written()
  Stdin.after(1s, "\r +")
  var at = 2s
  for (keys, hours) in [(" ", 8), ("\t\tbyD ", 4), ("\tc\t\t\t\t\t \t", 4)] {
    Stdin.after(at, keys)
    Stdin.after(at + 1s * hours + 50ms, " ")
    at += 1s * (hours + 1)
  }

  Stdin.after(at, "\t")
  Stdin.after(at + 1s, "qy")
  expect main() == 0 and Log.lines.is_empty()
  expect Stdout.out.contains("1 compared shift") and not Stdout.out.contains("A bug")
  expect parting_words()
    == "1/1 shifts met the permit, 1 within budget · 244 kWh · 10 kg lost\nWent back 1 time.\n"
}

test "--seed chooses the weather" {
  run_as_written()
  Env.arguments = ["--seed", "9"]
  Stdin.after(1s, "q")
  forecast = town.storm_forecast(9, calendar.opening_time)
  expect forecast != town.storm_forecast(1, calendar.opening_time)
  expect main() == 0 and Stdout.out.contains(forecast)
}

test "a seed that's out of range is refused" {
  Env.arguments = ["--seed", each("-1", "4294967296", "rain")]
  expect main() == 2
}

test "Ctrl-C isn't a success" {
  run_as_written()
  Stdin.after(1s, "\x03")
  expect main() == 130
}

test "Ctrl-C and a signal don't ask, or wait for an answer to the question" {
  run_as_written()
  type_in_second_shift(each(" ", "q"))
  if each(true, false) {
    Stdin.after(4s, "\x03")
    expect main() == 130
  } else {
    Signals.after(4s, :term)
    _ = main()
    expect Signals.exit_signal == :term
  }

  expect parting_words() == "1/1 shifts met the permit, 1 within budget · 240 kWh · 10 kg lost\n"
}

test "the terminal is put back after SIGTERM" {
  run_as_written()  // If the signal were lost, the program would rightly keep running.
  Signals.after(1s, :term)
  _ = main()
  expect Terminal.mode is :normal and Signals.exit_signal == :term
}

test "it says so if there's no terminal" {
  Terminal.attached = false
  expect main() == 1 and Log.lines.any(line => line.contains("can't use the terminal"))
}
