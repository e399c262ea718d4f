import ./desk { Desk }

test "the first lesson goes as README.md says, whenever the trainee gets round to going back" {
  home = "\x1b[H"
  var desk = Desk.new()
  desk.run_until(1, each(14, 23))
  desk.press("\t\t{home}")
  expect desk.shows(["╭ Day 1 Mon morning ─", "Verdict    good"])

  desk.press("by")
  expect desk.shows(["Mon 06:00", "PAUSED"])

  desk.press("aaaaa\t ")
  for (hours, oxygen, waste, clarity, reds) in [
    (6, "4.4", 8, 160, (false, false)),
    (7, "0.9", 9, 152, (true, false)),
    (10, "0.3", 28, 100, (true, true)),
  ] {
    desk.run_until(1, hours)
    expect desk.shows(["Air       25 %", "Oxygen    {oxygen} mg/L"])
    expect desk.shows(["Waste out {waste} mg/L", "Clarity   {clarity} cm"])
    expect (desk.is_red(:oxygen), desk.is_red(:waste_out)) == reds
  }

  desk.run_until(1, 15)
  desk.press(" \t")
  expect desk.shows(["Verdict    dirty", "Waste out  27 mg/L", "Power      140 kWh"])
  expect desk.shows(["Last try  good", "waste 16 mg/L · power 240 kWh"])

  desk.press("qy")
  expect desk.session.has_quit()
}
