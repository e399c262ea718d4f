// These tests read the reports page from the screen. going_back.tests has those that compare two
// tries.
import ./calendar { hour }
import ./desk { Desk, down, up }

test "the reports page follows the latest shift, unless an earlier one is chosen" {
  var desk = Desk.new()
  desk.press("\t\t")
  expect desk.shows(["The first report is filed"])

  desk.state.run(16 * hour)
  desk.press("")
  expect desk.shows(["╭ Day 1 Mon evening ─", "2/2 shifts met the permit, 2 within budget"])

  desk.press(up)
  desk.state.run(8 * hour)
  desk.press("")
  expect desk.shows(["╭ Day 1 Mon morning ─", "3/3 shifts met the permit, 2 within budget"])

  desk.press("{down}{down}")
  desk.state.run(8 * hour)
  desk.press("")
  expect desk.shows(["╭ Day 2 Tue morning ─"])

  desk.press("\t")
  expect desk.shows(["Aeration"])
}

test "the figures on the screen are the report's own, each under its name" {
  var desk = Desk.new()
  desk.state.run(64 * hour)
  desk.press("\t\t")

  shift = desk.state.practice.reports[7]
  expect desk.ledger_grams("Microbes before") == shift.opening_mass
  expect desk.ledger_grams("+ grown") == shift.ledger.grown
  expect desk.ledger_grams("- decayed") == shift.ledger.decayed
  expect desk.ledger_grams("- discarded") == shift.ledger.discarded
  expect desk.ledger_grams("- over the rim") == shift.ledger.overflowed
  expect desk.ledger_grams("= Microbes after") == shift.closing_mass
  expect desk.shows(["Clarity    {shift.clarity()} cm", "Power      240 kWh", "too many microbes"])
}

test "a breached shift's figures are the same on the dashboard, in its row and in the tally" {
  var desk = Desk.new()
  desk.state.run(64 * hour + 100)
  desk.press("")

  reports = copy desk.state.practice.reports
  last = reports[7]
  for (title, shift) in [("This shift", desk.state.practice.shift), ("Last shift", last)] {
    water = "clarity {shift.clarity()} cm · waste {shift.waste_out()}"
    energy = "{shift.kilowatt_hours()}/{shift.budget_kilowatt_hours()} kWh"
    lost = (F64(shift.ledger.overflowed) / 1000.0).to_fixed(1)
    expect desk.shows(["{title}  {shift.verdict().name.pad_end(8)}{water} · {energy} · {lost} kg"])
  }

  desk.press("\t\t")
  row = desk.screen.lines()
    .first_where(line => line.contains("cloudy") and line.contains("evening"))
  lost = (F64(last.ledger.overflowed) / 1000.0).to_fixed(3)
  expect (row else "").words()
    .list()
    .join(" ")
    .contains(
      "Day 3 Wed evening {last.clarity()} cm {last.waste_out()} mg/L 240 kWh {lost} kg cloudy"
    )
  expect desk.shows(["Treated    {(last.liters_out / 1000).with_commas()} m³"])
  expect desk.shows(["Waste out  {last.waste_out()} mg/L", "budget {last.budget_kilowatt_hours()}"])

  expect reports.map(each => each.verdict().name).join(" ")
    == "good good costly good good costly good cloudy"
  total = (F64(reports.sum(each => each.ledger.overflowed)) / 1000.0).to_fixed(0)
  expect desk.shows(["7/8 shifts met the permit, 5 within budget · 1,920 kWh · {total} kg lost"])
}

test "a report gives the lowest and highest settings that the plant ran with, and no others" {
  var desk = Desk.new()
  desk.press("A")
  desk.state.run(hour)
  desk.press("RRRrDd")
  desk.state.run(7 * hour - 1)
  desk.press("rrr")
  desk.state.run(1)
  desk.press("D\t\t")
  expect desk.shows(["Settings  air 55% · return 80 to 140 m³/h · discard 2.0 m³/h"])

  desk.state.run(8 * hour)
  desk.press("")
  expect desk.shows(["Settings  air 55% · return 80 m³/h · discard 2.5 m³/h"])
}

test "the widest settings fit on the smallest screen" {
  var desk = Desk.new()
  desk.state.run(hour)
  for control in Control.all { desk.turn_fully(control, :up) }
  desk.state.run(7 * hour)
  desk.press("\t\t")
  expect desk.shows(["air 50 to 100% · return 100 to 400 m³/h · discard 2.0 to 10.0 m³/h"])
}

test "a year's reports still fit on the smallest screen" {
  var desk = Desk.new()
  desk.state.run(365 * calendar.day)
  desk.press("\t\t")
  expect desk.shows(["Day 365 Mon night", "/1095 shifts", "262,800 kWh"]) and not desk.shows(["…"])
}
