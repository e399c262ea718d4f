// These tests read the drawing of the tanks from the screen.
import ./calendar { hour }
import ./desk { Desk, ExtraColumns, ExtraRows, min_columns, min_rows }

test "the tanks move while the plant runs, and hold still while it's paused" {
  var desk = Desk.new()
  expect desk.shows(["Aeration 2,687 mg/L", "water rises 0.8 m/h", "5,833┃", "◂", "><°>"])

  before = copy desk.screen
  desk.wait_beats(1)
  expect desk.screen.lines()[5] != before.lines()[5]

  desk.press(" ")
  paused = copy desk.screen
  desk.wait_beats(5)
  expect desk.screen == paused
}

test "with the air and the return pump off, the bubbles and the arrows stop" {
  var desk = Desk.new()
  expect desk.screen.lines()[4..14].any(line => line.contains("O"))

  desk.turn_fully(:air, :down)
  desk.turn_fully(:return_pump, :down)
  expect not desk.screen.lines()[4..14].any(line => line.contains("O"))
  expect not desk.shows(["◂"])
}

test "in a neglected storm, sludge is seen to rise and pour over the rim" {
  var desk = Desk.new()
  while not desk.state.practice.reading().is_alarming(:clarity) { desk.state.run(1) }
  desk.press("")
  expect desk.shows(["storm now", "▓▓▓", "><x>"]) and desk.screen.lines()[4].contains("↑")
}

// What's between the settling tank's walls, from the surface to the floor.
fn Desk.settling_rows(self) -> List<Text> {
  lines = @screen.lines()
  floor = lines.find_where(line => line.contains("┗")) else panic("the tanks have floors")
  corners = lines[floor].char_list()
  from = corners.find_last_where(char => char == '┗') else panic("a floor has a left end")
  to = corners.find_last_where(char => char == '┛') else panic("a floor has a right end")
  lines[4..floor].map(line => {
    var inside = ""
    for char in line.char_list()[from + 1..to] { inside.push_char(char) }
    inside
  })
}

test "in seed 1's storm, the arrows are in the third and fourth layers, and no other" {
  var desk = Desk.new()
  desk.state.run(55 * hour)
  desk.press("")
  expect desk.shows(["Day 3 · Wed 13:00", "water rises 2.7 m/h"])

  rows = desk.settling_rows()
  expect rows.size == 10
    and rows.map(row => row.contains("↑")) == List.filled_by(10, at => at is 2 | 3)
  expect rows[1].ends_with(" 207") and rows[2].ends_with(" 2,529") and rows[3].ends_with(" 2,623")
}

test "through a storm, at any size, arrows are in just the layers above the feed that are outrun" (
  seed: town.Seed,
  columns: ExtraColumns,
  rows: ExtraRows,
) {
  var desk = Desk.new((min_columns + columns, min_rows + rows), seed)
  storm = town.next_storm(seed, 0)
  desk.state.run(storm.start - calendar.opening_time)

  // With the return pump off, the sludge rises to the rim, and stays there after the rain.
  if each(false, true) { desk.turn_fully(:return_pump, :down) }
  while desk.state.practice.now < storm.end + 4 * hour {
    desk.state.run(hour)
    desk.wait_beats(1)

    // The tank's surface is 200 m², and the feed is below its fourth layer.
    tank = desk.state.practice.plant.settling
    rise = desk.state.practice.flows().over_rim / 200
    drawn = desk.settling_rows()
    for at, row in drawn {
      layer = at * 10 / drawn.size
      expect row.contains("↑") == (layer < 4 and rise > settling.sinking_speed(tank.floc[layer]))

      is_labeled =
        (at == 0 or (at - 1) * 10 / drawn.size < layer) and tank.crowding_at(layer) >= 100
      if is_labeled {
        expect row.ends_with(" {tank.crowding_at(layer).with_commas()}")
      }
    }
  }
}
