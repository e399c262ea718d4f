// The live drawing of the plant: sewage comes in on the left, passes through both tanks, and falls
// into the river on the right.
import extra/tui { Frame, Style }
import ./gauges { Reading }
import ./paint { Rgb }
import ./practice { Practice }
import ./settling { feed_layer, layer_count }
import ./styles
import ./town
import ./aeration

const clear_water: Rgb = (22, 78, 120)
const thin_sludge: Rgb = (112, 84, 44)
const thick_sludge: Rgb = (58, 36, 16)
const airless_sludge: Rgb = (44, 46, 44)
const floc: Rgb = (214, 170, 104)
const foam: Rgb = (215, 240, 255)
const food: Rgb = (150, 230, 90)

const wall = Style { color: :rgb(140, 145, 150) }

// The rows above the water are the titles and the air. Below it are the floors and the pipes.
const surface = 2
const rows_below = 2

// The columns around the tanks' walls.
const inlet_width = 9
const gap_width = 4
const river_width = 12

// The columns of a tank's two walls.
data Walls { left: Int, right: Int }

fn Walls.middle(self) -> Int { (@left + @right) / 2 }

// What's drawn, and where. `beats` counts the frames of the animation.
data Scene {
  practice: read Practice,
  reading: Reading,
  beats: Int,
  aeration: Walls,
  settling: Walls,
  floor: Int,
}

// The layer of the settling tank that's shown in a row.
fn Scene.layer_at(self, row: Int) -> Int { (row - surface) * layer_count / (@floor - surface) }

fn Scene.feed_row(self) -> Int {
  surface + (feed_layer * (@floor - surface)).ceil_div(layer_count)
}

pub fn draw(edit frame: Frame, practice: Practice, beats: Int) {
  tank_width = (frame.columns - inlet_width - gap_width - river_width) / 2
  first = Walls { left: inlet_width, right: inlet_width + tank_width - 1 }
  second = Walls { left: first.right + gap_width + 1, right: frame.columns - river_width - 1 }
  scene = Scene {
    practice,
    reading: practice.reading(),
    beats,
    aeration: first,
    settling: second,
    floor: frame.rows - rows_below,
  }

  draw_rain(edit frame, scene)
  draw_aeration(edit frame, scene)
  draw_settling(edit frame, scene)
  draw_pipes(edit frame, scene)
  draw_river(edit frame, scene)
}

// Everything else is drawn over the rain.
fn draw_rain(edit frame: Frame, scene: Scene) {
  rain = town.next_storm(scene.practice.seed, scene.practice.now).flow_at(scene.practice.now)
  for row in 1..scene.floor {
    for column in 0..frame.columns {
      if paint.noise(column + scene.beats, row - scene.beats) < F64(rain) / 2_000_000.0 {
        frame.put(column, row, "/", Style { color: :rgb(110, 160, 220) })
      }
    }
  }
}

fn draw_walls(edit frame: Frame, scene: Scene, walls: Walls, title: Str, detail: Str) {
  frame.put(walls.left, 0, title, styles.strong)
  frame.append(" {detail}", styles.faint)
  for row in surface - 1..scene.floor {
    frame.put(walls.left, row, "┃", wall)
    frame.put(walls.right, row, "┃", wall)
  }

  frame.put(walls.left, scene.floor, "┗{"━".repeat(walls.right - walls.left - 1)}┛", wall)
}

// The color of water that holds this many milligrams of solids a liter.
fn murk(crowding: Int) -> Rgb {
  thin = paint.blend(clear_water, thin_sludge, (F64(crowding) / 2500.0).sqrt())
  paint.blend(thin, thick_sludge, F64(crowding - 2500) / 5500.0)
}

fn dot_share(crowding: Int) -> F64 { F64(crowding) / 11_000.0 }

fn on_water(ink: Rgb, water: Rgb) -> Style {
  Style { color: paint.color(ink), background: paint.color(water) }
}

fn draw_aeration(edit frame: Frame, scene: Scene) {
  (tank, walls, beats) = (scene.practice.plant.aeration, scene.aeration, scene.beats)
  draw_walls(edit frame, scene, walls, "Aeration", "{tank.crowding().with_commas()} mg/L")

  air = F64(scene.practice.controls.air_percent()) / 100.0
  breath = tank.oxygen / aeration.choking_oxygen
  water = paint.blend(airless_sludge, murk(tank.crowding()), breath)
  body = paint.blend((120, 120, 115), floc, breath)
  for column in walls.left + 1..walls.right {
    has_diffuser = (column - walls.left) % 3 == 2
    if has_diffuser { frame.put(column, scene.floor, "┷", wall) }
    if paint.noise(column, beats / 2) < air * 0.4 {
      frame.put(column, surface - 1, ".", Style { color: paint.color(foam) })
    }

    for row in surface..scene.floor {
      // The bubbles roll the water over, so its upper and lower halves move opposite ways.
      roll = if air == 0.0 { 0 } else if row < (surface + scene.floor) / 2 { beats } else { -beats }
      if has_diffuser and paint.noise(column, row + beats) < air * 0.7 {
        bubble = if row < (surface + scene.floor) / 2 { "O" } else { "o" }
        frame.put(column, row, bubble, on_water(foam, water))
      } else if paint.noise(column - roll.floor_div(2), -row) < tank.waste / 400.0 {
        frame.put(column, row, "*", on_water(food, water))
      } else {
        texture = paint.dots(column, row, dot_share(tank.crowding()), (roll, 0))
        frame.put(column, row, texture, on_water(body, water))
      }
    }
  }
}

fn draw_settling(edit frame: Frame, scene: Scene) {
  rise = F64(scene.practice.flows().rising_speed()) / 1000.0
  draw_walls(edit frame, scene, scene.settling, "Settling", "water rises {rise.to_fixed(1)} m/h")
  for row in surface..scene.floor { draw_layer(edit frame, scene, row) }

  tanker = scene.practice.tanker()
  frame.put(
    scene.settling.left + 1,
    surface - 1,
    " Tanker {tanker.name} ",
    styles.of_tanker(tanker),
  )
}

fn draw_layer(edit frame: Frame, scene: Scene, row: Int) {
  (tank, walls, layer) = (scene.practice.plant.settling, scene.settling, scene.layer_at(row))
  crowding = tank.crowding_at(layer)
  water = murk(crowding)

  // Thin floc is seen to fall faster than thick, and floc that's outrun goes up.
  is_outrun = tank.is_outrun(layer, scene.practice.flows())
  beats_a_dot = if crowding < 2000 { 2 } else if crowding < 5000 { 5 } else { 12 }
  fall = if is_outrun { -scene.beats / 2 } else { scene.beats / beats_a_dot }
  for column in walls.left + 1..walls.right {
    if is_outrun and (column - walls.left + row * 3) % 6 == 0 {
      frame.put(column, row, "↑", on_water((255, 120, 90), water))
    } else {
      texture = paint.dots(column, row, dot_share(crowding), (0, fall))
      frame.put(column, row, texture, on_water(floc, water))
    }
  }

  if row == surface and not is_outrun {
    ripples = flowing("~", " ", walls.right - walls.left - 1, scene.beats / 3, 2)
    frame.put(walls.left + 1, row, ripples, on_water((120, 180, 220), water))
  }

  is_first_row = row == surface or scene.layer_at(row - 1) != layer
  if is_first_row and crowding >= 100 {
    label = " {crowding.with_commas()}"
    frame.put(walls.right - label.size, row, label, on_water(foam, water))
  }
}

// A line of `fill` with a `mark` every `spacing` cells, moved `shift` cells to the right.
fn flowing(mark: Str, fill: Str, length: Int, shift: Int, spacing: Int = 4) -> Text {
  var line = ""
  for at in 0..length {
    line.add(if (at - shift).floor_mod(spacing) == 0 { mark } else { fill })
  }

  line
}

// A pipe's arrows move faster as it gets nearer to `full`, and it has none if nothing flows.
fn Scene.pipe(self, length: Int, flow: Int, full: Int, is_leftward: Bool = false) -> Text {
  if flow == 0 { return "─".repeat(length) }

  shift = @beats / (4 - min(flow * 4 / full, 3))
  if is_leftward { flowing("◂", "─", length, -shift) } else { flowing("▸", "─", length, shift) }
}

fn draw_pipes(edit frame: Frame, scene: Scene) {
  (first, second, flows) = (scene.aeration, scene.settling, scene.practice.flows())
  sewage = scene.reading.sewage_flow
  sludge = Style { color: paint.color(floc) }

  frame.put(0, 0, "Sewage", styles.strong)
  frame.put(0, 1, scene.reading.text(:sewage), styles.plain)
  frame.put(0, surface, scene.pipe(first.left + 1, sewage, 600_000), Style {
    color: paint.color(food),
  })

  frame.put(first.right, scene.feed_row(), scene.pipe(gap_width + 2, sewage, 600_000), sludge)

  (inlet, sump, below) = (first.left + 3, second.middle(), scene.floor + 1)
  frame.put(inlet, scene.floor, "┯", wall)
  frame.put(sump, scene.floor, "┯", wall)
  returning = scene.pipe(sump - inlet - 1, flows.returned, 400_000, is_leftward: true)
  discarding = scene.pipe(second.right - sump - "discard".size, flows.discarded, 10_000)
  frame.put(inlet, below, "╰{returning}┴{discarding}", sludge)
  frame.append(" discard", styles.plain)
  frame.put((inlet + sump) / 2 - 4, below, " return ", styles.plain)
}

fn draw_river(edit frame: Frame, scene: Scene) {
  (rim, reading) = (scene.settling.right, scene.reading)
  solids = paint.blend(thin_sludge, clear_water, F64(reading.clarity) / 120.0)
  water = paint.blend(solids, (70, 110, 40), (reading.waste_out - 20.0) / 30.0)
  is_cloudy = reading.is_alarming(:clarity)

  // The rim is lower than the other walls.
  fall = Style { color: paint.color(if is_cloudy { floc } else { (120, 180, 220) }) }
  frame.put(rim, surface - 1, " ", fall)
  frame.put(rim, surface, if is_cloudy { "▓▓▓▖" } else { "~~~╮" }, fall)

  bank = scene.floor - 2
  for row in surface + 1..bank {
    drops = if is_cloudy { ["▓", "▒"] } else { ["│", "╎"] }
    frame.put(rim + 3, row, drops[(row - scene.beats).floor_mod(2)], fall)
  }

  frame.put(rim + 6, bank - 1, "River", styles.strong)
  length = river_width - 1
  ripples = flowing("~", " ", length, scene.beats / 3, 2)
  frame.put(rim + 2, bank, ripples, on_water((120, 180, 220), water))
  for row in bank + 1..=scene.floor {
    frame.put(rim + 2, row, " ".repeat(length), on_water(foam, water))
  }

  if is_cloudy or reading.is_alarming(:waste_out) {
    frame.put(rim + 7, bank, "><x>", on_water(foam, water))
  } else {
    lap = scene.beats / 4 % 14
    (swum, fish) = if lap < 7 { (lap, "><°>") } else { (14 - lap, "<°><") }
    frame.put(rim + 2 + swum, bank + 1, fish, on_water((255, 170, 70), water))
  }
}
