// Colors and moving textures for the picture. Each texture is made of characters, so the picture
// still reads on a terminal with no color.
import extra/tui { Color }

pub type Rgb = (u8, u8, u8)

pub fn color(rgb: Rgb) -> Color { :rgb(rgb.0, rgb.1, rgb.2) }

// The color that's this share of the way from one to another. A share past 1 gives `to`.
pub fn blend(from: Rgb, to: Rgb, share: F64) -> Rgb {
  (mix(from.0, to.0, share), mix(from.1, to.1, share), mix(from.2, to.2, share))
}

fn mix(from: u8, to: u8, share: F64) -> u8 {
  u8((F64(from) + (F64(to) - F64(from)) * share.clamp(0.0, 1.0)).to_int_clamped(0, 255))
}

// A number from 0 up to 1 that looks random, but is always the same at one point. To move a
// texture, shift the point.
pub fn noise(x: Int, y: Int) -> F64 {
  var hash = u64.wrap(x) *% 0x9e3779b97f4a7c15 +% u64.wrap(y) *% 0xc2b2ae3d27d4eb4f
  hash = (hash ^ (hash >> 31)) *% 0xbf58476d1ce4e5b9
  F64((hash ^ (hash >> 29)) % 10_000) / 10_000.0
}

// The column and row of each dot of a Braille character, in the order of their bits.
const braille_dots = [(0, 0), (0, 1), (0, 2), (1, 0), (1, 1), (1, 2), (0, 3), (1, 3)]

// One cell of a field of dots, of which this share are lit. The field has moved `drift` dots to the
// right and down.
pub fn dots(column: Int, row: Int, share: F64, drift: (Int, Int)) -> Text {
  var bits: u32 = 0
  for bit, (across, down) in braille_dots {
    if noise(column * 2 + across - drift.0, row * 4 + down - drift.1) < share { bits |= 1 << bit }
  }

  if bits == 0 { return " " }
  "{Char.of(0x2800 + bits) else panic("every pattern of eight dots is a character")}"
}

test blend {
  (0, 100, 200), (200, 100, 0), 0.25 => (50, 100, 150)
  (0, 100, 200), (200, 100, 0), 7.0  => (200, 100, 0)
}

test "dots go from none to all, and move with the drift" (column: u8, row: u8) {
  expect dots(column, row, 0.0, (0, 0)) == " " and dots(column, row, 1.0, (0, 0)) == "⣿"
  expect dots(column, row, 0.5, (0, 0)) == dots(Int(column) + 1, Int(row) + 1, 0.5, (2, 4))
}
