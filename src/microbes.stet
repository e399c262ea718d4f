// What's true of the microbes wherever they are in the plant.

pub type Grams = Int where it >= 0

// The pace of decay, in percent of the usual one.
pub type DecayPace = Int where 100 <= it <= 300

// Usually one gram in this many dies each minute, which is 6% a day.
const mean_life_minutes = 24_000

// This is `decay` for claims: 6% a day, times the pace, to the nearest gram.
pub spec fn dying(grams: Int, pace: Int) -> Int {
  (2 * grams * 6 * pace / (24 * 60 * 100 * 100) + 1) / 2
}

// The grams that die in a minute, to the nearest gram.
pub fn decay(grams: Grams, pace: DecayPace = 100) -> Grams {
  claim result <= grams
  claim result == dying(grams, pace)

  whole = mean_life_minutes * 100
  (grams * pace + whole / 2) / whole
}

test decay {
  0, 300         => 0
  11_999, 100    => 0
  12_000, 100    => 1
  4_800_000, 100 => 200
  4_800_000, 300 => 600
}
