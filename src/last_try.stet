// The practice that the trainee left by going back, for comparing with the new one.
import ./calendar { Time }
import ./gauges { Reading }
import ./practice { Practice }
import ./report { Report }

pub type LastTry {
  pub readonly left: Frozen<Practice>,
  // The position of the shift that the trainee last went back to.
  pub readonly first_shift: Size,
  // It's played again in step with the new try, until it ends. That gives its readings at any
  // minute, where `left` has only each quarter hour of its last fortnight.
  pub readonly replayed: Practice,
}

// `earlier` is `left` as it was at the start of the shift gone back to.
pub fn LastTry.new(take left: Frozen<Practice>, take earlier: Practice) -> LastTry {
  require earlier.reports.size < left.reports.size

  LastTry { left, first_shift: earlier.reports.size, replayed: earlier }
}

pub fn LastTry.went_back_to(self) -> Time { @left.reports[@first_shift].start }

pub fn LastTry.keep_up(edit self, now: Time) { @replayed.replay(@left.value, min(now, @left.now)) }

// What its gauges read at the time that it has kept up with, or none if that's past its end.
pub fn LastTry.reading(self, now: Time) -> Reading? {
  if now == @replayed.now { @replayed.reading() } else { none }
}

// The reports of the shifts that both tries have finished, from the one gone back to. Mine come
// first.
pub fn LastTry.compared(self, mine: [Report]) -> ([Report], [Report]) {
  end = min(mine.size, @left.reports.size)
  (mine[@first_shift..end], @left.reports[@first_shift..end])
}

// Its report on a shift that I've finished, if that shift is compared.
pub fn LastTry.report(self, shift: Size) -> Report? {
  if shift < @first_shift { none } else { @left.reports.get(shift) }
}
