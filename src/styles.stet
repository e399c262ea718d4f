// The text styles that the pages share.
import extra/tui { Style }
import ./practice { Tanker }
import ./report { Verdict }

pub const plain = Style {}
pub const faint = Style { dim: true }
pub const strong = Style { bold: true }
pub const accent = Style { color: :cyan, bold: true }
pub const notice = Style { color: :yellow }
pub const alarm = Style { color: :red, bold: true }
pub const last_try = Style { color: :cyan }

pub table of_verdict(verdict: Verdict) -> Style {
  :good             => Style { color: :green }
  :costly           => notice
  :dirty or :cloudy => alarm
}

pub table of_tanker(tanker: Tanker) -> Style {
  :ready  => plain
  :called => notice
  :gone   => faint
}
