// The three things that the trainee sets, and the power that they draw.
import ./aeration { AirPercent }
import ./settling { DiscardFlow, ReturnFlow }

pub const top_notch = 20

pub type Notch = Int where 0 <= it <= top_notch
pub type Control = air | return_pump | discard
pub type Turn = up | down

// The defaults suit dry weather.
pub data Controls { air: Notch = 10, return_pump: Notch = 5, discard: Notch = 4 }

pub fn Controls.notch(self, control: Control) -> Notch {
  match control {
    :air => @air
    :return_pump => @return_pump
    :discard => @discard
  }
}

// Whether these are `before` with this one turn made, and no other control touched.
pub spec fn Controls.is_turned(self, before: Controls, control: Control, turn: Turn) -> Bool {
  was = before.notch(control)
  @notch(control) == (if turn is :up { min(was + 1, 20) } else { max(was - 1, 0) })
    and Control.all.all(other => other == control or @notch(other) == before.notch(other))
}

// Moves a control by one notch, unless it's at that end already.
pub fn Controls.turn(edit self, control: Control, turn: Turn) {
  claim @is_turned(old self, control, turn)

  notch = (@notch(control) + if turn is :up { 1 } else { -1 }).clamp(0, top_notch)
  match control {
    :air => @air = notch
    :return_pump => @return_pump = notch
    :discard => @discard = notch
  }
}

pub fn Controls.air_percent(self) -> AirPercent { @air * 5 }

// These two are in liters an hour.
pub fn Controls.return_flow(self) -> ReturnFlow { @return_pump * 20_000 }
pub fn Controls.discard_flow(self) -> DiscardFlow { @discard * 500 }

// Pipe friction makes the return pump's last notches cost far more than its first. Discarded sludge
// has to be dried.
pub fn Controls.watts(self) -> Size {
  blower = @air * 2500
  pump = @return_pump * 400 + @return_pump * @return_pump * 40
  dryer = @discard * 500
  blower + pump + dryer
}

// The lowest and the highest notch that each control has had.
pub data Extremes { lowest: Controls, highest: Controls }

// `earlier` is none if `set` are the first settings.
pub fn extremes(earlier: Extremes?, set: Controls) -> Extremes {
  claim every control: Control {
    notch = set.notch(control)
    result.lowest.notch(control) == min(earlier?.lowest.notch(control) else notch, notch)
      and result.highest.notch(control) == max(earlier?.highest.notch(control) else notch, notch)
  }

  Extremes { lowest, highest } = earlier else return Extremes { lowest: set, highest: set }
  Extremes {
    lowest: Controls {
      air: min(lowest.air, set.air),
      return_pump: min(lowest.return_pump, set.return_pump),
      discard: min(lowest.discard, set.discard),
    },
    highest: Controls {
      air: max(highest.air, set.air),
      return_pump: max(highest.return_pump, set.return_pump),
      discard: max(highest.discard, set.discard),
    },
  }
}

test "a turn moves one control by one notch, and stops at the ends" (
  before: Controls,
  control: Control,
  turn: Turn,
) {
  var after = before
  after.turn(control, turn)
  for other in Control.all {
    is_at_end = before.notch(other) == if turn is :up { 20 } else { 0 }
    step = if other != control or is_at_end { 0 } else if turn is :up { 1 } else { -1 }
    expect after.notch(other) == before.notch(other) + step
  }
}

expect Controls { air: 0, return_pump: 0, discard: 0 }.watts() == 0
expect Controls {}.watts() == 30_000
expect Controls { air: 20, return_pump: 20, discard: 20 }.watts() == 84_000

test "each notch of a control costs more power, and no less than the notch before" {
  control = each(Control.all)
  var set = Controls { air: 0, return_pump: 0, discard: 0 }, least = 1
  for _ in 0..top_notch {
    before = set.watts()
    set.turn(control, :up)
    expect set.watts() - before >= least
    least = set.watts() - before
  }
}
