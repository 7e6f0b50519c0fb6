// Paint that a finger holds, but that its spots have no room for since it shrank.

import ./paint { Primary, Wet }

// Spare paint under one spot. `spot` is an index into the finger's load. As in a Wet, at least one
// of the three amounts has to be 0.
pub data Dab { spot: u32, red: u32 = 0, yellow: u32 = 0, blue: u32 = 0 }
  where red == 0 or yellow == 0 or blue == 0

pub spec fn Dab.amount(self, primary: Primary) -> Int {
  match primary {
    :red => @red
    :yellow => @yellow
    :blue => @blue
  }
}

pub spec fn spare_total(dabs: [Dab], primary: Primary) -> Int {
  dabs.sum(dab => dab.amount(primary))
}

pub fn Dab.is_empty(self) -> Bool { @red == 0 and @yellow == 0 and @blue == 0 }

// Moves as much of a dab onto a spot as fits, or none if that would make mud. It takes the same
// share of each primary, so that a full spot still has the dab's color.
pub inline fn Dab.feed(edit self, edit spot: Wet) {
  claim every primary: Primary {
    @amount(primary) + spot.amount(primary) == old (@amount(primary) + spot.amount(primary))
  }

  if (@red | spot.red) != 0 and (@yellow | spot.yellow) != 0 and (@blue | spot.blue) != 0 { return }

  room = u16.max_value() - max(spot.red, max(spot.yellow, spot.blue))
  most = max(@red, max(@yellow, @blue))
  (red, yellow, blue) = (part(@red, most, room), part(@yellow, most, room), part(@blue, most, room))
  @red -= red
  @yellow -= yellow
  @blue -= blue
  spot = Wet { red: spot.red + red, yellow: spot.yellow + yellow, blue: spot.blue + blue }
}

// Scales an amount down, if that's needed for `most` to fit in `room`.
fn part(amount: u32, most: u32, room: u16) -> u16 {
  proved require amount <= most
  claim result <= amount and result <= room

  if most <= room { u16(amount) } else { u16(u64(amount) * room / most) }
}
