// Paint that waits under a finger's spots after a change of size, either because a spot had no room
// for it, or because it would have made mud there.

import ./paint { Amounts, Primary, Wet }

// Spare paint under one spot. `spot` is an index into the finger's load. As in a Wet, at least one
// of the three amounts has to be 0.
pub data Dab { spot: u32, red: u32 = 0, yellow: u32 = 0, blue: u32 = 0 }
  where red == 0 or yellow == 0 or blue == 0

// Spare paint fills a spot only this far, which leaves it room to pick paint up.
const fill_line = 57_000

pub spec fn Dab.amount(self, primary: Primary) -> Int {
  match primary {
    :red => @red
    :yellow => @yellow
    :blue => @blue
  }
}

pub spec fn spare_total(dabs: [Dab], primary: Primary) -> Int {
  dabs.sum(dab => dab.amount(primary))
}

// The amounts aren't negative, and are no more than a list of dabs could hold.
pub spec fn is_stowable(amounts: Amounts) -> Bool {
  every primary: Primary { 0 <= amounts.amount(primary) <= 1 << 90 }
}

pub fn Dab.is_empty(self) -> Bool { @red == 0 and @yellow == 0 and @blue == 0 }

// Moves as much of a dab onto a spot as fits, or none if that would make mud. It takes the same
// share of each primary, so that a full spot still has the dab's color.
pub inline fn Dab.feed(edit self, edit spot: Wet) {
  claim every primary: Primary {
    @amount(primary) + spot.amount(primary) == old (@amount(primary) + spot.amount(primary))
  }

  if spot.clashes_with(@red, @yellow, @blue) { return }

  level = max(spot.red, max(spot.yellow, spot.blue))
  if level >= fill_line { return }

  room = fill_line - level
  most = max(@red, max(@yellow, @blue))
  (red, yellow, blue) = (part(@red, most, room), part(@yellow, most, room), part(@blue, most, room))
  @red -= red
  @yellow -= yellow
  @blue -= blue
  spot = Wet { red: spot.red + red, yellow: spot.yellow + yellow, blue: spot.blue + blue }
}

// Scales an amount down, if that's needed for `most` to fit in `room`.
fn part(amount: u32, most: u32, room: u16) -> u16 {
  proved require amount <= most
  claim result <= amount and result <= room

  if most <= room { u16(amount) } else { u16(u64(amount) * room / most) }
}

// Puts paint on a spot, and keeps as spare what doesn't fit or would make mud there.
pub inline fn stow(amounts: Amounts, at: u32, edit spot: Wet, edit dabs: List<Dab>) {
  proved require is_stowable(amounts)
  claim every primary: Primary {
    spot.amount(primary) + spare_total(dabs, primary)
      == old (spot.amount(primary) + spare_total(dabs, primary)) + amounts.amount(primary)
  }

  claim every dab in dabs { dab.spot == at or (old dabs).has(dab) }
  claim amounts != Amounts {} or dabs == old dabs

  // A change of size keeps clashing colors apart, so its shares aren't mud. But it ends by stowing
  // whatever its floats left over of each primary. That's nearly always nothing, but could be all
  // three, which no dab can hold.
  if amounts.is_mud() {
    stow_color(Amounts { ..amounts, blue: 0 }, at, edit spot, edit dabs)
    stow_color(Amounts { blue: amounts.blue }, at, edit spot, edit dabs)
  } else {
    stow_color(amounts, at, edit spot, edit dabs)
  }
}

inline fn stow_color(color: Amounts, at: u32, edit spot: Wet, edit dabs: List<Dab>) {
  proved require is_stowable(color), not color.is_mud()
  claim every primary: Primary {
    spot.amount(primary) + spare_total(dabs, primary)
      == old (spot.amount(primary) + spare_total(dabs, primary)) + color.amount(primary)
  }

  claim every dab in dabs { dab.spot == at or (old dabs).has(dab) }
  claim color != Amounts {} or dabs == old dabs

  // Most colors go whole onto a blank spot.
  if spot == Wet {} and max(color.red, max(color.yellow, color.blue)) <= fill_line {
    spot = Wet { red: u16(color.red), yellow: u16(color.yellow), blue: u16(color.blue) }
    return
  }

  // It takes several dabs if a very wide finger has shrunk to a very narrow one.
  var left = copy color
  loop {
    invariant every primary: Primary {
      spot.amount(primary) + spare_total(dabs, primary) + left.amount(primary)
        == old (spot.amount(primary) + spare_total(dabs, primary)) + color.amount(primary)
    }

    decreases left.red + left.yellow + left.blue

    most = max(left.red, max(left.yellow, left.blue))
    (red, yellow, blue) =
      (dab_part(left.red, most), dab_part(left.yellow, most), dab_part(left.blue, most))
    var dab = Dab { spot: at, red, yellow, blue }
    dab.feed(edit spot)
    if not dab.is_empty() { dabs.push(dab) }
    if most <= u32.max_value() { return }

    left = Amounts { red: left.red - red, yellow: left.yellow - yellow, blue: left.blue - blue }
  }
}

// Scales an amount down, if that's needed for `most` to fit in a dab.
fn dab_part(amount: i128, most: i128) -> u32 {
  proved require 0 <= amount <= most <= 1 << 90
  claim result <= amount and (result == amount or most > u32.max_value())
  claim amount < most or result == min(most, u32.max_value())

  if most <= u32.max_value() { u32(amount) } else { u32(amount * u32.max_value() / most) }
}
