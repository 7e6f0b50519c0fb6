// Moving a share of some wet paint, without changing its color.

part of paint

// A fraction of some paint, where `whole` is all of it.
pub type Share = Int where 0 <= it <= whole
pub const whole = 65_536

// Which way a share of some paint goes to whole units. `bias` is added to it before it's divided.
table Rounding | bias: Int {
  down         | 0
  up           | whole - 1
}

// The most of a primary that a spot or a cell can hold.
const full = 65_535

// Moves a share of each primary. If that's too much for `to`, it mixes in all the same, and the
// excess spills back in the mixed color.
inline fn pour(edit from: Wet, edit to: Wet, share: Share, rounding: Rounding) {
  proved require not would_be_mud(from, to)

  // However thick they are, neither ends further from a mixture's color than the two were between
  // them, but for the rounding.
  claim every mixture: Wet, a: Primary, b: Primary {
    limit =
      old (off_color(from, mixture, a, b) + off_color(to, mixture, a, b)) + 2 * mixture.thickness()
    off_color(from, mixture, a, b) <= limit and off_color(to, mixture, a, b) <= limit
  } by {
    pouring_keeps_color(old from, old to, from, to, share, rounding, mixture, a, b)
  }

  var red = to.red + portion(from.red, share, rounding)
  var yellow = to.yellow + portion(from.yellow, share, rounding)
  var blue = to.blue + portion(from.blue, share, rounding)
  most = max(red, max(yellow, blue))
  if most > full {
    (red, yellow, blue) = (fit(red, most), fit(yellow, most), fit(blue, most))
  }

  from = Wet {
    red: u16(Int(from.red) + to.red - red),
    yellow: u16(Int(from.yellow) + to.yellow - yellow),
    blue: u16(Int(from.blue) + to.blue - blue),
  }

  to = Wet { red: u16(red), yellow: u16(yellow), blue: u16(blue) }
}

fn portion(amount: u16, share: Share, rounding: Rounding) -> Int {
  claim 0 <= result <= amount

  (Int(amount) * share + rounding.bias) / whole
}

// Scales an amount down, to the nearest unit, so that `most` would be just full.
fn fit(amount: Int, most: Int) -> Int {
  proved require 0 <= amount <= most, full < most <= 2 * full
  claim 0 <= result <= min(amount, full) and amount - result <= most - full
  claim result > 0 or amount == 0

  (amount * full + most / 2) / most
}

// Returns how far some paint's color is from a mixture's, in two primaries. It's 0 if they're in
// the same proportion, and one unit of either changes it by no more than the mixture's thickness.
spec fn off_color(paint: Wet, mixture: Wet, a: Primary, b: Primary) -> Int {
  off = lean(paint.amount(a), paint.amount(b), mixture.amount(a), mixture.amount(b))
  max(off, -off)
}

spec fn lean(a: Int, b: Int, parts_of_a: Int, parts_of_b: Int) -> Int {
  a * parts_of_b - b * parts_of_a
}
