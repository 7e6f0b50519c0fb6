// A change of a finger's size, which has three steps:
// 1. stretch.stet links each old spot to the new ones in its place.
// 2. streaks.stet works out how thick each streak has to be over its new area. That makes a picture
//    of the new finger, in amounts that have fractions.
// 3. This file deals the paint out by that picture, in whole units, so that none is made or lost.

part of finger

// Returns the finger at another size, with the same paint stretched or shrunk to cover it.
pub fn Finger.resized(self, radius: u8) -> Finger {
  // The claim on a tap calls this too, and would otherwise only assume that it returns.
  claim terminates
  claim never panics

  claim result.radius == radius
  claim every primary: Primary { result.amount(primary) == @amount(primary) }

  claim every primary: Primary { result.lacks(primary) == @lacks(primary) }

  // A clean finger becomes just like one that was made at that size.
  claim if every primary: Primary { @lacks(primary) } { result == Finger.new(radius) }

  picture = @stretched_picture(radius)
  held = @held()
  var red = Ration { left: held.red }, yellow = Ration { left: held.yellow }
  var blue = Ration { left: held.blue }
  var load = List.filled(picture.spots, Wet {}), spare = List<Dab>()
  for layer in picture.layers {
    invariant is_shared_out(held, red, yellow, blue, load, spare)

    for at, weights in layer {
      invariant is_shared_out(held, red, yellow, blue, load, spare)

      if weights == Weights {} { continue }

      share = Amounts {
        red: red.draw(weights.red),
        yellow: yellow.draw(weights.yellow),
        blue: blue.draw(weights.blue),
      }

      stow(share, u32(at), edit load[at], edit spare)
    }
  }

  // The weights are floats, so nothing is left to their rounding: the center takes what remains.
  rest = Amounts { red: red.left, yellow: yellow.left, blue: blue.left }
  center = spot_at(radius, 0, 0)
  stow(rest, u32(center), edit load[center], edit spare)

  pace = if held == Amounts {} { none } else { @pace }

  // allow(slow-guard): One more pass over the spare paint is little beside making it.
  tip = Finger { radius, load, spare, pace }
  proof @lacks_if_it_has_none()
  proof tip.lacks_if_it_has_none()
  tip
}

// All of the paint that was held is on the new spots, under them, or still to be drawn.
spec fn is_shared_out(
  held: Amounts,
  red: Ration,
  yellow: Ration,
  blue: Ration,
  load: [Wet],
  spare: [Dab],
) -> Bool {
  left = Amounts { red: red.left, yellow: yellow.left, blue: blue.left }
  every primary: Primary {
    wet_total(load, primary) + spare_total(spare, primary) + left.amount(primary)
      == held.amount(primary)
  }
    and every dab in spare { dab.spot < load.size }
    and (held != Amounts {} or spare.size == 0)
}

// Returns all the paint that's on the finger.
fn Finger.held(self) -> Amounts {
  claim is_stowable(result)
  claim every primary: Primary { result.amount(primary) == @amount(primary) }

  var held = Amounts {}
  for at, spot in @load {
    invariant every primary: Primary {
      held.amount(primary) == wet_total(@load[..at], primary) and held.amount(primary) <= at << 16
    }

    held.add(spot)
  }

  for at, dab in @spare {
    invariant every primary: Primary {
      held.amount(primary) == wet_total(@load, primary) + spare_total(@spare[..at], primary)
        and 0 <= held.amount(primary) <= (@load.size + at) << 32
    }

    held = held.plus(Amounts { red: dab.red, yellow: dab.yellow, blue: dab.blue })
  }

  held
}

// Deals out one primary in whole units. What one share loses in the rounding is owed to the next.
data Ration { left: i128, owed: F64 = 0.5 } where left >= 0

inline fn Ration.draw(edit self, amount: F64) -> i128 {
  if amount == 0.0 { return 0 }

  @owed += amount
  due = @owed.to_int_clamped(low: 0)
  @owed -= F64(due)
  share = min(i128(due), @left)
  @left -= share
  share
}

proof fn Finger.lacks_if_it_has_none(self) {
  claim every primary: Primary { @lacks(primary) == (@amount(primary) == 0) }
}
