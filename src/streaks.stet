// How thick each streak of a finger's paint becomes when its size changes.
//
// A finger's rows aren't all stretched alike, so if each spot kept its own paint, an even coat
// would come out striped. Instead each streak keeps its own paint, and spreads it over the area
// that it's going to cover. None passes from one streak to another.

part of finger

// Turns each spot's amount of paint into the thickness that it will have over its new area.
fn spread_streaks(edit picture: [Weights], areas: [F64], radius: u8) {
  proved require picture.size == span(radius) * span(radius), areas.size == picture.size

  var is_found = List.filled(picture.size, false), streak = List<Int>()
  for start in 0..picture.size {
    if is_found[start] or picture[start] == Weights {} { continue }

    find_streak(start, picture, span(radius), edit is_found, edit streak)
    spread(streak, edit picture, areas)
  }
}

// Sets `streak` to the spots that can be reached from `start` with no sudden change of paint.
fn find_streak(
  start: Int,
  picture: [Weights],
  side: Int,
  edit is_found: [Bool],
  edit streak: List<Int>,
) {
  proved require 0 <= start < picture.size, is_found.size == picture.size, 1 <= side <= 511
  claim every at in streak { 0 <= at < picture.size }

  streak.clear()
  streak.push(start)
  is_found[start] = true
  var done = 0
  while done < streak.size {
    decreases is_found.count(found => not found) + streak.size - done

    at = streak[done]
    done += 1
    column = at % side
    (left, right) =
      (if column > 0 { at - 1 } else { at }, if column < side - 1 { at + 1 } else { at })
    for next in [left, right, at - side, at + side] {
      if 0 <= next < picture.size and not is_found[next] and picture[next].is_like(picture[at]) {
        is_found[next] = true
        streak.push(next)
      }
    }
  }
}

// Neither has over twice as much of any primary as the other, as in a fingerprint's grooves.
fn Weights.is_like(self, other: Weights) -> Bool {
  is_close(@red, other.red) and is_close(@yellow, other.yellow) and is_close(@blue, other.blue)
}

fn is_close(a: F64, b: F64) -> Bool { a <= 2.0 * b and b <= 2.0 * a }

fn spread(streak: [Int], edit picture: [Weights], areas: [F64]) {
  proved require areas.size == picture.size, every at in streak { 0 <= at < picture.size }

  // At its old thickness, the streak would need this much paint.
  var held = Weights {}, needed = Weights {}
  for at in streak {
    held = held.plus(picture[at])
    needed = needed.plus(picture[at].times(areas[at]))
  }

  red = ratio(held.red, needed.red)
  yellow = ratio(held.yellow, needed.yellow)
  blue = ratio(held.blue, needed.blue)
  for at in streak {
    edit paint = picture[at]
    paint = Weights { red: paint.red * red, yellow: paint.yellow * yellow, blue: paint.blue * blue }
  }
}

fn ratio(amount: F64, total: F64) -> F64 {
  if total > 0.0 { amount / total } else { 0.0 }
}
