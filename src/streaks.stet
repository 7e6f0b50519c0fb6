// How thick each streak of a finger's paint becomes when its size changes.
//
// A finger's rows aren't all stretched alike, so if each spot kept its own paint, an even coat
// would come out striped. Instead each streak keeps its own paint, and spreads it over the area
// that it's going to cover. None passes from one streak to another.

part of finger

// Returns how thick each spot's paint will be over its new area.
fn spread_streaks(take layer: List<Weights>, areas: [F64], radius: u8) -> List<Weights> {
  proved require layer.size == span(radius) * span(radius), areas.size == layer.size
  claim result.size == areas.size

  var is_found = List.filled(layer.size, false), streak = List<Int>()
  for start in 0..areas.size {
    if is_found[start] or layer[start] == Weights {} { continue }

    find_streak(start, layer, span(radius), edit is_found, edit streak)
    spread(streak, edit layer, areas)
  }

  layer
}

// Sets `streak` to the spots that can be reached from `start` with no sudden change of paint.
fn find_streak(
  start: Int,
  layer: [Weights],
  side: Int,
  edit is_found: [Bool],
  edit streak: List<Int>,
) {
  proved require 0 <= start < layer.size, is_found.size == layer.size, 1 <= side <= 511
  claim every at in streak { 0 <= at < layer.size }

  streak.clear()
  streak.push(start)
  is_found[start] = true
  var done = 0
  while done < streak.size {
    decreases is_found.count(found => not found) + streak.size - done

    at = streak[done]
    done += 1
    column = at % side
    (left, right) =
      (if column > 0 { at - 1 } else { at }, if column < side - 1 { at + 1 } else { at })
    for next in [left, right, at - side, at + side] {
      if 0 <= next < layer.size and not is_found[next] and layer[next].is_like(layer[at]) {
        is_found[next] = true
        streak.push(next)
      }
    }
  }
}

// Neither has over twice as much of any primary as the other, as in a fingerprint's grooves.
fn Weights.is_like(self, other: Weights) -> Bool {
  is_close(@red, other.red) and is_close(@yellow, other.yellow) and is_close(@blue, other.blue)
}

fn is_close(a: F64, b: F64) -> Bool { a <= 2.0 * b and b <= 2.0 * a }

fn spread(streak: [Int], edit layer: [Weights], areas: [F64]) {
  proved require areas.size == layer.size, every at in streak { 0 <= at < layer.size }

  // At its old thickness, the streak would need this much paint.
  var held = Weights {}, needed = Weights {}
  for at in streak {
    held = held.plus(layer[at])
    needed = needed.plus(layer[at].times(areas[at]))
  }

  red = ratio(held.red, needed.red)
  yellow = ratio(held.yellow, needed.yellow)
  blue = ratio(held.blue, needed.blue)
  for at in streak {
    edit paint = layer[at]
    paint = Weights { red: paint.red * red, yellow: paint.yellow * yellow, blue: paint.blue * blue }
  }
}

fn ratio(amount: F64, total: F64) -> F64 {
  if total > 0.0 { amount / total } else { 0.0 }
}
