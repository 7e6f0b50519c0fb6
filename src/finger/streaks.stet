// How thick each streak of a finger's paint becomes when its size changes.
//
// A finger's rows aren't all stretched alike, so if each spot kept its own paint, an even coat
// would come out striped. Instead each streak keeps its own paint, and spreads it over the area
// that it's going to cover. None passes from one streak to another.

part of finger

// Returns how thick each spot's paint will be over its new area.
fn spread_streaks(take layer: List<Weights>, areas: [F64], radius: u8) -> List<Weights> {
  proved require layer.size == span(radius) * span(radius), areas.size == layer.size
  claim result.size == areas.size

  var is_found = List.filled(layer.size, false), streak = List<Int>()
  streak.reserve(layer.size)
  for start in 0..areas.size {
    if is_found[start] or layer[start].thickness() == 0.0 { continue }

    find_streak(start, layer, span(radius), edit is_found, edit streak)
    spread(streak, edit layer, areas)
  }

  layer
}

// Sets `streak` to the spots that can be reached from `start` with no sudden change of paint.
fn find_streak(
  start: Int,
  layer: [Weights],
  side: Int,
  edit is_found: [Bool],
  edit streak: List<Int>,
) {
  proved require 0 <= start < layer.size, is_found.size == layer.size
  proved require 1 <= side <= 511, layer.size == side * side
  claim every at in streak { 0 <= at < layer.size }

  streak.clear()
  streak.push(start)
  is_found[start] = true
  var done = 0
  while done < streak.size {
    invariant every at in streak { 0 <= at < layer.size }
    decreases is_found.count(found => not found) + streak.size - done

    at = streak[done]
    done += 1
    (color, column) = (layer[at], u32(at) % u32(side))
    if column > 0 { visit(at - 1, color, layer, edit is_found, edit streak) }
    if column < side - 1 { visit(at + 1, color, layer, edit is_found, edit streak) }
    if at >= side { visit(at - side, color, layer, edit is_found, edit streak) }
    if at + side < layer.size { visit(at + side, color, layer, edit is_found, edit streak) }
  }
}

// Adds a spot to the streak, if it's like the color beside it.
inline fn visit(
  at: Int,
  beside: Weights,
  layer: [Weights],
  edit is_found: [Bool],
  edit streak: List<Int>,
) {
  if not is_found[at] and layer[at].is_like(beside) {
    is_found[at] = true
    streak.push(at)
  }
}

// Makes a streak thicker or thinner, so that it has just as much of each primary over its new area.
fn spread(streak: [Int], edit layer: [Weights], areas: [F64]) {
  proved require areas.size == layer.size, every at in streak { 0 <= at < layer.size }

  var held = Weights {}
  for at in streak { held = held.plus(layer[at]) }

  // If the streak's hue varies, and one hue gains more area than another, no one scale suits both
  // primaries. Newton's method takes a round or two to put that right.
  var needed = paint_needed(streak, layer, areas)
  (hue, drop) = (held.hue(), ratio(F64(streak.size), held.thickness()))
  for round in 0..20 {
    (mean, is_first) = (needed.hue(), round == 0)
    if (hue - mean).abs() <= if is_first { drop } else { drop / 20.0 } { break }

    // Rounding makes a single mixture vary a little, and chasing that would make it lumpy.
    variance = hue_variance(streak, layer, areas, needed)
    if is_first and variance.sqrt() <= hue * (1.0 - hue) / 100.0 { break }

    tilt(streak, edit layer, mean, slope: ratio(hue - mean, variance))
    needed = paint_needed(streak, layer, areas)
  }

  red = ratio(held.red, needed.red)
  yellow = ratio(held.yellow, needed.yellow)
  blue = ratio(held.blue, needed.blue)
  for at in streak {
    edit color = layer[at]
    color = Weights { red: color.red * red, yellow: color.yellow * yellow, blue: color.blue * blue }
  }
}

// Returns the paint that it would take to cover a streak's new area at its present thickness.
fn paint_needed(streak: [Int], layer: [Weights], areas: [F64]) -> Weights {
  proved require areas.size == layer.size, every at in streak { 0 <= at < layer.size }

  var needed = Weights {}
  for at in streak { needed = needed.plus(layer[at].times(areas[at])) }
  needed
}

fn hue_variance(streak: [Int], layer: [Weights], areas: [F64], needed: Weights) -> F64 {
  proved require areas.size == layer.size, every at in streak { 0 <= at < layer.size }

  mean = needed.hue()
  var squares = 0.0
  for at in streak {
    distance = layer[at].hue() - mean
    squares += layer[at].thickness() * areas[at] * distance * distance
  }

  ratio(squares, needed.thickness())
}

// Moves a streak's mean hue without changing any spot's. The spots on one side of the mean get
// thicker, and the others thinner.
fn tilt(streak: [Int], edit layer: [Weights], mean: F64, slope: F64) {
  proved require every at in streak { 0 <= at < layer.size }

  for at in streak {
    // Unlike 1 + x, this is undone by an opposite tilt, so paint doesn't gather in one hue as the
    // size keeps changing.
    x = slope * (layer[at].hue() - mean)
    layer[at] = layer[at].times(x + (1.0 + x * x).sqrt())
  }
}
