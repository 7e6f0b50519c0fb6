// How thick each streak of a finger's paint becomes when its size changes.
//
// A finger's rows aren't all stretched alike, so if each spot kept its own paint, an even coat
// would come out striped. Instead each streak keeps its own paint, and spreads it over the area
// that it's going to cover. None passes from one streak to another.

part of finger

// Newton's method takes a round or two to correct a hue, so this is only to make sure that it ends.
const most_tilts = 20

// A hue that needs correcting is brought this many times closer than one that would be left alone.
const extra_precision = 20.0

// A streak is a single mixture if its proportions vary by no more than one part in this many.
const mixture_parts = 100.0

// Returns how thick each spot's paint will be over its new area.
fn spread_streaks(take layer: List<Weights>, areas: [F64], radius: u8) -> List<Weights> {
  proved require layer.size == span(radius) * span(radius), areas.size == layer.size
  claim result.size == areas.size

  var is_found = List.filled(layer.size, false), streak = List<Int>()
  streak.reserve(layer.size)
  for start in 0..areas.size {
    if is_found[start] or layer[start].thickness() == 0.0 { continue }

    find_streak(start, layer, span(radius), edit is_found, edit streak)
    held = paint_held(streak, layer)
    needed = correct_hue(streak, edit layer, areas, held)
    scale(streak, edit layer, held.divided_by(needed))
  }

  layer
}

// Sets `streak` to the spots that can be reached from `start` with no sudden change of paint.
fn find_streak(
  start: Int,
  layer: [Weights],
  side: Int,
  edit is_found: [Bool],
  edit streak: List<Int>,
) {
  proved require 0 <= start < layer.size, is_found.size == layer.size
  proved require 1 <= side <= 511, layer.size == side * side
  claim every at in streak { 0 <= at < layer.size }

  streak.clear()
  streak.push(start)
  is_found[start] = true
  var done = 0
  while done < streak.size {
    invariant every at in streak { 0 <= at < layer.size }
    decreases is_found.count(found => not found) + streak.size - done

    at = streak[done]
    done += 1
    (color, column) = (layer[at], u32(at) % u32(side))
    if column > 0 { visit(at - 1, color, layer, edit is_found, edit streak) }
    if column < side - 1 { visit(at + 1, color, layer, edit is_found, edit streak) }
    if at >= side { visit(at - side, color, layer, edit is_found, edit streak) }
    if at + side < layer.size { visit(at + side, color, layer, edit is_found, edit streak) }
  }
}

// Adds a spot to the streak, if it's like the color beside it.
inline fn visit(
  at: Int,
  beside: Weights,
  layer: [Weights],
  edit is_found: [Bool],
  edit streak: List<Int>,
) {
  if not is_found[at] and layer[at].is_like(beside) {
    is_found[at] = true
    streak.push(at)
  }
}

fn paint_held(streak: [Int], layer: [Weights]) -> Weights {
  proved require every at in streak { 0 <= at < layer.size }

  var held = Weights {}
  for at in streak { held = held.plus(layer[at]) }
  held
}

// Returns the paint that it would take to cover a streak's new area at its present thickness.
fn paint_needed(streak: [Int], layer: [Weights], areas: [F64]) -> Weights {
  proved require areas.size == layer.size, every at in streak { 0 <= at < layer.size }

  var needed = Weights {}
  for at in streak { needed = needed.plus(layer[at].times(areas[at])) }
  needed
}

// If a streak's hue varies, and one hue gains more area than another, no one scale suits both of
// its primaries. This tilts it until the paint that it needs has the hue of the paint that it
// holds. Returns the paint that it then needs.
fn correct_hue(streak: [Int], edit layer: [Weights], areas: [F64], held: Weights) -> Weights {
  proved require areas.size == layer.size, every at in streak { 0 <= at < layer.size }

  // One unit of paint on each spot would move the hue about this far.
  tolerance = ratio(F64(streak.size), held.thickness())
  hue = held.hue()
  var needed = paint_needed(streak, layer, areas)
  if (hue - needed.hue()).abs() <= tolerance { return needed }

  // Rounding makes a single mixture vary a little, and chasing that would make it lumpy.
  var variance = hue_variance(streak, layer, areas, needed)
  if variance.sqrt() <= hue * (1.0 - hue) / mixture_parts { return needed }

  for _ in 0..most_tilts {
    mean = needed.hue()
    tilt(streak, edit layer, mean, slope: ratio(hue - mean, variance))
    needed = paint_needed(streak, layer, areas)
    if (hue - needed.hue()).abs() <= tolerance / extra_precision { break }

    variance = hue_variance(streak, layer, areas, needed)
  }

  needed
}

fn hue_variance(streak: [Int], layer: [Weights], areas: [F64], needed: Weights) -> F64 {
  proved require areas.size == layer.size, every at in streak { 0 <= at < layer.size }

  mean = needed.hue()
  var squares = 0.0
  for at in streak {
    distance = layer[at].hue() - mean
    squares += layer[at].thickness() * areas[at] * distance * distance
  }

  ratio(squares, needed.thickness())
}

// Moves a streak's mean hue without changing any spot's. The spots on one side of the mean get
// thicker, and the others thinner.
fn tilt(streak: [Int], edit layer: [Weights], mean: F64, slope: F64) {
  proved require every at in streak { 0 <= at < layer.size }

  for at in streak {
    // Unlike 1 + x, this is undone by an opposite tilt, so paint doesn't gather in one hue as the
    // size keeps changing.
    x = slope * (layer[at].hue() - mean)
    layer[at] = layer[at].times(x + (1.0 + x * x).sqrt())
  }
}

// Makes a streak thicker or thinner, by a factor for each primary.
fn scale(streak: [Int], edit layer: [Weights], factors: Weights) {
  proved require every at in streak { 0 <= at < layer.size }

  for at in streak { layer[at] = layer[at].times_each(factors) }
}
