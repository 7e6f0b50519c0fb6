// What rounding does to a dry surface that shows through thin paint, and to paint that's poured.

part of paint

// The surface fills no more than the uncovered part, and if the surface is solid, nearly all of
// that.
proof fn surface_shows_through(surface: Tint, uncovered: Int, depth: Int) {
  require 0 < uncovered <= opaque, depth == max(surface.thickness(), opaque)

  spec red = surface.red * uncovered / depth
  spec yellow = surface.yellow * uncovered / depth
  spec blue = surface.blue * uncovered / depth
  spec mud = min(surface.red, min(surface.yellow, surface.blue))
  spec color = surface.thickness() - 3 * mud
  claim red + yellow + blue <= uncovered
  claim if surface.is_solid() {
    16 * (color * uncovered / depth + 1) >= 15 * uncovered
      and 16 * (red + yellow + blue - 3 * min(red, min(yellow, blue)) + 3) >= 15 * uncovered
  }

  if surface.is_solid() {
    prove 16 * color * uncovered >= 15 * depth * uncovered
    prove min(red, min(yellow, blue)) <= mud * uncovered / depth
  }
}

// Two amounts that are scaled down alike, to within a unit, lean the same way and no further.
proof fn scaling_keeps_color(
  a: Int,
  b: Int,
  new_a: Int,
  new_b: Int,
  times: Int,
  over: Int,
  p: Int,
  q: Int,
) {
  require 0 <= times <= over, over > 0, p >= 0, q >= 0
  require -over <= new_a * over - a * times <= over, -over <= new_b * over - b * times <= over

  spec was = lean(a, b, p, q)
  spec now = lean(new_a, new_b, p, q)
  claim min(was, 0) - p - q <= now <= max(was, 0) + p + q

  prove -over * q <= (new_a * over - a * times) * q <= over * q
  prove -over * p <= (new_b * over - b * times) * p <= over * p
}

spec fn poured(from: Wet, to: Wet, share: Int, rounding: Rounding, primary: Primary) -> Int {
  to.amount(primary) + (from.amount(primary) * share + rounding.bias) / whole
}

// A pour scales twice: once for the share that moves, and once for what fits.
proof fn pouring_keeps_color(
  from: Wet,
  to: Wet,
  left: Wet,
  kept: Wet,
  share: Share,
  rounding: Rounding,
  mixture: Wet,
  a: Primary,
  b: Primary,
) {
  spec most = max(
    full,
    max(
      poured(from, to, share, rounding, :red),
      max(poured(from, to, share, rounding, :yellow), poured(from, to, share, rounding, :blue)),
    ),
  )

  require every primary: Primary {
    -most <= kept.amount(primary) * most - poured(from, to, share, rounding, primary) * full <= most
      and left.amount(primary) + kept.amount(primary) == from.amount(primary) + to.amount(primary)
  }

  spec limit =
    off_color(from, mixture, a, b) + off_color(to, mixture, a, b) + 2 * mixture.thickness()
  claim off_color(left, mixture, a, b) <= limit and off_color(kept, mixture, a, b) <= limit

  (p, q) = (mixture.amount(a), mixture.amount(b))
  (mixed_a, mixed_b) = (poured(from, to, share, rounding, a), poured(from, to, share, rounding, b))
  (moved_a, moved_b) = (mixed_a - to.amount(a), mixed_b - to.amount(b))
  scaling_keeps_color(from.amount(a), from.amount(b), moved_a, moved_b, share, whole, p, q)
  scaling_keeps_color(mixed_a, mixed_b, kept.amount(a), kept.amount(b), full, most, p, q)
}
