// How much of a dry surface shows through thin paint, once it's rounded down.

part of paint

// It fills no more than the uncovered part, and if the surface is solid, nearly all of that.
proof fn surface_shows_through(surface: Tint, uncovered: Int, depth: Int) {
  require 0 < uncovered <= opaque, depth == max(surface.thickness(), opaque)

  spec red = surface.red * uncovered / depth
  spec yellow = surface.yellow * uncovered / depth
  spec blue = surface.blue * uncovered / depth
  spec mud = min(surface.red, min(surface.yellow, surface.blue))
  spec color = surface.thickness() - 3 * mud
  claim red + yellow + blue <= uncovered
  claim if surface.is_solid() {
    16 * (color * uncovered / depth + 1) >= 15 * uncovered
      and 16 * (red + yellow + blue - 3 * min(red, min(yellow, blue)) + 3) >= 15 * uncovered
  }

  if surface.is_solid() {
    prove 16 * color * uncovered >= 15 * depth * uncovered
    prove min(red, min(yellow, blue)) <= mud * uncovered / depth
  }
}
