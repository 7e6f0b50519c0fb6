// The color that's seen when thin wet paint lies on dry. Where the two would make mud, its hue goes
// round the color wheel from one to the other.

part of paint

// Dry paint that hides the paper. Rounding can leave a surface a little short of opaque when thin
// layers dry on it, so this takes in one that covers 15/16, and it then stays that way.
pub spec fn Tint.is_solid(self) -> Bool {
  canceled = 3 * min(@red, min(@yellow, @blue))
  16 * (@thickness() - canceled) >= 15 * max(@thickness(), opaque)
}

// Returns the color that's seen when this paint lies on a dry surface. Where the surface shows
// through, the two mix, or if that would make mud, meet at a hue between them.
pub inline fn Wet.over(self, surface: Tint) -> Wet {
  // Thick paint hides the surface, and thin paint on it is never more than opaque.
  claim if @thickness() >= opaque { result == self } else { result.thickness() <= opaque }

  // Nothing shows that isn't there, unless the hue has to go round by way of other colors.
  claim result.thickness() <= @thickness() + surface.thickness()
  claim every primary: Primary { @amount(primary) + surface.amount(primary) > 0 }
    or every primary: Primary {
      result.amount(primary) <= @amount(primary) + surface.amount(primary)
    }

  // No coat lets more of the paper show through a solid surface, beyond rounding.
  claim if surface.is_solid() { 16 * (result.thickness() + 3) >= 15 * opaque + @thickness() }

  uncovered = opaque - @thickness()
  if uncovered <= 0 or surface.thickness() == 0 { return self }

  depth = max(surface.thickness(), opaque)
  proof surface_shows_through(surface, uncovered, depth)
  under = without_mud(surface.red, surface.yellow, surface.blue)
  if clash(self, under) { return @round_the_wheel(under, uncovered, depth) }

  without_mud(
    u16(@red + surface.red * uncovered / depth),
    u16(@yellow + surface.yellow * uncovered / depth),
    u16(@blue + surface.blue * uncovered / depth),
  )
}

// Cancels equal parts of the three primaries. Only a surface that the game wrote can have any.
fn without_mud(red: u16, yellow: u16, blue: u16) -> Wet {
  mud = min(red, min(yellow, blue))
  Wet { red: red - mud, yellow: yellow - mud, blue: blue - mud }
}

// On the color wheel, red is at 0, yellow at 1, blue at 2 and red again at 3. A mixture's hue is
// the mean of its units' places, and this is their sum.
fn Wet.hue_sum(self) -> Int {
  Int(@yellow) + 2 * Int(@blue) + if @blue > 0 { 3 * Int(@red) } else { 0 }
}

// Returns the nearest of red, orange, yellow, green, blue, purple and red again, from 0 to 6.
fn Wet.nearest_color(self) -> Int {
  proved require @thickness() > 0

  (4 * @hue_sum() + @thickness()) / (2 * @thickness())
}

// Returns the mean hue of this paint and of the `uncovered / depth` of `under` that shows through
// it, as thick as both together.
fn Wet.round_the_wheel(self, under: Wet, uncovered: Int, depth: Int) -> Wet {
  proved require would_be_mud(self, under), 0 < uncovered == opaque - @thickness()
  proved require under.thickness() <= depth
  claim result.thickness() == @thickness() + under.thickness() * uncovered / depth

  // The way round has to switch somewhere. Going by the nearest of six colors, and not by the exact
  // hues, keeps that away from primaries and even mixtures, where it would speckle a trail.
  apart = @nearest_color() - under.nearest_color()
  laps = if apart >= 3 { -1 } else if apart < -3 { 1 } else { 0 }

  with_hue(
    @hue_sum() + 3 * laps * @thickness() + under.hue_sum() * uncovered / depth,
    @thickness() + under.thickness() * uncovered / depth,
  )
}

// Returns paint this thick, whose `hue_sum` is the given one, give or take whole laps of the wheel.
fn with_hue(hue_sum: Int, thickness: Int) -> Wet {
  proved require 0 < thickness <= opaque
  claim result.thickness() == thickness

  next = u16(hue_sum.floor_mod(thickness))
  first = u16(thickness) - next
  match hue_sum.floor_div(thickness).floor_mod(3) {
    0 => Wet { red: first, yellow: next }
    1 => Wet { yellow: first, blue: next }
    else => Wet { blue: first, red: next }
  }
}

// So a layer that's no thicker than opaque looks just the same once it has dried.
pub proof fn thin_paint_keeps_its_look(layer: Wet, under: Tint, surface: Tint) {
  require layer.thickness() <= opaque
  require every primary: Primary { surface.amount(primary) == layer.over(under).amount(primary) }
  claim Wet {}.over(surface) == layer.over(under)
}
