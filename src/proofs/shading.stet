// Why no pixel looks muddy. Every flat color is vivid, and no light can dull a vivid color that
// far. Likewise, paint that hides the paper has a strong color, which no light can bleach. The last
// part shows that the lights miss no ridge.

part of shading

// The darker a color is, the further it is from gray. And unless it's bright, it's well away from
// the warm colors, which are the ones that darken to brown.
spec fn is_vivid(color: Pixel) -> Bool {
  is_cool = color.green - color.red >= 8 or color.blue - color.green >= 8
  color.low() <= highest_low(color.high()) and (color.high() >= 219 or is_cool)
}

// How high a vivid color's lowest channel can be.
spec fn highest_low(high: Int) -> Int {
  if high >= 239 { high } else { high - min((3 * (244 - high) + 1) / 2, 100) }
}

// The least that's seen of any coat on a solid surface, and the part of the paper that it covers.
const nearly_opaque = 956
const nearly_covered = nearly_opaque * 256 / opaque

spec fn is_strong(color: Pixel) -> Bool { is_bright(color) and color.low() <= 104 }

spec fn are_neighbors(secondary: Pixel, primary: Pixel) -> Bool {
  (secondary == orange and (primary == red or primary == yellow))
    or (secondary == green and (primary == yellow or primary == blue))
    or (secondary == purple and (primary == blue or primary == red))
}

// This covers every hue at every thickness, so a change to the palette is checked too.
proof fn mixture_is_vivid(secondary: Pixel, primary: Pixel, lean: Int, cover: Int) {
  require are_neighbors(secondary, primary)
  require 0 <= lean <= 256, 0 <= cover <= 256
  claim is_vivid(on_paper(secondary, primary, lean, cover)) by { cases cover }
}

proof fn thick_mixture_is_strong(secondary: Pixel, primary: Pixel, lean: Int, cover: Int) {
  require are_neighbors(secondary, primary)
  require 0 <= lean <= 256, 0 <= cover <= 256
  claim if cover >= nearly_covered { is_strong(on_paper(secondary, primary, lean, cover)) }
}

proof fn shine_is_clean(color: Pixel, part: Int) {
  require 0 <= part <= brightest
  claim if is_vivid(color) { not looks_muddy(blend(color, white, part)) }
  claim if is_strong(color) { not looks_white(blend(color, white, part)) }
}

proof fn shadow_is_clean(color: Pixel, part: Int) {
  require 0 <= part <= darkest
  claim if is_strong(color) { not looks_white(blend(color, shadow_of(color), part)) }
  claim if is_vivid(color) { not looks_muddy(blend(color, shadow_of(color), part)) }

  // A cool color stays cool, in either of the two ways.
  shadow_keeps_order(color.red, color.green, part)
  shadow_keeps_order(color.green, color.blue, part)
  if is_vivid(color) {
    (high, limit) = (color.high(), u8(highest_low(color.high())))
    shadow_keeps_order(color.low(), limit, part)
    shadow_keeps_channels_apart(high, limit, part)
  }
}

spec fn shadowed(channel: u8, part: Int) -> Int {
  if 0 <= part <= 256 { blend_channel(channel, squared(channel), part) } else { 0 }
}

proof fn shadow_keeps_order(a: u8, b: u8, part: Int) {
  require 0 <= part <= darkest
  claim if a <= b { shadowed(a, part) <= shadowed(b, part) }
  claim if a + 8 <= b { shadowed(a, part) < shadowed(b, part) }
}

proof fn shadow_keeps_channels_apart(high: u8, low: u8, part: Int) {
  require 0 <= part <= darkest, low == highest_low(high)
  claim not is_gray(shadowed(high, part), shadowed(low, part))
  claim if high >= 219 { shadowed(high, part) >= 200 }
}

// A ridge has two faces that slope opposite ways. Whichever way it runs, one of them gets the light
// that its steepness calls for, up to a limit. And no face gets more than it would if it were
// turned toward the top left.
pub proof fn ridges_show_in_every_direction(left: u32, above: u32, right: u32, below: u32) {
  spec across = max(left, right) - min(left, right)
  spec down = max(above, below) - min(above, below)
  spec depth = left + above + right + below + 4 * opaque
  spec face = slope_to_light(left, above, right, below)
  spec other_face = slope_to_light(right, below, left, above)
  claim max(face, other_face) >= min(max(across, down) * 512 / depth - 1, 36)
  claim face
    <= slope_to_light(min(left, right), min(above, below), max(left, right), max(above, below))

  slopes_add_up(across, down, depth)
  slopes_add_up(max(across, down) - min(across, down), min(across, down), depth)
}

proof fn slopes_add_up(a: Int, b: Int, depth: Int) {
  require a >= 0, b >= 0, depth > 0
  claim 0 <= (a + b) * 512 / depth - a * 512 / depth - b * 512 / depth <= 1
  claim -a * 512 / depth == -(a * 512 / depth) <= 0
}
