// Wet and dry paint, and the two ways that it passes between a finger and one cell of the canvas.

pub type Primary = red | yellow | blue

// The wet paint in one cell of the canvas, or on one spot of a finger. At least one of the three
// amounts has to be 0.
pub data Wet { red: u16 = 0, yellow: u16 = 0, blue: u16 = 0 }
  where red == 0 or yellow == 0 or blue == 0

// All the paint that has dried in one cell of the canvas.
pub data Dry {
  red: u32 = 0,
  yellow: u32 = 0,
  blue: u32 = 0,
  // How the cell looked when it last dried. It's only for shading, and isn't more paint. The
  // amounts can't say that, since they add up every layer, and would come out brown.
  surface: Tint = Tint {},
}

// This isn't a Wet, because then each call from C would have to check the whole dry grid too.
pub data Tint { red: u16 = 0, yellow: u16 = 0, blue: u16 = 0 }

// Paint this thick hides what's under it.
export const opaque = 1024

// A fraction of some paint, where `whole` is all of it.
pub type Share = Int where 0 <= it <= whole
pub const whole = 65_536

pub fn Wet.amount(self, primary: Primary) -> Int {
  match primary {
    :red => @red
    :yellow => @yellow
    :blue => @blue
  }
}

pub fn Dry.amount(self, primary: Primary) -> Int {
  match primary {
    :red => @red
    :yellow => @yellow
    :blue => @blue
  }
}

spec fn Tint.amount(self, primary: Primary) -> Int {
  match primary {
    :red => @red
    :yellow => @yellow
    :blue => @blue
  }
}

pub spec fn wet_total(cells: [Wet], primary: Primary) -> Int {
  cells.sum(cell => cell.amount(primary))
}

pub spec fn lacks(cells: [Wet], primary: Primary) -> Bool {
  every cell in cells { cell.amount(primary) == 0 }
}

pub spec fn dry_total(cells: [Dry], primary: Primary) -> Int {
  cells.sum(cell => cell.amount(primary))
}

// Each cell's dry paint is as it was, or has more on top.
pub spec fn stays_put(before: [Dry], after: [Dry]) -> Bool {
  after.size == before.size and every at in 0..before.size {
    after[at] == before[at] or is_built_on(before[at], after[at])
  }
}

// Paint has dried in this cell, and none has left it. No more of a primary shows on its surface
// than showed before or has dried here since, so no color has come from another cell's dry paint.
spec fn is_built_on(before: Dry, after: Dry) -> Bool {
  after.red + after.yellow + after.blue > before.red + before.yellow + before.blue
    and every primary: Primary {
      gain = after.amount(primary) - before.amount(primary)
      gain >= 0 and after.surface.amount(primary) <= before.surface.amount(primary) + gain
    }
}

pub fn Wet.thickness(self) -> Int { Int(@red) + @yellow + @blue }

// Returns the color that's seen when this paint lies on a dry surface. Where the surface shows
// through, equal parts of the three primaries cancel, so they look pale and not brown.
pub fn Wet.over(self, surface: Tint) -> Wet {
  // Thick paint hides the surface, and thin paint on it is never more than opaque.
  claim if @thickness() >= opaque { result == self } else { result.thickness() <= opaque }
  claim every primary: Primary {
    result.amount(primary) <= @amount(primary) + surface.amount(primary)
  }

  uncovered = opaque - @thickness()
  underneath = Int(surface.red) + surface.yellow + surface.blue
  if uncovered <= 0 or underneath == 0 { return self }

  depth = max(underneath, opaque)
  red = @red + surface.red * uncovered / depth
  yellow = @yellow + surface.yellow * uncovered / depth
  blue = @blue + surface.blue * uncovered / depth
  mud = min(red, min(yellow, blue))
  Wet { red: u16(red - mud), yellow: u16(yellow - mud), blue: u16(blue - mud) }
}

// So a layer that's no thicker than opaque looks just the same once it has dried.
pub proof fn thin_paint_keeps_its_look(layer: Wet, under: Tint, surface: Tint) {
  require layer.thickness() <= opaque
  require every primary: Primary { surface.amount(primary) == layer.over(under).amount(primary) }
  claim Wet {}.over(surface) == layer.over(under)
}

spec fn would_be_mud(a: Wet, b: Wet) -> Bool {
  every primary: Primary { a.amount(primary) + b.amount(primary) > 0 }
}

// What happens to a cell's dry paint when a load lands there. If the load brings the third primary,
// all of the older paint dries, unless the dry layer is too full. Otherwise none does.
pub spec fn dries_as_needed(load: Wet, cell: Wet, before: Dry, after: Dry) -> Bool {
  if would_be_mud(load, cell) and has_room(before, cell) {
    every primary: Primary {
      after.amount(primary) == before.amount(primary) + cell.amount(primary)
    }
  } else {
    after == before
  }
}

spec fn has_room(dry: Dry, layer: Wet) -> Bool {
  every primary: Primary {
    dry.amount(primary) + layer.amount(primary) <= u32.max_value()
  }
}

fn clash(a: Wet, b: Wet) -> Bool {
  claim result == would_be_mud(a, b)

  (a.red | b.red) != 0 and (a.yellow | b.yellow) != 0 and (a.blue | b.blue) != 0
}

// Moves a share of a cell's wet paint onto a finger, unless that would make mud there. It rounds
// down, so a faint stain stays where it is, and isn't carried off to dry paint somewhere else.
pub fn pick_up(edit load: Wet, edit cell: Wet, share: Share) {
  claim every primary: Primary {
    load.amount(primary) + cell.amount(primary) == old (load.amount(primary) + cell.amount(primary))
  }

  if not clash(load, cell) { pour(edit cell, edit load, share, rounding: 0) }
}

// Moves a share of a finger's paint into a cell. If that would make mud, the cell's older paint
// dries first. It rounds up, so that a finger comes clean in the end.
pub fn lay(edit load: Wet, edit cell: Wet, edit dry: Dry, share: Share) {
  claim every primary: Primary {
    load.amount(primary) + cell.amount(primary) + dry.amount(primary)
      == old (load.amount(primary) + cell.amount(primary) + dry.amount(primary))
  }

  claim dry == old dry or is_built_on(old dry, dry)

  // What dries becomes the surface, with the look that it had over the old one.
  claim dry == old dry or every primary: Primary {
    dry.surface.amount(primary) == (old cell).over((old dry).surface).amount(primary)
  }

  // Paint dries exactly when that's needed to prevent mud.
  claim if share > 0 { dries_as_needed(old load, old cell, old dry, dry) } else { dry == old dry }

  // Each of the load's primaries does land, and stays wet, unless a full dry layer stops it.
  claim if share > 0 and (has_room(old dry, old cell) or not would_be_mud(old load, old cell)) {
    every primary: Primary { (old load).amount(primary) == 0 or cell.amount(primary) > 0 }
  }

  if share == 0 { return }
  if clash(load, cell) {
    // If the dry layer is too full to take the older paint, the new paint stays on the finger.
    dry = dry.topped_with(cell) else return
    cell = Wet {}
  }

  pour(edit load, edit cell, share, rounding: whole - 1)
}

// Returns none if an amount would be too large to store.
fn Dry.topped_with(self, layer: Wet) -> Dry? {
  Wet { red, yellow, blue } = layer.over(@surface)
  Dry {
    red: try @red.checked_add(layer.red),
    yellow: try @yellow.checked_add(layer.yellow),
    blue: try @blue.checked_add(layer.blue),
    surface: Tint { red, yellow, blue },
  }
}

// Moves a share of each primary. What doesn't fit stays behind.
inline fn pour(edit from: Wet, edit to: Wet, share: Share, rounding: Int) {
  proved require not would_be_mud(from, to), 0 <= rounding < whole

  red = portion(from.red, to.red, share, rounding)
  yellow = portion(from.yellow, to.yellow, share, rounding)
  blue = portion(from.blue, to.blue, share, rounding)
  from = Wet { red: from.red - red, yellow: from.yellow - yellow, blue: from.blue - blue }
  to = Wet { red: to.red + red, yellow: to.yellow + yellow, blue: to.blue + blue }
}

fn portion(from: u16, to: u16, share: Share, rounding: Int) -> u16 {
  proved require 0 <= rounding < whole
  claim result <= from and result <= u16.max_value() - to

  u16(min((Int(from) * share + rounding) / whole, Int(u16.max_value() - to)))
}
