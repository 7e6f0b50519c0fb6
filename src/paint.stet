// Wet and dry paint, and how it passes between a finger and one cell of the canvas.

pub type Primary = red | yellow | blue

// The wet paint in one cell of the canvas, or on one spot of a finger. At least one of the three
// amounts has to be 0.
pub data Wet { red: u16 = 0, yellow: u16 = 0, blue: u16 = 0 }
  where red == 0 or yellow == 0 or blue == 0

// All the paint that has dried in one cell of the canvas.
pub data Dry {
  red: u32 = 0,
  yellow: u32 = 0,
  blue: u32 = 0,
  // How the cell looked when its older paint last dried. It's only for shading, and isn't more
  // paint. The amounts can't say that, since they add up every layer, and would come out brown.
  surface: Tint = Tint {},
}

// This isn't a Wet, because then each call from C would have to check the whole dry grid too.
pub data Tint { red: u16 = 0, yellow: u16 = 0, blue: u16 = 0 }

// Paint this thick hides what's under it.
export const opaque = 1024

// A fraction of some paint, where `whole` is all of it.
pub type Share = Int where 0 <= it <= whole
pub const whole = 65_536

// Where all three primaries meet, one is a trace if the cell and the spot have no more than this.
const trace_in_cell = 80
const trace_on_spot = 640

pub fn Wet.amount(self, primary: Primary) -> Int {
  match primary {
    :red => @red
    :yellow => @yellow
    :blue => @blue
  }
}

pub fn Dry.amount(self, primary: Primary) -> Int {
  match primary {
    :red => @red
    :yellow => @yellow
    :blue => @blue
  }
}

spec fn Tint.amount(self, primary: Primary) -> Int {
  match primary {
    :red => @red
    :yellow => @yellow
    :blue => @blue
  }
}

pub spec fn wet_total(cells: [Wet], primary: Primary) -> Int {
  cells.sum(cell => cell.amount(primary))
}

pub spec fn lacks(cells: [Wet], primary: Primary) -> Bool {
  every cell in cells { cell.amount(primary) == 0 }
}

pub spec fn dry_total(cells: [Dry], primary: Primary) -> Int {
  cells.sum(cell => cell.amount(primary))
}

// Each cell's dry paint is as it was, or has more on top.
pub spec fn stays_put(before: [Dry], after: [Dry]) -> Bool {
  after.size == before.size and every at in 0..before.size {
    after[at] == before[at] or is_built_on(before[at], after[at])
  }
}

// Paint has dried in this cell, and none has left it. No more of a primary shows on its surface
// than showed before or has dried here since, so no color has come from another cell's dry paint.
spec fn is_built_on(before: Dry, after: Dry) -> Bool {
  after.red + after.yellow + after.blue > before.red + before.yellow + before.blue
    and every primary: Primary {
      gain = after.amount(primary) - before.amount(primary)
      gain >= 0 and after.surface.amount(primary) <= before.surface.amount(primary) + gain
    }
}

pub fn Wet.thickness(self) -> Int { Int(@red) + @yellow + @blue }

// Returns the color that's seen when this paint lies on a dry surface. Where the surface shows
// through, equal parts of the three primaries cancel, so they look pale and not brown.
pub fn Wet.over(self, surface: Tint) -> Wet {
  // Thick paint hides the surface, and thin paint on it is never more than opaque.
  claim if @thickness() >= opaque { result == self } else { result.thickness() <= opaque }
  claim every primary: Primary {
    result.amount(primary) <= @amount(primary) + surface.amount(primary)
  }

  uncovered = opaque - @thickness()
  underneath = Int(surface.red) + surface.yellow + surface.blue
  if uncovered <= 0 or underneath == 0 { return self }

  depth = max(underneath, opaque)
  red = @red + surface.red * uncovered / depth
  yellow = @yellow + surface.yellow * uncovered / depth
  blue = @blue + surface.blue * uncovered / depth
  mud = min(red, min(yellow, blue))
  Wet { red: u16(red - mud), yellow: u16(yellow - mud), blue: u16(blue - mud) }
}

// So a layer that's no thicker than opaque looks just the same once it has dried.
pub proof fn thin_paint_keeps_its_look(layer: Wet, under: Tint, surface: Tint) {
  require layer.thickness() <= opaque
  require every primary: Primary { surface.amount(primary) == layer.over(under).amount(primary) }
  claim Wet {}.over(surface) == layer.over(under)
}

spec fn would_be_mud(a: Wet, b: Wet) -> Bool {
  every primary: Primary { a.amount(primary) + b.amount(primary) > 0 }
}

// The limits are written out, so that a slip in the code's constants is caught.
spec fn is_trace(primary: Primary, load: Wet, cell: Wet) -> Bool {
  would_be_mud(load, cell) and cell.amount(primary) <= 80 and load.amount(primary) <= 640
}

spec fn has_trace(load: Wet, cell: Wet) -> Bool {
  any primary: Primary { is_trace(primary, load, cell) }
}

// Of several traces, the least one dries. On a tie that's red, and then yellow.
spec fn is_least_trace(primary: Primary, load: Wet, cell: Wet) -> Bool {
  is_trace(primary, load, cell) and every other: Primary {
    lead = load.amount(other) + cell.amount(other) - load.amount(primary) - cell.amount(primary)
    not is_trace(other, load, cell) or lead > 0 or (lead == 0 and Int(primary) <= Int(other))
  }
}

// How much of a primary has to dry when a load lands on a cell. If they hold all three, that's
// all of the least trace, or with no trace, all of the older paint.
spec fn due_to_dry(primary: Primary, load: Wet, cell: Wet) -> Int {
  if is_least_trace(primary, load, cell) { return load.amount(primary) + cell.amount(primary) }

  if would_be_mud(load, cell) and not has_trace(load, cell) { cell.amount(primary) } else { 0 }
}

// What happens to a cell's dry paint when a load lands there. Just what's due dries, unless the dry
// layer is too full. A trace sinks out of sight.
pub spec fn dries_as_needed(load: Wet, cell: Wet, before: Dry, after: Dry) -> Bool {
  if would_be_mud(load, cell) and has_room(before, load, cell) {
    every primary: Primary {
      after.amount(primary) == before.amount(primary) + due_to_dry(primary, load, cell)
    } and (after.surface == before.surface or not has_trace(load, cell))
  } else {
    after == before
  }
}

spec fn has_room(dry: Dry, load: Wet, cell: Wet) -> Bool {
  every primary: Primary {
    dry.amount(primary) + due_to_dry(primary, load, cell) <= u32.max_value()
  }
}

fn clash(a: Wet, b: Wet) -> Bool {
  claim result == would_be_mud(a, b)

  (a.red | b.red) != 0 and (a.yellow | b.yellow) != 0 and (a.blue | b.blue) != 0
}

// A spot picks up a share of a cell's wet paint, and then lays a share of its own there. If that
// would make mud, something dries first, and the rest mixes as if it had never been there.
pub inline fn trade(edit load: Wet, edit cell: Wet, edit dry: Dry, taken: Share, laid: Share) {
  claim every primary: Primary {
    load.amount(primary) + cell.amount(primary) + dry.amount(primary)
      == old (load.amount(primary) + cell.amount(primary) + dry.amount(primary))
  }

  claim dry == old dry or is_built_on(old dry, dry)

  // Older paint that dries becomes the surface, with the look that it had over the old one.
  claim dry == old dry or has_trace(old load, old cell) or every primary: Primary {
    dry.surface.amount(primary) == (old cell).over((old dry).surface).amount(primary)
  }

  // Paint dries exactly when that's needed to prevent mud.
  claim if laid > 0 { dries_as_needed(old load, old cell, old dry, dry) } else { dry == old dry }

  // A trace never dries another color.
  claim if has_trace(old load, old cell) {
    every primary: Primary {
      dry.amount(primary) == (old dry).amount(primary) or is_trace(primary, old load, old cell)
    }
  }

  // Each of the load's primaries does land, and stays wet, unless it's the trace. But if the dry
  // layer is too full, nothing passes.
  claim if laid > 0 and has_room(old dry, old load, old cell) {
    every primary: Primary {
      (old load).amount(primary) == 0
        or cell.amount(primary) > 0
        or is_least_trace(primary, old load, old cell)
    }
  } else {
    load == old load and cell == old cell
  }

  if laid == 0 { return }
  if clash(load, cell) and not prevent_mud(edit load, edit cell, edit dry) { return }

  // Picking up rounds down, so a faint stain stays where it is. Laying rounds up, so that a finger
  // comes clean in the end.
  pour(edit cell, edit load, taken, rounding: 0)
  pour(edit load, edit cell, laid, rounding: whole - 1)
}

// Lays a share of a spot's paint in a cell, and picks none up.
pub fn lay(edit load: Wet, edit cell: Wet, edit dry: Dry, share: Share) {
  trade(edit load, edit cell, edit dry, taken: 0, laid: share)
}

// Dries the least trace, or with no trace, the cell's older paint. Returns false, and changes
// nothing, if the dry layer is too full for that.
fn prevent_mud(edit load: Wet, edit cell: Wet, edit dry: Dry) -> Bool {
  proved require would_be_mud(load, cell)

  if least_trace(load, cell) is some(primary) {
    amount = u32(load.amount(primary) + cell.amount(primary))
    dry = dry.with_trace(primary, amount) else return false
    (load, cell) = (load.without(primary), cell.without(primary))
  } else {
    dry = dry.topped_with(cell) else return false
    cell = Wet {}
  }

  true
}

// Returns the primary that dries by itself, if there is one.
fn least_trace(load: Wet, cell: Wet) -> Primary? {
  proved require would_be_mud(load, cell)
  claim every primary: Primary { (result == primary) == is_least_trace(primary, load, cell) }

  red = trace_size(load.red, cell.red)
  yellow = trace_size(load.yellow, cell.yellow)
  blue = trace_size(load.blue, cell.blue)
  least = min(red, min(yellow, blue))
  if least == no_trace { return none }

  if red == least { :red } else if yellow == least { :yellow } else { :blue }
}

// This is more than any trace.
const no_trace = trace_on_spot + trace_in_cell + 1

fn trace_size(on_spot: u16, in_cell: u16) -> Int {
  if on_spot <= trace_on_spot and in_cell <= trace_in_cell { on_spot + in_cell } else { no_trace }
}

fn Wet.without(self, primary: Primary) -> Wet {
  match primary {
    :red => Wet { ..self, red: 0 }
    :yellow => Wet { ..self, yellow: 0 }
    :blue => Wet { ..self, blue: 0 }
  }
}

// A trace sinks out of sight, so the surface stays. Returns none if there's no room for it.
fn Dry.with_trace(self, primary: Primary, amount: u32) -> Dry? {
  match primary {
    :red => Dry { ..self, red: try @red.checked_add(amount) }
    :yellow => Dry { ..self, yellow: try @yellow.checked_add(amount) }
    :blue => Dry { ..self, blue: try @blue.checked_add(amount) }
  }
}

// Returns none if an amount would be too large to store.
fn Dry.topped_with(self, layer: Wet) -> Dry? {
  Wet { red, yellow, blue } = layer.over(@surface)
  Dry {
    red: try @red.checked_add(layer.red),
    yellow: try @yellow.checked_add(layer.yellow),
    blue: try @blue.checked_add(layer.blue),
    surface: Tint { red, yellow, blue },
  }
}

// Moves a share of each primary. What doesn't fit stays behind.
inline fn pour(edit from: Wet, edit to: Wet, share: Share, rounding: Int) {
  proved require not would_be_mud(from, to), 0 <= rounding < whole

  red = portion(from.red, to.red, share, rounding)
  yellow = portion(from.yellow, to.yellow, share, rounding)
  blue = portion(from.blue, to.blue, share, rounding)
  from = Wet { red: from.red - red, yellow: from.yellow - yellow, blue: from.blue - blue }
  to = Wet { red: to.red + red, yellow: to.yellow + yellow, blue: to.blue + blue }
}

fn portion(from: u16, to: u16, share: Share, rounding: Int) -> u16 {
  proved require 0 <= rounding < whole
  claim result <= from and result <= u16.max_value() - to

  u16(min((Int(from) * share + rounding) / whole, Int(u16.max_value() - to)))
}
