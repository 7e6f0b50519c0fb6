// Wet and dry paint, and how it passes between a finger or a tube and one cell of the canvas.

part paint/wheel, paint/spot, paint/drop, proofs/paint

pub type Primary = red | yellow | blue

// The wet paint in one cell of the canvas, or on one spot of a finger. At least one of the three
// amounts has to be 0.
pub data Wet { red: u16 = 0, yellow: u16 = 0, blue: u16 = 0 }
  where red == 0 or yellow == 0 or blue == 0

// All the paint that has dried in one cell of the canvas.
pub data Dry {
  red: u32 = 0,
  yellow: u32 = 0,
  blue: u32 = 0,
  // How the cell looked when its older paint last dried. It's only for shading, and isn't more
  // paint. The amounts can't say that, since they add up every layer, and would come out brown.
  surface: Tint = Tint {},
}

// This isn't a Wet, because then each call from C would have to check the whole dry grid too.
pub data Tint { red: u16 = 0, yellow: u16 = 0, blue: u16 = 0 }

// One cell of the canvas.
pub spec data Cell { wet: Wet, dry: Dry }

// How much of each primary a call added or took. The game can make a canvas of any size, so these
// have 128 bits. In C, `low` is the whole amount unless the canvas has over four billion cells.
pub data Amounts { red: i128 = 0, yellow: i128 = 0, blue: i128 = 0 }

// Paint this thick hides what's under it.
export const opaque = 1024

// A fraction of some paint, where `whole` is all of it.
pub type Share = Int where 0 <= it <= whole
pub const whole = 65_536

// Where all three primaries meet, one is a trace if the cell and the load that lands on it have no
// more than this. The load is a finger's spot, or a tube's drop.
const trace_in_cell = 80
const trace_on_spot = 640
const trace_in_drop = 80

type LoadKind = spot | drop

pub fn Wet.amount(self, primary: Primary) -> Int {
  match primary {
    :red => @red
    :yellow => @yellow
    :blue => @blue
  }
}

pub fn Dry.amount(self, primary: Primary) -> Int {
  match primary {
    :red => @red
    :yellow => @yellow
    :blue => @blue
  }
}

spec fn Tint.amount(self, primary: Primary) -> Int {
  match primary {
    :red => @red
    :yellow => @yellow
    :blue => @blue
  }
}

pub spec fn Amounts.amount(self, primary: Primary) -> Int {
  match primary {
    :red => @red
    :yellow => @yellow
    :blue => @blue
  }
}

pub fn Amounts.is_mud(self) -> Bool { @red != 0 and @yellow != 0 and @blue != 0 }

pub inline fn Amounts.add(edit self, more: Wet) {
  @red += more.red
  @yellow += more.yellow
  @blue += more.blue
}

pub fn Amounts.plus(self, more: Amounts) -> Amounts {
  proved require every primary: Primary {
    i128.min_value() <= @amount(primary) + more.amount(primary) <= i128.max_value()
  }

  Amounts { red: @red + more.red, yellow: @yellow + more.yellow, blue: @blue + more.blue }
}

pub spec fn wet_total(cells: [Wet], primary: Primary) -> Int {
  cells.sum(cell => cell.amount(primary))
}

pub spec fn lacks(cells: [Wet], primary: Primary) -> Bool {
  every cell in cells { cell.amount(primary) == 0 }
}

pub spec fn dry_total(cells: [Dry], primary: Primary) -> Int {
  cells.sum(cell => cell.amount(primary))
}

// Each cell's dry paint is as it was, or has more on top.
pub spec fn stays_put(before: [Dry], after: [Dry]) -> Bool {
  after.size == before.size and every at in 0..before.size {
    after[at] == before[at] or is_built_on(before[at], after[at])
  }
}

// Paint has dried in this cell, and none has left it. No more shows on its surface than showed
// before or has dried here since, so no color has come from another cell's dry paint. That's so of
// each primary too, unless all three have been here, and the hue has gone round the color wheel.
// If it hid the paper, it still does.
spec fn is_built_on(before: Dry, after: Dry) -> Bool {
  gain = after.total() - before.total()
  has_had_all_three = every primary: Primary {
    before.surface.amount(primary) > 0 or after.amount(primary) > before.amount(primary)
  }

  gain > 0
    and (after.surface.is_solid() or not before.surface.is_solid())
    and after.surface.thickness() <= before.surface.thickness() + gain
    and every primary: Primary {
      added = after.amount(primary) - before.amount(primary)
      shown = after.surface.amount(primary) - before.surface.amount(primary)
      added >= 0 and (shown <= added or has_had_all_three)
    }
}

spec fn Dry.total(self) -> Int { @red + @yellow + @blue }

pub fn Wet.thickness(self) -> Int { Int(@red) + @yellow + @blue }

fn Tint.thickness(self) -> Int { Int(@red) + @yellow + @blue }

spec fn would_be_mud(a: Wet, b: Wet) -> Bool {
  every primary: Primary { a.amount(primary) + b.amount(primary) > 0 }
}

// The limits are written out, so that a slip in the code's constants is caught.
spec fn is_trace(primary: Primary, load: Wet, cell: Wet, kind: LoadKind) -> Bool {
  limit = if kind == :spot { 640 } else { 80 }
  would_be_mud(load, cell) and cell.amount(primary) <= 80 and load.amount(primary) <= limit
}

spec fn has_trace(load: Wet, cell: Wet, kind: LoadKind) -> Bool {
  any primary: Primary { is_trace(primary, load, cell, kind) }
}

// Of several traces, the least one dries. On a tie that's red, and then yellow.
spec fn is_least_trace(primary: Primary, load: Wet, cell: Wet, kind: LoadKind) -> Bool {
  is_trace(primary, load, cell, kind) and every other: Primary {
    lead = load.amount(other) + cell.amount(other) - load.amount(primary) - cell.amount(primary)
    not is_trace(other, load, cell, kind) or lead > 0 or (lead == 0 and Int(primary) <= Int(other))
  }
}

fn clash(a: Wet, b: Wet) -> Bool {
  claim result == would_be_mud(a, b)

  (a.red | b.red) != 0 and (a.yellow | b.yellow) != 0 and (a.blue | b.blue) != 0
}

// Dries the least trace, or with no trace, the cell's older paint. Returns false, and changes
// nothing, if the dry layer is too full for that.
fn prevent_mud(edit load: Wet, edit cell: Wet, edit dry: Dry) -> Bool {
  proved require would_be_mud(load, cell)

  if least_trace(load, cell, :spot) is some(primary) {
    amount = u32(load.amount(primary) + cell.amount(primary))
    dry = dry.with_trace(primary, amount) else return false
    (load, cell) = (load.without(primary), cell.without(primary))
  } else {
    dry = dry.topped_with(cell) else return false
    cell = Wet {}
  }

  true
}

// Returns the primary that dries by itself, if there is one.
fn least_trace(load: Wet, cell: Wet, kind: LoadKind) -> Primary? {
  proved require would_be_mud(load, cell)
  claim every primary: Primary {
    (result == primary) == is_least_trace(primary, load, cell, kind)
  }

  limit: u16 = if kind == :spot { trace_on_spot } else { trace_in_drop }
  red = trace_size(load.red, cell.red, limit)
  yellow = trace_size(load.yellow, cell.yellow, limit)
  blue = trace_size(load.blue, cell.blue, limit)
  least = min(red, min(yellow, blue))
  if least == no_trace { return none }

  if red == least { :red } else if yellow == least { :yellow } else { :blue }
}

// This is more than any trace.
const no_trace = trace_on_spot + trace_in_cell + 1

fn trace_size(in_load: u16, in_cell: u16, limit: u16) -> Int {
  if in_load <= limit and in_cell <= trace_in_cell { Int(in_load) + in_cell } else { no_trace }
}

fn Wet.without(self, primary: Primary) -> Wet {
  match primary {
    :red => Wet { ..self, red: 0 }
    :yellow => Wet { ..self, yellow: 0 }
    :blue => Wet { ..self, blue: 0 }
  }
}

// A trace sinks out of sight, so the surface stays. Returns none if there's no room for it.
fn Dry.with_trace(self, primary: Primary, amount: u32) -> Dry? {
  match primary {
    :red => Dry { ..self, red: try @red.checked_add(amount) }
    :yellow => Dry { ..self, yellow: try @yellow.checked_add(amount) }
    :blue => Dry { ..self, blue: try @blue.checked_add(amount) }
  }
}

// Returns none if an amount would be too large to store.
fn Dry.topped_with(self, layer: Wet) -> Dry? {
  Wet { red, yellow, blue } = layer.over(@surface)
  Dry {
    red: try @red.checked_add(layer.red),
    yellow: try @yellow.checked_add(layer.yellow),
    blue: try @blue.checked_add(layer.blue),
    surface: Tint { red, yellow, blue },
  }
}

// Returns how far some paint's color is from a mixture's, in two primaries. It's 0 if they're in
// the same proportion, and one drop of either changes it by no more than the mixture's thickness.
spec fn off_color(paint: Wet, mixture: Wet, a: Primary, b: Primary) -> Int {
  off = lean(paint.amount(a), paint.amount(b), mixture.amount(a), mixture.amount(b))
  max(off, -off)
}

spec fn lean(a: Int, b: Int, parts_of_a: Int, parts_of_b: Int) -> Int {
  a * parts_of_b - b * parts_of_a
}

// Moves a share of each primary. If that's too much for `to`, it mixes in all the same, and the
// excess spills back in the mixed color.
inline fn pour(edit from: Wet, edit to: Wet, share: Share, rounding: Int) {
  proved require not would_be_mud(from, to), 0 <= rounding < whole

  // However thick they are, neither ends further from a mixture's color than the two were between
  // them, but for the rounding.
  claim every mixture: Wet, a: Primary, b: Primary {
    limit =
      old (off_color(from, mixture, a, b) + off_color(to, mixture, a, b)) + 2 * mixture.thickness()
    off_color(from, mixture, a, b) <= limit and off_color(to, mixture, a, b) <= limit
  } by {
    pouring_keeps_color(old from, old to, from, to, share, rounding, mixture, a, b)
  }

  var red = to.red + portion(from.red, share, rounding)
  var yellow = to.yellow + portion(from.yellow, share, rounding)
  var blue = to.blue + portion(from.blue, share, rounding)
  most = max(red, max(yellow, blue))
  if most > full {
    (red, yellow, blue) = (fit(red, most), fit(yellow, most), fit(blue, most))
  }

  from = Wet {
    red: u16(Int(from.red) + to.red - red),
    yellow: u16(Int(from.yellow) + to.yellow - yellow),
    blue: u16(Int(from.blue) + to.blue - blue),
  }

  to = Wet { red: u16(red), yellow: u16(yellow), blue: u16(blue) }
}

// The most of a primary that a spot or a cell can hold.
const full = 65_535

fn portion(amount: u16, share: Share, rounding: Int) -> Int {
  proved require 0 <= rounding < whole
  claim 0 <= result <= amount

  (Int(amount) * share + rounding) / whole
}

// Scales an amount down, to the nearest drop, so that `most` would be just full.
fn fit(amount: Int, most: Int) -> Int {
  proved require 0 <= amount <= most, full < most <= 2 * full
  claim 0 <= result <= min(amount, full) and amount - result <= most - full
  claim result > 0 or amount == 0

  (amount * full + most / 2) / most
}
