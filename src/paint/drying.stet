// What dries to prevent mud, under a finger's spot or a tube's drop, and how dry paint builds up.

part of paint

// Where all three primaries meet, one is a trace if the cell and the load that lands on it have no
// more than this. The load is a finger's spot, or a tube's drop.
const trace_in_cell = 80
const trace_on_spot = 640
const trace_in_drop = 80

type LoadKind = spot | drop

// Dries the least trace, and takes it out of the load, or with no trace, dries the cell's older
// paint. Returns false, and changes nothing, if the dry layer is too full for that.
inline fn prevent_mud(edit load: Wet, edit cell: Wet, edit dry: Dry, kind: LoadKind) -> Bool {
  proved require would_be_mud(load, cell)

  if least_trace(load, cell, kind) is some(primary) {
    // A spot's part of the trace dries too, but a drop's stays in the tube.
    from_load = if kind == :spot { load.amount(primary) } else { 0 }
    dry = dry.with_trace(primary, u32(from_load + cell.amount(primary))) else return false
    (load, cell) = (load.without(primary), cell.without(primary))
  } else {
    dry = dry.topped_with(cell) else return false
    cell = Wet {}
  }

  true
}

// Returns the primary that dries by itself, if there is one.
fn least_trace(load: Wet, cell: Wet, kind: LoadKind) -> Primary? {
  proved require would_be_mud(load, cell)
  claim every primary: Primary {
    (result == primary) == is_least_trace(primary, load, cell, kind)
  }

  limit: u16 = if kind == :spot { trace_on_spot } else { trace_in_drop }
  red = trace_size(load.red, cell.red, limit)
  yellow = trace_size(load.yellow, cell.yellow, limit)
  blue = trace_size(load.blue, cell.blue, limit)
  least = min(red, min(yellow, blue))
  if least == no_trace { return none }

  if red == least { :red } else if yellow == least { :yellow } else { :blue }
}

// This is more than any trace.
const no_trace = trace_on_spot + trace_in_cell + 1

fn trace_size(in_load: u16, in_cell: u16, limit: u16) -> Int {
  if in_load <= limit and in_cell <= trace_in_cell { Int(in_load) + in_cell } else { no_trace }
}

fn Wet.without(self, primary: Primary) -> Wet {
  match primary {
    :red => Wet { ..self, red: 0 }
    :yellow => Wet { ..self, yellow: 0 }
    :blue => Wet { ..self, blue: 0 }
  }
}

// A trace sinks out of sight, so the surface stays. Returns none if there's no room for it.
fn Dry.with_trace(self, primary: Primary, amount: u32) -> Dry? {
  match primary {
    :red => Dry { ..self, red: try @red.checked_add(amount) }
    :yellow => Dry { ..self, yellow: try @yellow.checked_add(amount) }
    :blue => Dry { ..self, blue: try @blue.checked_add(amount) }
  }
}

// Returns none if an amount would be too large to store.
fn Dry.topped_with(self, layer: Wet) -> Dry? {
  Wet { red, yellow, blue } = layer.over(@surface)
  Dry {
    red: try @red.checked_add(layer.red),
    yellow: try @yellow.checked_add(layer.yellow),
    blue: try @blue.checked_add(layer.blue),
    surface: Tint { red, yellow, blue },
  }
}

// The limits are written out, so that a slip in the code's constants is caught.
spec fn is_trace(primary: Primary, load: Wet, cell: Wet, kind: LoadKind) -> Bool {
  limit = if kind == :spot { 640 } else { 80 }
  would_be_mud(load, cell) and cell.amount(primary) <= 80 and load.amount(primary) <= limit
}

spec fn has_trace(load: Wet, cell: Wet, kind: LoadKind) -> Bool {
  any primary: Primary { is_trace(primary, load, cell, kind) }
}

// Of several traces, the least one dries. On a tie that's red, and then yellow.
spec fn is_least_trace(primary: Primary, load: Wet, cell: Wet, kind: LoadKind) -> Bool {
  is_trace(primary, load, cell, kind) and every other: Primary {
    lead = load.amount(other) + cell.amount(other) - load.amount(primary) - cell.amount(primary)
    not is_trace(other, load, cell, kind) or lead > 0 or (lead == 0 and Int(primary) <= Int(other))
  }
}

// Each cell's dry paint is as it was, or has more on top.
pub spec fn stays_put(before: [Dry], after: [Dry]) -> Bool {
  after.size == before.size and every at in 0..before.size {
    after[at] == before[at] or is_built_on(before[at], after[at])
  }
}

// Paint has dried in this cell, and none has left it. No more shows on its surface than showed
// before or has dried here since, so no color has come from another cell's dry paint. That's so of
// each primary too, unless all three have been here, and the hue has gone round the color wheel.
// If it hid the paper, it still does.
spec fn is_built_on(before: Dry, after: Dry) -> Bool {
  gain = after.total() - before.total()
  has_had_all_three = every primary: Primary {
    before.surface.amount(primary) > 0 or after.amount(primary) > before.amount(primary)
  }

  gain > 0
    and (after.surface.is_solid() or not before.surface.is_solid())
    and after.surface.thickness() <= before.surface.thickness() + gain
    and every primary: Primary {
      added = after.amount(primary) - before.amount(primary)
      shown = after.surface.amount(primary) - before.surface.amount(primary)
      added >= 0 and (shown <= added or has_had_all_three)
    }
}

spec fn Dry.total(self) -> Int { @red + @yellow + @blue }
