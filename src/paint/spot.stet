// What happens where one spot of a finger touches one cell of the canvas.

part of paint

// A spot picks up a share of a cell's wet paint, and then lays a share of its own there. If that
// would make mud, something dries first, and the rest mixes as if it had never been there.
pub inline fn trade(edit load: Wet, edit cell: Wet, edit dry: Dry, taken: Share, laid: Share) {
  claim every primary: Primary {
    load.amount(primary) + cell.amount(primary) + dry.amount(primary)
      == old (load.amount(primary) + cell.amount(primary) + dry.amount(primary))
  }

  claim dry == old dry or is_built_on(old dry, dry)

  // Older paint that dries becomes the surface, with the look that it had over the old one.
  claim dry == old dry or has_trace(old load, old cell, :spot) or every primary: Primary {
    dry.surface.amount(primary) == (old cell).over((old dry).surface).amount(primary)
  }

  // Paint dries exactly when that's needed to prevent mud.
  claim if laid > 0 { dries_as_needed(old load, old cell, old dry, dry) } else { dry == old dry }

  // A trace never dries another color.
  claim if has_trace(old load, old cell, :spot) {
    every primary: Primary {
      dry.amount(primary) == (old dry).amount(primary)
        or is_trace(primary, old load, old cell, :spot)
    }
  }

  // Each of the load's primaries does land, and stays wet, unless it's the trace. But if the dry
  // layer is too full, nothing passes.
  claim if laid > 0 and has_room(old dry, old load, old cell) {
    every primary: Primary {
      (old load).amount(primary) == 0
        or cell.amount(primary) > 0
        or is_least_trace(primary, old load, old cell, :spot)
    }
  } else {
    load == old load and cell == old cell
  }

  if laid == 0 { return }
  if clash(load, cell) and not prevent_mud(edit load, edit cell, edit dry, :spot) { return }

  // Picking up rounds down, so a faint stain stays where it is. Laying rounds up, so that a finger
  // comes clean in the end.
  pour(edit cell, edit load, taken, rounding: :down)
  pour(edit load, edit cell, laid, rounding: :up)
}

// Lays a share of a spot's paint in a cell, and picks none up.
pub fn lay(edit load: Wet, edit cell: Wet, edit dry: Dry, share: Share) {
  trade(edit load, edit cell, edit dry, taken: 0, laid: share)
}

// What happens to a cell's dry paint when a load lands there. Just what's due dries, unless the dry
// layer is too full. A trace sinks out of sight.
pub spec fn dries_as_needed(load: Wet, cell: Wet, before: Dry, after: Dry) -> Bool {
  if would_be_mud(load, cell) and has_room(before, load, cell) {
    every primary: Primary {
      after.amount(primary) == before.amount(primary) + due_to_dry(primary, load, cell)
    } and (after.surface == before.surface or not has_trace(load, cell, :spot))
  } else {
    after == before
  }
}

// How much of a primary has to dry when a load lands on a cell. If they hold all three, that's
// all of the least trace, or with no trace, all of the older paint.
spec fn due_to_dry(primary: Primary, load: Wet, cell: Wet) -> Int {
  if is_least_trace(primary, load, cell, :spot) {
    return load.amount(primary) + cell.amount(primary)
  }

  if would_be_mud(load, cell) and not has_trace(load, cell, :spot) {
    cell.amount(primary)
  } else {
    0
  }
}

spec fn has_room(dry: Dry, load: Wet, cell: Wet) -> Bool {
  every primary: Primary {
    dry.amount(primary) + due_to_dry(primary, load, cell) <= u32.max_value()
  }
}
