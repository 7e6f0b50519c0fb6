// What happens where a tube offers a drop to one cell of the canvas.

part of paint

// Raises each primary in a cell to a drop's amount, and returns how much that took. If it would
// make mud, something dries first.
pub inline fn top_up(drop: Wet, edit cell: Wet, edit dry: Dry) -> Wet {
  claim is_topped_up(drop, Cell { wet: old cell, dry: old dry }, Cell { wet: cell, dry })
  claim every primary: Primary {
    cell.amount(primary) + dry.amount(primary)
      == old (cell.amount(primary) + dry.amount(primary)) + result.amount(primary)
  }

  claim dry == old dry or is_built_on(old dry, dry)

  // A trace never dries another color.
  claim if has_trace(drop, old cell, :drop) {
    every primary: Primary {
      dry.amount(primary) == (old dry).amount(primary) or is_trace(primary, drop, old cell, :drop)
    }
  }

  // Most drops meet no third primary, and a tube is faster if those go straight on.
  if not clash(drop, cell) { return raise(edit cell, drop) }

  var landing = copy drop
  if not prevent_mud(edit landing, edit cell, edit dry, :drop) { return Wet {} }

  raise(edit cell, landing)
}

// Each primary becomes the greater of the two amounts. Returns what was added.
inline fn raise(edit cell: Wet, drop: Wet) -> Wet {
  proved require not would_be_mud(drop, cell)

  (red, yellow, blue) =
    (max(cell.red, drop.red), max(cell.yellow, drop.yellow), max(cell.blue, drop.blue))
  added = Wet { red: red - cell.red, yellow: yellow - cell.yellow, blue: blue - cell.blue }
  cell = Wet { red, yellow, blue }
  added
}

// All that happens to a cell when it's offered a drop.
pub spec fn is_topped_up(drop: Wet, was: Cell, now: Cell) -> Bool {
  is_full = any primary: Primary {
    was.dry.amount(primary) + due_under_drop(primary, drop, was.wet) > u32.max_value()
  }

  if is_full { return now == was }

  all_dries = would_be_mud(drop, was.wet) and not has_trace(drop, was.wet, :drop)
  every primary: Primary {
    dried = due_under_drop(primary, drop, was.wet)
    landed = if is_least_trace(primary, drop, was.wet, :drop) { 0 } else { drop.amount(primary) }
    now.wet.amount(primary) == max(was.wet.amount(primary) - dried, landed)
      and now.dry.amount(primary) == was.dry.amount(primary) + dried
      and now.dry.surface.amount(primary)
        == if all_dries {
          was.wet.over(was.dry.surface).amount(primary)
        } else {
          was.dry.surface.amount(primary)
        }
  }
}

// Under a drop, only the cell's own paint dries: the least trace, or with no trace, all of it.
spec fn due_under_drop(primary: Primary, drop: Wet, cell: Wet) -> Int {
  dries = is_least_trace(primary, drop, cell, :drop)
    or (would_be_mud(drop, cell) and not has_trace(drop, cell, :drop))
  if dries { cell.amount(primary) } else { 0 }
}
