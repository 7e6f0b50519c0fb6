// The wet and dry grids together, as the claims about fingers, tubes and sponges speak of them.

import ./paint { Cell, Dry, Primary, Wet, dry_total, wet_total }

pub spec data Canvas { wet: [Wet], dry: [Dry] }

pub spec fn Canvas.cell(self, at: Int) -> Cell {
  Cell { wet: @wet.get(at) else Wet {}, dry: @dry.get(at) else Dry {} }
}

pub spec fn canvas_total(wet: [Wet], dry: [Dry], primary: Primary) -> Int {
  wet_total(wet, primary) + dry_total(dry, primary)
}

// A squirt adds no more than the canvas can hold, so its Amounts can't overflow.
pub proof fn canvas_total_fits(wet: [Wet], dry: [Dry]) {
  claim every primary: Primary {
    0 <= canvas_total(wet, dry, primary) <= (wet.size + dry.size) << 32
  }
}
