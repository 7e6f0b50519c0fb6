// Rules about more than one call. The game doesn't use this file.

import ./fingerpaint { Problem, TubeStroke, squirt }
import ./src/canvas { Canvas }
import ./src/grid { Grid }
import ./src/paint { Amounts, Dry, Wet }
import ./src/shading { Pixel }
import ./src/tube

// Holding a tube still adds nothing: the same blob in the next frame changes no paint, and reports
// none.
pub fn squirt_twice(
  grid: Grid,
  edit wet: [Wet],
  edit dry: [Dry],
  blob: TubeStroke,
  edit pixels: [Pixel],
) -> ProofOnly<Bool> fails Problem {
  claim if succeeds and blob.from == blob.to { result }

  spec start = Canvas { wet, dry }
  _ = squirt(grid, edit wet, edit dry, [blob], edit pixels)
  spec once = Canvas { wet, dry }
  again = squirt(grid, edit wet, edit dry, [blob], edit pixels)
  spec twice = Canvas { wet, dry }
  prove if blob.from == blob.to { twice.wet == once.wet and twice.dry == once.dry } by {
    tube.second_blob_adds_nothing(blob.paint, blob.radius, blob.to, grid, start, once, twice)
  }

  proof_only(twice == once and again.paint == Amounts {})
}
