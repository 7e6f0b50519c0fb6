// Finger paint that smears, for a game that keeps the touch input and the screen.

// A panic would end the game, so a release has to prove every index and sum.
must not panic

import ./src/grid { Grid, Region }
import ./src/paint { Dry, Wet }
import ./src/shading { Pixel }

pub type Problem = wrong_grid_size

// Works out the pixels in a region, or in the part of it that's on the canvas. Call it for the
// first frame, and after you change the grids yourself, with a margin of one cell.
export fn shade(grid: Grid, wet: [Wet], dry: [Dry], region: Region, edit pixels: [Pixel])
    fails Problem {
  check_sizes(grid, wet.size, dry.size, pixels.size)
  shading.shade(grid, wet, dry, region, edit pixels)
}

fn check_sizes(grid: Grid, wet: Size, dry: Size, pixels: Size) fails Problem {
  claim succeeds == (wet == grid.cell_count() and dry == wet and pixels == wet)

  if wet != grid.cell_count() or dry != wet or pixels != wet { fail :wrong_grid_size }
}
