const unshaded = Pixel { red: 0, green: 0, blue: 0, alpha: 0 }

test "only the region is shaded, up to the canvas's edge" {
  var pixels = [unshaded; 6]
  region = Region { left: 1, top: 1, right: 50, bottom: 50 }
  shade(Grid { width: 3, height: 2 }, [Wet {}; 6], [Dry {}; 6], region, edit pixels)
  expect pixels.map(pixel => pixel.alpha) == [0, 0, 0, 0, 255, 255]
}

test "grids of the wrong size aren't shaded" {
  (wet, dry, screen) = each((5, 6, 6), (6, 7, 6), (6, 6, 0), (4, 4, 4))
  var pixels = List.filled(screen, unshaded)
  grid = Grid { width: 3, height: 2 }
  expect shade(
    grid,
    List.filled(wet, Wet {}),
    List.filled(dry, Dry {}),
    Region {},
    edit pixels,
  ) fails :wrong_grid_size
}
