import ./colors { mixtures }
import ./paint { Tint }

// Shades one row of cells.
fn row(wet: [Wet], dry: Dry = Dry {}) -> List<Pixel> {
  grid = Grid { width: i32(wet.size), height: 1 }
  var pixels = List.filled(wet.size, Pixel { red: 0, green: 0, blue: 0, alpha: 0 })
  shade(grid, wet, List.filled(wet.size, dry), Region { right: 999, bottom: 999 }, edit pixels)
  pixels
}

// Browns and grays are the colors that are neither bright nor vivid.
fn is_muddy(pixel: Pixel) -> Bool {
  high = max(pixel.red, max(pixel.green, pixel.blue))
  low = min(pixel.red, min(pixel.green, pixel.blue))
  is_warm = pixel.blue == low and pixel.red == high
  if is_warm { high < 200 } else { high < 200 and high - low < 50 }
}

expect is_muddy(Pixel { red: 139, green: 69, blue: 19 })
expect is_muddy(Pixel { red: 128, green: 128, blue: 140 })

test "primaries mix as they do in a paint box" {
  expect row([Wet {}]) == [paper]
  expect row([Wet { red: 2000 }]) == [red]
  expect row([Wet { yellow: 2000 }]) == [yellow]
  expect row([Wet { blue: 2000 }]) == [blue]
  expect row([Wet { red: 900, yellow: 900 }]) == [orange]
  expect row([Wet { yellow: 900, blue: 900 }]) == [green]
  expect row([Wet { red: 900, blue: 900 }]) == [purple]
}

test "three parts of red to one of yellow is halfway from orange to red" {
  expect row([Wet { red: 1500, yellow: 500 }]) == [Pixel { red: 246, green: 88, blue: 36 }]
}

test "paper shows through thin paint" {
  expect row([Wet { blue: 512 }]) == [Pixel { red: 131, green: 180, blue: 242 }]
}

test "dry paint shows its surface, unless wet paint covers it" {
  dry = Dry { red: 5000, yellow: 5000, blue: 5000, surface: Tint { red: 900, yellow: 900 } }
  expect row([Wet {}], dry) == [orange]
  expect row([Wet { blue: opaque }], dry) == [blue]
}

fn spread(pixel: Pixel) -> Int {
  max(pixel.red, max(pixel.green, pixel.blue)) - min(pixel.red, min(pixel.green, pixel.blue))
}

test "a coat of any thickness stays bright on its opposite color" {
  thickness = u16(each(0..=1024))
  even_orange = Wet { red: thickness / 2, yellow: thickness - thickness / 2 }
  for (coat, surface, dry_color, wet_color) in [
    (Wet { blue: thickness }, Tint { red: 1500, yellow: 1500 }, orange, blue),
    (Wet { red: thickness }, Tint { yellow: 1500, blue: 1500 }, green, red),
    (Wet { yellow: thickness }, Tint { red: 1500, blue: 1500 }, purple, yellow),
    (even_orange, Tint { blue: 3000 }, blue, orange),
  ] {
    pixel = row([coat], Dry { surface })[0]
    expect spread(pixel) >= 100
    if thickness == 0 { expect pixel == dry_color }
    if thickness == 1024 { expect pixel == wet_color }
  }
}

test "thin paint of any color is bright on any dry paint that hides the paper" (
  coat: Wet,
  under: Wet,
) {
  if under.thickness() < opaque { return }

  thin = Wet { red: coat.red % 600, yellow: coat.yellow % 600, blue: coat.blue % 600 }
  surface = Tint { red: under.red, yellow: under.yellow, blue: under.blue }
  expect spread(row([thin], Dry { surface })[0]) >= 100
}

test "a ridge shines on its left, and is in shadow on its right" {
  (low, high) = (Wet { blue: 2000 }, Wet { blue: 3000 })
  [flat, rising, top, falling, _] = row([low, low, high, low, low]) else panic("a pixel is missing")
  expect flat == blue and top == blue
  expect rising.green > blue.green > falling.green
}

test "the light comes from the top left" {
  grid = Grid { width: 5, height: 5 }
  var wet = [Wet { blue: 2000 }; 25], pixels = [paper; 25]
  wet[12] = Wet { blue: 3000 }
  shade(grid, wet, [Dry {}; 25], Region { right: 5, bottom: 5 }, edit pixels)

  // The bump shines on its left and top, and is in shadow on its right and bottom.
  (shine, shadow) =
    (Pixel { red: 83, green: 152, blue: 244 }, Pixel { red: 4, green: 79, blue: 233 })
  for at, pixel in pixels {
    expect pixel == match at {
      7 | 11 => shine
      13 | 17 => shadow
      else => blue
    }
  }
}

// The pixel in the middle of a flat slope, which rises by this much from one cell to the next.
fn on_slope(across: Int, down: Int) -> Pixel {
  wet = List.filled_by(9, at => {
    Wet { blue: u16(30_000 + (at % 3 - 1) * across + (at / 3 - 1) * down) }
  })

  var pixels = [paper; 9]
  shade(Grid { width: 3, height: 3 }, wet, [Dry {}; 9], Region { right: 3, bottom: 3 }, edit pixels)
  pixels[4]
}

test "one side of a ridge shines whichever way it runs, and none outshines the top left" {
  steepness = each(1000.0, 3000.0, 20_000.0)
  facing = List.filled_by(360, degrees => {
    angle = F64(degrees).to_radians()
    (across, down) = ((steepness * angle.cos()).round(), (steepness * angle.sin()).round())
    on_slope(across.to_int() else panic("too steep"), down.to_int() else panic("too steep")).red
  })

  (top_left, top_right, bottom_right, bottom_left) =
    (facing[45], facing[135], facing[225], facing[315])
  expect facing.max() == top_left
  expect top_left > top_right > blue.red > bottom_right and bottom_left == top_right
  for degrees in 0..180 {
    expect max(facing[degrees], facing[degrees + 180]) >= top_right - 2
  }
}

test "dry paint looks flat, however uneven it is" {
  surface = Tint { blue: 2000 }
  dry = List.filled_by(9, at => Dry { blue: u32(2000 + 9000 * at * at), surface })
  var pixels = [paper; 9]
  shade(Grid { width: 3, height: 3 }, [Wet {}; 9], dry, Region { right: 3, bottom: 3 }, edit pixels)
  expect pixels == [blue; 9]
}

test "an even coat looks flat, right up to the canvas's edges" (coat: Wet) {
  var pixels = [paper; 12]
  shade(
    Grid { width: 4, height: 3 },
    [coat; 12],
    [Dry {}; 12],
    Region { right: 4, bottom: 3 },
    edit pixels,
  )
  expect pixels == [color_of(coat); 12]
}

test "no paint looks muddy, on any surface or slope" (wet: [Wet; 3], dry: Dry) {
  expect not row(wet, dry).any(is_muddy)
}

test "no thin layer looks muddy, on any surface or slope" {
  mixes = mixtures([0, 60, 150, 300, 500, 800, 1100])
  cliff = Wet { red: 65_535 }
  for wet in mixes {
    for under in mixes {
      surface = Tint { red: under.red, yellow: under.yellow, blue: under.blue }
      expect not row([wet, wet, cliff, wet], Dry { surface }).any(is_muddy)
    }
  }
}

test "a shadow doesn't turn pale paint gray" {
  wet = [Wet {}, Wet { yellow: 283, blue: 27 }, Wet {}]
  expect not row(wet, Dry { surface: Tint { red: 144, blue: 104 } }).any(is_muddy)
}

test "the deepest shadow doesn't turn thin teal gray, or lime olive" {
  paint = each(Wet { yellow: 76, blue: 252 }, Wet { yellow: 911, blue: 88 })
  expect not row([Wet { red: 65_535 }, paint, paint]).any(is_muddy)
}
