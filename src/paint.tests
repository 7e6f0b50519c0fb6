const half = whole / 2

test "two primaries mix, and stay wet" {
  var load = Wet { red: 100 }, cell = Wet { yellow: 80 }, dry = Dry {}
  lay(edit load, edit cell, edit dry, half)
  expect (load, cell, dry) == (Wet { red: 50 }, Wet { red: 50, yellow: 80 }, Dry {})
}

test "a third primary dries the mixture underneath" {
  var load = Wet { blue: 100 }, cell = Wet { red: 30, yellow: 80 }, dry = Dry { blue: 7 }
  lay(edit load, edit cell, edit dry, half)
  expect (load, cell) == (Wet { blue: 50 }, Wet { blue: 50 })
  expect (dry.red, dry.yellow, dry.blue) == (30, 80, 7)
}

test "green on orange dries the yellow in the orange too" {
  var load = Wet { yellow: 10, blue: 100 }, cell = Wet { red: 30, yellow: 80 }, dry = Dry {}
  lay(edit load, edit cell, edit dry, half)
  expect cell == Wet { yellow: 5, blue: 50 }
  expect (dry.red, dry.yellow, dry.blue) == (30, 80, 0)
}

test "nothing dries if no paint lands" {
  var load = Wet { blue: 100 }, cell = Wet { red: 30, yellow: 80 }, dry = Dry {}
  lay(edit load, edit cell, edit dry, 0)
  expect (load, cell, dry) == (Wet { blue: 100 }, Wet { red: 30, yellow: 80 }, Dry {})
}

test "a finger picks up a second primary, but not a third" {
  var load = Wet { red: 100 }, yellow = Wet { yellow: 81 }, blue = Wet { blue: 80 }
  pick_up(edit load, edit yellow, half)
  pick_up(edit load, edit blue, half)
  expect load == Wet { red: 100, yellow: 40 }
  expect (yellow, blue) == (Wet { yellow: 41 }, Wet { blue: 80 })
}

test "the last drop leaves the finger" {
  var load = Wet { red: 1 }, cell = Wet {}, dry = Dry {}
  lay(edit load, edit cell, edit dry, 1)
  expect (load, cell) == (Wet {}, Wet { red: 1 })
}

test "what doesn't fit stays behind" {
  var load = Wet { red: 100 }, cell = Wet { red: 65_530 }, dry = Dry {}
  lay(edit load, edit cell, edit dry, whole)
  expect (load, cell) == (Wet { red: 95 }, Wet { red: 65_535 })

  pick_up(edit load, edit cell, whole)
  expect (load, cell) == (Wet { red: 65_535 }, Wet { red: 95 })
}

test "a full dry layer leaves the third primary on the finger" {
  full = Dry { yellow: u32.max_value() - 79 }
  var load = Wet { blue: 100 }, cell = Wet { red: 30, yellow: 80 }, dry = copy full
  lay(edit load, edit cell, edit dry, half)
  expect (load, cell, dry) == (Wet { blue: 100 }, Wet { red: 30, yellow: 80 }, full)
}

test "the surface is the latest layer to dry" {
  var load = Wet { blue: 4000 }, cell = Wet { red: 900, yellow: 900 }, dry = Dry {}
  lay(edit load, edit cell, edit dry, half)
  expect dry.surface == Tint { red: 900, yellow: 900 }

  load = Wet { red: 10, yellow: 10 }
  lay(edit load, edit cell, edit dry, half)
  expect dry == Dry { red: 900, yellow: 900, blue: 2000, surface: Tint { blue: 2000 } }
}

test "a thin layer that dries keeps the look that it had over the old surface" {
  var load = Wet { red: 10, yellow: 10 }, cell = Wet { blue: 256 }
  var dry = Dry { red: 2000, surface: Tint { red: 2000 } }
  lay(edit load, edit cell, edit dry, half)
  expect dry == Dry { red: 2000, blue: 256, surface: Tint { red: 768, blue: 256 } }
}

test "a thick layer that dries keeps its proportions, and still hides the paper" (layer: Wet) {
  if layer.thickness() < opaque { return }

  dried = Dry { surface: Tint { red: 700, blue: 900 } }.topped_with(layer) else panic("it's full")
  seen = Wet {}.over(dried.surface)
  for primary in Primary.all {
    expect seen.amount(primary) == layer.amount(primary) * opaque / layer.thickness()
  }
}

test "thin paint tints the surface, or pales it where they'd make mud" {
  expect Wet { blue: 256 }.over(Tint { red: 2000 }) == Wet { red: 768, blue: 256 }
  expect Wet { blue: 256 }.over(Tint { red: 900, yellow: 900 }) == Wet { red: 128, yellow: 128 }
}
