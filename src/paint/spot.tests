import /src/colors { mixtures }

const half = whole / 2

test "two primaries mix, and stay wet" {
  var load = Wet { red: 100 }, cell = Wet { yellow: 80 }, dry = Dry {}
  lay(edit load, edit cell, edit dry, half)
  expect (load, cell, dry) == (Wet { red: 50 }, Wet { red: 50, yellow: 80 }, Dry {})
}

test "a third primary dries the mixture underneath" {
  var load = Wet { blue: 1000 }, cell = Wet { red: 300, yellow: 800 }, dry = Dry { blue: 7 }
  lay(edit load, edit cell, edit dry, half)
  expect (load, cell) == (Wet { blue: 500 }, Wet { blue: 500 })
  expect (dry.red, dry.yellow, dry.blue) == (300, 800, 7)
}

test "green on orange dries the yellow in the orange too" {
  var load = Wet { yellow: 100, blue: 1000 }, cell = Wet { red: 300, yellow: 800 }, dry = Dry {}
  lay(edit load, edit cell, edit dry, half)
  expect cell == Wet { yellow: 50, blue: 500 }
  expect (dry.red, dry.yellow, dry.blue) == (300, 800, 0)
}

test "nothing dries if no paint lands" {
  var load = Wet { blue: 100 }, cell = Wet { red: 30, yellow: 80 }, dry = Dry {}
  lay(edit load, edit cell, edit dry, 0)
  expect (load, cell, dry) == (Wet { blue: 100 }, Wet { red: 30, yellow: 80 }, Dry {})
}

test "a finger picks up a second primary, but not a third" {
  var load = Wet { red: 1000 }, yellow = Wet { yellow: 2001 }, blue = Wet { blue: 800 }
  var dry = Dry {}
  trade(edit load, edit yellow, edit dry, taken: half, laid: 1)
  trade(edit load, edit blue, edit dry, taken: half, laid: 1)
  expect load == Wet { red: 998, yellow: 998 }
  expect (yellow, blue) == (Wet { red: 1, yellow: 1002 }, Wet { red: 1, yellow: 1 })
}

test "the last unit of paint leaves the finger" {
  var load = Wet { red: 1 }, cell = Wet {}, dry = Dry {}
  lay(edit load, edit cell, edit dry, 1)
  expect (load, cell) == (Wet {}, Wet { red: 1 })
}

test "what doesn't fit stays behind" {
  var load = Wet { red: 100 }, cell = Wet { red: 65_530 }, dry = Dry {}
  lay(edit load, edit cell, edit dry, whole)
  expect (load, cell) == (Wet { red: 95 }, Wet { red: 65_535 })

  // The spot fills up, and then lays one unit.
  trade(edit load, edit cell, edit dry, taken: whole, laid: 1)
  expect (load, cell) == (Wet { red: 65_534 }, Wet { red: 96 })
}

test "a full dry layer leaves the third primary on the finger" {
  full = Dry { yellow: u32.max_value() - 799 }
  var load = Wet { blue: 1000 }, cell = Wet { red: 300, yellow: 800 }, dry = copy full
  lay(edit load, edit cell, edit dry, half)
  expect (load, cell, dry) == (Wet { blue: 1000 }, Wet { red: 300, yellow: 800 }, full)
}

test "a trace dries from both the cell and the spot, and sinks out of sight" {
  surface = Tint { yellow: 200 }
  var load = Wet { red: 640, blue: 4000 }, cell = Wet { red: 80, yellow: 900 }
  var dry = Dry { red: 5, yellow: 200, surface }
  lay(edit load, edit cell, edit dry, half)
  expect (load, cell) == (Wet { blue: 2000 }, Wet { yellow: 900, blue: 2000 })
  expect dry == Dry { red: 725, yellow: 200, surface }
}

test "if there's no room for the least trace, nothing passes, and nothing else dries" {
  (coat, ground) = (Wet { red: 20, blue: 4000 }, Wet { red: 10, yellow: 50 })
  full = Dry { red: u32.max_value() - 29 }
  var load = copy coat, cell = copy ground, dry = copy full
  trade(edit load, edit cell, edit dry, taken: half, laid: half)
  expect (load, cell, dry) == (coat, ground, full)

  // It only needs room for itself.
  most = u32.max_value()
  dry = Dry { red: most - 30, yellow: most, blue: most }
  trade(edit load, edit cell, edit dry, taken: half, laid: half)
  expect dry == Dry { red: most, yellow: most, blue: most }
}

// The rule for drying in the owner's words. Returns what's left on the spot and in the cell.
fn left_wet(load: Wet, cell: Wet) -> (Wet, Wet) {
  together = Primary.all.map(primary => load.amount(primary) + cell.amount(primary))
  if together.has(0) { return (load, cell) }

  traces = Primary.all.filter(primary => cell.amount(primary) <= 80 and load.amount(primary) <= 640)
  match traces.sorted_by(primary => together[Int(primary)]) {
    [] => (load, Wet {})
    [:red, ..] => (Wet { ..load, red: 0 }, Wet { ..cell, red: 0 })
    [:yellow, ..] => (Wet { ..load, yellow: 0 }, Wet { ..cell, yellow: 0 })
    [:blue, ..] => (Wet { ..load, blue: 0 }, Wet { ..cell, blue: 0 })
  }
}

test "what doesn't dry mixes as usual, on each side of a trace's limits and in every tie" {
  for coat in mixtures([0, 1, 79, 80, 640, 641, 65_535]) {
    for ground in mixtures([0, 1, 79, 80, 81, 641, 65_535]) {
      var load = copy coat, cell = copy ground, dry = Dry {}
      trade(edit load, edit cell, edit dry, taken: half, laid: half / 8)

      (load_left, cell_left) = left_wet(coat, ground)
      var plain_load = copy load_left, plain_cell = copy cell_left, plain_dry = Dry {}
      trade(edit plain_load, edit plain_cell, edit plain_dry, taken: half, laid: half / 8)
      expect (load, cell, plain_dry) == (plain_load, plain_cell, Dry {})
    }
  }
}

test "the surface is the latest layer to dry" {
  var load = Wet { blue: 4000 }, cell = Wet { red: 900, yellow: 900 }, dry = Dry {}
  lay(edit load, edit cell, edit dry, half)
  expect dry.surface == Tint { red: 900, yellow: 900 }

  load = Wet { red: 1000, yellow: 1000 }
  lay(edit load, edit cell, edit dry, half)
  expect dry == Dry { red: 900, yellow: 900, blue: 2000, surface: Tint { blue: 2000 } }
}

test "a thin layer that dries keeps the look that it had over the old surface" {
  var load = Wet { red: 1000, yellow: 1000 }, cell = Wet { blue: 256 }
  var dry = Dry { red: 2000, surface: Tint { red: 2000 } }
  lay(edit load, edit cell, edit dry, half)
  expect dry == Dry { red: 2000, blue: 256, surface: Tint { red: 768, blue: 256 } }
}
