import /src/colors { mixtures }

// Returns the cell's wet and dry paint afterward, and what was added.
fn offered(drop: Wet, ground: Wet, crust: Dry = Dry {}) -> (Wet, Dry, Wet) {
  var cell = copy ground, dry = copy crust
  added = top_up(drop, edit cell, edit dry)
  (cell, dry, added)
}

test "a drop tops each primary up, and takes none away" {
  expect offered(Wet { red: 500, yellow: 100 }, Wet { red: 200, yellow: 300 })
    == (Wet { red: 500, yellow: 300 }, Dry {}, Wet { red: 300 })
}

test "a drop's trace stays in the tube, and only the cell's part needs room to dry" {
  (drop, ground) = (Wet { yellow: 5000, blue: 80 }, Wet { red: 3000, blue: 30 })
  (most, surface) = (u32.max_value(), Tint { yellow: 200 })
  expect offered(drop, ground, Dry { red: most, blue: most - 30, surface })
    == (
      Wet { red: 3000, yellow: 5000 },
      Dry { red: most, blue: most, surface },
      Wet { yellow: 5000 },
    )

  full = Dry { blue: most - 29 }
  expect offered(drop, ground, full) == (ground, full, Wet {})
}

test "the least trace is measured on the cell and the drop together" {
  ground = Wet { red: 50, yellow: 30 }
  expect offered(Wet { yellow: 19, blue: 900 }, ground).1 == Dry { yellow: 30 }
  expect offered(Wet { yellow: 20, blue: 900 }, ground).1 == Dry { red: 50 }
}

test "older paint dries under a drop just as it does under a finger" {
  (coat, ground) = (Wet { red: 1000, yellow: 1000 }, Wet { blue: 256 })
  crust = Dry { red: 2000, surface: Tint { red: 2000 } }
  var load = copy coat, cell = copy ground, dry = copy crust
  lay(edit load, edit cell, edit dry, whole / 2)
  expect offered(coat, ground, crust) == (coat, dry, coat)
}

test "a second drop of the same adds nothing, on each side of a trace's limits and in every tie" {
  crust = each(Dry {}, Dry { red: u32.max_value() - 79, blue: u32.max_value() })
  for drop in mixtures([0, 1, 40, 79, 80, 81, 65_535]) {
    for ground in mixtures([0, 1, 40, 79, 80, 81, 65_535]) {
      (cell, dry, _) = offered(drop, ground, crust)
      expect offered(drop, cell, dry) == (cell, dry, Wet {})
    }
  }
}
