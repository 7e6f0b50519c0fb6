fn fed(take dab: Dab, take spot: Wet) -> (Dab, Wet) {
  dab.feed(edit spot)
  (dab, spot)
}

test "a dab that fits goes onto its spot whole, and mixes" {
  expect fed(Dab { spot: 3, red: 500 }, Wet { blue: 20 })
    == (Dab { spot: 3 }, Wet { red: 500, blue: 20 })
}

test "a dab that doesn't fit fills its spot with its own color" {
  expect fed(Dab { spot: 0, red: 3_000_000, yellow: 1_000_000 }, Wet {})
    == (Dab { spot: 0, red: 2_943_000, yellow: 981_000 }, Wet { red: 57_000, yellow: 19_000 })
}

test "a dab waits if its spot is full, or if they'd make mud" {
  dab = Dab { spot: 0, red: u32.max_value(), yellow: 7 }
  spot = each(Wet { red: 57_000 }, Wet { red: 65_535 }, Wet { blue: 1 })
  expect fed(dab, spot) == (dab, spot)
}
