test "a thick layer that dries keeps its proportions, and still hides the paper" (layer: Wet) {
  if layer.thickness() < opaque { return }

  dried = Dry { surface: Tint { red: 700, blue: 900 } }.topped_with(layer) else panic("it's full")
  seen = Wet {}.over(dried.surface)
  for primary in Primary.all {
    expect seen.amount(primary) == layer.amount(primary) * opaque / layer.thickness()
  }
}

// Rounding takes a little from what shows through each layer, and that mustn't add up.
test "a surface still hides the paper after any number of the thinnest layers" {
  layers = [Wet { red: 81 }, Wet { yellow: 81 }, Wet { blue: 81 }]
  (first, stride) = (each(0..3), each(0..3))
  var dry = Dry { surface: Tint { red: 333, yellow: 691 } }
  for i in 0..500 {
    dry = dry.topped_with(layers[(first + i * stride) % 3]) else panic("it's full")
    expect dry.surface.thickness() >= 1000
  }
}
