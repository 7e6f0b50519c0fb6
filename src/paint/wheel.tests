import /src/colors { mixtures, pairs }

test "thin paint tints the surface, or turns its hue where they'd make mud" {
  expect Wet { blue: 256 }.over(Tint { red: 2000 }) == Wet { red: 768, blue: 256 }

  // Blue on orange goes by way of red and purple.
  orange = Tint { red: 900, yellow: 900 }
  expect Wet { blue: 256 }.over(orange) == Wet { red: 896, yellow: 128 }
  expect Wet { blue: 512 }.over(orange) == Wet { red: 768, blue: 256 }
  expect Wet { blue: 768 }.over(orange) == Wet { red: 384, blue: 640 }
}

fn tint(paint: Wet) -> Tint {
  Tint { red: paint.red, yellow: paint.yellow, blue: paint.blue }
}

test "two primaries between them just add up, as far as the surface shows through" {
  for coat in mixtures([0, 1, 100, 511, 1023]).filter(paint => paint.thickness() < opaque) {
    for under in mixtures([0, 1, 300, 1500, 65_535]).filter(paint => not clash(paint, coat)) {
      seen = coat.over(tint(under))
      for primary in Primary.all {
        shown = under.amount(primary) * (1024 - coat.thickness()) / max(under.thickness(), 1024)
        expect seen.amount(primary) == coat.amount(primary) + shown
      }
    }
  }
}

test "equal parts of three primaries cancel in a surface that the game wrote" {
  surface = Tint { red: 500, yellow: 300, blue: 200 }
  expect Wet {}.over(surface) == Wet { red: 300, yellow: 100 }
  expect Wet { red: 512 }.over(surface) == Wet { red: 662, yellow: 50 }
  expect Wet { blue: 512 }.over(surface) == Wet { red: 250, blue: 462 }
}

// How far round the wheel a color is from red, in thousandths of the way to the next primary.
fn hue(paint: Wet) -> Int {
  (start, next) = if paint.blue == 0 {
    (0, paint.yellow)
  } else if paint.red == 0 {
    (1000, paint.blue)
  } else {
    (2000, paint.red)
  }

  start + Int(next) * 1000 / paint.thickness()
}

// The shorter turn from one color to another, which is positive from red toward yellow.
fn turn(from: Wet, to: Wet) -> Int { (hue(to) - hue(from) + 1500).floor_mod(3000) - 1500 }

// Thickens a coat of this color until it hides the surface. Expects that the hue never jumps or
// turns back, beyond rounding, and returns how far it went.
fn journey(color: Wet, under: Wet) -> Int {
  var seen = Wet {}.over(tint(under)), turns = List<Int>()
  for times in 1..=opaque.ceil_div(color.thickness()) {
    n = u16(times)
    coat = Wet { red: color.red * n, yellow: color.yellow * n, blue: color.blue * n }
    next = coat.over(tint(under))
    turns.push(turn(seen, next))
    seen = next
  }

  way = turns.sum().sign()
  expect turns.all(step => -4 <= way * step <= 2 * color.thickness() + 4)
  turns.sum()
}

test "as a coat thickens, its hue goes steadily from the dry color to its own" {
  for color in mixtures([0, 1, 2, 3, 9]).filter(paint => paint != Wet {}) {
    for under in mixtures([0, 1, 500, 1500, 65_535]).filter(paint => paint.thickness() >= opaque) {
      expect journey(color, under).abs() <= 2004
    }
  }
}

// Mixtures of one pair of primaries, which are all nearly even.
fn nearly_even(pair: Int, unit: u16) -> List<Wet> {
  [(8, 8), (7, 8), (8, 7), (8, 3), (3, 8)].map(
    ((a, b)) => pairs(u16(a) * unit, u16(b) * unit)[pair]
  )
}

test "nearly even mixtures all take the same way round, wet or dry, with any third color" {
  pair = each(0..3)
  for other in mixtures([0, 1, 2, 3, 4, 9]) {
    if [other.blue, other.red, other.yellow][pair] == 0 { continue }

    solid = Wet { red: other.red * 1024, yellow: other.yellow * 1024, blue: other.blue * 1024 }
    on_dry_mixture = nearly_even(pair, 200).map(under => journey(other, under).sign())
    of_wet_mixture = nearly_even(pair, 1).map(color => journey(color, solid).sign())
    expect on_dry_mixture.all(way => way == on_dry_mixture[0])
    expect of_wet_mixture.all(way => way == of_wet_mixture[0])
  }
}
