// Strokes that give a radius, and the spare paint that a change of size can leave on a finger.

import /fingerpaint { Stroke }
import /src/colors { paints }
import /src/finger { Finger }
import /src/paint { Dry, Wet }
import /src/spare { Dab }
import ./easel { Easel, move, tap_at }
import ./generated { Small }

const red_page = Wet { red: 4000 }

test "a tap that gives a larger radius is the tap of a finger that was made at that size" {
  var easel = Easel(101, 101, radii: [5], ground: red_page)
  var made = Easel(101, 101, radii: [20], ground: red_page)
  expect easel.smear([tap_at(50, 50, radius: 20)]) == made.smear([tap_at(50, 50)])
  expect easel == made
  expect easel.wet.count(cell => cell != red_page) == 1313
  expect [50, 70, 71].map(x => easel.wet_at(x, 50).red) == [2125, 3606, 4000]
}

test "a radius of 0 is a size like any other" {
  var easel = Easel(101, 101, radii: [20], ground: red_page)
  _ = easel.smear([tap_at(50, 50, radius: 0)])
  expect easel.wet.count(cell => cell != red_page) == 1 and easel.wet_at(50, 50).red == 2125
}

test "a finger keeps its size for later frames, even if it took it off the canvas" {
  var easel = Easel(101, 101, radii: [5], ground: red_page)
  var made = Easel(101, 101, radii: [12], ground: red_page)
  _ = easel.smear([tap_at(-500, -500, radius: 12)])
  expect easel == made

  expect easel.smear([move(20, 50, 80, 50)]) == made.smear([move(20, 50, 80, 50)])
  expect easel == made and easel.wet_at(50, 50).red == 1791
  for y in 0..101 {
    expect easel.wet[y * 101..(y + 1) * 101].any(cell => cell != red_page) == (35 <= y <= 65)
  }
}

test "a dip coats a finger at the size that it has then" {
  var easel = Easel(101, 101, radii: [30])
  _ = easel.smear([tap_at(-500, -500, radius: 12)])
  easel.fingers[0].dip(Wet { blue: 50_000 })
  _ = easel.smear([tap_at(50, 50)])
  expect easel.wet.count(cell => cell != Wet {}) == 489
  expect easel.wet_at(50, 50) == Wet { blue: 3125 }
}

test "giving the radius that a finger already has makes no difference" {
  var easel = Easel(101, 101, radii: [20])
  easel.fingers[0].dip(Wet { red: 50_000 })
  var plain = copy easel
  expect easel.smear([move(30, 50, 70, 50, radius: 20)]) == plain.smear([move(30, 50, 70, 50)])
  expect easel == plain
  expect easel.wet.sum(cell => Int(cell.red)) == 7_160_324 and easel.wet_at(50, 50).red == 3085
}

test "a stroke's radius is for its own finger alone" {
  var easel = Easel(101, 101, radii: [5, 5], ground: red_page)
  _ = easel.smear([tap_at(25, 50, radius: 10), tap_at(75, 50, finger: 1)])
  changed = List.filled_by(easel.wet.size, at => at).filter(at => easel.wet[at] != red_page)
  expect changed.count(at => at % 101 < 50) == 349 and changed.count(at => at % 101 >= 50) == 97
}

test "a frame that's refused changes no finger's size" {
  var easel = Easel(101, 101, radii: [5], ground: red_page)
  before = copy easel
  expect easel.smear([tap_at(50, 50, radius: 30), tap_at(9, 9, finger: 1)]) fails :unknown_finger
  expect easel == before

  _ = easel.smear([tap_at(50, 50)])
  expect easel.wet.count(cell => cell != red_page) == 97
}

test "the narrowest finger can become the widest, on the longest stroke" {
  var easel = Easel(101, 101, radii: [0], ground: red_page)
  var made = Easel(101, 101, radii: [255], ground: red_page)
  stroke = move(i32.min_value(), 50, i32.max_value(), 50)
  expect easel.smear([Stroke { ..stroke, radius: 255 }]) == made.smear([stroke])
  expect easel == made
  expect easel.wet.all(cell => cell != red_page) and easel.wet_at(50, 50).red == 1598
}

test "a change of size dries nothing, and leaves the canvas alone" (radii: List<Small>) {
  var easel = Easel(13, 10, radii: [6], ground: Wet { red: 900 })
  for at, edit spot in easel.fingers[0].load { spot = paints(65_535)[at % 6] }
  before = copy easel
  for radius in radii {
    expect easel.smear([tap_at(-7, 5, radius: radius)]).is_empty()
  }

  expect easel == Easel { ..before, fingers: easel.fingers }
}

test "a full finger that shrinks spills nothing, and lays all of its paint in the end" {
  to = each(0, 1, 4)
  var easel = Easel(12_000, 21, radii: [20])
  easel.fingers[0].dip(Wet { red: 60_000, yellow: 20_000 })
  _ = easel.smear([move(0, 10, 11_999, 10, radius: u8(to))])
  expect easel.fingers[0] == Finger.new(u8(to))
  expect easel.dry.all(cell => cell == Dry {})
  for at, cell in easel.wet {
    expect cell == Wet {} or (at / 12_000 - 10).abs() <= to + to / 4 + 2
  }

  // It's still the same orange, although its red alone is more than a spot can hold.
  for x in [20, 200] {
    expect (easel.wet_at(x, 10).red / 3 - Int(easel.wet_at(x, 10).yellow)).abs() <= 20
  }
}

test "spare paint tops its spot up after each press, until the finger comes clean" {
  var easel = Easel(400, 1, radii: [0])
  easel.fingers[0].dip(Wet { red: 57_000 })
  easel.fingers[0].spare = [Dab { spot: 0, red: 500_000 }]
  _ = easel.smear([move(0, 0, 0, 0)])
  expect easel.fingers[0].load[0].red == 57_000

  _ = easel.smear([move(0, 0, 399, 0)])
  expect easel.wet_at(1, 0).red == easel.wet_at(50, 0).red > easel.wet_at(100, 0).red
  expect easel.fingers[0] == Finger.new(0) and easel.totals() == [557_000, 0, 0]
}

test "spare paint that would make mud waits for its spot to run out" {
  var easel = Easel(400, 1, radii: [0])
  easel.fingers[0].dip(Wet { red: 9000, yellow: 9000 })
  easel.fingers[0].spare = [Dab { spot: 0, blue: 9000 }]
  _ = easel.smear([move(0, 0, 399, 0)])
  expect easel.wet_at(30, 0).red > 0 and easel.wet_at(90, 0).blue > 0
  expect easel.fingers[0] == Finger.new(0) and easel.dry.all(cell => cell == Dry {})
}
