// The picture that a finger's paint makes once it's stretched or shrunk to another size. This only
// says where each primary should be thick or thin. It's `resized` that shares the paint out.

part of finger

// How much of each primary a spot should get, compared with the other spots.
data Weights { red: F64 = 0.0, yellow: F64 = 0.0, blue: F64 = 0.0 }

fn Weights.plus(self, other: Weights) -> Weights {
  Weights { red: @red + other.red, yellow: @yellow + other.yellow, blue: @blue + other.blue }
}

fn Weights.times(self, factor: F64) -> Weights {
  Weights { red: @red * factor, yellow: @yellow * factor, blue: @blue * factor }
}

// Returns the paint on each spot, with the spare paint that's under it.
fn Finger.picture(self) -> List<Weights> {
  claim result.size == @load.size

  var picture = @load.map(spot => {
    Weights { red: F64(spot.red), yellow: F64(spot.yellow), blue: F64(spot.blue) }
  })

  for dab in @spare {
    edit weights = picture[Int(dab.spot)]
    weights =
      weights.plus(Weights { red: F64(dab.red), yellow: F64(dab.yellow), blue: F64(dab.blue) })
  }

  picture
}

// Returns the finger's picture, as it would be at this radius.
fn Finger.stretched_picture(self, radius: u8) -> List<Weights> {
  claim result.size == span(radius) * span(radius)

  before = @picture()
  var after = List.filled(span(radius) * span(radius), Weights {})
  sources = overlaps(radius, @radius)
  for y, rows in sources {
    for x, columns in sources {
      (across, down) = (x - radius, y - radius)
      if across * across + down * down >= rim(radius) { continue }

      after[spot_at(radius, across, down)] = blend(before, @radius, columns, rows)
    }
  }

  // A primary can be left out of every blend. These weights keep it where it was, and are too
  // slight to count beside any others.
  homes = overlaps(@radius, radius)
  for y, rows in homes {
    for x, columns in homes {
      edit home = after[middle_spot(radius, columns, rows)]
      home = home.plus(before[spot_at(@radius, x - @radius, y - @radius)].times(1e-30))
    }
  }

  after
}

// Returns the mean of a block of spots, or if that would be mud, just its middle one.
fn blend(picture: [Weights], radius: u8, columns: Band, rows: Band) -> Weights {
  proved require picture.size == span(radius) * span(radius)

  var sum = Weights {}, count = 0.0
  for down in rows.first..=rows.last {
    for across in columns.first..=columns.last {
      sum = sum.plus(picture[nearest_spot(radius, across, down)])
      count += 1.0
    }
  }

  is_mud = sum.red > 0.0 and sum.yellow > 0.0 and sum.blue > 0.0
  if is_mud { picture[middle_spot(radius, columns, rows)] } else { sum.times(1.0 / count) }
}

// Some neighboring rows of a finger, or some columns, counted from its center.
data Band { first: Offset, last: Offset }
type Offset = Int where -255 <= it <= 255

// For each row of a finger, returns the rows that it overlaps on a finger of another size. Columns
// go the same way.
fn overlaps(radius: u8, other_radius: u8) -> List<Band> {
  claim result.size == span(radius)

  (own, other) = (seams(radius), seams(other_radius))
  List.filled_by(span(radius), row => {
    first = if row == 0 { 0 } else { other.partition_point(seam => seam <= own[row - 1]) }
    last = if row == own.size { other.size } else { other.partition_point(seam => seam < own[row]) }
    Band { first: first - other_radius, last: last - other_radius }
  })
}

// Returns where a finger's rows meet, in 65,536ths of the way from its center to its rim.
//
// A wider finger has all the seams of a narrower one, so growing only splits rows, and shrinking
// joins the same ones again. With evenly spaced seams, each change would blur the streaks a little
// more. Steps of the golden ratio keep the seams as even as they can be at every radius.
fn seams(radius: u8) -> List<Int> {
  claim result.size == 2 * radius

  List
    .filled_by(2 * Int(radius), i => {
      distance = (i / 2 + 1) * 25_033 % 65_536
      if i % 2 == 0 { distance } else { -distance }
    })
    .sorted()
}

fn middle_spot(radius: u8, columns: Band, rows: Band) -> Int {
  claim 0 <= result < span(radius) * span(radius)

  nearest_spot(radius, (columns.first + columns.last) / 2, (rows.first + rows.last) / 2)
}

// Returns this spot, or if it's in a corner of the square, one near it that touches the canvas.
fn nearest_spot(radius: u8, across: Offset, down: Offset) -> Int {
  claim 0 <= result < span(radius) * span(radius)

  var x: Offset = across, y: Offset = down
  while x * x + y * y >= rim(radius) {
    decreases x * x + y * y

    if x.abs() > y.abs() { x -= x.sign() } else { y -= y.sign() }
  }

  spot_at(radius, x, y)
}
