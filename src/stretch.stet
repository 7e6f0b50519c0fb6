// The picture that a finger's paint makes once it's stretched or shrunk to another size. Its
// amounts have fractions, and it's `resized` that deals them out in whole drops.

part of finger

// How much of each primary a spot should get.
data Weights { red: F64 = 0.0, yellow: F64 = 0.0, blue: F64 = 0.0 }

fn Weights.plus(self, other: Weights) -> Weights {
  Weights { red: @red + other.red, yellow: @yellow + other.yellow, blue: @blue + other.blue }
}

fn Weights.times(self, factor: F64) -> Weights {
  Weights { red: @red * factor, yellow: @yellow * factor, blue: @blue * factor }
}

// Returns the paint on each spot, with the spare paint that's under it. Any that the game has put
// in a corner of the square counts as being on the rim.
fn Finger.picture(self) -> List<Weights> {
  claim result.size == @load.size

  var picture = List.filled(@load.size, Weights {})
  for at, spot in @load {
    if spot == Wet {} { continue }

    edit weights = picture[touching_spot(@radius, at)]
    weights =
      weights.plus(Weights { red: F64(spot.red), yellow: F64(spot.yellow), blue: F64(spot.blue) })
  }

  for dab in @spare {
    edit weights = picture[touching_spot(@radius, Int(dab.spot))]
    weights =
      weights.plus(Weights { red: F64(dab.red), yellow: F64(dab.yellow), blue: F64(dab.blue) })
  }

  picture
}

// Returns the finger's picture, as it would be at this radius. It has just as much of each primary.
fn Finger.stretched_picture(self, radius: u8) -> List<Weights> {
  claim result.size == span(radius) * span(radius)

  links = links_between(@radius, radius)

  // A new spot has the mean of the old ones that are linked to it. So each old one covers an area,
  // which is measured in new spots.
  var counts = List.filled(span(radius) * span(radius), 0.0), areas = List.filled(@load.size, 0.0)
  for link in links { counts[link.to] += 1.0 }
  for link in links { areas[link.from] += 1.0 / counts[link.to] }

  var before = @picture(), after = List.filled(counts.size, Weights {})
  spread_streaks(edit before, areas, @radius)
  for link in links {
    after[link.to] = after[link.to].plus(before[link.from].times(1.0 / counts[link.to]))
  }

  after
}

// An old spot, and a new one that's in the same place.
data Link { from: Size, to: Size }

// Returns at least one link for each spot that touches the canvas, at either size.
fn links_between(from: u8, to: u8) -> List<Link> {
  claim every link in result {
    link.from < span(from) * span(from) and link.to < span(to) * span(to)
  }

  var rows = List<(Offset, Offset)>()
  for row, band in overlaps(to, from) {
    for source in band.first..=band.last { rows.push((source, row - to)) }
  }

  var links = List<Link>()
  links.reserve(rows.size * rows.size)
  for (old_y, y) in rows {
    for (old_x, x) in rows {
      if old_x * old_x + old_y * old_y < rim(from) or x * x + y * y < rim(to) {
        links.push(Link { from: nearest_spot(from, old_x, old_y), to: nearest_spot(to, x, y) })
      }
    }
  }

  links
}

// Some neighboring rows of a finger, or some columns, counted from its center.
data Band { first: Offset, last: Offset }
type Offset = Int where -255 <= it <= 255

// For each row of a finger, returns the rows that it overlaps on a finger of another size. Columns
// go the same way.
fn overlaps(radius: u8, other_radius: u8) -> List<Band> {
  claim result.size == span(radius)

  (own, other) = (seams(radius), seams(other_radius))
  List.filled_by(span(radius), row => {
    first = if row == 0 { 0 } else { other.partition_point(seam => seam <= own[row - 1]) }
    last = if row == own.size { other.size } else { other.partition_point(seam => seam < own[row]) }
    Band { first: first - other_radius, last: last - other_radius }
  })
}

// Returns where a finger's rows meet, in 65,536ths of the way from its center to its rim.
//
// A wider finger has all the seams of a narrower one, so growing only splits rows, and shrinking
// joins the same ones again. With evenly spaced seams, each change would blur the streaks a little
// more. Steps of the golden ratio keep the seams as even as they can be at every radius.
fn seams(radius: u8) -> List<Int> {
  claim result.size == 2 * radius

  List
    .filled_by(2 * Int(radius), i => {
      distance = (i / 2 + 1) * 25_033 % 65_536
      if i % 2 == 0 { distance } else { -distance }
    })
    .sorted()
}

fn middle_spot(radius: u8, columns: Band, rows: Band) -> Int {
  claim 0 <= result < span(radius) * span(radius)

  nearest_spot(radius, (columns.first + columns.last) / 2, (rows.first + rows.last) / 2)
}

fn touching_spot(radius: u8, at: Int) -> Int {
  proved require 0 <= at < span(radius) * span(radius)
  claim 0 <= result < span(radius) * span(radius)

  nearest_spot(radius, at % span(radius) - radius, at / span(radius) - radius)
}

// Returns this spot, or if it's in a corner of the square, one near it that touches the canvas.
fn nearest_spot(radius: u8, across: Offset, down: Offset) -> Int {
  claim 0 <= result < span(radius) * span(radius)

  var x: Offset = across, y: Offset = down
  while x * x + y * y >= rim(radius) {
    decreases x * x + y * y

    if x.abs() > y.abs() { x -= x.sign() } else { y -= y.sign() }
  }

  spot_at(radius, x, y)
}
