// The picture that a finger's paint makes once it's stretched or shrunk to another size.

part of finger

// A color for each of a finger's spots. Colors that would make mud are in different layers, and the
// top one comes first.
type Picture { spots: Size, layers: List<List<Weights>> = [] }
  where every layer in layers { layer.size == spots }

// Mixes a color into the highest layer where it doesn't make mud.
inline fn Picture.add(edit self, at: Int, color: Weights) {
  proved require 0 <= at < @spots

  for edit layer in @layers {
    mixture = layer[at].plus(color)
    if not mixture.is_mud() {
      layer[at] = mixture
      return
    }
  }

  var layer = List.filled(@spots, Weights {})
  layer[at] = color
  @layers.push(layer)
}

// Returns the paint on each spot, with the spare paint that's under it. Any that the game has put
// in a corner of the square counts as being on the rim.
fn Finger.picture(self) -> Picture {
  claim result.spots == @load.size

  var picture = Picture { spots: @load.size }
  (radius, side) = (Int(@radius), span(@radius))
  for down in -radius..=radius {
    for across in -radius..=radius {
      spot = @load[spot_at(@radius, across, down)]
      if spot == Wet {} { continue }

      color = Weights { red: F64(spot.red), yellow: F64(spot.yellow), blue: F64(spot.blue) }
      picture.add(nearest_spot(@radius, across, down), color)
    }
  }

  for dab in @spare {
    color = Weights { red: F64(dab.red), yellow: F64(dab.yellow), blue: F64(dab.blue) }
    picture.add(nearest_spot(@radius, dab.spot % side - radius, dab.spot / side - radius), color)
  }

  picture
}

// Returns the finger's picture, as it would be at this radius. It has just as much of each primary.
fn Finger.stretched_picture(self, radius: u8) -> Picture {
  claim result.spots == span(radius) * span(radius)

  var picture = Picture { spots: span(radius) * span(radius) }
  links = links_between(@radius, radius)

  // Each link to a new spot makes up an equal part of it. So each old spot covers an area, which is
  // measured in new spots.
  var parts = List.filled(picture.spots, 0.0), areas = List.filled(@load.size, 0.0)
  for link in links { parts[Int(link.to)] += 1.0 }
  for edit part in parts { part = 1.0 / part }
  for link in links { areas[Int(link.from)] += parts[Int(link.to)] }

  before = @picture()
  for layer in take before.layers {
    thickness = spread_streaks(layer, areas, @radius)
    for link in links {
      color = thickness[Int(link.from)]
      if color.thickness() > 0.0 { picture.add(link.to, color.times(parts[Int(link.to)])) }
    }
  }

  picture
}

// An old spot, and a new one that's in the same place.
data Link { from: u32, to: u32 }

// Returns at least one link for each spot that touches the canvas, at either size.
fn links_between(from: u8, to: u8) -> List<Link> {
  claim every link in result {
    link.from < span(from) * span(from) and link.to < span(to) * span(to)
  }

  // The middle of each band comes first, so that its color ends up on top.
  var rows = List<(Offset, Offset)>()
  for row, band in overlaps(to, from) {
    middle = (band.first + band.last) / 2
    rows.push((middle, row - to))
    for source in band.first..=band.last {
      if source != middle { rows.push((source, row - to)) }
    }
  }

  var links = List<Link>()
  links.reserve(rows.size * rows.size)
  for (old_y, y) in rows {
    for (old_x, x) in rows {
      if old_x * old_x + old_y * old_y < rim(from) or x * x + y * y < rim(to) {
        links.push(Link {
          from: u32(nearest_spot(from, old_x, old_y)),
          to: u32(nearest_spot(to, x, y)),
        })
      }
    }
  }

  links
}

// Some neighboring rows of a finger, or some columns, counted from its center.
data Band { first: Offset, last: Offset }
type Offset = Int where -255 <= it <= 255

// For each row of a finger, returns the rows that it overlaps on a finger of another size. Columns
// go the same way.
fn overlaps(radius: u8, other_radius: u8) -> List<Band> {
  claim result.size == span(radius)

  (own, other) = (seams(radius), seams(other_radius))
  List.filled_by(span(radius), row => {
    first = if row == 0 { 0 } else { other.partition_point(seam => seam <= own[row - 1]) }
    last = if row == own.size { other.size } else { other.partition_point(seam => seam < own[row]) }
    Band { first: first - other_radius, last: last - other_radius }
  })
}

// Returns where a finger's rows meet, in 65,536ths of the way from its center to its rim.
//
// A wider finger has all the seams of a narrower one, so growing only splits rows, and shrinking
// joins the same ones again. With evenly spaced seams, each change would blur the streaks a little
// more. Steps of the golden ratio keep the seams as even as they can be at every radius.
fn seams(radius: u8) -> List<Int> {
  claim result.size == 2 * radius

  List
    .filled_by(2 * Int(radius), i => {
      distance = (i / 2 + 1) * 25_033 % 65_536
      if i % 2 == 0 { distance } else { -distance }
    })
    .sorted()
}

// Returns this spot, or if it's in a corner of the square, one near it that touches the canvas.
inline fn nearest_spot(radius: u8, across: Offset, down: Offset) -> Int {
  claim 0 <= result < span(radius) * span(radius)

  var x: Offset = across, y: Offset = down
  while x * x + y * y >= rim(radius) {
    decreases x * x + y * y

    if x.abs() > y.abs() { x -= x.sign() } else { y -= y.sign() }
  }

  spot_at(radius, x, y)
}
