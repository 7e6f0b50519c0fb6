const small = Grid { width: 9, height: 6 }

fn line(x0: i32, y0: i32, x1: i32, y1: i32) -> Line {
  Line { from: Point { x: x0, y: y0 }, to: Point { x: x1, y: y1 } }
}

test "a line goes to the nearest cell at each step" {
  slope = line(2, 1, -3, 3)
  points = List.filled_by(5, i => slope.point(i + 1))
  expect points.map(p => (p.x, p.y)) == [(1, 1), (0, 2), (-1, 2), (-2, 3), (-3, 3)]
}

test "a line starts at its start, has no gaps, and ends at its end" (
  x0: i8,
  y0: i8,
  x1: i8,
  y1: i8,
) {
  path = line(x0, y0, x1, y1)
  expect path.point(0) == path.from

  var previous = path.from
  for step in 1..=path.last_step() {
    point = path.point(step)
    expect max((point.x - previous.x).abs(), (point.y - previous.y).abs()) == 1
    previous = point
  }

  expect previous == path.to
}

test "no step that's near the canvas is skipped" (x0: i8, y0: i8, x1: i8, y1: i8) {
  path = line(x0, y0, x1, y1)
  reach = each(u16(0), 1, 40)
  (first, last) = path.steps_near(small, reach)
  for step in 0..=path.last_step() {
    expect first <= step <= last or small.around(path.point(step), reach).is_empty()
  }
}

test "the longest line takes only the steps that cross the canvas" {
  path = line(i32.min_value(), i32.min_value(), i32.max_value(), i32.max_value())
  (first, last) = path.steps_near(small, 2)
  expect path.point(first) == Point { x: -2, y: -2 }
  expect path.point(last) == Point { x: 10, y: 10 }
  expect path.point(path.last_step()) == path.to
}

test "a line with no length has one step" {
  dot = line(3, 2, 3, 2)
  expect dot.steps_near(small, 2) == (0, 0) and dot.point(0) == dot.from
}

test "the cells around a point stop at the edges" {
  expect small.around(Point { x: 1, y: 5 }, 2) == Region { left: 0, top: 3, right: 4, bottom: 6 }
  expect small.around(Point { x: -3, y: 0 }, 2).is_empty()
}

test "an empty region adds nothing to another" {
  a = Region { left: 4, top: 3, right: 5, bottom: 6 }
  b = Region { left: 6, top: 1, right: 8, bottom: 2 }
  expect a.joined(Region {}) == a and Region {}.joined(a) == a
  expect a.joined(b) == Region { left: 4, top: 1, right: 8, bottom: 6 }
}

test "a heading is as long whichever way it points" {
  expect line(5, 5, 2, 5).heading() == Heading { x: -256, y: 0 }
  expect line(0, 0, 30, -40).heading() == Heading { x: 154, y: -205 }
  expect line(i32.min_value(), 0, i32.max_value(), 1).heading() == Heading { x: 256, y: 0 }
}
