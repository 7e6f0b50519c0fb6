test "a ridge is within the finger's reach, so none of it is cut off" (x: i8, y: i8) {
  if x == 0 and y == 0 { return }

  heading = Line { from: Point { x: 0, y: 0 }, to: Point { x, y } }.heading()
  radius = each(u8(1), 2, 3, 7, 20, 255)
  for (ahead, aside) in [(256, 1), (-256, -1), (181, -181), (128, 222), (66, 247), (0, 256)] {
    (across, down) = landing(radius, heading, i32(ahead * radius), i32(aside * radius))
    expect max(across.abs(), down.abs()) <= reach(radius)
  }
}

test "a dip replaces the load, and is thinner in the fingerprint's grooves" {
  var tip = Finger.new(4)
  tip.load.fill(Wet { blue: 7 })
  tip.spare.push(Dab { spot: 40, blue: 90_000 })
  tip.dip(Wet { red: 100, yellow: 40 })
  expect tip.load[spot_at(4, 0, 0)] == Wet { red: 100, yellow: 40 }
  expect tip.load[spot_at(4, 4, 0)] == Wet { red: 50, yellow: 20 }
  expect tip.load[spot_at(4, 4, 4)] == Wet {}

  tip.dip(Wet { blue: 60 })
  expect tip.load[spot_at(4, 4, 0)] == Wet { blue: 30 }

  tip.dip(Wet {})
  expect tip == Finger.new(4)
}
