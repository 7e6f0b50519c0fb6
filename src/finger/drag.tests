test "a ridge is within the finger's reach, so none of it is cut off" (x: i8, y: i8) {
  if x == 0 and y == 0 { return }

  heading = Line { from: Point { x: 0, y: 0 }, to: Point { x, y } }.heading()
  radius = each(u8(1), 2, 3, 7, 20, 255)
  for (ahead, aside) in [(256, 1), (-256, -1), (181, -181), (128, 222), (66, 247), (0, 256)] {
    (across, down) = landing(radius, heading, i32(ahead * radius), i32(aside * radius))
    expect max(across.abs(), down.abs()) <= reach(radius)
  }
}
