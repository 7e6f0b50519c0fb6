test "a dip replaces the load, and is thinner in the fingerprint's grooves" {
  var tip = Finger.new(4)
  tip.load.fill(Wet { blue: 7 })
  tip.spare.push(Dab { spot: 40, blue: 90_000 })
  tip.dip(Wet { red: 100, yellow: 40 })
  expect tip.load[spot_at(4, 0, 0)] == Wet { red: 100, yellow: 40 }
  expect tip.load[spot_at(4, 4, 0)] == Wet { red: 50, yellow: 20 }
  expect tip.load[spot_at(4, 4, 4)] == Wet {}

  tip.dip(Wet { blue: 60 })
  expect tip.load[spot_at(4, 4, 0)] == Wet { blue: 30 }

  tip.dip(Wet {})
  expect tip == Finger.new(4)
}
