import ./helpers { hour }

test "rounds grow at each stage, and the last one asks everyone" {
  ladder = Ladder.usual()
  times_left = [72h, 48h, 13h, 12h, 4h, 61m, 1h, 1s]
  expect times_left.map(left => Int(ladder.room(left, 0, 30))) == [2, 3, 3, 5, 10, 10, 30, 30]
}

test "an offer lasts for its stage's time, and never into the shift" {
  expect Ladder.usual().expiry(hour(0), hour(72)) == hour(2)
  expect Ladder.usual().expiry(hour(71), hour(72)) == hour(72)

  slow = Ladder { stages: [Stage { until: 0s, ask: 1, open_for: 24h }] }
  expect slow.expiry(hour(70), hour(72)) == hour(72)
}
