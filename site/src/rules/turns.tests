test "every direction agrees with the real sine and cosine" {
  turn = each(0..72)
  angle = F64(turn * 5).to_radians()
  expect F64(direction(turn).cos).is_near(angle.cos() * 10_000.0, 1.0)
  expect F64(direction(turn).sin).is_near(angle.sin() * 10_000.0, 1.0)
}

expect wrapped(-1) == 71 and wrapped(72) == 0
expect degrees(36) == 180 and degrees(37) == -175 and degrees(71) == -5
