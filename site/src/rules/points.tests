test "a motion takes a spot to where its move lands it" (move: Move, spot: Spot) {
  expect motion_of(move).apply(of_spot(spot)).distance_to(of_landing(move.land(spot))) < 1e-9
}

test "a motion leaves its fixed point alone" (move: Move) {
  motion = motion_of(move)
  expect motion.apply(motion.fixed_point()).distance_to(motion.fixed_point()) < 1e-9
}

test "every spot is its own nearest" (spot: Spot) { expect nearest_spot(of_spot(spot)) == spot }

test "a point beyond the page goes to its edge" (x: i16, y: i16) {
  point = Point { x: F64(x), y: F64(y) } / 7.0
  expect of_spot(nearest_spot(point)).length().is_near(min(point.length(), 24.0), 0.15)
}
