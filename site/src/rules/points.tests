test "a motion takes a spot to where its move lands it" (move: Move, spot: Spot) {
  expect motion_of(move).apply(of_spot(spot)).distance_to(of_landing(move.land(spot))) < 1e-9
}

test "a motion leaves its fixed point alone" (move: Move) {
  motion = motion_of(move)
  expect motion.apply(motion.fixed_point()).distance_to(motion.fixed_point()) < 1e-9
}
