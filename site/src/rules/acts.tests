test "every act is a fair puzzle" {
  expect Act.all.map(act => act.secret().moves.size) == [3, 2, 3, 3, 4, 4, 4, 7]
}
