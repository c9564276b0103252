import ./codes

test "every seed gives a secret that can be shared" (seed: Int) {
  expect codes.read_secret(codes.write(invent(seed))) == invent(seed)
}

test "different seeds give different secrets" {
  expect Set.of(List.filled_by(50, seed => codes.write(invent(seed)))).size == 50
}
