import ./codes
import ./fractals

test "every seed gives a secret that can be shared" (seed: Int) {
  is_mirror = each(false, true)
  secret = invent(seed, is_mirror: is_mirror)
  expect codes.read_secret(codes.write(secret)) == secret
  expect secret.moves.any(move => move.is_flipped) == is_mirror
}

test "different seeds give different secrets" {
  expect Set.of(List.filled_by(50, seed => codes.write(invent(seed)))).size == 50
}

test "mirror fleas differ in which moves are flipped, and in how many" {
  patterns =
    List.filled_by(1000, seed => invent(seed, is_mirror: true).moves.map(move => move.is_flipped))
  expect Set.of(patterns.filter(flips => flips.size == 3)).size == 7
  expect Set.of(patterns.map(flips => flips.count(it => it))).size == 4
}

test "a mirror flea's picture is large, and is neither dust nor a blot" {
  dots = fractals.scatter(invent(each(0..100), is_mirror: true).moves, count: 5000)
  crop = fractals.crop_of(dots)

  // The picture's square is cut into 40 by 40 cells.
  cells = Set.of(dots.map(dot => {
    at = (dot.at - crop.middle) * (20.0 / crop.reach)
    (at.x.floor().to_int_clamped(), at.y.floor().to_int_clamped())
  }))

  expect crop.reach >= 10.0 and 100 <= cells.size <= 1200
}
