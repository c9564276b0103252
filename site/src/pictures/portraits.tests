import ../rules/acts { Act }

test "each flea in a show hops 50,000 times, by its own moves" {
  secret = Act.stroll.secret()
  frames = Act.fall.secret().moves
  (hidden, guessed) = pair(secret, frames)
  for (portrait, list) in [(hidden, secret.moves), (guessed, frames)] {
    dots = portrait.dots
    expect dots.size == 50_000
    expect every i in 1..dots.size {
      dots[i].at == points.motion_of(list[dots[i].move]).apply(dots[i - 1].at)
    }
  }
}

test "the Looking Glass's own frames draw the same dots as its flea, in either order" {
  secret = Act.glass.secret()
  (hidden, guessed) = pair(secret, each(secret.moves, secret.moves.reversed()))
  expect hidden.dots.map(dot => dot.at) == guessed.dots.map(dot => dot.at)
}

test "a wrong answer can't crop any of the hidden fractal" (frames: [Move; 4]) {
  hidden = pair(Act.stroll.secret(), frames).0
  expect hidden.dots.all(dot => {
    offset = dot.at - hidden.crop.middle
    max(offset.x.abs(), offset.y.abs()) < hidden.crop.reach
  })
}
