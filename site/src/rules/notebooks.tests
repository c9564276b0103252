import random
import ./grips { Dial }
import ./moves { Landing, Spot }

fn hop_to(x: Int) -> Hop { Hop { from: Spot {}, to: Landing { x, y: 0 } } }

test "a repeated hop shares its arrow, and later arrows are numbered on from there" {
  var notebook = Notebook(2)
  notebook.sort(1, 0)
  expect notebook.arrows([hop_to(5), hop_to(5), hop_to(9), hop_to(5)]) == [
    Arrow { index: 0, hop: hop_to(5), group: none },
    Arrow { index: 1, hop: hop_to(9), group: 0 },
  ]
}

test "sorting an arrow into a group takes it out of its old one" {
  var notebook = Notebook(2)
  notebook.sort(0, 0)
  notebook.sort(0, 1)
  arrows = notebook.arrows([hop_to(5)])
  expect in_group(arrows, 0).is_empty() and in_group(arrows, 1).size == 1
}

test "a fit counts the group's own arrows, and finds loose ones that the frame explains" {
  frame = Move { x: 0, y: 0, radius: 12, turn: 0 }
  hops = [20, 40, 60].map(x => Hop { from: Spot { x }, to: frame.land(Spot { x }) })
  var notebook = Notebook(2)
  notebook.sort(0, 0)
  notebook.sort(2, 1)
  notebook.sort(3, 0)
  fit = fit_of(notebook.arrows(hops + [hop_to(3 * moves.grains_per_step)]), 0, frame)
  expect fit.arrow_count == 2 and fit.fitted_count == 1 and fit.widest_gap.is_near(3.0, 1e-9)
  expect fit.strays.map(arrow => arrow.index) == [1] and fit.standing_alone(false) == :misses
}

// A group of the frame's own hops from these spots.
fn fit_from(frame: Move, spots: [Spot]) -> Fit {
  var notebook = Notebook(2)
  for arrow in 0..spots.size { notebook.sort(arrow, 0) }
  fit_of(notebook.arrows(spots.map(from => Hop { from, to: frame.land(from) })), 0, frame)
}

test "no arrows, and one, are too few to settle a frame in any puzzle" (
  frame: Move,
  is_mirror: Bool,
) {
  expect fit_from(frame, []).standing_alone(is_mirror) == :no_arrows
  expect fit_from(frame, [Spot {}]).standing_alone(is_mirror) == :one_arrow
}

test "spots on any one line don't settle a mirror puzzle's frame, and one a tick off it does" (
  frame: Move,
) {
  (across, up) = each((10, 0), (0, 10), (7, -3))
  line = [2, -1, 0, 5].map(n => Spot { x: 30 + n * across, y: -20 + n * up })
  expect fit_from(frame, line).standing_alone(false) == :settled
  expect fit_from(frame, line).standing_alone(true) == :in_line
  for at in 0..=line.size {
    spots = line[..at] + [Spot { x: 31, y: -19 }] + line[at..]
    expect fit_from(frame, spots).standing_alone(true) == :settled
  }
}

test "the starting frames are no dare in any order, until one of them changes" (
  seed: Int,
  dial: Dial,
) {
  count = each(2..=7)
  var frames = copy Notebook(count).frames, dice = random.new(seed), notebook = Notebook(count)
  dice.shuffle(edit frames)
  for group, frame in frames { notebook.place(group, frame) }
  expect notebook.dare() is none and notebook.is_unmoved()

  // One step smaller or round, or toward the middle, keeps the frame on the page.
  group = dice.below(count)
  is_low = (dial == :across and frames[group].x < 0) or (dial == :up and frames[group].y < 0)
  notebook.place(
    group,
    grips.nudged(frames[group], dial, if is_low { 1 } else { -1 }) else panic("it has room"),
  )
  expect notebook.dare()?.moves == notebook.frames
}

test "flipping a starting frame is enough to make a dare" {
  var notebook = Notebook(each(2..=7))
  notebook.place(0, Move { ..notebook.frames[0], is_flipped: true })
  expect notebook.dare()?.moves == notebook.frames and not notebook.is_unmoved()
}

test "frames that differ in any one way are all settled, and one that's the same isn't" {
  frame = Move { x: 0, y: 0, radius: 12, turn: 0 }
  other = each(
    Move { ..frame, x: 1 },
    Move { ..frame, y: 1 },
    Move { ..frame, radius: 11 },
    Move { ..frame, turn: 1 },
    Move { ..frame, is_flipped: true },
  )
  var notebook = Notebook(4), hops = List<Hop>()
  for group, placed in [other, frame, frame, other] {
    notebook.place(group, placed)
    for from in [Spot { x: 10 + group }, Spot { x: 20 + group }, Spot { x: 30 + group, y: 9 }] {
      notebook.sort(hops.size, group)
      hops.push(Hop { from, to: placed.land(from) })
    }
  }

  expect notebook.standings(notebook.arrows(hops), each(false, true))
    == [:settled, :settled, :twin(1), :twin(0)]
}
