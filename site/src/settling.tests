// When a frame is settled and gets its ✓, and what Fit says of one that isn't.
import test_tabs { BrowserTab, css }
import ./helpers {
  click_at, dials, drag_through, fit_glass, fit_top_arrows, is_flipped, marks, open_game,
  place_frames, probe_spots, readiness, report, sort_into, summaries, verdict,
}
import ./rules/fixtures { left_move }
import ./rules/moves { Move, Spot }

with test_tabs

test "a frame that fits two arrows is settled, and stays so as it collects another" {
  tab = fit_top_arrows()
  drag_through(tab, [(-11.0, 15.0), (0.0, 12.0)])
  drag_through(tab, [(2.5, 12.0), (6.0, 12.0)])
  expect readiness(tab) == "Frames that fit their arrows: 1 of 3"
  tab.click("Collect 1 loose arrow that it fits")
  expect summaries(tab) == ["✓ 3 fit", "0 arrows", "0 arrows"]
}

test "one arrow doesn't settle a frame" {
  tab = fit_top_arrows()
  tab.click("Sort")
  click_at(tab, 6.0, 12.0)
  tab.click("Fit")
  drag_through(tab, [(-11.0, 15.0), (0.0, 12.0)])
  expect report(tab) == "Frame A fits its one arrow. It takes two to settle the size and the turn."
  expect summaries(tab) == ["1 arrow", "0 arrows", "0 arrows"]
}

test "a frame that misses by too little to see isn't settled, and Fit says how far out it is" {
  tab = open_game()
  probe_spots(tab, 3, [(0.0, 0.0), (0.1, 0.0)])
  place_frames(tab, [(0.0, 12.0)])
  sort_into(tab, "a", ["from (0, 0) to (0, 12)", "from (0.1, 0) to (0.1, 12)"])
  tab.click("Fit")
  expect dials(tab) == ["0", "12", "12/24", "0°"] and summaries(tab)[0] == "✓ 2 fit"
  expect report(tab) == "Frame A fits its 2 arrows exactly."
  tab.click("Grow")
  expect summaries(tab)[0] == "2 arrows"
  expect report(tab) == "Frame A fits 1 of 2 arrows. Its worst ring is 0.1 steps out."
  for label in ["Undo", "Move right"] { tab.click(label) }
  expect report(tab) == "Frame A fits 0 of 2 arrows. Its worst ring is 1 step out."
}

test "Fit asks for a second arrow in a mirror puzzle too, before it asks for one off their line" {
  tab = fit_glass([Spot {}], frames: [left_move])
  expect report(tab) == "Frame A fits its one arrow. It takes two to settle the size and the turn."
}

// The left move's mirror image, which makes the same hops from all along the page's level axis.
const impostor = Move { ..left_move, turn: 6, is_flipped: false }

test "arrows from spots in a line don't settle a mirror puzzle's frame, even the right one" {
  (count, frame) = (each(2, 3), each(impostor, left_move))
  tab = fit_glass([Spot {}, Spot { x: 120 }, Spot { x: 60 }][..count], frames: [frame])
  expect report(tab)
    == "Frame A fits its {count} arrows, but its mirror image might too. Try a spot off their line."
  expect readiness(tab) == "Frames that fit their arrows: 0 of 2"
  expect summaries(tab) == ["{count} arrows", "0 arrows"]
}

test "a spot off the line shows up the mirror image, and a flip and two drags then settle it" {
  spots = [Spot {}, Spot { x: 120 }, Spot { x: 60 }, Spot { y: 120 }]
  tab = fit_glass(spots, frames: [impostor])
  expect report(tab) == "Frame A fits 3 of 4 arrows. Its worst ring is 14 steps out."
  tab.click("Flip")
  drag_through(tab, [(-9.0, 3.0), (-9.0, 3.1)])
  drag_through(tab, [(-15.1, -0.5), (-2.9, 6.5)])
  expect dials(tab) == ["−9", "3", "14/24", "−150°"] and is_flipped(tab)
  expect report(tab) == "Frame A fits its 4 arrows exactly."
  expect readiness(tab) == "Frames that fit their arrows: 1 of 2"
  expect summaries(tab) == ["✓ 4 fit", "0 arrows"]
}

const in_a: List<Str> = ["from (0, 0) to (−6, 1)", "from (6, 0) to (−3, 4)"]
const in_b: List<Str> = ["from (0, 12) to (−12, 7)", "from (−12, 0) to (−12, −5)"]

// The Double Tumble, with one move's four arrows shared between A and B, and both frames on it.
fn open_twins() -> BrowserTab {
  tab = open_game("/?puzzle=tumble")
  probe_spots(tab, 2, [(0.0, 0.0), (6.0, 0.0), (0.0, 12.0), (-12.0, 0.0)])
  tab.click("Fit")
  for (key, start) in [("a", (-11.0, 15.0)), ("b", (11.0, -15.0))] {
    tab.press(key)
    drag_through(tab, [start, (-6.0, 1.0)])
    drag_through(tab, [(-6.0, 6.0), (-18.0, 13.0)])
    expect dials(tab) == ["−6", "1", "17/24", "45°"]
  }

  sort_into(tab, "a", in_a)
  sort_into(tab, "b", in_b)
  tab.click("Fit")
  tab
}

fn expect_ready(tab: BrowserTab, count: Int) {
  expect readiness(tab) == "Frames that fit their arrows: {count} of 2"
  expect tab.count(css(".curtain.primary")) == Int(count == 2)
}

test "of two frames that are the same, only the first is settled, and a show finds one move" {
  set_time_limit(2m)
  tab = open_twins()
  expect summaries(tab) == ["✓ 2 fit", "2 arrows"]
  expect_ready(tab, 1)
  expect report(tab) == "Frame B is the same as frame A. No two secret moves are alike."
  tab.press("a")
  expect report(tab) == "Frame A fits its 2 arrows exactly."
  tab.click("Start the show")
  expect verdict(tab) == "You've found 1 of the 2 moves."
    and marks(tab) == ["A ✓ found", "B not yet"]
}

test "the second of two twin frames is settled whenever the first isn't, and right frames both are" {
  set_time_limit(2m)
  tab = open_twins()
  tab.press("a")
  tab.click("Move right")
  expect summaries(tab) == ["2 arrows", "✓ 2 fit"]
  expect_ready(tab, 1)
  tab.click("Undo")
  expect summaries(tab) == ["✓ 2 fit", "2 arrows"]
  sort_into(tab, "a", in_a)
  expect summaries(tab) == ["0 arrows", "✓ 2 fit"]
  expect_ready(tab, 1)

  sort_into(tab, "a", in_a + in_b)
  for label in ["Fit", "Group B 0 arrows"] { tab.click(label) }
  drag_through(tab, [(-6.0, 1.0), (6.0, 1.0)])
  drag_through(tab, [(-6.0, 13.0), (-6.0, -11.0)])
  tab.click("Collect 4 loose arrows that it fits")
  expect dials(tab) == ["6", "1", "17/24", "135°"] and summaries(tab) == ["✓ 4 fit", "✓ 4 fit"]
  expect_ready(tab, 2)
}

test "Fit names the first of the same frames that's settled, and only to one that would be" {
  set_time_limit(2m)
  tab = open_game()
  probe_spots(tab, 3, [0.0, 4.0, 8.0, 12.0, 16.0, 20.0].map(x => (x, 0.0)))
  place_frames(tab, [(0.0, 12.0), (0.0, 12.0), (0.0, 12.0)])
  hops = [0, 4, 8, 12, 16, 20].map(x => "from ({x}, 0) to ({x / 2}, 12)")
  for (key, first, second, expected) in [
    ("b", 0, 1, "Frame C has no rings yet. Sort some arrows into its group."),
    ("c", 2, 3, "Frame C is the same as frame B. No two secret moves are alike."),
    ("a", 4, 5, "Frame C is the same as frame A. No two secret moves are alike."),
  ] {
    sort_into(tab, key, [hops[first], hops[second]])
    for pressed in ["3", "c"] { tab.press(pressed) }
    expect report(tab) == expected
  }

  expect summaries(tab) == ["✓ 2 fit", "2 arrows", "2 arrows"]
}
