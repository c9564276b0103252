import test_tabs { BrowserTab, css }
import ../helpers {
  arrow_hops, click_at, dare_address, dials, fit_glass, heading, is_flipped, marks, open_game,
  place_frames, probe_spots, report, starting_dials, tally, verdict,
}
import ../rules/moves { Move, Offset, Radius }

with test_tabs

test "a wild flea is a new puzzle, whose work outlasts a reload" {
  tab = open_game()
  tab.click("Acts")
  tab.click("Catch a wild flea")
  click_at(tab, 3.0, 3.0)
  first = report(tab)
  tab.reload()
  expect heading(tab)[0] == "A Wild Flea" and report(tab) == first
  tab.click("Acts")
  tab.click("Catch a wild flea")
  expect tally(tab) == "0 probes"
}

test "a mirror flea is a mirror puzzle, and a wild flea isn't, wherever it's caught" {
  tab = open_game()
  for (label, is_mirror) in [("Catch a mirror flea", true), ("Catch a wild flea", false)] {
    for button in ["Acts", label, "Fit"] { tab.click(button) }
    expect tab.has_text(css(".facts"), "At least one is flipped.") == is_mirror
    expect tab.is_visible("Flip") == is_mirror
  }
}

test "a dare's link opens a puzzle whose answer is the frames that made it" {
  middles = [(0.0, 0.0), (8.0, 8.0), (-12.0, 0.0)]
  tab = open_game()
  place_frames(tab, middles)
  tab.visit(dare_address(tab))
  place_frames(tab, middles.reversed())
  tab.click("Start the show")
  expect verdict(tab) == "Bravo! It's a perfect match."
}

test "frames that don't make a fair puzzle can't be a dare" {
  tab = open_game()
  place_frames(tab, [(0.0, 0.0), (0.0, 0.0)])
  tab.click("Acts")
  expect not tab.is_visible("Copy a dare") and tab.has_text(css(".sideshows"), "no two can make")
  expect not tab.has_text(css(".sideshows"), "move a frame first")
}

test "a frame that crosses the page's edge stops a dare until it's moved back, but not a show" {
  set_time_limit(2m)
  tab = open_game()
  place_frames(tab, [(0.0, 13.0), (-10.0, -6.0), (10.0, -6.0)])
  tab.click("Acts")
  expect not tab.is_visible("Copy a dare")
  expect tab.has_text(css(".sideshows"), "keep them all on the page")
  tab.click("Close")
  tab.click("Start the show")
  expect verdict(tab) == "You've found 2 of the 3 moves."
  expect marks(tab) == ["A not yet", "B ✓ found", "C ✓ found"]
  for label in ["Back to the page", "Group A 0 arrows", "Move down"] { tab.click(label) }
  expect dare_address(tab) == "/?puzzle=aghfecxmlcsfvvf" and tab.is_visible("The link is copied.")
}

// Whether the playbill offers a dare, and whether it says to move a frame first.
fn dare_offer(tab: BrowserTab) -> (Bool, Bool) {
  tab.click("Acts")
  offer = (tab.is_visible("Copy a dare"), tab.has_text(css(".sideshows"), "move a frame first"))
  tab.click("Close")
  offer
}

test "no dare is offered until a frame has moved" {
  tab = open_game()
  expect dare_offer(tab) == (false, true)
  tab.click("Fit")
  tab.click("Move right")
  expect dare_offer(tab) == (true, false)
  tab.click("Undo")
  expect dare_offer(tab) == (false, true)
}

test "a dare of the starting frames that was copied earlier keeps its meaning" {
  tab = open_game("/?puzzle=wnyicotvfheevxc")
  tab.click("Start the show")
  expect verdict(tab) == "Bravo! It's a perfect match."
}

fn level(x: Offset, y: Offset, radius: Radius, is_flipped: Bool = false) -> Move {
  Move { x, y, radius, turn: 0, is_flipped }
}

test "a dare is offered only if a flipped frame and an unflipped one never make the same hop" {
  (a_x, b_x, b_radius, is_offered) =
    each((-4, 4, 12, false), (-12, 12, 12, false), (-4, 5, 6, false), (-4, 4, 6, true))
  tab = fit_glass([], frames: [level(a_x, 0, 12), level(b_x, 0, b_radius, is_flipped: true)])
  tab.click("Acts")
  expect tab.is_visible("Copy a dare") == is_offered
  expect tab.has_text(css(".sideshows"), "no two can make") != is_offered
}

test "a dare carries its flips, and without any it's the link and the puzzle that it always was" {
  set_time_limit(2m)
  tab = fit_glass([], frames: [level(-4, 0, 12), level(4, 1, 12, is_flipped: true)])
  mirror_dare = dare_address(tab)
  for key in ["3", "b", "m"] { tab.press(key) }
  expect dare_address(tab) == "/?puzzle=awnmdusyve"

  tab.visit(mirror_dare)
  probe_spots(tab, 2, [(10.0, 6.0)])
  expect arrow_hops(tab).sorted() == ["from (10, 6) to (1, 3)", "from (10, 6) to (−1, 4)"]
  tab.click("Fit")
  expect heading(tab) == ["A Wild Flea", "2 probes", "· par 15"]
  expect dials(tab) == starting_dials and not is_flipped(tab)

  tab.visit("/?puzzle=awnmdusyve")
  tab.click("Fit")
  expect heading(tab) == ["A Wild Flea", "0 probes", "· par 10"] and not tab.is_visible("Flip")
}
