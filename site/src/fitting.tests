import test_tabs { BrowserTab, css }
import ./helpers {
  blue, click_at, color_at, confirm_start_over, dials, drag_through, fit_glass, fit_top_arrows,
  heading, is_flipped, open_game, probe_spots, red, report, starting_dials, summaries,
}
import ./rules/fixtures { left_move, right_move }
import ./rules/moves { Spot }

with test_tabs

fn open_fit() -> BrowserTab {
  tab = open_game()
  tab.click("Fit")
  tab
}

test "dragging two rings onto their numbers fits the frame, which then finds the loose arrow" {
  tab = fit_top_arrows()

  // The second ring starts at (-8.5, 15), and its hop landed at (6, 12).
  expect report(tab) == "Frame A fits 0 of 2 arrows. Its worst ring is 14.8 steps out."
  drag_through(tab, [(-11.0, 15.0), (0.4, 12.3)])
  expect dials(tab) == ["0", "12", "5/24", "0°"]
  expect report(tab) == "Frame A fits 1 of 2 arrows. Its worst ring is 3.5 steps out."
  drag_through(tab, [(2.5, 12.0), (6.4, 11.5)])
  expect dials(tab) == ["0", "12", "12/24", "0°"]
  expect report(tab) == "Frame A fits its 2 arrows exactly."
  expect tab.is_visible("Collect 1 loose arrow that it fits")
}

test "a ring can be dragged onto a number at the far edge of the page" {
  // One of the galaxy's moves takes the page's right edge to its left.
  tab = open_game("/?puzzle=whirl")
  probe_spots(tab, 3, [(24.0, 0.0)])
  tab.click("Sort")
  click_at(tab, -24.0, 0.0)
  tab.click("Fit")
  drag_through(tab, [(-6.0, 15.0), (-24.0, 0.0)])
  expect report(tab) == "Frame A fits its one arrow. It takes two to settle the size and the turn."
}

test "a frame is moved by its body, sized and turned by its star, and drawn where it's put" {
  tab = open_fit()
  expect dials(tab) == starting_dials
  drag_through(tab, [(-10.0, 14.0), (5.0, -3.0)])
  drag_through(tab, [(4.0, 3.0), (-6.0, -2.0)])
  expect dials(tab) == ["4", "−2", "10/24", "90°"]

  // These points are on the rim, away from where the faint axes blend with it.
  expect color_at(tab, 10.0, 6.0) == red and color_at(tab, -2.0, -10.0) == red
  expect color_at(tab, -6.0, -2.65) == "#f2c14e"
}

test "the buttons change a frame a step at a time, and stop at its limits" {
  tab = open_fit()
  for name in ["Move right", "Move down", "Move down", "Turn clockwise", "Shrink", "Shrink"] {
    tab.click(name)
  }

  expect dials(tab) == ["−10", "13", "3/24", "−5°"]
  expect tab.is_disabled("Shrink") and not tab.is_disabled("Grow")
}

test "a frame's turn wraps round at 180°, and a press at the top of the page is no step of Undo" {
  set_time_limit(2m)
  tab = open_fit()
  for _ in 0..36 { tab.click("Turn counterclockwise") }
  expect dials(tab)[3] == "180°"
  tab.click("Turn counterclockwise")
  expect dials(tab) == ["−11", "15", "5/24", "−175°"]
  tab.focus(css("#board"))
  for _ in 0..12 { tab.press("up") }
  expect dials(tab)[1] == "24" and tab.is_disabled("Move up")
  tab.press("ctrl+z")
  expect dials(tab)[1] == "23"
  tab.press("ctrl+shift+z")
  expect dials(tab) == ["−11", "24", "5/24", "−175°"]
}

test "pressing another frame chooses its group, and moves only that frame" {
  tab = open_fit()
  drag_through(tab, [(18.0, 2.0), (10.0, 2.0)])
  expect tab.texts(css(".groups [aria-pressed=true] b")) == ["B"]
  expect dials(tab) == ["10", "2", "5/24", "0°"]
  tab.click("Group A 0 arrows")
  expect dials(tab) == starting_dials
}

test "a ring is drawn where the chosen frame would land its hop" {
  tab = open_game()
  probe_spots(tab, 3, [(0.0, -12.0)])
  tab.click("Sort")
  tab.press("b")
  click_at(tab, 10.0, -12.0)
  tab.click("Fit")

  // Frame B is at (18, 2) with a radius of 5, so it lands (0, -12) at (18, -0.5).
  expect color_at(tab, 18.0, -0.5) == blue
}

test "the sketch shows the fractal of all the frames" {
  tab = open_fit()

  // Hundreds of dots gather at the point that frame B pulls toward, which is (18, 2) * 24 / 19.
  crowded = color_at(tab, 22.72, 2.51)
  expect crowded[1..3].parse_digits(16) is some(redness) and redness < 100
}

test "M flips a frame's rings and nothing else, as one step of Undo that's saved" {
  set_time_limit(2m)
  tab = fit_glass([Spot { x: 120 }])
  expect color_at(tab, -8.5, 15.0) == red and not is_flipped(tab)
  tab.press("m")
  expect color_at(tab, -13.5, 15.0) == red and color_at(tab, -8.5, 15.0) != red
  expect is_flipped(tab)
    and dials(tab) == starting_dials
    and color_at(tab, -11.0, 20.65) == "#f2c14e"
  tab.click("Undo")
  expect not is_flipped(tab) and tab.is_disabled("Undo")
  tab.click("Redo")
  tab.reload()
  tab.click("Fit")
  expect is_flipped(tab)
  tab.press("b")
  expect not is_flipped(tab)
  confirm_start_over(tab)
  tab.click("Fit")
  expect not is_flipped(tab) and dials(tab) == starting_dials
}

test "the Debut's frames can't be flipped" {
  tab = open_game()
  for tool in ["Probe", "Sort", "Fit"] {
    tab.click(tool)
    expect not tab.has_text(css(".desk"), "flip")
  }

  tab.press("m")
  expect not tab.is_visible("Flip") and tab.is_disabled("Undo")
  expect heading(tab) == ["The Debut", "0 probes", "· par 14"]
}

test "a flipped frame has an arrow under its star, whether or not it's chosen" {
  tab = fit_glass([])

  // The arrow is 2.4 discs below the star, and a disc's radius is 0.8 steps.
  for (key, x, y, ink) in [("a", -11.0, 18.08, red), ("b", 11.0, -11.92, blue)] {
    tab.press(key)
    expect color_at(tab, x + 0.3, y) != ink
    tab.click("Flip")
    expect color_at(tab, x + 0.3, y) == ink
  }

  expect color_at(tab, -10.7, 18.08) == red
}

test "a flipped frame finds the loose arrows that it fits" {
  tab = fit_glass([Spot { x: 120 }, Spot { y: 120 }], frames: [
    left_move,
    Move { ..right_move, is_flipped: false },
  ])
  tab.press("b")
  expect not tab.is_visible("Collect 2 loose arrows that it fits")
  tab.click("Flip")
  tab.click("Collect 2 loose arrows that it fits")
  expect summaries(tab) == ["2 arrows", "2 arrows"]
}
