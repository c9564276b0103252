// That work is kept across reloads, tabs and releases. damage.tests has the saves that can't be
// read.
import test_tabs { BrowserTab, css }
import ./helpers {
  arrow_buttons, arrow_hops, blue, click_at, confirm_start_over, dials, disc_color, drag_through,
  heading, honors, marks, open_game, probe_spots, probe_times, report, solve_debut, stars,
  summaries, tally,
}

with test_tabs

test "the arrows, their groups and the frames are all there after a reload" {
  tab = open_game()
  probe_spots(tab, 3, [(0.0, 0.0)])
  tab.click("Sort")
  tab.click("Group B 0 arrows")
  click_at(tab, 10.0, -6.0)
  tab.click("Fit")
  tab.click("Grow")
  tab.reload()
  expect tally(tab) == "3 probes" and disc_color(tab, 10.0, -6.0) == blue
  tab.click("Fit")
  tab.click("Group B 1 arrow")
  expect dials(tab) == ["18", "2", "6/24", "0°"]
}

test "the game goes on when the browser can't save" {
  tab = open_game()
  tab.set_storage_full(true)
  probe_times(tab, 2)
  expect tally(tab) == "2 probes"
  solve_debut(tab)
  expect honors(tab).size == 3
}

test "two tabs share one flea, and Undo in one can't erase the other's work" {
  (first, second) = (open_game(), open_game())
  click_at(first, 0.0, 0.0)
  click_at(second, 5.0, 5.0)
  expect tally(first) == "2 probes"
  for tab in [first, second] {
    tab.click("Fit")
    tab.click("Grow")
  }

  expect dials(first) == ["−11", "15", "7/24", "0°"] and first.is_disabled("Undo")
}

test "two tabs can play different puzzles at once" {
  (first, second) = (open_game("/?puzzle=debut"), open_game("/?puzzle=tumble"))
  click_at(first, 0.0, 0.0)
  click_at(second, 0.0, 0.0)
  solve_debut(first)
  click_at(second, 5.0, 5.0)
  expect honors(first).size == 3
  expect tally(second) == "2 probes" and stars(second) == "0 of 3 stars"
  confirm_start_over(second)
  expect tally(first) == "1 probe" and honors(first).size == 3
}

test "a show draws the frames that it judges, even if it hasn't heard that another tab moved one" {
  tab = open_game()
  solve_debut(tab)
  text = tab.stored(:local, "progress") else panic("the frames were saved")
  tab.store(:local, "progress", text.replace(`"x":10`, `"x":9`), is_heard: false)
  tab.click("Start the show")
  expect marks(tab) == ["A not yet", "B ✓ found", "C ✓ found"]
}

test "a change can't erase another tab's work, even if it hasn't heard of it" {
  tab = open_game()
  tab.click("Fit")
  tab.click("Grow")
  tab.click("Grow")
  tab.click("Undo")
  text = tab.stored(:local, "progress") else panic("the frame was saved")
  tab.store(:local, "progress", text.replace(`"x":18`, `"x":12`), is_heard: false)
  tab.click(each("Undo", "Redo", "Move up"))
  tab.click("Group B 0 arrows")
  expect dials(tab) == ["12", "2", "5/24", "0°"]
  expect tab.is_disabled("Undo") and tab.is_disabled("Redo")
}

// Never edit this file, since players have its like in their browsers.
const first_release_save: Str = embed "golden/first_release.json"

fn expect_saved_stroll(tab: BrowserTab) {
  // The last roll asks for the first move again, but the stem's has fallen due.
  expect arrow_hops(tab) == [
    "from (12, 6) to (1, −15)",
    "from (12, 6) to (10.4, 7.1)",
    "from (12, 6) to (7.4, −15.9)",
    "from (12, 6) to (−5.1, −8.2)",
    "from (−3.5, 0) to (−2.9, 3.3)",
    "from (−3.5, 0) to (−1.6, −16)",
  ]
  expect arrow_buttons(tab) == ["1", "2 A", "3 D", "4", "5 A", "6"]
  expect summaries(tab) == ["✓ 2 fit", "0 arrows", "0 arrows", "1 arrow"]
  expect tally(tab) == "10 probes" and stars(tab) == "1 of 3 stars"
}

test "work that the first release saved comes back with the same arrows, groups and stars" {
  tab = open_game("/?puzzle=stroll", save: first_release_save)
  expect_saved_stroll(tab)
  tab.click("Fit")
  expect dials(tab) == ["0", "3", "20/24", "−5°"]
  expect heading(tab) == ["The Woodland Stroll", "10 probes", "· par 18"]
  expect tab.count(css("[data-kind=warning]")) == 0
}

test "the first release's work has no first win, so its next win is judged and then stands" {
  set_time_limit(2m)
  tab = open_game("/?puzzle=stroll", save: first_release_save)
  expect tab.count(css("[data-kind=warning]")) == 0
  tab.click("Fit")

  // Frame A is right already. Each row has where a frame starts, and where it and its star belong.
  for (key, start, (x, y), star) in [
    ("b", (15.0, 11.0), (-6.0, -12.0), (-11.36, -7.5)),
    ("c", (11.0, -15.0), (4.0, -14.0), (9.73, -9.98)),
    ("d", (-15.0, -11.0), (-1.0, -16.0), (-1.0, -12.0)),
  ] {
    tab.press(key)

    // Each is held below its middle, since D's middle is on A's rim.
    drag_through(tab, [(start.0, start.1 - 2.0), (x, y - 2.0)])
    drag_through(tab, [(x, y + 5.0), star])
  }

  expect honors(tab) == ["Every move found", "18 probes or fewer"] and stars(tab) == "2 of 3 stars"
  probe_times(tab, 9)
  expect honors(tab) == ["Every move found", "18 probes or fewer"]
}

test "probing, missing, winning and starting over leave another puzzle's work and stars alone" {
  tab = open_game("/?puzzle=debut", save: first_release_save)
  click_at(tab, 0.0, 0.0)
  expect honors(tab).is_empty()
  solve_debut(tab)
  tab.click("Undo")
  tab.click("Redo")
  expect honors(tab).size == 2
  confirm_start_over(tab)
  expect tally(tab) == "0 probes" and stars(tab) == "3 of 3 stars"
  tab.visit("/?puzzle=stroll")
  expect_saved_stroll(tab)
}

// Never edit this file, since players have its like in their browsers. Its three probes from the
// middle of the Debut made the first move twice and then the second, whose arrow is in group B.
const save_with_a_repeat: Str = embed "golden/with_a_repeat.json"

test "an older save keeps its repeat, and the next probe makes the move that it lacks" {
  set_time_limit(2m)
  three = ["(0, 12)", "(−10, −6)", "(10, −6)"].map(to => "from (0, 0) to {to}")

  // A flea that didn't pass over its moves would seldom make the right one eight times.
  for _ in 0..8 {
    tab = open_game(save: save_with_a_repeat)
    expect tab.count(css("[data-kind=warning]")) == 0 and tally(tab) == "3 probes"
    expect arrow_hops(tab) == three[..2]
    probe_times(tab, 1)
    expect report(tab) == "Arrow 3: from (0, 0) to (10, −6)"
    tab.reload()
    expect arrow_hops(tab) == three and tally(tab) == "4 probes"
    expect arrow_buttons(tab) == ["1", "2 B", "3"]
    tab.close()
  }
}

test "a probe passes over another tab's moves, even if this one hasn't heard of them" {
  tab = open_game()
  for _ in 0..8 {
    tab.store(:local, "progress", "\{}")
    expect tally(tab) == "0 probes"
    tab.store(:local, "progress", save_with_a_repeat, is_heard: false)
    tab.click("Hop from (0, 0)")
    expect report(tab) == "Arrow 3: from (0, 0) to (10, −6)" and tally(tab) == "4 probes"
  }
}
