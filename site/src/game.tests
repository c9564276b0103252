import test_tabs { BrowserTab, css }
import ./helpers {
  arrow_buttons, arrow_hops, blue, click_at, confirm_start_over, dials, disc_color, drag_through,
  heading, honors, marks, open_game, playbill_stars, probe_spots, probe_times, solve_debut, stars,
  starting_dials, summaries, tally, verdict,
}
import ./rules/attempts { Probe }
import ./rules/fixtures { Work, answered, left_move, right_move, save_of }

with test_tabs

test "the arrows, their groups and the frames are all there after a reload" {
  tab = open_game()
  probe_spots(tab, 3, [(0.0, 0.0)])
  tab.click("Sort")
  tab.click("Group B 0 arrows")
  click_at(tab, 10.0, -6.0)
  tab.click("Fit")
  tab.click("Grow")
  tab.reload()
  expect tally(tab) == "3 probes" and disc_color(tab, 10.0, -6.0) == blue
  tab.click("Fit")
  tab.click("Group B 1 arrow")
  expect dials(tab) == ["18", "2", "6/24", "0°"]
}

test "a miss costs a star even if the page is reloaded, and so does going over par" {
  (probe_count, earned) = each<(Int, List<Text>)>(
    (14, ["Every move found", "14 probes or fewer"]),
    (15, ["Every move found"]),
  )
  tab = open_game()
  expect honors(tab).is_empty() and stars(tab) == "0 of 3 stars"
  tab.reload()
  probe_times(tab, probe_count)
  solve_debut(tab)
  expect honors(tab) == earned and stars(tab) == "{earned.size} of 3 stars"
}

test "the right frames win the Looking Glass in either order, and par is 15" {
  (frames, probe_count, missed) = each<(List<Move>, Size, List<Text>)>(
    ([left_move, right_move], 15, []),
    ([right_move, left_move], 16, ["Missed: 15 probes or fewer"]),
  )
  work = Work { ..answered(:glass, probe_count: probe_count), frames }
  tab = open_game("/?puzzle=glass", save: save_of([work]))
  tab.click("Start the show")
  expect verdict(tab) == "Bravo! It's Koch's curve."
  expect tab.texts(css(".honor:not(.earned)")) == missed and tab.count(css(".honor")) == 3
}

test "playing on after a win doesn't spoil it, after a reload or in another tab" {
  set_time_limit(2m)
  tab = open_game("/?puzzle=debut")
  probe_times(tab, 14)
  solve_debut(tab)
  all_three: List<Text> = ["Every move found", "Right at the first show", "14 probes or fewer"]
  expect honors(tab) == all_three
  tab.click("Move left")
  tab.click("Start the show")
  expect verdict(tab) == "You've found 2 of the 3 moves."
  expect marks(tab) == ["A ✓ found", "B ✓ found", "C not yet"]
  tab.click("Back to the page")
  tab.click("Undo")
  probe_times(tab, 1)
  tab.reload()
  expect honors(tab) == all_three and tally(tab) == "15 probes"
  expect honors(open_game("/?puzzle=debut")) == all_three
}

test "a first win's honors stand until Start over, and the next win settles them afresh" {
  set_time_limit(2m)
  tab = open_game()
  expect honors(tab).is_empty()
  probe_times(tab, 14)
  solve_debut(tab)
  for _ in 0..2 {
    expect honors(tab) == ["Every move found", "14 probes or fewer"]
    expect playbill_stars(tab) == [2, 0, 0]
    probe_times(tab, 1)
  }

  confirm_start_over(tab)
  expect playbill_stars(tab) == [2, 0, 0]
  probe_times(tab, 15)
  solve_debut(tab)
  expect honors(tab) == ["Every move found", "Right at the first show"]
  expect playbill_stars(tab) == [2, 0, 0]
}

test "starting over asks first, then wipes the work and keeps the stars" {
  tab = open_game()
  click_at(tab, 0.0, 0.0)
  solve_debut(tab)
  expect honors(tab).size == 3
  tab.click("Start over")
  tab.press("escape")
  expect tally(tab) == "1 probe"
  confirm_start_over(tab)
  expect tally(tab) == "0 probes" and tab.is_disabled("Undo")
  expect stars(tab) == "3 of 3 stars"
  tab.click("Fit")
  expect dials(tab) == starting_dials
}

test "two tabs share one flea, and Undo in one can't erase the other's work" {
  (first, second) = (open_game(), open_game())
  click_at(first, 0.0, 0.0)
  click_at(second, 5.0, 5.0)
  expect tally(first) == "2 probes"
  for tab in [first, second] {
    tab.click("Fit")
    tab.click("Grow")
  }

  expect dials(first) == ["−11", "15", "7/24", "0°"] and first.is_disabled("Undo")
}

test "two tabs can play different puzzles at once" {
  (first, second) = (open_game("/?puzzle=debut"), open_game("/?puzzle=tumble"))
  click_at(first, 0.0, 0.0)
  click_at(second, 0.0, 0.0)
  solve_debut(first)
  click_at(second, 5.0, 5.0)
  expect honors(first).size == 3
  expect tally(second) == "2 probes" and stars(second) == "0 of 3 stars"
  confirm_start_over(second)
  expect tally(first) == "1 probe" and honors(first).size == 3
}

test "a show draws the frames that it judges, even if it hasn't heard that another tab moved one" {
  tab = open_game()
  solve_debut(tab)
  text = tab.stored(:local, "progress") else panic("the frames were saved")
  tab.store(:local, "progress", text.replace(`"x":10`, `"x":9`), is_heard: false)
  tab.click("Start the show")
  expect marks(tab) == ["A not yet", "B ✓ found", "C ✓ found"]
}

test "a change can't erase another tab's work, even if it hasn't heard of it" {
  tab = open_game()
  tab.click("Fit")
  tab.click("Grow")
  tab.click("Grow")
  tab.click("Undo")
  text = tab.stored(:local, "progress") else panic("the frame was saved")
  tab.store(:local, "progress", text.replace(`"x":18`, `"x":12`), is_heard: false)
  tab.click(each("Undo", "Redo", "Move up"))
  tab.click("Group B 0 arrows")
  expect dials(tab) == ["12", "2", "5/24", "0°"]
  expect tab.is_disabled("Undo") and tab.is_disabled("Redo")
}

// Never edit this file, since players have its like in their browsers.
const first_release_save: Str = embed "golden/first_release.json"

fn expect_saved_stroll(tab: BrowserTab) {
  // The last roll asks for the first move again, but the stem's has fallen due.
  expect arrow_hops(tab) == [
    "from (12, 6) to (1, −15)",
    "from (12, 6) to (10.4, 7.1)",
    "from (12, 6) to (7.4, −15.9)",
    "from (12, 6) to (−5.1, −8.2)",
    "from (−3.5, 0) to (−2.9, 3.3)",
    "from (−3.5, 0) to (−1.6, −16)",
  ]
  expect arrow_buttons(tab) == ["1", "2 A", "3 D", "4", "5 A", "6"]
  expect summaries(tab) == ["✓ 2 fit", "0 arrows", "0 arrows", "1 arrow"]
  expect tally(tab) == "10 probes" and stars(tab) == "1 of 3 stars"
}

test "work that the first release saved comes back with the same arrows, groups and stars" {
  tab = open_game("/?puzzle=stroll", save: first_release_save)
  expect_saved_stroll(tab)
  tab.click("Fit")
  expect dials(tab) == ["0", "3", "20/24", "−5°"]
  expect heading(tab) == ["The Woodland Stroll", "10 probes", "· par 18"]
  expect tab.count(css("[data-kind=warning]")) == 0
}

test "the first release's work has nothing settled, so its next win is judged and then stands" {
  set_time_limit(2m)
  tab = open_game("/?puzzle=stroll", save: first_release_save)
  expect tab.count(css("[data-kind=warning]")) == 0
  tab.click("Fit")

  // Frame A is right already. Each row has where a frame starts, and where it and its star belong.
  for (key, start, (x, y), star) in [
    ("b", (15.0, 11.0), (-6.0, -12.0), (-11.36, -7.5)),
    ("c", (11.0, -15.0), (4.0, -14.0), (9.73, -9.98)),
    ("d", (-15.0, -11.0), (-1.0, -16.0), (-1.0, -12.0)),
  ] {
    tab.press(key)

    // Each is held below its middle, since D's middle is on A's rim.
    drag_through(tab, [(start.0, start.1 - 2.0), (x, y - 2.0)])
    drag_through(tab, [(x, y + 5.0), star])
  }

  expect honors(tab) == ["Every move found", "18 probes or fewer"] and stars(tab) == "2 of 3 stars"
  probe_times(tab, 9)
  expect honors(tab) == ["Every move found", "18 probes or fewer"]
}

test "probing, missing, winning and starting over leave another puzzle's work and stars alone" {
  tab = open_game("/?puzzle=debut", save: first_release_save)
  click_at(tab, 0.0, 0.0)
  expect honors(tab).is_empty()
  solve_debut(tab)
  tab.click("Undo")
  tab.click("Redo")
  expect honors(tab).size == 2
  confirm_start_over(tab)
  expect tally(tab) == "0 probes" and stars(tab) == "3 of 3 stars"
  tab.visit("/?puzzle=stroll")
  expect_saved_stroll(tab)
}

test "starting over forgets wrong shows and probes, so all three stars can still be won" {
  tab = open_game()
  probe_times(tab, 15)
  expect honors(tab).is_empty()
  confirm_start_over(tab)
  solve_debut(tab)
  expect honors(tab).size == 3 and stars(tab) == "3 of 3 stars"
}

test "Undo takes back a sort, but not the probe or the wrong show that came after it" {
  tab = open_game()
  click_at(tab, 0.0, 0.0)
  tab.click("Sort")
  tab.click("Arrow 1")
  tab.click("Probe")
  click_at(tab, 5.0, 5.0)
  expect honors(tab).is_empty()
  tab.click("Undo")
  tab.click("Sort")
  expect arrow_buttons(tab) == ["1", "2"] and tab.is_disabled("Undo")
  solve_debut(tab)
  expect honors(tab) == ["Every move found", "14 probes or fewer"]
}

test "saved work that breaks a rule is set aside" {
  tab = open_game()
  click_at(tab, 0.0, 0.0)
  text = tab.stored(:local, "progress") else panic("the probe was saved")
  (sound, broken, count) = each(
    (`"radius":5`, `"radius":30`, "0 probes"),
    (`"groups":[]`, `"groups":[[0,3]]`, "0 probes"),
    (`"from":{"x":0,"y":0}`, `"from":{"x":200,"y":200}`, "0 probes"),
    (`"roll":`, `"roll":-1`, "0 probes"),
    (`"stars":{}`, `"stars":{"debut":4}`, "1 probe"),
  )
  damaged = text.replace(sound, broken)
  tab.store(:local, "progress", damaged)
  tab.reload()
  expect tally(tab) == count and stars(tab) == "0 of 3 stars"
  solve_debut(tab)
  expect honors(tab).size == 3 and tab.stored(:local, "progress.unread") == damaged
}

test "the game goes on when the browser can't save" {
  tab = open_game()
  tab.set_storage_full(true)
  probe_times(tab, 2)
  expect tally(tab) == "2 probes"
  solve_debut(tab)
  expect honors(tab).size == 3
}

test "after four hundred probes, one more adds an arrow and changes no other" {
  probes = List.filled_by(400, roll => Probe { from: Spot { x: roll - 200 }, roll })
  tab = open_game(save: save_of([Work { id: "debut", probes }]))
  click_at(tab, 0.0, 5.0)
  tab.reload()
  shown = arrow_hops(tab)
  expect tally(tab) == "401 probes" and shown.size == 401
  expect shown[0] == "from (−20, 0) to (−10, 12)" and shown[398] == "from (19.8, 0) to (19.9, −6)"
  expect shown[400].starts_with("from (0, 5) to ")
}
