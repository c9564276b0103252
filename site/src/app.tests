import test_tabs { css, open_tab }
import ./helpers {
  arrow_hops, click_at, confirm_start_over, dials, drag_through, open_game, probe_spots,
  probe_times, readiness, report, summaries, verdict,
}

with test_tabs

test "the poster greets a first visit only, and Help brings it back" {
  tab = open_tab("/")
  tab.click("Step inside")
  tab.reload()
  expect not tab.is_visible("Step inside")
  tab.click("Help")
  expect tab.is_visible("Step inside")
}

test "a fresh act names the browser's tab, and has nothing yet to report or to sort" {
  tab = open_game("/?puzzle=whirl")
  expect tab.title() == "The Midnight Whirl · The Flea's Secret Hops"
  expect report(tab) == "The flea is waiting."
  tab.click("Sort")
  expect report(tab) == "There's nothing to sort until you probe."
}

test "a mirror puzzle's tips, its marks and Help all explain flips" {
  tab = open_game("/?puzzle=glass")
  for (tool, words) in [
    ("Probe", "probe a third spot"), ("Sort", "it's flipped"), ("Fit", "flip the frame"),
  ] {
    tab.click(tool)
    expect tab.has_text(css(".tools"), words)
  }

  tab.click("Start the show")
  expect tab.has_text(css(".verdict"), "A frame's turn and flip have to match too.")
  for label in ["Back to the page", "Help"] { tab.click(label) }
  tab.press_in("Keys", "enter")
  for words in ["swaps the page's left and right", "a third spot", "Flip it"] {
    expect tab.has_text(css("dialog"), words)
  }
}

test "README.md's example wins the Debut, whichever order the flea hops in" {
  set_time_limit(3m)
  tab = open_game()

  // Each row has where a frame starts, and its group's left disc. The right one is 6 steps on.
  groups = [
    ("A", (-11.0, 15.0), (0.0, 12.0)),
    ("B", (18.0, 2.0), (10.0, -6.0)),
    ("C", (-7.0, -16.0), (-10.0, -6.0)),
  ]

  var orders = Set<List<Text>>()
  while orders.size < 4 {
    probe_times(tab, 3)
    for key in ["1"] + List.filled(12, "right") + List.filled(3, "space") { tab.press(key) }
    orders.add(arrow_hops(tab))
    for (letter, _, (x, y)) in groups {
      tab.click("Group {letter} 0 arrows")
      for across in [x, x + 6.0] { click_at(tab, across, y) }
    }

    tab.click("Fit")
    for (letter, start, (x, y)) in groups {
      tab.click("Group {letter} 2 arrows")
      drag_through(tab, [start, (x, y)])
      drag_through(tab, [(x + 2.5, y), (x + 6.0, y)])
    }

    expect summaries(tab) == ["✓ 2 fit", "✓ 2 fit", "✓ 2 fit"]
    tab.click("Start the show")
    expect verdict(tab) == "Bravo! It's Sierpiński's triangle."
    expect tab.count(css(".honor.earned")) == 3
    tab.click("Back to the page")
    confirm_start_over(tab)
  }
}

test "an act with turned moves is won from its hops alone" {
  tab = open_game("/?puzzle=tumble")

  // This spends the whole of par.
  probe_spots(tab, 5, [(0.0, 0.0), (0.0, 12.0)])

  // Each row has where a frame starts, and where its move lands the flea from those two spots.
  groups = [
    ("a", (-11.0, 15.0), (6.0, 1.0), (0.0, -5.0)),
    ("b", (11.0, -15.0), (-6.0, 1.0), (-12.0, 7.0)),
  ]
  for index, (key, start, first, second) in groups {
    expect readiness(tab) == "Frames that fit their arrows: {index} of 2"
    expect tab.count(css(".desk .primary")) == 0
    tab.press(key)
    tab.click("Sort")
    for (x, y) in [first, second] { click_at(tab, x, y) }
    tab.click("Fit")
    drag_through(tab, [start, first])
    drag_through(tab, [(first.0, first.1 + 2.5), second])
  }

  expect dials(tab) == ["−6", "1", "17/24", "45°"]
  tab.click(css(".desk .primary"))
  expect verdict(tab) == "Bravo! It's a dragon."
  expect tab.count(css(".honor.earned")) == 3
}

test "clicking and typing at random never breaks the page" {
  set_time_limit(2m)
  open_game().run_random_steps(80)
}
