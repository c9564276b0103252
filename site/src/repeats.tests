// Probing a spot again. The flea's odds are counted exactly in rules/, and these tests are for what
// the page remembers and shows.
import test_tabs { css }
import ./helpers {
  arrow_buttons, arrow_hops, click_at, confirm_start_over, heading, open_game, probe_spots,
  probe_times, report, tally,
}

with test_tabs

fn hops(from: Str, landings: [Str]) -> List<Text> { landings.map(to => "from {from} to {to}") }

fn debut_from_middle() -> List<Text> { hops("(0, 0)", ["(0, 12)", "(−10, −6)", "(10, −6)"]) }

test "the tip gives the open puzzle's count of moves" {
  tab = open_game()
  for (id, count) in [("debut", 3), ("finale", 7), ("glass", 2)] {
    tab.visit("/?puzzle={id}")
    expect tab.texts(css(".tip"))[0]
      == "Try one spot {count} times in a row, to see all the places it can lead. "
        + "Then try a spot nearby. The same move will land nearby too."
  }
}

test "seven probes from the middle of the Winter Finale leave seven arrows, and an eighth repeats" {
  tab = open_game("/?puzzle=finale")
  for number in 1..=7 {
    tab.click("Hop from (0, 0)")
    expect report(tab).starts_with("Arrow {number}: from (0, 0) to ")
  }

  seven = arrow_hops(tab)
  landings = ["(0, 0)", "(0, 16)", "(14, 8)", "(14, −8)", "(0, −16)", "(−14, −8)", "(−14, 8)"]
  expect seven.sorted() == hops("(0, 0)", landings).sorted()
  probe_times(tab, 1)
  expect report(tab).contains(" again: from (0, 0) to ") and arrow_hops(tab) == seven
  expect heading(tab) == ["The Winter Finale", "8 probes", "· par 30"]
}

type Break = no_break | reloads | another_tab

test "two spots probed by turns show every move from both, across reloads and tabs" {
  interruption = each(Break.no_break, Break.reloads, Break.another_tab)
  first = open_game()
  second = if interruption == :another_tab { open_game() } else { first }
  for tab in [first, first, second] {
    for x in [0.0, 12.0] {
      click_at(tab, x, 0.0)
      if interruption == :reloads { tab.reload() }
    }
  }

  six = debut_from_middle() + hops("(12, 0)", ["(6, 12)", "(−4, −6)", "(16, −6)"])
  expect arrow_hops(first).sorted() == six.sorted() and arrow_hops(second) == arrow_hops(first)
  expect tally(first) == "6 probes"
}

test "two probes from each of three spots leave six arrows in the Looking Glass" {
  tab = open_game("/?puzzle=glass")
  probe_spots(tab, 2, [(0.0, 0.0), (12.0, 0.0), (0.0, 12.0)])
  six = hops("(0, 0)", ["(−9, 3)", "(9, 3)"])
    + hops("(12, 0)", ["(−2.9, 6.5)", "(15.1, −0.5)"])
    + hops("(0, 12)", ["(−5.5, −3.1)", "(5.5, −3.1)"])
  expect arrow_hops(tab).sorted() == six.sorted()
  expect heading(tab) == ["The Looking Glass", "6 probes", "· par 15"]
}

test "a wild flea and a mirror flea pass over their moves too" {
  tab = open_game()
  tab.click("Acts")
  tab.click(each("Catch a wild flea", "Catch a mirror flea"))
  expect heading(tab)[0] == "A Wild Flea"
  count = tab.texts(css(".facts strong"))[0].cut(' ').0.to_int() else panic("it gives a count")
  expect tab.has_text(css(".tip"), "Try one spot {count} times in a row, ")
  probe_spots(tab, count, [(0.0, 0.0), (5.0, 0.0), (10.0, 0.0)])
  expect arrow_hops(tab).size == 3 * count
}

// Never edit this file, since players have its like in their browsers. Its three probes from the
// middle of the Debut made the first move twice and then the second, whose arrow is in group B.
const save_with_a_repeat: Str = embed "golden/with_a_repeat.json"

test "an older save keeps its repeat, and the next probe makes the move that it lacks" {
  set_time_limit(2m)

  // A flea that didn't pass over its moves would seldom make the right one eight times.
  for _ in 0..8 {
    tab = open_game(save: save_with_a_repeat)
    expect tab.count(css("[data-kind=warning]")) == 0 and tally(tab) == "3 probes"
    expect arrow_hops(tab) == debut_from_middle()[..2]
    probe_times(tab, 1)
    expect report(tab) == "Arrow 3: from (0, 0) to (10, −6)"
    tab.reload()
    expect arrow_hops(tab) == debut_from_middle() and tally(tab) == "4 probes"
    expect arrow_buttons(tab) == ["1", "2 B", "3"]
    tab.close()
  }
}

test "a probe passes over another tab's moves, even if this one hasn't heard of them" {
  tab = open_game()
  for _ in 0..8 {
    tab.store(:local, "progress", "\{}")
    expect tally(tab) == "0 probes"
    tab.store(:local, "progress", save_with_a_repeat, is_heard: false)
    tab.click("Hop from (0, 0)")
    expect report(tab) == "Arrow 3: from (0, 0) to (10, −6)" and tally(tab) == "4 probes"
  }
}

test "Start over makes the flea forget, so all six orders of three landings turn up" {
  set_time_limit(3m)
  tab = open_game()
  var orders = Map<List<Text>, Int>()
  for _ in 0..60 {
    var order = List<Text>()
    for number in 1..=3 {
      tab.click("Hop from (0, 0)")
      order.push(report(tab).strip_prefix("Arrow {number}: ") else "a repeat")
    }

    expect order.sorted() == debut_from_middle().sorted()
    orders.get_or_insert(order, 0) += 1
    confirm_start_over(tab)
  }

  // Each is due 10 times.
  expect orders.size == 6 and orders.all((_, count) => 3 <= count <= 20)
}

test "a wrong show, a sort, a fit and an Undo don't make the flea forget" {
  set_time_limit(2m)
  tab = open_game()
  for _ in 0..4 {
    tab.click("Hop from (0, 0)")
    tab.click("Start the show")
    tab.click("Back to the page")
    tab.click("Hop from (0, 0)")
    for button in ["Sort", "Arrow 1", "Undo", "Fit", "Grow", "Probe", "Hop from (0, 0)"] {
      tab.click(button)
    }

    expect arrow_hops(tab).sorted() == debut_from_middle().sorted() and tally(tab) == "3 probes"
    confirm_start_over(tab)
  }
}
