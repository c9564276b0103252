import json
import test_tabs { css, wait }
import ./helpers {
  arrow_hops, click_at, color_at, confirm_start_over, disc_color, heading, open_game, pencil,
  point_at, probe_spots, probe_times, report, tally,
}
import ./rules/acts { Act }
import ./rules/attempts { Progress }
import ./rules/fixtures { Work, save_of }
import ./rules/probes { Probe }

with test_tabs

test "the page states the count of moves, and how long one can go unused" {
  expect open_game().texts(css(".facts"))
    == ["This flea knows 3 secret moves. None goes unused for more than 6 probes in a row."]
}

test "the Looking Glass says that a move is flipped, and par shows both moves from three spots" {
  tab = open_game("/?puzzle=glass")
  expect tab.texts(css(".desk h2, .facts, .par")) == [
    "The Looking Glass",
    "This flea knows 2 secret moves. At least one is flipped. None goes unused for more than 4 probes in a row.",
    "· par 15",
  ]
  probe_spots(tab, 5, [(0.0, 0.0), (12.0, 0.0), (0.0, 12.0)])
  expect arrow_hops(tab).sorted() == [
    "from (0, 0) to (9, 3)",
    "from (0, 0) to (−9, 3)",
    "from (0, 12) to (5.5, −3.1)",
    "from (0, 12) to (−5.5, −3.1)",
    "from (12, 0) to (15.1, −0.5)",
    "from (12, 0) to (−2.9, 6.5)",
  ]
}

test "the tip under Probe gives the open puzzle's count of moves" {
  tab = open_game()
  for (id, count) in [("debut", 3), ("finale", 7), ("glass", 2)] {
    tab.visit("/?puzzle={id}")
    expect tab.texts(css(".tip"))[0]
      == "Try one spot {count} times in a row, to see all the places it can lead. "
        + "Then try a spot nearby. The same move will land nearby too."
  }
}

test "a probe lands in just one place, and three from a spot show all three moves" {
  tab = open_game()

  // The first act halves the page toward three corners, which takes (4, 8) to one of these.
  landings = [(2.0, 16.0), (-8.0, -2.0), (12.0, -2.0)]
  click_at(tab, 4.0, 8.0)
  expect landings.count(((x, y)) => disc_color(tab, x, y) == pencil) == 1
  for _ in 0..2 { tab.click("Hop from (4, 8)") }
  expect landings.all(((x, y)) => disc_color(tab, x, y) == pencil)
  expect tally(tab) == "3 probes"
}

test "a hop that's cut short by the next is still recorded" {
  tab = open_game()
  tab.set_reduced_motion(false)
  probe_times(tab, 3)
  wait(1s)
  expect [(0.0, 12.0), (-10.0, -6.0), (10.0, -6.0)].all(((x, y)) => disc_color(tab, x, y) == pencil)
}

test "the report says where the flea landed, and when it has done that before" {
  tab = open_game()
  click_at(tab, 4.0, 8.0)
  expect ["(2, 16)", "(−8, −2)", "(12, −2)"].any(
    to => report(tab) == "Arrow 1: from (4, 8) to {to}"
  )
  probe_spots(tab, 3, [(4.0, 8.0)])
  expect tab.has_text(css(".report"), " again: from (4, 8) to ")
}

test "a flea that's carried off the board isn't set down" {
  tab = open_game()
  point_at(tab, 0.0, 0.0)
  tab.pointer_down()
  point_at(tab, 30.0, 0.0)
  tab.pointer_up()
  tab.right_click(css("#board"))
  expect tally(tab) == "0 probes"
}

test "a click on the curb sets the flea down at the page's edge" {
  tab = open_game()
  click_at(tab, -25.0, 0.0)
  expect tab.has_text(css(".report"), "from (−24, 0) to ")
}

test "a tap sets the flea down, but a touch that turns into a scroll doesn't" {
  tab = open_game()
  tab.finger_down(css("#board"), 200.0, 200.0)
  tab.cancel_touch()
  expect tally(tab) == "0 probes"
  tab.tap(css("#board"))
  expect tab.has_text(css(".report"), "Arrow 1: from (0, 0) to ")
}

test "an arrow arcs from where the flea was set down" {
  tab = open_game()
  paper = color_at(tab, 9.25, 4.0)
  probe_spots(tab, 3, [(4.0, 8.0)])

  // This is the top of the arc from (4, 8) to (12, -2), and the second point is just beside it.
  expect color_at(tab, 9.25, 4.0) != paper and color_at(tab, 9.75, 4.5) == paper
}

test "the flea favors no move" {
  tab = open_game()
  tab.press("1")
  var counts = Map<Text, Int>()
  for _ in 0..70 {
    tab.press("space")
    counts.get_or_insert(report(tab).replace(" again", ""), 0) += 1
  }

  // A move that was only used when it fell due would get 10 or 11 of these.
  expect counts.size == 3 and counts.all((_, count) => count > 11)
}

test "the die that's rolled for a probe can pick any of seven moves" {
  tab = open_game("/?puzzle=finale")
  tab.press("1")
  for _ in 0..70 { tab.press("space") }
  saved = json.decode<Progress>(tab.stored(:local, "progress") else "")
  rolls = saved.attempt("finale", Act.finale.secret()).probes.map(probe => probe.roll)

  // A smaller die would miss some moves, or favor the first few.
  expect Set.of(rolls.map(roll => roll % 7)).size == 7
  expect Set.of(rolls.map(roll => roll / 60)).size == 7
}

test "the flea can be set down between steps" {
  tab = open_game()
  click_at(tab, 4.3, -7.6)
  expect report(tab).starts_with("Arrow 1: from (4.3, −7.6) to ")
}

test "after four hundred probes, one more adds an arrow and changes no other" {
  probes = List.filled_by(400, roll => Probe { from: Spot { x: roll - 200 }, roll })
  tab = open_game(save: save_of([Work { id: "debut", probes }]))
  click_at(tab, 0.0, 5.0)
  tab.reload()
  shown = arrow_hops(tab)
  expect tally(tab) == "401 probes" and shown.size == 401
  expect shown[0] == "from (−20, 0) to (−10, 12)" and shown[398] == "from (19.8, 0) to (19.9, −6)"
  expect shown[400].starts_with("from (0, 5) to ")
}

// Probing a spot again. The flea's odds are counted exactly in rules/fleas.tests, and these tests
// are for what the page remembers and shows.

fn hops_from(from: Str, landings: [Str]) -> List<Text> { landings.map(to => "from {from} to {to}") }

fn debut_from_middle() -> List<Text> { hops_from("(0, 0)", ["(0, 12)", "(−10, −6)", "(10, −6)"]) }

test "seven probes from the middle of the Winter Finale leave seven arrows, and an eighth repeats" {
  tab = open_game("/?puzzle=finale")
  for number in 1..=7 {
    tab.click("Hop from (0, 0)")
    expect report(tab).starts_with("Arrow {number}: from (0, 0) to ")
  }

  seven = arrow_hops(tab)
  landings = ["(0, 0)", "(0, 16)", "(14, 8)", "(14, −8)", "(0, −16)", "(−14, −8)", "(−14, 8)"]
  expect seven.sorted() == hops_from("(0, 0)", landings).sorted()
  probe_times(tab, 1)
  expect report(tab).contains(" again: from (0, 0) to ") and arrow_hops(tab) == seven
  expect heading(tab) == ["The Winter Finale", "8 probes", "· par 30"]
}

type Break = no_break | reloads | another_tab

test "two spots probed by turns show every move from both, across reloads and tabs" {
  interruption = each(Break.no_break, Break.reloads, Break.another_tab)
  first = open_game()
  second = if interruption == :another_tab { open_game() } else { first }
  for tab in [first, first, second] {
    for x in [0.0, 12.0] {
      click_at(tab, x, 0.0)
      if interruption == :reloads { tab.reload() }
    }
  }

  six = debut_from_middle() + hops_from("(12, 0)", ["(6, 12)", "(−4, −6)", "(16, −6)"])
  expect arrow_hops(first).sorted() == six.sorted() and arrow_hops(second) == arrow_hops(first)
  expect tally(first) == "6 probes"
}

test "two probes from each of three spots leave six arrows in the Looking Glass" {
  tab = open_game("/?puzzle=glass")
  probe_spots(tab, 2, [(0.0, 0.0), (12.0, 0.0), (0.0, 12.0)])
  six = hops_from("(0, 0)", ["(−9, 3)", "(9, 3)"])
    + hops_from("(12, 0)", ["(−2.9, 6.5)", "(15.1, −0.5)"])
    + hops_from("(0, 12)", ["(−5.5, −3.1)", "(5.5, −3.1)"])
  expect arrow_hops(tab).sorted() == six.sorted()
  expect heading(tab) == ["The Looking Glass", "6 probes", "· par 15"]
}

test "a wild flea and a mirror flea pass over the moves that they've made from a spot" {
  tab = open_game()
  tab.click("Acts")
  tab.click(each("Catch a wild flea", "Catch a mirror flea"))
  expect heading(tab)[0] == "A Wild Flea"
  count = tab.texts(css(".facts strong"))[0].cut(' ').0.to_int() else panic("it gives a count")
  expect tab.has_text(css(".tip"), "Try one spot {count} times in a row, ")
  probe_spots(tab, count, [(0.0, 0.0), (5.0, 0.0), (10.0, 0.0)])
  expect arrow_hops(tab).size == 3 * count
}

test "Start over makes the flea forget, so all six orders of three landings turn up" {
  set_time_limit(3m)
  tab = open_game()
  var orders = Map<List<Text>, Int>()
  for _ in 0..60 {
    var order = List<Text>()
    for number in 1..=3 {
      tab.click("Hop from (0, 0)")
      order.push(report(tab).strip_prefix("Arrow {number}: ") else "a repeat")
    }

    expect order.sorted() == debut_from_middle().sorted()
    orders.get_or_insert(order, 0) += 1
    confirm_start_over(tab)
  }

  // Each is due 10 times.
  expect orders.size == 6 and orders.all((_, count) => 3 <= count <= 20)
}

test "a wrong show, a sort, a fit and an Undo don't make the flea forget" {
  set_time_limit(2m)
  tab = open_game()
  for _ in 0..4 {
    tab.click("Hop from (0, 0)")
    tab.click("Start the show")
    tab.click("Back to the page")
    tab.click("Hop from (0, 0)")
    for button in ["Sort", "Arrow 1", "Undo", "Fit", "Grow", "Probe", "Hop from (0, 0)"] {
      tab.click(button)
    }

    expect arrow_hops(tab).sorted() == debut_from_middle().sorted() and tally(tab) == "3 probes"
    confirm_start_over(tab)
  }
}
