import json
import test_tabs { css, wait }
import ./helpers {
  arrow_hops, click_at, color_at, disc_color, open_game, pencil, point_at, probe_spots, probe_times,
  report, tally,
}
import ./rules/acts { Act }
import ./rules/attempts { Progress }

with test_tabs

test "the page states the count of moves, and how long one can go unused" {
  expect open_game().texts(css(".facts"))
    == ["This flea knows 3 secret moves. None goes unused for more than 6 probes in a row."]
}

test "the Looking Glass says that a move is flipped, and par shows both moves from three spots" {
  tab = open_game("/?puzzle=glass")
  expect tab.texts(css(".desk h2, .facts, .par")) == [
    "The Looking Glass",
    "This flea knows 2 secret moves. At least one is flipped. None goes unused for more than 4 probes in a row.",
    "· par 15",
  ]
  probe_spots(tab, 5, [(0.0, 0.0), (12.0, 0.0), (0.0, 12.0)])
  expect arrow_hops(tab).sorted() == [
    "from (0, 0) to (9, 3)",
    "from (0, 0) to (−9, 3)",
    "from (0, 12) to (5.5, −3.1)",
    "from (0, 12) to (−5.5, −3.1)",
    "from (12, 0) to (15.1, −0.5)",
    "from (12, 0) to (−2.9, 6.5)",
  ]
}

test "a probe lands in just one place, and three from a spot show all three moves" {
  tab = open_game()

  // The first act halves the page toward three corners, which takes (4, 8) to one of these.
  landings = [(2.0, 16.0), (-8.0, -2.0), (12.0, -2.0)]
  click_at(tab, 4.0, 8.0)
  expect landings.count(((x, y)) => disc_color(tab, x, y) == pencil) == 1
  for _ in 0..2 { tab.click("Hop from (4, 8)") }
  expect landings.all(((x, y)) => disc_color(tab, x, y) == pencil)
  expect tally(tab) == "3 probes"
}

test "a hop that's cut short by the next is still recorded" {
  tab = open_game()
  tab.set_reduced_motion(false)
  probe_times(tab, 3)
  wait(1s)
  expect [(0.0, 12.0), (-10.0, -6.0), (10.0, -6.0)].all(((x, y)) => disc_color(tab, x, y) == pencil)
}

test "the report says where the flea landed, and when it has done that before" {
  tab = open_game()
  click_at(tab, 4.0, 8.0)
  expect ["(2, 16)", "(−8, −2)", "(12, −2)"].any(
    to => report(tab) == "Arrow 1: from (4, 8) to {to}"
  )
  probe_spots(tab, 3, [(4.0, 8.0)])
  expect tab.has_text(css(".report"), " again: from (4, 8) to ")
}

test "a flea that's carried off the board isn't set down" {
  tab = open_game()
  point_at(tab, 0.0, 0.0)
  tab.pointer_down()
  point_at(tab, 30.0, 0.0)
  tab.pointer_up()
  tab.right_click(css("#board"))
  expect tally(tab) == "0 probes"
}

test "a click on the curb sets the flea down at the page's edge" {
  tab = open_game()
  click_at(tab, -25.0, 0.0)
  expect tab.has_text(css(".report"), "from (−24, 0) to ")
}

test "a tap sets the flea down, but a touch that turns into a scroll doesn't" {
  tab = open_game()
  tab.finger_down(css("#board"), 200.0, 200.0)
  tab.cancel_touch()
  expect tally(tab) == "0 probes"
  tab.tap(css("#board"))
  expect tab.has_text(css(".report"), "Arrow 1: from (0, 0) to ")
}

test "an arrow arcs from where the flea was set down" {
  tab = open_game()
  paper = color_at(tab, 9.25, 4.0)
  probe_spots(tab, 3, [(4.0, 8.0)])

  // This is the top of the arc from (4, 8) to (12, -2), and the second point is just beside it.
  expect color_at(tab, 9.25, 4.0) != paper and color_at(tab, 9.75, 4.5) == paper
}

test "the flea favors no move" {
  tab = open_game()
  tab.press("1")
  var counts = Map<Text, Int>()
  for _ in 0..70 {
    tab.press("space")
    counts.get_or_insert(report(tab).replace(" again", ""), 0) += 1
  }

  // A move that was only used when it fell due would get 10 or 11 of these.
  expect counts.size == 3 and counts.all((_, count) => count > 11)
}

test "the die that's rolled for a probe can pick any of seven moves" {
  tab = open_game("/?puzzle=finale")
  tab.press("1")
  for _ in 0..70 { tab.press("space") }
  saved = json.decode<Progress>(tab.stored(:local, "progress") else "")
  rolls = saved.attempt("finale", Act.finale.secret()).probes.map(probe => probe.roll)

  // A smaller die would miss some moves, or favor the first few.
  expect Set.of(rolls.map(roll => roll % 7)).size == 7
  expect Set.of(rolls.map(roll => roll / 60)).size == 7
}

test "the flea can be set down between steps" {
  tab = open_game()
  click_at(tab, 4.3, -7.6)
  expect report(tab).starts_with("Arrow 1: from (4.3, −7.6) to ")
}
