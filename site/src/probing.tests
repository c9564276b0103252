import test_tabs { css, wait }
import ./helpers { click_at, disc_color, open_game }

with test_tabs

const pencil = "#5f5348"

test "the page states the count of moves, and how long one can go unused" {
  expect open_game().texts(css(".facts"))
    == ["This flea knows 3 secret moves. None goes unused for more than 6 probes in a row."]
}

test "a probe lands in just one place, and seven from a spot show all three moves" {
  tab = open_game()

  // The first act halves the page toward three corners, which takes (4, 8) to one of these.
  landings = [(2.0, 16.0), (-8.0, -2.0), (12.0, -2.0)]
  click_at(tab, 4.0, 8.0)
  expect landings.count(((x, y)) => disc_color(tab, x, y) == pencil) == 1
  for _ in 0..6 { tab.click("Hop from the same spot") }
  expect landings.all(((x, y)) => disc_color(tab, x, y) == pencil)
  expect tab.texts(css(".tally")) == ["7 probes"]
}

test "a hop that's cut short by the next is still recorded" {
  tab = open_game()
  tab.set_reduced_motion(false)
  for _ in 0..7 { tab.click("Hop from the same spot") }
  wait(1s)
  expect [(0.0, 12.0), (-10.0, -6.0), (10.0, -6.0)].all(((x, y)) => disc_color(tab, x, y) == pencil)
}
