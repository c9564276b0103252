import test_tabs { css }
import ./helpers {
  click_at, dials, heading, hold_through, open_game, solve_debut, starting_dials, tally,
}

with test_tabs

test "each act keeps its own work, and Back returns to it" {
  tab = open_game()
  click_at(tab, 3.0, 3.0)
  tab.click("Acts")
  tab.click(css(".playbill > ol > li:last-child a"))
  expect heading(tab) == ["The Winter Finale", "0 probes", "· par 30"]
  expect tab.texts(css(".facts"))
    == ["This flea knows 7 secret moves. None goes unused for more than 14 probes in a row."]

  // The first act has no group G, and mustn't be given this change by Undo.
  tab.click("Fit")
  tab.click("Group G 0 arrows")
  tab.click("Grow")
  tab.back()
  expect heading(tab) == ["The Debut", "1 probe", "· par 14"] and tab.is_disabled("Undo")
  tab.click("Fit")
  expect dials(tab) == starting_dials
}

test "a solved act is unveiled on the playbill, and leads to the next" {
  tab = open_game()
  solve_debut(tab)
  tab.click("Start the show")
  tab.click("Next: The Double Tumble")
  expect heading(tab) == ["The Double Tumble", "0 probes", "· par 10"]
  expect tab.count(css("dialog")) == 0
  tab.click("Acts")
  expect tab.count(css(".veiled")) == 11 and tab.count(css(".playbill .star.lit")) == 3
  expect tab.texts(css(".playbill small"))
    == [3, 2, 3, 3, 4, 4, 4, 7, 2, 3, 4, 5].map(count => "{count} moves")
  tab.visit("/")
  expect tab.address() == "/?puzzle=tumble"
}

test "a broken link says so, and opens an act" {
  tab = open_game("/?puzzle=nonsense")
  expect tab.is_visible("That link doesn't hold a puzzle.")
  expect tab.address() == "/?puzzle=debut"
}

test "leaving an act while it asks to start over wipes neither" {
  tab = open_game()
  click_at(tab, 3.0, 3.0)
  tab.click("Acts")
  tab.click(css(".playbill > ol > li:last-child a"))
  tab.click("Start over")
  tab.back()
  if tab.is_visible("Wipe the page") { tab.click("Wipe the page") }
  expect tally(tab) == "1 probe"
}

test "a press that began on one act spends no probe of the act that Back opens" {
  tab = open_game()
  tab.click("Acts")
  tab.click(css(".playbill > ol > li:last-child a"))
  hold_through(tab, [(3.0, 3.0)])
  tab.back()
  tab.pointer_up()
  expect heading(tab) == ["The Debut", "0 probes", "· par 14"]
}
