// What Start over wipes, and what it keeps.
import test_tabs { css }
import ./helpers {
  click_at, confirm_start_over, dials, honors, open_game, probe_times, solve_debut, stars,
  starting_dials, tally,
}

with test_tabs

test "starting over asks first, then wipes the work and keeps the stars" {
  tab = open_game()
  click_at(tab, 0.0, 0.0)
  solve_debut(tab)
  expect honors(tab).size == 3
  tab.click("Start over")
  tab.press("escape")
  expect tally(tab) == "1 probe"
  confirm_start_over(tab)
  expect tally(tab) == "0 probes" and tab.is_disabled("Undo")
  expect stars(tab) == "3 of 3 stars"
  tab.click("Fit")
  expect dials(tab) == starting_dials
}

test "starting over forgets wrong shows and probes, so all three stars can still be won" {
  tab = open_game()
  probe_times(tab, 15)
  expect honors(tab).is_empty()
  confirm_start_over(tab)
  solve_debut(tab)
  expect honors(tab).size == 3 and stars(tab) == "3 of 3 stars"
}

test "leaving an act while it asks to start over wipes neither" {
  tab = open_game()
  click_at(tab, 3.0, 3.0)
  tab.click("Acts")
  tab.click(css(".playbill > ol > li:last-child a"))
  tab.click("Start over")
  tab.back()
  if tab.is_visible("Wipe the page") { tab.click("Wipe the page") }
  expect tally(tab) == "1 probe"
}
