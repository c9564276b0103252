import test_tabs { css, open_tab }
import ./helpers { open_game, probe_fully }

with test_tabs

test "the poster greets a first visit only, and Help brings it back" {
  tab = open_tab("/")
  tab.click("Step inside")
  tab.reload()
  expect not tab.is_visible("Step inside")
  tab.click("Help")
  expect tab.is_visible("Step inside")
}

test "every screen fits a small phone" {
  tab = open_game("/?puzzle=finale")
  probe_fully(tab, 3.0, 3.0)
  tab.resize(340, 640)
  for name in ["Probe", "Sort", "Fit"] {
    tab.click(name)
    expect not tab.overflows_horizontally(css("html"))
  }

  for name in ["Start the show", "Acts", "Help"] {
    tab.click(name)
    expect not tab.overflows_horizontally(css("dialog"))
    tab.press("escape")
  }
}

test "clicking and typing at random never breaks the page" {
  set_time_limit(2m)
  open_game().run_random_steps(80)
}
