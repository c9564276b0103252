import test_tabs { BrowserTab, css }
import ./helpers { blue, click_at, dials, disc_color, open_game, probe_fully, solve_debut }

with test_tabs

fn stars(tab: BrowserTab) -> Text? { tab.attribute(css(".desk .stars"), "aria-label") }

fn honors(tab: BrowserTab) -> List<Text> {
  tab.click("Start the show")
  earned = tab.texts(css(".honor.earned"))
  tab.click("Back to the page")
  earned
}

test "the arrows, their groups and the frames are all there after a reload" {
  tab = open_game()
  probe_fully(tab, 0.0, 0.0)
  tab.click("Sort")
  tab.click("Group B 0 arrows")
  click_at(tab, 10.0, -6.0)
  tab.click("Fit")
  tab.click("Grow")
  tab.reload()
  expect tab.texts(css(".tally")) == ["7 probes"] and disc_color(tab, 10.0, -6.0) == blue
  tab.click("Fit")
  tab.click("Group B 1 arrow")
  expect dials(tab) == ["18", "2", "6/24", "0°"]
}

test "a miss costs a star even if the page is reloaded, and so does going over par" {
  tab = open_game()
  expect honors(tab).is_empty() and stars(tab) == "0 of 3 stars"
  tab.reload()
  for _ in 0..14 { tab.click("Hop from (0, 0)") }
  solve_debut(tab)
  expect honors(tab) == ["Every move found", "14 probes or fewer"]
  tab.click("Probe")
  tab.click("Hop from (0, 0)")
  expect honors(tab) == ["Every move found"]
  expect stars(tab) == "2 of 3 stars"
}

test "starting over asks first, then wipes the work and keeps the stars" {
  tab = open_game()
  click_at(tab, 0.0, 0.0)
  solve_debut(tab)
  expect honors(tab).size == 3
  tab.click("Start over")
  tab.press("escape")
  expect tab.texts(css(".tally")) == ["1 probe"]
  tab.click("Start over")
  tab.click("Wipe the page")
  expect tab.texts(css(".tally")) == ["0 probes"] and tab.is_disabled("Undo")
  expect stars(tab) == "3 of 3 stars"
  tab.click("Fit")
  expect dials(tab) == ["−11", "15", "5/24", "0°"]
}

test "two tabs share one flea, and Undo in one can't erase the other's work" {
  (first, second) = (open_game(), open_game())
  click_at(first, 0.0, 0.0)
  click_at(second, 5.0, 5.0)
  expect first.texts(css(".tally")) == ["2 probes"]
  for tab in [first, second] {
    tab.click("Fit")
    tab.click("Grow")
  }

  expect dials(first) == ["−11", "15", "7/24", "0°"] and first.is_disabled("Undo")
}

test "saved work that breaks a rule is set aside" {
  tab = open_game()
  click_at(tab, 0.0, 0.0)
  text = tab.stored(:local, "progress") else panic("the probe was saved")
  tab.store(:local, "progress", text.replace(`"radius":5`, `"radius":30`))
  tab.reload()
  expect tab.texts(css(".tally")) == ["0 probes"]
}

test "the game goes on when the browser can't save" {
  tab = open_game()
  tab.set_storage_full(true)
  for _ in 0..2 { tab.click("Hop from (0, 0)") }
  expect tab.texts(css(".tally")) == ["2 probes"]
}
