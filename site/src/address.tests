// Which puzzle a link, Next or Back opens, and how far it's scrolled.
import test_tabs { BrowserTab, css, wait }
import ./helpers { Screen, click_at, dials, heading, open_game, phone, scroll_to, starting_dials }
import ./rules/fixtures { answered, save_of }

with test_tabs

test "each act keeps its own work, and Back returns to it" {
  tab = open_game()
  click_at(tab, 3.0, 3.0)
  tab.click("Acts")
  tab.click(css(".playbill > ol > li:last-child a"))
  expect heading(tab) == ["The Winter Finale", "0 probes", "· par 30"]
  expect tab.texts(css(".facts"))
    == ["This flea knows 7 secret moves. None goes unused for more than 14 probes in a row."]

  // The first act has no group G, and mustn't be given this change by Undo.
  tab.click("Fit")
  tab.click("Group G 0 arrows")
  tab.click("Grow")
  tab.back()
  expect heading(tab) == ["The Debut", "1 probe", "· par 14"] and tab.is_disabled("Undo")
  tab.click("Fit")
  expect dials(tab) == starting_dials
}

test "a broken link says so, and opens an act" {
  tab = open_game("/?puzzle=nonsense")
  expect tab.is_visible("That link doesn't hold a puzzle.")
  expect tab.address() == "/?puzzle=debut"
}

// The Debut with the right frames, scrolled to its end.
fn open_answer(screen: Screen) -> BrowserTab {
  tab = open_game("/?puzzle=debut", screen: screen, save: save_of([answered(:debut)]))
  scroll_to(tab, 9999.0)
  tab
}

// Without the pause, a tap near the last one would be dropped as the second half of a double tap.
fn tap_each(tab: BrowserTab, labels: [Str]) {
  for label in labels {
    tab.tap(label)
    wait(1s)
  }
}

fn is_within_height(tab: BrowserTab, target: Str, height: Int) -> Bool {
  tab.bounding_boxes(target).all(box => box.y >= 0.0 and box.y + box.height <= F64(height))
}

test "Next opens its act with the title and the board in sight, and closing a show doesn't scroll" {
  set_time_limit(2m)
  screen = each(phone(375, 553), phone(390, 664), phone(667, 375))
  tab = open_answer(screen)
  tap_each(tab, ["Start the show", "Back to the page"])
  expect is_within_height(tab, "Start the show", screen.height)
  tap_each(tab, ["Start the show", "Next: The Double Tumble"])
  expect heading(tab)[0] == "The Double Tumble"
  expect is_within_height(tab, css("h1, #board"), screen.height)
}

test "Back from Next shows the act that was won, scrolled as it was and with no show open" {
  tab = open_answer(phone(375, 553))
  page = tab.bounding_box(css("html"))
  expect page.y < 0.0
  tap_each(tab, ["Start the show", "Next: The Double Tumble"])
  tab.back()
  wait(1s)
  expect heading(tab)[0] == "The Debut" and tab.count(css("dialog")) == 0
  expect tab.bounding_box(css("html")) == page and is_within_height(tab, "Start the show", 553)
}

test "however a puzzle is chosen, and however far the page was scrolled, it opens at its top" {
  set_time_limit(2m)
  (opener, choice) = each(
    (css(".curtain"), css("a", text: "Next: The Double Tumble")),
    (css("button", text: "Acts"), css(".hall li:last-child a")),
    (css("button", text: "Acts"), css("button", text: "Catch a wild flea")),
    (css("button", text: "Acts"), css("button", text: "Catch a mirror flea")),
  )
  tab = open_answer(phone(375, 553))

  // The keyboard can press a button that has been scrolled out of sight.
  tab.focus(opener)
  scroll_to(tab, each(20.0, 9999.0))
  tab.press("enter")
  expect tab.bounding_box(css("html")).y < 0.0
  tab.click(choice)
  wait(1s)
  expect tab.address() != "/?puzzle=debut" and tab.bounding_box(css("html")).y == 0.0
}
