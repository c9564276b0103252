// The page on a screen that's too narrow or too short to show all of it at once.
import random
import test_tabs { BrowserTab, css, wait }
import ./helpers { Screen, any_screen, heading, open_game, phone, scroll_to }
import ./rules/acts { Act }
import ./rules/fixtures { answered, nearly_solved, save_of }
import ./rules/tools { Tool }

with test_tabs

fn is_within_width(tab: BrowserTab, target: Str, width: Int) -> Bool {
  tab.bounding_boxes(target).all(box => box.x >= 0.0 and box.x + box.width <= F64(width))
}

test "on a narrow touch screen, the stars and each tool's buttons are within its width" {
  set_time_limit(2m)
  width = each(320, 360, 375)
  tab = open_game("/?puzzle={each("debut", "finale", "flutter")}", screen: phone(width, 640))
  for (tool, parts) in [
    ("Probe", ".star, .toolbar button"),
    ("Sort", ".star, .toolbar button, .groups button"),
    ("Fit", ".star, .toolbar button, .groups button, .dial button"),
  ] {
    tab.tap(tool)
    expect not tab.overflows_horizontally(css("html")) and is_within_width(tab, css(parts), width)
  }

  expect tab.count(css(".star")) == 3 and tab.count(css(".dial button")) == 8
}

fn expect_all_in_sight(act: Act, screen: Screen) {
  tab = open_game("/?puzzle={act.name}", screen: screen, save: save_of([nearly_solved(act)]))
  for tool in Tool.all {
    tab.click(tool.label)
    expect is_within_width(tab, css("h1, #board, .desk, p, svg, button"), screen.width)
    expect not tab.overflows_horizontally(css("html, main, .desk, .tools div, .desk button"))
  }

  // A finger needs room, and Fit's longest report mustn't push Collect out of its box.
  buttons = tab.bounding_boxes(css(".desk button"))
  expect buttons.all(button => buttons.count(other => other.overlaps(button)) == 1)
  if screen.is_touch {
    expect buttons.all(button => min(button.width, button.height) >= 36.0)
  }

  (box, collect) = (tab.bounding_box(css(".findings")), tab.bounding_box(css(".findings button")))
  expect collect.y + collect.height <= box.y + box.height
}

test "nothing is cut off in the narrowest window of each layout, or in a short one" {
  set_time_limit(3m)
  (width, height) = each((320, 568), (320, 240), (401, 400), (568, 320), (833, 800))
  expect_all_in_sight(:flutter, Screen { width, height, is_touch: each(true, false) })
}

test "nothing is cut off in any act, in a window that's drawn from those 320 wide and up" {
  set_time_limit(3m)
  index = each(0..Act.all.size)
  var dice = random.new(index)
  expect_all_in_sight(Act.all[index], any_screen(edit dice, 320))
}

// The Debut with the right frames, scrolled to its end.
fn open_answer(screen: Screen) -> BrowserTab {
  tab = open_game("/?puzzle=debut", screen: screen, save: save_of([answered(:debut)]))
  scroll_to(tab, 9999.0)
  tab
}

// Without the pause, a tap near the last one would be dropped as the second half of a double tap.
fn tap_each(tab: BrowserTab, labels: [Str]) {
  for label in labels {
    tab.tap(label)
    wait(1s)
  }
}

fn is_within_height(tab: BrowserTab, target: Str, height: Int) -> Bool {
  tab.bounding_boxes(target).all(box => box.y >= 0.0 and box.y + box.height <= F64(height))
}

test "Next opens its act with the title and the board in sight, and going back doesn't scroll" {
  set_time_limit(2m)
  screen = each(phone(375, 553), phone(390, 664), phone(667, 375))
  tab = open_answer(screen)
  tap_each(tab, ["Start the show", "Back to the page"])
  expect is_within_height(tab, "Start the show", screen.height)
  tap_each(tab, ["Start the show", "Next: The Double Tumble"])
  expect heading(tab)[0] == "The Double Tumble"
  expect is_within_height(tab, css("h1, #board"), screen.height)
}

test "however a puzzle is chosen, and however far the page was scrolled, it opens at its top" {
  set_time_limit(2m)
  (opener, choice) = each(
    (css(".curtain"), css("a", text: "Next: The Double Tumble")),
    (css("button", text: "Acts"), css(".hall li:last-child a")),
    (css("button", text: "Acts"), css("button", text: "Catch a wild flea")),
    (css("button", text: "Acts"), css("button", text: "Catch a mirror flea")),
  )
  tab = open_answer(phone(375, 553))

  // The keyboard can press a button that has been scrolled out of sight.
  tab.focus(opener)
  scroll_to(tab, each(20.0, 9999.0))
  tab.press("enter")
  expect tab.bounding_box(css("html")).y < 0.0
  tab.click(choice)
  wait(1s)
  expect tab.address() != "/?puzzle=debut" and tab.bounding_box(css("html")).y == 0.0
}
