// The page on a screen that's too narrow or too short to show all of it at once.
import test_tabs { BrowserTab, css }
import ./helpers { open_game, phone }

with test_tabs

fn is_within_width(tab: BrowserTab, target: Str, width: Int) -> Bool {
  tab.bounding_boxes(target).all(box => box.x >= 0.0 and box.x + box.width <= F64(width))
}

test "on a narrow touch screen, the stars and each tool's buttons are within its width" {
  set_time_limit(2m)
  width = each(320, 360, 375)
  tab = open_game("/?puzzle={each("debut", "finale", "flutter")}", screen: phone(width, 640))
  for (tool, parts) in [
    ("Probe", ".star, .toolbar button"),
    ("Sort", ".star, .toolbar button, .groups button"),
    ("Fit", ".star, .toolbar button, .groups button, .dial button"),
  ] {
    tab.tap(tool)
    expect not tab.overflows_horizontally(css("html")) and is_within_width(tab, css(parts), width)
  }

  expect tab.count(css(".star")) == 3 and tab.count(css(".dial button")) == 8
}
