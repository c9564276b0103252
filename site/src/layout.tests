// That the page and its dialogs fit the window, however narrow or short it is.
import random
import test_tabs { BrowserTab, css }
import ./helpers { Screen, any_screen, open_game, phone, probe_spots, report }
import ./rules/acts { Act }
import ./rules/fixtures { Work, nearly_solved, save_of }
import ./rules/moves { Spot }
import ./rules/probes { Probe }
import ./rules/tools { Tool }

with test_tabs

fn is_within_width(tab: BrowserTab, target: Str, width: Int) -> Bool {
  tab.bounding_boxes(target).all(box => box.x >= 0.0 and box.x + box.width <= F64(width))
}

test "on a narrow touch screen, the stars and each tool's buttons are within its width" {
  set_time_limit(2m)
  width = each(320, 360, 375)
  tab = open_game("/?puzzle={each("debut", "finale", "flutter")}", screen: phone(width, 640))
  for (tool, parts) in [
    ("Probe", ".star, .toolbar button"),
    ("Sort", ".star, .toolbar button, .groups button"),
    ("Fit", ".star, .toolbar button, .groups button, .dial button"),
  ] {
    tab.tap(tool)
    expect not tab.overflows_horizontally(css("html")) and is_within_width(tab, css(parts), width)
  }

  expect tab.count(css(".star")) == 3 and tab.count(css(".dial button")) == 8
}

// Fit's report mustn't push Collect out of their box, whose height is fixed.
fn expect_findings_fit(tab: BrowserTab) {
  (box, collect) = (tab.bounding_box(css(".findings")), tab.bounding_box(css(".findings button")))
  expect collect.y + collect.height <= box.y + box.height
}

fn expect_all_in_sight(act: Act, screen: Screen) {
  tab = open_game("/?puzzle={act.name}", screen: screen, save: save_of([nearly_solved(act)]))
  for tool in Tool.all {
    tab.click(tool.label)
    expect is_within_width(tab, css("h1, #board, .desk, p, svg, button"), screen.width)
    expect not tab.overflows_horizontally(css("html, main, .desk, .tools div, .desk button"))
  }

  // A finger needs room.
  buttons = tab.bounding_boxes(css(".desk button"))
  expect buttons.all(button => buttons.count(other => other.overlaps(button)) == 1)
  if screen.is_touch {
    expect buttons.all(button => min(button.width, button.height) >= 36.0)
  }

  expect_findings_fit(tab)
}

test "nothing is cut off in the narrowest window of each layout, or in a short one" {
  set_time_limit(3m)
  (width, height) = each((320, 568), (320, 240), (401, 400), (568, 320), (833, 800))
  expect_all_in_sight(:flutter, Screen { width, height, is_touch: each(true, false) })
}

test "nothing is cut off in any act, in a window that's drawn from those 320 wide and up" {
  set_time_limit(3m)
  index = each(0..Act.all.size)
  var dice = random.new(index)
  expect_all_in_sight(Act.all[index], any_screen(edit dice, 320))
}

// The Last Flutter, in which each frame has another report, and a loose arrow to collect.
fn five_reports() -> Work {
  moves = Act.flutter.secret().moves
  probes = List.filled_by(35, at => {
    Probe { from: Spot { x: 10 * (at / 5), y: 10 * (at / 5 % 2) }, roll: at % 5 }
  })

  // Arrow 5n + m is move m's hop from spot n.
  twins = [(0, 0), (5, 0), (10, 0), (15, 1), (20, 1), (25, 1)]
  groups = twins[..] + [(2, 2), (1, 3), (6, 3)]
  Work { id: "flutter", frames: [moves[0], moves[0]] + moves[2..], probes, groups }
}

test "each of Fit's reports leaves room for Collect, with a mouse or a finger" {
  set_time_limit(2m)
  screen = Screen { width: each(320, 833), is_touch: each(false, true) }
  (work, reports) = each<(Work, List<Text>)>(
    (five_reports(), ["exactly", "is the same as", "its one arrow", "steps out", "no rings yet"]),
    (nearly_solved(:flutter), ["mirror image"]),
  )
  tab = open_game("/?puzzle=flutter", screen: screen, save: save_of([work]))
  tab.click("Fit")
  for group, words in reports {
    tab.click(css(".groups button:nth-child({group + 1})"))
    expect report(tab).contains(words)
    expect_findings_fit(tab)
  }
}

test "every screen fits a small phone" {
  act = each(Act.finale, Act.flutter)
  tab = open_game("/?puzzle={act.name}")
  probe_spots(tab, act.move_count(), [(3.0, 3.0)])
  tab.resize(340, 640)
  for name in ["Probe", "Sort", "Fit"] {
    tab.click(name)
    expect not tab.overflows_horizontally(css("html"))
  }

  for name in ["Start the show", "Acts", "Help"] {
    tab.click(name)
    expect not tab.overflows_horizontally(css("dialog"))
    tab.press("escape")
  }
}

test "Help lists the keys, however narrow or zoomed in the window is" {
  (width, height) = each((1280, 800), (640, 400), (320, 640))
  tab = open_game()
  tab.resize(width, height)
  tab.click("Help")
  tab.press_in("Keys", "enter")
  expect tab.has_text(css("dialog"), "Space hops") and tab.has_text(css("dialog"), "Grow the frame")
  expect not tab.overflows_horizontally(css("dialog"))
}

test "the playbill's cards are all one size, and a desktop shows the whole of it at once" {
  (width, height) = each((340, 640), (900, 700), (1152, 720), (1366, 650), (1920, 1080))
  tab = open_game()
  tab.resize(width, height)
  tab.click("Acts")
  cards = tab.bounding_boxes(css(".playbill li"))
  expect cards.size == 12 and cards.all(card => card.width.is_near(cards[0].width, 1.0))
  expect not tab.overflows_horizontally(css("dialog"))
  if width >= 1152 {
    sideshows = tab.bounding_box(css(".sideshows"))
    expect sideshows.y + sideshows.height <= F64(height)
  }
}

fn is_in_sight(tab: BrowserTab, target: Str) -> Bool {
  (box, dialog) = (tab.bounding_box(target), tab.bounding_box(css("dialog")))
  box.y >= dialog.y and box.y + box.height <= dialog.y + dialog.height
}

test "on a phone that's held sideways, the show opens with its fractals in sight" {
  tab = open_game()
  tab.resize(844, 390)
  tab.click("Start the show")
  expect is_in_sight(tab, css(".easels"))
}

test "both fractals, the verdict and the way back are in sight together, in any shape of window" {
  set_time_limit(3m)
  (width, height) =
    each((340, 640), (568, 320), (667, 375), (844, 390), (1024, 500), (1366, 650), (1920, 1080))

  // Seven moves make the longest verdict, and a mirror puzzle's has a few more words.
  tab = open_game(each("/?puzzle=finale", "/?puzzle=gdpmmemrmmcvtmmaewmmymymmwvanmuednm"))
  tab.resize(width, height)
  tab.click("Start the show")
  for part in [css(".easels"), css(".verdict"), "Back to the page"] {
    expect is_in_sight(tab, part)
  }

  expect not tab.overflows_horizontally(css("dialog"))
  expect tab.bounding_boxes(css(".show .easel")).all(box => box.width >= 130.0)
}
