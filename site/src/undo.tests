// What Undo takes back. It's pressed again and again without looking, so it also has to stay put.
import random
import test_tabs { BoundingBox, BrowserTab, css, role, wait }
import ./helpers {
  Screen, any_screen, arrow_buttons, click_at, dials, drag_through, hold_through, honors,
  is_flipped, open_game, phone, point_at, press_at, probe_spots, scroll_to, solve_debut, sort_into,
  starting_dials,
}
import ./rules/acts { Act }
import ./rules/fixtures { nearly_solved, save_of }
import ./rules/tools { Tool }

with test_tabs

test "Undo takes back a sort, but not the probe or the wrong show that came after it" {
  tab = open_game()
  click_at(tab, 0.0, 0.0)
  tab.click("Sort")
  tab.click("Arrow 1")
  tab.click("Probe")
  click_at(tab, 5.0, 5.0)
  expect honors(tab).is_empty()
  tab.click("Undo")
  tab.click("Sort")
  expect arrow_buttons(tab) == ["1", "2"] and tab.is_disabled("Undo")
  solve_debut(tab)
  expect honors(tab) == ["Every move found", "14 probes or fewer"]
}

test "Undo in the middle of a drag ends the drag" {
  tab = open_game()
  tab.click("Fit")
  tab.click("Grow")
  hold_through(tab, [(-11.0, 15.0), (0.0, 0.0)])
  tab.press_in("Undo", "enter")
  point_at(tab, 5.0, 5.0)
  tab.pointer_up()
  expect dials(tab) == starting_dials
}

// Presses the middle of this part of the screen, whatever is there now, and waits a second.
fn press_slowly(tab: BrowserTab, box: BoundingBox, is_touch: Bool = false) {
  press_at(tab, css("html"), box.x + box.width / 2.0, box.y + box.height / 2.0, is_touch)
  wait(1s)
}

test "two clicks at one point of Undo take back two drags, and start no show" {
  set_time_limit(2m)
  tab = open_game("/?puzzle=glass")
  probe_spots(tab, 2, [(0.0, 0.0), (12.0, 0.0), (0.0, 12.0)])
  sort_into(tab, "a", ["from (0, 0) to (−9, 3)", "from (12, 0) to (−2.9, 6.5)"])
  for label in ["Fit", "Flip"] { tab.click(label) }
  drag_through(tab, [(-11.0, 15.0), (-9.0, 3.0)])
  drag_through(tab, [(-11.5, 3.0), (-2.9, 6.5)])
  expect dials(tab) == ["−9", "3", "14/24", "−150°"]

  (undo, redo) = (tab.bounding_box("Undo"), tab.bounding_box("Redo"))
  for _ in 0..2 { press_slowly(tab, undo) }
  expect tab.count(css("dialog")) == 0
  expect dials(tab) == starting_dials and is_flipped(tab)
  for _ in 0..2 { press_slowly(tab, redo) }
  expect dials(tab) == ["−9", "3", "14/24", "−150°"]

  sort_into(tab, "b", ["from (0, 0) to (9, 3)", "from (12, 0) to (15.1, −0.5)"])
  for label in ["Fit", "Flip"] { tab.click(label) }
  drag_through(tab, [(11.0, -15.0), (9.0, 3.0)])
  drag_through(tab, [(6.5, 3.0), (15.1, -0.5)])
  tab.click("Start the show")
  expect tab.texts(css(".honor.earned")).has("Right at the first show")
}

test "two taps at one point of Undo take back two nudges, however far a phone is scrolled" {
  set_time_limit(2m)
  tab = open_game(screen: phone(390, 750))
  probe_spots(tab, 3, [(0.0, 0.0), (12.0, 0.0), (0.0, 12.0)])
  tab.click("Fit")
  scroll_to(tab, 0.0)
  drag_through(tab, [(-11.0, 15.0), (0.0, 10.0)])
  drag_through(tab, [(0.0, 15.0), (0.0, 22.0)])
  sort_into(tab, "a", ["from (0, 0) to (0, 12)", "from (12, 0) to (6, 12)"])
  for label in ["Fit", "Move up", "Move up"] { tab.tap(label) }
  expect tab.is_visible("Collect 1 loose arrow that it fits")

  scroll_to(tab, 0.0)
  below = tab.bounding_box("Undo")
  scroll_to(tab, each(below.y + below.height - 750.0, 9999.0))
  undo = tab.bounding_box("Undo")
  for _ in 0..2 { press_slowly(tab, undo, is_touch: true) }
  expect tab.count(css("dialog")) == 0
  expect dials(tab) == ["0", "10", "12/24", "0°"] and tab.bounding_box("Undo") == undo
}

test "Space on an Undo or a Redo that has run out doesn't scroll the page" {
  tab = open_game(screen: Screen { width: 800, height: 600 })
  for label in ["Fit", "Grow"] { tab.click(label) }
  for button in [role(:button, "Undo"), role(:button, "Redo")] {
    scroll_to(tab, 0.0)
    below = tab.bounding_box(button)
    scroll_to(tab, below.y + below.height - 600.0)
    tab.focus(button)
    box = tab.bounding_box(button)
    for _ in 0..3 {
      tab.press("space")
      wait(1s)
    }

    expect tab.is_disabled(button) and tab.bounding_box(button) == box
  }
}

test "an Undo or a Redo that has run out saves nothing" {
  tab = open_game()
  for label in ["Undo", "Redo"] { press_slowly(tab, tab.bounding_box(role(:button, label))) }
  expect tab.stored(:local, "progress") is none
}

// Makes a change of every kind, in an order that the seed picks, and returns how many.
fn make_changes(tab: BrowserTab, act: Act, seed: Int) -> Int {
  var labels: List<Text> = ["Turn clockwise", "Shrink", "Sort"], dice = random.new(seed)
  if act.is_in_hall { labels.push("Flip") }
  dice.shuffle(edit labels)
  labels.insert(0, "Collect 1 loose arrow that it fits")
  for label in labels {
    tab.click("Fit")
    tab.click(label)
    if label == "Sort" { tab.click("Arrow 1, in group A") }
  }

  labels.size
}

// Goes all the way back and forward, with the page scrolled a little further each time.
fn expect_steady(act: Act, tool: Tool, screen: Screen, seed: Int) {
  tab = open_game("/?puzzle={act.name}", screen: screen, save: save_of([nearly_solved(act)]))
  tab.set_frame_rate(4)
  count = make_changes(tab, act, seed)
  tab.click(tool.label)
  scroll_to(tab, 0.0)
  below = tab.bounding_box("Undo")
  nearest = below.y + below.height - F64(screen.height)
  for top in [nearest, nearest + F64(seed.floor_mod(100)), 9999.0] {
    scroll_to(tab, top)
    boxes = tab.bounding_boxes(css(".toolbar button"))
    for at, label in ["Undo", "Redo"] {
      // The last press finds nothing left to do.
      for _ in 0..=count {
        press_slowly(tab, boxes[at], is_touch: screen.is_touch)
        expect tab.bounding_boxes(css(".toolbar button")) == boxes
      }

      expect tab.is_disabled(label) and tab.count(css("dialog")) == 0
    }
  }
}

test "no change moves Undo or Redo as it's taken back, on a desktop or a phone" {
  set_time_limit(3m)
  (act, screen) = each(
    (Act.flutter, Screen {}),
    (Act.flutter, phone(264, 469)),
    (Act.flutter, phone(320, 568)),
    (Act.finale, phone(390, 750)),
    (Act.dash, phone(667, 375)),
  )
  expect_steady(act, each(Tool.sort, Tool.fit), screen, 50)
}

test "no change moves Undo or Redo in an act, a tool and a window that are drawn at random" {
  set_time_limit(3m)
  var dice = random.new(each(0..6))
  (act, tool) = (Act.all[dice.below(Act.all.size)], [Tool.probe, :sort, :fit, :fit][dice.below(4)])
  expect_steady(act, tool, any_screen(edit dice, 240), dice.below(1000))
}
