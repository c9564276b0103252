import test_tabs { css, wait }
import ./helpers {
  click_at, dials, heading, hold_through, open_game, point_at, press_at, starting_dials, tally,
}

with test_tabs

type Interruption = back | escape | show | start_over

test "a press that's interrupted changes nothing when it ends, and the next one works" {
  set_time_limit(3m)
  (tool, interruption) = (each("1", "2", "3"), each(Interruption.all))
  tab = open_game()
  tab.click("Acts")
  tab.click(css(".playbill > ol > li:last-child a"))
  tab.click("Hop from (0, 0)")
  tab.press(tool)
  hold_through(tab, [(-11.0, 15.0), (0.0, 0.0)])
  match interruption {
    :back => tab.back()
    :escape => tab.press("escape")
    :show => {
      tab.press_in("Start the show", "enter")
      tab.press_in("Back to the page", "enter")
    }
    :start_over => {
      tab.press_in("Start over", "enter")
      tab.press_in("Wipe the page", "enter")
    }
  }

  saved = tab.stored(:local, "progress")
  point_at(tab, 3.0, 3.0)
  tab.pointer_up()
  expect tab.stored(:local, "progress") == saved
  tab.press("1")
  click_at(tab, 5.0, 5.0)
  expect tab.has_text(css(".report"), "from (5, 5) to ")
}

test "a second finger can't take over a drag, and a canceled touch puts the frame back" {
  tab = open_game()
  tab.click("Fit")
  step = tab.bounding_box(css("#board")).width / 52.4
  tab.finger_down(css("#board"), 15.2 * step, 11.2 * step)
  tab.finger_move(css("#board"), 26.2 * step, 26.2 * step)
  tab.finger_down(css("#board"), 44.2 * step, 24.2 * step, finger: 2)
  tab.finger_move(css("#board"), 40.2 * step, 30.2 * step, finger: 2)
  tab.finger_up(finger: 2)
  expect dials(tab) == ["0", "0", "5/24", "0°"]
  tab.cancel_touch()
  expect dials(tab) == starting_dials and tab.is_disabled("Undo")
}

test "a press that began on one act spends no probe of the act that Back opens" {
  tab = open_game()
  tab.click("Acts")
  tab.click(css(".playbill > ol > li:last-child a"))
  hold_through(tab, [(3.0, 3.0)])
  tab.back()
  tab.pointer_up()
  expect heading(tab) == ["The Debut", "0 probes", "· par 14"]
}

test "a double click on an act's card opens it, and spends no probe" {
  tab = open_game()
  tab.click("Acts")
  tab.double_click(css(".playbill > ol > li:nth-child(2) a"))
  expect heading(tab) == ["The Double Tumble", "0 probes", "· par 10"]
}

test "a double press that closes a dialog never reaches the board, but one on the board does" {
  set_time_limit(3m)
  (opener, closer) = each(
    ("Acts", "Catch a wild flea"),
    ("Start the show", "Back to the page"),
    ("Start over", "Cancel"),
  )
  is_touch = each(false, true)
  tab = open_game()
  tab.click(opener)
  wait(1s)
  box = tab.bounding_box(closer)
  (x, y) = (box.x + 10.0, box.y + 10.0)
  press_at(tab, closer, x, y, is_touch)
  wait(200ms)
  press_at(tab, css("#board"), x + 3.0, y, is_touch)
  expect tally(tab) == "0 probes"
  wait(400ms)
  for _ in 0..2 { press_at(tab, css("#board"), x, y, is_touch) }
  expect tally(tab) == "2 probes"
}
