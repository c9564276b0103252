import test_tabs { css, wait }
import ./helpers { click_at, heading, hold_through, open_game, point_at, press_at, tally }

with test_tabs

type Interruption = back | escape | show | start_over

test "a press that's interrupted changes nothing when it ends, and the next one works" {
  set_time_limit(3m)
  (tool, interruption) = (each("1", "2", "3"), each(Interruption.all))
  tab = open_game()
  tab.click("Acts")
  tab.click(css(".playbill > ol > li:last-child a"))
  tab.click("Hop from (0, 0)")
  tab.press(tool)
  hold_through(tab, [(-11.0, 15.0), (0.0, 0.0)])
  match interruption {
    :back => tab.back()
    :escape => tab.press("escape")
    :show => {
      tab.press_in("Start the show", "enter")
      tab.press_in("Back to the page", "enter")
    }
    :start_over => {
      tab.press_in("Start over", "enter")
      tab.press_in("Wipe the page", "enter")
    }
  }

  saved = tab.stored(:local, "progress")
  point_at(tab, 3.0, 3.0)
  tab.pointer_up()
  expect tab.stored(:local, "progress") == saved
  tab.press("1")
  click_at(tab, 5.0, 5.0)
  expect tab.has_text(css(".report"), "from (5, 5) to ")
}

test "a double click on an act's card opens it, and spends no probe" {
  tab = open_game()
  tab.click("Acts")
  tab.double_click(css(".playbill > ol > li:nth-child(2) a"))
  expect heading(tab) == ["The Double Tumble", "0 probes", "· par 10"]
}

test "a double press that closes a dialog never reaches the board, but one on the board does" {
  set_time_limit(3m)
  (opener, closer) = each(
    ("Acts", "Catch a wild flea"),
    ("Start the show", "Back to the page"),
    ("Start over", "Cancel"),
  )
  is_touch = each(false, true)
  tab = open_game()
  tab.click(opener)
  wait(1s)
  box = tab.bounding_box(closer)
  (x, y) = (box.x + 10.0, box.y + 10.0)
  press_at(tab, closer, x, y, is_touch)
  wait(200ms)
  press_at(tab, css("#board"), x + 3.0, y, is_touch)
  expect tally(tab) == "0 probes"
  wait(400ms)
  for _ in 0..2 { press_at(tab, css("#board"), x, y, is_touch) }
  expect tally(tab) == "2 probes"
}
