import json
import test_tabs { BrowserTab, css }
import ./helpers {
  blue, click_at, disc_color, drag_through, hold_through, open_game, pencil, probe_fully, red,
  summaries, touch_through,
}
import ./rules/acts { Act }
import ./rules/attempts { Probe, Progress }
import ./rules/moves { Spot }

with test_tabs

// There are then three arrows, which land at (0, 12), (-10, -6) and (10, -6).
fn ready_to_sort() -> BrowserTab {
  tab = open_game()
  probe_fully(tab, 0.0, 0.0)
  tab.click("Sort")
  tab
}

fn colors(tab: BrowserTab) -> List<Text> {
  [disc_color(tab, 0.0, 12.0), disc_color(tab, -10.0, -6.0), disc_color(tab, 10.0, -6.0)]
}

test "a click puts an arrow in the chosen group, and a second takes it out" {
  tab = ready_to_sort()
  click_at(tab, 0.0, 12.0)
  expect colors(tab) == [red, pencil, pencil]
  expect summaries(tab) == ["1 arrow", "0 arrows", "0 arrows"]
  click_at(tab, 0.0, 12.0)
  expect colors(tab) == [pencil, pencil, pencil]
  expect tab.texts(css(".tally")) == ["7 probes"]
}

test "an arrow that's given to another group leaves the first" {
  tab = ready_to_sort()
  tab.click("Arrow 2")
  tab.click("Group B 0 arrows")
  tab.click("Arrow 2, in group A")
  expect summaries(tab) == ["0 arrows", "1 arrow", "0 arrows"]
  expect tab.texts(css(".arrows button")) == ["1", "2 B", "3"]
  expect colors(tab).count(color => color == blue) == 1
}

test "a quick sweep takes every arrow that it crosses, and is undone as one step" {
  tab = ready_to_sort()
  drag_through(tab, [(-15.0, -6.0), (15.0, -6.0)])
  expect colors(tab) == [pencil, red, red]
  tab.click("Undo")
  expect colors(tab) == [pencil, pencil, pencil] and tab.is_disabled("Undo")
  tab.click("Redo")
  expect colors(tab) == [pencil, red, red]
}

test "a sweep that takes arrows out of a group leaves other groups' alone" {
  tab = ready_to_sort()
  click_at(tab, 10.0, -6.0)
  tab.click("Group B 0 arrows")
  click_at(tab, -10.0, -6.0)
  drag_through(tab, [(-10.0, -6.0), (15.0, -6.0)])
  expect colors(tab) == [pencil, pencil, red]
}

test "a click on bare paper leaves nothing to undo" {
  tab = ready_to_sort()
  click_at(tab, 15.0, 15.0)
  expect tab.is_disabled("Undo")
}

test "a sweep is dropped if the tool changes under it" {
  tab = ready_to_sort()
  hold_through(tab, [(-15.0, -6.0), (15.0, -6.0)])
  expect colors(tab) == [pencil, red, red]
  tab.press_in("Sort", "home")
  tab.pointer_up()
  expect colors(tab) == [pencil, pencil, pencil]
  expect tab.texts(css(".tally")) == ["7 probes"]
}

test "where two arrows land on one point, a click sorts the one whose number shows" {
  // The left move takes (20, 0) to (0, -6), and the right move takes (-20, 0) there too.
  tab = open_game()
  for x in [20.0, -20.0] { probe_fully(tab, x, 0.0) }
  tab.click("Sort")
  click_at(tab, 0.0, -6.0)

  // An arrow that's under the pointer is drawn on top, so the pointer has to leave.
  tab.hover("Sort")
  expect disc_color(tab, 0.0, -6.0) == red
  expect summaries(tab) == ["1 arrow", "0 arrows", "0 arrows"]
}

// Arrow 1 goes from (20, 0) to (0, -6), and arrow 2 from (-19, 0) to (0.5, -6).
fn open_overlapping(width: Int, height: Int) -> BrowserTab {
  var progress = Progress()
  for (x, roll) in [(200, 1), (-190, 2)] {
    progress.add_probe("debut", Act.debut.secret(), Probe { from: Spot { x }, roll })
  }

  tab = open_game()
  tab.resize(width, height)
  tab.store(:local, "progress", json.encode(progress))
  tab.click("Sort")
  tab
}

fn arrow_buttons(tab: BrowserTab) -> List<Text> { tab.texts(css(".arrows button")) }

test "a phone's larger disc takes a tap at a point where a desktop shows the disc beneath" {
  phone = open_overlapping(375, 667)
  expect phone.attribute("Arrow 1", "data-tip") == "from (20, 0) to (0, −6)"
  expect phone.attribute("Arrow 2", "data-tip") == "from (−19, 0) to (0.5, −6)"
  touch_through(phone, [(-0.45, -6.0)])
  expect arrow_buttons(phone) == ["1", "2 A"]
  desktop = open_overlapping(1280, 800)
  click_at(desktop, -0.45, -6.0)
  expect arrow_buttons(desktop) == ["1 A", "2"]
}
