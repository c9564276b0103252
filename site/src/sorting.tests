import test_tabs { BrowserTab, css, wait }
import ./helpers {
  Screen, arrow_buttons, arrow_hops, blue, click_at, color_at, disc_color, drag_through,
  hold_through, open_game, pencil, point_at, probe_spots, red, summaries, tally, touch_through,
}
import ./rules/fixtures { Work, save_of }
import ./rules/moves { Spot }
import ./rules/probes { Probe }

with test_tabs

// There are then three arrows, which land at (0, 12), (-10, -6) and (10, -6).
fn ready_to_sort() -> BrowserTab {
  tab = open_game()
  probe_spots(tab, 3, [(0.0, 0.0)])
  tab.click("Sort")
  tab
}

fn colors(tab: BrowserTab) -> List<Text> {
  [disc_color(tab, 0.0, 12.0), disc_color(tab, -10.0, -6.0), disc_color(tab, 10.0, -6.0)]
}

test "a click puts an arrow in the chosen group, and a second takes it out" {
  tab = ready_to_sort()
  click_at(tab, 0.0, 12.0)
  expect colors(tab) == [red, pencil, pencil]
  expect summaries(tab) == ["1 arrow", "0 arrows", "0 arrows"]
  click_at(tab, 0.0, 12.0)
  expect colors(tab) == [pencil, pencil, pencil]
  expect tally(tab) == "3 probes"
}

test "an arrow that's given to another group leaves the first" {
  tab = ready_to_sort()
  tab.click("Arrow 2")
  tab.click("Group B 0 arrows")
  tab.click("Arrow 2, in group A")
  expect summaries(tab) == ["0 arrows", "1 arrow", "0 arrows"]
  expect arrow_buttons(tab) == ["1", "2 B", "3"]
  expect colors(tab).count(color => color == blue) == 1
}

test "a quick sweep takes every arrow that it crosses, and is undone as one step" {
  tab = ready_to_sort()
  drag_through(tab, [(-15.0, -6.0), (15.0, -6.0)])
  expect colors(tab) == [pencil, red, red]
  tab.click("Undo")
  expect colors(tab) == [pencil, pencil, pencil] and tab.is_disabled("Undo")
  tab.click("Redo")
  expect colors(tab) == [pencil, red, red]
}

test "a sweep that takes arrows out of a group leaves other groups' alone" {
  tab = ready_to_sort()
  click_at(tab, 10.0, -6.0)
  tab.click("Group B 0 arrows")
  click_at(tab, -10.0, -6.0)
  drag_through(tab, [(-10.0, -6.0), (15.0, -6.0)])
  expect colors(tab) == [pencil, pencil, red]
}

test "a click on bare paper leaves nothing to undo" {
  tab = ready_to_sort()
  click_at(tab, 15.0, 15.0)
  expect tab.is_disabled("Undo")
}

test "a sweep is dropped if the tool changes under it" {
  tab = ready_to_sort()
  hold_through(tab, [(-15.0, -6.0), (15.0, -6.0)])
  expect colors(tab) == [pencil, red, red]
  tab.press_in("Sort", "home")
  tab.pointer_up()
  expect colors(tab) == [pencil, pencil, pencil]
  expect tally(tab) == "3 probes"
}

test "where two arrows land on one point, a click sorts the one whose number shows" {
  // The left move takes (20, 0) to (0, -6), and the right move takes (-20, 0) there too.
  tab = open_game()
  probe_spots(tab, 3, [(20.0, 0.0), (-20.0, 0.0)])
  tab.click("Sort")
  click_at(tab, 0.0, -6.0)

  // An arrow that's under the pointer is drawn on top, so the pointer has to leave.
  tab.hover("Sort")
  expect disc_color(tab, 0.0, -6.0) == red
  expect summaries(tab) == ["1 arrow", "0 arrows", "0 arrows"]
}

// Arrow 1 lands at (0, -6), and arrow 2 lands `gap` tenths of a step to the right of it.
fn overlapping(gap: Int) -> Work {
  probes = [(200, 1), (2 * gap - 200, 2)].map(((x, roll)) => Probe { from: Spot { x }, roll })
  Work { id: "debut", probes }
}

test "a phone's larger disc takes a tap at a point where a desktop shows the disc beneath" {
  save = save_of([overlapping(5)])
  phone = open_game(screen: Screen { width: 375, height: 667 }, save: save)
  phone.click("Sort")
  expect arrow_hops(phone) == ["from (20, 0) to (0, −6)", "from (−19, 0) to (0.5, −6)"]
  touch_through(phone, [(-0.45, -6.0)])
  expect arrow_buttons(phone) == ["1", "2 A"]
  desktop = open_game(save: save)
  desktop.click("Sort")
  click_at(desktop, -0.45, -6.0)
  expect arrow_buttons(desktop) == ["1 A", "2"]
}

// Arrow 1 is red and arrow 2 is blue, so the canvas says which shows. A press gives one to group C.
fn open_colored(width: Int, height: Int) -> BrowserTab {
  work = Work { ..overlapping(8), groups: [(0, 0), (1, 1)] }
  tab = open_game(screen: Screen { width, height }, save: save_of([work]))
  tab.click("Sort")
  tab.click("Group C 0 arrows")
  tab
}

fn expect_taken(tab: BrowserTab, color: Str) {
  expect arrow_buttons(tab) == if color == red { ["1 C", "2 B"] } else { ["1 A", "2 C"] }
}

// This passes through both discs, below their numbers.
const row = -6.55

test "in any window, a tap, a click, a sweep and the highlight take the disc that's painted there" {
  set_time_limit(3m)
  (width, height) = each((340, 640), (375, 667), (844, 390), (1024, 600), (1920, 1080))
  tab = open_colored(width, height)

  // The points to try are those on each side of the upper disc's rim.
  across = List.filled_by(30, index => F64(index) / 20.0 - 1.0)
  last_red = across.last_where(x => color_at(tab, x, row) == red) else panic("arrow 1 shows")
  first_blue = across.first_where(x => color_at(tab, x, row) == blue) else panic("arrow 2 shows")
  for (x, color) in [(last_red, red), (first_blue, blue)] {
    // The highlighted disc is painted over the other where they overlap.
    point_at(tab, x, row)
    expect color_at(tab, 0.4, row) == color
    for gesture in 0..3 {
      match gesture {
        0 => click_at(tab, x, row)
        1 => touch_through(tab, [(x, row)])
        else => drag_through(tab, [(x, row), (x, row + 0.05)])
      }

      expect_taken(tab, color)
      tab.click("Undo")
    }
  }
}

test "a disc that its button has lifted over another takes a tap there, even an unsteady one" {
  path = each<List<(F64, F64)>>([(0.4, row)], [(0.4, row), (0.5, row)])
  tab = open_colored(375, 667)
  expect color_at(tab, 0.4, row) == blue
  tab.focus("Arrow 1, in group A")
  expect color_at(tab, 0.4, row) == red
  touch_through(tab, path)
  expect_taken(tab, red)
}

test "a mouse that crosses a lower disc still gets the number that it was going to" {
  tab = open_colored(1280, 800)
  for x in [-0.4, 0.2, 0.7] { point_at(tab, x, -6.0) }
  click_at(tab, 0.7, -6.0)
  expect_taken(tab, blue)
}

test "a disc that's still to be painted, while the flea is in the air, doesn't hide another" {
  // After four hops by the left move, the right one is due.
  probes = List.filled(4, Probe { from: Spot { x: 200 }, roll: 1 })
  tab = open_game(save: save_of([Work { id: "debut", probes }]))
  tab.set_reduced_motion(false)
  click_at(tab, -19.0, 0.0)
  expect tab.has_text(css(".report"), "Arrow 2: from (−19, 0) to (0.5, −6)")
  tab.press("2")
  click_at(tab, 0.25, -6.0)
  expect arrow_buttons(tab) == ["1 A", "2"]
  wait(1s)
  click_at(tab, 0.25, -6.0)
  expect arrow_buttons(tab) == ["1 A", "2 A"]
}
