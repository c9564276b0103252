// The steps and readings that the page tests share. They work out the board's geometry for
// themselves.
import random
import test_tabs { BrowserTab, css, open_blank_tab }
import ./rules/fixtures { Work, save_of }
import ./rules/moves { Move, Spot }
import ./rules/probes { Probe }

pub const pencil = "#5f5348"
pub const red = "#cf3a2b"
pub const blue = "#1769c4"

pub data Screen { width: Int = 1280, height: Int = 800, is_touch: Bool = false }

pub fn phone(width: Int, height: Int) -> Screen { Screen { width, height, is_touch: true } }

// Half of these are near the least width, where the layout is tightest.
pub fn any_screen(edit dice: random.Rng, least_width: Int) -> Screen {
  spread = if dice.below(2) == 0 { 160 } else { 1200 }
  Screen {
    width: least_width + dice.below(spread),
    height: 240 + dice.below(700),
    is_touch: dice.below(2) == 0,
  }
}

// The game without its animations, so that a hop lands at once. `save` is the text that it finds in
// the browser, as from `fixtures.save_of`.
pub fn open_game(address: Str = "/", screen: Screen = Screen {}, save: Str? = none) -> BrowserTab {
  tab = open_blank_tab()
  if screen.is_touch { tab.add_touch_screen() }
  tab.resize(screen.width, screen.height)
  tab.set_reduced_motion(true)
  if save is not none {
    // A player who has a save has seen the poster too.
    tab.store(:local, "welcomed", "true")
    tab.store(:local, "progress", save)
  }

  tab.visit(address)
  if tab.is_visible("Step inside") { tab.click("Step inside") }
  tab
}

// Turns the wheel until the page is this many pixels down, or at its end.
pub fn scroll_to(tab: BrowserTab, top: F64) {
  tab.scroll_by(css("html"), 0.0, top + tab.bounding_box(css("html")).y)
}

// Presses a point within the target. `x` and `y` are pixels from the window's corner.
pub fn press_at(tab: BrowserTab, target: Str, x: F64, y: F64, is_touch: Bool) {
  box = tab.bounding_box(target)
  if is_touch {
    tab.finger_down(target, x - box.x, y - box.y)
    tab.finger_up()
  } else {
    tab.point_at(target, x - box.x, y - box.y)
    tab.pointer_down()
    tab.pointer_up()
  }
}

// The board is 52.4 steps wide, and y points up from its middle.
fn pixel_of(tab: BrowserTab, x: F64, y: F64) -> (F64, F64) {
  width = tab.bounding_box(css("#board")).width
  (width * (0.5 + x / 52.4), width * (0.5 - y / 52.4))
}

pub fn point_at(tab: BrowserTab, x: F64, y: F64) {
  (across, down) = pixel_of(tab, x, y)
  tab.point_at(css("#board"), across, down)
}

pub fn click_at(tab: BrowserTab, x: F64, y: F64) {
  point_at(tab, x, y)
  tab.pointer_down()
  tab.pointer_up()
}

// The finger touches the first point and moves through the rest.
pub fn touch_through(tab: BrowserTab, path: [(F64, F64)]) {
  for index, (x, y) in path {
    (across, down) = pixel_of(tab, x, y)
    if index == 0 {
      tab.finger_down(css("#board"), across, down)
    } else {
      tab.finger_move(css("#board"), across, down)
    }
  }

  tab.finger_up()
}

pub fn color_at(tab: BrowserTab, x: F64, y: F64) -> Text {
  (across, down) = pixel_of(tab, x, y)
  color = tab.color_at(css("#board"), across, down)
  "#{color.r.hex(2)}{color.g.hex(2)}{color.b.hex(2)}"
}

// The color of a disc at this point, read just below its number.
pub fn disc_color(tab: BrowserTab, x: F64, y: F64) -> Text { color_at(tab, x + 0.1, y - 0.58) }

// Presses at the first point and moves through the rest, without letting go.
pub fn hold_through(tab: BrowserTab, path: [(F64, F64)]) {
  for index, (x, y) in path {
    point_at(tab, x, y)
    if index == 0 { tab.pointer_down() }
  }
}

pub fn drag_through(tab: BrowserTab, path: [(F64, F64)]) {
  hold_through(tab, path)
  tab.pointer_up()
}

// Probes each spot this many times in a row. As many as the flea has moves will show them all.
pub fn probe_spots(tab: BrowserTab, count: Int, spots: [(F64, F64)]) {
  for (x, y) in spots {
    for _ in 0..count { click_at(tab, x, y) }
  }
}

// Goes to Probe and presses its button, for a flea that's still in the middle of the page.
pub fn probe_times(tab: BrowserTab, count: Int) {
  tab.click("Probe")
  for _ in 0..count { tab.click("Hop from (0, 0)") }
}

// Clicks the buttons of these arrows, such as "from (0, 0) to (0, 12)", with this group chosen.
pub fn sort_into(tab: BrowserTab, key: Str, hops: [Str]) {
  tab.click("Sort")
  tab.press(key)
  for hop in hops { tab.click(css(".arrows [data-tip='{hop}']")) }
}

// Gives frames A, B and so on these middles and a radius of 12, by dragging each body and then its
// star. They have to be the starting frames.
pub fn place_frames(tab: BrowserTab, middles: [(F64, F64)]) {
  tab.click("Fit")
  for group, (x, y) in middles {
    tab.click(css(".groups button:nth-child({group + 1})"))
    start =
      dials(tab)[..2].map(dial => dial.replace("−", "-").to_float() else panic("it's a number"))
    drag_through(tab, [(start[0], start[1]), (x, y)])
    drag_through(tab, [(x, y + 5.0), (x, y + 12.0)])
  }
}

pub fn solve_debut(tab: BrowserTab) {
  place_frames(tab, [(10.0, -6.0), (0.0, 12.0), (-10.0, -6.0)])
}

pub fn confirm_start_over(tab: BrowserTab) {
  tab.click("Start over")
  tab.click("Wipe the page")
}

// The Debut under Fit, with the top move's arrows from (0, 0) and (12, 0) in group A. Its third is
// left loose.
pub fn fit_top_arrows() -> BrowserTab {
  tab = open_game()
  probe_spots(tab, 3, [(0.0, 0.0), (12.0, 0.0), (-12.0, 0.0)])
  tab.click("Sort")
  drag_through(tab, [(0.0, 12.0), (6.0, 12.0)])
  tab.click("Fit")
  tab
}

// The Looking Glass under Fit, with the left move's arrows from these spots in group A.
pub fn fit_glass(spots: [Spot], frames: [Move] = []) -> BrowserTab {
  // Each spot has a loose arrow of the right move too, so that the move never falls due.
  probes = spots.flat_map(from => [Probe { from, roll: 0 }, Probe { from, roll: 1 }])
  groups = List.filled_by(spots.size, at => (2 * at, 0))
  tab = open_game("/?puzzle=glass", save: save_of([Work { id: "glass", frames, probes, groups }]))
  tab.click("Fit")
  tab
}

// These read what the page shows, and leave it as it is.

fn text_in(tab: BrowserTab, selector: Str) -> Text { tab.texts(css(selector)).join(" ") }

pub fn tally(tab: BrowserTab) -> Text { text_in(tab, ".tally") }
pub fn report(tab: BrowserTab) -> Text { text_in(tab, ".report") }
pub fn readiness(tab: BrowserTab) -> Text { text_in(tab, ".readiness") }
pub fn verdict(tab: BrowserTab) -> Text { text_in(tab, ".verdict h2") }
pub fn marks(tab: BrowserTab) -> List<Text> { tab.texts(css(".marks li")) }
pub fn summaries(tab: BrowserTab) -> List<Text> { tab.texts(css(".groups small")) }
pub fn arrow_buttons(tab: BrowserTab) -> List<Text> { tab.texts(css(".arrows button")) }
pub fn stars(tab: BrowserTab) -> Text? { tab.attribute(css(".desk .stars"), "aria-label") }
pub fn is_flipped(tab: BrowserTab) -> Bool { tab.attribute("Flip", "aria-pressed") == "true" }

// The open puzzle's title, its count of probes and its par.
pub fn heading(tab: BrowserTab) -> List<Text> {
  [text_in(tab, ".desk > header h2"), tally(tab), text_in(tab, ".par")]
}

// The chosen frame's across, up, size and turn.
pub fn dials(tab: BrowserTab) -> List<Text> { tab.texts(css(".dial output")) }

// Frame A starts like this in every puzzle.
pub const starting_dials: List<Text> = ["−11", "15", "5/24", "0°"]

// These have to click for what they read.

// Each arrow's hop, in the order of their numbers. This leaves the page under Sort.
pub fn arrow_hops(tab: BrowserTab) -> List<Text> {
  tab.click("Sort")
  List.filled_by(tab.count(css(".arrows button")), at => {
    tab.attribute(css(".arrows button:nth-child({at + 1})"), "data-tip") else panic("it has a tip")
  })
}

// Starts a show, and gives the honors that it earns.
pub fn honors(tab: BrowserTab) -> List<Text> {
  tab.click("Start the show")
  earned = tab.texts(css(".honor.earned"))
  tab.click("Back to the page")
  earned
}

// The lit stars of the first three acts.
pub fn playbill_stars(tab: BrowserTab) -> List<Int> {
  tab.click("Acts")
  counts = [1, 2, 3].map(card => tab.count(css(".playbill > ol > li:nth-child({card}) .star.lit")))
  tab.click("Close")
  counts
}

// Copies a dare, and gives its link without the site's name.
pub fn dare_address(tab: BrowserTab) -> Text {
  for label in ["Acts", "Copy a dare", "Close"] { tab.click(label) }
  (_, query) = (tab.copied() else panic("the link was copied")).cut('?')
  "/?{query else panic("the link has a query")}"
}
