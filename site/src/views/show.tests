import test_tabs { BrowserTab, css, wait }
import ../helpers { fit_glass, heading, marks, open_game, place_frames, solve_debut, verdict }
import ../rules/acts { Act }
import ../rules/fixtures { answered, left_move, right_move, save_of }

with test_tabs

// The strongest of red, green and blue among the dots in a small patch of an easel. `x` and `y`
// are in steps, and the first act's triangle is shown from -22 to 22 across and -16 to 28 up.
fn tint(tab: BrowserTab, easel: Str, x: F64, y: F64) -> Str {
  canvas = css("[aria-label='{easel}'] .dots")
  scale = tab.bounding_box(canvas).width / 44.0
  patch = [-3.0, -1.0, 1.0, 3.0].map(
    shift => tab.color_at(canvas, (x + 22.0) * scale + shift, (28.0 - y) * scale - 1.0)
  )
  color = patch.max_by(color => color.a) else panic("the patch isn't empty")
  if color.a == 0 { return "bare" }
  if min(color.r, min(color.g, color.b)) > 190 { return "pale" }
  if color.r > 240 { "red" } else if color.b > 240 { "blue" } else { "green" }
}

// The tints at the foot of the top, left and right triangles, and in the hole between them.
fn tints(tab: BrowserTab, easel: Str) -> List<Text> {
  [(5.0, 6.0), (-10.0, -12.0), (10.0, -12.0), (0.0, 0.0)].map(
    ((x, y)) => Text(tint(tab, easel, x, y))
  )
}

test "the right frames in another order draw the same triangle, and win" {
  tab = open_game()
  solve_debut(tab)
  tab.click("Start the show")
  expect verdict(tab) == "Bravo! It's Sierpiński's triangle."
  expect tints(tab, "The hidden fractal") == ["blue", "green", "red", "bare"]
  expect tints(tab, "Your fractal") == ["blue", "green", "red", "bare"]
}

test "a move that's given twice is found once, and the missing one stays pale" {
  tab = open_game()
  place_frames(tab, [(0.0, 12.0), (0.0, 12.0), (-10.0, -6.0)])
  tab.click("Start the show")
  expect verdict(tab) == "You've found 2 of the 3 moves."
  expect marks(tab) == ["A ✓ found", "B not yet", "C ✓ found"]
  expect tints(tab, "The hidden fractal") == ["red", "green", "pale", "bare"]
  expect tint(tab, "Your fractal", 10.0, -12.0) == "bare"
}

test "unflipped frames find neither move of the Looking Glass" {
  (left_turn, right_turn) = each((6, 66), (42, 30))
  tab = fit_glass([], frames: [
    Move { ..left_move, turn: left_turn, is_flipped: false },
    Move { ..right_move, turn: right_turn, is_flipped: false },
  ])
  tab.click("Start the show")
  expect verdict(tab) == "You've found 0 of the 2 moves."
}

test "the win of the last unsolved act offers no Next, and the bare address then opens the Debut" {
  works = Act.all.map(act => answered(act, is_shown: act != :plunge))
  tab = open_game("/?puzzle=plunge", save: save_of(works))
  tab.click("Start the show")
  expect verdict(tab) == "Bravo! It's a breaking wave."
  expect tab.texts(css("dialog button, dialog a")) == ["Back to the page"]
  tab.visit("/")
  expect tab.address() == "/?puzzle=debut" and heading(tab)[0] == "The Debut"
}

test "the win of a dare offers the first act that has no star" {
  won = [Act.debut, :plunge].map(act => answered(act, is_shown: true))
  tab = open_game("/?puzzle=awnmdusyve", save: save_of(won))
  place_frames(tab, [(-4.0, 0.0), (4.0, 1.0)])
  tab.click("Start the show")
  expect verdict(tab) == "Bravo! It's a perfect match."
  expect tab.texts(css("dialog a")) == ["Next: The Double Tumble"]
}

test "the verdict waits for the fifty thousandth hop" {
  tab = open_game()
  tab.set_reduced_motion(false)
  tab.set_frame_rate(4)
  tab.click("Start the show")
  wait(3s)
  expect tab.count(css(".verdict h2")) == 0
  wait(4s)
  expect tab.texts(css(".hop-count")) == ["50,000 hops each"]
  expect verdict(tab) == "You've found 0 of the 3 moves."
}

test "a show that's closed early starts afresh, and can be skipped" {
  tab = open_game()
  tab.set_reduced_motion(false)
  tab.set_frame_rate(4)
  tab.click("Start the show")
  wait(3s)
  tab.press("escape")
  tab.click("Start the show")
  expect tab.texts(css(".hop-count")) == ["0 hops each"]
  tab.click("Skip to the end")
  expect tab.texts(css(".hop-count")) == ["50,000 hops each"]
}
