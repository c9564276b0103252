import test_tabs { BrowserTab, css }
import ./helpers {
  dials, fit_glass, hold_through, is_flipped, open_game, point_at, report, starting_dials, tally,
}

with test_tabs

// `press` reads "+" as the sign that joins a chord, and so never sends it.
fn strike(tab: BrowserTab, key: Str) {
  tab.key_down(key)
  tab.key_up(key)
}

test "the keys walk the flea and make it hop, once for each press" {
  tab = open_game()
  for key in ["1", "right", "right", "down"] { tab.press(key) }
  tab.key_down("space")
  tab.key_repeat("space")
  tab.key_up("space")
  expect report(tab).starts_with("Arrow 1: from (2, −1) to ")
  expect tally(tab) == "1 probe"
}

test "Space makes the flea hop from where it's drawn, which is under the pointer" {
  tab = open_game()
  tab.press("1")
  point_at(tab, -8.0, 4.0)
  tab.press("space")
  expect report(tab).starts_with("Arrow 1: from (−8, 4) to ")
}

test "the keys choose a frame and move it, and ignore a group that the act doesn't have" {
  tab = open_game()
  for key in ["3", "b", "g", "left", "up", "up", "+", "]", "]", "["] { strike(tab, key) }
  expect dials(tab) == ["17", "4", "6/24", "−5°"]
  tab.press("ctrl+z")
  expect dials(tab) == ["17", "4", "6/24", "−10°"]
}

test "the frames' keys do nothing while the frames are hidden" {
  tab = open_game()
  for key in ["2", "left", "+", "]", "space"] { strike(tab, key) }
  expect tab.is_disabled("Undo") and tally(tab) == "0 probes"
}

test "M flips once however long it's held, and only under Fit" {
  tab = fit_glass([])
  for key in ["1", "m", "2", "m", "3"] { tab.press(key) }
  expect tab.is_disabled("Undo")
  tab.key_down("m")
  tab.key_repeat("m")
  tab.key_up("m")
  expect is_flipped(tab)
  tab.click("Flip")
  expect not is_flipped(tab)
}

test "M in the middle of a drag flips the frame there and ends the drag, as one step of Undo" {
  tab = open_game("/?puzzle=glass")
  tab.click("Fit")
  hold_through(tab, [(-11.0, 15.0), (0.0, 0.0)])
  tab.press("m")
  moves_on = each(false, true)
  if moves_on { point_at(tab, 5.0, 5.0) }
  tab.pointer_up()
  expect is_flipped(tab) and dials(tab) == ["0", "0", "5/24", "0°"]
  tab.click("Undo")
  expect not is_flipped(tab) and dials(tab) == starting_dials and tab.is_disabled("Undo")
}

test "Escape puts a dragged frame back" {
  tab = open_game()
  tab.press("3")
  hold_through(tab, [(-11.0, 15.0), (0.0, 0.0)])
  expect dials(tab) == ["0", "0", "5/24", "0°"]
  tab.press("escape")
  point_at(tab, 3.0, 3.0)
  tab.pointer_up()
  expect dials(tab) == starting_dials
}

test "the keys can set the flea down between steps, as the pointer can" {
  tab = open_game()
  for key in ["1", "right", "shift+right", "shift+down", "space"] { tab.press(key) }
  expect report(tab).starts_with("Arrow 1: from (1.1, −0.1) to ")
}

// Presses one of two keys until the flea has gone this many tenths of a step.
fn walk(tab: BrowserTab, tenths: Int, back: Str, forward: Str) {
  key = if tenths < 0 { back } else { forward }
  for _ in 0..tenths.abs() / 10 { tab.press(key) }
  for _ in 0..tenths.abs() % 10 { tab.press("shift+{key}") }
}

test "the keys reach spots in each quarter of the page, out to its edge" {
  set_time_limit(2m)
  (x, y, place) = each(
    (144, 192, "(14.4, 19.2)"),
    (-239, 21, "(−23.9, 2.1)"),
    (-1, -9, "(−0.1, −0.9)"),
    (35, -57, "(3.5, −5.7)"),
  )
  tab = open_game()
  tab.press("1")
  walk(tab, x, "left", "right")
  walk(tab, y, "down", "up")
  tab.press("space")
  expect report(tab).starts_with("Arrow 1: from {place} to ")
}

fn strike_with(tab: BrowserTab, held: [Str], key: Str) {
  for modifier in held { tab.key_down(modifier) }
  strike(tab, key)
  for modifier in held { tab.key_up(modifier) }
}

test "+ works with Shift and the brackets with Option, each as one step of Undo" {
  tab = open_game()
  tab.press("3")
  strike_with(tab, ["shift"], "+")
  expect dials(tab)[2..] == ["6/24", "0°"]
  strike(tab, "+")
  strike_with(tab, ["alt"], "[")
  expect dials(tab)[2..] == ["7/24", "5°"]
  strike_with(tab, ["alt"], "]")
  strike_with(tab, ["ctrl"], "+")
  strike_with(tab, ["ctrl", "shift"], "+")
  strike_with(tab, ["ctrl"], "-")
  strike_with(tab, ["meta"], "[")
  for (size, turn) in [("7/24", "0°"), ("7/24", "5°"), ("7/24", "0°"), ("6/24", "0°")] {
    expect dials(tab)[2..] == [size, turn]
    tab.click("Undo")
  }

  expect dials(tab)[2..] == ["5/24", "0°"] and tab.is_disabled(css("[aria-label=Undo]"))
}

test "each sign works with any keys that could have typed it, and never with Ctrl or Command" {
  set_time_limit(2m)
  (sign, size, turn) =
    each(("+", "6/24", "0°"), ("-", "4/24", "0°"), ("[", "5/24", "5°"), ("]", "5/24", "−5°"))
  tab = open_game()
  tab.press("3")

  // Windows may report AltGr as Ctrl and Alt.
  typing: List<List<Str>> = [[], ["alt"], ["ctrl", "alt"]]
  commanding: List<List<Str>> = [
    ["ctrl"],
    ["meta"],
    ["meta", "alt"],
    ["meta", "ctrl"],
    ["meta", "ctrl", "alt"],
  ]
  for held in typing + commanding {
    for with_shift in [held, held + ["shift"]] {
      strike_with(tab, with_shift, sign)
      expect dials(tab)[2..] == if typing.has(held) { [size, turn] } else { ["5/24", "0°"] }
      tab.press("ctrl+z")
      expect dials(tab)[2..] == ["5/24", "0°"]
    }
  }
}

test "Option and AltGr work with no key but the signs" {
  tab = open_game("/?puzzle=glass")
  for key in ["3", "up"] { tab.press(key) }
  for held in [["alt"][..], ["ctrl", "alt"][..]] {
    for key in ["1", "b", "m", "z", "up", "="] { strike_with(tab, held, key) }
  }

  expect dials(tab) == ["−11", "16", "5/24", "0°"] and tab.is_visible("It isn't flipped.")
}
