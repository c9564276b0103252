// The Hall of Mirrors, and the other puzzles that have flipped moves.
import test_tabs { BrowserTab, css }
import ./helpers {
  arrow_hops, blue, color_at, confirm_start_over, dare_address, dials, drag_through, heading,
  hold_through, is_flipped, open_game, point_at, probe_spots, readiness, red, report,
  starting_dials, summaries, verdict,
}
import ./rules/acts { Act }
import ./rules/attempts { Probe }
import ./rules/fixtures { Work, answered, save_of }
import ./rules/moves { Move, Offset, Radius, Spot }

with test_tabs

// The Looking Glass's moves, which are turned by -150° and 150°.
const left = Move { x: -9, y: 3, radius: 14, turn: 42, is_flipped: true }
const right = Move { x: 9, y: 3, radius: 14, turn: 30, is_flipped: true }

fn open_glass(frames: [Move], probe_count: Size = 0) -> BrowserTab {
  work = Work { ..answered(:glass, probe_count: probe_count), frames }
  open_game("/?puzzle=glass", save: save_of([work]))
}

// The Looking Glass under Fit, with the left move's arrows from these spots in group A.
fn fit_glass(spots: [Spot], frames: [Move] = []) -> BrowserTab {
  // Each spot has a loose arrow of the right move too, so that the move never falls due.
  probes = spots.flat_map(from => [Probe { from, roll: 0 }, Probe { from, roll: 1 }])
  groups = List.filled_by(spots.size, at => (2 * at, 0))
  tab = open_game("/?puzzle=glass", save: save_of([Work { id: "glass", frames, probes, groups }]))
  tab.click("Fit")
  tab
}

test "the Looking Glass says that a move is flipped, and par shows both moves from three spots" {
  tab = open_game("/?puzzle=glass")
  expect tab.texts(css(".desk h2, .facts, .par")) == [
    "The Looking Glass",
    "This flea knows 2 secret moves. At least one is flipped. None goes unused for more than 4 probes in a row.",
    "· par 15",
  ]
  probe_spots(tab, 5, [(0.0, 0.0), (12.0, 0.0), (0.0, 12.0)])
  expect arrow_hops(tab).sorted() == [
    "from (0, 0) to (9, 3)",
    "from (0, 0) to (−9, 3)",
    "from (0, 12) to (5.5, −3.1)",
    "from (0, 12) to (−5.5, −3.1)",
    "from (12, 0) to (15.1, −0.5)",
    "from (12, 0) to (−2.9, 6.5)",
  ]
}

test "unflipped frames find neither move of the Looking Glass" {
  (left_turn, right_turn) = each((6, 66), (42, 30))
  tab = open_glass([
    Move { ..left, turn: left_turn, is_flipped: false },
    Move { ..right, turn: right_turn, is_flipped: false },
  ])
  tab.click("Start the show")
  expect verdict(tab) == "You've found 0 of the 2 moves."
}

test "the right frames win the Looking Glass in either order, and par is 15" {
  (frames, probe_count, missed) = each<([Move; 2], Int, List<Text>)>(
    ([left, right], 15, []),
    ([right, left], 16, ["Missed: 15 probes or fewer"]),
  )
  tab = open_glass(frames, probe_count: probe_count)
  tab.click("Start the show")
  expect verdict(tab) == "Bravo! It's Koch's curve."
  expect tab.texts(css(".honor:not(.earned)")) == missed and tab.count(css(".honor")) == 3
}

test "the Winter Finale leads to the Hall of Mirrors, whose acts are veiled but open" {
  works = Act.all[..8].map(act => answered(act, is_shown: act != :finale))
  tab = open_game("/?puzzle=finale", save: save_of(works))
  tab.click("Start the show")
  tab.click("Next: The Looking Glass")
  expect tab.address() == "/?puzzle=glass"
  tab.click("Acts")
  expect tab.texts(css(".hall h3, .hall b")) == [
    "The Hall of Mirrors",
    "The Looking Glass",
    "The Zigzag Climb",
    "The Crooked Dash",
    "The Last Flutter",
  ]
  expect tab.count(css(".hall .veiled")) == 4 and tab.count(css(".veiled")) == 4
  tab.click(css(".hall li:last-child a"))
  expect heading(tab) == ["The Last Flutter", "0 probes", "· par 33"]
}

test "a win in the Hall of Mirrors unveils its picture" {
  tab = open_glass([left, right])
  tab.click("Start the show")
  tab.click("Back to the page")
  tab.click("Acts")
  expect tab.attribute(css(".hall li:first-child .easel"), "aria-label") == "Koch's curve"
  expect tab.count(css(".hall .veiled")) == 3 and tab.count(css(".hall .star.lit")) == 3
}

test "the playbill's cards are all one size, and a desk shows the whole of it at once" {
  (width, height) = each((340, 640), (900, 700), (1152, 720), (1366, 650), (1920, 1080))
  tab = open_game()
  tab.resize(width, height)
  tab.click("Acts")
  cards = tab.bounding_boxes(css(".playbill li"))
  expect cards.size == 12 and cards.all(card => card.width.is_near(cards[0].width, 1.0))
  expect not tab.overflows_horizontally(css("dialog"))
  if width >= 1152 {
    sideshows = tab.bounding_box(css(".sideshows"))
    expect sideshows.y + sideshows.height <= F64(height)
  }
}

test "M flips a frame's rings and nothing else, as one step of Undo that's saved" {
  set_time_limit(2m)
  tab = fit_glass([Spot { x: 120 }])
  expect color_at(tab, -8.5, 15.0) == red and not is_flipped(tab)
  tab.press("m")
  expect color_at(tab, -13.5, 15.0) == red and color_at(tab, -8.5, 15.0) != red
  expect is_flipped(tab)
    and dials(tab) == starting_dials
    and color_at(tab, -11.0, 20.65) == "#f2c14e"
  tab.click("Undo")
  expect not is_flipped(tab) and tab.is_disabled("Undo")
  tab.click("Redo")
  tab.reload()
  tab.click("Fit")
  expect is_flipped(tab)
  tab.press("b")
  expect not is_flipped(tab)
  confirm_start_over(tab)
  tab.click("Fit")
  expect not is_flipped(tab) and dials(tab) == starting_dials
}

test "M flips once however long it's held, and only under Fit" {
  tab = fit_glass([])
  for key in ["1", "m", "2", "m", "3"] { tab.press(key) }
  expect tab.is_disabled("Undo")
  tab.key_down("m")
  tab.key_repeat("m")
  tab.key_up("m")
  expect is_flipped(tab)
  tab.click("Flip")
  expect not is_flipped(tab)
}

test "M in the middle of a drag flips the frame where it is, and ends the drag" {
  tab = fit_glass([])
  hold_through(tab, [(-11.0, 15.0), (0.0, 0.0)])
  tab.press("m")
  point_at(tab, 5.0, 5.0)
  tab.pointer_up()
  expect is_flipped(tab) and dials(tab) == ["0", "0", "5/24", "0°"]
}

test "the Debut's frames can't be flipped" {
  tab = open_game()
  for tool in ["Probe", "Sort", "Fit"] {
    tab.click(tool)
    expect not tab.has_text(css(".desk"), "flip")
  }

  tab.press("m")
  expect not tab.is_visible("Flip") and tab.is_disabled("Undo")
  expect heading(tab) == ["The Debut", "0 probes", "· par 14"]
}

test "a flipped frame has an arrow under its star, whether or not it's chosen" {
  tab = fit_glass([])

  // The arrow is 2.4 discs below the star, and a disc's radius is 0.8 steps.
  for (key, x, y, ink) in [("a", -11.0, 18.08, red), ("b", 11.0, -11.92, blue)] {
    tab.press(key)
    expect color_at(tab, x + 0.3, y) != ink
    tab.click("Flip")
    expect color_at(tab, x + 0.3, y) == ink
  }

  expect color_at(tab, -10.7, 18.08) == red
}

test "a flipped frame finds the loose arrows that it fits" {
  tab = fit_glass([Spot { x: 120 }, Spot { y: 120 }], frames: [
    left,
    Move { ..right, is_flipped: false },
  ])
  tab.press("b")
  expect not tab.is_visible("Collect 2 loose arrows that it fits")
  tab.click("Flip")
  tab.click("Collect 2 loose arrows that it fits")
  expect summaries(tab) == ["2 arrows", "2 arrows"]
}

// The left move's mirror image, which makes the same hops from all along the page's level axis.
const impostor = Move { ..left, turn: 6, is_flipped: false }

test "arrows from spots in a line don't settle a mirror puzzle's frame, even the right one" {
  (count, frame) = (each(2, 3), each(impostor, left))
  tab = fit_glass([Spot {}, Spot { x: 120 }, Spot { x: 60 }][..count], frames: [frame])
  expect report(tab)
    == "Frame A fits its {count} arrows, but its mirror image might too. Try a spot off their line."
  expect readiness(tab) == "Frames that fit their arrows: 0 of 2"
  expect summaries(tab) == ["{count} arrows", "0 arrows"]
}

test "one arrow is reported as it is in any other puzzle" {
  tab = fit_glass([Spot {}], frames: [left])
  expect report(tab) == "Frame A fits its one arrow. It takes two to settle the size and the turn."
}

test "a spot off the line shows up the mirror image, and a flip and two drags then settle it" {
  spots = [Spot {}, Spot { x: 120 }, Spot { x: 60 }, Spot { y: 120 }]
  tab = fit_glass(spots, frames: [impostor])
  expect report(tab) == "Frame A fits 3 of 4 arrows. Its worst ring is 14 steps out."
  tab.click("Flip")
  drag_through(tab, [(-9.0, 3.0), (-9.0, 3.1)])
  drag_through(tab, [(-15.1, -0.5), (-2.9, 6.5)])
  expect dials(tab) == ["−9", "3", "14/24", "−150°"] and is_flipped(tab)
  expect report(tab) == "Frame A fits its 4 arrows exactly."
  expect readiness(tab) == "Frames that fit their arrows: 1 of 2"
  expect summaries(tab) == ["✓ 4 fit", "0 arrows"]
}

fn level(x: Offset, y: Offset, radius: Radius, is_flipped: Bool = false) -> Move {
  Move { x, y, radius, turn: 0, is_flipped }
}

test "a dare is offered only if a flipped frame and an unflipped one never make the same hop" {
  (a_x, b_x, b_radius, is_offered) =
    each((-4, 4, 12, false), (-12, 12, 12, false), (-4, 5, 6, false), (-4, 4, 6, true))
  tab = open_glass([level(a_x, 0, 12), level(b_x, 0, b_radius, is_flipped: true)])
  tab.click("Acts")
  expect tab.is_visible("Copy a dare") == is_offered
  expect tab.has_text(css(".sideshows"), "no two can make") != is_offered
}

test "a dare carries its flips, and without any it's the link and the puzzle that it always was" {
  set_time_limit(2m)
  tab = open_glass([level(-4, 0, 12), level(4, 1, 12, is_flipped: true)])
  mirror_dare = dare_address(tab)
  for key in ["3", "b", "m"] { tab.press(key) }
  expect dare_address(tab) == "/?puzzle=awnmdusyve"

  tab.visit(mirror_dare)
  probe_spots(tab, 2, [(10.0, 6.0)])
  expect arrow_hops(tab).sorted() == ["from (10, 6) to (1, 3)", "from (10, 6) to (−1, 4)"]
  tab.click("Fit")
  expect heading(tab) == ["A Wild Flea", "2 probes", "· par 15"]
  expect dials(tab) == starting_dials and not is_flipped(tab)

  tab.visit("/?puzzle=awnmdusyve")
  tab.click("Fit")
  expect heading(tab) == ["A Wild Flea", "0 probes", "· par 10"] and not tab.is_visible("Flip")
}

test "a mirror puzzle's tips, its marks and Help all explain flips" {
  tab = open_game("/?puzzle=glass")
  for (tool, words) in [
    ("Probe", "probe a third spot"), ("Sort", "it's flipped"), ("Fit", "flip the frame"),
  ] {
    tab.click(tool)
    expect tab.has_text(css(".tools"), words)
  }

  tab.click("Start the show")
  expect tab.has_text(css(".verdict"), "A frame's turn and flip have to match too.")
  for label in ["Back to the page", "Help"] { tab.click(label) }
  tab.press_in("Keys", "enter")
  for words in ["swaps the page's left and right", "a third spot", "Flip it"] {
    expect tab.has_text(css("dialog"), words)
  }
}
