// Two different fleas that have made the same hops must look alike, until a show.
import test_tabs { BrowserTab, css }
import ./helpers { color_at, open_game, solve_debut, verdict }
import ./rules/acts { Act }
import ./rules/codes
import ./rules/fixtures { Work, save_of }
import ./rules/fleas { Roll }
import ./rules/moves { Move, Spot }
import ./rules/probes { Probe }
import ./rules/secrets { Secret }

with test_tabs

data World { moves: List<Move>, spots: List<Spot>, rolls: List<Roll> }

// Both fleas hop from the page's left edge to (-7, -9) and (7, 9), and then from its right edge to
// (7, -9) and (-7, 9). They share no move, and pair those four arrows differently.
const spots = [Spot { x: -240 }, Spot { x: -240 }, Spot { x: 240 }, Spot { x: 240 }]

const level = World {
  moves: [Move { x: 0, y: -9, radius: 7, turn: 0 }, Move { x: 0, y: 9, radius: 7, turn: 36 }],
  spots,
  rolls: [0, 1, 2, 3],
}

const upright = World {
  moves: [Move { x: 7, y: 0, radius: 9, turn: 54 }, Move { x: -7, y: 0, radius: 9, turn: 18 }],
  spots,
  rolls: [101, 200, 300, 419],
}

// A flip does nothing to a hop from the page's upright axis, so these two hop alike from there.
fn mirror_world(is_top_flipped: Bool) -> World {
  World {
    moves: [
      Move { x: 0, y: 12, radius: 12, turn: 0, is_flipped: is_top_flipped },
      Move { x: 0, y: -12, radius: 12, turn: 0, is_flipped: true },
    ],
    spots: [Spot {}, Spot {}, Spot { y: 100 }, Spot { y: 100 }],
    rolls: [0, 1, 2, 3],
  }
}

// The player's work is the same in both of a pair, and it's the answer to one of them.
fn open_world(world: World, frames: [Move]) -> BrowserTab {
  id = codes.write(Secret.of(world.moves) else panic("both worlds are fair"))
  probes =
    List.filled_by(world.rolls.size, at => Probe { from: world.spots[at], roll: world.rolls[at] })
  work = Work { id, frames, probes, groups: [(0, 0), (2, 0), (1, 1)] }
  open_game("/?puzzle={id}", save: save_of([work]))
}

const attribute_names = [
  "title", "class", "style", "id", "href", "hidden", "disabled", "data-tip", "data-tool",
  "aria-label", "aria-description", "aria-pressed", "aria-disabled", "aria-current",
]

// The attributes of an element and of all that's inside it.
fn attributes_under(tab: BrowserTab, path: Str) -> List<Text> {
  var found = List<Text>()
  for name in attribute_names {
    if tab.attribute(css(path), name) is some(value) { found.push("{name}={value}") }
  }

  for child in 1..=tab.count(css("{path} > :not(svg *)")) {
    found.append(attributes_under(tab, "{path} > :nth-child({child})"))
  }

  found
}

fn board_colors(tab: BrowserTab) -> List<Text> {
  var colors = List<Text>()
  for x in -21..=21 by 2 {
    for y in -21..=21 by 2 { colors.push(color_at(tab, F64(x), F64(y) - 0.5)) }
  }

  colors
}

// The screen's first line is left out, since that's the address, which holds the secret.
fn sight(tab: BrowserTab) -> List<Text> {
  [tab.title()]
    + tab.screen().lines()[1..].map(line => Text(line))
    + attributes_under(tab, ".theater")
    + board_colors(tab)
}

fn expect_alike(first: World, second: World, button: Str, landmark: Str) {
  sights = [first, second].map(world => {
    tab = open_world(world, first.moves)
    tab.click(button)
    seen = sight(tab)
    tab.close()
    seen
  })

  expect sights[0].has(landmark)
  expect sights[0] == sights[1]
}

test "nothing that's shown before a show tells two fleas with the same hops apart" {
  set_time_limit(3m)

  // The second of each pair makes sure that the right screen is being compared.
  (button, landmark) = each(
    ("Probe", "aria-label=The page, with 4 hops on it"),
    ("Sort", "data-tip=from (24, 0) to (7, −9)"),
    ("Fit", "aria-label=Turn clockwise"),
    ("Acts", "aria-label=The playbill"),
  )
  expect_alike(level, upright, button, landmark)
}

test "nothing that's shown before a show tells which moves are flipped, or how many" {
  set_time_limit(3m)
  (button, landmark) = each(
    ("Probe", "aria-label=The page, with 4 hops on it"),
    ("Sort", "data-tip=from (0, 10) to (0, 17)"),
    ("Fit", "class=flipper"),
    ("Acts", "aria-label=The playbill"),
  )
  expect_alike(mirror_world(false), mirror_world(true), button, landmark)
}

test "a show tells two fleas with the same hops apart" {
  (world, expected) =
    each((level, "Bravo! It's a perfect match."), (upright, "You've found 0 of the 2 moves."))
  tab = open_world(world, level.moves)
  tab.click("Start the show")
  expect verdict(tab) == expected
}

test "an act's picture isn't named until that act is solved" {
  set_time_limit(3m)
  tab = open_game()
  tab.click("Start the show")
  expect named_pictures(tab).is_empty()
  tab.click("Back to the page")
  tab.click("Acts")
  expect named_pictures(tab).is_empty()
  tab.click("Close")
  solve_debut(tab)
  tab.click("Start the show")
  tab.click("Back to the page")
  tab.click("Acts")
  expect named_pictures(tab) == [Act.debut]
}

fn named_pictures(tab: BrowserTab) -> List<Act> {
  shown = tab.title() + tab.screen() + attributes_under(tab, ".theater").join(" ")
  Act.all.filter(act => shown.contains(act.picture))
}
