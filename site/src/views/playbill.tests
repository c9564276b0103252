// What the list of acts shows, before and after a win.
import test_tabs { css }
import ../helpers { heading, open_game, solve_debut }
import ../rules/fixtures { answered, save_of }

with test_tabs

test "a solved act is unveiled on the playbill, and leads to the next" {
  tab = open_game()
  solve_debut(tab)
  tab.click("Start the show")
  tab.click("Next: The Double Tumble")
  expect heading(tab) == ["The Double Tumble", "0 probes", "· par 10"]
  expect tab.count(css("dialog")) == 0
  tab.click("Acts")
  expect tab.count(css(".veiled")) == 11 and tab.count(css(".playbill .star.lit")) == 3
  expect tab.texts(css(".playbill small"))
    == [3, 2, 3, 3, 4, 4, 4, 7, 2, 3, 4, 5].map(count => "{count} moves")
  tab.visit("/")
  expect tab.address() == "/?puzzle=tumble"
}

test "the Winter Finale leads to the Hall of Mirrors, whose acts are veiled but open" {
  works = Act.all[..8].map(act => answered(act, is_shown: act != :finale))
  tab = open_game("/?puzzle=finale", save: save_of(works))
  tab.click("Start the show")
  tab.click("Next: The Looking Glass")
  expect tab.address() == "/?puzzle=glass"
  tab.click("Acts")
  expect tab.texts(css(".hall h3, .hall b")) == [
    "The Hall of Mirrors",
    "The Looking Glass",
    "The Zigzag Climb",
    "The Crooked Dash",
    "The Last Flutter",
  ]
  expect tab.count(css(".hall .veiled")) == 4 and tab.count(css(".veiled")) == 4
  tab.click(css(".hall li:last-child a"))
  expect heading(tab) == ["The Last Flutter", "0 probes", "· par 33"]
}

test "a win in the Hall of Mirrors unveils its picture" {
  tab = open_game("/?puzzle=glass", save: save_of([answered(:glass)]))
  tab.click("Start the show")
  tab.click("Back to the page")
  tab.click("Acts")
  expect tab.attribute(css(".hall li:first-child .easel"), "aria-label") == "Koch's curve"
  expect tab.count(css(".hall .veiled")) == 3 and tab.count(css(".hall .star.lit")) == 3
}
