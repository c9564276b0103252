// The three honors that a win can earn, and the stars that they leave.
import test_tabs { css }
import ./helpers {
  confirm_start_over, honors, marks, open_game, playbill_stars, probe_times, solve_debut, stars,
  tally, verdict,
}
import ./rules/fixtures { Work, answered, left_move, right_move, save_of }
import ./rules/moves { Move }

with test_tabs

test "a miss costs a star even if the page is reloaded, and so does going over par" {
  (probe_count, earned) = each<(Int, List<Text>)>(
    (14, ["Every move found", "14 probes or fewer"]),
    (15, ["Every move found"]),
  )
  tab = open_game()
  expect honors(tab).is_empty() and stars(tab) == "0 of 3 stars"
  tab.reload()
  probe_times(tab, probe_count)
  solve_debut(tab)
  expect honors(tab) == earned and stars(tab) == "{earned.size} of 3 stars"
}

test "the right frames win the Looking Glass in either order, and par is 15" {
  (frames, probe_count, missed) = each<(List<Move>, Size, List<Text>)>(
    ([left_move, right_move], 15, []),
    ([right_move, left_move], 16, ["Missed: 15 probes or fewer"]),
  )
  work = Work { ..answered(:glass, probe_count: probe_count), frames }
  tab = open_game("/?puzzle=glass", save: save_of([work]))
  tab.click("Start the show")
  expect verdict(tab) == "Bravo! It's Koch's curve."
  expect tab.texts(css(".honor:not(.earned)")) == missed and tab.count(css(".honor")) == 3
}

test "playing on after a win doesn't spoil it, after a reload or in another tab" {
  set_time_limit(2m)
  tab = open_game("/?puzzle=debut")
  probe_times(tab, 14)
  solve_debut(tab)
  all_three: List<Text> = ["Every move found", "Right at the first show", "14 probes or fewer"]
  expect honors(tab) == all_three
  tab.click("Move left")
  tab.click("Start the show")
  expect verdict(tab) == "You've found 2 of the 3 moves."
  expect marks(tab) == ["A ✓ found", "B ✓ found", "C not yet"]
  tab.click("Back to the page")
  tab.click("Undo")
  probe_times(tab, 1)
  tab.reload()
  expect honors(tab) == all_three and tally(tab) == "15 probes"
  expect honors(open_game("/?puzzle=debut")) == all_three
}

test "a first win's honors stand until Start over, and the next win is judged afresh" {
  set_time_limit(2m)
  tab = open_game()
  expect honors(tab).is_empty()
  probe_times(tab, 14)
  solve_debut(tab)
  for _ in 0..2 {
    expect honors(tab) == ["Every move found", "14 probes or fewer"]
    expect playbill_stars(tab) == [2, 0, 0]
    probe_times(tab, 1)
  }

  confirm_start_over(tab)
  expect playbill_stars(tab) == [2, 0, 0]
  probe_times(tab, 15)
  solve_debut(tab)
  expect honors(tab) == ["Every move found", "Right at the first show"]
  expect playbill_stars(tab) == [2, 0, 0]
}
