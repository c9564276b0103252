// What the player finds when part of the save can't be read.
import json
import test_tabs { BrowserTab, css }
import ./helpers { click_at, dials, open_game }
import ./rules/acts { Act }
import ./rules/attempts { Attempt, Probe }
import ./rules/moves { Spot }
import ./rules/notebooks { Notebook }

with test_tabs

const notice = "Some of your saved work couldn't be read, and was set aside."

// The saved text of an act's work, in which the frames are the answer.
fn work(act: Act, probe_count: Size) -> Text {
  var notebook = Notebook(act.move_count())
  for group, move in act.secret().moves { notebook.place(group, move) }
  probes = List.filled_by(probe_count, roll => Probe { from: Spot {}, roll })
  "\"{act.name}\":{json.encode(Attempt { notebook, probes })}"
}

fn sound_save() -> Text {
  works = [work(:debut, 14), work(:tumble, 3), work(:stroll, 10)].join(",")
  `{"attempts":{` + works + `},"stars":{"debut":3,"tumble":2,"plunge":1}}`
}

// Only the Tumble has frames of this size.
fn with_damaged_tumble(text: Str) -> Text {
  text.replace(`"radius":17,"turn":9`, `"radius":30,"turn":9`)
}

fn open_save(text: Str, address: Str) -> BrowserTab {
  tab = open_game(address)
  tab.store(:local, "progress", text, is_heard: false)
  tab.reload()
  tab
}

fn tally(tab: BrowserTab) -> Text { tab.texts(css(".tally")).join(" ") }

// The lit stars of the first three acts.
fn playbill_stars(tab: BrowserTab) -> List<Int> {
  tab.click("Acts")
  counts = [1, 2, 3].map(card => tab.count(css(".playbill li:nth-child({card}) .star.lit")))
  tab.click("Close")
  counts
}

test "an act whose work is damaged starts afresh, and all else is kept" {
  damaged = with_damaged_tumble(sound_save())
  tab = open_save(damaged, "/?puzzle=stroll")
  expect tally(tab) == "10 probes" and playbill_stars(tab) == [3, 2, 1]
  expect tab.is_visible(notice)
  tab.visit("/?puzzle=tumble")
  tab.click("Fit")
  expect tally(tab) == "0 probes" and dials(tab) == ["−11", "15", "5/24", "0°"]
  tab.visit("/?puzzle=stroll")
  expect tab.is_visible(notice)
  click_at(tab, 3.0, 3.0)
  tab.reload()
  expect tally(tab) == "11 probes" and playbill_stars(tab) == [3, 2, 1]
  expect not tab.is_visible(notice) and tab.stored(:local, "progress.unread") == damaged
}

test "an act whose stars are damaged has none, and keeps its work" {
  tab = open_save(sound_save().replace(`"debut":3`, `"debut":4`), "/?puzzle=debut")
  tab.click("Fit")
  expect tally(tab) == "14 probes" and dials(tab) == ["0", "12", "12/24", "0°"]
  expect tab.is_visible(notice) and playbill_stars(tab) == [0, 2, 1]
  tab.click("Acts")
  expect tab.count(css(".playbill li:first-child .veiled")) == 1 and tab.count(css(".veiled")) == 6
}

test "a save that can't be read at all starts the game afresh, and says so" {
  tab = open_save(`{"attempts":`, "/")
  expect tab.is_visible(notice)
  expect tally(tab) == "0 probes" and playbill_stars(tab) == [0, 0, 0]
  click_at(tab, 3.0, 3.0)
  tab.reload()
  expect tally(tab) == "1 probe" and not tab.is_visible(notice)
  expect tab.stored(:local, "progress.unread") == `{"attempts":`
}

test "a sound save, or none, brings no notice" {
  tab = open_game()
  expect not tab.is_visible(notice)
  tab.store(:local, "progress", sound_save())
  tab.reload()
  expect tally(tab) == "14 probes" and not tab.is_visible(notice)
}
