// What the player finds when part of the save can't be read.
import json
import test_tabs { BrowserTab, css }
import ./helpers {
  click_at, confirm_start_over, dials, honors, is_flipped, open_game, playbill_stars, solve_debut,
  stars, starting_dials, tally,
}
import ./rules/acts { Act }
import ./rules/attempts { Progress }
import ./rules/fixtures { Work, answered, save_of }
import ./rules/moves { Spot }
import ./rules/probes { Probe }

with test_tabs

const notice = "Some of your saved work couldn't be read, and was set aside."

// One act's part of a save, as text that can be damaged.
fn text_of(act: Act, probe_count: Size) -> Text {
  json.encode(answered(act, probe_count: probe_count).attempt())
}

fn save_with(tumble_work: Str = text_of(:tumble, 3), tumble_stars: Str = "2") -> Text {
  `{"attempts":{"debut":DEBUT,"tumble":TUMBLE,"stroll":STROLL},"stars":{"debut":3,"tumble":STARS,"plunge":1}}`
    .replace("DEBUT", text_of(:debut, 14))
    .replace("TUMBLE", tumble_work)
    .replace("STROLL", text_of(:stroll, 10))
    .replace("STARS", tumble_stars)
}

fn tumble_with(sound: Str, broken: Str) -> Text {
  save_with(tumble_work: text_of(:tumble, 3).replace(sound, broken))
}

test "an act whose work is damaged starts afresh, and all else is kept" {
  damaged = tumble_with(`"radius":17`, `"radius":30`)
  tab = open_game("/?puzzle=stroll", save: damaged)
  expect tally(tab) == "10 probes" and playbill_stars(tab) == [3, 2, 1]
  expect tab.is_visible(notice)
  tab.visit("/?puzzle=tumble")
  tab.click("Fit")
  expect tally(tab) == "0 probes" and dials(tab) == starting_dials
  tab.visit("/?puzzle=stroll")
  expect tab.is_visible(notice)
  click_at(tab, 3.0, 3.0)
  tab.reload()
  expect tally(tab) == "11 probes" and playbill_stars(tab) == [3, 2, 1]
  expect not tab.is_visible(notice) and tab.stored(:local, "progress.unread") == damaged
}

test "an act whose stars are damaged has none, and keeps its work" {
  tab = open_game("/?puzzle=debut", save: save_with().replace(`"debut":3`, `"debut":4`))
  tab.click("Fit")
  expect tally(tab) == "14 probes" and dials(tab) == ["0", "12", "12/24", "0°"]
  expect tab.is_visible(notice) and playbill_stars(tab) == [0, 2, 1]
  tab.click("Acts")
  expect tab.count(css(".playbill > ol > li:first-child .veiled")) == 1
  expect tab.count(css(".veiled")) == 10
}

test "an act whose work or stars were damaged can still be won with all three honors" {
  set_time_limit(2m)
  (sound, broken) = each((`"radius":5`, `"radius":30`), (`"stars":{}`, `"stars":{"debut":4}`))
  probes = [Probe { from: Spot {}, roll: 0 }]
  damaged = save_of([Work { id: "debut", probes }]).replace(sound, broken)
  tab = open_game("/?puzzle=debut", save: damaged)
  expect stars(tab) == "0 of 3 stars"
  solve_debut(tab)
  expect honors(tab).size == 3 and tab.stored(:local, "progress.unread") == damaged
}

test "a flipped frame is damage to the Debut's work, but not to the Looking Glass's" {
  damaged = `{"attempts":{"debut":DEBUT,"glass":GLASS},"stars":{"debut":3}}`
    .replace("DEBUT", text_of(:debut, 14).replace(`false}]`, `true}]`))
    .replace("GLASS", text_of(:glass, 4))
  tab = open_game("/?puzzle=debut", save: damaged)
  tab.click("Fit")
  expect tally(tab) == "0 probes" and dials(tab) == starting_dials
  expect tab.is_visible(notice) and playbill_stars(tab) == [3, 0, 0]
  tab.visit("/?puzzle=glass")
  tab.click("Fit")
  expect tally(tab) == "4 probes" and is_flipped(tab)
}

test "a save that can't be read at all starts the game afresh, and says so" {
  tab = open_game(save: `{"attempts":`)
  expect tab.is_visible(notice)
  expect tally(tab) == "0 probes" and playbill_stars(tab) == [0, 0, 0]
  click_at(tab, 3.0, 3.0)
  tab.reload()
  expect tally(tab) == "1 probe" and not tab.is_visible(notice)
  expect tab.stored(:local, "progress.unread") == `{"attempts":`
}

test "a sound save, or none, brings no notice" {
  expect not open_game().is_visible(notice)
  tab = open_game("/?puzzle=debut", save: save_with())
  expect tally(tab) == "14 probes" and not tab.is_visible(notice)
}

// The save holds just what `save_with` gave each act, but for what was lost.
fn expect_all_saved_but(tab: BrowserTab, lost_work: [Act], lost_stars: [Act]) {
  sound = json.decode<Progress>(save_with())
  saved = json.decode<Progress>(tab.stored(:local, "progress") else panic("there's a save"))
  for act in [Act.debut, :tumble, :plunge, :stroll] {
    source = if lost_work.has(act) { Progress() } else { copy sound }
    expect saved.attempt(act.name, act.secret()) == source.attempt(act.name, act.secret())
    expect saved.stars_for(act.name)
      == if lost_stars.has(act) { 0 } else { sound.stars_for(act.name) }
  }
}

type Damage =
  | frame
  | group
  | spot
  | huge_roll
  | negative_roll
  | missing_field
  | repeated_field
  | false_win
  | frame_count
  | flip
  | null_work
  | deep_work
  | many_stars
  | stars_as_text
  | all_work
  | all_stars

// The damaged save, and the acts whose work and whose stars it has lost.
fn damaged_by(damage: Damage) -> (Text, List<Act>, List<Act>) {
  match damage {
    :frame => (tumble_with(`"turn":9`, `"turn":72`), [:tumble], [])
    :group => (tumble_with(`"groups":[]`, `"groups":[[0,2]]`), [:tumble], [])
    :spot => (tumble_with(`{"x":0,"y":0}`, `{"x":200,"y":200}`), [:tumble], [])
    :huge_roll => (tumble_with(`"roll":1`, `"roll":1e999`), [:tumble], [])
    :negative_roll => (tumble_with(`"roll":1`, `"roll":-1`), [:tumble], [])
    :missing_field => (tumble_with(`"frames"`, `"frame"`), [:tumble], [])
    :repeated_field => (tumble_with(`"y":1`, `"y":1,"y":2`), [:tumble], [])
    :false_win => (tumble_with(`"has_missed"`, `"first_win":{},"has_missed"`), [:tumble], [])
    :frame_count => (save_with(tumble_work: text_of(:debut, 3)), [:tumble], [])
    :flip => (tumble_with(`"is_flipped":false`, `"is_flipped":true`), [:tumble], [])
    :null_work => (save_with(tumble_work: "null"), [:tumble], [])
    :deep_work => (save_with(tumble_work: "[".repeat(300) + "]".repeat(300)), [:tumble], [])
    :many_stars => (save_with(tumble_stars: "4"), [], [:tumble])
    :stars_as_text => (save_with(tumble_stars: `"2"`), [], [:tumble])
    :all_work => (save_with().replace(`"attempts":`, `"attempts":7,"was":`), Act.all, [])
    :all_stars => (save_with().replace(`"stars":`, `"stars":[],"was":`), [], Act.all)
  }
}

test "any damage is announced and set aside, and costs only the part that it's in" {
  set_time_limit(3m)
  (text, lost_work, lost_stars) = damaged_by(each(Damage.all))
  tab = open_game("/?puzzle=tumble", save: text)
  expect tally(tab) == if lost_work.has(:tumble) { "0 probes" } else { "3 probes" }
  expect stars(tab) == if lost_stars.has(:tumble) { "0 of 3 stars" } else { "2 of 3 stars" }
  tab.visit("/?puzzle=finale")
  expect tab.is_visible(notice)
  click_at(tab, 3.0, 3.0)
  expect_all_saved_but(tab, lost_work, lost_stars)
  expect tab.stored(:local, "progress.unread") == text
}

test "every way to save keeps what's readable, even if the tab hasn't heard of the damage" {
  set_time_limit(3m)
  (clicks, is_heard) = (
    each<List<Str>>(
      ["Hop from (0, 0)"],
      ["Fit", "Grow"],
      ["Start the show"],
      ["Start over", "Wipe the page"],
    ),
    each(true, false),
  )

  // The tab knows only of the Finale's work, which gives Start over something to wipe.
  finale = `"attempts":{"finale":` + text_of(:finale, 1)
  tab = open_game("/?puzzle=finale", save: "\{{finale}\}\}")
  damaged = tumble_with(`"radius":17`, `"radius":30`).replace(`"attempts":{`, "{finale},")
  tab.store(:local, "progress", damaged, is_heard: is_heard)
  for label in clicks { tab.click(label) }
  expect_all_saved_but(tab, [:tumble], [])
  expect tab.is_visible(notice) and tab.stored(:local, "progress.unread") == damaged
}

test "two tabs that open a damaged save both add to what's left of it" {
  damaged = tumble_with(`"radius":17`, `"radius":30`)
  first = open_game("/?puzzle=finale", save: damaged)

  // The acts that have stars are passed over.
  second = open_game("/")
  expect second.address() == "/?puzzle=whirl" and second.is_visible(notice)
  for tab in [first, second, first] { click_at(tab, 3.0, 3.0) }
  second.visit("/?puzzle=finale")
  expect tally(second) == "2 probes" and not second.is_visible(notice)
  expect_all_saved_but(second, [:tumble], [])
  expect second.stored(:local, "progress.unread") == damaged
}

test "a damaged save stays whole while there's no room to set it aside" {
  damaged = tumble_with(`"radius":17`, `"radius":30`)
  tab = open_game("/?puzzle=stroll", save: damaged)
  tab.set_storage_full(true)
  for _ in 0..2 { click_at(tab, 3.0, 3.0) }
  expect tally(tab) == "12 probes" and tab.stored(:local, "progress") == damaged
  expect tab.count(css("[data-kind=warning]")) == 1
  tab.set_storage_full(false)
  click_at(tab, 3.0, 3.0)
  tab.reload()
  expect tally(tab) == "13 probes" and tab.stored(:local, "progress.unread") == damaged
}

test "an open tab that hears of damage shows what's left, and Undo can't go back past it" {
  tab = open_game("/?puzzle=tumble", save: save_with())
  tab.click("Fit")
  tab.click("Grow")
  expect tally(tab) == "3 probes" and not tab.is_disabled("Undo")
  tab.store(:local, "progress", tumble_with(`"radius":17`, `"radius":30`))
  expect tally(tab) == "0 probes" and tab.is_disabled("Undo") and tab.is_visible(notice)
}

test "Start over is saved even if it wipes all that was left" {
  damaged = `{"attempts":{"tumble":7,"stroll":` + text_of(:stroll, 10) + "\}\}"
  tab = open_game("/?puzzle=stroll", save: damaged)
  confirm_start_over(tab)
  expect tally(tab) == "0 probes"
  tab.reload()
  expect tally(tab) == "0 probes" and not tab.is_visible(notice)
  expect tab.stored(:local, "progress.unread") == damaged
}
