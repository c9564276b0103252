// What's kept in the browser, and how a damaged save is recovered. The save holds the rolls, so
// package.stet lets only game.stet use `progress_slot`. Keep all that holds the save inside that.
import storage
import widgets/toasts
import ./rules/attempts { Progress }
import ./rules/saves

const progress_key = "progress"

// The player's progress, or what's left of it if the save is damaged. `on.outside_change` runs when
// another tab has saved, or damage has been found.
pub helper progress_slot(on.outside_change) {
  live slot = storage.slot(
    progress_key,
    Progress(),
    from_text: saves.read_whole,
    on.outside_change: on.outside_change(),
  )

  var damaged_text = unreadable_text()

  // Nothing reads this, but the watch only lasts as long as it's held here. The slot doesn't give
  // out text that it can't read, so this is how an open tab learns of another tab's damage.
  live other_tabs = storage.watch(progress_key, on.outside_change: look_for_damage())

  // What's left of a damaged save, unless the slot holds newer work that it had no room to save.
  live salvaged: Progress? = if @slot.is_unreadable and not @slot.has_failed {
    @damaged_text.map(text => saves.salvage(text))
  } else {
    none
  }

  pub live value = @salvaged else @slot.value

  // No change is made over a damaged save. What's left of that goes into the slot first, which sets
  // the old text aside under "progress.unread".
  pub fn change<R: Owned>(make_change: pure fn(edit Progress) -> R) -> R {
    look_for_damage()
    if @salvaged is some(left) { @slot.set(left) }
    @slot.change(make_change)
  }

  task report_damage {
    restart on @damaged_text

    if @damaged_text is none { return }
    on.outside_change()
    notice = "Some of your saved work couldn't be read, and was set aside."
    toasts.show(notice, kind: :warning, duration: 0s)
  }

  fn unreadable_text() -> Text? {
    if @slot.is_unreadable { Storage.get(:local, progress_key) } else { none }
  }

  fn look_for_damage() {
    @slot.read_again()
    @damaged_text = unreadable_text()
  }
}

// This is here because any file that may use the storage could read the rolls.
live welcomed = storage.slot("welcomed", false, shows_notice: false)
pub live is_welcomed = @welcomed.value

pub fn note_welcome() { @welcomed.set(true) }
