// When a double click closes a dialog, its second half falls on the board. Stet drops that half for
// a button, but the board follows the pointer and has to drop it for itself.
import browser
import ./rules/points { Point }

const echo_time = 500ms
const echo_pixels = 30.0

// `at` is in the window's pixels.
data DialogPress { at: Point, time: MonotonicTime }

var latest: DialogPress? = none

// A press doesn't bubble out of a dialog, so this hears it on the way in.
pub fn watch_dialogs() { document.on_pointerdown(event => note(event), capture: true) }

fn note(event: browser.PointerEvent) {
  if event.target_element?.closest("dialog") is none { return }
  at = Point { x: event.client_x, y: event.client_y }
  @latest = DialogPress { at, time: Clock.monotonic() }
}

pub fn is_echo(at: Point) -> Bool {
  @latest is some(first)
    and Clock.monotonic() - first.time < echo_time
    and first.at.distance_to(at) <= echo_pixels
}
