// When a click or a tap closes a dialog, a second one in the same spot lands on whatever the dialog
// was covering. That's an echo, which nobody aimed at the map.
import browser

const longest_gap_ms = 500.0

// How far an echo may be from its click, in CSS pixels.
const mouse_slack = 10.0
const finger_slack = 30.0

data Click { dialog: Element, x: F64, y: F64, time: F64 }

// The latest clicks in dialogs. One on a dialog's backdrop counts as being in it.
var clicks: List<Click> = []

// A dialog that's still open at a key press wasn't closed by a click.
task hear_keys {
  loop {
    // This waits for the next key, pointer press or scroll, anywhere on the page. The page's own
    // handler wouldn't do, since a keydown never leaves a dialog. Escape still closes the dialog.
    was_key = await Window.wait_for_input(takes_escape: false)
    if was_key { @clicks.retain(has_closed_its_dialog) }
  }
}

// The whole page reports to this, so that no dialog or button has to tell of its own closing.
pub fn note(event: PointerEvent) {
  dialog = browser.event_of(event.handle)?.target?.as<Element>()?.closest("dialog") else return
  @clicks.retain(click => event.time_stamp - click.time <= longest_gap_ms)
  @clicks.push(Click { dialog, x: event.client_x, y: event.client_y, time: event.time_stamp })
}

fn has_closed_its_dialog(click: Click) -> Bool { not click.dialog.is_connected }

pub fn is_echo(event: PointerEvent) -> Bool {
  slack = if event.touch or event.pen { finger_slack } else { mouse_slack }
  @clicks.any(
    click => has_closed_its_dialog(click)
      and event.time_stamp - click.time <= longest_gap_ms
      and (event.client_x - click.x).hypot(event.client_y - click.y) <= slack
  )
}
