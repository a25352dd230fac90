// What the keys do while the map has the focus.
import shading { Vec2 }
import extra/gestures { Motion }
import ../game/game
import ../game/settings
import ./aim
import ./marker
import ./picture

type Intent = move(to: Vec2) | drag(to: Vec2) | click | zoom(Motion)

pub fn press(event: KeyEvent) {
  if event.ctrl or event.alt or event.meta { return }
  from = aim.marker.place() else picture.camera.center
  intent = intent_of(event, from) else return aim.note_other_key()
  event.prevent_default()

  uses_tool = intent is :drag(_) | :click
  if uses_tool and not aim.marker.lets_key_act(event.repeat, picture.camera) {
    aim.place_marker(from, is_only_shown: true)
  } else {
    aim.place_marker(carry_out(intent, from))
  }
}

// Letting go of Shift ends a drag.
pub fn release(event: KeyEvent) {
  if event.key == "Shift" and aim.marker.drawn_at() is not none { game.give(:lift) }
}

// An arrow moves the marker, and drags it while Shift is held.
fn intent_of(event: KeyEvent, from: Vec2) -> Intent? {
  if marker.step(from, event.key, picture.camera) is some(to) {
    return if event.shift { :drag(to) } else { :move(to) }
  }

  if event.key is "Enter" | " " { return :click }
  window = picture.camera.window
  :zoom(try gestures.key(event, F64(window.x), F64(window.y)))
}

// Returns where that leaves the marker.
fn carry_out(intent: Intent, from: Vec2) -> Vec2 {
  match intent {
    :move(_) => game.give(:lift)
    :drag(to) => game.give(:drag(settings.tool, from, to))
    :click => {
      game.give(:lift)
      game.give(:tap(settings.tool, from))
    }
    :zoom(motion) => {
      pixel = picture.camera.to_window(from)
      picture.move_camera(Motion { ..motion, x: F64(pixel.x), y: F64(pixel.y) })
    }
  }

  if intent is :move(to) | :drag(to) { to } else { from }
}
