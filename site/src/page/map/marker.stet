// What someone with a keyboard points with. The arrows move it over the desert.
import shading { Vec2, vec2 }
import extra/gestures { Motion }
import ../../land/terrain
import ./camera { Camera }

// These are in CSS pixels.
const stride: F32 = 10
const margin: F32 = 20

// The first two aren't drawn. The tool's ring is at the last two, and otherwise follows the mouse.
pub type Marker =
  | absent            // No key has been used on the map since it was last clicked.
  | hidden(Vec2)      // The map has lost the focus.
  | unringed(Vec2)    // The mouse has moved over the map, or off it, since the last key.
  | just_shown(Vec2)  // The last key would have used the tool, and only showed the marker.
  | ready(Vec2)

pub fn Marker.place(self) -> Vec2? {
  match self {
    :absent => none
    :hidden(at) | :unringed(at) | :just_shown(at) | :ready(at) => at
  }
}

pub fn Marker.drawn_at(self) -> Vec2? {
  if self is :hidden(_) { none } else { @place() }
}

pub fn Marker.ringed_at(self) -> Vec2? {
  if self is :unringed(_) { none } else { @drawn_at() }
}

// A key uses the tool only where the user can see the marker, and the ring is at it. A key that's
// held down is one press, so if that only showed the marker, its repeats don't act either.
pub fn Marker.lets_key_act(self, is_repeat: Bool, view: Camera) -> Bool {
  match self {
    :absent | :hidden(_) | :unringed(_) => false
    :just_shown(at) => not is_repeat and is_in_view(at, view)
    :ready(at) => is_in_view(at, view)
  }
}

table direction_of(key: Str) -> Vec2? {
  "ArrowLeft"  => vec2(-1, 0)
  "ArrowRight" => vec2(1, 0)
  "ArrowUp"    => vec2(0, -1)
  "ArrowDown"  => vec2(0, 1)
  else         => none
}

// Where a key takes the marker, if it's an arrow.
pub fn step(at: Vec2, key: Str, view: Camera) -> Vec2? {
  terrain.clamp_to_map(at + try direction_of(key) * (stride / view.pixels_per_kilometer()))
}

// At the desert's edge the marker is on the canvas's too, and rounding can put it just outside.
fn is_in_view(at: Vec2, view: Camera) -> Bool {
  pixel = view.to_window(at)
  -1 < pixel.x < view.window.x + 1 and -1 < pixel.y < view.window.y + 1
}

// The least that the map has to move, for the marker to be well inside the canvas.
pub fn pan_to_show(at: Vec2, view: Camera) -> Motion {
  pixel = view.to_window(at)
  shown = pixel.max(vec2(margin, margin)).min(view.window - margin)
  Motion {
    x: F64(shown.x),
    y: F64(shown.y),
    dx: F64(shown.x - pixel.x),
    dy: F64(shown.y - pixel.y),
  }
}
