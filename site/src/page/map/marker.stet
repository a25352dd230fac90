// What someone with a keyboard points with. The arrows move it over the desert.
import shading { Vec2, vec2 }
import extra/gestures { Motion }
import ../../land/terrain
import ./camera { Camera }

// These are in CSS pixels.
const stride: F32 = 10
const margin: F32 = 20

table direction_of(key: Str) -> Vec2? {
  "ArrowLeft"  => vec2(-1, 0)
  "ArrowRight" => vec2(1, 0)
  "ArrowUp"    => vec2(0, -1)
  "ArrowDown"  => vec2(0, 1)
  else         => none
}

// Where a key takes the marker, if it's an arrow.
pub fn step(at: Vec2, key: Str, view: Camera) -> Vec2? {
  terrain.clamp_to_map(at + try direction_of(key) * (stride / view.pixels_per_kilometer()))
}

// At the desert's edge the marker is on the canvas's too, and rounding can put it just outside.
pub fn is_in_view(at: Vec2, view: Camera) -> Bool {
  pixel = view.to_window(at)
  -1 < pixel.x < view.window.x + 1 and -1 < pixel.y < view.window.y + 1
}

// The least that the map has to move, for the marker to be well inside the canvas.
pub fn pan_to_show(at: Vec2, view: Camera) -> Motion {
  pixel = view.to_window(at)
  shown = pixel.max(vec2(margin, margin)).min(view.window - margin)
  Motion {
    x: F64(shown.x),
    y: F64(shown.y),
    dx: F64(shown.x - pixel.x),
    dy: F64(shown.y - pixel.y),
  }
}
