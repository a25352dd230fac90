// Which part of the desert the canvas shows.
import shading { Camera2d, Vec2, vec2 }
import extra/gestures { Motion }
import ../land/terrain { map_size }

const closest_zoom: F32 = 8

// `window` is the canvas's size in CSS pixels. At a `zoom` of 1 the whole map just fits in it.
pub data Camera { window: Vec2 = vec2(1, 1), center: Vec2 = map_size / 2, zoom: F32 = 1 }

pub fn Camera.pixels_per_kilometer(self) -> F32 {
  min(@window.x / map_size.x, @window.y / map_size.y) * @zoom
}

pub fn Camera.view(self) -> Camera2d {
  size = @window / @pixels_per_kilometer()
  Camera2d { top_left: @center - size / 2, size }
}

// Where a place in the desert is on the canvas, in CSS pixels.
pub fn Camera.to_window(self, at: Vec2) -> Vec2 {
  (at - @center) * @pixels_per_kilometer() + @window / 2
}

pub fn Camera.to_desert(self, x: F64, y: F64) -> Vec2 {
  (vec2(F32(x), F32(y)) - @window / 2) / @pixels_per_kilometer() + @center
}

// How far it can be from the middle of the map. The farther out the camera is, the less it can
// wander, so zooming all the way out always shows everything.
pub fn Camera.leeway(self) -> Vec2 { map_size / 2 * (1 - 1 / @zoom) }

// Keeps what was under a gesture under it, unless that would lose the map.
pub fn Camera.follow(edit self, motion: Motion) {
  held = @to_desert(motion.x - motion.dx, motion.y - motion.dy)
  @zoom = (@zoom * F32(motion.scale)).clamp(1, closest_zoom)
  wanted = @center + held - @to_desert(motion.x, motion.y)
  @center = wanted.max(map_size / 2 - @leeway()).min(map_size / 2 + @leeway())
}
