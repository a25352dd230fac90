// Which part of the desert the canvas shows.
import shading { Camera2d, Vec2, vec2 }
import extra/gestures { Motion }
import ../../land/terrain { map_size }

const closest_zoom: F32 = 8

// `window` is the canvas's size in CSS pixels. At a `zoom` of 1 the whole map just fits in it.
pub data Camera { window: Vec2 = vec2(1, 1), center: Vec2 = map_size / 2, zoom: F32 = 1 }

pub fn Camera.pixels_per_kilometer(self) -> F32 {
  min(@window.x / map_size.x, @window.y / map_size.y) * @zoom
}

pub fn Camera.view(self) -> Camera2d {
  size = @window / @pixels_per_kilometer()
  Camera2d { top_left: @center - size / 2, size }
}

// Where a place in the desert is on the canvas, in CSS pixels.
pub fn Camera.to_window(self, at: Vec2) -> Vec2 {
  (at - @center) * @pixels_per_kilometer() + @window / 2
}

pub fn Camera.to_desert(self, x: F64, y: F64) -> Vec2 {
  (vec2(F32(x), F32(y)) - @window / 2) / @pixels_per_kilometer() + @center
}

// A drag can leave the canvas. This cuts off what would be over a part of the map that isn't shown.
pub fn Camera.trim_stroke(self, from: Vec2, to: Vec2) -> (Vec2, Vec2)? {
  // At a zoom of 1 the whole map is shown, so there's nothing hidden to protect. A stroke that
  // strays off the canvas is left whole, and a highway then follows it along the desert's edge.
  if @zoom == 1 { return (from, to) }

  (start, span) = (@to_window(from), @to_window(to) - @to_window(from))
  var first: F32 = 0, last: F32 = 1
  for (at, along, size) in [(start.x, span.x, @window.x), (start.y, span.y, @window.y)] {
    if along != 0 {
      (one_edge, other_edge) = (-at / along, (size - at) / along)
      first = max(first, min(one_edge, other_edge))
      last = min(last, max(one_edge, other_edge))
    } else if not (0 <= at <= size) {
      return none
    }
  }

  if first <= last { (from.mix(to, first), from.mix(to, last)) } else { none }
}

// How far it can be from the middle of the map. The farther out the camera is, the less it can
// wander, so zooming all the way out always shows everything.
pub fn Camera.leeway(self) -> Vec2 { map_size / 2 * (1 - 1 / @zoom) }

// Keeps what was under a gesture under it, unless that would lose the map.
pub fn Camera.follow(edit self, motion: Motion) {
  held = @to_desert(motion.x - motion.dx, motion.y - motion.dy)
  @zoom = (@zoom * F32(motion.scale)).clamp(1, closest_zoom)
  wanted = @center + held - @to_desert(motion.x, motion.y)
  @center = wanted.max(map_size / 2 - @leeway()).min(map_size / 2 + @leeway())
}
