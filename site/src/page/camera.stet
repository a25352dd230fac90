// Which part of the desert the canvas shows.
import shading { Camera2d, Vec2, vec2 }
import ../land/terrain { map_size }

// `window` is the canvas's size in CSS pixels. At a `zoom` of 1 the whole map just fits in it.
pub data Camera { window: Vec2 = vec2(1, 1), center: Vec2 = map_size / 2, zoom: F32 = 1 }

fn Camera.pixels_per_kilometer(self) -> F32 {
  min(@window.x / map_size.x, @window.y / map_size.y) * @zoom
}

pub fn Camera.view(self) -> Camera2d {
  size = @window / @pixels_per_kilometer()
  Camera2d { top_left: @center - size / 2, size }
}

// Where a place in the desert is on the canvas, in CSS pixels.
pub fn Camera.to_window(self, at: Vec2) -> Vec2 {
  (at - @center) * @pixels_per_kilometer() + @window / 2
}
