// Every shape is cut out of a quad, by a pixel's distance from its edge. A distance is negative
// inside the shape.
import shading { Quad, Vec2, saturate }
import ../land/terrain

// How much of a pixel a shape covers.
pub fn cover(distance: F32, pixel_size: F32) -> F32 { saturate(0.5 - distance / pixel_size) }

pub fn distance_to_segment(at: Vec2, from: Vec2, to: Vec2) -> F32 {
  (at - terrain.nearest_on_segment(at, from, to)).length()
}
