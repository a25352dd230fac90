// Every shape is cut out of a quad, by a pixel's distance from its edge. A distance is negative
// inside the shape.
import shading { Quad, Vec2, vec2 }

// A place, and a direction whose length is 1.
pub data Pose { at: Vec2, heading: Vec2 }

// A point as the pose sees it, with x ahead and y to the right.
pub fn Pose.local(self, point: Vec2) -> Vec2 {
  vec2((point - @at).dot(@heading), (point - @at).dot(@heading.perpendicular()))
}

pub fn Pose.quad(self, half_size: Vec2) -> Quad {
  Quad { center: @at, across: @heading * half_size.x, down: @heading.perpendicular() * half_size.y }
}

// The box is centered on the origin.
pub fn distance_to_box(at: Vec2, half_size: Vec2, rounding: F32) -> F32 {
  beyond = at.abs() - half_size + rounding
  beyond.max(Vec2.zero()).length() + min(max(beyond.x, beyond.y), 0) - rounding
}
