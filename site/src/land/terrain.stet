// The shape of the land. Places are in kilometers from the map's top left corner, and heights are
// in meters. The cars and the shaders both use this, so a hill that you can see has to be climbed.
import shading { Vec2, noise, saturate, smoothstep, vec2 }

// The part of the desert that can be built on.
pub const map_size = vec2(520, 350)

pub const salt_flat = vec2(262, 196)

pub fn clamp_to_map(at: Vec2) -> Vec2 { at.max(Vec2.zero()).min(map_size) }

pub fn nearest_on_segment(at: Vec2, from: Vec2, to: Vec2) -> Vec2 {
  span = to - from
  from + span * saturate((at - from).dot(span) / max(span.length_squared(), 0.0001))
}

pub fn distance_to_segment(at: Vec2, from: Vec2, to: Vec2) -> F32 {
  (at - nearest_on_segment(at, from, to)).length()
}

pub fn elevation(at: Vec2) -> F32 { plain(at) + rock(at) }

pub fn plain(at: Vec2) -> F32 {
  150 + smoothstep(30, 95, (at - salt_flat).length()) * (150 + noise(at * 0.014) * 420)
}

// How far the mountains stand above the plain.
pub fn rock(at: Vec2) -> F32 { max(ranges(at) * 2100 + (crags(at) - 0.75) * 1150, 0) }

// This runs from 0 on the plain to about 1 along the crest of a range.
fn ranges(at: Vec2) -> F32 {
  bent = at + (vec2(noise(at * 0.02 + 3), noise(at * 0.02 + 17)) - 0.5) * 44
  west = range(bent, vec2(160, -60), vec2(188, 138), 66)
  east = range(bent, vec2(362, 196), vec2(335, 420), 56) * 0.9
  north = range(bent, vec2(365, -30), vec2(410, 38), 58) * 0.75
  south = range(bent, vec2(112, 250), vec2(150, 272), 44) * 0.6
  beyond = smoothstep(10, 110, (bent - clamp_to_map(bent)).length()) * noise(at * 0.011 + 9)
  max(max(west, east), max(max(north, south), beyond))
}

fn range(at: Vec2, from: Vec2, to: Vec2, width: F32) -> F32 {
  smoothstep(width, -0.15 * width, distance_to_segment(at, from, to))
}

// Each layer of noise is turned, to hide its grid.
fn crags(at: Vec2) -> F32 {
  var place = at * 0.04, weight: F32 = 0.52, total: F32 = 0
  for _ in 0..4 {
    place = place.rotate(vec2(0.8, 0.6))
    total += noise(place) * weight
    place = place * 2.1 + 5
    weight *= 0.5
  }

  total
}
