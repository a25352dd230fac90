// The wind that the user has painted, in kilometers an hour. It blows until it's calmed.
import shading { Vec2, smoothstep, vec2 }
import ./terrain { map_size }

pub const strongest: F32 = 70
pub const brush_radius: F32 = 36

// The wind is kept at the corners of a grid, whose outermost ones are on the edges of the map.
pub const columns = 53
pub const rows = 36
const spacing = map_size.x / (columns - 1)

pub type Wind { pub readonly samples: List<Vec2> } where samples.size == columns * rows

pub fn Wind.new() -> Wind { Wind { samples: List.filled(columns * rows, Vec2.zero()) } }

pub fn Wind.of(take samples: List<Vec2>) -> Wind { Wind { samples } }

// Whether these could have been painted, give or take some rounding.
pub fn are_sound(samples: [Vec2]) -> Bool {
  samples.size == columns * rows and samples.all(it => it.length() < strongest + 0.1)
}

pub fn Wind.at(self, place: Vec2) -> Vec2 { blend(@samples, place) }

// This takes the bare samples, so that a shader can call it too.
pub fn blend(samples: [Vec2], place: Vec2) -> Vec2 {
  cell = terrain.clamp_to_map(place) / spacing
  (column, row) = (cell.x.to_int_clamped(0, columns - 2), cell.y.to_int_clamped(0, rows - 2))
  (across, down) = (cell.x - F32(column), cell.y - F32(row))
  corner = row * columns + column
  above = samples[corner].mix(samples[corner + 1], across)
  below = samples[corner + columns].mix(samples[corner + columns + 1], across)
  above.mix(below, down)
}

// Makes the wind blow along a stroke of the brush.
pub fn Wind.paint(edit self, from: Vec2, to: Vec2) {
  @brush(from, to, (to - from).normalize_or_zero() * strongest)
}

pub fn Wind.calm(edit self, from: Vec2, to: Vec2) { @brush(from, to, Vec2.zero()) }

// The brush is dabbed every few kilometers, so a quick stroke leaves as much wind as a slow one.
fn Wind.brush(edit self, from: Vec2, to: Vec2, wanted: Vec2) {
  length = (to - from).length()
  dabs = (length / 4).ceil().to_int_clamped(1, 500)
  for dab in 0..dabs {
    center = from.mix(to, (F32(dab) + 0.5) / F32(dabs))
    @dab(center, wanted, min(length / F32(dabs) * 0.07, 1))
  }
}

fn Wind.dab(edit self, center: Vec2, wanted: Vec2, pressure: F32) {
  for index in 0..@samples.size {
    place = vec2(F32(index % columns), F32(index / columns)) * spacing
    share = smoothstep(brush_radius, brush_radius * 0.3, (place - center).length())
    if share > 0 {
      @samples[index] = @samples[index].mix(wanted, share * pressure)
    }
  }
}
