// Where the cars stand at an oasis. They face the pond while they charge, like animals at a water
// hole, and the line winds back and forth behind them.
import math { pi }
import shading { direction }
import ../world/oasis { Site }
import ./shapes { Pose }

const bay_radius: F32 = 7.7
const bay_angle: F32 = 0.68

const first_row_radius: F32 = 13.4
const row_gap: F32 = 3.7
const car_gap: F32 = 6.9

pub fn bay(site: Site, plug: Int, plug_count: Int) -> Pose {
  outward = site.away.rotate(direction((F32(plug) - F32(plug_count - 1) / 2) * bay_angle))
  Pose { at: site.center + outward * bay_radius, heading: -outward }
}

// The front of the line is place 0.
pub fn place_in_line(site: Site, place: Int) -> Pose {
  var radius = first_row_radius, turn: F32 = 1, ahead = place
  while ahead >= cars_in_row(radius) {
    ahead -= cars_in_row(radius)
    radius += row_gap
    turn = -turn
  }

  share = F32(ahead) / F32(cars_in_row(radius) - 1)
  outward = site.away.rotate(direction((share * 2 - 1) * row_reach(radius) * turn))
  Pose { at: site.center + outward * radius, heading: outward.perpendicular() * -turn }
}

fn cars_in_row(radius: F32) -> Int {
  (radius * row_reach(radius) * 2 / car_gap).to_int_clamped(1, 1000) + 1
}

// How far around a row goes on either side, in radians. Every row stops short of the road.
fn row_reach(radius: F32) -> F32 { pi / 2 + 4 / radius }
