// What a stretch of road takes out of a battery. An effort is the meters of flat, windless road
// that would take as much, so it's the same for every car.
import shading { Vec2 }
import ./terrain
import ./wind { Wind }

pub type Effort = Int where 1 <= it <= 10_000_000

// A place on a road, with its height in meters.
pub data Spot { at: Vec2, elevation: F32 }

pub fn Spot.new(at: Vec2) -> Spot { Spot { at, elevation: terrain.elevation(at) } }

// A few kilometers of straight road, in the direction that they're driven.
pub data Stretch { from: Spot, to: Spot }

const cruising_speed: F32 = 110
const share_lost_to_the_air: F32 = 0.55
const effort_per_meter_climbed: F32 = 30
const effort_per_meter_descended: F32 = -15

// Even a car that's coasting downhill has to run its air conditioning.
const least_share: F32 = 0.15

pub fn Stretch.direction(self) -> Vec2 { (@to.at - @from.at).normalize_or_zero() }

pub fn Stretch.meters(self) -> Size {
  ((@to.at - @from.at).length() * 1000).round().to_int_clamped(1, 1_000_000)
}

pub fn Stretch.effort(self, wind: Wind) -> Effort {
  meters = F32(@meters())
  tailwind = wind.at(@from.at.mix(@to.at, 0.5)).dot(@direction())

  // Drag goes by the square of the air's speed, so a headwind costs more than a tailwind saves.
  airspeed = 1 - tailwind / cruising_speed
  rolling = meters * (1 - share_lost_to_the_air + share_lost_to_the_air * airspeed * airspeed)
  rise = @to.elevation - @from.elevation
  climbing = max(rise, 0) * effort_per_meter_climbed + max(-rise, 0) * effort_per_meter_descended
  max(rolling + climbing, meters * least_share).round().to_int_clamped(1, 10_000_000)
}
