// The light at each hour of the day.
import math { pi }
import shading { Rgb, Vec2, cos, rgb, sin, smoothstep, vec2 }
import ../rules/clock { ticks_per_day, ticks_per_hour }

const sunrise: F32 = 5
const sunset: F32 = 21

// `direct` is the light of the sun or the moon, which is toward `bearing` and rises by `pitch` for
// each step that way. `night` runs from 0 by day to 1 in the dark.
pub data Sky { bearing: Vec2, pitch: F32, direct: Rgb, ambient: Rgb, night: F32 }

pub fn Sky.new(now: Size) -> Sky {
  hour = F32(now % ticks_per_day) / ticks_per_hour
  is_day = sunrise <= hour < sunset
  dark_hours = shading.modulo(hour - sunset, 24)
  progress = if is_day {
    (hour - sunrise) / (sunset - sunrise)
  } else {
    dark_hours / (24 + sunrise - sunset)
  }

  // The sun and the moon both cross the top of the picture, since hills that are lit from below
  // look like hollows.
  height = sin(progress * pi)
  sunlight = rgb(0.95, 0.44, 0.17).mix(rgb(0.92, 0.84, 0.7), smoothstep(0.15, 0.8, height))
  daylight = if is_day { height } else { -height }
  twilight = rgb(0.035, 0.048, 0.15).mix(rgb(0.16, 0.115, 0.33), smoothstep(-0.4, 0.05, daylight))
  Sky {
    bearing: vec2(cos(progress * pi), -0.25 - height * 0.6).normalize_or_zero(),
    pitch: 0.16 + height * height * 0.75,
    direct: (if is_day { sunlight } else { rgb(0.04, 0.075, 0.15) }) * smoothstep(0, 0.22, height),
    ambient: twilight.mix(rgb(0.29, 0.28, 0.42), smoothstep(0, 0.6, daylight)),
    night: smoothstep(0.3, -0.1, daylight),
  }
}

// Where the shadow of something one kilometer tall ends.
pub fn Sky.shadow(self) -> Vec2 { @bearing * (-1 / (@pitch + 0.3)) }

// Shadows fade out as the sun and the moon change places, so that they never jump.
pub fn Sky.shadow_strength(self) -> F32 { min(@direct.r * 0.6, 0.45) }
