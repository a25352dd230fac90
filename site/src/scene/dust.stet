// Draws the wind, as a cool haze with streaks that run through it. Neither has any state, since the
// time alone says where each streak is.
import gpu
import graphics { RenderPass }
import math { pi }
import shading {
  Quad, Rgba, Vec2, abs, floor, fract, noise, random, sin, smoothstep, srgb, vec2, white,
}
import ../land/terrain { map_size }
import ../land/wind { Wind }
import ./shot { Shot }

const streak_count = 3000
const haze = srgb(0x62a8d8)

// The haze reaches this far past the map's edges, and fades as it goes.
const margin: F32 = 25

pub fn draw_haze(edit pass: RenderPass, blowing: Wind, shot: Shot) {
  samples = gpu.Buffer.of(blowing.samples)
  pass.draw_quads(
    gpu.Buffer.of([Quad.rectangle(map_size / 2, map_size + margin * 2, 0)]),
    :alpha,
    whole_map => whole_map,
    (pixel, _) => haze_at(
      pixel.position_2d(),
      wind.blend(samples.items(), pixel.position_2d()),
      shot,
    ),
  )
}

pub fn draw_streaks(edit pass: RenderPass, blowing: Wind, shot: Shot) {
  samples = gpu.Buffer.of(blowing.samples)
  pass.draw_quads(
    gpu.Buffer.filled_by(streak_count, k => Streak(k, samples.items(), shot)),
    :alpha,
    streak => Quad.stroke(streak.tail, streak.head, 0.35 + shot.pixel_size * 0.6),
    (pixel, streak) => {
      taper =
        smoothstep(pixel.uv.x + 0.01, 0, abs(pixel.uv.y * 2 - 1)) * smoothstep(1, 0.94, pixel.uv.x)
      white.with_alpha(taper * streak.opacity * (1 - shot.sky.night * 0.6))
    },
  )
}

// Two copies of the noise slide downwind, and each starts again while the other hides it.
fn haze_at(at: Vec2, velocity: Vec2, shot: Shot) -> Rgba? {
  strength = velocity.length() / wind.strongest
    * smoothstep(margin, 0, (at - terrain.clamp_to_map(at)).length())
  if strength < 0.01 { return none }
  (phase, other_phase) = (fract(shot.seconds * 0.7), fract(shot.seconds * 0.7 + 0.5))
  gusts = shading.mix(
    noise((at - velocity * (phase * 0.45)) * 0.08),
    noise((at - velocity * (other_phase * 0.45)) * 0.08 + 9),
    abs(phase * 2 - 1),
  )
  haze.with_alpha(strength * (0.3 + gusts * 0.35))
}

data Streak { tail: Vec2, head: Vec2, opacity: F32 }

// Each time that a streak has faded, it starts again somewhere else.
fn Streak.new(index: Size, samples: [Vec2], shot: Shot) -> Streak {
  age = shot.seconds * 0.8 + random(index)
  seed = (index % streak_count + floor(age).to_int_clamped(0, 10_000) * streak_count) * 2
  home = vec2(random(seed), random(seed + 1)) * map_size
  velocity = wind.blend(samples, home)
  tail = home + velocity * ((fract(age) - 0.65) * 0.55)
  Streak {
    tail,
    head: tail + velocity * 0.2 + 0.001,
    opacity: sin(fract(age) * pi) * smoothstep(3, 40, velocity.length()),
  }
}
