// Draws the cars. They aren't shaded by the sky, so that their color tells their charge at any
// hour.
import gpu
import graphics { RenderPass }
import shading { Rgb, Rgba, Vec2, abs, fract, saturate, smoothstep, srgb, vec2, white }
import ../rules/car { Model }
import ./shapes { Pose, distance_to_box }
import ./shot { Shot }

pub type Doing = driving | waiting | charging | stranded | leaving

// `charge` runs from 0 to 1. `roof` is how far ahead of the car's middle its roof starts and ends.
pub data Figure {
  pose: Pose,
  half_size: Vec2,
  roof: Vec2,
  charge: F32 = 1,
  doing: Doing = :driving,
  opacity: F32 = 0,
}

pub fn Figure.new(model: Model, pose: Pose) -> Figure {
  match model {
    :hatchback => Figure { pose, half_size: vec2(2.35, 1.3), roof: vec2(-1.5, 0.4) }
    :sedan => Figure { pose, half_size: vec2(2.85, 1.35), roof: vec2(-1.2, 0.6) }
    :camper => Figure { pose, half_size: vec2(3.2, 1.5), roof: vec2(-3.2, 1.7) }
  }
}

const green = srgb(0x2fe06a)
const yellow = srgb(0xffd426)
const red = srgb(0xff2a2a)
const glass = srgb(0x1c2633)

// A car that's down to its reserve is fully red.
pub fn charge_color(charge: F32) -> Rgb {
  red
    .mix(yellow, saturate((charge - 0.12) / 0.28).powi(2))
    .mix(green, smoothstep(0.38, 0.68, charge))
}

pub fn draw(edit pass: RenderPass, figures: gpu.Buffer<Figure>, shot: Shot) {
  pass.draw_quads(
    figures,
    :alpha,
    figure => figure.pose.quad(figure.half_size + 1.5 + shot.pixel_size),
    (pixel, figure) => figure.color_at(pixel.position_2d(), shot),
  )
}

fn Figure.color_at(self, point: Vec2, shot: Shot) -> Rgba {
  at = @pose.local(point)
  edge = distance_to_box(at, @half_size, 0.85)
  shadow_edge = distance_to_box(@pose.local(point - shot.sky.shadow() * 0.45), @half_size, 0.85)
  shadow = max(
    shot.cover(edge - 0.3) * 0.85,
    smoothstep(0.4, -0.3, shadow_edge) * shot.sky.shadow_strength(),
  )
  body = shot.cover(edge)
  (@paint_at(at, shot) * body).with_alpha(max(body, shadow) * @opacity)
}

fn Figure.paint_at(self, at: Vec2, shot: Shot) -> Rgb {
  from_roof = at - vec2((@roof.x + @roof.y) / 2, 0)
  roof_size = vec2((@roof.y - @roof.x) / 2, @half_size.y - 0.3)
  cabin = shot.cover(distance_to_box(from_roof - vec2(0.15, 0), roof_size + vec2(0.6, 0), 0.55))
  roof = shot.cover(distance_to_box(from_roof, roof_size + vec2(0, 0.1), 0.3))
  paint = charge_color(@charge) * (1 - abs(at.y / @half_size.y).powi(3) * 0.25)

  // A pulse of light runs down a car while it's at a plug.
  pulse = if @doing == :charging {
    fract(at.x * 0.14 + shot.seconds * 1.3).powi(6) * 0.4
  } else {
    0
  }

  headlamps = shot.cover((vec2(at.x, abs(at.y)) - @half_size + vec2(0.35, 0.55)).length() - 0.3)
  paint.mix(glass, cabin * (1 - roof) * 0.85).mix(white, max(pulse, headlamps * 0.8))
}
