// The lights that come on at dusk: windows, forecourts and headlights. They're added up in a
// texture, which then lights the ground along with the sky.
import gpu
import graphics { RenderPass }
import shading { Rgb, Vec2, abs, random, rgb, smoothstep, vec2 }
import ../world/oasis { Oasis }
import ./cars { Figure }
import ./props { Prop }
import ./shapes { Pose }
import ./shot { Shot }

// A beam shines ahead of its pose, and any other lamp all around it.
data Lamp { pose: Pose, reach: F32, color: Rgb, is_beam: Bool = false }

const windows = rgb(1, 0.55, 0.2)
const pool_light = rgb(0.3, 0.9, 1.1)
const floodlight = rgb(0.65, 1, 1.05)
const headlights = rgb(1.5, 1.25, 0.8)

pub fn draw(edit pass: RenderPass, props: [Prop], oases: [Oasis], figures: [Figure], shot: Shot) {
  lamps = props.filter_map(lamp_of)
    + oases.map(floodlight_of)
    + figures.filter(it => it.doing == :driving).map(beam_of)
  pass.draw_quads(
    gpu.Buffer.of(lamps),
    :add,
    lamp => lamp.pose.quad(vec2(lamp.reach, lamp.reach)),
    (pixel, lamp) => lamp.color.with_alpha(lamp.strength(pixel.uv * 2 - 1) * shot.sky.night),
  )
}

// `at` runs from -1 to 1 across the lamp's reach.
fn Lamp.strength(self, at: Vec2) -> F32 {
  cone = smoothstep(abs(at.x) * 0.5 + 0.09, 0, abs(at.y)) * smoothstep(-0.03, 0.05, at.x)
  smoothstep(1, 0, at.length()).powi(2) * (if @is_beam { cone } else { 1 })
}

fn lamp_of(prop: Prop) -> Lamp? {
  brightness = random((prop.pose.at.x * 100).to_int_clamped(0, 100_000))
  match prop.kind {
    :house => Lamp { pose: prop.pose, reach: 6, color: windows * brightness * 0.9 }
    :tower => Lamp { pose: prop.pose, reach: 22, color: windows * 0.12 }
    :pool => Lamp { pose: prop.pose, reach: 5, color: pool_light }
    :palm => none
  }
}

fn floodlight_of(oasis: Oasis) -> Lamp {
  Lamp {
    pose: Pose { at: oasis.site.center, heading: oasis.site.away },
    reach: 36,
    color: floodlight,
  }
}

fn beam_of(figure: Figure) -> Lamp {
  nose = figure.pose.at + figure.pose.heading * figure.half_size.x
  Lamp {
    pose: Pose { ..figure.pose, at: nose },
    reach: 20,
    color: headlights * figure.opacity,
    is_beam: true,
  }
}
