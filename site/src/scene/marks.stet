// Draws the rings that point things out.
import gpu
import graphics { RenderPass }
import shading { Quad, Rgb, Vec2, abs, fract, srgb }
import ./cars { Figure }
import ./shot { Shot }

pub data Ring { at: Vec2, radius: F32, color: Rgb, opacity: F32 = 1 }

const hazard = srgb(0xff3018)

// A ring spreads again and again from each car that's waiting for a tow.
pub fn distress_calls(figures: [Figure], shot: Shot) -> List<Ring> {
  phase = fract(shot.seconds)
  figures.filter(it => it.doing == :stranded).flat_map(it => [
    Ring { at: it.pose.at, radius: 4.2, color: hazard },
    Ring { at: it.pose.at, radius: 4.2 + phase * 7, color: hazard, opacity: 1 - phase },
  ])
}

// A ring has a dark edge, so that it shows on salt as well as at night.
pub fn draw_rings(edit pass: RenderPass, rings: [Ring], shot: Shot) {
  thickness = max(shot.pixel_size * 1.2, 0.35)
  pass.draw_quads(
    gpu.Buffer.of(rings),
    :alpha,
    ring => Quad.square(ring.at, ring.radius + thickness * 3),
    (pixel, ring) => {
      edge = abs((pixel.position_2d() - ring.at).length() - ring.radius) - thickness
      line = shot.cover(edge)
      (ring.color * line).with_alpha(
        max(line, shot.cover(edge - thickness * 0.7) * 0.45) * ring.opacity
      )
    },
  )
}
