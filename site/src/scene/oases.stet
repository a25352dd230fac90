// Draws the oases: the grass, the pond, and a bay for each plug.
import gpu
import graphics { RenderPass }
import shading { Quad, Rgba, Vec2, abs, noise, smoothstep, srgb, vec2, white }
import ../world/oasis { Oasis, Site, radius }
import ./forecourt
import ./shapes { Pose, distance_to_box }
import ./shot { Shot }

const dry_grass = srgb(0xb2b06c)
const grass = srgb(0x5d9455)
const paving = srgb(0x57505c)
const curb = srgb(0xf3e3c4)
const bay_paint = srgb(0x2f7f9c)
const shallows = srgb(0x62e0d8)
const deep_water = srgb(0x1791c4)

const pond_radius: F32 = 3.5
const bay_size = vec2(3.1, 1.65)

// The middle of an oasis, facing away from its road.
fn middle_of(site: Site) -> Pose { Pose { at: site.center, heading: site.away } }

// The grass goes under the roads, and the rest goes over them.
pub fn draw_grass(edit pass: RenderPass, oases: [Oasis], shot: Shot) {
  pass.draw_quads(
    gpu.Buffer.of(oases.map(it => it.site.center - it.site.away * 2)),
    :alpha,
    center => Quad.square(center, 28),
    (pixel, center) => {
      at = pixel.position_2d()
      distance = (at - center).length() + noise(at * 0.16) * 7 + noise(at * 0.7) * 2
      dry_grass.mix(grass, smoothstep(23, 16, distance) * 0.85)
        .with_alpha(max(shot.cover(distance - 23), smoothstep(28, 22, distance) * 0.4))
    },
  )
}

pub fn draw_forecourts(edit pass: RenderPass, oases: [Oasis], shot: Shot) {
  pass.draw_quads(
    gpu.Buffer.of(oases.map(it => middle_of(it.site))),
    :alpha,
    middle => middle.quad(vec2(radius + 2, radius + 2)),
    (pixel, middle) => forecourt_color(middle.local(pixel.position_2d()), shot),
  )
  pass.draw_quads(
    gpu.Buffer.of(oases.flat_map(bays)),
    :alpha,
    bay => bay.quad(bay_size + shot.pixel_size),
    (pixel, bay) => {
      edge = distance_to_box(bay.local(pixel.position_2d()), bay_size, 0.5)
      white.mix(bay_paint, shot.cover(edge + 0.2)).with_alpha(shot.cover(edge))
    },
  )
}

pub fn bays(oasis: Oasis) -> List<Pose> {
  count = oasis.charger.plugs.size
  List.filled_by(count, plug => forecourt.bay(oasis.site, plug, count))
}

fn forecourt_color(at: Vec2, shot: Shot) -> Rgba {
  distance = at.length()
  driveway = distance_to_box(at + vec2(radius - 2, 0), vec2(2.2, 3.6), 0)
  paved = shot.cover(min(distance - radius + 0.5, driveway))
  shore = distance - pond_radius + (noise(at * 0.4) - 0.5) * 0.7
  ripples = smoothstep(0.06, 0, abs(noise(at * 0.9 + shot.seconds * 0.3) - 0.5)) * 0.18
  water = shallows.mix(deep_water, smoothstep(0, -2.6, shore)).mix(white, ripples)
  curb
    .mix(paving, paved)
    .mix(grass, shot.cover(distance - pond_radius - 0.9))
    .mix(water, shot.cover(shore))
    .with_alpha(max(shot.cover(distance - radius), paved))
}
