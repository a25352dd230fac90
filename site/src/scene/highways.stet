// Draws the roads.
import gpu
import graphics { RenderPass }
import shading { Quad, Rgb, srgb }
import ../land/stretch { Stretch }
import ../land/terrain { distance_to_segment }
import ./shot { Shot }

pub const half_width: F32 = 3.1

const gravel = srgb(0xf3dcb4)
const asphalt = srgb(0x46404a)
const old_roadbed = srgb(0xd6b68e)
const paint = srgb(0xd9c08a)

// Each layer is drawn for all of the links before the next, so that junctions have no seams.
pub fn draw(edit pass: RenderPass, links: gpu.Buffer<Stretch>, shot: Shot) {
  draw_band(edit pass, links, half_width + 0.7, gravel, shot)
  draw_band(edit pass, links, half_width, asphalt, shot)
  pass.draw_quads(
    links,
    :alpha,
    link => Quad.stroke(link.from.at, link.to.at, 1),
    (pixel, link) => {
      (from, to) = (link.from.at.mix(link.to.at, 0.3), link.from.at.mix(link.to.at, 0.7))
      paint.with_alpha(shot.cover(distance_to_segment(pixel.position_2d(), from, to) - 0.13) * 0.6)
    },
  )
}

pub fn draw_ruins(edit pass: RenderPass, ruins: gpu.Buffer<Stretch>, shot: Shot) {
  draw_band(edit pass, ruins, half_width - 0.6, old_roadbed, shot)
}

pub fn draw_band(
  edit pass: RenderPass,
  links: gpu.Buffer<Stretch>,
  radius: F32,
  color: Rgb,
  shot: Shot,
) {
  pass.draw_quads(
    links,
    :alpha,
    link => Quad.stroke(link.from.at, link.to.at, radius + shot.pixel_size),
    (pixel, link) => {
      distance = distance_to_segment(pixel.position_2d(), link.from.at, link.to.at)
      color.with_alpha(shot.cover(distance - radius))
    },
  )
}
