// Draws the towns, and all that stands on the ground and casts a shadow.
import gpu
import graphics { RenderPass }
import shading { Quad, Rgb, Vec2, abs, cos, mix, noise, sign, sin, smoothstep, srgb, vec2, white }
import ../land/terrain
import ../land/towns { Town }
import ./shapes { Pose, distance_to_box }
import ./shot { Shot }

pub type Kind = house | tower | pool | palm

pub data Prop { kind: Kind, pose: Pose, half_size: Vec2, height: F32, color: Rgb = white }

const pavement = srgb(0xb9a592)
const water = srgb(0x35bfe0)
const fronds = srgb(0x2c7a45)
const shade = srgb(0x2a2040)

pub fn draw_town_grounds(edit pass: RenderPass, shot: Shot) {
  pass.draw_quads(
    gpu.Buffer.of(Town.all.map(town => Quad.square(town.at(), town.radius() + 4))),
    :alpha,
    square => square,
    (pixel, square) => {
      at = pixel.position_2d()
      edge = (at - square.center).length() - square.across.x + 1 + noise(at * 0.2) * 5
      pavement.with_alpha(shot.cover(edge) * 0.45 + smoothstep(0, -8, edge) * 0.4)
    },
  )
}

pub fn draw(edit pass: RenderPass, props: gpu.Buffer<Prop>, shot: Shot) {
  pass.draw_quads(
    props,
    :alpha,
    prop => Quad.stroke(prop.pose.at, prop.shadow_end(shot), prop.half_size.length() + 0.3),
    (pixel, prop) => shade.with_alpha(
      prop.shadow_at(pixel.position_2d(), shot) * shot.sky.shadow_strength()
    ),
  )
  pass.draw_quads(
    props,
    :alpha,
    prop => prop.pose.quad(prop.half_size + shot.pixel_size),
    (pixel, prop) => {
      at = prop.pose.local(pixel.position_2d())
      prop.color_at(at, shot).with_alpha(shot.cover(prop.edge(at, shot)))
    },
  )
}

fn Prop.shadow_end(self, shot: Shot) -> Vec2 { @pose.at + shot.sky.shadow() * (@height + 0.01) }

// A building's shadow starts at its foot, but a palm's is only of its crown.
fn Prop.shadow_at(self, point: Vec2, shot: Shot) -> F32 {
  end = @shadow_end(shot)
  center = if @kind == :palm { end } else { terrain.nearest_on_segment(point, @pose.at, end) }
  smoothstep(0.25, -0.25, @edge(@pose.local(point - center + @pose.at), shot))
}

fn Prop.edge(self, at: Vec2, shot: Shot) -> F32 {
  if @kind != :palm {
    return distance_to_box(at, @half_size, if @kind == :pool { 0.6 } else { 0.1 })
  }

  sway = sin(shot.seconds * 1.3 + @pose.at.x) * 0.05 * at.length()
  leaves = abs(cos((at.y.atan2(at.x + 0.0001) + sway) * 3.5))
  (at.length() - @half_size.x * mix(0.35, 1, leaves * leaves)) * 0.5
}

fn Prop.color_at(self, at: Vec2, shot: Shot) -> Rgb {
  inside = shot.cover(@edge(at, shot) + 0.28)
  match @kind {
    :house => @color * (0.86 + sign(at.y) * @pose.heading.cross(shot.sky.bearing) * 0.14)
    :tower => {
      lift_shaft = shot.cover(distance_to_box(at - 0.3, vec2(0.4, 0.4), 0))
      white.mix(@color * 0.8, inside) * (1 - lift_shaft * 0.4)
    }
    :pool => white.mix(water, inside)
    :palm => fronds * (0.55 + at.length() / @half_size.x * 1.1)
  }
}
