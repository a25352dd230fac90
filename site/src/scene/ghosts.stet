// Draws the trips that nobody dared begin. For each one, the ghost of a car floats from home toward
// the place that it never saw, and the more there are between two towns, the bolder their arc is.
import gpu
import graphics { RenderPass }
import shading { Quad, Rgb, Vec2, abs, smoothstep, srgb, vec2, white }
import ../land/towns { Town }
import ../world/regrets { Reason, Regret, Regrets, ticks_remembered }
import ./shapes { Pose, distance_to_box }
import ./shot { Shot }

const dot_gap: F32 = 3.6
const ghost_size = vec2(2.7, 1.45)

// The panel's style sheet has the same colors.
const violet = srgb(0x8a4dff)
const blue = srgb(0x1f78ff)
const pink = srgb(0xf03cb4)

table color_for(reason: Reason) -> Rgb {
  :no_road      => violet
  :out_of_range => blue
  :long_lines   => pink
}

// Each reason bows by its own amount, so that two towns' arcs don't hide each other.
data Arc { one: Town, other: Town, reason: Reason }

fn arc_of(regret: Regret) -> Arc {
  (one, other) = regret.towns_in_order()
  Arc { one, other, reason: regret.reason }
}

fn Arc.point(self, share: F32) -> Vec2 {
  (from, to) = (@one.at(), @other.at())
  upward = (to - from).perpendicular() * (if to.x > from.x { -1 } else { 1 })
  from.mix(to, share) + upward * (share * (1 - share) * (0.22 + F32(Int(@reason)) * 0.09))
}

pub data Ghost { pose: Pose, color: Rgb, opacity: F32 }

// This runs from 0 to 1 over the time that a regret is remembered.
fn age_of(regret: Regret, now: Size) -> F32 { F32(now - regret.at) / ticks_remembered }

fn presence(age: F32) -> F32 { smoothstep(0, 0.04, age) * smoothstep(1, 0.6, age) }

pub fn ghost_of(regret: Regret, now: Size) -> Ghost {
  (arc, age) = (arc_of(regret), age_of(regret, now))
  (share, step) = if regret.from == arc.one { (age, F32(0.01)) } else { (1 - age, F32(-0.01)) }
  heading = (arc.point(share + step) - arc.point(share)).normalize_or_zero()
  Ghost {
    pose: Pose { at: arc.point(share), heading },
    color: color_for(regret.reason),
    opacity: presence(age),
  }
}

pub data Dot { at: Vec2, radius: F32, color: Rgb, opacity: F32 }

pub fn dots(regrets: Regrets, now: Size) -> List<Dot> {
  var weights = Map<Arc, F32>(), found = List<Dot>()
  for regret in regrets.recent {
    weights.get_or_insert(arc_of(regret), 0) += presence(age_of(regret, now))
  }

  for arc, weight in weights {
    count = ((arc.other.at() - arc.one.at()).length() / dot_gap).to_int_clamped(1, 500)
    boldness = weight / (weight + 4)
    for k in 1..count {
      at = arc.point(F32(k) / F32(count))
      found.push(Dot {
        at,
        radius: 0.3 + boldness * 0.6,
        color: color_for(arc.reason),
        opacity: min(boldness * 2, 0.95),
      })
    }
  }

  found
}

pub fn draw(edit pass: RenderPass, regrets: Regrets, now: Size, shot: Shot) {
  pass.draw_quads(
    gpu.Buffer.of(dots(regrets, now)),
    :alpha,
    dot => Quad.square(dot.at, dot.radius + shot.pixel_size),
    (pixel, dot) => legible(dot.color, shot)
      .with_alpha(shot.cover((pixel.position_2d() - dot.at).length() - dot.radius) * dot.opacity),
  )
  pass.draw_quads(
    gpu.Buffer.of(regrets.recent.map(regret => ghost_of(regret, now))),
    :alpha,
    ghost => ghost.pose.quad(ghost_size + 0.3 + shot.pixel_size),
    (pixel, ghost) => {
      at = ghost.pose.local(pixel.position_2d())
      edge = distance_to_box(at, ghost_size, 0.85)
      outline =
        shot.cover(min(abs(edge) - 0.28, distance_to_box(at - vec2(0.8, 0), vec2(0.22, 0.8), 0.2)))
      opacity = max(outline, shot.cover(edge) * (0.45 - shot.sky.night * 0.3))
      white.mix(legible(ghost.color, shot), 0.25 + outline * 0.75)
        .with_alpha(opacity * ghost.opacity)
    },
  )
}

// A color is darker over the bright sand, and lighter at night.
fn legible(color: Rgb, shot: Shot) -> Rgb { (color * 0.6).mix(color + 0.15, shot.sky.night) }
