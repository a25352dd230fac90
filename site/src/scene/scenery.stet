// Lays out the houses, pools and palms. They make way for the user's roads, so this is done again
// whenever those change.
import shading { Rgb, Vec2, direction, random, srgb, vec2 }
import ../land/roads { Roads }
import ../land/towns { Town }
import ../world/network { Network }
import ../world/oasis { Site }
import ./highways
import ./props { Prop }
import ./shapes { Pose }

const block: F32 = 4.1

const roofs: [Rgb; 5] = [
  srgb(0xfaf3e6), srgb(0xd4674a), srgb(0xf4e2c4), srgb(0xb9523f), srgb(0x7fa9b5),
]

const glass_tower = srgb(0xc9d8e4)

// The shortest come first, so that the tallest are drawn on top.
pub fn lay_out(network: Network) -> List<Prop> {
  in_towns = Town.all.flat_map(town => town_props(town, network.roads))
  palms = network.oases
    .flat_map(it => oasis_palms(it.site))
    .filter(palm => is_off_road(palm.pose.at, network.roads))
  (in_towns + palms).sorted_by(prop => (prop.height * 100).to_int_clamped())
}

fn is_off_road(at: Vec2, roads: Roads) -> Bool {
  roads.nearest(at, highways.half_width + 2.5) is none
}

fn town_props(town: Town, roads: Roads) -> List<Prop> {
  var found = List<Prop>()
  heading = direction(F32(Int(town)) * 0.9 + 0.3)
  for row in -6..=6 {
    for column in -6..=6 {
      seed = ((Int(town) * 16 + row) * 16 + column) * 8
      at = town.at() + (vec2(F32(column), F32(row)) * block).rotate(heading)
      outskirts = (at - town.at()).length() / town.radius()
      if outskirts < 0.78 + random(seed) * 0.25 and is_off_road(at, roads) {
        found.push(lot(town, Pose { at, heading }, outskirts, seed))
      }
    }
  }

  found
}

// Cities have towers in the middle, and resorts have pools and palms.
fn lot(town: Town, pose: Pose, outskirts: F32, seed: Int) -> Prop {
  half_size = vec2(1.05, 0.9) + vec2(random(seed + 1), random(seed + 2)) * 0.55
  leisure = random(seed + 3) / (0.1 + F32(town.appeal) * 0.035)
  stories = F32(town.people + town.appeal) * (1 - outskirts * 1.6) * random(seed + 4)
  if leisure < 0.6 { return palm(pose.at, seed) }
  if leisure < 1 { return Prop { kind: :pool, pose, half_size, height: 0 } }
  if stories > 1.2 {
    return Prop {
      kind: :tower,
      pose,
      half_size: vec2(1.5, 1.5),
      height: 1.2 + stories * 0.5,
      color: glass_tower,
    }
  }

  Prop {
    kind: :house,
    pose,
    half_size,
    height: 0.8,
    color: roofs[(random(seed + 5) * 5).to_int_clamped(0, 4)],
  }
}

// These are measured from the pond, with x away from the road. They keep clear of the line.
const palm_spots: [(F32, F32); 9] = [
  (-7, 11), (-7.3, -11.5), (-6.8, 15.5), (-7.2, -16), (-20, -6), (-21.5, -1.5), (-20, 7), (-24, 3),
  (-3.4, 1.8),
]

fn oasis_palms(site: Site) -> List<Prop> {
  List.filled_by(palm_spots.size, k => {
    (x, y) = palm_spots[k]
    palm(site.center + vec2(x, y).rotate(site.away), site.node * 32 + k * 2)
  })
}

fn palm(at: Vec2, seed: Int) -> Prop {
  radius = 2.1 + random(seed) * 0.7
  Prop {
    kind: :palm,
    pose: Pose { at, heading: direction(random(seed + 1) * 6) },
    half_size: vec2(radius, radius),
    height: 1.7,
  }
}
