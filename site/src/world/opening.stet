// The desert as the user first finds it. It's unfinished on purpose: Last Chance has no road.
import shading { Vec2, vec2 }
import ../rules/clock { ticks_per_hour }
import ./blueprint { Blueprint }
import ./census
import ./desert { Desert }
import ./network { Network }

const highways: List<List<(F32, F32)>> = [
  [(38, 180), (100, 172), (165, 212), (232, 196), (300, 160), (385, 122), (430, 130), (478, 108)],
  [(72, 48), (125, 78), (160, 62), (190, 92), (240, 78), (290, 42)],
  [(290, 42), (322, 78), (308, 115), (328, 148)],
  [(72, 48), (48, 90), (58, 132), (38, 180)],
  [(176, 206), (192, 240), (200, 285), (236, 308)],
  [(236, 308), (290, 316), (325, 278), (365, 296), (405, 276), (462, 292)],
  [(478, 108), (494, 165), (466, 225), (462, 292)],
]

// Where each oasis is, and how many plugs it has.
const oases: List<(F32, F32, Int)> = [
  (120, 198, 5), (224, 214, 6), (352, 122, 7), (212, 262, 4), (252, 86, 5), (112, 86, 4),
  (398, 294, 3), (292, 178, 3), (292, 318, 2),
]

// The first picture is of a Friday afternoon, with the day's traffic already on the road.
pub fn holiday_under_way(seed: Int) -> Desert {
  var desert = Desert(build(), 9 * ticks_per_hour, seed)
  desert.run(6 * ticks_per_hour)
  desert
}

pub fn quiet_morning(map: Blueprint, seed: Int) -> Desert {
  claim result.now == 7 * 600 and result.traffic.set_out == 0

  Desert(map.build(), 7 * ticks_per_hour, seed)
}

pub fn build() -> Network {
  claim census.guests(result.oases) == 0

  var built = Network()
  for corners in highways {
    var points: List<Vec2> = corners.map(((x, y)) => vec2(x, y))
    for _ in 0..4 { points = cut_corners(points) }
    built.draw_highway(points)
  }

  for (x, y, plugs) in oases {
    for _ in 0..plugs {
      built.add_plug(vec2(x, y)) catch _ { panic("every opening site is clear") }
    }
  }

  built.paint_wind(vec2(485, 170), vec2(462, 250))
  built
}

// Doing this a few times turns corners into curves. The two ends stay where they are.
fn cut_corners(points: [Vec2]) -> List<Vec2> {
  var cut: List<Vec2> = [points[0]]
  for k in 1..points.size {
    cut.push(points[k - 1].mix(points[k], 0.25))
    cut.push(points[k - 1].mix(points[k], 0.75))
  }

  cut.push(points[points.size - 1])
  cut
}
