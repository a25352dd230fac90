import random
import test_tabs { css, wait }
import ../../fixtures/places { jackrabbit, south_highway }
import ../../fixtures/visitor { are_apart, canvas, numbers_in, open_desert, pixel_of, use_tool }
import ../../world/oasis { find_site }
import ../../world/opening

with test_tabs

test "a new oasis's sign doesn't hide its neighbor's" {
  set_time_limit(480s)
  tab = open_desert()
  use_tool(tab, "Highway", south_highway)
  use_tool(tab, "Charger", [jackrabbit])
  [one, other] = ["Jackrabbit", "Roadrunner"].map(
    name => tab.bounding_box(css(".sign", showing: name))
  ) else panic("there are two")
  expect are_apart(one, other)
}

fn nearest_of(pixels: [(F64, F64)], x: F64, y: F64) -> Int? {
  pixels.find(try pixels.min_by(pixel => (pixel.0 - x).hypot(pixel.1 - y).to_int_clamped()))
}

test "wherever oases are built, each sign is in the clear and tied to its own, at any size of window" {
  set_time_limit(480s)
  tab = open_desert()
  var rng = random.new(each(1, 2, 3)), built = opening.build()
  while built.oases.size < 18 {
    node = built.roads.nodes[rng.below(built.roads.nodes.size)]
    at = node.spot.at + shading.direction(F32(rng.below(628)) / 100) * 13
    site = find_site(at, built.roads, built.oases) else continue
    built.add_plug(site.center)
    use_tool(tab, "Charger", [site.center])
  }

  for (width, height) in [(1336, 700), (1120, 640), (844, 390), (390, 800)] {
    tab.resize(width, height)
    wait(500ms)
    labels = List.filled_by(
      Town.all.size + 18,
      k => tab.bounding_box(css(".pinned:nth-of-type({k + 1}) > *")),
    )
    whole = tab.bounding_box(canvas)
    ponds = built.oases.map(it => pixel_of(tab, it.site.center))
    for k, sign in labels[Town.all.size..] {
      expect labels[..Town.all.size + k].all(other => are_apart(sign, other))
      expect 0 <= sign.x <= whole.width - sign.width and 0 <= sign.y <= whole.height - sign.height
      (x, y) = (sign.x + sign.width / 2, sign.y + sign.height / 2)
      tether = numbers_in(tab, css(".tethers path:nth-of-type({k + 1})"), "d")
      expect nearest_of(ponds, tether[0], tether[1]) == k
        and (tether[2] - x).hypot(tether[3] - y) < 1

      // In a smaller window, the only clear place may be nearer to another oasis.
      if width == 1336 { expect nearest_of(ponds, x, y) == k }
    }
  }
}
