import random
import ../../fixtures/places { jackrabbit, south_highway }
import ../../world/network { Network }
import ../../world/opening

const windows = [vec2(1040, 700), vec2(785, 530), vec2(390, 390), vec2(320, 320)]

fn posts_of(built: Network) -> List<Post> {
  built.oases.map(it => Post { name: it.name, site: it.site })
}

// Returns the signs that lie over a name or another sign. None of those has room beside its oasis.
fn hidden_signs(posts: [Post], view: Camera) -> List<Text> {
  places = place_signs(posts, view)
  names = Town.all.map(town => Patch(place_of_name(town), size_of_name(town, view), view))
  signs = List.filled_by(posts.size, k => Patch(places[k], size_of_sign(posts[k], view), view))
  var hidden = List<Text>()
  for k, sign in signs {
    expect sign.distance_to(posts[k].site.center) < 35
    others = names + signs[..k] + signs[k + 1..]
    if others.any(other => other.overlap(sign) > 0) {
      expect not has_room(posts[k].site.center, sign.half, others)
      hidden.push(posts[k].name)
    }
  }

  hidden
}

// Tries every kilometer of the map, for a place by the pond with 3 km to spare all around.
fn has_room(pond: Vec2, half: Vec2, others: [Patch]) -> Bool {
  whole = Patch { center: map_size / 2, half: map_size / 2 }
  for k in 0..520 * 350 {
    center = vec2(F32(k % 520), F32(k / 520))
    (sign, roomy) = (Patch { center, half }, Patch { center, half: half + 3 })
    if 12 <= sign.distance_to(pond) <= 24
        and roomy.overlap(whole) == roomy.overlap(roomy)
        and others.all(other => other.overlap(roomy) == 0) {
      return true
    }
  }

  false
}

fn all_24_oases(seed: Int) -> List<Post> {
  var rng = random.new(seed), built = opening.build()
  built.draw_highway(south_highway)
  built.draw_highway([vec2(0, 8), vec2(512, 8), vec2(512, 350)])
  while built.oases.size < 24 {
    built.add_plug(vec2(F32(rng.below(520)), F32(rng.below(350)))) catch _ {}
  }

  posts_of(built)
}

test "at any zoom, a sign hides something only if there's no room beside its oasis" (
  seed: u32,
  closer: u8,
) {
  set_time_limit(120s)
  posts = all_24_oases(seed)
  for window in windows {
    for zoom in [1, 1 + F32(closer) / 40] { _ = hidden_signs(posts, Camera { window, zoom }) }
  }
}

test "a sign makes room for one that has nowhere else to go" {
  posts = all_24_oases(each(25, 520))
  for window in windows { expect hidden_signs(posts, Camera { window }) == [] }
}

test "now and then there really is no room" {
  expect hidden_signs(all_24_oases(358963543), Camera { window: windows[1] }).has("Yucca")
}

test "even oases that are packed as tightly as they'll go find room for their signs" {
  var built = Network()
  for y in [110, 145, 180, 215] { built.draw_highway([vec2(130, F32(y)), vec2(380, F32(y))]) }
  for k in 0..24 {
    built.add_plug(vec2(F32(160 + k % 6 * 35), F32(123 + k / 6 * 35)))
  }

  expect built.oases.size == 24
  for window in windows {
    expect hidden_signs(posts_of(built), Camera { window }) == []
  }
}

fn with_jackrabbit() -> List<Post> {
  var built = opening.build()
  built.draw_highway(south_highway)
  built.add_plug(jackrabbit)
  posts_of(built)
}

test "a new oasis moves only the sign that's in its way" {
  (posts, view) = (with_jackrabbit(), Camera { window: windows[0] })
  (before, after) = (place_signs(posts[..9], view), place_signs(posts, view))
  for k, place in before {
    expect (after[k] != place) == (posts[k].name == "Roadrunner")
  }
}

test "where there's room, a sign is nearer to its own oasis than to any other" {
  posts = with_jackrabbit()
  for window in windows {
    for k, place in place_signs(posts, Camera { window }) {
      nearest = posts.min_by(it => ((it.site.center - place).length() * 100).to_int_clamped())
      expect nearest?.name == posts[k].name
    }
  }
}
