import shading { vec2 }
import ../world/network { Network }

fn bare_session() -> Session { Session(Desert(Network(), 0, 1)) }

test "a second is six minutes at any frame rate, and nothing while paused" {
  frames = each(30, 60, 144)
  var session = bare_session()
  for _ in 0..frames { session.pass(1 / F64(frames), :normal) }
  session.pass(1, :paused)
  expect session.desert.now == 60
}

test "two strokes make two highways, with nothing between them" {
  var session = bare_session()
  session.obey(:drag(:highway, vec2(100, 200), vec2(126, 200)))
  session.obey(:drag(:highway, vec2(126, 200), vec2(151, 200)))
  session.obey(:lift)
  session.obey(:drag(:highway, vec2(300, 200), vec2(351, 200)))
  expect session.desert.network.roads.link_count == 20
}

test "the user is told when the asphalt runs out" {
  var session = bare_session()
  for row in 0..25 {
    for x in [0, 520] {
      end = vec2(F32(if row % 2 == 0 { x } else { 520 - x }), F32(row * 14))
      session.obey(:drag(:highway, vec2(0, 0), end))
    }
  }

  expect session.obey(:lift) fails Refusal.too_many_roads
}
