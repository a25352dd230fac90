// Otherwise no key could ever act there.
test "wherever the marker is, in any window and at any zoom, it can be brought into view" (
  place: (u8, u8),
  size: (u8, u8),
  pivot: (u8, u8),
  zoom: u8,
) {
  var view = Camera { window: vec2(F32(size.0), F32(size.1)) * 13 + 100 }
  view.follow(Motion { x: F64(pivot.0) * 9, y: F64(pivot.1) * 9, scale: 1 + F64(zoom) / 32 })
  at = terrain.clamp_to_map(vec2(F32(place.0) * 2.4, F32(place.1) * 1.7) - 40)
  view.follow(pan_to_show(at, view))
  expect is_in_view(at, view)
}

test "a key acts only at a marker that's ringed and in view, unless its own press showed that" {
  (view, near, far) = (Camera { window: vec2(1040, 700), zoom: 4 }, vec2(260, 175), vec2(10, 10))
  for (at, is_repeat, expected) in [
    (near, false, [false, false, false, true, true]),
    (near, true, [false, false, false, false, true]),
    (far, false, [false, false, false, false, false]),
  ] {
    markers = [Marker.absent, :hidden(at), :unringed(at), :just_shown(at), :ready(at)]
    expect markers.map(it => it.lets_key_act(is_repeat, view)) == expected
  }
}
