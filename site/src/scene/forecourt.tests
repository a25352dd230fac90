import shading { vec2 }

const site = Site { node: 7, center: vec2(100, 100), away: vec2(0, 1) }

test "no two cars stand in one place, and none stands on the road" {
  poses = List.filled_by(8, plug => bay(site, plug, 8))
    + List.filled_by(90, place => place_in_line(site, place))
  for i, pose in poses {
    expect poses[..i].all(other => (other.at - pose.at).length() > 3.5)
    expect pose.at.y > 91
  }
}

test "each car in line is just behind the one before it" {
  for place in 1..90 {
    (ahead, behind) = (place_in_line(site, place - 1), place_in_line(site, place))
    expect (ahead.at - behind.at).length() < 8 and behind.local(ahead.at).x > -0.1
  }
}
