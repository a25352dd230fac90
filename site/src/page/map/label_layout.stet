// Where the towns' names and the oases' signs stand. Their type doesn't shrink with the map, so the
// signs have to find room again at each zoom. They keep their places as the map is moved, and as
// their waits change.
import math { pi }
import shading { Vec2, direction, vec2 }
import ../../land/terrain { map_size }
import ../../land/towns { Town }
import ../../world/oasis { Site }
import ./camera { Camera }

// An oasis that needs a sign.
pub data Post { name: Text, site: Site }

// How far a sign's edge may be from the middle of its oasis, in kilometers. The best comes first.
const gaps: [F32; 3] = [18, 12, 25]
const bearings = 24

// From far away the type is smaller, and a sign has only its wait.
pub fn is_far(view: Camera) -> Bool { view.pixels_per_kilometer() < 1.5 }

pub fn place_of_name(town: Town) -> Vec2 { town.at() - vec2(0, town.radius() + 4) }

// These two are in CSS pixels. They go with labels.css, and leave room for a wide typeface.
fn size_of_name(town: Town, view: Camera) -> Vec2 {
  vec2(F32(town.title.size) * 0.66, 1.2) * if is_far(view) { 10 } else { 15 }
}

fn size_of_sign(post: Post, view: Camera) -> Vec2 {
  if is_far(view) { vec2(44, 12) } else { vec2(max(F32(post.name.size) * 6, 50) + 12, 31) }
}

// A rectangle on the map, in kilometers.
data Patch { center: Vec2, half: Vec2 }

fn Patch.new(center: Vec2, pixels: Vec2, view: Camera) -> Patch {
  Patch { center, half: pixels / 2 / view.pixels_per_kilometer() }
}

fn Patch.overlap(self, other: Patch) -> F32 {
  low = (@center - @half).max(other.center - other.half)
  high = (@center + @half).min(other.center + other.half)
  max(high.x - low.x, 0) * max(high.y - low.y, 0)
}

fn Patch.distance_to(self, at: Vec2) -> F32 {
  (at - at.max(@center - @half).min(@center + @half)).length()
}

// `bounds` is all that the camera can be moved to show.
data Board { posts: [Post], names: List<Patch>, bounds: Patch, signs: List<Patch> }

// Returns the middle of each sign. A sign stands across the road, where the line won't reach it,
// unless somewhere else is better. The newest are the first to give way.
pub fn place_signs(posts: [Post], view: Camera) -> List<Vec2> {
  var board = Board {
    posts,
    names: Town.all.map(town => Patch(place_of_name(town), size_of_name(town, view), view)),
    bounds: Patch { center: map_size / 2, half: view.leeway() + view.view().size / 2 },
    signs: posts.map(
      post => Patch(
        post.site.center - post.site.away * vec2(34, 27),
        size_of_sign(post, view),
        view,
      )
    ),
  }

  // Each move lessens the faults of all the signs together, so this ends.
  var has_moved = true
  while replace(edit has_moved, false) {
    for index in reverse 0..posts.size {
      if board.improve(index) or board.make_room(index) { has_moved = true }
    }
  }

  board.signs.map(sign => sign.center)
}

// Moves a sign to the best place beside its oasis, and returns false if it's there already.
fn Board.improve(edit self, index: Size) -> Bool {
  var least = @faults_of(index, @signs[index]), has_moved = false
  if least == (0, 0) { return false }
  for place in places_beside(@posts[index].site, @signs[index].half) {
    faults = @faults_of(index, place)
    if faults < least { (@signs[index], least, has_moved) = (place, faults, true) }
    if least == (0, 0) { break }
  }

  has_moved
}

// A sign that's still in the wrong may take another's place, if that one has a clear place to go.
fn Board.make_room(edit self, index: Size) -> Bool {
  (was, faults) = (@signs[index], @faults_of(index, @signs[index]))
  if faults == (0, 0) { return false }
  for place in places_beside(@posts[index].site, was.half) {
    other = @find_only_sign_at(place, index) else continue
    hoped = @faults_of(index, place, ignoring: other)
    if hoped >= faults { continue }
    other_was = @signs[other]
    @signs[index] = place
    _ = @improve(other)
    (hidden, muddled) = @faults_of(other, @signs[other])
    if hidden == 0 and (muddled == 0 or hoped.0 < faults.0) { return true }
    (@signs[index], @signs[other]) = (was, other_was)
  }

  false
}

fn Board.find_only_sign_at(self, place: Patch, apart_from: Size) -> Size? {
  var found: Size? = none
  for index, sign in @signs {
    if index == apart_from or sign.overlap(place) == 0 { continue }
    if found is not none { return none }
    found = index
  }

  found
}

// These start across the road, and work around both sides of the oasis.
fn places_beside(site: Site, half: Vec2) -> List<Patch> {
  var places = List<Patch>()
  for k in 1..=bearings {
    turn = F32(if k % 2 == 0 { k / 2 } else { -(k / 2) }) * 2 * pi / bearings
    outward = (-site.away).rotate(direction(turn))
    to_edge = half * outward / max(outward.x.abs(), outward.y.abs())
    for gap in gaps {
      places.push(Patch { center: site.center + outward * gap + to_edge, half })
    }
  }

  places
}

// What's wrong with a place for a sign, worst first: how much type would be hidden, and how many
// oases it would cover or seem to belong to.
fn Board.faults_of(self, index: Size, place: Patch, ignoring: Size? = none) -> (Int, Int) {
  var hidden = score(place.overlap(place) - place.overlap(@bounds)), muddled = 0
  for name in @names { hidden += score(place.overlap(name)) }

  from_own = (@posts[index].site.center - place.center).length()
  for other, post in @posts {
    if other != index and other != ignoring { hidden += score(place.overlap(@signs[other])) }
    if place.distance_to(post.site.center) < oasis.radius { muddled += 1 }
    if other != index and (post.site.center - place.center).length() < from_own * 1.1 {
      muddled += 1
    }
  }

  (hidden, muddled)
}

fn score(area: F32) -> Int { area.ceil().to_int_clamped() }
