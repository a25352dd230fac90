// Where each car is shown. In the world a car jumps from the road to a line and then to a plug, so
// here it glides after its true place, and fades in and out at the ends of its trip.
import shading { Vec2, exp }
import ../rules/car { Car }
import ../world/desert { Desert }
import ../world/oasis { Oasis }
import ./cars { Doing, Figure }
import ./forecourt
import ./shapes { Pose }

const lane_offset: F32 = 1.55
const shore_radius: F32 = 5.2

// In kilometers a tick. It's a few times as fast as any car drives, so a figure always catches up.
const top_speed: F32 = 0.75

pub type Fleet { figures: Map<Int, Figure> = Map() }

pub fn Fleet.new() -> Fleet { Fleet {} }

pub fn Fleet.figures(self) -> List<Figure> { @figures.values() }

pub fn Fleet.figure_of(self, id: Int) -> Figure? { @figures.get(id) }

// The id of the car that's shown nearest to a place.
pub fn Fleet.nearest(self, at: Vec2, reach: F32) -> Int? {
  var best: Int? = none, least = reach
  for id, figure in @figures {
    distance = (figure.pose.at - at).length()
    if distance < least and figure.doing != :leaving { (best, least) = (id, distance) }
  }

  best
}

// `ticks` is how much time has passed since the last call.
pub fn Fleet.follow(edit self, desert: Desert, ticks: F32) {
  for _, edit figure in @figures { figure.doing = :leaving }
  for oasis in desert.network.oases { @follow_guests(oasis, ticks) }
  for leg in desert.traffic.legs {
    (at, heading) = leg.whereabouts() else continue
    @place(
      leg.car,
      Pose { at: at + heading.perpendicular() * lane_offset, heading },
      :driving,
      ticks,
    )
  }

  for breakdown in desert.traffic.breakdowns {
    shoulder = breakdown.at + breakdown.heading.perpendicular() * (lane_offset * 3.3)
    @place(breakdown.car, Pose { at: shoulder, heading: breakdown.heading }, :stranded, ticks)
  }

  for _, edit figure in @figures {
    change = ticks / 20 * (if figure.doing == :leaving { -1 } else { 1 })
    figure.opacity = shading.saturate(figure.opacity + change)
    for oasis in desert.network.oases {
      figure.pose.at = keep_dry(figure.pose.at, oasis.site.center)
    }
  }

  @figures.retain((_, figure) => figure.doing != :leaving or figure.opacity > 0)
}

fn Fleet.follow_guests(edit self, oasis: Oasis, ticks: F32) {
  plugs = oasis.charger.plugs
  for plug in 0..plugs.size {
    guest = plugs[plug] else continue
    @place(guest.car, forecourt.bay(oasis.site, plug, plugs.size), :charging, ticks)
  }

  for place, guest in oasis.charger.line {
    @place(guest.car, forecourt.place_in_line(oasis.site, place), :waiting, ticks)
  }
}

fn Fleet.place(edit self, car: Car, goal: Pose, doing: Doing, ticks: F32) {
  edit figure = @figures.get_or_insert(car.id, Figure(car.model, goal))
  figure.pose = glide(figure.pose, goal, ticks)
  figure.charge = F32(car.battery.level) / F32(car.battery.capacity)
  figure.doing = doing
}

// A car faces the way that it's gliding until it's nearly there.
fn glide(pose: Pose, goal: Pose, ticks: F32) -> Pose {
  (gap, share) = (goal.at - pose.at, 1 - exp(ticks * -0.2))
  toward = gap.normalize_or_zero()
  wanted = if gap.length() > 3 + ticks * 0.25 { toward } else { goal.heading }
  turn = pose.heading.cross(wanted).atan2(pose.heading.dot(wanted))
  Pose {
    at: pose.at + toward * min(gap.length() * share, top_speed * ticks),
    heading: pose.heading.rotate(shading.direction(turn * share)).normalize_or_zero(),
  }
}

// A glide that would cross a pond slides around its shore.
fn keep_dry(at: Vec2, pond: Vec2) -> Vec2 {
  if (at - pond).length() >= shore_radius { return at }
  pond + (at - pond).normalize_or_zero() * shore_radius
}
