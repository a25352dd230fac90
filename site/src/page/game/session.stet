// A desert that someone is watching: it turns real time into ticks, and gestures into changes.
import shading { Vec2 }
import ../../land/roads { Pen }
import ../../scene/fleet { Fleet }
import ../../world/desert { Desert }
import ../../world/network { Refusal }
import ./tools { Tool }

pub table Pace | title: Str     | ticks_a_second: F64 {
  paused       | "Pause"        | 0
  normal       | "Normal speed" | 60
  fast         | "Fast"         | 240
  fastest      | "Fastest"      | 720
}

// How far from a car a click may land, in kilometers.
const click_reach: F32 = 10

pub type Order =
  | tap(Tool, Vec2)
  | drag(Tool, from: Vec2, to: Vec2)
  | lift
  | follow_anyone
  | stop_following

// `times_chosen` counts the user's choices of a driver. The card scrolls into view at each, and
// `followed` couldn't tell it that the same driver had been chosen again.
// `unspent` is the part of a tick that's due. It starts at a half, so that on a 60 Hz screen a
// frame that's a little early or late still gets exactly one tick.
pub unique type Session {
  pub readonly desert: Desert,
  pub readonly fleet: Fleet,
  pub readonly followed: Int? = none,
  pub readonly times_chosen: Int = 0,
  pen: Pen? = none,
  unspent: F64 = 0.5,
}
  // A desert accounts for every car that has set out. So cars could be lost only by swapping it for
  // a new one or an old copy, in which fewer had.
  claim every method { @desert.traffic.set_out >= old @desert.traffic.set_out }

pub fn Session.new(take desert: Desert) -> Session {
  var fleet = Fleet()
  fleet.follow(desert, 100)
  Session { desert, fleet }
}

pub fn Session.set_crowds(edit self, percent: Int) { @desert.crowds = percent }

pub fn Session.pass(edit self, seconds: F64, pace: Pace) {
  @unspent += seconds * pace.ticks_a_second
  ticks = @unspent.floor()
  @unspent -= ticks
  @desert.run(ticks.to_int_clamped())

  // Cars finish gliding to their places even while time stands still.
  @fleet.follow(@desert, F32(seconds * max(pace.ticks_a_second, Pace.normal.ticks_a_second)))
}

pub fn Session.obey(edit self, order: Order) fails Refusal {
  match order {
    :tap(:charger, at) => @desert.add_plug(at)
    :tap(:unplug, at) => @desert.remove_plug(at)
    :tap(:erase, at) => @desert.erase(at, at)
    :tap(_, at) => @choose(@fleet.nearest(at, click_reach))
    :drag(:highway, from, to) => @draw_highway(from, to)
    :drag(:wind, from, to) => @desert.paint_wind(from, to)
    :drag(:calm, from, to) => @desert.calm_wind(from, to)
    :drag(:erase, from, to) => @desert.erase(from, to)
    :drag(_, _, _) => {}
    :lift => @lift_pen()
    :follow_anyone => @choose(@most_promising_car())
    :stop_following => @followed = none
  }
}

fn Session.choose(edit self, car: Int?) {
  @followed = car
  if car is not none { @times_chosen += 1 }
}

fn Session.draw_highway(edit self, from: Vec2, to: Vec2) {
  var pen = @pen.take() else @desert.put_pen_down(from)
  @desert.draw_toward(edit pen, to)
  @pen = pen
}

fn Session.lift_pen(edit self) {
  var pen = @pen.take() else return
  @desert.lift_pen(edit pen)
  if @desert.network.roads.is_full() { fail Refusal.too_many_roads }
}

// The latest car to leave among those with the most stops still to make.
fn Session.most_promising_car(self) -> Int? {
  @desert.traffic.legs.max_by(leg => (min(leg.car.trip.stages_left().size, 3), leg.car.id))?.car.id
}
