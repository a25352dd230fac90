// A desert that someone is watching: it turns real time into ticks.
import ../scene/fleet { Fleet }
import ../world/desert { Desert }

pub table Pace | title: Str     | ticks_a_second: F64 {
  paused       | "Pause"        | 0
  normal       | "Normal speed" | 60
  fast         | "Fast"         | 240
  fastest      | "Fastest"      | 720
}

// `unspent` is the part of a tick that's due. It starts at a half, so that on a 60 Hz screen a
// frame that's a little early or late still gets exactly one tick.
pub type Session { pub desert: Desert, pub readonly fleet: Fleet, unspent: F64 = 0.5 }

pub fn Session.new(take desert: Desert) -> Session {
  var fleet = Fleet()
  fleet.follow(desert, 100)
  Session { desert, fleet }
}

pub fn Session.pass(edit self, seconds: F64, pace: Pace) {
  @unspent += seconds * pace.ticks_a_second
  ticks = @unspent.floor()
  @unspent -= ticks
  @desert.run(ticks.to_int_clamped())

  // Cars finish gliding to their places even while time stands still.
  @fleet.follow(@desert, F32(seconds * max(pace.ticks_a_second, Pace.normal.ticks_a_second)))
}
