// The loop that runs the desert on screen. The desert itself belongs to that loop. The views give
// it orders, and see only its readings.
import widgets/toasts
import ../../world/blueprint { Blueprint }
import ../../world/desert { Desert }
import ../../world/opening
import ../map/picture
import ../saving/map_store
import ./readings { Readings }
import ./session { Order, Session }
import ./settings

const milliseconds_between_readings = 200.0

// A hidden tab gets no frames, and the desert shouldn't race to catch up when it's shown again.
const longest_frame_seconds = 0.25

// A desert starts on the opening map with Friday's traffic on the road, or on any map with none.
pub type Start = holiday_under_way | quiet_morning(Blueprint)

pub var readings = Readings {}

// The map that's on screen.
pub var map = map_store.opening_map

// The first visit's seed is always the same, and each new beginning takes the next.
var seed = 1

// These wait for the next frame.
var orders: List<Order> = []

pub fn give(order: Order) { @orders.push(order) }

task first_visit {
  run while picture.canvas is not none

  play(:holiday_under_way)
}

// This throws away the desert on screen. beginnings.stet asks first, if that would lose anything.
internal fn restart(take start: Start) {
  picture.forget_scene()
  @seed += 1
  play(start)
}

action play(start: Start) {
  restart if running

  await keep_playing(Session(match start {
    :holiday_under_way => opening.holiday_under_way(@seed)
    :quiet_morning(chosen) => opening.quiet_morning(chosen, @seed)
  }))
}

fn keep_playing(take session: Session) {
  // A session can't be copied, and no other is made to take the place of this one and its cars.
  claim never uses Session.new
  claim never uses Desert.new

  @map = Blueprint(session.desert.network)
  var last_frame = await Window.next_frame(), next_readings = 0.0
  loop {
    now = await Window.next_frame()
    given = replace(edit @orders, [])
    for order in given {
      session.obey(order) catch refusal { toasts.show(refusal.message) }
    }

    if not given.is_empty() {
      (@map, next_readings) = (Blueprint(session.desert.network), now)
    }

    session.set_crowds(settings.crowds)
    session.pass(min((now - last_frame) / 1000, longest_frame_seconds), settings.pace)
    last_frame = now
    if now >= next_readings {
      @readings = Readings(session)
      next_readings = now + milliseconds_between_readings
    }

    picture.show(session, now)
  }
}
