// The page's state, and the loop that runs the desert and draws it. The desert itself belongs to
// that loop, and the views see only its readings.
import router
import widgets/dialog
import widgets/toasts
import ../../world/blueprint { Blueprint }
import ../../world/desert { Desert }
import ../../world/opening
import ../map/picture
import ../saving/map_store
import ../words
import ./readings { Readings }
import ./session { Order, Session }
import ./settings

const milliseconds_between_readings = 200.0

// A hidden tab gets no frames, and the desert shouldn't race to catch up when it's shown again.
const longest_frame_seconds = 0.25

pub table Beginning | title: Str {
  holiday           | "Start over"
  bare_desert       | "Start with no roads"
}

pub var readings = Readings {}

// This changes whenever the user chooses a driver.
pub var choices = 0

// The map that's on screen.
pub var map = map_store.opening_map

// The map that the desert began on, unless it began with the holiday under way.
var first_map: Blueprint? = none

// The first visit's seed is always the same, and each new beginning takes the next.
var seed = 1

var orders: List<Order> = []

// These two return false if the user would rather keep their work.
pub fn begin_again(chosen: Beginning) -> Bool {
  await begin_on(if chosen == :holiday { none } else { map_store.bare_map }, "{chosen.title}?")
}

pub fn open(name: Str, take saved: Blueprint) -> Bool {
  await begin_on(saved, "Open {words.quoted(name)}?")
}

fn begin_on(take chosen: Blueprint?, question: Str) -> Bool {
  if not map_store.has_copy_of(@map) {
    is_sure = await dialog.confirm(
      question,
      detail: "The changes that you've made to the map aren't saved, and will be lost.",
      accept: "Discard my changes",
      decline: "Keep my map",
      is_destructive: true,
    )
    if not is_sure { return false }
  }

  restart(chosen)
  true
}

fn restart(take chosen: Blueprint?) {
  @first_map = chosen
  picture.forget_scene()
  @seed += 1
}

task guard_unsaved_work {
  run while not map_store.has_copy_of(@map)

  await router.ask_before_leaving("Leave without saving the map?")
}

pub fn give(order: Order) { @orders.push(order) }

task play {
  run while picture.canvas is not none
  restart on @seed

  await keep_playing(Session(match @first_map {
    none => opening.holiday_under_way(@seed)
    some(chosen) => opening.quiet_morning(chosen, @seed)
  }))
}

fn keep_playing(take session: Session) {
  // A session can't be copied, and no other is made to take the place of this one and its cars.
  claim never uses Session.new
  claim never uses Desert.new

  @map = Blueprint(session.desert.network)
  var last_frame = await Window.next_frame(), next_readings = 0.0
  loop {
    now = await Window.next_frame()
    given = replace(edit @orders, [])
    for order in given {
      session.obey(order) catch refusal { toasts.show(refusal.message) }
    }

    if not given.is_empty() {
      (@map, @choices, next_readings) = (Blueprint(session.desert.network), session.choices, now)
    }

    session.set_crowds(settings.crowds)
    session.pass(min((now - last_frame) / 1000, longest_frame_seconds), settings.pace)
    last_frame = now
    if now >= next_readings {
      @readings = Readings(session.desert, session.followed)
      next_readings = now + milliseconds_between_readings
    }

    picture.show(session, now)
  }
}
