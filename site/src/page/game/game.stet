// The page's state, and the loop that runs the desert and draws it. The desert itself belongs to
// that loop, and the views see only its readings.
import browser
import gpu
import graphics
import router
import shading { Vec2, vec2 }
import extra/gestures { Motion }
import widgets/dialog
import widgets/toasts
import ../../scene/scene { Scene, Subject }
import ../../world/blueprint { Blueprint }
import ../../world/desert { Desert }
import ../../world/opening
import ../map/camera { Camera }
import ../saving/map_store
import ../words
import ./readings { Readings }
import ./session { Order, Pace, Session }
import ./tools { Tool }

const milliseconds_between_readings = 200.0

// A hidden tab gets no frames, and the desert shouldn't race to catch up when it's shown again.
const longest_frame_seconds = 0.25

pub table Beginning | title: Str {
  holiday           | "Start over"
  bare_desert       | "Start with no roads"
}

// A mouse rests on a pixel of the canvas, and the marker on a place in the desert.
pub type Hover = mouse(x: F64, y: F64) | marker(Vec2)

pub var has_gpu: Bool? = none
pub var camera = Camera {}
pub var pace = Pace.normal
pub var tool = Tool.highway
pub var crowds = 100
pub var readings = Readings {}

// This changes whenever the user chooses a driver.
pub var choices = 0

// The map that's on screen.
pub var map = map_store.opening_map

// The map that the desert began on, unless it began with the holiday under way.
var first_map: Blueprint? = none

// The first visit's seed is always the same, and each new beginning takes the next.
var seed = 1

var orders: List<Order> = []

// What the tool's ring follows.
pub var hover: Hover? = none

var screen: HTMLCanvasElement? = none

// A browser may take its GPU away, as after a long sleep. The scene goes with it, but not the
// desert.
var scene: Scene? = none

pub fn draw_on(canvas: HTMLCanvasElement) { @screen = canvas }

pub fn move_camera(motion: Motion) { @camera.follow(motion) }

// These two return false if the user would rather keep their work.
pub fn begin_again(chosen: Beginning) -> Bool {
  await begin_on(if chosen == :holiday { none } else { map_store.bare_map }, "{chosen.title}?")
}

pub fn open(name: Str, take saved: Blueprint) -> Bool {
  await begin_on(saved, "Open {words.quoted(name)}?")
}

fn begin_on(take chosen: Blueprint?, question: Str) -> Bool {
  if not map_store.has_copy_of(@map) {
    is_sure = await dialog.confirm(
      question,
      detail: "The changes that you've made to the map aren't saved, and will be lost.",
      accept: "Discard my changes",
      decline: "Keep my map",
      is_destructive: true,
    )
    if not is_sure { return false }
  }

  restart(chosen)
  true
}

fn restart(take chosen: Blueprint?) {
  (@first_map, @scene) = (chosen, none)
  @seed += 1
}

task guard_unsaved_work {
  run while not map_store.has_copy_of(@map)

  await router.ask_before_leaving("Leave without saving the map?")
}

pub fn give(order: Order) { @orders.push(order) }

pub fn hover_at(place: Hover?) { @hover = place }

pub fn set_tool(chosen: Tool) { @tool = chosen }

pub fn set_pace(chosen: Pace) { @pace = chosen }

pub fn set_crowds(percent: Int) { @crowds = percent }

task find_gpu {
  loop {
    @has_gpu = await gpu.start()
    if @has_gpu == true {
      await gpu.lost()
      (@has_gpu, @scene) = (none, none)
    }

    await sleep(2s)
  }
}

task play {
  run while @screen is some(canvas)
  restart on @seed

  await keep_playing(canvas, Session(match @first_map {
    none => opening.holiday_under_way(@seed)
    some(chosen) => opening.quiet_morning(chosen, @seed)
  }))
}

fn keep_playing(canvas: HTMLCanvasElement, take session: Session) {
  // A session can't be copied, and no other is made to take the place of this one and its cars.
  claim never uses Session.new
  claim never uses Desert.new

  @map = Blueprint(session.desert.network)
  var last_frame = await Window.next_frame(), next_readings = 0.0
  loop {
    now = await Window.next_frame()
    given = replace(edit @orders, [])
    for order in given {
      session.obey(order) catch refusal { toasts.show(refusal.message) }
    }

    if not given.is_empty() {
      (@map, @choices, next_readings) = (Blueprint(session.desert.network), session.choices, now)
    }

    session.set_crowds(@crowds)
    session.pass(min((now - last_frame) / 1000, longest_frame_seconds), @pace)
    last_frame = now
    if now >= next_readings {
      @readings = Readings(session.desert, session.followed)
      next_readings = now + milliseconds_between_readings
    }

    fit_camera(canvas)
    if @has_gpu == true { draw(canvas, session, now) }
  }
}

fn fit_camera(canvas: HTMLCanvasElement) {
  size = vec2(F32(max(canvas.client_width, 1)), F32(max(canvas.client_height, 1)))
  if @camera.window != size { @camera.window = size }
}

fn draw(canvas: HTMLCanvasElement, session: Session, now: F64) {
  graphics.resize_to_display(canvas)
  if @scene is none { @scene = Scene(session.desert.network) }

  // An F32 has few digits, so the shaders' clock starts again every hour.
  seconds = F32((now / 1000).floor_mod(3600))
  cursor = match @hover {
    some(:mouse(x, y)) => @tool.cursor(@camera.to_desert(x, y), session.desert.network)
    some(:marker(at)) => @tool.cursor(at, session.desert.network)
    none => none
  }

  subject = Subject {
    desert: session.desert,
    fleet: session.fleet,
    camera: @camera.view(),
    followed: session.followed,
    cursor,
    seconds,
  }

  if edit @scene is some(ready) { ready.draw(canvas, subject) }
}
