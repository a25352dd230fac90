// The picture on the canvas: its camera, and the GPU that draws it.
import browser
import gpu
import graphics
import shading { vec2 }
import extra/gestures { Motion }
import ../../scene/scene { Scene, Subject }
import ../game/session { Session }
import ../game/settings
import ./aim
import ./camera { Camera }

pub var canvas: HTMLCanvasElement? = none
pub var camera = Camera {}

// This is none while the browser is being asked.
pub var has_gpu: Bool? = none

// What the GPU keeps from frame to frame. If there's none, the next frame makes it.
var scene: Scene? = none

pub fn draw_on(element: HTMLCanvasElement) { @canvas = element }

pub fn move_camera(motion: Motion) { @camera.follow(motion) }

pub fn forget_scene() { @scene = none }

// A browser may take its GPU away, as after a long sleep. The scene goes with it, but not the
// desert.
task find_gpu {
  loop {
    @has_gpu = await gpu.start()
    if @has_gpu == true {
      await gpu.lost()
      (@has_gpu, @scene) = (none, none)
    }

    await sleep(2s)
  }
}

// Even with no GPU the camera fits the canvas, since the tools go by it.
pub fn show(session: Session, now: F64) {
  element = @canvas else return
  size = vec2(F32(max(element.client_width, 1)), F32(max(element.client_height, 1)))
  if @camera.window != size { @camera.window = size }
  if @has_gpu == true { draw(element, session, now) }
}

fn draw(element: HTMLCanvasElement, session: Session, now: F64) {
  graphics.resize_to_display(element)
  if @scene is none { @scene = Scene(session.desert.network) }

  // An F32 has few digits, so the shaders' clock starts again every hour.
  seconds = F32((now / 1000).floor_mod(3600))
  cursor = match aim.ring_at() {
    some(at) => settings.tool.cursor(at, session.desert.network)
    none => none
  }

  subject = Subject {
    desert: session.desert,
    fleet: session.fleet,
    camera: @camera.view(),
    followed: session.followed,
    cursor,
    seconds,
  }

  if edit @scene is some(ready) { ready.draw(element, subject) }
}
