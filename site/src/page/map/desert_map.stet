// The canvas, and what a mouse or a finger does on it.
import browser
import extra/gestures
import ../dialogs/echoes
import ../game/game
import ../game/settings
import ./aim
import ./keys
import ./label_layout
import ./labels { Labels }
import ./picture
import ./pinned { Pinned }

pub view DesertMap() {
  var pointers = gestures.Pointers.new()

  // One finger or the main button uses the tool. Any other button, a second finger or an echo
  // moves the map.
  var is_using_tool = false

  fn hover(event: PointerEvent) {
    aim.move_mouse(if event.touch { none } else { (event.x, event.y) })
  }

  fn press(event: PointerEvent) {
    aim.put_marker_away()
    hover(event)
    @pointers.press(event)
    @is_using_tool = event.button == 0 and @pointers.count() == 1 and not echoes.is_echo(event)
    game.give(:lift)
  }

  fn move(event: PointerEvent) {
    hover(event)
    motion = @pointers.move(event) else return
    if not (@is_using_tool and settings.tool.draws()) { return picture.move_camera(motion) }
    (from, to) = picture.camera.trim_stroke(
      picture.camera.to_desert(motion.x - motion.dx, motion.y - motion.dy),
      picture.camera.to_desert(motion.x, motion.y),
    ) else return
    game.give(:drag(settings.tool, from, to))
  }

  fn lift(event: PointerEvent) {
    is_tap = @pointers.lift(event) and @is_using_tool
    at = picture.camera.to_desert(event.x, event.y)
    game.give(if is_tap { :tap(settings.tool, at) } else { :lift })
  }

  fn cancel(event: PointerEvent) {
    @pointers.cancel(event)
    game.give(:lift)
  }

  // This ends a drag's use of the tool too, since a dialog may have opened over the map.
  fn lose_focus() {
    aim.hide_marker()
    @is_using_tool = false
    game.give(:lift)
  }

  <div class="map" class.far={label_layout.is_far(picture.camera)}>
    <canvas
      class={settings.tool.name}
      role="application"
      tabindex="0"
      aria-label="A desert with towns, highways, oases and electric cars"
      on.mount={picture.draw_on(element)}
      on.pointerdown={press(event)}
      on.pointermove={move(event)}
      on.pointerup={lift(event)}
      on.pointerleave={aim.move_mouse(none)}
      on.contextmenu.prevent={}
      on.pointercancel={cancel(event)}
      on.keydown={keys.press(event)}
      on.keyup={keys.release(event)}
      on.blur={lose_focus()}
      on.wheel.prevent={picture.move_camera(gestures.wheel(event, always_zooms: true))}
    ></canvas>
    if picture.has_gpu == false {
      <p class="alert">"This page needs WebGPU to draw the desert."</p>
    } else {
      <Labels/>
      if aim.marker.drawn_at() is some(at) { <Pinned at={at}><div class="marker"></div></Pinned> }
    }
  </div>
}
