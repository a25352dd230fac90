// The canvas, and what a mouse or a finger does on it.
import browser
import shading { Vec2 }
import extra/gestures { Motion }
import ../dialogs/echoes
import ../game/game
import ../game/settings
import ./label_layout
import ./labels { Labels }
import ./marker
import ./picture
import ./pinned { Pinned }

pub view DesertMap() {
  var pointers = gestures.Pointers.new()

  // One finger or the main button uses the tool. Any other button, a second finger or an echo
  // moves the map.
  var is_using_tool = false

  // Where the keys are pointing. It's shown only while they're in use.
  var aim: Vec2? = none
  var is_aiming = false

  // Whether the key that's down has only shown the marker. If so, its repeats don't act either.
  var is_only_showing = false

  fn hover(event: PointerEvent) {
    picture.hover_at(if event.touch { none } else { :mouse(event.x, event.y) })
  }

  fn press(event: PointerEvent) {
    (@aim, @is_aiming) = (none, false)
    hover(event)
    @pointers.press(event)
    @is_using_tool = event.button == 0 and @pointers.count() == 1 and not echoes.is_echo(event)
    game.give(:lift)
  }

  fn move(event: PointerEvent) {
    hover(event)
    motion = @pointers.move(event) else return
    if not (@is_using_tool and settings.tool.draws()) { return picture.move_camera(motion) }
    (from, to) = picture.camera.trim_stroke(
      picture.camera.to_desert(motion.x - motion.dx, motion.y - motion.dy),
      picture.camera.to_desert(motion.x, motion.y),
    ) else return
    game.give(:drag(settings.tool, from, to))
  }

  fn lift(event: PointerEvent) {
    is_tap = @pointers.lift(event) and @is_using_tool
    game.give(
      if is_tap {
        :tap(settings.tool, picture.camera.to_desert(event.x, event.y))
      } else {
        :lift
      }
    )
  }

  fn cancel(event: PointerEvent) {
    @pointers.cancel(event)
    game.give(:lift)
  }

  // An arrow moves the marker, and drags it while Shift is held.
  fn press_key(event: KeyEvent) {
    if event.ctrl or event.alt or event.meta { return }
    from = @aim else picture.camera.center
    window = picture.camera.window
    step = marker.step(from, event.key, picture.camera)
    is_click = event.key is "Enter" | " "

    // A key uses the tool only where the user can see the marker, and the ring is at it.
    is_shown = picture.hover == :marker(from) and marker.is_in_view(from, picture.camera)
    uses_tool = is_click or (event.shift and step is not none)
    @is_only_showing = uses_tool and (not is_shown or (event.repeat and @is_only_showing))
    if @is_only_showing {
      aim_at(from)
    } else if step is some(to) {
      game.give(if event.shift { :drag(settings.tool, from, to) } else { :lift })
      aim_at(to)
    } else if is_click {
      game.give(:lift)
      game.give(:tap(settings.tool, from))
      aim_at(from)
    } else {
      zoom = gestures.key(event, F64(window.x), F64(window.y)) else return
      pixel = picture.camera.to_window(from)
      picture.move_camera(Motion { ..zoom, x: F64(pixel.x), y: F64(pixel.y) })
      aim_at(from)
    }

    event.prevent_default()
  }

  fn aim_at(at: Vec2) {
    (@aim, @is_aiming) = (at, true)
    picture.move_camera(marker.pan_to_show(at, picture.camera))
    picture.hover_at(:marker(at))
  }

  // This ends a drag's use of the tool too, since a dialog may have opened over the map.
  fn lose_focus() {
    if @is_aiming { picture.hover_at(none) }
    (@is_aiming, @is_using_tool) = (false, false)
    game.give(:lift)
  }

  <div class="map" class.far={label_layout.is_far(picture.camera)}>
    <canvas
      class={settings.tool.name}
      role="application"
      tabindex="0"
      aria-label="A desert with towns, highways, oases and electric cars"
      on.mount={picture.draw_on(element)}
      on.pointerdown={press(event)}
      on.pointermove={move(event)}
      on.pointerup={lift(event)}
      on.pointerleave={picture.hover_at(none)}
      on.contextmenu.prevent={}
      on.pointercancel={cancel(event)}
      on.keydown={press_key(event)}
      on.keyup={if event.key == "Shift" and @is_aiming { game.give(:lift) }}
      on.blur={lose_focus()}
      on.wheel.prevent={picture.move_camera(gestures.wheel(event, always_zooms: true))}
    ></canvas>
    if picture.has_gpu == false {
      <p class="alert">"This page needs WebGPU to draw the desert."</p>
    } else {
      <Labels/>
      if @is_aiming and @aim is some(at) { <Pinned at={at}><div class="marker"></div></Pinned> }
    }
  </div>
}
