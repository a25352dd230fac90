// The canvas, with the names and signs that float over it.
import browser
import shading { Vec2, vec2 }
import extra/gestures
import ../land/towns { Town }
import ./game

pub view DesertMap() {
  var pointers = gestures.Pointers.new()

  <div class="map" class.far={game.camera.pixels_per_kilometer() < 1.5}>
    <canvas
      role="img"
      aria-label="A desert with towns, highways, oases and electric cars"
      on.mount={game.draw_on(element)}
      on.pointerdown={@pointers.press(event)}
      on.pointermove={if @pointers.move(event) is some(motion) { game.move_camera(motion) }}
      on.pointerup={@pointers.lift(event)}
      on.pointercancel={@pointers.cancel(event)}
      on.wheel.prevent={game.move_camera(gestures.wheel(event, always_zooms: true))}
    ></canvas>
    if game.has_gpu == false {
      <p class="alert">"This page needs WebGPU to draw the desert."</p>
    } else {
      <Labels/>
    }
  </div>
}

view Labels() {
  for town in Town.all {
    <Pinned at={town.at() - vec2(0, town.radius() + 4)}><b class="town">{town.title}</b></Pinned>
  }

  for sign in game.report.signs {
    <Pinned at={sign.at}>
      <p class="sign {sign.crowding.name}"><span>"{sign.name} "</span><b>{sign.wait}</b></p>
    </Pinned>
  }
}

view Pinned(at: Vec2, children: view()) {
  live pixel = game.camera.to_window(at)

  <div class="pinned" style.left="{@pixel.x}px" style.top="{@pixel.y}px">children()</div>
}
