// The page: it steps the desert, and draws it on each frame.
import browser
import gpu
import graphics
import shading { vec2 }
import ./page/camera { Camera }
import ./scene/fleet { Fleet }
import ./scene/scene { Scene, Subject }
import ./world/opening

var screen: HTMLCanvasElement? = none
var has_gpu: Bool? = none

// A browser may take its GPU away, as after a long sleep, and then have none for a while.
task find_gpu {
  loop {
    @has_gpu = await gpu.start()
    if @has_gpu == true {
      await gpu.lost()
      @has_gpu = none
    }

    await sleep(2s)
  }
}

task play {
  run while @has_gpu == true and @screen is some(canvas)

  var desert = opening.holiday_under_way(1), fleet = Fleet(), scene = Scene(desert.network)
  fleet.follow(desert, 100)
  loop {
    now = await Window.next_frame()
    desert.run(1)
    fleet.follow(desert, 1)
    graphics.resize_to_display(canvas)
    camera = Camera {
      window: vec2(F32(max(canvas.client_width, 1)), F32(max(canvas.client_height, 1))),
    }

    scene.draw(canvas, Subject { desert, fleet, camera: camera.view(), seconds: F32(now / 1000) })
  }
}

view Page() {
  <main>
    <canvas role="img" aria-label="A desert with highways" on.mount={@screen = element}></canvas>
    if @has_gpu == false { <p>"This page needs WebGPU."</p> }
  </main>
}
