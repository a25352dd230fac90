// Draws the desert. Whatever lies on the ground is drawn in its plain colors, and then lit all at
// once. What has to be read at any hour, such as the cars, goes on top of that.
import browser
import gpu
import graphics { Frame, RenderPass }
import shading { Camera2d, black, transparent }
import ../world/desert { Desert }
import ./cars
import ./fleet { Fleet }
import ./ground { Ground }
import ./highways
import ./oases
import ./shot { Shot }
import ./sky { Sky }

// What there is to draw. `seconds` is real time.
pub data Subject { desert: read Desert, fleet: read Fleet, camera: Camera2d, seconds: F32 }

// All that's kept on the GPU from one frame to the next.
pub type Scene { ground: Ground }

pub fn Scene.new() -> Scene { Scene { ground: Ground(1, 1) } }

pub fn Scene.draw(edit self, canvas: HTMLCanvasElement, subject: Subject) {
  var frame = Frame.new(canvas)
  camera = subject.camera
  @ground.look_through(camera, frame.width, frame.height)
  shot = Shot {
    sky: Sky(subject.desert.now),
    pixel_size: camera.size.y / F32(frame.height),
    seconds: subject.seconds,
  }

  unlit = frame.render_to_texture(frame.width, frame.height, transparent, (edit pass) => {
    pass.camera = camera
    @draw_land(edit pass, subject.desert, shot)
  })

  frame.render_to_screen(black, (edit pass) => {
    pass.camera = camera
    pass.fill(
      pixel => unlit.sample(pixel.uv).rgb() * @ground.light_at(pixel, shot.sky, camera.size)
    )
    cars.draw(edit pass, gpu.Buffer.of(subject.fleet.figures()), shot)
  })
}

fn Scene.draw_land(self, edit pass: RenderPass, desert: Desert, shot: Shot) {
  pass.fill(pixel => @ground.colors.sample(pixel.uv).rgb())
  oases.draw_grass(edit pass, desert.network.oases, shot)
  highways.draw(edit pass, gpu.Buffer.of(desert.network.roads.links()), shot)
  oases.draw_forecourts(edit pass, desert.network.oases, shot)
}
