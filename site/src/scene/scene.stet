// Draws the desert. Whatever lies on the ground is drawn in its plain colors, and then lit all at
// once.
import browser
import gpu
import graphics { Frame }
import shading { Camera2d, Rgb, black, transparent }
import ../land/roads { Roads }
import ./ground { Ground }
import ./highways
import ./sky { Sky }

// All that's kept on the GPU from one frame to the next.
pub type Scene { ground: Ground }

pub fn Scene.new() -> Scene { Scene { ground: Ground(1, 1) } }

pub fn Scene.draw(
  edit self,
  canvas: HTMLCanvasElement,
  camera: Camera2d,
  network: Roads,
  now: Size,
) {
  var frame = Frame.new(canvas)
  if (@ground.colors.width, @ground.colors.height) != (frame.width, frame.height) {
    @ground = Ground(frame.width, frame.height)
  }

  @ground.look_through(camera)
  (sky, pixel_size) = (Sky(now), camera.size.y / F32(frame.height))
  unlit = frame.render_to_texture(frame.width, frame.height, transparent, (edit pass) => {
    pass.camera = camera
    pass.fill(pixel => @ground.colors.sample(pixel.uv).rgb())
    highways.draw(edit pass, gpu.Buffer.of(network.links()), pixel_size)
  })

  frame.render_to_screen(black, (edit pass) => {
    pass.fill(pixel => unlit.sample(pixel.uv).rgb() * @ground.light_at(pixel, sky, camera.size))
  })
}
