// Draws the desert. Whatever lies on the ground is drawn in its plain colors, and then lit all at
// once. What has to be read at any hour, such as the cars, goes on top of that.
import browser
import gpu
import graphics { Frame, RenderPass }
import shading { Camera2d, Rgb, black, gray, transparent }
import ../land/stretch { Stretch }
import ../world/desert { Desert }
import ../world/network { Network }
import ./cars { Figure }
import ./dust
import ./fleet { Fleet }
import ./ghosts
import ./ground { Ground }
import ./highways
import ./lamps
import ./marks { Ring }
import ./oases
import ./props { Prop }
import ./scenery
import ./shot { Shot }
import ./sky { Sky }
import ./spotlight

// What there is to draw. `seconds` is real time.
pub data Subject {
  desert: read Desert,
  fleet: read Fleet,
  camera: Camera2d,
  followed: Int?,
  cursor: Ring?,
  seconds: F32,
}

// All that's kept on the GPU from one frame to the next.
pub type Scene { ground: Ground, fixtures: Fixtures }

// What changes only when the user builds, as of one revision of the network.
data Fixtures {
  revision: Int,
  links: gpu.Buffer<Stretch>,
  ruins: gpu.Buffer<Stretch>,
  props: List<Prop>,
}

fn Fixtures.new(network: Network) -> Fixtures {
  Fixtures {
    revision: network.revision,
    links: gpu.Buffer.of(network.roads.links()),
    ruins: gpu.Buffer.of(network.roads.ruins),
    props: scenery.lay_out(network),
  }
}

pub fn Scene.new(network: Network) -> Scene {
  Scene { ground: Ground(1, 1), fixtures: Fixtures(network) }
}

pub fn Scene.draw(edit self, canvas: HTMLCanvasElement, subject: Subject) {
  var frame = Frame.new(canvas)
  (camera, network) = (subject.camera, subject.desert.network)
  @ground.look_through(camera, frame.width, frame.height)
  if @fixtures.revision != network.revision { @fixtures = Fixtures(network) }

  shot = Shot {
    sky: Sky(subject.desert.now),
    pixel_size: camera.size.y / F32(frame.height),
    seconds: subject.seconds,
  }

  figures = subject.fleet.figures()
  unlit = frame.render_to_texture(frame.width, frame.height, transparent, (edit pass) => {
    pass.camera = camera
    @draw_land(edit pass, network, shot)
  })

  (half_width, half_height) = (frame.width.ceil_div(2), frame.height.ceil_div(2))
  lamplight = frame.render_to_texture(half_width, half_height, transparent, (edit pass) => {
    pass.camera = camera
    lamps.draw(edit pass, @fixtures.props, network.oases, figures, shot)
  })

  frame.render_to_screen(black, (edit pass) => {
    pass.camera = camera
    pass.fill(pixel => {
      skylight = @ground.light_at(pixel, shot.sky, camera.size)
      shine_on(unlit.sample(pixel.uv).rgb(), skylight, lamplight.sample(pixel.uv).rgb(), shot.sky)
    })

    draw_overlay(edit pass, subject, figures, shot)
  })
}

fn draw_overlay(edit pass: RenderPass, subject: Subject, figures: [Figure], shot: Shot) {
  desert = subject.desert
  var rings = marks.distress_calls(figures, shot)
  if subject.cursor is some(cursor) { rings.push(cursor) }
  if subject.followed is some(id)
      and desert.find_car(id) is some((car, _))
      and subject.fleet.figure_of(id) is some(figure) {
    spotlight.draw_route(edit pass, car, desert.network, shot)
    rings.append(spotlight.rings(car, figure, desert.network))
  }

  dust.draw_streaks(edit pass, desert.network.wind, shot)
  ghosts.draw(edit pass, desert.regrets, desert.now, shot)
  cars.draw(edit pass, gpu.Buffer.of(figures), shot)
  marks.draw_rings(edit pass, rings, shot)
}

fn Scene.draw_land(self, edit pass: RenderPass, network: Network, shot: Shot) {
  pass.fill(pixel => @ground.colors.sample(pixel.uv).rgb())
  dust.draw_haze(edit pass, network.wind, shot)
  props.draw_town_grounds(edit pass, shot)
  oases.draw_grass(edit pass, network.oases, shot)
  highways.draw_ruins(edit pass, @fixtures.ruins, shot)
  highways.draw(edit pass, @fixtures.links, shot)
  oases.draw_forecourts(edit pass, network.oases, shot)
  props.draw(edit pass, gpu.Buffer.of(@fixtures.props), shot)
}

// Moonlight shows little color, which keeps the sand from turning muddy. Lamps also light the dust
// in the air, so that they show even over dark asphalt.
fn shine_on(color: Rgb, skylight: Rgb, lamplight: Rgb, sky: Sky) -> Rgb {
  faded = color.mix(gray((color.r + color.g + color.b) / 3), sky.night * 0.8)
  faded * skylight + (color + 0.08) * lamplight
}
