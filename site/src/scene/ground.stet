// The sand, rock and salt. Working these out takes a lot of noise, so they're kept in textures and
// drawn again only when the camera moves.
import graphics { Extent, Fragment, Output, Texture }
import shading {
  Camera2d, Rgb, Vec2, abs, floor, fract, noise, rgba, saturate, smoothstep, srgb, vec2, vec3,
}
import ../land/terrain { map_size }
import ./sky { Sky }

const pale_sand = srgb(0xe6cda4)
const warm_sand = srgb(0xdbb283)
const dune_sand = srgb(0xebc088)
const low_rock = srgb(0xd9a074)
const red_rock = srgb(0xbb7054)
const summit = srgb(0xecd0b4)
const salt = srgb(0xf6eee0)
const scrub = srgb(0x8c8a58)

const ledge_meters: F32 = 260

// Hills are drawn several times as steep as they are. This turns meters into the map's kilometers.
const exaggeration: F32 = 0.0075

// `relief` holds the slope in red and green, and the exaggerated height in blue.
pub type Ground { pub readonly colors: Texture, relief: Texture, camera: Camera2d? = none }

pub fn Ground.new(width: Extent, height: Extent) -> Ground {
  Ground {
    colors: graphics.create_writable_texture(width, height),
    relief: graphics.create_writable_texture(width, height),
  }
}

pub fn Ground.look_through(edit self, camera: Camera2d, width: Extent, height: Extent) {
  if (@colors.width, @colors.height) != (width, height) { self = Ground(width, height) }
  if @camera == camera { return }
  @camera = camera
  pixel_size = camera.size.y / F32(@colors.height)
  graphics.redraw_textures([@colors, @relief], shading.transparent, (edit pass) => {
    pass.camera = camera
    pass.fill_with_output(:replace, pixel => survey(pixel.position_2d(), pixel_size))
  })
}

fn survey(at: Vec2, pixel_size: F32) -> Output {
  here = surface(at)
  slope = vec2(surface(at + vec2(0.2, 0)) - here, surface(at + vec2(0, 0.2)) - here) / 0.2
  Output {
    color: (color_at(at) * border_shade(at, pixel_size)).opaque(),
    second: rgba(slope.x * exaggeration, slope.y * exaggeration, here * exaggeration, 1),
  }
}

// The terrain, with ledges and dunes that are too small to matter to a car.
fn surface(at: Vec2) -> F32 {
  layers = strata(at)
  ledges = floor(layers) + fract(layers) * 0.35 + smoothstep(0.6, 1, fract(layers)) * 0.65
  wave = fract(at.dot(vec2(0.11, 0.05)) + noise(at * 0.06) * 2.2 + noise(at * 0.2) * 0.4)
  dunes = min(wave / 0.7, (1 - wave) / 0.3).powi(2) * noise(at * 0.11) * 85
  terrain.plain(at) + ledges * ledge_meters + dunes * dune_field(at) * smoothstep(0.4, 0, layers)
}

// How many layers of rock are underfoot. Counting the ledges shows how much of a climb a hill is.
fn strata(at: Vec2) -> F32 {
  terrain.rock(at) / ledge_meters * (0.98 + noise(at * 0.7) * 0.04)
}

fn dune_field(at: Vec2) -> F32 {
  smoothstep(0.48, 0.72, noise(at * 0.0125 + vec2(7.3, 2.1)))
    * smoothstep(55, 85, (at - terrain.salt_flat).length())
}

fn color_at(at: Vec2) -> Rgb {
  patches = noise(at * 0.021 + 40) * 0.6 + noise(at * 0.07) * 0.28 + noise(at * 0.3) * 0.12
  sand = pale_sand.mix(warm_sand, smoothstep(0.25, 0.8, patches)).mix(dune_sand, dune_field(at))
  bushes = smoothstep(0.82, 0.9, noise(at.rotate(vec2(0.8, 0.6)) * 0.9))
    * smoothstep(0.45, 0.7, noise(at * 0.03 + 11)) * (1 - dune_field(at))

  shore = ((at - terrain.salt_flat) * vec2(0.8, 1.25)).length() + (patches - 0.5) * 50
  salted = smoothstep(48, 36, shore) * 0.45 + smoothstep(32, 31, shore) * 0.55
  cracks = smoothstep(0.03, 0, abs(noise(at * 0.22) - 0.5)) * 0.08
  plain = sand.mix(scrub, bushes * 0.7).mix(salt * (1 - cracks), salted)

  layers = strata(at)
  ledge = floor(layers + 0.3)
  rock = low_rock.mix(red_rock, saturate(ledge / 3)).mix(summit, smoothstep(3, 8, ledge))
    * (1 - fract(ledge / 2) * 0.16)
  plain.mix(rock, smoothstep(0, 0.7, layers) * 0.4 + smoothstep(0.66, 0.74, layers) * 0.6)
    * (0.97 + noise(at * 2.3) * 0.06)
}

// The land that can't be built on is a little darker.
fn border_shade(at: Vec2, pixel_size: F32) -> F32 {
  outside = ((at - map_size / 2).abs() - map_size / 2).max(Vec2.zero()).length()
  1 - smoothstep(0, pixel_size, outside) * 0.1 - smoothstep(0, 120, outside) * 0.3
}

// The light that the sky casts on the ground under a pixel of the screen.
pub fn Ground.light_at(self, pixel: Fragment, sky: Sky, view_size: Vec2) -> Rgb {
  here = @relief.sample(pixel.uv)
  var sunlit: F32 = 1
  for k in 1..=8 {
    distance = F32(k * k) * 0.7 + 1
    blocker = @relief.sample(pixel.uv + sky.bearing * distance / view_size).b
    sunlit = min(sunlit, smoothstep(-0.12, 0.08, sky.pitch - (blocker - here.b) / distance))
  }

  // Level ground gets the same light however low the sun is, so that evenings stay easy to read.
  normal = vec3(-here.r, -here.g, 1).normalize_or_zero()
  facing = normal.z + normal.xy().dot(sky.bearing) / (sky.pitch + 0.35)
  sky.ambient * (0.4 + normal.z * 0.6) + sky.direct * (saturate(facing * 0.6) * 1.35 * sunlit)
}
