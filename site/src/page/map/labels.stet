// The towns' names and the oases' signs, which float over the canvas.
import shading { Vec2 }
import ../../land/towns { Town }
import ../../world/oasis
import ../game/game
import ./camera { Camera }
import ./label_layout { Post }
import ./picture
import ./pinned { Pinned }

pub view Labels() {
  // These two change far less often than the readings and the camera do.
  live posts = game.readings.signs.map(sign => Post { name: sign.name, site: sign.site })
  live unpanned = Camera { window: picture.camera.window, zoom: picture.camera.zoom }
  live places = label_layout.place_signs(@posts, @unpanned)

  <svg class="tethers" aria-hidden="true">
    for k, post in @posts key post.name { <Tether pond={post.site.center} sign={@places[k]}/> }
  </svg>
  for town in Town.all {
    <Pinned at={label_layout.place_of_name(town)}><b class="town">{town.title}</b></Pinned>
  }

  for k, sign in game.readings.signs {
    <Pinned at={@places[k]}>
      <p class="sign {sign.crowding.name}"><span>"{sign.name} "</span><b>{sign.wait}</b></p>
    </Pinned>
  }
}

// A line from the curb of an oasis to its sign.
view Tether(pond: Vec2, sign: Vec2) {
  live from = picture.camera.to_window(pond + (sign - pond).normalize_or_zero() * oasis.radius)
  live to = picture.camera.to_window(sign)

  <path d="M {@from.x} {@from.y} L {@to.x} {@to.y}"/>
}
