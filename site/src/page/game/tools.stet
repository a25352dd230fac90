// What the pointer can do to the desert.
import shading { Vec2, srgb }
import ../../land/wind
import ../../scene/marks { Ring }
import ../../world/network { Network }
import ../../world/oasis

pub table Tool | title: Str | hint: Str {
  highway      | "Highway"  | "Drag to draw a highway. It joins the roads, towns and oases that it meets."
  charger      | "Charger"  | "Click beside a road to build an oasis, or on an oasis to add a plug."
  wind         | "Wind"     | "Drag the way that the wind should blow. Cars that have left didn't plan for it."
  look         | "Look"     | "Drag to move the map, and scroll or pinch to zoom."
  erase        | "Erase"    | "Rub out roads and oases. Drivers think again when they reach an oasis."
  calm         | "Calm"     | "Drag over the wind to still it."
  unplug       | "Unplug"   | "Click an oasis to take a plug away. If all are in use, the latest car waits again."
}

// With the other tools, a drag moves the map.
pub fn Tool.draws(self) -> Bool { self is not :look | :charger | :unplug }

const chalk = srgb(0xffffff)
const warning = srgb(0xff4a3c)
const welcome = srgb(0x19c8ff)

// Shows what the tool would touch.
pub fn Tool.cursor(self, at: Vec2, built: Network) -> Ring? {
  match self {
    :look => none
    :highway => Ring { at, radius: 3.5, color: chalk }
    :wind | :calm => Ring { at, radius: wind.brush_radius * 0.8, color: chalk }
    :erase => Ring { at, radius: network.eraser_radius, color: warning }
    :charger => {
      site = built.oasis_under(at).map(index => built.oases[index].site)
        else oasis.find_site(at, built.roads, built.oases)
      Ring { at: try site?.center, radius: oasis.radius + 0.5, color: welcome }
    }
    :unplug => {
      site = built.oases[try built.oasis_under(at)].site
      Ring { at: site.center, radius: oasis.radius + 0.5, color: warning }
    }
  }
}
