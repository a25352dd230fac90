import shading { Vec2 }
import test_tabs { BrowserTab, TestColor, css, open_blank_tab, wait }
import ./scene/cars
import ./scene/forecourt
import ./scene/scenery

with test_tabs

const canvas = css("canvas")

fn open_desert() -> BrowserTab {
  tab = open_blank_tab()
  tab.add_gpu()
  tab.resize(1040, 700)
  tab.visit("/")
  wait(50ms)
  tab
}

// Where a place is on the canvas, while the whole map is in view.
fn pixel_of(tab: BrowserTab, at: Vec2) -> (F64, F64) {
  box = tab.bounding_box(canvas)
  pixel = Camera { window: vec2(F32(box.width), F32(box.height)) }.to_window(at)
  (F64(pixel.x), F64(pixel.y))
}

fn color_of(tab: BrowserTab, at: Vec2) -> TestColor {
  (x, y) = pixel_of(tab, at)
  tab.color_at(canvas, x, y)
}

fn is_asphalt(color: TestColor) -> Bool { max(color.r, max(color.g, color.b)) < 130 }

fn is_red(color: TestColor) -> Bool { color.r > 200 and color.g < 110 and color.b < 110 }

fn is_green(color: TestColor) -> Bool { color.g > 190 and color.r < 130 and color.b < 170 }

fn is_blue(color: TestColor) -> Bool { color.b > color.r + 50 and color.b > color.g }

// The first picture is the same on every visit, so a test can work out what's in it.
fn first_figures() -> List<cars.Figure> {
  var fleet = Fleet()
  fleet.follow(opening.holiday_under_way(1), 100)
  fleet.figures()
}

// A car that's driving has moved a little by the time that the picture is read.
fn roof_of(figure: cars.Figure) -> Vec2 {
  moved: F32 = if figure.doing == :driving { 0.3 } else { 0 }
  figure.pose.at + figure.pose.heading * ((figure.roof.x + figure.roof.y) / 2 + moved)
}

test "the first picture has the land, the roads, the oases and the cars where they should be" {
  set_time_limit(120s)
  tab = open_desert()
  sand = color_of(tab, vec2(420, 170))
  expect sand.r > 200 and sand.r > sand.g > sand.b
  expect color_of(tab, vec2(132, 262)).g < sand.g - 40  // This is red rock.
  expect color_of(tab, vec2(268, 206)).b > sand.b + 40  // This is salt.
  highways = opening.build().roads
  expect is_asphalt(color_of(tab, highways.at(highways.nearest(vec2(485, 160), 10) else 0)))

  last_chance =
    scenery.lay_out(opening.build()).filter(it => (it.pose.at - vec2(52, 306)).length() < 20)
  expect last_chance.any(it => it.kind == :pool and is_blue(color_of(tab, it.pose.at)))
  expect last_chance.any(it => it.kind == :palm and color_of(tab, it.pose.at).r < 70)
  expect last_chance.count(it => it.kind == :house and color_of(tab, it.pose.at).g < 110) > 3

  for oasis in opening.holiday_under_way(1).network.oases {
    expect is_blue(color_of(tab, oasis.site.center + oasis.site.away))
    plugs = oasis.charger.plugs
    if plugs.find_last_where(plug => plug is none) is some(free) {
      expect is_blue(color_of(tab, forecourt.bay(oasis.site, free, plugs.size).at))
    }
  }

  drained = first_figures().filter(it => it.doing == :waiting and it.charge < 0.16)
  expect drained.size > 5 and drained.all(it => is_red(color_of(tab, roof_of(it))))

  // One car may be passing another, and so hide it.
  fresh = first_figures().filter(it => it.doing == :driving and it.charge > 0.7)
  expect fresh.count(it => is_green(color_of(tab, roof_of(it)))) * 3 > fresh.size * 2 > 0
}
