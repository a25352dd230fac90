// All that the user builds: the roads, the oases and the wind. Every change comes through here, so
// that no driver plans by an atlas that's out of date.
import shading { Vec2 }
import ../land/roads { NodeId, Paving, Pen, Roads }
import ../land/terrain
import ../land/towns { Town }
import ../land/wind { Wind }
import ../rules/charger { Charger }
import ./atlas { Atlas }
import ./census
import ./oasis { Oasis }
import ./planner { Plan, Request, Step }

pub const eraser_radius: F32 = 7

// `revision` goes up whenever a road or an oasis comes or goes.
pub type Network {
  pub readonly roads: Roads = Roads(),
  pub readonly wind: Wind = Wind(),
  pub readonly oases: List<Oasis> = [],
  pub readonly revision: Int = 0,
  atlas: Atlas = Atlas.of(Map()),
  is_atlas_stale: Bool = true,
}
  // Planning, drawing and painting leave every line and every plug alone.
  claim every method except [charger, add_plug, remove_plug, erase] {
    identical(@oases, old @oases)
  }
  // Any change to the map puts the atlas out of date. A pen that's put down lays no road yet.
  claim every method except [charger, put_pen_down] {
    @is_atlas_stale
      or (identical(@roads, old @roads)
        and identical(@wind, old @wind)
        and @oases.size == old @oases.size)
  }

pub table Refusal | message: Str {
  no_site         | "An oasis needs a clear spot beside a road."
  too_many_oases  | "The desert has water for only 24 oases."
  too_many_plugs  | "An oasis has room for only eight plugs."
  no_oasis        | "There's no oasis there to take a plug from."
  last_plug       | "An oasis keeps its last plug. Use Erase to remove the whole oasis."
  too_many_roads  | "The asphalt has run out. Erase a road to draw another."
}

pub fn Network.new() -> Network { Network {} }

pub fn Network.of(take roads: Roads, take wind: Wind, take oases: List<Oasis>) -> Network {
  Network { roads, wind, oases }
}

pub fn Network.oasis_at(self, node: NodeId) -> Size? {
  @oases.find_where(it => it.site.node == node)
}

pub fn Network.oasis_under(self, at: Vec2) -> Size? {
  @oases.find_where(it => (it.site.center - at).length() < oasis.radius + 3)
}

// The oasis that a car at `node` can turn in at. It may have been put back on a new road.
pub fn Network.oasis_by(self, node: NodeId) -> Size? {
  @oases.find_where(it => it.site.node == node or @roads.lies_over(it.site.node, node))
}

internal fn Network.charger(self, index: Size) -> edit Charger { @oases[index].charger }

// The atlas doesn't count, since it's only a cache.
pub spec fn Network.is_unchanged_since(self, earlier: Network) -> Bool {
  identical(self, Network { ..earlier, atlas: @atlas, is_atlas_stale: @is_atlas_stale })
}

// Plans by the waits that are posted at this moment.
pub fn Network.plan(edit self, request: Request, step: Step = 5) -> Plan? {
  claim @is_unchanged_since(old self)

  // The planner is told of every oasis and of no other, each with the wait on its sign.
  claim before planner.quickest(_, waits, asked, _) {
    asked == request
      and every built in old @oases { waits.has(built.site.node) }
      and every node, wait in waits {
        any built in old @oases {
          built.site.node == node and wait == built.charger.posted_wait()
        }
      }
  }

  claim last planner.quickest returned found and identical(found, result)

  @look_up(request.from)
  waits = Map.of(@oases, it => (it.site.node, it.charger.posted_wait()))
  planner.quickest(@atlas, waits, request, step: step)
}

pub fn Network.has_road(edit self, from: NodeId, to: NodeId) -> Bool {
  @look_up(from)
  @atlas.routes_from(from).any(route => route.to == to)
}

// The atlas is made again only when it's needed, since a drag changes the map on every frame.
fn Network.look_up(edit self, start: NodeId) {
  if replace(edit @is_atlas_stale, false) {
    @atlas = Atlas(@roads, @wind, Town.all.map(roads.node_of) + @oases.map(it => it.site.node))
  }

  @atlas.include(start, @roads, @wind)
}

// ## Building

fn Network.note_change(edit self) {
  @is_atlas_stale = true
  @revision += 1
}

pub fn Network.put_pen_down(edit self, at: Vec2) -> Pen { @roads.put_pen_down(at) }

pub fn Network.draw_toward(edit self, edit pen: Pen, at: Vec2) {
  @roads.draw_toward(edit pen, at)
  @note_change()
}

pub fn Network.lift_pen(edit self, edit pen: Pen) {
  @roads.lift_pen(edit pen, @pavings())
  @note_change()
}

pub fn Network.draw_highway(edit self, points: [Vec2]) {
  @roads.draw(points, @pavings())
  @note_change()
}

fn Network.pavings(self) -> List<Paving> {
  @oases.map(it => Paving { center: it.site.center, radius: oasis.radius, node: it.site.node })
}

// Adds a plug to the oasis that's there, or else founds an oasis that has one plug.
pub fn Network.add_plug(edit self, at: Vec2) {
  claim census.guests(@oases) == census.guests(old @oases)

  if @oasis_under(at) is some(index) {
    if not @oases[index].charger.add_plug() { fail Refusal.too_many_plugs }
    return
  }

  site = oasis.find_site(at, @roads, @oases) else fail Refusal.no_site
  name = oasis.names.first_where(name => @oases.all(it => it.name != name))
    else fail Refusal.too_many_oases
  @oases.push(Oasis { name, site })
  @note_change()
}

pub fn Network.remove_plug(edit self, at: Vec2) {
  claim succeeds
    == (old @oasis_under(at) is some(index) and old @oases[index].charger.plugs.size > 1)
  claim if fails { identical(self, old self) }
  claim if succeeds and old @oasis_under(at) is some(index) { @has_lost_a_plug(index, old self) }
  claim census.guests(@oases) == census.guests(old @oases)

  index = @oasis_under(at) else fail Refusal.no_oasis
  if not @oases[index].charger.remove_plug() { fail Refusal.last_plug }
}

// One oasis has one plug fewer. It has the same name and place, and all else is as it was.
pub spec fn Network.has_lost_a_plug(self, index: Size, earlier: Network) -> Bool {
  identical(self, Network { ..earlier, oases: @oases })
    and index < @oases.size == earlier.oases.size
    and @oases[index].charger.plugs.size == earlier.oases[index].charger.plugs.size - 1
    and identical(@oases[index], Oasis { ..earlier.oases[index], charger: @oases[index].charger })
    and every other in 0..@oases.size {
      other == index or identical(@oases[other], earlier.oases[other])
    }
}

pub fn Network.paint_wind(edit self, from: Vec2, to: Vec2) {
  @wind.paint(from, to)
  @is_atlas_stale = true
}

pub fn Network.calm_wind(edit self, from: Vec2, to: Vec2) {
  @wind.calm(from, to)
  @is_atlas_stale = true
}

// Returns the oases that were rubbed out or lost their road, with their cars still in them.
internal fn Network.erase(edit self, from: Vec2, to: Vec2) -> List<Oasis> {
  claim is_permutation(@oases + result, old @oases)

  @roads.erase(from, to, eraser_radius)
  var removed = List<Oasis>()
  for index in reverse 0..@oases.size {
    site = @oases[index].site
    is_rubbed_out = terrain.distance_to_segment(site.center, from, to) < oasis.radius
    if is_rubbed_out or not @roads.has_road_at(site.node) { removed.push(@oases.remove(index)) }
  }

  @note_change()
  removed
}
