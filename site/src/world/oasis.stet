// An oasis is a charger beside a road, with a pond and a name.
import shading { Vec2 }
import ../land/roads { NodeId, Roads }
import ../land/terrain
import ../land/towns { Town }
import ../rules/charger { Charger }

// The paved ring around the pond, and how far its middle is from the road's, in kilometers.
pub const radius: F32 = 11
const setback: F32 = 13.5

// How far from the pointer a site may be.
const reach: F32 = 24

// There can be as many oases as there are names.
pub const names: List<Text> = [
  "Coyote Wells", "Salt Gate", "Halfway", "Roadrunner", "Eagle Spring", "Two Palms",
  "Dry Gulch", "Tamarisk", "Sweetwater", "Jackrabbit", "Mesquite", "Gecko Rock",
  "Ocotillo", "Sidewinder", "Blue Hole", "Tortoise", "Agave", "Kit Fox",
  "Saguaro", "Quail Run", "Borax", "Yucca", "Lost Mule", "Date Grove",
]

// Cars turn off the road at `node`, and the pond is toward `away`.
pub data Site { node: NodeId, center: Vec2, away: Vec2 }

pub fn Site.new(node: NodeId, away: Vec2, roads: Roads) -> Site {
  Site { node, center: roads.at(node) + away * setback, away }
}

pub data Oasis { name: Text, site: Site, charger: Charger = Charger() }

// The nearest place to `at` that's beside a road, and is clear of everything else.
pub fn find_site(at: Vec2, roads: Roads, others: [Oasis]) -> Site? {
  var sites = List<Site>()
  for id, node in roads.nodes {
    if (node.spot.at - at).length() > reach + setback { continue }
    neighbor = node.neighbors.first() else continue
    aside = roads.stretch(id, neighbor).direction().perpendicular()
    for away in [aside, -aside] { sites.push(Site(id, away, roads)) }
  }

  sites.retain(site => (site.center - at).length() < reach)
  sites.sort_by(site => (site.center - at).length().to_int_clamped())
  sites.first_where(site => site.is_clear(roads, others))
}

fn Site.is_clear(self, roads: Roads, others: [Oasis]) -> Bool {
  @has_room(others) and roads.nearest(@center, radius + 1) is none
}

// Whether this could have been built beside the others. A road may have been drawn over it since.
pub fn Oasis.is_sound(self, roads: Roads, others: [Oasis]) -> Bool {
  names.has(@name)
    and others.all(other => other.name != @name)
    and roads.has_road_at(@site.node)
    and @site.away.length().is_near(1, 0.001)
    and @site.has_room(others)
}

fn Site.has_room(self, others: [Oasis]) -> Bool {
  terrain.clamp_to_map(@center) == @center
    and Town.all.all(town => (town.at() - @center).length() > town.radius() + radius)
    and @node >= Town.all.size
    and others.all(
      other => other.site.node != @node and (other.site.center - @center).length() > radius * 3
    )
}
