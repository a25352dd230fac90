// The ways worth driving between the places where a car might stop: the shortest, and the one that
// takes the least charge, which may go around a hill or out of the wind.
import ../land/roads { NodeId, Roads }
import ../land/wind { Wind }

// `path` has both ends. It's shared by every plan that uses the route.
pub data Route { to: NodeId, path: Frozen<List<NodeId>>, meters: Int, effort: Int }

// This goes out of date when the roads or the wind change.
pub type Atlas {
  links: List<List<Link>>,
  places: List<NodeId>,
  routes: Map<NodeId, List<Route>> = Map(),
}

data Link { to: NodeId, meters: Int, effort: Int }

fn Link.new(from: NodeId, to: NodeId, roads: Roads, wind: Wind) -> Link {
  stretch = roads.stretch(from, to)
  Link { to, meters: stretch.meters(), effort: stretch.effort(wind) }
}

pub fn Atlas.new(roads: Roads, wind: Wind, places: [NodeId]) -> Atlas {
  links = List.filled_by(
    roads.nodes.size,
    from => roads.nodes[from].neighbors.map(to => Link(from, to, roads, wind)),
  )

  var atlas = Atlas { links, places: copy places }
  for place in places { atlas.find_routes(place) }
  atlas
}

// Adds the routes from one more node, as for a car whose charger has been taken away. If its road
// has gone too, they begin with the way to another. No route leads back over that.
pub fn Atlas.include(edit self, start: NodeId, roads: Roads, wind: Wind) {
  if @routes.has(start) { return }
  for node in 0..roads.nodes.size {
    if roads.lies_over(node, start) { @links[start].push(Link(start, node, roads, wind)) }
  }

  @find_routes(start)
}

fn Atlas.find_routes(edit self, start: NodeId) {
  var found = @best_routes(start, link => link.meters)
  for route in @best_routes(start, link => link.effort) {
    if not found.any(shortest => shortest.to == route.to and shortest.effort <= route.effort) {
      found.push(route)
    }
  }

  @routes[start] = found
}

pub fn Atlas.routes_from(self, start: NodeId) -> read List<Route> {
  @routes.get(start) else panic("the atlas doesn't include this node")
}

// How a search got to a node: by `link`, from the node `before`.
data Visit { cost: Int, before: NodeId, link: Link }

// This is Dijkstra's algorithm.
fn Atlas.best_routes(self, start: NodeId, cost_of: fn(Link) -> Int) -> List<Route> {
  var visits: List<Visit?> = List.filled(@links.size, none)
  var frontier = Heap.of([(0, start)], (a, b) => a < b)
  while frontier.pop((a, b) => a < b) is some((cost, node)) {
    if cost > (visits[node]?.cost else 0) { continue }
    for link in @links[node] {
      total = cost + cost_of(link)
      if link.to != start and total < (visits[link.to]?.cost else Int.max_value()) {
        visits[link.to] = Visit { cost: total, before: node, link }
        frontier.push((total, link.to), (a, b) => a < b)
      }
    }
  }

  @places.filter(place => visits[place] is not none).map(place => trace_back(visits, place))
}

fn trace_back(visits: [Visit?], to: NodeId) -> Route {
  var path: List<NodeId> = [to], meters = 0, effort = 0
  while visits[path[path.size - 1]] is some(visit) {
    path.push(visit.before)
    meters += visit.link.meters
    effort += visit.link.effort
  }

  Route { to, path: Frozen.of(path.reversed()), meters, effort }
}

// An atlas of just these routes, with no map behind it.
pub fn Atlas.of(routes: Map<NodeId, List<Route>>) -> Atlas {
  Atlas { links: [], places: [], routes }
}
