// Picks out the car that's being followed, with the way that it means to go and its stops.
import gpu
import graphics { RenderPass }
import shading { srgb }
import ../land/stretch { Stretch }
import ../rules/car { Car }
import ../world/network { Network }
import ../world/oasis
import ./cars { Figure }
import ./highways
import ./marks { Ring }
import ./shot { Shot }

const beam = srgb(0x4fe3ff)

pub fn draw_route(edit pass: RenderPass, car: Car, network: Network, shot: Shot) {
  var stretches = List<Stretch>()
  for stage in car.trip.stages_left() {
    path = stage.route.path
    for k in 1..path.size { stretches.push(network.roads.stretch(path[k - 1], path[k])) }
  }

  highways.draw_band(edit pass, gpu.Buffer.of(stretches), 0.55, beam, shot)
}

pub fn rings(car: Car, figure: Figure, network: Network) -> List<Ring> {
  stops = car.trip.stages_left().filter_map(stage => network.oasis_at(stage.route.to))
  stops.map(index => Ring {
    at: network.oases[index].site.center,
    radius: oasis.radius,
    color: beam,
  }) + [Ring { at: figure.pose.at, radius: 5, color: beam }]
}
