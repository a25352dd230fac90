import shading { vec2 }
import ../world/opening

test "as the traffic moves, every car is shown once, and those on the road keep right" {
  var desert = opening.holiday_under_way(1), fleet = Fleet()
  for _ in 0..600 {
    desert.run(1)
    fleet.follow(desert, 1)
  }

  fleet.follow(desert, 100)
  guests = desert.network.oases.sum(it => it.charger.headcount())
  expect fleet.figures().size == desert.traffic.legs.size + guests
  for leg in desert.traffic.legs {
    (at, heading) = leg.whereabouts() else panic("a leg goes somewhere")
    figure = fleet.figure_of(leg.car.id) else panic("it's shown")
    expect (Pose { at, heading }.local(figure.pose.at) - vec2(0, 1.55)).length() < 0.1
    expect (figure.charge * 100 - F32(leg.car.battery.percent())).abs() <= 1 and figure.opacity == 1
  }
}
