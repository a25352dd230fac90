import shading { vec2 }
import ../fixtures/maps { one_road, roadside }
import ../fixtures/sedans { sedan }
import ../rules/battery { Percent }
import ./planner { Request, Stage }
import ./trip { Trip }

type Outing { network: Network, traffic: Traffic = Traffic(), now: Size = 0 }

fn with_one_oasis() -> Outing {
  var network = one_road()
  network.add_plug(roadside)
  Outing { network }
}

// Sends a hatchback from Lucky Palms to Lake Mirage.
fn Outing.send(edit self, percent: Percent = 72) {
  (from, to) = (roads.node_of(:lucky_palms), roads.node_of(:lake_mirage))
  request = Request { model: :hatchback, level: 420_000 * percent, from, to }
  plan = @network.plan(request) else panic("the trip can be made")
  trip = Trip { from: :lucky_palms, to: :lake_mirage, plan, planned_at: @now }
  @traffic.depart(Car(@traffic.set_out, :hatchback, percent, trip), edit @network, @now)
}

fn Outing.run_until(edit self, is_done: fn(Outing) -> Bool) {
  while not is_done(self) {
    @now += 1
    @traffic.step(edit @network, @now)
    expect @now < 12 * ticks_per_hour
  }
}

fn Outing.is_over(self) -> Bool {
  @traffic.arrived + @traffic.turned_back + @traffic.stranded == @traffic.set_out
}

fn Outing.headcount(self) -> Int { @network.oases.sum(it => it.charger.headcount()) }

fn Outing.erase(edit self, at: Vec2) {
  for removed in @network.erase(at, at) { @traffic.evict(removed, edit @network, @now) }
}

test "a lone car arrives within two minutes of its plan" {
  var outing = with_one_oasis()
  outing.send()
  planned = outing.traffic.legs[0].car.trip.plan.seconds
  outing.run_until(it => it.is_over())
  expect outing.traffic.arrived == 1 and (outing.now * 6 - planned).abs() < 120
}

test "cars that come at the same moment take the one plug in turn" {
  var outing = with_one_oasis(), order = List<Int>()
  for _ in 0..4 { outing.send() }
  outing.run_until(it => it.headcount() == 4)
  for left in reverse 0..4 {
    order.push(outing.network.oases[0].charger.plugs[0]?.car.id else -1)
    outing.run_until(it => it.headcount() == left)
  }

  expect order == [0, 1, 2, 3]
}

test "a driver who sees a headwind rise keeps the plug, and takes more" {
  var outing = with_one_oasis()
  outing.send()
  outing.send()
  outing.run_until(it => it.headcount() == 2)
  planned = outing.network.oases[0].charger.plugs[0]?.goal else 0
  outing.network.paint_wind(vec2(432, 270), vec2(428, 235))
  outing.run_until(it => it.headcount() == 1)
  [leg] = outing.traffic.legs else panic("one car has left")
  expect leg.car.id == 0 and leg.starting_level > planned + 2_000_000

  // The new plan doesn't count the line behind the driver.
  trip = leg.car.trip
  expect ((outing.now - trip.planned_at) * 6 - trip.plan.stages[0].leaves_at).abs() <= 18
  outing.run_until(it => it.is_over())
  expect outing.traffic.arrived == 2
}

test "a gale that rises on the way strands a car, which is towed an hour later" {
  var outing = with_one_oasis()
  outing.send()
  outing.network.paint_wind(vec2(428, 230), vec2(420, 135))
  outing.network.paint_wind(vec2(415, 143), vec2(490, 100))
  outing.run_until(it => it.is_over())
  expect outing.traffic.breakdowns.map(it => it.car.battery.level) == [0]
  stranded_at = outing.now
  outing.run_until(it => it.traffic.breakdowns.is_empty())
  expect outing.now - stranded_at == 600
}

test "when their oasis is erased, cars make for another that's in reach" {
  var outing = with_one_oasis()
  for _ in 0..3 { outing.send(percent: 95) }
  outing.run_until(it => it.headcount() == 3)
  outing.network.add_plug(vec2(415, 235))
  outing.erase(roadside)
  outing.run_until(it => it.is_over())
  expect outing.traffic.arrived == 3 and outing.network.oases[0].charger.tickets_issued == 3
}

test "a line keeps its order when its oasis is erased, whichever plugs its first cars had" {
  var outing = with_one_oasis()
  outing.network.add_plug(roadside)
  outing.send(percent: 100)
  for _ in 0..4 { outing.send(percent: 95) }
  outing.run_until(it => it.headcount() == 5)
  outing.run_until(it => it.headcount() == 4)
  expect outing.network.oases[0].charger.plugs.filter_map(plug => plug?.car.id) == [2, 1]

  outing.network.add_plug(vec2(415, 235))
  outing.erase(roadside)
  expect outing.traffic.legs.map(leg => leg.car.id) == [0, 1, 2, 3, 4]

  outing.run_until(it => it.headcount() > 0)
  next = outing.network.oases[0].charger
  expect next.plugs[0]?.car.id == 1 and next.line.map(guest => guest.car.id) == [2, 3, 4]
}

test "a driver keeps to the plan however the line has grown" {
  var outing = with_one_oasis()
  for _ in 0..6 { outing.send(percent: 95) }
  outing.network.add_plug(vec2(415, 235))
  outing.run_until(it => it.is_over())
  expect outing.network.oases.map(it => it.charger.tickets_issued) == [6, 0]
}

test "a driver who pulls in to charge goes to the back of the line" {
  var outing = with_one_oasis()
  outing.network.add_plug(vec2(415, 235))
  for _ in 0..5 {
    outing.network.charger(0).arrive(sedan(10, id: 9), 64_000_000)
  }

  outing.send(percent: 95)
  expect outing.traffic.legs[0].car.trip.plan.stages[0].route.to
    == outing.network.oases[1].site.node

  outing.erase(outing.network.oases[1].site.center)
  outing.run_until(it => it.network.oases[0].charger.tickets_issued == 6)
  guest = outing.network.oases[0].charger.line.last() else panic("there's still a line")
  expect guest.car.id == 0 and guest.car.trip.trouble == :oasis_erased
}

test "a driver doesn't set out for a charger that has gone" {
  var outing = Outing { network: one_road() }
  outing.network.add_plug(vec2(408, 150))
  outing.network.add_plug(vec2(415, 235))
  outing.network.paint_wind(vec2(470, 300), vec2(425, 200))
  outing.send(percent: 55)
  expect outing.traffic.legs[0].car.trip.plan.stages.size == 3

  // The road stays, but it's now too far between plugs.
  outing.erase(outing.network.oases[1].site.center)
  outing.run_until(it => it.is_over())
  expect outing.traffic.turned_back == 1
}

// Car 5 is two minutes behind the others. As they reach the oasis, the road beyond it is laid
// again, so that every driver has to think again.
fn latecomer_behind_a_line() -> Outing {
  var outing = with_one_oasis()
  for _ in 0..5 { outing.send(percent: 95) }
  outing.run_until(it => it.now == 20)
  outing.send(percent: 95)
  outing.run_until(it => it.headcount() == 5)
  outing.erase(vec2(429, 252))
  outing.network.draw_highway([vec2(428, 240), vec2(432, 264)])
  outing
}

test "a driver who has to think again on reaching a long line drives on to a free plug" {
  var outing = latecomer_behind_a_line()
  outing.network.add_plug(vec2(415, 235))
  outing.run_until(it => it.is_over())
  expect outing.network.oases.map(it => it.charger.tickets_issued) == [5, 1]
  expect outing.traffic.arrived == 6
}

test "with nowhere else to go, that driver's new plan allows for the line" {
  var outing = latecomer_behind_a_line()
  outing.run_until(it => it.headcount() == 6)
  trip = copy outing.network.oases[0].charger.line[4].car.trip
  expect trip.planned_at == outing.now
  outing.run_until(it => it.is_over())
  expect ((outing.now - trip.planned_at) * 6 - trip.plan.seconds).abs() < 120
}

test "with the road ahead erased, a driver charges up and goes home" {
  var outing = with_one_oasis()
  outing.send()
  outing.erase(vec2(429, 245))
  outing.run_until(it => it.is_over())
  expect outing.traffic.turned_back == 1 and outing.network.oases[0].charger.tickets_issued == 1
}

test "with the road erased both ways, a driver gives up without starting down either" {
  var outing = with_one_oasis()
  outing.send()
  outing.erase(vec2(422, 160))
  outing.erase(vec2(429, 245))
  outing.run_until(it => it.is_over())
  [stuck] = outing.traffic.breakdowns else panic("one car is stuck")
  expect (stuck.at - vec2(425, 200)).length() < 12 and stuck.car.battery.level > 0
}

test "a driver carries on when the road and the oasis ahead are erased and put back" {
  var outing = with_one_oasis()
  outing.send()
  outing.erase(vec2(425, 200))
  outing.network.draw_highway([vec2(424, 183), vec2(426.5, 217)])
  outing.network.add_plug(roadside)
  outing.run_until(it => it.is_over())
  expect outing.traffic.arrived == 1
}

// While a car makes for the oasis, that and its road are put back a little to one side. This also
// returns the leg that the car is on.
fn with_the_oasis_moved() -> (Outing, Stage) {
  var outing = with_one_oasis()
  outing.send(percent: 95)
  planned = copy outing.traffic.legs[0].car.trip.plan.stages[0]
  outing.erase(vec2(425, 200))
  outing.network.draw_highway([vec2(424, 183), vec2(427, 199), vec2(426.5, 217)])
  outing.network.add_plug(roadside)
  expect outing.network.roads.lies_over(outing.network.oases[0].site.node, planned.route.to)
  (outing, planned)
}

test "turning in at an oasis that's been put back is free" {
  var (outing, planned) = with_the_oasis_moved()
  outing.run_until(it => it.headcount() == 1)
  guest = outing.network.oases[0].charger.plugs[0] else panic("it has the plug")
  expect guest.car.battery.level == planned.ends_with(:hatchback)
}

test "a driver who doesn't turn in there sets out from the old road" {
  var (outing, planned) = with_the_oasis_moved()
  outing.network.add_plug(vec2(415, 235))
  for _ in 0..9 { outing.network.charger(0).arrive(sedan(10), 64_000_000) }
  outing.run_until(
    it => it.traffic.legs.any(leg => leg.car.id == 0 and leg.car.trip.planned_at > 0)
  )
  expect outing.traffic.legs[0].stretches[0].from.at == outing.network.roads.at(planned.route.to)
}

test "a driver in trouble on the bed of a road pulls in at an oasis that's been put back beside it" {
  var outing = with_one_oasis()
  outing.network.add_plug(vec2(415, 235))
  for _ in 0..5 {
    outing.network.charger(0).arrive(sedan(10, id: 9), 64_000_000)
  }

  outing.send(percent: 95)

  // The line sent it to the second oasis. Both are erased, and only the first is put back.
  for at in [vec2(425, 200), outing.network.oases[1].site.center] {
    _ = outing.network.erase(at, at)
  }

  outing.network.draw_highway([vec2(424, 183), vec2(427, 199), vec2(426.5, 217)])
  outing.network.add_plug(roadside)
  expect not outing.traffic.legs[0].car.trip.plan.stages[0].route.path.has(
    outing.network.oases[0].site.node
  )
  outing.run_until(it => it.headcount() == 1)
  expect outing.network.oases[0].charger.plugs[0]?.car.trip.trouble == :oasis_erased
  outing.run_until(it => it.is_over())
  expect outing.traffic.arrived == 1
}

test "a driver who has turned back goes on after all, if that's now the only way" {
  var outing = with_one_oasis()
  outing.send()
  outing.erase(vec2(429, 245))
  outing.run_until(it => it.headcount() == 1)
  expect outing.network.oases[0].charger.plugs[0]?.car.trip.has_turned_back == true

  outing.network.draw_highway([vec2(428, 232), vec2(430, 258)])
  outing.erase(vec2(422, 160))
  outing.run_until(it => it.is_over())
  expect outing.traffic.arrived == 1
}
