import random { Rng }
import shading { vec2 }
import ../fixtures/maps { one_road, roadside }
import ../fixtures/sedans { sedan }
import ../rules/car { Model }
import ./survey

// Each of these takes five minutes to hook up, and six to charge from 10% to 30%.
fn Network.line_up(edit self, index: Size, cars: Int) {
  for id in 0..cars { @charger(index).arrive(sedan(10, id: id), 19_200_000) }
}

const crossing = Request {
  model: :hatchback,
  level: 30_000_000,
  from: roads.node_of(:lucky_palms),
  to: roads.node_of(:lake_mirage),
}

test "an oasis goes on the side of the road that was clicked, and a second click adds a plug" {
  var network = one_road()
  network.add_plug(roadside)
  network.add_plug(roadside)
  [built] = network.oases else panic("one oasis")
  expect built.charger.plugs.size == 2 and built.site.away.x > 0.9
  expect (built.site.center - roadside).length() < 4
}

test "an oasis needs a road, and room" {
  var network = one_road()
  expect network.add_plug(vec2(200, 200)) fails Refusal.no_site
  expect network.add_plug(vec2(480, 106)) fails Refusal.no_site
  for _ in 0..8 { network.add_plug(roadside) }
  expect network.add_plug(roadside) fails Refusal.too_many_plugs
}

test "an oasis goes down to one plug and back up to eight, and nothing else changes" {
  var network = one_road()
  network.add_plug(vec2(410, 175))
  for _ in 0..8 { network.add_plug(roadside) }
  full = copy network
  for left in reverse 1..8 {
    network.remove_plug(roadside)
    expect network.oases.map(it => it.charger.plugs.size) == [1, left]
  }

  bare = copy network
  expect network.remove_plug(roadside) fails Refusal.last_plug
  expect network.remove_plug(vec2(200, 200)) fails Refusal.no_oasis
  expect network == bare

  for _ in 0..7 { network.add_plug(roadside) }
  expect network == full and network.add_plug(roadside) fails Refusal.too_many_plugs
}

test "there are as many oases as names, and an erased one frees its name" {
  var network = Network()
  for y in [100, 160, 220] { network.draw_highway([vec2(90, F32(y)), vec2(450, F32(y))]) }
  for k in 0..24 {
    network.add_plug(vec2(F32(110 + k % 8 * 45), F32(113 + k / 8 * 60)))
  }

  expect network.add_plug(vec2(222, 87)) fails Refusal.too_many_oases
  _ = network.erase(vec2(110, 113), vec2(110, 113))
  network.add_plug(vec2(222, 87))
  expect network.oases.last()?.name == "Coyote Wells"
}

test "plans follow each change at once" {
  var network = one_road()
  expect network.plan(crossing) is none
  network.add_plug(roadside)
  expect network.plan(crossing)?.stages.size == 2

  network.paint_wind(vec2(430, 260), vec2(420, 120))
  expect network.plan(crossing) is none
  network.calm_wind(vec2(430, 260), vec2(420, 120))
  expect network.plan(crossing) is not none

  expect network.erase(vec2(400, 240), vec2(460, 240)).is_empty()
  expect network.plan(crossing) is none
  network.draw_highway([vec2(427, 225), vec2(430, 255)])
  expect network.plan(crossing) is not none
}

test "an oasis goes when it's erased, or when its road is" {
  var network = one_road()
  network.add_plug(roadside)
  at = each(roadside, vec2(425, 200))
  expect network.erase(at, at).size == 1 and network.oases.is_empty()
}

test "a plan allows for just the wait that's posted" {
  var network = one_road()
  network.add_plug(roadside)
  with_no_line = network.plan(crossing) else panic("the trip can be made")
  network.line_up(0, 3)
  plan = network.plan(crossing) else panic("the trip can be made")
  expect plan.stages.map(stage => stage.wait) == [none, 33 * 60]
  expect plan.seconds == with_no_line.seconds + 33 * 60

  network.add_plug(roadside)
  expect network.plan(crossing)?.waiting() == 11 * 60
  network.remove_plug(roadside)
  expect network.plan(crossing)?.waiting() == 33 * 60
}

test "of two oases, a driver picks the one whose sign has the shorter wait" {
  var network = one_road()
  network.add_plug(roadside)
  network.add_plug(vec2(410, 175))
  quieter = each(0, 1)
  network.line_up(quieter, 1)
  network.line_up(1 - quieter, 2)
  plan = network.plan(crossing) else panic("the trip can be made")
  expect plan.stages.map(stage => stage.route.to) == [network.oases[quieter].site.node, crossing.to]
}

// A driver who's at home, at an oasis with or without a plug, or where an oasis used to be.
fn any_request(built: Network, edit rng: Rng) -> Request {
  model = Model.all[rng.below(Model.all.size)]
  places = survey.places(built)
  from = if rng.chance(0.8) {
    places[rng.below(places.size)]
  } else {
    rng.below(built.roads.nodes.size)
  }

  to = rng.choice(Town.all.map(roads.node_of).filter(it => it != from))
    else panic("there are other towns")
  level = model.capacity * rng.between(5, 100) / 100 - rng.below(2) * rng.below(100_000)
  Request {
    model,
    level,
    from,
    to,
    charger_node: survey.turning_at(built, from),
    is_plugged_in: built.oasis_at(from) is not none and rng.chance(0.5),
  }
}

fn check_plan(edit built: Network, request: Request) -> Plan? {
  plan = built.plan(request)
  expect plan?.seconds == survey.least_seconds(built, request)
  if plan is some(found) { survey.expect_a_true_plan(built, request, found) }
  plan
}

// Plans some trips on a map that changes between them, and returns the plans. One that has any
// waiting is planned again, for a driver who won't stand that much.
fn compare_with_every_plan(seed: Int, trips: Int) -> List<Plan?> {
  var rng = random.new(seed), plans = List<Plan?>()
  var built = survey.any_network(edit rng)
  for _ in 0..trips {
    request = any_request(built, edit rng)
    plan = check_plan(edit built, request)
    if plan is some(found) and found.waiting() > 0 {
      _ = check_plan(edit built, Request { ..request, patience: found.waiting() - 1 })
    }

    plans.push(plan)
    survey.disturb(edit built, edit rng)
  }

  plans
}

test "over hills, in wind and with lines, a plan can be done and is the quickest there is" (
  seed: u32,
) {
  set_time_limit(240s)
  _ = compare_with_every_plan(seed, 8)
}

test "that goes for trips with no way, with no stop, and with several stops and waits" {
  set_time_limit(120s)
  plans = [1, 2, 3, 4].flat_map(seed => compare_with_every_plan(seed, 15))
  expect plans.has(none)
  for stages in 1..=4 { expect plans.any(plan => plan?.stages.size == stages) }
  expect plans.any(
    plan => plan is some(found) and found.stages.count(it => (it.wait else 0) > 0) > 1
  )
}

test "from any place on the bed of a road that's been laid again, a plan is the quickest there is" {
  var built = one_road(), kinds = Set<Bool>()
  _ = built.erase(vec2(424, 185), vec2(426, 215))
  built.draw_highway([vec2(423, 170), vec2(427, 200), vec2(427.5, 230)])
  built.add_plug(roadside)
  for from in Town.all.size..built.roads.nodes.size {
    if built.roads.has_road_at(from) { continue }
    for level in [8_000_000, 40_000_000] {
      request = Request { ..crossing, level, from, charger_node: survey.turning_at(built, from) }
      found = check_plan(edit built, request) else continue
      kinds.add(found.stages[0].route.path[0] == from)
    }
  }

  // Some turn in at the oasis first, and some set out from where they are.
  expect kinds.size == 2
}
