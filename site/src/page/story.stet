// One driver's trip, in words and as a chart of charge against time.
import ../land/roads { NodeId }
import ../land/towns { Town }
import ../rules/battery { Battery }
import ../rules/car { Car }
import ../rules/charger { hookup_ticks }
import ../rules/clock { tick_seconds }
import ../world/desert { Desert, Status }
import ../world/planner { Stage }
import ./words

pub data Story {
  id: Int,
  title: Text,
  status: Text,
  percent: Int,
  account: Text,
  stops: List<Stop>,
  bargain: Text?,
  planned: List<Point>,
  lived: List<Point>,
}

pub data Stop { text: Text, is_done: Bool }

// `seconds` are since the car left home.
pub data Point { seconds: Int, percent: Int }

// This is none once the car has left the desert.
pub fn tell(desert: Desert, id: Int) -> Story? {
  (car, status) = try desert.find_car(id)
  diary = desert.diaries.of(id)
  left_at = diary.first()?.at else desert.now
  Story {
    id,
    title: "{car.trip.from.title} → {car.trip.to.title}",
    status: "A {car.model.name}, {describe(status, car, desert)}",
    percent: car.battery.percent(),
    account: account_of(car.battery),
    stops: stops_of(car, status, desert),
    bargain: bargain_of(car),
    planned: chart_plan(car, (car.trip.planned_at - left_at) * tick_seconds),
    lived: diary.map(entry => Point {
      seconds: (entry.at - left_at) * tick_seconds,
      percent: entry.percent,
    }),
  }
}

fn describe(status: Status, car: Car, desert: Desert) -> Text {
  match status {
    :driving if car.trip.has_turned_back => "going back home"
    :driving => "driving to {name_of(car.trip.stages_left()[0].route.to, desert)}"
    :waiting(node, ahead) => "number {ahead + 1} in line at {name_of(node, desert)}"
    :charging(node) => "charging at {name_of(node, desert)}"
    :stranded => "waiting for a tow"
  }
}

fn name_of(node: NodeId, desert: Desert) -> Text {
  if Town.all.get(node) is some(town) { return town.title }
  index = desert.network.oasis_at(node) else return "a lost oasis"
  desert.network.oases[index].name
}

// What's shown as spent takes up the rounding, so that the figures on the page add up too.
fn account_of(pack: Battery) -> Text {
  (start, level) = (tenths(pack.starting_level), tenths(pack.level))
  gained = tenths(pack.starting_level + pack.gained) - start
  spent = start + gained - level
  "{decimal(start)} + {decimal(gained)} gained − {decimal(spent)} spent = {decimal(level)} kWh"
}

fn tenths(energy: Size) -> Int {
  (energy * 10 + battery.kilowatt_hour / 2) / battery.kilowatt_hour
}

fn decimal(count: Int) -> Text { "{count / 10}.{count % 10}" }

fn stops_of(car: Car, status: Status, desert: Desert) -> List<Stop> {
  stages = car.trip.plan.stages
  List.filled_by(stages.size - 1, k => {
    (to_here, onward) = (stages[k], stages[k + 1])
    levels = "{percent_of(level_after(to_here, car), car)} → {percent_of(onward.leave_with, car)}%"
    line = if to_here.wait == 0 {
      "no wait posted"
    } else {
      "{words.duration(to_here.wait)} posted"
    }

    has_left = car.trip.stage > k + 1 or (car.trip.stage == k + 1 and status == :driving)
    Stop { text: "{name_of(to_here.route.to, desert)}: {levels}, {line}", is_done: has_left }
  })
}

// This is about the plan that was made at home, so it's dropped if the driver thinks again.
fn bargain_of(car: Car) -> Text? {
  saved = try car.trip.seconds_saved
  if car.trip.plan.stages.size == 1 { return "It needs no stop." }
  if saved < 60 { return "Filling right up is as quick as anything." }
  "That beats filling right up by {words.duration(saved)}."
}

fn level_after(stage: Stage, car: Car) -> Int {
  stage.leave_with - stage.route.effort * car.model.appetite
}

fn percent_of(level: Int, car: Car) -> Int { level * 100 / car.model.capacity }

// The plan was made `start` seconds into the trip.
fn chart_plan(car: Car, start: Int) -> List<Point> {
  var points = List<Point>()
  for k, stage in car.trip.plan.stages {
    (leaves, level) = (start + stage.leaves_at, level_after(stage, car))
    arrives = leaves + stage.route.meters / car.model.speed
    points.push(Point { seconds: leaves, percent: percent_of(stage.leave_with, car) })
    points.push(Point { seconds: arrives, percent: percent_of(level, car) })

    onward = car.trip.plan.stages.get(k + 1) else continue
    plugged_in = arrives + stage.wait + hookup_ticks * tick_seconds
    for eighth in 0..8 {
      filled = level + (onward.leave_with - level) * eighth / 8
      seconds = plugged_in + battery.seconds_to_charge(car.model.capacity, level, filled)
      points.push(Point { seconds, percent: percent_of(filled, car) })
    }
  }

  points
}
