// One driver's trip, in words and as a chart of charge against time.
import ../../land/roads { NodeId }
import ../../land/towns { Town }
import ../../rules/battery { Battery }
import ../../rules/car { Car }
import ../../rules/clock { tick_seconds }
import ../../world/desert { Desert, Status }
import ../../world/trip { Trouble }
import ../words

pub data Story {
  id: Int,
  title: Text,
  status: Text,
  percent: Int,
  account: Text,
  change: Text?,
  stops: List<Stop>,
  bargain: Text?,
  planned: List<Point>,
  lived: List<Point>,
}

pub data Stop { text: Text, is_done: Bool }

// `seconds` are since the car left home.
pub data Point { seconds: Int, percent: Int }

// This is none once the car has left the desert.
pub fn tell(desert: Desert, id: Int) -> Story? {
  (car, status) = try desert.find_car(id)
  diary = desert.diaries.of(id)
  left_at = diary.first()?.at else desert.now
  Story {
    id,
    title: "{car.trip.from.title} → {car.trip.to.title}",
    status: "A {car.model.name}, {describe(status, car, desert)}",
    percent: car.battery.percent(),
    account: account_of(car.battery),
    change: change_of(car, desert),
    stops: stops_of(car, status, desert),
    bargain: bargain_of(car),
    planned: chart_plan(car, (car.trip.planned_at - left_at) * tick_seconds),
    lived: diary.map(entry => Point {
      seconds: (entry.at - left_at) * tick_seconds,
      percent: entry.percent,
    }),
  }
}

fn describe(status: Status, car: Car, desert: Desert) -> Text {
  match status {
    :driving if car.trip.has_turned_back => "going back home"
    :driving => "driving to {name_of(car.trip.stages_left()[0].route.to, desert)}"
    :waiting(node, ahead) => "number {ahead + 1} in line at {name_of(node, desert)}"
    :charging(node) => "charging at {name_of(node, desert)}"
    :stranded => "waiting for a tow"
  }
}

fn name_of(node: NodeId, desert: Desert) -> Text {
  if Town.all.get(node) is some(town) { return town.title }
  index = desert.network.oasis_by(node) else return "a lost oasis"
  desert.network.oases[index].name
}

// What's shown as spent takes up the rounding, so that the figures on the page add up too.
fn account_of(pack: Battery) -> Text {
  (start, level) = (tenths(pack.starting_level), tenths(pack.level))
  gained = tenths(pack.starting_level + pack.gained) - start
  spent = start + gained - level
  "{decimal(start)} + {decimal(gained)} gained − {decimal(spent)} spent = {decimal(level)} kWh"
}

fn tenths(energy: Size) -> Int {
  (energy * 10 + battery.kilowatt_hour / 2) / battery.kilowatt_hour
}

fn decimal(count: Int) -> Text { "{count / 10}.{count % 10}" }

fn stops_of(car: Car, status: Status, desert: Desert) -> List<Stop> {
  // A car that's stranded with some charge gave up at a stop, and one with none had left it.
  has_left = status == :driving or (status == :stranded and car.battery.level == 0)
  var stops = List<Stop>()
  for k, stage in car.trip.plan.stages {
    if not stage.has_stop() { continue }
    levels = "{percent_of(stage.starts_with, car)} → {percent_of(stage.leave_with, car)}%"
    line = match stage.wait {
      none if k == car.trip.stage and status is :waiting(_, _) => "lost its plug"
      none => "already plugged in"
      some(0) => "no wait posted"
      some(seconds) => "{words.duration(seconds)} posted"
    }

    stops.push(Stop {
      text: "{name_of(stage.route.path[0], desert)}: {levels}, {line}",
      is_done: k < car.trip.stage or (k == car.trip.stage and has_left),
    })
  }

  stops
}

table explain(trouble: Trouble) -> Str {
  :wind         => "the wind would have left too little charge"
  :oasis_erased => "the oasis ahead was erased"
}

// Why the driver pulled in and made this plan, if they did.
fn change_of(car: Car, desert: Desert) -> Text? {
  trouble = try car.trip.trouble
  start = car.trip.plan.stages[0].route.path[0]
  "Changed plan at {name_of(start, desert)}: {explain(trouble)}."
}

// This is about the plan that was made at home, so it's dropped if the driver thinks again.
fn bargain_of(car: Car) -> Text? {
  saved = try car.trip.seconds_saved
  if car.trip.plan.stages.size == 1 { return "It needs no stop." }
  if saved < 60 { return "Filling right up is as quick as anything." }
  "That beats filling right up by {words.duration(saved)}."
}

fn percent_of(level: Int, car: Car) -> Int { level * 100 / car.model.capacity }

// The plan was made `start` seconds into the trip.
fn chart_plan(car: Car, start: Int) -> List<Point> {
  var points = List<Point>(), arrives = start
  for stage in car.trip.plan.stages {
    leaves = start + stage.leaves_at
    points.push(Point { seconds: arrives, percent: percent_of(stage.starts_with, car) })
    for eighth in 0..=8 {
      filled = stage.starts_with + (stage.leave_with - stage.starts_with) * eighth / 8
      seconds = leaves - battery.seconds_to_charge(car.model.capacity, filled, stage.leave_with)
      points.push(Point { seconds, percent: percent_of(filled, car) })
    }

    arrives = leaves + stage.route.meters / car.model.speed
  }

  last = car.trip.plan.stages.last() else panic("a trip has a leg")
  points + [Point { seconds: arrives, percent: percent_of(last.ends_with(car.model), car) }]
}
