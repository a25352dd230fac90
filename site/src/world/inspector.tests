// An inspector who looks at every car after every tick, and holds the traffic to the three rules.
// It keeps its own books and its own lines, so it goes by neither a car's account nor its ticket.
import ../land/roads { NodeId }
import ../land/stretch { Stretch }
import ../land/wind { Wind }
import ../rules/car { Car, Model }
import ../rules/leg { Leg }
import ./desert { Desert }
import ./network { Network }
import ./oasis { Oasis }
import ./survey
import ./trip { Trouble }

// What it has seen at least once, so that a test can tell that it wasn't all quiet.
pub type Event =
  | waited
  | tied
  | charged
  | lost_plug
  | drove_past
  | pulled_in_for_wind
  | pulled_in_for_oasis
  | evicted
  | ran_flat
  | gave_up
  | finished
  | towed

// A leg is known by when its plan was made, and by which stage of that it is. `began` puts the legs
// in order. `bill` is the cost of the stretches that it has entered, each in the wind of that tick.
// A driver `knows_the_wind` who has set out or passed an oasis since it last changed.
data Drive {
  stage: (Size, Size),
  began: Int,
  spent_before: Int,
  bill: Int = 0,
  path: List<NodeId>,
  ahead: List<Stretch>,
  knows_the_wind: Bool = true,
}

// The node that it has reached, or will at the end of this stretch.
fn Drive.node(self) -> NodeId { @path[@path.size - 1 - @ahead.size] }

type Place = home | road(Drive) | line(NodeId) | plug(NodeId, since: Int) | roadside(since: Int)

// `stop` is where the car is, or else where its leg ends. `goal` is the town that it's making for.
// `head_start` is how long it had a plug at this stop, before that was taken away.
data Record {
  model: Model,
  start: Int,
  gained: Int = 0,
  spent: Int = 0,
  place: Place = :home,
  stop: NodeId,
  goal: NodeId,
  head_start: Int = 0,
}

pub type Inspector {
  pub readonly events: Set<Event> = Set(),
  records: Map<Int, Record> = Map(),
  queues: Map<NodeId, List<Int>> = Map(),
  plug_counts: Map<NodeId, Int> = Map(),
  legs_begun: Int = 0,
  finished: Int = 0,
  now: Int,
  wind: Wind,
}

// The desert must have no cars yet.
pub fn Inspector.new(desert: Desert) -> Inspector {
  Inspector { now: desert.now, wind: desert.network.wind }
}

pub fn Inspector.watch(edit self, edit desert: Desert, ticks: Int) {
  // This sees what the user has just done.
  if replace(edit @wind, desert.network.wind) != desert.network.wind {
    for _, edit record in @records {
      if edit record.place is :road(drive) { drive.knows_the_wind = false }
    }
  }

  @inspect(desert)
  for _ in 0..ticks {
    desert.run(1)
    @inspect(desert)
  }
}

pub fn Inspector.inspect(edit self, desert: Desert) {
  var queues = Map<NodeId, List<Int>>(), ids = List<Int>()
  for oasis in desert.network.oases {
    queue = @check_order(oasis)
    ids.extend(queue)
    queues[oasis.site.node] = queue
    for guest in oasis.charger.line { @see_guest(guest.car, oasis.site.node, false, desert) }
    for plug in oasis.charger.plugs {
      if plug is some(guest) { @see_guest(guest.car, oasis.site.node, true, desert) }
    }

    @plug_counts[oasis.site.node] = oasis.charger.plugs.size
  }

  for leg in desert.traffic.legs {
    ids.push(leg.car.id)
    @see_leg(leg, desert)
  }

  for breakdown in desert.traffic.breakdowns {
    ids.push(breakdown.car.id)
    @see_breakdown(breakdown.car, desert)
  }

  for node, queue in replace(edit @queues, queues) {
    if not @queues.has(node) { @check_eviction(queue, desert) }
  }

  @call_the_roll(ids, desert)
  @now = desert.now
}

// ## A battery's level equals its starting charge plus what it gained minus what it spent

// Enters a car's change of level in the books, and returns it.
fn Inspector.book(edit self, car: Car) -> Int {
  pack = car.battery
  edit record = @records.get_or_insert(car.id, Record {
    model: car.model,
    start: pack.level,
    stop: roads.node_of(car.trip.from),
    goal: roads.node_of(car.trip.to),
  })

  change = pack.level - (record.start + record.gained - record.spent)
  record.gained += max(change, 0)
  record.spent += max(-change, 0)
  expect car.model == record.model
  expect pack.starting_level == record.start
    and pack.gained == record.gained
    and pack.spent == record.spent
  change
}

fn Inspector.see_guest(edit self, car: Car, node: NodeId, has_plug: Bool, desert: Desert) {
  change = @book(car)
  @see_end(car, desert)
  edit record = @records[car.id]
  if copy record.place is :plug(held, since) {
    expect held == node
    if not has_plug {
      // A car keeps its plug until it's done, unless the user has just taken one away.
      index = desert.network.oasis_at(node) else panic("it's in line there")
      expect desert.network.oases[index].charger.plugs.size < @plug_counts[node]
      expect desert.now == @now and change == 0
      (record.place, record.head_start) = (:line(node), desert.now - since)
      @events.add(:lost_plug)
    } else if change != 0 {
      expect desert.now > @now and desert.now - since >= 50
      expect change == a_tick_of_charge(car.battery.level - change, car.model.capacity)
      @events.add(:charged)
    } else if desert.now > @now {
      // A plug is idle only while its car hooks up, or for the tick in which a driver thinks again.
      expect desert.now - since <= 50 or car.trip.planned_at == desert.now
    }

    return
  }

  expect change == 0
    and (node == record.stop or survey.is_beside(record.stop, node, desert.network))
  if record.place is not :line(_) { record.head_start = 0 }
  record.stop = node
  record.place = if has_plug { :plug(node, desert.now - record.head_start) } else { :line(node) }
}

// That's 200% an hour up to 30%, and 2.5 less for each percent after that, rounded up.
fn a_tick_of_charge(level: Int, capacity: Int) -> Int {
  percent_an_hour = min(200, (550 - 5 * (level * 100 / capacity)).ceil_div(2))
  min(capacity * percent_an_hour / 60_000, capacity - level)
}

fn Inspector.see_breakdown(edit self, car: Car, desert: Desert) {
  change = @book(car)
  record = copy @records[car.id]
  if record.place is :road(drive)
      and car.battery.level == 0
      and (drive.ahead.size > 0 or record.spent - drive.spent_before < drive.bill) {
    expect change <= 0 and not drive.knows_the_wind
    @events.add(:ran_flat)
  } else {
    expect change == 0
    if record.place is :roadside(_) { return }
    @see_end(car, desert)
    expect_no_way_out(car, @records[car.id].stop, desert.network)
    @events.add(:gave_up)
  }

  @records[car.id].place = :roadside(desert.now)
}

// A driver gives up only if neither town can be reached from where they are.
fn expect_no_way_out(car: Car, stop: NodeId, built: Network) {
  reached = survey.within_range(built, car, stop)
  expect [car.trip.from, car.trip.to].all(town => not reached.has(roads.node_of(town)))
}

// ## A driver ends a leg early at an oasis if they're in trouble, and never otherwise

// If it was on the road, it has paid just what the way that it drove cost.
fn Inspector.see_end(edit self, car: Car, desert: Desert) {
  edit record = @records[car.id]
  :road(drive) = copy record.place else return
  expect record.spent - drive.spent_before == drive.bill
  if drive.ahead.is_empty() { return }

  trouble = record.trouble_on(drive, desert.network)
  expect drive.is_at_a_turning(desert.network) and trouble is not none
  has_given_up = desert.traffic.breakdowns.any(it => it.car.id == car.id)
  expect has_given_up or (car.trip.planned_at == desert.now and car.trip.trouble == trouble)
  record.stop = drive.node()
  @events.add(if trouble == :wind { :pulled_in_for_wind } else { :pulled_in_for_oasis })
}

fn Drive.is_at_a_turning(self, built: Network) -> Bool {
  @ahead.size < @path.size - 1 and survey.turning_at(built, @node()) is not none
}

fn Record.trouble_on(self, drive: Drive, built: Network) -> Trouble? {
  if @stop != @goal and survey.turning_at(built, @stop) is none { return :oasis_erased }
  rest = drive.ahead.sum(stretch => stretch.effort(built.wind) * @model.appetite)
  if (@start + @gained - @spent - rest) * 20 < @model.capacity { :wind } else { none }
}

// ## No driver starts a leg without enough charge for its forecast cost plus a reserve

fn Inspector.see_leg(edit self, leg: Leg, desert: Desert) {
  car = leg.car
  if not @records.has(car.id) { _ = @book(car) }
  if not (@records[car.id].place is :road(known) and known.stage == stage_of(car)) {
    @see_start(leg, desert)
  }

  edit record = @records[car.id]
  while record.place is :road(seen) and leg.stretches.size - seen.ahead.size < leg.entered {
    var drive = seen
    if drive.is_at_a_turning(desert.network) {
      expect record.trouble_on(drive, desert.network) is none
      drive.knows_the_wind = true
    }

    drive.bill += drive.ahead.remove(0).effort(desert.network.wind) * car.model.appetite
    record.place = :road(drive)
  }

  change = @book(car)
  expect change == 0 or (change < 0 and desert.now > @now)
}

fn stage_of(car: Car) -> (Size, Size) { (car.trip.planned_at, car.trip.stage) }

fn Inspector.see_start(edit self, leg: Leg, desert: Desert) {
  @see_end(leg.car, desert)
  edit record = @records[leg.car.id]
  if record.place is :road(_) { @events.add(:drove_past) }

  // It sets out from where it stands, along roads that are still there. If it stands on none, its
  // first stretch is the way to one.
  path = leg.car.trip.stages_left()[0].route.path
  highways = desert.network.roads
  expect path[0] == record.stop and leg.stretches.size == path.size - 1
  var forecast = 0
  for k, stretch in leg.stretches {
    expect highways.nodes[path[k]].neighbors.has(path[k + 1])
      or (k == 0 and survey.is_beside(path[0], path[1], desert.network))
    expect stretch == highways.stretch(path[k], path[k + 1])
    forecast += stretch.effort(desert.network.wind) * record.model.appetite
  }

  expect record.start + record.gained - record.spent >= forecast + record.model.capacity / 10

  record.place = :road(Drive {
    stage: stage_of(leg.car),
    began: @legs_begun,
    spent_before: record.spent,
    path: copy path[..],
    ahead: leg.stretches,
  })

  (record.stop, record.goal) = (path[path.size - 1], roads.node_of(leg.car.trip.destination()))
  @legs_begun += 1
}

// ## Each plug serves one car, in arrival order

// Returns the cars that are at an oasis, in the order that they were seen to come.
fn Inspector.check_order(edit self, oasis: Oasis) -> List<Int> {
  at_plugs = oasis.charger.plugs.filter_map(plug => plug?.car.id)
  in_line = oasis.charger.line.map(guest => guest.car.id)
  here = at_plugs + in_line
  earlier: List<Int> = @queues.get(oasis.site.node) else []
  newcomers = here.filter(id => not earlier.has(id)).sorted_by(id => {
    :road(drive) = @records[id].place else panic("a car comes to an oasis by road")
    drive.began
  })

  queue = earlier.filter(id => here.has(id)) + newcomers
  served = min(oasis.charger.plugs.size, queue.size)
  expect at_plugs.sorted() == queue[..served].sorted() and in_line == queue[served..]

  // Nobody leaves without having had a plug.
  expect earlier.all(id => here.has(id) or @records[id].place is :plug(_, _))
  if not in_line.is_empty() { @events.add(:waited) }
  if not in_line.is_empty() and newcomers.size > 1 { @events.add(:tied) }
  queue
}

// The cars from an erased oasis take to the road in the order that they had come.
fn Inspector.check_eviction(edit self, queue: [Int], desert: Desert) {
  driving = desert.traffic.legs.map(leg => leg.car.id).filter(id => queue.has(id))
  expect driving == queue.filter(id => driving.has(id))
  if driving.size > 1 { @events.add(:evicted) }
}

// ## No car is lost or doubled

// A car goes only when it has driven all the way to its town, or has waited an hour for a tow.
fn Inspector.call_the_roll(edit self, ids: [Int], desert: Desert) {
  present = Set.of(ids)
  expect present.size == ids.size
  for id, record in @records {
    if present.has(id) { continue }
    if record.place is :roadside(since) {
      expect desert.now - since == 600
      @events.add(:towed)
    } else {
      :road(drive) = record.place else panic("a trip ends on the road")
      expect record.stop == record.goal and drive.ahead.is_empty()
      expect record.spent - drive.spent_before == drive.bill
      @finished += 1
      @events.add(:finished)
    }
  }

  @records.retain((id, _) => present.has(id))
  expect @finished == desert.traffic.arrived + desert.traffic.turned_back
}
