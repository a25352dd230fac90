// Works out where a driver should stop, and how much to take at each stop. Staying low in the
// battery makes charging quick, but every extra stop means another hookup and another line.
import ../land/roads { NodeId }
import ../rules/battery
import ../rules/car { Model }
import ../rules/charger { hookup_ticks }
import ../rules/clock { tick_seconds }
import ./atlas { Atlas, Route }

// A car that `is_plugged_in` can take more before it leaves, without waiting. Any other that
// starts at a charger has to join its line first. That charger is at `from`, unless it's been put
// back on a new road, at `charger_node`.
pub data Request {
  model: Model,
  level: Size,
  from: NodeId,
  to: NodeId,
  charger_node: NodeId? = none,
  is_plugged_in: Bool = false,
}

// One leg of a plan, with the stop before it: charge from `starts_with` to `leave_with`, and drive
// the route. `wait` is what was posted there, or none if there's no line to join. Times are in
// seconds from when the plan was made.
pub data Stage { starts_with: Size, wait: Int?, leave_with: Size, leaves_at: Int, route: Route }

// Only a plan's first stage can have no stop.
pub fn Stage.has_stop(self) -> Bool { @leave_with > @starts_with }

pub fn Stage.ends_with(self, model: Model) -> Int { @leave_with - @route.effort * model.appetite }

pub data Plan { stages: List<Stage>, seconds: Int }

// The wait that's posted at each node that has a charger, in seconds.
pub type Waits = Map<NodeId, Int>

pub type Step = Int where 1 <= it <= 100 and 100 % it == 0

pub fn Plan.waiting(self) -> Int { @stages.sum(stage => stage.wait else 0) }

// A car that's ready to leave `node` with `level`. It came from an earlier option, by one of the
// routes from there.
data Option { node: NodeId, level: Size, seconds: Int, came_by: (Size, Size)? }

type Search {
  request: Request,
  step: Step,
  options: List<Option> = [],
  frontier: Heap<(Int, Size)> = Heap(),
  earliest: Map<Int, Int> = Map(),
}

// The quickest plan in which every charge ends at a multiple of `step` percent. This is Dijkstra's
// algorithm over places and levels. A step of 100 is a driver who always fills up.
pub fn quickest(atlas: Atlas, waits: Waits, request: Request, step: Step = 5) -> Plan? {
  var search = Search { request, step }
  search.offer(Option { node: request.from, level: request.level, seconds: 0, came_by: none })
  while search.take_earliest() is some(index) {
    option = search.options[index]
    if option.node == request.to { return search.trace_back(atlas, waits, index) }

    // Every option but the first is of a car that has a plug.
    if index > 0 or request.is_plugged_in {
      search.offer_more_charge(option)
    } else {
      search.offer_stop(waits, Option { ..option, node: request.charger_node else option.node })
    }

    search.offer_drives(atlas, waits, index)
  }

  none
}

fn Search.offer_drives(edit self, atlas: Atlas, waits: Waits, index: Size) {
  (start, model) = (@options[index], @request.model)
  for choice, route in atlas.routes_from(start.node) {
    level = start.level - route.effort * model.appetite
    if level < model.reserve() { continue }
    seconds = start.seconds + route.meters / model.speed
    arrival = Option { node: route.to, level, seconds, came_by: (index, choice) }
    if route.to == @request.to { @offer(arrival) } else { @offer_stop(waits, arrival) }
  }
}

// If there's a charger here, this offers to wait for a plug, hook up and take the first step.
fn Search.offer_stop(edit self, waits: Waits, arrival: Option) {
  wait = waits.get(arrival.node) else return
  seconds = arrival.seconds + wait + hookup_ticks * tick_seconds
  @offer_more_charge(Option { ..arrival, seconds })
}

// Offers to stay plugged in until the next step.
fn Search.offer_more_charge(edit self, option: Option) {
  capacity = @request.model.capacity
  notch = capacity * @step / 100
  level = (option.level / notch + 1) * notch
  if level > capacity { return }
  seconds = option.seconds + battery.seconds_to_charge(capacity, option.level, level)
  @offer(Option { ..option, level, seconds })
}

fn Search.offer(edit self, option: Option) {
  if option.seconds >= (@earliest.get(@key_of(option)) else Int.max_value()) { return }
  @earliest[@key_of(option)] = option.seconds
  @frontier.push((option.seconds, @options.size), (a, b) => a < b)
  @options.push(option)
}

// Options that have the same key differ only in how soon they're ready.
fn Search.key_of(self, option: Option) -> Int {
  option.node * (@request.model.capacity + 1) + option.level
}

// This passes over the options that have been bettered since they were offered.
fn Search.take_earliest(edit self) -> Size? {
  loop {
    (seconds, index) = try @frontier.pop((a, b) => a < b)
    if @earliest.get(@key_of(@options[index])) == seconds { return index }
  }
}

fn Search.trace_back(self, atlas: Atlas, waits: Waits, last: Size) -> Plan {
  var drives = List<(Size, Size)>(), index = last
  while @options[index].came_by is some((earlier, choice)) {
    drives.push((earlier, choice))
    index = earlier
  }

  var stages = List<Stage>()
  for (earlier, choice) in drives.reversed() {
    start = @options[earlier]
    starts_with = stages.last()?.ends_with(@request.model) else @request.level
    has_plug = stages.is_empty() and @request.is_plugged_in
    stages.push(Stage {
      starts_with,
      wait: if start.level > starts_with and not has_plug { waits[start.node] } else { none },
      leave_with: start.level,
      leaves_at: start.seconds,
      route: atlas.routes_from(start.node)[choice],
    })
  }

  Plan { stages, seconds: @options[last].seconds }
}
