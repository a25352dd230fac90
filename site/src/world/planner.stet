// Works out where a driver should stop, and how much to take at each stop. Staying low in the
// battery makes charging quick, but every extra stop means another hookup and another line.
import ../land/roads { NodeId }
import ../rules/battery
import ../rules/car { Model }
import ../rules/charger { hookup_ticks }
import ../rules/clock { tick_seconds }
import ./atlas { Atlas, Route }

// A car that `is_plugged_in` can take more before it leaves, without waiting. Any other that
// starts at a charger has to join its line first. That charger is at `from`, unless it's been put
// back on a new road, at `charger_node`. `patience` is the most seconds that the posted waits may
// add up to, if there's a limit.
pub data Request {
  model: Model,
  level: Size,
  from: NodeId,
  to: NodeId,
  charger_node: NodeId? = none,
  is_plugged_in: Bool = false,
  patience: Size? = none,
}

// One leg of a plan, with the stop before it: charge from `starts_with` to `leave_with`, and drive
// the route. `wait` is what was posted there, or none if there's no line to join. Times are in
// seconds from when the plan was made.
pub data Stage { starts_with: Size, wait: Int?, leave_with: Size, leaves_at: Int, route: Route }

// Only a plan's first stage can have no stop.
pub fn Stage.has_stop(self) -> Bool { @leave_with > @starts_with }

pub fn Stage.ends_with(self, model: Model) -> Int { @leave_with - @route.effort * model.appetite }

pub data Plan { stages: List<Stage>, seconds: Int }

// The wait that's posted at each node that has a charger, in seconds.
pub type PostedWaits = Map<NodeId, Int>

pub type Step = Int where 1 <= it <= 100 and 100 % it == 0

pub fn Plan.waiting(self) -> Int { @stages.sum(stage => stage.wait else 0) }

// A car that's ready to leave `node` with `level`. It came from an earlier option, by one of the
// routes from there. `wait` is for the line that it joined here, and `waited_before` for the
// others.
data Option {
  node: NodeId,
  level: Size,
  seconds: Int,
  came_by: (Size, Size)?,
  waited_before: Int = 0,
  wait: Int? = none,
}

fn Option.waited(self) -> Int { @waited_before + (@wait else 0) }

// What an option is judged by: how soon it's ready, and how much patience it has used up.
type Score = (Int, Int)

fn is_as_good(one: Score, other: Score) -> Bool { one.0 <= other.0 and one.1 <= other.1 }

// `unbeaten` has the scores at each place and level that no other there is as good as.
type Search {
  request: Request,
  step: Step,
  options: List<Option> = [],
  frontier: Heap<(Int, Size)> = Heap(),
  unbeaten: Map<Int, List<Score>> = Map(),
}
  claim every option in @options {
    follows_on(option, @options)
      and if @request.patience is some(limit) { waiting_of(option) <= limit }
  }

// Unlike `Option.waited`, this can't overflow, so the claims needn't assume that it returns.
spec fn waiting_of(option: Option) -> Int { option.waited_before + (option.wait else 0) }

// An option's waiting is that of the one it came from, and its own.
spec fn follows_on(option: Option, options: [Option]) -> Bool {
  if option.came_by is some((earlier, _)) {
    earlier < options.size and option.waited_before == waiting_of(options[earlier])
  } else {
    option.waited_before == 0
  }
}

// The quickest plan that the driver can bear, in which every charge ends at a multiple of `step`
// percent. This is Dijkstra's algorithm over places and levels, but it also keeps a slower way to
// one if that has less waiting. A step of 100 is a driver who always fills up.
pub fn quickest(atlas: Atlas, waits: PostedWaits, request: Request, step: Step = 5) -> Plan? {
  claim if result is some(plan) and request.patience is some(limit) { plan.waiting() <= limit }

  var search = Search { request, step }
  search.offer(Option { node: request.from, level: request.level, seconds: 0, came_by: none })
  while search.take_earliest() is some(index) {
    option = search.options[index]
    if option.node == request.to { return search.trace_back(atlas, index) }

    // Every option but the first is of a car that has a plug.
    if index > 0 or request.is_plugged_in {
      search.offer_more_charge(option)
    } else {
      search.offer_stop(waits, Option { ..option, node: request.charger_node else option.node })
    }

    search.offer_drives(atlas, waits, index)
  }

  none
}

fn Search.offer_drives(edit self, atlas: Atlas, waits: PostedWaits, index: Size) {
  (start, model) = (@options[index], @request.model)
  for choice, route in atlas.routes_from(start.node) {
    level = start.level - route.effort * model.appetite
    if level < model.reserve() { continue }
    seconds = start.seconds + route.meters / model.speed
    arrival = Option {
      node: route.to,
      level,
      seconds,
      came_by: (index, choice),
      waited_before: start.waited(),
    }

    if route.to == @request.to { @offer(arrival) } else { @offer_stop(waits, arrival) }
  }
}

// If there's a charger here, this offers to wait for a plug, hook up and take the first step.
fn Search.offer_stop(edit self, waits: PostedWaits, arrival: Option) {
  proved require follows_on(arrival, @options)

  wait = waits.get(arrival.node) else return
  seconds = arrival.seconds + wait + hookup_ticks * tick_seconds
  @offer_more_charge(Option { ..arrival, seconds, wait })
}

// Offers to stay plugged in until the next step.
fn Search.offer_more_charge(edit self, option: Option) {
  proved require follows_on(option, @options)

  capacity = @request.model.capacity
  notch = capacity * @step / 100
  level = (option.level / notch + 1) * notch
  if level > capacity { return }
  seconds = option.seconds + battery.seconds_to_charge(capacity, option.level, level)
  @offer(Option { ..option, level, seconds })
}

fn Search.offer(edit self, option: Option) {
  proved require follows_on(option, @options)

  if @request.patience is some(limit) and option.waited() > limit { return }
  (key, score) = (@key_of(option), @score_of(option))
  edit rivals = @unbeaten.get_or_insert(key, [])
  if rivals.any(rival => is_as_good(rival, score)) { return }
  rivals.retain(rival => not is_as_good(score, rival))
  rivals.push(score)
  @frontier.push((option.seconds, @options.size), (a, b) => a < b)
  @options.push(option)
}

// Options that have the same key differ only in their scores.
fn Search.key_of(self, option: Option) -> Int {
  option.node * (@request.model.capacity + 1) + option.level
}

fn Search.score_of(self, option: Option) -> Score {
  (option.seconds, if @request.patience is none { 0 } else { option.waited() })
}

// This passes over the options that have been bettered since they were offered.
fn Search.take_earliest(edit self) -> Size? {
  loop {
    (_, index) = try @frontier.pop((a, b) => a < b)
    option = @options[index]
    if @unbeaten[@key_of(option)].has(@score_of(option)) { return index }
  }
}

// The waits at the stops that these drives leave from.
spec fn Search.waits_at(self, drives: [(Size, Size)]) -> Int {
  drives.sum(drive => @options.get(drive.0)?.wait else 0)
}

fn Search.trace_back(self, atlas: Atlas, last: Size) -> Plan {
  require last < @options.size
  claim result.waiting() == @options[last].waited_before

  var drives = List<(Size, Size)>(), index = last
  while @options[index].came_by is some((earlier, choice)) {
    invariant @waits_at(drives) + @options[index].waited_before == @options[last].waited_before

    drives.push((earlier, choice))
    index = earlier
  }

  drives.reverse()
  var stages = List<Stage>()
  for k, (earlier, choice) in drives {
    invariant stages.sum(stage => stage.wait else 0) == @waits_at(drives[..k])

    start = @options[earlier]
    starts_with = stages.last()?.ends_with(@request.model) else @request.level
    stages.push(Stage {
      starts_with,
      wait: start.wait,
      leave_with: start.level,
      leaves_at: start.seconds,
      route: atlas.routes_from(start.node)[choice],
    })
  }

  Plan { stages, seconds: @options[last].seconds }
}
