import ../rules/battery { Percent }

// One flat road, with a place at each of these kilometers.
fn highway(posts: [Int]) -> Atlas {
  var routes = Map<NodeId, List<Route>>()
  for from in 0..posts.size {
    routes[from] = []
    for to in 0..posts.size {
      meters = (posts[to] - posts[from]).abs() * 1000
      route = Route { to, path: Frozen.of([from, to]), meters, effort: meters }
      if to != from { routes.get_or_insert(from, []).push(route) }
    }
  }

  Atlas.of(routes)
}

// The waits at the places between the two ends, in minutes.
fn posted(minutes: [Int]) -> PostedWaits {
  Map.of(List.filled_by(minutes.size, k => k), k => (k + 1, minutes[k] * 60))
}

fn trip(model: Model, percent: Percent, posts: [Int]) -> Request {
  Request { model, level: model.capacity * percent / 100, from: 0, to: posts.size - 1 }
}

// Where a sedan that leaves with 60% stops, and the percent that it charges to.
fn stops(posts: [Int], minutes: [Int]) -> List<(Int, Int)>? {
  plan = try quickest(highway(posts), posted(minutes), trip(:sedan, 60, posts))
  plan.stages[1..].map(stage => (posts[stage.route.path[0]], stage.leave_with / 640_000))
}

// A sedan uses 32% for each 100 km, and keeps 10%.
test "a trip that's in range has no stops" { expect stops([0, 70, 150], [0]) == [] }

test "two quick charges beat one slow one" {
  expect stops([0, 150, 290, 430], [0, 0]) == [(150, 55), (290, 55)]
}

test "a line at the second charger makes the slow full charge worth it" {
  expect stops([0, 150, 290, 430], [0, 40]) == [(150, 100)]
}

test "a plan's waiting is that of all its stops together" {
  posts = [0, 150, 400, 600]
  expect quickest(highway(posts), posted([7, 11]), trip(:sedan, 60, posts))?.waiting() == 18 * 60
}

test "a driver stops early to miss a line" {
  expect stops([0, 100, 150, 280], [0, 20]) == [(100, 70)]
}

test "there's no plan across a gap that would eat into the reserve" {
  expect stops([0, 150, 430], [0]) == [(150, 100)]
  expect stops([0, 150, 432], [0]) is none
  expect stops([0, 157, 300], [0]) is none
}

test "away from any line, only a car that's plugged in can take more before it leaves" {
  request = trip(:sedan, 20, [0, 150])
  expect quickest(highway([0, 150]), Map(), request) is none
  plan = quickest(highway([0, 150]), Map(), Request { ..request, is_plugged_in: true })
  expect plan?.stages.map(stage => stage.leave_with) == [38_400_000]
}

test "a car that starts at a charger allows for its line and the hookup, unless it has a plug" {
  (request, waits) = (trip(:sedan, 20, [0, 150]), Map.of([0], node => (NodeId(node), 40 * 60)))
  plugged_in = quickest(highway([0, 150]), waits, Request { ..request, is_plugged_in: true })
    else panic("it can charge")
  expect quickest(highway([0, 150]), waits, request)?.seconds == plugged_in.seconds + 45 * 60
}

test "a slower way to an oasis is kept, if it leaves the patience for a line that comes later" {
  (posts, waits) = ([0, 60, 150, 300, 550, 800], posted([0, 3, 0, 30]))
  request = Request { ..trip(:sedan, 60, posts), patience: each(30, 33) * 60 }
  expect quickest(highway(posts), waits, request)?.waiting() == request.patience
  expect quickest(highway(posts), waits, Request { ..request, patience: 30 * 60 - 1 }) is none
}

// Tries every choice of stops and levels along the road, in steps of 20%. `patience` is in minutes.
fn least_seconds(
  model: Model,
  posts: [Int],
  minutes: [Int],
  from: Int,
  level: Int,
  patience: Int,
) -> Int? {
  var times = List<Int>()
  for to in from + 1..posts.size {
    meters = (posts[to] - posts[from]) * 1000
    left = level - meters * model.appetite
    if left * 10 < model.capacity { continue }
    if to == posts.size - 1 {
      times.push(meters / model.speed)
      continue
    }

    patience_left = patience - minutes[to - 1]
    if patience_left < 0 { continue }
    for fifths in 1..=5 {
      goal = model.capacity * fifths / 5
      if goal > left
          and least_seconds(model, posts, minutes, to, goal, patience_left) is some(rest) {
        stop = (minutes[to - 1] + 5) * 60 + battery.seconds_to_charge(model.capacity, left, goal)
        times.push(meters / model.speed + stop + rest)
      }
    }
  }

  times.min()
}

test "the plan is as quick as the best of all plans" (
  model: Model,
  spare: Percent,
  gaps: [(u8, u8); 5],
  patience: u8,
) {
  var posts: List<Int> = [0]
  for (gap, _) in gaps { posts.push(posts[posts.size - 1] + 20 + Int(gap) / 2) }
  minutes = gaps[..4].map(((_, wait)) => Int(wait) / 4)
  request = trip(model, 100 - spare / 2, posts)
  plan = quickest(highway(posts), posted(minutes), request, step: 20)
  expect plan?.seconds == least_seconds(model, posts, minutes, 0, request.level, 1000)

  bearable = quickest(
    highway(posts),
    posted(minutes),
    Request { ..request, patience: Int(patience) / 2 * 60 },
    step: 20,
  )
  expect bearable?.seconds
    == least_seconds(model, posts, minutes, 0, request.level, Int(patience) / 2)
}
