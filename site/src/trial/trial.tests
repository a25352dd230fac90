import ../fixtures/maps { largest_map, south_road, starved }
import ../fixtures/meddling { Stroke, opening_after }
import ../fixtures/places { tamarisk }
import ../fixtures/travelers { finished, five }
import ../land/roads { NodeId }
import ../world/inspector { Inspector }
import ../world/opening

test "of the five, one waits at Tamarisk and one stays home, and it ends with the last trip" {
  trial = finished(opening.build(), five())
  [:arrived(one), :arrived(two), :arrived(three), :arrived(last), :stayed_home(:no_road)] =
    trial.fates else panic("four arrive")
  expect [one, two, three].all(it => (it.ticks + 5) / 10 == 4 * 60 + 25 and it.ticks_in_line == 0)
  expect (last.ticks + 5) / 10 == 4 * 60 + 37 and (last.ticks_in_line + 5) / 10 == 12
  expect trial.desert.now == last.ticks
}

test "with a plug taken from Tamarisk, two of four sedans wait there" {
  var built = opening.build()
  built.remove_plug(tamarisk)
  trial = finished(built, five()[..4].map(it => it))
  journeys = trial.fates.filter_map(fate => fate.journey())
  expect journeys.map(it => ((it.ticks + 5) / 10, (it.ticks_in_line + 5) / 10))
    == [(4 * 60 + 25, 0), (4 * 60 + 25, 0), (4 * 60 + 37, 12), (4 * 60 + 37, 12)]
  expect trial.ledgers.first_where(it => it.name == "Tamarisk")?.waits
    == [0, 0, journeys[2].ticks_in_line, journeys[3].ticks_in_line]
}

test "a trial with no travelers is over at once" {
  expect Trial(Blueprint(opening.build()), []).is_over()
}

test "a trial comes out the same in however many pieces it's run" {
  set_time_limit(120s)
  travelers = holiday.trial_travelers()[..200].map(it => it)
  whole = finished(opening.build(), travelers)
  var pieces = Trial(Blueprint(opening.build()), travelers)
  while not pieces.is_over() { pieces.run(37) }
  expect pieces.fates == whole.fates and pieces.ledgers == whole.ledgers
}

// A stopwatch for each car, which goes by where the car is seen and not by its ticket.
data Watch { left_at: Int, last_seen: Int = 0, joined: Int? = none, in_line: Int = 0 }

// Each oasis's waits are in the order that the cars got their plugs.
data Timekeeper {
  watches: List<Watch> = [],
  plugged_in: Set<(Int, NodeId)> = Set(),
  waits: Map<Text, List<Int>> = Map(),
  lines: Map<(Text, Int), Int> = Map(),
}

fn Timekeeper.look(edit self, desert: Desert) {
  now = desert.now
  while @watches.size < desert.traffic.set_out { @watches.push(Watch { left_at: now }) }
  for leg in desert.traffic.legs { @watches[leg.car.id].last_seen = now }
  for oasis in desert.network.oases {
    edit longest = @lines.get_or_insert((oasis.name, now / 600), 0)
    longest = max(longest, oasis.charger.line.size)
    for guest in oasis.charger.line {
      edit watch = @watches[guest.car.id]
      watch.joined = watch.joined else now
    }

    for plug in oasis.charger.plugs {
      id = plug?.car.id else continue
      if not @plugged_in.add((id, oasis.site.node)) { continue }
      wait = now - (@watches[id].joined.take() else now)
      @watches[id].in_line += wait
      @waits.get_or_insert(oasis.name, []).push(wait)
    }
  }
}

test "a whole trial keeps the three rules, and its times agree with a stopwatch" {
  set_time_limit(480s)
  map = Blueprint(each(opening.build(), south_road().network))
  var trial = Trial(map, holiday.trial_travelers())
  var inspector = Inspector(trial.desert), keeper = Timekeeper {}
  loop {
    inspector.inspect(trial.desert)
    keeper.look(trial.desert)
    if trial.is_over() { break }
    trial.run(1)
  }

  expect trial.fates.size == 1000 and trial.desert.car_ids().size == 0
  expect inspector.events.has(:waited) and inspector.events.has(:finished)
  var car = 0
  for k, fate in trial.fates {
    if fate is :stayed_home(_) { continue }
    watch = keeper.watches[car]
    ticks = watch.last_seen + 1 - watch.left_at
    expect watch.left_at == trial.travelers[k].leaves_at
    expect fate == :arrived(Journey { ticks, ticks_in_line: watch.in_line })
    car += 1
  }

  expect car == trial.desert.traffic.arrived and 1000 - car == trial.desert.regrets.total
  for ledger in trial.ledgers {
    waits: List<Int> = ledger.waits.map(it => Int(it))
    expect waits.sorted() == (keeper.waits.get(ledger.name) else []).sorted()
    expect ledger.longest_lines.size == trial.desert.now / 600 + 1
    for hour, line in ledger.longest_lines { expect line == keeper.lines[(ledger.name, hour)] }
  }
}

fn expect_each_once(trial: Trial) {
  went = trial.fates.count(fate => fate is :arrived(_))
  expect went == trial.desert.traffic.set_out and trial.desert.car_ids().size == 0
  expect went + trial.fates.count(fate => fate is :stayed_home(_)) == trial.travelers.size
  in_line = trial.fates.sum(fate => fate.journey()?.ticks_in_line else 0)
  expect in_line == trial.ledgers.sum(it => it.waits.sum())
}

test "on whatever the user builds, a trial ends and counts everyone once" (strokes: [Stroke; 8]) {
  set_time_limit(240s)
  crowd = holiday.trial_travelers()[..40].map(it => Traveler { ..it, leaves_at: 0 })
  expect_each_once(finished(opening_after(strokes), crowd))
}

test "a trial ends on the largest map, and on one whose lines last well into Saturday" {
  set_time_limit(240s)
  expect_each_once(finished(largest_map(), holiday.trial_travelers()))
  jammed = finished(starved(opening.build()), holiday.trial_travelers())
  expect_each_once(jammed)
  expect jammed.desert.now > 40 * ticks_per_hour
}

test "the largest map can be unplugged down to one at each oasis while it's crowded" {
  set_time_limit(240s)
  built = largest_map()
  var desert = Desert(Blueprint(built).build(), 9 * ticks_per_hour, 1)
  var inspector = Inspector(desert)
  desert.crowds = 300
  inspector.watch(edit desert, 3 * ticks_per_hour)
  for oasis in built.oases {
    for _ in 0..7 { desert.remove_plug(oasis.site.center) }
    inspector.watch(edit desert, 10)
  }

  inspector.watch(edit desert, ticks_per_hour)
  expect inspector.events.has(:lost_plug) and Blueprint(desert.network) == Blueprint(starved(built))
}
