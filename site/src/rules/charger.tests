import ./battery { Battery, Percent }
import ./car { sedan }

fn arrive(edit charger: Charger, id: Int, from: Percent, to: Percent) {
  charger.arrive(sedan(from, id: id), Battery(64_000_000, to).level)
}

// Runs every plug for a tick, and lets go of the cars that are ready.
fn run_a_tick(edit charger: Charger) {
  for plug in 0..charger.plugs.size {
    if charger.serve(plug) { charger.release(plug) }
  }
}

fn ids_at_plugs(charger: Charger) -> List<Int> { charger.plugs.filter_map(plug => plug?.car.id) }

test "a quick top-up doesn't get to go ahead of a long charge that came first" {
  var charger = Charger()
  arrive(edit charger, 1, 50, 60)
  arrive(edit charger, 2, 10, 100)
  arrive(edit charger, 3, 50, 51)
  while ids_at_plugs(charger) == [1] { run_a_tick(edit charger) }
  expect ids_at_plugs(charger) == [2]
  expect charger.line.map(guest => (guest.car.id, guest.car.battery.gained)) == [(3, 0)]
}

test "a new plug goes to the front of the line, and there's room for eight" {
  var charger = Charger()
  for id in 1..=12 { arrive(edit charger, id, 10, 80) }
  while charger.add_plug() {}
  expect ids_at_plugs(charger) == [1, 2, 3, 4, 5, 6, 7, 8]
}

test "the posted wait is five minutes to hook up and six to charge, for each car ahead" {
  var charger = Charger()
  expect charger.posted_wait() == 0
  for id in 1..=3 { arrive(edit charger, id, 10, 30) }
  expect charger.posted_wait() == 33 * 60
  _ = charger.add_plug()
  expect charger.posted_wait() == 11 * 60
}

type Event = come(from: Percent, to: Percent) | pass(ticks: u8) | build

test "cars get plugs in the order that they came, after about the wait that was posted" (
  events: List<Event>,
) {
  var charger = Charger(), arrivals = 0
  for event in events {
    match event {
      :come(from, to) => {
        arrive(edit charger, arrivals, from, to)
        arrivals += 1
      }
      :pass(ticks) => for _ in 0..ticks { run_a_tick(edit charger) }
      :build => _ = charger.add_plug()
    }

    expect charger.line.all(waiting => ids_at_plugs(charger).all(id => id < waiting.car.id))
  }

  (posted, ahead) = (charger.posted_wait(), charger.headcount())
  arrive(edit charger, arrivals, 10, 20)
  var waited = 0
  while not ids_at_plugs(charger).has(arrivals) {
    run_a_tick(edit charger)
    waited += tick_seconds
  }

  expect (waited - posted).abs() <= ahead * 3 * tick_seconds
}
