import ../fixtures/sedans { sedan }
import ./battery { Battery, Percent }

fn arrive(edit charger: Charger, id: Int, from: Percent, to: Percent) {
  charger.arrive(sedan(from, id: id), Battery(64_000_000, to).level)
}

// Runs every plug for a tick, and lets go of the cars that are ready.
fn run_a_tick(edit charger: Charger) {
  for plug in 0..charger.plugs.size {
    if charger.serve(plug) { charger.release(plug) }
  }
}

fn ids_at_plugs(charger: Charger) -> List<Int> { charger.plugs.filter_map(plug => plug?.car.id) }

test "a quick top-up doesn't get to go ahead of a long charge that came first" {
  var charger = Charger()
  arrive(edit charger, 1, 50, 60)
  arrive(edit charger, 2, 10, 100)
  arrive(edit charger, 3, 50, 51)
  while ids_at_plugs(charger) == [1] { run_a_tick(edit charger) }
  expect ids_at_plugs(charger) == [2]
  expect charger.line.map(guest => (guest.car.id, guest.car.battery.gained)) == [(3, 0)]
}

test "a new plug goes to the front of the line, and there's room for eight" {
  var charger = Charger()
  for id in 1..=12 { arrive(edit charger, id, 10, 80) }
  while charger.add_plug() {}
  expect ids_at_plugs(charger) == [1, 2, 3, 4, 5, 6, 7, 8]
}

fn ids_in_line(charger: Charger) -> List<Int> { charger.line.map(guest => guest.car.id) }

test "a free plug is taken away before one that's in use, and the last plug stays" {
  var charger = Charger(3)
  for id in 1..=3 { arrive(edit charger, id, 10, 80) }
  charger.release(each(0, 1, 2))
  staying = ids_at_plugs(charger)
  expect charger.remove_plug() and charger.plugs.size == 2
  expect ids_at_plugs(charger) == staying and charger.line.is_empty()
  expect charger.remove_plug() and not charger.remove_plug() and charger.plugs.size == 1
}

// Cars 4, 2 and 6 have the plugs, in that order, and 7 and 8 are in line.
fn busy_charger() -> Charger {
  var charger = Charger(3)
  for id in 1..=8 { arrive(edit charger, id, 10, 80) }
  for plug in [0, 2, 2] { charger.release(plug) }
  charger
}

test "with every plug in use, the latest to come goes back to the front of the line" {
  var charger = busy_charger()
  expect ids_at_plugs(charger) == [4, 2, 6] and ids_in_line(charger) == [7, 8]
  expect charger.remove_plug() and charger.remove_plug()
  expect ids_at_plugs(charger) == [2] and ids_in_line(charger) == [4, 6, 7, 8]

  arrive(edit charger, 9, 10, 80)
  charger.release(0)
  expect ids_at_plugs(charger) == [4] and ids_in_line(charger) == [6, 7, 8, 9]
  expect charger.add_plug() and charger.add_plug()
  expect ids_at_plugs(charger) == [4, 6, 7] and ids_in_line(charger) == [8, 9]
}

test "a car that loses its plug gains nothing in line, and then carries on where it left off" {
  var charger = Charger(2)
  for id in 1..=2 { arrive(edit charger, id, 10, 30) }
  for _ in 0..each(2, 8) * ticks_per_minute { run_a_tick(edit charger) }
  (was, posted) = (copy charger.plugs[1], charger.posted_wait())
  expect charger.remove_plug() and charger.posted_wait() == 2 * posted > 0
  while ids_at_plugs(charger) == [1] { run_a_tick(edit charger) }
  expect charger.plugs[0] == was
}

test "the posted wait is five minutes to hook up and six to charge, for each car ahead" {
  var charger = Charger()
  expect charger.posted_wait() == 0
  for id in 1..=3 { arrive(edit charger, id, 10, 30) }
  expect charger.posted_wait() == 33 * 60
  _ = charger.add_plug()
  expect charger.posted_wait() == 11 * 60
}

type Event = come(from: Percent, to: Percent) | pass(ticks: u8) | build | unplug

test "cars get plugs in the order that they came, after about the wait that was posted" (
  events: List<Event>,
) {
  var charger = Charger(), arrivals = 0
  for event in events {
    match event {
      :come(from, to) => {
        arrive(edit charger, arrivals, from, to)
        arrivals += 1
      }
      :pass(ticks) => for _ in 0..ticks { run_a_tick(edit charger) }
      :build => _ = charger.add_plug()
      :unplug => _ = charger.remove_plug()
    }

    expect ids_in_line(charger) == ids_in_line(charger).sorted()
    expect charger.line.all(waiting => ids_at_plugs(charger).all(id => id < waiting.car.id))
  }

  (posted, ahead) = (charger.posted_wait(), charger.headcount())
  arrive(edit charger, arrivals, 10, 20)
  var waited = 0
  while not ids_at_plugs(charger).has(arrivals) {
    run_a_tick(edit charger)
    waited += tick_seconds
  }

  expect (waited - posted).abs() <= ahead * 3 * tick_seconds
}
