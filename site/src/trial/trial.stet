// Sends a fixed list of travelers across a desert of its own, and notes what becomes of each.
import ../rules/clock { ticks_per_hour }
import ../world/blueprint { Blueprint }
import ../world/desert { Desert }
import ../world/holiday { Traveler }
import ../world/oasis { Oasis }
import ../world/regrets { Reason }

pub data Journey { ticks: Size = 0, ticks_in_line: Size = 0 }

pub type Fate = stayed_home(Reason) | on_the_way | arrived(Journey)

pub fn Fate.journey(self) -> Journey? {
  if self is :arrived(journey) { journey } else { none }
}

// What has happened at an oasis. `waits` has the ticks in line for each ticket, and
// `longest_lines` has one for each hour.
pub data Ledger { name: Text, plugs: Size, waits: List<Size> = [], longest_lines: List<Size> = [] }

// A traveler who's on the way, by their place in the list.
data Driver { traveler: Size, left_at: Size, ticks_in_line: Size = 0 }

// There's a fate for each traveler whose time to leave has come. `drivers` is by car.
pub type Trial {
  pub readonly desert: Desert,
  pub readonly travelers: List<Traveler>,
  pub readonly fates: List<Fate> = [],
  pub readonly ledgers: List<Ledger>,
  drivers: Map<Int, Driver> = Map(),
}
  claim @fates.size <= @travelers.size
  // One car has set out for each traveler who didn't stay home, and there are no others.
  claim @desert.traffic.set_out == @fates.count(fate => fate is not :stayed_home(_))
  // Each traveler who's on the way drives just one car.
  claim @drivers.size == @fates.count(fate => fate is :on_the_way)
  claim every car, driver in @drivers {
    car < @desert.traffic.set_out
      and @fates.get(driver.traveler) is some(:on_the_way)
      and every other, fellow in @drivers { other == car or fellow.traveler != driver.traveler }
  }
  // Nobody who has arrived or stayed home is counted again.
  claim every method {
    identical(@travelers, old @travelers) and are_kept(old @fates, @fates)
  }

spec fn are_kept(before: [Fate], after: [Fate]) -> Bool {
  before.size <= after.size
    and every k in 0..before.size { before[k] is :on_the_way or after[k] == before[k] }
}

// The travelers are in the order that they leave.
pub fn Trial.new(map: Blueprint, take travelers: List<Traveler>) -> Trial {
  claim identical(result.travelers, old travelers)

  desert = Desert(map.build(), 0, 0)
  ledgers: List<Ledger> =
    desert.network.oases.map(it => Ledger { name: it.name, plugs: it.charger.plugs.size })
  var trial = Trial { desert, travelers, ledgers }
  trial.send_off()
  trial
}

// How many have arrived or stayed home.
pub fn Trial.settled(self) -> Int { @fates.size - @drivers.size }

pub fn Trial.is_over(self) -> Bool {
  claim result == (@fates.size == @travelers.size and not @fates.has(:on_the_way))

  @settled() == @travelers.size
}

// This stops early if the last trip ends.
pub fn Trial.run(edit self, ticks: Int) {
  for _ in 0..ticks {
    if @is_over() { return }
    arrived_before = @desert.traffic.arrived
    @desert.move_traffic()
    if @desert.traffic.stranded + @desert.traffic.turned_back > 0 {
      panic("every plan can be kept, while the map stays as it is")
    }

    if @desert.traffic.arrived > arrived_before { @note_arrivals() }
    @note_lines()
    @send_off()
  }
}

fn Trial.send_off(edit self) {
  while @travelers.get(@fates.size) is some(next) and next.leaves_at <= @desert.now {
    car = @desert.traffic.set_out
    if @desert.consider(next.wish) is some(reason) {
      @fates.push(:stayed_home(reason))
    } else {
      @drivers[car] = Driver { traveler: @fates.size, left_at: @desert.now }
      @fates.push(:on_the_way)
    }
  }
}

fn Trial.note_arrivals(edit self) {
  present = @desert.car_ids()
  for car in @drivers.keys() {
    if present.has(car) { continue }
    driver = @drivers.swap_remove(car) else panic("it was just there")
    ticks = @desert.now - driver.left_at
    @fates[driver.traveler] = :arrived(Journey { ticks, ticks_in_line: driver.ticks_in_line })
  }
}

// A car that gets a plug in the tick that it joins the line is never seen in it.
fn Trial.note_lines(edit self) {
  for index, oasis in @desert.network.oases {
    @ledgers[index].note(oasis, @desert.now / ticks_per_hour)
    for guest in oasis.charger.line { @drivers[guest.car.id].ticks_in_line += 1 }
  }
}

fn Ledger.note(edit self, oasis: Oasis, hour: Size) {
  while @waits.size < oasis.charger.tickets_issued { @waits.push(0) }
  for guest in oasis.charger.line { @waits[guest.ticket] += 1 }

  while @longest_lines.size <= hour { @longest_lines.push(0) }
  @longest_lines[hour] = max(@longest_lines[hour], oasis.charger.line.size)
}
