// A row of plugs, and the line for them. Each car takes a numbered ticket as it arrives. The plugs
// and the line hold the cars themselves, so a plug has room for just one.
import ../world/trip { Trip }
import ./battery
import ./car { Car }
import ./clock { tick_seconds, ticks_per_hour, ticks_per_minute }

pub const most_plugs = 8

pub type PlugCount = Int where 1 <= it <= most_plugs

// Parking, plugging in and paying. This is what makes many short stops a bad bargain.
pub const hookup_ticks = 5 * ticks_per_minute

// `goal` is the level that the driver wants to leave with.
pub data Guest { ticket: Size, car: Car, goal: Size, hookup_left: Size = hookup_ticks }

// A ticket is called when it first gets a plug.
pub type Charger {
  pub readonly plugs: List<Guest?>,
  pub readonly line: List<Guest> = [],
  pub readonly tickets_issued: Size = 0,
  pub readonly tickets_called: Size = 0,
}
  claim 1 <= @plugs.size <= most_plugs
  // The line ends with every ticket that hasn't been called yet. Ahead of those are any cars whose
  // plugs were taken away.
  claim 0 <= @tickets_issued - @tickets_called <= @line.size
  claim every place in 0..@line.size {
    if @line.size - place <= @tickets_issued - @tickets_called {
      @line[place].ticket == @tickets_issued - (@line.size - place)
    } else {
      @line[place].ticket < @tickets_called
    }
  }
  // The whole line is in the order that it came.
  claim every place in 0..@line.size {
    every ahead in 0..place { @line[ahead].ticket < @line[place].ticket }
  }
  // Whoever has a plug came before everyone who's waiting.
  claim every plug in 0..@plugs.size {
    if @plugs[plug] is some(guest) {
      guest.ticket < @tickets_called and every waiting in @line { guest.ticket < waiting.ticket }
    }
  }
  // Nobody has two plugs.
  claim every plug in 0..@plugs.size {
    every other in 0..plug {
      if @plugs[plug] is some(guest) and @plugs[other] is some(neighbor) {
        guest.ticket != neighbor.ticket
      }
    }
  }
  // Nobody waits while a plug is free.
  claim @line.is_empty() or every plug in 0..@plugs.size { @plugs[plug] is not none }

pub fn Charger.new(plugs: PlugCount = 1) -> Charger {
  claim result.plugs.size == plugs and result.guest_count() == 0

  Charger { plugs: List.filled(plugs, none) }
}

pub fn Charger.headcount(self) -> Int { @line.size + @plugs.count(plug => plug is not none) }

pub spec fn Charger.guest_count(self) -> Int { @line.size + @plugs.count(plug => plug is not none) }

// How many of the cars here could go on to become `later`.
pub spec fn Charger.count_becoming(self, later: Car) -> Int {
  @line.count(guest => later.continues(guest.car))
    + @plugs.count(plug => plug is some(guest) and later.continues(guest.car))
}

// Everyone who's here, in the order that they came.
pub fn Charger.guests(self) -> List<Guest> {
  claim result.size == @guest_count()
  claim every later: Car {
    result.count(guest => later.continues(guest.car)) == @count_becoming(later)
  }

  claim is_permutation(result, @plugs.filter_map(plug => plug) + @line)
  claim every place in 1..result.size { result[place - 1].ticket <= result[place].ticket }

  (@plugs.filter_map(plug => plug) + @line).sorted_by(guest => guest.ticket)
}

pub fn Charger.arrive(edit self, take car: Car, goal: Size) {
  spec newcomer = Guest { ticket: old @tickets_issued, car: old car, goal }
  claim @headcount() == (old self).headcount() + 1

  // The newcomer takes a free plug if there is one, and otherwise goes to the back.
  claim if (old @plugs).has(none) {
    any plug in 0..@plugs.size { identical(@plugs[plug], some(newcomer)) }
  } else {
    identical(@line, old @line + [newcomer])
  }

  claim every plug in 0..@plugs.size {
    (old @plugs)[plug] is none or identical(@plugs[plug], (old @plugs)[plug])
  }

  guest = Guest { ticket: @tickets_issued, car, goal }
  @tickets_issued += 1
  if @plugs.find_where(plug => plug is none) is some(free) {
    @plugs[free] = guest
    @tickets_called += 1
  } else {
    @line.push(guest)
  }
}

// Lets a plug's car go, and gives the plug to whoever has waited longest.
pub fn Charger.release(edit self, plug: Size) {
  require plug < @plugs.size
  claim identical(@plugs[plug], (old @line).first())
  claim identical(@line[..], (old @line)[min(1, old @line.size)..])
  claim every other in 0..@plugs.size {
    other == plug or identical(@plugs[other], (old @plugs)[other])
  }

  @plugs[plug] = @call_next()
}

// Takes the first car out of the line, for a plug that's been freed or added.
fn Charger.call_next(edit self) -> Guest? {
  if @line.is_empty() { return none }

  // A car that lost its plug has been called before, and the count mustn't go back to its ticket.
  @tickets_called = max(@tickets_called, @line[0].ticket + 1)
  @line.remove(0)
}

// Returns false if there's no room for another.
pub fn Charger.add_plug(edit self) -> Bool {
  claim result == (old @plugs.size < most_plugs)
  claim if result {
    identical(@plugs, old @plugs + [(old @line).first()])
      and identical(@line[..], (old @line)[min(1, old @line.size)..])
  } else {
    identical(self, old self)
  }

  if @plugs.size == most_plugs { return false }
  next = @call_next()
  @plugs.push(next)
  true
}

// A car that loses its plug goes back to the front of the line. Returns false if there's only one.
pub fn Charger.remove_plug(edit self) -> Bool {
  claim result == (old @plugs.size > 1)
  claim if result { @plugs.size == old @plugs.size - 1 } else { identical(self, old self) }

  // Nobody loses a plug while one is free. Otherwise one car does, and goes ahead of the line.
  claim if not result or (old @plugs).has(none) {
    identical(@line, old @line)
  } else {
    @line.size == old @line.size + 1 and identical(@line[1..], (old @line)[..])
  }

  // Everyone is still here just as they were, with the same ticket, charge and plan.
  claim is_permutation(
    @plugs.filter_map(plug => plug) + @line,
    (old @plugs).filter_map(plug => plug) + old @line,
  )
  claim @guest_count() == (old self).guest_count()
  claim every later: Car { @count_becoming(later) == (old self).count_becoming(later) }

  if @plugs.size == 1 { return false }
  plug = @plug_to_spare()
  if @plugs.remove(plug) is some(guest) { @line.insert(0, guest) }
  true
}

// A plug that's free, or else that of the car that came last.
fn Charger.plug_to_spare(self) -> Size {
  claim result < @plugs.size
  claim if @plugs[result] is some(last) {
    every plug in 0..@plugs.size { @plugs[plug] is some(guest) and guest.ticket <= last.ticket }
  }

  var chosen = 0, latest = -1
  for plug in 0..@plugs.size {
    invariant chosen < @plugs.size
      and if plug == 0 { latest == -1 } else { @plugs[chosen]?.ticket == latest }
    invariant every seen in 0..plug { @plugs[seen] is some(it) and it.ticket <= latest }

    guest = @plugs[plug] else return plug
    if guest.ticket > latest { (chosen, latest) = (plug, guest.ticket) }
  }

  chosen
}

// Runs a plug for one tick, and returns whether it has a car that's ready to leave.
pub fn Charger.serve(edit self, plug: Size) -> Bool {
  require plug < @plugs.size

  claim touches_only(plug, old self, self)
  claim every later: Car { @count_becoming(later) <= (old self).count_becoming(later) }

  // Nothing is spent at a plug. A car that's hooked up gains until it has what it came for, and
  // only then is it ready.
  claim if (old @plugs)[plug] is some(was) and @plugs[plug] is some(guest) {
    (before, after) = (was.car.battery, guest.car.battery)
    wants_more = before.level < min(was.goal, before.capacity)
    guest.car.continues(was.car)
      and after.spent == before.spent
      and (after.gained > before.gained) == (was.hookup_left == 0 and wants_more)
      and result == (was.hookup_left == 0 and not wants_more)
  } else {
    not result
  }

  // A car that gains anything gains one tick's worth, by the curve.
  claim if (old @plugs)[plug] is some(was) and @plugs[plug] is some(guest) {
    (before, after) = (was.car.battery, guest.car.battery)
    hourly = before.capacity * battery.charging_speed(before.percent())
    after.level == before.level
      or after.level == min(before.level + hourly / (100 * ticks_per_hour), before.capacity)
  }

  if edit @plugs[plug] is some(guest) { guest.attend() } else { false }
}

fn Guest.attend(edit self) -> Bool {
  if @hookup_left > 0 {
    @hookup_left -= 1
    return false
  }

  if @car.battery.level >= min(@goal, @car.battery.capacity) { return true }
  @car.charge()
  false
}

pub fn Charger.change_plans(edit self, plug: Size, take trip: Trip, goal: Size) {
  require plug < @plugs.size
  claim touches_only(plug, old self, self)
  claim if (old @plugs)[plug] is some(was) and @plugs[plug] is some(guest) {
    guest.car.is_untouched_since(was.car)
  }

  if edit @plugs[plug] is some(guest) {
    guest.car.trip = trip
    guest.goal = goal
  }
}

// The plug has the same car as before, and nothing at all has happened to anyone else.
spec fn touches_only(plug: Size, before: Charger, after: Charger) -> Bool {
  identical(after.line, before.line)
    and plug < after.plugs.size == before.plugs.size
    and after.plugs[plug]?.ticket == before.plugs[plug]?.ticket
    and after.plugs[plug]?.car.id == before.plugs[plug]?.car.id
    and every other in 0..after.plugs.size {
      other == plug or identical(after.plugs[other], before.plugs[other])
    }
}

// The wait for a car that arrived now, in seconds. Each car in line takes the first plug to come
// free.
pub fn Charger.posted_wait(self) -> Int {
  var free_at: List<Int> = @plugs.map(plug => plug?.seconds_left() else 0)
  for guest in @line {
    free_at.sort()
    free_at[0] += guest.seconds_left()
  }

  free_at.min() else panic("a charger has a plug")
}

fn Guest.seconds_left(self) -> Int {
  (capacity, level) = (@car.battery.capacity, @car.battery.level)
  @hookup_left * tick_seconds + battery.seconds_to_charge(capacity, level, min(@goal, capacity))
}
