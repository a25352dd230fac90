// The cars, and what sets one model apart from another.
import ../world/trip { Trip }
import ./battery { Battery, Capacity, Percent, kilowatt_hour }
import ./clock { tick_seconds }

// `appetite` is in watt-hours a kilometer, which is also milliwatt-hours for each meter of effort.
// `speed` is in meters a second.
pub table Model | capacity: Capacity | appetite: Int | speed: Int {
  hatchback     | 42 * kilowatt_hour | 185           | 29
  sedan         | 64 * kilowatt_hour | 205           | 33
  camper        | 82 * kilowatt_hour | 335           | 26
}

// What a driver keeps in hand for surprises.
pub fn Model.reserve(self) -> Size {
  claim result * 10 == @capacity

  @capacity / 10
}

pub fn Model.ticks_to_drive(self, meters: Size) -> Size {
  claim result >= 1

  meters_a_tick = @speed * tick_seconds
  max((meters + meters_a_tick / 2) / meters_a_tick, 1)
}

// Other modules can't swap a car's battery, so its account covers the whole of its trip.
pub type Car {
  pub readonly id: Int,
  pub readonly model: Model,
  pub readonly battery: Battery,
  pub trip: Trip,
}
  claim @battery.capacity == @model.capacity

pub fn Car.new(id: Int, model: Model, percent: Percent, take trip: Trip) -> Car {
  Car { id, model, battery: Battery(model.capacity, percent), trip }
}

// Whether this is the same car, on the account that it began with.
pub spec fn Car.continues(self, earlier: Car) -> Bool {
  @id == earlier.id
    and @model == earlier.model
    and @battery.starting_level == earlier.battery.starting_level
    and @battery.gained >= earlier.battery.gained
    and @battery.spent >= earlier.battery.spent
}

// Whether nothing but its driver's plans has changed.
pub spec fn Car.is_untouched_since(self, earlier: Car) -> Bool {
  @id == earlier.id and @model == earlier.model and @battery == earlier.battery
}

pub fn Car.charge(edit self) { @battery.charge() }

pub fn Car.spend(edit self, amount: Size) { @battery.spend(amount) }
