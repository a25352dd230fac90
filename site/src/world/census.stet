// Counts the cars, wherever they are, for the claims about how they're handed on. It never runs.
import ../rules/car { Car }
import ./network { Network }
import ./oasis { Oasis }
import ./traffic { Traffic }

pub spec fn guests(oases: [Oasis]) -> Int { oases.sum(it => it.charger.guest_count()) }

// The cars that are on the road or at an oasis, and the trips that have ended.
pub spec fn total(moving: Traffic, built: Network) -> Int {
  ended = moving.arrived + moving.turned_back + moving.stranded
  moving.legs.size + guests(built.oases) + ended
}

// How many of the cars could go on to become `later`. For some `later` this would rise if a car
// were doubled or made up, or if its account were begun again or wound back.
pub spec fn becoming(later: Car, moving: Traffic, built: Network) -> Int {
  moving.legs.count(leg => later.continues(leg.car))
    + moving.breakdowns.count(breakdown => later.continues(breakdown.car))
    + built.oases.sum(it => it.charger.count_becoming(later))
}

// Every trip is still counted, and every car is one that was there before, on the same account.
pub spec fn is_kept(
  moving: Traffic,
  built: Network,
  was_moving: Traffic,
  was_built: Network,
) -> Bool {
  total(moving, built) == total(was_moving, was_built) and every later: Car {
    becoming(later, moving, built) <= becoming(later, was_moving, was_built)
  }
}

// The same, except that `car` has joined them.
pub spec fn gains(
  car: Car,
  moving: Traffic,
  built: Network,
  was_moving: Traffic,
  was_built: Network,
) -> Bool {
  total(moving, built) == total(was_moving, was_built) + 1 and every later: Car {
    becoming(later, moving, built)
      <= becoming(later, was_moving, was_built) + Int(later.continues(car))
  }
}
