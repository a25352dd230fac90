import ../fixtures/maps { south_road }
import ../fixtures/travelers { findings_of, finished, five }
import ../world/blueprint { Blueprint }
import ../world/holiday { Traveler }
import ../world/network { Network }
import ../world/opening

const nobody = WaitSummary { average: none, longest: none }

expect [-15, -14, -4, 4, 5, 14, 15].map(ticks => average_minutes(ticks, 1) else 99)
  == [-2, -1, 0, 0, 1, 1, 2]

test "the five on the opening map" {
  found = Findings(finished(opening.build(), five()))
  expect found.everyone == Turnout { arrived: 4, no_road: 1, out_of_range: 0, long_lines: 0 }
  expect found.average_trip == 4 * 60 + 28 and found.over_patience == 0
  expect found.in_line == WaitSummary { average: 3, longest: 12 }
  expect found.oases[0] == Visits {
    name: "Tamarisk",
    plugs: 3,
    served: 4,
    waits: found.in_line,
    longest_lines: [0, 0, 1, 0, 0],
  }

  rest = found.oases[1..]
  expect rest.map(it => it.name) == rest.map(it => it.name).sorted() and rest.size == 8
  for it in rest {
    expect it.longest_lines == [0, 0, 0, 0, 0]
    if it.name == "Halfway" {
      expect it.served == 4 and it.waits == WaitSummary { average: 0, longest: 0 }
    } else {
      expect it.served == 0 and it.waits == nobody
    }
  }

  busy = found.pairs.filter(it => it.turnout.arrived + it.turnout.stayed_home() > 0)
  expect busy.map(it => (it.one, it.other, it.turnout.arrived, it.turnout.no_road))
    == [(:santa_brisa, :last_chance, 0, 1), (:santa_brisa, :lucky_palms, 4, 0)]
}

test "time in line is over someone's patience only once it's longer" {
  waited = finished(opening.build(), five()).fates[3].journey()?.ticks_in_line else panic("it went")
  (spare, over) = each((0, 0), (-1, 1))
  travelers =
    five().map(it => Traveler { ..it, wish: Wish { ..it.wish, patience: waited * 6 + spare } })
  expect Findings(finished(opening.build(), travelers)).over_patience == over
}

test "on the opening map, just those going to or from Last Chance have no road" {
  set_time_limit(120s)
  (found, wishes) = (findings_of(opening.build()), holiday.trial_travelers().map(it => it.wish))
  expect found.kilometers == 1518 and found.oases.size == 9 and found.plugs == 39
  expect found.everyone.arrived + found.everyone.stayed_home() == 1000
  expect found.everyone.out_of_range > 0 and found.everyone.long_lines > 0
  expect found.oases.sorted_by(it => it.name[..]).map(it => "{it.name} {it.plugs}") == [
    "Coyote Wells 5", "Dry Gulch 3", "Eagle Spring 5", "Halfway 7", "Roadrunner 4", "Salt Gate 6",
    "Sweetwater 2", "Tamarisk 3", "Two Palms 4",
  ]
  expect found.pairs.size == 21
  for pair in found.pairs {
    towns = [pair.one, pair.other]
    wanted = wishes.count(it => towns.has(it.from) and towns.has(it.to))
    expect pair.turnout.arrived + pair.turnout.stayed_home() == wanted
    expect pair.turnout.no_road == if towns.has(:last_chance) { wanted } else { 0 }
  }

  expect found.everyone == Turnout {
    arrived: found.pairs.sum(it => it.turnout.arrived),
    no_road: found.pairs.sum(it => it.turnout.no_road),
    out_of_range: found.pairs.sum(it => it.turnout.out_of_range),
    long_lines: found.pairs.sum(it => it.turnout.long_lines),
  }
}

test "oases are ranked by their time in line in all, and not by the average" {
  set_time_limit(120s)
  ended = finished(opening.build(), holiday.trial_travelers())
  oases = Findings(ended).oases
  totals =
    oases.map(it => ended.ledgers.first_where(kept => kept.name == it.name)?.waits.sum() else -1)
  averages = oases.map(it => it.waits.average else -1)
  expect totals == totals.sorted().reversed() and averages != averages.sorted().reversed()
}

test "with no roads, everyone stays home and there are no times" {
  found = findings_of(Network())
  expect found.kilometers == 0 and found.oases.is_empty() and found.plugs == 0
  expect found.everyone == Turnout { arrived: 0, no_road: 1000, out_of_range: 0, long_lines: 0 }
  expect found.average_trip is none and found.in_line == nobody and found.over_patience == 0
}

test "a map's report is the same whatever its cars have done, and after it's saved and opened" {
  set_time_limit(120s)
  var desert = south_road()
  first = findings_of(desert.network)
  desert.crowds = 300
  desert.run(25 * 600)
  saved = blueprint.read(Blueprint(desert.network).write()) else panic("it reads back")
  expect findings_of(saved.build()) == first
}
