// The figures in a trial's report. Times are in minutes, and are none if they'd be of nobody.
import ../land/towns { Town }
import ../rules/clock { ticks_per_minute }
import ../world/holiday { Wish }
import ./trial { Fate, Ledger, Trial }

pub data Findings {
  kilometers: Int,
  plugs: Int,
  everyone: Turnout,
  pairs: List<Pair>,
  average_trip: Int?,
  in_line: WaitSummary,
  over_patience: Int,
  oases: List<Visits>,
  fates: List<Fate>,
}

// How many travelers arrived, and how many stayed home for each reason.
pub data Turnout { arrived: Int, no_road: Int, out_of_range: Int, long_lines: Int }

// The trips between two towns, either way.
pub data Pair { one: Town, other: Town, turnout: Turnout }

pub data WaitSummary { average: Int?, longest: Int? }

// `longest_lines` has one for each hour of the trial.
pub data Visits {
  key name: Text,
  plugs: Int,
  served: Int,
  waits: WaitSummary,
  longest_lines: List<Size>,
}

data Outcome { wish: Wish, fate: Fate }

pub fn Findings.new(finished: Trial) -> Findings {
  require finished.is_over()

  // Each traveler is counted once in the totals, and as many arrived as cars set out.
  claim result.everyone.headcount() == finished.travelers.size
  claim result.everyone.arrived == finished.desert.traffic.set_out

  outcomes = List.filled_by(finished.travelers.size, k => Outcome {
    wish: finished.travelers[k].wish,
    fate: finished.fates[k],
  })

  journeys = finished.fates.filter_map(fate => fate.journey())
  built = finished.desert.network
  Findings {
    kilometers: (built.roads.links().sum(link => link.meters()) + 500) / 1000,
    plugs: built.oases.sum(it => it.charger.plugs.size),
    everyone: Turnout(finished.fates),
    pairs: tally_pairs(outcomes),
    average_trip: average_minutes(journeys.sum(it => it.ticks), journeys.size),
    in_line: WaitSummary(journeys.map(it => it.ticks_in_line)),
    over_patience: outcomes.count(it => it.is_over_patience()),
    oases: finished.ledgers.sorted_by(it => (-it.waits.sum(), it.name[..])).map(it => Visits(it)),
    fates: finished.fates,
  }
}

fn Turnout.new(fates: [Fate]) -> Turnout {
  Turnout {
    arrived: fates.count(fate => fate is :arrived(_)),
    no_road: fates.count(fate => fate is :stayed_home(:no_road)),
    out_of_range: fates.count(fate => fate is :stayed_home(:out_of_range)),
    long_lines: fates.count(fate => fate is :stayed_home(:long_lines)),
  }
}

pub fn Turnout.stayed_home(self) -> Int { @no_road + @out_of_range + @long_lines }

spec fn Turnout.headcount(self) -> Int { @arrived + @no_road + @out_of_range + @long_lines }

fn tally_pairs(outcomes: [Outcome]) -> List<Pair> {
  claim every pair in result {
    pair.turnout.headcount()
      == outcomes.count(it => it.is_between(pair.one, pair.other) and it.fate is not :on_the_way)
  }

  var pairs = List<Pair>()
  for k, one in Town.all {
    for other in Town.all[k + 1..] {
      between = outcomes.filter(it => it.is_between(one, other))
      pairs.push(Pair { one, other, turnout: Turnout(between.map(it => it.fate)) })
    }
  }

  pairs
}

fn Outcome.is_between(self, one: Town, other: Town) -> Bool {
  (@wish.from == one and @wish.to == other) or (@wish.from == other and @wish.to == one)
}

fn Outcome.is_over_patience(self) -> Bool {
  @fate is :arrived(journey) and journey.ticks_in_line * clock.tick_seconds > @wish.patience
}

fn WaitSummary.new(ticks: [Size]) -> WaitSummary {
  WaitSummary {
    average: average_minutes(ticks.sum(), ticks.size),
    longest: if ticks.max() is some(most) { average_minutes(most, 1) } else { none },
  }
}

fn Visits.new(ledger: Ledger) -> Visits {
  Visits {
    name: ledger.name,
    plugs: ledger.plugs,
    served: ledger.waits.size,
    waits: WaitSummary(ledger.waits),
    longest_lines: ledger.longest_lines,
  }
}

// A half rounds away from zero, so that a gain and the same loss are shown as the same size.
pub fn average_minutes(ticks: Int, count: Size) -> Int? {
  claim (result is none) == (count == 0)
  claim if result is some(minutes) { -5 * count <= minutes * 10 * count - ticks <= 5 * count }

  if count == 0 { return none }
  whole = count * ticks_per_minute
  minutes = (ticks.abs() + whole / 2) / whole
  if ticks < 0 { -minutes } else { minutes }
}
