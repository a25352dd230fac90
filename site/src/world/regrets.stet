// The trips that nobody dared begin.
import ../land/towns { Town }
import ../rules/clock { ticks_per_hour }

pub table Reason | title: Str {
  no_road        | "no road"
  out_of_range   | "too far between plugs"
  long_lines     | "lines too long"
}

pub data Regret { from: Town, to: Town, reason: Reason, at: Size }

pub const ticks_remembered = 4 * ticks_per_hour

// `recent` is in order of time.
pub type Regrets { pub readonly recent: List<Regret> = [], pub readonly total: Size = 0 }

// The recent regrets between two towns, either way, that have one reason.
pub data Gap { one: Town, other: Town, reason: Reason, count: Int }

pub fn Regrets.new() -> Regrets { Regrets {} }

pub fn Regrets.add(edit self, regret: Regret) {
  @recent.push(regret)
  @total += 1
}

pub fn Regrets.forget_old(edit self, now: Size) {
  @recent.retain(regret => now - regret.at < ticks_remembered)
}

pub fn Regret.towns_in_order(self) -> (Town, Town) {
  if Int(@from) < Int(@to) { (@from, @to) } else { (@to, @from) }
}

// The most regretted come first.
pub fn Regrets.gaps(self) -> List<Gap> {
  var counts = Map<((Town, Town), Reason), Int>()
  for regret in @recent {
    counts.get_or_insert((regret.towns_in_order(), regret.reason), 0) += 1
  }

  var gaps = List<Gap>()
  for key, count in counts {
    ((one, other), reason) = key
    gaps.push(Gap { one, other, reason, count })
  }

  gaps.sorted_by(gap => (-gap.count, Int(gap.one), Int(gap.other)))
}
