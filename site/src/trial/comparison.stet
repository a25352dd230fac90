// How the same travelers fare on two maps. A map that lets more people make long trips has a worse
// average, so trips are compared only for those who go on both.
import ./findings
import ./trial { Fate }

// `gained` go on the second map but not the first. `minutes_saved` is how much quicker the average
// trip is on the second, and is none if nobody goes on both.
pub data Comparison { gained: Int, lost: Int, on_both: Int, minutes_saved: Int? }

pub fn Comparison.new(first: [Fate], second: [Fate]) -> Comparison {
  require first.size == second.size

  // Whoever arrives on a map either goes on both, or is gained or lost.
  claim result.on_both + result.lost == first.count(fate => fate is :arrived(_))
  claim result.on_both + result.gained == second.count(fate => fate is :arrived(_))
  claim result.on_both == range_list(0, first.size).count(k => goes_on_both(first, second, k))
  claim (result.minutes_saved is none) == (result.on_both == 0)

  // Nobody's gained or lost trip can make the others seem quicker or slower.
  spec are_alike = every k in 0..first.size {
    if first[k] is :arrived(before) and second[k] is :arrived(after) { before.ticks == after.ticks }
  }

  claim if are_alike and result.on_both > 0 { result.minutes_saved == 0 }

  var gained = 0, lost = 0, on_both = 0, ticks_saved = 0
  for k in 0..first.size {
    match (first[k].journey(), second[k].journey()) {
      (none, some(_)) => gained += 1
      (some(_), none) => lost += 1
      (some(before), some(after)) => {
        on_both += 1
        ticks_saved += before.ticks - after.ticks
      }
      (none, none) => {}
    }
  }

  Comparison {
    gained,
    lost,
    on_both,
    minutes_saved: findings.average_minutes(ticks_saved, on_both),
  }
}

spec fn goes_on_both(first: [Fate], second: [Fate], traveler: Int) -> Bool {
  first.get(traveler) is some(:arrived(_)) and second.get(traveler) is some(:arrived(_))
}

pub fn Comparison.sentences(self) -> [Text; 3] {
  [
    "{people(@gained, "goes", "go")} on the second map who stayed home on the first.",
    "{people(@lost, "stays", "stay")} home on the second map who went on the first.",
    @about_trips(),
  ]
}

fn people(count: Int, does: Str, do: Str) -> Text {
  match count {
    0 => "Nobody {does}"
    1 => "1 traveler {does}"
    else => "{count.with_commas()} travelers {do}"
  }
}

fn Comparison.about_trips(self) -> Text {
  saved = @minutes_saved else return "Nobody goes on both, so there are no trips to compare."
  who = if @on_both == 1 { "the 1 who goes" } else { "the {@on_both.with_commas()} who go" }
  change = if saved == 0 {
    "no quicker or slower"
  } else {
    "{saved.abs().with_noun("minute", "minutes")} {if saved > 0 { "quicker" } else { "slower" }}"
  }

  "For {who} on both, the average trip is {change} on the second map."
}
