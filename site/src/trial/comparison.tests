import shading { vec2 }
import ../fixtures/places { last_chance, tamarisk }
import ../fixtures/travelers { findings_of, finished, five }
import ../world/network { Network }
import ../world/opening
import ./findings { Findings }
import ./trial { Journey }

const none_gained = "Nobody goes on the second map who stayed home on the first."
const none_lost = "Nobody stays home on the second map who went on the first."

fn five_on(built: Network) -> Findings { Findings(finished(built, five())) }

test "a fourth plug at Tamarisk makes the four 3 minutes quicker" {
  var built = opening.build()
  built.add_plug(tamarisk)
  (first, second) = (five_on(opening.build()), five_on(built))
  expect Comparison(first.fates, second.fates).sentences() == [
    none_gained,
    none_lost,
    "For the 4 who go on both, the average trip is 3 minutes quicker on the second map.",
  ]
  expect Comparison(second.fates, first.fates).sentences()[2].contains("3 minutes slower")
}

test "a road to Last Chance gains one and lowers the average, but makes nobody quicker" {
  var built = opening.build()
  built.draw_highway([vec2(38, 180), last_chance])
  (first, second) = (five_on(opening.build()), five_on(built))
  expect second.kilometers == 1645 and second.average_trip == 3 * 60 + 47
  expect Comparison(first.fates, second.fates).sentences() == [
    "1 traveler goes on the second map who stayed home on the first.",
    none_lost,
    "For the 4 who go on both, the average trip is no quicker or slower on the second map.",
  ]
  expect Comparison(second.fates, first.fates).sentences()[1]
    == "1 traveler stays home on the second map who went on the first."
}

test "the opening map is no better than itself, and gains all who arrive over no roads" {
  set_time_limit(120s)
  (first, again) = (findings_of(opening.build()), findings_of(opening.build()))
  arrived = first.everyone.arrived
  expect Comparison(first.fates, again.fates)
    == Comparison { gained: 0, lost: 0, on_both: arrived, minutes_saved: 0 }
  expect Comparison(findings_of(Network()).fates, first.fates).sentences() == [
    "{arrived} travelers go on the second map who stayed home on the first.",
    none_lost,
    "Nobody goes on both, so there are no trips to compare.",
  ]
}

fn took(minutes: Size) -> Fate { :arrived(Journey { ticks: minutes * 10 }) }

test "those who are gained and those who are lost don't cancel out, or count in the average" {
  home = Fate.stayed_home(:long_lines)
  first = [home, took(600), took(100), home, Fate.stayed_home(:no_road)]
  second = [took(900), home, took(99), took(30), home]
  expect Comparison(first, second).sentences() == [
    "2 travelers go on the second map who stayed home on the first.",
    "1 traveler stays home on the second map who went on the first.",
    "For the 1 who goes on both, the average trip is 1 minute quicker on the second map.",
  ]
}
