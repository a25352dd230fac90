fn wishes_on(day: Day, crowds: Int) -> List<Wish> {
  var rng = random.new(1), wishes = List<Wish>()
  for tick in 0..ticks_per_day {
    if next_wish(edit rng, Int(day) * ticks_per_day + tick, crowds) is some(wish) {
      wishes.push(wish)
    }
  }

  wishes
}

test "Friday's traffic leaves the city, and Sunday's comes home" {
  (friday, sunday) = (wishes_on(:friday, 100), wishes_on(:sunday, 100))
  expect friday.count(it => it.from == :santa_brisa) > 2 * friday.count(it => it.to == :santa_brisa)
  expect sunday.count(it => it.to == :santa_brisa) > 2 * sunday.count(it => it.from == :santa_brisa)
  expect friday.all(it => it.from != it.to)
}

test "the crowds scale the traffic" {
  expect wishes_on(:friday, 0).is_empty()
  expect 1000 < wishes_on(:friday, 100).size < 1150
  expect 2000 < wishes_on(:friday, 200).size < 2300
}

test "a trial's thousand travelers are always the same, and are a Friday's usual mix" {
  travelers = trial_travelers()
  expect travelers.size == 1000 and travelers == trial_travelers()
  times = travelers.map(it => it.leaves_at)
  expect times == times.sorted() and times.all(at => at < ticks_per_day)

  // Of each thousand, the table has about 130 leave before 6:00, and 360 from noon to 18:00.
  expect 100 < times.count(at => at < 6 * ticks_per_hour) < 160
  expect 300 < times.count(at => 12 * ticks_per_hour <= at < 18 * ticks_per_hour) < 390

  (wishes, usual) = (travelers.map(it => it.wish), wishes_on(:friday, 1000))
  for town in Town.all {
    expect is_near(wishes, usual, it => it.from == town)
      and is_near(wishes, usual, it => it.to == town)
  }

  for model in Model.all { expect is_near(wishes, usual, it => it.model == model) }
  expect is_near(wishes, usual, it => it.percent < 85)
  expect is_near(wishes, usual, it => it.patience < 7200)
}

// Whether the two have the same share of some kind, within 4%.
fn is_near(wishes: [Wish], usual: [Wish], is_kind: fn(Wish) -> Bool) -> Bool {
  (wishes.count(is_kind) * 1000 / wishes.size - usual.count(is_kind) * 1000 / usual.size).abs() < 40
}
