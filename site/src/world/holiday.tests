fn wishes_on(day: Day, crowds: Int) -> List<Wish> {
  var rng = random.new(1), wishes = List<Wish>()
  for tick in 0..ticks_per_day {
    if next_wish(edit rng, Int(day) * ticks_per_day + tick, crowds) is some(wish) {
      wishes.push(wish)
    }
  }

  wishes
}

test "Friday's traffic leaves the city, and Sunday's comes home" {
  (friday, sunday) = (wishes_on(:friday, 100), wishes_on(:sunday, 100))
  expect friday.count(it => it.from == :santa_brisa) > 2 * friday.count(it => it.to == :santa_brisa)
  expect sunday.count(it => it.to == :santa_brisa) > 2 * sunday.count(it => it.from == :santa_brisa)
  expect friday.all(it => it.from != it.to)
}

test "the crowds scale the traffic" {
  expect wishes_on(:friday, 0).is_empty()
  expect 1000 < wishes_on(:friday, 100).size < 1150
  expect 2000 < wishes_on(:friday, 200).size < 2300
}
