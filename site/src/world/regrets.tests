test "both ways count as one gap, the worst comes first, and old regrets are forgotten" {
  var regrets = Regrets()
  regrets.add(Regret { from: :santa_brisa, to: :juniper, reason: :long_lines, at: 0 })
  regrets.add(Regret { from: :juniper, to: :last_chance, reason: :no_road, at: 10 })
  regrets.add(Regret { from: :last_chance, to: :juniper, reason: :no_road, at: 20 })
  expect regrets.gaps() == [
    Gap { one: :last_chance, other: :juniper, reason: :no_road, count: 2 },
    Gap { one: :santa_brisa, other: :juniper, reason: :long_lines, count: 1 },
  ]

  regrets.forget_old(ticks_remembered + 10)
  expect regrets.gaps().map(gap => gap.count) == [1] and regrets.total == 3
}
