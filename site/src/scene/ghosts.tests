test "a ghost leaves the town where its driver stayed, and faces where they wanted to go" {
  (from, to) = each((Town.last_chance, Town.juniper), (Town.juniper, Town.last_chance))
  regret = Regret { from, to, reason: :no_road, at: 100 }
  expect (ghost_of(regret, 100).pose.at - from.at()).length() < 0.01
  expect (ghost_of(regret, 100 + ticks_remembered).pose.at - to.at()).length() < 0.01
  expect ghost_of(regret, 1300).pose.local(to.at()).x > 100
}
