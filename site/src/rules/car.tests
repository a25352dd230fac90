import ../world/planner { Plan }

// For the tests of rules that don't care where a car is going.
pub fn sedan(percent: Percent, id: Int = 1) -> Car {
  plan = Plan { stages: [], seconds: 0 }
  Car(id, :sedan, percent, Trip { from: :juniper, to: :fort_ochre, plan, planned_at: 0 })
}

test "every model keeps a tenth of its battery in reserve" {
  expect Model.all.map(model => model.reserve()) == [4_200_000, 6_400_000, 8_200_000]
}
