test "every model keeps a tenth of its battery in reserve" {
  expect Model.all.map(model => model.reserve()) == [4_200_000, 6_400_000, 8_200_000]
}
