test "gaps aren't counted, and are filled from the lowest up" {
  var cores = CoreSet.new(8)
  for gap in [3, 1, 4] { cores.make_gap(gap) }
  cores.move_end(6)
  expect cores.count() == 3

  for gap in [1, 3, 4] { expect cores.fill_lowest_gap() == gap }
  expect cores.fill_lowest_gap() is none
  expect cores.count() == 6
}
