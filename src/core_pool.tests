test "a core is free again once every hold on it is released" {
  var pool = CorePool.new(6)
  pool.hold([0, 1, 2, 4])
  pool.hold([1])
  pool.release([0, 1])
  expect pool.count_free() == 3 and pool.lowest_free(3) == [0, 3, 5]

  pool.release([1])
  expect pool.count_free() == 4 and pool.lowest_free(2) == [0, 1]
}

test "cores that were never held take no memory" {
  var pool = CorePool.new(1 << 56)
  pool.hold([0])
  expect pool.count_free() == (1 << 56) - 1 and pool.lowest_free(2) == [1, 2]
}
