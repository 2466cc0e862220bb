fn bin(count: bins.Parts, capacity: bins.Parts) -> Bin {
  Bin.holding(count, capacity, 1) else panic("the bin is overfull")
}

test "a stopped station starves those after it and blocks those before it" {
  line = [bin(8, 10), bin(4, 5), bin(3, 10), bin(1, 10)]
  expect work_done(line, [100, 100, 0, 100, 100]) == [3, 1, 0, 3, 4]
  expect bins_after(line, [100, 100, 0, 100, 100]).map(each => each.count()) == [10, 5, 0, 0]
}

test "stations with no bin between them move together" {
  expect work_done([bin(0, 0), bin(0, 0)], [9, 4, 7]) == [4, 4, 4]
}

expect work_done([], [7]) == [7]
