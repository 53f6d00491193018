const three_in_100 = ClusterRule { count: 3, within: 100 }

test "a cluster has enough defects, close enough together" {
  expect mark([0, 50, 100, 300], three_in_100) == [true, true, true, false]
  expect mark([0, 50, 101], three_in_100) == [false, false, false]
  expect mark([7, 7], three_in_100) == [false, false]
  expect mark([], three_in_100).is_empty()
}

test "clusters may share defects" {
  expect mark([0, 200, 290, 300, 390, 600], three_in_100) == [false, true, true, true, true, false]
}
