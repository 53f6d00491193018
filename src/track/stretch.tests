import ./test_helpers/samples { span }

test "the track around a place stops at the ends of the line" {
  expect span(0, 100).around(span(50, 52), 5) == span(45, 57)
  expect span(0, 100).around(span(2, 2), 5) == span(0, 7)
  expect span(-10, 100).around(span(99, 99), max_meters) == span(-10, 100)
}

test "distance is measured to the nearer end" {
  expect [7, 10, 20, 24].map(meter => span(10, 20).distance_to(meter)) == [3, 0, 0, 4]
}

test "a stretch is read in whole meters, and in order" {
  expect json.decode<Stretch>(`{"from": -3, "to": 4}`) == span(-3, 4)
  expect json.decode<Stretch>(`{"from": 1.5, "to": 4}`) fails json.Error { path: "from", .. }
  expect json.decode<Stretch>(`{"from": 5, "to": 4}`) fails json.Error { .. }
}
