import ./samples { span }

test "parts that touch leave no gap, and one missing meter is a gap" {
  expect span(5, 15).first_gap([span(0, 9), span(10, 20)]) is none
  expect span(5, 15).first_gap([span(0, 9), span(11, 20)]) == 10
  expect span(5, 15).first_gap([span(0, 14), span(2, 3)]) == 15
  expect span(5, 5).first_gap([]) == 5
}

test "the track around a place stops at the ends of the line" {
  expect span(0, 100).around(span(50, 52), 5) == span(45, 57)
  expect span(0, 100).around(span(2, 2), 5) == span(0, 7)
  expect span(-10, 100).around(span(99, 99), max_meters) == span(-10, 100)
}

test "distance is measured to the nearer end" {
  expect [7, 10, 20, 24].map(meter => span(10, 20).distance_to(meter)) == [3, 0, 0, 4]
}

test "a stretch is read in whole meters, and in order" {
  expect json.decode<Stretch>(`{"from": -3, "to": 4}`) == span(-3, 4)
  expect json.decode<Stretch>(`{"from": 1.5, "to": 4}`) fails json.Error { path: "from", .. }
  expect json.decode<Stretch>(`{"from": 5, "to": 4}`) fails json.Error { .. }
}
