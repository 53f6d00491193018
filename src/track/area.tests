import ./test_helpers/samples { span }

test "pieces that touch leave no gap, and one missing meter is a gap" {
  expect Area.of([span(10, 20), span(0, 9)]).covers(span(5, 15))
  expect not Area.of([span(0, 9), span(11, 20)]).covers(span(5, 15))
  expect Area.of([span(0, 14), span(2, 3)]).covers(span(5, 14))
  expect not Area.of([span(0, 14), span(2, 3)]).covers(span(5, 15))
  expect not Area.of([]).covers(span(5, 5))
}

test "the track around some positions stops where positions do" {
  expect Area.around([30, 10, 14], 2).parts == [span(8, 16), span(28, 32)]
  expect Area.around([each(-max_meters, max_meters)], 2 * max_meters).parts
    == [span(-max_meters, max_meters)]
}
