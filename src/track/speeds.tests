import ./samples { span }
import ./stretch { Meter }

fn limit(from: Meter, to: Meter, speed: Speed) -> Limit { Limit { stretch: span(from, to), speed } }

test "a line with no limits is one section" {
  expect profile(span(0, 99), 160, []) == [limit(0, 99, 160)]
}

test "the lowest speed governs an overlap, and the milder one resumes after it" {
  expect profile(span(0, 99), 160, [limit(20, 30, 0), limit(10, 50, 80)]) == [
    limit(0, 9, 160),
    limit(10, 19, 80),
    limit(20, 30, 0),
    limit(31, 50, 80),
    limit(51, 99, 160),
  ]
}

test "limits of one speed join if they touch, and not across a meter's gap" {
  expect profile(span(0, 40), 160, [limit(0, 9, 80), limit(10, 19, 80), limit(21, 40, 80)])
    == [limit(0, 19, 80), limit(20, 20, 160), limit(21, 40, 80)]
}

test "a limit never raises the line speed" {
  expect profile(span(0, 99), 60, [limit(10, 20, 120)]) == [limit(0, 99, 60)]
}
