import ./test_helpers/samples { crack, run_on, span, twist }

fn is_clean_of_cracks(run: Run) -> Bool { Survey(run).is_clean("crack", span(95, 105)) }

test "a finding spoils a measurement only if it's of that kind and in that stretch" {
  expect is_clean_of_cracks(run_on(1, [crack(106, 1), twist(100, 9), crack(94, 1)]))
  expect not is_clean_of_cracks(run_on(1, [crack(900, 1), crack(each(95, 100, 105), 0)]))
}

test "every meter has to be covered, in any order" {
  expect is_clean_of_cracks(Run { ..run_on(1, []), covered: [span(100, 105), span(95, 99)] })

  skipped = each(95..=105)
  covered = [span(skipped + 1, 200), span(0, skipped - 1)]
  expect not is_clean_of_cracks(Run { ..run_on(1, []), covered })
}

test "a train that can't find a kind says nothing about it" {
  expect not is_clean_of_cracks(Run { ..run_on(1, []), measures: ["twist"] })
}
