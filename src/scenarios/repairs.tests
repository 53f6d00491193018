// What the command makes of repairs, and how it warns of them.
import json
import server/scenarios { CommandResult, run_command, write_file }
import ../main { autumn_json, example, report_on, with_tool }
import ../track/records { Run }
import ../track/replay { Records }
import ../track/test_helpers/samples { crack, day, repair_on, run_on, span }

test "a repair of nothing gets a warning" with scenarios {
  with_tool(() => {
    write_file("autumn", autumn_json.replace("8500", "8350"))
    result = run_command("speeds {example}")
    expect result.exit_code == 0
    expect result.stderr
      == "trackdefects: warning: W2: there was no twist to repair from 8300 to 8350 m\n"
  })
}

test "a repair midway between two defects gets a warning, and both stay listed" with scenarios {
  with_tool(() => {
    records = Records {
      runs: [run_on(7, [crack(1000, 6), crack(1008, 25)])],
      repairs: [repair_on(8, 1004, 1004)],
    }

    work = """
      D2 crack at 1008 m is severe
        repair by 2026-01-11T00:00:00Z
        measure 1003 to 1013 m clean
      D1 crack at 1000 m is minor
        repair by 2026-03-09T00:00:00Z
        measure 995 to 1005 m clean
      """
    warning = "W8: the crack at 1000 m is as near as the one at 1008 m, so it counts for neither"
    expect report_on("work", records)
      == CommandResult { stdout: "{work}\n", stderr: "trackdefects: warning: {warning}\n" }
  })
}

test "only a repair that's midway leaves its nearest defects' restriction in place" with scenarios {
  with_tool(() => {
    findings = [(1000, 1008), (2000, 2008), (3000, 3000), (4000, 4008)].flat_map(
      ((minor, severe)) => [crack(minor, 6), crack(severe, 25)]
    )
    records = Records {
      runs: [run_on(1, findings), run_on(8, [])],
      repairs: [
        repair_on(2, 1003, 1005),  // It's midway.
        repair_on(3, 2005, 2005),  // It's nearer to the severe crack.
        repair_on(4, 3002, 3002),  // Both cracks are on one meter.
        repair_on(5, 4000, 4008),  // Both are in its stretch.
      ],
    }

    speeds = """
      from     to  km/h
         0    944   160
       945    952   120
       953   1063    30
      1064   1944   160
      1945   2055   120
      2056  20000   160
      """
    warning = "W2: the crack at 1000 m is as near as the one at 1008 m, so it counts for neither"
    expect report_on("speeds", records)
      == CommandResult { stdout: "{speeds}\n", stderr: "trackdefects: warning: {warning}\n" }
  })
}

test "warnings of both sorts come in the order that their repairs take effect" with scenarios {
  with_tool(() => {
    records = Records {
      runs: [run_on(1, [crack(1008, 1), crack(1000, 1)])],
      repairs: [repair_on(4, 40, 40), repair_on(2, 20, 20), repair_on(3, 1004, 1004)],
    }

    warnings = """
      trackdefects: warning: W2: there was no crack to repair from 20 to 20 m
      trackdefects: warning: W3: the crack at 1000 m is as near as the one at 1008 m, so it counts for neither
      trackdefects: warning: W4: there was no crack to repair from 40 to 40 m
      """
    expect report_on("speeds", records).stderr == "{warnings}\n"
  })
}

test "a repaired defect is still work until one run covers all of its window" with scenarios {
  records = Records {
    runs: [
      run_on(0, [crack(1000, 12), crack(2000, 12), crack(3000, 12)]),
      Run { ..run_on(2, []), covered: [span(1000, 2004), span(0, 999), span(2006, 3000)] },
      Run { ..run_on(3, []), covered: [span(3000, 20_000)] },
    ],
    repairs: [repair_on(1, 1000, 3000)],
  }

  work = """
    D2 crack at 2000 m is major
      measure 1995 to 2005 m clean
    D3 crack at 3000 m is major
      measure 2995 to 3005 m clean
    """
  with_tool(() => {
    expect report_on("work", records, day(5)) == CommandResult { stdout: "{work}\n" }
  })
}

test "a fault recurs until the last moment of the recurrence days, and is then new" with scenarios {
  records = Records {
    runs: [
      run_on(0, [crack(1000, 12), crack(3000, 12)]),
      run_on(2, []),
      run_on(367, [crack(1003, 1)]),
      run_on(368, [crack(3003, 1)], time: day(367) + 1s),
    ],
    repairs: [repair_on(1, 1000, 3000)],
  }

  work = """
    D1 crack at 1000 m is minor (watch by size, recurring)
      repair by 2027-03-04T00:00:00Z
      measure 995 to 1005 m clean
    D3 crack at 3003 m is watch
      repair by 2027-07-02T00:00:01Z
      measure 2998 to 3008 m clean
    """
  with_tool(() => {
    expect report_on("work", records, day(368)) == CommandResult { stdout: "{work}\n" }
  })
}

test "of two runs of the same time R10 is before R9, so a defect clears and returns"
    with scenarios {
  early = Records {
    runs: [run_on(1, [crack(1000, 25)], time: day(0))],
    repairs: [repair_on(2, 1000, 1000, time: day(1))],
  }

  late = Records { runs: [run_on(9, [crack(1000, 2)], time: day(8)), run_on(10, [], time: day(8))] }

  history = """
    D1 crack at 1000 m is open
      2026-01-01T00:00:00Z R1: found at 1000 m, size 25
      2026-01-01T00:00:00Z R1: graded severe
      2026-01-02T00:00:00Z W2: repaired
      2026-01-09T00:00:00Z R10: measured clean
      2026-01-09T00:00:00Z R9: found at 1000 m, size 2
      2026-01-09T00:00:00Z R9: graded minor (watch by size, recurring)
    """
  with_tool(() => {
    write_file("early", json.encode(early))
    write_file("late", json.encode(late))
    expect run_command("history policy late early --as-of {day(9)}")
      == CommandResult { stdout: "{history}\n" }
  })
}
