// What the command makes of clamps, and how it reports them.
import server/scenarios { CommandResult }
import ../main { report_on, with_tool }
import ../track/policy { Reading }
import ../track/records { Run }
import ../track/replay { Records }
import ../track/test_helpers/samples { clamp_on, crack, day, hour, repair_on, run_on, span }

test "a clamp picks the nearest defects in tolerance, unless it's midway" with scenarios {
  pairs = [crack(1000, 25), crack(1008, 25), crack(2000, 25), crack(2008, 25)]
  records = Records {
    runs: [run_on(0, pairs + [crack(3000, 25), crack(3000, 42), crack(4000, 25)])],
    clamps: [
      clamp_on(1, 1004, time: day(0)),  // It's midway.
      clamp_on(2, 2005, time: day(0)),  // It's nearer to the second crack.
      clamp_on(3, 3005, time: day(0)),  // Both cracks are on one meter.
      clamp_on(4, 4006, time: day(0)),  // It's out of tolerance.
    ],
  }

  clamps = """
    D6 crack at 3000 m: 30 km/h until 2026-01-02T00:00:00Z, then closed
    D4 crack at 2008 m: 80 km/h until 2026-01-03T00:00:00Z, then 30 km/h
    D5 crack at 3000 m: 80 km/h until 2026-01-03T00:00:00Z, then 30 km/h
    """
  warnings = """
    trackdefects: warning: C1: the crack at 1000 m is as near as the one at 1008 m, so it counts for neither
    trackdefects: warning: C4: there was no crack to clamp at 4006 m
    """
  with_tool(() => {
    expect report_on("clamps", records, day(1))
      == CommandResult { stdout: "{clamps}\n", stderr: "{warnings}\n" }
  })
}

test "a clamp lapses after its days or at the deadline, and a later one is left out"
    with scenarios {
  records = Records {
    runs: [run_on(1, [crack(1000, 25), crack(2000, 25), crack(3000, 42)], time: hour(0))],
    clamps: [
      clamp_on(1, 1000, time: hour(5)),
      clamp_on(2, 2000, time: hour(5) + 1s),
      clamp_on(3, 3000, time: hour(5)),
      clamp_on(4, 1000, time: hour(54)),
    ],
  }

  speeds = """
    from     to  km/h
       0    944   160
     945   1055    30
    1056   1944   160
    1945   2055    80
    2056   2944   160
    2945   3055     0
    3056  20000   160
    """
  with_tool(() => {
    expect report_on("speeds", records, hour(53) + 1s) == CommandResult { stdout: "{speeds}\n" }
  })
}

test "an overdue defect's clamp has lapsed, and it takes no other" with scenarios {
  records = Records {
    runs: [run_on(1, [crack(1000, 42)], time: hour(0))],
    clamps: [clamp_on(1, 1000, time: hour(5)), clamp_on(2, 1000, time: hour(24) + 1s)],
  }

  warning = "C2: the crack at 1000 m is overdue, so the clamp doesn't count"
  with_tool(() => {
    expect report_on("clamps", records, hour(25))
      == CommandResult { stdout: "No clamps.\n", stderr: "trackdefects: warning: {warning}\n" }
  })
}

test "a history has each clamp, and its failure" with scenarios {
  records = Records {
    runs: [
      run_on(1, [crack(1000, 41)], time: hour(0)),
      run_on(2, [crack(1000, 43.999)], time: hour(8)),
      run_on(3, [crack(1001, 44)], time: hour(12)),
      run_on(5, [], time: hour(96)),
    ],
    clamps: [clamp_on(1, 1000, time: hour(5)), clamp_on(2, 1000, time: hour(12))],
    repairs: [repair_on(2, 1000, 1000, time: hour(24))],
  }

  history = """
    D1 crack at 1000 m is cleared
      2026-01-01T00:00:00Z R1: found at 1000 m, size 41
      2026-01-01T00:00:00Z R1: graded critical
      2026-01-01T05:00:00Z C1: clamped until 2026-01-02T00:00:00Z
      2026-01-01T08:00:00Z R2: found at 1000 m, size 43.999
      2026-01-01T12:00:00Z R3: found at 1001 m, size 44
      2026-01-01T12:00:00Z R3: clamp failed
      2026-01-01T12:00:00Z C2: clamped until 2026-01-02T00:00:00Z
      2026-01-02T00:00:00Z W2: repaired
      2026-01-05T00:00:00Z R5: measured clean
    """
  with_tool(() => {
    expect report_on("history", records, hour(120)) == CommandResult { stdout: "{history}\n" }
  })
}

test "a cluster makes a clamp fail, and a minor crack takes none" with scenarios {
  records = Records {
    runs: [
      run_on(1, [crack(1000, 25)], time: hour(0)),
      run_on(2, [crack(1040, 1), crack(1080, 1)], time: hour(24)),
    ],
    clamps: [clamp_on(1, 1000, time: hour(5)), clamp_on(2, 1040, time: hour(24))],
  }

  history = """
    D1 crack at 1000 m is open
      2026-01-01T00:00:00Z R1: found at 1000 m, size 25
      2026-01-01T00:00:00Z R1: graded severe
      2026-01-01T05:00:00Z C1: clamped until 2026-01-03T05:00:00Z
      2026-01-02T00:00:00Z R2: graded critical (severe by size, clustered)
      2026-01-02T00:00:00Z R2: clamp failed
    D2 crack at 1040 m is open
      2026-01-02T00:00:00Z R2: found at 1040 m, size 1
      2026-01-02T00:00:00Z R2: graded minor (watch by size, clustered)
    D3 crack at 1080 m is open
      2026-01-02T00:00:00Z R2: found at 1080 m, size 1
      2026-01-02T00:00:00Z R2: graded minor (watch by size, clustered)
    """
  warning = "C2: the crack at 1040 m is minor, so the clamp doesn't count"
  with_tool(() => {
    expect report_on("history", records, hour(48))
      == CommandResult { stdout: "{history}\n", stderr: "trackdefects: warning: {warning}\n" }
  })
}

test "a new cluster fails the clamp of a critical crack, as it does a severe one's" with scenarios {
  size: Reading = each(25, 42)
  records = Records {
    runs: [
      run_on(1, [crack(1000, size)], time: hour(0)),
      run_on(2, [crack(1000, size), crack(1020, 6), crack(1040, 6)], time: hour(10)),
    ],
    clamps: [clamp_on(1, 1000, time: hour(2))],
  }

  speeds = """
    from     to  km/h
       0    944   160
     945   1055     0
    1056   1095    80
    1096  20000   160
    """
  with_tool(() => {
    expect report_on("speeds", records, hour(12)) == CommandResult { stdout: "{speeds}\n" }
  })
}

test "a critical crack that begins to count as growing loses its clamp" with scenarios {
  records = Records {
    runs: [
      run_on(1, [crack(1000, 40)], time: hour(0)),
      run_on(2, [crack(1000, 42)], time: hour(1)),
      run_on(3, [crack(1000, 43)], time: hour(10)),
    ],
    clamps: [clamp_on(1, 1000, time: hour(2))],
  }

  history = """
    D1 crack at 1000 m is open
      2026-01-01T00:00:00Z R1: found at 1000 m, size 40
      2026-01-01T00:00:00Z R1: graded critical
      2026-01-01T01:00:00Z R2: found at 1000 m, size 42
      2026-01-01T02:00:00Z C1: clamped until 2026-01-02T00:00:00Z
      2026-01-01T10:00:00Z R3: found at 1000 m, size 43
      2026-01-01T10:00:00Z R3: clamp failed
    """
  with_tool(() => {
    expect report_on("history", records, hour(12)) == CommandResult { stdout: "{history}\n" }
  })
}

test "a critical crack keeps its clamp while it's no worse than it has been" with scenarios {
  cluster = [crack(1000, 42), crack(1020, 6), crack(1040, 6)]
  more = [crack(1060, 6), crack(5000, 38), crack(5020, 6), crack(5040, 6)]
  records = Records {
    runs: [
      run_on(1, cluster[..] + [crack(5000, 42)], time: hour(0)),
      run_on(2, [crack(5000, 38)], time: hour(1)),
      run_on(3, cluster[..] + more, time: hour(10)),
    ],
    clamps: [clamp_on(1, 1000, time: hour(2)), clamp_on(2, 5000, time: hour(2))],
  }

  clamps = """
    D1 crack at 1000 m: 30 km/h until 2026-01-02T00:00:00Z, then closed
    D4 crack at 5000 m: 30 km/h until 2026-01-02T00:00:00Z, then closed
    """
  with_tool(() => {
    expect report_on("clamps", records, hour(12)) == CommandResult { stdout: "{clamps}\n" }
  })
}

test "a cluster fails the clamp of a crack that has returned, though it was once worse"
    with scenarios {
  records = Records {
    runs: [
      run_on(0, [crack(1000, 42), crack(1020, 1), crack(1040, 1)]),
      run_on(1, [crack(1000, 45)]),
      run_on(3, []),
      run_on(4, [crack(1000, 25)]),
      run_on(5, [crack(1000, 25), crack(1060, 1), crack(1080, 1)], time: day(4) + 10h),
    ],
    repairs: [repair_on(2, 1000, 1040)],
    clamps: [clamp_on(1, 1000, time: day(4) + 2h)],
  }

  speeds = """
    from     to  km/h
       0    944   160
     945   1055     0
    1056   1135   120
    1136  20000   160
    """
  with_tool(() => {
    expect report_on("speeds", records, day(4) + 12h) == CommandResult { stdout: "{speeds}\n" }
  })
}

test "the warnings of clamps come in order among those of repairs" with scenarios {
  records = Records {
    repairs: [repair_on(2, 20, 20), repair_on(1, 10, 10)],
    clamps: [clamp_on(3, 30), clamp_on(2, 20)],
  }

  warnings = """
    trackdefects: warning: W1: there was no crack to repair from 10 to 10 m
    trackdefects: warning: C2: there was no crack to clamp at 20 m
    trackdefects: warning: W2: there was no crack to repair from 20 to 20 m
    trackdefects: warning: C3: there was no crack to clamp at 30 m
    """
  with_tool(() => {
    expect report_on("work", records)
      == CommandResult { stdout: "No work.\n", stderr: "{warnings}\n" }
  })
}

test "a restriction shows the clamp of each defect that has one" with scenarios {
  records = Records {
    runs: [run_on(1, [crack(1000, 42), crack(1080, 25), crack(1160, 25)], time: hour(0))],
    clamps: [clamp_on(1, 1002, time: hour(5)), clamp_on(2, 1080, time: hour(5))],
  }

  restrictions = """
    945 to 1055 m: 30 km/h
      D1 crack at 1000 m is critical, and sets this speed
        clamped for 30 km/h until 2026-01-02T00:00:00Z
        repair by 2026-01-02T00:00:00Z
        measure 995 to 1005 m clean
      D2 crack at 1080 m is severe, and has a milder limit here
        clamped for 80 km/h until 2026-01-03T05:00:00Z
        repair by 2026-01-04T00:00:00Z
        measure 1075 to 1085 m clean
    1056 to 1104 m: 80 km/h
      D2 crack at 1080 m is severe, and sets this speed
        clamped for 80 km/h until 2026-01-03T05:00:00Z
        repair by 2026-01-04T00:00:00Z
        measure 1075 to 1085 m clean
    1105 to 1215 m: 30 km/h
      D3 crack at 1160 m is severe, and sets this speed
        repair by 2026-01-04T00:00:00Z
        measure 1155 to 1165 m clean
      D2 crack at 1080 m is severe, and has a milder limit here
        clamped for 80 km/h until 2026-01-03T05:00:00Z
        repair by 2026-01-04T00:00:00Z
        measure 1075 to 1085 m clean
    """
  with_tool(() => {
    expect report_on("restrictions", records, hour(6))
      == CommandResult { stdout: "{restrictions}\n" }
  })
}

test "a neighbor that could spoil the measurement shows its clamp too" with scenarios {
  records = Records {
    runs: [run_on(1, [crack(1000, 6), crack(1008, 25)], time: hour(0))],
    clamps: [clamp_on(1, 1008, time: hour(5))],
  }

  neighbor = """
    945 to 952 m: 120 km/h
      D1 crack at 1000 m is minor, and sets this speed
        repair by 2026-03-02T00:00:00Z
        measure 995 to 1005 m clean
      D2 crack at 1008 m is severe, and could spoil the measurement
        clamped for 80 km/h until 2026-01-03T05:00:00Z
        repair by 2026-01-04T00:00:00Z
    """
  with_tool(() => {
    expect report_on("restrictions", records, hour(6)).stdout.starts_with(neighbor)
  })
}

test "the work shows a repaired defect's clamp, unless it has lapsed or failed" with scenarios {
  check = Run { ..run_on(6, [crack(3000, 1)], time: hour(120)), covered: [span(2500, 3500)] }
  records = Records {
    runs: [run_on(1, [crack(1000, 25), crack(2000, 25), crack(3000, 25)], time: hour(0)), check],
    clamps: [
      clamp_on(1, 1000, time: hour(24)),
      clamp_on(2, 2000, time: hour(0)),
      clamp_on(3, 3000, time: hour(24)),
    ],
    repairs: [repair_on(4, 1000, 3000, time: hour(72))],
  }

  work = """
    D1 crack at 1000 m is severe
      clamped for 80 km/h until it's measured
      measure 995 to 1005 m clean
    D2 crack at 2000 m is severe
      measure 1995 to 2005 m clean
    D3 crack at 3000 m is severe (watch by size, recurring, held from earlier)
      repair by 2026-01-04T00:00:00Z (overdue)
      measure 2995 to 3005 m clean
    """
  with_tool(() => {
    expect report_on("work", records, hour(216)) == CommandResult { stdout: "{work}\n" }
  })
}

test "clamps are listed soonest to lapse first, and a repaired defect's last" with scenarios {
  findings = [crack(1000, 25), crack(2000, 25), crack(3000, 42), crack(4000, 42), crack(5000, 25)]
  records = Records {
    runs: [run_on(1, findings, time: hour(0))],
    clamps: [
      clamp_on(1, 1000, time: hour(5)),
      clamp_on(2, 2000, time: hour(5)),
      clamp_on(3, 3000, time: hour(5)),
      clamp_on(4, 4000, time: hour(5)),
      clamp_on(5, 1000, time: hour(24)),
    ],
    repairs: [repair_on(2, 4000, 4000, time: hour(24))],
  }

  clamps = """
    D3 crack at 3000 m: 30 km/h until 2026-01-02T00:00:00Z, then closed
    D2 crack at 2000 m: 80 km/h until 2026-01-03T05:00:00Z, then 30 km/h
    D1 crack at 1000 m: 80 km/h until 2026-01-04T00:00:00Z, then 30 km/h
    D4 crack at 4000 m: 30 km/h until it's measured
    """
  with_tool(() => {
    expect report_on("clamps", records, hour(24)) == CommandResult { stdout: "{clamps}\n" }
  })
}

test "the clamps of repaired defects are listed by number, unless they had lapsed" with scenarios {
  records = Records {
    runs: [run_on(1, [crack(1000, 42), crack(3000, 25), crack(5000, 25)], time: hour(0))],
    clamps: [
      clamp_on(1, 3000, time: hour(2)),
      clamp_on(2, 1000, time: hour(3)),
      clamp_on(3, 5000, time: hour(3)),
    ],
    repairs: [
      repair_on(1, 3000, 3000, time: hour(8)),
      repair_on(2, 1000, 1000, time: hour(9)),
      repair_on(9, 5000, 5000, time: hour(192)),
    ],
  }

  clamps = """
    D1 crack at 1000 m: 30 km/h until it's measured
    D2 crack at 3000 m: 80 km/h until it's measured
    """
  with_tool(() => {
    expect report_on("clamps", records, hour(24 * 365)) == CommandResult { stdout: "{clamps}\n" }
  })
}

test "clamps that lapse together are listed by number" with scenarios {
  records = Records {
    runs: [run_on(1, List.filled_by(11, index => crack(11_000 - 1000 * index, 42)), time: hour(0))],
    clamps: List.filled_by(11, index => clamp_on(index, 1000 + 1000 * index, time: hour(index))),
  }

  with_tool(() => {
    report = report_on("clamps", records, hour(24)).stdout
    expect report.lines().map(line => "{line.cut(' ').0}")
      == List.filled_by(11, index => "D{index + 1}")
  })
}
