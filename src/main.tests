// These tests run the real main on a simulated machine.
import json
import server/scenarios { CommandResult, run_command, start_command, write_file }
import ./track/policy { Reading }
import ./track/records { Clamp, Finding, Repair, Run }
import ./track/replay { Records }
import ./track/samples { clamp_on, crack, day, hour, policy_with, repair_on, run_on, span }

const policy_json: Str = embed "../example/policy.json"
const autumn_json: Str = embed "../example/autumn.json"
const winter_json: Str = embed "../example/winter.json"

const example = "policy winter autumn --as-of 2026-12-08T00:00:00Z"

fn with_tool(scene: fn()) {
  scenarios.run(
    main,
    autostart: false,
    files: [("policy", policy_json), ("autumn", autumn_json), ("winter", winter_json)],
    scene,
  )
}

fn expect_report(arguments: Str, lines: Str) {
  with_tool(() => {
    expect run_command(arguments) == CommandResult { stdout: "{lines}\n" }
  })
}

test "the speeds cover the whole line" with scenarios {
  expected = """
     from     to  km/h
        0   1144   160
     1145   1255    80
     1256   1340   120
     1341   8339   160
     8340   8460   120
     8461  14944   160
    14945  15055    80
    15056  20000   160
    """
  expect_report("speeds {example}", expected)
}

test "each restriction comes with its work" with scenarios {
  expected = """
    1145 to 1255 m: 80 km/h
      D1 crack at 1200 m is major (minor by size, growing), and sets this speed
        repair by 2026-12-04T02:00:00Z (overdue)
        measure 1195 to 1205 m clean
      D4 twist at 1280 m is minor, and has a milder limit here
        repair by 2027-02-05T02:00:00Z
        measure 1270 to 1290 m clean
    1256 to 1340 m: 120 km/h
      D4 twist at 1280 m is minor, and sets this speed
        repair by 2027-02-05T02:00:00Z
        measure 1270 to 1290 m clean
    8340 to 8460 m: 120 km/h
      D2 twist at 8400 m is minor (watch by size, recurring), and sets this speed
        repair by 2027-02-05T02:00:00Z
        measure 8390 to 8410 m clean
    14945 to 15055 m: 80 km/h
      D3 crack at 15000 m is major, and sets this speed
        measure 14995 to 15005 m clean
    """
  expect_report("restrictions {example}", expected)
}

test "the work is in order of deadline, and includes what restricts nothing" with scenarios {
  expected = """
    D3 crack at 15000 m is major
      measure 14995 to 15005 m clean
    D1 crack at 1200 m is major (minor by size, growing)
      repair by 2026-12-04T02:00:00Z (overdue)
      measure 1195 to 1205 m clean
    D2 twist at 8400 m is minor (watch by size, recurring)
      repair by 2027-02-05T02:00:00Z
      measure 8390 to 8410 m clean
    D4 twist at 1280 m is minor
      repair by 2027-02-05T02:00:00Z
      measure 1270 to 1290 m clean
    D5 crack at 18000 m is watch
      repair by 2027-06-05T02:00:00Z
      measure 17995 to 18005 m clean
    """
  expect_report("work {example}", expected)
}

test "a history has every finding, grade, repair and clean measurement" with scenarios {
  expected = """
    D1 crack at 1200 m is open
      2026-10-05T02:00:00Z R1: found at 1200 m, size 6
      2026-10-05T02:00:00Z R1: graded minor
      2026-11-02T02:00:00Z R2: found at 1203 m, size 7.5
      2026-12-07T02:00:00Z R3: found at 1198 m, size 9
      2026-12-07T02:00:00Z R3: graded major (minor by size, growing)
    D2 twist at 8400 m is open
      2026-10-05T02:00:00Z R1: found at 8400 m, size 4.5
      2026-10-05T02:00:00Z R1: graded minor
      2026-10-20T05:00:00Z W2: repaired
      2026-11-02T02:00:00Z R2: measured clean
      2026-12-07T02:00:00Z R3: found at 8406 m, size 3
      2026-12-07T02:00:00Z R3: graded minor (watch by size, recurring)
    D3 crack at 15000 m is waiting for a clean measurement
      2026-10-05T02:00:00Z R1: found at 15000 m, size 11
      2026-10-05T02:00:00Z R1: graded major
      2026-10-12T04:30:00Z W1: repaired
    D4 twist at 1280 m is open
      2026-12-07T02:00:00Z R3: found at 1280 m, size 4.2
      2026-12-07T02:00:00Z R3: graded minor
    D5 crack at 18000 m is open
      2026-12-07T02:00:00Z R3: found at 18000 m, size 2
    """
  expect_report("history {example}", expected)
}

test "a grade says when it's from a cluster, or higher than the latest run earns" with scenarios {
  with_tool(() => {
    write_file("crowded", winter_json.replace("18000", "1250"))
    expect run_command("work policy crowded --as-of 2026-12-08T00:00:00Z").stdout
      .contains("D4 crack at 1250 m is minor (watch by size, clustered)\n")

    write_file("winter", winter_json.replace(`"size": 9`, `"size": 1`))
    expect run_command("work {example}").stdout
      .contains("D1 crack at 1200 m is minor (watch by size, held from earlier)\n")
  })
}

test "a neighbor that could spoil the measurement is listed with its repair alone" with scenarios {
  with_tool(() => {
    write_file("policy", policy_json.replace(`"count": 3`, `"count": 9`))
    write_file("winter", winter_json.replace("18000", "15010"))
    expected = """
      14945 to 15055 m: 80 km/h
        D3 crack at 15000 m is major, and sets this speed
          measure 14995 to 15005 m clean
        D5 crack at 15010 m is watch, and could spoil the measurement
          repair by 2027-06-05T02:00:00Z
      """
    expect run_command("restrictions {example}").stdout.ends_with("{expected}\n")
  })
}

test "a cleared defect has a history, and no work" with scenarios {
  with_tool(() => {
    november = "policy autumn --as-of 2026-11-30T00:00:00Z"
    expect run_command("history {november}").stdout.contains("D2 twist at 8400 m is cleared\n")
    expect not run_command("work {november}").stdout.contains("D2")
  })
}

test "a name can't forge a line of a report" with scenarios {
  with_tool(() => {
    write_file("winter", winter_json.replace("R3", `R3\nD9`))
    expect run_command("history {example}").stdout.contains("R3\u{fffd}D9: found at 1198 m")
  })
}

test "--as-of leaves out later records" with scenarios {
  expect_report("restrictions policy autumn --as-of 2026-10-05T01:59:59Z", "No restrictions.")
  expect_report("work policy autumn --as-of 2026-10-05T01:59:59Z", "No work.")
  expect_report("history policy autumn --as-of 2026-10-05T01:59:59Z", "No defects.")
}

test "a closed line says so, and a repair isn't overdue at its deadline" with scenarios {
  with_tool(() => {
    write_file("worse", winter_json.replace(`"size": 9`, `"size": 40`))
    report = run_command("restrictions policy worse --as-of 2026-12-08T02:00:00Z").stdout
    expect report.starts_with("1143 to 1253 m: closed\n")
    expect report.contains("repair by 2026-12-08T02:00:00Z\n")
  })
}

test "a repair of nothing gets a warning" with scenarios {
  with_tool(() => {
    write_file("autumn", autumn_json.replace("8500", "8350"))
    result = run_command("speeds {example}")
    expect result.exit_code == 0
    expect result.stderr
      == "trackdefects: warning: W2: there was no twist to repair from 8300 to 8350 m\n"
  })
}

fn report_on(report: Str, records: Records, now: Moment = day(9)) -> CommandResult {
  write_file("records", json.encode(records))
  run_command("{report} policy records --as-of {now}")
}

test "a repair midway between two defects gets a warning, and both stay listed" with scenarios {
  with_tool(() => {
    records = Records {
      runs: [run_on(7, [crack(1000, 6), crack(1008, 25)])],
      repairs: [repair_on(8, 1004, 1004)],
    }

    work = """
      D2 crack at 1008 m is severe
        repair by 2026-01-11T00:00:00Z
        measure 1003 to 1013 m clean
      D1 crack at 1000 m is minor
        repair by 2026-03-09T00:00:00Z
        measure 995 to 1005 m clean
      """
    warning = "W8: the crack at 1000 m is as near as the one at 1008 m, so it counts for neither"
    expect report_on("work", records)
      == CommandResult { stdout: "{work}\n", stderr: "trackdefects: warning: {warning}\n" }
  })
}

test "only a repair that's midway leaves its nearest defects' restriction in place" with scenarios {
  with_tool(() => {
    findings = [(1000, 1008), (2000, 2008), (3000, 3000), (4000, 4008)].flat_map(
      ((minor, severe)) => [crack(minor, 6), crack(severe, 25)]
    )
    records = Records {
      runs: [run_on(1, findings), run_on(8, [])],
      repairs: [
        repair_on(2, 1003, 1005),  // It's midway.
        repair_on(3, 2005, 2005),  // It's nearer to the severe crack.
        repair_on(4, 3002, 3002),  // Both cracks are on one meter.
        repair_on(5, 4000, 4008),  // Both are in its stretch.
      ],
    }

    speeds = """
      from     to  km/h
         0    944   160
       945    952   120
       953   1063    30
      1064   1944   160
      1945   2055   120
      2056  20000   160
      """
    warning = "W2: the crack at 1000 m is as near as the one at 1008 m, so it counts for neither"
    expect report_on("speeds", records)
      == CommandResult { stdout: "{speeds}\n", stderr: "trackdefects: warning: {warning}\n" }
  })
}

test "warnings of both sorts come in the order that their repairs take effect" with scenarios {
  with_tool(() => {
    records = Records {
      runs: [run_on(1, [crack(1008, 1), crack(1000, 1)])],
      repairs: [repair_on(4, 40, 40), repair_on(2, 20, 20), repair_on(3, 1004, 1004)],
    }

    warnings = """
      trackdefects: warning: W2: there was no crack to repair from 20 to 20 m
      trackdefects: warning: W3: the crack at 1000 m is as near as the one at 1008 m, so it counts for neither
      trackdefects: warning: W4: there was no crack to repair from 40 to 40 m
      """
    expect report_on("speeds", records).stderr == "{warnings}\n"
  })
}

test "the example's cracks are told apart by size, unless the policy leaves that out"
    with scenarios {
  with_tool(() => {
    grown = [run_on(7, [crack(1000, 9)]), run_on(8, [crack(1000, 1), crack(1001, 12)])]
    restrictions = """
      945 to 1055 m: 30 km/h
        D1 crack at 1000 m is severe (major by size, growing), and sets this speed
          repair by 2026-01-12T00:00:00Z
          measure 995 to 1005 m clean
        D2 crack at 1000 m is watch, and could spoil the measurement
          repair by 2026-07-08T00:00:00Z
      """
    expect report_on("restrictions", Records { runs: grown }).stdout == "{restrictions}\n"

    drifted = Records {
      runs: [run_on(7, [crack(1000, 1), crack(1003, 25)]), run_on(8, [crack(1001, 25)])],
    }

    by_misfit = """
      from     to  km/h
         0    947   160
       948   1058    30
      1059  20000   160
      """
    expect report_on("speeds", drifted).stdout == "{by_misfit}\n"

    write_file("policy", json.encode(policy_with(none)))
    by_distance = """
      from     to  km/h
         0    944   160
       945   1055     0
      1056   1058    30
      1059  20000   160
      """
    expect report_on("speeds", drifted).stdout == "{by_distance}\n"
  })
}

test "two cracks on one meter get the same speed, whichever a run lists first" with scenarios {
  records = Records {
    runs: [
      run_on(1, [crack(1000, 6), crack(1000, 8), crack(5000, 8), crack(5000, 6)]),
      run_on(2, [crack(1000, 8), crack(1000, 8), crack(5000, 8), crack(5000, 8)]),
      run_on(3, [crack(1000, 8), crack(1000, 10), crack(5000, 10), crack(5000, 8)]),
    ],
  }

  speeds = """
    from     to  km/h
       0    944   160
     945   1055    30
    1056   4944   160
    4945   5055    30
    5056  20000   160
    """
  with_tool(() => {
    expect report_on("speeds", records) == CommandResult { stdout: "{speeds}\n" }
  })
}

fn failure(exit_code: u8, message: Str) -> CommandResult {
  CommandResult { exit_code, stderr: "trackdefects: {message}\n" }
}

test "bad input gives a message and no report" with scenarios {
  with_tool(() => {
    expect run_command("speeds policy x") == failure(2, `"x": no such file or folder`)
    expect run_command("speeds policy").exit_code == 2
    expect run_command("speeds {example} winter")
      == failure(1, "R3: another record has the same id")

    write_file("future", winter_json.replace("2026", "2926"))
    expect run_command("speeds policy future") == failure(1, "R3: its time is in the future")

    write_file("far", winter_json.replace("18000", "20001"))
    expect run_command("speeds policy far") == failure(1, "R3: 20001 m isn't on the line")

    write_file("dips", winter_json.replace("twist", "dip"))
    expect run_command("speeds policy dips") == failure(1, "R3: the policy has no kind called dip")

    write_file("half", winter_json.replace("1198", "1198.5"))
    expect run_command("speeds policy half")
      == failure(1, `half: "runs[0].findings[0].at": must be a whole number`)

    write_file("typo", winter_json.replace("runs", "run"))
    expect run_command("speeds policy typo")
      == failure(1, "typo: line 2: run isn't allowed here. Did you mean runs?")
  })
}

test "a bad size per meter refuses the policy, and is named" with scenarios {
  number = each("0", "-1", "1.0005")
  with_tool(() => {
    write_file("policy", policy_json.replace(`"size_per_meter": 1`, `"size_per_meter": ` + number))
    result = run_command("speeds {example}")
    expect result.exit_code == 1 and result.stdout.is_empty()
    expect result.stderr.contains("size_per_meter")
  })
}

test "a reader that goes away ends the tool with 141" with scenarios {
  with_tool(() => {
    process = start_command("speeds {example}")
    process.close_output()
    expect process.wait_for_exit(1m) == 141
  })
}

test "a clamp lapses after its days or at the deadline, and a later one is left out"
    with scenarios {
  records = Records {
    runs: [run_on(1, [crack(1000, 25), crack(2000, 25), crack(3000, 42)], time: hour(0))],
    clamps: [
      clamp_on(1, 1000, time: hour(5)),
      clamp_on(2, 2000, time: hour(5) + 1s),
      clamp_on(3, 3000, time: hour(5)),
      clamp_on(4, 1000, time: hour(54)),
    ],
  }

  speeds = """
    from     to  km/h
       0    944   160
     945   1055    30
    1056   1944   160
    1945   2055    80
    2056   2944   160
    2945   3055     0
    3056  20000   160
    """
  with_tool(() => {
    expect report_on("speeds", records, hour(53) + 1s) == CommandResult { stdout: "{speeds}\n" }
  })
}

test "a history has each clamp, and its failure" with scenarios {
  records = Records {
    runs: [
      run_on(1, [crack(1000, 41)], time: hour(0)),
      run_on(2, [crack(1000, 43.999)], time: hour(8)),
      run_on(3, [crack(1001, 44)], time: hour(12)),
      run_on(5, [], time: hour(96)),
    ],
    clamps: [clamp_on(1, 1000, time: hour(5)), clamp_on(2, 1000, time: hour(12))],
    repairs: [repair_on(2, 1000, 1000, time: hour(24))],
  }

  history = """
    D1 crack at 1000 m is cleared
      2026-01-01T00:00:00Z R1: found at 1000 m, size 41
      2026-01-01T00:00:00Z R1: graded critical
      2026-01-01T05:00:00Z C1: clamped until 2026-01-02T00:00:00Z
      2026-01-01T08:00:00Z R2: found at 1000 m, size 43.999
      2026-01-01T12:00:00Z R3: found at 1001 m, size 44
      2026-01-01T12:00:00Z R3: clamp failed
      2026-01-01T12:00:00Z C2: clamped until 2026-01-02T00:00:00Z
      2026-01-02T00:00:00Z W2: repaired
      2026-01-05T00:00:00Z R5: measured clean
    """
  with_tool(() => {
    expect report_on("history", records, hour(120)) == CommandResult { stdout: "{history}\n" }
  })
}

test "a cluster makes a clamp fail, and a minor crack takes none" with scenarios {
  records = Records {
    runs: [
      run_on(1, [crack(1000, 25)], time: hour(0)),
      run_on(2, [crack(1040, 1), crack(1080, 1)], time: hour(24)),
    ],
    clamps: [clamp_on(1, 1000, time: hour(5)), clamp_on(2, 1040, time: hour(24))],
  }

  history = """
    D1 crack at 1000 m is open
      2026-01-01T00:00:00Z R1: found at 1000 m, size 25
      2026-01-01T00:00:00Z R1: graded severe
      2026-01-01T05:00:00Z C1: clamped until 2026-01-03T05:00:00Z
      2026-01-02T00:00:00Z R2: graded critical (severe by size, clustered)
      2026-01-02T00:00:00Z R2: clamp failed
    D2 crack at 1040 m is open
      2026-01-02T00:00:00Z R2: found at 1040 m, size 1
      2026-01-02T00:00:00Z R2: graded minor (watch by size, clustered)
    D3 crack at 1080 m is open
      2026-01-02T00:00:00Z R2: found at 1080 m, size 1
      2026-01-02T00:00:00Z R2: graded minor (watch by size, clustered)
    """
  warning = "C2: the crack at 1040 m is minor, so the clamp doesn't count"
  with_tool(() => {
    expect report_on("history", records, hour(48))
      == CommandResult { stdout: "{history}\n", stderr: "trackdefects: warning: {warning}\n" }
  })
}

test "a new cluster fails the clamp of a critical crack, as it does a severe one's" with scenarios {
  size: Reading = each(25, 42)
  records = Records {
    runs: [
      run_on(1, [crack(1000, size)], time: hour(0)),
      run_on(2, [crack(1000, size), crack(1020, 6), crack(1040, 6)], time: hour(10)),
    ],
    clamps: [clamp_on(1, 1000, time: hour(2))],
  }

  speeds = """
    from     to  km/h
       0    944   160
     945   1055     0
    1056   1095    80
    1096  20000   160
    """
  with_tool(() => {
    expect report_on("speeds", records, hour(12)) == CommandResult { stdout: "{speeds}\n" }
  })
}

test "a critical crack that begins to count as growing loses its clamp" with scenarios {
  records = Records {
    runs: [
      run_on(1, [crack(1000, 40)], time: hour(0)),
      run_on(2, [crack(1000, 42)], time: hour(1)),
      run_on(3, [crack(1000, 43)], time: hour(10)),
    ],
    clamps: [clamp_on(1, 1000, time: hour(2))],
  }

  history = """
    D1 crack at 1000 m is open
      2026-01-01T00:00:00Z R1: found at 1000 m, size 40
      2026-01-01T00:00:00Z R1: graded critical
      2026-01-01T01:00:00Z R2: found at 1000 m, size 42
      2026-01-01T02:00:00Z C1: clamped until 2026-01-02T00:00:00Z
      2026-01-01T10:00:00Z R3: found at 1000 m, size 43
      2026-01-01T10:00:00Z R3: clamp failed
    """
  with_tool(() => {
    expect report_on("history", records, hour(12)) == CommandResult { stdout: "{history}\n" }
  })
}

test "a critical crack keeps its clamp while it's no worse than it has been" with scenarios {
  cluster = [crack(1000, 42), crack(1020, 6), crack(1040, 6)]
  more = [crack(1060, 6), crack(5000, 38), crack(5020, 6), crack(5040, 6)]
  records = Records {
    runs: [
      run_on(1, cluster[..] + [crack(5000, 42)], time: hour(0)),
      run_on(2, [crack(5000, 38)], time: hour(1)),
      run_on(3, cluster[..] + more, time: hour(10)),
    ],
    clamps: [clamp_on(1, 1000, time: hour(2)), clamp_on(2, 5000, time: hour(2))],
  }

  clamps = """
    D1 crack at 1000 m: 30 km/h until 2026-01-02T00:00:00Z, then closed
    D4 crack at 5000 m: 30 km/h until 2026-01-02T00:00:00Z, then closed
    """
  with_tool(() => {
    expect report_on("clamps", records, hour(12)) == CommandResult { stdout: "{clamps}\n" }
  })
}

test "the warnings of clamps come in order among those of repairs" with scenarios {
  records = Records {
    repairs: [repair_on(2, 20, 20), repair_on(1, 10, 10)],
    clamps: [clamp_on(3, 30), clamp_on(2, 20)],
  }

  warnings = """
    trackdefects: warning: W1: there was no crack to repair from 10 to 10 m
    trackdefects: warning: C2: there was no crack to clamp at 20 m
    trackdefects: warning: W2: there was no crack to repair from 20 to 20 m
    trackdefects: warning: C3: there was no crack to clamp at 30 m
    """
  with_tool(() => {
    expect report_on("work", records)
      == CommandResult { stdout: "No work.\n", stderr: "{warnings}\n" }
  })
}

test "a bad clamp gives a message and no report" with scenarios {
  with_tool(() => {
    expect report_on("speeds", Records { clamps: [clamp_on(1, 20_001)] })
      == failure(1, "C1: 20001 m isn't on the line")

    write_file("records", json.encode(Records { clamps: [clamp_on(400_000, 1000)] }))
    expect run_command("speeds policy records") == failure(1, "C400000: its time is in the future")

    write_file("policy", policy_json.replace(`"severe": 80, "critical": 30`, `"critical": 40`))
    result = run_command("speeds {example}")
    expect result.exit_code == 1 and result.stdout.is_empty() and result.stderr.contains("clamp")
  })
}

test "a restriction shows the clamp of each defect that has one" with scenarios {
  records = Records {
    runs: [run_on(1, [crack(1000, 42), crack(1080, 25), crack(1160, 25)], time: hour(0))],
    clamps: [clamp_on(1, 1002, time: hour(5)), clamp_on(2, 1080, time: hour(5))],
  }

  restrictions = """
    945 to 1055 m: 30 km/h
      D1 crack at 1000 m is critical, and sets this speed
        clamped for 30 km/h until 2026-01-02T00:00:00Z
        repair by 2026-01-02T00:00:00Z
        measure 995 to 1005 m clean
      D2 crack at 1080 m is severe, and has a milder limit here
        clamped for 80 km/h until 2026-01-03T05:00:00Z
        repair by 2026-01-04T00:00:00Z
        measure 1075 to 1085 m clean
    1056 to 1104 m: 80 km/h
      D2 crack at 1080 m is severe, and sets this speed
        clamped for 80 km/h until 2026-01-03T05:00:00Z
        repair by 2026-01-04T00:00:00Z
        measure 1075 to 1085 m clean
    1105 to 1215 m: 30 km/h
      D3 crack at 1160 m is severe, and sets this speed
        repair by 2026-01-04T00:00:00Z
        measure 1155 to 1165 m clean
      D2 crack at 1080 m is severe, and has a milder limit here
        clamped for 80 km/h until 2026-01-03T05:00:00Z
        repair by 2026-01-04T00:00:00Z
        measure 1075 to 1085 m clean
    """
  with_tool(() => {
    expect report_on("restrictions", records, hour(6))
      == CommandResult { stdout: "{restrictions}\n" }
  })
}

test "a neighbor that could spoil the measurement shows its clamp too" with scenarios {
  records = Records {
    runs: [run_on(1, [crack(1000, 6), crack(1008, 25)], time: hour(0))],
    clamps: [clamp_on(1, 1008, time: hour(5))],
  }

  neighbor = """
    945 to 952 m: 120 km/h
      D1 crack at 1000 m is minor, and sets this speed
        repair by 2026-03-02T00:00:00Z
        measure 995 to 1005 m clean
      D2 crack at 1008 m is severe, and could spoil the measurement
        clamped for 80 km/h until 2026-01-03T05:00:00Z
        repair by 2026-01-04T00:00:00Z
    """
  with_tool(() => {
    expect report_on("restrictions", records, hour(6)).stdout.starts_with(neighbor)
  })
}

test "the work shows a repaired defect's clamp, unless it has lapsed or failed" with scenarios {
  check = Run { ..run_on(6, [crack(3000, 1)], time: hour(120)), covered: [span(2500, 3500)] }
  records = Records {
    runs: [run_on(1, [crack(1000, 25), crack(2000, 25), crack(3000, 25)], time: hour(0)), check],
    clamps: [
      clamp_on(1, 1000, time: hour(24)),
      clamp_on(2, 2000, time: hour(0)),
      clamp_on(3, 3000, time: hour(24)),
    ],
    repairs: [repair_on(4, 1000, 3000, time: hour(72))],
  }

  work = """
    D1 crack at 1000 m is severe
      clamped for 80 km/h until it's measured
      measure 995 to 1005 m clean
    D2 crack at 2000 m is severe
      measure 1995 to 2005 m clean
    D3 crack at 3000 m is severe (watch by size, recurring, held from earlier)
      repair by 2026-01-04T00:00:00Z (overdue)
      measure 2995 to 3005 m clean
    """
  with_tool(() => {
    expect report_on("work", records, hour(216)) == CommandResult { stdout: "{work}\n" }
  })
}

test "clamps are listed soonest to lapse first, and a repaired defect's last" with scenarios {
  findings = [crack(1000, 25), crack(2000, 25), crack(3000, 42), crack(4000, 42), crack(5000, 25)]
  records = Records {
    runs: [run_on(1, findings, time: hour(0))],
    clamps: [
      clamp_on(1, 1000, time: hour(5)),
      clamp_on(2, 2000, time: hour(5)),
      clamp_on(3, 3000, time: hour(5)),
      clamp_on(4, 4000, time: hour(5)),
      clamp_on(5, 1000, time: hour(24)),
    ],
    repairs: [repair_on(2, 4000, 4000, time: hour(24))],
  }

  clamps = """
    D3 crack at 3000 m: 30 km/h until 2026-01-02T00:00:00Z, then closed
    D2 crack at 2000 m: 80 km/h until 2026-01-03T05:00:00Z, then 30 km/h
    D1 crack at 1000 m: 80 km/h until 2026-01-04T00:00:00Z, then 30 km/h
    D4 crack at 4000 m: 30 km/h until it's measured
    """
  with_tool(() => {
    expect report_on("clamps", records, hour(24)) == CommandResult { stdout: "{clamps}\n" }
  })
}

test "the clamps of repaired defects are listed by number, unless they had lapsed" with scenarios {
  records = Records {
    runs: [run_on(1, [crack(1000, 42), crack(3000, 25), crack(5000, 25)], time: hour(0))],
    clamps: [
      clamp_on(1, 3000, time: hour(2)),
      clamp_on(2, 1000, time: hour(3)),
      clamp_on(3, 5000, time: hour(3)),
    ],
    repairs: [
      repair_on(1, 3000, 3000, time: hour(8)),
      repair_on(2, 1000, 1000, time: hour(9)),
      repair_on(9, 5000, 5000, time: hour(192)),
    ],
  }

  clamps = """
    D1 crack at 1000 m: 30 km/h until it's measured
    D2 crack at 3000 m: 80 km/h until it's measured
    """
  with_tool(() => {
    expect report_on("clamps", records, hour(24 * 365)) == CommandResult { stdout: "{clamps}\n" }
  })
}

test "clamps that lapse together are listed by number" with scenarios {
  records = Records {
    runs: [run_on(1, List.filled_by(11, index => crack(11_000 - 1000 * index, 42)), time: hour(0))],
    clamps: List.filled_by(11, index => clamp_on(index, 1000 + 1000 * index, time: hour(index))),
  }

  with_tool(() => {
    report = report_on("clamps", records, hour(24)).stdout
    expect report.lines().map(line => "{line.cut(' ').0}")
      == List.filled_by(11, index => "D{index + 1}")
  })
}

test "an overdue defect's clamp has lapsed, and it takes no other" with scenarios {
  records = Records {
    runs: [run_on(1, [crack(1000, 42)], time: hour(0))],
    clamps: [clamp_on(1, 1000, time: hour(5)), clamp_on(2, 1000, time: hour(24) + 1s)],
  }

  warning = "C2: the crack at 1000 m is overdue, so the clamp doesn't count"
  with_tool(() => {
    expect report_on("clamps", records, hour(25))
      == CommandResult { stdout: "No clamps.\n", stderr: "trackdefects: warning: {warning}\n" }
  })
}

fn expect_smoothed(findings: [Finding], shortest: Int, lines: Str, clamps: [Clamp] = []) {
  records = Records { runs: [run_on(1, findings, time: hour(0))], clamps }
  with_tool(() => {
    expect report_on("speeds --shortest {shortest}", records, hour(24))
      == CommandResult { stdout: "{lines}\n" }
  })
}

test "--shortest closes a short gap, and takes in a stretch of one meter" with scenarios {
  findings = [crack(1000, 25), crack(1115, 25), crack(3000, 25), crack(3001, 6)]
  speeds = """
    from     to  km/h
       0    944   160
     945   1170    30
    1171   2944   160
    2945   3056    30
    3057  20000   160
    """
  expect_smoothed(findings, 100, speeds)
}

test "--shortest slows a gap of 99 m to its slower side, and leaves one of 100 m" with scenarios {
  findings = [
    crack(1000, 25),
    crack(1210, 12),
    crack(3000, 25),
    crack(3211, 12),
    crack(5000, 12),
    crack(5210, 25),
  ]
  speeds = """
    from     to  km/h
       0    944   160
     945   1154    30
    1155   1265    80
    1266   2944   160
    2945   3055    30
    3056   3155   160
    3156   3266    80
    3267   4944   160
    4945   5055    80
    5056   5265    30
    5266  20000   160
    """
  expect_smoothed(findings, 100, speeds)
}

test "--shortest smooths both ends of the line" with scenarios {
  findings = [crack(100, 12), crack(19900, 6)]
  speeds = """
     from     to  km/h
        0    155    80
      156  19844   160
    19845  20000   120
    """
  expect_smoothed(findings, 100, speeds)
}

test "--shortest takes the fastest first, with the new lengths" with scenarios {
  findings = [
    crack(1000, 6),
    crack(1060, 12),
    crack(1120, 25),
    crack(5000, 25),
    crack(5060, 12),
    crack(5120, 6),
  ]
  speeds = """
    from     to  km/h
       0    944   160
     945   1064    80
    1065   1175    30
    1176   4944   160
    4945   5055    30
    5056   5175    80
    5176  20000   160
    """
  expect_smoothed(findings, 100, speeds)
}

test "--shortest doesn't spread a closure along a row of minor cracks" with scenarios {
  findings = List.filled_by(69, index => crack(1250 + 250 * index, 6)) + [crack(1000, 42)]
  speeds = """
     from     to  km/h
        0    944   160
      945   1194     0
     1195  18305   120
    18306  20000   160
    """
  expect_smoothed(findings, 200, speeds)

  mirrored = """
     from     to  km/h
        0   1694   160
     1695  18805   120
    18806  19055     0
    19056  20000   160
    """
  expect_smoothed(findings.map(found => crack(20_000 - found.at, found.size)), 200, mirrored)
}

test "--shortest starts from the clamped speeds, and counts closed as 0" with scenarios {
  findings = [crack(1000, 42), crack(1150, 42), crack(3000, 42), crack(3150, 12)]
  clamps = [clamp_on(1, 1000, time: hour(0)), clamp_on(2, 3000, time: hour(0))]
  speeds = """
    from     to  km/h
       0    944   160
     945   1055    30
    1056   1205     0
    1206   2944   160
    2945   3094    30
    3095   3205    80
    3206  20000   160
    """
  expect_smoothed(findings, 100, speeds, clamps)
}

test "--shortest may be longer than the line" with scenarios {
  findings = [crack(1000, 2)]
  speeds = """
    from     to  km/h
       0  20000   160
    """
  expect_smoothed(findings, 50_000, speeds)
}

test "--shortest never opens a closed stretch, or lifts a short restriction" with scenarios {
  findings = [crack(1000, 42), crack(3000, 42)]
  clamps = [clamp_on(1, 3000, time: hour(0))]
  speeds = """
    from     to  km/h
       0    944   160
     945   1055     0
    1056   2944   160
    2945   3055    30
    3056  20000   160
    """
  expect_smoothed(findings, 200, speeds, clamps)
}

fn expect_wrong_shortest(arguments: Str) {
  with_tool(() => {
    result = run_command(arguments)
    expect result.exit_code == 2 and result.stdout.is_empty()
    expect result.stderr.lines()[0].contains("--shortest")
  })
}

test "--shortest needs a whole number that's at least 1" with scenarios {
  meters = each("0", "-1", "1.5", "1e2", "100m", "")
  expect_wrong_shortest("speeds {example} --shortest {meters}")
}

test "--shortest is a wrong argument with any other report" with scenarios {
  report = each("restrictions", "work", "history", "clamps")
  expect_wrong_shortest("{report} {example} --shortest 100")
}
