// What the command's reports say of the example's records.
import server/scenarios { run_command, write_file }
import ../main { example, expect_report, policy_json, winter_json, with_tool }

test "the speeds cover the whole line" with scenarios {
  expected = """
     from     to  km/h
        0   1144   160
     1145   1255    80
     1256   1340   120
     1341   8339   160
     8340   8460   120
     8461  14944   160
    14945  15055    80
    15056  20000   160
    """
  expect_report("speeds {example}", expected)
}

test "each restriction comes with its work" with scenarios {
  expected = """
    1145 to 1255 m: 80 km/h
      D1 crack at 1200 m is major (minor by size, growing), and sets this speed
        repair by 2026-12-04T02:00:00Z (overdue)
        measure 1195 to 1205 m clean
      D4 twist at 1280 m is minor, and has a milder limit here
        repair by 2027-02-05T02:00:00Z
        measure 1270 to 1290 m clean
    1256 to 1340 m: 120 km/h
      D4 twist at 1280 m is minor, and sets this speed
        repair by 2027-02-05T02:00:00Z
        measure 1270 to 1290 m clean
    8340 to 8460 m: 120 km/h
      D2 twist at 8400 m is minor (watch by size, recurring), and sets this speed
        repair by 2027-02-05T02:00:00Z
        measure 8390 to 8410 m clean
    14945 to 15055 m: 80 km/h
      D3 crack at 15000 m is major, and sets this speed
        measure 14995 to 15005 m clean
    """
  expect_report("restrictions {example}", expected)
}

test "the work is in order of deadline, and includes what restricts nothing" with scenarios {
  expected = """
    D3 crack at 15000 m is major
      measure 14995 to 15005 m clean
    D1 crack at 1200 m is major (minor by size, growing)
      repair by 2026-12-04T02:00:00Z (overdue)
      measure 1195 to 1205 m clean
    D2 twist at 8400 m is minor (watch by size, recurring)
      repair by 2027-02-05T02:00:00Z
      measure 8390 to 8410 m clean
    D4 twist at 1280 m is minor
      repair by 2027-02-05T02:00:00Z
      measure 1270 to 1290 m clean
    D5 crack at 18000 m is watch
      repair by 2027-06-05T02:00:00Z
      measure 17995 to 18005 m clean
    """
  expect_report("work {example}", expected)
}

test "a history has every finding, grade, repair and clean measurement" with scenarios {
  expected = """
    D1 crack at 1200 m is open
      2026-10-05T02:00:00Z R1: found at 1200 m, size 6
      2026-10-05T02:00:00Z R1: graded minor
      2026-11-02T02:00:00Z R2: found at 1203 m, size 7.5
      2026-12-07T02:00:00Z R3: found at 1198 m, size 9
      2026-12-07T02:00:00Z R3: graded major (minor by size, growing)
    D2 twist at 8400 m is open
      2026-10-05T02:00:00Z R1: found at 8400 m, size 4.5
      2026-10-05T02:00:00Z R1: graded minor
      2026-10-20T05:00:00Z W2: repaired
      2026-11-02T02:00:00Z R2: measured clean
      2026-12-07T02:00:00Z R3: found at 8406 m, size 3
      2026-12-07T02:00:00Z R3: graded minor (watch by size, recurring)
    D3 crack at 15000 m is waiting for a clean measurement
      2026-10-05T02:00:00Z R1: found at 15000 m, size 11
      2026-10-05T02:00:00Z R1: graded major
      2026-10-12T04:30:00Z W1: repaired
    D4 twist at 1280 m is open
      2026-12-07T02:00:00Z R3: found at 1280 m, size 4.2
      2026-12-07T02:00:00Z R3: graded minor
    D5 crack at 18000 m is open
      2026-12-07T02:00:00Z R3: found at 18000 m, size 2
    """
  expect_report("history {example}", expected)
}

test "a grade says when it's from a cluster, or higher than the latest run earns" with scenarios {
  with_tool(() => {
    write_file("crowded", winter_json.replace("18000", "1250"))
    expect run_command("work policy crowded --as-of 2026-12-08T00:00:00Z").stdout
      .contains("D4 crack at 1250 m is minor (watch by size, clustered)\n")

    write_file("winter", winter_json.replace(`"size": 9`, `"size": 1`))
    expect run_command("work {example}").stdout
      .contains("D1 crack at 1200 m is minor (watch by size, held from earlier)\n")
  })
}

test "a neighbor that could spoil the measurement is listed with its repair alone" with scenarios {
  with_tool(() => {
    write_file("policy", policy_json.replace(`"count": 3`, `"count": 9`))
    write_file("winter", winter_json.replace("18000", "15010"))
    expected = """
      14945 to 15055 m: 80 km/h
        D3 crack at 15000 m is major, and sets this speed
          measure 14995 to 15005 m clean
        D5 crack at 15010 m is watch, and could spoil the measurement
          repair by 2027-06-05T02:00:00Z
      """
    expect run_command("restrictions {example}").stdout.ends_with("{expected}\n")
  })
}

test "a cleared defect has a history, and no work" with scenarios {
  with_tool(() => {
    november = "policy autumn --as-of 2026-11-30T00:00:00Z"
    expect run_command("history {november}").stdout.contains("D2 twist at 8400 m is cleared\n")
    expect not run_command("work {november}").stdout.contains("D2")
  })
}

test "a name can't forge a line of a report" with scenarios {
  with_tool(() => {
    write_file("winter", winter_json.replace("R3", `R3\nD9`))
    expect run_command("history {example}").stdout.contains("R3\u{fffd}D9: found at 1198 m")
  })
}

test "a closed line says so, and a repair isn't overdue at its deadline" with scenarios {
  with_tool(() => {
    write_file("worse", winter_json.replace(`"size": 9`, `"size": 40`))
    report = run_command("restrictions policy worse --as-of 2026-12-08T02:00:00Z").stdout
    expect report.starts_with("1143 to 1253 m: closed\n")
    expect report.contains("repair by 2026-12-08T02:00:00Z\n")
  })
}
