// Which defect the command gives each finding to, and the speeds that follow.
import json
import server/scenarios { CommandResult, write_file }
import ../main { report_on, with_tool }
import ../track/replay { Records }
import ../track/test_helpers/samples { crack, day, policy_with, run_on }

test "the example's cracks are told apart by size, unless the policy leaves that out"
    with scenarios {
  with_tool(() => {
    grown = [run_on(7, [crack(1000, 9)]), run_on(8, [crack(1000, 1), crack(1001, 12)])]
    restrictions = """
      945 to 1055 m: 30 km/h
        D1 crack at 1000 m is severe (major by size, growing), and sets this speed
          repair by 2026-01-12T00:00:00Z
          measure 995 to 1005 m clean
        D2 crack at 1000 m is watch, and could spoil the measurement
          repair by 2026-07-08T00:00:00Z
      """
    expect report_on("restrictions", Records { runs: grown }).stdout == "{restrictions}\n"

    drifted = Records {
      runs: [run_on(7, [crack(1000, 1), crack(1003, 25)]), run_on(8, [crack(1001, 25)])],
    }

    by_misfit = """
      from     to  km/h
         0    947   160
       948   1058    30
      1059  20000   160
      """
    expect report_on("speeds", drifted).stdout == "{by_misfit}\n"

    write_file("policy", json.encode(policy_with(none)))
    by_distance = """
      from     to  km/h
         0    944   160
       945   1055     0
      1056   1058    30
      1059  20000   160
      """
    expect report_on("speeds", drifted).stdout == "{by_distance}\n"
  })
}

test "two cracks on one meter get the same speed, whichever a run lists first" with scenarios {
  records = Records {
    runs: [
      run_on(1, [crack(1000, 6), crack(1000, 8), crack(5000, 8), crack(5000, 6)]),
      run_on(2, [crack(1000, 8), crack(1000, 8), crack(5000, 8), crack(5000, 8)]),
      run_on(3, [crack(1000, 8), crack(1000, 10), crack(5000, 10), crack(5000, 8)]),
    ],
  }

  speeds = """
    from     to  km/h
       0    944   160
     945   1055    30
    1056   4944   160
    4945   5055    30
    5056  20000   160
    """
  with_tool(() => {
    expect report_on("speeds", records) == CommandResult { stdout: "{speeds}\n" }
  })
}

test "of two tied cracks that different runs found, the newer gets the larger finding"
    with scenarios {
  records = Records {
    runs: [
      run_on(1, [crack(1000, 6)], time: day(0)),
      run_on(2, [crack(1000, 8), crack(1000, 8)], time: day(1)),
      run_on(3, [crack(1000, 10), crack(1000, 8)], time: day(2)),
    ],
  }

  history = """
    D1 crack at 1000 m is open
      2026-01-01T00:00:00Z R1: found at 1000 m, size 6
      2026-01-01T00:00:00Z R1: graded minor
      2026-01-02T00:00:00Z R2: found at 1000 m, size 8
      2026-01-03T00:00:00Z R3: found at 1000 m, size 8
    D2 crack at 1000 m is open
      2026-01-02T00:00:00Z R2: found at 1000 m, size 8
      2026-01-02T00:00:00Z R2: graded minor
      2026-01-03T00:00:00Z R3: found at 1000 m, size 10
      2026-01-03T00:00:00Z R3: graded major
    """
  with_tool(() => {
    expect report_on("history", records, day(3)) == CommandResult { stdout: "{history}\n" }
  })
}
