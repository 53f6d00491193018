// What the command makes of repairs, and how it warns of them.
import json
import server/scenarios { CommandResult, run_command, write_file }
import ../main { autumn_json, example, report_on, with_tool }
import ../track/replay { Records }
import ../track/samples { crack, repair_on, run_on }

test "a repair of nothing gets a warning" with scenarios {
  with_tool(() => {
    write_file("autumn", autumn_json.replace("8500", "8350"))
    result = run_command("speeds {example}")
    expect result.exit_code == 0
    expect result.stderr
      == "trackdefects: warning: W2: there was no twist to repair from 8300 to 8350 m\n"
  })
}

test "a repair midway between two defects gets a warning, and both stay listed" with scenarios {
  with_tool(() => {
    records = Records {
      runs: [run_on(7, [crack(1000, 6), crack(1008, 25)])],
      repairs: [repair_on(8, 1004, 1004)],
    }

    work = """
      D2 crack at 1008 m is severe
        repair by 2026-01-11T00:00:00Z
        measure 1003 to 1013 m clean
      D1 crack at 1000 m is minor
        repair by 2026-03-09T00:00:00Z
        measure 995 to 1005 m clean
      """
    warning = "W8: the crack at 1000 m is as near as the one at 1008 m, so it counts for neither"
    expect report_on("work", records)
      == CommandResult { stdout: "{work}\n", stderr: "trackdefects: warning: {warning}\n" }
  })
}

test "only a repair that's midway leaves its nearest defects' restriction in place" with scenarios {
  with_tool(() => {
    findings = [(1000, 1008), (2000, 2008), (3000, 3000), (4000, 4008)].flat_map(
      ((minor, severe)) => [crack(minor, 6), crack(severe, 25)]
    )
    records = Records {
      runs: [run_on(1, findings), run_on(8, [])],
      repairs: [
        repair_on(2, 1003, 1005),  // It's midway.
        repair_on(3, 2005, 2005),  // It's nearer to the severe crack.
        repair_on(4, 3002, 3002),  // Both cracks are on one meter.
        repair_on(5, 4000, 4008),  // Both are in its stretch.
      ],
    }

    speeds = """
      from     to  km/h
         0    944   160
       945    952   120
       953   1063    30
      1064   1944   160
      1945   2055   120
      2056  20000   160
      """
    warning = "W2: the crack at 1000 m is as near as the one at 1008 m, so it counts for neither"
    expect report_on("speeds", records)
      == CommandResult { stdout: "{speeds}\n", stderr: "trackdefects: warning: {warning}\n" }
  })
}

test "warnings of both sorts come in the order that their repairs take effect" with scenarios {
  with_tool(() => {
    records = Records {
      runs: [run_on(1, [crack(1008, 1), crack(1000, 1)])],
      repairs: [repair_on(4, 40, 40), repair_on(2, 20, 20), repair_on(3, 1004, 1004)],
    }

    warnings = """
      trackdefects: warning: W2: there was no crack to repair from 20 to 20 m
      trackdefects: warning: W3: the crack at 1000 m is as near as the one at 1008 m, so it counts for neither
      trackdefects: warning: W4: there was no crack to repair from 40 to 40 m
      """
    expect report_on("speeds", records).stderr == "{warnings}\n"
  })
}
