// How `speeds --shortest` smooths the speeds.
import server/scenarios { CommandResult, run_command }
import ../main { example, report_on, with_tool }
import ../track/records { Clamp, Finding }
import ../track/replay { Records }
import ../track/test_helpers/samples { clamp_on, crack, hour, run_on }

fn expect_smoothed(findings: [Finding], shortest: Int, lines: Str, clamps: [Clamp] = []) {
  records = Records { runs: [run_on(1, findings, time: hour(0))], clamps }
  with_tool(() => {
    expect report_on("speeds --shortest {shortest}", records, hour(24))
      == CommandResult { stdout: "{lines}\n" }
  })
}

test "--shortest closes a short gap, and takes in a stretch of one meter" with scenarios {
  findings = [crack(1000, 25), crack(1115, 25), crack(3000, 25), crack(3001, 6)]
  speeds = """
    from     to  km/h
       0    944   160
     945   1170    30
    1171   2944   160
    2945   3056    30
    3057  20000   160
    """
  expect_smoothed(findings, 100, speeds)
}

test "--shortest slows a gap of 99 m to its slower side, and leaves one of 100 m" with scenarios {
  findings = [
    crack(1000, 25),
    crack(1210, 12),
    crack(3000, 25),
    crack(3211, 12),
    crack(5000, 12),
    crack(5210, 25),
  ]
  speeds = """
    from     to  km/h
       0    944   160
     945   1154    30
    1155   1265    80
    1266   2944   160
    2945   3055    30
    3056   3155   160
    3156   3266    80
    3267   4944   160
    4945   5055    80
    5056   5265    30
    5266  20000   160
    """
  expect_smoothed(findings, 100, speeds)
}

test "--shortest smooths both ends of the line" with scenarios {
  findings = [crack(100, 12), crack(19900, 6)]
  speeds = """
     from     to  km/h
        0    155    80
      156  19844   160
    19845  20000   120
    """
  expect_smoothed(findings, 100, speeds)
}

test "--shortest takes the fastest first, with the new lengths" with scenarios {
  findings = [
    crack(1000, 6),
    crack(1060, 12),
    crack(1120, 25),
    crack(5000, 25),
    crack(5060, 12),
    crack(5120, 6),
  ]
  speeds = """
    from     to  km/h
       0    944   160
     945   1064    80
    1065   1175    30
    1176   4944   160
    4945   5055    30
    5056   5175    80
    5176  20000   160
    """
  expect_smoothed(findings, 100, speeds)
}

test "--shortest doesn't spread a closure along a row of minor cracks" with scenarios {
  findings = List.filled_by(69, index => crack(1250 + 250 * index, 6)) + [crack(1000, 42)]
  speeds = """
     from     to  km/h
        0    944   160
      945   1194     0
     1195  18305   120
    18306  20000   160
    """
  expect_smoothed(findings, 200, speeds)

  mirrored = """
     from     to  km/h
        0   1694   160
     1695  18805   120
    18806  19055     0
    19056  20000   160
    """
  expect_smoothed(findings.map(found => crack(20_000 - found.at, found.size)), 200, mirrored)
}

test "--shortest starts from the clamped speeds, and counts closed as 0" with scenarios {
  findings = [crack(1000, 42), crack(1150, 42), crack(3000, 42), crack(3150, 12)]
  clamps = [clamp_on(1, 1000, time: hour(0)), clamp_on(2, 3000, time: hour(0))]
  speeds = """
    from     to  km/h
       0    944   160
     945   1055    30
    1056   1205     0
    1206   2944   160
    2945   3094    30
    3095   3205    80
    3206  20000   160
    """
  expect_smoothed(findings, 100, speeds, clamps)
}

test "--shortest may be longer than the line" with scenarios {
  findings = [crack(1000, 2)]
  speeds = """
    from     to  km/h
       0  20000   160
    """
  expect_smoothed(findings, 50_000, speeds)
}

test "--shortest never opens a closed stretch, or lifts a short restriction" with scenarios {
  findings = [crack(1000, 42), crack(3000, 42)]
  clamps = [clamp_on(1, 3000, time: hour(0))]
  speeds = """
    from     to  km/h
       0    944   160
     945   1055     0
    1056   2944   160
    2945   3055    30
    3056  20000   160
    """
  expect_smoothed(findings, 200, speeds, clamps)
}

test "--shortest leaves a lone closure and a lone restriction as they are" with scenarios {
  speeds = """
    from     to  km/h
       0    944   160
     945   1055     0
    1056   2944   160
    2945   3055   120
    3056  20000   160
    """
  expect_smoothed([crack(1000, 42), crack(3000, 6)], 200, speeds)
}

fn expect_wrong_shortest(arguments: Str) {
  with_tool(() => {
    result = run_command(arguments)
    expect result.exit_code == 2 and result.stdout.is_empty()
    expect result.stderr.lines()[0].contains("--shortest")
  })
}

test "--shortest needs a whole number that's at least 1" with scenarios {
  meters = each("0", "-1", "1.5", "1e2", "100m", "")
  expect_wrong_shortest("speeds {example} --shortest {meters}")
}

test "--shortest is a wrong argument with any other report" with scenarios {
  report = each("restrictions", "work", "history", "clamps")
  expect_wrong_shortest("{report} {example} --shortest 100")
}
