// Runs the real main on a simulated machine. The tests here are of its input and exit codes. Those
// in scenarios/ share these helpers, and are of what it prints.
import json
import server/scenarios { CommandResult, run_command, start_command, write_file }
import ./track/replay { Records }
import ./track/test_helpers/samples { clamp_on, crack, day, run_on }

pub const policy_json: Str = embed "../example/policy.json"
pub const autumn_json: Str = embed "../example/autumn.json"
pub const winter_json: Str = embed "../example/winter.json"

pub const example = "policy winter autumn --as-of 2026-12-08T00:00:00Z"

pub fn with_tool(scene: fn()) {
  scenarios.run(
    main,
    autostart: false,
    files: [("policy", policy_json), ("autumn", autumn_json), ("winter", winter_json)],
    scene,
  )
}

pub fn expect_report(arguments: Str, lines: Str) {
  with_tool(() => {
    expect run_command(arguments) == CommandResult { stdout: "{lines}\n" }
  })
}

pub fn report_on(report: Str, records: Records, now: Moment = day(9)) -> CommandResult {
  write_file("records", json.encode(records))
  run_command("{report} policy records --as-of {now}")
}

fn failure(exit_code: u8, message: Str) -> CommandResult {
  CommandResult { exit_code, stderr: "trackdefects: {message}\n" }
}

test "--as-of leaves out later records" with scenarios {
  expect_report("restrictions policy autumn --as-of 2026-10-05T01:59:59Z", "No restrictions.")
  expect_report("work policy autumn --as-of 2026-10-05T01:59:59Z", "No work.")
  expect_report("history policy autumn --as-of 2026-10-05T01:59:59Z", "No defects.")
}

test "bad input gives a message and no report" with scenarios {
  with_tool(() => {
    expect run_command("speeds policy x") == failure(2, `"x": no such file or folder`)
    expect run_command("speeds policy").exit_code == 2
    expect run_command("speeds {example} winter")
      == failure(1, "R3: another record has the same id")

    write_file("future", winter_json.replace("2026", "2926"))
    expect run_command("speeds policy future") == failure(1, "R3: its time is in the future")

    write_file("far", winter_json.replace("18000", "20001"))
    expect run_command("speeds policy far") == failure(1, "R3: 20001 m isn't on the line")

    write_file("dips", winter_json.replace("twist", "dip"))
    expect run_command("speeds policy dips") == failure(1, "R3: the policy has no kind called dip")

    write_file("half", winter_json.replace("1198", "1198.5"))
    expect run_command("speeds policy half")
      == failure(1, `half: "runs[0].findings[0].at": must be a whole number`)

    write_file("typo", winter_json.replace("runs", "run"))
    expect run_command("speeds policy typo")
      == failure(1, "typo: line 2: run isn't allowed here. Did you mean runs?")
  })
}

test "a bad size per meter refuses the policy, and is named" with scenarios {
  number = each("0", "-1", "1.0005")
  with_tool(() => {
    write_file("policy", policy_json.replace(`"size_per_meter": 1`, `"size_per_meter": ` + number))
    result = run_command("speeds {example}")
    expect result.exit_code == 1 and result.stdout.is_empty()
    expect result.stderr.contains("size_per_meter")
  })
}

test "a bad clamp gives a message and no report" with scenarios {
  with_tool(() => {
    off_the_line = Records { clamps: [clamp_on(1, 20_001)] }
    beside_a_crack = Records { ..off_the_line, runs: [run_on(0, [crack(20_000, 42)])] }
    for records in [off_the_line, beside_a_crack] {
      expect report_on("speeds", records) == failure(1, "C1: 20001 m isn't on the line")
    }

    write_file("records", json.encode(Records { clamps: [clamp_on(400_000, 1000)] }))
    expect run_command("speeds policy records") == failure(1, "C400000: its time is in the future")

    write_file("policy", policy_json.replace(`"severe": 80, "critical": 30`, `"critical": 40`))
    result = run_command("speeds {example}")
    expect result.exit_code == 1 and result.stdout.is_empty() and result.stderr.contains("clamp")
  })
}

test "a reader that goes away ends the tool with 141" with scenarios {
  with_tool(() => {
    process = start_command("speeds {example}")
    process.close_output()
    expect process.wait_for_exit(1m) == 141
  })
}
