import ./test_helpers/samples { policy_json, sample_policy }

fn band_name(kind: Str, size: Reading) -> Text {
  policy = sample_policy()
  rules = policy.kinds.get(kind) else panic("the sample has this kind")
  policy.grades[policy.band(rules, size)].name
}

test "a band begins exactly at its reading" {
  expect band_name("crack", 0) == "watch"
  expect band_name("crack", 4.999) == "watch"
  expect band_name("crack", 5) == "minor"
  expect band_name("crack", 40) == "critical"
  expect band_name("twist", 5.5) == "major"
  expect band_name("twist", 1000) == "severe"
}

fn refusal(original: Str, changed: Str) -> Text {
  _ = json.decode_strict<Policy>(policy_json.replace(original, changed)) catch e { return "{e}" }
  "accepted"
}

test "a policy that contradicts itself is refused" {
  expect refusal(`"speed": 30`, `"speed": 90`).contains("more speed or more days")
  expect refusal(`"speed": 30,`, "").contains("more speed or more days")
  expect refusal(`"repair_days": 3`, `"repair_days": 15`).contains("more speed or more days")
  expect refusal(`"name": "watch"`, `"name": "minor"`).contains("the same name")
  expect refusal(`"severe": 7`, `"sever": 7`).contains("a grade that isn't listed")
  expect refusal(`"severe": 7`, `"severe": 5.5`).contains("bands have to rise")
  expect refusal(`"growth": 1`, `"growth": 0`).contains("growth has to be above 0")
  expect refusal(`"count": 3`, `"count": 1`).contains("at least 2 defects")
  expect refusal(`"line_speed": 160`, `"line_speed": 0`).contains("line speed")
  expect refusal(`"tolerance": 5`, `"tolerance": -5`).contains("tolerance")
}

fn with_size_per_meter(number: Str) -> Text {
  refusal(`"growth": 1`, `"growth": 1, "size_per_meter": ` + number)
}

test "a size per meter is above 0, with up to three decimals" {
  expect with_size_per_meter(each("0.001", "1", "2.5", "1000000")) == "accepted"
  expect with_size_per_meter(each("0", "-1", "0.0004", "1.0005")).contains("size_per_meter")
}

fn with_clamp(days: Str, speeds: Str) -> Text {
  refusal(`2, "speeds": {"severe": 80, "critical": 30}`, days + `, "speeds": {` + speeds + "}")
}

test "a clamp's days are whole, and at least 1" {
  expect with_clamp(each("1", "9223372036854775807"), `"critical": 30`) == "accepted"
  expect with_clamp(each("0", "-1", "1.5", "null"), `"critical": 30`).contains("clamp")
}

test "a clamp's speed is strictly between its grade's and the line speed" {
  expect with_clamp("2", each("", `"critical": 1`, `"minor": 121`, `"minor": 159`)) == "accepted"

  outside = each(`"critical": 0`, `"severe": 29`, `"minor": 120`, `"minor": 160`, `"watch": 150`)
  expect with_clamp("2", outside).contains("the clamp's has to be between")
  expect with_clamp("2", `"sever": 80`).contains("a clamp names a grade that isn't listed")
  expect with_clamp("2", each(`"critical": -1`, `"critical": 1.5`)).contains("clamp")
}

test "with clamps in place, a worse grade allows no more than a milder one" {
  expect with_clamp("2", each(`"critical": 30`, `"critical": 80, "severe": 80`)) == "accepted"

  rising = each(`"critical": 31`, `"severe": 81`, `"severe": 50, "critical": 51`)
  expect with_clamp("2", rising).contains("with a clamp, a grade allows more speed")
}

test "a clamp with a missing or unknown field is refused" {
  expect refusal(`"days": 2, `, each("", `"day": 2, `, `"days": 2, "hours": 1, `)).contains("clamp")
  expect refusal(`, "speeds": {"severe": 80, "critical": 30}`, "").contains("clamp")
}
