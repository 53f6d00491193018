import ./samples { policy_json, sample_policy }

fn band_name(kind: Str, size: Reading) -> Text {
  policy = sample_policy()
  rules = policy.kinds.get(kind) else panic("the sample has this kind")
  policy.grades[policy.band(rules, size)].name
}

test "a band begins exactly at its reading" {
  expect band_name("crack", 0) == "watch"
  expect band_name("crack", 4.999) == "watch"
  expect band_name("crack", 5) == "minor"
  expect band_name("crack", 40) == "critical"
  expect band_name("twist", 5.5) == "major"
  expect band_name("twist", 1000) == "severe"
}

fn refusal(original: Str, changed: Str) -> Text {
  _ = json.decode_strict<Policy>(policy_json.replace(original, changed)) catch e { return "{e}" }
  "accepted"
}

test "a policy that contradicts itself is refused" {
  expect refusal(`"speed": 30`, `"speed": 90`).contains("more speed or more days")
  expect refusal(`"speed": 30,`, "").contains("more speed or more days")
  expect refusal(`"repair_days": 3`, `"repair_days": 15`).contains("more speed or more days")
  expect refusal(`"name": "watch"`, `"name": "minor"`).contains("the same name")
  expect refusal(`"severe": 7`, `"sever": 7`).contains("a grade that isn't listed")
  expect refusal(`"severe": 7`, `"severe": 5.5`).contains("bands have to rise")
  expect refusal(`"growth": 1`, `"growth": 0`).contains("growth has to be above 0")
  expect refusal(`"count": 3`, `"count": 1`).contains("at least 2 defects")
  expect refusal(`"line_speed": 160`, `"line_speed": 0`).contains("line speed")
  expect refusal(`"tolerance": 5`, `"tolerance": -5`).contains("tolerance")
}

fn with_size_per_meter(number: Str) -> Text {
  refusal(`"growth": 1`, `"growth": 1, "size_per_meter": ` + number)
}

test "a size per meter is above 0, with up to three decimals" {
  expect with_size_per_meter(each("0.001", "1", "2.5", "1000000")) == "accepted"
  expect with_size_per_meter(each("0", "-1", "0.0004", "1.0005")).contains("size_per_meter")
}
