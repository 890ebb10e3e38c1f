const example: [u8] = embed "../examples/policy.json"

fn example_with(before: Str, after: Str) -> Policy { parse_policy(example.replace(before, after)) }

fn refusal(before: Str, after: Str) -> Text {
  _ = example_with(before, after) catch e { return "{e}" }
  "accepted"
}

test "a pattern needs both the count and the share" {
  policy = parse_policy(example)
  expect policy.is_pattern(3, 15)
  expect not policy.is_pattern(3, 16)
  expect not policy.is_pattern(2, 2)
  expect not policy.is_pattern(0, 0)
}

test "a share is never rounded up to the threshold" {
  expect example_with(`percent": 20`, `percent": 33.33`).is_pattern(3, 9)
  expect not example_with(`percent": 20`, `percent": 33.34`).is_pattern(3, 9)
  expect not example_with(`percent": 20`, `percent": 66.67`).is_pattern(4, 6)
}

test "the last step of suspensions repeats" {
  policy = parse_policy(example)
  expect [0, 1, 2, 3, 99].map(letters => Int(policy.step_after(letters))) == [0, 7, 14, 14, 14]
}

test "a policy that can't be fair, or is mistyped, is refused" {
  expect refusal(`misses": 3`, `misses": 1`).contains("one miss isn't a pattern")
  expect refusal(`notice_days": 14`, `notice_days": 0`).contains("time for an appeal")
  expect refusal(`wait_minutes": 5`, `wait_minutes": 0`).contains("wait_minutes")
  expect refusal(`review_days": 30`, `review_days": 0`).contains("review_days")
  expect refusal(`percent": 20`, `percent": 101`).contains("min_percent")
  expect refusal("[0, 7, 14]", "[]").contains("at least one step")
  expect refusal("[0, 7, 14]", "[-1]").contains("suspension_days")
  expect refusal(`"min_misses"`, `"min_trips": 9, "min_misses"`).contains("isn't allowed here")
}

test "steps may stay level, but may not fall" {
  for steps in ["[14, 7]", "[0, 14, 7]", "[7, 0, 14]", "[0, 7, 14, 13]"] {
    expect refusal("[0, 7, 14]", steps).contains("suspension_days")
  }

  for steps in ["[7]", "[0, 0]", "[7, 7, 14]"] { expect refusal("[0, 7, 14]", steps) == "accepted" }
}

test "where to appeal may be left out, but may not be blank" {
  expect parse_policy(example).appeal_to == "Rider Services, 555-0100"
  expect example_with(",\n  \"appeal_to\": \"Rider Services, 555-0100\"", "").appeal_to is none
  expect refusal("Rider Services, 555-0100", " ").contains(`"appeal_to": can't be blank`)
}

test "the hour at which a service day begins may be left out, or be a whole one from 0 to 23" {
  expect parse_policy(example).day_start_hour is none
  for hour in [0, 8, 23] {
    expect example_with("365", "365, \"day_start_hour\": {hour}").day_start_hour == hour
  }

  for hour in ["-1", "24", "8.5", "1e30", "99999999999999999999", `"8"`] {
    expect refusal("365", "365, \"day_start_hour\": {hour}").contains("day_start_hour")
  }
}

test "the time from which a policy is in force may be left out, and has to be a time" {
  expect parse_policy(example).is_in_force(Moment.epoch() - 1h)

  policy = example_with("365", `365, "in_force_from": "1970-01-01T01:00:00+01:00"`)
  expect policy.is_in_force(Moment.epoch()) and not policy.is_in_force(Moment.epoch() - 1us)
  for since in [`"2026-01-31"`, `"soon"`, "true"] {
    expect refusal("365", "365, \"in_force_from\": {since}").contains("in_force_from")
  }
}
