// These tests run the real main on a simulated machine.
import tasks
import server/scenarios { CommandResult, read_file, run_command, start_command, write_file }
import ./scenes/answers { refused }
import ./scenes/inputs { bens_draft, example_log }

const policy_file: [u8] = embed "../examples/policy.json"

// The machine starts with the example's two files, named "policy" and "log".
pub fn with_tool(scene: fn(), settings: [Str] = []) {
  files = [("policy", policy_file), ("log", example_log)]
  scenarios.run(main, autostart: false, settings: settings, files: files, scene)
}

test "each refusal, and its exit code" with scenarios {
  with_tool(() => {
    expect run_command("policy x") == refused(2, `"x": no such file or folder`)
    expect run_command("x log") == refused(2, `"x": no such file or folder`)
    expect run_command("policy log --rider al") == refused(1, `the log has no rider "al"`)
    expect run_command("policy -", input: "\n\{\n")
      == refused(1, "line 2 of the log: must be JSON, but ends too soon")
    expect run_command("log log").stderr.starts_with("missed-rides: the policy: ")
    expect run_command("policy log --at tomorrow").exit_code == 2
    expect run_command("--help").stdout.contains("usage")
  })
}

test "a policy whose steps fall is refused, with no review" with scenarios {
  falling = policy_file.replace("[0, 7, 14]", "[0, 14, 7]")
  files = [("policy", falling[..]), ("log", example_log)]
  scenarios.run(main, autostart: false, files: files, () => {
    result = run_command("policy log --json")
    expect (result.exit_code, result.stdout) == (1, "")
    expect result.stderr.contains("suspension_days")
  })
}

// Changes one byte of the example's log, or truncates it there.
test "a damaged log is reviewed or refused, with no panic or hang" (position: u16, new_byte: u8?) {
  var log = copy example_log
  index = Int(position) % log.size
  if new_byte is some(byte) { log[index] = byte } else { log.truncate(index) }
  policy = parse_policy(policy_file)
  now = time.parse("2026-04-11T00:00:00Z") else panic("that's a time")
  _ = tasks.isolated(limits: tasks.Limits { cpu: :total(1s), memory: 1 << 28 }, () => {
    histories = read_log(log) catch _ { return 0 }
    histories.sum(
      each => text_report(review_rider(each, policy, now), policy, zone.Zone.new_utc()).size
    )
  })
}

test "a reader that goes away ends the tool with 141" with scenarios {
  with_tool(() => {
    process = start_command("policy log")
    process.close_output()
    expect process.wait_for_exit(1m) == 141
  })
}

test "each refusal to draft, and its exit code" with scenarios {
  out_of_range = refused(2, "--draft can't be before --at, or more than review_days after it")
  with_tool(() => {
    expect run_command("policy log --draft 2026-03-14T00:00:00Z")
      == refused(2, "--draft needs --at")
    for deliver_by in ["2026-03-10T23:59:59Z", "2026-04-10T00:00:01Z"] {
      expect run_command("policy log --at 2026-03-11T00:00:00Z --draft {deliver_by}")
        == out_of_range
    }

    expect run_command("policy log {bens_draft} --rider al")
      == refused(1, `the log has no rider "al"`)

    write_file("policy", policy_file.replace(`"Rider Services, 555-0100"`, "null"))
    expect run_command("policy - {bens_draft}", input: "")
      == refused(1, "the policy: drafting needs appeal_to")
  })
}

// Next are the owner's cases for drafts and the post. Dates are in 2026, as "01-31".
fn midnight(date: Str) -> Text { "2026-{date}T00:00:00.000Z" }

// Returns the lines for a trip from home to the clinic on each date, named as in "a1".
fn trips_on(rider: Str, dates: [Str], first: Int = 1, boarded: Bool = false) -> Text {
  var lines = ""
  for at, date in dates {
    trip = "{rider[..1]}{first + at}"
    lines += "\{\"type\":\"booking\",\"trip\":\"{trip}\",\"rider\":\"{rider}\","
      + `"from":"home","to":"clinic",`
      + "\"opens\":\"2026-{date}T09:00:00Z\",\"closes\":\"2026-{date}T09:30:00Z\"\}\n"
    lines += "\{\"type\":\"visit\",\"trip\":\"{trip}\",\"arrived\":\"2026-{date}T09:10:00Z\","
      + "\"left\":\"2026-{date}T09:15:00Z\",\"boarded\":{boarded}\}\n"
  }

  lines
}

// Returns the line for a letter that lists three of the rider's trips, with these further fields.
fn letter_line(name: Str, rider: Str, as_of: Str, first: Int, fields: Str = "") -> Text {
  trips = json.encode([0, 1, 2].map(at => "{rider[..1]}{first + at}"))
  "\{\"type\":\"letter\",\"letter\":\"{name}\",\"rider\":\"{rider}\","
    + "\"as_of\":\"{midnight(as_of)}\",\"trips\":{trips}{fields}\}\n"
}

fn given(date: Str) -> Text { ",\"given\":\"{midnight(date)}\"" }

fn delivery_line(letter: Str, date: Str) -> Text {
  "\{\"type\":\"delivery\",\"letter\":\"{letter}\",\"at\":\"{midnight(date)}\"\}\n"
}

fn first_pattern(rider: Str) -> Text { trips_on(rider, ["01-02", "01-03", "01-04"]) }

fn drafting(log: Str, at: Str, deliver_by: Str, options: Str = "--json") -> CommandResult {
  run_command("policy - --at {midnight(at)} --draft {midnight(deliver_by)} {options}", input: log)
}

test "a second delivery, a time that's too late and a policy with no address are refused"
    with scenarios {
  log = first_pattern("ann")
  twice = log + letter_line("L1", "ann", "01-06", 1, given("01-07")) + delivery_line("L1", "01-08")
  with_tool(() => {
    expect run_command("policy - --at {midnight("01-11")} --json", input: twice)
      == refused(1, `line 8 of the log: letter "L1" has already been given`)
    expect run_command(
      "policy - --at {midnight("01-06")} --draft 2026-02-05T00:01:00Z --json",
      input: log,
    ) == refused(2, "--draft can't be before --at, or more than review_days after it")

    write_file(
      "policy",
      policy_file.replace(",\n  \"appeal_to\": \"Rider Services, 555-0100\"", ""),
    )
    expect drafting(log, "01-06", "01-09") == refused(1, "the policy: drafting needs appeal_to")
  })
}

// Next are the owner's cases for service days. Times are in 2026, as "01-31T08:00".
fn utc(clock: Str) -> Text { "2026-{clock}:00.000Z" }

fn policy_at_hour(hour: Int?, steps: Str = "[7]") -> List<u8> {
  field = if hour is some(number) { ", \"day_start_hour\": {number}" } else { "" }
  policy_file.replace("[0, 7, 14]", "{steps}{field}")
}

// A pattern, and a letter about it that announces a week.
fn given_a_week(rider: Str, given_at: Str, from: Str? = none) -> Text {
  date = if from is some(clock) { ",\"suspension_from\":\"{utc(clock)}\"" } else { "" }
  fields = ",\"given\":\"{utc(given_at)}\",\"suspension_days\":7{date}"
  first_pattern(rider) + letter_line("{rider}-1", rider, "01-06", 1, fields)
}

test "an hour of 24 is refused, with no review" with scenarios {
  with_tool(() => {
    write_file("policy", policy_at_hour(24, "[0, 7, 14]"))
    result = run_command("policy - --at {midnight("01-06")} --json", input: first_pattern("ann"))
    expect (result.exit_code, result.stdout) == (1, "")
    expect result.stderr.contains("day_start_hour")
  })
}

fn json_review(log: Str, now: Str) -> CommandResult {
  run_command("policy - --at {midnight(now)} --json", input: log)
}

// Returns the policy with these steps, in force from January 31.
fn changed_policy(steps: Str = "[7]") -> List<u8> {
  policy_file.replace("[0, 7, 14]", "{steps}, \"in_force_from\": \"2026-01-31T00:00:00Z\"")
}

test "a review or a draft from before the policy is in force is refused" with scenarios {
  log = given_a_week("ann", "01-07T11:00")
  too_early = refused(1, "the policy: its in_force_from is after the time of the review")
  with_tool(() => {
    write_file("policy", changed_policy())
    expect json_review(log, "01-30") == too_early
    expect run_command("policy - --at 2026-01-30T23:59:59.999999Z", input: "") == too_early
    expect drafting(log, "01-30", "02-01", "--lines new") == too_early
    expect read_file("new") is none
    expect json_review(log, "01-31").exit_code == 0
    expect drafting(log, "01-31", "02-01") == CommandResult {}

    // With no --at, the review is as of now.
    write_file("policy", changed_policy().replace("2026", "9026"))
    expect run_command("policy log") == too_early
  })
}
