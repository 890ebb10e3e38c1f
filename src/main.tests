// These tests run the real main on a simulated machine.
import tasks
import server/scenarios { CommandResult, read_file, run_command, start_command, write_file }
import ./scenes/answers { refused }
import ./scenes/inputs { bens_draft, example_log }

const policy_file: [u8] = embed "../examples/policy.json"
const report_file: [u8] = embed "../examples/report.txt"

// The machine starts with the example's two files, named "policy" and "log".
pub fn with_tool(scene: fn(), settings: [Str] = []) {
  files = [("policy", policy_file), ("log", example_log)]
  scenarios.run(main, autostart: false, settings: settings, files: files, scene)
}

fn heading(arguments: Str) -> Text {
  run_command("policy log {arguments}").stdout.lines().get(2) else "no heading"
}

test "the example's report, from a file or from standard input" with scenarios {
  expected = CommandResult { stdout: report_file.utf8_lossy() }
  with_tool(() => {
    expect run_command("policy log --at 2026-03-31T12:00:00Z") == expected
    expect run_command("policy - --at 2026-03-31T12:00:00Z", input: example_log) == expected
  })
}

test "one rider's standing over time" with scenarios {
  with_tool(() => {
    expect heading("--rider ben --at 2026-02-12T00:00:00Z")
      == "ben: may ride, with a letter on record"
    expect heading("--rider ben --at 2026-04-08T00:00:00Z")
      == "ben: may ride, but will be suspended from 2026-04-10 12:00 UTC until 2026-04-17 12:00 UTC"
    expect heading("--rider ben --at 2026-04-11T00:00:00Z")
      == "ben: suspended until 2026-04-17 12:00 UTC"
    expect run_command("policy log --rider ben --at 2026-03-11T12:00:00Z").stdout
      .contains("and may announce a suspension of up to 7 days:\n    b4 ")
  })
}

// Returns the report's last line on ben, after this change to the example's log.
fn last_letter_after(before: Str, after: Str) -> Text {
  log = example_log.replace(before, after)
  report = run_command("policy - --rider ben --at 2026-04-12T00:00:00Z", input: log).stdout
  report.lines().last()?.trim() else "no report"
}

test "the report says why a letter is void" with scenarios {
  with_tool(() => {
    expect last_letter_after(`"granted":false`, `"granted":true`)
      == "L2  given 2026-03-13 12:00 UTC  overturned on appeal"
    expect last_letter_after(`"given":"2026-03-13`, `"given":"2026-04-11`)
      == "L2  given 2026-04-11 12:00 UTC  void, since it came too long after its review"
    expect last_letter_after(`["b4","b5","b6"]`, `["b4","b5"]`)
      == "L2  given 2026-03-13 12:00 UTC  void, since its trips don't make a pattern"
  })
}

test "times are shown in the local zone" with scenarios {
  with_tool(settings: ["TZ=JST-9"], scene: () => {
    expect heading("--rider ben --at 2026-04-11T00:00:00Z")
      == "ben: suspended until 2026-04-17 21:00 JST"
  })
}

test "a name from the log can't forge a line of the report" with scenarios {
  log = example_log.replace(`"ann"`, `"ann\nben"`).replace(`"market"`, `"\u001b[2J"`)
  with_tool(() => {
    report = run_command("policy - --at 2026-03-31T12:00:00Z", input: log).stdout
    expect report.lines().size == report_file.utf8_lossy().lines().size
    expect not report.has(27)
  })
}

test "each refusal, and its exit code" with scenarios {
  with_tool(() => {
    expect run_command("policy x") == refused(2, `"x": no such file or folder`)
    expect run_command("x log") == refused(2, `"x": no such file or folder`)
    expect run_command("policy log --rider al") == refused(1, `the log has no rider "al"`)
    expect run_command("policy -", input: "\n\{\n")
      == refused(1, "line 2 of the log: must be JSON, but ends too soon")
    expect run_command("log log").stderr.starts_with("missed-rides: the policy: ")
    expect run_command("policy log --at tomorrow").exit_code == 2
    expect run_command("--help").stdout.contains("usage")
  })
}

test "a policy whose steps fall is refused, with no review" with scenarios {
  falling = policy_file.replace("[0, 7, 14]", "[0, 14, 7]")
  files = [("policy", falling[..]), ("log", example_log)]
  scenarios.run(main, autostart: false, files: files, () => {
    result = run_command("policy log --json")
    expect (result.exit_code, result.stdout) == (1, "")
    expect result.stderr.contains("suspension_days")
  })
}

// Changes one byte of the example's log, or truncates it there.
test "a damaged log is reviewed or refused, with no panic or hang" (position: u16, new_byte: u8?) {
  var log = copy example_log
  index = Int(position) % log.size
  if new_byte is some(byte) { log[index] = byte } else { log.truncate(index) }
  policy = parse_policy(policy_file)
  now = time.parse("2026-04-11T00:00:00Z") else panic("that's a time")
  _ = tasks.isolated(limits: tasks.Limits { cpu: :total(1s), memory: 1 << 28 }, () => {
    histories = read_log(log) catch _ { return 0 }
    histories.sum(
      each => text_report(review_rider(each, policy, now), policy, zone.Zone.new_utc()).size
    )
  })
}

test "a reader that goes away ends the tool with 141" with scenarios {
  with_tool(() => {
    process = start_command("policy log")
    process.close_output()
    expect process.wait_for_exit(1m) == 141
  })
}

test "JSON has a line for each rider" with scenarios {
  with_tool(() => {
    lines = run_command("policy log --json --at 2026-03-31T12:00:00Z").stdout
    expect lines.lines().size == 3
    expect lines.starts_with(
      `{"rider":"ann","as_of":"2026-03-31T12:00:00.000Z","may_ride":true,`
        + `"standing":{"type":"warning_due"},"misses":3,"trips":7,`
        + `"warning":{"trips":["a1","a4","a7"],"suspension_days":0},"missed_trips":[`
    )
    expect lines.contains(
      `{"trip":"a2","from":"clinic","to":"home","opens":"2026-03-02T13:00:00.000Z",`
        + `"closes":"2026-03-02T13:30:00.000Z","outcome":"no_show","missed_outbound":"a1",`
        + `"counts":false}`
    )
    expect lines.count(`"counts":true`) == 4
  })
}

test "JSON says when a rider may not ride" with scenarios {
  span = `"from":"2026-04-10T12:00:00.000Z","until":"2026-04-17T12:00:00.000Z"`
  with_tool(() => {
    expect run_command("policy log --json --rider ben --at 2026-04-11T12:00:00Z").stdout
      == `{"rider":"ben","as_of":"2026-04-11T12:00:00.000Z","may_ride":false,`
        + `"standing":{"type":"suspended",`
        + span
        + `},"misses":0,"trips":0,"missed_trips":[],`
        + `"letters":[{"letter":"L1","effect":{"type":"warning"}},`
        + `{"letter":"L2","effect":{"type":"suspension",`
        + span
        + "\}\}]\}\n"
  })
}

test "both reports end with any letters that are in the post" with scenarios {
  with_tool(() => {
    arguments = "policy log --rider ben --at 2026-03-12T00:00:00Z"
    expect run_command("{arguments} --json").stdout
      .ends_with(`"letters":[{"letter":"L1","effect":{"type":"warning"}}],"in_post":["L2"]}` + "\n")
    expect run_command(arguments).stdout.ends_with(
      "  Letters:\n    L1  given 2026-02-11 12:00 UTC  a warning alone\n    L2  in the post\n"
    )
  })
}

test "each refusal to draft, and its exit code" with scenarios {
  out_of_range = refused(2, "--draft can't be before --at, or more than review_days after it")
  with_tool(() => {
    expect run_command("policy log --draft 2026-03-14T00:00:00Z")
      == refused(2, "--draft needs --at")
    for deliver_by in ["2026-03-10T23:59:59Z", "2026-04-10T00:00:01Z"] {
      expect run_command("policy log --at 2026-03-11T00:00:00Z --draft {deliver_by}")
        == out_of_range
    }

    expect run_command("policy log {bens_draft} --rider al")
      == refused(1, `the log has no rider "al"`)

    write_file("policy", policy_file.replace(`"Rider Services, 555-0100"`, "null"))
    expect run_command("policy - {bens_draft}", input: "")
      == refused(1, "the policy: drafting needs appeal_to")
  })
}

// Next are the owner's cases for drafts and the post. Dates are in 2026, as "01-31".
fn midnight(date: Str) -> Text { "2026-{date}T00:00:00.000Z" }

// Returns the lines for a trip from home to the clinic on each date, named as in "a1".
fn trips_on(rider: Str, dates: [Str], first: Int = 1, boarded: Bool = false) -> Text {
  var lines = ""
  for at, date in dates {
    trip = "{rider[..1]}{first + at}"
    lines += "\{\"type\":\"booking\",\"trip\":\"{trip}\",\"rider\":\"{rider}\","
      + `"from":"home","to":"clinic",`
      + "\"opens\":\"2026-{date}T09:00:00Z\",\"closes\":\"2026-{date}T09:30:00Z\"\}\n"
    lines += "\{\"type\":\"visit\",\"trip\":\"{trip}\",\"arrived\":\"2026-{date}T09:10:00Z\","
      + "\"left\":\"2026-{date}T09:15:00Z\",\"boarded\":{boarded}\}\n"
  }

  lines
}

// Returns the line for a letter that lists three of the rider's trips, with these further fields.
fn letter_line(name: Str, rider: Str, as_of: Str, first: Int, fields: Str = "") -> Text {
  trips = json.encode([0, 1, 2].map(at => "{rider[..1]}{first + at}"))
  "\{\"type\":\"letter\",\"letter\":\"{name}\",\"rider\":\"{rider}\","
    + "\"as_of\":\"{midnight(as_of)}\",\"trips\":{trips}{fields}\}\n"
}

fn given(date: Str) -> Text { ",\"given\":\"{midnight(date)}\"" }

fn delivery_line(letter: Str, date: Str) -> Text {
  "\{\"type\":\"delivery\",\"letter\":\"{letter}\",\"at\":\"{midnight(date)}\"\}\n"
}

fn first_pattern(rider: Str) -> Text { trips_on(rider, ["01-02", "01-03", "01-04"]) }

fn drafting(log: Str, at: Str, deliver_by: Str, options: Str = "--json") -> CommandResult {
  run_command("policy - --at {midnight(at)} --draft {midnight(deliver_by)} {options}", input: log)
}

test "a second delivery, a time that's too late and a policy with no address are refused"
    with scenarios {
  log = first_pattern("ann")
  twice = log + letter_line("L1", "ann", "01-06", 1, given("01-07")) + delivery_line("L1", "01-08")
  with_tool(() => {
    expect run_command("policy - --at {midnight("01-11")} --json", input: twice)
      == refused(1, `line 8 of the log: letter "L1" has already been given`)
    expect run_command(
      "policy - --at {midnight("01-06")} --draft 2026-02-05T00:01:00Z --json",
      input: log,
    ) == refused(2, "--draft can't be before --at, or more than review_days after it")

    write_file(
      "policy",
      policy_file.replace(",\n  \"appeal_to\": \"Rider Services, 555-0100\"", ""),
    )
    expect drafting(log, "01-06", "01-09") == refused(1, "the policy: drafting needs appeal_to")
  })
}

// Next are the owner's cases for service days. Times are in 2026, as "01-31T08:00".
fn utc(clock: Str) -> Text { "2026-{clock}:00.000Z" }

fn policy_at_hour(hour: Int?, steps: Str = "[7]") -> List<u8> {
  field = if hour is some(number) { ", \"day_start_hour\": {number}" } else { "" }
  policy_file.replace("[0, 7, 14]", "{steps}{field}")
}

// A pattern, and a letter about it that announces a week.
fn given_a_week(rider: Str, given_at: Str, from: Str? = none) -> Text {
  date = if from is some(clock) { ",\"suspension_from\":\"{utc(clock)}\"" } else { "" }
  fields = ",\"given\":\"{utc(given_at)}\",\"suspension_days\":7{date}"
  first_pattern(rider) + letter_line("{rider}-1", rider, "01-06", 1, fields)
}

test "an hour of 24 is refused, with no review" with scenarios {
  with_tool(() => {
    write_file("policy", policy_at_hour(24, "[0, 7, 14]"))
    result = run_command("policy - --at {midnight("01-06")} --json", input: first_pattern("ann"))
    expect (result.exit_code, result.stdout) == (1, "")
    expect result.stderr.contains("day_start_hour")
  })
}

test "the report and the page keep to the hour in UTC when the clocks change" with scenarios {
  dates = "from 2026-03-05 03:00 EST until 2026-03-12 04:00 EDT"
  with_tool(settings: ["TZ=EST5EDT,M3.2.0,M11.1.0"], scene: () => {
    write_file("policy", policy_at_hour(8))
    log = given_a_week("ann", "01-07T11:00", from: "03-04T11:00")
    report = run_command("policy - --at {midnight("03-01")}", input: log).stdout
    expect report.contains("ann: may ride, but will be suspended {dates}\n")
    expect report.ends_with("suspension {dates}\n")
    expect drafting(first_pattern("ann").replace("-01-", "-02-"), "02-06", "02-19", "").stdout
      .contains("suspended for 7 days,\n{dates}.\n")
  })
}

fn json_review(log: Str, now: Str) -> CommandResult {
  run_command("policy - --at {midnight(now)} --json", input: log)
}

// Returns the policy with these steps, in force from January 31.
fn changed_policy(steps: Str = "[7]") -> List<u8> {
  policy_file.replace("[0, 7, 14]", "{steps}, \"in_force_from\": \"2026-01-31T00:00:00Z\"")
}

test "a review or a draft from before the policy is in force is refused" with scenarios {
  log = given_a_week("ann", "01-07T11:00")
  too_early = refused(1, "the policy: its in_force_from is after the time of the review")
  with_tool(() => {
    write_file("policy", changed_policy())
    expect json_review(log, "01-30") == too_early
    expect run_command("policy - --at 2026-01-30T23:59:59.999999Z", input: "") == too_early
    expect drafting(log, "01-30", "02-01", "--lines new") == too_early
    expect read_file("new") is none
    expect json_review(log, "01-31").exit_code == 0
    expect drafting(log, "01-31", "02-01") == CommandResult {}

    // With no --at, the review is as of now.
    write_file("policy", changed_policy().replace("2026", "9026"))
    expect run_command("policy log") == too_early
  })
}
