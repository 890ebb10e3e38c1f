// These tests run the real main on a simulated machine.
import tasks
import server/scenarios { CommandResult, run_command, start_command, write_file }

const policy_file: [u8] = embed "../examples/policy.json"
const log_file: [u8] = embed "../examples/log.jsonl"
const report_file: [u8] = embed "../examples/report.txt"
const letter_file: [u8] = embed "../examples/letter.txt"

fn with_tool(scene: fn(), settings: [Str] = []) {
  files = [("policy", policy_file), ("log", log_file)]
  scenarios.run(main, autostart: false, settings: settings, files: files, scene)
}

fn refused(exit_code: u8, message: Str) -> CommandResult {
  CommandResult { exit_code, stderr: "missed-rides: {message}\n" }
}

fn heading(arguments: Str) -> Text {
  run_command("policy log {arguments}").stdout.lines().get(2) else "no heading"
}

test "the example's report, from a file or from standard input" with scenarios {
  expected = CommandResult { stdout: report_file.utf8_lossy() }
  with_tool(() => {
    expect run_command("policy log --at 2026-03-31T12:00:00Z") == expected
    expect run_command("policy - --at 2026-03-31T12:00:00Z", input: log_file) == expected
  })
}

test "one rider's standing over time" with scenarios {
  with_tool(() => {
    expect heading("--rider ben --at 2026-02-12T00:00:00Z")
      == "ben: may ride, with a letter on record"
    expect heading("--rider ben --at 2026-04-08T00:00:00Z")
      == "ben: may ride, but will be suspended from 2026-04-10 12:00 UTC until 2026-04-17 12:00 UTC"
    expect heading("--rider ben --at 2026-04-11T00:00:00Z")
      == "ben: suspended until 2026-04-17 12:00 UTC"
    expect run_command("policy log --rider ben --at 2026-03-11T12:00:00Z").stdout
      .contains("and may announce a suspension of up to 7 days:\n    b4 ")
  })
}

// Returns the report's last line on ben, after this change to the example's log.
fn last_letter_after(before: Str, after: Str) -> Text {
  log = log_file.replace(before, after)
  report = run_command("policy - --rider ben --at 2026-04-12T00:00:00Z", input: log).stdout
  report.lines().last()?.trim() else "no report"
}

test "the report says why a letter is void" with scenarios {
  with_tool(() => {
    expect last_letter_after(`"granted":false`, `"granted":true`)
      == "L2  given 2026-03-13 12:00 UTC  overturned on appeal"
    expect last_letter_after(`"given":"2026-03-13`, `"given":"2026-04-11`)
      == "L2  given 2026-04-11 12:00 UTC  void, since it came too long after its review"
    expect last_letter_after(`["b4","b5","b6"]`, `["b4","b5"]`)
      == "L2  given 2026-03-13 12:00 UTC  void, since its trips don't make a pattern"
  })
}

test "times are shown in the local zone" with scenarios {
  with_tool(settings: ["TZ=JST-9"], scene: () => {
    expect heading("--rider ben --at 2026-04-11T00:00:00Z")
      == "ben: suspended until 2026-04-17 21:00 JST"
  })
}

test "a name from the log can't forge a line of the report" with scenarios {
  log = log_file.replace(`"ann"`, `"ann\nben"`).replace(`"market"`, `"\u001b[2J"`)
  with_tool(() => {
    report = run_command("policy - --at 2026-03-31T12:00:00Z", input: log).stdout
    expect report.lines().size == report_file.utf8_lossy().lines().size
    expect not report.has(27)
  })
}

test "each refusal, and its exit code" with scenarios {
  with_tool(() => {
    expect run_command("policy x") == refused(2, `"x": no such file or folder`)
    expect run_command("x log") == refused(2, `"x": no such file or folder`)
    expect run_command("policy log --rider al") == refused(1, `the log has no rider "al"`)
    expect run_command("policy -", input: "\n\{\n")
      == refused(1, "line 2 of the log: must be JSON, but ends too soon")
    expect run_command("log log").stderr.starts_with("missed-rides: the policy: ")
    expect run_command("policy log --at tomorrow").exit_code == 2
    expect run_command("--help").stdout.contains("usage")
  })
}

test "a policy whose steps fall is refused, with no review" with scenarios {
  falling = policy_file.replace("[0, 7, 14]", "[0, 14, 7]")
  files = [("policy", falling[..]), ("log", log_file)]
  scenarios.run(main, autostart: false, files: files, () => {
    result = run_command("policy log --json")
    expect (result.exit_code, result.stdout) == (1, "")
    expect result.stderr.contains("suspension_days")
  })
}

// Changes one byte of the example's log, or truncates it there.
test "a damaged log is reviewed or refused, with no panic or hang" (position: u16, new_byte: u8?) {
  var log = copy log_file
  index = Int(position) % log.size
  if new_byte is some(byte) { log[index] = byte } else { log.truncate(index) }
  policy = parse_policy(policy_file)
  now = time.parse("2026-04-11T00:00:00Z") else panic("that's a time")
  _ = tasks.isolated(limits: tasks.Limits { cpu: :total(1s), memory: 1 << 28 }, () => {
    histories = read_log(log) catch _ { return 0 }
    histories.sum(
      each => text_report(review_rider(each, policy, now), policy, zone.Zone.new_utc()).size
    )
  })
}

test "a reader that goes away ends the tool with 141" with scenarios {
  with_tool(() => {
    process = start_command("policy log")
    process.close_output()
    expect process.wait_for_exit(1m) == 141
  })
}

test "JSON has a line for each rider" with scenarios {
  with_tool(() => {
    lines = run_command("policy log --json --at 2026-03-31T12:00:00Z").stdout
    expect lines.lines().size == 3
    expect lines.starts_with(
      `{"rider":"ann","as_of":"2026-03-31T12:00:00.000Z","may_ride":true,`
        + `"standing":{"type":"warning_due"},"misses":3,"trips":7,`
        + `"warning":{"trips":["a1","a4","a7"],"suspension_days":0},"missed_trips":[`
    )
    expect lines.contains(
      `{"trip":"a2","from":"clinic","to":"home","opens":"2026-03-02T13:00:00.000Z",`
        + `"closes":"2026-03-02T13:30:00.000Z","outcome":"no_show","missed_outbound":"a1",`
        + `"counts":false}`
    )
    expect lines.count(`"counts":true`) == 4
  })
}

test "JSON says when a rider may not ride" with scenarios {
  span = `"from":"2026-04-10T12:00:00.000Z","until":"2026-04-17T12:00:00.000Z"`
  with_tool(() => {
    expect run_command("policy log --json --rider ben --at 2026-04-11T12:00:00Z").stdout
      == `{"rider":"ben","as_of":"2026-04-11T12:00:00.000Z","may_ride":false,`
        + `"standing":{"type":"suspended",`
        + span
        + `},"misses":0,"trips":0,"missed_trips":[],`
        + `"letters":[{"letter":"L1","effect":{"type":"warning"}},`
        + `{"letter":"L2","effect":{"type":"suspension",`
        + span
        + "\}\}]\}\n"
  })
}

test "both reports end with any letters that are in the post" with scenarios {
  with_tool(() => {
    arguments = "policy log --rider ben --at 2026-03-12T00:00:00Z"
    expect run_command("{arguments} --json").stdout
      .ends_with(`"letters":[{"letter":"L1","effect":{"type":"warning"}}],"in_post":["L2"]}` + "\n")
    expect run_command(arguments).stdout.ends_with(
      "  Letters:\n    L1  given 2026-02-11 12:00 UTC  a warning alone\n    L2  in the post\n"
    )
  })
}

const bens_draft = "--at 2026-03-11T00:00:00Z --draft 2026-03-14T00:00:00Z"

test "the example's letter, as a page and as a line for the log" with scenarios {
  line = `{"type":"letter","letter":"ben-1","rider":"ben","as_of":"2026-03-11T00:00:00.000Z",`
    + `"trips":["b4","b5","b6"],"suspension_days":7,"suspension_from":"2026-03-28T00:00:00.000Z"}`
  with_tool(() => {
    expect run_command("policy log {bens_draft}")
      == CommandResult { stdout: letter_file.utf8_lossy() }
    expect run_command("policy log {bens_draft} --json") == CommandResult { stdout: line + "\n" }
    expect run_command("policy log {bens_draft} --rider ann") == CommandResult {}
  })
}

test "a letter isn't drafted again once its line is in the log" with scenarios {
  with_tool(() => {
    log = concat([log_file, run_command("policy log {bens_draft} --json").stdout])
    expect run_command("policy - {bens_draft}", input: log) == CommandResult {}
  })
}

test "pages are in order of name and in local time, with a form feed between" with scenarios {
  log = log_file.utf8_lossy()
    .lines()
    .filter(line => not line.contains("L2") and not line.contains("A1"))
    .join("\n")
  with_tool(settings: ["TZ=JST-9"], scene: () => {
    printed =
      run_command("policy - --at 2026-03-31T12:00:00Z --draft 2026-04-01T20:00:00Z", input: log)
    pages = printed.stdout.split('\u{c}').list()
    expect pages.map(page => page.cut('\n').0).join(", ") == "Letter ann-1, Letter ben-1"
    expect pages[0].contains("a1  2026-03-02 18:00 JST  home to clinic  no-show")
    expect pages[1].contains("from 2026-04-16 05:00 JST until 2026-04-23 05:00 JST")
  })
}

test "each refusal to draft, and its exit code" with scenarios {
  out_of_range = refused(2, "--draft can't be before --at, or more than review_days after it")
  with_tool(() => {
    expect run_command("policy log --draft 2026-03-14T00:00:00Z")
      == refused(2, "--draft needs --at")
    for deliver_by in ["2026-03-10T23:59:59Z", "2026-04-10T00:00:01Z"] {
      expect run_command("policy log --at 2026-03-11T00:00:00Z --draft {deliver_by}")
        == out_of_range
    }

    expect run_command("policy log {bens_draft} --rider al")
      == refused(1, `the log has no rider "al"`)

    write_file("policy", policy_file.replace(`"Rider Services, 555-0100"`, "null"))
    expect run_command("policy - {bens_draft}", input: "")
      == refused(1, "the policy: drafting needs appeal_to")
  })
}
