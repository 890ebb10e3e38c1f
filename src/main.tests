// Runs the real main on a simulated machine. This file tests what it refuses and how it ends, and
// src/scenes/ tests its answers, with a file for each subject.
import tasks
import server/scenarios { CommandResult, read_file, run_command, start_command }
import ./letters { Letter }
import ./scenes/answers { refused, run_drafting, run_review }
import ./scenes/inputs {
  PolicyFile, bens_draft, delivery_line, example_log, first_letter, given_a_week, log_of,
  never_warned, set_policy, utc,
}

const policy_file: [u8] = embed "../examples/policy.json"

// The machine starts with the example's two files, named "policy" and "log".
pub fn with_tool(scene: fn(), settings: [Str] = []) {
  files = [("policy", policy_file), ("log", example_log)]
  scenarios.run(main, autostart: false, settings: settings, files: files, scene)
}

test "each refusal, and its exit code" with scenarios {
  with_tool(() => {
    expect run_command("policy x") == refused(2, `"x": no such file or folder`)
    expect run_command("x log") == refused(2, `"x": no such file or folder`)
    expect run_command("policy log --rider al") == refused(1, `the log has no rider "al"`)
    expect run_command("policy -", input: "\n\{\n")
      == refused(1, "line 2 of the log: must be JSON, but ends too soon")
    expect run_command("log log").stderr.starts_with("missed-rides: the policy: ")
    expect run_command("policy log --at tomorrow").exit_code == 2
    expect run_command("--help").stdout.contains("usage")
  })
}

test "a policy whose steps fall is refused, with no review" with scenarios {
  with_tool(() => {
    set_policy(PolicyFile { suspension_days: [0, 14, 7] })
    result = run_command("policy log --json")
    expect (result.exit_code, result.stdout) == (1, "")
    expect result.stderr.contains("suspension_days")
  })
}

test "an hour of 24 is refused, with no review" with scenarios {
  with_tool(() => {
    set_policy(PolicyFile { day_start_hour: 24 })
    result = run_review(log_of([never_warned("ann")]), "01-06", "--json")
    expect (result.exit_code, result.stdout) == (1, "")
    expect result.stderr.contains("day_start_hour")
  })
}

test "a second delivery is refused" with scenarios {
  given = Letter { ..first_letter("ann"), letter: "L1", given: utc("01-07") }
  log = log_of([History { ..never_warned("ann"), letters: [given] }]) + delivery_line("L1", "01-08")
  with_tool(() => {
    expect run_review(log, "01-11", "--json")
      == refused(1, `line 8 of the log: letter "L1" has already been given`)
  })
}

test "each refusal to draft, and its exit code" with scenarios {
  out_of_range = refused(2, "--draft can't be before --at, or more than review_days after it")
  with_tool(() => {
    expect run_command("policy log --draft 2026-03-14T00:00:00Z")
      == refused(2, "--draft needs --at")
    for deliver_by in ["2026-03-10T23:59:59Z", "2026-04-10T00:00:01Z"] {
      expect run_command("policy log --at 2026-03-11T00:00:00Z --draft {deliver_by}")
        == out_of_range
    }

    expect run_drafting(log_of([never_warned("ann")]), "01-06", "02-05 00:01", "--json")
      == out_of_range
    expect run_command("policy log {bens_draft} --rider al")
      == refused(1, `the log has no rider "al"`)
  })
}

test "drafting is refused if the policy's address is null or left out" with scenarios {
  no_address = refused(1, "the policy: drafting needs appeal_to")
  with_tool(() => {
    set_policy(PolicyFile { appeal_to: none })
    expect run_command("policy - {bens_draft}", input: "") == no_address

    set_policy(PolicyFile {}, without: "appeal_to")
    expect run_drafting(log_of([never_warned("ann")]), "01-06", "01-09", "--json") == no_address
  })
}

test "a review or a draft from before the policy is in force is refused" with scenarios {
  log = log_of([given_a_week("ann", "01-07 11:00")])
  too_early = refused(1, "the policy: its in_force_from is after the time of the review")
  with_tool(() => {
    set_policy(PolicyFile { suspension_days: [7], in_force_from: utc("01-31") })
    expect run_review(log, "01-30", "--json") == too_early
    expect run_command("policy - --at 2026-01-30T23:59:59.999999Z", input: "") == too_early
    expect run_drafting(log, "01-30", "02-01", "--lines new") == too_early
    expect read_file("new") is none
    expect run_review(log, "01-31", "--json").exit_code == 0
    expect run_drafting(log, "01-31", "02-01", "--json") == CommandResult {}

    // With no --at, the review is as of now.
    set_policy(PolicyFile { in_force_from: time.parse("9026-01-31T00:00:00Z") })
    expect run_command("policy log") == too_early
  })
}

// Changes one byte of the example's log, or truncates it there.
test "a damaged log is reviewed or refused, with no panic or hang" (position: u16, new_byte: u8?) {
  var log = copy example_log
  index = Int(position) % log.size
  if new_byte is some(byte) { log[index] = byte } else { log.truncate(index) }
  policy = parse_policy(policy_file)
  now = time.parse("2026-04-11T00:00:00Z") else panic("that's a time")
  _ = tasks.isolated(limits: tasks.Limits { cpu: :total(1s), memory: 1 << 28 }, () => {
    histories = read_log(log) catch _ { return 0 }
    histories.sum(
      each => text_report(review_rider(each, policy, now), policy, zone.Zone.new_utc()).size
    )
  })
}

test "a reader that goes away ends the tool with 141" with scenarios {
  with_tool(() => {
    process = start_command("policy log")
    process.close_output()
    expect process.wait_for_exit(1m) == 141
  })
}
