// The report for people, and the JSON report.
import server/scenarios { CommandResult, run_command }
import ./answers { run_drafting, run_review }
import ./inputs {
  PolicyFile, example_log, example_rider, given_a_week, log_of, misses_on, set_policy, utc,
}
import ../history { History }
import ../main { with_tool }
import ../samples { decided, homeward, no_show }

const example_report: [u8] = embed "../../examples/report.txt"

test "the example's report, from a file or from standard input" with scenarios {
  expected = CommandResult { stdout: example_report.utf8_lossy() }
  with_tool(() => {
    expect run_command("policy log --at 2026-03-31T12:00:00Z") == expected
    expect run_command("policy - --at 2026-03-31T12:00:00Z", input: example_log) == expected
  })
}

test "the report says why each miss doesn't count, and leaves out seconds" with scenarios {
  var out = no_show("a4", utc("01-12 09:00") + 45s)
  out.booking.closes = utc("01-12 09:30")
  var ann = given_a_week("ann", "01-07 11:00")
  ann.letters[0].given = utc("01-07 11:00") + 45s
  ann.trips += [out, homeward(no_show("a5", utc("01-12 13:00"))), no_show("a6", utc("01-22 09:00"))]
  report = """
    Review as of 2026-01-23T00:00:00.000Z

    ann: suspended until 2026-01-28 11:00 UTC
      Misses that count since the last letter: 1. Trips in the period: 6.
      Counted, with no pattern:
        a4  2026-01-12 09:00 UTC  home to clinic  no-show
      Not counted:
        a1  2026-01-02 09:00 UTC  home to clinic  no-show, before the last letter
        a2  2026-01-03 09:00 UTC  home to clinic  no-show, before the last letter
        a3  2026-01-04 09:00 UTC  home to clinic  no-show, before the last letter
        a5  2026-01-12 13:00 UTC  clinic to home  no-show, on the return of missed trip a4
        a6  2026-01-22 09:00 UTC  home to clinic  during an announced suspension
      Letters:
        ann-1  given 2026-01-07 11:00 UTC  suspension from 2026-01-21 11:00 UTC until 2026-01-28 11:00 UTC

    """
  with_tool(() => {
    set_policy(PolicyFile { suspension_days: [7] })
    expect run_review(log_of([ann]), "01-23") == CommandResult { stdout: report }
  })
}

fn heading(arguments: Str) -> Text {
  run_command("policy log {arguments}").stdout.lines().get(2) else "no heading"
}

test "one rider's standing over time" with scenarios {
  with_tool(() => {
    expect heading("--rider ben --at 2026-02-12T00:00:00Z")
      == "ben: may ride, with a letter on record"
    expect heading("--rider ben --at 2026-04-08T00:00:00Z")
      == "ben: may ride, but will be suspended from 2026-04-10 12:00 UTC until 2026-04-17 12:00 UTC"
    expect heading("--rider ben --at 2026-04-11T00:00:00Z")
      == "ben: suspended until 2026-04-17 12:00 UTC"
    expect run_command("policy log --rider ben --at 2026-03-11T12:00:00Z").stdout
      .contains("and may announce a suspension of up to 7 days:\n    b4 ")
  })
}

fn last_letter_of(history: History) -> Text {
  run_review(log_of([history]), "04-12").stdout.lines().last()?.trim() else "no report"
}

test "the report says why a letter is void" with scenarios {
  var won = example_rider("ben"), late = example_rider("ben"), short = example_rider("ben")
  won.appeals = [decided("L2", utc("03-20 15:00"), utc("04-07 12:00"), granted: true)]
  late.letters[1].given = utc("04-11 12:00")
  short.letters[1].trips = ["b4", "b5"]
  with_tool(() => {
    expect last_letter_of(won) == "L2  given 2026-03-13 12:00 UTC  overturned on appeal"
    expect last_letter_of(late)
      == "L2  given 2026-04-11 12:00 UTC  void, since it came too long after its review"
    expect last_letter_of(short)
      == "L2  given 2026-03-13 12:00 UTC  void, since its trips don't make a pattern"
  })
}

test "a name from the log can't forge a line of the report" with scenarios {
  var forger = History { ..example_rider("ann"), rider: "ann\nben" }
  for edit trip in forger.trips {
    if trip.booking.to == "market" { trip.booking.to = "\u{1b}[2J" }
  }

  log = log_of([forger, example_rider("ben"), example_rider("cy")])
  with_tool(() => {
    report = run_review(log, "03-31 12:00").stdout
    expect report.lines().size == example_report.utf8_lossy().lines().size
    expect not report.has(27)
  })
}

test "times are shown in the local zone" with scenarios {
  with_tool(settings: ["TZ=JST-9"], scene: () => {
    expect heading("--rider ben --at 2026-04-11T00:00:00Z")
      == "ben: suspended until 2026-04-17 21:00 JST"
  })
}

test "the report and the page keep to the hour in UTC when the clocks change" with scenarios {
  given = log_of([given_a_week("ann", "01-07 11:00", from: "03-04 11:00")])
  due = log_of([History { rider: "ann", trips: misses_on("ann", ["02-02", "02-03", "02-04"]) }])
  dates = "from 2026-03-05 03:00 EST until 2026-03-12 04:00 EDT"
  with_tool(settings: ["TZ=EST5EDT,M3.2.0,M11.1.0"], scene: () => {
    set_policy(PolicyFile { suspension_days: [7], day_start_hour: 8 })
    report = run_review(given, "03-01").stdout
    expect report.contains("ann: may ride, but will be suspended {dates}\n")
    expect report.ends_with("suspension {dates}\n")
    expect run_drafting(due, "02-06", "02-19").stdout.contains("suspended for 7 days,\n{dates}.\n")
  })
}

test "JSON has a line for each rider" with scenarios {
  with_tool(() => {
    lines = run_command("policy log --json --at 2026-03-31T12:00:00Z").stdout
    expect lines.lines().size == 3
    expect lines.starts_with(
      `{"rider":"ann","as_of":"2026-03-31T12:00:00.000Z","may_ride":true,`
        + `"standing":{"type":"warning_due"},"misses":3,"trips":7,`
        + `"warning":{"trips":["a1","a4","a7"],"suspension_days":0},"missed_trips":[`
    )
    expect lines.contains(
      `{"trip":"a2","from":"clinic","to":"home","opens":"2026-03-02T13:00:00.000Z",`
        + `"closes":"2026-03-02T13:30:00.000Z","outcome":"no_show","missed_outbound":"a1",`
        + `"counts":false}`
    )
    expect lines.count(`"counts":true`) == 4
  })
}

test "JSON says when a rider may not ride" with scenarios {
  span = `"from":"2026-04-10T12:00:00.000Z","until":"2026-04-17T12:00:00.000Z"`
  with_tool(() => {
    expect run_command("policy log --json --rider ben --at 2026-04-11T12:00:00Z").stdout
      == `{"rider":"ben","as_of":"2026-04-11T12:00:00.000Z","may_ride":false,`
        + `"standing":{"type":"suspended",`
        + span
        + `},"misses":0,"trips":0,"missed_trips":[],`
        + `"letters":[{"letter":"L1","effect":{"type":"warning"}},`
        + `{"letter":"L2","effect":{"type":"suspension",`
        + span
        + "\}\}]\}\n"
  })
}

test "both reports end with any letters that are in the post" with scenarios {
  with_tool(() => {
    arguments = "policy log --rider ben --at 2026-03-12T00:00:00Z"
    expect run_command("{arguments} --json").stdout
      .ends_with(`"letters":[{"letter":"L1","effect":{"type":"warning"}}],"in_post":["L2"]}` + "\n")
    expect run_command(arguments).stdout.ends_with(
      "  Letters:\n    L1  given 2026-02-11 12:00 UTC  a warning alone\n    L2  in the post\n"
    )
  })
}
