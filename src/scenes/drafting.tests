// Who gets a drafted letter, and what its line for the log says.
import server/scenarios { CommandResult, run_command }
import ./answers { expect_drafts }
import ./inputs {
  PolicyFile, bens_draft, example_log, first_letter, first_misses, given_a_week, log_of, misses_on,
  second_letter, set_policy, utc, warned_by,
}
import ../history { History }
import ../letters { Letter }
import ../main { with_tool }
import ../samples { decided, homeward, no_show, pending, ridden }

fn three_misses(rider: Str) -> History {
  History { rider, trips: misses_on(rider, ["01-12", "01-13", "01-14"]) }
}

test "the example's letter, as a line for the log" with scenarios {
  line = `{"type":"letter","letter":"ben-1","rider":"ben","as_of":"2026-03-11T00:00:00.000Z",`
    + `"trips":["b4","b5","b6"],"suspension_days":7,"suspension_from":"2026-03-28T00:00:00.000Z"}`
  with_tool(() => {
    expect run_command("policy log {bens_draft} --json") == CommandResult { stdout: line + "\n" }
  })
}

test "a letter isn't drafted again once its line is in the log" with scenarios {
  with_tool(() => {
    log = concat([example_log, run_command("policy log {bens_draft} --json").stdout])
    expect run_command("policy - {bens_draft}", input: log) == CommandResult {}
  })
}

test "a letter in the post stops a draft, and a lost one doesn't" with scenarios {
  february: List<Str> = ["02-01", "02-02", "02-03"]
  log = log_of([
    History {
      rider: "ann",
      trips: first_misses("ann") + misses_on("ann", february, first: 4),
      letters: [first_letter("ann", "01-06")],
    },
    History {
      rider: "ben",
      trips: first_misses("ben") + misses_on("ben", february, first: 4),
      letters: [first_letter("ben", "01-05 23:59")],
    },
    History {
      rider: "cy",
      trips: misses_on("cy", february),
      letters: [Letter { ..first_letter("cy", "02-04"), letter: "L1", given: utc("02-06") }],
    },
  ])
  with_tool(() => expect_drafts(log, "02-05", "03-07", [second_letter("ben", "02-05")]))
}

test "each rider with a warning due gets a letter, at their own step" with scenarios {
  var ann = three_misses("ann")
  ann.trips.push(homeward(no_show("a4", utc("01-12 13:00"))))
  cy = History {
    rider: "cy",
    trips: [no_show("c1", utc("01-12 09:00")), ridden("c2", utc("01-13 09:00"))],
  }

  with_tool(() => {
    expect_drafts(log_of([ann, warned_by("ben-1", "ben"), cy]), "01-16", "01-19", [
      first_letter("ann", "01-16"),
      Letter { ..second_letter("ben"), suspension_days: 7, suspension_from: utc("02-02") },
    ])
  })
}

test "a letter from an earlier policy raises a draft's step" with scenarios {
  var ann = given_a_week("ann", "01-07 11:00")
  ann.trips += misses_on("ann", ["02-01", "02-02", "02-03"], first: 4)
  with_tool(() => {
    set_policy(PolicyFile { suspension_days: [7, 14], in_force_from: utc("01-31") })
    expect_drafts(log_of([ann]), "02-05", "02-08", [
      Letter {
        ..second_letter("ann", "02-05"),
        suspension_days: 14,
        suspension_from: utc("02-22"),
      },
    ])
  })
}

test "one rider's draft avoids the others' names, and her record has lapsed by delivery"
    with scenarios {
  log = log_of([warned_by("ann-3", "ann"), warned_by("ann-1", "ben")])
  with_tool(() => {
    set_policy(PolicyFile { record_days: 12 })
    expect_drafts(log, "01-16", "01-19", [second_letter("ann")], options: "--rider ann")
  })
}

test "a pending appeal leaves out a draft's dates, and a recent decision puts them back"
    with scenarios {
  log = log_of([
    History { ..warned_by("L1", "ann"), appeals: [pending("L1", utc("01-08"))] },
    History { ..warned_by("L2", "ben"), appeals: [decided("L2", utc("01-08"), utc("01-15"))] },
  ])
  with_tool(() => {
    set_policy(PolicyFile { notice_days: 2, days_after_appeal: 5 })
    expect_drafts(log, "01-16", "01-16", [
      Letter { ..second_letter("ann"), letter: "ann-1", suspension_days: 7 },
      Letter {
        ..second_letter("ben"),
        letter: "ben-1",
        suspension_days: 7,
        suspension_from: utc("01-20"),
      },
    ])
  })
}

test "a draft's line starts on the hour, and a warning alone has no date" with scenarios {
  log = log_of([warned_by("ann-1", "ann"), three_misses("ben")])
  with_tool(() => {
    set_policy(PolicyFile { day_start_hour: 8 })
    expect_drafts(log, "01-16", "01-19 17:00", [
      Letter { ..second_letter("ann"), suspension_days: 7, suspension_from: utc("02-03 08:00") },
      first_letter("ben", "01-16"),
    ])
  })
}

test "a recent decision puts a draft's date back to a service day" with scenarios {
  lost = decided("ann-1", utc("01-08"), utc("01-15 23:30"))
  log = log_of([History { ..warned_by("ann-1", "ann"), appeals: [lost] }])
  with_tool(() => {
    set_policy(PolicyFile { notice_days: 2, days_after_appeal: 5, day_start_hour: 23 })
    expect_drafts(log, "01-16", "01-16", [
      Letter { ..second_letter("ann"), suspension_days: 7, suspension_from: utc("01-21 23:00") },
    ])
  })
}
