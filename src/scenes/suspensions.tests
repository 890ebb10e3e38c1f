// When a letter's suspension starts and ends.
import server/scenarios
import ./answers { Answer, RuledLetter, WarningDue, after_letter, counted, dated, expect_review }
import ./answers { long_after_letter, not_counted, run_review, state }
import ./inputs {
  PolicyFile, delivery_line, first_letter, first_misses, given_a_week, log_of, misses_on,
  second_letter, set_policy, utc,
}
import ../history { History }
import ../letters { Letter }
import ../main { with_tool }
import ../samples { decided, pending }

// These are the answers on a rider whose one suspension is still to come, running or over.
fn ahead(rider: Str, from: Str, until: Str) -> Answer {
  after_letter(rider, dated("suspension_ahead", from, until), dated("suspension", from, until))
}

fn suspended(rider: Str, from: Str, until: Str) -> Answer {
  after_letter(rider, dated("suspended", from, until), dated("suspension", from, until))
}

fn served(rider: Str, from: Str, until: Str) -> Answer {
  after_letter(rider, state("warned"), dated("suspension", from, until))
}

// The rider was given a week on January 7 at 11:00, and has appealed and lost.
fn lost_appeal(rider: Str, filed: Str, lost: Str) -> History {
  appeal = decided("{rider}-1", utc(filed), utc(lost))
  History { ..given_a_week(rider, "01-07 11:00"), appeals: [appeal] }
}

// The same, with no decision yet.
fn pending_appeal(rider: Str, filed: Str) -> History {
  History { ..given_a_week(rider, "01-07 11:00"), appeals: [pending("{rider}-1", utc(filed))] }
}

test "a letter that comes early, one that comes late, and one that hasn't come" with scenarios {
  var log = delivery_line("ann-1", "01-07") + delivery_line("ben-1", "01-11")
  for rider in ["ann", "ben", "cy"] {
    sent = Letter { ..first_letter(rider), suspension_days: 7, suspension_from: utc("01-23") }
    log += log_of([History { rider, trips: first_misses(rider), letters: [sent] }])
  }

  with_tool(() => {
    set_policy(PolicyFile { suspension_days: [7] })
    expect_review(log, "01-22", [
      ahead("ann", "01-23", "01-30"),
      ahead("ben", "01-25", "02-01"),
      Answer {
        rider: "cy",
        standing: state("warning_due"),
        misses: 3,
        trips: 3,
        warning: WarningDue { trips: ["c1", "c2", "c3"], suspension_days: 7 },
        missed_trips: first_misses("cy").map(counted),
        in_post: ["cy-1"],
      },
    ])
  })
}

test "an appeal holds the rest of a suspension, and a letter that comes too late has none"
    with scenarios {
  log = log_of([
    pending_appeal("ann", "01-23 11:00"),
    lost_appeal("ben", "01-23 11:00", "02-01"),
    given_a_week("cy", "02-05 00:01"),
  ])
  the_rest = dated("suspension", "02-04", "02-09")
  with_tool(() => {
    set_policy(PolicyFile { suspension_days: [7] })
    expect_review(log, "02-06", [
      long_after_letter("ann", state("appeal_pending"), state("held")),
      long_after_letter("ben", dated("suspended", "02-04", "02-09"), the_rest),
      long_after_letter("cy", state("clear"), state("stale")),
    ])
  })
}

test "if one suspension runs into another, the standing ends with the last" with scenarios {
  later = misses_on("ann", ["01-08", "01-09", "01-10"], first: 4)
  second = Letter { ..second_letter("ann", "01-11"), given: utc("01-11"), suspension_days: 14 }
  var ann = given_a_week("ann", "01-07 11:00")
  ann.trips.extend(later)
  ann.letters.push(second)

  answer = Answer {
    rider: "ann",
    may_ride: false,
    standing: dated("suspended", "01-21 11:00", "02-08"),
    trips: 6,
    missed_trips: ann.trips.map(trip => not_counted(trip)),
    letters: [
      RuledLetter { letter: "ann-1", effect: dated("suspension", "01-21 11:00", "01-28 11:00") },
      RuledLetter { letter: "ann-2", effect: dated("suspension", "01-25", "02-08") },
    ],
  }

  with_tool(() => {
    set_policy(PolicyFile { suspension_days: [7, 14] })
    expect_review(log_of([ann]), "01-23", [answer])
  })
}

test "with no hour, a suspension starts at any time of day" with scenarios {
  log = log_of([given_a_week("ann", "01-07 11:00")])
  with_tool(() => {
    set_policy(PolicyFile { suspension_days: [7] })
    expect_review(log, "01-21 13:00", [suspended("ann", "01-21 11:00", "01-28 11:00")])
  })
}

test "letters that are given after, on and just before the hour" with scenarios {
  log = log_of([
    given_a_week("ann", "01-07 11:00"),
    given_a_week("ben", "01-07 08:00"),
    given_a_week("cy", "01-07 07:59"),
  ])
  with_tool(() => {
    set_policy(PolicyFile { suspension_days: [7], day_start_hour: 8 })
    expect_review(log, "01-21 13:00", [
      ahead("ann", "01-22 08:00", "01-29 08:00"),
      suspended("ben", "01-21 08:00", "01-28 08:00"),
      suspended("cy", "01-21 08:00", "01-28 08:00"),
    ])
  })
}

test "the first day back begins on the hour" with scenarios {
  log = log_of([given_a_week("ann", "01-07 08:01"), given_a_week("ben", "01-07 08:00")])
  with_tool(() => {
    set_policy(PolicyFile { suspension_days: [7], day_start_hour: 8 })
    expect_review(log, "01-28 08:00", [
      suspended("ann", "01-22 08:00", "01-29 08:00"),
      served("ben", "01-21 08:00", "01-28 08:00"),
    ])
  })
}

test "an announced date and a late letter both wait for midnight" with scenarios {
  log = log_of([
    given_a_week("ann", "01-07", from: "01-23 15:00"),
    given_a_week("ben", "01-10 00:30", from: "01-23"),
  ])
  with_tool(() => {
    set_policy(PolicyFile { suspension_days: [7], day_start_hour: 0 })
    expect_review(log, "01-22", [ahead("ann", "01-24", "01-31"), ahead("ben", "01-25", "02-01")])
  })
}

test "the time after a decision runs on to a service day" with scenarios {
  log = log_of([
    lost_appeal("ann", "01-11", "01-20 15:00"),
    lost_appeal("ben", "01-21 14:00", "01-23 08:00"),
  ])
  with_tool(() => {
    set_policy(PolicyFile { suspension_days: [7], day_start_hour: 8 })
    expect_review(log, "01-24", [
      ahead("ann", "01-24 08:00", "01-31 08:00"),
      ahead("ben", "01-26 08:00", "02-02 08:00"),
    ])
  })
}

test "an appeal partway through a service day, even the last or the only one" with scenarios {
  var one_day = lost_appeal("cy", "01-22 20:00", "01-23")
  one_day.letters[0].suspension_days = 1
  log = log_of([
    lost_appeal("ann", "01-28 20:00", "01-29"),
    lost_appeal("ben", "01-24 14:00", "01-26"),
    one_day,
    pending_appeal("di", "01-28 20:00"),
  ])
  with_tool(() => {
    set_policy(PolicyFile { suspension_days: [7], day_start_hour: 8 })
    expect_review(log, "01-30", [
      served("ann", "01-22 08:00", "01-28 08:00"),
      suspended("ben", "01-29 08:00", "02-02 08:00"),
      served("cy", "01-22 08:00", "01-22 08:00"),
      after_letter("di", state("appeal_pending"), state("held")),
    ])
  })
}

test "a longer notice period doesn't bring back a suspension from an earlier policy"
    with scenarios {
  log = log_of([
    given_a_week("ann", "01-07 11:00"),
    given_a_week("ben", "02-05", as_of: "01-31"),
    given_a_week("cy", "01-31 00:01", as_of: "01-30 23:59"),
  ])
  week = dated("suspension", "03-07", "03-14")
  with_tool(() => {
    set_policy(PolicyFile { suspension_days: [7], notice_days: 30, in_force_from: utc("01-31") })
    expect_review(log, "02-08", [
      long_after_letter("ann", state("warned"), state("earlier_policy")),
      long_after_letter("ben", dated("suspension_ahead", "03-07", "03-14"), week),
      long_after_letter("cy", state("warned"), state("earlier_policy")),
    ])
    expect run_review(log, "02-08", "--rider ann").stdout
      .ends_with("ann-1  given 2026-01-07 11:00 UTC  sent under an earlier policy\n")
  })
}
