// Which missed trips count, and the reasons that are given for the rest.
import server/scenarios { CommandResult }
import ./answers {
  Answer, MissedTrip, after_letter, counted, dated, expect_review, not_counted, run_drafting,
  run_review, state,
}
import ./inputs { PolicyFile, given_a_week, log_of, misses_on, set_policy, utc }
import ../history { History }
import ../main { with_tool }
import ../samples { between, booked, canceled, decided, excused, no_show, ridden, visited }
import ../trips { Trip }

test "each fault of the service is named, and a vehicle at either end of the window isn't one"
    with scenarios {
  early = visited(booked("a1", utc("01-02 09:00")), -1m, 20m)
  late = visited(booked("a2", utc("01-03 09:00")), 31m, 5m)
  hasty = visited(booked("a3", utc("01-04 09:00")), 10m, 4m)
  called_off = canceled(booked("a4", utc("01-05 09:00")), -24h, :service)
  at_opening = visited(booked("a5", utc("01-06 09:00")), 0m, 5m)
  at_closing = visited(booked("a6", utc("01-07 09:00")), 30m, 5m)
  waiting = visited(booked("a7", utc("01-08 09:00")), 29m, 10m)
  trips: List<Trip> = [early, late, hasty, called_off, at_opening, at_closing, waiting]
  answer = Answer {
    rider: "ann",
    standing: state("clear"),
    misses: 2,
    trips: 7,
    missed_trips: [
      not_counted(early, "vehicle_early"),
      not_counted(late, "vehicle_late"),
      not_counted(hasty, "left_too_soon"),
      not_counted(called_off, "canceled_by_service"),
      counted(at_opening),
      counted(at_closing),
      not_counted(waiting, "vehicle_waiting"),
    ],
  }

  with_tool(() => expect_review(log_of([History { rider: "ann", trips }]), "01-08 09:35", [answer]))
}

// The rider is suspended from January 21 at 11:00 until the 28th, and has these further trips.
fn with_week_off(rider: Str, trips: [Trip]) -> History {
  var history = given_a_week(rider, "01-07 11:00")
  history.trips.extend(trips)
  history
}

fn in_suspension(trip: Trip) -> MissedTrip { not_counted(trip, "in_suspension") }

test "trips don't count from the start of a suspension until its end" with scenarios {
  anns = [
    canceled(booked("a4", utc("01-22 09:00")), -1h),
    canceled(booked("a5", utc("01-23 09:00")), -1h),
    canceled(booked("a6", utc("01-24 09:00")), -1h),
  ]
  bens = [no_show("b4", utc("01-21 10:45")), no_show("b5", utc("01-28 11:00"))]
  cys = [no_show("c4", utc("01-21 11:00")), no_show("c5", utc("01-28 10:45"))]
  log = log_of([with_week_off("ann", anns), with_week_off("ben", bens), with_week_off("cy", cys)])

  week = dated("suspension", "01-21 11:00", "01-28 11:00")
  with_tool(() => {
    set_policy(PolicyFile { suspension_days: [7, 14] })
    expect_review(log, "01-29", [
      after_letter("ann", state("warned"), week).and_missed(anns.map(in_suspension)),
      after_letter("ben", state("warned"), week).and_missed(bens.map(counted)),
      after_letter("cy", state("warned"), week).and_missed(cys.map(in_suspension)),
    ])
    expect run_review(log, "01-29").stdout
      .contains("a4  2026-01-22 09:00 UTC  home to clinic  during an announced suspension\n")
    expect run_drafting(log, "01-29", "01-30", "--json") == CommandResult {}
  })
}

test "they still don't count once an appeal or an excuse has lifted it" with scenarios {
  anns = misses_on("ann", ["01-22", "01-23", "01-24"], first: 4)
  during_appeal = no_show("a7", utc("01-26 09:00"))
  won = decided("ann-1", utc("01-25 11:00"), utc("01-26 11:00"), granted: true)
  ann = History { ..with_week_off("ann", anns + [during_appeal]), appeals: [won] }

  bens = misses_on("ben", ["01-22", "01-23", "01-24"], first: 4)
  var ben = with_week_off("ben", bens)
  ben.trips[0] = excused(ben.trips[0], after: utc("01-27") - ben.trips[0].booking.opens)

  on_ann = after_letter("ann", state("clear"), state("overturned"))
    .and_missed(anns.map(in_suspension) + [counted(during_appeal)])
  var on_ben =
    after_letter("ben", state("clear"), state("unfounded")).and_missed(bens.map(in_suspension))
  on_ben.missed_trips[0].outcome = "excused"
  with_tool(() => {
    set_policy(PolicyFile { suspension_days: [7, 14] })
    expect_review(log_of([ann, ben]), "01-28", [on_ann, on_ben])
  })
}

// The rider rides to the clinic, is due to go home at 12:00, and misses a pickup there at 14:00.
fn out_home_and_on(rider: Str, trip_home: Trip) -> History {
  out = ridden("{rider[..1]}1", utc("01-02 09:00"))
  home = between(trip_home, "clinic", "home", return_of: out.booking.trip)
  on = between(no_show("{rider[..1]}3", utc("01-02 14:00")), "home", "market")
  History { rider, trips: [out, home, on] }
}

test "a ride home that's late or never comes lets the next pickup off, and a no-show doesn't"
    with scenarios {
  noon = utc("01-02 12:00")
  ann = out_home_and_on("ann", visited(booked("a2", noon), 150m, 5m, boarded: true))
  ben = out_home_and_on("ben", booked("b2", noon))
  cy = out_home_and_on("cy", no_show("c2", noon))
  with_tool(() => {
    expect_review(log_of([ann, ben, cy]), "01-06", [
      Answer {
        rider: "ann",
        standing: state("clear"),
        trips: 3,
        missed_trips: [MissedTrip { ..not_counted(ann.trips[2]), late_outbound: "a2" }],
      },
      Answer {
        rider: "ben",
        standing: state("clear"),
        trips: 3,
        missed_trips: [
          not_counted(ben.trips[1], "no_vehicle"),
          MissedTrip { ..not_counted(ben.trips[2]), missed_outbound: "b2" },
        ],
      },
      Answer {
        rider: "cy",
        standing: state("clear"),
        misses: 2,
        trips: 3,
        missed_trips: cy.trips[1..].map(counted),
      },
    ])
  })
}
