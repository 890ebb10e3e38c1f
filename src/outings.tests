// Whole outings, as the reports show them.
import json { Json }
import zone
import ./export { json_report }
import ./history { History }
import ./policy { Policy }
import ./report { text_report }
import ./samples { between, booked, canceled, day, example_policy, homeward, letter_on, no_show }
import ./samples { excused, visited }
import ./standing { Review, review_rider }
import ./trips { Name, Trip }

data PrintedReview is Json { misses: Int, trips: Int, missed_trips: List<PrintedTrip> }
data PrintedTrip { trip: Text, missed_outbound: Text?, late_outbound: Text?, counts: Bool }

fn review_of(trips: [Trip]) -> Review {
  review_rider(History { rider: "ann", trips }, example_policy(), day(25))
}

// Sums up the JSON report: the count, the share, and each miss with any trip that lets it off.
fn summary(trips: [Trip]) -> Text {
  printed = json.decode<PrintedReview>(json_report(review_of(trips), example_policy()))
  misses = printed.missed_trips.map(each => {
    var words = copy each.trip
    if each.counts { words += " counts" }
    if each.missed_outbound is some(name) { words += " after missed {name}" }
    if each.late_outbound is some(name) { words += " after late {name}" }
    words
  })

  "{printed.misses} of {printed.trips}: {misses.join(", ")}"
}

fn report_on(trips: [Trip]) -> Text {
  text_report(review_of(trips), example_policy(), zone.Zone.new_utc())
}

fn three_legs() -> List<Trip> {
  [
    no_show("m1", day(1)),
    between(no_show("m2", day(1) + 2h), "clinic", "pharmacy"),
    between(no_show("m3", day(1) + 3h), "pharmacy", "home"),
  ]
}

test "a missed outing with several stops is one miss" {
  expect summary(three_legs()) == "1 of 3: m1 counts, m2 after missed m1, m3 after missed m1"
  expect report_on(three_legs()).count("no-show, on the return of missed trip m1\n") == 2
  expect review_of(three_legs()).standing == :clear
}

test "a leg that's canceled in time after a miss stays in the share, and the trip home is let off" {
  var trips = three_legs()
  trips[1] = canceled(between(booked("m2", day(1) + 2h), "clinic", "pharmacy"), -2h)
  expect summary(trips) == "1 of 3: m1 counts, m3 after missed m1"
}

test "a letter can't rest on the legs of one outing" {
  history = History {
    rider: "ann",
    trips: three_legs(),
    letters: [letter_on("w", 3, [1, 2, 3], 7)],
  }

  review = review_rider(history, Policy { ..example_policy(), suspension_days: [7] }, day(19))
  expect (review.rulings[0].effect, review.standing) == (:unfounded, :clear)
}

test "one matching place ties two trips" {
  out = between(no_show("out", day(1)), "home", "12 Main St.")
  back = between(no_show("back", day(1) + 4h), "12 Main St", "home")
  expect summary([out, back]) == "1 of 2: out counts, back after missed out"
}

test "trips that only start alike, or only end alike, aren't tied" {
  for (from, to) in [("home", "market"), ("market", "clinic"), ("home", "clinic")] {
    other = between(no_show("other", day(1) + 5h), from, to)
    expect summary([no_show("out", day(1)), other]) == "2 of 2: out counts, other counts"
  }
}

test "an onward leg is only tied within the policy's time" {
  out = no_show("out", day(1))
  expect summary([out, between(no_show("on", day(1) + 12h), "clinic", "pharmacy")])
    == "1 of 2: out counts, on after missed out"
  expect summary([out, between(no_show("on", day(1) + 12h + 1m), "clinic", "pharmacy")])
    == "2 of 2: out counts, on counts"
}

// The rider boards a vehicle that came this long after the window opened.
fn ride(name: Str, opens: Moment, after: Duration) -> Trip {
  visited(booked(name, opens), after, 5m, boarded: true)
}

fn missed_return() -> Trip { homeward(no_show("back", day(1) + 4h)) }

test "a missed return doesn't count after a late ride out, and both reports say why" {
  trips = [ride("a1", day(1), 31m), missed_return()]
  expect summary(trips) == "0 of 2: back after late a1"
  expect json_report(review_of(trips), example_policy())
    .contains(`"outcome":"no_show","late_outbound":"a1","counts":false}`)
  expect report_on(trips).ends_with("no-show, on the return of late ride a1\n")
}

test "boarding a vehicle that's early or on time clears nothing" {
  for after in [-1m, 30m] {
    expect summary([ride("out", day(1), after), missed_return()]) == "1 of 2: back counts"
  }
}

test "of two vehicles, it's the one that the rider boarded that makes a ride late" {
  second_was_late = visited(no_show("out", day(1)), 1h, 5m, boarded: true)
  expect summary([second_was_late, missed_return()]) == "0 of 2: back after late out"

  spare_was_late = visited(ride("out", day(1), 10m), 1h, 5m)
  expect summary([spare_was_late, missed_return()]) == "1 of 2: back counts"
}

test "a return that's canceled in time after a late ride stays in the share" {
  back = canceled(homeward(booked("back", day(1) + 4h)), -3h)
  expect summary([ride("out", day(1), 31m), back]) == "0 of 2: "
}

test "a late ride lets its return off, even if its leaving is mistyped as years later" {
  for out in [booked("out", day(1)), canceled(booked("out", day(1)), -5h)] {
    expect review_of([visited(out, 1h, 36 * 365 * 24h, boarded: true), missed_return()]).misses == 0
  }
}

test "a missed trip is named before a late ride, then the first to open, then by name" {
  (late, missed) = (ride("a", day(1), 31m), booked("b", day(1) + 1h))
  for (first, other, reason) in [
    (missed, late, "missed b"),
    (booked("c", day(1)), missed, "missed c"),
    (missed, booked("c", day(1) + 1h), "missed b"),
    (ride("c", day(1) - 1h, 31m), late, "late c"),
    (late, ride("c", day(1), 31m), "late a"),
  ] {
    expect summary([first, other, missed_return()]).ends_with("back after {reason}")
    expect summary([missed_return(), other, first]).ends_with("back after {reason}")
  }
}

test "a rider who waits out the whole window isn't blamed for giving up" {
  waited = [canceled(booked("t", day(1)), 30m)]
  expect summary(waited) == "0 of 1: t"
  expect json_report(review_of(waited), example_policy()).contains(`"outcome":"no_vehicle"`)

  gave_up = [canceled(booked("t", day(1)), 29m)]
  expect summary(gave_up) == "1 of 1: t counts"
  expect json_report(review_of(gave_up), example_policy()).contains(`"outcome":"late_cancellation"`)
}

// No-shows at 07:00 out and 19:00 back, on each of the first days.
fn missed_commutes(days: Int, gives_return_of: Bool) -> List<Trip> {
  var trips = List<Trip>()
  for number in 1..=days {
    out = Name("out{number}")
    return_of: Name? = if gives_return_of { out } else { none }
    trips.push(between(no_show(out, day(number) - 2h), "home", "work"))
    trips.push(between(no_show("back{number}", day(number) + 10h), "work", "home", return_of))
  }

  trips
}

test "missed commutes are one miss a day, if each trip home names its trip out" {
  expect summary(missed_commutes(2, true))
    == "2 of 4: out1 counts, back1 after missed out1, out2 counts, back2 after missed out2"
  review = review_of(missed_commutes(20, true))
  expect (review.misses, review.trips, review.standing) == (20, 40, :warning_due)
}

test "without return_of, missed commutes make one chain" {
  expect summary(missed_commutes(2, false))
    == "1 of 4: out1 counts, back1 after missed out1, out2 after missed back1, "
      + "back2 after missed out2"
  expect review_of(missed_commutes(20, false)).misses == 1
}

// A ride to the clinic, and then `second`, which names it and ends at `to`, and a missed trip on.
fn third_leg(second: Trip, to: Str, return_of: Name? = none) -> Text {
  summary([
    ride("first", day(1), 10m),
    between(second, "clinic", to, return_of: "first"),
    between(no_show("third", day(1) + 6h), to, "market", return_of),
  ])
}

test "a trip that finishes an outing only lets off a later one that names it" {
  missed = no_show("second", day(1) + 3h)
  expect third_leg(missed, "home") == "2 of 3: second counts, third counts"
  expect third_leg(missed, " HOME") == "2 of 3: second counts, third counts"
  expect third_leg(missed, "home", "second") == "1 of 3: second counts, third after missed second"
  expect third_leg(excused(missed), "home") == "1 of 3: second, third counts"
  expect third_leg(canceled(booked("second", day(1) + 3h), -1h), "home")
    == "2 of 3: second counts, third counts"
}

test "a trip home that the service failed doesn't finish the outing" {
  home = booked("second", day(1) + 3h)
  return_of: Name? = if each(true, false) { "second" } else { none }
  for failed in [
    home,
    excused(home),
    canceled(home, -5h, :service),
    visited(home, -1m, 5m),
    visited(home, 31m, 5m),
    visited(home, 10m, 1m),
    visited(home, 10m, 99 * 24h),
  ] {
    expect third_leg(failed, "home", return_of) == "0 of 3: second, third after missed second"
  }

  late = ride("second", day(1) + 3h, 31m)
  expect third_leg(late, "home", return_of) == "0 of 3: third after late second"
}

test "a trip that names another but ends elsewhere doesn't finish the outing" {
  expect third_leg(booked("second", day(1) + 3h), "pharmacy")
    == "0 of 3: second, third after missed second"
  expect third_leg(no_show("second", day(1) + 3h), "pharmacy")
    == "1 of 3: second counts, third after missed second"
}
