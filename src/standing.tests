import ./letters { Letter }
import ./samples { booked, canceled, day, decided, example_policy, excused, letter_on, no_shows }
import ./samples { between, homeward, no_show, pending, ridden, rides, span, visited }
import ./trips { Outcome }

fn review_at(history: History, now: Moment) -> Review {
  review_rider(history, example_policy(), now)
}

fn standing_at(history: History, now: Moment) -> Standing { review_at(history, now).standing }

fn listed(review: Review) -> Text {
  warning = review.warning else return "no warning"
  warning.trips.map(finding => finding.booking.trip).join(" ")
}

// Two patterns, and a letter about each. The second announces days 22 to 29.
fn twice_warned(appeals: [Appeal] = []) -> History {
  History {
    rider: "ann",
    trips: no_shows([1, 2, 3, 5, 6, 7]),
    letters: [letter_on("first", 4, [1, 2, 3]), letter_on("second", 8, [5, 6, 7], 7)],
    appeals,
  }
}

test "a rider goes from clear to suspended, and back" {
  history = twice_warned()
  expect standing_at(history, day(3)) == :clear
  expect standing_at(history, day(3) + 30m) == :warning_due
  expect standing_at(history, day(4)) == :warned
  expect standing_at(history, day(8) - 1s) == :warning_due
  expect standing_at(history, day(22) - 1s) == :suspension_ahead(span(22, 29))
  expect standing_at(history, day(22)) == :suspended(span(22, 29))
  expect standing_at(history, day(29) - 1s) == :suspended(span(22, 29))
  expect standing_at(history, day(29)) == :warned
  expect standing_at(history, day(8 + 365)) == :clear
}

test "no number of misses suspends a rider who has had no letter" {
  history = History { rider: "ann", trips: no_shows([1, 2, 3, 4, 5, 6, 7, 8, 9]) }
  expect standing_at(history, day(30)) == :warning_due
  expect standing_at(history, day(99)) == :clear
}

test "a letter that hasn't been given changes no count, step or standing" {
  var history = twice_warned()
  history.letters[1] = Letter { ..history.letters[1], given: none }
  expect standing_at(history, day(23)) == :warning_due
  expect listed(review_at(history, day(23))) == "m5 m6 m7"
  expect review_at(history, day(23)).warning?.suspension_days == 7
}

test "a letter of either form is in the post from its review until it's given or lost" {
  letters = [
    Letter { ..letter_on("never", 4, []), given: none },
    Letter { ..letter_on("late", 4, []), given: day(40) },
    Letter { ..letter_on("soon", 4, []), given: day(6) },
  ]

  history = History { rider: "ann", letters }
  expect review_at(history, day(4) - 1us).in_post.is_empty()
  expect review_at(history, day(4)).in_post == ["late", "never", "soon"]
  expect review_at(history, day(6) - 1us).in_post == ["late", "never", "soon"]
  expect review_at(history, day(6)).in_post == ["late", "never"]
  expect review_at(history, day(34)).in_post == ["late", "never"]
  expect review_at(history, day(34) + 1us).in_post.is_empty()
}

test "an appeal against a letter that hasn't been given holds a suspension" {
  var history = twice_warned([decided("third", day(21), day(40))])
  history.letters.push(Letter { ..letter_on("third", 20, [], 14), given: none })
  expect standing_at(history, day(25)) == :appeal_pending
  expect standing_at(history, day(43)) == :suspended(span(43, 50))
}

test "a warning lists the misses since the last letter, in order, with the next step" {
  review = review_at(twice_warned(), day(8) - 1s)
  expect listed(review) == "m5 m6 m7"
  expect review.warning?.suspension_days == 7
  expect (review.misses, review.trips) == (3, 6)

  unsorted = History { rider: "ann", trips: no_shows([3, -30, 1, 40, 2]) + rides([1]) }
  expect listed(review_at(unsorted, day(4))) == "m1 m2 m3"
}

test "the service's failures stay in the share, and timely cancellations don't" {
  trips = no_shows([1, 2, 3]) + rides([1, 2, 3, 4, 5, 6, 7, 8, 9, 10, 11, 12])
  stranded = booked("x", day(13))
  expect standing_at(History { rider: "ann", trips: trips + [stranded] }, day(20)) == :clear
  expect standing_at(History { rider: "ann", trips: trips + [canceled(stranded, -5h)] }, day(20))
    == :warning_due
}

test "an appeal holds a suspension until after its decision" {
  history = twice_warned([decided("second", day(21), day(40))])
  expect standing_at(history, day(25)) == :appeal_pending
  expect standing_at(history, day(40)) == :suspension_ahead(span(43, 50))
  expect standing_at(history, day(43)) == :suspended(span(43, 50))
  expect standing_at(twice_warned([pending("second", day(21))]), day(9999)) == :appeal_pending
}

test "an appeal on the first day, or partway through, puts the rider back on the road" {
  expect standing_at(twice_warned([pending("second", day(22))]), day(22)) == :appeal_pending

  history = twice_warned([decided("second", day(24), day(26), granted: true)])
  expect standing_at(history, day(23)) == :suspended(span(22, 29))
  expect standing_at(history, day(24)) == :appeal_pending
  expect standing_at(history, day(26)) == :warned
}

test "an excuse that breaks the pattern lifts a suspension" {
  var history = twice_warned()
  history.trips[5] = excused(history.trips[5], after: 17 * 24h)
  expect standing_at(history, day(23)) == :suspended(span(22, 29))
  expect standing_at(history, day(24)) == :warned
}

test "a trip doesn't count while a vehicle is still at the door" {
  gave_up = canceled(booked("m3", day(3)), 20m)
  late = History { rider: "ann", trips: no_shows([1, 2]) + [visited(gave_up, 50m, 8m)] }
  expect listed(review_at(late, day(3) + 55m)) == "no warning"

  // A second vehicle is sent after a no-show, and the rider is getting in.
  var boarding = History { rider: "ann", trips: no_shows([1, 2, 3]) }
  boarding.trips[2] = visited(boarding.trips[2], 45m, 10m, boarded: true)
  expect listed(review_at(boarding, day(3) + 45m - 1s)) == "m1 m2 m3"
  expect listed(review_at(boarding, day(3) + 45m)) == "no warning"
}

test "a late vehicle clears a trip, even if its leaving is mistyped as years later" {
  var history = twice_warned()
  history.trips[5] = visited(canceled(booked("m7", day(7)), 20m), 50m, 36 * 365 * 24h)
  expect standing_at(history, day(23)) == :warned
}

// A third letter announces 14 days, which start two weeks after it's given.
fn thrice_warned(given: Int, appeals: [Appeal] = []) -> History {
  var history = twice_warned(appeals)
  history.trips += no_shows([9, 10, 11])
  history.letters.push(letter_on("third", given, [9, 10, 11], 14))
  history
}

test "suspensions that overlap aren't added up" {
  expect standing_at(thrice_warned(12), day(27)) == :suspended(span(26, 40))
  expect standing_at(thrice_warned(12), day(40)) == :warned
}

test "the end that's shown is when the rider may ride again, if another suspension follows on" {
  expect standing_at(thrice_warned(12), day(23)) == :suspended(span(22, 40))
  expect standing_at(thrice_warned(12), day(13)) == :suspension_ahead(span(22, 40))

  // The next one starts just as this one ends, or a day later.
  expect standing_at(thrice_warned(15), day(23)) == :suspended(span(22, 43))
  expect standing_at(thrice_warned(16), day(23)) == :suspended(span(22, 29))
}

test "if an appeal makes two suspensions start together, the later end is shown" {
  history = thrice_warned(12, [decided("second", day(13), day(30))])
  expect standing_at(history, day(31)) == :suspension_ahead(span(33, 47))
}

test "a rider who appeals on their last service day rides at once, and isn't suspended again" {
  policy = Policy { ..example_policy(), days_after_appeal: 0, day_start_hour: 9 }
  history = twice_warned([decided("second", day(28) + 2h, day(28) + 4h)])
  expect review_rider(history, policy, day(28) + 1h).standing == :suspended(span(22, 29))
  expect review_rider(history, policy, day(28) + 2h).standing == :appeal_pending
  for now in [day(28) + 4h, day(29), day(30)] {
    review = review_rider(history, policy, now)
    expect (review.standing, review.rulings[1].effect) == (:warned, :suspension(span(22, 28)))
  }
}

// Returns the outcome of one more trip, in the review on the day after it.
fn outcome_in(take history: History, trip: Trip, policy: Policy = example_policy()) -> Outcome? {
  history.trips.push(trip)
  review_rider(history, policy, trip.booking.opens + 24h).findings.last()?.outcome
}

test "only a miss that would be the rider's is put down to a suspension" {
  trip = booked("t", day(23))
  expect outcome_in(twice_warned(), no_show("t", day(23))) == :in_suspension
  expect outcome_in(twice_warned(), canceled(trip, -1h)) == :in_suspension
  expect outcome_in(twice_warned(), excused(no_show("t", day(23)))) == :excused
  expect outcome_in(twice_warned(), canceled(trip, -5h)) == :canceled_in_time
  expect outcome_in(twice_warned(), ridden("t", day(23))) == :ridden
  expect outcome_in(twice_warned(), trip) == :no_vehicle
}

test "the announced days apply if a letter is void or shortened, but not until it's given" {
  announcing = letter_on("second", 8, [5, 6, 7], 14)
  for (letter, outcome) in [
    (announcing, Outcome.in_suspension),
    (Letter { ..announcing, trips: [] }, Outcome.in_suspension),
    (Letter { ..announcing, as_of: day(-30) }, Outcome.in_suspension),
    (Letter { ..announcing, given: none }, Outcome.no_show),
  ] {
    var history = twice_warned()
    history.letters[1] = letter
    expect outcome_in(history, no_show("t", day(35))) == outcome
    expect outcome_in(history, no_show("t", day(36))) == :no_show
  }
}

test "a letter from an earlier policy has its announced days too, by today's notice" {
  policy = Policy { ..example_policy(), notice_days: 30, in_force_from: day(20) }
  expect outcome_in(twice_warned(), no_show("t", day(23)), policy) == :no_show
  expect outcome_in(twice_warned(), no_show("t", day(38)), policy) == :in_suspension
}

test "an appeal partway through a service day ends the announced days just then" {
  policy = Policy { ..example_policy(), day_start_hour: 9 }
  for filed in [day(24) + 6h, day(28) + 6h] {
    for appeal in [pending("second", filed), decided("second", filed, filed, granted: true)] {
      history = twice_warned([appeal])
      expect outcome_in(history, no_show("t", filed - 1us), policy) == :in_suspension
      expect outcome_in(history, no_show("t", filed), policy) == :no_show
    }
  }
}

test "like an excused trip, one in a suspension stays in the share and lets its return off" {
  var history = twice_warned()
  history.trips = [no_show("out", day(29) - 1h), homeward(no_show("back", day(29) + 3h))]
  review = review_at(history, day(30))
  expect (review.misses, review.trips) == (0, 2)
  expect review.findings[1].let_off_by == :missed("out")
}

test "a trip home that's missed in a suspension finishes its outing" {
  back = between(no_show("back", day(29) - 1h), "clinic", "home", return_of: "out")
  trips: List<Trip> = [no_show("out", day(29) - 4h), back, no_show("next", day(29) + 3h)]
  expect review_at(History { ..twice_warned(), trips }, day(30)).misses == 1
}
