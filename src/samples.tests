// Builds the values that the tests of several modules use.
import ./appeals { Appeal, Decision, Span }
import ./history { History }
import ./letters { Letter }
import ./policy { Days, Policy, parse_policy }
import ./trips { Booking, Cancellation, Excuse, Name, Party, Trip, Visit }

const policy_file: [u8] = embed "../examples/policy.json"

pub fn example_policy() -> Policy { parse_policy(policy_file) }

// Returns 09:00 UTC on this day, where day 1 is 1 March 2026.
pub fn day(number: Int) -> Moment { Moment.from_seconds(1_772_355_600) + (number - 1) * 24h }

pub fn span(from: Int, until: Int) -> Span { Span { from: day(from), until: day(until) } }

// A time when every sample trip is over.
pub fn long_after() -> Moment { day(9999) }

// Books a trip from home to the clinic, with a window of half an hour.
pub fn booked(name: Str, opens: Moment) -> Trip {
  Trip {
    booking: Booking {
      trip: name,
      rider: "ann",
      from: "home",
      to: "clinic",
      opens,
      closes: opens + 30m,
    },
  }
}

// In these, `after` is the time since the window opened.
pub fn visited(take trip: Trip, after: Duration, wait: Duration, boarded: Bool = false) -> Trip {
  arrived = trip.booking.opens + after
  trip.visits.push(Visit { trip: trip.booking.trip, arrived, left: arrived + wait, boarded })
  trip
}

pub fn canceled(take trip: Trip, after: Duration, by: Party = :rider) -> Trip {
  trip.cancellations.push(Cancellation {
    trip: trip.booking.trip,
    at: trip.booking.opens + after,
    by,
  })

  trip
}

pub fn excused(take trip: Trip, after: Duration = 24h) -> Trip {
  trip.excuses.push(Excuse {
    trip: trip.booking.trip,
    at: trip.booking.opens + after,
    reason: "ill",
  })

  trip
}

pub fn ridden(name: Str, opens: Moment) -> Trip { visited(booked(name, opens), 10m, 2m, true) }
pub fn no_show(name: Str, opens: Moment) -> Trip { visited(booked(name, opens), 10m, 5m) }

// Turns a trip around, so that it goes from the clinic to home.
pub fn homeward(take trip: Trip) -> Trip {
  trip.booking = Booking { ..trip.booking, from: "clinic", to: "home" }
  trip
}

pub fn between(take trip: Trip, from: Str, to: Str, return_of: Name? = none) -> Trip {
  trip.booking = Booking { ..trip.booking, from, to, return_of }
  trip
}

pub fn pending(letter: Str, filed: Moment) -> Appeal { Appeal { letter, filed } }

pub fn decided(letter: Str, filed: Moment, at: Moment, granted: Bool = false) -> Appeal {
  Appeal { letter, filed, decision: Decision { appeal: "a", at, granted } }
}

// One no-show on each of these days, named as in "m3".
pub fn no_shows(days: [Int]) -> List<Trip> { days.map(number => no_show("m{number}", day(number))) }

// One ride on each of these days, six hours after any other sample trip.
pub fn rides(days: [Int]) -> List<Trip> {
  days.map(number => ridden("r{number}", day(number) + 6h))
}

// A letter that's given on the day of its review, and lists the no-shows of these days.
pub fn letter_on(name: Str, given: Int, listed: [Int], suspension_days: Days = 0) -> Letter {
  Letter {
    letter: name,
    rider: "ann",
    as_of: day(given),
    given: day(given),
    trips: listed.map(number => Name("m{number}")),
    suspension_days,
  }
}

// She was warned on day 4, and has missed three more trips by day 8. They're out of order, and the
// last to be missed is a late cancellation.
pub fn warned(appeals: [Appeal] = []) -> History {
  gave_up = canceled(between(booked("m7", day(7)), "home", "market"), -1h)
  History {
    rider: "ann",
    trips: no_shows([6, 5, 3, 2, 1]) + [gave_up] + rides([1]),
    letters: [letter_on("first", 4, [1, 2, 3])],
    appeals,
  }
}
