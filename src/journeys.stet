// Ties the later trips of an outing to the earlier ones, so that missing it counts at most once.
import unicode
import ./appeals { Span }
import ./policy { Policy }
import ./rules { follows_by_places, goes_home }
import ./trips { Booking, Name, Outcome, Trip }

// An earlier trip that lets the rider off a later one. Either it was missed, which left them with
// no use for the later one, or it picked them up late, which made their day slip.
pub type LetOff = missed(Name) | late(Name)

// The verdict on one trip, in the light of the rider's other trips and announced suspensions.
pub data Finding { booking: Booking, outcome: Outcome, let_off_by: LetOff? = none }

pub fn Finding.counts(self) -> Bool { @outcome.is_riders_miss() and @let_off_by is none }

// Says whether this is one of the trips that the share is taken of. A trip that's let off is one
// even if it was canceled in time, so that canceling it can't leave the rider worse off.
pub fn Finding.is_in_share(self) -> Bool {
  @outcome != :canceled_in_time or @let_off_by is not none
}

// Says whether `later` soon goes on from where `earlier` ends, or back to where it starts.
fn follows_on(later: Booking, earlier: Booking, policy: Policy) -> Bool {
  claim result == follows_by_places(later, earlier, policy)

  earlier.opens < later.opens <= earlier.opens + policy.return_within_minutes * 1m
    and (is_same_place(later.from, earlier.to) or is_same_place(later.to, earlier.from))
}

fn is_same_place(a: Str, b: Str) -> Bool { a == b or unicode.name_key(a) == unicode.name_key(b) }

spec fn finishes_outing(trip: Trip, trips: [Trip], policy: Policy, now: Moment) -> Bool {
  goes_home(trip.booking, trips) and trip.outcome(policy, now).is_passed_up()
}

spec fn lets_off(
  earlier: Trip,
  later: Booking,
  trips: [Trip],
  policy: Policy,
  now: Moment,
) -> Bool {
  (earlier.outcome(policy, now).is_miss() or earlier.was_picked_up_late())
    and (later.return_of == earlier.booking.trip
      or (follows_by_places(later, earlier.booking, policy)
        and not finishes_outing(earlier, trips, policy, now)))
}

// A window that's still to open isn't in a suspension yet, since an appeal may come first.
pub fn opened_during(booking: Booking, announced: [Span], now: Moment) -> Bool {
  booking.opens <= now and announced.any(span => span.has(booking.opens))
}

// Says whether this is the verdict on `trip`, in the light of all of the rider's `trips`.
pub spec fn Finding.is_about(
  self,
  trip: Trip,
  trips: [Trip],
  announced: [Span],
  policy: Policy,
  now: Moment,
) -> Bool {
  opaque
  outcome = trip.outcome(policy, now)
  is_let_off = any earlier in trips { lets_off(earlier, trip.booking, trips, policy, now) }
  @booking == trip.booking
    and @counts()
      == (outcome.is_riders_miss()
        and not is_let_off
        and not opened_during(trip.booking, announced, now))
    and @is_in_share() == (outcome != :canceled_in_time or is_let_off)
}

// Returns a finding for each of one rider's trips, in the same order. `announced` has the
// suspensions that their letters announced.
pub fn judge(trips: [Trip], announced: [Span], policy: Policy, now: Moment) -> List<Finding> {
  claim result.size == trips.size
  claim every at, finding in result {
    outcome = trips[at].outcome(policy, now)
    is_in_suspension = outcome.is_riders_miss() and opened_during(finding.booking, announced, now)
    finding.booking == trips[at].booking
      and finding.outcome == (if is_in_suspension { :in_suspension } else { outcome })
  }

  claim every at, finding in result { finding.is_about(trips[at], trips, announced, policy, now) }

  // A trip never counts if it's tied to a late ride, or to a miss, whoever caused that.
  claim every later in result {
    if later.counts() {
      every earlier in trips { not lets_off(earlier, later.booking, trips, policy, now) }
    }
  }

  // Nothing else is let off, and the trip that's named is one that does it, for the reason given.
  claim every later in result {
    if later.let_off_by is some(named) {
      any earlier in trips {
        name = earlier.booking.trip
        is_missed = earlier.outcome(policy, now).is_miss()
        lets_off(earlier, later.booking, trips, policy, now)
          and named == (if is_missed { :missed(name) } else { :late(name) })
      }
    }
  }

  setbacks = find_setbacks(trips, policy, now)
  trips.map(trip => judge_one(trip, setbacks, announced, policy, now))
}

// A trip that lets off those that are tied to it.
data Setback { booking: Booking, let_off: LetOff, finishes_outing: Bool }

spec fn Setback.is_about(self, trip: Trip, trips: [Trip], policy: Policy, now: Moment) -> Bool {
  name = trip.booking.trip
  @booking == trip.booking
    and @let_off == (if trip.outcome(policy, now).is_miss() { :missed(name) } else { :late(name) })
    and @finishes_outing == finishes_outing(trip, trips, policy, now)
}

// Where several would let a trip off, the first in this list is the one to name.
fn find_setbacks(trips: [Trip], policy: Policy, now: Moment) -> List<Setback> {
  claim every setback in result {
    any trip in trips {
      went_wrong(trip, policy, now) and setback.is_about(trip, trips, policy, now)
    }
  }

  claim every trip in trips {
    if went_wrong(trip, policy, now) {
      any setback in result { setback.is_about(trip, trips, policy, now) }
    }
  }

  troubled = trips.filter(trip => went_wrong(trip, policy, now))
  starts = starts_named_by(troubled, trips)
  troubled
    .map(trip => setback_on(trip, starts, policy, now))
    .sorted_by(each => (each.let_off is :late(_), each.booking.opens, each.booking.trip[..]))
}

fn went_wrong(trip: Trip, policy: Policy, now: Moment) -> Bool {
  trip.outcome(policy, now).is_miss() or trip.was_picked_up_late()
}

// If the service failed the trip home, the rider may still be out, so the outing isn't finished.
fn setback_on(trip: Trip, starts: Starts, policy: Policy, now: Moment) -> Setback {
  name = trip.booking.trip
  outcome = trip.outcome(policy, now)
  Setback {
    booking: trip.booking,
    let_off: if outcome.is_miss() { :missed(name) } else { :late(name) },
    finishes_outing: outcome.is_passed_up() and ends_at_named_start(trip.booking, starts),
  }
}

// Trips by name, each with the key of the place where it starts.
type Starts = Set<(Name, Text)>

// Has only the trips that `naming` refers to, since keys for all of them would slow a large log.
fn starts_named_by(naming: [Trip], trips: [Trip]) -> Starts {
  claim every trip in naming {
    ends_at_named_start(trip.booking, result) == goes_home(trip.booking, trips)
  }

  names = Set.of(naming.filter_map(trip => trip.booking.return_of))
  named = trips.filter(trip => names.has(trip.booking.trip))
  Set.of(named.map(trip => (trip.booking.trip, unicode.name_key(trip.booking.from))))
}

fn ends_at_named_start(booking: Booking, starts: Starts) -> Bool {
  booking.return_of is some(name) and starts.has((name, unicode.name_key(booking.to)))
}

// Each pair is judged by itself, and a tied trip may be the earlier trip of another. Sorting trips
// into fixed outings could get out of step, as when a log begins with a journey home, and then
// count both halves of one. Only `return_of` can show which way is home.
fn Setback.ties(self, later: Booking, policy: Policy) -> Bool {
  later.return_of == @booking.trip or (not @finishes_outing and follows_on(later, @booking, policy))
}

fn judge_one(
  trip: Trip,
  setbacks: [Setback],
  announced: [Span],
  policy: Policy,
  now: Moment,
) -> Finding {
  outcome = trip.outcome(policy, now)
  if outcome.is_riders_miss() and opened_during(trip.booking, announced, now) {
    return Finding { booking: trip.booking, outcome: :in_suspension }
  }

  if outcome.is_riders_miss() or outcome == :canceled_in_time {
    if setbacks.first_where(each => each.ties(trip.booking, policy)) is some(setback) {
      return Finding { booking: trip.booking, outcome, let_off_by: setback.let_off }
    }
  }

  Finding { booking: trip.booking, outcome }
}
