// Ties the later trips of an outing to the earlier ones, so that missing it counts at most once.
import unicode
import ./policy { Policy }
import ./rules { follows_by_places, is_tied_to }
import ./trips { Booking, Name, Outcome, Trip }

// An earlier trip that lets the rider off a later one. Either it was missed, which left them with
// no use for the later one, or it picked them up late, which made their day slip.
pub type Outbound = missed(Name) | late(Name)

// The verdict on one trip, in the light of the rider's other trips.
pub data Finding { booking: Booking, outcome: Outcome, let_off_by: Outbound? = none }

pub fn Finding.counts(self) -> Bool { @outcome.counts() and @let_off_by is none }

// Says whether this is one of the trips that the share is taken of. A trip that's let off is one
// even if it was canceled in time, so that canceling it can't leave the rider worse off.
pub fn Finding.is_in_share(self) -> Bool {
  @outcome != :canceled_in_time or @let_off_by is not none
}

// A trip is tied to one that it names, or if it soon goes on from its end or back to its start.
// Each pair is judged by itself, and a tied trip may be the outbound trip of another. Sorting trips
// into fixed outings could get out of step, as when a log begins with a journey home, and then
// count both halves of one.
fn is_tied(later: Booking, outbound: Booking, policy: Policy) -> Bool {
  claim result == (later.return_of == outbound.trip or follows_by_places(later, outbound, policy))

  later.return_of == outbound.trip
    or (outbound.opens < later.opens <= outbound.opens + policy.return_within_minutes * 1m
      and (is_same_place(later.from, outbound.to) or is_same_place(later.to, outbound.from)))
}

fn is_same_place(a: Str, b: Str) -> Bool { a == b or unicode.name_key(a) == unicode.name_key(b) }

spec fn lets_off(
  outbound: Trip,
  later: Booking,
  trips: [Trip],
  policy: Policy,
  now: Moment,
) -> Bool {
  (outbound.outcome(policy, now).is_miss() or outbound.was_picked_up_late())
    and is_tied_to(later, outbound.booking, trips, policy)
}

// Says whether this is the verdict on `trip`, in the light of all of the rider's `trips`.
pub spec fn Finding.is_about(self, trip: Trip, trips: [Trip], policy: Policy, now: Moment) -> Bool {
  opaque
  outcome = trip.outcome(policy, now)
  is_let_off = any outbound in trips { lets_off(outbound, trip.booking, trips, policy, now) }
  @booking == trip.booking
    and @counts() == (outcome.counts() and not is_let_off)
    and @is_in_share() == (outcome != :canceled_in_time or is_let_off)
}

// Returns a finding for each of one rider's trips, in the same order.
pub fn judge(trips: [Trip], policy: Policy, now: Moment) -> List<Finding> {
  claim result.size == trips.size
  claim every at, finding in result {
    finding.booking == trips[at].booking and finding.outcome == trips[at].outcome(policy, now)
  }

  claim every at, finding in result { finding.is_about(trips[at], trips, policy, now) }

  // A trip never counts if it's tied to a late ride, or to a miss, whoever caused that.
  claim every later in result {
    if later.counts() {
      every outbound in trips { not lets_off(outbound, later.booking, trips, policy, now) }
    }
  }

  // Nothing else is let off, and the trip that's named is one that does it, for the reason given.
  claim every later in result {
    if later.let_off_by is some(named) {
      any outbound in trips {
        name = outbound.booking.trip
        is_missed = outbound.outcome(policy, now).is_miss()
        lets_off(outbound, later.booking, trips, policy, now)
          and named == (if is_missed { :missed(name) } else { :late(name) })
      }
    }
  }

  // Where several would let a trip off, the first in this order is named.
  setbacks = trips
    .filter_map(trip => setback_on(trip, policy, now))
    .sorted_by(each => (each.outbound is :late(_), each.booking.opens, each.booking.trip[..]))
  trips.map(trip => judge_one(trip, setbacks, policy, now))
}

// A trip that lets off those that are tied to it.
data Setback { booking: Booking, outbound: Outbound }

fn setback_on(trip: Trip, policy: Policy, now: Moment) -> Setback? {
  booking = trip.booking
  if trip.outcome(policy, now).is_miss() {
    Setback { booking, outbound: :missed(booking.trip) }
  } else if trip.was_picked_up_late() {
    Setback { booking, outbound: :late(booking.trip) }
  } else {
    none
  }
}

fn judge_one(trip: Trip, setbacks: [Setback], policy: Policy, now: Moment) -> Finding {
  outcome = trip.outcome(policy, now)
  if outcome.counts() or outcome == :canceled_in_time {
    if setbacks.first_where(each => is_tied(trip.booking, each.booking, policy)) is some(setback) {
      return Finding { booking: trip.booking, outcome, let_off_by: setback.outbound }
    }
  }

  Finding { booking: trip.booking, outcome }
}
