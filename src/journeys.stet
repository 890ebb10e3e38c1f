// Ties the later trips of an outing to the earlier ones, so that missing it counts at most once.
import unicode
import ./policy { Policy }
import ./rules { is_tied_to }
import ./trips { Booking, Name, Outcome, Trip }

// The verdict on one trip, in the light of the rider's other trips.
pub data Finding {
  booking: Booking,
  outcome: Outcome,
  // The missed outbound trip that left the rider with no use for this one.
  missed_outbound: Name? = none,
}

pub fn Finding.counts(self) -> Bool { @outcome.counts() and @missed_outbound is none }

// Says whether this is one of the trips that the share is taken of. The return of a missed trip is
// one even if it was canceled in time, so that canceling it can't leave the rider worse off.
pub fn Finding.is_in_share(self) -> Bool {
  @outcome != :canceled_in_time or @missed_outbound is not none
}

// A trip is tied to one that it names, or if it soon goes on from its end or back to its start.
// Each pair is judged by itself, and a tied trip may be the outbound trip of another. Sorting trips
// into fixed outings could get out of step, as when a log begins with a journey home, and then
// count both halves of one.
fn is_tied(later: Booking, outbound: Booking, policy: Policy) -> Bool {
  claim result == is_tied_to(later, outbound, policy)

  later.return_of == outbound.trip
    or (outbound.opens < later.opens <= outbound.opens + policy.return_within_minutes * 1m
      and (is_same_place(later.from, outbound.to) or is_same_place(later.to, outbound.from)))
}

fn is_same_place(a: Str, b: Str) -> Bool { a == b or unicode.name_key(a) == unicode.name_key(b) }

pub spec fn follows_a_miss(trip: Trip, trips: [Trip], policy: Policy, now: Moment) -> Bool {
  any outbound in trips {
    outbound.outcome(policy, now).is_miss() and is_tied_to(trip.booking, outbound.booking, policy)
  }
}

// Says whether this is the verdict on `trip`, in the light of all of the rider's `trips`.
pub spec fn Finding.is_about(self, trip: Trip, trips: [Trip], policy: Policy, now: Moment) -> Bool {
  opaque
  outcome = trip.outcome(policy, now)
  is_let_off = follows_a_miss(trip, trips, policy, now)
  @booking == trip.booking
    and @counts() == (outcome.counts() and not is_let_off)
    and @is_in_share() == (outcome != :canceled_in_time or is_let_off)
}

// Returns a finding for each of one rider's trips, in the same order.
pub fn judge(trips: [Trip], policy: Policy, now: Moment) -> List<Finding> {
  claim result.size == trips.size
  claim every at, finding in result {
    finding.booking == trips[at].booking and finding.outcome == trips[at].outcome(policy, now)
  }

  claim every at, finding in result { finding.is_about(trips[at], trips, policy, now) }

  // A trip never counts if it's tied to one that was missed, whoever caused that.
  claim every later in result {
    every outbound in trips {
      if later.counts() and outbound.outcome(policy, now).is_miss() {
        not is_tied_to(later.booking, outbound.booking, policy)
      }
    }
  }

  // Nothing else is let off as a return.
  claim every later in result {
    if later.missed_outbound is some(name) {
      any outbound in trips {
        outbound.booking.trip == name
          and outbound.outcome(policy, now).is_miss()
          and is_tied_to(later.booking, outbound.booking, policy)
      }
    }
  }

  missed = trips.filter(trip => trip.outcome(policy, now).is_miss())
  trips.map(trip => judge_one(trip, missed, policy, now))
}

fn judge_one(trip: Trip, missed: [Trip], policy: Policy, now: Moment) -> Finding {
  outcome = trip.outcome(policy, now)
  if outcome.counts() or outcome == :canceled_in_time {
    if missed.first_where(each => is_tied(trip.booking, each.booking, policy)) is some(outbound) {
      return Finding { booking: trip.booking, outcome, missed_outbound: outbound.booking.trip }
    }
  }

  Finding { booking: trip.booking, outcome }
}
