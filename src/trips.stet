// What happened on one trip, and who caused it if it was missed.
import json { Json }
import ./policy { Policy }

pub type Name = Text where not it.is_blank(), "can't be blank"

// The vehicle is due from `opens` to `closes`, both included.
pub data Booking is Json {
  trip: Name,
  rider: Name,
  from: Name,
  to: Name,
  opens: Moment,
  closes: Moment,
  return_of: Name? = none,
} where opens <= closes, "the window closes before it opens"

// A vehicle's arrival at the door, and its wait there.
pub data Visit is Json { trip: Name, arrived: Moment, left: Moment, boarded: Bool }
  where arrived <= left, "the vehicle left before it arrived"

pub type Party = rider | service
pub data Cancellation is Json { trip: Name, at: Moment, by: Party }

// The operator's acceptance that a miss was beyond the rider's control.
pub data Excuse is Json { trip: Name, at: Moment, reason: Text }

pub data Trip {
  booking: Booking,
  visits: List<Visit> = [],
  cancellations: List<Cancellation> = [],
  excuses: List<Excuse> = [],
}

// Who or what caused a miss.
pub type Cause = not_missed | rider | service | beyond_control | unsettled

pub table Outcome     | cause: Cause    | description: Str {
  ridden              | :not_missed     | "ridden"
  canceled_in_time    | :not_missed     | "canceled in time"
  no_show             | :rider          | "no-show"
  late_cancellation   | :rider          | "late cancellation"
  canceled_by_service | :service        | "the service canceled"
  no_vehicle          | :service        | "no vehicle is on record"
  vehicle_early       | :service        | "the vehicle came early"
  vehicle_late        | :service        | "the vehicle came late"
  left_too_soon       | :service        | "the vehicle left too soon"
  excused             | :beyond_control | "excused"
  in_suspension       | :beyond_control | "during an announced suspension"
  vehicle_waiting     | :unsettled      | "the vehicle hasn't left yet"
}

pub fn Outcome.is_miss(self) -> Bool { @cause != :not_missed }

// Such a miss may still be let off, so it's `Finding.counts` that says whether it counts.
pub fn Outcome.is_riders_miss(self) -> Bool { @cause == :rider }

// Says whether the service did its part, and the rider didn't take the trip, whatever their reason.
pub fn Outcome.is_passed_up(self) -> Bool { @cause is :rider | :beyond_control }

pub spec fn Trip.was_served_properly(self, policy: Policy) -> Bool {
  every visit in @visits {
    @booking.opens <= visit.arrived <= @booking.closes
      and visit.left - visit.arrived >= policy.wait_minutes * 1m
  }
}

// The rider is only blamed when the log shows that the service did its part. The trip is as it was
// known at `now`, when a vehicle may still be at the door. Only `judge` can find that a miss was
// `in_suspension`, since that takes the rider's letters.
pub fn Trip.outcome(self, policy: Policy, now: Moment) -> Outcome {
  // A miss never counts if a vehicle came outside its window or left too soon.
  claim if result.is_riders_miss() { @was_served_properly(policy) }

  // Nor does a trip that may yet be ridden, or that was ridden, excused, canceled by the service or
  // canceled in time.
  claim if result.is_riders_miss() {
    @excuses.is_empty()
      and (every visit in @visits { not visit.boarded and visit.left <= now })
      and every cancellation in @cancellations {
        cancellation.by == :rider
          and cancellation.at > @booking.opens - policy.late_cancellation_minutes * 1m
      }
  }

  // If no vehicle came, it only counts if the rider gave up the trip before the window closed.
  claim if result.is_riders_miss() and @visits.is_empty() {
    any cancellation in @cancellations { cancellation.at < @booking.closes }
  }

  // A plain no-show does count.
  claim if not @visits.is_empty()
      and @was_served_properly(policy)
      and (every visit in @visits { not visit.boarded and visit.left <= now })
      and @cancellations.is_empty()
      and @excuses.is_empty() {
    result == :no_show
  }

  if @visits.any(visit => visit.boarded and visit.left <= now) { return :ridden }
  if @cancellations.any(each => each.by == :service) { return :canceled_by_service }

  deadline = @booking.opens - policy.late_cancellation_minutes * 1m
  if @cancellations.any(each => each.at <= deadline) { return :canceled_in_time }

  if @visits.any(visit => visit.left > now) { return :vehicle_waiting }
  if @visits.any(visit => visit.arrived < @booking.opens) { return :vehicle_early }
  if @visits.any(visit => visit.arrived > @booking.closes) { return :vehicle_late }

  wait = policy.wait_minutes * 1m
  if @visits.any(visit => visit.left - visit.arrived < wait) { return :left_too_soon }

  canceled_first = @cancellations.any(each => @is_still_to_come(each.at))
  if @visits.is_empty() and not canceled_first { return :no_vehicle }

  if not @excuses.is_empty() { return :excused }
  if canceled_first { :late_cancellation } else { :no_show }
}

// Says whether the rider boarded a vehicle that came after the window closed.
pub fn Trip.was_picked_up_late(self) -> Bool {
  @visits.any(visit => visit.boarded and visit.arrived > @booking.closes)
}

// Says whether, at this time, no vehicle had come and some of the window was left.
fn Trip.is_still_to_come(self, at: Moment) -> Bool {
  at < @booking.closes and @visits.all(visit => at < visit.arrived)
}

// Says whether this is all that was known of `whole` at that time, and no more.
pub spec fn Trip.is_as_of(self, whole: Trip, now: Moment) -> Bool {
  opaque
  @booking == whole.booking
    and @visits == whole.visits.filter(visit => visit.arrived <= now)
    and @cancellations == whole.cancellations.filter(each => each.at <= now)
    and @excuses == whole.excuses.filter(excuse => excuse.at <= now)
}
