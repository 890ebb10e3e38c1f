// The thresholds that the operator supplies.
import json { Json }

// A century is far more than any policy needs, so a larger number is a typing mistake.
pub type Days = Int where 0 <= it <= 36_500
pub type Minutes = Int where 0 <= it <= 36_500 * 24 * 60

pub type Hour = Int where 0 <= it <= 23

pub type Percent = Decimal(2) where 0 <= it <= 100

pub type Address = Text where not it.is_blank(), "can't be blank"

pub data Policy is Json {
  // How long a vehicle has to wait, from its arrival.
  wait_minutes: Minutes,
  // A rider's cancellation is late if it comes less than this long before the window opens.
  late_cancellation_minutes: Minutes,
  // A trip can be tied to another by its places if its window opens at most this much later.
  return_within_minutes: Minutes,

  // How far back a review looks, and what it has to find there to call it a pattern.
  review_days: Days,
  min_misses: Size,
  min_percent: Percent,

  // The time from a letter to the suspension that it announces, and from an appeal's decision to
  // any suspension that the appeal held.
  notice_days: Days,
  days_after_appeal: Days,

  // The suspension for a first letter, a second and so on, where 0 is a warning alone. The last one
  // repeats. An earlier letter raises the step for `record_days`. If a step were shorter than the
  // one before it, overturning that letter could lengthen a later suspension.
  suspension_days: List<Days>,
  record_days: Days,

  // The hour, in UTC, at which each service day begins. Suspensions start and end only then. If
  // it's left out, they may do so at any time.
  day_start_hour: Hour? = none,

  // When this policy took over from another. A letter from before then suspends nobody.
  in_force_from: Moment? = none,

  // Where to appeal. Only drafting needs it.
  appeal_to: Address? = none,
}
  where wait_minutes >= 1, "wait_minutes must be at least 1",
    review_days >= 1, "review_days must be at least 1",
    min_misses >= 2, "min_misses must be at least 2, since one miss isn't a pattern",
    notice_days >= 1, "notice_days must be at least 1, to leave time for an appeal",
    suspension_days.size >= 1, "suspension_days needs at least one step",
    suspension_days.is_sorted(), "no step of suspension_days may be shorter than the one before it"

// An unknown name is refused, since it's likely a threshold that the operator believes is in force.
pub fn parse_policy(source: [u8]) -> Policy { json.decode_strict<Policy>(source) }

pub fn days(count: Days) -> Duration { count * 24h }

// No review or draft can be as of a time at which this is false.
pub fn Policy.is_in_force(self, at: Moment) -> Bool {
  if @in_force_from is some(since) { since <= at } else { true }
}

// Says whether this many misses in this many trips reach both thresholds.
pub fn Policy.is_pattern(self, misses: Size, trips: Size) -> Bool {
  // A percent is counted in hundredths, so nothing is rounded.
  claim result == (misses >= @min_misses and misses * 100 * 100 >= @min_percent.units * trips)

  // A single miss is never a pattern.
  claim if result { misses >= 2 }

  misses >= @min_misses and i128(misses) * 10_000 >= i128(trips) * @min_percent.units
}

// Returns the longest suspension for a rider who has this many earlier letters on record.
pub fn Policy.step_after(self, letters_on_record: Size) -> Days {
  claim @suspension_days.has(result)

  @suspension_days[min(letters_on_record, @suspension_days.size - 1)]
}
