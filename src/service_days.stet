// Fits a suspension to the service days that begin at `day_start`, in UTC. Without that hour, these
// change nothing.
import ./policy { Hour }
import ./serving { after_waiting }

// Returns the first time, from `at` on, at which a service day begins.
pub fn next_day_start(at: Moment, day_start: Hour?) -> Moment {
  claim result == after_waiting(at, day_start)

  hour = day_start else return at
  elapsed = at - (Moment.epoch() + hour * 1h)
  at + (elapsed.round_up(24h) - elapsed)
}

// Returns as much of this length as makes whole service days.
pub fn in_whole_days(length: Duration, day_start: Hour?) -> Duration {
  if day_start is none { length } else { length.round_down(24h) }
}
