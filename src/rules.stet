// The rules of NOTES.md, in terms of what's on a rider's record. The claims on `review_rider` are
// stated with these. They call none of the code that they judge, so one slip can't change both.
import unicode
import ./policy { Policy }
import ./trips { Booking }

// A return either names its outbound trip, or soon retraces it.
pub spec fn is_return_of(later: Booking, outbound: Booking, policy: Policy) -> Bool {
  opaque
  later.return_of == outbound.trip
    or (later.opens > outbound.opens
      and later.opens - outbound.opens <= policy.return_within_minutes * 1m
      and unicode.name_key(later.from) == unicode.name_key(outbound.to)
      and unicode.name_key(later.to) == unicode.name_key(outbound.from))
}
