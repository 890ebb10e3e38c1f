// The lemmas that tie each stage of `review_rider` to the rules.
part of standing

proof fn trip_is_judged(case: Case, trip: Trip, known: Trip) {
  require known.is_as_of(trip, case.now)
  claim known.outcome(case.policy).counts() == case.is_riders_miss(trip)
  claim known.outcome(case.policy).is_miss() == case.was_missed(trip)
  claim (known.outcome(case.policy) == :canceled_in_time) == case.was_canceled_in_time(trip)

  unfold case.is_riders_miss(trip)
  unfold case.was_missed(trip)
  unfold case.was_canceled_in_time(trip)
}

spec fn are_judged(case: Case, findings: [Finding]) -> Bool {
  findings.size == case.history.trips.size
    and every at, finding in findings { case.agrees_with(finding, case.history.trips[at]) }
}

proof fn trips_are_judged(case: Case, known: [Trip], findings: [Finding]) {
  require known.size == case.history.trips.size, findings.size == known.size
  require every at, trip in known { trip.is_as_of(case.history.trips[at], case.now) }
  require every at, finding in findings { finding.is_about(known[at], known, case.policy) }
  claim are_judged(case, findings)

  prove every at, trip in case.history.trips {
    known[at].booking == trip.booking
      and known[at].outcome(case.policy).counts() == case.is_riders_miss(trip)
      and known[at].outcome(case.policy).is_miss() == case.was_missed(trip)
      and (known[at].outcome(case.policy) == :canceled_in_time) == case.was_canceled_in_time(trip)
  } by {
    trip_is_judged(case, trip, known[at])
  }

  prove every at, finding in findings { case.agrees_with(finding, case.history.trips[at]) } by {
    trip = case.history.trips[at]
    unfold finding.is_about(known[at], known, case.policy)
    unfold case.counts(trip)
    unfold case.is_in_share(trip)
    prove case.follows_a_miss(trip) == follows_a_miss(known[at], known, case.policy)
  }
}

proof fn appeals_are_over(case: Case, known: [Appeal], span: Span) {
  require are_as_of(known, case.history.appeals, case.now), span.from <= case.now < span.until
  require every appeal in known {
    appeal.is_clear_of(span, case.policy.days_after_appeal * 24h)
  }

  claim every appeal in case.history.appeals {
    if appeal.filed <= case.now {
      appeal.decision is some(decision)
        and decision.at <= case.now
        and decision.at + case.policy.days_after_appeal * 24h <= span.from
    }
  }

  unfold are_as_of(known, case.history.appeals, case.now)
}
