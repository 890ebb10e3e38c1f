// The lemmas that tie each stage of `review_rider` to the rules.
part of standing

proof fn trip_is_judged(case: Case, trip: Trip, known: Trip) {
  require known.is_as_of(trip, case.now)
  claim known.outcome(case.policy, case.now).is_riders_miss() == case.is_riders_miss(trip)
  claim known.outcome(case.policy, case.now).is_miss() == case.was_missed(trip)
  claim (known.outcome(case.policy, case.now) == :canceled_in_time)
    == case.was_canceled_in_time(trip)
  claim known.outcome(case.policy, case.now).is_passed_up() == case.was_passed_up(trip)
  claim known.was_picked_up_late() == case.was_picked_up_late(trip)
}

spec fn are_judged(case: Case, findings: [Finding]) -> Bool {
  findings.size == case.history.trips.size
    and every at, finding in findings { case.agrees_with(finding, case.history.trips[at]) }
}

// Says whether the trips that opened in these spans are just those that the rules put in a
// suspension.
spec fn marks_trips_in_suspension(case: Case, announced: [Span]) -> Bool {
  every trip in case.history.trips {
    opened_during(trip.booking, announced, case.now) == case.was_in_suspension(trip)
  }
}

proof fn trips_in_suspension_are_marked(case: Case, appeals: [Appeal], announced: [Span]) {
  require are_as_of(appeals, case.history.appeals, case.now)
  require are_announced_by(announced, case.given_letters(), appeals, case.policy)
  claim marks_trips_in_suspension(case, announced)

  prove every at: Moment {
    every letter in case.given_letters() {
      if at <= case.now {
        Timer { ..case.timer(letter), appeals }.keeps_off(letter.logged.suspension_days * 24h, at)
          == case.timer(letter).keeps_off(letter.logged.suspension_days * 24h, at)
      }
    }
  } by {
    if at <= case.now {
      ignores_the_future(Timer { ..case.timer(letter), appeals }, case.timer(letter), case.now, at)
    }
  }
}

proof fn trips_are_judged(case: Case, known: [Trip], announced: [Span], findings: [Finding]) {
  require known.size == case.history.trips.size, findings.size == known.size
  require marks_trips_in_suspension(case, announced)
  require every at, trip in known { trip.is_as_of(case.history.trips[at], case.now) }
  require every at, finding in findings {
    finding.is_about(known[at], known, announced, case.policy, case.now)
  }

  claim are_judged(case, findings)

  prove every at, trip in case.history.trips {
    known[at].booking == trip.booking
      and known[at].outcome(case.policy, case.now).is_riders_miss() == case.is_riders_miss(trip)
      and known[at].outcome(case.policy, case.now).is_miss() == case.was_missed(trip)
      and (known[at].outcome(case.policy, case.now) == :canceled_in_time)
        == case.was_canceled_in_time(trip)
      and known[at].outcome(case.policy, case.now).is_passed_up() == case.was_passed_up(trip)
      and known[at].was_picked_up_late() == case.was_picked_up_late(trip)
  } by {
    trip_is_judged(case, trip, known[at])
  }

  prove every trip in case.history.trips {
    goes_home(trip.booking, known) == goes_home(trip.booking, case.history.trips)
  }
}

proof fn appeals_are_over(case: Case, known: [Appeal], rulings: [Ruling], span: Span) {
  require are_as_of(known, case.history.appeals, case.now)
  require starts_with_one_running(span, rulings, case.now)
  require every ruling in rulings {
    if ruling.effect is :suspension(own) { ruling.letter.allows(own, known, case.policy) }
  }

  claim every appeal in case.history.appeals {
    if appeal.filed <= case.now {
      appeal.decision is some(decision)
        and decision.at <= case.now
        and decision.at + case.policy.days_after_appeal * 24h <= span.from
    }
  }
}

proof fn last_letter_is_found(case: Case, rulings: [Ruling]) {
  require are_in_order(rulings, case.given_letters())
  claim case.is_last_letter(last_given(rulings))
}

// If two tests agree on each trip and its finding, they choose the same bookings.
proof fn same_choice(
  findings: [Finding],
  trips: [Trip],
  f: fn(Finding) -> Bool,
  g: fn(Trip) -> Bool,
) {
  require findings.size == trips.size
  require every at, finding in findings {
    finding.booking == trips[at].booking and f(finding) == g(trips[at])
  }

  claim findings.count(f) == trips.count(g)
  claim findings.filter(f).map(each => each.booking) == trips.filter(g).map(trip => trip.booking)

  if trips.size > 0 {
    same_choice(findings[..trips.size - 1], trips[..trips.size - 1], f, g)
  }
}

proof fn narrower_filter(all: [Finding], wide: fn(Finding) -> Bool, narrow: fn(Finding) -> Bool) {
  require every finding in all { wide(finding) or not narrow(finding) }
  claim all.filter(wide).filter(narrow) == all.filter(narrow)

  if all.size > 0 { narrower_filter(all[..all.size - 1], wide, narrow) }
}

proof fn period_is_counted(case: Case, all: [Finding], period: Period, findings: [Finding]) {
  require are_judged(case, all), period.as_of == case.now, case.is_last_letter(period.last_letter)
  require is_permutation(findings, all.filter(each => period.covers(each, case.policy)))

  spec listed = findings.filter(each => period.may_list(each, case.policy))
  spec to_list = case.history.trips.filter(trip => case.must_list(trip))
  claim findings.count(each => each.is_in_share()) == case.count_trips(case.now)
  claim listed.size == to_list.size
  claim is_permutation(listed.map(each => each.booking), to_list.map(trip => trip.booking))

  covered = all.filter(each => period.covers(each, case.policy))
  same_choice(
    all,
    case.history.trips,
    each => period.may_list(each, case.policy),
    trip => case.must_list(trip),
  )
  same_choice(
    all,
    case.history.trips,
    each => period.covers(each, case.policy) and each.is_in_share(),
    trip => case.is_in_period(trip, case.now) and case.is_in_share(trip),
  )
  permutation_filter(findings, covered, each => period.may_list(each, case.policy))
  narrower_filter(
    all,
    each => period.covers(each, case.policy),
    each => period.may_list(each, case.policy),
  )
  permutation_map(
    listed,
    all.filter(each => period.may_list(each, case.policy)),
    each => each.booking,
  )
}

spec fn letters_of(rulings: [Ruling]) -> [GivenLetter] { rulings.map(ruling => ruling.letter) }

spec fn stand_rightly(case: Case, rulings: [Ruling]) -> Bool {
  every at, ruling in rulings {
    ruling.effect.stands() == case.stands(ruling.letter, letters_of(rulings)[..at])
  }
}

proof fn letter_is_judged(
  case: Case,
  findings: [Finding],
  appeals: [Appeal],
  earlier: [Ruling],
  ruling: Ruling,
) {
  require are_judged(case, findings), are_as_of(appeals, case.history.appeals, case.now)
  require every each in earlier { each.letter.given <= earlier[earlier.size - 1].letter.given }
  require ruling.effect.is_due(ruling.letter, earlier, findings, appeals, case.policy)
  claim ruling.effect.stands() == case.stands(ruling.letter, letters_of(earlier))

  letter = ruling.letter
  period = Period { as_of: letter.logged.as_of, last_letter: last_given(earlier) }
  prove every trip in case.history.trips {
    (every each in letters_of(earlier) { trip.booking.opens > each.given })
      == (earlier.size == 0 or trip.booking.opens > earlier[earlier.size - 1].letter.given)
  }

  same_choice(
    findings,
    case.history.trips,
    each => period.may_list(each, case.policy) and letter.logged.trips.has(each.booking.trip),
    trip => case.supports(trip, letter, letters_of(earlier)),
  )
  same_choice(
    findings,
    case.history.trips,
    each => each.is_in_share() and period.covers(each, case.policy),
    trip => case.is_in_period(trip, letter.logged.as_of) and case.is_in_share(trip),
  )
  prove case.was_overturned(letter)
      == any appeal in appeals { appeal.overturns(letter.logged.letter) } by {
    unfold are_as_of(appeals, case.history.appeals, case.now)
  }

  unfold ruling.effect.is_due(letter, earlier, findings, appeals, case.policy)
  unfold case.stands(letter, letters_of(earlier))
}

proof fn step_is_found(case: Case, earlier: [Ruling], given: Moment) {
  require stand_rightly(case, earlier)
  claim longest_suspension(earlier, given, case.policy) == case.step(given, letters_of(earlier))
}

proof fn letters_are_judged(case: Case, findings: [Finding], appeals: [Appeal], rulings: [Ruling]) {
  require are_judged(case, findings), are_as_of(appeals, case.history.appeals, case.now)
  require are_in_order(rulings, case.given_letters())
  require every at, ruling in rulings {
    ruling.effect.is_due(ruling.letter, rulings[..at], findings, appeals, case.policy)
  }

  claim stand_rightly(case, rulings)
  claim every at, ruling in rulings {
    if ruling.effect is :suspension(span) {
      span.until <= span.from + case.sentence(ruling.letter, letters_of(rulings)[..at])
    }
  }

  prove every at, ruling in rulings {
    ruling.effect.stands() == case.stands(ruling.letter, letters_of(rulings)[..at])
  } by {
    letter_is_judged(case, findings, appeals, rulings[..at], ruling)
  }

  prove every at, ruling in rulings {
    if ruling.effect is :suspension(span) {
      span.until <= span.from + case.sentence(ruling.letter, letters_of(rulings)[..at])
    }
  } by {
    step_is_found(case, rulings[..at], ruling.letter.given)
  }
}

spec fn is_served_rightly(case: Case, ruling: Ruling, earlier: [GivenLetter]) -> Bool {
  now = case.now
  timer = case.timer(ruling.letter)
  (now == now + 1us or ruling.suspends_at(now) == case.suspends(ruling.letter, earlier))
    and if ruling.effect is :suspension(span) and span.from <= now < span.until {
      timer.is_running(now)
        and timer.served(now) + (span.until - now).micros()
          <= case.sentence(ruling.letter, earlier).micros()
    } else {
      true
    }
    and if ruling.effect is :suspension(span) and now < span.until < span.until + 1us {
      ends_in_full(timer, span, case.sentence(ruling.letter, earlier), now)
    } else {
      true
    }
}

// Once every appeal has been filed, a timer's last stretch is just when it's still serving.
proof fn last_stretch(timer: Timer, length: Duration, span: Span, now: Moment) {
  require span.is_last_of(timer, length), every appeal in timer.appeals { appeal.filed <= now }
  require is_on_the_hour(timer.start, timer.day_start)
  claim if span.from <= now < span.until {
    timer.is_running(now) and timer.served(now) + (span.until - now).micros() <= length.micros()
  }

  claim if now < now + 1us {
    timer.is_serving(length, now) == (span.from <= now < span.until)
  }

  claim if now < span.until < span.until + 1us { ends_in_full(timer, span, length, now) }

  if now < span.from { stops_between(timer, now, span.from) }
  if span.from <= now < span.until { runs_between(timer, span.from, now) }
  if span.until <= now and timer.is_running(now) and now < now + 1us {
    day_began = now - time_into_day(now, timer.day_start)
    runs_between(timer, span.from, span.until)
    runs_from_day_start(timer, now)
    never_runs_backward(timer, span.until, day_began)
    prove every appeal in timer.appeals {
      timer.served(appeal.filed) <= timer.served(day_began)
    } by {
      never_runs_backward(timer, appeal.filed, day_began)
    }
  }
}

proof fn sentence_is_served(
  case: Case,
  findings: [Finding],
  appeals: [Appeal],
  earlier: [Ruling],
  ruling: Ruling,
) {
  require are_as_of(appeals, case.history.appeals, case.now), stand_rightly(case, earlier)
  require ruling.effect.is_due(ruling.letter, earlier, findings, appeals, case.policy)
  require ruling.effect.stands() == case.stands(ruling.letter, letters_of(earlier))
  claim is_served_rightly(case, ruling, letters_of(earlier))

  letter = ruling.letter
  known = Timer { ..case.timer(letter), appeals }
  step_is_found(case, earlier, letter.given)
  ignores_the_future(known, case.timer(letter), case.now, case.now)

  if ruling.effect is :suspension(span) {
    last_stretch(known, case.sentence(letter, letters_of(earlier)), span, case.now)
  }
}

proof fn sentences_are_served(
  case: Case,
  findings: [Finding],
  appeals: [Appeal],
  rulings: [Ruling],
) {
  require are_as_of(appeals, case.history.appeals, case.now), stand_rightly(case, rulings)
  require every at, ruling in rulings {
    ruling.effect.is_due(ruling.letter, rulings[..at], findings, appeals, case.policy)
  }

  claim every at, ruling in rulings {
    is_served_rightly(case, ruling, letters_of(rulings)[..at])
  } by {
    sentence_is_served(case, findings, appeals, rulings[..at], ruling)
  }
}

proof fn sentence_runs_straight(
  case: Case,
  findings: [Finding],
  appeals: [Appeal],
  earlier: [Ruling],
  ruling: Ruling,
) {
  require are_as_of(appeals, case.history.appeals, case.now), stand_rightly(case, earlier)
  require ruling.effect.is_due(ruling.letter, earlier, findings, appeals, case.policy)
  require ruling.effect.stands() == case.stands(ruling.letter, letters_of(earlier))
  claim case.runs_straight(ruling, letters_of(earlier))

  step_is_found(case, earlier, ruling.letter.given)
}

proof fn sentences_run_straight(
  case: Case,
  findings: [Finding],
  appeals: [Appeal],
  rulings: [Ruling],
) {
  require are_as_of(appeals, case.history.appeals, case.now), stand_rightly(case, rulings)
  require every at, ruling in rulings {
    ruling.effect.is_due(ruling.letter, rulings[..at], findings, appeals, case.policy)
  }

  claim every at, ruling in rulings { case.runs_straight(ruling, letters_of(rulings)[..at]) } by {
    sentence_runs_straight(case, findings, appeals, rulings[..at], ruling)
  }
}

proof fn period_is_judged(case: Case, all: [Finding], period: Period, findings: [Finding]) {
  require are_judged(case, all), period.as_of == case.now
  require is_permutation(findings, all.filter(each => period.covers(each, case.policy)))
  claim every finding in findings {
    any trip in case.history.trips { case.agrees_with(finding, trip) }
  }

  claim every trip in case.history.trips {
    if case.is_in_period(trip, case.now) {
      any finding in findings { case.agrees_with(finding, trip) }
    }
  }
}
