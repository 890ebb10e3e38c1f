// The lemmas that compare winning an appeal with losing it.
part of promises

proof fn stands_no_oftener(won: Case, lost: Case, letter: GivenLetter, earlier: [GivenLetter]) {
  require is_won_instead(won, lost)
  claim if won.stands(letter, earlier) { lost.stands(letter, earlier) }

  trips = won.history.trips
  prove every trip in trips {
    won.was_missed(trip) == lost.was_missed(trip)
      and won.was_passed_up(trip) == lost.was_passed_up(trip)
      and won.was_picked_up_late(trip) == lost.was_picked_up_late(trip)
  }

  prove every trip in trips { won.was_in_suspension(trip) == lost.was_in_suspension(trip) } by {
    announced_days_agree(won, lost, trip)
  }

  prove every trip in trips {
    won.counts(trip) == lost.counts(trip) and won.is_in_share(trip) == lost.is_in_share(trip)
  }
}

proof fn step_is_no_higher(won: Case, lost: Case, given: Moment, earlier: [GivenLetter]) {
  require is_won_instead(won, lost)
  claim won.step(given, earlier) <= lost.step(given, earlier)

  prove every at, letter in earlier {
    if won.stands(letter, earlier[..at]) { lost.stands(letter, earlier[..at]) }
  } by {
    stands_no_oftener(won, lost, letter, earlier[..at])
  }
}

// An appeal stops the clock for just as long, whichever way it's decided.
proof fn timers_agree(won: Timer, lost: Timer, until: Moment) {
  require won.start == lost.start,
    won.grace == lost.grace,
    won.day_start == lost.day_start,
    are_won_instead(won.appeals, lost.appeals)
  decreases (until - lost.start).micros()
  claim won.is_running(until) == lost.is_running(until) and won.served(until) == lost.served(until)

  if until > lost.start { timers_agree(won, lost, until - 1us) }
}

proof fn announced_days_agree(won: Case, lost: Case, trip: Trip) {
  require is_won_instead(won, lost)
  claim won.was_in_suspension(trip) == lost.was_in_suspension(trip)

  prove every letter in won.given_letters() {
    won.timer(letter).keeps_off(letter.logged.suspension_days * 24h, trip.booking.opens)
      == lost.timer(letter).keeps_off(letter.logged.suspension_days * 24h, trip.booking.opens)
  } by {
    timers_agree(won.timer(letter), lost.timer(letter), trip.booking.opens)
  }
}

proof fn suspends_no_longer(won: Case, lost: Case, letter: GivenLetter, earlier: [GivenLetter]) {
  require is_won_instead(won, lost)
  claim if won.suspends(letter, earlier) { lost.suspends(letter, earlier) }

  stands_no_oftener(won, lost, letter, earlier)
  step_is_no_higher(won, lost, letter.given, earlier)
  timers_agree(won.timer(letter), lost.timer(letter), won.now)
}
