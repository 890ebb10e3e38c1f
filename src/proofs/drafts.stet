// The lemmas that follow a drafted letter from its review to its ruling.
part of promises

spec fn lists_the_misses(case: Case, letter: Letter) -> Bool {
  every trip in case.history.trips {
    if case.must_list(trip) { letter.trips.has(trip.booking.trip) }
  }
}

spec fn is_warning_due(case: Case) -> Bool {
  case.is_pattern(case.history.trips.filter(trip => case.must_list(trip)).size, case.now)
}

proof fn draft_lists_the_misses(case: Case, draft: Draft) {
  require is_permutation(
    draft.misses.map(each => each.booking),
    case.history.trips.filter(trip => case.must_list(trip)).map(trip => trip.booking),
  )
  require draft.letter.trips == draft.misses.map(each => each.booking.trip)
  claim lists_the_misses(case, draft.letter)
}

// The new letter's own days come after every window that had opened by its review.
proof fn verdicts_stay(case: Case, later: Case, letter: Letter, given: Moment) {
  require only_adds(later, case, letter, given)
  claim every trip in case.history.trips {
    later.is_in_share(trip) == case.is_in_share(trip)
      and (trip.booking.opens > case.now or later.counts(trip) == case.counts(trip))
  }

  no_more_are_given(case.history.letters, case.now, later.now)
  prove every trip in case.history.trips {
    if trip.booking.opens <= case.now {
      later.was_in_suspension(trip) == case.was_in_suspension(trip)
    }
  }
}

proof fn no_more_are_given(letters: [Letter], now: Moment, later: Moment) {
  require now <= later,
    every letter in letters { not (letter.given is some(given) and given > now) }
  claim given_by(letters, later) == given_by(letters, now)

  if letters.size > 0 { no_more_are_given(letters[..letters.size - 1], now, later) }
}

// A miss that's listed came after every letter so far, and before the new one.
proof fn new_letter_comes_last(case: Case, later: Case, letter: Letter, given: Moment) {
  require only_adds(later, case, letter, given), is_warning_due(case)
  require case.history.letters.all_distinct(each => each.letter)
  claim sort_letters(later.given_letters())
    == sort_letters(case.given_letters()) + [given_at(letter, given)]

  no_more_are_given(case.history.letters, case.now, later.now)

  names_stay_distinct(case.history.letters, case.now)
  latest_sorts_last(case.given_letters(), given_at(letter, given))
}

proof fn names_stay_distinct(letters: [Letter], now: Moment) {
  require letters.all_distinct(letter => letter.letter)
  claim given_by(letters, now).all_distinct(letter => letter.logged.letter)

  if letters.size > 0 { names_stay_distinct(letters[..letters.size - 1], now) }
}

proof fn latest_sorts_last(letters: [GivenLetter], latest: GivenLetter) {
  require letters.size < Size.max_items(), every each in letters { each.given < latest.given }
  require letters.all_distinct(letter => letter.logged.letter)
  claim sort_letters(letters + [latest]) == sort_letters(letters) + [latest]
}

proof fn copied_warning_stands(
  case: Case,
  later: Case,
  letter: Letter,
  given: Moment,
  earlier: [GivenLetter],
) {
  require only_adds(later, case, letter, given),
    is_warning_due(case),
    lists_the_misses(case, letter)
  require every each in earlier { case.given_letters().has(each) }
  require given - case.now <= case.policy.review_days * 24h
  require every appeal in case.history.appeals { appeal.letter != letter.letter }
  claim later.stands(given_at(letter, given), earlier)

  verdicts_stay(case, later, letter, given)
  prove later.count_trips(case.now) == case.count_trips(case.now)
  prove every trip in case.history.trips {
    if case.must_list(trip) { later.supports(trip, given_at(letter, given), earlier) }
  }
}

proof fn old_letter_stays(
  case: Case,
  later: Case,
  letter: Letter,
  given: Moment,
  other: GivenLetter,
  earlier: [GivenLetter],
) {
  require only_adds(later, case, letter, given), other.logged.as_of <= case.now
  claim later.stands(other, earlier) == case.stands(other, earlier)

  verdicts_stay(case, later, letter, given)
  prove later.count_trips(other.logged.as_of) == case.count_trips(other.logged.as_of)
}

// A letter that comes early finds no fewer on the record.
proof fn step_is_no_lower(
  case: Case,
  later: Case,
  letter: Letter,
  given: Moment,
  deliver_by: Moment,
  earlier: [GivenLetter],
) {
  require only_adds(later, case, letter, given), given <= deliver_by
  require every each in earlier { case.given_letters().has(each) }
  claim case.step(deliver_by, earlier) <= later.step(given, earlier)

  prove every at, other in earlier {
    later.stands(other, earlier[..at]) == case.stands(other, earlier[..at])
  } by {
    old_letter_stays(case, later, letter, given, other, earlier[..at])
  }
}
