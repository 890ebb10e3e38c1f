// Harm that must never come to a rider, as lemmas that nothing has to call. Those that require
// `is_whole_history` start from the log, since `read_log` proves that of each history.
part proofs/promises, proofs/drafts

import ./appeals { Appeal, Decision }
import ./drafts { Draft, draft_letter, is_deliverable }
import ./events { Event, Filing }
import ./history { History }
import ./letters { GivenLetter, Letter, sort_letters }
import ./logged { decisions_on, filings_in, is_whole_history, is_whole_trip, letters_in }
import ./policy { Hour, Policy }
import ./rules { Case, follows_by_places, given_at, given_by }
import ./serving { Timer, parts_add_up }
import ./standing { review_rider }
import ./trips { Booking, Name, Trip, Visit }

// --- Trips

// A trip never counts if a vehicle has come outside its window, or come and left too soon.
pub proof fn a_faulty_vehicle_clears_its_trip(history: History, policy: Policy, now: Moment) {
  require policy.is_in_force(now)

  spec findings = review_rider(history, policy, now).findings
  claim every finding in findings {
    if finding.counts() {
      any trip in history.trips {
        trip.booking == finding.booking and every visit in trip.visits {
          if visit.arrived <= now {
            trip.booking.opens <= visit.arrived <= trip.booking.closes
              and visit.left - visit.arrived >= policy.wait_minutes * 1m
          }
        }
      }
    }
  }
}

// Says whether, by now, the trip hasn't been ridden, excused, canceled by the service or canceled
// in time.
spec fn is_unexplained(trip: Trip, policy: Policy, now: Moment) -> Bool {
  opaque
  deadline = trip.booking.opens - policy.late_cancellation_minutes * 1m
  (every visit in trip.visits { not visit.boarded or visit.arrived > now })
    and (every excuse in trip.excuses { excuse.at > now })
    and every each in trip.cancellations {
      if each.at <= now { each.by == :rider and each.at > deadline }
    }
}

// No other trip ever counts.
pub proof fn only_unexplained_misses_count(history: History, policy: Policy, now: Moment) {
  require policy.is_in_force(now)

  spec findings = review_rider(history, policy, now).findings
  claim every finding in findings {
    if finding.counts() {
      any trip in history.trips {
        trip.booking == finding.booking and is_unexplained(trip, policy, now)
      }
    }
  }

  // The proof is only quick if it takes one trip at a time.
  case = Case { history, policy, now }
  prove every trip in history.trips {
    if case.counts(trip) { is_unexplained(trip, policy, now) }
  }
}

// Says whether the event shows, by now, that the rider can't be blamed for this trip.
spec fn clears(event: Event, booking: Booking, policy: Policy, now: Moment) -> Bool {
  match event {
    :visit(visit) => visit.trip == booking.trip
      and visit.arrived <= now
      and (visit.boarded
        or visit.left > now
        or visit.arrived < booking.opens
        or visit.arrived > booking.closes
        or visit.left - visit.arrived < policy.wait_minutes * 1m)
    :excuse(excuse) => excuse.trip == booking.trip and excuse.at <= now
    :cancellation(each) => each.trip == booking.trip and each.at <= now and each.by == :service
    :booking(_) | :letter(_) | :delivery(_) | :appeal(_) | :decision(_) => false
  }
}

// A trip never counts if anything in the log clears it.
pub proof fn logged_events_clear_a_trip(
  events: [Event],
  history: History,
  policy: Policy,
  now: Moment,
) {
  require is_whole_history(history, events), policy.is_in_force(now)

  spec findings = review_rider(history, policy, now).findings
  claim every finding in findings {
    if finding.counts() {
      every event in events { not clears(event, finding.booking, policy, now) }
    }
  }

  case = Case { history, policy, now }
  prove every trip in history.trips {
    if case.counts(trip) {
      every event in events { not clears(event, trip.booking, policy, now) }
    }
  } by {
    nothing_clears(case, trip, events)
  }
}

proof fn nothing_clears(case: Case, trip: Trip, events: [Event]) {
  require is_whole_trip(trip, events), case.counts(trip)
  claim every event in events { not clears(event, trip.booking, case.policy, case.now) }
}

// A rider who kept their booking for the whole window, and had no vehicle, is never blamed.
pub proof fn waiting_in_vain_never_counts(case: Case, trip: Trip) {
  require every visit in trip.visits { visit.arrived > case.now }
  require every each in trip.cancellations { each.at >= trip.booking.closes }
  claim not case.counts(trip)
}

// Rule 4: if the rider was suspended when a trip's window opened, it never counts, for a warning
// or for any letter, whatever has happened to that suspension since.
pub proof fn a_trip_while_suspended_never_counts(case: Case, trip: Trip) {
  require case.policy.is_in_force(trip.booking.opens), trip.booking.opens <= case.now
  require review_rider(case.history, case.policy, trip.booking.opens) returns _
    and review_rider(case.history, case.policy, trip.booking.opens).standing is :suspended(_)

  claim not case.counts(trip)
  claim every finding in review_rider(case.history, case.policy, case.now).findings {
    if finding.booking == trip.booking { not finding.counts() }
  }

  // A letter that suspended them then has still been given, and announced at least as many days.
  opens = trip.booking.opens
  rulings = review_rider(case.history, case.policy, opens).rulings
  prove every ruling in rulings { given_by(case.history.letters, opens).has(ruling.letter) }
  prove every ruling in rulings {
    if ruling.suspends_at(opens) {
      case.timer(ruling.letter).keeps_off(ruling.letter.logged.suspension_days * 24h, opens)
    }
  }

  prove any letter in given_by(case.history.letters, opens) {
    case.timer(letter).keeps_off(letter.logged.suspension_days * 24h, opens)
  }

  prove every letter in given_by(case.history.letters, opens) { case.given_letters().has(letter) }
  prove every each in case.history.trips {
    if each.booking == trip.booking { case.was_in_suspension(each) and not case.counts(each) }
  }
}

// A plain no-show does count, unless it's tied to a missed trip or a late ride, it was in an
// announced suspension, or another vehicle is waiting.
pub proof fn a_plain_no_show_counts(history: History, policy: Policy, now: Moment) {
  require policy.is_in_force(now)

  spec case = Case { history, policy, now }
  spec findings = review_rider(history, policy, now).findings
  claim every trip in history.trips {
    if now - policy.review_days * 24h < trip.booking.closes <= now
        and trip.was_served_properly(policy)
        and (any visit in trip.visits { visit.left <= now })
        and (every visit in trip.visits { not visit.boarded })
        and not (any visit in trip.visits { visit.arrived <= now < visit.left })
        and trip.cancellations.is_empty()
        and trip.excuses.is_empty()
        and not case.is_let_off(trip)
        and not case.was_in_suspension(trip) {
      any finding in findings { finding.booking == trip.booking and finding.counts() }
    }
  }
}

// --- Outings

// Two trips never both count if one is tied to the other.
pub proof fn tied_trips_never_both_count(history: History, policy: Policy, now: Moment) {
  require policy.is_in_force(now)

  spec case = Case { history, policy, now }
  spec findings = review_rider(history, policy, now).findings
  claim every later in findings {
    every earlier in findings {
      if later.counts() and earlier.counts() {
        any trip in history.trips {
          case.agrees_with(earlier, trip) and not case.is_tied_to(later.booking, trip)
        }
      }
    }
  }
}

// Of two tied trips, a warning or a letter can only rest on one, since each needs its trips to
// count. That holds for an old letter's period too, and for an outing that straddles two periods.
pub proof fn an_outing_counts_once(case: Case, earlier: Trip, later: Trip) {
  require case.history.trips.has(earlier), case.is_tied_to(later.booking, earlier)
  claim not (case.counts(earlier) and case.counts(later))
}

// Once a late vehicle has come for a rider who boards it, no trip that's tied to that ride counts,
// for a warning or for any letter, whatever else is on record.
pub proof fn a_late_ride_lets_tied_trips_off(case: Case, ride: Trip, visit: Visit, later: Trip) {
  require case.policy.is_in_force(case.now), case.history.trips.has(ride), ride.visits.has(visit)
  require visit.boarded, ride.booking.closes < visit.arrived <= case.now
  require case.is_tied_to(later.booking, ride)

  claim not case.counts(later)
  claim every finding in review_rider(case.history, case.policy, case.now).findings {
    if finding.booking == later.booking { not finding.counts() }
  }
}

// Says whether the service has kept the rider from getting where this trip ends on time.
spec fn was_let_down(case: Case, trip: Trip) -> Bool {
  case.was_picked_up_late(trip)
    or case.was_missed(trip)
      and ((any each in trip.cancellations { each.at <= case.now and each.by == :service })
        or (any visit in trip.visits {
          visit.arrived <= case.now
            and (visit.arrived < trip.booking.opens
              or visit.arrived > trip.booking.closes
              or visit.left - visit.arrived < case.policy.wait_minutes * 1m)
        })
        or ((every visit in trip.visits { visit.arrived > case.now })
          and every each in trip.cancellations { each.at >= trip.booking.closes }))
}

// A rider whom the service let down is never blamed for a trip that soon follows on by its places,
// whichever way they were going, and whatever the bookings name.
pub proof fn a_failed_ride_lets_the_next_trip_off(case: Case, ride: Trip, later: Trip) {
  require case.history.trips.has(ride), was_let_down(case, ride)
  require follows_by_places(later.booking, ride.booking, case.policy)
  claim not case.counts(later)
}

// --- Letters and suspensions

// A miss can't support a letter if it supported an earlier one, even one given at the same moment.
pub proof fn no_miss_is_punished_twice(
  case: Case,
  trip: Trip,
  letters: [GivenLetter],
  first: Size,
  second: Size,
) {
  require first < second < letters.size
  require case.supports(trip, letters[first], letters[..first])
  claim not case.supports(trip, letters[second], letters[..second])
}

// Rule 7: only a letter that has reached the rider is ruled on, and so can suspend them.
pub proof fn only_given_letters_suspend(history: History, policy: Policy, now: Moment) {
  require policy.is_in_force(now)
  claim every ruling in review_rider(history, policy, now).rulings {
    any letter in history.letters {
      letter.letter == ruling.letter.logged.letter and letter.given is some(given) and given <= now
    }
  }
}

// Nor does logging any other letter keep the rider off, or change their count or their step.
pub proof fn letter_on_its_way_changes_nothing(without: Case, logged: Case, letter: Letter) {
  require without.policy.is_in_force(without.now)
  require not (letter.given is some(given) and given <= without.now)
  require logged.history.letters == without.history.letters + [letter]
  require logged
    == Case { ..without, history: History { ..without.history, letters: logged.history.letters } }

  spec before = review_rider(without.history, without.policy, without.now)
  spec after = review_rider(logged.history, logged.policy, logged.now)
  claim after.rulings == before.rulings and after.standing == before.standing
  claim after.misses == before.misses and after.warning == before.warning
}

// Rule 10: a letter from before the policy came into force never suspends the rider, now or later.
pub proof fn earlier_letters_suspend_nobody(
  history: History,
  policy: Policy,
  now: Moment,
  since: Moment,
) {
  require policy.in_force_from == since, since <= now

  spec review = review_rider(history, policy, now)
  claim every ruling in review.rulings {
    if ruling.effect is :suspension(_) | :held { ruling.letter.logged.as_of >= since }
  }

  claim if review.standing is :suspended(_) {
    any ruling in review.rulings {
      ruling.letter.logged.as_of >= since and ruling.suspends_at(now)
    }
  }

  claim if review.standing is :suspension_ahead(span) {
    any ruling in review.rulings {
      ruling.letter.logged.as_of >= since
        and ruling.effect is :suspension(own)
        and own.from == span.from
    }
  }
}

// Rule 9, over any number of reviews: however often appeals break it up, the time for which a
// letter suspends the rider adds up to no more than it said. Each moment is a microsecond.
pub proof fn never_longer_than_announced(
  history: History,
  policy: Policy,
  letter: GivenLetter,
  moments: [Moment],
) {
  require every at in 1..moments.size { moments[at - 1] < moments[at] }
  require every now in moments {
    policy.is_in_force(now)
      and review_rider(history, policy, now) returns _
      and any ruling in review_rider(history, policy, now).rulings {
        ruling.letter == letter and ruling.suspends_at(now)
      }
  }

  claim moments.size <= (letter.logged.suspension_days * 24h).micros()

  timer = Case { history, policy, now: letter.given }.timer(letter)
  prove every now in moments { timer.is_serving(letter.logged.suspension_days * 24h, now) }
  parts_add_up(timer, letter.logged.suspension_days * 24h, moments)
}

// Nobody is stranded: if a rider is suspended at some time in a service day, their suspension
// covers that day from its first moment to its last. `number` counts the days since 1970.
pub proof fn a_suspension_covers_the_whole_day(
  history: History,
  policy: Policy,
  now: Moment,
  hour: Hour,
  number: Int,
  day_began: Moment,
) {
  require policy.day_start_hour == hour, day_began.micros() == (number * 24 + hour) * 1h.micros()
  require policy.is_in_force(now), day_began <= now < day_began + 24h

  claim if review_rider(history, policy, now).standing is :suspended(span) {
    span.from <= day_began and day_began + 24h <= span.until
  }
}

// --- Appeals

// A rider isn't suspended while the log has an undecided appeal against any letter of theirs.
pub proof fn logged_appeal_holds_a_suspension(
  events: [Event],
  history: History,
  policy: Policy,
  now: Moment,
  letter: Letter,
  filing: Filing,
) {
  require is_whole_history(history, events), policy.is_in_force(now)
  require events.has(:letter(letter)), letter.rider == history.rider
  require events.has(:appeal(filing)), filing.letter == letter.letter, filing.at <= now
  require every event in events {
    if event is :decision(decision) and decision.appeal == filing.appeal { decision.at > now }
  }

  claim review_rider(history, policy, now).standing is not :suspended(_)

  prove filings_in(events).has(filing)
  prove every decision in decisions_on(filing.appeal, events) { decision.at > now }
  prove any appeal in history.appeals {
    appeal.filed <= now and not (appeal.decision is some(decision) and decision.at <= now)
  }
}

// Says whether two cases differ only in that the rider won some appeals that they lost in `lost`.
spec fn is_won_instead(won: Case, lost: Case) -> Bool {
  won == Case { ..lost, history: History { ..lost.history, appeals: won.history.appeals } }
    and are_won_instead(won.history.appeals, lost.history.appeals)
}

spec fn are_won_instead(won: [Appeal], lost: [Appeal]) -> Bool {
  won.size == lost.size and every at, appeal in lost {
    won[at] == appeal
      or (appeal.decision is some(decision)
        and won[at] == Appeal { ..appeal, decision: Decision { ..decision, granted: true } })
  }
}

// Winning an appeal never lengthens any letter's suspension, or the one that the next may announce.
// Nor does it keep the rider off at any moment when losing would have let them ride.
pub proof fn winning_never_hurts(won: Case, lost: Case) {
  require is_won_instead(won, lost), won.policy.is_in_force(won.now), won.now < won.now + 1us

  spec after_win = review_rider(won.history, won.policy, won.now)
  spec after_loss = review_rider(lost.history, lost.policy, lost.now)
  claim if after_win.standing is :suspended(_) { after_loss.standing is :suspended(_) }
  claim if after_win.warning is some(warning) and after_loss.warning is some(other) {
    warning.suspension_days <= other.suspension_days
  }

  letters = after_win.rulings.map(ruling => ruling.letter)
  prove letters == after_loss.rulings.map(ruling => ruling.letter)
  prove every at, letter in letters {
    if won.suspends(letter, letters[..at]) { lost.suspends(letter, letters[..at]) }
  } by {
    suspends_no_longer(won, lost, letter, letters[..at])
  }

  // Both reviews go by `suspends`, so their rulings compare in the same way.
  prove every at, letter in letters {
    after_win.rulings[at].suspends_at(won.now) == won.suspends(letter, letters[..at])
      and after_loss.rulings[at].suspends_at(lost.now) == lost.suspends(letter, letters[..at])
  }

  step_is_no_higher(won, lost, won.now, letters)
}

// --- Drafts

// Says whether the history has nothing after this time, apart from bookings.
spec fn ends_by(history: History, now: Moment) -> Bool {
  (every trip in history.trips {
    (every visit in trip.visits { visit.left <= now })
      and (every each in trip.cancellations { each.at <= now })
      and every excuse in trip.excuses { excuse.at <= now }
  })
    and (every letter in history.letters { not (letter.given is some(given) and given > now) })
    and every appeal in history.appeals {
      appeal.filed <= now and not (appeal.decision is some(decision) and decision.at > now)
    }
}

// Says whether all that happens between the two cases is that this letter is logged, and is given.
spec fn only_adds(later: Case, case: Case, letter: Letter, given: Moment) -> Bool {
  ends_by(case.history, case.now)
    and letter.as_of == case.now
    and case.now <= given <= later.now
    and later.policy == case.policy
    and later.history.trips == case.history.trips
    and later.history.appeals == case.history.appeals
    and later.history.letters == case.history.letters + [Letter { ..letter, given }]
}

// Rule 14: if a draft is logged and comes in time, and nothing else happens, then at every later
// review it stands, and its suspension has exactly the dates that it gave.
pub proof fn a_draft_keeps_its_word(
  case: Case,
  deliver_by: Moment,
  taken: Set<Name>,
  draft: Draft,
  given: Moment,
  later: Case,
) {
  require case.policy.is_in_force(case.now), is_deliverable(deliver_by, case.policy, case.now)
  require draft_letter(case.history, case.policy, case.now, deliver_by, taken) returns _
    and draft_letter(case.history, case.policy, case.now, deliver_by, taken) == draft
  require given <= deliver_by, only_adds(later, case, draft.letter, given)

  // A log's letters have distinct names, `letter_names` has them all, and each appeal names one.
  require case.history.letters.all_distinct(letter => letter.letter)
  require every appeal in case.history.appeals { taken.has(appeal.letter) }

  spec rulings = review_rider(later.history, later.policy, later.now).rulings
  claim rulings.last() is some(ruling)
    and ruling.letter == given_at(draft.letter, given)
    and ruling.effect.stands()
  claim if rulings.last() is some(ruling) and draft.dates is some(dates) {
    ruling.effect == :suspension(dates)
  }

  letter = given_at(draft.letter, given)
  earlier = sort_letters(case.given_letters())
  draft_lists_the_misses(case, draft)
  new_letter_comes_last(case, later, draft.letter, given)
  prove rulings.map(ruling => ruling.letter) == earlier + [letter]
  prove rulings.map(ruling => ruling.letter)[..earlier.size] == earlier
  prove rulings[earlier.size].letter == letter
  copied_warning_stands(case, later, draft.letter, given, earlier)
  step_is_no_lower(case, later, draft.letter, given, deliver_by, earlier)

  // So the step doesn't cut it short, and no appeal is left to move it.
  prove later.sentence(letter, earlier) == draft.letter.suspension_days * 24h
  prove later.runs_straight(rulings[earlier.size], earlier)
}
