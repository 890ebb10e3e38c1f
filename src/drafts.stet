// Drafts the letter that a warning calls for.
import ./appeals { Notice, Span, schedule }
import ./history { History }
import ./journeys { Finding }
import ./letters { Letter, longest_suspension, sort_letters }
import ./policy { Days, Policy, days }
import ./rules { Case }
import ./serving { Timer, after_waiting, stops_between }
import ./standing { review_rider }
import ./trips { Name }

pub data Draft {
  // What goes in the log.
  letter: Letter,
  // The misses that it lists, and the trips that they're a share of.
  misses: List<Finding>,
  trips: Size,
  // The dates of its suspension, unless it has none or an appeal is pending.
  dates: Span?,
}

// A letter that came any later would be void.
pub fn is_deliverable(deliver_by: Moment, policy: Policy, now: Moment) -> Bool {
  claim result == (now <= deliver_by and deliver_by - now <= policy.review_days * 24h)

  now <= deliver_by <= now + days(policy.review_days)
}

// Pass it every rider's history, since no two letters in a log may share a name.
pub fn letter_names(histories: [History]) -> Set<Name> {
  claim every name: Name {
    result.has(name) == any history in histories {
      any letter in history.letters { letter.letter == name }
    }
  }

  Set.of(histories.flat_map(history => history.letters.map(letter => letter.letter)))
}

// Returns the letter that's due at `now`, if any, for delivery by `deliver_by`.
pub fn draft_letter(
  history: History,
  policy: Policy,
  now: Moment,
  deliver_by: Moment,
  taken: Set<Name>,
) -> Draft? {
  require policy.is_in_force(now), is_deliverable(deliver_by, policy, now)

  spec case = Case { history, policy, now }
  spec to_list = history.trips.filter(trip => case.must_list(trip))

  // There's a letter exactly when a warning is due, and none of the rider's is in the post.
  claim (result is not none)
    == (case.is_pattern(to_list.size, now)
      and every letter in history.letters { not case.is_in_post(letter) })

  claim if result is some(draft) {
    draft.letter.rider == history.rider
      and draft.letter.as_of == now
      and draft.letter.given is none
      and not taken.has(draft.letter.letter)
  }

  // It lists just the misses that count, once each.
  claim if result is some(draft) {
    is_permutation(draft.misses.map(each => each.booking), to_list.map(trip => trip.booking))
      and draft.letter.trips == draft.misses.map(each => each.booking.trip)
      and draft.trips == case.count_trips(now)
  }

  // It announces the step that the rider's record allows at the time of delivery.
  claim if result is some(draft) {
    draft.letter.suspension_days == case.step(deliver_by, sort_letters(case.given_letters()))
  }

  // A suspension has dates exactly when no appeal is pending, and the log gets the same start.
  claim if result is some(draft) {
    (draft.dates is not none)
        == (draft.letter.suspension_days > 0 and not case.has_pending_appeal())
      and draft.letter.suspension_from == draft.dates?.from
  }

  // They start as soon as the notice period and every appeal allow, and cover the whole length.
  claim if result is some(draft) and draft.dates is some(dates) {
    case.is_first_clear_moment(dates.from, deliver_by + policy.notice_days * 24h)
      and dates.until == dates.from + draft.letter.suspension_days * 24h
  }

  claim if result is some(draft) and draft.dates is some(dates) {
    dates.is_on_the_hour(policy.day_start_hour)
  }

  review = review_rider(history, policy, now)
  warning = try review.warning
  prove if review.in_post.first() is some(name) { review.in_post.has(name) }
  if not review.in_post.is_empty() { return none }

  // A letter may have left the rider's record by then, so this can be less than the warning's step.
  suspension_days = longest_suspension(review.rulings, deliver_by, policy)
  dates = dates_if_given(history, policy, now, deliver_by, suspension_days)
  letter = Letter {
    letter: first_free_name(history.rider, taken),
    rider: history.rider,
    as_of: now,
    trips: warning.trips.map(finding => finding.booking.trip),
    suspension_days,
    suspension_from: dates?.from,
  }

  Draft { letter, misses: warning.trips, trips: review.trips, dates }
}

// Returns the dates of a suspension whose letter is given at `given`, by what's known at `now`.
fn dates_if_given(
  history: History,
  policy: Policy,
  now: Moment,
  given: Moment,
  length: Days,
) -> Span? {
  require now <= given

  spec case = Case { history, policy, now }
  claim (result is not none) == (length > 0 and not case.has_pending_appeal())
  claim if result is some(dates) {
    case.is_first_clear_moment(dates.from, given + policy.notice_days * 24h)
      and dates.until == dates.from + length * 24h
  }

  appeals = history.as_of(now).appeals
  if length == 0 or appeals.any(appeal => appeal.decision is none) { return none }

  dates = schedule(Notice { given, length }, appeals, policy).dates
  spec timer = Timer {
    start: after_waiting(given + policy.notice_days * 24h, policy.day_start_hour),
    appeals,
    grace: policy.days_after_appeal * 24h,
    day_start: policy.day_start_hour,
  }

  proof if dates is some(span) { stops_between(timer, timer.start, span.from) }
  dates
}

// Two riders never get the same name, since all that's before its last hyphen is the rider's.
fn first_free_name(rider: Name, taken: Set<Name>) -> Name {
  claim not taken.has(result)

  var number = 1
  while taken.has("{rider}-{number}") { number += 1 }
  "{rider}-{number}"
}
