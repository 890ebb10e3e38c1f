// The rules of NOTES.md, in terms of what's on a rider's record. The claims on `review_rider` are
// stated with these. They call none of the code that they judge, so one slip can't change both.
import unicode
import ./appeals { Appeal, Span }
import ./history { History }
import ./journeys { Finding }
import ./letters { GivenLetter, Letter, Ruling }
import ./policy { Days, Policy }
import ./serving { Timer, after_waiting }
import ./trips { Booking, Trip }

// Says whether `later` soon goes on from where `earlier` ends, or back to where it starts.
pub spec fn follows_by_places(later: Booking, earlier: Booking, policy: Policy) -> Bool {
  opaque
  later.opens > earlier.opens
    and later.opens - earlier.opens <= policy.return_within_minutes * 1m
    and (unicode.name_key(later.from) == unicode.name_key(earlier.to)
      or unicode.name_key(later.to) == unicode.name_key(earlier.from))
}

// Says whether it names one of the rider's `trips`, and ends where that one starts.
pub spec fn goes_home(booking: Booking, trips: [Trip]) -> Bool {
  opaque
  any named in trips {
    booking.return_of == named.booking.trip
      and unicode.name_key(booking.to) == unicode.name_key(named.booking.from)
  }
}

pub spec fn given_at(letter: Letter, given: Moment) -> GivenLetter {
  require letter.as_of <= given

  GivenLetter { logged: Letter { ..letter, given }, given }
}

// Returns the letters that had reached the rider by this time.
pub spec fn given_by(letters: [Letter], now: Moment) -> [GivenLetter] {
  letters.filter_map(letter => if letter.given is some(given) and given <= now {
    given_at(letter, given)
  } else {
    none
  })
}

// One rider's case at one time. The history may go on past `now`, and the rules ignore that part.
pub spec data Case { history: History, policy: Policy, now: Moment }

spec fn Case.was_ridden(self, trip: Trip) -> Bool {
  any visit in trip.visits { visit.left <= @now and visit.boarded }
}

spec fn Case.was_canceled_by_service(self, trip: Trip) -> Bool {
  any each in trip.cancellations { each.at <= @now and each.by == :service }
}

spec fn Case.was_canceled_no_later_than(self, trip: Trip, deadline: Moment) -> Bool {
  any each in trip.cancellations { each.at <= @now and each.at <= deadline }
}

pub spec fn Case.was_canceled_in_time(self, trip: Trip) -> Bool {
  opaque
  not @was_ridden(trip)
    and not @was_canceled_by_service(trip)
    and @was_canceled_no_later_than(
      trip,
      trip.booking.opens - @policy.late_cancellation_minutes * 1m,
    )
}

// Whoever caused it.
pub spec fn Case.was_missed(self, trip: Trip) -> Bool {
  opaque
  not @was_ridden(trip) and not @was_canceled_in_time(trip)
}

// The service did its part, and the rider either wasn't there or gave up the trip too late,
// with or without an excuse.
pub spec fn Case.was_passed_up(self, trip: Trip) -> Bool {
  opaque
  @was_missed(trip)
    and not @was_canceled_by_service(trip)
    and (every visit in trip.visits {
      if visit.arrived <= @now {
        visit.left <= @now
          and trip.booking.opens <= visit.arrived <= trip.booking.closes
          and visit.left - visit.arrived >= @policy.wait_minutes * 1m
      }
    })
    and ((any visit in trip.visits { visit.left <= @now })
      or any each in trip.cancellations { each.at <= @now and each.at < trip.booking.closes })
}

pub spec fn Case.is_riders_miss(self, trip: Trip) -> Bool {
  opaque
  @was_passed_up(trip) and every excuse in trip.excuses { excuse.at > @now }
}

pub spec fn Case.is_tied_to(self, later: Booking, earlier: Trip) -> Bool {
  finishes_outing = goes_home(earlier.booking, @history.trips) and @was_passed_up(earlier)
  later.return_of == earlier.booking.trip
    or (follows_by_places(later, earlier.booking, @policy) and not finishes_outing)
}

pub spec fn Case.was_picked_up_late(self, trip: Trip) -> Bool {
  opaque
  any visit in trip.visits {
    visit.boarded and trip.booking.closes < visit.arrived <= @now
  }
}

pub spec fn Case.is_let_off(self, trip: Trip) -> Bool {
  any earlier in @history.trips {
    (@was_missed(earlier) or @was_picked_up_late(earlier)) and @is_tied_to(trip.booking, earlier)
  }
}

// Says whether its window opened while a given letter would keep the rider off, had that letter
// stood for all the days that it announced.
pub spec fn Case.was_in_suspension(self, trip: Trip) -> Bool {
  opaque
  trip.booking.opens <= @now and any letter in @given_letters() {
    @timer(letter).keeps_off(letter.logged.suspension_days * 24h, trip.booking.opens)
  }
}

pub spec fn Case.counts(self, trip: Trip) -> Bool {
  opaque
  @is_riders_miss(trip) and not @is_let_off(trip) and not @was_in_suspension(trip)
}

pub spec fn Case.is_in_share(self, trip: Trip) -> Bool {
  opaque
  not @was_canceled_in_time(trip) or @is_let_off(trip)
}

// Says whether a finding is the right verdict on this trip.
pub spec fn Case.agrees_with(self, finding: Finding, trip: Trip) -> Bool {
  finding.booking == trip.booking
    and finding.counts() == @counts(trip)
    and finding.is_in_share() == @is_in_share(trip)
}

pub spec fn Case.is_in_period(self, trip: Trip, as_of: Moment) -> Bool {
  as_of - @policy.review_days * 24h < trip.booking.closes <= as_of
}

// Counts the trips that the misses are a share of, in the review at `as_of`.
pub spec fn Case.count_trips(self, as_of: Moment) -> Int {
  @history.trips.count(trip => @is_in_period(trip, as_of) and @is_in_share(trip))
}

pub spec fn Case.is_pattern(self, misses: Int, as_of: Moment) -> Bool {
  misses >= @policy.min_misses
    and misses * 100 * 100 >= @policy.min_percent.units * @count_trips(as_of)
}

pub spec fn Case.given_letters(self) -> [GivenLetter] { given_by(@history.letters, @now) }

pub spec fn Case.is_in_post(self, letter: Letter) -> Bool {
  letter.as_of <= @now
    and @now - letter.as_of <= @policy.review_days * 24h
    and not (letter.given is some(given) and given <= @now)
}

// Says whether a warning would have to list this trip now.
pub spec fn Case.must_list(self, trip: Trip) -> Bool {
  @counts(trip)
    and @is_in_period(trip, @now)
    and every letter in @given_letters() { trip.booking.opens > letter.given }
}

pub spec fn Case.is_last_letter(self, last: Moment?) -> Bool {
  if last is some(given) {
    given <= @now
      and (any letter in @given_letters() { letter.given == given })
      and every letter in @given_letters() { letter.given <= given }
  } else {
    @given_letters().is_empty()
  }
}

pub spec fn Case.was_overturned(self, letter: GivenLetter) -> Bool {
  any appeal in @history.appeals {
    appeal.letter == letter.logged.letter
      and appeal.filed <= @now
      and appeal.decision is some(decision)
      and decision.at <= @now
      and decision.granted
  }
}

pub spec fn Case.has_pending_appeal(self) -> Bool {
  any appeal in @history.appeals {
    appeal.filed <= @now and not (appeal.decision is some(decision) and decision.at <= @now)
  }
}

// Says whether every appeal so far was decided long enough before this time.
pub spec fn Case.are_appeals_over_by(self, at: Moment) -> Bool {
  every appeal in @history.appeals {
    if appeal.filed <= @now {
      appeal.filed <= at
        and appeal.decision is some(decision)
        and decision.at <= @now
        and decision.at + @policy.days_after_appeal * 24h <= at
    }
  }
}

// Says whether `from` is the first start of a service day, from `earliest` on, that's long enough
// after each decision so far.
pub spec fn Case.is_first_clear_moment(self, from: Moment, earliest: Moment) -> Bool {
  grace = @policy.days_after_appeal * 24h
  day_start = @policy.day_start_hour
  from >= earliest
    and (every appeal in @history.appeals {
      if appeal.filed <= @now and appeal.decision is some(decision) and decision.at <= @now {
        decision.at + grace <= from
      }
    })
    and (from == after_waiting(earliest, day_start) or any appeal in @history.appeals {
      appeal.decision is some(decision)
        and decision.at <= @now
        and from == after_waiting(decision.at + grace, day_start)
    })
}

// From here on, `earlier` is the letters that came before the one in question, in order.
pub spec fn Case.supports(self, trip: Trip, letter: GivenLetter, earlier: [GivenLetter]) -> Bool {
  letter.logged.trips.has(trip.booking.trip)
    and @counts(trip)
    and @is_in_period(trip, letter.logged.as_of)
    and every each in earlier { trip.booking.opens > each.given }
}

pub spec fn Case.stands(self, letter: GivenLetter, earlier: [GivenLetter]) -> Bool {
  opaque
  not @was_overturned(letter)
    and letter.given - letter.logged.as_of <= @policy.review_days * 24h
    and @is_pattern(
      @history.trips.count(trip => @supports(trip, letter, earlier)),
      letter.logged.as_of,
    )
}

// Returns the policy's step for a letter that's given at this time.
pub spec fn Case.step(self, given: Moment, earlier: [GivenLetter]) -> Days {
  opaque
  on_record = range_list(0, earlier.size).count(
    at => @stands(earlier[at], earlier[..at])
      and given < earlier[at].given + @policy.record_days * 24h
  )
  @policy.suspension_days[min(on_record, @policy.suspension_days.size - 1)]
}

pub spec fn is_from_earlier_policy(letter: GivenLetter, policy: Policy) -> Bool {
  policy.in_force_from is some(since) and letter.logged.as_of < since
}

// Returns how long a letter suspends the rider for, in all.
pub spec fn Case.sentence(self, letter: GivenLetter, earlier: [GivenLetter]) -> Duration {
  if not @stands(letter, earlier) or is_from_earlier_policy(letter, @policy) { return 0s }
  min(letter.logged.suspension_days, @step(letter.given, earlier)) * 24h
}

// A suspension's clock waits for the end of the notice period, for any date that was announced, and
// then for a service day to begin.
pub spec fn clock_start(letter: GivenLetter, policy: Policy) -> Moment {
  end_of_notice = letter.given + policy.notice_days * 24h
  earliest = if letter.logged.suspension_from is some(date) and date > end_of_notice {
    date
  } else {
    end_of_notice
  }

  after_waiting(earliest, policy.day_start_hour)
}

pub spec fn timer_for(letter: GivenLetter, appeals: [Appeal], policy: Policy) -> Timer {
  Timer {
    start: clock_start(letter, policy),
    appeals,
    grace: policy.days_after_appeal * 24h,
    day_start: policy.day_start_hour,
  }
}

pub spec fn Case.timer(self, letter: GivenLetter) -> Timer {
  timer_for(letter, @history.appeals, @policy)
}

// Says whether the effect is one unbroken suspension, if there's a sentence and no appeal in its
// way.
pub spec fn Case.runs_straight(self, ruling: Ruling, earlier: [GivenLetter]) -> Bool {
  opaque
  from = clock_start(ruling.letter, @policy)
  length = @sentence(ruling.letter, earlier)
  if length > 0s and @are_appeals_over_by(from) {
    ruling.effect == :suspension(Span { from, until: from + length })
  } else {
    true
  }
}

// Says whether the rider is serving this letter's suspension now.
pub spec fn Case.suspends(self, letter: GivenLetter, earlier: [GivenLetter]) -> Bool {
  opaque
  @timer(letter).is_serving(@sentence(letter, earlier), @now)
}
