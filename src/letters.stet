// Checks each letter that the operator gave a rider, and works out what follows from it.
import json { Json }
import ./appeals { Appeal, Notice, Span, schedule }
import ./journeys { Finding }
import ./periods { Period }
import ./policy { Days, Policy, days }
import ./rules { is_from_earlier_policy, timer_for }
import ./trips { Name }

// A warning, which is also the notice of any suspension that it announces.
pub data Letter is Json {
  letter: Name,
  rider: Name,
  // The time of the review that it reports, and when it reached the rider, if it has.
  as_of: Moment,
  given: Moment? = none,
  trips: List<Name>,
  suspension_days: Days = 0,
  // The date that it gives for the start of its suspension.
  suspension_from: Moment? = none,
}
  where given is none or (given is some(at) and as_of <= at),
    "the letter was given before the review that it reports"

// A letter that has reached its rider. No other kind can be ruled on.
pub data GivenLetter { logged: Letter, given: Moment } where logged.given == given

pub fn Letter.if_given(self) -> GivenLetter? {
  given = try @given
  GivenLetter { logged: self, given }
}

// Returns the names of the letters that are on their way, in order. The letters are as they were
// known at `now`. One that would come too late to stand is taken as lost.
pub fn names_in_post(letters: [Letter], policy: Policy, now: Moment) -> List<Name> {
  claim every letter in letters {
    if letter.given is none and now - letter.as_of <= policy.review_days * 24h {
      result.has(letter.letter)
    }
  }

  claim every name in result {
    any letter in letters {
      letter.letter == name
        and letter.given is none
        and now - letter.as_of <= policy.review_days * 24h
    }
  }

  letters
    .filter(letter => letter.given is none and now <= letter.as_of + days(policy.review_days))
    .map(letter => letter.letter)
    .sorted()
}

pub type Effect =
  | overturned        // The rider won an appeal against it.
  | stale             // It came more than a review period after its review.
  | unfounded         // The trips that it lists don't make a pattern.
  | warning           // It stands, with no suspension.
  | earlier_policy    // It stands, but its suspension was let off when the policy changed.
  | held              // Its suspension is waiting for an appeal to be decided.
  | suspension(Span)  // Its suspension is past, running or still to come.

pub Effect is Json { tag = :member("type") }

pub fn Effect.stands(self) -> Bool {
  match self {
    :overturned | :stale | :unfounded => false
    :warning | :earlier_policy | :held | :suspension(_) => true
  }
}

pub data Ruling { letter: GivenLetter, effect: Effect }

pub spec fn Ruling.suspends_at(self, now: Moment) -> Bool {
  @effect is :suspension(span) and span.from <= now < span.until
}

// Says whether the listed trips make a pattern by themselves. One that doesn't count is struck out,
// and a miss that the rider wasn't told of can't take its place.
pub fn GivenLetter.is_founded(
  self,
  last_letter: Moment?,
  findings: [Finding],
  policy: Policy,
) -> Bool {
  period = Period { as_of: @logged.as_of, last_letter }
  misses = findings.count(
    finding => period.may_list(finding, policy) and @logged.trips.has(finding.booking.trip)
  )
  policy.is_pattern(misses, period.count_trips(findings, policy))
}

// What the rider is owed before and during the suspension that this letter announces.
pub spec fn GivenLetter.allows(self, span: Span, appeals: [Appeal], policy: Policy) -> Bool {
  @logged.suspension_days > 0
    and span.from >= @given + policy.notice_days * 24h
    and (@logged.suspension_from is none
      or (@logged.suspension_from is some(date) and span.from >= date))
    and span.is_on_the_hour(policy.day_start_hour)
    and span.until <= span.from + @logged.suspension_days * 24h
    and (any step in policy.suspension_days { span.until <= span.from + step * 24h })
    and every appeal in appeals {
      appeal.is_clear_of(span, policy.days_after_appeal * 24h)
        and not appeal.overturns(@logged.letter)
    }
}

// Returns when the last of these letters was given.
pub fn last_given(rulings: [Ruling]) -> Moment? { rulings.last()?.letter.given }

// Returns the longest suspension that a letter given at this time may announce.
pub fn longest_suspension(earlier: [Ruling], given: Moment, policy: Policy) -> Days {
  claim policy.suspension_days.has(result)

  policy.step_after(earlier.count(ruling => ruling.is_on_record(given, policy)))
}

pub fn Ruling.is_on_record(self, at: Moment, policy: Policy) -> Bool {
  @effect.stands() and at < @letter.given + days(policy.record_days)
}

// Says whether this is the effect of `letter`, given the rulings before it.
pub spec fn Effect.is_due(
  self,
  letter: GivenLetter,
  earlier: [Ruling],
  findings: [Finding],
  appeals: [Appeal],
  policy: Policy,
) -> Bool {
  opaque
  length =
    min(letter.logged.suspension_days, longest_suspension(earlier, letter.given, policy)) * 24h
  timer = timer_for(letter, appeals, policy)
  is_earlier = is_from_earlier_policy(letter, policy)
  @stands()
      == (not (any appeal in appeals { appeal.overturns(letter.logged.letter) })
        and letter.given - letter.logged.as_of <= policy.review_days * 24h
        and letter.is_founded(last_given(earlier), findings, policy))
    and match self {
      :overturned | :stale | :unfounded => true
      :warning => length == 0s
      :earlier_policy => length > 0s and is_earlier
      :held => length > 0s and not is_earlier and any appeal in appeals { appeal.decision is none }
      :suspension(span) => length > 0s and not is_earlier and span.is_last_of(timer, length)
    }
}

fn GivenLetter.effect(
  self,
  earlier: [Ruling],
  findings: [Finding],
  appeals: [Appeal],
  policy: Policy,
) -> Effect {
  claim result.is_due(self, earlier, findings, appeals, policy)
  claim if result.stands() { @is_founded(last_given(earlier), findings, policy) }
  claim if result is :suspension(span) { @allows(span, appeals, policy) }

  if appeals.any(appeal => appeal.overturns(@logged.letter)) { return :overturned }
  if @given > @logged.as_of + days(policy.review_days) { return :stale }
  if not @is_founded(last_given(earlier), findings, policy) { return :unfounded }

  length = min(@logged.suspension_days, longest_suspension(earlier, @given, policy))
  if length == 0 { return :warning }
  if not policy.is_in_force(@logged.as_of) { return :earlier_policy }

  dates = schedule(@notice_of(length), appeals, policy).dates else return :held
  :suspension(dates)
}

fn GivenLetter.notice_of(self, length: Days) -> Notice {
  require length > 0

  Notice { given: @given, length, announced_start: @logged.suspension_from }
}

pub spec fn are_announced_by(
  spans: [Span],
  letters: [GivenLetter],
  appeals: [Appeal],
  policy: Policy,
) -> Bool {
  opaque
  every at: Moment {
    (any span in spans { span.has(at) }) == any letter in letters {
      timer_for(letter, appeals, policy).keeps_off(letter.logged.suspension_days * 24h, at)
    }
  }
}

// Returns when these letters would keep the rider off, had each stood for all the days that it
// announced. It ignores the rulings, so that lifting a suspension can't make its trips count.
pub fn announced_spans(letters: [GivenLetter], appeals: [Appeal], policy: Policy) -> List<Span> {
  claim are_announced_by(result, letters, appeals, policy)

  letters.flat_map(letter => letter.announced_days(appeals, policy))
}

fn GivenLetter.announced_days(self, appeals: [Appeal], policy: Policy) -> List<Span> {
  claim every at: Moment {
    (any span in result { span.has(at) })
      == timer_for(self, appeals, policy).keeps_off(@logged.suspension_days * 24h, at)
  }

  if @logged.suspension_days == 0 { return [] }
  schedule(@notice_of(@logged.suspension_days), appeals, policy).kept_off
}

// Says whether these are rulings on just those letters, by time and then by name.
pub spec fn are_in_order(rulings: [Ruling], letters: [GivenLetter]) -> Bool {
  is_permutation(rulings.map(ruling => ruling.letter), letters) and every at, ruling in rulings {
    every earlier in rulings[..at] {
      (earlier.letter.given, earlier.letter.logged.letter)
        <= (ruling.letter.given, ruling.letter.logged.letter)
    }
  }
}

pub fn sort_letters(letters: [GivenLetter]) -> List<GivenLetter> {
  letters.sorted_by(letter => (letter.given, letter.logged.letter[..]))
}

// Rules on one rider's letters, in the order in which they were given.
pub fn rule_on(
  letters: [GivenLetter],
  findings: [Finding],
  appeals: [Appeal],
  policy: Policy,
) -> List<Ruling> {
  claim result.size == letters.size
  claim are_in_order(result, letters)
  claim result.map(ruling => ruling.letter) == sort_letters(letters)
  claim every at, ruling in result {
    ruling.effect.is_due(ruling.letter, result[..at], findings, appeals, policy)
  }

  claim every ruling in result { letters.has(ruling.letter) }
  claim every ruling in result {
    if ruling.effect is :suspension(span) { ruling.letter.allows(span, appeals, policy) }
  }

  claim every at, ruling in result {
    if ruling.effect.stands() {
      ruling.letter.is_founded(last_given(result[..at]), findings, policy)
    }
  }

  var rulings = List<Ruling>()
  in_order = sort_letters(letters)
  for at, letter in in_order {
    invariant rulings.map(ruling => ruling.letter) == in_order[..at]

    rulings.push(Ruling { letter, effect: letter.effect(rulings, findings, appeals, policy) })
  }

  rulings
}
