// One rider's standing, and the warning that's due, if any.
part proofs/standing

import json { Json }
import ./appeals { Appeal, Span, are_as_of }
import ./history { History }
import ./journeys { Finding, judge, opened_during }
import ./letters {
  GivenLetter, Ruling, longest_suspension, announced_spans, are_announced_by, are_in_order,
  last_given, names_in_post, rule_on, sort_letters,
}
import ./periods { Period }
import ./policy { Days, Policy }
import ./rules { Case, goes_home }
import ./serving {
  Timer, day_length, ignores_the_future, is_on_the_hour, never_runs_backward, runs_between,
  runs_from_day_start, stops_between, time_into_day,
}
import ./trips { Name, Trip }

// The first of these that applies. A rider may ride in all but the first. A span starts with one
// letter's suspension, and ends when the rider may ride again.
pub type Standing =
  | suspended(Span)
  | appeal_pending
  | suspension_ahead(Span)
  | warning_due
  | warned  // A letter is on record, and would raise the step of the next.
  | clear

pub Standing is Json { tag = :member("type") }

// What a letter about this review has to list, and the longest suspension that it may announce.
pub data Warning { trips: List<Finding>, suspension_days: Days }

pub data Review {
  rider: Name,
  period: Period,
  standing: Standing,
  // Every trip of the period, in order of time.
  findings: List<Finding>,
  // The misses that count toward the next letter, and the trips that they're a share of.
  misses: Size,
  trips: Size,
  // This is there whenever the misses make a pattern, whatever the standing.
  warning: Warning?,
  rulings: List<Ruling>,
  // The letters that are on their way, in order of name. They have no ruling yet.
  in_post: List<Name>,
}

// Says whether the rider is kept off for all of this span, and may ride as soon as it ends.
spec fn is_unbroken_to_its_end(span: Span, rulings: [Ruling]) -> Bool {
  (every at: Moment {
    if span.from <= at < span.until {
      any ruling in rulings { ruling.suspends_at(at) }
    }
  }) and every ruling in rulings { not ruling.suspends_at(span.until) }
}

// Says whether what's been served and the rest of this span fall short of `length` by less than a
// service day.
spec fn ends_in_full(timer: Timer, span: Span, length: Duration, now: Moment) -> Bool {
  total = timer.served(now) + (span.until - max(now, span.from)).micros()
  0 <= length.micros() - total < day_length(timer.day_start).micros()
}

// Says whether the span starts when a suspension that's running now did.
spec fn starts_with_one_running(span: Span, rulings: [Ruling], now: Moment) -> Bool {
  any ruling in rulings {
    ruling.effect is :suspension(own) and span.from == own.from and own.from <= now < own.until
  }
}

// Its claims go by subject: trips, the warning, letters, a suspension's start, its length, and the
// standing. src/promises.stet proves from them that other harms never come to a rider.
pub fn review_rider(history: History, policy: Policy, now: Moment) -> Review {
  require policy.is_in_force(now)

  spec case = Case { history, policy, now }
  spec to_list = history.trips.filter(trip => case.must_list(trip))
  spec letters = result.rulings.map(ruling => ruling.letter)
  claim result.rider == history.rider and result.period.as_of == now

  // Trips: it has just those of the period, each with the verdict that the rules give it.
  claim every trip in history.trips {
    if now - policy.review_days * 24h < trip.booking.closes <= now {
      any finding in result.findings { case.agrees_with(finding, trip) }
    }
  }

  claim every finding in result.findings {
    now - policy.review_days * 24h < finding.booking.closes <= now
      and any trip in history.trips { case.agrees_with(finding, trip) }
  }

  // The warning: one is due exactly when the misses since the last letter make a pattern.
  claim case.is_last_letter(result.period.last_letter)
  claim result.misses == to_list.size and result.trips == case.count_trips(now)
  claim (result.warning is not none) == case.is_pattern(to_list.size, now)

  // It lists exactly those misses, which are never just one, and gives the rider's own step.
  claim if result.warning is some(warning) {
    is_permutation(warning.trips.map(each => each.booking), to_list.map(trip => trip.booking))
      and warning.trips.size >= 2
      and every finding in warning.trips { finding.counts() }
  }

  claim if result.warning is some(warning) { warning.suspension_days == case.step(now, letters) }

  // The reports work from the findings, so those have to agree with the counts and the warning.
  spec to_report = result.findings.filter(each => result.period.may_list(each, policy))
  claim result.misses == to_report.size
    and result.trips == result.findings.count(each => each.is_in_share())
  claim if result.warning is some(warning) { warning.trips == to_report }

  // Letters: each that has been given has a ruling, and stands just if the rules say so. Their
  // order depends only on the letters, so two reviews can be compared.
  claim are_in_order(result.rulings, case.given_letters())
  claim letters == sort_letters(case.given_letters())
  claim every at, ruling in result.rulings {
    ruling.effect.stands() == case.stands(ruling.letter, letters[..at])
  }

  // A letter is in the post from its review until it's given or lost.
  claim every name: Name {
    result.in_post.has(name)
      == any letter in history.letters { letter.letter == name and case.is_in_post(letter) }
  }

  // A suspension's start: its own letter stands, and was given a whole notice period before.
  claim every at, ruling in result.rulings {
    if ruling.effect is :suspension(span) {
      case.given_letters().has(ruling.letter)
        and case.stands(ruling.letter, letters[..at])
        and ruling.letter.given + policy.notice_days * 24h <= span.from
    }
  }

  // However early a letter comes, its suspension never starts before the date that it gave.
  claim every ruling in result.rulings {
    if ruling.effect is :suspension(span) and ruling.letter.logged.suspension_from is some(date) {
      date <= span.from
    }
  }

  // It starts and ends on the hour at which service days begin, if the policy has one.
  claim every ruling in result.rulings {
    if ruling.effect is :suspension(span) { span.is_on_the_hour(policy.day_start_hour) }
  }

  // Unless an appeal is in its way, it runs straight through from when its clock starts.
  claim every at, ruling in result.rulings { case.runs_straight(ruling, letters[..at]) }

  // A suspension's length: it's no more than its letter said, or than the policy allows this rider.
  claim every at, ruling in result.rulings {
    if ruling.effect is :suspension(span) {
      span.until <= span.from + ruling.letter.logged.suspension_days * 24h
        and span.until <= span.from + case.sentence(ruling.letter, letters[..at])
        and any step in policy.suspension_days { span.until <= span.from + step * 24h }
    }
  }

  // It runs exactly while the rider is serving its sentence, which stops for every appeal. This
  // leaves out the last moment that a clock can show.
  claim every at, ruling in result.rulings {
    if now < now + 1us {
      ruling.suspends_at(now) == case.suspends(ruling.letter, letters[..at])
    }
  }

  // What has been served and what's still to come add up to no more than the sentence.
  claim every at, ruling in result.rulings {
    if ruling.effect is :suspension(span) and span.from <= now < span.until {
      case.timer(ruling.letter).is_running(now)
        and case.timer(ruling.letter).served(now) + (span.until - now).micros()
          <= case.sentence(ruling.letter, letters[..at]).micros()
    }
  }

  // Nor does a letter's suspension, running or still to come, end before the sentence is served,
  // apart from part of a service day. If the policy has no such days, nothing is let off.
  claim every at, ruling in result.rulings {
    if ruling.effect is :suspension(span) and now < span.until < span.until + 1us {
      sentence = case.sentence(ruling.letter, letters[..at])
      ends_in_full(case.timer(ruling.letter), span, sentence, now)
    }
  }

  // The standing: a rider is suspended exactly while a letter's suspension runs.
  claim (result.standing is :suspended(_))
    == any ruling in result.rulings { ruling.suspends_at(now) }
  claim if result.standing is :suspended(span) {
    span.from <= now < span.until and starts_with_one_running(span, result.rulings, now)
  }

  // That's never while an appeal is pending, or until the policy's time has passed since each
  // decision.
  claim if result.standing is :suspended(span) {
    every appeal in history.appeals {
      if appeal.filed <= now {
        appeal.decision is some(decision)
          and decision.at <= now
          and decision.at + policy.days_after_appeal * 24h <= span.from
      }
    }
  }

  // Its dates are on the hour, and end when the rider may ride again, whichever letters keep them
  // off.
  claim if result.standing is :suspended(span) | :suspension_ahead(span) {
    span.is_on_the_hour(policy.day_start_hour) and is_unbroken_to_its_end(span, result.rulings)
  }

  known = history.as_of(now)
  given = known.letters.filter_map(letter => letter.if_given())
  announced = announced_spans(given, known.appeals, policy)
  all_findings = judge(known.trips, announced, policy, now)
  proof trips_in_suspension_are_marked(case, known.appeals, announced)
  proof trips_are_judged(case, known.trips, announced, all_findings)
  rulings = rule_on(given, all_findings, known.appeals, policy)

  period = Period { as_of: now, last_letter: last_given(rulings) }
  findings = all_findings
    .filter(finding => period.covers(finding, policy))
    .sorted_by(finding => (finding.booking.opens, finding.booking.trip[..]))
  listed = findings.filter(finding => period.may_list(finding, policy))
  misses = listed.size
  trips = findings.count(finding => finding.is_in_share())
  proof letters_are_judged(case, all_findings, known.appeals, rulings)
  proof sentences_are_served(case, all_findings, known.appeals, rulings)
  proof sentences_run_straight(case, all_findings, known.appeals, rulings)
  proof step_is_found(case, rulings, now)
  proof last_letter_is_found(case, rulings)
  proof period_is_counted(case, all_findings, period, findings)
  proof period_is_judged(case, all_findings, period, findings)

  warning: Warning? = if policy.is_pattern(misses, trips) {
    Warning { trips: listed, suspension_days: longest_suspension(rulings, now, policy) }
  } else {
    none
  }

  standing = decide_standing(rulings, known.appeals, warning is not none, policy, now)
  proof if standing is :suspended(span) { appeals_are_over(case, known.appeals, rulings, span) }

  in_post = names_in_post(known.letters, policy, now)
  Review {
    rider: history.rider,
    period,
    standing,
    findings,
    misses,
    trips,
    warning,
    rulings,
    in_post,
  }
}

fn decide_standing(
  rulings: [Ruling],
  appeals: [Appeal],
  is_warning_due: Bool,
  policy: Policy,
  now: Moment,
) -> Standing {
  claim if result is :suspended(span) {
    span.from <= now < span.until and starts_with_one_running(span, rulings, now)
  }

  claim if result is :suspended(span) | :suspension_ahead(span) {
    is_unbroken_to_its_end(span, rulings)
  }

  claim if result is :suspended(span) | :suspension_ahead(span) {
    (any ruling in rulings { ruling.effect is :suspension(own) and own.from == span.from })
      and any ruling in rulings {
        ruling.effect is :suspension(own) and own.until == span.until
      }
  }

  claim (result is :suspended(_)) == any ruling in rulings { ruling.suspends_at(now) }

  spans = rulings.filter_map(ruling => if ruling.effect is :suspension(span) { span } else { none })
  if spans.filter(span => span.from <= now < span.until).max_by(span => span.until) is some(span) {
    return :suspended(run_on(span, spans))
  }

  if appeals.any(appeal => appeal.decision is none) { return :appeal_pending }
  if spans.filter(span => now < span.from).min_by(span => span.from) is some(span) {
    return :suspension_ahead(run_on(span, spans))
  }

  if is_warning_due { return :warning_due }
  if rulings.any(ruling => ruling.is_on_record(now, policy)) { :warned } else { :clear }
}

// Extends a suspension through those that overlap it or follow straight on. They run at the same
// time, and aren't added up.
fn run_on(first: Span, spans: [Span]) -> Span {
  var until = first.until
  while spans.first_where(span => span.from <= until < span.until) is some(next) {
    decreases spans.count(span => until < span.until)

    until = next.until
  }

  Span { from: first.from, until }
}
