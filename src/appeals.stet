// Appeals, and how they hold a suspension.
import json { Json }
import ./policy { Hour }
import ./service_days { in_whole_days, next_day_start }
import ./serving { Timer, after_waiting, day_length, is_on_the_hour, runs_between, stops_between }
import ./trips { Name }

pub data Decision is Json { appeal: Name, at: Moment, granted: Bool }

pub data Appeal { letter: Name, filed: Moment, decision: Decision? = none }

pub fn Appeal.overturns(self, letter: Str) -> Bool {
  @letter == letter and @decision is some(decision) and decision.granted
}

spec fn Appeal.is_as_of(self, whole: Appeal, now: Moment) -> Bool {
  @letter == whole.letter
    and @filed == whole.filed
    and if whole.decision is some(decision) and decision.at <= now {
      @decision == decision
    } else {
      @decision is none
    }
}

// Says whether `known` is all that was known of these appeals at that time, and no more.
pub spec fn are_as_of(known: [Appeal], appeals: [Appeal], now: Moment) -> Bool {
  opaque
  (every appeal in appeals {
    appeal.filed > now or any each in known { each.is_as_of(appeal, now) }
  })
    and every each in known {
      each.filed <= now and any appeal in appeals { each.is_as_of(appeal, now) }
    }
}

// `from` is included, and `until` isn't.
pub data Span is Json { from: Moment, until: Moment }

// Says whether the appeal was over in good time for the span, or only came after it.
pub spec fn Appeal.is_clear_of(self, span: Span, grace: Duration) -> Bool {
  @filed >= span.until or (@decision is some(decision) and decision.at + grace <= span.from)
}

pub spec fn Span.is_on_the_hour(self, day_start: Hour?) -> Bool {
  is_on_the_hour(@from, day_start) and is_on_the_hour(@until, day_start)
}

// Says whether this is the stretch in which the timer comes within a service day of `length`. It
// either runs out, or is cut short by an appeal on its last day.
pub spec fn Span.is_last_of(self, timer: Timer, length: Duration) -> Bool {
  day = day_length(timer.day_start)
  left = length.micros() - timer.served(@from)
  whole_days = if timer.day_start is none { left } else { left - left % 24h.micros() }
  0 <= left <= length.micros()
    and timer.start <= @from <= @until <= @from + left * 1us
    and @is_on_the_hour(timer.day_start)
    and (@until == @from + whole_days * 1us or any appeal in timer.appeals {
      @until <= appeal.filed
        and appeal.filed - @until < day
        and timer.served(appeal.filed) + day.micros() > length.micros()
    })
    and (every appeal in timer.appeals {
      appeal.filed >= @until
        or (appeal.decision is some(decision) and timer.restart(appeal.filed, decision) <= @from)
    })
    and (@from == timer.start or any appeal in timer.appeals {
      appeal.decision is some(decision) and @from == timer.restart(appeal.filed, decision)
    })
}

// Returns the last stretch of a suspension, or none if it's waiting for a decision. Its clock stops
// when an appeal is filed, and starts again `grace` after the decision. Each start waits for a
// service day to begin. A part of a day that's left at the end isn't served, since finishing that
// day would take longer than `length`.
pub fn schedule(
  earliest: Moment,
  length: Duration,
  appeals: [Appeal],
  grace: Duration,
  day_start: Hour?,
) -> Span? {
  require length >= 0s

  claim if result is some(span) { span.from >= earliest and span.until <= span.from + length }
  claim if result is some(span) {
    every appeal in appeals { appeal.is_clear_of(span, grace) }
  }

  // What was served before this stretch, and the stretch itself, make up the whole length, to
  // within a service day.
  spec timer = Timer { start: after_waiting(earliest, day_start), appeals, grace, day_start }
  claim if result is some(span) { span.is_last_of(timer, length) }

  // Nothing but an appeal puts it off.
  claim if result is none {
    any appeal in appeals { appeal.decision is none }
  }

  claim if appeals.is_empty() and (day_start is none or length % 24h == 0s) {
    result == Span { from: timer.start, until: timer.start + length }
  }

  in_order = appeals.sorted_by(appeal => appeal.filed)
  var from = next_day_start(earliest, day_start), remaining = length
  for at, appeal in in_order {
    invariant every done in in_order[..at] {
      done.decision is some(decided) and timer.restart(done.filed, decided) <= from
    }

    invariant from >= timer.start and is_on_the_hour(from, day_start) and remaining >= 0s

    // What has been served and what remains always make up the length.
    invariant timer.served(from) + remaining.micros() == length.micros()

    until = from + in_whole_days(remaining, day_start)
    if appeal.filed >= until { break }

    decision = try appeal.decision
    if appeal.filed > from {
      proof runs_between(timer, from, appeal.filed)
      served = appeal.filed - from
      remaining -= served

      // An appeal on the last day leaves nothing to start again, so this stretch is the last.
      if in_whole_days(remaining, day_start) == 0s {
        if appeals.any(each => each.filed < until and each.decision is none) { return none }
        return Span { from, until: from + in_whole_days(served, day_start) }
      }

      from = appeal.filed
    }

    proof stops_between(timer, from, max(from, timer.restart(appeal.filed, decision)))
    from = next_day_start(max(from, decision.at + grace), day_start)
  }

  Span { from, until: from + in_whole_days(remaining, day_start) }
}
