// Appeals, and how they hold a suspension.
import json { Json }
import ./policy { Hour }
import ./service_days { in_whole_days, next_day_start }
import ./serving {
  Timer, after_waiting, day_length, is_on_the_hour, is_over_from, keeps_off_between, runs_between,
  stops_between,
}
import ./trips { Name }

pub data Decision is Json { appeal: Name, at: Moment, granted: Bool }

pub data Appeal { letter: Name, filed: Moment, decision: Decision? = none }

pub fn Appeal.overturns(self, letter: Str) -> Bool {
  @letter == letter and @decision is some(decision) and decision.granted
}

spec fn Appeal.is_as_of(self, whole: Appeal, now: Moment) -> Bool {
  @letter == whole.letter
    and @filed == whole.filed
    and if whole.decision is some(decision) and decision.at <= now {
      @decision == decision
    } else {
      @decision is none
    }
}

// Says whether `known` is all that was known of these appeals at that time, and no more.
pub spec fn are_as_of(known: [Appeal], appeals: [Appeal], now: Moment) -> Bool {
  opaque
  (every appeal in appeals {
    appeal.filed > now or any each in known { each.is_as_of(appeal, now) }
  })
    and every each in known {
      each.filed <= now and any appeal in appeals { each.is_as_of(appeal, now) }
    }
}

// `from` is included, and `until` isn't.
pub data Span is Json { from: Moment, until: Moment }

pub fn Span.has(self, at: Moment) -> Bool { @from <= at < @until }

// The stretches of a suspension that appeals cut short, and its last, unless that's waiting for a
// decision.
pub data Schedule { cut_short: List<Span>, last: Span? }

pub fn Schedule.stretches(self) -> List<Span> {
  if @last is some(span) { @cut_short + [span] } else { @cut_short }
}

// Says whether the appeal was over in good time for the span, or only came after it.
pub spec fn Appeal.is_clear_of(self, span: Span, grace: Duration) -> Bool {
  @filed >= span.until or (@decision is some(decision) and decision.at + grace <= span.from)
}

pub spec fn Span.is_on_the_hour(self, day_start: Hour?) -> Bool {
  is_on_the_hour(@from, day_start) and is_on_the_hour(@until, day_start)
}

// Says whether this is the stretch in which the timer comes within a service day of `length`. It
// either runs out, or is cut short by an appeal on its last day.
pub spec fn Span.is_last_of(self, timer: Timer, length: Duration) -> Bool {
  day = day_length(timer.day_start)
  left = length.micros() - timer.served(@from)
  whole_days = if timer.day_start is none { left } else { left - left % 24h.micros() }
  0 <= left <= length.micros()
    and timer.start <= @from <= @until <= @from + left * 1us
    and @is_on_the_hour(timer.day_start)
    and (@until == @from + whole_days * 1us or any appeal in timer.appeals {
      @until <= appeal.filed
        and appeal.filed - @until < day
        and timer.served(appeal.filed) + day.micros() > length.micros()
    })
    and (every appeal in timer.appeals {
      appeal.filed >= @until
        or (appeal.decision is some(decision) and timer.restart(appeal.filed, decision) <= @from)
    })
    and (@from == timer.start or any appeal in timer.appeals {
      appeal.decision is some(decision) and @from == timer.restart(appeal.filed, decision)
    })
}

// Works out when a suspension is served. Its clock stops when an appeal is filed, and starts again
// `grace` after the decision. Each start waits for a service day to begin. A part of a day that's
// left at the end isn't served, since finishing that day would take longer than `length`.
pub fn schedule(
  earliest: Moment,
  length: Duration,
  appeals: [Appeal],
  grace: Duration,
  day_start: Hour?,
) -> Schedule {
  require length >= 0s

  claim if result.last is some(span) { span.from >= earliest and span.until <= span.from + length }
  claim if result.last is some(span) {
    every appeal in appeals { appeal.is_clear_of(span, grace) }
  }

  // What was served before this stretch, and the stretch itself, make up the whole length, to
  // within a service day.
  spec timer = Timer { start: after_waiting(earliest, day_start), appeals, grace, day_start }
  claim if result.last is some(span) { span.is_last_of(timer, length) }

  // The stretches have just the moments at which it's being served.
  claim every at: Moment {
    (any span in result.stretches() { span.has(at) }) == timer.keeps_off(length, at)
  }

  // Nothing but an appeal puts it off.
  claim if result.last is none {
    any appeal in appeals { appeal.decision is none }
  }

  claim if appeals.is_empty() and (day_start is none or length % 24h == 0s) {
    result.last == Span { from: timer.start, until: timer.start + length }
  }

  in_order = appeals.sorted_by(appeal => appeal.filed)
  var from = next_day_start(earliest, day_start), remaining = length, cut_short = List<Span>()
  for index, appeal in in_order {
    invariant every done in in_order[..index] {
      done.decision is some(decided) and timer.restart(done.filed, decided) <= from
    }

    invariant from >= timer.start and is_on_the_hour(from, day_start) and remaining >= 0s

    // What has been served and what remains always make up the length.
    invariant timer.served(from) + remaining.micros() == length.micros()

    invariant every at: Moment {
      (any span in cut_short { span.has(at) }) == (at < from and timer.keeps_off(length, at))
    }

    until = from + in_whole_days(remaining, day_start)
    if appeal.filed >= until { break }

    if appeal.filed > from {
      cut_short.push(Span { from, until: appeal.filed })
      proof runs_between(timer, from, appeal.filed)
      proof keeps_off_between(timer, length, from, appeal.filed)
      served = appeal.filed - from
      remaining -= served

      // An appeal on the last day leaves nothing to start again, so this stretch is the last.
      if in_whole_days(remaining, day_start) == 0s {
        proof is_over_from(timer, length, appeal.filed)
        is_held = appeals.any(each => each.filed < until and each.decision is none)
        last = Span { from, until: from + in_whole_days(served, day_start) }
        return Schedule { cut_short, last: if is_held { none } else { last } }
      }

      from = appeal.filed
    }

    decision = appeal.decision else return Schedule { cut_short, last: none }
    proof stops_between(timer, from, max(from, timer.restart(appeal.filed, decision)))
    from = next_day_start(max(from, decision.at + grace), day_start)
  }

  last = Span { from, until: from + in_whole_days(remaining, day_start) }
  proof runs_between(timer, from, last.until)
  proof keeps_off_between(timer, length, from, last.until)
  proof is_over_from(timer, length, last.until)
  Schedule { cut_short, last }
}
