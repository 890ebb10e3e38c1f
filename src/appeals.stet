// Appeals, and how they hold a suspension.
import json { Json }
import ./policy { Days, Hour, Policy, days }
import ./service_days { in_whole_days, next_day_start }
import ./serving {
  Timer, after_waiting, day_length, is_on_the_hour, is_over_from, keeps_off_between, runs_between,
  stops_between,
}
import ./trips { Name }

pub data Decision is Json { appeal: Name, at: Moment, granted: Bool }

pub data Appeal { letter: Name, filed: Moment, decision: Decision? = none }

pub fn Appeal.overturns(self, letter: Str) -> Bool {
  @letter == letter and @decision is some(decision) and decision.granted
}

spec fn Appeal.is_as_of(self, whole: Appeal, now: Moment) -> Bool {
  @letter == whole.letter
    and @filed == whole.filed
    and if whole.decision is some(decision) and decision.at <= now {
      @decision == decision
    } else {
      @decision is none
    }
}

// Says whether `known` is all that was known of these appeals at that time, and no more.
pub spec fn are_as_of(known: [Appeal], appeals: [Appeal], now: Moment) -> Bool {
  opaque
  (every appeal in appeals {
    appeal.filed > now or any each in known { each.is_as_of(appeal, now) }
  })
    and every each in known {
      each.filed <= now and any appeal in appeals { each.is_as_of(appeal, now) }
    }
}

// `from` is included, and `until` isn't.
pub data Span is Json { from: Moment, until: Moment }

pub fn Span.has(self, at: Moment) -> Bool { @from <= at < @until }

// Says whether the appeal was over in good time for the span, or only came after it.
pub spec fn Appeal.is_clear_of(self, span: Span, grace: Duration) -> Bool {
  @filed >= span.until or (@decision is some(decision) and decision.at + grace <= span.from)
}

pub spec fn Span.is_on_the_hour(self, day_start: Hour?) -> Bool {
  is_on_the_hour(@from, day_start) and is_on_the_hour(@until, day_start)
}

// Says whether this is the stretch in which the timer comes within a service day of `length`. It
// either runs out, or is cut short by an appeal on its last day.
pub spec fn Span.is_last_of(self, timer: Timer, length: Duration) -> Bool {
  day = day_length(timer.day_start)
  left = length.micros() - timer.served(@from)
  whole_days = if timer.day_start is none { left } else { left - left % 24h.micros() }
  0 <= left <= length.micros()
    and timer.start <= @from <= @until <= @from + left * 1us
    and @is_on_the_hour(timer.day_start)
    and (@until == @from + whole_days * 1us or any appeal in timer.appeals {
      @until <= appeal.filed
        and appeal.filed - @until < day
        and timer.served(appeal.filed) + day.micros() > length.micros()
    })
    and (every appeal in timer.appeals {
      appeal.filed >= @until
        or (appeal.decision is some(decision) and timer.restart(appeal.filed, decision) <= @from)
    })
    and (@from == timer.start or any appeal in timer.appeals {
      appeal.decision is some(decision) and @from == timer.restart(appeal.filed, decision)
    })
}

// The notice of a suspension, as a letter gave it, or as a draft would.
pub data Notice { given: Moment, length: Days, announced_start: Moment? = none } where length > 0

pub fn Notice.earliest_start(self, policy: Policy) -> Moment {
  end_of_notice = @given + days(policy.notice_days)
  if @announced_start is some(date) { max(date, end_of_notice) } else { end_of_notice }
}

pub data Schedule {
  // Just the times at which the suspension keeps the rider off.
  kept_off: List<Span>,
  // The dates to show, which are the whole service days of its last stretch. There are none while
  // an appeal holds it.
  dates: Span?,
}

// Works out when a suspension is served, for a ruling or for a draft. Each appeal ends one stretch
// of it, and the rest follows the decision.
pub fn schedule(notice: Notice, appeals: [Appeal], policy: Policy) -> Schedule {
  spec earliest = notice.earliest_start(policy)
  spec length = notice.length * 24h
  spec grace = policy.days_after_appeal * 24h
  spec day_start = policy.day_start_hour
  spec timer = Timer { start: after_waiting(earliest, day_start), appeals, grace, day_start }

  claim if result.dates is some(span) { span.from >= earliest and span.until <= span.from + length }
  claim if result.dates is some(span) {
    every appeal in appeals { appeal.is_clear_of(span, grace) }
  }

  // What was served before this stretch, and the stretch itself, make up the whole length, to
  // within a service day.
  claim if result.dates is some(span) { span.is_last_of(timer, length) }

  // The stretches have just the moments at which it's being served.
  claim every at: Moment {
    (any span in result.kept_off { span.has(at) }) == timer.keeps_off(length, at)
  }

  // Nothing but an appeal puts it off.
  claim if result.dates is none {
    any appeal in appeals { appeal.decision is none }
  }

  claim if appeals.is_empty() {
    result.dates == Span { from: timer.start, until: timer.start + length }
  }

  var stretch = Stretch(notice.earliest_start(policy), days(notice.length), policy)
  var kept_off = List<Span>()
  pauses = appeals.map(appeal => appeal.pause(policy)).sorted_by(pause => pause.from)
  for index, pause in pauses {
    invariant every done in pauses[..index] {
      done.until is some(end) and after_waiting(max(done.from, end), day_start) <= stretch.from
    }

    invariant stretch.from == timer.start or any each in appeals {
      each.decision is some(decided) and stretch.from == timer.restart(each.filed, decided)
    }

    invariant stretch.from >= timer.start and is_on_the_hour(stretch.from, day_start)
    invariant stretch.length == in_whole_days(stretch.to_serve, day_start) and stretch.length > 0s

    // What has been served and what remains always make up the length.
    invariant timer.served(stretch.from) + stretch.to_serve.micros() == length.micros()

    invariant every at: Moment {
      (any span in kept_off { span.has(at) }) == (at < stretch.from and timer.keeps_off(length, at))
    }

    stretch = stretch.stopped_at(pause.from)
    rest = stretch.rest_after(pause, policy) else break
    proof runs_between(timer, stretch.from, stretch.until())
    proof keeps_off_between(timer, length, stretch.from, stretch.until())
    proof stops_between(timer, stretch.until(), rest.from)
    if stretch.length > 0s { kept_off.push(stretch.span()) }
    stretch = rest
  }

  proof runs_between(timer, stretch.from, stretch.until())
  proof keeps_off_between(timer, length, stretch.from, stretch.until())
  proof if in_whole_days(stretch.to_serve - stretch.length, day_start) == 0s {
    is_over_from(timer, length, stretch.until())
  }

  kept_off.push(stretch.span())
  Schedule { kept_off, dates: stretch.dates(appeals, policy) }
}

// The time for which an appeal holds every suspension. It has no end while the appeal is pending.
data Pause { from: Moment, until: Moment? }

fn Appeal.pause(self, policy: Policy) -> Pause {
  decision = @decision else return Pause { from: @filed, until: none }
  Pause { from: @filed, until: decision.at + days(policy.days_after_appeal) }
}

// An unbroken part of a suspension. `to_serve` is what was left of the suspension when it began.
data Stretch { from: Moment, length: Duration, to_serve: Duration }

// A stretch waits for a service day to begin. It leaves out any part of a day at its end, since
// finishing that day would take longer than the rider has to serve.
fn Stretch.new(earliest: Moment, to_serve: Duration, policy: Policy) -> Stretch {
  Stretch {
    from: next_day_start(earliest, policy.day_start_hour),
    length: in_whole_days(to_serve, policy.day_start_hour),
    to_serve,
  }
}

fn Stretch.until(self) -> Moment { @from + @length }
fn Stretch.span(self) -> Span { Span { from: @from, until: @until() } }

// A stretch that's stopped before it begins is empty.
fn Stretch.stopped_at(self, at: Moment) -> Stretch {
  if at < @until() { Stretch { ..self, length: max(at, @from) - @from } } else { self }
}

// Returns the next stretch, unless the appeal is pending or there's no whole service day left.
fn Stretch.rest_after(self, pause: Pause, policy: Policy) -> Stretch? {
  earliest = max(@until(), try pause.until)
  rest = Stretch(earliest, @to_serve - @length, policy)
  if rest.length > 0s { rest } else { none }
}

// Returns its whole service days, unless an appeal is pending from before it was due to end.
fn Stretch.dates(self, appeals: [Appeal], policy: Policy) -> Span? {
  due_to_end = @from + in_whole_days(@to_serve, policy.day_start_hour)
  if appeals.any(appeal => appeal.decision is none and appeal.filed < due_to_end) { return none }

  Span { from: @from, until: @from + in_whole_days(@length, policy.day_start_hour) }
}
