// What it means to serve a suspension, moment by moment, and why the parts add up. It's only for
// claims, and knows nothing of how `schedule` works.
import ./appeals { Appeal, Decision, are_as_of }
import ./policy { Hour }

// If the policy has no `day_start`, each microsecond is a service day of its own.
pub spec fn day_length(day_start: Hour?) -> Duration {
  if day_start is none { 1us } else { 24h }
}

// Returns the time since this service day began.
pub spec fn time_into_day(at: Moment, day_start: Hour?) -> Duration {
  hour = day_start else return 0s
  (at.micros() - (hour * 1h).micros()).floor_mod(24h.micros()) * 1us
}

pub spec fn rest_of_day(at: Moment, day_start: Hour?) -> Duration {
  day_length(day_start) - time_into_day(at, day_start)
}

// A time that would be past the last moment that a clock can show stops there, whatever the hour.
pub spec fn is_on_the_hour(at: Moment, day_start: Hour?) -> Bool {
  time_into_day(at, day_start) == 0s or at == at + 1us
}

// Returns when a suspension starts, if it would otherwise start at this time.
pub spec fn after_waiting(at: Moment, day_start: Hour?) -> Moment {
  claim is_on_the_hour(result, day_start) and at <= result and result - at < day_length(day_start)

  if time_into_day(at, day_start) == 0s { at } else { at + rest_of_day(at, day_start) }
}

// A suspension's clock runs from `start`, except from each appeal until a service day begins, at
// least `grace` after its decision.
pub spec data Timer { start: Moment, appeals: [Appeal], grace: Duration, day_start: Hour? }

pub spec fn Timer.restart(self, filed: Moment, decision: Decision) -> Moment {
  after_waiting(max(filed, decision.at + @grace), @day_start)
}

pub spec fn Timer.is_running(self, at: Moment) -> Bool {
  at >= @start and every appeal in @appeals {
    at < appeal.filed
      or (appeal.decision is some(decision) and at >= @restart(appeal.filed, decision))
  }
}

// Counts the microseconds before this time in which it ran.
pub spec fn Timer.served(self, until: Moment) -> Int {
  decreases (until - @start).micros()
  claim result >= 0

  if until <= @start { 0 } else { @served(until - 1us) + Int(@is_running(until - 1us)) }
}

// A rider is only kept off if the rest of the service day fits in `length`.
pub spec fn Timer.is_serving(self, length: Duration, at: Moment) -> Bool {
  @is_running(at) and @served(at) + rest_of_day(at, @day_start).micros() <= length.micros()
}

// The same, but for the last moment that a clock can show, which no span can have in it.
pub spec fn Timer.keeps_off(self, length: Duration, at: Moment) -> Bool {
  opaque

  claim if result { @is_running(at) }

  at < at + 1us and @is_serving(length, at)
}

pub proof fn runs_between(timer: Timer, from: Moment, until: Moment) {
  require from <= until,
    every at: Moment {
      if from <= at < until { timer.is_running(at) }
    }

  decreases (until - from).micros()
  claim timer.served(until) == timer.served(from) + (until - from).micros()

  if from < until { runs_between(timer, from, until - 1us) }
}

pub proof fn stops_between(timer: Timer, from: Moment, until: Moment) {
  require from <= until,
    every at: Moment {
      if from <= at < until { not timer.is_running(at) }
    }

  decreases (until - from).micros()
  claim timer.served(until) == timer.served(from)

  if from < until { stops_between(timer, from, until - 1us) }
}

pub proof fn never_runs_backward(timer: Timer, from: Moment, until: Moment) {
  require from <= until
  decreases (until - from).micros()
  claim timer.served(from) <= timer.served(until)

  if from < until { never_runs_backward(timer, from, until - 1us) }
}

// A clock that's running has run since the service day began.
pub proof fn runs_from_day_start(timer: Timer, at: Moment) {
  require is_on_the_hour(timer.start, timer.day_start), timer.is_running(at), at < at + 1us

  spec elapsed = time_into_day(at, timer.day_start)
  claim timer.is_running(at - elapsed)
  claim timer.served(at) == timer.served(at - elapsed) + elapsed.micros()
}

// A clock that starts on the hour keeps the rider off for as many whole days as are left to serve.
pub proof fn keeps_off_between(timer: Timer, length: Duration, from: Moment, until: Moment) {
  spec left = length.micros() - timer.served(from)

  require is_on_the_hour(from, timer.day_start)
  require (until - from).micros()
    <= if timer.day_start is none { left } else { left - left % 24h.micros() }
  require every at: Moment {
    if from <= at < until { timer.is_running(at) }
  }

  claim every at: Moment {
    if from <= at < until { timer.keeps_off(length, at) }
  } by {
    if from <= at < until { runs_between(timer, from, at) }
  }
}

// Once less than a service day is left to serve, and that day is over, the rider may always ride.
pub proof fn is_over_from(timer: Timer, length: Duration, end: Moment) {
  require is_on_the_hour(timer.start, timer.day_start)
  require is_on_the_hour(end, timer.day_start) or not timer.is_running(end)
  require end == end + 1us
    or timer.served(end) + day_length(timer.day_start).micros() > length.micros()

  claim every at: Moment {
    if end <= at { not timer.keeps_off(length, at) }
  } by {
    if end <= at < at + 1us and timer.is_running(at) {
      runs_from_day_start(timer, at)
      never_runs_backward(timer, end, at - time_into_day(at, timer.day_start))
    }
  }
}

// Only the appeals that were known by a time matter until then.
pub proof fn ignores_the_future(known: Timer, whole: Timer, now: Moment, until: Moment) {
  require known.start == whole.start, known.grace == whole.grace, whole.grace >= 0s
  require known.day_start == whole.day_start
  require are_as_of(known.appeals, whole.appeals, now), until <= now
  decreases (until - whole.start).micros()
  claim known.is_running(until) == whole.is_running(until)
  claim known.served(until) == whole.served(until)

  if until > whole.start { ignores_the_future(known, whole, now, until - 1us) }
}

// However the appeals fall, the moments at which a suspension is being served add up to no more
// than its length.
pub proof fn parts_add_up(timer: Timer, length: Duration, moments: [Moment]) {
  require length >= 0s, every at in 1..moments.size { moments[at - 1] < moments[at] }
  require every at in moments { timer.is_serving(length, at) }
  claim moments.size <= length.micros()
  claim if moments.last() is some(last) { moments.size <= timer.served(last) + 1 }

  if moments.size >= 2 {
    before = moments[moments.size - 2]
    parts_add_up(timer, length, moments[..moments.size - 1])
    never_runs_backward(timer, before + 1us, moments[moments.size - 1])
  }
}
