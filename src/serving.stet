// What it means to serve a suspension, moment by moment, and why the parts add up. It's only for
// claims, and knows nothing of how `schedule` works.
import ./appeals { Appeal, are_as_of }

// A suspension's clock runs from `start`, except from each appeal until `grace` after its decision.
pub spec data Timer { start: Moment, appeals: [Appeal], grace: Duration }

pub spec fn Timer.is_running(self, at: Moment) -> Bool {
  at >= @start and every appeal in @appeals {
    at < appeal.filed or (appeal.decision is some(decision) and at >= decision.at + @grace)
  }
}

// Counts the microseconds before this time in which it ran.
pub spec fn Timer.served(self, until: Moment) -> Int {
  decreases (until - @start).micros()
  claim result >= 0

  if until <= @start { 0 } else { @served(until - 1us) + Int(@is_running(until - 1us)) }
}

pub spec fn Timer.is_serving(self, length: Duration, at: Moment) -> Bool {
  @is_running(at) and @served(at) < length.micros()
}

pub proof fn runs_between(timer: Timer, from: Moment, until: Moment) {
  require from <= until,
    every at: Moment {
      if from <= at < until { timer.is_running(at) }
    }

  decreases (until - from).micros()
  claim timer.served(until) == timer.served(from) + (until - from).micros()

  if from < until { runs_between(timer, from, until - 1us) }
}

pub proof fn stops_between(timer: Timer, from: Moment, until: Moment) {
  require from <= until,
    every at: Moment {
      if from <= at < until { not timer.is_running(at) }
    }

  decreases (until - from).micros()
  claim timer.served(until) == timer.served(from)

  if from < until { stops_between(timer, from, until - 1us) }
}

pub proof fn never_runs_backward(timer: Timer, from: Moment, until: Moment) {
  require from <= until
  decreases (until - from).micros()
  claim timer.served(from) <= timer.served(until)

  if from < until { never_runs_backward(timer, from, until - 1us) }
}

// Only the appeals that were known by a time matter until then.
pub proof fn ignores_the_future(known: Timer, whole: Timer, now: Moment, until: Moment) {
  require known.start == whole.start, known.grace == whole.grace, whole.grace >= 0s
  require are_as_of(known.appeals, whole.appeals, now), until <= now
  decreases (until - whole.start).micros()
  claim known.is_running(until) == whole.is_running(until)
  claim known.served(until) == whole.served(until)

  if until > whole.start { ignores_the_future(known, whole, now, until - 1us) }
}

// However the appeals fall, the moments at which a suspension is being served add up to no more
// than its length.
pub proof fn parts_add_up(timer: Timer, length: Duration, moments: [Moment]) {
  require length >= 0s, every at in 1..moments.size { moments[at - 1] < moments[at] }
  require every at in moments { timer.is_serving(length, at) }
  claim moments.size <= length.micros()
  claim if moments.last() is some(last) { moments.size <= timer.served(last) + 1 }

  if moments.size >= 2 {
    before = moments[moments.size - 2]
    parts_add_up(timer, length, moments[..moments.size - 1])
    never_runs_backward(timer, before + 1us, moments[moments.size - 1])
  }
}
