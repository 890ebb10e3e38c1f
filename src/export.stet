// Writes a review or a draft as JSON, for a booking or a mailing system to read.
import json { Json }
import ./drafts { Draft }
import ./events { Event }
import ./journeys { Finding }
import ./letters { Effect }
import ./policy { Days, Policy }
import ./standing { Review, Standing }
import ./trips { Name, Outcome }

data RiderEntry is Json {
  rider: Name,
  as_of: Moment,
  may_ride: Bool,
  standing: Standing,
  misses: Size,
  trips: Size,
  warning: WarningEntry?,
  missed_trips: List<TripEntry>,
  letters: List<LetterEntry>,
  in_post: List<Name>?,
}

data WarningEntry { trips: List<Name>, suspension_days: Days }
data LetterEntry { letter: Name, effect: Effect }

data TripEntry {
  trip: Name,
  from: Name,
  to: Name,
  opens: Moment,
  closes: Moment,
  outcome: Outcome,
  missed_outbound: Name?,
  late_outbound: Name?,
  counts: Bool,
}

pub fn json_report(review: Review, policy: Policy) -> Text {
  json.encode(RiderEntry {
    rider: review.rider,
    as_of: review.period.as_of,
    may_ride: review.standing is not :suspended(_),
    standing: review.standing,
    misses: review.misses,
    trips: review.trips,
    warning: review.warning.map(warning => WarningEntry {
      trips: warning.trips.map(finding => finding.booking.trip),
      suspension_days: warning.suspension_days,
    }),
    missed_trips: review.findings
      .filter(finding => finding.outcome.is_miss())
      .map(finding => trip_entry(finding, review.period.may_list(finding, policy))),
    letters: review.rulings.map(ruling => LetterEntry {
      letter: ruling.letter.logged.letter,
      effect: ruling.effect,
    }),
    in_post: if review.in_post.is_empty() { none } else { review.in_post },
  })
}

// Returns the line that adds this letter to the log.
pub fn log_line(draft: Draft) -> Text { json.encode(Event.letter(draft.letter)) }

fn trip_entry(finding: Finding, counts: Bool) -> TripEntry {
  TripEntry {
    trip: finding.booking.trip,
    from: finding.booking.from,
    to: finding.booking.to,
    opens: finding.booking.opens,
    closes: finding.booking.closes,
    outcome: finding.outcome,
    missed_outbound: if finding.let_off_by is some(:missed(name)) { name } else { none },
    late_outbound: if finding.let_off_by is some(:late(name)) { name } else { none },
    counts,
  }
}
