// Writes a review for people to read.
import unicode
import zone { Zone }
import ./appeals { Span }
import ./journeys { Finding }
import ./letters { Effect, Ruling }
import ./policy { Policy }
import ./standing { Review, Standing }

pub fn text_report(review: Review, policy: Policy, local: Zone) -> Text {
  // A table of one cell, since a table makes a name from the log safe to print.
  var report = unicode.format_table([["{review.rider}: {describe(review.standing, local)}"]], [])
  since = if review.period.last_letter is none { "" } else { " since the last letter" }
  report += "  Misses that count{since}: {review.misses}. Trips in the period: {review.trips}.\n"

  counted = review.findings.filter(finding => review.period.may_list(finding, policy))
  heading = match review.warning {
    none => "Counted, with no pattern"
    some(warning) if warning.suspension_days == 0 =>
      "A warning has to list these trips, and can't announce a suspension"
    some(warning) => "A warning has to list these trips, and may announce a suspension of up to "
      + warning.suspension_days.with_noun("day", "days")
  }

  report += section(heading, counted.map(finding => trip_row(finding, review, local)))

  removed = review.findings.filter(
    finding => finding.outcome.is_miss() and not review.period.may_list(finding, policy)
  )
  report += section("Not counted", removed.map(finding => trip_row(finding, review, local)))

  var letters = review.rulings.map(ruling => letter_row(ruling, local))
  for name in review.in_post { letters.push([name, "in the post"]) }
  report + section("Letters", letters)
}

fn letter_row(ruling: Ruling, local: Zone) -> List<Text> {
  given = "given {when(ruling.letter.given, local)}"
  [ruling.letter.logged.letter, given, describe_effect(ruling.effect, local)]
}

fn section(heading: Str, rows: [List<Text>]) -> Text {
  if rows.is_empty() { return "" }
  var text = "  {heading}:\n"
  for line in unicode.format_table(rows, []).lines() { text += "    {line}\n" }
  text
}

fn trip_row(finding: Finding, review: Review, local: Zone) -> List<Text> {
  booking = finding.booking
  note = match finding.let_off_by {
    some(:missed(earlier)) => ", on the return of missed trip {earlier}"
    some(:late(earlier)) => ", on the return of late ride {earlier}"
    none if finding.counts() and not review.period.is_fresh(finding) => ", before the last letter"
    none => ""
  }

  [
    booking.trip,
    when(booking.opens, local),
    "{booking.from} to {booking.to}",
    "{finding.outcome.description}{note}",
  ]
}

fn describe(standing: Standing, local: Zone) -> Text {
  match standing {
    :suspended(span) => "suspended until {when(span.until, local)}"
    :appeal_pending => "may ride, with an appeal pending"
    :suspension_ahead(span) => "may ride, but will be suspended {during(span, local)}"
    :warning_due => "may ride, and a warning is due"
    :warned => "may ride, with a letter on record"
    :clear => "may ride"
  }
}

fn describe_effect(effect: Effect, local: Zone) -> Text {
  match effect {
    :overturned => "overturned on appeal"
    :stale => "void, since it came too long after its review"
    :unfounded => "void, since its trips don't make a pattern"
    :warning => "a warning alone"
    :earlier_policy => "sent under an earlier policy"
    :held => "its suspension is held by an appeal"
    :suspension(span) => "suspension {during(span, local)}"
  }
}

fn during(span: Span, local: Zone) -> Text {
  "from {when(span.from, local)} until {when(span.until, local)}"
}

fn when(moment: Moment, local: Zone) -> Text { local.format("%Y-%m-%d %H:%M %Z", moment) }
