// Writes a review for people to read.
import unicode
import zone { Zone }
import ./journeys { Finding }
import ./letters { Effect, Ruling }
import ./policy { Policy }
import ./standing { Review, Standing }
import ./wording { TimeStyle, during, in_days, trip_row, when }

pub fn text_report(review: Review, policy: Policy, local: Zone) -> Text {
  style = TimeStyle { local, keeps_seconds: false }

  // A table of one cell, since a table makes a name from the log safe to print.
  var report = unicode.format_table([["{review.rider}: {describe(review.standing, style)}"]], [])
  since = if review.period.last_letter is none { "" } else { " since the last letter" }
  report += "  Misses that count{since}: {review.misses}. Trips in the period: {review.trips}.\n"

  counted = review.findings.filter(finding => review.period.may_list(finding, policy))
  heading = match review.warning {
    none => "Counted, with no pattern"
    some(warning) if warning.suspension_days == 0 =>
      "A warning has to list these trips, and can't announce a suspension"
    some(warning) => "A warning has to list these trips, and may announce a suspension of up to "
      + in_days(warning.suspension_days)
  }

  report += section(heading, counted.map(miss => trip_row(miss, style)))

  removed = review.findings.filter(
    finding => finding.outcome.is_miss() and not review.period.may_list(finding, policy)
  )
  report += section(
    "Not counted",
    removed.map(miss => trip_row(miss, style, note_on(miss, review))),
  )

  var letters = review.rulings.map(ruling => letter_row(ruling, style))
  for name in review.in_post { letters.push([name, "in the post"]) }
  report + section("Letters", letters)
}

fn letter_row(ruling: Ruling, style: TimeStyle) -> List<Text> {
  given = "given {when(ruling.letter.given, style)}"
  [ruling.letter.logged.letter, given, describe_effect(ruling.effect, style)]
}

fn section(heading: Str, rows: [List<Text>]) -> Text {
  if rows.is_empty() { return "" }
  var text = "  {heading}:\n"
  for line in unicode.format_table(rows, []).lines() { text += "    {line}\n" }
  text
}

// Returns why a miss doesn't count, if its outcome doesn't say.
fn note_on(miss: Finding, review: Review) -> Text {
  match miss.let_off_by {
    some(:missed(earlier)) => ", on the return of missed trip {earlier}"
    some(:late(earlier)) => ", on the return of late ride {earlier}"
    none if miss.counts() and not review.period.is_fresh(miss) => ", before the last letter"
    none => ""
  }
}

fn describe(standing: Standing, style: TimeStyle) -> Text {
  match standing {
    :suspended(span) => "suspended until {when(span.until, style)}"
    :appeal_pending => "may ride, with an appeal pending"
    :suspension_ahead(span) => "may ride, but will be suspended {during(span, style)}"
    :warning_due => "may ride, and a warning is due"
    :warned => "may ride, with a letter on record"
    :clear => "may ride"
  }
}

fn describe_effect(effect: Effect, style: TimeStyle) -> Text {
  match effect {
    :overturned => "overturned on appeal"
    :stale => "void, since it came too long after its review"
    :unfounded => "void, since its trips don't make a pattern"
    :warning => "a warning alone"
    :earlier_policy => "sent under an earlier policy"
    :held => "its suspension is held by an appeal"
    :suspension(span) => "suspension {during(span, style)}"
  }
}
