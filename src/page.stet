// Writes a drafted letter as a page for its rider.
import printf { replace_control_chars }
import unicode
import zone { Zone }
import ./drafts { Draft }
import ./policy { Policy }
import ./wording { TimeStyle, during, in_days, trip_row, when }

// `appeal_to` may be an address of several lines.
pub fn letter_page(draft: Draft, policy: Policy, appeal_to: Str, local: Zone) -> Text {
  // A letter's dates are a promise, so they aren't rounded to the minute as a report's are.
  style = TimeStyle { local, keeps_seconds: true }
  letter = draft.letter
  period = in_days(policy.review_days)
  percent = policy.min_percent.text().without_trailing_zeros()
  address = appeal_to.replace("\t", " ")
  trips = unicode.format_table(draft.misses.map(miss => trip_row(miss, style)), [])
  """
    Letter {printable(letter.letter)}

    Dear {printable(letter.rider)},

    We are writing about some rides that you booked with us.
    In the {period} up to {when(letter.as_of, style)},
    {draft.misses.size} of your {draft.trips} trips count as missed:

    {indented(trips)}

    A no-show means that our vehicle came on time and waited, but you did not
    board. A late cancellation means that you canceled after our deadline.

    We send this letter when a rider has at least {policy.min_misses} misses in {period},
    and they make up at least {percent}% of that rider's trips.

    {consequence(draft, policy, style)}

    If you had a reason for a miss, or our records are wrong, please tell us.
    You may explain any miss, or appeal this letter, by contacting:

    {indented(address)}

    You keep riding while an appeal is pending.

    Thank you for riding with us.

    """
}

fn consequence(draft: Draft, policy: Policy, style: TimeStyle) -> Text {
  if draft.letter.suspension_days == 0 {
    return "This letter is only a warning. It does not suspend your rides."
  }

  length = in_days(draft.letter.suspension_days)
  match draft.dates {
    some(dates) => """
      We are sorry to say that your rides will be suspended for {length},
      {during(dates, style)}.
      Late delivery of this letter, or an appeal, can put these dates back.
      The suspension will not start any sooner.
      """
    none => """
      We are sorry to say that your rides will be suspended for {length}.
      There are no dates yet, because you have an appeal pending.
      The suspension will not start before that appeal is decided, or until
      {in_days(policy.notice_days)} after this letter reaches you. Late delivery or another appeal
      can put it back.
      """
  }
}

fn indented(text: Str) -> Text { text.lines().map(line => "  {printable(line)}").join("\n") }

// Leaves out the invisible direction marks, as a table does, and replaces other control characters.
fn printable(text: Str) -> Text {
  replace_control_chars(text.replace("\u{200e}", "").replace("\u{200f}", "").replace("\u{61c}", ""))
}
