import ./drafts { draft_letter }
import ./history { History }
import ./letters { Letter }
import ./samples { between, day, example_policy, pending, warned }
import ./trips { Booking, Name }

fn page_for(
  history: History,
  policy: Policy = example_policy(),
  deliver_by: Moment = day(10),
) -> Text {
  draft = draft_letter(history, policy, day(8), deliver_by, Set()) else panic("a warning is due")
  letter_page(draft, policy, "Rider Services\n1 Depot Road", Zone.new_utc())
}

test "a page says all that a rider needs to know" {
  expect page_for(warned()) == """
    Letter ann-1

    Dear ann,

    We are writing about some rides that you booked with us.
    In the 30 days up to 2026-03-08 09:00 UTC,
    3 of your 7 trips count as missed:

      m5  2026-03-05 09:00 UTC  home to clinic  no-show
      m6  2026-03-06 09:00 UTC  home to clinic  no-show
      m7  2026-03-07 09:00 UTC  home to market  late cancellation

    A no-show means that our vehicle came on time and waited, but you did not
    board. A late cancellation means that you canceled after our deadline.

    We send this letter when a rider has at least 3 misses in 30 days,
    and they make up at least 20% of that rider's trips.

    We are sorry to say that your rides will be suspended for 7 days,
    from 2026-03-24 09:00 UTC until 2026-03-31 09:00 UTC.
    Late delivery of this letter, or an appeal, can put these dates back.
    The suspension will not start any sooner.

    If you had a reason for a miss, or our records are wrong, please tell us.
    You may explain any miss, or appeal this letter, by contacting:

      Rider Services
      1 Depot Road

    You keep riding while an appeal is pending.

    Thank you for riding with us.

    """
}

test "a warning alone announces no suspension" {
  page = page_for(History { ..warned(), letters: [] })
  expect page.contains("6 of your 7 trips") and page.contains("only a warning")
  expect not page.contains("suspended")
}

test "while an appeal is pending, a page gives the length and no dates" {
  page = page_for(warned([pending("first", day(5))]))
  expect page.contains("suspended for 7 days.\nThere are no dates yet")
  expect page.contains("14 days after this letter reaches you")
  expect page.count("UTC") == 4
}

test "neither a threshold nor a date is rounded" {
  policy = Policy { ..example_policy(), min_percent: 33.3, suspension_days: [1] }
  page = page_for(warned(), policy, day(10) + 30.5s)
  expect page.contains("at least 33.3% of")
  expect page.contains(
    "1 day,\nfrom 2026-03-24 09:00:30.500 UTC until 2026-03-25 09:00:30.500 UTC."
  )
}

test "a name from the log can't forge a line or a page" {
  var history = History { ..warned(), rider: "ann\n\u{c}Dear ben" }
  history.trips[1] = between(history.trips[1], "home\n", "\u{c}\u{1b}[2J")
  page = page_for(history)
  expect page.lines().size == page_for(warned()).lines().size
  expect not page.has(12) and not page.has(27)
}

// Returns a page with `in_names` in the names of the letter, the rider, a trip and its places.
fn page_with(in_names: Str, in_address: Str) -> Text {
  var draft =
    draft_letter(warned(), example_policy(), day(8), day(10), Set()) else panic("it's due")
  name = Name("a{in_names}z")
  draft.letter = Letter { ..draft.letter, letter: name, rider: name }
  draft.misses.truncate(1)
  draft.misses[0].booking = Booking { ..draft.misses[0].booking, trip: name, from: name, to: name }
  letter_page(draft, example_policy(), "Phone:{in_address}555{in_address}0100", Zone.new_utc())
}

fn expect_printed_rightly(char: Char) {
  in_names = match char {
    '\u{200e}' | '\u{200f}' | '\u{61c}' => ""
    else => if char.is_unsafe_to_print() { "\u{fffd}" } else { "{char}" }
  }

  in_address = match char {
    '\t' => " "
    '\n' => "\n  "
    else => in_names
  }

  expect page_with("{char}", "{char}")
    == page_with("#", "~")
      .replace("a#z", "a{in_names}z")
      .replace(":~555~", ":{in_address}555{in_address}")
}

test "any character is printed in the same way wherever it is on a page" (char: Char) {
  expect_printed_rightly(char)
}

test "so is each control character and direction mark" {
  for code in 0..0x2100 {
    if Char.of(u32(code)) is some(char) and char.is_unsafe_to_print() {
      expect_printed_rightly(char)
    }
  }
}
