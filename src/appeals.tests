import ./samples { day, decided, example_policy, pending, span }

// Schedules a suspension whose notice period ends at `earliest`.
fn dates_from(
  earliest: Moment,
  length: Days,
  appeals: [Appeal],
  day_start_hour: Hour?,
  days_after_appeal: Days = 1,
) -> Span? {
  policy = Policy { ..example_policy(), days_after_appeal, day_start_hour }
  schedule(Notice { given: earliest - policy.notice_days * 24h, length }, appeals, policy).dates
}

// Schedules seven days from day 10, with one day's grace after a decision.
fn week_with(appeals: [Appeal], day_start: Hour? = none) -> Span? {
  dates_from(day(10), 7, appeals, day_start)
}

test "a pending appeal holds a suspension until its very end" {
  expect week_with([pending("w", day(5))]) is none
  expect week_with([pending("w", day(17) - 1s)]) is none
  expect week_with([pending("w", day(17))]) == span(10, 17)
}

test "a quick decision doesn't shorten the notice, and a slow one delays the start" {
  expect week_with([decided("w", day(2), day(3))]) == span(10, 17)
  expect week_with([decided("w", day(2), day(20))]) == span(21, 28)
}

test "days that were served before an appeal aren't served again" {
  expect week_with([decided("w", day(12), day(20))]) == span(21, 26)
}

type Small = Int where 0 <= it <= 20

test "a suspension ends when a day-by-day count says so" (drawn: List<(Small, Small)>) {
  holds = drawn.first_items(4)
  var today = 10, served = 0
  while served < 7 {
    if not holds.any(((filed, wait)) => filed <= today <= filed + wait) { served += 1 }
    today += 1
  }

  appeals = holds.map(((filed, wait)) => decided("w", day(filed), day(filed + wait)))
  expect week_with(appeals)?.until == day(today)
}

// In the rest of these, service days begin at 09:00, as `day` does.
test "a start waits for a service day, unless it's on the hour" {
  expect dates_from(day(10), 7, [], 9) == span(10, 17)
  expect dates_from(day(10) + 1us, 7, [], 9) == span(11, 18)
  expect week_with([decided("w", day(2), day(20))], 9) == span(21, 28)
  expect week_with([decided("w", day(2), day(20) + 1us)], 9) == span(22, 29)
}

test "nothing is served while a suspension waits for its service day" {
  appeal = decided("w", day(10) + 5h, day(20))
  expect dates_from(day(10) + 1h, 7, [appeal], 9) == span(21, 28)
  expect week_with([decided("w", day(2), day(18) + 1h), decided("w", day(19) + 5h, day(20))], 9)
    == span(21, 28)
}

test "the part of a day that an appeal leaves over isn't served" {
  expect week_with([decided("w", day(12), day(20))], 9) == span(21, 26)
  expect week_with([decided("w", day(12) + 1us, day(20))], 9) == span(21, 25)
  expect week_with([decided("w", day(13) - 1us, day(20))], 9) == span(21, 25)

  // So it's over before this second appeal.
  expect week_with([decided("w", day(12) + 6h, day(20)), pending("w", day(25))], 9) == span(21, 25)
}

test "parts of days that were served add up" {
  first = decided("w", day(12) + 6h, day(20))
  expect week_with([first, decided("w", day(22) + 18h, day(30))], 9) == span(31, 34)
  expect week_with([first, decided("w", day(22) + 19h, day(30))], 9) == span(31, 33)
}

test "an appeal that's decided at once still frees the rest of its service day" {
  appeal = decided("w", day(12) + 6h, day(12) + 6h)
  expect dates_from(day(10), 7, [appeal], 9, days_after_appeal: 0) == span(13, 17)
}

test "after an appeal on its last day, a suspension never starts again" {
  last_day = decided("w", day(16) + 6h, day(20))
  expect week_with([last_day], 9) == span(10, 16)
  expect week_with([last_day, pending("w", day(17))], 9) == span(10, 16)
  expect week_with([decided("w", day(16), day(20))], 9) == span(21, 22)
  expect dates_from(day(10), 1, [decided("w", day(10) + 6h, day(20))], 9) == span(10, 10)
}

test "an appeal that's pending on the last day holds it, in whatever order they're listed" {
  (over, waiting) = (decided("w", day(16) + 6h, day(20)), pending("w", day(16) + 6h))
  expect week_with([waiting], 9) is none
  expect week_with([waiting, over], 9) is none
  expect week_with([over, waiting], 9) is none
}

type HoursAway = Int where 0 <= it <= 300

test "over six days of seven are served, and only an appeal changes things off the hour" (
  drawn: List<(HoursAway, Small)>,
) {
  appeals = drawn.first_items(5)
    .map(((filed, wait)) => decided("w", day(10) + filed * 1h, day(10) + (filed + wait) * 1h))
  var served = 0, was_off = false
  for hours in 0..600 {
    now = day(10) + hours * 1h
    shown =
      week_with(appeals.filter(appeal => appeal.filed <= now), 9) else panic("all are decided")
    is_off = shown.from <= now < shown.until
    if is_off != was_off {
      expect hours % 24 == 0 or (was_off and appeals.any(appeal => appeal.filed == now))
    }

    served += Int(is_off)
    was_off = is_off
  }

  expect 6 * 24 < served <= 7 * 24
}
