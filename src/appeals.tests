import ./samples { day, decided, pending }

// Schedules seven days from day 10, with one day's grace after a decision.
fn week_with(appeals: [Appeal]) -> Span? { schedule(day(10), 7 * 24h, appeals, 24h) }
fn span(from: Int, until: Int) -> Span { Span { from: day(from), until: day(until) } }

test "a pending appeal holds a suspension until its very end" {
  expect week_with([pending("w", day(5))]) is none
  expect week_with([pending("w", day(17) - 1s)]) is none
  expect week_with([pending("w", day(17))]) == span(10, 17)
}

test "a quick decision doesn't shorten the notice, and a slow one delays the start" {
  expect week_with([decided("w", day(2), day(3))]) == span(10, 17)
  expect week_with([decided("w", day(2), day(20))]) == span(21, 28)
}

test "days that were served before an appeal aren't served again" {
  expect week_with([decided("w", day(12), day(20))]) == span(21, 26)
}

type Small = Int where 0 <= it <= 20

test "a suspension ends when a day-by-day count says so" (drawn: List<(Small, Small)>) {
  holds = drawn.first_items(4)
  var today = 10, served = 0
  while served < 7 {
    if not holds.any(((filed, wait)) => filed <= today <= filed + wait) { served += 1 }
    today += 1
  }

  appeals = holds.map(((filed, wait)) => decided("w", day(filed), day(filed + wait)))
  expect week_with(appeals)?.until == day(today)
}
