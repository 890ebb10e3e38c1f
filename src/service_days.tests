import ./samples { day }

// `day` is at 09:00.
test "a time on the hour stays, and any other waits for the next service day" {
  for number in [1, -30_000] {
    expect next_day_start(day(number) - 1us, 9) == day(number)
    expect next_day_start(day(number), 9) == day(number)
    expect next_day_start(day(number) + 1us, 9) == day(number + 1)
    expect next_day_start(day(number), 0) == day(number) + 15h
    expect next_day_start(day(number), 23) == day(number) + 14h
    expect next_day_start(day(number) + 1us, none) == day(number) + 1us
  }
}

test "a part of a service day is dropped" {
  expect [0s, 24h - 1us, 24h, 47h].map(length => in_whole_days(length, 0)) == [0s, 0s, 24h, 24h]
  expect in_whole_days(47h, none) == 47h
}
