import ./samples { day }

// `day` is at 09:00.
test "a time on the hour stays, and any other waits for the next service day" {
  for number in [1, -30_000] {
    expect next_day_start(day(number) - 1us, 9) == day(number)
    expect next_day_start(day(number), 9) == day(number)
    expect next_day_start(day(number) + 1us, 9) == day(number + 1)
    expect next_day_start(day(number), 0) == day(number) + 15h
    expect next_day_start(day(number), 23) == day(number) + 14h
    expect next_day_start(day(number) + 1us, none) == day(number) + 1us
  }
}
