import ./samples { day, decided, example_policy, letter_on, no_shows, pending, span, warned }

// Drafts on day 8, for delivery by day 10.
fn drafted(history: History, policy: Policy = example_policy()) -> Draft? {
  draft_letter(history, policy, day(8), day(10), letter_names([history]))
}

test "a draft lists the warning's trips in order, with dates that allow for the post" {
  draft = drafted(warned()) else panic("a warning is due")
  expect draft.letter == Letter {
    letter: "ann-1",
    rider: "ann",
    as_of: day(8),
    trips: ["m5", "m6", "m7"],
    suspension_days: 7,
    suspension_from: day(24),
  }

  expect (draft.misses.size, draft.trips) == (3, 7)
  expect draft.dates == span(24, 31)
}

test "there's no draft without a pattern, or while a letter is in the post" {
  expect drafted(History { rider: "ann", trips: no_shows([1, 2]) }) is none
  for (sent_on, is_in_post) in [(-23, false), (-22, true), (8, true), (9, false)] {
    var history = warned()
    history.letters.push(Letter { ..letter_on("sent", sent_on, []), given: none })
    expect (drafted(history) is none) == is_in_post
  }
}

test "a suspended rider gets a letter too, with the dates of its own suspension" {
  policy = Policy { ..example_policy(), notice_days: 4, suspension_days: [30] }
  history = History { ..warned(), letters: [letter_on("first", 4, [1, 2, 3], 30)] }
  expect review_rider(history, policy, day(8)).standing == :suspended(span(8, 38))
  expect drafted(history, policy)?.dates == span(14, 44)
}

test "the step is the one at the time of delivery" {
  expect drafted(warned(), Policy { ..example_policy(), record_days: 7 })?.dates == span(24, 31)

  draft = drafted(warned(), Policy { ..example_policy(), record_days: 6 }) else panic("it's due")
  expect draft.letter.suspension_days == 0
  expect draft.dates is none and draft.letter.suspension_from is none
}

test "while an appeal is pending, a draft gives the length alone" {
  for appeal in [pending("first", day(8)), decided("first", day(5), day(9), granted: true)] {
    draft = drafted(warned([appeal])) else panic("a warning is due")
    expect draft.letter.suspension_days == 7
    expect draft.dates is none and draft.letter.suspension_from is none
  }
}

test "a recent decision can put the dates back, but an appeal that isn't known yet can't" {
  policy = Policy { ..example_policy(), days_after_appeal: 20 }
  expect drafted(warned([decided("first", day(5), day(7))]), policy)?.dates == span(27, 34)
  expect drafted(warned([pending("first", day(9))]), policy)?.dates == span(24, 31)
}

test "a draft's dates wait for a service day" {
  policy = Policy { ..example_policy(), day_start_hour: 8 }
  draft = drafted(warned(), policy) else panic("a warning is due")
  expect draft.dates == Span { from: day(25) - 1h, until: day(32) - 1h }
  expect draft.letter.suspension_from == day(25) - 1h
}

test "a name has the lowest number that no rider's letter has, even a later one" {
  ann = History { rider: "ann", letters: [letter_on("ann-1", 1, []), letter_on("ann-4", 1, [])] }
  ben = History {
    rider: "ben",
    letters: [letter_on("ann-2", 9999, []), letter_on("ann-03", 1, [])],
  }

  expect first_free_name("ann", letter_names([ann, ben])) == "ann-3"
  expect first_free_name("ben", letter_names([ann, ben])) == "ben-1"
}

test "a letter can be drafted for any time from its review until a review period later" {
  times = [day(1) - 1us, day(1), day(31), day(31) + 1us]
  expect times.map(at => is_deliverable(at, example_policy(), day(1))) == [false, true, true, false]
}
