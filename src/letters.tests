import ./journeys { judge }
import ./samples { day, decided, example_policy, excused, letter_on, long_after, no_shows }
import ./samples { pending, rides, span }
import ./trips { Trip }

fn effects(
  letters: [Letter],
  trips: [Trip],
  appeals: [Appeal] = [],
  policy: Policy = example_policy(),
) -> List<Effect> {
  given = letters.filter_map(letter => letter.if_given())
  findings = judge(trips, announced_spans(given, appeals, policy), policy, long_after())
  rule_on(given, findings, appeals, policy).map(ruling => ruling.effect)
}

fn suspension(from: Int, until: Int) -> Effect { :suspension(span(from, until)) }

fn first() -> Letter { letter_on("first", 4, [1, 2, 3]) }

fn second(suspension_days: Days = 7) -> Letter {
  letter_on("second", 8, [5, 6, 7], suspension_days)
}

fn six_misses() -> List<Trip> { no_shows([1, 2, 3, 5, 6, 7]) }

test "a warning comes first, and then a suspension after its notice" {
  expect effects([second(), first()], six_misses()) == [:warning, suspension(22, 29)]
}

test "a suspension is the shorter of what was announced and what's allowed" {
  expect effects([second()], six_misses()) == [:warning]
  expect effects([first(), second(0)], six_misses())[1] == :warning
  expect effects([first(), second(2)], six_misses())[1] == suspension(22, 24)
  expect effects([first(), second(90)], six_misses())[1] == suspension(22, 29)
}

test "a suspension waits for the date that was announced, and for the notice period" {
  for (announced, from) in [(1, 22), (22, 22), (25, 25)] {
    dated = Letter { ..second(), suspension_from: day(announced) }
    expect effects([first(), dated], six_misses())[1] == suspension(from, from + 7)
  }

  expect effects([Letter { ..first(), suspension_from: day(25) }], six_misses()) == [:warning]
}

test "the end of the notice and an announced date both wait for a service day" {
  policy = Policy { ..example_policy(), day_start_hour: 9 }
  late_in_the_day = Letter { ..second(), given: day(8) + 2h }
  expect effects([first(), late_in_the_day], six_misses(), [], policy)[1] == suspension(23, 30)

  dated = Letter { ..second(), suspension_from: day(25) + 2h }
  expect effects([first(), dated], six_misses(), [], policy)[1] == suspension(26, 33)
}

test "an appeal stops the clock of a suspension that has a date" {
  letters = [first(), Letter { ..second(), suspension_from: day(25) }]
  expect effects(letters, six_misses(), [pending("second", day(23))])[1] == :held
  for (filed, decided_on, from, until) in [(9, 21, 25, 32), (23, 24, 27, 34), (27, 30, 33, 38)] {
    appeal = decided("second", day(filed), day(decided_on))
    expect effects(letters, six_misses(), [appeal])[1] == suspension(from, until)
  }
}

test "a miss that wasn't listed can't stand in for one that's excused" {
  var trips = no_shows([1, 2, 3, 4])
  trips[0] = excused(trips[0])
  expect effects([letter_on("w", 5, [1, 2, 3])], trips) == [:unfounded]
  expect effects([letter_on("w", 5, [1, 2, 3, 4])], trips) == [:warning]
}

test "listing a trip twice, or one that's outside the period, adds nothing" {
  expect effects([letter_on("w", 5, [1, 2, 2])], no_shows([1, 2, 3])) == [:unfounded]
  expect effects([letter_on("w", 5, [1, 2, 6])], no_shows([1, 2, 6])) == [:unfounded]
  expect effects([letter_on("w", 32, [1, 2, 3])], no_shows([1, 2, 3])) == [:unfounded]
}

test "a letter is judged by the share in its own period" {
  letter = letter_on("w", 20, [1, 2, 3])
  twelve_rides = no_shows([1, 2, 3]) + rides([1, 2, 3, 4, 5, 6, 7, 8, 9, 10, 11, 12])
  expect effects([letter], twelve_rides + rides([-20, 21])) == [:warning]
  expect effects([letter], twelve_rides + rides([13])) == [:unfounded]
}

test "time in the mail doesn't spoil a letter, up to a review period" {
  expect effects([Letter { ..first(), given: day(34) }], six_misses()) == [:warning]
  expect effects([Letter { ..first(), given: day(34) + 1s }], six_misses()) == [:stale]
}

test "misses from before a warning can't support the next step" {
  expect effects([first(), letter_on("x", 8, [1, 2, 3], 7)], six_misses())[1] == :unfounded

  // Both are given at the same moment.
  expect effects([letter_on("first", 8, [1, 2, 3]), second()], six_misses())[1] == :unfounded
}

test "only a recent letter that stands raises the step" {
  won = decided("first", day(5), day(9), granted: true)
  expect effects([first(), second()], six_misses(), [won]) == [:overturned, :warning]
  expect effects([letter_on("first", 4, [1]), second()], six_misses()) == [:unfounded, :warning]

  trips = no_shows([1, 2, 3, 365, 366, 367])
  expect effects([first(), letter_on("x", 368, [365, 366, 367], 7)], trips)[1]
    == suspension(382, 389)
  expect effects([first(), letter_on("x", 369, [365, 366, 367], 7)], trips)[1] == :warning
}

test "a won appeal shortens a later suspension, unless the steps are level" {
  won = decided("first", day(5), day(6), granted: true)
  for (first_step, until) in [(7, 29), (14, 32)] {
    policy = Policy { ..example_policy(), suspension_days: [first_step, 14] }
    expect effects([first(), second(10)], six_misses(), [], policy)[1] == suspension(22, 32)
    expect effects([first(), second(10)], six_misses(), [won], policy)[1] == suspension(22, until)
  }
}

test "an appeal against any letter holds the suspension" {
  letters = [first(), second()]
  expect effects(letters, six_misses(), [pending("first", day(5))])[1] == :held
  expect effects(letters, six_misses(), [pending("second", day(9))])[1] == :held
  expect effects(letters, six_misses(), [decided("second", day(9), day(30))])[1]
    == suspension(33, 40)
}

test "a letter from an earlier policy suspends nobody, and still raises the step" {
  policy = Policy { ..example_policy(), in_force_from: day(8) }
  expect effects([first(), second()], six_misses(), [], policy) == [:warning, suspension(22, 29)]

  later = Policy { ..policy, in_force_from: day(8) + 1us }
  expect effects([first(), second()], six_misses(), [], later) == [:warning, :earlier_policy]
  expect effects([first(), second()], six_misses(), [pending("second", day(9))], later)[1]
    == :earlier_policy
  expect effects([first(), second()], no_shows([1, 2, 3]), [], later)[1] == :unfounded

  steep = Policy { ..policy, suspension_days: [3, 7] }
  expect effects([Letter { ..first(), suspension_days: 3 }, second()], six_misses(), [], steep)
    == [:earlier_policy, suspension(22, 29)]
}
