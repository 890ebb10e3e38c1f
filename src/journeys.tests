import ./samples { between, booked, canceled, day, example_policy, excused, homeward, long_after }
import ./samples { no_show, ridden }

fn counted(trips: [Trip]) -> Text {
  judge(trips, [], example_policy(), long_after())
    .filter(f => f.counts())
    .map(f => f.booking.trip)
    .join(" ")
}

fn missed_return(after: Duration = 3h) -> Trip { homeward(no_show("back", day(1) + after)) }

test "a missed outbound trip and its return count once, in either order" {
  expect counted([no_show("out", day(1)), missed_return()]) == "out"
  expect counted([missed_return(), no_show("out", day(1))]) == "out"
}

test "neither counts if the outbound miss wasn't the rider's" {
  expect counted([booked("out", day(1)), missed_return()]) == ""
  expect counted([excused(no_show("out", day(1))), missed_return()]) == ""
  expect counted([canceled(booked("out", day(1)), -5h, :service), missed_return()]) == ""
}

test "a missed return counts if the outbound trip wasn't missed" {
  expect counted([ridden("out", day(1)), missed_return()]) == "back"
  expect counted([canceled(booked("out", day(1)), -5h), missed_return()]) == "back"
}

test "a return is only inferred within the policy's time" {
  expect counted([no_show("out", day(1)), missed_return(12h)]) == "out"
  expect counted([no_show("out", day(1)), missed_return(12h + 1s)]) == "out back"
  expect counted([no_show("out", day(1)), missed_return(0s)]) == "out back"
}

test "places are compared without case or outer spaces" {
  for (from, to) in [(" CLINIC", "Home "), (" CLINIC", "shop"), ("shop", "Home ")] {
    expect counted([no_show("out", day(1)), between(missed_return(), from, to)]) == "out"
  }

  expect counted([no_show("out", day(1)), between(missed_return(), "shop", "home.")]) == "out back"
}

test "a booking that names its outbound trip is tied to it, wherever and whenever it goes" {
  back = between(missed_return(72h), "shop", "home", return_of: "out")
  expect counted([no_show("out", day(1)), back]) == "out"
}

test "an earlier journey home doesn't put the pairs out of step" {
  earlier = homeward(ridden("earlier", day(1) - 10h))
  expect counted([earlier, no_show("out", day(1)), missed_return()]) == "out"
}

test "canceling the return of a missed trip doesn't raise the share" {
  back = canceled(homeward(booked("back", day(1) + 5h)), -4h)
  expect judge([no_show("out", day(1)), back], [], example_policy(), long_after())[1].is_in_share()
  expect not judge([ridden("out", day(1)), back], [], example_policy(), long_after())[1]
    .is_in_share()
}
