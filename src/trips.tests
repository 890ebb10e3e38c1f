import ./samples { booked, canceled, day, example_policy, excused, long_after, no_show, visited }

fn plain() -> Trip { booked("t", day(1)) }
fn outcome_of(trip: Trip) -> Outcome { trip.outcome(example_policy(), long_after()) }

test "both ends of the window are inside it" {
  expect outcome_of(visited(plain(), -1s, 5m)) == :vehicle_early
  expect outcome_of(visited(plain(), 0s, 5m)) == :no_show
  expect outcome_of(visited(plain(), 30m, 5m)) == :no_show
  expect outcome_of(visited(plain(), 30m + 1s, 5m)) == :vehicle_late
}

test "an early vehicle is at fault however long it waits" {
  expect outcome_of(visited(plain(), -1m, 1h)) == :vehicle_early
}

test "a wait that's a second short is too short" {
  expect outcome_of(visited(plain(), 10m, 5m - 1s)) == :left_too_soon
}

test "a rider who boards any vehicle has missed nothing" {
  expect outcome_of(visited(plain(), 2h, 1m, boarded: true)) == :ridden
  expect outcome_of(visited(no_show("t", day(1)), 1h, 1m, boarded: true)) == :ridden
  expect outcome_of(visited(canceled(plain(), -1m), 0s, 1m, boarded: true)) == :ridden
}

test "nothing is settled until the vehicle has left" {
  for boarded in [false, true] {
    trip = visited(plain(), 29m, 5m, boarded)
    expect trip.outcome(example_policy(), day(1) + 34m - 1s) == :vehicle_waiting
    expect trip.outcome(example_policy(), day(1) + 34m) == if boarded { :ridden } else { :no_show }
  }
}

test "one faulty vehicle of two is enough" {
  expect outcome_of(visited(no_show("t", day(1)), 1h, 5m)) == :vehicle_late
  expect outcome_of(visited(no_show("t", day(1)), 0s, 1m)) == :left_too_soon
}

test "a cancellation is in time, late, or after the service has already failed" {
  expect outcome_of(canceled(plain(), -2h)) == :canceled_in_time
  expect outcome_of(canceled(plain(), -2h + 1s)) == :late_cancellation
  expect outcome_of(canceled(plain(), 30m - 1us)) == :late_cancellation
  expect outcome_of(canceled(plain(), 30m)) == :no_vehicle
  expect outcome_of(canceled(plain(), 30m + 1s)) == :no_vehicle
  expect outcome_of(plain()) == :no_vehicle
}

test "a vehicle that's sent to a canceled trip doesn't make it a no-show" {
  expect outcome_of(canceled(no_show("t", day(1)), -3h)) == :canceled_in_time
  expect outcome_of(canceled(no_show("t", day(1)), -1h)) == :late_cancellation
  expect outcome_of(canceled(no_show("t", day(1)), 1h, :service)) == :canceled_by_service
}

test "a cancellation at the door only counts if the vehicle waited" {
  expect outcome_of(canceled(visited(plain(), 10m, 5m), 11m)) == :no_show
  expect outcome_of(canceled(visited(plain(), 10m, 2m), 11m)) == :left_too_soon
}

test "an excuse removes the rider's miss, and doesn't hide the service's" {
  expect outcome_of(excused(no_show("t", day(1)))) == :excused
  expect outcome_of(excused(canceled(plain(), -1m))) == :excused
  expect outcome_of(excused(plain())) == :no_vehicle
}
