// How the command's tests write a policy and a log.
import json { Json }
import time
import server/scenarios { write_file }
import ../appeals { Decision }
import ../events { Delivery, Event, Filing, read_log }
import ../history { History }
import ../letters { Letter }
import ../samples { no_show }
import ../trips { Booking, Name, Trip }

pub const example_log: [u8] = embed "../../examples/log.jsonl"

pub fn example_rider(name: Str) -> History {
  histories = read_log(example_log)
  histories.first_where(history => history.rider == name) else panic("that's not in the example")
}

// With the example's log, these options draft one letter, for ben.
pub const bens_draft = "--at 2026-03-11T00:00:00Z --draft 2026-03-14T00:00:00Z"

// Returns a time in 2026, from "01-31 08:00", or from "01-31" for midnight.
pub fn utc(text: Str) -> Moment {
  (date, clock) = text.cut(' ')
  time.parse("2026-{date}T{clock else "00:00"}:00Z") else panic("that's not a time")
}

// The defaults are the example's. Unlike a Policy, this can hold what the command has to refuse.
pub data PolicyFile is Json {
  wait_minutes: Int = 5,
  late_cancellation_minutes: Int = 120,
  return_within_minutes: Int = 720,
  review_days: Int = 30,
  min_misses: Int = 3,
  min_percent: Int = 20,
  notice_days: Int = 14,
  days_after_appeal: Int = 3,
  suspension_days: List<Int> = [0, 7, 14],
  record_days: Int = 365,
  day_start_hour: Int? = none,
  in_force_from: Moment? = none,
  appeal_to: Text? = "Rider Services, 555-0100",  // If this is none, it's written as null.
}

pub fn set_policy(policy: PolicyFile, without: Str? = none) {
  var fields = json.decode<json.Tree>(json.encode(policy))
  if without is some(name) { _ = fields.remove(name) }
  write_file("policy", fields.json())
}

// Returns the log of these histories. Each trip is booked for the rider whose history has it.
pub fn log_of(histories: [History]) -> Text {
  histories.flat_map(history => events_of(history)).map(event => line_of(event)).join("")
}

pub fn line_of(event: Event) -> Text { json.encode(event) + "\n" }

pub fn delivery_line(letter: Str, at: Str) -> Text {
  line_of(:delivery(Delivery { letter, at: utc(at) }))
}

fn events_of(history: History) -> List<Event> {
  var events = List<Event>()
  for trip in history.trips {
    events.push(:booking(Booking { ..trip.booking, rider: history.rider }))
    for visit in trip.visits { events.push(:visit(visit)) }
    for cancellation in trip.cancellations { events.push(:cancellation(cancellation)) }
    for excuse in trip.excuses { events.push(:excuse(excuse)) }
  }

  for letter in history.letters { events.push(:letter(letter)) }
  for at, appeal in history.appeals {
    name = Name("{history.rider}-appeal-{at + 1}")
    events.push(:appeal(Filing { appeal: name, letter: appeal.letter, at: appeal.filed }))
    if appeal.decision is some(decision) {
      events.push(:decision(Decision { ..decision, appeal: name }))
    }
  }

  events
}

// Returns a no-show at 09:00 on each date. They're numbered from `first`, as in "a1" for ann.
pub fn misses_on(rider: Str, dates: [Str], first: Int = 1) -> List<Trip> {
  List.filled_by(dates.size, at => no_show("{rider[..1]}{first + at}", utc(dates[at]) + 9h))
}

pub fn first_misses(rider: Str) -> List<Trip> { misses_on(rider, ["01-02", "01-03", "01-04"]) }

// A warning alone that lists the rider's trips 1 to 3, and hasn't been given.
pub fn first_letter(rider: Str, as_of: Str = "01-06") -> Letter {
  trips = [1, 2, 3].map(number => Name("{rider[..1]}{number}"))
  Letter { letter: "{rider}-1", rider, as_of: utc(as_of), trips }
}

// The same, for trips 4 to 6.
pub fn second_letter(rider: Str, as_of: Str = "01-16") -> Letter {
  trips = [4, 5, 6].map(number => Name("{rider[..1]}{number}"))
  Letter { letter: "{rider}-2", rider, as_of: utc(as_of), trips }
}

// Just the first misses, which make a warning due.
pub fn never_warned(rider: Str) -> History { History { rider, trips: first_misses(rider) } }

// The first misses, a warning about them that's given on January 7, and three more misses.
pub fn warned_by(letter: Str, rider: Str) -> History {
  History {
    rider,
    trips: first_misses(rider) + misses_on(rider, ["01-12", "01-13", "01-14"], first: 4),
    letters: [Letter { ..first_letter(rider), letter, given: utc("01-07") }],
  }
}

// The first misses, and a letter about them that announces a week.
pub fn given_a_week(rider: Str, given: Str, from: Str? = none, as_of: Str = "01-06") -> History {
  letter = Letter {
    ..first_letter(rider, as_of),
    given: utc(given),
    suspension_days: 7,
    suspension_from: from.map(date => utc(date)),
  }

  History { rider, trips: first_misses(rider), letters: [letter] }
}
