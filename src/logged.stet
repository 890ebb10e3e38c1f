// What the log says about each rider. The claims on `sort_into_histories` are stated with these.
import json
import ./appeals { Appeal, Decision }
import ./events { Delivery, Event, Filing }
import ./history { History }
import ./letters { Letter }
import ./trips { Booking, Cancellation, Excuse, Name, Trip, Visit }

// Says whether there's an event for each line that isn't blank, as the JSON decoder reads it.
pub spec fn are_read_from(events: [Event], lines: [[u8]]) -> Bool {
  written = lines.filter(line => not line.trim().is_empty())
  events.size == written.size and every at, event in events {
    json.decode_strict<Event>(written[at]) returns decoded and decoded == event
  }
}

pub spec fn bookings_in(events: [Event]) -> [Booking] {
  events.filter_map(event => if event is :booking(each) { each } else { none })
}

pub spec fn letters_in(events: [Event]) -> [Letter] {
  events.filter_map(event => if event is :letter(each) { each } else { none })
}

pub spec fn filings_in(events: [Event]) -> [Filing] {
  events.filter_map(event => if event is :appeal(each) { each } else { none })
}

pub spec fn visits_to(trip: Name, events: [Event]) -> [Visit] {
  events.filter_map(event => if event is :visit(each) and each.trip == trip { each } else { none })
}

pub spec fn cancellations_of(trip: Name, events: [Event]) -> [Cancellation] {
  events.filter_map(event => if event is :cancellation(each) and each.trip == trip {
    each
  } else {
    none
  })
}

pub spec fn excuses_for(trip: Name, events: [Event]) -> [Excuse] {
  events.filter_map(event => if event is :excuse(each) and each.trip == trip { each } else { none })
}

pub spec fn deliveries_of(letter: Name, events: [Event]) -> [Delivery] {
  events.filter_map(event => if event is :delivery(each) and each.letter == letter {
    each
  } else {
    none
  })
}

pub spec fn decisions_on(appeal: Name, events: [Event]) -> [Decision] {
  events.filter_map(event => if event is :decision(each) and each.appeal == appeal {
    each
  } else {
    none
  })
}

// Says whether the trip has all that the log says of it, and nothing else.
pub spec fn is_whole_trip(trip: Trip, events: [Event]) -> Bool {
  trip.visits == visits_to(trip.booking.trip, events)
    and trip.cancellations == cancellations_of(trip.booking.trip, events)
    and trip.excuses == excuses_for(trip.booking.trip, events)
}

// Says whether the letter is just as it was logged, but for the time that its delivery supplies.
pub spec fn is_whole_letter(letter: Letter, logged: Letter, events: [Event]) -> Bool {
  deliveries = deliveries_of(logged.letter, events)
  Letter { ..letter, given: none } == Letter { ..logged, given: none }
    and if deliveries.is_empty() {
      letter.given == logged.given
    } else {
      deliveries.size == 1 and logged.given is none and letter.given == deliveries[0].at
    }
}

pub spec fn is_whole_appeal(appeal: Appeal, filing: Filing, events: [Event]) -> Bool {
  decisions = decisions_on(filing.appeal, events)
  appeal.letter == filing.letter
    and appeal.filed == filing.at
    and if appeal.decision is some(decision) {
      decisions == [decision]
    } else {
      decisions.is_empty()
    }
}

// Says whether the history has all that the log says of its rider, once each, and nothing else.
pub spec fn is_whole_history(history: History, events: [Event]) -> Bool {
  opaque
  letters = letters_in(events).filter(letter => letter.rider == history.rider)
  filings = filings_in(events)
    .filter(filing => any letter in history.letters { letter.letter == filing.letter })
  history.trips.map(trip => trip.booking)
      == bookings_in(events).filter(each => each.rider == history.rider)
    and (every trip in history.trips { is_whole_trip(trip, events) })
    and history.letters.size == letters.size
    and (every at, letter in history.letters { is_whole_letter(letter, letters[at], events) })
    and history.appeals.size == filings.size
    and every at, appeal in history.appeals { is_whole_appeal(appeal, filings[at], events) }
}

// Says whether there's one whole history for each rider in the log.
pub spec fn are_histories_of(histories: [History], events: [Event]) -> Bool {
  (every history in histories { is_whole_history(history, events) })
    and histories.all_distinct(history => history.rider)
    and (every booking in bookings_in(events) {
      any history in histories { history.rider == booking.rider }
    })
    and every letter in letters_in(events) {
      any history in histories { history.rider == letter.rider }
    }
}

spec fn is_booked(trip: Name, events: [Event]) -> Bool {
  any booking in bookings_in(events) { booking.trip == trip }
}

// Says whether all that the event refers to is in the log, and fits it.
pub spec fn fits(event: Event, events: [Event]) -> Bool {
  opaque
  match event {
    :booking(booking) => if booking.return_of is some(name) {
      any outbound in bookings_in(events) {
        outbound.trip == name and outbound.rider == booking.rider and outbound.opens < booking.opens
      }
    } else {
      true
    }
    :visit(visit) => is_booked(visit.trip, events)
    :cancellation(cancellation) => is_booked(cancellation.trip, events)
    :excuse(excuse) => is_booked(excuse.trip, events)
    :letter(letter) => every name in letter.trips {
      any booking in bookings_in(events) { booking.trip == name and booking.rider == letter.rider }
    }
    :delivery(delivery) => any letter in letters_in(events) {
      letter.letter == delivery.letter and letter.given is none and letter.as_of <= delivery.at
    }
    :appeal(filing) => any letter in letters_in(events) { letter.letter == filing.letter }
    :decision(decision) => any filing in filings_in(events) {
      filing.appeal == decision.appeal and filing.at <= decision.at
    }
  }
}

pub spec fn has_distinct_names(events: [Event]) -> Bool {
  opaque
  bookings_in(events).all_distinct(booking => booking.trip)
    and letters_in(events).all_distinct(letter => letter.letter)
    and filings_in(events).all_distinct(filing => filing.appeal)
}

pub spec fn is_consistent(events: [Event]) -> Bool {
  has_distinct_names(events)
    and (every event in events { fits(event, events) })
    and (every letter in letters_in(events) { deliveries_of(letter.letter, events).size <= 1 })
    and every filing in filings_in(events) { decisions_on(filing.appeal, events).size <= 1 }
}
