// All that's on record about one rider.
import ./appeals { Appeal, are_as_of }
import ./letters { Letter }
import ./rules { given_by }
import ./trips { Name, Trip }

pub data History {
  rider: Name,
  trips: List<Trip> = [],
  letters: List<Letter> = [],
  appeals: List<Appeal> = [],
}

// Leaves out whatever hadn't happened yet, so that a past review can be repeated. A visit has
// happened once the vehicle has come, even if it hasn't left.
pub fn History.as_of(self, now: Moment) -> History {
  claim result.trips.size == @trips.size
  claim every at, trip in result.trips { trip.is_as_of(@trips[at], now) }
  claim result.letters.filter_map(letter => letter.if_given()) == given_by(@letters, now)
  claim every letter in @letters {
    letter.as_of > now or result.letters.has(letter_as_of(letter, now))
  }

  claim every each in result.letters {
    any letter in @letters { letter.as_of <= now and each == letter_as_of(letter, now) }
  }

  claim are_as_of(result.appeals, @appeals, now)

  proof given_letters_are_kept(@letters, now)
  History {
    rider: @rider,
    trips: @trips.map(trip => trip_as_of(trip, now)),
    letters: @letters
      .filter(letter => letter.as_of <= now)
      .map(letter => letter_as_of(letter, now)),
    appeals: @appeals
      .filter(appeal => appeal.filed <= now)
      .map(appeal => appeal_as_of(appeal, now)),
  }
}

fn trip_as_of(trip: Trip, now: Moment) -> Trip {
  // Nothing that had happened is lost, since it might clear the rider.
  claim result.booking == trip.booking
  claim every visit in trip.visits { result.visits.has(visit) == (visit.arrived <= now) }
  claim every each in trip.cancellations { result.cancellations.has(each) == (each.at <= now) }
  claim every excuse in trip.excuses { result.excuses.has(excuse) == (excuse.at <= now) }

  Trip {
    booking: trip.booking,
    visits: trip.visits.filter(visit => visit.arrived <= now),
    cancellations: trip.cancellations.filter(cancellation => cancellation.at <= now),
    excuses: trip.excuses.filter(excuse => excuse.at <= now),
  }
}

pub fn letter_as_of(letter: Letter, now: Moment) -> Letter {
  if letter.given is some(given) and given > now { return Letter { ..letter, given: none } }

  letter
}

fn appeal_as_of(appeal: Appeal, now: Moment) -> Appeal {
  if appeal.decision is some(decision) and decision.at > now {
    return Appeal { ..appeal, decision: none }
  }

  appeal
}

proof fn given_letters_are_kept(letters: [Letter], now: Moment) {
  claim letters
      .filter(letter => letter.as_of <= now)
      .map(letter => letter_as_of(letter, now))
      .filter_map(letter => letter.if_given())
    == given_by(letters, now)

  if letters.size > 0 { given_letters_are_kept(letters[..letters.size - 1], now) }
}
