// The operator's log, and how it's sorted into a history for each rider.
//
// A log with any mistake is refused whole. An event that's skipped might be the excuse or the
// appeal that keeps someone riding.
part proofs/events

import json { Json }
import ./appeals { Appeal, Decision }
import ./history { History }
import ./letters { Letter }
import ./logged {
  are_histories_of, are_read_from, bookings_in, filings_in, is_whole_appeal, is_whole_history,
}
import ./logged { decisions_on, fits, has_distinct_names, is_consistent, is_whole_trip, letters_in }
import ./logged { deliveries_of, is_whole_letter }
import ./trips { Booking, Cancellation, Excuse, Name, Trip, Visit }

// Supplies `given` for a letter that was logged without it.
pub data Delivery is Json { letter: Name, at: Moment }

pub data Filing is Json { appeal: Name, letter: Name, at: Moment }

pub type Event =
  | booking(Booking)
  | visit(Visit)
  | cancellation(Cancellation)
  | excuse(Excuse)
  | letter(Letter)
  | delivery(Delivery)
  | appeal(Filing)
  | decision(Decision)

pub Event is Json { tag = :member("type") }

pub type Kind = trip | letter | appeal

pub type Problem =
  | unreadable(Text)
  | repeated(Kind, Name)
  | unknown(Kind, Name)
  | other_rider(trip: Name)
  | return_not_later(outbound: Name)
  | given_twice(letter: Name)
  | delivered_too_soon(letter: Name)
  | decided_twice(appeal: Name)
  | decided_too_soon(appeal: Name)

pub fn Problem.message(self) -> Text {
  match self {
    :unreadable(reason) => reason
    :repeated(kind, name) => "there's already a record of {kind.name} {json.quote(name)}"
    :unknown(kind, name) => "the log has no {kind.name} {json.quote(name)}"
    :other_rider(trip) => "trip {json.quote(trip)} is another rider's"
    :return_not_later(outbound) => "a return has to be later than trip {json.quote(outbound)}"
    :given_twice(letter) => "letter {json.quote(letter)} has already been given"
    :delivered_too_soon(letter) => "letter {json.quote(letter)} is delivered before its review"
    :decided_twice(appeal) => "appeal {json.quote(appeal)} already has a decision"
    :decided_too_soon(appeal) => "appeal {json.quote(appeal)} is decided before it's filed"
  }
}

// `line` counts from 1. For a list of events, it's the event's place in the list.
pub data LogError { line: Int, problem: Problem }

// Reads a log that has one JSON object on each line, and returns the riders in order of name.
pub fn read_log(source: [u8]) -> List<History> {
  // No line is skipped unless it's blank.
  claim if succeeds {
    any events: List<Event> {
      are_read_from(events, source.parts('\n')) and are_histories_of(result, events)
    }
  }

  var events = List<Event>(), lines = List<Int>(), line = 0
  for text in source.split('\n') {
    invariant 0 <= line <= source.parts('\n').size
      and _rest.remaining() == source.parts('\n')[line..]
    invariant are_read_from(events, source.parts('\n')[..line])

    line += 1
    if text.trim().is_empty() { continue }
    event = json.decode_strict<Event>(text) catch e {
      // The decoder was given one line, so its own line number would mislead.
      fail LogError { line, problem: :unreadable("{e}".trim_prefix("line 1: ")) }
    }

    events.push(event)
    lines.push(line)
  }

  sort_into_histories(events) catch e { fail LogError { ..e, line: lines[e.line - 1] } }
}

// The events may be in any order. Returns the riders in order of name.
pub fn sort_into_histories(events: [Event]) -> List<History> {
  claim succeeds == is_consistent(events)
  claim if succeeds { are_histories_of(result, events) }

  var records = Records {}
  for at, event in events {
    invariant hold_trips(records.trips, events[..at], [])
    invariant hold_letters(records.letters, events[..at], [])
    invariant hold_appeals(records.appeals, events[..at], [])

    proof if not records.has_room_for(event) { repeat_is_a_mistake(records, events, at) }
    records.declare(event) catch problem { fail LogError { line: at + 1, problem } }
  }

  for at, event in events {
    invariant hold_trips(records.trips, events, events[..at])
    invariant hold_letters(records.letters, events, events[..at])
    invariant hold_appeals(records.appeals, events, events[..at])
    invariant every done in events[..at] { fits(done, events) }

    proof event_is_checked(records, events, at)
    records.connect(event) catch problem { fail LogError { line: at + 1, problem } }
  }

  spec complete = records
  proof log_is_consistent(records, events)
  histories = records.into_histories()
  proof histories_are_whole(complete, events, histories)
  histories
}

type Records {
  trips: Map<Text, Trip> = Map(),
  letters: Map<Text, Letter> = Map(),
  appeals: Map<Text, Appeal> = Map(),
}

// Adds what other events may refer to.
fn Records.declare(edit self, event: Event) {
  claim succeeds == (old self).has_room_for(event)

  match event {
    :booking(booking) => add_new(edit @trips, :trip, booking.trip, Trip { booking })
    :letter(letter) => add_new(edit @letters, :letter, letter.letter, letter)
    :appeal(filing) => {
      appeal = Appeal { letter: filing.letter, filed: filing.at }
      add_new(edit @appeals, :appeal, filing.appeal, appeal)
    }
    :visit(_) | :cancellation(_) | :excuse(_) | :delivery(_) | :decision(_) => {}
  }
}

fn add_new<T>(edit known: Map<Text, T>, kind: Kind, name: Name, take value: T) {
  if known.has(name) { fail Problem.repeated(kind, name) }
  known[name] = value
}

// Checks what the event refers to, and attaches it there.
fn Records.connect(edit self, event: Event) {
  claim succeeds == (old self).can_connect(event)

  match event {
    :booking(booking) => if booking.return_of is some(name) {
      if booking.opens <= @booking_of(booking.rider, name).opens {
        fail Problem.return_not_later(name)
      }
    }
    :visit(visit) => @trip(visit.trip).visits.push(visit)
    :cancellation(cancellation) => @trip(cancellation.trip).cancellations.push(cancellation)
    :excuse(excuse) => @trip(excuse.trip).excuses.push(excuse)
    :letter(letter) => for name in letter.trips { _ = @booking_of(letter.rider, name) }
    :delivery(delivery) => @deliver(delivery)
    :appeal(filing) => if not @letters.has(filing.letter) {
      fail Problem.unknown(:letter, filing.letter)
    }
    :decision(decision) => @decide(decision)
  }
}

fn Records.trip(self, name: Name) -> edit Trip fails Problem {
  @trips.get(name) else fail Problem.unknown(:trip, name)
}

fn Records.booking_of(self, rider: Name, name: Name) -> read Booking {
  trip = @trip(name)
  if trip.booking.rider != rider { fail Problem.other_rider(name) }
  trip.booking
}

fn Records.deliver(edit self, delivery: Delivery) {
  edit letter = @letters.get(delivery.letter) else fail Problem.unknown(:letter, delivery.letter)
  if letter.given is not none { fail Problem.given_twice(delivery.letter) }
  if delivery.at < letter.as_of { fail Problem.delivered_too_soon(delivery.letter) }
  letter.given = delivery.at
}

fn Records.decide(edit self, decision: Decision) {
  edit appeal = @appeals.get(decision.appeal) else fail Problem.unknown(:appeal, decision.appeal)
  if appeal.decision is not none { fail Problem.decided_twice(decision.appeal) }
  if decision.at < appeal.filed { fail Problem.decided_too_soon(decision.appeal) }
  appeal.decision = decision
}

fn Records.into_histories(take self) -> List<History> {
  claim (old self).are_sorted_into(result)

  Records { trips, letters, appeals } = take self
  spec all_trips = trips.values()
  var riders = Map<Text, History>()
  spec var done = 0
  for _, trip in take trips {
    invariant 0 <= done <= all_trips.size
    invariant are_shared(riders, all_trips[..done], [], [], letters)

    prove trip == all_trips[done]
    history_of(edit riders, trip.booking.rider).trips.push(trip)
    spec done += 1
  }

  prove done == all_trips.size
  spec done = 0
  for _, letter in letters {
    invariant 0 <= done <= letters.size
    invariant are_shared(riders, all_trips, letters.values()[..done], [], letters)

    history_of(edit riders, letter.rider).letters.push(letter)
    spec done += 1
  }

  spec done = 0
  for _, appeal in appeals {
    invariant 0 <= done <= appeals.size
    invariant are_shared(riders, all_trips, letters.values(), appeals.values()[..done], letters)

    letter = letters.get(appeal.letter) else panic("an appeal's letter has been checked")
    history_of(edit riders, letter.rider).appeals.push(appeal)
    spec done += 1
  }

  spec all_histories = riders.values()
  var histories = List<History>()
  for _, history in take riders {
    invariant histories.size <= all_histories.size and histories == all_histories[..histories.size]

    histories.push(history)
  }

  prove histories == all_histories
  histories.sort_by(history => history.rider[..])
  histories
}

fn history_of(edit riders: Map<Text, History>, rider: Name) -> edit History {
  riders.get_or_insert_by(rider, () => History { rider })
}
