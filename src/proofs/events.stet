// What the records hold at each stage of `sort_into_histories`.
part of events

// In these, the events in `declared` have been declared, and those in `connected` connected.
spec fn hold_trips(trips: Map<Text, Trip>, declared: [Event], connected: [Event]) -> Bool {
  bookings = bookings_in(declared)
  trips.size == bookings.size and every at, entry in trips.entry_list() {
    entry.key == bookings[at].trip
      and entry.value.booking == bookings[at]
      and is_whole_trip(entry.value, connected)
  }
}

spec fn hold_letters(letters: Map<Text, Letter>, declared: [Event], connected: [Event]) -> Bool {
  logged = letters_in(declared)
  letters.size == logged.size and every at, entry in letters.entry_list() {
    entry.key == logged[at].letter and is_whole_letter(entry.value, logged[at], connected)
  }
}

spec fn hold_appeals(appeals: Map<Text, Appeal>, declared: [Event], connected: [Event]) -> Bool {
  filings = filings_in(declared)
  appeals.size == filings.size and every at, entry in appeals.entry_list() {
    entry.key == filings[at].appeal and is_whole_appeal(entry.value, filings[at], connected)
  }
}

spec fn Records.hold(self, declared: [Event], connected: [Event]) -> Bool {
  hold_trips(@trips, declared, connected)
    and hold_letters(@letters, declared, connected)
    and hold_appeals(@appeals, declared, connected)
}

spec fn is_against(appeal: Appeal, rider: Text, letters: Map<Text, Letter>) -> Bool {
  letters.get(appeal.letter) is some(letter) and letter.rider == rider
}

// Says whether the history has just its rider's share of these.
spec fn is_share(
  history: History,
  trips: [Trip],
  letters: [Letter],
  appeals: [Appeal],
  by_name: Map<Text, Letter>,
) -> Bool {
  history.trips == trips.filter(trip => trip.booking.rider == history.rider)
    and history.letters == letters.filter(letter => letter.rider == history.rider)
    and history.appeals == appeals.filter(appeal => is_against(appeal, history.rider, by_name))
}

spec fn are_shared(
  riders: Map<Text, History>,
  trips: [Trip],
  letters: [Letter],
  appeals: [Appeal],
  by_name: Map<Text, Letter>,
) -> Bool {
  (every name, history in riders {
    history.rider == name and is_share(history, trips, letters, appeals, by_name)
  })
    and (every trip in trips { riders.has(trip.booking.rider) })
    and every letter in letters { riders.has(letter.rider) }
}

spec fn Records.are_sorted_into(self, histories: [History]) -> Bool {
  (every history in histories {
    is_share(history, @trips.values(), @letters.values(), @appeals.values(), @letters)
  })
    and histories.all_distinct(history => history.rider)
    and (every trip in @trips.values() {
      any history in histories { history.rider == trip.booking.rider }
    })
    and every letter in @letters.values() {
      any history in histories { history.rider == letter.rider }
    }
}

// If two lists match item by item, they still do after filters that agree.
proof fn filters_match<A: Exact, B: Exact>(
  left: [A],
  right: [B],
  f: fn(A) -> Bool,
  g: fn(B) -> Bool,
  matches: fn(A, B) -> Bool,
) {
  require left.size == right.size,
    every at, item in left { matches(item, right[at]) and f(item) == g(right[at]) }
  claim left.filter(f).size == right.filter(g).size
  claim every at, item in left.filter(f) { matches(item, right.filter(g)[at]) }

  if left.size > 0 {
    filters_match(left[..left.size - 1], right[..left.size - 1], f, g, matches)
  }
}

proof fn history_is_whole(records: Records, events: [Event], history: History) {
  require records.hold(events, events)
  require is_share(
    history,
    records.trips.values(),
    records.letters.values(),
    records.appeals.values(),
    records.letters,
  )
  claim is_whole_history(history, events)

  filters_match(
    records.trips.values(),
    bookings_in(events),
    trip => trip.booking.rider == history.rider,
    each => each.rider == history.rider,
    (trip, booking) => trip.booking == booking,
  )
  filters_match(
    records.letters.values(),
    letters_in(events),
    letter => letter.rider == history.rider,
    logged => logged.rider == history.rider,
    (letter, logged) => is_whole_letter(letter, logged, events),
  )
  prove every appeal in records.appeals.values() {
    is_against(appeal, history.rider, records.letters)
      == any letter in history.letters { letter.letter == appeal.letter }
  }

  filters_match(
    records.appeals.values(),
    filings_in(events),
    appeal => is_against(appeal, history.rider, records.letters),
    filing => any letter in history.letters { letter.letter == filing.letter },
    (appeal, filing) => is_whole_appeal(appeal, filing, events),
  )
}

proof fn histories_are_whole(records: Records, events: [Event], histories: [History]) {
  require records.hold(events, events), records.are_sorted_into(histories)
  claim are_histories_of(histories, events)

  prove every history in histories { is_whole_history(history, events) } by {
    history_is_whole(records, events, history)
  }
}

spec fn Records.has_room_for(self, event: Event) -> Bool {
  match event {
    :booking(booking) => not @trips.has(booking.trip)
    :letter(letter) => not @letters.has(letter.letter)
    :appeal(filing) => not @appeals.has(filing.appeal)
    :visit(_) | :cancellation(_) | :excuse(_) | :delivery(_) | :decision(_) => true
  }
}

spec fn Records.can_connect(self, event: Event) -> Bool {
  match event {
    :booking(booking) => if booking.return_of is some(name) {
      @trips.get(name) is some(trip)
        and trip.booking.rider == booking.rider
        and trip.booking.opens < booking.opens
    } else {
      true
    }
    :visit(visit) => @trips.has(visit.trip)
    :cancellation(cancellation) => @trips.has(cancellation.trip)
    :excuse(excuse) => @trips.has(excuse.trip)
    :letter(letter) => every name in letter.trips {
      @trips.get(name) is some(trip) and trip.booking.rider == letter.rider
    }
    :delivery(delivery) => @letters.get(delivery.letter) is some(letter)
      and letter.given is none
      and letter.as_of <= delivery.at
    :appeal(filing) => @letters.has(filing.letter)
    :decision(decision) => @appeals.get(decision.appeal) is some(appeal)
      and appeal.decision is none
      and appeal.filed <= decision.at
  }
}

proof fn repeat_is_a_mistake(records: Records, events: [Event], at: Size) {
  require at < events.size, records.hold(events[..at], []), not records.has_room_for(events[at])
  claim not has_distinct_names(events)

  prove events == events[..at] + [events[at]] + events[at + 1..]
  prove bookings_in(events)
    == bookings_in(events[..at]) + bookings_in([events[at]]) + bookings_in(events[at + 1..])
  prove letters_in(events)
    == letters_in(events[..at]) + letters_in([events[at]]) + letters_in(events[at + 1..])
  prove filings_in(events)
    == filings_in(events[..at]) + filings_in([events[at]]) + filings_in(events[at + 1..])

  unfold has_distinct_names(events)
}

proof fn event_is_checked(records: Records, events: [Event], at: Size) {
  require at < events.size, records.hold(events, events[..at])
  claim if records.can_connect(events[at]) {
    fits(events[at], events)
  } else {
    not is_consistent(events)
  }

  if events[at] is :delivery(delivery) {
    // The whole log has this delivery as well as those before it.
    prove events == events[..at] + [events[at]] + events[at + 1..]
    prove deliveries_of(delivery.letter, events).size
      > deliveries_of(delivery.letter, events[..at]).size
  }

  if events[at] is :decision(decision) {
    // The whole log has this decision as well as those before it.
    prove events == events[..at] + [events[at]] + events[at + 1..]
    prove decisions_on(decision.appeal, events).size
      > decisions_on(decision.appeal, events[..at]).size
  }
}

proof fn log_is_consistent(records: Records, events: [Event]) {
  require records.hold(events, events), every event in events { fits(event, events) }
  claim is_consistent(events)

  unfold has_distinct_names(events)
}
