// Compares the library, from its events on, with a slow model that's written from README.md. The
// model counts whole hours, and calls none of the library's rules.
import json
import random
import zone
import ./appeals { Decision }
import ./drafts { Draft, draft_letter, letter_names }
import ./events { Delivery, Event, Filing, read_log, sort_into_histories }
import ./export { json_report, log_line }
import ./letters { Effect, Letter }
import ./policy { Days, Hour, Policy, parse_policy }
import ./report { text_report }
import ./standing { Review, review_rider }
import ./trips { Booking, Cancellation, Excuse, Name, Visit }

pub fn small_policy(day_start_hour: Hour? = none) -> Policy {
  Policy {
    wait_minutes: 60,
    late_cancellation_minutes: 120,
    return_within_minutes: 12 * 60,
    review_days: 4,
    min_misses: 2,
    min_percent: 25,
    notice_days: 1,
    days_after_appeal: 1,
    suspension_days: [0, 2, 3],
    record_days: 12,
    day_start_hour,
  }
}

// Every window is an hour long. `arrives` and `cancels` are hours since it opened.
table Story     | arrives: Int? | waits: Int | cancels: Int? | is_missed: Bool | is_riders_fault: Bool {
  rode          | 0             | 0          | none          | false           | false
  rode_early    | -1            | 0          | none          | false           | false
  rode_last     | 1             | 0          | none          | false           | false
  rode_late     | 2             | 0          | none          | false           | false
  stayed_in     | 0             | 1          | none          | true            | true
  slept_in      | 1             | 1          | none          | true            | true
  gave_up_late  | none          | 0          | -1            | true            | true
  gave_up_early | none          | 0          | -2            | false           | false
  lost_patience | none          | 0          | 0             | true            | true
  waited_it_out | none          | 0          | 1             | true            | false
  came_early    | -1            | 3          | none          | true            | false
  came_late     | 2             | 1          | none          | true            | false
  drove_off     | 0             | 0          | none          | true            | false
  never_came    | none          | 0          | none          | true            | false
}

table Route | from: Str | to: Str {
  outward   | "home"    | "clinic"
  homeward  | "clinic"  | "home"
  onward    | "clinic"  | "shop"
  from_shop | "shop"    | "home"
  to_shop   | "home"    | "shop"
}

// Later than any review.
const no_hour = 1_000_000

// All of these times are in hours.
data ModelTrip {
  name: Name,
  opens: Int,
  route: Route,
  return_of: Name?,
  story: Story,
  excused: Int?,
}

// A letter that's never delivered is given at `no_hour`.
data ModelLetter { name: Name, as_of: Int, given: Int, trips: List<Name>, days: Days, from: Int? }
data ModelAppeal { letter: Name, filed: Int, decided: Int, granted: Bool }

data World {
  rider: Name,
  trips: List<ModelTrip>,
  letters: List<ModelLetter>,
  appeals: List<ModelAppeal>,
  day_start: Hour?,
  in_force_from: Int = 0,
}

// A trip is booked in most slots of 6 hours, and reviews fall on the hour before a slot, when every
// vehicle has left. Generated lists would be too short to reach a suspension, so this takes a seed.
fn draw_world(seed: u32, rider: Name = "ann", day_start: Hour? = none) -> World {
  var rng = random.new(seed)
  var world = World { rider, trips: [], letters: [], appeals: [], day_start }
  for slot in 0..100 {
    if rng.below(4) == 0 { continue }
    recent = world.trips.last_items(3).map(trip => trip.name)
    route: Route = if rng.below(3) > 0 { :outward } else { Route.all[rng.below(Route.all.size)] }
    names_one = rng.below(if route == :outward { 12 } else { 2 }) == 0
    world.trips.push(ModelTrip {
      name: "{rider}-t{slot}",
      opens: slot * 6,
      route,
      return_of: if names_one { rng.choice(recent) } else { none },
      story: if rng.below(2) == 0 { :stayed_in } else { Story.all[rng.below(Story.all.size)] },
      excused: if rng.below(10) == 0 { slot * 6 + rng.below(150) } else { none },
    })
  }

  // Misses don't count in the days that a letter announces, so many letters announce none.
  var given = 0
  for number in 0..6 {
    as_of = given + 72 + rng.below(48)
    given = as_of + if rng.below(10) == 0 { 90 + rng.below(12) } else { rng.below(12) }
    var trips = List<Name>()
    for trip in world.trips {
      if rng.below(16) > 0 { trips.push(trip.name) }
    }

    world.letters.push(ModelLetter {
      name: "{rider}-w{number}",
      as_of,
      given: if rng.below(12) == 0 { no_hour } else { given },
      trips,
      days: if number % 2 == 0 and rng.below(4) > 0 { 0 } else { 1 + rng.below(4) },
      from: if rng.below(3) == 0 { as_of + rng.below(72) } else { none },
    })

    if rng.below(3) > 0 { continue }

    filed = given + rng.below(72)
    decided = filed + rng.below(72)
    world.appeals.push(ModelAppeal {
      letter: "{rider}-w{number}",
      filed,
      decided,
      granted: rng.below(3) == 0,
    })
  }

  world
}

pub fn hour(number: Int) -> Moment { Moment.epoch() + number * 1h }

fn World.events(self) -> List<Event> {
  var events = List<Event>()
  for each in @trips {
    trip = each.name
    opens = hour(each.opens)
    events.push(:booking(Booking {
      trip,
      rider: @rider,
      from: each.route.from,
      to: each.route.to,
      opens,
      closes: opens + 1h,
      return_of: each.return_of,
    }))

    if each.story.arrives is some(after) {
      arrived = opens + after * 1h
      left = arrived + each.story.waits * 1h
      boarded = each.story is :rode | :rode_early | :rode_last | :rode_late
      events.push(:visit(Visit { trip, arrived, left, boarded }))
    }

    if each.story.cancels is some(after) {
      events.push(:cancellation(Cancellation { trip, at: opens + after * 1h, by: :rider }))
    }

    if each.excused is some(at) {
      events.push(:excuse(Excuse { trip, at: hour(at), reason: "ill" }))
    }
  }

  for each in @letters {
    is_given = each.given != no_hour
    has_delivery = is_given and each.given % 2 == 0
    if has_delivery {
      events.push(:delivery(Delivery { letter: each.name, at: hour(each.given) }))
    }

    events.push(:letter(Letter {
      letter: each.name,
      rider: @rider,
      as_of: hour(each.as_of),
      given: if is_given and not has_delivery { hour(each.given) } else { none },
      trips: each.trips,
      suspension_days: each.days,
      suspension_from: each.from.map(from => hour(from)),
    }))
  }

  for each in @appeals {
    events.push(:appeal(Filing { appeal: each.letter, letter: each.letter, at: hour(each.filed) }))
    events.push(:decision(Decision {
      appeal: each.letter,
      at: hour(each.decided),
      granted: each.granted,
    }))
  }

  events
}

// Returns a log with a world for each of these riders.
pub fn draw_log(seed: u32, riders: [Name]) -> Text {
  var lines = List<Text>()
  for at, rider in riders {
    lines += draw_world(seed +% u32(at), rider).events().map(event => json.encode(event))
  }

  lines.join("\n")
}

fn World.is_tied(self, trip: ModelTrip, other: ModelTrip) -> Bool {
  if trip.return_of == other.name { return true }
  0 < trip.opens - other.opens <= 12
    and (trip.route.from == other.route.to or trip.route.to == other.route.from)
    and not (other.story.is_riders_fault
      and @trips.any(named => other.return_of == named.name and other.route.to == named.route.from))
}

fn World.is_let_off(self, trip: ModelTrip) -> Bool {
  @trips.any(
    other => (other.story.is_missed or other.story == :rode_late) and @is_tied(trip, other)
  )
}

// Returns the misses that make a pattern in the review at `as_of`, by what's known at `now`, or
// nothing if there's no pattern. Only the trips in `listed` can be among them.
fn World.pattern(self, as_of: Int, since: Int, listed: [Name], now: Int) -> List<Name> {
  var misses = List<Name>(), trips = 0
  for trip in @trips {
    if not (as_of - 96 < trip.opens + 1 <= as_of) { continue }
    if trip.story != :gave_up_early or @is_let_off(trip) { trips += 1 }
    if trip.excused is some(at) and at <= now { continue }
    if trip.story.is_riders_fault
        and not @is_let_off(trip)
        and trip.opens > since
        and listed.has(trip.name)
        and not @letters.any(letter => @keeps_off(letter, trip.opens)) {
      misses.push(trip.name)
    }
  }

  if misses.size >= 2 and misses.size * 4 >= trips { misses } else { [] }
}

fn step_after(standing: [ModelLetter], given: Int) -> Days {
  [0, 2, 3][min(standing.count(letter => given - letter.given < 12 * 24), 2)]
}

// Returns the letters that stand, each cut down to its step, and when the last of all was given.
fn World.record(self, now: Int) -> (List<ModelLetter>, Int) {
  var since = -1, standing = List<ModelLetter>()
  for letter in @letters.filter(each => each.given <= now) {
    is_founded = not @pattern(letter.as_of, since, letter.trips, now).is_empty()
    since = letter.given
    is_won =
      @appeals.any(each => each.letter == letter.name and each.granted and each.decided <= now)
    if is_won or not is_founded or letter.given - letter.as_of > 96 { continue }

    days = min(letter.days, step_after(standing, letter.given))
    standing.push(ModelLetter { ..letter, days })
  }

  (standing, since)
}

fn World.is_held(self, at: Int) -> Bool {
  @appeals.any(each => each.filed <= at < each.decided + 24)
}

fn World.may_start_at(self, at: Int) -> Bool { @day_start is none or @day_start == at % 24 }

// Says whether the letter has the rider off at this hour, if it stands for all of its days.
fn World.keeps_off(self, letter: ModelLetter, now: Int) -> Bool {
  var hours_left = 24 * letter.days, is_off = false
  for at in letter.given + 24..now + 1 {
    if hours_left == 0 { return false }
    if letter.from is some(from) and at < from { continue }

    // A service day is only begun if all of it can be served.
    if @may_start_at(at) {
      is_off = hours_left >= if @day_start is none { 1 } else { 24 }
    }

    if @is_held(at) { is_off = false }
    if is_off { hours_left -= 1 }
  }

  is_off
}

// Returns whether the rider is suspended, and the trips of any warning that's due.
fn World.expected(self, now: Int) -> (Bool, List<Name>) {
  (standing, since) = @record(now)
  is_suspended = standing.any(letter => letter.as_of >= @in_force_from and @keeps_off(letter, now))
  (is_suspended, @pattern(now, since, @trips.map(trip => trip.name), now))
}

// Returns the letter that's drafted at `now`, if any.
fn World.draft(self, now: Int, deliver_by: Int) -> Letter? {
  trips = @expected(now).1
  if trips.is_empty() or not @in_post(now).is_empty() { return none }

  days = step_after(@record(now).0, deliver_by)
  known = @left_alone_from(now)
  var from = deliver_by + 24
  while known.is_held(from) or not @may_start_at(from) { from += 1 }
  has_dates = days > 0 and known.appeals.all(appeal => appeal.decided <= now)
  Letter {
    letter: "{@rider}-1",
    rider: @rider,
    as_of: hour(now),
    trips,
    suspension_days: days,
    suspension_from: if has_dates { hour(from) } else { none },
  }
}

fn World.in_post(self, now: Int) -> List<Name> {
  @letters
    .filter(letter => letter.as_of <= now < letter.given and now - letter.as_of <= 96)
    .map(letter => letter.name)
}

fn review_hours() -> List<Int> { List.filled_by(40, step => 5 + 18 * step) }

fn review_at(events: [Event], now: Int, day_start: Hour? = none) -> Review {
  [history] = sort_into_histories(events) else panic("there's one rider")
  review_rider(history, small_policy(day_start), hour(now))
}

fn is_suspended(review: Review) -> Bool { review.standing is :suspended(_) }

fn listed(review: Review) -> List<Name> {
  warning = review.warning else return []
  warning.trips.map(finding => finding.booking.trip)
}

test "the library agrees with the model, whatever the order of events" (
  seed: u32,
  day_start: Hour?,
) {
  world = draw_world(seed, day_start: day_start)
  var events = world.events(), rng = random.new(seed)
  rng.shuffle(edit events)
  for now in review_hours() {
    review = review_at(events, now, day_start)
    expect (is_suspended(review), listed(review)) == world.expected(now)
    expect review.in_post == world.in_post(now)
  }
}

// Returns the world in which nothing more is logged after this time, apart from trips and
// decisions.
fn World.left_alone_from(self, now: Int) -> World {
  World {
    ..self,
    trips: @trips.map(trip => if trip.excused is some(at) and at > now {
      ModelTrip { ..trip, excused: none }
    } else {
      trip
    }),
    letters: @letters.filter(letter => letter.given <= now),
    appeals: @appeals.filter(appeal => appeal.filed <= now),
  }
}

test "if nothing more happens, a rider may ride again just when their standing says" (
  seed: u32,
  day_start: Hour?,
) {
  world = draw_world(seed, day_start: day_start)
  events = world.events()
  for now in review_hours() {
    if review_at(events, now, day_start).standing is :suspended(span) | :suspension_ahead(span) {
      future = world.left_alone_from(now)
      var at = max(now, span.from.seconds() / 3600)
      while future.expected(at).0 { at += 1 }
      expect hour(at) == span.until
    }
  }
}

test "every start and end is on the hour, and a suspension that's ahead has days in it" (
  seed: u32,
  day_start: Hour,
) {
  events = draw_world(seed).events()
  for now in review_hours() {
    review = review_at(events, now, day_start)
    var spans = review.rulings.filter_map(ruling => if ruling.effect is :suspension(span) {
      span
    } else {
      none
    })

    if review.standing is :suspended(span) | :suspension_ahead(span) {
      expect span.from < span.until
      spans.push(span)
    }

    if draft_at(events, small_policy(day_start), now, now)?.dates is some(dates) {
      spans.push(dates)
    }

    for at in spans.flat_map(span => [span.from, span.until]) {
      expect at - at.round_down(24h) == day_start * 1h
    }
  }
}

data PrintedReview is json.Json { rider: Text, may_ride: Bool, warning: PrintedWarning? }
data PrintedWarning { trips: List<Name> }

// Returns the trips that a report for people says a warning has to list.
fn listed_in(report: Str) -> List<Name> {
  var trips = List<Name>(), is_in_warning = false
  for line in report.lines() {
    if not line.starts_with("    ") {
      is_in_warning = line.starts_with("  A warning has to list")
    } else if is_in_warning {
      trips.push(line.trim().cut(' ').0)
    }
  }

  trips
}

test "both reports agree with the model, for riders who share a log" (seed: u32, day_start: Hour?) {
  worlds = [draw_world(seed, "ann", day_start), draw_world(seed +% 1, "ben", day_start)]
  var events = worlds.flat_map(world => world.events()), rng = random.new(seed)
  rng.shuffle(edit events)
  histories = read_log(events.map(event => json.encode(event)).join("\n"))
  expect histories.size == worlds.size

  policy = small_policy(day_start)
  for at, world in worlds {
    for now in 5..600 by 54 {
      (suspended, trips) = world.expected(now)
      review = review_rider(histories[at], policy, hour(now))

      printed = json.decode<PrintedReview>(json_report(review, policy))
      expect (printed.rider, printed.may_ride) == (world.rider, not suspended)
      expect (printed.warning?.trips else []) == trips

      report = text_report(review, policy, zone.Zone.new_utc())
      expect report.starts_with("{world.rider}: {if suspended { "suspended" } else { "may ride" }}")
      expect listed_in(report) == trips
    }
  }
}

test "many of the model's worlds reach a warning and a suspension" {
  worlds = List.filled_by(100, seed => draw_world(u32(seed)))
  expect worlds.count(world => review_hours().any(now => world.expected(now).0)) >= 50
  expect worlds.count(world => review_hours().any(now => not world.expected(now).1.is_empty()))
    >= 50
}

test "some of the model's worlds have an appeal partway through a service day of a suspension" {
  worlds = List.filled_by(200, seed => draw_world(u32(seed), day_start: 8))
  expect worlds.count(
    world => world.appeals.any(
      appeal => not world.may_start_at(appeal.filed) and world.expected(appeal.filed - 1).0
    )
  ) >= 10
}

test "neither an excuse nor a faulty vehicle ever makes things worse" (
  seed: u32,
  is_excuse: Bool,
  day_start: Hour?,
) {
  var world = draw_world(seed)
  before = world.events()
  edit trip = world.trips[Int(seed) % world.trips.size]
  if is_excuse { trip.excused = trip.opens } else { trip.story = :came_late }
  after = world.events()
  for now in 5..600 by 30 {
    (was, now_is) = (review_at(before, now, day_start), review_at(after, now, day_start))
    expect is_suspended(was) or not is_suspended(now_is)
    expect listed(now_is).all(name => listed(was).has(name))
  }
}

type Step = Int where 0 <= it <= 4

// Reviews the world as it would be if one of its appeals were decided this way.
fn World.reviews_if(self, appeal: Int, granted: Bool, policy: Policy) -> List<Review> {
  var appeals = copy @appeals
  appeals[appeal].granted = granted
  [history] =
    sort_into_histories(World { ..self, appeals }.events()) else panic("there's one rider")
  review_hours().map(now => review_rider(history, policy, hour(now)))
}

test "under any policy that's accepted, winning an appeal is never worse" (
  seed: u32,
  steps: [Step; 3],
  day_start: Hour?,
) {
  source =
    json.encode(small_policy(day_start)).replace("[0,2,3]", "[{steps[0]},{steps[1]},{steps[2]}]")
  policy = parse_policy(source) catch _ {
    expect steps[1] < steps[0] or steps[2] < steps[1]
    return
  }

  expect policy.suspension_days[0] == steps[0]
  world = draw_world(seed)
  for appeal in 0..world.appeals.size {
    after_loss = world.reviews_if(appeal, false, policy)
    for at, won in world.reviews_if(appeal, true, policy) {
      lost = after_loss[at]
      expect (won.warning?.suspension_days else 0) <= (lost.warning?.suspension_days else 0)
      if won.standing is :suspended(span) {
        expect lost.standing is :suspended(other) and span.until <= other.until
      }
    }
  }
}

test "a letter that copies the warning stands" (seed: u32, days_in_mail: u8) {
  world = World { ..draw_world(seed), letters: [], appeals: [] }
  for now in 5..300 by 48 {
    trips = listed(review_at(world.events(), now))
    if trips.is_empty() { continue }

    // Later excuses could rightly undo it.
    known = world.events().filter(event => not (event is :excuse(excuse) and excuse.at > hour(now)))
    given = now + 24 * Int(days_in_mail % 5)
    letter = Letter { letter: "w", rider: "ann", as_of: hour(now), given: hour(given), trips }
    expect review_at(known + [:letter(letter)], given).rulings[0].effect == :warning
  }
}

fn draft_at(events: [Event], policy: Policy, now: Int, deliver_by: Int) -> Draft? {
  histories = sort_into_histories(events)
  draft_letter(histories[0], policy, hour(now), hour(deliver_by), letter_names(histories))
}

type HoursInPost = Int where 0 <= it <= 96

test "drafts agree with the model" (seed: u32, allowed: HoursInPost, day_start: Hour?) {
  world = draw_world(seed, day_start: day_start)
  events = world.events()
  for now in review_hours() {
    expect draft_at(events, small_policy(day_start), now, now + allowed)?.letter
      == world.draft(now, now + allowed)
  }
}

test "standings and drafts agree too, if the policy began with the last letter or just after" (
  seed: u32,
  day_start: Hour?,
) {
  var world = draw_world(seed, day_start: day_start)
  events = world.events()
  [history] = sort_into_histories(events) else panic("there's one rider")
  for now in review_hours() {
    last = world.letters.last_where(letter => letter.given < now)?.as_of else continue
    for since in [last, last + 1] {
      world.in_force_from = since
      policy = Policy { ..small_policy(day_start), in_force_from: hour(since) }
      review = review_rider(history, policy, hour(now))
      expect (is_suspended(review), listed(review)) == world.expected(now)
      expect draft_at(events, policy, now, now)?.letter == world.draft(now, now)
    }
  }
}

test "many of the model's worlds reach a draft with dates, and some one with the length alone" {
  drafts = List
    .filled_by(100, seed => draw_world(u32(seed)))
    .flat_map(world => review_hours().filter_map(now => world.draft(now, now + 24)))
  expect drafts.count(draft => draft.suspension_from is not none) >= 50
  expect drafts.count(draft => draft.suspension_days > 0 and draft.suspension_from is none) >= 10
}

fn has_happened(event: Event, now: Moment) -> Bool {
  match event {
    :booking(_) => true
    :visit(visit) => visit.left <= now
    :cancellation(cancellation) => cancellation.at <= now
    :excuse(excuse) => excuse.at <= now
    :letter(letter) => (letter.given else now) <= now
    :delivery(delivery) => delivery.at <= now
    :appeal(filing) => filing.at <= now
    :decision(decision) => decision.at <= now
  }
}

test "a draft that's logged and comes in time stands, with just the dates that it gave" (
  seed: u32,
  allowed: HoursInPost,
  taken: HoursInPost,
  days_after_appeal: Step,
  day_start: Hour?,
) {
  policy = Policy { ..small_policy(day_start), days_after_appeal }
  events = draw_world(seed).events()
  for now in review_hours() {
    draft = draft_at(events, policy, now, now + allowed) else continue
    given = hour(now + min(taken, allowed))
    delivery = Delivery { letter: draft.letter.letter, at: given }
    added: List<Event> = [json.decode_strict<Event>(log_line(draft)), :delivery(delivery)]
    [history] = sort_into_histories(added + events.filter(event => has_happened(event, hour(now))))
      else panic("there's one rider")

    promised: Effect = match draft.dates {
      some(dates) => :suspension(dates)
      none => if draft.letter.suspension_days == 0 { :warning } else { :held }
    }

    for later in [given, given + 1000h] {
      ruling = review_rider(history, policy, later).rulings.last() else panic("it has been given")
      expect (ruling.letter.logged.letter, ruling.effect) == (draft.letter.letter, promised)
    }
  }
}
