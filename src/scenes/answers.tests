// How the command's tests ask for an answer, and write the one that they expect. The JSON's names
// are spelled out here, apart from src/export.stet, so that changing one fails a test.
import json { Json }
import server/scenarios { CommandResult, run_command }
import ./inputs { first_misses, line_of, utc }
import ../letters { Letter }
import ../trips { Trip }

pub fn run_review(log: Str, now: Str, options: Str = "") -> CommandResult {
  run_command("policy - --at {utc(now)} {options}", input: log)
}

pub fn run_drafting(log: Str, now: Str, deliver_by: Str, options: Str = "") -> CommandResult {
  run_review(log, now, "--draft {utc(deliver_by)} {options}")
}

pub fn refused(exit_code: u8, message: Str) -> CommandResult {
  CommandResult { exit_code, stderr: "missed-rides: {message}\n" }
}

// Expects the JSON report to be exactly these lines, each as of `now`.
pub fn expect_review(log: Str, now: Str, answers: [Answer]) {
  lines = answers.map(answer => json.encode(Answer { ..answer, as_of: utc(now) }) + "\n")
  expect run_review(log, now, "--json") == CommandResult { stdout: lines.join("") }
}

// Expects exactly these letters to be drafted.
pub fn expect_drafts(log: Str, now: Str, deliver_by: Str, letters: [Letter], options: Str = "") {
  stdout = letters.map(letter => line_of(:letter(letter))).join("")
  expect run_drafting(log, now, deliver_by, "--json {options}") == CommandResult { stdout }
}

// One rider's line of the JSON report.
pub data Answer is Json {
  rider: Text,
  as_of: Moment? = none,
  may_ride: Bool = true,
  standing: State,
  misses: Int = 0,
  trips: Int = 0,
  warning: WarningDue? = none,
  missed_trips: List<MissedTrip> = [],
  letters: List<RuledLetter> = [],
  in_post: List<Text>? = none,
}

pub data WarningDue { trips: List<Text>, suspension_days: Int }
pub data RuledLetter { letter: Text, effect: State }

// A rider's standing, or a letter's effect.
pub data State { kind: Text, from: Moment? = none, until: Moment? = none }

pub State is Json { kind as "type" }

pub fn state(kind: Str) -> State { State { kind } }

pub fn dated(kind: Str, from: Str, until: Str) -> State {
  State { kind, from: utc(from), until: utc(until) }
}

pub data MissedTrip {
  trip: Text,
  from: Text,
  to: Text,
  opens: Moment,
  closes: Moment,
  outcome: Text,
  missed_outbound: Text? = none,
  late_outbound: Text? = none,
  counts: Bool = false,
}

pub fn not_counted(missed: Trip, outcome: Str = "no_show") -> MissedTrip {
  booking = missed.booking
  MissedTrip {
    trip: booking.trip,
    from: booking.from,
    to: booking.to,
    opens: booking.opens,
    closes: booking.closes,
    outcome,
  }
}

pub fn counted(no_show: Trip) -> MissedTrip { MissedTrip { ..not_counted(no_show), counts: true } }

// The answer on a rider who has only their first misses, and their first letter.
pub fn after_letter(rider: Str, standing: State, effect: State) -> Answer {
  missed_trips = first_misses(rider).map(trip => not_counted(trip))
  Answer { ..long_after_letter(rider, standing, effect), trips: 3, missed_trips }
}

// The same, once those misses have left the period.
pub fn long_after_letter(rider: Str, standing: State, effect: State) -> Answer {
  Answer {
    rider,
    may_ride: standing.kind != "suspended",
    standing,
    letters: [RuledLetter { letter: "{rider}-1", effect }],
  }
}

// Returns the answer with these later trips in its list and its counts.
pub fn Answer.and_missed(self, later: [MissedTrip]) -> Answer {
  Answer {
    ..self,
    misses: @misses + later.count(trip => trip.counts),
    trips: @trips + later.size,
    missed_trips: @missed_trips + later,
  }
}

// The parts of a page that differ from test to test. The defaults are those of ann's first letter.
pub data Page {
  rider: Text = "ann",
  as_of: Text = "2026-01-06 00:00 UTC",
  trips: Int = 3,
  // The name and time of each no-show.
  misses: [Text; 3] = ["a1  2026-01-02 09:00", "a2  2026-01-03 09:00", "a3  2026-01-04 09:00"],
  consequence: Text = "This letter is only a warning. It does not suspend your rides.",
  appeal_to: Text = "Rider Services, 555-0100",
}

pub fn Page.text(self) -> Text {
  """
    Letter {@rider}-1

    Dear {@rider},

    We are writing about some rides that you booked with us.
    In the 30 days up to {@as_of},
    3 of your {@trips} trips count as missed:

      {@misses[0]} UTC  home to clinic  no-show
      {@misses[1]} UTC  home to clinic  no-show
      {@misses[2]} UTC  home to clinic  no-show

    A no-show means that our vehicle came on time and waited, but you did not
    board. A late cancellation means that you canceled after our deadline.

    We send this letter when a rider has at least 3 misses in 30 days,
    and they make up at least 20% of that rider's trips.

    {@consequence}

    If you had a reason for a miss, or our records are wrong, please tell us.
    You may explain any miss, or appeal this letter, by contacting:

      {@appeal_to}

    You keep riding while an appeal is pending.

    Thank you for riding with us.

    """
}

// The line for ann's first letter.
pub const anns_line = `{"type":"letter","letter":"ann-1","rider":"ann",`
  + `"as_of":"2026-01-06T00:00:00.000Z","trips":["a1","a2","a3"],"suspension_days":0}`
  + "\n"
