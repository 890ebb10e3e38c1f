// missed-rides POLICY LOG
//
// Reads the operator's policy and log, and prints each rider's review, or drafts their letters.
import cli
import io
import json
import system
import time
import zone
import ./drafts { Draft, draft_letter, is_deliverable, letter_names }
import ./events { read_log }
import ./export { json_report, log_line }
import ./history { History }
import ./page { letter_page }
import ./policy { Policy, parse_policy }
import ./report { text_report }
import ./standing { review_rider }

const form_feed = "\u{c}"

// Reviews missed rides, and prints each rider's standing.
data Options {
  policy: cli.File,        // the thresholds, as JSON
  log: cli.FileOrDash,     // one JSON event on each line, or - for standard input
  at: time.Timestamp?,     // review as of this time, such as 2026-03-31T17:00:00Z, and not now
  draft: time.Timestamp?,  // print the letters that are due at --at, for delivery by this time
  lines: cli.File?,        // first save those letters' lines for the log, in this new file
  rider: Text?,            // review only this rider
  as_json: Bool,           // print one JSON object for each rider
}
  where lines is none or draft is not none, "--lines needs --draft",
    lines is none or not as_json, "--lines can't be used with --json"

Options is cli.Cli {
  policy as "POLICY",
  log as "LOG",
  at as "--at TIME",
  draft as "--draft TIME",
  lines as "--lines FILE",
  rider as "--rider NAME",
  as_json as "--json"
}

// The ways that a run can fail. Each one holds the message for the user.
type Failure = refused(Text) | bad_option(Text) | bad_file(Text) | write_failed(Text)

fn run(options: Options) {
  policy_source = io.read(options.policy.path()) catch e { fail Failure.bad_file("{e}") }
  policy = parse_policy(policy_source) catch e { fail Failure.refused("the policy: {e}") }
  match options.draft {
    none => review_riders(options, policy)
    some(deliver_by) => draft_letters(options, check_drafting(options, policy, deliver_by.moment()))
  }
}

fn review_riders(options: Options, policy: Policy) {
  histories = chosen_riders(read_histories(options.log), options.rider)
  now = options.at?.moment() else Clock.now()
  check_in_force(policy, now)
  if options.as_json {
    return print_each("", histories, history => {
      json_report(review_rider(history, policy, now), policy) + "\n"
    })
  }

  local = local_zone()
  print_each("Review as of {time.format(now)}\n", histories, history => {
    "\n" + text_report(review_rider(history, policy, now), policy, local)
  })
}

fn draft_letters(options: Options, drafting: Drafting) {
  drafts = drafting.letters_due(read_histories(options.log), options.rider)
  if options.as_json {
    return print_each("", drafts, draft => log_line(draft) + "\n")
  }

  // The file is saved after all that could refuse the run, and before any page is printed.
  local = local_zone()
  if options.lines is some(file) {
    save_lines(file.path(), drafts) catch e { fail Failure.bad_file("{e}") }
  }

  drafting.print_pages(drafts, local)
}

// What drafting needs from the options and the policy, once they've been checked.
data Drafting { policy: Policy, appeal_to: Text, now: Moment, deliver_by: Moment }

fn check_drafting(options: Options, policy: Policy, deliver_by: Moment) -> Drafting {
  now = options.at?.moment() else fail Failure.bad_option("--draft needs --at")
  if not is_deliverable(deliver_by, policy, now) {
    fail Failure.bad_option("--draft can't be before --at, or more than review_days after it")
  }

  appeal_to = policy.appeal_to else fail Failure.refused("the policy: drafting needs appeal_to")
  check_in_force(policy, now)
  Drafting { policy, appeal_to, now, deliver_by }
}

// Even with one rider chosen, it takes everyone's letters to find a name that's free.
fn Drafting.letters_due(self, take everyone: List<History>, rider: Text?) -> List<Draft> {
  taken = letter_names(everyone)
  chosen_riders(everyone, rider)
    .filter_map(history => draft_letter(history, @policy, @now, @deliver_by, taken))
}

fn Drafting.print_pages(self, drafts: [Draft], local: zone.Zone) {
  print_each("", drafts, each => letter_page(each, @policy, @appeal_to, local), between: form_feed)
}

fn check_in_force(policy: Policy, now: Moment) {
  if not policy.is_in_force(now) {
    fail Failure.refused("the policy: its in_force_from is after the time of the review")
  }
}

// A line with no page would be a letter that was never sent, so a failure takes the file away
// again. `io.save_new` can leave it, if its last sync fails.
fn save_lines(path: Path, drafts: [Draft]) {
  lines = drafts.map(draft => log_line(draft) + "\n").join("")
  file = io.create_new(path, replacing: none)
  {
    file.add(lines)
    file.sync()
    io.sync_parent(path)
  } catch e {
    io.remove(path, durable: false)
    fail e
  }
}

fn read_histories(file: cli.FileOrDash) -> List<History> {
  log = io.reader_or_stdin(file.path()).read_all() catch e { fail Failure.bad_file("{e}") }
  read_log(log) catch e {
    fail Failure.refused("line {e.line} of the log: {e.problem.message()}")
  }
}

fn chosen_riders(take histories: List<History>, rider: Text?) -> List<History> {
  if rider is some(name) {
    histories.retain(history => history.rider == name)
    if histories.is_empty() {
      fail Failure.refused("the log has no rider {json.quote(name)}")
    }
  }

  histories
}

fn local_zone() -> zone.Zone {
  zone.local(system.time_zone()) catch e { fail Failure.bad_file("{e}") }
}

fn print_each<T>(title: Str, items: [T], report: fn(T) -> Text, between: Str = "") {
  io.with_stdout(add => {
    add(title)
    for at, item in items {
      if at > 0 { add(between) }
      add(report(item))
    }
  }) catch e {
    fail Failure.write_failed("the output is incomplete: {e.text()}")
  }
}

// Prints the message on standard error, with any control characters escaped, and returns the code.
fn report_error(exit_code: u8, message: Str) -> u8 {
  io.report(exit_code, "missed-rides: {system.unquoted_line(message)}")
}

fn main() -> u8 {
  options = cli.read<Options>("missed-rides") catch e { return cli.report(e) }
  run(options) catch failure {
    return match failure {
      :refused(message) => report_error(1, message)
      :bad_option(message) | :bad_file(message) => report_error(2, message)
      :write_failed(message) => report_error(3, message)
    }
  }

  0
}
