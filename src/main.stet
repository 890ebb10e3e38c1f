// missed-rides POLICY LOG
//
// Reads the operator's policy and log, and prints each rider's review.
import cli
import io
import json
import system
import time
import zone
import ./events { read_log }
import ./export { json_report }
import ./history { History }
import ./policy { parse_policy }
import ./report { text_report }
import ./standing { review_rider }

// Reviews missed rides, and prints each rider's standing.
data Options {
  policy: cli.File,     // the thresholds, as JSON
  log: cli.FileOrDash,  // one JSON event on each line, or - for standard input
  at: time.Timestamp?,  // review as of this time, such as 2026-03-31T17:00:00Z, and not now
  rider: Text?,         // review only this rider
  as_json: Bool,        // print one JSON object for each rider
}

Options is cli.Cli {
  policy as "POLICY", log as "LOG", at as "--at TIME", rider as "--rider NAME", as_json as "--json"
}

// The ways that a run can fail. Each one holds the message for the user.
type Failure = refused(Text) | read_failed(Text) | write_failed(Text)

fn run(options: Options) {
  policy_source = io.read(options.policy.path()) catch e { fail Failure.read_failed("{e}") }
  policy = parse_policy(policy_source) catch e { fail Failure.refused("the policy: {e}") }

  log = io.reader_or_stdin(options.log.path()).read_all() catch e {
    fail Failure.read_failed("{e}")
  }

  var histories = read_log(log) catch e {
    fail Failure.refused("line {e.line} of the log: {e.problem.message()}")
  }

  if options.rider is some(name) {
    histories.retain(history => history.rider == name)
    if histories.is_empty() {
      fail Failure.refused("the log has no rider {json.quote(name)}")
    }
  }

  now = options.at?.moment() else Clock.now()
  if options.as_json {
    return print_each("", histories, history => {
      json_report(review_rider(history, policy, now), policy) + "\n"
    })
  }

  local = zone.local(system.time_zone()) catch e { fail Failure.read_failed("{e}") }
  print_each("Review as of {time.format(now)}\n", histories, history => {
    "\n" + text_report(review_rider(history, policy, now), policy, local)
  })
}

fn print_each(title: Str, histories: [History], report: fn(History) -> Text) {
  io.with_stdout(add => {
    add(title)
    for history in histories { add(report(history)) }
  }) catch e {
    fail Failure.write_failed("the output is incomplete: {e.text()}")
  }
}

// Prints the message on standard error, with any control characters escaped, and returns the code.
fn report_error(exit_code: u8, message: Str) -> u8 {
  io.report(exit_code, "missed-rides: {system.unquoted_line(message)}")
}

fn main() -> u8 {
  options = cli.read<Options>("missed-rides") catch e { return cli.report(e) }
  run(options) catch failure {
    return match failure {
      :refused(message) => report_error(1, message)
      :read_failed(message) => report_error(2, message)
      :write_failed(message) => report_error(3, message)
    }
  }

  0
}
