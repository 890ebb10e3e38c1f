// The file that --lines saves.
import json
import time
import server/scenarios { CommandResult, read_file, run_command, write_file }
import ./answers { Page, anns_line, run_drafting, run_review }
import ./inputs { bens_draft, delivery_line, log_of, never_warned, warned_by }
import ../events { Event }
import ../main { with_tool }
import ../model { draw_log, hour, small_policy }
import ../policy { Hour, Policy }

fn draft_for_ann() -> CommandResult {
  run_drafting(log_of([never_warned("ann")]), "01-06", "01-09", "--lines new.jsonl")
}

test "one run saves a letter's line and prints its page" with scenarios {
  with_tool(() => {
    expect draft_for_ann() == CommandResult { stdout: Page {}.text() }
    expect read_file("new.jsonl") == anns_line
  })
}

test "a file of lines is never replaced" with scenarios {
  with_tool(() => {
    write_file("new.jsonl", "kept\n")
    result = draft_for_ann()
    expect (result.exit_code, result.stdout) == (2, "")
    expect result.stderr.contains("new.jsonl")
    expect read_file("new.jsonl") == "kept\n"
  })
}

test "with no letter due, the file of lines is empty" with scenarios {
  with_tool(() => {
    expect run_command("policy log {bens_draft} --rider ann --lines new") == CommandResult {}
    expect read_file("new") == ""
  })
}

test "a run that's refused prints no page, and leaves no file of lines" with scenarios {
  (arguments, exit_code) = each(
    ("policy log {bens_draft} --json", 2),
    ("policy log --at 2026-03-11T00:00:00Z", 2),
    ("policy log --draft 2026-03-14T00:00:00Z", 2),
    ("policy missing {bens_draft}", 2),
    ("policy log {bens_draft} --rider al", 1),
    ("policy policy {bens_draft}", 1),
    ("log log {bens_draft}", 1),
  )
  with_tool(() => {
    result = run_command("{arguments} --lines new")
    expect (result.exit_code, result.stdout) == (exit_code, "")
    expect read_file("new") is none
  })
}

test "--lines is refused with --json, though a letter is due" with scenarios {
  with_tool(() => {
    result =
      run_drafting(log_of([never_warned("ann")]), "01-06", "01-09", "--json --lines new.jsonl")
    expect (result.exit_code, result.stdout) == (2, "")
    expect result.stderr.contains("--lines can't be used with --json")
    expect read_file("new.jsonl") is none
  })
}

test "an unknown time zone leaves no file of lines" with scenarios {
  with_tool(settings: ["TZ=Nowhere"], scene: () => {
    expect run_command("policy log {bens_draft} --lines new").exit_code == 2
    expect read_file("new") is none
  })
}

test "if the lines can't be saved, no page is printed and no file is left" with scenarios {
  fault: scenarios.DiskFault = if each(true, false) { :full } else { :error_after(each(0..8)) }
  with_tool(() => {
    scenarios.set_disk_fault(fault, optional: true)
    result = draft_for_ann()
    scenarios.set_disk_fault(:ok)
    if result.exit_code == 0 {
      expect (result.stdout, read_file("new.jsonl")) == (Page {}.text(), anns_line)
    } else {
      expect (result.exit_code, result.stdout, read_file("new.jsonl")) == (2, "", none)
      expect result.stderr.contains("new.jsonl")
    }
  })
}

test "of two runs that name one file, only the one that saves it prints pages" with scenarios {
  with_tool(() => {
    scenarios.check_concurrent(
      "policy log {bens_draft} --lines new",
      "policy log {bens_draft} --lines new --rider ann",
    )
  })
}

test "a page that's only a warning suspends nobody, though a visit is logged late" with scenarios {
  // Until the first trip's visit is logged, her first letter is void, and doesn't raise her step.
  var early = warned_by("L1", "ann")
  early.trips[0].visits.clear()
  with_tool(() => {
    page = run_drafting(log_of([early]), "01-16", "01-19", "--lines new").stdout
    expect page.contains("only a warning")

    lines = read_file("new") else panic("the lines were saved")
    later = log_of([warned_by("L1", "ann")]) + lines + delivery_line("ann-1", "01-19")
    expect run_review(later, "02-03").stdout
      .ends_with("ann-1  given 2026-01-19 00:00 UTC  a warning alone\n")
  })
}

// What a letter tells its rider.
data Word { name: Text, trips: List<Text>, days: Int, start: Moment? }

// Returns the text from the first `before` to the next `after`.
fn between(text: Str, before: Str, after: Str) -> Str? {
  rest = try text.cut_text(before).1
  rest.cut_text(after).0
}

fn word_of_page(page: Str) -> Word {
  rows = between(page, "count as missed:\n\n", "\n\n") else panic("every page lists trips")
  length = between(page, "will be suspended for ", " day") else "0"
  start = between(page, ",\nfrom ", " UTC until") else ""
  seconds = if start.count(":") == 1 { ":00" } else { "" }
  Word {
    name: between(page, "Letter ", "\n") else panic("every page has a name"),
    trips: rows.lines().map(row => row.trim().cut(' ').0),
    days: length.to_int() else panic("a length is a number"),
    start: time.parse("{start.replace(" ", "T")}{seconds}Z"),
  }
}

fn word_of_line(line: Str) -> Word {
  :letter(letter) = json.decode_strict<Event>(line) else panic("every line is a letter")
  Word {
    name: letter.letter,
    trips: letter.trips.map(trip => Text(trip)),
    days: letter.suspension_days,
    start: letter.suspension_from,
  }
}

test "the saved lines give just the names, trips, lengths and starts that the pages did" (
  seed: u32,
  day_start: Hour?,
  micros_in_post: u32,
) with scenarios {
  policy = Policy { ..small_policy(day_start), appeal_to: "the depot" }
  log = draw_log(seed, ["ann", "ben", "cy"])
  with_tool(() => {
    write_file("policy", json.encode(policy))
    for now in 59..400 by 108 {
      arguments = "policy - --at {hour(now)} --draft {hour(now) + micros_in_post * 1us}"
      pages = run_command("{arguments} --lines new{now}", input: log).stdout.split('\u{c}').list()
      lines = read_file("new{now}") else panic("there's a file, even if no letter is due")
      expect lines.lines().map(line => word_of_line(line))
        == pages.filter(page => not page.is_empty()).map(page => word_of_page(page))
      expect lines == run_command("{arguments} --json", input: log).stdout
    }
  })
}
