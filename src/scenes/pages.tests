// The pages that drafting prints.
import server/scenarios { CommandResult, read_file, run_command }
import ./answers { Page, anns_line, expect_drafts, run_drafting }
import ./inputs {
  PolicyFile, bens_draft, example_rider, first_letter, log_of, never_warned, set_policy,
}
import ../main { with_tool }

const example_letter: [u8] = embed "../../examples/letter.txt"

test "the example's letter, as a page" with scenarios {
  with_tool(() => {
    expect run_command("policy log {bens_draft}")
      == CommandResult { stdout: example_letter.utf8_lossy() }
    expect run_command("policy log {bens_draft} --rider ann") == CommandResult {}
  })
}

test "pages are in order of name and in local time, with a form feed between" with scenarios {
  // Without his second letter and its appeal, ben has a warning due too.
  var ben = example_rider("ben")
  ben.letters.truncate(1)
  ben.appeals.clear()
  log = log_of([example_rider("ann"), ben, example_rider("cy")])
  with_tool(settings: ["TZ=JST-9"], scene: () => {
    pages = run_drafting(log, "03-31 12:00", "04-01 20:00").stdout.split('\u{c}').list()
    expect pages.map(page => page.cut('\n').0).join(", ") == "Letter ann-1, Letter ben-1"
    expect pages[0].contains("a1  2026-03-02 18:00 JST  home to clinic  no-show")
    expect pages[1].contains("from 2026-04-16 05:00 JST until 2026-04-23 05:00 JST")
  })
}

test "a page has a space for a tab in the address, and no direction marks" with scenarios {
  page = Page { appeal_to: "Rider Services\n  Phone: 555-0100" }.text()
  with_tool(() => {
    set_policy(PolicyFile { appeal_to: "Rider Services\nPhone:\t555-0100" })
    expect run_drafting(log_of([never_warned("ann")]), "01-06", "01-09", "--lines new.jsonl")
      == CommandResult { stdout: page }
    expect read_file("new.jsonl") == anns_line

    set_policy(PolicyFile { appeal_to: "Rider Services\nPhone: \u{200e}555-0100" })
    marked = log_of([never_warned("ann\u{200f}")])
    expect run_drafting(marked, "01-06", "01-09") == CommandResult { stdout: page }

    // The log's line keeps her name as it is.
    expect_drafts(marked, "01-06", "01-09", [first_letter("ann\u{200f}")])
  })
}
