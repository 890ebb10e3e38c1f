// The pages that drafting prints.
import server/scenarios { CommandResult, read_file, run_command }
import ./answers { Page, anns_line, expect_drafts, run_drafting, run_review }
import ./inputs {
  PolicyFile, bens_draft, example_rider, first_letter, log_of, never_warned, set_policy, utc,
  warned_by,
}
import ../history { History }
import ../main { with_tool }
import ../samples { pending }

const example_letter: [u8] = embed "../../examples/letter.txt"

test "the example's letter, as a page" with scenarios {
  with_tool(() => {
    expect run_command("policy log {bens_draft}")
      == CommandResult { stdout: example_letter.utf8_lossy() }
    expect run_command("policy log {bens_draft} --rider ann") == CommandResult {}
  })
}

test "pages are in order of name and in local time, with a form feed between" with scenarios {
  // Without his second letter and its appeal, ben has a warning due too.
  var ben = example_rider("ben")
  ben.letters.truncate(1)
  ben.appeals.clear()
  log = log_of([example_rider("ann"), ben, example_rider("cy")])
  with_tool(settings: ["TZ=JST-9"], scene: () => {
    pages = run_drafting(log, "03-31 12:00", "04-01 20:00").stdout.split('\u{c}').list()
    expect pages.map(page => page.cut('\n').0).join(", ") == "Letter ann-1, Letter ben-1"
    expect pages[0].contains("a1  2026-03-02 18:00 JST  home to clinic  no-show")
    expect pages[1].contains("from 2026-04-16 05:00 JST until 2026-04-23 05:00 JST")
  })
}

test "a page gives its dates to the second, or none while an appeal is pending" with scenarios {
  log = log_of([
    warned_by("L1", "ann"),
    History { ..warned_by("L2", "ben"), appeals: [pending("L2", utc("01-08"))] },
  ])
  anns = Page {
    as_of: "2026-01-16 00:00 UTC",
    trips: 6,
    misses: ["a4  2026-01-12 09:00", "a5  2026-01-13 09:00", "a6  2026-01-14 09:00"],
    consequence: """
      We are sorry to say that your rides will be suspended for 7 days,
      from 2026-02-02 00:00:30 UTC until 2026-02-09 00:00:30 UTC.
      Late delivery of this letter, or an appeal, can put these dates back.
      The suspension will not start any sooner.
      """,
  }

  bens = Page {
    ..anns,
    rider: "ben",
    misses: ["b4  2026-01-12 09:00", "b5  2026-01-13 09:00", "b6  2026-01-14 09:00"],
    consequence: """
      We are sorry to say that your rides will be suspended for 7 days.
      There are no dates yet, because you have an appeal pending.
      The suspension will not start before that appeal is decided, or until
      14 days after this letter reaches you. Late delivery or another appeal
      can put it back.
      """,
  }

  with_tool(() => {
    expect run_review(log, "01-16", "--draft 2026-01-19T00:00:30Z")
      == CommandResult { stdout: "{anns.text()}\u{c}{bens.text()}" }
  })
}

test "a page has a space for a tab in the address, and no direction marks" with scenarios {
  page = Page { appeal_to: "Rider Services\n  Phone: 555-0100" }.text()
  with_tool(() => {
    set_policy(PolicyFile { appeal_to: "Rider Services\nPhone:\t555-0100" })
    expect run_drafting(log_of([never_warned("ann")]), "01-06", "01-09", "--lines new.jsonl")
      == CommandResult { stdout: page }
    expect read_file("new.jsonl") == anns_line

    set_policy(PolicyFile { appeal_to: "Rider Services\nPhone: \u{200e}555-0100" })
    marked = log_of([never_warned("ann\u{200f}")])
    expect run_drafting(marked, "01-06", "01-09") == CommandResult { stdout: page }

    // The log's line keeps her name as it is.
    expect_drafts(marked, "01-06", "01-09", [first_letter("ann\u{200f}")])
  })
}
