// The trips that one review looks at, and the misses among them that a letter may list.
import ./journeys { Finding }
import ./policy { Policy, days }

pub data Period {
  as_of: Moment,
  // When the rider was given the letter before this review, if there was one.
  last_letter: Moment?,
}

// A trip belongs to a period once its window has closed.
pub fn Period.covers(self, finding: Finding, policy: Policy) -> Bool {
  @as_of - days(policy.review_days) < finding.booking.closes <= @as_of
}

// A letter wipes the slate, so no miss is punished twice, and the rider has the chance to change
// before the next step.
pub fn Period.is_fresh(self, finding: Finding) -> Bool {
  if @last_letter is some(given) { finding.booking.opens > given } else { true }
}

pub fn Period.may_list(self, finding: Finding, policy: Policy) -> Bool {
  finding.counts() and @covers(finding, policy) and @is_fresh(finding)
}

// Counts the trips that the misses are a share of.
pub fn Period.count_trips(self, findings: [Finding], policy: Policy) -> Size {
  findings.count(finding => finding.is_in_share() and @covers(finding, policy))
}
