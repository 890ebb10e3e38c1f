import ./samples { day }

const booking = `{"type":"booking","trip":"t","rider":"ann","from":"home","to":"clinic","opens":"2026-03-01T09:00:00Z","closes":"2026-03-01T09:30:00Z"}`
const visit = `{"type":"visit","trip":"t","arrived":"2026-03-01T04:10:00-05:00","left":"2026-03-01T09:15:00Z","boarded":false}`
const cancellation = `{"type":"cancellation","trip":"t","at":"2026-03-01T09:00:00Z","by":"rider"}`
const excuse = `{"type":"excuse","trip":"t","at":"2026-03-02T09:00:00Z","reason":"in hospital"}`
const letter = `{"type":"letter","letter":"w","rider":"ann","as_of":"2026-03-02T09:00:00Z","given":"2026-03-03T09:00:00Z","trips":["t"]}`

const sent =
  `{"type":"letter","letter":"w","rider":"ann","as_of":"2026-03-02T09:00:00Z","trips":["t"]}`

const delivery = `{"type":"delivery","letter":"w","at":"2026-03-03T09:00:00Z"}`
const appeal = `{"type":"appeal","appeal":"a","letter":"w","at":"2026-03-04T09:00:00Z"}`
const decision = `{"type":"decision","appeal":"a","at":"2026-03-05T09:00:00Z","granted":true}`

const whole_log: List<Text> = [booking, visit, cancellation, excuse, letter, appeal, decision]

fn refusal(lines: List<Text>) -> Text {
  _ = read_log(lines.join("\n")) catch e { return "{e.line}: {e.problem.message()}" }
  "accepted"
}

test "every kind of event reaches its rider, in any order" {
  [ann] = read_log(whole_log.join("\n")) else panic("there's one rider")
  expect ann.trips[0].visits[0].arrived == day(1) + 10m
  expect ann.trips[0].cancellations[0].by == :rider
  expect ann.trips[0].excuses[0].reason == "in hospital"
  expect ann.letters[0].suspension_days == 0
  expect ann.appeals[0].overturns("w")
  expect read_log(whole_log.reversed().join("\r\n\r\n")) == [ann]
}

test "a letter may leave out when it was given, and can still be appealed" {
  [ann] = read_log([booking, sent, appeal].join("\n")) else panic("there's one rider")
  expect ann.letters[0].given is none
  expect ann.appeals.size == 1
}

test "a delivery supplies that time, before or after its letter's line" {
  expected = read_log([booking, letter].join("\n"))
  expect read_log([booking, sent, delivery].join("\n")) == expected
  expect read_log([delivery, booking, sent].join("\n")) == expected
}

test "a letter is given once, and not before its review" {
  expect refusal([booking, delivery]) == `2: the log has no letter "w"`
  expect refusal([booking, delivery, letter]) == `2: letter "w" has already been given`
  expect refusal([booking, sent, delivery, delivery]) == `4: letter "w" has already been given`
  expect refusal([booking, sent, delivery.replace("03T09:00", "02T09:00")]) == "accepted"
  expect refusal([booking, sent, delivery.replace("03T09:00", "02T08:59")])
    == `3: letter "w" is delivered before its review`
}

test "riders are kept apart, and sorted by name" {
  other = booking.replace(`"t"`, `"u"`).replace("ann", "al")
  riders = read_log((whole_log + [other]).join("\n"))
  expect riders.map(each => "{each.rider} {each.trips.size} {each.appeals.size}").join(", ")
    == "al 1 0, ann 1 1"
  expect read_log("").is_empty()
}

test "a reference to nothing is refused, with its line" {
  expect refusal(["", "", visit]) == `3: the log has no trip "t"`
  expect refusal([cancellation]) == `1: the log has no trip "t"`
  expect refusal([excuse]) == `1: the log has no trip "t"`
  expect refusal([letter]) == `1: the log has no trip "t"`
  expect refusal([appeal]) == `1: the log has no letter "w"`
  expect refusal([decision]) == `1: the log has no appeal "a"`
}

test "a name is used once, and an appeal is decided once" {
  expect refusal(whole_log + [booking]) == `8: there's already a record of trip "t"`
  expect refusal(whole_log + [letter]) == `8: there's already a record of letter "w"`
  expect refusal(whole_log + [appeal]) == `8: there's already a record of appeal "a"`
  expect refusal(whole_log + [decision]) == `8: appeal "a" already has a decision`
}

test "a return or a letter can only name its own rider's trip" {
  back = booking.replace(`"t"`, `"u","return_of":"t"`)
  later = back.replace("T09", "T15")
  expect refusal([later, booking]) == "accepted"
  expect refusal([booking.replace(`"t"`, `"t","return_of":null`)]) == "accepted"
  expect refusal([later]) == `1: the log has no trip "t"`
  expect refusal([booking, back]) == `2: a return has to be later than trip "t"`
  expect refusal([booking, later.replace("ann", "al")]) == `2: trip "t" is another rider's`
  expect refusal([booking, letter.replace("ann", "al")]) == `2: trip "t" is another rider's`
}

test "times that run backward are refused" {
  expect refusal([booking.replace("09:30", "08:30")]) == `1: the window closes before it opens`
  expect refusal([booking, visit.replace("09:15", "09:05")])
    == `2: the vehicle left before it arrived`
  expect refusal([booking, letter.replace("03-03", "03-01")])
    == `2: the letter was given before the review that it reports`
  expect refusal([booking, letter, appeal, decision.replace("03-05", "03-03")])
    == `4: appeal "a" is decided before it's filed`
}

test "a line that doesn't say just what's expected is refused" {
  expect refusal([booking, "\{"]) == `2: must be JSON, but ends too soon`
  expect refusal([booking, excuse.replace("excuse", "excused")])
    == `2: "type": must be booking, visit, cancellation, excuse, letter, delivery, appeal or decision`
  expect refusal([booking, visit.replace(`,"boarded":false`, "")]) == `2: "boarded": is needed`
  expect refusal([booking.replace(`"from"`, `"returns":"s","from"`)])
    == `1: returns isn't allowed here. Did you mean return_of?`
  expect refusal([booking.replace("ann", " ")]) == `1: "rider": can't be blank`
  expect refusal([booking.replace(":00Z", ":00")])
    == `1: "opens": must be a date and time, such as 2026-01-02T03:04:05Z`
}

test "a line that could hide an event, or be read two ways, is refused" {
  expect refusal([booking, letter + appeal]).starts_with("2: must be JSON")
  expect refusal([booking, letter + "\r" + appeal]).starts_with("2: must be JSON")
  expect refusal([booking, visit.replace(`"boarded"`, `"boarded":true,"boarded"`)])
    == `2: "boarded": appears twice`
}
