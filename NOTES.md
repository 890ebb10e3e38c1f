# Notes

## Open questions
SPEC.md is silent on these. Each was settled in the rider's favor, unless it says otherwise.

- **A vehicle came early, and then waited well into the window.** Many operators count that miss. SPEC.md says "never", so it doesn't count.
- **The rider canceled at the door, and the driver left at once.** The vehicle left too soon, so it doesn't count.
- **Two vehicles were sent, and only one was at fault.** It doesn't count.
- **Is a late cancellation a miss?** Yes, against the rider, since the log has cancellations and operators usually count them.
- **Which trips is the share taken of?** Misses that don't count stay among the rider's trips, so a failure of the service can't raise the share. Trips that the rider canceled in time are left out, against the rider, or booking and canceling would hide any pattern.
- **Is there a deadline for an appeal?** No. Any appeal in the log holds every suspension of that rider, even one that has begun.
- **Can a faulty letter be sent again?** No. After any letter, only later misses can support another.
- **One ride was booked twice, under two names.** Both count, against the rider, unless the operator cancels or excuses one.
- **An appeal is logged days after it was filed.** The clock stops at its filing, against the rider, who serves again the days that they were kept off in the meantime. The log can't say when a line was added.
- **Does a suspension lapse if its appeal takes years?** No, against the rider. It starts `days_after_appeal` after the decision, which may be 0, and needs no new letter.

## Rules that must always hold
1. A miss never counts against me if the vehicle came outside its window or left too soon.
2. If I miss two trips and one is tied to the other, as a return is to its outbound trip, they never both count, for a warning or for any letter.
3. I'm never suspended before I've been given notice, and have had the time to appeal.
4. I'm never suspended while an appeal of mine is pending.
5. I'm only warned or suspended for a pattern: enough misses of my own, which are also a large enough share of my trips.
6. A warning lists exactly the trips that count against me, and no suspension rests on a trip that my letter didn't list.
7. I'm never suspended for longer than my letter said, or than the policy allows.
8. A trip that's tied to a ride which picked me up late never counts against me.
9. Winning an appeal never leaves me with a longer suspension than losing it would.

## Other rules
- Both ends of a window are inside it. A wait of exactly the policy's length is enough, and a cancellation exactly at the deadline is in time.
- A rider who boards any vehicle has missed nothing, however late it was.
- A trip belongs to the period in which its window closes.
- A visit is known once the vehicle has come, and the trip doesn't count until it has left. Till then it's shown as `vehicle_waiting`, and treated as missed when a trip that's tied to it is judged.
- A miss is "since the last letter" if its window opened after that letter was given, even if the letter is void or overturned. The share is still taken of the whole period's trips.
- A trip that's tied to a missed one or a late ride stays in the share even if it's canceled in time.
- Trips are tied pair by pair, so a trip can have several tied to it, and each can have more of its own. The time between them runs from one window's opening to the other's.
- Where several trips would let one off, the reports name one: a missed trip before a late ride, then the first to open, then by name.
- Places are compared without regard to case or outer spaces, so "12 Main St." isn't "12 Main St". The names of riders, trips, letters and appeals have to match exactly.
- A letter is void if it's given more than a review period after the review that it reports.
- Letters are judged afresh at each review, so a late excuse can lift a suspension, or lower the step of a later letter.
- Letters that are given at the same moment are taken in order of name, so only the first can stand.
- A letter may be appealed more than once. A withdrawn appeal is logged as a decision that isn't granted.
- Days that were served before an appeal aren't served again, and suspensions that overlap run at the same time.
- If an appeal breaks up a suspension, only its last stretch is shown. The report for people leaves out seconds.
- A day is 24 hours, whatever the clocks do. No length of time in a policy or a letter may be more than 36,500 days.
