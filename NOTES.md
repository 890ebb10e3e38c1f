# Notes

## Open questions
SPEC.md is silent on these. Each was settled in the rider's favor, unless it says otherwise.

- **A vehicle came early, and then waited well into the window.** Many operators count that miss. SPEC.md says "never", so it doesn't count.
- **The rider canceled at the door, and the driver left at once.** The vehicle left too soon, so it doesn't count.
- **Two vehicles were sent, and only one was at fault.** It doesn't count.
- **Is a late cancellation a miss?** Yes, against the rider, since the log has cancellations and operators usually count them.
- **Which trips is the share taken of?** Misses that don't count stay among the rider's trips, so a failure of the service can't raise the share. Trips that the rider canceled in time are left out, against the rider, or booking and canceling would hide any pattern.
- **Is there a deadline for an appeal?** No. Any appeal in the log holds every suspension of that rider, even one that has begun.
- **Can a faulty letter be sent again?** No. After any letter, only later misses can support another.

## Rules that must always hold
1. A miss never counts against me if the vehicle came outside its window or left too soon.
2. If I miss an outbound trip and its return, that counts at most once.
3. I'm never suspended before I've been given notice, and have had the time to appeal.
4. I'm never suspended while an appeal of mine is pending.
5. I'm only warned or suspended for a pattern: enough misses of my own, which are also a large enough share of my trips.
6. A warning lists exactly the trips that count against me, and no suspension rests on a trip that my letter didn't list.
7. I'm never suspended for longer than my letter said, or than the policy allows.
