# Notes

## Rules that must always hold
These are in a rider's words. Comments in src/ cite them by number.

**Trips**

1. A miss never counts against me if the vehicle came outside its window or left too soon.
2. If I miss two trips and one is tied to the other, as a return is to its outbound trip, they never both count, for a warning or for any letter.
3. A trip that's tied to a ride which picked me up late never counts against me.
4. A trip whose window opened while I was suspended never counts against me under that policy, even if an appeal or an excuse later lifts the suspension.

**Warnings**

5. I'm only warned or suspended for a pattern: enough misses of my own, which are also a large enough share of my trips.
6. A warning lists exactly the trips that count against me, and no suspension rests on a trip that my letter didn't list.

**Suspensions**

7. I'm never suspended before I've been given notice, and have had the time to appeal. A letter that hasn't reached me neither suspends me nor raises my step.
8. However early my letter comes, its suspension never starts before the date that it gave.
9. I'm never suspended for longer than my letter said, or than the policy allows.
10. A letter from before `in_force_from` never suspends me.
11. With `day_start_hour`, every start and end that I'm shown for a suspension falls on that hour. Without it, no suspension waits for a service day or is cut short for one.

**Appeals**

12. I'm never suspended while an appeal of mine is pending.
13. Winning an appeal never leaves me with a longer suspension than losing it would.

**Drafts**

14. If a drafted letter is logged and reaches me by the time that it was drafted for, and nothing else happens after its review, it stands, and its suspension has exactly the dates that it gave. A change of policy is something else happening. So is a vehicle that leaves after the review, even if it came before.
15. With `--lines`, my letter's line has just the name, trips, length and start that my page gave. They differ only in that the line keeps any characters of a name that a page can't print.

## Other rules
Neither SPEC.md nor README.md gives these.

**Names and times**
- Places are compared without regard to case or outer spaces, but "12 Main St." isn't "12 Main St". The names of riders, trips, letters and appeals have to match exactly.
- A day is 24 hours, whatever the clocks do. No length of time in a policy or a letter may be more than 36,500 days.

**Blame**
- Both ends of a window are inside it, and a wait of exactly the policy's length is enough.
- A vehicle that came early clears the miss, even if it then waited well into the window. So does one that left at once when the rider canceled at the door.
- A rider who boards any vehicle has missed nothing, however late it was.
- A ride that's booked twice, under two names, counts twice unless the operator cancels or excuses one.
- A letter's announced days include their start, but not their end. An appeal stops them, so a miss while it's pending counts. Even if it's granted, the days that were left then follow, though the rider may ride in them.

**Outings**
- Trips are tied pair by pair, by the time from one window's opening to the other's. So a trip can have several tied to it, and each can have more of its own.
- A tie doesn't reach across a leg that was canceled in time. A rider who misses home to clinic, cancels clinic to pharmacy in time and misses pharmacy to market has two misses.
- From when a vehicle comes until it leaves, its trip is shown as `vehicle_waiting`, and is treated as missed when a trip that's tied to it is judged.

**The pattern**
- A trip belongs to the period in which its window closes. A miss is "since the last letter" if its window opened after that letter was given.
- A trip that's tied to a missed one or a late ride stays in the share, even if it's canceled in time.

**Letters**
- Letters are judged afresh at each review, so a late excuse can lift a suspension, or lower the step of a later letter.
- Even a void or overturned letter starts the count again, so a faulty letter can't be sent again. A lost one that turns up before a newer letter makes that one void too, in the rider's favor.
- Letters that are given at the same moment are taken in order of name, so only the first can stand.
- A letter whose `as_of` is after `--at` doesn't stop a draft, though its name is taken.
- If the pages can't all be printed, the file from `--lines` stays.

**Appeals and suspensions**
- There's no deadline for an appeal, and a letter may be appealed more than once. A withdrawn appeal is logged as a decision that isn't granted.
- An appeal, or an excuse that lifts a suspension, lets the rider ride at once. If an appeal comes partway through a service day, they ride for the rest of that day, however soon it's decided.
- A suspension doesn't lapse, however long its appeal takes, and needs no new letter. `days_after_appeal` may be 0.
- Suspensions that overlap run at the same time.

**What's shown**
- Where several trips would let one off, the reports name one: a missed trip before a late ride, then the first to open, then by name. They name none for a trip that's excused or `in_suspension`.
- No report shows a lost letter, unless it's delivered.
- If an appeal breaks up a suspension, only its last stretch is shown. If it leaves less than a service day to serve, the suspension is shown as held until the decision, and then as ending at the start of the appeal's service day. If its last stretch began that same day, its start and end are the same.
- A draft gives the dates of its own suspension, even if another runs into it.
- A page's times have seconds if they aren't on the minute. The report for people leaves seconds out.
- A page prints each tab in `appeal_to` as one space, leaves out U+200E, U+200F and U+061C, and prints other control characters as U+FFFD.
