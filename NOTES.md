# Notes

## Open questions
None.

## Rules that must always hold
1. A miss never counts against me if the vehicle came outside its window or left too soon.
2. If I miss two trips and one is tied to the other, as a return is to its outbound trip, they never both count, for a warning or for any letter.
3. I'm never suspended before I've been given notice, and have had the time to appeal.
4. I'm never suspended while an appeal of mine is pending.
5. I'm only warned or suspended for a pattern: enough misses of my own, which are also a large enough share of my trips.
6. A warning lists exactly the trips that count against me, and no suspension rests on a trip that my letter didn't list.
7. I'm never suspended for longer than my letter said, or than the policy allows.
8. A trip that's tied to a ride which picked me up late never counts against me.
9. Winning an appeal never leaves me with a longer suspension than losing it would.
10. If a drafted letter is logged and reaches me by the time that it was drafted for, and nothing else happens after its review, it stands, and its suspension has exactly the dates that it gave.
11. However early my letter comes, its suspension never starts before the date that it gave.
12. A letter that hasn't reached me never suspends me or raises my step.
13. With `day_start_hour`, every start and end that I'm shown for a suspension falls on that hour.
14. Without `day_start_hour`, no suspension waits for a service day or is cut short for one.
15. With `--lines`, my letter's line has just the name, trips, length and start that my page gave.
16. A trip whose window opened while I was suspended never counts against me under that policy, even if an appeal or an excuse later lifts the suspension.
17. A letter from before `in_force_from` never suspends me.

## Other rules
- Both ends of a window are inside it. A wait of exactly the policy's length is enough, and a cancellation exactly at the deadline is in time.
- A vehicle that came early clears the miss, even if it then waited well into the window. So does one that left at once when the rider canceled at the door. If two were sent, a fault in either is enough.
- A ride that's booked twice, under two names, counts twice unless the operator cancels or excuses one.
- A rider who boards any vehicle has missed nothing, however late it was.
- A trip belongs to the period in which its window closes.
- A visit is known once the vehicle has come, and the trip doesn't count until it has left. Till then it's shown as `vehicle_waiting`, and treated as missed when a trip that's tied to it is judged.
- A miss is "since the last letter" if its window opened after that letter was given, even if the letter is void or overturned. The share is still taken of the whole period's trips.
- Misses that don't count stay in the share, so a failure of the service can't raise it.
- A letter's announced days include their start, but not their end. An appeal stops them, so a miss while it's pending counts. Even if it's granted, the days that were left then follow, though the rider may ride in them.
- Like an excused trip, one that's `in_suspension` lets off the trips that are tied to it, and the reports name no trip as letting it off.
- A trip that's tied to a missed one or a late ride stays in the share even if it's canceled in time.
- Trips are tied pair by pair, so a trip can have several tied to it, and each can have more of its own. The time between them runs from one window's opening to the other's.
- A trip home that names the leg before it, and not the outing's first, doesn't finish the outing. So the next morning's trip can still be tied to it.
- A tie doesn't reach across a leg that was canceled in time. A rider who misses home to clinic, cancels clinic to pharmacy in time and misses pharmacy to market has two misses.
- Where several trips would let one off, the reports name one: a missed trip before a late ride, then the first to open, then by name.
- Places are compared without regard to case or outer spaces, so "12 Main St." isn't "12 Main St". The names of riders, trips, letters and appeals have to match exactly.
- A faulty letter can't be sent again. After any letter, only later misses can support another.
- A letter is void if it's given more than a review period after the review that it reports.
- A letter is still in the post exactly a review period after its `as_of`. Once it's lost, no report shows it unless it's delivered.
- A lost letter that turns up after all is void for coming too late, but still starts the count again. If it arrives before a newer letter, that one is void too, in the rider's favor.
- A letter whose `as_of` is after `--at` isn't in the post yet, so it doesn't stop a draft, though its name is taken.
- A draft gives the dates of its own suspension, even if another runs into it. They have seconds if they aren't on the minute.
- A page prints each tab in `appeal_to` as one space, leaves out U+200E, U+200F and U+061C, and prints other control characters as U+FFFD. The log's lines keep names exactly, which is the one way that they differ under rule 15.
- If the pages can't all be printed, the file from `--lines` stays.
- Under rule 10, a change of policy is something else happening. So is a vehicle that leaves after the review, even if it came before.
- A letter from before `in_force_from` that's void, overturned or a warning alone is still shown as that. One that's in the post still stops a draft, and an appeal against one still holds other suspensions.
- Letters are judged afresh at each review, so a late excuse can lift a suspension, or lower the step of a later letter.
- Letters that are given at the same moment are taken in order of name, so only the first can stand.
- There's no deadline for an appeal. Any appeal in the log holds every suspension of that rider, even one that has begun.
- A suspension doesn't lapse, however long its appeal takes. It starts `days_after_appeal` after the decision, which may be 0, or with the next service day after that, and needs no new letter.
- An appeal, or an excuse that lifts a suspension, lets the rider ride at once. If an appeal comes partway through a service day, they ride for the rest of that day, however soon it's decided.
- With `day_start_hour`, a rider is let off the part of a day that an appeal leaves over. If 4 days and 18 hours are left, they serve 4 more days. However many appeals there are, less than a day is let off in all.
- If an appeal leaves less than a day to serve, the rider rides from that moment, and the suspension never starts again. It's shown as held until the decision, and then as ending at the start of the appeal's service day. If its last stretch began that same day, its start and end are the same.
- A letter may be appealed more than once. A withdrawn appeal is logged as a decision that isn't granted.
- Days that were served before an appeal aren't served again, and suspensions that overlap run at the same time.
- If an appeal breaks up a suspension, only its last stretch is shown. The report for people leaves out seconds.
- A day is 24 hours, whatever the clocks do. No length of time in a policy or a letter may be more than 36,500 days.
