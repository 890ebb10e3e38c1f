# Reviews

## 2027-01-07, at 6fdb03a
**No bug found.**

### What was tried
- About 96,000 standings, with several letters and appeals in shuffled logs, under any hour or none.
  They agree with a separate hour-by-hour model, and the two reports agree with each other. Without
  `day_start_hour`, the report for people is the same as before that field was added.
- About 29,000 drafts. Each page gives its line's start, and logging the lines stops a second draft.
- Odd hours, percents, times and zones, and control characters in names. Logs that are cut short,
  doubled, linked, slowly piped, or fed the program's own output. Each was read rightly or refused.
- Five years of 150 riders, with 550,000 trips and 9,000 letters: 3 seconds and 760 MB. One rider
  with 110,000 trips: 7 seconds.

One oddity is too far off to count: the report for people shows any time after the year 9999 as
that year's last minute, which isn't on the hour.

### For the owner to decide
These are gaps that README.md or NOTES.md names, or that follow from them, worst first. Each was
seen. The policy is the example's, with `suspension_days` of `[7]`. In 1 to 5, a seven-day letter is
given on 2026-03-09 at 11:00. Times are in UTC.

1. **Changing the policy can make a rider serve a suspension twice.** Old letters are judged by
   today's policy, and there's no warning. Without the hour, the rider serves March 23 to 30. Raise
   `notice_days` from 14 to 30, and they're suspended again from April 8 to 15, even if the letter
   has its `suspension_from`. Or set `day_start_hour` to 8 during that week, and their end moves from
   March 30 at 11:00 to March 31 at 08:00. Either way they serve more than their letter said
   (rule 7). Should a policy have a date from which it applies?
2. **A line that's logged late can still strand a rider.** With hour 8 and no delivery logged, they
   may ride on March 25 at 09:00. Log the March 9 delivery at noon, and at 13:00 they're suspended.
   A decision that's logged late does the same. Should a suspension wait for the service day after
   the line is logged?
3. **A backdated appeal loses the days that were served.** With hour 8, the rider is kept off from
   March 24. If an appeal is then logged with its March 22 postmark, and is lost on March 30, they
   serve all seven days again, from April 3. Only the operator's care prevents this.
4. **An appeal partway through a day gives an odd record.** All of these have hour 8.
   - Appeal on the last day, March 30, at 20:00. The letter shows as held, though nothing will be
     served. After the decision it shows an end of 08:00 that day, 12 hours before the real one. A
     one-day suspension shows as "from 08:00 until 08:00" on the same date.
   - Appeal on March 26 and April 3, each at 14:00, and lose each the next day. The rider is kept
     off for all or part of eight service days, though for less than seven days in all.
5. **A suspension never lapses.** If an appeal is lost after two years, the rider is suspended three
   or four days later, with no new letter.
6. **One outing can still count twice, if its trips don't give `return_of`.** Two missed outings
   made four misses and a warning, both when the return was 12.5 hours later, and when both places
   were spelled differently on it ("12 Main St." and "12 Main St"). Three legs count twice if the
   middle one is canceled in time. A ride that's booked twice counts twice too.
7. **Giving up on a vehicle that hasn't come counts as a miss.** A rider who waits from 19:00, and
   cancels at 19:29 with no vehicle on record, has a late cancellation. At 19:30 they'd have none.
