# Reviews

## 2027-01-07, at 6fdb03a
**No bug found.**

### What was tried
- About 96,000 standings, with several letters and appeals in shuffled logs, under any hour or none.
  They agree with a separate hour-by-hour model, and the two reports agree with each other. Without
  `day_start_hour`, the report for people is the same as before that field was added.
- About 29,000 drafts. Each page gives its line's start, and logging the lines stops a second draft.
- Odd hours, percents, times and zones, and control characters in names. Logs that are cut short,
  doubled, linked, slowly piped, or fed the program's own output. Each was read rightly or refused.
- Five years of 150 riders, with 550,000 trips and 9,000 letters: 3 seconds and 760 MB. One rider
  with 110,000 trips: 7 seconds.

One oddity is too far off to count: the report for people shows any time after the year 9999 as
that year's last minute, which isn't on the hour.

### For the owner to decide
These are gaps that README.md or NOTES.md names, or that follow from them, worst first. Each was
seen. The policy is the example's, with `suspension_days` of `[7]`. In 1 to 5, a seven-day letter is
given on 2026-03-09 at 11:00. Times are in UTC.

1. **Changing the policy can make a rider serve a suspension twice.** Old letters are judged by
   today's policy, and there's no warning. Without the hour, the rider serves March 23 to 30. Raise
   `notice_days` from 14 to 30, and they're suspended again from April 8 to 15, even if the letter
   has its `suspension_from`. Or set `day_start_hour` to 8 during that week, and their end moves from
   March 30 at 11:00 to March 31 at 08:00. Either way they serve more than their letter said
   (rule 7). Should a policy have a date from which it applies?
2. **A line that's logged late can still strand a rider.** With hour 8 and no delivery logged, they
   may ride on March 25 at 09:00. Log the March 9 delivery at noon, and at 13:00 they're suspended.
   A decision that's logged late does the same. Should a suspension wait for the service day after
   the line is logged?
3. **A backdated appeal loses the days that were served.** With hour 8, the rider is kept off from
   March 24. If an appeal is then logged with its March 22 postmark, and is lost on March 30, they
   serve all seven days again, from April 3. Only the operator's care prevents this.
4. **An appeal partway through a day gives an odd record.** All of these have hour 8.
   - Appeal on the last day, March 30, at 20:00. The letter shows as held, though nothing will be
     served. After the decision it shows an end of 08:00 that day, 12 hours before the real one. A
     one-day suspension shows as "from 08:00 until 08:00" on the same date.
   - Appeal on March 26 and April 3, each at 14:00, and lose each the next day. The rider is kept
     off for all or part of eight service days, though for less than seven days in all.
5. **A suspension never lapses.** If an appeal is lost after two years, the rider is suspended three
   or four days later, with no new letter.
6. **One outing can still count twice, if its trips don't give `return_of`.** Two missed outings
   made four misses and a warning, both when the return was 12.5 hours later, and when both places
   were spelled differently on it ("12 Main St." and "12 Main St"). Three legs count twice if the
   middle one is canceled in time. A ride that's booked twice counts twice too.
7. **Giving up on a vehicle that hasn't come counts as a miss.** A rider who waits from 19:00, and
   cancels at 19:29 with no vehicle on record, has a late cancellation. At 19:30 they'd have none.

## 2027-01-07, at a8a52b8
**Two bugs found, both in drafting.** This review looked where the one above didn't. The policy is the
example's unless it says otherwise, and times are in UTC.

### Bugs
1. **A rider can be suspended by a letter whose page said that it was only a warning.** It happens if
   a visit is logged late, between steps 1 and 2 of README.md's "Drafting letters".
   - Input: examples/log.jsonl without line 17 (b1's visit) and lines 29 to 31 (L2 and its appeal).
     Print the page with `--at 2026-03-11T00:00:00Z --draft 2026-03-14T00:00:00Z`. Put line 17 back.
     Run the same command with `--json`, and log its line, and a delivery at 2026-03-14T00:00:00Z.
     Review at 2026-03-29T00:00:00Z.
   - Right answer: ben may ride (rules 3 and 7). His page says "This letter is only a warning. It
     does not suspend your rides."
   - What it did: the line has the page's name, `ben-1`, but announces 7 days. He's "suspended until
     2026-04-04 00:00 UTC". Each run is right for the log that it read, but the operator followed
     README.md, and neither it nor the program warns that the page and the line can differ.
   - Rule 6 breaks in the same way, with steps of `[7]`. A page lists three no-shows, a fourth's
     visit is logged before step 2, and one of the three is later excused. The letter should be void,
     but the rider is suspended on the trip that their page didn't list.
   - If the late visit is a rider's third miss, they get a line and no page. A letter that was never
     printed is then "in the post", and stops their next draft.
2. **A tab in `appeal_to` spoils the contact details on every page.** This one is minor.
   - Input: `"appeal_to": "Rider Services\nPhone:\t555-0100"`, with README.md's drafting command.
   - Right answer: a page that's ready to send, or else a refused policy. README.md allows any text
     that isn't blank.
   - What it did: it printed `Phone:�555-0100`, with U+FFFD, and exited with 0. The invisible marks
     U+200E and U+200F, which are common in Hebrew and Arabic text, are printed as U+FFFD too. So a
     rider's name with such a mark is right in the report, but spoiled after "Dear".

### What was tried
- 60,000 reviews against a separate model of blame, ties and the share, with times at each edge,
  several vehicles and mixed offsets. Every reason, named outbound trip and warning agrees. So do the
  trips in the report for people and on 4,300 pages. Adding an excuse, a late vehicle or a service
  cancellation never raised a count or a share.
- Local times for every hour of two years, in seven zones with odd rules. They agree with Python's.
- Drafts with fractions of a second, followed through delivery. The years 1 and 9999, nulls, repeated
  and reordered keys, CRLF, a byte-order mark, UTF-16 and Latin-1. Each was read rightly or refused.
- README.md's library sample, from a caller of my own, at generated times.
- Four million trips, in a log of 1.1 GB: 7 seconds and about 5 GB.

### For the owner to decide
These follow from the rules as they're written, worst first. Each was seen.

1. **Trips during a suspension can earn the next one.** With steps of `[7, 14]`, a suspended rider
   still has three bookings in their week off, and cancels each an hour ahead. Those count, and the
   drafted letter suspends them for 14 more days. It's the same if a vehicle comes and they don't
   board. Should a trip count if they weren't allowed to take it?
2. **Canceling the way out in time can be worse than not turning up.** A rider takes ten trips, and
   misses both halves of three outings. That's 3 of 16, and no warning. If they cancel each outbound
   trip in time but forget its return, it's 3 of 13, and a warning is due. Excusing the outbound
   trips clears the returns in the first case, and not in the second.
3. **A stray space in a rider's name can make a pattern.** With three misses booked as `"ann"` and
   20 rides as `"ann "`, a warning is due for 3 of 3, though it's really 3 of 23.
4. **A late ride home doesn't clear the trip that it made them miss.** The 12:00 ride home gives
   `return_of`, and comes at 14:30. The rider's 14:00 pickup from home counts as their no-show, since
   the ride home finished the outing.
5. **An appeal with a mistyped year is ignored without a word.** Dated 2062 for 2026, it's accepted,
   the report doesn't show it, and the rider is suspended.
