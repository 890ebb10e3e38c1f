Letter ben-1

Dear ben,

We are writing about some rides that you booked with us.
In the 30 days up to 2026-03-11 00:00 UTC,
3 of your 3 trips count as missed:

  b4  2026-03-03 08:00 UTC  home to work  no-show
  b5  2026-03-05 08:00 UTC  home to work  no-show
  b6  2026-03-10 08:00 UTC  home to work  no-show

A no-show means that our vehicle came on time and waited, but you did not
board. A late cancellation means that you canceled after our deadline.

We send this letter when a rider has at least 3 misses in 30 days,
and they make up at least 20% of that rider's trips.

We are sorry to say that your rides will be suspended for 7 days,
from 2026-03-28 00:00 UTC until 2026-04-04 00:00 UTC.
Late delivery of this letter, or an appeal, can put these dates back.
The suspension will not start any sooner.

If you had a reason for a miss, or our records are wrong, please tell us.
You may explain any miss, or appeal this letter, by contacting:

  Rider Services, 555-0100

You keep riding while an appeal is pending.

Thank you for riding with us.
