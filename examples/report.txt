Review as of 2026-03-31T12:00:00.000Z

ann: may ride, and a warning is due
  Misses that count: 3. Trips in the period: 7.
  A warning has to list these trips, and can't announce a suspension:
    a1  2026-03-02 09:00 UTC  home to clinic  no-show
    a4  2026-03-12 10:00 UTC  home to market  late cancellation
    a7  2026-03-23 09:00 UTC  home to clinic  no-show
  Not counted:
    a2  2026-03-02 13:00 UTC  clinic to home  no-show, on the return of missed trip a1
    a3  2026-03-09 09:00 UTC  home to clinic  the vehicle came late
    a5  2026-03-16 09:00 UTC  home to clinic  excused

ben: may ride, with an appeal pending
  Misses that count since the last letter: 0. Trips in the period: 3.
  Not counted:
    b4  2026-03-03 08:00 UTC  home to work  no-show, before the last letter
    b5  2026-03-05 08:00 UTC  home to work  no-show, before the last letter
    b6  2026-03-10 08:00 UTC  home to work  no-show, before the last letter
  Letters:
    L1  given 2026-02-11 12:00 UTC  a warning alone
    L2  given 2026-03-13 12:00 UTC  its suspension is held by an appeal

cy: may ride
  Misses that count: 1. Trips in the period: 5.
  Counted, with no pattern:
    c5  2026-03-25 09:00 UTC  home to library  no-show
  Not counted:
    c1  2026-03-04 09:00 UTC  home to library  the vehicle left too soon
    c2  2026-03-04 14:00 UTC  library to home  no-show, on the return of missed trip c1
    c3  2026-03-11 09:00 UTC  home to library  the vehicle came early
    c4  2026-03-18 09:00 UTC  home to library  no vehicle is on record
