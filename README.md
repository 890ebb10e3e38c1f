# Fair Missed Ride Policy

Many disabled people depend on a door-to-door ride service to get to work, the clinic or the shops.
The service's operator may suspend a rider who keeps missing the rides that they book. But a ride
can also be missed because the vehicle came late or didn't wait, and one bad morning can cost both
the trip out and the trip home. If misses are counted carelessly, someone loses an essential service
through no fault of their own.

This library, and the small command that drives it, count them fairly. The operator supplies a
policy, which has its thresholds, and a log of what happened. The program decides who caused each
miss, counts a missed outing once, and looks for a real pattern. It says whether each rider may ride
and which trips a warning has to list, and it drafts the letter. Nobody is suspended before they've
been given notice, or while their appeal is pending.

## The words that are used here
- A trip's **window** is the time in which its vehicle is due. A **miss** is a trip that was neither
  ridden nor canceled in time. Only some misses **count** against the rider.
- A **review** looks back over a **period**, such as 30 days, from a given time. It finds a
  **pattern** if enough misses count, and they're a large enough share of the rider's trips. A
  warning is then due.
- A **letter** is that warning. It lists the misses, and may announce a suspension. It's **in the
  post** until it reaches the rider, and from then on it has been **given**.
- A given letter **stands**, which means that it has effect, unless it's overturned on appeal or
  void. It's **void** if the trips that it lists don't make a pattern, or if it's given more than a
  review period after the review that it reports.
- The policy has a list of **steps**, such as a warning alone, then 7 days, then 14. A letter's step
  is the longest suspension that it may lead to. Each recent letter that stands is on the rider's
  **record**, and raises the next letter by one step.
- A rider's **standing** says whether they may ride now, and what's ahead of them.
- A **service day** runs for 24 hours from an hour that the operator may choose. Suspensions then
  keep to whole service days, so that nobody is taken out and left with no ride home.

## Reviewing riders
Build the command, and review the example's three riders:

    stet build
    TZ=UTC tmp/main examples/policy.json examples/log.jsonl --at 2026-03-31T12:00:00Z

That prints [examples/report.txt](examples/report.txt), which begins:

    Review as of 2026-03-31T12:00:00.000Z

    ann: may ride, and a warning is due
      Misses that count: 3. Trips in the period: 7.
      A warning has to list these trips, and can't announce a suspension:
        a1  2026-03-02 09:00 UTC  home to clinic  no-show
        a4  2026-03-12 10:00 UTC  home to market  late cancellation
        a7  2026-03-23 09:00 UTC  home to clinic  no-show
      Not counted:
        a2  2026-03-02 13:00 UTC  clinic to home  no-show, on the return of missed trip a1
        a3  2026-03-09 09:00 UTC  home to clinic  the vehicle came late
        a5  2026-03-16 09:00 UTC  home to clinic  excused

Leave out `TZ=UTC` to see the trips' and letters' times in your own zone. `--at` defaults to now, and
whatever happened after it is ignored. `--rider NAME` reviews one rider, `--json` prints a line of
JSON for each, and `-` as the log reads standard input. Half a million trips take about a second and
650 MB.

The command exits with 1 if the policy, the log or the rider's name is refused, or the review is as of
a time before the policy's `in_force_from`. It exits with 2 for a bad option or a file that can't be
read, and with 3 if output was lost.

## Drafting letters
To draft the letters that are due, add `--draft` and the time by which they'll be delivered:

    TZ=UTC tmp/main examples/policy.json examples/log.jsonl \
      --at 2026-03-11T00:00:00Z --draft 2026-03-14T00:00:00Z --lines tmp/new.jsonl

That prints [examples/letter.txt](examples/letter.txt) in place of the review, and saves a line for
the log in tmp/new.jsonl. Remove that file before you run the example again.

Each rider with a warning due gets a page, whatever their standing, unless a letter of theirs is in
the post. The pages are in order of name and in local time, with a form feed between them. If there
are none, nothing is printed. To send them:

1. Run the command once, with `--lines` and a new file. It saves each letter's line there, and then
   prints the same letters' pages. If no letter is due, the file is empty.
2. Send the pages, and add that file's lines to the log. From then on, those letters are in the post.
3. When a letter reaches its rider, log a `delivery`.

Always take the pages and the lines from one run, since the log can change between two. If a run is
cut short, or its pages are lost, throw away both and start again. With `--json` in place of
`--lines`, it prints the lines and no pages.

A letter is named RIDER-N, with the lowest N that no letter in the log has. It announces the step
that the rider's record allows at the time of delivery, with the dates that the suspension would have
if it were given then. While an appeal of theirs is pending, it gives the length alone.

Drafting exits with 2 if `--at` is missing, or the time of delivery is before it or more than
`review_days` after it. It also does if the file for `--lines` exists or can't be written, or that
option comes with `--json` or without `--draft`. It exits with 1 if the policy has no `appeal_to`.
A run that's refused prints no page and leaves no file.

## The library
The library uses no files and no clock. This module, saved in src/, lists the suspended riders:

    import ./events { read_log }
    import ./policy { parse_policy }
    import ./standing { review_rider }

    pub data NotInForce {}

    pub fn suspended_riders(policy_json: [u8], log: [u8], now: Moment) -> List<Text> {
      policy = parse_policy(policy_json)
      if not policy.is_in_force(now) { fail NotInForce {} }

      var riders = List<Text>()
      for history in read_log(log) {
        review = review_rider(history, policy, now)
        if review.standing is :suspended(_) { riders.push(review.rider) }
      }

      riders
    }

If your events are already values, call `sort_into_histories` in place of `read_log`. A `Review` has
the verdict on each trip of the period, and any warning that's due. It has a ruling on each given
letter, which says whether it stands and what its effect is, and `in_post` names those that are on
their way. Its standing is `suspended`, `appeal_pending`, `suspension_ahead`, `warning_due`, `warned`
or `clear`, whichever applies first. If one suspension runs into another, the standing gives the end
of the last. A review or a draft panics unless `policy.is_in_force(now)`, so ask that first.

To draft, call `draft_letter` in src/drafts.stet, with the `letter_names` of every history and a time
that `is_deliverable` accepts. `letter_page` and `log_line` write the `Draft` that it returns.

## The policy
The policy is one JSON object, and every field but the last three is required. See
[examples/policy.json](examples/policy.json).

| Field | Meaning |
|-|-|
| `wait_minutes` | How long a vehicle has to wait, from its arrival. At least 1. |
| `late_cancellation_minutes` | A rider who cancels less than this long before the window opens has missed the trip. |
| `return_within_minutes` | A trip can be tied to another by its places if it opens at most this much later. |
| `review_days` | How far back a review looks. At least 1. |
| `min_misses`, `min_percent` | A pattern has to reach both. At least 2 misses, and a percent with up to two decimals. |
| `notice_days` | The time from giving a letter to its suspension. At least 1. |
| `days_after_appeal` | The time from an appeal's decision to any suspension. |
| `suspension_days` | The longest suspension for a first letter, a second and so on. 0 is a warning alone, and the last one repeats. No step may be shorter than the one before it. |
| `record_days` | How long a letter that stands raises the step of later ones. |
| `day_start_hour` | The hour in UTC, from 0 to 23, at which each service day begins. Pick one when no rides run, such as 8 for New York. It doesn't move when the clocks change. Without it, a suspension may start and end at any time. |
| `in_force_from` | The time at which this policy took over from another. |
| `appeal_to` | Where to appeal, as text that isn't blank. It may have several lines. Only drafting needs it. |

**Set `in_force_from` each time that you change the policy,** to the time of the change. Otherwise an
old suspension can move, or be served twice. A letter whose `as_of` is earlier suspends nobody: where
its suspension would be dated or held, its effect is `earlier_policy`. It still stands, and raises
the step. A review or a draft as of an earlier time is refused. This has two limits:

- Days that those letters announced, and that haven't been served yet, are let off.
- Old trips and letters are otherwise judged by today's policy. So a letter can become void, and a
  miss during an old suspension can count if today's notice would put that suspension elsewhere.

## The log
The log has one JSON object on each line, in any order, with times such as
`2026-03-02T09:00:00-05:00`. A log with any mistake is refused, and the message names the line. See
[examples/log.jsonl](examples/log.jsonl).

| `type` | Fields |
|-|-|
| `booking` | `trip`, `rider`, `from`, `to`, the window's `opens` and `closes`, and optionally `return_of`, an earlier trip |
| `visit` | A vehicle's arrival and wait: `trip`, `arrived`, `left`, and `boarded`, true or false |
| `cancellation` | `trip`, `at`, and `by`, which is `rider` or `service` |
| `excuse` | One that the operator has accepted: `trip`, `at`, `reason` |
| `letter` | `letter`, `rider`, `as_of` (the time of its review), the `trips` that it lists, and optionally `given` (when it reached the rider), the `suspension_days` that it announces and `suspension_from`, the start that it announces |
| `delivery` | Supplies `given` for a letter that has none: `letter`, and `at`, which can't be before the letter's `as_of`. A letter has at most one |
| `appeal` | `appeal`, `letter`, `at` (when the office logs it) |
| `decision` | `appeal`, `at`, and `granted`, true or false |

An appeal's `at` is when the office logs it, and never an earlier date such as a postmark. That way,
the days that a rider was kept off always count as served. The operator has to keep to this, since
the program can't check it.

## How it decides
1. **Blame.** A no-show or a late cancellation is the rider's, unless it's excused, the service
   canceled, or any vehicle came outside the window or left too soon. If no vehicle is on record,
   and the rider hadn't canceled before the window closed, the miss is the service's. Nothing counts
   while a vehicle is still at the door.

   A no-show or late cancellation that isn't excused is `in_suspension` if its window opens while a
   given letter would keep the rider off, had it stood for all the days that it announced. It's
   treated like an excused one. Those days follow 6 and 7 below, and apply even if the letter is
   void, overturned, shortened or from an earlier policy.
2. **Outings.** A trip is tied to an earlier one if it names it in `return_of`. It's also tied if it
   opens later, within `return_within_minutes`, and either starts where that one ends or ends where
   that one starts. A trip doesn't count if it's tied to one that was missed, whoever caused that,
   or to a late ride, where the rider boarded a vehicle that came after the window closed. The JSON
   names that trip in `missed_outbound` or `late_outbound`.

   A trip home gives `return_of`, and ends where the trip that it names starts. It finishes the
   outing if its outcome is `no_show`, `late_cancellation`, `excused` or `in_suspension`. No later
   trip is then tied to it by places, only by naming it. After any other outcome, such as a late
   ride, it's like any trip. So have each trip home name the first trip of its outing. Without
   `return_of` the log can't say which way is home, so outings that are close enough make one chain,
   in the rider's favor. Under the example policy, missing 07:00 out and 19:00 back for 20 days is
   then one miss, and not 20.
3. **Pattern.** The misses that count since the last letter are taken as a share of the period's
   trips, apart from those that the rider canceled in time.
4. **Letters.** A pattern only makes a warning due. Once a letter is given in time, it stands as
   long as the trips that it lists make a pattern, and no appeal overturns it. Don't log courtesy
   reminders, since every letter that's given starts the count again.
5. **The post.** A letter is in the post from its `as_of` until it's given, or until more than
   `review_days` have passed, when it's taken as lost. Until it's given it changes no count, step or
   standing, though an appeal against it holds suspensions like any other. The report lists it as "in
   the post", and the JSON ends with `in_post` if there are any.
6. **Suspension.** A letter that stands leads to the shorter of the suspension that it announced and
   the policy's step, unless its `as_of` is before `in_force_from`. Its clock starts at the end of the
   notice period, or at `suspension_from` if that's later. An appeal stops the clock, even partway
   through.
7. **Service days.** With `day_start_hour`, a suspension that would start partway through a service
   day, at first or after an appeal, waits for the next one. It ends on that hour too. With hour 8,
   seven days from Monday at 11:00 UTC run from Tuesday at 08:00 until the next Tuesday at 08:00. If
   appeals leave part of a day to serve, the rider is let off that part.

NOTES.md has the finer points.

## What's proved
`stet prove` checks the statements below for every log and policy, and not just for some examples.
The proofs run from the log's lines to each rider's `Review` and `Draft`, for any one policy. How
those are printed is only tested. The proofs go by what had happened by the time of the review, and
"Where the proofs stop", below, applies to them all.

The claims are on `read_log`, `sort_into_histories`, `review_rider` and `draft_letter`, and in
src/promises.stet. Their terms are defined apart from the code, in src/rules.stet, src/serving.stet
and src/logged.stet.

**The log**
- If a log is accepted, no line was skipped unless it's blank. Each rider has one history, with all
  of their bookings, visits, cancellations, excuses, letters, appeals and decisions, and no others.
  A letter has the time of its delivery as `given`.
- `sort_into_histories` refuses events exactly when a name is used twice, a letter is given twice or
  before its review, an appeal is decided twice or before it's filed, or a reference is to something
  that's missing, another rider's or, for a return, not earlier. That `read_log` accepts every
  well-formed log is only tested.

**Trips**
- A trip never counts if the log has a vehicle for it that came outside its window or left too soon,
  or is still at the door. Nor does one that was ridden, excused, canceled by the service or
  canceled in time, or one that the rider kept for the whole window with no vehicle on record.
- Any other no-show or late cancellation does count, unless it's tied to a missed trip or a late
  ride, or its window opened in the days that a given letter announced. Then it never counts.
- If a review at the opening of a trip's window has the rider suspended, that trip never counts, for
  a warning or for any letter, even if an appeal or an excuse later lifts the suspension.
- Trips are tied exactly as "How it decides" says. Two that are tied never both count, for a warning
  or for any letter.
- After a late ride, or a miss that the service caused, no trip that soon follows on by its places
  counts, even if that was a trip home.

**Warnings**
- A review has every trip of its period. A warning is due exactly when the misses since the last
  letter reach both thresholds, as a share of the trips that "How it decides" describes.
- It lists just those misses, once each, and gives the step that the rider's record allows.

**Letters and suspensions**
- A letter that hasn't reached the rider has no ruling, never suspends them, and changes neither
  their count nor their step. A review names exactly the letters that are in the post.
- One that has reached them stands exactly when it isn't overturned or too late, and the trips that
  it lists make a pattern in its own period. No miss supports two letters.
- A suspension comes from one letter that stands, and that same letter announced it and was given at
  least the notice period before it began. It never starts before the letter's `suspension_from`.
- A letter from before `in_force_from` never suspends a rider, or has a suspension that's ahead or
  held. It stands, and raises the step, by the same rules as any other.
- A rider is never suspended while the log has a pending appeal against any letter of theirs, or
  until `days_after_appeal` has passed since each decision.
- Apart from those waits, a suspension runs until the rider has served its length. For a letter under
  today's policy, that's the shorter of what it announced and the step that their record allows at
  that review.
- With `day_start_hour`, a suspension waits for a service day to begin, at first and after an appeal.
  If less than a day is left to serve, the rider is let off it. Without the hour, nothing waits for
  a service day and nothing is let off.
- With `day_start_hour`, every start and end of a suspension, in a standing, a ruling or a draft,
  falls on that hour. So a suspended rider's dates take in the whole of the current service day.
- A suspended rider's standing ends just when they may ride again, unless more is logged.
- However many appeals break it up, the time for which a letter suspends a rider adds up to no more
  than it said.
- A rider who wins an appeal may ride whenever they could have if the same decision had gone against
  them. Nor does winning raise the step of a warning that's due.

**Drafts**
- A rider gets a draft exactly when a warning is due and no letter of theirs is in the post. It lists
  just the warning's misses, and announces the step that their record allows at the time of delivery.
  Its name isn't that of any letter in the histories that were passed to `letter_names`.
- Its suspension has dates exactly when no appeal is pending. They start as soon as the notice period,
  the decisions so far and any `day_start_hour` allow.
- A draft that's added to the end of the rider's history and delivered in time stands, and its
  suspension has exactly the dates that it gave. That holds as long as nothing else happens after
  its review.

**Where the proofs stop**
- Each is about one policy. If it's changed and `in_force_from` isn't set to that time, a rider can
  serve more than their letter said. Setting or changing `day_start_hour` then moves a suspension
  that's running, and raising `notice_days` can bring back one that's over.
- They go by the times in the log, and not by when a line was added. If an appeal is backdated,
  the days that the rider was kept off in the meantime aren't counted as served, and a miss in them
  can count. If a delivery or a decision is logged late, a rider can become suspended partway through
  a service day.
- They take the JSON decoder's reading of a line, and the `unicode` library's comparison of two
  places, as given.
- They cover calls that return, so they don't rule out a panic or running out of memory. Some leave
  out the last moment that a clock can show, some 18,000 years from now.
- If you build a `History` yourself, it's up to you to put all of the rider's events in it. Its
  letters need distinct names, and each appeal has to name one of them, as `read_log` checks.

## What's only tested
`stet test --scripts` tries the following on chosen or generated inputs. No proof covers them.

- Tests check how the policy and each line's JSON are read, the messages for a refused log, and the
  command's options and exit codes.
- They check both kinds of report. Whether a rider may ride, and the trips that a warning lists, are
  compared with a slow model, on generated logs that two riders share.
- They check a draft's page and how it prints each character, its line for the log, and that the
  command names it with the lowest number that's free in the whole log. Drafts are compared with the
  model too, and their lines are read back into generated logs and delivered.
- On generated logs, they check that `--lines` saves just the names, trips, lengths and starts that
  the pages give. They also check that it leaves no file if the run is refused or the disk fails.
- They check the reason that's given for a missed trip or for a letter with no suspension, and which
  of several trips is named as letting one off.
- They check which standing a rider has if they aren't suspended, and that a suspension shown as
  ahead is their next one.
- They check the order of riders, trips and letters in the post.
- They check what's shown for a suspension after an appeal on its last service day. Its dates are
  proved to be on the hour.
- They check that an excuse or a late vehicle never leaves a rider worse off, and that a letter which
  copies a warning by hand stands.

The ranges of numbers, the order of a policy's steps and the order of times within an event are
checked as they're read. Nothing can check that the log is true or complete, so log deliveries,
appeals, decisions and excuses promptly.
