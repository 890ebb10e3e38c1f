#!/bin/sh
# Reviews a year of a city's rides with the built program, $PROGRAM, and drafts its letters. Then it
# takes one rider who has far more misses than anyone could. It runs in an empty folder.
set -eu

policy=$(dirname "$0")/../examples/policy.json

# Writes a log of $1 riders, who each go out and back on 100 days. Every tenth rider misses every
# trip. With $2 set to 1, they're all booked as one rider.
write_log() {
  awk -v riders="$1" -v as_one="$2" 'BEGIN {
    for (rider = 0; rider < riders; rider++) for (day = 0; day < 100; day++) for (leg = 0; leg < 2; leg++) {
      trip = "\"trip\":\"" rider "-" day "-" leg "\""
      hour = sprintf("2026-%02d-%02dT%02d", 3 + int(day / 10), 1 + 3 * (day % 10), 9 + 4 * leg)
      home = "\"" rider " Main Street\""
      printf "{\"type\":\"booking\",%s,\"rider\":\"r%d\",\"from\":%s,\"to\":%s,", trip,
        (as_one ? 0 : rider), (leg ? "\"clinic\"" : home), (leg ? home : "\"clinic\"")
      printf "\"opens\":\"%s:00:00Z\",\"closes\":\"%s:30:00Z\"}\n", hour, hour
      printf "{\"type\":\"visit\",%s,\"arrived\":\"%s:10:00Z\",\"left\":\"%s:15:00Z\",", trip, hour, hour
      printf "\"boarded\":%s}\n", (rider % 10 ? "true" : "false")
    }
  }'
}

write_log 2500 0 > log
"$PROGRAM" "$policy" log --at 2026-12-30T00:00:00Z --json > out
[ "$(wc -l < out)" -eq 2500 ]
[ "$(grep -c '"warning_due"},"misses":10,"trips":20,' out)" -eq 250 ]
[ "$(grep -c '"clear"},"misses":0,"trips":20,' out)" -eq 2250 ]

draft() { "$PROGRAM" "$policy" log --at 2026-12-30T00:00:00Z --draft 2027-01-04T00:00:00Z "$@"; }

[ "$(draft --lines lines | tr -cd '\f' | wc -c)" -eq 249 ]
draft --json | cmp lines -
[ "$(wc -l < lines)" -eq 250 ]
cat lines >> log
draft > out
[ ! -s out ]

# With service days, a notice period that ends at 11:00 runs on to 08:00 the next day.
sed 's/\[0, 7, 14\]/[7], "day_start_hour": 8/' "$policy" > hourly
sed '/"letter"/s/"suspension_days":0/"suspension_days":7,"given":"2027-01-04T11:00:00Z"/' log |
  "$PROGRAM" hourly - --at 2027-01-18T13:00:00Z --json > out
ahead='"suspension_ahead","from":"2027-01-19T08:00:00.000Z","until":"2027-01-26T08:00:00.000Z"'
[ "$(grep -cF "$ahead" out)" -eq 250 ]

write_log 500 1 > log
"$PROGRAM" "$policy" log --at 2026-12-30T00:00:00Z > out
grep -qF 'Misses that count: 500. Trips in the period: 10000.' out

# That's 5% of their trips, so it takes a stricter policy to give them a letter.
sed 's/"min_percent": 20/"min_percent": 5/' "$policy" > strict
policy=strict
[ "$(draft | grep -c 'to clinic  *no-show')" -eq 500 ]

# Half of those misses fall in the two weeks that this letter announces, though it's void.
echo '{"type":"letter","letter":"L","rider":"r0","as_of":"2026-11-17T00:00:00Z",' \
  '"given":"2026-11-17T00:00:00Z","trips":[],"suspension_days":14}' >> log
"$PROGRAM" "$policy" log --at 2026-12-30T00:00:00Z > out
grep -qF 'since the last letter: 250. Trips in the period: 10000.' out
[ "$(grep -c 'during an announced suspension' out)" -eq 500 ]
