#!/bin/sh
# Runs the built program, $PROGRAM, on the dearest plan that the limits allow, and on a long one.
set -eu

# Each of 1,000 vendors is paid the top price twice a minute. A week's delay makes that four weeks.
awk 'BEGIN {
  print "{\"events\": [{\"name\": \"a\", \"at\": \"00:00+0\", \"minutes\": 0},"
  print "{\"name\": \"b\", \"at\": \"00:00+0\", \"minutes\": 10080}], \"contracts\": ["
  for (v = 0; v < 1000; v++) {
    printf "%s{\"vendor\": \"v%d\", \"events\": [\"a\", \"b\"],", (v ? "," : ""), v
    print "\"base_price\": 1000000000, \"included_minutes\": 0, \"prebook_hour_price\": 1,"
    print "\"setup_minutes\": 10080, \"teardown_minutes\": 10080,"
    print "\"meal_break\": {\"every_minutes\": 1, \"price\": 1000000000},"
    print "\"overtime\": {\"block_minutes\": 1, \"block_price\": 1000000000,"
    print "\"late_night\": [{\"from\": \"23:00\", \"block_price\": 1000000000}]},"
    print "\"curfew_fees\": ["
    for (f = 0; f < 1000; f++) print (f ? "," : "") "{\"after\": \"23:00\", \"price\": 1000000000}"
    print "]}"
  }
  print "]}"
}' > dearest.json

# For each vendor: 1 base price, 40,320 blocks, 40,319 meal breaks and 1,000 fees.
"$PROGRAM" bill dearest.json --delay b=10080 > out
grep -qx 'Total: 81,640,000,000,000,000.00' out

# A late day has to end within the week, so this is as dear as one can be.
"$PROGRAM" late dearest.json --delay a=10080 --up-to 10080 --now 00:00+0 > out
grep -qx 'As planned: 61,480,000,000,000,000.00' out
grep -qx 'a: 0 min to spare' out

# This one is refused before it's priced.
code=0
"$PROGRAM" late dearest.json --delay b=10080 2> err || code=$?
[ "$code" = 2 ]

# A chain of 200 events of 5 minutes. Each of 40 vendors works five, and has 10 minutes to spare.
awk 'BEGIN {
  print "{\"events\": [{\"name\": \"e0\", \"at\": \"08:00\", \"minutes\": 5}"
  for (e = 1; e < 200; e++)
    printf ",{\"name\": \"e%d\", \"minutes\": 5, \"after\": [{\"event\": \"e%d\"}]}\n", e, e - 1
  print "], \"contracts\": ["
  for (v = 0; v < 40; v++) {
    printf "%s{\"vendor\": \"v%d\",", (v ? "," : ""), v
    printf "\"events\": [\"e%d\", \"e%d\"],", 5 * v, 5 * v + 4
    print "\"base_price\": 100, \"included_minutes\": 35, \"prebook_hour_price\": 70,"
    print "\"overtime\": {\"block_minutes\": 15, \"block_price\": 25}}"
  }
  print "]}"
}' > long.json

# A vendor's first event takes their whole span with it, so it's free to move.
"$PROGRAM" slack long.json > out
[ "$(grep -c ': at least 120 min of free slack' out)" = 40 ]
[ "$(grep -c ': 10 min of free slack' out)" = 160 ]

# Half an hour late, each vendor is 20 minutes into two blocks. The first five events make that up.
sed 's/"minutes": 5/&, "shortest_minutes": 1/' long.json > cuttable.json
"$PROGRAM" late cuttable.json --delay e0=30 > out
[ "$(grep -c ': 10 min to spare' out)" = 200 ]
[ "$(grep -c '^Cut e[0-4] by 4 min, to 1$' out)" = 5 ]
[ "$(grep -c '^Cut ' out)" = 5 ]
grep -qx 'With these cuts: 4,000.00' out

# None of them can lose more than 4 minutes, and 10 to spare isn't a quarter of an hour.
"$PROGRAM" late cuttable.json --delay e0=30 --step 15 > out
[ "$(grep -c ': 0 min to spare' out)" = 200 ]
[ "$(grep -c '^Cut e[0-4] by 4 min, to 1$' out)" = 5 ]
grep -qx 'With these cuts: 4,000.00' out

# An overrun fills the week. No cuts to the others make up for it, so it's cut as well.
sed '1s/^{/{"hard_curfew": "00:40+1", /' cuttable.json > curfew.json
code=0
"$PROGRAM" late curfew.json --length e0=8605 > out || code=$?
[ "$code" = 1 ]
[ "$(grep '^Cut ' out)" = 'Cut e0 by 8600 min, to 5' ]
grep -qx 'With these cuts: 4,000.00' out
