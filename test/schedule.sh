#!/bin/sh
# Has the built program, $PROGRAM, schedule a hundred sizes of up to 100 m³. The time limits leave
# room for a slow or busy machine.
set -eu

project=$(dirname "$0")/..
sed "s/\[2, 6, 8, 10, 14\]/[$(seq -s , 1 100)]/" "$project/examples/village.json" > hundred.json

timeout 5 "$PROGRAM" --schedule 10 hundred.json > out
test "$(grep -c '^January ' out)" = 100
grep -q '^Recommended: 9 m³' out

# These microbes grow so fast that nearly every tank works on all 100,000 feeds.
sed 's/"max_growth_per_day": [0-9.]*/"max_growth_per_day": 200/' hundred.json > fast.json
timeout 60 "$PROGRAM" --schedule 10 fast.json > out
test "$(grep -c ' 100000  working' out)" = 1168
