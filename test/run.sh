#!/bin/sh
# Runs the built program, $PROGRAM, on the example and on a plan with many tanks.
set -eu

project=$(dirname "$0")/..

"$PROGRAM" "$project/examples/village.json" > out
diff "$project/test/reports/village.out" out

# The example's gas factor works once its comment marks are taken off.
sed 's|// "gas_factor"|"gas_factor"|' "$project/examples/village.json" | "$PROGRAM" - > out
grep -q '^Recommended: 14 m³' out

# Every size from 10 litres to 20 m³, in steps of 10 litres.
sizes=$(seq -s , -f '%.0fe-2' 1 2000)
sed "s/\[2, 6, 8, 10, 14\]/[$sizes]/" "$project/examples/village.json" | "$PROGRAM" - > out
test "$(grep -c '^January ' out)" = 2000
grep -q '^Recommended: 8.17 m³' out

# The longest search for a feed that misses demand: this tank meets it on all of them, all year.
sed 's/\[2, 6, 8, 10, 14\]/[100000]/' "$project/examples/village.json" | timeout 20 "$PROGRAM" - > out
grep -q '^Recommended: 100000 m³' out
test "$(grep -c 'but miss demand' out)" = 0

code=0
"$PROGRAM" missing 2> err || code=$?
test "$code" = 2
grep -q 'no such file or folder' err

# No tank is adequate.
code=0
sed 's/\[2, 6, 8, 10, 14\]/[2, 6, 8]/' "$project/examples/village.json" | "$PROGRAM" - > out || code=$?
test "$code" = 1
grep -q '^No tank is recommended' out

# A report that can't be written mustn't pass for a recommendation.
code=0
"$PROGRAM" "$project/examples/village.json" > /dev/full 2> err || code=$?
test "$code" = 3
grep -q '^digester: the output is incomplete' err
