#!/bin/sh
# Runs the built program, $PROGRAM, on a small route. It starts in an empty folder.
set -eu

cat > route.json <<'END'
{"from": {"name": "Quay", "max_length": 40},
 "via": [{"type": "reach", "minutes": 30},
         {"type": "lock", "name": "Lock", "minutes": 20, "hours": ["09:00-12:00"]}],
 "to": {"name": "Basin", "max_length": 40}}
END

cat > expected <<'END'
Earliest arrival: 2027-05-03 09:20
Latest departure with that arrival: 2027-05-03 08:30

2027-05-03 08:30  leave Quay
2027-05-03 09:00  pass Lock (20 min)
2027-05-03 09:20  arrive at Basin

30 sailing + 20 locking + 0 waiting = 50 min
END

"$PROGRAM" plan route.json --length 40 --limit 480 --ready 2027-05-03T07:00 > out
diff expected out

code=0
"$PROGRAM" plan route.json --length 40 --limit 49 --ready 2027-05-03T07:00 2> err || code=$?
[ "$code" = 1 ]
grep -q 'the daily limit is 49 min' err

code=0
"$PROGRAM" plan route.json --length 40 --limit 480 --ready 2027-05-03T07:00 > /dev/full 2> err || code=$?
[ "$code" = 3 ]
grep -q 'the output is incomplete' err
