#!/bin/sh
# Runs the built program, $PROGRAM, as a filter on real streams.
set -eu

echo '{"ages": [[0, 18]], "starts": ["1h"], "branches": [["A", "City"], ["B", "City"]]}' > ladders.json
cat > sessions.csv <<END
card,age,start,branch
1,30,2027-01-04T09:10,A
2,12,2027-01-04T09:20,A
3,40,2027-01-04T09:30,B
END
cat > expected <<END
age_from,age_to,start_from,start_before,place
18,,2027-01-04T09:00,2027-01-04T10:00,City
18,,2027-01-04T09:00,2027-01-04T10:00,City
END

cat sessions.csv | "$PROGRAM" --ladders ladders.json --people 2 > out 2> err
diff expected out
echo 'blur-sessions: read 3, released 2, withheld 1' | diff - err

code=0
"$PROGRAM" --ladders ladders.json --people 2 sessions.csv > /dev/full 2> err || code=$?
test "$code" = 2
echo 'blur-sessions: standard output: the disk is full' | diff - err

# Messages that can't be written are lost, and the run still succeeds.
"$PROGRAM" --ladders ladders.json --people 2 sessions.csv > out 2> /dev/full
diff expected out
