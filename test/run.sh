#!/bin/sh
# Tries the command line of the built program, $PROGRAM, in an empty folder.
set -e

cat > config.json <<'END'
{"time_zone": "UTC", "zones": [
  {"name": "hill", "fed_by": ["trunk"], "minimum": 15, "lowest": 30, "full": 45},
  {"name": "trunk", "minimum": 20, "lowest": 45, "full": 60}]}
END
"$PROGRAM" --town . check > out
printf 'hill: hill, trunk\ntrunk: trunk\n' | diff - out

code=0
"$PROGRAM" --town missing check 2> err || code=$?
test "$code" = 2
grep -q missing/config.json err
