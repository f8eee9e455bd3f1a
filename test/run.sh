#!/bin/sh
# Tests the built program, $PROGRAM, with the real clock. It runs in an empty folder.
set -eu

echo '{"title": "Empty", "contracts": []}' > ad.json

# These two zones never have the same date, so at least one of them differs from UTC.
for zone in EAST-14 WEST+12; do
  before=$(TZ=$zone date +%F)
  TZ=$zone "$PROGRAM" ad.json > out
  after=$(TZ=$zone date +%F)
  grep -qF -e "$before" -e "$after" out || { echo "expected $after in $zone: $(cat out)"; exit 1; }
done

code=0
"$PROGRAM" missing.json 2> err || code=$?
test "$code" = 2
grep -qF 'no such file or folder' err
