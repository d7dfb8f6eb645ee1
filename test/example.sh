#!/bin/sh
# Runs the built program on the example team, as README.md does.
set -eu

"$PROGRAM" "$(dirname "$0")/../example" tables > printed
diff - printed <<END
car-7: 5 of 5 channels within accuracy, 64 of 64 entries used
test-mule: 3 of 3 channels within accuracy, 24 of 24 entries used
END

# Each file has a header, and then a row for each entry or each channel.
[ "$(wc -l < tables/car-7.tables.csv)" -eq 65 ]
[ "$(wc -l < tables/car-7.faults.csv)" -eq 6 ]
[ "$(grep -c ' ok$' tables/car-7.errors.txt)" -eq 5 ]

# README.md shows a little of each file.
shows() { while IFS= read -r line; do grep -qxF "    $line" "$(dirname "$0")/../README.md"; done; }
head -n 3 tables/test-mule.tables.csv | shows
head -n 3 tables/test-mule.faults.csv | shows
sed -n 3,5p tables/test-mule.errors.txt | shows

# It also shows the miss that fewer entries cause.
cp -R "$(dirname "$0")/../example" short
sed 's/"table_entries": 24/"table_entries": 16/' short/cars/test-mule.json > fewer
mv fewer short/cars/test-mule.json
status=0
"$PROGRAM" short short-tables > printed || status=$?
[ "$status" -eq 1 ]
tail -n 2 printed | shows

# The summary is what names a miss, so losing it isn't a success.
if [ -w /dev/full ]; then
  status=0
  "$PROGRAM" "$(dirname "$0")/../example" tables > /dev/full 2> complaint || status=$?
  [ "$status" -eq 3 ]
  grep -q '^caltables: ' complaint
fi
