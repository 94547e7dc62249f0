#!/bin/sh
# Runs the built program, $PROGRAM, on large inputs. It starts in an empty folder.
set -eu

# With a million plates of each size, every half from the empty bar to 10,000 is a load.
printf 'item,weight,count\nbar,20,1\n' > gyms.csv
for weight in 25 20 15 10 5 2.5 1.25 0.5 0.25; do
  echo "plate,$weight,1000000" >> gyms.csv
done
"$PROGRAM" loads gyms.csv > loads
test "$(grep -c '^ *[0-9]' loads)" = 19961
tail -n 1 loads | grep -q '^ *10000 *20  199x25 + 15$'
