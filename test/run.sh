#!/bin/sh
# Runs the built program, $PROGRAM, on large inputs. It starts in an empty folder.
set -eu

# With a million plates of each size, every half from the empty bar to 10,000 is a load.
printf 'item,weight,count\nbar,20,1\n' > gyms.csv
for weight in 25 20 15 10 5 2.5 1.25 0.5 0.25; do
  echo "plate,$weight,1000000" >> gyms.csv
done
"$PROGRAM" loads gyms.csv > loads
test "$(grep -c '^ *[0-9]' loads)" = 19961
tail -n 1 loads | grep -q '^ *10000 *20  199x25 + 15$'

# The heaviest load has a warm-up at every percentage, each with up to 2,000 loads to choose from.
warmups=$(seq -f '1@%.2f' 0.01 0.01 99.99 | tr '\n' ' ')
printf 'lift,week,percent,sets,reps,warmups\nSquat,1,100,1,1,1@bar %s\n' "$warmups" > plan.csv
printf 'client,lift,best\nAna,Squat,10000\n' > clients.csv
"$PROGRAM" sessions plan.csv clients.csv gyms.csv > sessions
grep '^Squat' sessions | cut -c 14- | sort -cun
tail -n 1 sessions | grep -q '^Squat  *10000 *1x1 *20  199x25 + 15 '

# With a fixed weight at every quarter, each load under the row's is a warm-up, once and in order.
warmups=$(seq -f '1@=%.2f' 0.25 0.25 10000 | tr '\n' ' ')
printf 'lift,week,percent,sets,reps,warmups\nSquat,1,100,1,1,%s\n' "$warmups" > plan.csv
"$PROGRAM" sessions plan.csv clients.csv gyms.csv > sessions
seq -f '%g' 20 0.5 9999.5 > expected
awk '$2 == "warm-up" { print $3 }' sessions | cmp - expected
tail -n 1 sessions | grep -q '^Squat  *10000 *1x1 *20  199x25 + 15 '
