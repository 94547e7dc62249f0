# Loadable

Rounds a training plan's percentages to weights that a gym's plates can make, and keeps the
progression from week to week. Build it with `stet build`, which writes tmp/main. Then:

    tmp/main loads example/gyms.csv    # every load that each gym can build
    tmp/main cards example/plan.csv example/clients.csv example/gyms.csv --client Ana

```text
Ana at Garage
=============
Squat, best 80
Week   Plan  Target  Load  Reps  Bar  Each end      Off by      Notes
   1    70%      56    55   3x5   20  10 + 5 + 2.5  -1 (-1.7%)
   2  72.5%      58    55   3x6   20  10 + 5 + 2.5  -3 (-5.1%)  +1 rep; same load as week 1; far from target
   3    75%      60    60   3x5   20  20            0
   4  77.5%      62    60   3x6   20  20            -2 (-3.2%)  +1 rep; same load as week 3
   5    60%      48    45   2x5   20  10 + 2.5      -3 (-6.2%)  far from target
   6    85%      68    65   3x3   20  20 + 2.5      -3 (-4.4%)

Press, best 37.5
Week  Plan  Target  Load  Reps  Bar  Each end  Off by          Notes
   1   65%   24.38    20   3x8   20  empty     -4.38 (-17.9%)  far from target
   2   70%   26.25    25   3x8   20  2.5       -1.25 (-4.7%)
   3   75%   28.13    25   3x9   20  2.5       -3.13 (-11.1%)  +1 rep; same load as week 2; far from target
```

Without `--client`, it prints every client's card. It exits with 1 if some week has no load (the
card says why), and with 2, before any card, if a file or the command line is wrong.

## The files
They're CSV with a row of headings, as in example/. The columns in brackets are optional, and any
file may have a `notes` column. Use one unit, kilograms or pounds, for a gym and its clients.

| File | A row is | Columns |
|-|-|-|
| Plan | one week of a lift | `lift`, `week`, `percent`, `sets`, `reps`, [`min_reps`, `max_reps`, `overshoot_percent`, `series`, `bar`] |
| Clients | a client's best for a lift | `client`, `lift`, `best`, [`gym`] |
| Gyms | a bar, or the plates of one weight | `item` (`bar` or `plate`), `weight`, `count`, [`gym`, `kind`] |

- `overshoot_percent` is how far a load may pass the week's target: 2.5 allows 82 for a target of
  80. If it's blank, no load passes the target. Blank `min_reps` and `max_reps` are the same as `reps`.
- `series` lets a lift have several rows a week, such as `top set` and `back-off`. Each series of a
  lift is a progression of its own.
- `bar` names a `kind` of bar, such as `trap`. Both are `barbell` if they're blank.
- `count` is single plates, and not pairs. `gym` is needed only if there are several gyms.

## How it rounds
Each week gets the load just below its target or, if the coach allows it, the one just above. Of
all the ways to round a progression that keep its order, it takes the one with:

1. the fewest identical weeks, once repetitions are changed within the coach's limits; then
2. the fewest weeks that are more than 5% from their target when a nearer load is allowed; then
3. the most different loads; then
4. the least total distance from the targets; then the lightest loads.

## What's proved and what's tested
**Proved,** of the weeks that are worked out for each progression:
- Both ends of the bar match, the gym has that bar and enough plates for both ends, and they add up
  to the load. The same goes for each load that `loads` lists.
- No load is over the coach's allowed overshoot.
- No week is lighter than one with a lower percentage, and equal percentages get the same load.
- Each week of the progression is there once. It lacks a load only if all the loads that were found
  are over its limit. That every possible load is found is only tested.

**Checked on every run:** repetitions stay within the coach's limits.

**Only tested:** reading the files, matching clients to gyms and lifts, and printing the cards; that
the search always finds a rounding; and that the loads, plates and repetitions are the best choice,
which is compared with trying every combination on small cases. A script also checks the rules on
the printed cards of 300 clients with six lifts for 52 weeks, which the program makes in under a
second. It slows down if one progression has hundreds of different percentages on a few loads: 365
took a second for one client, and 1,000 took 22 seconds, or longer with wide limits on repetitions.
