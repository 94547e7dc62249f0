# Loadable

Rounds a training plan's percentages to weights that a gym's plates can make, and keeps the
progression from week to week. Build it with `stet build`, which writes tmp/main. Then:

    tmp/main loads example/gyms.csv    # every load that each gym can build
    tmp/main cards example/plan.csv example/clients.csv example/gyms.csv --client Ana

```text
Ana at Garage
=============
Squat, best 80
Week   Plan  Target  Load  Reps  Bar  Each end      Off by      Notes
   1    70%      56    55   3x5   20  10 + 5 + 2.5  -1 (-1.7%)
   2  72.5%      58    55   3x6   20  10 + 5 + 2.5  -3 (-5.1%)  +1 rep; same load as week 1; far from target
   3    75%      60    60   3x5   20  20            0
   4  77.5%      62    60   3x6   20  20            -2 (-3.2%)  +1 rep; same load as week 3
   5    60%      48    45   2x5   20  10 + 2.5      -3 (-6.2%)  far from target
   6    85%      68    65  3x3+   20  20 + 2.5      -3 (-4.4%)

Press, best 37.5
Week  Plan  Target  Load  Reps  Bar  Each end  Off by           Notes
   1   65%  24.375    20   3x8   20  empty     -4.375 (-17.9%)  far from target
   2   70%   26.25    25   3x8   20  2.5       -1.25 (-4.7%)
   3   75%  28.125    25   3x9   20  2.5       -3.125 (-11.1%)  +1 rep; same load as week 2; far from target
```

Without `--client`, it prints every client's card. It exits with 1 if some week has no load (the
card says why), with 2, before any card, if a file or the command line is wrong, and with 101 if the
output can't be written.

## Sessions
For the gym floor, `sessions` prints the same rows by week and day, with warm-ups and plate changes:

    tmp/main sessions example/plan.csv example/clients.csv example/gyms.csv --client Ana --week 2

```text
Ana at Garage
=============
Week 2, day 1
Lift           Load  Reps  Bar  Each end      Change        Notes
Squat warm-up    20  1x10   20  empty
Squat warm-up    30   1x5   20  5             on 5
Squat warm-up    40   1x3   20  10            off 5; on 10
Squat            55   3x6   20  10 + 5 + 2.5  on 5 + 2.5    +1 rep; same load as week 1; far from target

Week 2, day 2
Lift           Load  Reps  Bar  Each end  Change  Notes
Press warm-up    20  1x10   20  empty
Press            25   3x8   20  2.5       on 2.5
```

Without `--week`, it prints every week. The exit codes are those of `cards`, counting only the rows
that are printed, and a week that isn't in the plan exits with 2.

A warm-up is on its row's own bar. At a percentage, it needn't be exact. Of the loads that are at
most 10 points under its percentage and heavier than the warm-up before, it takes the one with the
fewest plates, and then the heaviest. If none is that near, it takes the heaviest that's further
under, and if there's none of those either, it's left out. So is `bar`, if the row itself is the
empty bar.

At a fixed weight, a warm-up gets exactly that load if the bar can make it, however many plates that
takes, and otherwise the heaviest load under it. It's left out if the empty bar is over the weight.
It's also left out if its load wouldn't be lighter than the row and heavier than the warm-up before,
so a client who squats 90 that day skips `3@=100`, with no note.

Change says what to do at each end, in order, with the heaviest plates inside. It goes on from the
session's previous load if that has the same lift, kind of bar and bar weight, and otherwise starts
from an empty bar. If any earlier line of the session had plates, it then begins with `off all`, as
in `off all; on 10 + 5`, since the bar that you pick up may still be loaded.

## The files
They're CSV with a row of headings, as in example/. The columns in brackets are optional, and any
file may have a `notes` column. Use one unit, kilograms or pounds, for a gym and its clients.

| File | A row is | Columns |
|-|-|-|
| Plan | one week of a lift | `lift`, `week`, `percent`, `sets`, `reps`, [`min_reps`, `max_reps`, `overshoot_percent`, `series`, `bar`, `day`, `warmups`] |
| Clients | a client's best for a lift | `client`, `lift`, `best`, [`gym`] |
| Gyms | a bar, or the plates of one weight | `item` (`bar` or `plate`), `weight`, `count`, [`gym`, `kind`] |

- `overshoot_percent` is how far a load may pass the week's target: 2.5 allows 82 for a target of
  80. If it's blank, no load passes the target. Blank `min_reps` and `max_reps` are the same as `reps`.
- `series` lets a lift have several rows a week, such as `top set` and `back-off`. Each series of a
  lift is a progression with its own table, and only its own weeks have to differ.
- `bar` names a `kind` of bar, such as `trap`. Both are `barbell` if they're blank. On cards and
  sheets, Bar has any other kind after the weight, as in `20 trap`, spelled as `loads` spells it.
- `reps` may end in `+`, for "or more". It's rounded and compared as that number, and keeps its sign.
- `day` is a whole number from 1, and 1 if it's blank. A series still has one row a week.
- `warmups`, such as `10@bar 5@60 3@80`, are repetitions at rising percentages of the row's rounded
  load, each above 0 and under 100. `bar` is the empty bar, and can only come first. Days and
  warm-ups never change a card.
- A warm-up may be a fixed weight instead: in `10@bar 5@=60 3@=100 1@90`, `5@=60` is five repetitions
  at 60, bar included, in the gym's unit. The weight is above 0 and up to 10,000, with at most three
  decimals and no `%`. Fixed weights and percentages may be mixed, and are taken in the order
  written. Each kind must rise by itself, so `5@50 3@=45 1@90` is allowed.
- `count` is single plates, and not pairs. `gym` is needed only if there are several gyms.
- Names, kinds and headings match whatever their case. For the sake of Turkish, `i`, `I`, `ı` and
  `İ` are all one letter, so `IŞIK` finds `Işık`, but **`Sıla` and `Sila` are one name** too.
- `cards` and `sessions` refuse a gym that has no `bar` row and no client, since that's likely a slip
  in another gym's name. A bar with a count of 0 is still a `bar` row, and every client in the file
  counts, whatever `--client` says. **Other slips can't be told from a real gym:** a bar under a
  misspelled name, with or without plates, or plates under the name of another gym. `loads` lists
  every gym, so look there if a card seems to be missing plates.

## How it rounds
Each week gets the load just below its target or, if the coach allows it, the one just above. All
the series of a lift on one kind of bar are rounded together, so that a higher percentage never gets
a lighter load. A week is never more than 10% under its target if the load above is nearer, and its
own overshoot and those of the equal and heavier weeks allow that load. Of all the ways that keep
those rules, it takes the one with:

1. the fewest weeks that repeat an earlier one, once repetitions are changed within the coach's
   limits; then
2. the fewest weeks that are more than 5% from their target when a nearer load is allowed; then
3. the most different loads in each series; then
4. the least total distance from the targets; then the lightest loads.

The weeks of a series that share a load and a number of sets are then put *in order*, so that a
higher percentage has more repetitions: if 70% for 8 and 72.5% for 7 both get 55, they become 8 and
9. If the coach's limits can't put all of those weeks in order, repetitions change only to keep them
from being identical, and a week that's left with fewer than a lower percentage is marked "easier
than week N".

## What's proved and what's tested
The rules are in NOTES.md. The proofs start after the files are read, and stop before a card or a
session becomes text, so reading and printing are only tested. They cover runs that finish: an
overflow, a bad index or a failed lookup is **checked at run time,** and would stop the program. So
is a row that's heavier than the loads that were worked out for its warm-ups.

**Proved,** of every card:
- It's for the client's own gym, and has each series of each lift, with its weeks once and in order.
- Both ends of the bar match, the gym has that bar and enough plates for both ends, and they add up
  to the load.
- No load is over the coach's allowed overshoot. Of all that the gym can build, it's the nearest
  below the target or the nearest above.
- A load is more than 10% under its target only if each nearer one that the gym can build is over
  the overshoot of that week, or of one with the same or a higher percentage on that lift and bar.
- Among the weeks of a lift that have a load on one kind of bar, in any of its series, none is
  lighter than one with a lower percentage, and equal percentages get the same load.
- A week has no load only if every empty bar of its kind is over its limit, and a lift has none only
  if the client has no best for it or the gym has no bar of that kind.
- Repetitions stay within the coach's limits, and weeks of a series that were planned with the same
  percentage, sets and repetitions get as many.
- Weeks of a series that share a load and a number of sets are in order, if the coach's limits allow
  that for all of them: a higher percentage has more repetitions, and at one percentage, so does a
  week that was planned with more. A week's repetitions then change only if they'd be out of order.
- If the limits don't allow it, those weeks keep the plan's order of repetitions, and a week changes
  only if it would otherwise be identical to one that was meant to differ. Two stay identical only if
  telling them apart would break a limit or that order, make two others identical, or separate weeks
  that were planned alike.

**Proved,** of every sheet of sessions:
- It comes from such a card. Its sessions go by week and day, and have each row of the plan once, in
  the file's order, or just those of the week that was asked for. Each row has the card's load,
  repetitions, bar and plates, and has no load just when the card has none.
- Each warm-up that's shown is one that its row planned, on the row's own bar, with plates that the
  gym has. It's lighter than its row and heavier than the row's earlier warm-ups. `bar` is the empty
  bar, and any other is at or under its percentage or its fixed weight.
- If a warm-up at a fixed weight is shown, it has exactly that load if its bar can make it, and
  otherwise the heaviest load under it.
- A warm-up is left out only if the bar can make no load for it, or the row has another that's at
  least as heavy as it could have been. This doesn't cover `bar`, or a fixed weight that isn't under
  the row's load.
- Each change takes off the outermost plates or all of them, and leaves exactly the plates of its
  line. Where it doesn't go on from the previous load, that holds whether the bar is bare or as any
  earlier row of the session left it.

**Also proved:**
- No card or sheet is printed if a gym has no `bar` row and no client. Noting which gyms have such a
  row, and the name and line in the refusal, are only tested.
- `loads` finds every load up to 10,000 that can be built, each once, and no others.
- The searches for a card's loads and repetitions always find an answer.
- A week gets the note "identical to week N" just when it's identical to one that was meant to
  differ, and "easier than week N" just when it has fewer repetitions than a lower percentage with
  its load and sets. N is such a week. That it's compared with all the weeks of its own series, and
  no others, is only tested.

The longer proofs are in src/proofs/.

**Only tested:**
- That no other choice of loads leaves fewer identical weeks, and the other preferences under "How
  it rounds". They're compared with every possible card for up to 5 weeks in up to 3 series, with
  drawn bests, percentages and loads, and with every choice of loads for up to 14 weeks in one.
- Which weeks' repetitions change, and by how many, which is compared with the same cards.
- The other notes, their order, and that a note names the first such week.
- Which bar and plates make a load, which is compared with every combination for small drawn gyms.
- Reading the files, finding a client's best for a lift, which clients are printed, the text of each
  column and the exit codes 0, 1 and 2. Drawn files go through the whole program, and every cell of
  the printed tables is checked.
- That a row's warm-ups are all shown, once each and in the order written, except those that
  "Sessions" says are left out. The proofs alone would let a row keep only its heaviest.
- Which load a warm-up at a percentage gets, which plates any warm-up gets, that the heaviest plates
  are inside, that a change moves as few as it can, and that `off all` is only where "Sessions" says.
  Drawn sessions, with their warm-ups, names, notes and exit codes, are compared with a model that
  starts from the printed card, tries every combination of plates and moves one at a time.
- Which names match, and how a kind is spelled. Files are run with each `i` typed in any of its forms.
- That warm-ups, fixed or not, never change a card. Drawn plans are printed with and without them.

A script also checks the plates, overshoot, limit on going under, order of loads, limits and order of
repetitions, and "easier" notes on the printed cards of 300 clients with six lifts for 52 weeks,
which the program makes in under a second. It checks their sessions' rows, warm-ups and changes too,
which take about a second with four warm-ups a row.

The time grows with the cube of the number of percentages that a lift, in all its series, has
between two loads that the overshoot allows. With every percentage different and loads 10 apart, 52
weeks took 6 seconds for that many clients and lifts. For one client and lift, 365 took a second and
1,000 took 25 seconds. Wide limits on repetitions can take longer.

`cards` and `sessions` work out a gym's loads only up to the heaviest that the plan and its
overshoot allow a printed client there. That matters with both kilogram and pound plates, which can
make millions of loads. With bests of 250, 20 such gyms took under a second and 350 MB. `loads` lists
them all, which took 22 seconds for one such gym. A plan that allows loads in the thousands is slow
there too: `sessions` took a minute for a load of 10,000.
