# Loadable

A coach writes a training plan in percentages of each client's best lift, but a gym's bars and plates
can make only some weights. Loadable rounds the plan to weights that each client can really load, and
keeps the progression from week to week. If two weeks land on one weight, it changes their
repetitions, within the coach's limits, so that they still differ.

## Print a client's card
You need three CSV files, which any spreadsheet can save. These are the first lines of those in
example/. The plan, example/plan.csv, has a row for each week of each lift:

```csv
lift,week,day,percent,sets,reps,min_reps,max_reps,overshoot_percent,warmups
Squat,1,1,70,3,5,4,7,2.5,10@bar 5@60 3@80
Squat,2,1,72.5,3,5,4,7,2.5,10@bar 5@60 3@80
```

Week 1 asks for 3 sets of 5 at 70%. The coach allows 4 to 7 repetitions, and a load up to 2.5% over
the target. example/clients.csv says where each client trains, and gives their best for each lift:

```csv
client,gym,lift,best
Ana,Garage,Squat,80
Ana,Garage,Press,37.5
```

example/gyms.csv lists each gym's bars and plates:

```csv
gym,item,kind,weight,count
Garage,bar,,20,1
Garage,plate,,20,2
Garage,plate,,10,2
Garage,plate,,5,3
Garage,plate,,2.5,2
```

In this folder, build the program, and then ask for Ana's card:

    stet build
    tmp/main cards example/plan.csv example/clients.csv example/gyms.csv --client Ana

```text
Ana at Garage
=============
Squat, best 80
Week   Plan  Target  Load  Reps  Bar  Each end      Off by      Notes
   1    70%      56    55   3x5   20  10 + 5 + 2.5  -1 (-1.7%)
   2  72.5%      58    55   3x6   20  10 + 5 + 2.5  -3 (-5.1%)  +1 rep; same load as week 1; far from target
   3    75%      60    60   3x5   20  20            0
   4  77.5%      62    60   3x6   20  20            -2 (-3.2%)  +1 rep; same load as week 3
   5    60%      48    45   2x5   20  10 + 2.5      -3 (-6.2%)  far from target
   6    85%      68    65  3x3+   20  20 + 2.5      -3 (-4.4%)

Press, best 37.5
Week  Plan  Target  Load  Reps  Bar  Each end  Off by           Notes
   1   65%  24.375    20   3x8   20  empty     -4.375 (-17.9%)  far from target
   2   70%   26.25    25   3x8   20  2.5       -1.25 (-4.7%)
   3   75%  28.125    25   3x9   20  2.5       -3.125 (-11.1%)  +1 rep; same load as week 2; far from target
```

Ana's plates can't make 56 or 58, so her first two weeks of squats both get 55, and the second gains
a repetition. "Far from target" marks a load that's more than 5% from what the plan asked for.

Without `--client`, the program prints every client's card. It exits with 1 if some week has no load,
and the card then says why: the empty bar is too heavy, the client has no best for the lift, or the
gym has no such bar. It exits with 2, before any card, if a file or the command line is wrong, and
with 101 if the output can't be written.

To see every load that each gym can build, run:

    tmp/main loads example/gyms.csv

## Sessions
For the gym floor, `sessions` prints the same rows by week and day, with warm-ups and plate changes:

    tmp/main sessions example/plan.csv example/clients.csv example/gyms.csv --client Ana --week 2

```text
Ana at Garage
=============
Week 2, day 1
Lift           Load  Reps  Bar  Each end      Change        Notes
Squat warm-up    20  1x10   20  empty
Squat warm-up    30   1x5   20  5             on 5
Squat warm-up    40   1x3   20  10            off 5; on 10
Squat            55   3x6   20  10 + 5 + 2.5  on 5 + 2.5    +1 rep; same load as week 1; far from target

Week 2, day 2
Lift           Load  Reps  Bar  Each end  Change  Notes
Press warm-up    20  1x10   20  empty
Press            25   3x8   20  2.5       on 2.5
```

A day's rows are in the plan's order. Without `--week`, it prints every week. The exit codes are those
of `cards`, counting only the rows that are printed, and a week that isn't in the plan exits with 2.

A warm-up is on its row's own bar. At a percentage, it needn't be exact, but it's never over. Of the
loads that are at most 10 points under its percentage and heavier than the warm-up before, it takes
the one with the fewest plates, and then the heaviest. If none is that near, it takes the heaviest
that's further under, and if there's none of those either, it's left out. So is `bar`, if the row
itself is the empty bar.

At a fixed weight, a warm-up gets exactly that load if the bar can make it, however many plates that
takes, and otherwise the heaviest load under it. It's left out if the empty bar is over the weight.
It's also left out if its load wouldn't be lighter than the row and heavier than the warm-up before,
so a client who squats 90 that day skips `3@=100`, with no note.

Change says what to do at each end, in order. It keeps the heaviest plates inside, and moves as few as
it can. It goes on from the session's previous load if that has the same lift, kind of bar and bar
weight, in any series. Otherwise it starts from an empty bar. If any earlier line of the session had
plates, it then begins with `off all`, as in `off all; on 10 + 5`, since the bar that you pick up may
still be loaded.

## The files
Each file is CSV with a row of headings. The columns in brackets are optional, and any
file may have a `notes` column. Use one unit, kilograms or pounds, for a gym and its clients.

| File | A row is | Columns |
|-|-|-|
| Plan | one week of a lift | `lift`, `week`, `percent`, `sets`, `reps`, [`min_reps`, `max_reps`, `overshoot_percent`, `series`, `bar`, `day`, `warmups`] |
| Clients | a client's best for a lift | `client`, `lift`, `best`, [`gym`] |
| Gyms | a bar, or the plates of one weight | `item` (`bar` or `plate`), `weight`, `count`, [`gym`, `kind`] |

- `overshoot_percent` is how far a load may pass the week's target: 2.5 allows 82 for a target of
  80. If it's blank, no load passes the target. Blank `min_reps` and `max_reps` are the same as `reps`.
- `series` lets a lift have several rows a week, such as `top set` and `back-off`. Each series of a
  lift is a progression with its own table, and only its own weeks have to differ.
- `bar` names a `kind` of bar, such as `trap`. Both are `barbell` if they're blank. On cards and
  sheets, Bar has any other kind after the weight, as in `20 trap`, spelled as `loads` spells it.
- `reps` may end in `+`, for "or more". It's rounded and compared as that number, and keeps its sign.
- `day` is a whole number from 1, and 1 if it's blank. A series still has one row a week.
- `warmups`, such as `10@bar 5@60 3@80`, are repetitions at rising percentages of the row's rounded
  load, each above 0 and under 100. `bar` is the empty bar, and can only come first.
- A warm-up may be a fixed weight instead: in `10@bar 5@=60 3@=100 1@90`, `5@=60` is five repetitions
  at 60, bar included, in the gym's unit. The weight is above 0 and up to 10,000, with at most three
  decimals and no `%`. Fixed weights and percentages may be mixed, and are taken in the order
  written. Each kind must rise by itself, so `5@50 3@=45 1@90` is allowed.
- `count` is single plates, and not pairs. `gym` is needed only if there are several gyms.
- Names, kinds and headings match whatever their case.

## How it rounds
Each week gets the load just below its target or, if the coach allows it, the one just above. All
the series of a lift on one kind of bar are rounded together, so that a higher percentage never gets
a lighter load. One week's overshoot can therefore hold down the lighter and equal weeks too. Series
on different kinds of bar aren't compared.

A week is never more than 10% under its target if the load above is nearer, and its own overshoot and
those of the equal and heavier weeks allow that load. Of all the ways that keep those rules, the
program takes the one with:

1. the fewest weeks that repeat an earlier one, once repetitions are changed within the coach's
   limits; then
2. the fewest weeks that are more than 5% from their target when a nearer load is allowed; then
3. the most different loads in each series; then
4. the least total distance from the targets; then the lightest loads.

The weeks of a series that share a load and a number of sets are then put *in order*, so that a
higher percentage has more repetitions: if 70% for 8 and 72.5% for 7 both get 55, they become 8 and
9. If the coach's limits can't put all of those weeks in order, repetitions change only to keep them
from being identical, and a week that's left with fewer than a lower percentage is marked "easier
than week N".

## Limits to know
- A light technique bar needs its own `kind`, or it may get the heaviest lifts.
- A pair of dumbbells gets plates for only one of them. Sleeves never fill up, so a card may ask for
  more plates than a bar can hold.
- A lift on two days of a week needs two series, and their repetitions aren't compared.
- Two stray quotes in `notes` swallow the rows between them, with no warning.
- Decimals need a point, as in `72.5`, and a percentage of `0.5` is half of one percent.
- If `--client` or `--week` is repeated, only the last counts.
- For the sake of Turkish, `i`, `I`, `ı` and `İ` are all one letter. So `IŞIK` finds `Işık`, but
  `Sıla` and `Sila` are one name too.
- `cards` and `sessions` refuse a gym that has no `bar` row and no client, since that's likely a slip
  in another gym's name. A bar with a count of 0 is still a `bar` row, and every client in the file
  counts, whatever `--client` says. Other slips can't be told from a real gym: a bar under a
  misspelled name, with or without plates, or plates under the name of another gym. `loads` lists
  every gym, so look there if a card seems to be missing plates.

The cards of 300 clients, with six lifts for 52 weeks, take under a second, and their sessions take
about a second with four warm-ups a row. Two things can make a run slow:
- The time grows with the cube of the number of percentages that a lift, in all its series, has
  between two loads that the overshoot allows. With every percentage different and loads 10 apart, 52
  weeks took 6 seconds for that many clients and lifts. For one client and lift, 365 took a second and
  1,000 took 25 seconds. Wide limits on repetitions can take longer.
- A gym with both kilogram and pound plates can make millions of loads. `cards` and `sessions` work
  out only those that the plan allows a printed client, so with bests of 250, 20 such gyms took under
  a second and 350 MB. But `sessions` took a minute for a load of 10,000, and `loads`, which lists them
  all, took 22 seconds for one such gym.

## What's proved and what's tested
"Proved" means that the compiler has shown a rule to hold for every plan, client and gym. "Tested"
means that it held for the examples that were tried, many of them drawn at random.

The proofs start after the files are read, and stop before the results become text. They cover runs
that finish. A number that's too large, a failed lookup, or a row that's heavier than the loads that
were worked out for its gym is checked for as the program runs, and would stop it.

### Proved of every card
- The card is for your own gym, and has every week of the plan once, in order.
- You can build each load. Your gym has the bar and the plates, both ends match, and they add up.
- No load is over your coach's overshoot. Each is the nearest that your gym can build, either below
  the target or above it.
- You're never more than 10% under a target when a nearer load is allowed, as "How it rounds" says.
- For one lift on one kind of bar, a higher percentage never gets a lighter load, and equal
  percentages never get different ones.
- A week goes without a load only for the reason that the card gives.
- Repetitions stay within your coach's limits. Weeks of a series that were planned with the same
  percentage, sets and repetitions get as many.
- Weeks of a series that share a load and a number of sets are put in order whenever the limits allow
  it for all of them. A week's repetitions then change only if they'd be out of order.
- Otherwise those weeks keep the plan's order of repetitions, and change only so as not to be
  identical. Two stay identical only if telling them apart would break one of these rules, or make
  two others identical.

### Proved of every session
- Sessions go by week and day. They have each row that you asked for once, in the plan's order, with
  the load, repetitions, bar and plates of your card.
- Each warm-up is one that your coach planned, and can be built on its row's bar. It's lighter than
  its row, heavier than the warm-up before, and never over its percentage or fixed weight. `bar` is
  the empty bar.
- A fixed warm-up that's shown has exactly its weight if the bar can make it, and otherwise the
  heaviest load under it.
- A warm-up is left out only if the bar has no load for it, or the row has another that's at least as
  heavy as it could have been. This doesn't cover `bar`, or a fixed weight that isn't under the row's.
- Following Change leaves exactly the plates that are shown, even on a bar that an earlier row left
  loaded. Plates come off from the outside.

### Also proved
- No card or session is printed if a gym has no `bar` row and no client.
- `loads` finds every load up to 10,000 that can be built, each once, and no others.
- The searches for a card's loads and repetitions always find an answer.
- A week is marked "identical to week N" or "easier than week N" just when that's true of one of the
  weeks that it's compared with. That those are all the weeks of its series is only tested.

### Only tested
- Reading the files and printing are only tested. That includes matching names, finding a client's
  best, noting which gyms have a `bar` row, choosing the clients to print, the messages, and the exit
  codes 0, 1 and 2. Random files go through the whole program, and every printed cell is checked.
- The four preferences under "How it rounds" are only tested, and so is the choice of which
  repetitions change. They're compared with every possible card for up to 5 weeks in up to 3 series,
  and with every choice of loads for up to 14 weeks in one.
- The choice of a bar and plates for a load is compared with every combination, in small gyms.
- The other notes are only tested, as are their order and that each names the first week it could.
- Sessions are compared with a slow model that tries every combination of plates. Only that and the
  examples check that all the warm-ups that should be shown are, in the order written, since the
  proofs would let a row keep only its heaviest. The same goes for the load that a percentage gets,
  the order of plates, that Change moves as few as it can, and where it says `off all`.
- Plans are printed with and without days and warm-ups, to test that those never change a card.

## For programmers
`stet prove --thorough` checks the proofs, and `stet test --thorough --scripts` runs the tests.
NOTES.md has the rules that must always hold, and the finer ones that this page leaves out.

| Where | What it does |
|-|-|
| `sheet`, `names`, `weights`, `plan`, `clients` and `gyms`, in src/ | read the files |
| `loading` and `racks` | find the loads that a gym can build |
| `rounding`, `repetitions`, `weeks`, `cards` and `notes` | work out a card |
| `warmups`, `changes` and `sessions` | arrange a card as sessions |
| `report` and `main` | lay out the text, and run the commands |
| src/proofs/ | has the longer proofs |
| src/commands/ | tests the whole program, on a simulated machine |
| test/ | runs the built program on large files |
