# Notes

## Open questions
None.

## Rules that must always hold
1. Both ends of my bar match, the gym has that bar and those plates, and they add up to the weight
   on my card.
2. No load is further over the plan than my coach allows.
3. A week that was meant to be heavier than another is never lighter, and weeks that were meant to
   weigh the same do. That holds across all the series of a lift on one kind of bar.
4. My repetitions stay within my coach's limits, and change only to keep weeks from being identical
   or to put them in order.
5. Two weeks that were meant to differ are identical only if neither plates nor repetitions can tell
   them apart, and then my card says so. A load that rule 7 rules out can't tell them apart.
6. Every week of the plan is on my card, with a load or the reason that it has none.
7. I'm never more than 10% under my target when a nearer load can be had.
8. A week that was meant to be heavier has fewer repetitions at the same load and sets only if my
   coach's limits can't put those weeks in order, and then my card says so.
9. My sessions show each row of the plan once, just as my card has it.
10. A warm-up is lighter than its row, heavier than that row's earlier warm-ups, buildable in my
    gym, and, if it has a percentage, never over it.
11. If I start a session with bare bars and follow Change, the bar that I lift has exactly the plates
    shown, even when I go back to one that I used earlier.
12. A warm-up at a fixed weight is never over the weight that my coach wrote.
13. Fixed weights never change the load, repetitions or plates of my work sets.
14. Plates that I list are never silently given to a gym with no bar and no client.

## Other rules
- Overshoot is a percentage of the week's target, and 0 if it's blank.
- A week has no load if the empty bar is over its own limit, even when a lighter week has one. Rule
  3 compares only weeks that have a load.
- A week gets only the load just below or just above its target.
- In rule 7, a load *can be had* if the week's overshoot allows it, and so does that of every week
  with a load and the same or a higher percentage, in any series of that lift and bar. Exactly 10%
  under is allowed, and equally near isn't nearer. The rule comes before every preference in
  README.md, even before telling weeks apart.
- Series on different kinds of bar aren't ordered against each other.
- Weeks are compared across the whole progression, and not only with the week before. Weeks in
  different series are never called identical, and don't change each other's repetitions.
- A week's overshoot limit also holds down the lighter and equal weeks of its lift and bar.
- Weeks are identical if they have the same load, sets and repetitions.
- The weeks of one series that have one load and one number of sets are *in order* when a higher
  percentage always has more repetitions, and, at one percentage, so does a week that was planned
  with more. If the coach's limits let all those weeks be in order, they are.
- If the limits don't, repetitions change only to keep those weeks from being identical, and keep
  the plan's order: a week that was planned with more keeps more, and of two that were planned with
  as many, the higher percentage never gets fewer. Weeks stay identical rather than break that.
- Either way, repetitions are added to weeks that were rounded down and taken from weeks that were
  rounded up, where the limits allow. After that, as few change as possible, and adding is
  preferred. Weeks that were planned alike count once in this.
- When loads are chosen, identical weeks are counted after those changes. Easier weeks aren't counted.
- Weeks that were planned alike, with the same percentage, sets and repetitions, stay identical, and
  get no note about each other. Each one's limits on repetitions bind the others.
- A load is built on the heaviest bar that can make it, with the fewest plates, and then the biggest.
  Every plate fits every bar, sleeves never fill up, and collars weigh nothing.
- A bar with a count of 0 isn't there. A bar's count may be blank, and a plate's may not.
- A card shows the exact target, and the exact weight that the load is off by. That as a percentage
  is cut to one decimal. "Far from target" means more than 5% from it.
- A week that's identical to another that was meant to differ names the first such week. Next, one
  with fewer repetitions than a lower percentage of its series, load and sets is "easier than" the
  first such week. With neither note, if it has the load of a week with a lower percentage, it names
  the first of those. "Far from target" comes last.
- A lift that a client has no best for, or their gym no bar for, has a line that says so, and the exit
  code is 1. A best for a lift that isn't in the plan is ignored.
- Repetitions that end in `+` are rounded and compared as that number, so 5 and 5+ can be identical
  or planned alike. Each week keeps its own sign. Limits and warm-ups can't have one.
- Days and warm-ups never change a card.
- Sessions go by week and then day, and a session's rows keep the plan file's order.
- In a session, a row with no load has its planned repetitions, the reason, and no warm-ups.
- `--week` prints one week as it's rounded with the whole plan, so a note may name a week that isn't
  printed. Only printed rows count for the exit code, and a week that isn't in the plan exits with 2.
- A warm-up is one set with no notes, named for the lift without its series. It's on its row's own
  bar, with the fewest plates that make its load, and then the biggest.
- At a percentage, a warm-up's candidates are the loads of that bar, empty or not, that are at or
  under that percentage of the row's rounded load, and heavier than the row's earlier warm-ups, fixed
  or not. Of those at most 10 points under, it takes the one with the fewest plates, and then the
  heaviest. If none is that near it takes the heaviest, and with no candidate it's left out. `bar` is
  left out if the row is the empty bar.
- At a fixed weight, such as `5@=60`, a warm-up gets the heaviest load of that bar that's at or under
  the weight, however many plates it takes. It's left out, with no note, if there's none, or if that
  load isn't lighter than the row and heavier than the row's earlier warm-ups.
- Warm-ups are taken in the order written. A row's percentages rise among themselves, and so do its
  fixed weights. A percentage is above 0 and under 100, and may end in `%` like any other. A fixed
  weight is written like any other weight, and can't. `bar`, in any case, can only come first.
- Plates sit heaviest inside, and a change moves as few as it can, from the outside. A line goes on
  from the session's previous line with a load if that has the same lift, kind of bar and bar weight,
  in any series. Otherwise it starts from an empty bar, and begins with `off all` if any earlier line
  of the session had plates, on whatever bar.
- A kind of bar is printed in lower case, as the gym's first bar of that kind has it, or as the
  series' first row does if the gym has none.
- These are refused, with the file and line: an unknown column, a file with no rows, a gym's plate
  weight listed twice, a progression that repeats a week or changes its bar, a client's lift listed
  twice, and a client at two gyms.
- So that the arithmetic is exact, weights have at most three decimals and go up to 10,000, and
  percentages have at most two and go up to 1,000. No load above 10,000 is listed or used.
