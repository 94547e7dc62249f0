# Notes

## Open questions
- **What is overshoot measured in?** SPEC.md doesn't say. Here it's a percentage of that week's
  planned weight, and it's 0 unless the plan gives one.
- **What if even the empty bar is too heavy?** The overshoot limit wins: the week gets no load, and
  the card says why.
- **What if the empty bar is too heavy for a week, but not for a lighter one?** That can happen if
  their overshoots differ. Each week's own limit still wins, so 19% may have the bar while 19.5% has
  no load. Rule 3 compares only weeks that have a load. The alternative is to give neither a load.
- **How far under the plan may a load be?** SPEC.md sets no limit. A week gets the nearest load
  below or above its planned weight, and never one further away. But telling weeks apart comes
  before being near: if a gym can make only 20 and 60, and repetitions are fixed, targets of 59 and
  61 get 20 and 60, even where 60 is allowed for both. The alternative is two identical weeks at 60.
- **Should a week's limits on repetitions bind the weeks that repeat it?** They do. If weeks 2 and 9
  have the same percentage, sets and repetitions, and week 9's are fixed, then week 2's are too,
  even if that leaves it identical to week 1. The alternative is to let weeks 2 and 9 differ.
- **May a week that was meant to be heavier end up easier?** It may. If 70% for 5 and 72.5% for 4
  get one load, they aren't identical, so the repetitions stay. The card says "same load as week 1".
  The alternative is to add repetitions to the second week.
- **Does the order hold between series of a lift that use different kinds of bar?** No. They're
  taken to be different exercises, and their bars make different loads, so either may be heavier.

## Rules that must always hold
1. Both ends of my bar match, the gym has that bar and those plates, and they add up to the weight
   on my card.
2. No load is further over the plan than my coach allows.
3. A week that was meant to be heavier than another is never lighter, and weeks that were meant to
   weigh the same do. That holds across all the series of a lift on one kind of bar.
4. My repetitions stay within my coach's limits, and change only to keep weeks from being identical.
5. Two weeks that were meant to differ are identical only if neither plates nor repetitions can tell
   them apart, and then my card says so.
6. Every week of the plan is on my card, with a load or the reason that it has none.

## Other rules
- Weeks are compared across the whole progression, and not only with the week before. Weeks in
  different series are never called identical, and don't change each other's repetitions.
- A week's overshoot limit also holds down the lighter and equal weeks of its lift and bar.
- Weeks are identical if they have the same load, sets and repetitions.
- At one load and number of sets, a change of repetitions keeps the plan's order: a week that was
  planned with more keeps more, and of two that were planned with as many, the higher percentage
  never gets fewer. Weeks stay identical rather than break that order.
- Repetitions are added to weeks that were rounded down and taken from weeks that were rounded up,
  where the limits allow. After that, as few change as possible, and adding is preferred.
- Weeks that the plan repeats exactly stay identical, and get no note about each other.
- A load is built on the heaviest bar that can make it, with the fewest plates, and then the biggest.
  Every plate fits every bar, sleeves never fill up, and collars weigh nothing.
- A bar with a count of 0 isn't there. A bar's count may be blank, and a plate's may not.
- A card shows the exact target, and the exact weight that the load is off by. That as a percentage
  is cut to one decimal. "Far from target" means more than 5% from it.
- A week that's identical to another that was meant to differ names the first such week. Otherwise,
  if it has the load of a week with a lower percentage, it names the first of those.
- A lift that a client has no best for, or their gym no bar for, has a line that says so, and the exit
  code is 1. A best for a lift that isn't in the plan is ignored.
- Names and headings match whatever their case.
- These are refused, with the file and line: an unknown column, a file with no rows, a gym's plate
  weight listed twice, a progression that repeats a week or changes its bar, a client's lift listed
  twice, and a client at two gyms.
- So that the arithmetic is exact, weights have at most three decimals and go up to 10,000, and
  percentages have at most two and go up to 1,000. No load above 10,000 is listed or used.
