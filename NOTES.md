# Notes

## Open questions
- **What is overshoot measured in?** SPEC.md doesn't say. Here it's a percentage of that week's
  planned weight, and it's 0 unless the plan gives one.
- **What if even the empty bar is too heavy?** The overshoot limit wins: the week gets no load, and
  the card says why.
- **How far under the plan may a load be?** SPEC.md sets no limit. A week gets the nearest load
  below or above its planned weight, and never one further away.

## Rules that must always hold
1. Both ends of my bar match, the gym has that bar and those plates, and they add up to the weight
   on my card.
2. No load is further over the plan than my coach allows.
3. A week that was meant to be heavier than another is never lighter, and weeks that were meant to
   weigh the same do.
4. My repetitions stay within my coach's limits, and change only to keep weeks from being identical.
5. Two weeks that were meant to differ are identical only if neither plates nor repetitions can tell
   them apart, and then my card says so.
6. Every week of the plan is on my card, with a load or the reason that it has none.
