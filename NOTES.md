# Notes

## Open questions
- SPEC.md gives no sizes, rates or limits. Those here are round textbook figures for a small town's
  plant, tuned so that each control matters. Nobody has checked them against a real plant.
- SPEC.md lets microbe mass change only by growth, decay, removal and overflow. So sewage brings in
  no microbes, and a population that has been washed out stays dead until the trainee starts again.

## Rules that must always hold
1. No microbes appear or vanish. What's in the plant is what it started with, plus growth, less
   decay, discard and overflow, to the gram. No tank or layer holds less than nothing.
2. Solids in a more crowded layer never sink faster.
3. Solids go over the rim when the rising water outruns them, and at no other time.
4. My shift report is true. Its books balance, and it opens with what the shift before closed with.
5. The controls do what they say: nothing is discarded or returned by a pump that's off.
6. The same weather and the same settings give the same result, at any speed. A paused plant waits
   for me, and the forecast doesn't lie.
7. Paying attention pays. A plant that's left alone gets into trouble in storms and after holidays,
   and one that's looked after comes through.
