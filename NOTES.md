# Notes

## Open questions
None.

## Rules that must always hold
1. No microbes appear or vanish. What's in the plant is what it started with, plus growth, less
   decay, discard and overflow, to the gram. No tank or layer holds less than nothing.
2. Solids in a more crowded layer never sink faster. Between two layers, floc sinks at the speed of the
   more crowded one.
3. Solids go over the rim when the rising water outruns them, and at no other time.
4. My shift report is true. Its books balance, and it opens with what the shift before closed with.
5. The controls do what they say: nothing is discarded or returned by a pump that's off.
6. The same weather, settings and calls for the tanker give the same result, to the gram, at any speed
   and however often I go back. A paused plant waits for me, and the forecast doesn't lie.
7. Paying attention pays. On every seed, a plant that's left alone clouds the river in the first storm and
   gets into trouble after holidays, though later storms needn't hurt it. It comes through if I follow the
   coach at a notch every 15 minutes, which isn't promised for a slower trainee. For the first storm, it's
   enough to raise the return pump to 240 m³/h an hour ahead.
8. The coach never tells me to start again while 3 kg are left. If I start to follow it with 20 kg or
   more, after any load that I've called for, at a notch every 15 minutes, it never does. Within 28 days
   the plant then has 3,000 kg, and a shift meets the permit.
9. The coach never asks for less air until the plant has run 15 minutes with no more air than is set now.
   It says to give the oxygen time to answer instead. Minutes before the opening count as 50%. After going
   back, the minutes that count are the new try's, including those that it kept.
10. The tanker comes only when I've called it, and at most once a shift.
11. The last try's figures are what really happened in it, and nothing that I do in the new try
    changes them.
12. No order of keys and changes of the window's size brings up the message about a bug, with a last try
    or without one. In any window of at least 80 by 24, with no dialog open, Tab takes me round all three
    pages, whether I've chosen the readings or the differences.
13. In a window that's large enough, no single key but Ctrl-C loses a finished shift or a last try. It
    takes one key to bring up a question, while the plant waits, and `y` to answer it. So with either to
    lose, `q` asks "Quit?" in place of any open dialog. Escape or `n` returns me to my page, and not to that
    dialog, and another `q` does nothing. In a window that's too small, `q` quits at once, even if the
    question was open.
14. Every column on the trends page lies within the scale that's shown beside it. For readings, an end of
    the usual scale moves out to the farthest column in view that lies past it, rounded outward to a whole
    number. For differences, the scale is the largest column in view, rounded up to the gauge's last digit,
    and is the same on both sides of the zero line.

## Other rules

### The plant
- The sizes, rates and limits are round textbook figures for a small town's plant, tuned so that each
  control matters. Sewage brings in no microbes.
- A small share of microbes fail to clump. These specks sink at only 0.3 m/h, so an ordinary flow carries some
  over the rim. There are more when the microbes are starved, short of oxygen, or torn by air above 60%.
- Microbes decay at 6% a day in both tanks, and up to three times as fast in an aeration tank with no oxygen.
  Decay is rounded to a gram a minute, so it stops below about 12 kg in a layer or in a well-aired
  aeration tank. The specks in the settling tank don't decay.
- A faster return pump thins the sludge that's discarded, so the population builds up, and a storm can
  spill it. The briefing warns of that, and says to raise the pump about an hour before the rain.
- A washed-out population grows back from a few kilograms in two or three weeks, and from its last few
  hundred grams never does.

### The town
- Every four days bring one shower, storm or cloudburst, and the first is always a storm. The return
  pump can handle a storm, unless the population has been built up. A cloudburst can also need it
  thinned beforehand.
- At its height, a shower adds 160 m³/h, a storm 320 and a cloudburst 400. Rain brings 60 g of waste a m³
  for its first three hours, and none after that.
- A first storm that would begin at 17:00 or later, and be over by 11:00 the next day, comes six hours
  earlier and lasts as long. Rain that's due to begin on the day after a holiday comes a day early, though
  it can last into that day.
- Every other weekend, from the first, is a holiday from Saturday to Monday, with 30% of the usual
  waste. The Tuesday after it has 118%.
- The forecast shows one spell of rain at a time, so the next can appear with only 28 hours' notice.

### The tanker
- It takes no specks and no water, and uses no power. A load of nothing is still the shift's tanker.
- A tanker that's called in a shift's last minute belongs to that shift, so the next opens with "Tanker ready".
- After going back, the tanker is always ready, even if it was called in that shift's first minute. A call
  that was still waiting never loads in either try. Starting again drops it too.

### The reports
- A shift is `cloudy` if it misses the clarity limit, else `dirty` if it misses the waste limit, else
  `costly` if it's over its power budget, and else `good`. It's judged on the whole numbers shown.
- The power budget follows the sewage: 8 kW, plus 0.35 kWh a kilogram of waste, plus 0.04 kWh a m³.
- A report's settings are those that the plant ran with for at least a minute. They end with "tanker" if it
  came in that shift, and so do the last try's. If that leaves no room for their heading, it goes above them.

### The coach
- It plans for the storm or cloudburst in the forecast, from two days before it until it stops, for a holiday
  from the day before, and for the rush after a holiday from 04:00 that day. It never eases off the return
  pump while it's raining.
- From 3 kg to just under 100 kg in the plant, it teaches only the recovery: the discard pump
  off, then the return pump up to 240 m³/h, then more air while that's off or the oxygen is under
  1.2 mg/L. Then it says that the microbes are growing back. Under 3 kg it says to go back or start
  again. It goes by grams, so it can say that while the gauge rounds up to 3 kg.

### The screen
- The plant waits while the window is too small to show it.
- The settling tank has ↑ arrows in just those layers, above the feed, where the rising water outruns
  the floc.
- A gauge turns red exactly when the oxygen is under 1.0 mg/L, the waste shown is over 25 mg/L, or the
  clarity is under 60 cm. The oxygen is judged before it's rounded, so a red one can read 1.0.
- The small charts on the tanks' page always have the usual scales, and draw a value past one at its nearer end.
- The trends go back a fortnight. A label on their time axis is shown whole, or else only its tick is.

### Starting, going back and quitting
- A practice starts on a Monday at 06:00 and has no end.
- Starting again sets the plant running at the usual speed, even if it was paused. It forgets the last try,
  and brings back the tanks' page, the readings, the nearest zoom and Air as the chosen control.
- Going back puts me on the tanks' page, paused, with the controls as they were set for that shift's
  first minute. The speed, the zoom, the chosen control and the choice of readings or differences stay.
- Going back again replaces the last try, unless no minute has run since I last went back. Either way,
  the comparing starts from the shift that I last went back to.
- In the very minute when I left the last try, its readings are what its gauges showed as I left, with
  any turn that I'd just made. After that minute, each difference is a dash.
- A column of a chart of differences is their mean, over the quarter hours in it that both tries ran.
  A column that doesn't round to zero always has a bar.
- Quitting prints a line that sums up the finished shifts. Its count "within budget" is of those that met the
  permit. A further line counts the times that I went back since I last started again, if there were any.
