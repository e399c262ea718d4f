# The Hungry Treatment Tank

A practice wastewater plant for the terminal. Microbes eat the town's waste in a bubbling tank, then
sink in a settling tank to be pumped back. You set the air, the return pump and the discard pump,
through storms and holiday weekends, and learn how slowly the plant answers: oxygen in minutes, the
sludge in hours, and the population in days.

    stet build
    tmp/main
    tmp/main --seed 7    # other weather; the same seed always brings the same storms

It needs a UTF-8 terminal of at least 80 by 24, and opens with a briefing.

| Key | What it does |
|-|-|
| ↑ ↓ and ← → | Choose a control, and set it |
| a A, r R, d D | Lower or raise the air, the return pump or the discard pump |
| t | On the tanks' page or the trends page, call the sludge tanker |
| Tab | Go round the pages: the live tanks, the trends (z zooms) and the shift reports |
| b | On the reports page, go back to the start of the chosen shift |
| c | On the trends page, switch between the readings and the differences from the last try |
| Space, + and - | Pause, and change the speed |
| n, ? and q | Start again, show the briefing, and quit |

Nothing is saved, so `q` asks first if you have a finished shift or a last try. Ctrl-C never asks.

Each 8-hour shift gets a report of its water clarity, waste, power and microbes lost over the rim.
It meets the permit if all its water, mixed together, has at least 60 cm of clarity and at most
25 mg/L of waste. So a short spill over the rim can fail a shift whose gauge was mostly clear. A coach
suggests what to do next. The coach is safe more than thrifty, so try to beat its power bill.
If you wash out nearly all the microbes, it teaches you to grow them back, as long as 3 kg are left.

For a first lesson, press `a` five times, then Tab, and watch how long the oxygen, the waste and the
clarity each take to notice. On that page, a chart's scale moves out for as long as an upset is in view,
so read its label before you compare bars.

When rain is near and the settling tank is full, press `t` for the tanker. There's one a shift, and a call
can't be cancelled. At the end of the next minute it takes 200 kg of floc from the bottom of that tank, or
what there is, which the report counts as discarded. One load too many leaves too few microbes for the waste.

To retry a storm, choose a shift on the reports page and press `b`. The practice that you leave becomes
the last try. As you finish its shifts again, their reports give both tries' figures and settings, and
the page sums them up. On the trends page, `c` charts your readings less the last try's, with more above
a zero line and less below it. That takes the daily rhythm away, and leaves what your turns did.

## What's proved
**The ledger**
- No microbes appear or vanish. The tanks hold what they started with, plus the recorded growth,
  less the recorded decay, discard and overflow, to the gram. No tank or layer holds less than nothing.
- Each gram goes under the right entry. Discard is what the discard pump and the tanker took, overflow
  is what crossed the rim, decay is what died in both tanks, and growth is the rest. That growth matches
  the waste eaten is only tested.
- Floc decays at 6% a day in the settling tank, and microbes at one to three times that in the aeration
  tank, to the nearest gram a minute. How that pace follows the oxygen is only tested.

**Settling**
- The sinking speed of floc, which is clumped microbes, never rises with crowding.
- Between two layers, floc sinks at the speed of the more crowded one, while the water carries it up or
  down. So a more crowded layer never sends down a greater share of its floc, give or take a gram, and
  never lets more in from above.
- Floc goes over the rim only when the rising water is faster than the top layer sinks, and it goes
  at the difference between those speeds, rounded down to a gram a minute. So some does go, if that
  layer has at least 300 mg/L. The same holds for specks, the microbes that haven't clumped, at their
  own speed.
- A layer counts as outrun just when it's above the feed and the water rises faster than its floc
  sinks. That the arrows are drawn in those layers is only tested.

**The controls**
- A pump that's off discards or returns no microbes. Each pump takes from the floor the sludge that's
  in the water it's set to move, give or take a gram a minute.
- The aeration tank gets the air that's set, and the water and the waste that the town sends.
- Microbes leave the aeration tank in proportion to the water that flows through it. It gets back just
  what the return pump takes. How many reach the settling tank as floc, and how many as specks, is only
  tested.
- A turn moves just that control, by one notch, and stops at its ends. It changes nothing in the tanks
  until time passes.
- A beat of the clock changes nothing while the plant is paused or a dialog is open. Otherwise it
  moves the plant's clock on by the speed's minutes, and leaves the controls alone.

**The tanker**
- It comes in the next minute if a call is waiting, and never otherwise. That nothing but `t` makes a
  call is only tested.
- It comes at most once a shift, and each report records whether it came.
- A call is taken unless the tanker has come in that shift, and changes nothing else until time passes.
- It loads after all else in its minute. It takes 200 kg of floc from the settling tank, or all the floc
  if there's less, and none from a layer while a lower one has any. It takes no specks and no water, and
  uses no power. The load goes under discarded, on the report that has that minute.

**The reports**
- Each shift report's books balance. It opens with what the one before closed with, and the latest
  closes with what's in the tanks. Each of the reports' four entries adds up to the plant's.
- Every minute is in one 8-hour shift, and running the plant never changes a report that's been filed.
- Each minute adds its outflow, the waste in that outflow, its power and its budget to its shift's
  report, which also keeps the lowest and highest settings that the plant ran with.
- The power budget is 8 kW, plus 0.35 kWh a kilogram of waste, plus 0.04 kWh a m³, to within 2 W.
- The verdict follows from the report's clarity, waste and power. A shift is cloudy exactly when its
  outflow averaged more than 30 mg/L of microbes.

**Going back**
- The tanks, and the grams of microbes in every report, are those of a new plant that has run with the
  same weather, and the same settings and tankers at each minute, however often you've gone back.
- Going back puts you at the start of the chosen shift, paused, with the controls as they were set for
  its first minute and the tanker ready. Just the earlier reports are left, each with the grams that it
  had. That their other figures and the trends come back too is only tested.
- The practice that you left becomes the last try, whole, unless no minute has run since you last went
  back, when the last try stays. Running the plant, turning the controls and calling the tanker never
  change it. Picking its reports to compare, replaying it for its readings, and working out the
  differences are only tested.

**The forecast**
- A storm stays in the forecast until it's over, and no rain comes before it. At its height, a shower
  adds 160 m³/h, a storm 320 and a cloudburst 400. Rain never begins on the day after a holiday.
- The first storm never comes and goes overnight, between 17:00 and 11:00. That one that's due then
  comes six hours earlier, and that other weather stays put, is only tested.
- A holiday comes when it's forecast, with 30% of the usual waste, and the day after has 118%.
  Rain adds 60 g of waste a m³ for its first three hours, and otherwise leaves the waste as it is.

**The coach**
- It speaks of rain only when some is falling or under two days off, and never calls it dry in the rain.
  It speaks of a holiday only from the day before to the day after. That it warns you in time, and of
  the rain that matters, is only tested.
- It never asks for less air until the plant has run 15 minutes with no more air than is set now, counting
  those before the opening as 50%. It says to give the oxygen time only when one of those minutes had more.
- It says to go back or start again exactly when under 3 kg of microbes are left, and teaches the recovery
  exactly from there to just under 100 kg.
- In a recovery it asks only for less discard, more return or more air. It doesn't stop asking while
  the discard pump is on, or the return pump or the air is off. That its advice works is only tested.

**The trends**
- The scale that's worked out for a chart of readings takes in all of its columns, and all of the gauge's
  usual scale. That it moves no farther than it must, and that the label and the bars follow it, is only
  tested. So are the scales of the differences.

The proofs say what a turn, a call or a minute does to the figures. That the plant gets just the turns and
calls that you made is only tested, as are the words and the screen. The proofs take the tanks' sizes, the
sinking speeds and the town's usual sewage from the code, so tests check those against amounts worked by hand.

## What's only tested
- How fast microbes eat and grow, how many fail to clump, and the levels of oxygen and waste.
- The power that each control draws, the clarity in centimeters, and the rounded average of the waste.
- The forecast's wording, the keys, and all that's drawn on the screen, with its arrows and red gauges.
- That Tab goes round the pages and draws each one whole, and that no message about a bug comes up, after
  generated keys, waits and changes of the window's size, with a last try and without one.
- That `t` calls the tanker on just the tanks' page and the trends page, with no dialog open, and that
  both pages show the key and whether it's ready, called or gone. That the words about it fit in 80 by 24.
- That no single key loses a finished shift or a last try, but for Ctrl-C, a `y` that answers a question, and
  `q` in a window that's too small.
- That speeds, pauses and pages don't change the result.
- That both tries, with their trends and the compared shifts, match a model that never goes back, on
  generated turns, calls for the tanker, waits and goings back.
- That going back after a year takes under two seconds, even with a turn every minute.
- That attention pays. A trainee who follows the coach, at one notch every quarter of an hour, meets
  the permit for five weeks on generated seeds, and for a year on two. A slower one can miss it.
  One who pauses every hour to do all that it asks meets the permit for the first week of seed 1.
  `slow/every_storm.stet` coaches the plant through each of the 7,629 storms that the first 32 days
  can bring, though not through every sequence of them.
- That neglect doesn't. A plant that's left alone breaks its permit after each of the first two
  holidays, and in the first storm. Many later storms do it no harm.
- That every first storm clouds the river if the plant is left alone, and doesn't if the trainee
  follows the coach, or only raises the return pump to 240 m³/h an hour ahead. The tests play each one.
- That the recovery works. From 20 kg up, on generated seeds, times and settings, a trainee who follows
  the coach has 3,000 kg and a shift that meets the permit within 28 days.

## What's checked as it runs
Sums and indexes are checked for overflow, and so are the ranges of the flows and levels. A check that
fails is a panic, and the proofs say nothing about that case.

The sums and indexes that lay out the trends and size their bars are proved never to fail, at any size of
window. Those that work out the readings and the differences to chart are only checked.
