# The Hungry Treatment Tank

This is a practice wastewater plant for trainee operators, and it runs in a terminal. Microbes eat the
town's waste in a bubbling tank, then clump into floc and sink in a settling tank to be pumped back. You
set the air, the return pump and the discard pump through storms and holiday weekends. The lesson is how
slowly a plant answers: the oxygen takes minutes, the sludge takes hours, and the population takes days.

## Running it

    stet build
    tmp/main

It needs a UTF-8 terminal of at least 80 by 24, and opens with a briefing. For other weather, run
`tmp/main --seed 7`. The same seed always brings the same storms.

| Key | What it does |
|-|-|
| ↑ ↓ and ← → | Choose a control, and turn it by a notch |
| a A, r R, d D | Lower or raise the air, the return pump or the discard pump |
| t | Call the sludge tanker |
| Tab | Go round the pages: the live tanks, the trends (z zooms) and the shift reports |
| b | On the reports page, go back to the start of the chosen shift |
| c | On the trends page, switch between the readings and the differences from the last try |
| Space, + (or =) and - | Pause, and change the speed |
| n, ? and q | Start again, show the briefing, and quit |

The controls and the tanker work on the tanks' page and the trends page. Nothing is saved, so `q` asks
first if you have a finished shift or a last try. Ctrl-C never asks.

## A first lesson
This takes about a minute. You'll work the same shift twice, the second time with half the air.

1. Run `tmp/main`, and press Enter to take the shift. Watch the tanks until the clock passes 14:00, which
   takes 24 seconds.
2. Press Tab twice for the reports, and Home to choose the first. "Day 1 Mon morning" was `good`.
3. Press `b` and then `y`. You're back at 06:00, and the plant is paused.
4. Press `a` five times to turn the air down to 25%, Tab for the trends, and Space to carry on.
   The oxygen falls at once, but the waste takes hours to follow it:

   | Time | Oxygen | Waste out | Clarity |
   |-|-|-|-|
   | 06:00 | 4.4 mg/L | 8 mg/L | 160 cm |
   | 07:00 | 0.9 mg/L, in red | 9 mg/L | 152 cm |
   | 10:00 | 0.3 mg/L, in red | 28 mg/L, in red | 100 cm |

5. When the clock passes 14:00 again, press Space and Tab. The report says that the shift was `dirty`, with
   27 mg/L of waste and 140 kWh of power. Below that is your last try, with 16 mg/L and 240 kWh. You saved
   power, and fouled the river.
6. Press `q` and then `y` to quit.

## Running the plant
Each 8-hour shift gets a report of its water clarity, waste, power and microbes lost over the rim.
It meets the permit if all its water, mixed together, has at least 60 cm of clarity and at most
25 mg/L of waste. So a short spill over the rim can fail a shift whose gauge was mostly clear.

A coach suggests what to do next. It puts the permit before the power budget, so try to beat its bill.
If you wash out nearly all the microbes, it teaches you to grow them back, as long as 3 kg are left.

When rain is near and the settling tank is full, press `t` for the tanker. There's one a shift, and a call
can't be cancelled. At the end of the next minute it takes 200 kg of floc from the bottom of that tank, or
what there is. The report counts that as discarded, even if the discard pump is off. One load too many
leaves too few microbes for the waste.

To retry a storm, go back to any finished shift. The practice that you leave becomes the last try. As you
finish its shifts again, their reports give both tries' figures and settings, and the page sums them up. On
the trends page, `c` charts your readings less the last try's, with more above a zero line and less below
it. That takes the daily rhythm away, and leaves what your turns did. A chart's scale moves out for as long
as an upset is in view, so read its label before you compare bars.

## What's proved
`stet prove` shows that these hold for any seed and any settings.

- **The ledger.** No microbes appear or vanish. The tanks hold what they started with, plus the recorded
  growth, less the recorded decay, discard and overflow, to the gram. Those three are just what died, what
  the discard pump and the tanker took, and what crossed the rim.
- **Settling.** More crowded floc never sinks faster. Microbes go over the rim only when the rising water
  outruns them, and floc does go then if the top layer has at least 300 mg/L.
- **The controls.** A turn moves one control by one notch, and stops at its ends. Each pump takes the sludge
  in the water that it moves, give or take a gram a minute, and none when it's off. A beat of the clock
  changes nothing while the plant is paused.
- **The tanker.** It comes only when a call is waiting, and at most once a shift. It takes 200 kg of floc
  from the bottom up, or all that there is.
- **The reports.** Each one balances, opens with what the one before closed with, and never changes as the
  plant runs on. Its verdict follows from its clarity, waste and power.
- **Going back.** The tanks, and the grams in every report, are those of a new plant with the same weather,
  settings and tankers. Running, turning and calling in the new try never change the last one.
- **The weather.** The next storm or holiday stays the next until it's over, and brings the rain or the
  waste that its kind promises.
- **The coach.** It gives up exactly when under 3 kg are left. It asks for less air only after 15 minutes
  with no more than is set now, and never asks for less return in the rain.
- **The trends.** The scale that's worked out for a chart of readings takes in all of its columns.

The proofs take the tanks' sizes, the sinking speeds and the town's usual sewage from the code. Sums, indexes
and ranges are checked as the program runs, and the proofs say nothing about a run in which one fails.

## What's only tested
`stet test --scripts` tries these on examples and generated inputs.

- **The model.** Tests cover how microbes eat, grow and clump, the oxygen, the waste, the clarity and the
  power that's drawn, and the figures that the proofs take from the code.
- **The screen and the keys.** Tests cover all that's drawn or worded, including the forecast, the comparison
  of two tries and the lesson above. They check that the plant gets just the turns and calls that you made,
  at any speed, and that `q`, `n` and `b` ask before you lose a finished shift.
- **Going back.** The trends and the reports' other figures come back too, within two seconds after a year.
- **Attention pays.** A plant that's left alone misses the permit in every first storm, and after the first
  two holidays. A trainee who follows the coach at a notch every 15 minutes meets it for five weeks on
  generated seeds, and for a year on two. `slow/every_storm.stet`, which is run by hand, coaches the plant
  through each storm that the first 32 days can bring.
- **The recovery works.** From 20 kg up, following the coach brings back 3,000 kg within 28 days.

NOTES.md has the plant's other rules, and AGENTS.md has a map of the code.
