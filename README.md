# The Hungry Treatment Tank

A practice wastewater plant for the terminal. Microbes eat the town's waste in a bubbling tank, then
sink in a settling tank to be pumped back. You set the air, the return pump and the discard pump,
through storms and holiday weekends, and learn how slowly the plant answers: oxygen in minutes, the
sludge in hours, and the population in days.

    stet build
    tmp/main
    tmp/main --seed 7    # other weather; the same seed always brings the same storms

It needs a UTF-8 terminal of at least 80 by 24, and opens with a briefing.

| Key | What it does |
|-|-|
| ↑ ↓ and ← → | Choose a control, and set it |
| a A, r R, d D | Lower or raise the air, the return pump or the discard pump |
| Tab | Go round the pages: the live tanks, the trends (z zooms) and the shift reports |
| Space, + and - | Pause, and change the speed |
| n, ? and q | Start again, show the briefing, and quit |

Each 8-hour shift gets a report of its water clarity, waste, power and microbes lost over the rim.
It meets the permit if it averages at least 60 cm of clarity and at most 25 mg/L of waste. A coach
suggests what to do next. The coach is safe more than thrifty, so try to beat its power bill.

For a first lesson, press `a` five times, then Tab, and watch how long the oxygen, the waste and the
clarity each take to notice.

## What's proved
- No microbes appear or vanish. The tanks hold what they started with, plus the recorded growth,
  less the recorded decay, discard and overflow, to the gram. No tank or layer holds less than nothing.
- The sinking speed of floc, which is clumped microbes, never rises with crowding.
- Floc goes over the rim only when the rising water is faster than the top layer sinks, and then some
  does go, if that layer has at least 300 mg/L. The same holds for loose specks at their own speed.
- Each shift report's books balance. It opens with what the one before closed with, and the latest
  closes with what's in the tanks. The reports' losses over the rim add up to the plant's.
- A pump that's off discards or returns no microbes.
- A beat of the clock changes nothing while the plant is paused or a dialog is open.

## What's only tested
- The amounts: how fast microbes eat, grow, decay and pass from layer to layer, and the levels of
  oxygen and waste.
- A report's clarity, waste, power and verdict, and all that's drawn on the screen.
- That the speed doesn't change the result, and that the weather follows the forecast.
- That attention pays. For six seeds, a plant that's left alone breaks its permit in the first storm
  and after the first holiday, and one that follows the coach meets it for a fortnight.

Sums and indexes are checked for overflow as the program runs.
