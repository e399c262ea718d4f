# Reviews

## 2027-01-07, at 9271040
**No bug found.**

### What I tried
- The built program on a terminal of 80 by 24: `t` twice and in a dialog, a storm, going back twice, the
  differences past the last try's end, keys in a window that was shrunk over a dialog, quitting, and bad seeds.
- Rule 7, following the coach: 15,000 seeds for 35 days, 1,000 for a year, and 1,000 for 35 days with the
  turns at each other minute of the quarter hour. No shift missed the permit.
- Rule 8: 8,000 plants abused with extreme settings and tankers, some down to 20 kg, and then coached.
  All recovered, the slowest in 17 days.
- 6,480 screens of the three pages at 80 by 24, over two tries of extreme settings, out to Day 640.
  None panicked, or cut a label short.

### For the owner to decide
These all follow the rules as they're written, but each could hurt a trainee.

1. **One tanker can end a practice, with no warning.** On seed 1, turn the return pump off and the discard
   pump to full, and stop discarding at 11:00 on Day 3. At 00:00 on Day 5 there are 172 kg, and the coach
   says "Sludge is piling up in the settling tank. Pump it back faster." A trainee who answers the piling
   sludge with `t` is left with 331 g, and is told to start again. NOTES.md has this as an open question.
2. **The coach says to start again when the plant can still be saved.** On seed 1, with the return pump off
   and the discard pump at full, 3,560 g are left at 12:00 on Day 4. Follow the coach from there, and at
   13:45 it says "Press n to start again", which clears the reports. Yet with the discard pump off and the
   return at 240 m³/h, that plant has 3,000 kg on Day 20. One with 1,843 g recovers too. The coach doesn't
   mention `b`, which would keep the earlier reports.
3. **Going back twice can drop a long last try, and the question doesn't say so.** Run to Day 30, go back to
   Day 3's morning, let one beat pass, and go back one shift more. The 27 days are gone from the comparison,
   and just one shift can be compared.
4. **A trainee who's a little slower than promised misses the permit.** Over 35 days on seeds 1 to 200,
   following the coach at a notch every 20 minutes fails on no seed, every 24 on 44, and every 30 on 118.
   Seed 1 is `dirty` on Day 9's morning. At the usual speed, 30 minutes is a key every 1.5 seconds, and
   nothing on the screen says to slow the plant down.

I also tried NOTES.md's other open question. Going back drops a call from the shift's first minute, and the
report plainly shows "tanker" for the last try alone, so I saw no harm in it.

### What's called proved
`stet prove` still passed with all of these slips in a scratch copy. I didn't run the tests on them.
- `App.run_beat` and `App.turn` call the tanker unasked. Rule 14's "only when I've called it" is proved of
  one minute and one turn of the practice, and not of the code that asks for those.
- `App.turn` moves the air, whichever control was turned.
- `Plant.run_minute` feeds the settling tank its floc as specks, and its specks as floc.
- `LastTry.keep_up` plays the last try a quarter of an hour ahead of the new one.
- The town's usual waste is a tenth of what it should be.
- The coach thins the sludge for a shower and not for a storm, and never asks for the pump because of rain.

## 2027-01-07, at 98e4631
**No bug found.** I looked where the review above didn't.

### What I tried
- The built program on a terminal: Ctrl-C, Ctrl-Z and `fg`, four signals, pasted text, broken UTF-8, a piped
  output, no input, the first and last seeds, and windows from 1 by 1 to 700 by 200. It always put the
  terminal back, and a signal still printed the tally.
- 20,000 random keys, clicks, drags and turns of the wheel, with resizes and goings back. None panicked, the
  full report was always the chosen shift's, and Tab still went round the pages.
- A scratch build that opens after one year of practice, and after ten. It keeps up 4 h/s, before and after
  going back. Ten years and a last try take about 150 MB.
- Rule 7 for a faster or uneven trainee: a notch every 1, 2, … 15 minutes, and at random gaps of up to 15,
  each for 35 days on 1,000 seeds. No shift missed the permit. The first misses come at a notch every
  18 minutes, as on seed 358.
- Rule 8 on 1,116 plants that were overgrown to as much as 7,100 kg, or left without air for weeks. All
  recovered, the slowest in under 15 days.
- Rule 9 at other settings, on 500 seeds. Any return from 200 to 400 m³/h, an hour ahead, gets through.

### For the owner to decide
None of these breaks a written rule, but each could hurt a trainee.

1. **While the plant is paused, the coach talks a trainee into turning the air off.** On seed 1, pause at the
   opening, and press `a` for as long as it says "There's oxygen to spare". It stops only at 0%, and then says
   "Nothing to change. Give the plant time to answer." By 06:15 the microbes are short of oxygen. A trainee
   who pauses every hour, and does all that it asks, misses the permit on all of seeds 1 to 200 within 35 days.
   Seed 1 is `dirty` on Day 1's evening. Pausing every half hour misses on none.
2. **One slip of the finger loses a whole practice.** `q` is beside `a` and Tab on the keyboard, and quits at
   once, with nothing saved. `n` and `b` lose no more, and both ask first.
3. **On the trends page, `t` calls the tanker with no sign of it.** Pause at the opening, and press Tab and
   `t`, which is beside the return pump's `r`. The screen doesn't change, though 200 kg will now go, and the
   call can't be cancelled. Neither that page's line of keys nor the briefing mentions `t`.
4. **The Microbes chart shows none of a recovery.** On seed 1, turn the return pump off and the discard pump
   to full, and follow the coach from 00:00 on Day 4. By 06:00 on Day 17 the plant has grown from 23 kg to
   3,001 kg, yet the fortnight's chart is one flat line, since its scale begins at 3,000.
