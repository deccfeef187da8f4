# Reviews

## 2027-01-09, after the mint (e66fbe2)

One small bug, in the layout. I saw no lost data, panic or wrong score, and no proved rule broken.

### Bug

**On a small phone on its side, the tilt buttons cover the dashboard.**

- Input: on a touch screen of 568 by 320, tap Fly!
- Right answer: no button overlaps the dashboard. README.md says so of the same phone upright, 320 by 568, and the ticket asks it of a larger phone either way up.
- What it did: ← lies over the word "Pressure", and → over the start of "Lemonade", both for the full height of the letters. The figures and bars can still be read. At 640 by 360 nothing overlaps.

### For the owner to decide

README.md names the first three, and they look deliberate.

1. **The mint can be used up for nothing, at the end of a long hop.** Fly Breakfast by the autopilot's keys to 0:23.5, where it has 4.2 bar and Fizz left 0%, and press S. It still has 4.2 bar, and the mint is Used. The mint falls short of both a bar and the gauge's end for 17% of the autopilot's time in the air on Breakfast, and 11% on Midnight snack. That follows the spec, since no gas is made. But it's the moment that the ticket wants the mint for, and the menu says "Drop the mint for 1 bar". Should the menu say that it needs fizz, or should a flat drink keep the mint?
2. **On other keyboard layouts, the letters that the page names don't do what it says.** Should they?
   - Dvorak: S does nothing, and O drops the mint.
   - Colemak: S tilts right. The key in S's usual place is R, which costs a spill. Only ↓ drops the mint.
   - Russian: the keys marked R and M do nothing, in flight or in a pause, though the advice says "press R". The one marked S works, and so do the buttons.
3. **With Ctrl held, ↓ doesn't drop the mint,** though the ticket says "whatever other keys are held". Nor does the number pad's ↓.
4. **Pause takes no tap while another finger holds Cap,** so the player has to let go first. Mint does take one.

### What I tried

In Chromium, on the built site:

- All three routes and a shared one, flown by key presses to their results and records. Saving the picture twice, and just before Next.
- The mint before the start, in flight, in a pause, after the finish, by touch, and with Caps Lock.
- Escape pressed quickly, a tap outside the pause, and a flight of 12 minutes and 123 spills, which didn't slow down.
- 21 odd links, with bad escapes, huge numbers, another order and 900 KB of text. Each opened a lawful route or was refused.
- Two tabs editing and flying one layout. A full storage, a blocked one and a clipboard that refuses, each of which the page reports.
- The dashboard and buttons on 15 sizes of screen.

On the rules, by tests that I didn't keep:

- 11,669 drops, over the allowed places with both drafts on. Each bottle that ended upright on its coaster landed. Of 381 that fell over on it, the advised key stood up all but two, which it tipped off the end of a shelf.
- 23,000 flights by random keys. In 3,000 of them no bottle got inside a solid or failed to settle, and in the rest none burst without the speed for it.
- Three hard layouts, flown by the autopilot with waypoints added. It finished them all, and went from the bookshelf to the radio shelf in about half of par. From (790, 800) to (790, 1000) it took 9.3 seconds for a par of 9, so some pars are tight.
