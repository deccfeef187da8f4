# Reviews

## 2027-01-09, after the mint (e66fbe2)

One small bug, in the layout. I saw no lost data, panic or wrong score, and no proved rule broken.

### Bug

**On a small phone on its side, the tilt buttons cover the dashboard.**

- Input: on a touch screen of 568 by 320, tap Fly!
- Right answer: no button overlaps the dashboard. README.md says so of the same phone upright, 320 by 568, and the ticket asks it of a larger phone either way up.
- What it did: ← lies over the word "Pressure", and → over the start of "Lemonade", both for the full height of the letters. The figures and bars can still be read. At 640 by 360 nothing overlaps.

### For the owner to decide

README.md names the first three, and they look deliberate.

1. **The mint can be used up for nothing, at the end of a long hop.** Fly Breakfast by the autopilot's keys to 0:23.5, where it has 4.2 bar and Fizz left 0%, and press S. It still has 4.2 bar, and the mint is Used. The mint falls short of both a bar and the gauge's end for 17% of the autopilot's time in the air on Breakfast, and 11% on Midnight snack. That follows the spec, since no gas is made. But it's the moment that the ticket wants the mint for, and the menu says "Drop the mint for 1 bar". Should the menu say that it needs fizz, or should a flat drink keep the mint?
2. **On other keyboard layouts, the letters that the page names don't do what it says.** Should they?
   - Dvorak: S does nothing, and O drops the mint.
   - Colemak: S tilts right. The key in S's usual place is R, which costs a spill. Only ↓ drops the mint.
   - Russian: the keys marked R and M do nothing, in flight or in a pause, though the advice says "press R". The one marked S works, and so do the buttons.
3. **With Ctrl held, ↓ doesn't drop the mint,** though the ticket says "whatever other keys are held". Nor does the number pad's ↓.
4. **Pause takes no tap while another finger holds Cap,** so the player has to let go first. Mint does take one.

### What I tried

In Chromium, on the built site:

- All three routes and a shared one, flown by key presses to their results and records. Saving the picture twice, and just before Next.
- The mint before the start, in flight, in a pause, after the finish, by touch, and with Caps Lock.
- Escape pressed quickly, a tap outside the pause, and a flight of 12 minutes and 123 spills, which didn't slow down.
- 21 odd links, with bad escapes, huge numbers, another order and 900 KB of text. Each opened a lawful route or was refused.
- Two tabs editing and flying one layout. A full storage, a blocked one and a clipboard that refuses, each of which the page reports.
- The dashboard and buttons on 15 sizes of screen.

On the rules, by tests that I didn't keep:

- 11,669 drops, over the allowed places with both drafts on. Each bottle that ended upright on its coaster landed. Of 381 that fell over on it, the advised key stood up all but two, which it tipped off the end of a shelf.
- 23,000 flights by random keys. In 3,000 of them no bottle got inside a solid or failed to settle, and in the rest none burst without the speed for it.
- Three hard layouts, flown by the autopilot with waypoints added. It finished them all, and went from the bookshelf to the radio shelf in about half of par. From (790, 800) to (790, 1000) it took 9.3 seconds for a par of 9, so some pars are tight.

## 2027-01-09, a second look (68b60ba)

Two small bugs, both in how the page takes input. I saw no lost record, panic or wrong score.

### Bugs

**1. On a phone on its side, a double tap on Carry on uses up the mint.**

- Input: on a touch screen of 800 by 390, tap Fly!, hold ← for a moment, and tap Pause. Tap the right end of Carry on, at (620, 254), twice within 0.2 seconds.
- Right answer: the flight carries on with the mint Ready, as it does after one tap. The ticket says that the mint goes "only when I drop it", and both taps were meant for Carry on. A double tap on Edit, which has a Remove button come up under it, removes nothing.
- What it did: the pressure went from 0.5 to 1.5 bar, and the mint was Used for the rest of the flight. It's the same at 667 by 375, 740 by 360 and 844 by 390, where 27 to 70 pixels of Carry on's width lie over Mint. The two don't meet on the five upright phones that I tried.

**2. After the browser's Back and Forward, the flight isn't paused, and a key that was let go is still held.**

- Input: come to the game from another page. Fly Breakfast, waggle up the pressure and hold Space. Go Back, let go of Space, and go Forward.
- Right answer: the flight is paused and the cap is shut, as after leaving the tab. No key is down, and only a key lifts the cap.
- What it did: the flight ran on at once, and the bottle went on spraying, from 382 ml to 262 ml in 3.5 seconds. With no key held, it also runs on in mid-air with no pause.

### For the owner to decide

1. **Stains hide solid clutter.** Fly the first 7.5 seconds of Midnight snack by the autopilot's keys three times, with R between. The top half of the teapot, outline and all, then looks just like the stained wall behind it. A player who retries a hop paints over the very thing that's in the way. Should clutter keep its outline, as the shelves do?
2. **The pointers to coasters hide each other.** At 0:16.5 of the autopilot's Midnight snack, cherryade's covers all but the tip of limeade's on a screen of 1280 by 800. At 800 by 390, it covers blue raspberry's too. There a pointer can also lie under ←, as at 0:03.7.
3. **A refill wipes out a mint that's dropped just before it.** At 0:06.1 of the autopilot's Breakfast, while the advice says "Hold still…", press S. A quarter of a second later the bottle has 0.3 bar, and the mint is Used. That follows the ticket.
4. **One damaged record takes all the others with it,** without a word. With a good record for Teatime and 4 lemons stored for Midnight snack, the menu shows neither, and the next finish starts the records afresh. The old text is kept in the storage, but the page never offers it. I found no way for the game itself to write such a record.
5. **In a high-contrast theme, the dashboard has no bars and no hover mark.** Its figures and the gauge over the bottle still show.

### What I tried

In Chromium, on the built site, with touches and themes emulated:

- Double clicks and taps on Edit and Carry on, on phones either way up and on larger screens.
- Space and Enter held into and out of a pause, and keys after a click on the dashboard or Sound, or after Tab.
- Back from a link in mid-flight, which shows the menu. Back to a page that had missed another tab's record, which kept both records.
- Breakfast at 20, 60, 120 and 240 frames a second, which ended on tick 3202 each time.
- The menu, editor, pause and results on small screens, where they scroll. The dashboard with the longest drink's name on 20 sizes, where only at 320 wide does it touch the next label, by a pixel.
- Dark mode, Midnight snack's saved picture, and links with a query, a file's name, an escape, capitals or a full stop.

On the rules, by a test that I didn't keep: 300 flights by the autopilot with random slips and a mint, which had 194 spills. In all 177 that finished, the soda on the kitchen was exactly what had been sprayed or burst out. Now and then a bottle with nothing left to fly on got just over the hover mark again, as it grew lighter.
