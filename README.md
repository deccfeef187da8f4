# The Lemonade Lander

This is a game in which you fly a soda bottle round a kitchen, and try to land it on every coaster. Rocking the bottle builds the pressure that you need, and also spoils your aim. Each coaster pours a different drink. All that you spray stays on the walls, as a picture that you can save at the end.

## Running it

The game is a web page that draws on a 2D canvas, and it's written in Stet. With Stet and Node 22.15 or later installed, run this in the project's folder, and open http://127.0.0.1:8080.

    stet run --watch

## A first flight

1. Breakfast is already chosen in the menu, so press **Fly!**
2. Press ← and → in turn, about eight times each, until Pressure reads 4.0 bar. That's called *waggling*.
3. Let go for a second, so that the bottle stands still.
4. Hold Space for half a second. The bottle hops up on a jet of lemonade.
5. Leave the keys alone. The bottle comes down on its coaster, and is refilled to 400 ml at 0.3 bar.

Now waggle again, and make for a bubbling coaster with short bursts of Space, steering with ← and →. The line of advice over the kitchen says what to do next.

## The rules

A rule that's marked *(proved)* has a proof, as [What is proved](#what-is-proved) explains. The others are only tested.

### Keys and buttons

| Keys | What they do |
|-|-|
| ← and →, or A and D | Tilt the bottle. Waggling them shakes the drink. |
| Space, ↑ or W | Lift the cap, which spends pressure and drink. |
| ↓ or S | Drop the mint. |
| R | Take a new bottle, which counts as a spill. |
| Esc | Pause. |
| M | Turn the sound on or off. |

- The keys that tilt and lift the cap are the *flying keys*, and the first of them to be pressed starts the clock.
- With Ctrl, Alt or ⌘, a flying key or a mint's key is left to the browser, so Ctrl+S and Ctrl+↓ don't spend the mint.
- Holding ↓, S, R, Esc or M down does no more than pressing it once.
- R and M work in a pause too. There M leaves the game paused, and R does just what the New bottle button does, which is nothing before the clock starts or while a new bottle is on its way.
- However you leave the page or hide it, a flight that's still there when you return is paused where you left it, with no key or finger held. If the browser loads the page afresh, you get the menu.
- A touch screen gets four buttons in place of the keys. The results appear where those were, so their buttons take no taps or clicks for the first second.
- One tap on Sound or Pause works once, whatever other fingers are down, and presses nothing that comes up under it. The pause's own buttons need the other fingers lifted.
- **Silence** *(proved)*. With the sound off, a tick of the flight starts no sound and never turns the hiss up.

### The drink

The game moves in ticks, 120 to a second. Drink, dissolved gas and free gas are counted in whole units, so that rounding can't make or lose any.

- **The nozzle** *(proved)*. With the cap lifted and any pressure, whatever lies against the nozzle comes out. If that's drink, only drink and the gas that's dissolved in it come out. If it's gas, only gas does, which is called a *sigh*. With the cap shut, nothing comes out.
- **Thrust** *(proved)*. A jet of drink has the full speed for its pressure. It has the full thrust too, except for the last drops. Gas has at most a tenth of that thrust. There's no thrust without spending something, and letting something out never raises the pressure.
- **Shaking** *(proved)*. Shaking only frees gas that was still dissolved, unit for unit, at the drink's own rate. It stops when that gas runs out or the pressure reaches the drink's limit, which is never passed. Only shaking and the mint free any.
- **The total** *(proved)*. The total of drink and gas never grows between refills, and nothing vanishes. Each is still in the bottle or came out of the nozzle, unless the bottle burst and lost everything.
- **Refills** *(proved)*. A refill is a full bottle of the coaster's drink. It comes only from resting on that coaster, or as the new bottle after a spill.
- **Fizz** *(proved)*. No two drinks have the same amount of gas, free it at the same rate, or have the same limit.
- The pressure gauge ends at the drink's limit. Whole units can stop a millibar short of it, and readings round down, so cherryade's 4.4 bar may read 4.3.
- The gauge's mark is the least pressure at which a jet of drink holds the bottle up. A refill starts at low pressure, and pressure falls as the drink goes, so a long hop needs some waggling on the way.

### Landing and spilling

The bottle is about 120 units tall, and flies cap down on two straws. *Upright* means standing on those.

- **Landing** *(proved)*. A landing counts only when the bottle rests upright for 0.4 seconds on end with the cap shut, so any stir starts that wait again. It has to be supported, all but still and within 5.7 degrees of vertical, with its middle over the coaster. Such a rest always does count, unless the bottle bursts or has been spilled. On a coaster that's been visited it's a refill, unless the bottle is still full from there.
- **Support** *(proved)*. Only something underneath supports the bottle, so a wall or a ceiling is never landed on. Support lasts at most eight ticks after the last touch, and a new bottle starts out with it.
- **Finishing** *(proved)*. No coaster counts twice, and a flight is finished exactly when it has been to them all, in any order.
- **Spills** *(proved)*. A bottle that's being flown bursts exactly when a bump is too hard. It's given up as flat only when it has nothing left to fly on and has lain still for 2.5 seconds. Each counts as one spill.
- After a spill, a new bottle is set out on your last coaster. Until then the keys do nothing, and the cap stays shut.
- Furniture and clutter with a dark outline are solid where they're drawn, to within 12 units. Only the speed straight into a surface makes a bump, so an upright skid stops on its tacky feet, and can land.
- A tilt key picks up a fallen bottle, unless it's wedged. A wedged bottle is never given up for you, unless it's gone flat.
- **Being stuck** *(proved)*. A bottle is *fallen* when it leans more than 28.6 degrees. From 3 seconds after it first lies like that on something, the advice offers a new one, whatever the keys, until it's up or spilled. The offer can give way only for 1.25 seconds after a sigh. No other bottle is called stuck.
- That offer asks "Stuck?", unless the advice about having nothing left to fly on comes first. A bottle that jams without falling gets no "Stuck?", though R still gets it out.

### The mint

- **One mint** *(proved)*. Each new flight has one, on every route. No tick, refill or new bottle uses it or brings it back, and the autopilot never drops it. Dropping it while a bottle is being flown always uses it, even if the gauge is full or the drink flat. Before the clock starts, in a pause, while a new bottle is on its way and after the finish, dropping it changes nothing.
- **The jump** *(proved)*. The mint raises the pressure at once by exactly 1 bar, if there's the fizz and the room for that. It makes no gas, and only frees what's dissolved. So it stops where that runs out or at the drink's limit, and may add nothing. It changes nothing else in the flight or the kitchen.
- It works in the air or on the ground, any way up, and whatever other keys are held. A press that does nothing isn't saved up for later.
- The dashboard shows it as Ready or Used, and Fizz left falls as if the jump had been waggled up.
- It costs no lemon, and the flight counts for records as any other does.
- For half a second after a pause ends, a touch that starts on Mint does nothing, so a double tap on Carry on doesn't spend it. A mouse on the Mint button waits the same half second as a finger. ↓, S and the three flying buttons work at once.

### Stains, lemons and records

- **Stains** *(proved)*. All the drink that's sprayed or burst out is in the air or has become a stain, and the flight keeps every stain.
- Stains cover the faces of furniture and clutter, but never their dark outer outlines, on the screen or in the saved picture.
- A picture that hasn't been saved is gone after Again, Next, Menu or a reload.
- **Lemons** *(proved)*. Only a finished flight has a score, with that flight's time and spills. It earns a lemon for finishing, one for no spills and one for beating the route's par.
- The browser keeps your best time and your most lemons as the route's *record*.
- **Records** *(proved)*. A score never makes a record worse, or better than what was flown, and leaves the other records alone. Each built-in route has a record of its own. Any other record belongs to an exact *layout*, which is its drinks, their places and its two switches. So changing My route loses none, and a shared route that's laid out alike has the same record.

### Your own route

There are three built-in routes, and one that you lay out, called My route.

- Press Edit in the menu, choose a drink, and click or tap where its coaster goes. Or move the cross with the arrow keys, more finely with Shift, and press Enter or Space. The editor marks the allowed places for the chosen drink.
- Two switches add Teatime's steam and Midnight snack's breeze, and the light is Breakfast's.
- The bottle starts on the lemonade, which at first is alone at (430, 1000). It takes a second coaster to fly.
- A place is *allowed* when its x is a multiple of 5, and it's on top of furniture, a shelf or the floor that reaches 62 units to each side. Nothing solid may be inside the space above it, 124 wide and 150 high, though it may touch that space. Every other drink's coaster on that top has to be at least 200 away.
- **Coasters** *(proved)*. Each coaster is at an allowed place and has a drink of its own, and the first is lemonade. That holds for every route, whether it's built in, laid out, kept or linked.
- **Placing** *(proved)*. A coaster goes to the allowed place that's nearest the aim, and of equals to the leftmost and then the highest. If that's over 200 units away, nothing changes. Placing a drink again moves its coaster, and the lemonade can't be removed. Placing or removing a coaster leaves the others and the switches alone.
- Par is 5 seconds for each landing, plus the shortest trip divided by 60, rounded up. That trip goes in straight lines from lemonade to every other coaster, in the best order, and doesn't return. Lemonade alone has no par.
- A layout has no Next, and the autopilot, which flies the built-in routes behind the menu, doesn't fly it. The advice calls all of the floor "the floor", even under the table.
- Every change is kept at once, and all of a browser's tabs have the same My route. A flight keeps the layout that it began with, and so do Again and Start again.
- A kept route that can't be read, or breaks these rules, goes back to how it was at first. The records stay.

### Links

- Once this browser has finished a layout, the menu and the results show its link, and offer Copy link. The whole route is in the link's *code*, which is the part after the `#`, and no record is.
- **Codes** *(proved)*. A layout has a code to share just when it has a record. A code opens exactly the layout that it was written from. No code opens a route that breaks the rules or has only one coaster.
- Opening a link adds Shared route to the menu, for as long as the link is the page's address. It can be flown, and never changes My route. It can't be edited, so Edit is disabled while it's chosen.
- A link that's unreadable, cut short or not a route that could be laid out and flown gets "That link isn't a route.", and Breakfast.

## Limits

- Stet's pages are experimental, and this one has only been tried in Chromium.
- Letting go of a key while ⌘ is held hasn't been tried on a Mac.
- The letters that the page names suit a US keyboard. The arrows, Space and the buttons work on any.
- The number pad doesn't drop the mint, and one that's dropped just before a refill is wasted.
- Pointers to coasters can cover each other, or lie under a touch button.
- If something outside the game damages one saved record, all the records start afresh.
- In a high-contrast theme, the dashboard has its figures but no bars.

## How it's checked

    stet prove            # proves the claims
    stet test --scripts   # runs the tests, in ten minutes or so

The tests need Chromium, and the scripts need Python 3.10 or later.

### What is proved

Each rule that's marked *(proved)* holds on every route, for every tick and whatever the keys. The page can change a flight only by moving it on by a tick, by dropping the mint, by giving up the bottle or by starting again.

The proofs don't rule out a step that stops with an error or never ends. Most sums and indexes are proved to fit, and the rest are checked as the game runs. That a flight has a second coaster is checked as it starts.

Some proved rules rest on a job that's only tested:

| Rule | The job that's only tested |
|-|-|
| Silence | Keeping all else quiet, and letting the hiss die away |
| The nozzle | Working out whether drink or gas lies there |
| Thrust | Turning it into motion |
| Shaking | Working out how hard the keys shake the drink |
| Support | Finding the bottle's parts, and having the top of a solid support it |
| Spills | Measuring the bump, and judging what's left to fly on |
| Being stuck | Wording the rest of the advice, and noting the time of a sigh |
| Stains | Bringing each drop down, in the right place and the right color |
| Lemons | Working out a layout's par, which is tested against every order of its coasters |
| Coasters | Listing the surfaces that can take one, and the kitchen's measurements |
| Placing | Measuring the distance to a place |
| Codes | Refusing a code that's cut short |

### What is only tested

The proofs are about the rules. That the page gives them the right keys and clicks, runs them at the right pace, and shows and saves their answers is only tested. So are the unmarked rules above, and these things besides.

- **Flying.** Waggling builds pressure without toppling the bottle. Sloshing turns it in the air, and can uncover the nozzle. Its middle never gets into anything solid, and the hardest bump decides a burst, whatever else it's touching. A bottle that can't reach the gauge's mark has nothing left to fly on.
- **Routes.** The autopilot, which has only the flying keys, finishes each built-in route under par with no spills, and on the same tick as before there was a mint. Its keys for Breakfast finish a layout of those coasters on the same tick too. A bottle can start, be waggled and be refilled at every allowed place, with both drafts on.
- **The canvas.** The drink that's drawn covers the nozzle just when drink would come out, leaving aside the moments when its surface is within six pixels of the neck. The cap is drawn as the rules have it. The gauge over the bottle is as long as the pressure, and green only when that's enough to hover. The landing ring fills with the rest, and a warning shows before a bursting speed.
- **Outlines and the picture.** The tests compare the drawn outlines with the solids, and look for each outline with the whole kitchen painted over. They read pixels from the saved picture, and its caption before that's drawn. The kitchen and its stains come back after the browser's graphics are reset.
- **Keys and the pace.** The tests fly whole routes by key presses, with a spill and without, and read back the gauges, the advice and the records. They fly the first flight above, hold keys through a pause and a spill, and press the key in S's place on Colemak and Dvorak keyboards. A frame counts for a tenth of a second at most, and the autopilot keeps still if the browser asks for reduced motion.
- **Pausing and sound.** The tests end a pause in each way, and tap Sound and Pause with up to four other fingers down. They leave a flight by Back and Forward, another address and another tab. They measure what reaches the speakers, which is nothing with the sound off or in a pause, and otherwise the jet.
- **Small screens.** The touch buttons and the dashboard are in sight without overlapping, and the pause shows its whole width, though it may scroll down. That's on touch screens of 320 by 568, 360 by 720, 375 by 667 and 390 by 800, either way up, and some others.
- **The editor and links.** Routes are laid out by clicks, by taps and by keys alone, in two tabs at once and with a full storage. A link is copied, and then opened and finished in another browser. If the browser refuses to copy it, the page says so.

### What is neither

Nobody has listened to the game, or measured how hard it is for a person. The pace was tuned by giving the autopilot slow reactions. Nothing shows that every layout can be finished, or under its par. No test tells one sound from another, or reads the colors of the dashboard's bars.

## Where things are

These paths are under site/src.

| Path | What's there |
|-|-|
| rules/ | The game itself, with no vars or views. Begin with contents.stet, bottle.stet and flight.stet, which hold most of the claims. world.stet carries them to the tick that the page calls. |
| rules/standing.stet, past.stet | Which coaster the bottle is on, and what the claims say about earlier ticks |
| rules/spots.stet, layout.stet, air.stet, par.stet, codes.stet | The rules for a route of your own |
| app.stet, views/ | The page, with its menu, editor, gauges, pause and results |
| game.stet | The screen that's showing, and its flight |
| frames.stet, painting.stet, art/, audio.stet | The frame loop, the stained picture, the drawings and the sounds |
| keyboard.stet, input.stet, mint_button.stet | Where each key goes, what's held down, and Mint's half second |
| choice.stet, link.stet, editing.stet | The route that's chosen, the link that was opened, and the editor's state |
| my_route.stet, records.stet | The layout and the records that the browser keeps |
| *.tests | The page's tests, with a file for each subject. The rules' tests are in rules/. |
| helpers/ | What the page's tests share. twin.tests plays the page beside a world of its own, and png_reader.tests decodes the saved picture. |

The scripts in the project's test/ folder each drive a Chromium of their own. A page test can't reset the graphics, paint on the canvas, hear, change the keyboard's layout, refuse to copy, or come back to a page that the browser has kept.

The page uses Stet's look, icons, dialog and shortcuts. It leaves out toasts, since the advice is one line that follows the flight and not a pile of notices. What the editor and Copy link say stays beside their controls, where it can't cover the kitchen. It leaves out zoomable too, since editing shows the whole kitchen, and its clicks and arrow keys are needed for placing. The flying keys don't go through shortcuts, which reports a press but not a release. Nor do the mint's, which go by their place on the keyboard and work with Shift held, as those do.
