# The Lemonade Lander

Fly a soda bottle round a kitchen, and land it on every coaster. Rocking the bottle builds the pressure that you need, and also spoils your aim. Each coaster pours a different drink, and all that you spray stays on the walls, as a picture that you can save at the end.

It's a web page that draws on a 2D canvas, written in Stet. Stet's pages are experimental, and this one has only been tried in Chromium.

    stet run --watch    # serves it at http://127.0.0.1:8080, and needs Node 22.15 or later
    stet prove          # proves the claims
    stet test           # runs the tests, which need Chromium and take a few minutes

With `--scripts`, the tests also reset a browser's graphics, stain the whole kitchen, measure its sound and go Back and Forward, which needs Python 3.10 or later.

## How to play

| Keys | What they do |
|-|-|
| ← and →, or A and D | Tilt the bottle. Waggle them to shake gas out of the drink and build pressure. |
| Space, ↑ or W | Lift the cap, which spends pressure and drink. |
| ↓ or S | Drop the flight's one mint, which raises the pressure by 1 bar. |
| R | Take a new bottle, which counts as a spill. |
| Esc, M | Pause, and turn the sound on or off. |

R and M work in a pause too. There M leaves the game paused, and R does just what the New bottle button does, which is nothing before the first flying key or while a new bottle is on its way. Holding ↓, S, R, Esc or M down does no more than pressing it once.

However you leave the page or hide it, a flight that's still there when you return is paused where you left it, with no key or finger held. If the browser loads the page afresh, you get the menu.

A touch screen gets four buttons in place of the keys. The results appear where those were, so their buttons take no taps or clicks for the first second. One tap on Sound or Pause works once, whatever other fingers are down, and presses nothing that comes up under it. The pause's own buttons need the other fingers lifted.

- The bottle flies cap down, on two straws. *Upright* means standing on those, and a fallen bottle can be picked up with a tilt key, unless it's wedged.
- Three seconds after the bottle first lies fallen on something, the advice asks "Stuck?" and offers a new bottle. It stays, whatever the keys, until the bottle is up or spilled. Only the advice about a sigh, or about having nothing left to fly on, comes first. A wedged bottle is never given up for you, unless it's gone flat. A bottle that jams without falling gets no "Stuck?", though R still gets it out.
- The mark on the pressure gauge is what a jet of drink takes to hover. Pressure falls as the drink goes, so a long hop needs some waggling on the way.
- To land, rest upright on a coaster for 0.4 seconds, with the cap shut. Any stir starts that wait again. Any order will do. A coaster that you've already visited refills the bottle again, and a refill always starts at low pressure.
- Furniture and clutter with a dark outline are solid where they're drawn, to within 12 units, and hitting them too fast bursts the bottle. For scale, the bottle is about 120 units tall. A burst or a flat bottle is a spill, and a new one is set out on your last coaster. Until then the keys do nothing, and the cap stays shut.
- Stains cover the faces of furniture and clutter, but never their dark outer outlines, on the screen or in the saved picture.
- Only the speed straight into a surface bursts the bottle, so an upright skid stops on its tacky feet, and can land.
- There are three built-in routes, and one that you lay out. Each gives a lemon for finishing, one for no spills and one for beating its par. The browser keeps your best time and your most lemons.
- A picture that hasn't been saved isn't kept. It's gone after Again, Next, Menu or a reload.

## The mint

Each flight has one mint, on every route, and the dashboard shows it as Ready or Used. A refill or a new bottle doesn't bring it back, and a new flight does. It costs no lemon, the flight counts for records as any other does, and the autopilot never drops it.

- The pressure jumps at once by exactly 1 bar, or to the end of its gauge if that's nearer. Fizz left falls as if that had been waggled up. The bottle isn't moved, tilted or sloshed, the cap isn't lifted, and no drink is used.
- **A mint makes no gas.** It frees what's still dissolved, since the total never grows between refills. So if there's too little fizz left for the whole jump, it frees all that there is, and the pressure rises by less, or not at all.
- The end of the gauge is where waggling stops too. Gas comes in whole units and never passes the drink's limit, so that can be a millibar short. Readings round down, so cherryade's 4.4 bar may then read 4.3.
- Once dropped it's used, even if the gauge was full or the drink flat.
- It works in the air or on the ground, any way up, and whatever other keys are held. But as with the flying keys, a press with Ctrl, Alt or ⌘ is left to the browser, so Ctrl+S doesn't spend it.
- Before a flying key has started the clock, in a pause, while a new bottle is on its way and after the finish, a press does nothing, then or later, and the mint is kept.
- For half a second after a pause ends, a touch that starts on Mint does nothing, then or later, so a double tap on Carry on doesn't spend it. A mouse on the Mint button waits the same half second as a finger. ↓, S and the three flying buttons work at once.

## Your own route

Edit, in the menu, lays out My route, and is disabled while Shared route is chosen. Choose a drink, and click or tap where its coaster goes. Or move the cross with the arrow keys, more finely with Shift, and press Enter or Space. Two switches add Teatime's steam and Midnight snack's breeze, and the light is Breakfast's. Every change is kept at once.

- Each drink has one coaster at most, so placing it again moves it. The bottle starts on lemonade, which can't be removed, and at first is alone at (430, 1000). It takes a second coaster to fly.
- A place is *allowed* when its x is a multiple of 5, and it's on top of furniture, a shelf or the floor that reaches 62 units to each side. Nothing solid may be inside the space above it, 124 wide and 150 high, though it may touch that space. Every other drink's coaster on that top has to be at least 200 away. The editor marks the allowed places for the chosen drink.
- A coaster goes to the allowed place that's nearest the click, and of equals to the leftmost and then the highest. If that's over 200 units away, nothing changes.
- Par is 5 seconds for each landing, plus the shortest trip divided by 60, rounded up. That trip goes in straight lines from lemonade to every other coaster, in the best order, and doesn't return. Lemonade alone has no par.
- These routes have no Next, and the autopilot doesn't fly them. The advice calls all of the floor "the floor", even under the table.
- A record belongs to the exact layout: its drinks, their places and the two switches. Changing the layout loses none, and My route and a shared one that are laid out alike have the same record. The built-in routes have their own.
- Once this browser has finished a layout, the menu and the results offer Copy link for it, and show the link. The whole route is in the link, after the `#`, and no record is.
- Opening a link adds Shared route to the menu, for as long as the link is the page's address. It can be flown but not edited, and never changes My route. A link that's unreadable, cut short or not a route that could be laid out and flown gets "That link isn't a route.", and Breakfast.
- A kept route that can't be read, or breaks these rules, goes back to how it was at first. The records stay.
- All of a browser's tabs have the same My route. A flight keeps the layout that it began with, and so do Again and Start again.

## Limits

- A mint that's dropped into a flat drink, or just before a refill, is wasted. Ctrl+↓ and the number pad don't drop it.
- The letters that the page names suit a US keyboard. The arrows, Space and the buttons work on any.
- Letting go of a key while ⌘ is held hasn't been tried on a Mac.
- Pointers to coasters can cover each other, or lie under a touch button.
- If something outside the game damages one saved record, all the records start afresh.
- In a high-contrast theme, the dashboard has its figures but no bars.

## The rules, and how they're checked

Liquid, dissolved gas and free gas are counted in whole units, so that rounding can't make or lose any.

The game moves in ticks, 120 to a second. The page can change a flight only by moving it on by a tick, by dropping the mint, by giving up the bottle or by starting again.

The proofs are about the rules. That the page gives them the right keys and clicks, runs them at the right pace, and shows and saves their answers is only tested, unless a line below says otherwise.

**Proved,** on every route, for every tick and whatever the keys:

- **What lies against the nozzle is what comes out.** With the cap lifted and any pressure, something comes out. If drink is at the nozzle, it's only drink and the gas that's dissolved in it. If gas is, it's only gas. With the cap shut, nothing comes out. Working out which one lies there is only tested.
- **What comes out sets the thrust.** A jet of drink has the full speed for its pressure. It has the full thrust too, except for the last drops. Gas has at most a tenth of that thrust. There's no thrust without spending something, and letting something out never raises the pressure. Turning thrust into motion is only tested.
- **Shaking only frees gas that was still dissolved,** unit for unit, at the drink's own rate. It stops when that gas runs out or the pressure reaches the drink's limit, which is never passed. Only shaking and the mint free any. How hard the keys shake the drink is only tested.
- **The total never grows between refills,** and nothing vanishes. Drink and gas are each still in the bottle or came out of the nozzle, unless the bottle burst and lost everything. A refill is a full bottle of the coaster's drink, and comes only from resting on that coaster, or as the new bottle after a spill.
- **A flight uses one mint at most, and only when it's dropped.** A new flight has one, and no tick, refill or new bottle uses it or brings it back. Dropping it while a bottle is being flown always uses it, and at any other time changes nothing. The page can't drop it in a pause, and the autopilot never does.
- **The mint raises the pressure by exactly 1 bar, if there's the fizz and the room for that.** Otherwise it stops where the dissolved gas runs out or at the drink's limit, so it may add nothing. It only frees dissolved gas, and changes nothing else in the flight or the kitchen.
- **A landing counts only when the bottle rests upright,** for 0.4 seconds on end with the cap shut. It has to be supported, all but still and within 5.7 degrees of vertical, with its middle over the coaster. Such a rest always does count, unless the bottle bursts or has been spilled. On a coaster that's been visited it's a refill, unless the bottle is still full from there.
- **Only something underneath supports the bottle,** so a wall or a ceiling is never landed on. Support lasts at most eight ticks after the last touch, and a new bottle starts out with it. Where the bottle's parts are, and that the top of a solid does support it, are only tested.
- No coaster counts twice, and a flight is finished exactly when it has been to them all.
- A bottle that's being flown bursts exactly when a bump is too hard. It's given up as flat only when it has nothing left to fly on and has lain still for 2.5 seconds. Each counts as one spill. Measuring the bump, and judging what's left to fly on, are only tested.
- Once a bottle has lain fallen for 3 seconds, the advice offers a new one, until it's up or spilled. The offer can give way only for 1.25 seconds after a sigh, which is when gas comes out in place of drink. No other bottle is called stuck. Fallen means leaning more than 28.6 degrees, and the count starts when it first lies like that on something. The rest of the wording, and noting the time of a sigh, are only tested.
- All the drink that's sprayed or burst out is in the air or has become a stain, and the flight keeps every stain. That each drop comes down, where it does and which drink it shows are only tested.

**Also proved:**

- **On every route, each coaster is at an allowed place and has a drink of its own,** and the first is lemonade. That holds whether it's built in, laid out, kept or linked. Which surfaces can take a coaster, and the kitchen's measurements, are only tested. That a flight has a second coaster is checked as it starts.
- A coaster goes to the nearest allowed place within 200 units, with ties settled as above, and if there's none, nothing changes. Measuring the distance to a place is only tested. Placing or removing a coaster leaves the others and the switches alone, and the lemonade can't be removed.
- **The code in a link, which is the part after the `#`, opens exactly the layout that it was written from.** No code opens a route that breaks the rules or has only one coaster. Refusing a code that's cut short is only tested.
- **Two routes have the same record only if they have exactly the same layout,** and then they always do. A built-in route shares its record with no other. A layout has a code to share just when it has a record.
- No two drinks have the same amount of gas, free it at the same rate, or have the same limit to their pressure.
- Only a finished flight has a score, with that flight's time and spills, and the lemons are given as above. Working out a layout's par is only tested, against every order of its coasters.
- Adding a score never makes a record worse, or better than what was flown, and leaves the other records alone.
- With the sound off, a tick of the flight starts no sound and never turns the hiss up. That nothing else sounds, and that the hiss dies away, are only tested.

The proofs don't rule out a step that stops with an error or never ends. Most sums and indexes are proved to fit, and the rest are checked as the game runs.

**Only tested:**

- The drink that's drawn covers the nozzle just when drink would come out, as it sloshes too, and the cap is drawn as the rules have it. The tests read the canvas of a page that's played by key presses, and leave out the moments when the surface is within six pixels of the neck.
- The gauge over the bottle is as long as the pressure, and green only when that's enough to hover. The landing ring fills with the rest, and the warning shows before a bursting speed.
- The mark is the least pressure that holds the bottle up, however full it is, and a bottle that can't reach it is spent.
- Waggling builds pressure without toppling the bottle. Sloshing turns it in the air, and can uncover the nozzle.
- The bottle's middle never gets into anything solid, a bottle that has fallen on a coaster can be stood up, and a new bottle does come after a spill.
- The hardest bump decides a burst, whatever else the bottle is touching, and an upright skid can land.
- What's solid agrees with what's drawn. The tests read each piece of clutter's outline from the canvas and compare it with the solids both ways, and look for a drawn edge all round the furniture and the room.
- Every outline that faces the air is still there with the whole kitchen painted over. The pot's and the teapot's are read back from under real stains too, in flight and in the saved picture.
- Every built-in route can be finished under par with no spills, by an autopilot that has only the three keys. It also flies behind the menu.
- A flight with no mint dropped goes as it did before there was one: the autopilot finishes each built-in route on the same tick. A flight that used the mint earns its lemons and its record.
- The mint's keys and its button: with other keys or a finger held, and held themselves through a pause or a spill. The button's half second after a pause, however that ends.
- The touch buttons and the dashboard are in sight without overlapping, and the pause shows its whole width, though it may scroll down. That's on touch screens of 320 by 568, 360 by 720, 375 by 667 and 390 by 800, either way up, and some others.
- The page: its keys and their repeats, in flight and in a pause, its gauges, advice, pausing, touch buttons and records, some pixels of the kitchen, and one whole route that's flown by key presses, with a spill and without.
- Sound and Pause by touch, with up to four other fingers down.
- A flight comes back paused with nothing held, after Back and Forward, another address or another tab.
- A bottle can start, be waggled and be refilled at every allowed place, with both drafts on. Breakfast's keys finish a layout of its coasters on the same tick, and a layout's steam and breeze push as Teatime's and Midnight snack's do.
- The editor: by clicks, taps and keys alone, its marks, two tabs editing one layout, and a full storage. A kept route that's damaged starts over.
- Sharing: a layout is finished and its link copied, and the link is opened and finished in another browser. Every way of cutting that link short is refused.
- With the sound off, nothing reaches the speakers. With it on, the jet sounds, and a pause silences it.
- The saved picture shows the kitchen and its stains. The test reads some pixels from the file. The caption's words are tested before they're drawn.
- The kitchen and its stains come back after the browser's graphics are reset.

**Neither:** how it sounds, which nobody has listened to, and how hard it is for a person. The pace was tuned by giving the autopilot slow reactions. Nothing shows that every layout can be finished, or under its par. No test has a browser refuse to copy, uses another keyboard layout, tells one sound from another, or reads the colors of the dashboard's bars.

## Where things are

- site/src/rules has the game itself, with no vars or views. Begin with contents.stet, bottle.stet and flight.stet, which hold most of the claims. world.stet carries them to the tick that the page calls. spots.stet, layout.stet, par.stet and codes.stet have the rules for a route of your own.
- site/src/art draws on the canvas, and site/src/views has the menu, the editor, the gauges and the results.
- site/src/game.stet has the state and the frame loop, and app.stet has the page. my_route.stet keeps the layout, and editing.stet has the editor's state.
- site/src/twin.tests plays the page beside a world of its own, so that a test can compare the canvas with the rules.
- site/src/png_reader.tests decodes the saved picture for its test.
- The scripts in test/ each drive a Chromium of their own, since a page test can't reset the graphics, paint on the canvas, hear, or come back to a page that the browser has kept.

The page uses Stet's look, icons, dialog and shortcuts. It leaves out toasts, since the advice is one line that follows the flight and not a pile of notices. What the editor and Copy link say stays beside their controls, where it can't cover the kitchen. It leaves out zoomable too, since editing shows the whole kitchen, and its clicks and arrow keys are needed for placing. The three flying keys don't go through shortcuts, which reports a press but not a release. Nor do the mint's, which go by their place on the keyboard and work with Shift held, as those do.
