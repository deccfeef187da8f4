# The Lemonade Lander

Fly a soda bottle round a kitchen, and land it on every coaster. Rocking the bottle builds the pressure that you need, and also spoils your aim. Each coaster pours a different drink, and all that you spray stays on the walls, as a picture that you can save at the end.

It's a web page that draws on a 2D canvas, written in Stet. Stet's pages are experimental, and this one has only been tried in Chromium.

    stet run --watch    # serves it at http://127.0.0.1:8080, and needs Node 22.15 or later
    stet prove          # proves the claims
    stet test           # runs the tests, which need Chromium and take a few minutes

## How to play

| Keys | What they do |
|-|-|
| ← and →, or A and D | Tilt the bottle. Waggle them to shake gas out of the drink and build pressure. |
| Space, ↑ or W | Lift the cap, which spends pressure and drink. |
| R | Take a new bottle, which counts as a spill. |
| Esc, M | Pause, and turn the sound on or off. |

A touch screen gets three buttons in place of the keys.

- The bottle flies cap down, on two straws. *Upright* means standing on those, and a fallen bottle can be picked up with a tilt key.
- The mark on the pressure gauge is what it takes to hover. Pressure falls as the drink goes, so a long hop needs some waggling on the way.
- To land, rest upright on a coaster for a moment, with the cap shut. Any order will do. A coaster that you've already visited refills the bottle again, and a refill always starts at low pressure.
- Furniture and clutter with a dark outline are solid, and hitting them too fast bursts the bottle. A burst or a flat bottle is a spill, and a new one is set out on your last coaster.
- There are three routes. Each gives a lemon for finishing, one for no spills and one for beating its par. The browser keeps your best time and your most lemons.

## The rules, and how they're checked

Liquid, dissolved gas and free gas are counted in whole units, so that rounding can't make or lose any.

**Proved,** for every input:

- **What lies against the nozzle is what comes out.** With the cap lifted and any pressure, something comes out. It's only drink if drink is at the nozzle, and only gas if gas is. With the cap shut, nothing does. Working out which one lies there is only tested.
- **There's no thrust without spending something,** gas has at most a tenth of the thrust of a full jet of drink at the same pressure, and lifting the cap never raises the pressure. Turning thrust into motion is only tested.
- **Shaking only frees gas that was still dissolved,** unit for unit, and never takes the pressure past the drink's limit.
- **The total never grows between refills.** A refill is a full bottle of the coaster's drink, and comes only from resting on that coaster, or as the new bottle after a spill.
- **A landing counts only when the bottle rests upright:** on that coaster, supported, all but still, and within six degrees of vertical. That such a rest always does count, and that "supported" means touching something underneath, are only tested.
- No coaster counts twice, and a flight is finished exactly when it has been to them all.
- No two drinks have the same amount of gas, liveliness or top pressure.
- Adding a score never makes a record worse.

**Only tested:**

- The liquid's surface that's drawn covers the nozzle just when drink would come out.
- Waggling builds pressure without toppling the bottle. Sloshing turns it in the air, and can uncover the nozzle.
- The bottle's middle never gets into anything solid, and all the drink that's sprayed or burst out ends up as stains.
- Every route can be finished under par with no spills, by an autopilot that has only the three keys. It also flies behind the menu.
- The page: its gauges, advice, pausing, touch buttons and records, some pixels of the canvas, and one whole route that's flown by key presses.

**Neither:** how it sounds, which nobody has listened to, and how hard it is for a person. The pace was tuned by giving the autopilot slow reactions.

## Where things are

- site/src/rules has the game itself, with no vars or views. Begin with contents.stet, bottle.stet and flight.stet, which hold most of the claims.
- site/src/art draws on the canvas, and site/src/views has the menu, the gauges and the results.
- site/src/game.stet has the state and the frame loop, and app.stet has the page.

The page uses Stet's look, icons, dialog and shortcuts. It leaves out toasts, since the advice is one line that follows the flight and not a pile of notices. The three flying keys don't go through shortcuts, which reports a press but not a release.
