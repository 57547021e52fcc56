# Eyes Shut, Little Vacuum

This is a one-button game for a web browser. A timid robot vacuum takes every black rug for a cliff, and bounces away from it. Shut its eyes and it will cross the rug, or roll just as happily down the stairs. Your aim is to sweep as much of the apartment as you can before the battery dies.

It's written in Stet, whose pages are experimental, and it has been tried only in Chromium.

## Starting it

Run this in the project's folder:

    stet run --watch

Then open <http://127.0.0.1:8080/?apartment=20>, and hold Space down. The robot crosses two rugs, and falls down the stairs after 3.5 seconds with 8% swept. Let go and press R to start over. This time, hold Space for about three seconds. The robot is past the rugs by then, so it sees the stairs and turns away.

## How to play

**Hold Space, the red button or the board itself to shut the robot's eyes.** The first press starts the run. Dots on the floor show both ways that the robot can go at the next dark edge, and choosing between them is all the steering there is. Every doorway has a rug, so you have to cross some. Rugs have tassels, and stairs don't.

There are two ways to play each of the 99 apartments. In a **quick sweep** the robot has one battery. In a **deep clean** it can also dash, and go home to its dock to recharge. If holding is awkward, **Tap mode** lets you tap in either.

Each of these keys has a button above the board too.

| Key | What it does |
|-|-|
| P | It pauses, or goes on. |
| R | It starts over. |
| M | It turns the sound off or on. |
| T | It turns Tap mode on or off. |
| Q and D | They choose a quick sweep or a deep clean. |

## The rules of a run

### The robot and the floor

- A *tick* is 0.01 s of play, and in each the robot takes one *step*. It rolls 0.065 of a square the way that it's heading, turns on the spot, or stays frozen. Only tipping into the stairs cuts a roll short.
- With its eyes open, the robot turns at anything dark, so it never falls. If it opens them on a rug, it freezes until they're shut again. With its eyes shut, it moves just as it would with no rugs there.
- It always turns at walls and furniture. An edge at its side sends it back across, and any other sends it back up or down.
- Each step sweeps the floor and rugs among the nine squares under the robot, unless it has fallen. A square counts once, however often it's crossed.
- The *target* is the floor that counts. It's what the brushes can touch along paths from the dock that are wide enough for the robot and cross no stairs. So floor that furniture or a stairwell seals off is left out.
- A percent, of the whole target or of one room's part, is rounded down. It's 100 only when no dust is left there.

### The battery and the score

- The battery starts full, with 75 s. Each tick uses 0.01 s, even if the robot is frozen or dashing.
- A run ends when the robot falls, no dust is left, or the battery is empty at the end of a tick.
- A flat battery or a spotless floor scores the percent that was swept. A fall in a quick sweep has no score, and nor has a run that's given up.
- Stars come at 45%, 60% and 75% in a quick sweep, and at 60%, 75% and 90% in a deep clean.

### The dash and the dock

Only a deep clean has these.

- From the 151st tick in a row with its eyes shut, the robot dashes, by taking two steps a tick along the same path. It takes no second step if the first one fell or swept the last square. There's no dash in a run's first 300 ticks, though they count toward the 150.
- Opening the eyes, however briefly, ends a dash, and so does any pause. The count then starts afresh.
- Each square goes into the bin when it's first swept. The robot docks whenever a step takes its middle onto the dock's nine squares from outside them, and it doesn't stop or turn.
- Docking empties the bin. Those squares are now *kept*, and can't be lost. Each adds 0.05 s to the battery, which holds 75 s at most. A square pays only once, so every run ends.
- A docking in the battery's last tick is in time, even in the second step of a dash.
- A fall scores the percent that's kept, and has no score before the first docking.

## The rules of the controls

### Presses and pauses

- With Tap mode off, a press shuts the eyes until it's let go. No press or release changes what another press does.
- Leaving the window or opening the list of apartments pauses the run, and lets go of the button.
- A press ends any pause. On a rug it shuts the eyes at once. On bare floor it leaves them open, however long it's held, so it can't make the robot fall. Later presses work as usual.
- P and the Pause button don't change the eyes. So a press that was shutting them before, and is still held, goes on shutting them.
- A key's repeats aren't presses, so Enter clicks a button once, however long it's held. A letter does nothing with Ctrl, Alt or Meta, or while the list is open.
- Only the left mouse button presses anything. The others change nothing, even in the middle of a click.
- A finger that's down never stops another control from working, and each tap counts once. With two fingers down, a tap counts as it lifts. It doesn't count if it slid over 15 px, if the browser began to scroll or zoom, or if another finger came and went while it rested.

### Tap mode

- Each press in play shuts open eyes or opens shut ones, even while another key or finger is down. Letting go does nothing.
- The press that starts a run only starts it, so the eyes begin open. A press that ends a pause follows the rule above, whichever way the eyes were.
- Shut eyes stay shut through any pause, even one for leaving the window, and are drawn so.
- Switching the setting, here or in another tab, opens the eyes. A run goes on, and a paused one stays paused. A key or finger that's already down does nothing more.
- With the eyes shut on the same ticks, a run plays and scores the same, held or tapped. The two share their stars and bests.
- The setting is off at first. The browser remembers it for every apartment, both ways to play and every tab, and it's no part of a link.
- The red button says "Tap to open its eyes" if the next press would open them, and otherwise "Tap to shut its eyes". Nothing on the page or the board says to hold.

### Apartments, links and bests

- A link such as `?apartment=12` always gives the same apartment. The 99 floor plans must never change, since links and saved bests depend on them.
- `?apartment=12&mode=deep` is a deep clean, and any other mode, or none, is a quick sweep. A link with no apartment opens the first that has no star in that way to play, or apartment 1 if they all have one.
- In every apartment, eyes that are shut from the very start are safe for three seconds.
- Switching the way to play starts the apartment afresh. Choosing the way that's already on does nothing.
- While a run is paused, picking its own apartment only closes the list. The run stays paused, and that pick isn't a press. Any other pick starts afresh.
- The browser keeps your best score in each apartment, whichever tab it was set in. Each way to play has its own bests, and never changes the other's. Bests that were saved before there were two ways belong to the quick sweep, and damaged ones count as none.

## What the page shows

### The board, the figures and the sounds

- The game keeps time at any rate from 10 frames a second up. Below that it slows down, and a run still sets a best.
- The dots stay still on the floor, even while the robot is frozen. They stop where the battery would die, allowing for a dash or a docking on the way, if the eyes stay as they are until the next dark edge.
- Floor that's left out of the target is hatched, whether it's bare or a rug.
- The battery turns red when it says 10 s. A star lights and chimes as it's earned.
- In a deep clean, a ring round the robot fills while its eyes are shut, and closes just as the dash begins. A dashing robot has streaks behind it.
- A deep clean's dock is outlined in green. Until the first press it has a tag, on whichever side is least crowded. The bin's worth is shown in full, but a docking shows what the battery really gained, which may be less, or nothing.
- At the end, the verdict gives the percent swept, and after a fall in a deep clean the percent kept too. The board shows the share of each room that was swept, and the trail from the dock through each turn. A doorway counts toward the room above it or on its left, as a wide screen shows them.
- No tag covers another's letters, and a room's has its middle in that room. Where that takes a shorter tag, a room's is just its percent, and "Stairs!" is just "!".
- No tag goes over the board's edge, unless it's larger than the board. One that would cover a fallen robot, or nearly, moves just above or below it, if it fits there.
- A sound begins when its cause happens or not at all, and never while muted. A docking has notes of its own. On a touch screen, the browser allows no sound until a finger first lifts.

### Small screens

- In play, the buttons above the board, the figures, the whole board and the whole red button are in view together. That holds on any touch screen from 568×280 on its side or 320×454 upright, at the browser's usual font size.
- To make room, the labels of the two ways to play may take two lines. A short upright phone has its figures beside the board, and a very small one on its side leaves out the title. On the shortest, the board shrinks.
- The guide goes under the red button on the shortest screens, and may be out of view. On an upright phone, a deep clean's guide is just under that button.
- The verdict is in view together with the whole board. On an upright phone, the title and the buttons above the board move to the foot of the page until the next run. A narrow window with a mouse does that only if it's short.
- Each new run scrolls back to the top.

## Known limits

- If the browser can't save, its notice can cover the red button on a short phone, and take its taps until it's dismissed.
- Tap mode's tooltip can cover part of the board, or on a phone with a keyboard the buttons below it, and take their taps.
- While a finger that landed on the red button or the board is down, the browser won't scroll for another, even in the list. Taps still work.
- The letter keys do nothing on a keyboard that isn't Latin. Space and the buttons still work.
- With a larger font in the browser, the red button or part of the board can be out of view.
- In high contrast, the bars vanish, and so do the guide's samples of the dots and the hatching.
- On a small board, the tag that shows what a docking gained can lie over the stairs.
- The board is drawn one frame behind the run and its figures.
- A sound that has begun plays on after Mute, for about a second.

## What's proved, and what's only tested

These are proved, for any floor plan and any presses:

- **The rules of a run** above are proved, with the length of a roll to within 0.001 of a square. So is the trail's having just the dock and each turn. The exception is that a pause ends a dash, as does opening the eyes between two ticks, which is only tested.
- **What a press, a release or a switch of Tap mode does to the eyes** is proved, held or tapped. So is the safety of the press that ends a pause on bare floor. Going on by P or the Pause button has no such promise.
- **Only a score is recorded as a best,** and recording one never lowers any best. The first of those relies on Stet's experimental model of a page. That every score does get recorded, under the right apartment and way to play, is only tested.
- **No time is lost or gained between frames** from 10 a second up, to within a trillionth of a tick in each. A longer gap counts as a tenth of a second.
- **Tags keep off the board's edge and a fallen robot,** as far as the rule above says. Measuring the board, the words and the space round the robot is only tested.

No proof says anything about a call that panics, as one would for coordinates so large that they overflow.

The other rules are only tested. That includes how the page uses the proved ones: telling them of each press, release, start, pause and switch, leaving out a key's repeats, and passing on the eyes, the time, the apartment and the way to play.

- **Each of the 99 apartments** is compared with its recorded floor plan. Tests also show that the robot fits at its dock, that every room can be reached, and that bounces can take it to any square of the target on one battery. The stairs are near a rug, but at least two squares from any. Never pressing earns no star, and exact timing can earn three. A deep clean of each matches a plain model, tick by tick.
- **The controls** are tried in Chromium with keys, a mouse and emulated fingers, both alone and together. No real phone has been used.
- **What's in view** is tested on 13 screens, with and without touch, and a flat battery's verdict on six of them. Play is also tested on over 1,400 sizes of touch screen. All of that is with the fonts of the machine that runs the tests.
- **The picture** is tested by sample pixels and by where its tags go, and it comes back after the browser's GPU restarts. The robot's own picture was only looked at.
- **The sounds** are tested by the notes that they start. No person has listened to them.

The generator also checks its own work as it runs. It throws away any draft that has a room mostly out of reach or an unsafe start, and it can't lay anything outside the grid.

## The code

A change has to pass both of these. The second needs Chromium and Python, and takes about a quarter of an hour.

    stet prove --thorough
    stet test --thorough --scripts

The program is in site/src, and its styles are in site/style.css.

| Where | What's there |
|-|-|
| rules/ | These are the rules of a run and of the button, with their claims. |
| generator/ | This makes the apartments. links.tests fails if a change alters any of them. |
| picture/ | This draws the board. |
| input/ | This turns keys, the mouse and fingers into presses. It also makes the clicks that a browser leaves out, so a button needs only its `on.click`. |
| game.stet | This has the state of play, and what the player can do to it. It's helped by bests, link, tap_mode, clock, sound and scrolling. |
| app.stet | This is the page. The other .stet files beside it are its views. |
| helpers.tests, hands.tests | Page tests use these to open the game, read it and press things. |
| in_view.tests | This has the screens, and the page tests of what's in view on them. |

The scripts in test/ drive the built site through chromium.py, for what a page test can't do.

The page uses Stet's look, icons, data table, dialog, tooltips and shortcuts. The one button doesn't use widgets/shortcuts, which hears a key go down but not come up. The choice of a way to play is the look's segmented buttons, and not widgets/tabs, whose arrow keys would throw a run away, and which has a panel for each choice.
