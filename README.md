# Eyes Shut, Little Vacuum

A one-button game. A timid robot vacuum takes every black rug for a cliff, and bounces away from it. Cover its sensor and it will cross the rug, or roll just as happily down the stairs. Sweep as much of the apartment as you can before its 75-second battery dies. In a deep clean it can also dash, and go home to recharge.

It's written in Stet, whose pages are experimental. It has been tried only in Chromium.

## Playing

There are two ways to play every apartment, **Quick sweep** and **Deep clean**. This list describes a quick sweep, and a deep clean keeps its rules except as the next one says.

- **Hold Space,** the red button or the board itself to shut the robot's eyes. The first press starts the run. Tap mode, below, needs no holding.
- Dots show both ways that it can go at the next dark edge. They stay still on the floor, even while it's frozen. Choosing between them is all the steering there is, and every doorway has a rug.
- Hold until it's all the way across. If it opens its eyes on a rug, it freezes, and the battery goes on draining.
- Rugs have tassels, and stairs don't. A fall ends the run, with no stars and no record.
- Sweeping 45%, 60% and 75% earns a star each. At the end, the board shows the trail and each room's share. A doorway counts toward the room above it or on its left, as a wide screen shows them.
- In play, the buttons above the board, the figures, the whole board and the whole red button are in view together. That holds on any touch screen from 568×280 on its side or 320×454 upright, at the browser's usual font size. A short upright phone has its figures beside the board, and a very small one on its side leaves out the title. On the shortest, the board shrinks, and the guide is under the red button and may be out of view.
- The verdict gives the percent swept, and is in view together with the whole board. On an upright phone, the title, the switch, Tap mode and the toolbar move to the foot of the page to make room, until the next run. A narrow window with a mouse does that only if it's short. Each new run scrolls back to the top.
- There are 99 apartments, and a link such as `?apartment=12` always gives the same one. The browser keeps your best in each.
- The floor plans of apartments 1 to 99 never change, since links and saved bests depend on them.
- Floor that furniture seals off is left out of the target. Floor that only a stairwell cuts off stays out of it too. What's left out is hatched, whether it's bare or a rug.
- Below 10 frames a second the game slows down. A run on such a slow screen still sets a best.
- P pauses, R starts over and M mutes. Leaving the window or opening the list of apartments pauses too, and lets go of the button.
- While a run is paused, picking its own apartment only closes the list. The run stays paused, and that pick isn't a press. Any other pick starts afresh. A run that's given up has no score.
- Enter clicks a button once, however long it's held.
- A press ends any pause. On bare floor, that press never shuts the eyes, however long it's held, but any later one does. On a rug, it shuts them at once. A press that was shutting them before P or the Pause button, and is still held, goes on shutting them.
- A finger that's down never stops another control from working, and each tap counts once. With two fingers down, a tap counts as it lifts. It doesn't count if it slid over 15 px, if the browser began to scroll or zoom, or if another finger came and went while it rested.
- Only the left mouse button presses anything, and the others change nothing, even in the middle of a click.
- Where tags would overlap on a small board, a room's is just its percent, and "Stairs!" is just "!". A room's is also just its percent where the board's edge would push its middle out of the room.
- A tag that would cover a fallen robot, or nearly, moves just above or below it.
- On a touch screen, the browser allows no sound until a finger first lifts.

### Deep clean

- The switch above the board chooses the way to play, and so do Q and D. Its labels take two lines where the header is tight. Switching starts the apartment afresh, and choosing the way that's already on does nothing.
- `?apartment=12&mode=deep` links to a deep clean. Any other mode, or none, is a quick sweep. A link with no apartment opens the first with no star in that way.
- **The dash.** From the 151st tick with its eyes shut, the robot takes two steps a tick, along the same path and for no extra battery. A step that ends the run is its last. There's no dash in a run's first 300 ticks, though they count toward the 150.
- Opening the eyes, however briefly, ends a dash, and so does any pause. The 1.5 seconds then start afresh.
- A ring round the robot fills while its eyes are shut, and closes just as the dash begins. A dashing robot has streaks behind it.
- **The dock.** Each square goes into the bin when it's first swept. The robot docks whenever a step takes its middle onto the dock's nine squares from outside them, and it doesn't stop or turn.
- Docking empties the bin. Those squares are now **kept**, and each adds 0.05 s to the battery, which holds 75 s at most. A docking in the battery's last tick is in time, even in the second step of a dash.
- The bin's worth is shown in full. A docking shows what the battery really gained, which may be less, or nothing.
- **The score.** A flat battery or a spotless floor scores all that was swept. A fall scores the kept percent, and has no score before the first docking. Stars come at 60%, 75% and 90%.
- Each way to play has its own bests. Those saved before there were two are Quick sweep's.
- The dots stop where the battery would die, allowing for a dash or a docking on the way, if the eyes stay as they are until the next dark edge.
- The dock is outlined in green, and has a tag until the first press. The tag takes whichever side of it is least crowded. On an upright phone, the guide is just under the red button.
- After a fall, the verdict gives the percents kept and swept, and the rooms show what was swept.

Three rules always hold. A square pays for battery once at most, so every run ends. What's kept was swept, and is never lost. Neither way to play changes the other's bests.

### Tap mode

- The **Tap mode** button above the board switches it, and so does T. It's off at first. The browser remembers it, for every apartment, both ways to play and every tab. It's no part of a link, and has the same stars and bests.
- A press shuts the eyes, and they stay shut until the next press opens them. Letting go does nothing. A key's repeats aren't presses, and a press counts even while another key or finger is down.
- The press that starts a run only starts it, so every run begins with the eyes open. Three safe seconds are promised only to eyes that are shut from the very start.
- Shut eyes stay shut through any pause, even one for leaving the window, and are drawn so. P or the Pause button goes on with them as they were.
- A press that ends a pause keeps its own rule, whichever way the eyes were: it leaves them open on bare floor, and shut on a rug.
- The red button says "Tap to open its eyes" if the next press would open them, and otherwise "Tap to shut its eyes". Nothing on the page or the board says to hold.
- Switching it, here or in another tab, opens the eyes. A run goes on, and a paused one stays paused. A key or finger that's already down does nothing more.

Two rules always hold. With the eyes shut on the same ticks, a run plays and scores the same, held or tapped. (Either way, opening them between two ticks ends a dash.) With Tap mode off, everything plays as it did before there was one.

### Known limits

- If the browser can't save, its notice can cover the red button on a short phone, and take its taps until it's dismissed.
- With a larger font in the browser, the red button or part of the board can be out of view.
- In high contrast, the bars vanish, and so do the guide's samples of the dots and the hatching.
- A sound that has begun plays on after Mute, for about a second.
- While a finger that landed on the red button or the board is down, the browser won't scroll for another, even in the list. Taps still work.
- On a small board, the tag that shows what a docking gained can lie over the stairs.
- The letter keys do nothing on a keyboard that isn't Latin. Space and the buttons still work.
- The board is drawn one frame behind the run and its figures.
- Tap mode's tooltip can cover part of the board, or on a phone with a keyboard the buttons below it, and take their taps.

## The rules that it keeps

The rules in this list are proved, for any floor plan and any presses. A *tick* is 0.01 s of play, a *step* is one move of the robot, and the *target* is the floor that counts toward the percent.

How the page uses the rules is only tested. That includes telling them of each press, release, start, pause and switch, leaving out a key's repeats, and passing on whether the eyes are shut, the time, the apartment and the way to play. Making an apartment, drawing and saving are only tested too.

- **A square counts once.** The cleaned squares are a set within the target. Each step cleans exactly the floor and rugs among the nine squares under the robot, unless it has fallen, and going over clean floor doesn't raise the count.
- **The robot turns at a dark edge only while its sensor is uncovered.** Covered, it turns only at walls and furniture, and moves just as it would with no rugs there. Uncovered, it never rolls onto anything dark, so it never falls. It never rolls into a wall or furniture.
- **The press that ends a pause on bare floor never makes the robot fall.** It doesn't shut the eyes, however long it's held, though another press still can. Going on by P or the Pause button has no such promise, since the eyes may still be shut.
- **With Tap mode off, any other press shuts the eyes** until it's let go. No press or release changes what another press does.
- **In Tap mode, each press in play shuts open eyes or opens shut ones,** whatever else is down, and letting go changes nothing. The press that starts a run leaves them open. One that ends a pause leaves them shut on a rug, and open on bare floor. Switching the setting opens them.
- **Sealed floor is left out of the target.** A place is in reach if a path leads there from the dock that's wide enough for the robot and crosses no stairs. The target is exactly the floor and rugs that the brushes touch from those places, and the robot leaves them only by falling. So a narrow gap seals floor off, and so can a stairwell. That its bounces can really take it to every square of the target is only tested.
- **Each tick is one step, or two in a dash.** In a step, the robot rolls, turns on the spot, or is frozen on a rug. A roll goes the way that it's heading, by 0.065 of a square to within 0.001, and only tipping into the stairs cuts it short. An edge at its side sends it back across, and any other sends it back up or down. The trail is the dock and the place of each turn.
- **A dash comes just when it should:** in a deep clean, from the 151st shut tick in a row, and never in the first 300 ticks. Its second step is left out only if the first fell or swept the last square. That a pause ends a dash, as does opening the eyes between two ticks, is only tested.
- **The robot docks** exactly when a step of a deep clean takes its middle onto the dock's nine squares from outside them, without falling. All that's swept by then is kept, and nothing else changes what's kept. So what's kept was swept, and never drops.
- **A square pays once at most.** Each tick uses 0.01 s of battery, even in a dash, and each newly kept square adds 0.05 s, up to 75 s. Nothing else changes the battery. So no run lasts longer than 75 s plus 0.05 s for each square of the target.
- **A quick sweep never dashes or docks.**
- **The shares are right,** for the whole floor and for each room. A share counts the target's squares there, and those of them that are clean. Its percent is rounded down, and is 100 exactly when no dust is left there.
- **A run ends** exactly when the robot falls, no dust is left or the battery is flat, and then no tick changes anything. The battery is flat only if it's empty at the end of a tick, after any docking.
- **Only a finished run has a score.** If it didn't fall, that's its percent. After a fall it's the percent at the last docking, and there's none if it never docked. Stars come at 45%, 60% and 75%, or in a deep clean at 60%, 75% and 90%.
- **Only a score is recorded as a best,** and recording one never lowers any best. That every score does get recorded, under the right apartment and way to play, is only tested.
- **No time is lost or gained between frames,** from 10 frames a second up. Each 10 ms is a tick, and what's left of a frame is carried over, to within a trillionth of a tick. A longer gap counts as a tenth of a second, so a slower screen slows the game.
- **No tag is placed over the board's edge,** unless it's larger than the board, **or over a fallen robot,** unless a tag fits neither above it nor below. Measuring the board and the words, and working out the space round the robot, are only tested.

The proof that only a score is recorded relies on Stet's experimental model of a page. No proof says anything about a call that panics, as one would for coordinates so large that they overflow.

These are only tested:

- Each of the 99 numbers gives the apartment that it always has: every square, the rooms, the furniture and the start. On the page itself, each link is checked by the size of its target.
- In each apartment, the robot fits at its dock, every room can be reached, the rooms add up to the whole, and the stairs are near a rug but at least two squares from any. In both ways to play, the first press can be held for three seconds with no fall, never pressing earns no star, and a player with exact timing can earn three.
- A deep clean of each apartment matches a plain model, tick by tick, through random holds and pauses.
- For each square of each target, some series of bounces gets there on one battery.
- Sample squares of floor and rug are hatched just if they're out of the target, in the one apartment with a sealed rug and in nine others.
- The dots match where the robot then goes, and stay still through a dash, a docking and a freeze.
- The ring, the streaks and the seconds gained show when they should. The dock's tag is by the dock in every apartment.
- The page keeps time at 60, 144 and 165 frames a second, across long gaps, and when its tab is hidden.
- The closing picture has each room's name and share in that room. No tag covers another's letters, in any apartment, on nine sizes of board. That holds after a fall down each stairwell too, when every tag is over a square from the robot's middle, and has its own middle in its room.
- The robot is covered just while a press that shuts its eyes is held, or in Tap mode from one press to the next, through random presses, pauses, restarts and looks at the list. Each way to press is tried after each kind of pause, with Tap mode on and off.
- Opening the list and leaving it, by Close or by the run's own apartment, changes nothing of a paused run. That's tried by mouse, finger, second finger and keys, held or not.
- A tap on the board, or on any button in play, in the list or on the verdict, does the same with another finger down as it does alone. The other finger is tried in six ways, and so is a mouse button.
- The eyes and Mute follow the left mouse button alone, through random moves and presses of three buttons.
- A run that's held and one that's tapped on the same ticks show the same figures and the same score. The rules of a run are never told which it is.
- Tap mode's words, and switching it by key, mouse, finger, a second finger and another tab. It's remembered, and leaves the link and the bests alone.
- In both ways to play, the switch, the Tap mode button, the figures, the whole board and the red button are in view during a run, best or no best. After a fall or a flat battery, the whole board, the percent, the stars, the headline and both buttons are. That's with no scrolling, at 375×553, 360×640, 390×800, 667×375, 844×390 and 1280×600, with and without a touch screen. No test plays a spotless run on the page, so that verdict was only looked at.
- In play, in both ways, best or no best, the same parts are in view on over 1,300 sizes of touch screen, from 568×280 and 320×454 up. That's with the fonts of the machine that runs the tests.
- The board comes back after the browser's GPU restarts.
- However a new run is begun, and though the page was scrolled to its foot, everything is where it is on loading.
- A bump and a fall sound when they happen or not at all, and never begin while muted. A docking has notes of its own.
- Saving, including from several tabs. Neither way to play changes the other's bests, and old bests are Quick sweep's.
- Links, switching, and staying in the chosen way.
- The keys, the pointer and touch, the figures on the page, the layout on six sizes of screen, and sample pixels of the board.

These are checked at run time: the generator throws away any draft that has a room mostly out of reach or an unsafe start, and it can't lay anything outside the grid.

The robot's own picture was only looked at. No person has listened to the sounds.

## The code

    stet run --watch                  # serves the page
    stet prove --thorough
    stet test --thorough --scripts    # this needs Chromium, and Python for the scripts

In site/src, rules/ has the rules and their claims, generator/ makes the apartments, and picture/ draws them. game.stet has the state, and the files beside it are the views and the sound. fingers.stet and mouse.stet make the clicks that a browser leaves out when two fingers or two mouse buttons are down, so a button needs only its `on.click`. The scripts in test/ drive the built site, for what a page test can't do. A change to the generator mustn't change which apartment a number gives, and links.tests fails if it does.

The page uses Stet's look, icons, data table, dialog, tooltips and shortcuts. The one button doesn't use widgets/shortcuts, which hears a key go down but not come up. The switch is the look's segmented buttons, and not widgets/tabs, whose arrow keys would throw a run away, and which has a panel for each choice.
