# Eyes Shut, Little Vacuum

A one-button game. A timid robot vacuum takes every black rug for a cliff, and bounces away from it. Cover its sensor and it will cross the rug, or roll just as happily down the stairs. Sweep as much of the apartment as you can before its 75-second battery dies.

It's written in Stet, whose pages are experimental. It has been tried only in Chromium.

## Playing

- **Hold Space,** the red button or the board itself to shut the robot's eyes. The first press starts the run.
- Dots show both ways that it can go at the next dark edge. Choosing between them is all the steering there is, and every doorway has a rug.
- Hold until it's all the way across. If it opens its eyes on a rug, it freezes, and the battery goes on draining.
- Rugs have tassels, and stairs don't. A fall ends the run, with no stars and no record.
- Sweeping 45%, 60% and 75% earns a star each. At the end, the board shows the trail and each room's share. A doorway counts toward one of its two rooms.
- There are 99 apartments, and a link such as `?apartment=12` always gives the same one. The browser keeps your best in each.
- P pauses, R starts over and M mutes. Leaving the window pauses too.

## The rules that it keeps

These are proved, for any floor plan. The proofs say nothing about coordinates so large that they overflow.

- **A square counts once.** The cleaned squares are a set within the target. A sweep adds exactly the target's squares among the nine under the robot, and going over clean floor doesn't raise the count. Each tick sweeps, unless the robot has fallen.
- **The robot turns at a dark edge only while its sensor is uncovered.** Covered, it turns only at walls and furniture, and moves just as it would with no rugs there. Uncovered, it never rolls onto anything dark, so it never falls. It never rolls into a wall or furniture.
- **Sealed floor is left out of the target.** The target is exactly the floor and rugs that the brushes touch from places where the robot fits, and that are joined to its dock by more such places, with no stairs on the way. Unless it falls, the robot never leaves those places. So a gap that's too narrow seals floor off, and so can a stairwell. This doesn't promise that some series of bounces gets to every square.
- A percent is rounded down, and is 100 only when nothing is left. Each tick uses the battery, nothing changes once a run has ended, and noting a score never lowers a best.

These are only tested:

- In each of the 99 apartments, every room can be reached, the rooms add up to the whole, and the stairs are near a rug but at least two squares from any. The first three seconds are safe. Never pressing earns no star, and a player with exact timing can earn three.
- Which way the robot bounces, and that the dots match where it then goes.
- Counting each room's share, the stars, and saving.
- The keys, the pointer and touch, the figures on the page, the layout on six sizes of screen, and sample pixels of the board.

The words on the canvas and the robot's own picture were only looked at. Nobody has listened to the sounds.

## The code

    stet run --watch                  # serves the page
    stet prove --thorough
    stet test --thorough --scripts    # the page tests need Chromium

In site/src, rules/ has the rules and their claims, generator/ makes the apartments, and picture/ draws them. game.stet has the state, and the files beside it are the views and the sound. A change to the generator can change which apartment a number gives, and so what saved bests and links refer to.

The page uses Stet's look, icons, data table, dialog, tooltips and shortcuts. The one button doesn't use widgets/shortcuts, which hears a key go down but not come up.
