# Reviews

## 2027-01-08, after Tap mode (a140b77)

I drove the built site in Chromium, with keys, a mouse and emulated fingers. No real phone was used. I found no wrong score, no lost best and no panic. The four bugs are all in using the page by touch.

**What I tried**
- The ticket's cases 1 to 4, to the tick.
- 40 random series of Space, Enter, the mouse, key repeats, T, pauses and leaving the window. The eyes followed README.md, and each run gave the same figures when replayed by holding.
- A deep clean of each of the 99 apartments to its end, comparing the verdict, the stars and the best.
- Two tabs that each set a best, a second run that's no better, starting over, Back to a run after switching Tap mode elsewhere, odd links, and storage that's damaged, full or blocked.
- Enter held down over Pause, Mute and the list, and a second finger on each kind of button in the header.
- 43 sizes of screen, with and without touch, beside the build from before Tap mode. Tap mode pushed nothing out of view.

### Bugs, worst first

**1. Pause ignores a finger while another is down, and the robot falls.**
- Input: `?apartment=20` on a touch screen of 390×800. Keep a finger on the red button from the start. At 2.40 s, with the robot on a rug, tap Pause with a second finger.
- Right: the run pauses. README.md allows for a press that's held through the Pause button, and letting go here would freeze the robot.
- Seen: there's no pause, and the robot falls at 3.50 s with 87 squares swept. In Tap mode too, Pause does nothing while a finger rests on the red button.
- Start over, Mute, the list of apartments and Deep clean also ignore a second finger. So does the Tap mode button, if the first finger rests on the title or the figures. Each works with one finger.

**2. After using the header at the foot of the page, the next run has no header in view.**
- Input: `?apartment=20` on a touch screen of 360×640 or 390×800. Hold the red button until the robot falls. Swipe to the foot of the page, where the header now is, and turn Tap mode on. Tap "Try again", Start over or Deep clean, and then the board.
- Right: the switch and the Tap mode button are in view during the run, as README.md says of both sizes, and as they are at 375×553.
- Seen: the page is left 98 px down, so the switch, Tap mode and Pause are all above the screen. The player has to scroll back to pause, while the robot rolls.

**3. On a very small phone, the red button is cut off or out of sight.**
- Input: start a quick sweep of `?apartment=1` on a touch screen of 568×320, 740×304 or 640×280, such as a small phone on its side with the browser's bars showing.
- Right: "In play, the figures, the whole board and the red button are in view together." That rule in README.md names no smallest size, and speaks of a very small phone on its side.
- Seen: the button is 48 px high, and 16 px, 32 px and all of it are below the screen. With a best, it's also out of sight upright at 320×454. The board still takes presses. None of these is among the six sizes, and it was so before Tap mode.

**4. If the browser can't save, its notice covers the red button and takes its taps.**
- Input: `?apartment=1` on a touch screen of 375×553, with the site's storage full. Turn Tap mode on, tap the board to start, and tap the middle of the red button.
- Right: the red button is in view, and the tap shuts the eyes.
- Seen: "Your changes couldn't be saved on this device." lies over nearly all of the button, and was still there 20 s into the run. The tap left the eyes open. The notice has a Dismiss button. Blocked storage shows it too, and the tap works on the other four phone sizes.

### For the owner to decide

README.md gives the first three as rules, but they could hurt a player.

- **Should P or the Pause button go on with the eyes shut, in Tap mode?** In apartment 20, tap to start and at 1.00 s. Open the list at 1.90 s, close it and press P. The robot falls 0.02 s later, with nothing held. Going on by a tap would have been safe.
- **Should a deep clean that's given up keep what it has kept?** In the ticket's case 3, open the list at 70.00 s, with 82% kept. Press Space, as the hint behind the list says to. That picks apartment 1 again, and the run is gone with no best. Falling would have scored 82%.
- **Should the red button say "Tap to shut its eyes" when the next tap won't?** In a pause on bare floor with the eyes open, it says so, and the tap only goes on. The ticket asks for "whichever is next".
- **Should Tap mode's tooltip show during play?** At 1280×600, click Tap mode, leave the mouse there and play with Space. The tooltip stays over the board's top right corner and part of the percent swept until the mouse moves.

## 2027-01-08, a second look (5a8947f)

The code is as it was for the review above, so its four bugs are still open. This one looked at the picture, the mouse and keyboard, the browser's settings, sound and memory, again in Chromium. I found no wrong score, no lost best and no panic. The four new bugs are small, and only the first can cost a run.

**What I tried**
- A run of random holds in each of the 99 apartments, half of them deep cleans, beside a model of my own. The trail, the dust that's left, and each room's share on the board and in the table all matched. Each of about 88,000 dots lay on the way that it stands for.
- A spotless run, which no test plays. In a deep clean of apartment 1, hold Space throughout, but let go for one tick after each of these ticks: 1576, 1792, 1924, 2058, 5018, 5052, 5377, 5412, 5449, 5897, 6028, 6079, 6326, 7259, 7456, 8821, 8939, 8993, 9599, 9708, 11123, 11185, 11441, 11592 and 12270. It ends at 125.21 s with "Spotless!", three stars and a saved best of 100%, and the verdict fits all six sizes.
- A quick sweep's opening tags in every apartment, on four sizes of board. None hides the robot or a whole stairwell.
- The keys with the list open, with Caps Lock, Ctrl, Alt and Meta, and after the focused button is disabled. The order of Tab, a double click on the list's button, a tap outside the list, and turning the phone with a finger down.
- Play and a fall's verdict at 40 sizes of laptop, tablet and phone, all of which fitted. Then dark mode, high contrast and a larger font.
- Opening all 99 apartments from the list, and 30 s of play. Neither leaked memory, and no apartment took over 0.15 s to open.

### Bugs, worst first

**1. While the right mouse button is down, the left one is ignored, and the robot falls.**
- Input: `?apartment=20`. Hold the red button with the left mouse button from the start. At 3.00 s press the right button too, as an unsteady hand might. Let go of the left at 3.20 s.
- Right: the eyes open at 3.20 s and the robot turns at the stairs, as it does without the right button. README.md says that a press shuts the eyes "until it's let go", and that no press changes what another does.
- Seen: the eyes stay shut while the right button is down, and the robot falls at 3.50 s with 87 squares swept. In Tap mode, a left click made while the right button is down does nothing.

**2. With a larger font in the browser, the red button is out of sight on a laptop.**
- Input: set the browser's font size to 20 px, which Chrome calls Large. Start a quick sweep of `?apartment=20` in a window of 1366×700 or 1536×730.
- Right: "In play, the figures, the whole board and the red button are in view together", as they are at 16 px.
- Seen: all of the button is below the window, and at 1366×700 so is nearly all of the hint. Space and the board still take presses. Of the six sizes, all but 1280×600 lose some or all of the button in a quick sweep with a best, and 360×640 loses 47 px of the board too.

**3. In high contrast, the guide doesn't say which dots are which.**
- Input: play `?apartment=20&mode=deep` at 1280×720 with forced colors on, as Windows' contrast themes have it. I emulated a dark one.
- Right: the guide shows dark dots by "Its way with eyes open", red ones by "Its way with eyes shut", and hatching by "Sealed off". Nothing else on the page explains them, and the board keeps its colors.
- Seen: those three lines have nothing beside them. The bars for the battery, the total and the rooms are gone too, though their figures remain.

**4. A fall goes on sounding after Mute.**
- Input: `?apartment=20`. Hold Space until the robot falls, and press M at once.
- Right: silence. README.md says that a fall sounds "never while muted".
- Seen: Mute shows as on, but the wail and the thuds play on for about a second, as loud as ever. I measured the sound that's sent to the speakers.

### For the owner to decide

- **May a docking's tag lie over the stairs?** In a deep clean of apartment 20 at 375×553, tap to start and hold from 10.00 s. The robot docks at 11.58 s, and "+4.65 s" covers over half of the stairwell that it then dashes into, at 12.44 s. The near edge still shows.
- **Should the letter keys work on a keyboard that isn't Latin?** With a Russian layout, the keys for P, R, T, M and D do nothing, and nor does P with a Greek one. So a player who reaches for P gets no pause. Space and the buttons work.
- **Should the board be a frame behind the run?** Each frame draws the robot where it was in the frame before, while the figures are up to date. That's 0.017 s at 60 frames a second. At 10 it would be 1.3 squares of a dash, and a rug can be just two squares from the stairs.
