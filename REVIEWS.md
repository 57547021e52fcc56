# Reviews

## 2027-01-08, after Tap mode (a140b77)

I drove the built site in Chromium, with keys, a mouse and emulated fingers. No real phone was used. I found no wrong score, no lost best and no panic. The four bugs are all in using the page by touch.

**What I tried**
- The ticket's cases 1 to 4, to the tick.
- 40 random series of Space, Enter, the mouse, key repeats, T, pauses and leaving the window. The eyes followed README.md, and each run gave the same figures when replayed by holding.
- A deep clean of each of the 99 apartments to its end, comparing the verdict, the stars and the best.
- Two tabs that each set a best, a second run that's no better, starting over, Back to a run after switching Tap mode elsewhere, odd links, and storage that's damaged, full or blocked.
- Enter held down over Pause, Mute and the list, and a second finger on each kind of button in the header.
- 43 sizes of screen, with and without touch, beside the build from before Tap mode. Tap mode pushed nothing out of view.

### Bugs, worst first

**1. Pause ignores a finger while another is down, and the robot falls.**
- Input: `?apartment=20` on a touch screen of 390×800. Keep a finger on the red button from the start. At 2.40 s, with the robot on a rug, tap Pause with a second finger.
- Right: the run pauses. README.md allows for a press that's held through the Pause button, and letting go here would freeze the robot.
- Seen: there's no pause, and the robot falls at 3.50 s with 87 squares swept. In Tap mode too, Pause does nothing while a finger rests on the red button.
- Start over, Mute, the list of apartments and Deep clean also ignore a second finger. So does the Tap mode button, if the first finger rests on the title or the figures. Each works with one finger.

**2. After using the header at the foot of the page, the next run has no header in view.**
- Input: `?apartment=20` on a touch screen of 360×640 or 390×800. Hold the red button until the robot falls. Swipe to the foot of the page, where the header now is, and turn Tap mode on. Tap "Try again", Start over or Deep clean, and then the board.
- Right: the switch and the Tap mode button are in view during the run, as README.md says of both sizes, and as they are at 375×553.
- Seen: the page is left 98 px down, so the switch, Tap mode and Pause are all above the screen. The player has to scroll back to pause, while the robot rolls.

**3. On a very small phone, the red button is cut off or out of sight.**
- Input: start a quick sweep of `?apartment=1` on a touch screen of 568×320, 740×304 or 640×280, such as a small phone on its side with the browser's bars showing.
- Right: "In play, the figures, the whole board and the red button are in view together." That rule in README.md names no smallest size, and speaks of a very small phone on its side.
- Seen: the button is 48 px high, and 16 px, 32 px and all of it are below the screen. With a best, it's also out of sight upright at 320×454. The board still takes presses. None of these is among the six sizes, and it was so before Tap mode.

**4. If the browser can't save, its notice covers the red button and takes its taps.**
- Input: `?apartment=1` on a touch screen of 375×553, with the site's storage full. Turn Tap mode on, tap the board to start, and tap the middle of the red button.
- Right: the red button is in view, and the tap shuts the eyes.
- Seen: "Your changes couldn't be saved on this device." lies over nearly all of the button, and was still there 20 s into the run. The tap left the eyes open. The notice has a Dismiss button. Blocked storage shows it too, and the tap works on the other four phone sizes.

### For the owner to decide

README.md gives the first three as rules, but they could hurt a player.

- **Should P or the Pause button go on with the eyes shut, in Tap mode?** In apartment 20, tap to start and at 1.00 s. Open the list at 1.90 s, close it and press P. The robot falls 0.02 s later, with nothing held. Going on by a tap would have been safe.
- **Should a deep clean that's given up keep what it has kept?** In the ticket's case 3, open the list at 70.00 s, with 82% kept. Press Space, as the hint behind the list says to. That picks apartment 1 again, and the run is gone with no best. Falling would have scored 82%.
- **Should the red button say "Tap to shut its eyes" when the next tap won't?** In a pause on bare floor with the eyes open, it says so, and the tap only goes on. The ticket asks for "whichever is next".
- **Should Tap mode's tooltip show during play?** At 1280×600, click Tap mode, leave the mouse there and play with Space. The tooltip stays over the board's top right corner and part of the percent swept until the mouse moves.
