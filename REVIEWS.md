# Reviews

The three bugs below have since been fixed, and so have the raked guides and the card on a phone
held sideways. The owner settled the other questions as built, and README.md gives them as limits.

## 2027-01-08, of 7e95ac5

Two bugs, both on touch screens. Neither costs stars or a best. They were seen in the built page, in
Chromium 156 with touch emulated through its DevTools protocol, and not on a real phone.

### Bugs, worst first

**1. A finger that's already heating when the card comes up dismisses it.**

- Input: a touch screen of 375 by 667, hearth 1. Start over, and hold from 1.0 s to 2.5 s, and again
  every 7 s, until the last speck lands. Half a second later, before the card shows, put a finger on
  "Hold to heat" at (284, 455), and lift it after 1.5 s without moving it.
- Right: the card stays. README.md says that "a late pulse can't dismiss it", and this press was on
  the heat button, and began before there was a card.
- Seen: lifting the finger presses "Try again", which has come up under it. The card goes after
  1.2 s and the hearth is reset. Unless the round set a best, it can no longer be watched. In the
  middle of the heat button, at (187, 443), it presses "Watch".
- Holds of 0.95 s and 2.5 s did the same. The card stayed for a mouse, and for a finger that lifted
  within its first 0.7 s. Some phones send no click after a long hold, and may not show this.

**2. On a touch screen, the heat button or the picture can run off the first screen.** This is minor.

- Input: a touch screen of 1366 by 641. Win hearth 1, so that it has a best, and press "Try again".
- Right: README.md has the picture and the button on the first screen from 480 by 260 upward, and
  app.tests asks for that at this very size, with a best. With a mouse they fit.
- Seen: 28 of the button's 51 pixels are below the screen. It's 28 at 900 by 641 too, 19 at 1024 by
  650 and 12 at 1133 by 674. On a phone held sideways (480 by 260, 568 by 320, 844 by 390, 915 by
  412), the picture's bottom 5 pixels are cut off on every hearth. 375 by 667 is fine.

### For the owner to decide

- **The guide can't finish four raked hearths.** The ticket keeps it unchanged, and README.md says
  that it's timed for the usual place, but the page doesn't tell the player. Followed exactly for 60
  swings, it leaves 4 specks on hearth 4 raked left, 12 on hearth 6 raked left, 73 of 140 on hearth 7
  raked left and 1 on hearth 7 raked right. The other 17 ways earn three stars.
- **A double click or double tap on "Watch" throws the replay away.** The second one lands on the
  picture or the heat button, and takes over on a fresh hearth. Unless the round set a best, it can't
  be watched again. A double click on "Try again" or "Next hearth" starts the count of swings.
- **A speck can pass through the side of a dish,** as README.md allows. With hearth 7's guide played
  0.1 s early, 6 specks passed through a bowl. It didn't happen on the other hearths, early or late.
- **A best that no longer plays to its figures vanishes without a word,** and any round with a star
  may replace it. README.md says so. It would matter after a change to the physics or to a hearth.

### What else was tried, and held

- 21 random rounds of up to 89 swings, one for each hearth and position, some with many uses of "Go
  back". Each was replayed at uneven frame times. After going back, and at each swing of the replay,
  the figures matched the original's, and so did the pixels wherever the heat was off. The four
  places always added up, and nothing clung when the pull could hold nothing.
- Two tabs, with a worse round after a better one. Full storage, blocked storage, and ten damaged
  bests. A best of 60 swings, whose hearth opens in under 0.2 s.
- Space after a click on each control, keys behind the card, the help opened as the last speck
  lands, two fingers, a canceled touch and two mouse buttons.

## 2027-01-08, a second look, of b7cd1cb

The code is as it was in the review above, whose findings still stand. This one found one more bug,
which is minor and harms nothing that's saved. The page was tried in headless Chromium 156, with
keys, touch and display settings emulated through its DevTools protocol.

### Bug

**The heat sticks on if the player leaves the page during a press, and comes back.**

- Input: hearth 2. Start over, and hold Space from 1.0 s. At 1.2 s press the mouse's Back button, so
  that the tab goes to the page before. Let go of Space there, and press Forward. Then touch nothing.
- Right: the round carries on with the heat off, since nothing is held. README.md says "let go to
  cool it", and the heat does go off if the player leaves for another tab instead.
- Seen: "Hold to heat" stays lit. Ten seconds later the crystal is at 120 °C, and 20 or more specks
  have been dropped, which costs the round its Clean star. It happened in each of four tries. With
  Space let go just before Back, the crystal is at 20 °C and none is dropped.
- Clicking the heat button, or pausing and resuming, doesn't free it. Another press of Space does,
  and so does "Start over". Leaving with the mouse held on the heat button sticks it on too, until
  the next click there.

### For the owner to decide

- **On a phone held sideways, the card's buttons can be out of sight.** At 568 by 320 and 844 by 340
  none of them shows, and at 844 by 390 half of each does. The card scrolls to them, but a tap
  outside it does nothing. README.md promises the first screen only for the tabs, the picture and
  the heat button.
- **Escape on the card loses "Watch".** The finished round stays in the picture, but nothing brings
  its card back, so it can't be watched unless it set a best.
- **High-contrast themes are partly unreadable.** In a dark one, the chosen hearth's number is black
  on dark brown. In a light one, unearned stars are solid and nearly black, so an unplayed hearth
  seems to have three, and the chart's "ash" labels all but vanish. In both, the heat button has no
  outline.
- **The letter keys do nothing on a Russian or Greek layout,** as tried with K. The buttons remain.
- **In the smallest window, the coaching hides the gauge that it's about.** At 480 by 260 on hearth
  1, "heat just until the gauge is empty" covers nearly half of the gauge in mid-swing, and reaches
  below all of it at the ends. At 375 by 667 it's clear.

### What else was tried, and held

- 3,600 random uses of the controls, by key, mouse and touch, against a separate model of README.md.
  They mixed raking, demonstrations, "Watch best", going back, pauses, the help, tabs, a held Space,
  lost focus and resizing. The hearth, the heaps' position, the pause and the heat always matched,
  the places added up, and the saved stars and best didn't change.
- 840 rounds of the guide with uneven timing, over every hearth and position, in a test of the rules.
  All 825 that could be a best read back from their saved form. None lost its Clean star through a
  speck that counted as both dropped and in the wrong dish.
- 210 rounds of random presses, also over every hearth and position. Each ended within 199 swings,
  so none left a speck out of reach.
- Storage that's full and then freed. The waiting stars are saved at the next win. A waiting best is
  saved at the next win on its own hearth, and is otherwise lost at a reload, while the page still
  says that changes couldn't be saved.
- Storage cleared by another tab, and a best set by another tab while this one was away by Back.
- A best of 60 swings beside the hint at ten sizes, with a mouse. Caps Lock, Ctrl, Alt and repeating
  keys, the order of Tab, and tabbing away with Enter held on the heat button. Reduced motion.
- Turning sound on after a muted start, and waking it after a suspension. A browser with no sound.
- An hour's round adds 6 MB of memory, and slow/run.sh passes.
