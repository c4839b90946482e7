# Reviews

## 2027-01-08, of 7e95ac5

Two bugs, both on touch screens. Neither costs stars or a best. They were seen in the built page, in
Chromium 156 with touch emulated through its DevTools protocol, and not on a real phone.

### Bugs, worst first

**1. A finger that's already heating when the card comes up dismisses it.**

- Input: a touch screen of 375 by 667, hearth 1. Start over, and hold from 1.0 s to 2.5 s, and again
  every 7 s, until the last speck lands. Half a second later, before the card shows, put a finger on
  "Hold to heat" at (284, 455), and lift it after 1.5 s without moving it.
- Right: the card stays. README.md says that "a late pulse can't dismiss it", and this press was on
  the heat button, and began before there was a card.
- Seen: lifting the finger presses "Try again", which has come up under it. The card goes after
  1.2 s and the hearth is reset. Unless the round set a best, it can no longer be watched. In the
  middle of the heat button, at (187, 443), it presses "Watch".
- Holds of 0.95 s and 2.5 s did the same. The card stayed for a mouse, and for a finger that lifted
  within its first 0.7 s. Some phones send no click after a long hold, and may not show this.

**2. On a touch screen, the heat button or the picture can run off the first screen.** This is minor.

- Input: a touch screen of 1366 by 641. Win hearth 1, so that it has a best, and press "Try again".
- Right: README.md has the picture and the button on the first screen from 480 by 260 upward, and
  app.tests asks for that at this very size, with a best. With a mouse they fit.
- Seen: 28 of the button's 51 pixels are below the screen. It's 28 at 900 by 641 too, 19 at 1024 by
  650 and 12 at 1133 by 674. On a phone held sideways (480 by 260, 568 by 320, 844 by 390, 915 by
  412), the picture's bottom 5 pixels are cut off on every hearth. 375 by 667 is fine.

### For the owner to decide

- **The guide can't finish four raked hearths.** The ticket keeps it unchanged, and README.md says
  that it's timed for the usual place, but the page doesn't tell the player. Followed exactly for 60
  swings, it leaves 4 specks on hearth 4 raked left, 12 on hearth 6 raked left, 73 of 140 on hearth 7
  raked left and 1 on hearth 7 raked right. The other 17 ways earn three stars.
- **A double click or double tap on "Watch" throws the replay away.** The second one lands on the
  picture or the heat button, and takes over on a fresh hearth. Unless the round set a best, it can't
  be watched again. A double click on "Try again" or "Next hearth" starts the count of swings.
- **A speck can pass through the side of a dish,** as README.md allows. With hearth 7's guide played
  0.1 s early, 6 specks passed through a bowl. It didn't happen on the other hearths, early or late.
- **A best that no longer plays to its figures vanishes without a word,** and any round with a star
  may replace it. README.md says so. It would matter after a change to the physics or to a hearth.

### What else was tried, and held

- 21 random rounds of up to 89 swings, one for each hearth and position, some with many uses of "Go
  back". Each was replayed at uneven frame times. After going back, and at each swing of the replay,
  the figures matched the original's, and so did the pixels wherever the heat was off. The four
  places always added up, and nothing clung when the pull could hold nothing.
- Two tabs, with a worse round after a better one. Full storage, blocked storage, and ten damaged
  bests. A best of 60 swings, whose hearth opens in under 0.2 s.
- Space after a click on each control, keys behind the card, the help opened as the last speck
  lands, two fingers, a canceled touch and two mouse buttons.
