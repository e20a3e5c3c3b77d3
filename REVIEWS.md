# Reviews

The bugs, the fault and the ten questions below have all been settled, by the ticket "Five faults".
README.md has the rules as they now are.

## 2027-01-08, at 3bbb961, a second look

**I found two bugs.** Both can make a player take a die that they didn't mean to. I found no wrong
score and no lost data.

### Bugs

**1. With a large browser font, a click on one die takes another, and both scores are hidden.**

- Input: set the browser's default font size to 20 pixels, and its window to 860 by 700. Between
  friends on 13 pegs, with a first roll of 1, 2, 3, 4, 5, 6, click the middle of the 4 in the tray.
- Right: "Sun took a 4", since README.md says to click a die to take it. Both scores are in sight.
- Seen: "Sun took a 1." Sun's hoop lies over the tray, with its rim's 1 on the 4. Sun's banked score
  is behind the tray, and Moon's is off the right edge, where no scrolling reaches it.
- The click did the same at 800 by 600, and at 960 by 700 with a font of 24. In a window 700 high,
  the hoop overlaps the tray at widths from 760 to 1000 with a font of 20, and to 1180 with 24. Even
  with the usual 16, it overlaps by up to 22 pixels at widths from 760 to 800.

**2. A preview sticks to a die that has neither the pointer nor the focus.**

- Input: between friends on 13 pegs, the first two rolls are both 1, 2, 3, 4, 5, 6. Click the 1 in
  the tray, and press 2 and 3. Point at the 6 on Moon's rim, and press 4. Move the pointer to an empty
  part of the page, and press 5. When the new roll has landed, press Enter.
- Right: before Enter, the preview is of the focused 1. README.md says "After a new roll, the focused
  die has a preview, unless the pointer is on another". It is so if you never point at the rim.
- Seen: the 6 is lifted and drawn on the hoop, with "Skip 6 pegs and cross 1 strand", five seconds
  later too. Enter gives "Moon took a 1", and the 6 is then previewed for Sun.

### What I tried

All of it was on the built page, in Chromium. Apart from what's above and below, it was right.

- What's drawn, against a separate model, through nine games in one tab with no reload: 487 picks
  from the tray and the rims, with nudges, undos and changes of ring. That covered strands, stars,
  crossings, previews, rim dice, the chart, the gallery's hoops and 26 downloaded pictures.
- Saving from an open gallery after another tab changed it, and a tied game of two stars of 25 strands
  and 197 points each.
- Widths from 320 to 1500, at seven heights with the usual font and at one with larger fonts. What
  lies under each part of every button and rim die, in 42 positions on 16 screens. High contrast.
- Holding Enter and Space, keys with Ctrl, Alt or Meta, the number pad's + and -, U with the focus
  outside a dialog, a game that ends behind a dialog, and double taps on the dialogs' buttons.
- Arachne in 24 late positions on 17 pegs, with the processor slowed six times. It held the page up
  for 423 ms at most.

I didn't try another browser, a real phone or a screen reader, or listen to the sound.

### For the owner to decide

These follow the seven questions of the review below. I saw each of them.

8. **May a die on the rim overlap the nudge buttons?** It's question 7 at the bottom of Sun's hoop.
   At 412 by 915 on 17 pegs, a tap 3 pixels inside the top of −1 took a die. One 6 pixels inside
   chose the nudge.
9. **Should the page suit high contrast?** With forced colors, New game doesn't show which ring is
   chosen, no star bonus is lit, and the tokens for held nudges are hollow, like spent ones.
10. **Should U work on a Russian or Greek keyboard?** The key in U's place does nothing there.

## 2027-01-08, at 076e7fd, after Undo

**I found no bug that a player can reach.** One fault loses a star, but only after storage is edited
by hand.

### What I tried

All of it was on the built page, in Chromium.

- 23 whole games with random rings and opponents, shared between a desktop tab and a touch tab, with
  nudges, keys, reloads and 232 undos, 19 of them of a game's end. After each step I compared both
  tabs' points, nudges, captions and hints, and the saved gallery, with a separate model that counts
  crossings from straight lines. They agreed, as did all 606 of the rivals' picks.
- Ending and undoing 150 times with three tabs and a full gallery, and U 40 times at about the moment
  that a rival picked in two tabs. A frozen tab, and Back to a game that had changed.
- Storage that's full, blocked, cut short or from a newer version, and the two older pages beside
  this one.
- U behind each dialog, Caps Lock, French and German keys, double taps, taps on a backdrop, two
  downloaded pictures, and Undo's distance from the dice and nudges on 30 screens (59 pixels at least).

I didn't try another browser, a real phone or a screen reader, or listen to the sound.

### The fault

**Deleting the saved game also deletes a star from the gallery.**

- Input: on a first visit, finish the game and start another, without reloading. From another tab or
  the developer tools, run `localStorage.removeItem("game")`.
- Right: the gallery keeps the finished game's star, since README.md lets an ending be undone only
  "until the next game begins". The new game has new dice.
- Seen: the first game's dice came back, and "Oropix, 136 points" left the gallery, with no warning.
  It was still gone after a reload. Clearing all of the site's storage brings those dice back too.

### For the owner to decide

README.md names the first five. I saw each of them.

1. **Should one unreadable star cost the whole gallery?** With one of eight damaged, the page says
   "There are none yet", with no warning, and the next finished game replaces all eight. Damage to
   what the gallery keeps for Undo hides good stars too.
2. **Should New game warn that it gives up an undone ending's stars?** U on the result screen and then
   New game loses them for good. The dialog says only "This ends the game that you're playing."
3. **Do the older pages still matter?** A game that ended on the page from before Undo pushed two
   stars out of a full gallery. Undoing it on this page left six. The page from before nudges showed
   a new game in place of one at pick 20, and one click there replaced it in both tabs.
4. **May an undo show a player the next roll?** Taking a roll's last die and undoing it does, for free.
5. **Should an illegal saved pick refuse the save?** It's skipped without warning, and later picks go
   to the other player. I got one only by editing the save.
6. **Should narrow phones be fitted sideways?** At 568 by 320 and 619 by 360, Undo fits, but the dice
   need a scroll of up to 206 pixels.
7. **May a die on the rim overlap the top bar?** On most upright phones, the touch area of the die at
   the top of Moon's hoop covers up to 12% of How to play or Best stars, along the bottom edge. Taps
   down the middle of those buttons worked, at 390 by 844.
