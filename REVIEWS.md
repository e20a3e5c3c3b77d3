# Reviews

## 2027-01-08, at 076e7fd, after Undo

**I found no bug that a player can reach.** One fault loses a star, but only after storage is edited
by hand.

### What I tried

All of it was on the built page, in Chromium.

- 23 whole games with random rings and opponents, shared between a desktop tab and a touch tab, with
  nudges, keys, reloads and 232 undos, 19 of them of a game's end. After each step I compared both
  tabs' points, nudges, captions and hints, and the saved gallery, with a separate model that counts
  crossings from straight lines. They agreed, as did all 606 of the rivals' picks.
- Ending and undoing 150 times with three tabs and a full gallery, and U 40 times at about the moment
  that a rival picked in two tabs. A frozen tab, and Back to a game that had changed.
- Storage that's full, blocked, cut short or from a newer version, and the two older pages beside
  this one.
- U behind each dialog, Caps Lock, French and German keys, double taps, taps on a backdrop, two
  downloaded pictures, and Undo's distance from the dice and nudges on 30 screens (59 pixels at least).

I didn't try another browser, a real phone or a screen reader, or listen to the sound.

### The fault

**Deleting the saved game also deletes a star from the gallery.**

- Input: on a first visit, finish the game and start another, without reloading. From another tab or
  the developer tools, run `localStorage.removeItem("game")`.
- Right: the gallery keeps the finished game's star, since README.md lets an ending be undone only
  "until the next game begins". The new game has new dice.
- Seen: the first game's dice came back, and "Oropix, 136 points" left the gallery, with no warning.
  It was still gone after a reload. Clearing all of the site's storage brings those dice back too.

### For the owner to decide

README.md names the first five. I saw each of them.

1. **Should one unreadable star cost the whole gallery?** With one of eight damaged, the page says
   "There are none yet", with no warning, and the next finished game replaces all eight. Damage to
   what the gallery keeps for Undo hides good stars too.
2. **Should New game warn that it gives up an undone ending's stars?** U on the result screen and then
   New game loses them for good. The dialog says only "This ends the game that you're playing."
3. **Do the older pages still matter?** A game that ended on the page from before Undo pushed two
   stars out of a full gallery. Undoing it on this page left six. The page from before nudges showed
   a new game in place of one at pick 20, and one click there replaced it in both tabs.
4. **May an undo show a player the next roll?** Taking a roll's last die and undoing it does, for free.
5. **Should an illegal saved pick refuse the save?** It's skipped without warning, and later picks go
   to the other player. I got one only by editing the save.
6. **Should narrow phones be fitted sideways?** At 568 by 320 and 619 by 360, Undo fits, but the dice
   need a scroll of up to 206 pixels.
7. **May a die on the rim overlap the top bar?** On most upright phones, the touch area of the die at
   the top of Moon's hoop covers up to 12% of How to play or Best stars, along the bottom edge. Taps
   down the middle of those buttons worked, at 390 by 844.
