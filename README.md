# Peg Star Dice

A dice-drafting game for one or two people. Each die skips your thread around a ring of pegs. Cross
strands to earn points, and get back to your starting peg to bank them before the thread snaps.

Point at a die to see what it would do, and click it, or press its number, to take it. A gold die
closes your star, and a red one snaps your thread. To take a die as one lower or higher, choose
**−1** or **+1** first. **Undo**, or the key U, takes a pick back. **New game** offers three rivals or
a friend, and rings of 9, 13 or 17 pegs. At the end, each player can save their star as an SVG
picture. The browser keeps the game in progress, and the eight best stars.

It's written in Stet, whose pages are experimental. It has been tried only in Chromium.

    stet run --watch    # serves the page, and needs Node 22.15 or later
    stet test --scripts # runs the tests, some of them in Chromium
    stet prove          # proves the claims
    stet release        # writes the site to site/dist

## The rules

1. Two players take turns choosing from six shared dice. When one is left, all six are rolled again.
   A game is ten rolls, which is 25 picks each.
2. Each player has their own ring. The thread passes over as many pegs as the die shows, clockwise,
   and catches on the next.
3. The new strand earns a point for each strand on the ring that it crosses. Crossings are counted
   from the order of the pegs, and strands that share a peg don't cross.
4. Those points are at risk until the thread lands on its starting peg. That closes a star, and banks
   them with a bonus: 1, 3, 6, 10 or 15 for three to seven strands, and 21 for more. The star stays
   on the ring, to be crossed.
5. Repeating a strand that's on the ring, in either direction, snaps the thread. It comes off, and
   its points are lost. Stars and banked points are safe.
6. After a close or a snap, a new thread starts one peg clockwise from where the last one started.
7. Each player begins with three nudges. A pick may spend one to take a die as one higher or one
   lower, never past 1 or 6. The thread does just what it would for that number, and the other dice
   are unchanged.
8. A snap on an unnudged die gives its player a nudge back, up to three. A nudged snap gives none.
9. The higher banked score wins, and equal scores tie. A thread that's left open scores nothing, and
   nor do leftover nudges.

### The rivals

A rival weighs what a die gains for it against what the dice that it leaves would gain for you.
Bobbin looks at your reply, but gives it a tenth of the weight. Tassel looks at three picks, counting
its own, and Arachne to the end of the roll, within a second. None of them looks at a later roll.
They nudge by the same rules, count both players' nudges in every pick that they look at, and show a
nudge before they take the die.

To a rival, a banked point is worth 10. An open thread's points and bonus are worth 2 each for every
pick that its player has left, up to 6. It counts that bonus by the thread's strands so far. A held
nudge is worth 10 for each pick that its player has left, up to 60. Of choices that weigh the same,
it prefers no nudge, then the first die, then −1.

### The page

- Each player's nudges are shown during play. So is "Closes with a 5", whenever some number would
  close their thread, on the table or not.
- **−1** and **+1**, or the keys - and + (or =), choose a nudge. The free dice then go by their nudged
  numbers, for the picker alone, and one that can't go that way can't be taken. Choosing it again, or
  Escape, cancels. Nothing is spent until a die is taken, and the choice never carries into another
  turn or game.
- A nudge button is gold when it would let the picker close.
- A die says "Blocks" only if the waiting player picks again in this roll, and it's the only free die
  that they could close with, counting any nudge that they hold.
- A die that has been taken shows the number that was rolled. The dice on the waiting player's rim
  are never nudged.
- A person's preview is always of a die that has the pointer or the focus.
- After a new roll, the focused die has a preview, unless the pointer is on another or a tap left
  the focus there.
- Against a rival, the person always picks first.
- A tap takes a die, so on a touch screen the player goes by its color, its caption and its route.
- With a browser font from 16 to 24 pixels and a window from 320 pixels wide, no hoop or rim die covers
  a button or the tray, and both scores and every button are whole. Some may take a scroll down.
- A narrow phone that's held sideways may need a scroll to reach the dice. Forced colors and non-Latin
  keyboards aren't supported.

### Undo

- Between friends, **Undo** or U takes back the latest pick. Against a rival, it takes back your
  latest pick, with any reply. A rival that is still choosing stops, and takes nothing.
- The game is then as it was before that pick, and both players still get 25 picks. No nudge is
  chosen, and no undone pick is still being animated.
- Using it again takes back the pick before. Holding U down counts once. It costs nothing, and
  there's no redo.
- It never brings back an earlier roll. Once the next roll is out, the picks before it stand.
- When no pick can be taken back, the button is dimmed, and neither it nor the key does anything.
  Nor does the key behind a dialog.
- An undo outlasts a reload and reaches another tab. Like a pick, it's dropped if another tab has
  just changed the game.
- An undone pick leaves no trace in a score, the chart, the gallery or a picture that's saved later.
- The button is in the top bar, away from the dice and the nudges. On an upright phone it's in the
  left corner, since the right is just above the dice on a hoop's rim.
- A game's last pick can be undone too, until the next game begins. The game's stars then leave the
  gallery until it ends again, and any that they pushed out come back. A picture that has already
  been downloaded can't be called back.

### Saving

- Nudges outlast a reload and reach another tab. Games and stars from before there were nudges open
  with the same rings and scores, and an unfinished game goes on with three nudges each.
- The gallery also saves what it held before the last game ended, for an undo to bring back.
- Older versions of the page aren't catered for, and may not read what this one saves.
- If the saved game is deleted, the page deals a new one as on a first visit, and the gallery stays
  as it is.
- While storage is full, the game goes on unsaved. A reload or another tab then has the game as it
  was last saved, which may be in an earlier roll.
- An illegal saved pick is skipped, and so is one with an illegal nudge. The later picks then go to
  the other player. The page itself never saves such a pick.
- A rival's star isn't kept in the gallery. It can be saved only until the next game begins.
- A star that can't be read is left out of the gallery, and isn't repaired. The rest are shown and
  kept, whatever has happened to what's saved for Undo. If the text has no list of stars, the gallery
  starts empty. Text that isn't JSON has none, even if it's only cut short. Either way, Best stars
  says so whenever that gallery isn't full, and the old text is set aside in storage as
  "shelf.unread" when the gallery is next saved.

### Where the brief was silent

- "Skip" is taken literally, so a 1 moves the thread two pegs.
- Any closed thread is a star, even a triangle.
- Going straight back to the start along the first strand is a repeat, so it snaps.
- A player can't pass, even if every die would snap.
- The rings' sizes, the game's length and the bonuses were chosen after simulating some games.

## What's proved

These hold for every ring and every run of dice. [Where the proofs stop](#where-the-proofs-stop) says
what they leave out.

**Crossings** (ring.stet)

- A die passes over exactly its number of pegs.
- Two strands cross exactly when their ends alternate around the ring, and never when they share a
  peg. It doesn't matter which came first, which way they were wound or how the ring is turned.

**Threads and points** (thread.stet, hoop.stet)

- Each player begins at the top of a bare ring, with no points.
- A thread is unbroken from its starting peg, and no strand is on a ring twice.
- A thread snaps exactly when it repeats a strand. Otherwise it closes exactly when it lands on its
  start. The next thread starts where rule 6 says.
- Every crossing on the ring counts once. It's banked if both strands are in closed stars, and
  otherwise it's at risk.
- A score never falls. It rises only when a thread closes, by the amount in the preview, with the
  bonus of rule 4.

**Turns and nudges** (game.stet, nudge.stet)

- Turns alternate, and a game ends exactly when each player has had 25 picks.
- Until then, at least two dice are free. Each can be taken as it is, or with any nudge that rule 7
  allows. No die is taken twice.
- A nudge changes a die by exactly one, never past 1 or 6, and only for a player who holds one.
- A player begins with three nudges, and always holds from zero to three. Only their own nudged pick
  or unnudged snap changes that, as rules 7 and 8 say.
- Every legal pick has a preview, and does what that says. It leaves the other player's ring and the
  rolls alone. A refused pick changes nothing.
- A player's ring comes only from their own picks, and their score is the sum of what those banked.
  The leader is whoever has banked more.

**Rivals** (rival.stet, weighing.stet)

- A rival finds a pick whenever a die is free, and only one that a person could make.
- It takes the pick that weighs most: its own gain, less a share of the best that you can then do,
  counting both players' nudges.
- Every rival gives your reply some weight, and Arachne looks to the end of the roll. Later rolls
  never change a rival's choice.
- With the game's last pick, a rival banks the most that it can, even if that takes a nudge.

**Hints** (hints.stet)

- "Closes with" finds the one number that closes, whenever there is one.
- A nudge is gold exactly when some pick with it would close.
- A number key finds a free die that winds that number, whenever there is one.

**Saved games and Undo** (record.stet)

- A saved game comes back with the same ring and dice. If its picks are all legal, none is lost or
  changed, so the threads, points and nudges are the same too.
- A pick or an undo is dropped if the saved game is no longer the one that the page has.
- An undo is possible exactly when a person has picked from the roll that's on the table. It takes
  back the latest pick, or two if that was a rival's. It never brings back an earlier roll, or leaves
  a rival to pick.
- After an undo, the game is just as it was before those picks, with the same dice to come and 25
  picks each.

**The gallery** (keepsake.stet)

- A player's star has the same threads and score as their ring in the game.
- Adding new stars leaves at most eight, with the highest first. It never adds one that's there.
- A game's end adds the stars that it offers. It leaves out or drops a star only if the eight that
  stay score at least as much.
- Undoing an ending keeps every star but those that the gallery noted for that ending, unless eight
  as good stay. That holds whatever else is missing from what's saved for Undo.
- Ending a game and then undoing that leaves the gallery with the stars that it had, in order,
  provided that none of them was from that game.
- An unfinished game leaves the gallery alone, unless it has the same dice as the last game to end.
  The gallery takes that for an undo.

Which stars a game offers is only tested. So are reading a damaged gallery, and a second ending when
the gallery missed the undo between.

The compiler also checks that the page draws random numbers only to deal a whole game, and never
while it saves a pick, undoes one or takes a rival's turn.

### Where the proofs stop

- They cover what the rules work out. That the page asks the right rule at the right time, shows its
  answer and saves it is only tested. That includes a rival choosing again when another tab changes
  the game.
- They don't cover the browser's storage. If two tabs save within a few milliseconds, one change can
  be lost. If a saved game can't be read, the page opens with a new one.
- They don't show that the code always gives an answer. It could hang, or stop at a number or an index
  that's out of range. Those are checked as it runs, wherever they aren't proved safe.

## What's only tested

- That peg order agrees with straight lines, for every pair of strands on every ring, and that scores
  agree with a separate, plain model on generated dice.
- How far Bobbin and Tassel look, how much weight each rival gives to your gain, and how it breaks
  ties. Each agrees with a separate, plain model at every pick of eight games on each ring, and in
  generated positions. They close, block and avoid snaps in set positions, and on 13 pegs each beats
  the one before it in most of 400 games.
- That a game is saved from its deal, except that an old save that can't be read is left alone until
  someone plays. That a deleted game's dice never come back. That the page asks the rival you
  chose, and shows no later roll.
- That the gallery keeps only people's stars from finished games. If saving them fails, the page
  tries again when it opens on that game, and before the next one begins. That the older of two tied
  stars stays ahead.
- That a damaged gallery keeps each star that can be read, with junk in generated places, and says
  what's left out.
- That the page tells the gallery of an undo, even with two tabs, full storage or a reload between.
  That the scores, the chart and the saved picture show no undone pick.
- That after each undo in a whole game, the page says just what it did before that pick. That an undo
  stops a rival, cancels a nudge and ends the undone animation, and that the button is at least 44
  pixels each way and as far from every die and nudge, on six screens.
- That the dice are fair, over 216,000 throws, and that a move plays no notes after **Mute**.
- That a game comes back from its saved text, and that games and stars from before nudges still open.
- That a preview is of a die that has the pointer or the focus, in generated play in two tabs.
- That "Blocks" and the dice on the rims match the picks that could follow, in ten games on each ring.
- All else that the page shows and does: figures, drawings and the saved picture, through a whole
  game on each ring; choosing and canceling a nudge, the chart, keys, double clicks, reloads, two
  tabs, and full or damaged storage.
- That the game, the result and the dialogs fit, with nothing cut off or overlapping, on some 230
  screens with fonts from 16 to 24, and that a rim die takes no tap from outside its hoop's square.

Arachne's time was measured by hand, in Chromium. In ten positions with six different dice and three
nudges each, it took at most 61 ms, or 231 ms with the processor slowed four times.

The animations were only looked at. The notes for a move are tested, but nobody has listened to them.
**Mute** and **Undo** let the last move's notes ring out, which takes up to two seconds.

## The code

It's all in site/src, apart from the scripts in test/, which try the built page with larger fonts.

| Files | What they have |
|-|-|
| ring, thread, hoop, nudge, game, rival | The rules, and their claims |
| weighing | What the rival's claims mean by a pick's weight. The page never runs it |
| record, keepsake | What's saved. It's dice and picks, so every score is worked out again by the rules |
| hints, words, geometry, dyes, tune, poster | Plain functions for what's said, drawn and played |
| session, best_stars, sound | The page's state |
| app, and the rest | The views, most of them with a style sheet of the same name |

The page uses Stet's look, icons, dialogs and shortcuts. It leaves out extra/data_table, since the
gallery is a few pictures with nothing to sort or filter. It leaves out tooltips and toasts too, since
they'd cover the hoops or the dice, so previews and moves are told in a fixed place under the tray.
