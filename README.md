# Peg Star Dice

Peg Star Dice is a dice-drafting game for one or two people, played in a browser. Each die skips your
thread around a ring of pegs. You cross strands to earn points, and try to get back to your starting
peg to bank them before the thread snaps.

It's written in Stet, whose pages are experimental, and it has been tried only in Chromium.

## Starting a game

You need Stet, and Node 22.15 or later. Run this in the project's folder, and open
http://127.0.0.1:8080.

    stet run --watch

Your first game is against Bobbin, on 13 pegs. **New game** offers three rivals or a friend, and rings
of 9, 13 or 17 pegs. Point at a die to see what it would do, and click it, or press its number, to
take it. A gold die closes your star, and a red one snaps your thread. At the end, each player can
save their star as an SVG picture. The browser keeps the game in progress, and a gallery of the eight
best stars.

For example, number the 13 pegs clockwise from 0 at the top. Four 4s take your thread to pegs 5, 10, 2
and 7, which puts 3 points at risk. A 5 then crosses two more strands, and lands on peg 0. That closes
a five-pointed star, and banks its 5 crossings with a bonus of 6. The game's own code agrees:

    $ stet eval site/src/hoop.stet 'wound([4, 4, 4, 4, 5]).score()'
    wound([4, 4, 4, 4, 5]).score() => 11

## The rules

1. Two players take turns choosing from six shared dice. Nobody can pass, even if every die would
   snap. When one die is left, all six are rolled again. A game is ten rolls, which is 25 picks each.
2. Each player has their own ring. The thread passes over as many pegs as the die shows, clockwise,
   and catches on the next, so a 1 moves it two pegs.
3. The new strand earns a point for each strand on the ring that it crosses. Crossings are counted
   from the order of the pegs, and strands that share a peg don't cross.
4. Those points are at risk until the thread lands on its starting peg. That closes a star, even if
   it's a triangle, and banks them with a bonus: 1, 3, 6, 10 or 15 for three to seven strands, and 21
   for more. The star stays on the ring, to be crossed.
5. Repeating a strand that's on the ring, in either direction, snaps the thread, even if that goes
   straight back to the start. The thread comes off, and its points are lost. Stars and banked points
   are safe.
6. After a close or a snap, a new thread starts one peg clockwise from where the last one started.
7. Each player begins with three nudges. A pick may spend one to take a die as one higher or one
   lower, never past 1 or 6. The thread does just what it would for that number, and the other dice
   are unchanged.
8. A snap on an unnudged die gives its player a nudge back, up to three. A nudged snap gives none.
9. The higher banked score wins, and equal scores tie. A thread that's left open scores nothing, and
   nor do leftover nudges.

The rings' sizes, the game's length and the bonuses were chosen after simulating some games.

### Nudges, hints and previews

- **−1** and **+1**, or the keys - and + (or =), choose a nudge. Choosing it again, or pressing Escape,
  cancels it. Nothing is spent until a die is taken, and the choice never carries into another turn
  or game.
- While a nudge is chosen, the picker's free dice go by their nudged numbers, and one that can't go
  that way can't be taken. Taken dice, and those on the waiting player's rim, show what was rolled.
- Each player's side shows their nudges. It also says "Closes with a 5" whenever that number would
  close their thread, on the table or not. A nudge button is gold when it would let the picker close.
- A die says "Blocks" only if the waiting player picks again in this roll, and it's the only free die
  that they could close with, counting any nudge that they hold.
- A person's preview is always of a die that has the pointer or the focus. After a new roll that's the
  focused die, unless the pointer is on another or a tap left the focus there. A tap takes a die at
  once, so on a touch screen you go by its color, its caption and its route.

### Undo

- **Undo**, or the key U, takes back the latest pick. Against a rival it takes back your latest pick
  with any reply, and a rival that's still choosing stops and takes nothing. It costs nothing, and
  there's no redo.
- Each use goes back one more pick, and holding U down counts once. It never brings back an earlier
  roll. When no pick can be taken back, the button is dimmed, and neither it nor the key does
  anything. Nor does the key behind a dialog.
- The game is then as it was before that pick, with no nudge chosen, and both players still get 25
  picks. The pick leaves no trace in an animation, a score, the chart, the gallery or a picture that's
  saved later, though one that has been downloaded can't be called back.
- A game's last pick can be undone until the next game begins. The game's stars then leave the gallery
  until it ends again, and any that they pushed out come back.

### The rivals

Against a rival, you always pick first. Its star isn't kept in the gallery, so that can be saved only
until the next game begins.

A rival weighs what a die gains for it against what the dice that it leaves would gain for you.
Bobbin looks at your reply, but gives it a tenth of the weight. Tassel looks at three picks, counting
its own, and Arachne to the end of the roll, within a second. None of them looks at a later roll.
They nudge by the same rules, count both players' nudges in every pick that they look at, and show a
nudge before they take the die.

To a rival, a banked point is worth 10. An open thread's points and bonus are worth 2 each for every
pick that its player has left, up to 6. It counts that bonus by the thread's strands so far. A held
nudge is worth 10 for each pick that its player has left, up to 60. Of choices that weigh the same,
it prefers no nudge, then the first die, then −1.

### Screens

With a browser font from 16 to 24 pixels and a window from 320 pixels wide, no hoop or rim die covers
a button or the tray, and both scores and every button are whole. Some may take a scroll down, as the
dice may on a narrow phone that's held sideways. Undo is in the top bar, away from the dice and the
nudges, and on an upright phone it's in the left corner. Forced colors and non-Latin keyboards aren't
supported.

### Saving

- A game is saved from its deal, and every pick, spent nudge and undo outlasts a reload and reaches
  another tab. A pick or an undo is dropped if another tab has just changed the game. The gallery also
  saves what it held before the last game ended, for an undo to bring back.
- While storage is full, play goes on unsaved. A reload or another tab then has the game as it was
  last saved, which may be in an earlier roll.
- If the saved game is deleted or can't be read, the page deals a new one as on a first visit, and the
  gallery stays as it is. A save that can't be read is left alone until someone plays.
- A saved pick that's illegal, or has an illegal nudge, is skipped, and the later picks then go to the
  other player. The page itself never saves such a pick.
- A star that can't be read is left out of the gallery, and isn't repaired. The rest are shown and
  kept, whatever has happened to what's saved for Undo. If the text has no list of stars, the gallery
  starts empty, and text that isn't JSON has none, even if it's only cut short.
- **Best stars** tells of either kind of damage whenever that gallery isn't full. The old text is set
  aside in storage as "shelf.unread" when the gallery is next saved.
- Games and stars from before there were nudges open with the same rings and scores, and an unfinished
  game goes on with three nudges each. Older versions of the page may not read what this one saves.

## What's proved

These hold for every ring and every run of dice.

**Threads and points** (ring, thread, hoop). Each player begins at the top of a bare ring, with no
points, and a die passes over exactly its number of pegs. Two strands cross exactly when their ends
alternate around the ring, and never when they share a peg, whatever their order or direction and
however the ring is turned. A thread is unbroken, no strand is on a ring twice, and threads snap, close
and start again exactly as rules 4 to 6 say. Every crossing counts once, and is banked if both strands
are in closed stars, or else at risk. A score never falls, and rises only at a close, by the amount in
the preview.

**Turns and nudges** (game, nudge). Turns alternate, and a game ends exactly when each player has had
25 picks. Until then at least two dice are free, each can be taken in any way that rule 7 allows, and
none is taken twice. A player's nudges change only as rules 7 and 8 say. Every legal pick does what its
preview says, and leaves the other ring and the rolls alone, and a refused pick changes nothing. A
player's ring and score come only from their own picks, and the leader is whoever has banked more.

**Rivals** (rival, weighing). A rival finds a legal pick whenever a die is free. It takes the one that
weighs most, which is its own gain less a share of the best that you can then do, counting both
players' nudges. Every rival gives your reply some weight, Arachne looks to the end of the roll, and
later rolls never change a choice. With the game's last pick, a rival banks the most that it can.

**Hints** (hints). "Closes with" finds the number that closes, and a number key finds a free die that
winds that number, whenever there is one. A nudge is gold exactly when some pick with it would close.

**Saved games and Undo** (record). A saved game comes back with the same ring and dice, and if its
picks are all legal, with the same picks. A pick or an undo is dropped if the saved game is no longer
the one that the page has. An undo is possible exactly when a person has picked from the roll that's
on the table. It takes back the latest pick, or two if that was a rival's, and leaves the game just as
it was before them, in the same roll and with a person to pick.

**The gallery** (keepsake, gallery). A player's star has the same threads and score as their ring.
Adding new stars leaves at most eight, with the highest first, and never adds one that's there. A
game's end adds the stars that it offers, and drops or leaves out a star only for eight that score at
least as much. Undoing it keeps every star but those that the ending brought, unless eight as good
stay, whatever else is missing from what's saved for Undo. Ending and then undoing leaves the stars
that there were, in order, provided that none was from that game. An unfinished game leaves the
gallery alone, unless it has the same dice as the last game to end.

The compiler also checks that the page draws random numbers only to deal a whole game, and never while
it saves a pick, undoes one or takes a rival's turn.

The proofs cover what the rules work out, and not the browser's storage, where one change can be lost
if two tabs save within a few milliseconds. Nor do they show that the code always gives an answer. It
could hang, or stop at a number or an index that's out of range.

## What's only tested

**The page** is only tested, in whether it asks the right rule at the right time, shows the answer and
saves it. Tests read it back after every pick of a whole game on each ring, and after every undo in
another. They try keys, double clicks, generated play in two tabs, reloads, old saves, and storage
that's full, damaged or deleted. They also check that a deleted game's dice never come back, and that
no later roll is shown.

**The rules and the rivals** are compared with separate, plain models. Those check that peg order
agrees with straight lines, how far Bobbin and Tassel look, how much each rival minds your gain and
how it breaks ties. On 13 pegs, each rival beats the one before it in most of 400 games. "Blocks" and
the dice on the rims are checked in ten games on each ring, and the dice's fairness over 216,000
throws.

**The gallery** has several parts that are only tested. These are which stars a game offers, which
ones an older save's ending brought, that the older of two tied stars stays ahead, a second ending
after an undo that it missed, and reading damaged text. So is trying again after a failed save, which
the page does when it opens on that game and before the next one begins.

**The layout** is checked on some 230 screens with fonts from 16 to 24, for anything that's cut off or
overlaps. On six screens, Undo is checked to be at least 44 pixels each way, and as far from every die
and nudge. A rim die is checked to take no tap from outside its hoop's square.

Arachne's time was measured by hand, in ten positions with six different dice and three nudges each.
It took at most 61 ms, or 231 ms with the processor slowed four times. The animations were only looked
at. A move's notes and **Mute** are tested, but nobody has listened to them. **Mute** and **Undo** let
the last move's notes ring out, which takes up to two seconds.

## The code

    stet test --scripts # runs the tests, some of them in Chromium
    stet prove          # proves the claims
    stet release        # writes the site to site/dist

The program is in site/src. There a *star* is one closed thread, and a *keepsake* is the whole hoop
that a player saves, which the page calls their star. The *gallery* is what the page calls Best stars,
and storage still has it under its old name, "shelf".

| Files | What they have |
|-|-|
| ring, thread, hoop, nudge, game, rival, candidate | The rules, and their claims |
| weighing | What the rival's claims mean by a pick's weight. The page never runs it |
| record, keepsake, gallery, gallery_damage | What's saved. It's dice and picks, so every score is worked out again by the rules |
| hints, words, geometry, dyes, tune, poster | Plain functions for what's said, drawn and played |
| session, saved_gallery | The game and the gallery that this browser keeps |
| turns, dealer | Starting a game, picking and undoing, and throwing the dice |
| nudging, preview, animations, sound | The rest of the page's state |
| app, and the rest | The views, most of them with a style sheet of the same name |
| site/layouts.css | The list of layouts, and every style that depends on the window's size |

A file's tests are in the .tests file of the same name. The rules that span several files have
undo.tests, keys.tests, old_saves.tests and layout.tests, and the two scripts in test/ try the layout
with larger fonts. The tests share the sample games, page steps and page readings in site/src/helpers.
model.tests, rival_model.tests, weighing.stet and the spec functions look like copies of the code that
they check. Keep them apart from it, or one slip would change both.

The page uses Stet's look, icons, dialogs and shortcuts. It leaves out extra/data_table, since the
gallery is a few pictures with nothing to sort or filter. It leaves out tooltips and toasts too, since
they'd cover the hoops or the dice, so previews and moves are told in a fixed place under the tray.
