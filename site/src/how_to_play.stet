// The rules, each with a picture that the game's own code works out.
import widgets/dialog
import widgets/shortcuts { KeyCaps }
import ./aiming { Aim }
import ./hoop { wound }
import ./hoop_picture { HoopPicture }
import ./ring { Die }

pub view HowToPlay(on.close) {
  <dialog.Dialog class="roomy" aria-label="The rules" on.close={on.close()}>
    <h2 tabindex="-1" autofocus>"How to play"</h2>
    <p>
      "Take turns choosing from six shared dice. When one is left, they're all rolled again. "
      "Whoever has banked more after ten rolls wins, so watch what you leave for the other player."
    </p>
    <ol class="rules">
      <Rule title="Skip" dice={[]} next={3}>
        "Your thread passes over as many pegs as the die shows, clockwise, and catches on the next."
      </Rule>
      <Rule title="Cross" dice={[4, 4, 4]} next={4}>
        "The new strand earns a point for each strand that it crosses. Strands that share a peg don't cross."
      </Rule>
      <Rule title="Close" dice={[4, 4, 4, 4]} next={5}>
        "Points are at risk until you land on your ★ peg. That banks them, with a bonus of 1 to 21 for the star's size."
      </Rule>
      <Rule title="Snap" dice={[4, 4, 6]} next={5}>
        "Repeat any strand on your ring, in either direction, and your open thread is lost with its points."
      </Rule>
    </ol>
    <h3>"Threads and stars"</h3>
    <p>
      "After a close or a snap, a new thread starts one peg further on. Closed stars stay on your ring "
      "to be crossed. A thread that's still open at the end scores nothing. "
      "A die that says “Blocks” is the only one left that would close the other player's star, "
      "counting any nudge that they hold."
    </p>
    <h3>"Nudge"</h3>
    <p>
      "You begin with three nudges. Choose −1 or +1 to see the dice as one lower or one higher, never "
      "past 1 or 6. The nudge is spent only when you take one of them. A button is gold when it would "
      "let you close. A snap on an unnudged die gives you a nudge back, up to three. Leftover nudges "
      "score nothing."
    </p>
    <h3>"Undo"</h3>
    <p>
      "Undo, at the top of the page, takes back the latest pick. Against a rival, it takes back your "
      "latest pick, with any reply. Use it again to go further back, but never to an earlier roll: once "
      "the next roll is out, the picks before it stand. It costs nothing, and there's no redo."
    </p>
    <footer>
      <p class="keys wide-only">
        <KeyCaps keys="1"/>" to "<KeyCaps keys="6"/>" take a die, "
        <KeyCaps keys="-"/>" and "<KeyCaps keys="plus"/>" choose a nudge, "
        <KeyCaps keys="escape"/>" cancels it, "<KeyCaps keys="u"/>" undoes a pick, "
        <KeyCaps keys="n"/>" sets up a game, and "<KeyCaps keys="?"/>" shows this."
      </p>
      <button class="primary" on.click={on.close()}>"Got it"</button>
    </footer>
  </dialog.Dialog>
}

view Rule(title: Str, dice: List<Die>, next: Die, children: view()) {
  live hoop = wound(dice)

  <li>
    <HoopPicture hoop={@hoop} seat={:first} label="An example of a {title.lower_ascii()}">
      <Aim hoop={@hoop} seat={:first} step={@hoop.preview(next)}/>
    </HoopPicture>
    <div><h3>{title}</h3><p>children()</p></div>
  </li>
}
