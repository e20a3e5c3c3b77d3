import icons { Icon }
import widgets/shortcuts
import ./dealer
import ./gallery_dialog { GalleryDialog }
import ./hints
import ./hoop_picture { Materials }
import ./how_to_play { HowToPlay }
import ./new_game { NewGame }
import ./nudge { Nudge }
import ./nudging
import ./player { Player }
import ./preview
import ./results { Results }
import ./session
import ./sound
import ./tray { Tray }
import ./turns
import ./undo_button { UndoButton }

// Dice are thrown only to deal a whole game, so a rival's choice is never left to chance.
claim never uses Random except [dealer.deal]

with sound.Speaker = sound.BrowserSpeaker {}

type Popup = new_game | rules | gallery
type Shortcut = take_die(Int) | nudge(Nudge) | cancel_nudge | undo | open(Popup)

var popup: Popup? = none
var listener = shortcuts.Listener()

fn commands() -> List<shortcuts.Command<Shortcut>> {
  var all: List<shortcuts.Command<Shortcut>> = [
    shortcuts.Command { id: Shortcut.open(:new_game), label: "New game", keys: "n" },
    shortcuts.Command { id: Shortcut.open(:rules), label: "How to play", keys: "?" },
    shortcuts.Command { id: Shortcut.nudge(:down), label: "Nudge down", keys: "-" },
    shortcuts.Command { id: Shortcut.nudge(:up), label: "Nudge up", keys: "plus" },
    shortcuts.Command { id: Shortcut.nudge(:up), label: "Nudge up", keys: "shift+plus" },
    shortcuts.Command { id: Shortcut.nudge(:up), label: "Nudge up", keys: "=" },
    shortcuts.Command { id: Shortcut.cancel_nudge, label: "Cancel the nudge", keys: "escape" },
    shortcuts.Command { id: Shortcut.undo, label: "Undo", keys: "u" },
  ]
  for number in 1..=6 {
    all.push(shortcuts.Command {
      id: Shortcut.take_die(number),
      label: "Skip {number}",
      keys: "{number}",
    })
  }

  all
}

fn press(event: KeyEvent) {
  // A key that's held down would go on taking dice that the player hasn't seen, or undoing picks.
  if event.repeat { return }
  shortcut = @listener.press(event, commands()) else return
  match shortcut {
    :take_die(number) => turns.pick_for_person(
      hints.free_slot_showing(session.current, number, preview.nudge) else return
    )
    :nudge(way) => nudging.toggle(way)
    :cancel_nudge => nudging.cancel()
    :undo => turns.undo()
    :open(wanted) => @popup = wanted
  }
}

view Page() {
  <div class="page" on.keydown={press(event)}>
    <Materials/>
    <TopBar/>
    <main class.over={session.current.is_over()}>
      <Player seat={:first}/>
      if session.current.is_over() {
        <Results on.play_again={@popup = :new_game}/>
      } else {
        <Tray/>
      }
      <Player seat={:second}/>
    </main>
    if @popup is some(popup) {
      match popup {
        :new_game => <NewGame on.close={@popup = none}/>
        :gallery => <GalleryDialog on.close={@popup = none}/>
        :rules => <HowToPlay on.close={@popup = none}/>
      }
    }
  </div>
}

view TopBar() {
  <header>
    <h1><img src="/star.svg" alt=""/>"Peg Star Dice"</h1>
    <UndoButton/>
    <div class="tools">
      <Tool label="How to play" on.click={@popup = :rules}><Icon name={icons.book_open}/></Tool>
      <Tool label="Best stars" on.click={@popup = :gallery}><Icon name={icons.sparkles}/></Tool>
      <Tool label="New game" on.click={@popup = :new_game}><Icon name={icons.dices}/></Tool>
      <Tool label={if sound.is_on { "Mute" } else { "Unmute" }} on.click={sound.toggle()}>
        if sound.is_on { <Icon name={icons.volume_2}/> } else { <Icon name={icons.volume_x}/> }
      </Tool>
    </div>
  </header>
}

view Tool(label: Str, children: view(), ...button) {
  <button class="ghost" aria-label={label} ...>children() <span>{label}</span></button>
}
