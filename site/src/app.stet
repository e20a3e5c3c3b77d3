import icons { Icon }
import ./hoop_picture { Materials }
import ./new_game { NewGame }
import ./player { Player }
import ./results { Results }
import ./session
import ./tray { Tray }

type Popup = new_game

var popup: Popup? = none

view Page() {
  <div class="page">
    <Materials/>
    <TopBar/>
    <main class.over={session.current.is_over()}>
      <Player seat={:first}/>
      if session.current.is_over() {
        <Results on.play_again={@popup = :new_game}/>
      } else {
        <Tray/>
      }
      <Player seat={:second}/>
    </main>
    if @popup == :new_game { <NewGame on.close={@popup = none}/> }
  </div>
}

view TopBar() {
  <header>
    <h1><img src="/star.svg" alt=""/>"Peg Star Dice"</h1>
    <div class="tools">
      <Tool label="New game" on.click={@popup = :new_game}><Icon name={icons.dices}/></Tool>
    </div>
  </header>
}

view Tool(label: Str, children: view(), ...button) {
  <button class="ghost" aria-label={label} ...>children() <span>{label}</span></button>
}
