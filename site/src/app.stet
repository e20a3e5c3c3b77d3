import ./hoop_picture { Materials }
import ./player { Player }
import ./tray { Tray }

view Page() {
  <div class="page dark">
    <Materials/>
    <header><h1><img src="/star.svg" alt=""/>"Peg Star Dice"</h1></header>
    <main>
      <Player seat={:first}/>
      <Tray/>
      <Player seat={:second}/>
    </main>
  </div>
}
