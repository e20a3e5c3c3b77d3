// The dialog that shows the best stars.
import widgets/dialog
import ./best_stars
import ./hoop_picture { HoopPicture }
import ./keepsake { Damage, Keepsake, shelf_size }
import ./save_button { SaveButton }
import ./words

table describe(damage: Damage) -> Str {
  :some_stars => "At least one star couldn't be read, so it's left out."
  :whole_list => "The saved list of stars couldn't be read, so the gallery started again."
}

pub view Gallery(on.close) {
  <dialog.Dialog class="roomy" aria-label="The best stars" on.close={on.close()}>
    <h2 tabindex="-1" autofocus>"Best stars"</h2>
    if best_stars.damage is some(damage) {
      <p class="warning">{describe(damage)}</p>
    } else if best_stars.stars.is_empty() {
      <p>"There are none yet. Finish a game, and your star will hang here."</p>
    }
    if not best_stars.stars.is_empty() {
      <p>"This browser keeps your best {shelf_size}. Save one to have it for good."</p>
      <ol>
        for i, star in best_stars.stars key i { <Exhibit star={star}/> }
      </ol>
    }
    <footer><button class="primary" on.click={on.close()}>"Close"</button></footer>
  </dialog.Dialog>
}

view Exhibit(star: Keepsake) {
  live hoop = star.hoop()

  <li>
    <HoopPicture hoop={@hoop} seat={star.seat} label={words.breakdown(@hoop)} is_finished={true}/>
    <h3>"{star.name()}, {words.points(@hoop.score())}"</h3>
    <small>{star.credit()}</small>
    <SaveButton star={star}/>
  </li>
}
