// The dialog that shows the gallery.
import widgets/dialog
import ./gallery { Damage, capacity }
import ./hoop_picture { HoopPicture }
import ./keepsake { Keepsake }
import ./save_button { SaveButton }
import ./saved_gallery
import ./words

table describe(damage: Damage) -> Str {
  :some_stars => "At least one star couldn't be read, so it's left out."
  :whole_list => "The saved list of stars couldn't be read, so the gallery started again."
}

pub view GalleryDialog(on.close) {
  <dialog.Dialog class="roomy" aria-label="The best stars" on.close={on.close()}>
    <h2 tabindex="-1" autofocus>"Best stars"</h2>
    if saved_gallery.damage is some(damage) {
      <p class="warning">{describe(damage)}</p>
    } else if saved_gallery.keepsakes.is_empty() {
      <p>"There are none yet. Finish a game, and your star will hang here."</p>
    }
    if not saved_gallery.keepsakes.is_empty() {
      <p>"This browser keeps your best {capacity}. Save one to have it for good."</p>
      <ol class="exhibits">
        for i, keepsake in saved_gallery.keepsakes key i { <Exhibit keepsake={keepsake}/> }
      </ol>
    }
    <footer><button class="primary" on.click={on.close()}>"Close"</button></footer>
  </dialog.Dialog>
}

view Exhibit(keepsake: Keepsake) {
  live hoop = keepsake.hoop()

  <li>
    <HoopPicture
      hoop={@hoop}
      seat={keepsake.seat}
      label={words.breakdown(@hoop)}
      is_finished={true}
    />
    <h3>"{keepsake.name()}, {words.points(@hoop.score())}"</h3>
    <small>{keepsake.credit()}</small>
    <SaveButton keepsake={keepsake}/>
  </li>
}
