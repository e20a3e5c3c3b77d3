import icons { Icon }
import ./keepsake { Keepsake }
import ./poster

pub view SaveButton(keepsake: Keepsake) {
  fn download() {
    Files.download(
      Files.from_bytes(poster.file_name(keepsake), "image/svg+xml", poster.svg(keepsake).bytes)
    )
  }

  <button class="save" aria-label="Save star {keepsake.name()}" on.click={download()}>
    <Icon name={icons.download}/>"Save star"
  </button>
}
