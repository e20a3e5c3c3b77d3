import icons { Icon }
import ./keepsake { Keepsake }
import ./poster

pub view SaveButton(star: Keepsake) {
  fn download() {
    Files.download(
      Files.from_bytes(poster.file_name(star), "image/svg+xml", poster.svg(star).bytes)
    )
  }

  <button class="save" aria-label="Save star {star.name()}" on.click={download()}>
    <Icon name={icons.download}/>"Save star"
  </button>
}
