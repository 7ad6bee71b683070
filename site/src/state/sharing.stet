// Takes the egg off the page, as a link or a picture, and opens someone else's link.
import browser
import router
import widgets/dialog
import widgets/toasts
import ../art/camera { Camera, Framing }
import ../art/coats { during }
import ../link { design_in, fragment_for, is_egg_link }
import ../canvas { png_of }
import ./player
import ./studio
import ./turntable

pub action copy_link() {
  skip if running

  address = "{window.location.origin}{window.location.pathname}#{fragment_for(studio.design)}"
  if await Clipboard.write(address) {
    toasts.show("Copied a link to this egg.", kind: :success)
  } else {
    toasts.show("This browser wouldn't copy the link.", kind: :error)
  }
}

// It's the egg as she sees it now, but larger.
pub action save_picture() {
  skip if running

  camera = Camera(Framing { height: 2000, tilt: turntable.tilt, row_count: studio.map_rows })
  coat = during(studio.pattern, player.step, 1.0)
  pixels = camera.shoot(studio.pattern.surface, coat, turntable.turns)
  Files.download(File([await png_of(pixels, camera.framing.width())], "egg.png", type: "image/png"))
}

task watch_address {
  restart on router.url

  fragment = router.fragment()
  if is_egg_link(fragment) { open_link(fragment) }
}

action open_link(fragment: Text) {
  queue if running

  // If the link stayed in the address, a reload would open it again over her changes.
  router.replace("#")
  shared = design_in(fragment)
    else return toasts.show("That link is damaged, so its egg couldn't be opened.", kind: :error)

  if studio.is_untouched or shared == studio.design { return studio.replace_design(shared) }
  is_wanted = await dialog.confirm(
    "Open the shared egg?",
    detail: "It takes the place of yours. Undo brings yours back.",
    accept: "Open it",
    decline: "Keep mine",
  )
  if is_wanted { studio.replace_design(shared) }
}
