// Sending a sketch to a friend, and following a friend's link.
import browser
import router
import widgets/toasts
import ../link
import ../play
import ../studio/picture { Picture }
import ./controls { Popup }

// The link is taken out of the address, so that neither a reload nor Back follows it again.
task follow_link {
  restart on router.fragment()

  fragment = router.fragment()
  if fragment.is_empty() { return }
  if link.sketch_in(fragment) is some(painted) {
    play.open_link(painted)
  } else {
    toasts.show("That link doesn't hold a sketch.", kind: :error, duration: 10s)
  }

  router.replace("/")
}

pub view CopyLink(picture: Picture) {
  var is_copied = false
  var uncopied: Text? = none

  fn copy_link() {
    address = "{window.origin}/#{link.fragment_for(picture)}"
    @is_copied = await Clipboard.write(address)
    if not @is_copied { @uncopied = address }
  }

  <button
    class="ghost small"
    aria-label="Copy link to {picture.title}"
    on.click={await copy_link()}
    on.blur={@is_copied = false}
  >
    if @is_copied { "✓ Copied" } else { "Copy link" }
  </button>
  <span class="sr-only" role="status">
    if @is_copied { "Link copied." }
  </span>
  if @uncopied is some(address) {
    <Popup title="Copy this address" on.close={@uncopied = none}>
      <p>"This browser wouldn't copy the link to “{picture.title}” for you."</p>
      <textarea
        aria-label="Address"
        readonly
        autofocus
        value={address}
        on.mount={element.select()}
      ></textarea>
    </Popup>
  }
}
