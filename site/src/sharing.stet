// The panel that names a drawn sign, and sends or keeps it.
import browser
import icons { Icon }
import widgets/toasts
import ./drawn { Drawn }
import ./link
import ./my_signs
import ./sign

pub view Sharing(drawn: Drawn) {
  <section aria-label="This sign" tabindex="-1">
    <h2 id="name">{drawn.name}</h2>
    <div class="row">
      <button on.click={copy_link(drawn)}><Icon name={icons.link}/>"Copy link"</button>
      if my_signs.all.find(link.key(drawn)) is none {
        <button class="primary" data-tip="Put it under My signs" on.click={my_signs.keep(drawn)}>
          "Keep"
        </button>
      }
    </div>
  </section>
}

action copy_link(drawn: Drawn) {
  skip if running

  if await Clipboard.write("{window.origin}{sign.address_of(drawn)}") {
    toasts.show("The link is copied.", kind: :success)
  } else {
    toasts.show("This browser wouldn't copy it. Copy the page's address instead.", kind: :error)
  }
}
