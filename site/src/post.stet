// Sending a landscape as a link, and opening one that has come.
import browser
import icons { Icon }
import router
import widgets/dialog { Dialog }
import widgets/toasts
import ./game
import ./link { Parcel, pack }

// The link leaves the address, or a reload would bring back a landscape that has been deleted.
task open_link {
  restart on router.fragment()

  text = router.fragment()
  if text.is_empty() { return }
  game.receive(text)
  router.replace("/")
}

pub view CopyLink(parcel: Parcel?) {
  var uncopied: Text? = none

  action copy_link() {
    skip if running

    address = "{window.origin}/#{pack(parcel else return)}"
    if await Clipboard.write(address) {
      toasts.show("The link is copied.", kind: :success)
    } else {
      @uncopied = address
    }
  }

  <button class="small" disabled={parcel is none} on.click={copy_link()}>
    <Icon name={icons.link}/>"Copy link"
  </button>
  if @uncopied is some(address) {
    <Dialog aria-label="Link" on.close={@uncopied = none}>
      <label>
        "This browser wouldn’t copy the link, so here it is to copy by hand."
        <input readonly value={address}/>
      </label>
      <footer><button on.click={@uncopied = none}>"Close"</button></footer>
    </Dialog>
  }
}
