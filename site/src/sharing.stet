// Copies a link to a finished round.
import browser
import widgets/dialog { Dialog }
import widgets/toasts
import ./link { Journey }
import ./round { Round }

// It's a port so that a test can refuse.
pub port Copier {
  write(text: Str) within forever -> copied | refused
}

pub data BrowserClipboard {}

pub BrowserClipboard is Copier {
  fn write(self, text: Str) -> Copier.write {
    if await Clipboard.write(text) { :copied } else { :refused }
  }
}

// It's a link that the browser wouldn't copy.
var refused: Text? = none

pub action share(played: Round) {
  skip if running

  page = window.location
  address = "{page.origin}{page.pathname}{Journey.of(played).watch_address(played.course.hole)}"
  if await Copier.write(address) is :copied {
    toasts.show("Link copied", kind: :success, duration: 3s)
  } else {
    @refused = address
  }
}

// Says how the copying went.
pub view ShareNotices() {
  <toasts.ToastList/>
  if @refused is some(address) {
    <Dialog aria-label="Share this journey" on.close={@refused = none}>
      <h2>"Share this journey"</h2>
      <label>
        "The browser wouldn't copy the link, so copy it from here."
        <input readonly autofocus value={address} on.mount={element.select()}/>
      </label>
      <footer><button on.click={@refused = none}>"Close"</button></footer>
    </Dialog>
  }
}
