// The button that copies a link to the moment shown. keeping.stet opens it.
import browser
import icons { Icon }
import widgets/dialog
import widgets/toasts
import ./packing { link_to }
import ./play

// The clipboard is behind a port of our own, so that a test can have it refuse.
pub port Copier {
  put(text: Str) within forever -> copied | refused
}

pub data BrowserCopier {}

pub BrowserCopier is Copier {
  fn put(self, text: Str) -> Copier.put {
    if await Clipboard.write(text) { :copied } else { :refused }
  }
}

// A link that the browser wouldn't copy.
var uncopied: Text? = none

action copy_link() {
  skip if running

  link = link_to(play.snapshot(), "{window.origin}{window.location.pathname}")
  if await Copier.put(link) == :copied {
    toasts.show("Link copied", kind: :success)
  } else {
    @uncopied = link
  }
}

pub view CopyLink() {
  <button on.click={copy_link()}><Icon name={icons.link}/>"Copy link"</button>
  if @uncopied is some(link) {
    <dialog.Dialog class="uncopied" aria-label="Link to this sink" on.close={@uncopied = none}>
      <h2>"Link to this sink"</h2>
      <label>
        "This browser wouldn't copy it, so here it is to copy by hand."
        <textarea readonly autofocus value={link} on.mount={element.select()}></textarea>
      </label>
      <footer>
        <button class="primary" on.click={@uncopied = none}>"Back to the sink"</button>
      </footer>
    </dialog.Dialog>
  }
}
