// The controls for a replay, and those for keeping an afternoon once dinner is served.
import browser
import icons { Icon }
import ./controls
import ./notice
import ./show
import ./visit

// This stands in front of the clipboard, so that a test can have the browser refuse.
pub port Copier {
  write(text: Str) within 10m -> copied | refused
}

pub data BrowserCopier {}

pub BrowserCopier is Copier {
  fn write(self, text: Str) -> Copier.write {
    if await Clipboard.write(text) { :copied } else { :refused }
  }
}

pub view Keepsakes() {
  var uncopied_link: Text? = none

  action copy_link() {
    skip if running

    address = window.location.origin + visit.replay_address()
    if await Copier.write(address) is :copied {
      notice.show("The link is copied.", lasts: 4s)
    } else {
      @uncopied_link = address
      notice.show("The browser wouldn't copy the link, so here it is to select.")
    }
  }

  fn put_the_link_away() {
    @uncopied_link = none
    Window.focus("copy-link")
  }

  if visit.is_replay {
    <div class="keepsakes">
      <p class="replay"><Icon name={icons.history}/>"Replay"</p>
      <button on.click={visit.take_over()}>"Take over"</button>
    </div>
  } else if @uncopied_link is some(address) {
    <div class="keepsakes" on.keydown.escape={put_the_link_away()}>
      <input
        aria-label="Link to this afternoon"
        readonly
        autofocus
        value={address}
        on.mount={element.select()}
      />
      <button on.click={put_the_link_away()}>"Done"</button>
    </div>
  } else if show.news.is_served() {
    <div class="keepsakes">
      <button on.click={controls.ask_for_a_picture()}>"Save picture"</button>
      <button on.click={visit.watch_again()}>"Watch again"</button>
      <button id="copy-link" on.click={copy_link()}>"Copy link"</button>
    </div>
  }
}
