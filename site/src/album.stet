// The scrapbook, open on the table. Its pages lie side by side, and turn by scrolling.
import browser
import icons { Icon }
import storage
import widgets/dialog
import ./presses
import ./scrapbook { Page }
import ./still_life/menu { Menu }
import ./visit

pub view Album() {
  live other_tabs = storage.watch(scrapbook.key_prefix, on.outside_change: scrapbook.read_again())

  <dialog.Dialog
    class="album"
    aria-label="Scrapbook"
    on.close={scrapbook.close()}
    on.pointerdown={presses.correct_the_time(event)}
  >
    <header>
      <h2>"Scrapbook"</h2>
      <button class="icon ghost" aria-label="Close the scrapbook" on.click={scrapbook.close()}>
        <Icon name={icons.x}/>
      </button>
    </header>
    if scrapbook.pages.is_empty() {
      <div class="leaves blank">
        <p>
          "Nothing is pasted in yet. Stay until dinner is served, and that afternoon gets a page."
        </p>
      </div>
    } else {
      <Leaves/>
    }
  </dialog.Dialog>
}

view Leaves() {
  var book: HTMLElement? = none
  var has_newer = false
  var has_older = false

  fn measure() {
    element = @book else return
    @has_newer = element.scroll_left > 2
    @has_older = element.scroll_left + F64(element.client_width) < F64(element.scroll_width) - 2
  }

  fn watch(element: HTMLElement) {
    @book = element
    ResizeObserver(_ => measure()).observe(element)
  }

  task measure_new_pages {
    restart on scrapbook.pages.size

    await next_draw()
    measure()
  }

  fn turn(by: Int) {
    element = @book else return
    element.scroll_by(element.client_width * by, 0)
  }

  <div class="turning">
    <button
      class="icon ghost"
      aria-label="Newer pages"
      aria-disabled={not @has_newer}
      on.click={turn(-1)}
    >
      <Icon name={icons.chevron_left}/>
    </button>
    <button
      class="icon ghost"
      aria-label="Older pages"
      aria-disabled={not @has_older}
      on.click={turn(1)}
    >
      <Icon name={icons.chevron_right}/>
    </button>
  </div>
  <ol class="leaves" tabindex="-1" on.mount={watch(element)} on.scroll={measure()}>
    for k, page in scrapbook.pages {
      <Leaf page={page} number={k + 1}/>
    }
  </ol>
}

view Leaf(page: Page, number: Int) {
  title =
    page.diary.map(diary => "{Menu(diary.seed).main.title}, seed {diary.seed}") else "this page"

  <li>
    if page.diary is some(diary) {
      <button
        class="plain keepsake"
        aria-label="Open page {number}: {title}"
        on.click={visit.return_to_dinner(diary)}
      >
        <span class="mount">
          if page.picture is some(picture) {
            <img file={picture} alt="The finished painting"/>
          } else {
            <span class="lost">"The picture has come unstuck."</span>
          }
        </span>
        <span class="dish">{Menu(diary.seed).main.title}</span>
        <span class="seed">"Seed {diary.seed}"</span>
      </button>
    } else {
      <p class="keepsake">"Somebody has spilled gravy on this page, and it can't be read."</p>
    }
    <span class="folio">"{number} of {scrapbook.pages.size}"</span>
    <button
      class="small ghost remove"
      aria-label="Remove page {number}"
      on.click={scrapbook.ask_to_remove(page.key, title)}
    >
      "Remove"
    </button>
  </li>
}
