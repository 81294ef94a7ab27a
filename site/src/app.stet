// The page: the village, with today's menu and the controls below it.
import browser
import icons { Icon }
import widgets/dialog
import ./album { Album }
import ./controls { Pace, Tool }
import ./keepsakes { BrowserCopier, Copier, Keepsakes }
import ./presses
import ./rules/seating { rider_count }
import ./scrapbook
import ./show
import ./stage { Stage }
import ./still_life/menu { Menu }
import ./visit

// A page leaves the scrapbook only when the viewer has been asked, and has said yes.
claim before Storage.set(_, _, value) { value is not none or dialog.confirm returned true }

claim never uses Storage.set except [
  scrapbook.keep,
  scrapbook.ask_to_remove,
  visit.save_in_the_session,
]

with Copier = BrowserCopier {}

view Page() {
  var is_home = window.location.pathname == "/"

  if @is_home { <Village/> } else { <p>"There's nothing at this address."</p> }
}

view Village() {
  live special = Menu(visit.opening.diary.seed)

  <title>"Tyre Tracks to Dinner"</title>
  <main
    class="dark"
    on.pointerdown={presses.correct_the_time(event)}
    on.pointerup={presses.end(event)}
  >
    if visit.opening.number > 0 { <Stage key={visit.opening.number}/> }
    <footer>
      <hgroup>
        <p class="tally">"{show.news.clock} · {show.news.seated} of {rider_count} seated"</p>
        <h1>{@special.main.title}</h1>
        <p class="trimmings">{@special.trimmings()}</p>
      </hgroup>
      <Keepsakes key={visit.opening.number}/>
      <div class="segmented" role="group" aria-label="What a tap does">
        for tool in Tool.all {
          <button aria-pressed={controls.tool == tool} on.click={controls.choose(tool)}>
            {tool.label}
          </button>
        }
      </div>
      <button
        disabled={show.news.cones == 0 or not show.may_meddle}
        on.click={controls.ask(:clear_cones)}
      >
        "Clear cones"
      </button>
      <div class="segmented" role="group" aria-label="Pace">
        for pace in Pace.all {
          <button aria-pressed={controls.pace == pace} on.click={controls.set_pace(pace)}>
            {pace.label}
          </button>
        }
      </div>
      <button class.primary={show.news.is_served()} on.click={visit.go_to_tomorrow()}>
        "Tomorrow"
      </button>
      <button class="scrapbook" aria-label="Scrapbook" on.click={scrapbook.open()}>
        <Icon name={icons.book_image}/>
        <span>"Scrapbook"</span>
      </button>
    </footer>
    if scrapbook.is_open { <Album/> }
    <dialog.ConfirmDialog/>
  </main>
}
