// Which afternoon this tab is in. Each entry in its history is a *visit*, with a bookmark that says
// how to bring that afternoon back. The router isn't used, since two visits can have one address.
import browser
import json { Json }
import page
import ./controls
import ./day { Day }
import ./diary { Diary }
import ./link
import ./notice
import ./scrapbook
import ./ride/scooter { ticks_per_second }

// The bookmark is saved at each cone or cheer, and otherwise after this much riding.
const ticks_between_saves = 2 * ticks_per_second

// `code` is the diary, as a link has it. `ticks` is none once dinner is served, and by then a
// replay is over.
data Bookmark { visit: Text, code: Text, ticks: Int?, is_replay: Bool = false }
Bookmark is Json { is_saved = true }

// A bookmark, and the diary that its code was made from. Making a code is too slow for every frame.
type Place { bookmark: Bookmark, diary: Diary }
  claim @bookmark.code == link.encode(@diary)

fn Place.new(diary: Diary, visit: Text, ticks: Int?, is_replay: Bool) -> Place {
  Place { bookmark: Bookmark { visit, code: link.encode(diary), ticks, is_replay }, diary }
}

// Returns whether the bookmark has news that has to be saved at once.
fn Place.keep_up_with(edit self, day: Day) -> Bool {
  // Once the viewer has the cones, the bookmark has just what has happened in their afternoon.
  claim if not day.is_scripted() {
    @diary == day.diary() and @diary.entries == day.afternoon.entries
  }

  claim @bookmark.ticks == if day.afternoon.is_served() { none } else { some(day.afternoon.ticks) }
  claim result or @bookmark.code == old @bookmark.code

  // An unfinished replay keeps what's still to come.
  claim if day.is_scripted() and not day.afternoon.is_served() {
    @bookmark.code == old @bookmark.code
  }

  @bookmark.ticks = if day.afternoon.is_served() { none } else { day.afternoon.ticks }
  @bookmark.is_replay = day.is_scripted()
  has_news = @bookmark.ticks is none or (not day.is_scripted() and day.diary() != @diary)
  if has_news {
    @diary = day.diary()
    @bookmark.code = link.encode(@diary)
  }

  has_news
}

// How a visit starts. Its diary is played back unseen for `ticks`, or to dinner if that's none.
// `number` counts the visits since the page was loaded, and is 0 before the first.
pub data Opening { number: Int = 0, diary: Diary, ticks: Int? = 0, is_paused: Bool = false }

pub var opening = Opening { diary: Diary { seed: 0 } }
var here = Place(Diary { seed: 0 }, "", 0, false)
var saved_ticks: Int? = 0

pub live is_replay = @here.bookmark.is_replay

task follow_the_history {
  arrive()
  window.on_popstate(_ => {
    _ = save_in_the_session()
    arrive()
  })

  // A browser may freeze the page as it is, and bring it back without loading it again.
  window.on_pagehide(_ => {
    _ = save_in_the_session()
    if @here.bookmark.ticks is not none { controls.set_pace(:paused) }
  })
}

fn arrive() {
  if found_bookmark() is some(bookmark) and link.decode(bookmark.code) is some(diary) {
    place = Place(diary, bookmark.visit, bookmark.ticks, bookmark.is_replay)
    return open(place, is_paused: bookmark.ticks is not none)
  }

  query = URLSearchParams(window.location.search)
  fragment = window.location.hash.strip_prefix("#") else ""
  match link.request(query.get("seed"), query.has("replay"), fragment) {
    :plain(seed) => begin(Diary { seed }, 0)
    :replay(diary) => begin(diary, 0, is_replay: true)
    :damaged(seed) => {
      begin(Diary { seed }, 0)
      window.history.replace_state(none, "", link.plain_address(seed))
      notice.show("That link is damaged, so here's a fresh afternoon.", lasts: 15s)
    }
  }

  save_in_the_history()
}

// The history has a visit's first bookmark, and the session has any later one.
fn found_bookmark() -> Bookmark? {
  first = try json.try_decode<Bookmark>(try window.history.state?.as_text())
  later = Storage.get(:session, "visit/{first.visit}") else return first
  json.try_decode<Bookmark>(later) else first
}

fn begin(diary: Diary, ticks: Int?, is_replay: Bool = false) {
  open(Place(diary, page.uuid(), ticks, is_replay))
}

fn open(place: Place, is_paused: Bool = false) {
  ticks = place.bookmark.ticks
  @opening = Opening { number: @opening.number + 1, diary: place.diary, ticks, is_paused }
  (@here, @saved_ticks) = (place, ticks)
  notice.clear()
  scrapbook.close()
}

pub fn go_to_tomorrow() {
  _ = save_in_the_session()
  begin(Diary { seed: @opening.diary.seed +% 1 }, 0)
  add_to_the_history()
}

pub fn watch_again() {
  _ = save_in_the_session()
  begin(@here.diary, 0, is_replay: true)
  add_to_the_history()
}

pub fn return_to_dinner(diary: Diary) {
  _ = save_in_the_session()
  begin(diary, none)
  add_to_the_history()
}

// The riders carry on as they are, but in a new visit, so that Back returns to the replay.
pub fn take_over() {
  _ = save_in_the_session()
  (@here.bookmark.visit, @here.bookmark.is_replay) = (page.uuid(), false)
  add_to_the_history()
}

pub fn replay_address() -> Text {
  link.replay_address(@opening.diary.seed, @here.bookmark.code)
}

fn add_to_the_history() {
  address = if @is_replay { replay_address() } else { link.plain_address(@opening.diary.seed) }
  window.history.push_state(json.encode(@here.bookmark), "", address)
}

// This is called on each frame, once the afternoon has been brought back.
pub fn keep_up_with(day: Day, is_still: Bool) {
  if @here.bookmark.ticks is none { return }
  has_news = @here.keep_up_with(day)
  unsaved = day.afternoon.ticks - (@saved_ticks else 0)
  if has_news or unsaved >= (if is_still { 1 } else { ticks_between_saves }) {
    @saved_ticks = @here.bookmark.ticks
    if not save_in_the_session() { save_in_the_history() }
  }
}

// This still works after Back has left the visit.
fn save_in_the_session() -> Bool {
  Storage.set(:session, "visit/{@here.bookmark.visit}", json.encode(@here.bookmark))
}

// This works when storage is full, but a browser limits how often. The visit gets a new name, so
// that nothing older in the session is taken for a later bookmark.
fn save_in_the_history() {
  @here.bookmark.visit = page.uuid()
  window.history.replace_state(json.encode(@here.bookmark), "") catch _ {}
}
