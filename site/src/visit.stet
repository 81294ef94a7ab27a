// Which afternoon this tab is in. Each entry in its history is a *visit*, and its *place* says how
// to bring that afternoon back. The router isn't used, since two visits can have one address.
import browser
import json { Json }
import page
import ./controls
import ./day { Day }
import ./diary { Diary }
import ./link
import ./notice
import ./scrapbook
import ./ride/scooter { ticks_per_second }

// The place is saved at each cone or cheer, and otherwise after this much riding.
const ticks_between_saves = 2 * ticks_per_second

// How far a visit has got. Only this says whether it's a replay, and one is over once dinner is
// served.
pub type Progress = playing(ticks: Int) | replaying(ticks: Int) | served

// `code` is the diary as a link has it, which is too slow to make on every frame.
type Place { visit: Text, diary: Diary, code: Text, progress: Progress }
  claim @code == link.encode(@diary)

fn Place.new(visit: Text, diary: Diary, progress: Progress) -> Place {
  Place { visit, diary, code: link.encode(diary), progress }
}

fn Place.is_replay(self) -> Bool { @progress is :replaying(_) }

// Returns whether there's news that has to be saved at once.
fn Place.update(edit self, day: Day) -> Bool {
  // Outside a replay, the place has just what has happened in the viewer's afternoon.
  claim if not @is_replay() {
    @diary == day.diary() and @diary.entries == day.afternoon.entries
  }

  claim match @progress {
    :playing(ticks) | :replaying(ticks) =>
      ticks == day.afternoon.ticks and not day.afternoon.is_served()
    :served => day.afternoon.is_served()
  }

  claim result or @code == old @code

  // A replay lasts until dinner, and keeps what's still to come.
  claim @is_replay() == (old @is_replay() and not day.afternoon.is_served())
  claim if @is_replay() { @code == old @code }

  ticks = day.afternoon.ticks
  @progress = match @progress {
    _ if day.afternoon.is_served() => :served
    :replaying(_) => :replaying(ticks)
    else => :playing(ticks)
  }

  has_news = @progress == :served or (not @is_replay() and day.diary() != @diary)
  if has_news {
    @diary = day.diary()
    @code = link.encode(@diary)
  }

  has_news
}

// A place as it's stored, with no `ticks` once dinner is served. Tabs that are open hold these, so
// the format has to last. Only the next two functions know what it means.
data Bookmark { visit: Text, code: Text, ticks: Int?, is_replay: Bool = false }
Bookmark is Json { is_saved = true }

fn Bookmark.progress(self) -> Progress {
  ticks = @ticks else return :served
  if @is_replay { :replaying(ticks) } else { :playing(ticks) }
}

fn Place.bookmark(self) -> Bookmark {
  claim result.code == link.encode(@diary) and result.progress() == @progress

  ticks: Int? = match @progress {
    :playing(reached) | :replaying(reached) => reached
    :served => none
  }

  Bookmark { visit: @visit, code: @code, ticks, is_replay: @is_replay() }
}

// How a visit starts. Its diary is played back unseen as far as `progress`. `number` counts the
// openings since the page was loaded, and is 0 before the first.
pub data Opening { number: Int = 0, diary: Diary, progress: Progress, is_paused: Bool = false }

pub var opening = Opening { diary: Diary { seed: 0 }, progress: :playing(0) }
var here = Place("", Diary { seed: 0 }, :playing(0))
var last_saved = Progress.playing(0)

pub live is_replay = @here.is_replay()

task follow_the_history {
  arrive()
  window.on_popstate(_ => {
    _ = save_in_the_session()
    arrive()
  })

  // A browser may freeze the page as it is, and bring it back without loading it again.
  window.on_pagehide(_ => {
    _ = save_in_the_session()
    if @here.progress != :served { controls.set_pace(:paused) }
  })
}

fn arrive() {
  if found_bookmark() is some(bookmark) and link.decode(bookmark.code) is some(diary) {
    place = Place(bookmark.visit, diary, bookmark.progress())
    return open(place, is_paused: place.progress != :served)
  }

  query = URLSearchParams(window.location.search)
  fragment = window.location.hash.strip_prefix("#") else ""
  match link.request(query.get("seed"), query.has("replay"), fragment) {
    :plain(seed) => open(new_visit(Diary { seed }, :playing(0)))
    :replay(diary) => open(new_visit(diary, :replaying(0)))
    :damaged(seed) => {
      open(new_visit(Diary { seed }, :playing(0)))
      window.history.replace_state(none, "", link.plain_address(seed))
      notice.show("That link is damaged, so here's a fresh afternoon.", lasts: 15s)
    }
  }

  save_in_the_history()
}

// The history has a visit's first bookmark, and the session has any later one.
fn found_bookmark() -> Bookmark? {
  first = try json.try_decode<Bookmark>(try window.history.state?.as_text())
  later = Storage.get(:session, "visit/{first.visit}") else return first
  json.try_decode<Bookmark>(later) else first
}

fn new_visit(diary: Diary, progress: Progress) -> Place { Place(page.uuid(), diary, progress) }

fn open(place: Place, is_paused: Bool = false) {
  progress = place.progress
  @opening = Opening { number: @opening.number + 1, diary: place.diary, progress, is_paused }
  (@here, @last_saved) = (place, progress)
  notice.clear()
  scrapbook.close()
}

pub fn go_to_tomorrow() {
  leave_for(new_visit(Diary { seed: @opening.diary.seed +% 1 }, :playing(0)))
}

pub fn watch_again() { leave_for(new_visit(@here.diary, :replaying(0))) }

pub fn return_to_dinner(diary: Diary) { leave_for(new_visit(diary, :served)) }

// This is a new visit too, so that Back returns to the replay.
pub fn take_over() {
  :replaying(ticks) = @here.progress else return
  leave_for(Place { ..@here, visit: page.uuid(), progress: :playing(ticks) }, riders_carry_on: true)
}

// Saves this visit's place for Back to return to, and adds the next visit to the history.
fn leave_for(next: Place, riders_carry_on: Bool = false) {
  _ = save_in_the_session()
  if riders_carry_on { @here = next } else { open(next) }
  address = if @is_replay { replay_address() } else { link.plain_address(@opening.diary.seed) }
  window.history.push_state(json.encode(@here.bookmark()), "", address)
}

pub fn replay_address() -> Text { link.replay_address(@opening.diary.seed, @here.code) }

// This is called on each frame, once the afternoon has been brought back.
pub fn keep_up_with(day: Day, is_still: Bool) {
  unsaved = match @last_saved {
    :playing(ticks) | :replaying(ticks) => day.afternoon.ticks - ticks
    :served => return  // Nothing after dinner is part of the afternoon.
  }

  has_news = @here.update(day)
  if has_news or unsaved >= (if is_still { 1 } else { ticks_between_saves }) {
    @last_saved = @here.progress
    if not save_in_the_session() { save_in_the_history() }
  }
}

// This still works after Back has left the visit.
fn save_in_the_session() -> Bool {
  Storage.set(:session, "visit/{@here.visit}", json.encode(@here.bookmark()))
}

// This works when storage is full, but a browser limits how often. The visit gets a new name, so
// that nothing older in the session is taken for a later bookmark.
fn save_in_the_history() {
  @here.visit = page.uuid()
  window.history.replace_state(json.encode(@here.bookmark()), "") catch _ {}
}
