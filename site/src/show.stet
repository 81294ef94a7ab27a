// Runs a visit's afternoon: brings it back to where it was, and then rides on, a frame at a time.
import browser
import ./commentary { Bulletin }
import ./controls { Pace }
import ./day { Day }
import ./notice
import ./ride/scooter { ticks_per_second }
import ./scrapbook
import ./screen { Screen }
import ./visit { Progress }
import ./wishes

const ticks_at_a_time = 24

// Dinner is served after about this many ticks.
const usual_length = 220 * ticks_per_second

pub var news = Bulletin {}

// How far the page has got with bringing an afternoon back, while it's doing that.
pub var brought_back: F64? = none

pub live may_meddle = not visit.is_replay and @brought_back is none

pub fn play(canvas: HTMLCanvasElement) {
  opening = copy visit.opening
  controls.start_afresh(if opening.is_paused { :paused } else { :usual })
  (@news, @brought_back) = (Bulletin {}, none)
  var day = Day(opening.diary)
  await bring_back(edit day, opening.progress)

  var display = Screen(canvas, day.afternoon), share: F32 = 0, last_frame = 0.0
  loop {
    now = await Window.next_frame()

    // The next visit may have begun since the page was last brought up to date.
    if visit.opening.number != opening.number { return }

    // A hidden tab gets no frames, so the gap is limited.
    seconds = F32(min(now - replace(edit last_frame, now), 250.0)) / 1000

    // The riders wait for a GPU, but what the viewer does meanwhile counts, and is saved.
    pace: Pace = if scrapbook.is_open or not display.is_ready() { :paused } else { controls.pace }
    heed_the_viewer(edit day, share)
    ride_on(edit day, edit share, seconds * pace.speed)
    visit.keep_up_with(day, pace == :paused)
    if display.is_ready() {
      @news = commentary.bulletin(day.afternoon, visit.is_replay)
      display.draw(day.afternoon, share, seconds)
    } else {
      display.get_ready()
    }
  }
}

// Rides the afternoon again as fast as it'll go, a little at a time so that the page still answers.
// Nothing is drawn meanwhile, which would only hold it up.
fn bring_back(edit day: Day, progress: Progress) {
  goal = match progress {
    :playing(ticks) | :replaying(ticks) => ticks
    :served => Int.max_value()
  }

  while day.afternoon.ticks < goal and not day.afternoon.is_served() {
    if day.afternoon.ticks % ticks_at_a_time == 0 {
      grant_wishes(edit day, 0)
      @news = commentary.bulletin(day.afternoon, visit.is_replay)
      @brought_back = F64(day.afternoon.ticks) / F64(min(goal, usual_length))
      await sleep(4ms)
    }

    day.tick()
  }

  @brought_back = none
}

// Every visit begins by playing its diary back, and only a replay goes on with that.
fn heed_the_viewer(edit day: Day, share: F32) {
  if not visit.is_replay { day.take_over() }
  grant_wishes(edit day, share)
}

fn grant_wishes(edit day: Day, share: F32) {
  for wish in controls.take_wishes() {
    day.grant(wish, share) catch refusal { notice.show_about_cones(wishes.excuse(refusal)) }
  }
}

// `share` is the part of a tick that's left over, which is how far through their strides the riders
// are drawn.
fn ride_on(edit day: Day, edit share: F32, seconds: F32) {
  was_served = day.afternoon.is_served()
  share += seconds * ticks_per_second
  while share >= 1 {
    day.tick()
    share -= 1
  }

  // A dinner that's only been brought back isn't kept, or no page would stay removed.
  if day.afternoon.is_served() and not was_served { scrapbook.keep(day) }
}
