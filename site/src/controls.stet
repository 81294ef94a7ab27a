// What the viewer has asked for.
import ./draw/tracks { Percent }
import ./looking
import ./wishes { Wish }

pub table Pace | label: Str | speed: F32 {
  paused       | "Pause"    | 0
  gentle       | "½×"       | 0.5
  usual        | "1×"       | 1
  brisk        | "5×"       | 5
}

// What a tap on the village does.
pub table Tool | label: Str {
  cones        | "Drop cones"
  riders       | "Pick a rider"
}

pub var tool = Tool.cones
pub var shows_tracks = false
pub var pace = Pace.usual
pub var percent_shown: Percent = 100
var waiting: List<Wish> = []
var wants_a_picture = false

pub fn set_pace(chosen: Pace) { @pace = chosen }

pub fn ask(wish: Wish) { @waiting.push(wish) }
pub fn take_wishes() -> List<Wish> { replace(edit @waiting, []) }

pub fn ask_for_a_picture() { @wants_a_picture = true }
pub fn take_picture_request() -> Bool { replace(edit @wants_a_picture, false) }

pub fn choose(chosen: Tool) {
  if chosen == @tool { return }
  (@tool, @shows_tracks) = (chosen, false)
  looking.end_ride()
  ask(if chosen == :riders { :meet_another } else { :say_goodbye })
}

pub fn toggle_tracks() { @shows_tracks = not @shows_tracks }

pub fn rewind_to(percent: Percent) { @percent_shown = percent }

// Nothing that was chosen yesterday carries over to a new day.
pub fn start_afresh(first_pace: Pace) {
  (@tool, @shows_tracks, @pace, @percent_shown, @waiting) = (:cones, false, first_pace, 100, [])
  @wants_a_picture = false
  looking.start_afresh()
}
