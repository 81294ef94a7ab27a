// What the viewer has asked for.
import ./wishes { Wish }

pub table Pace | label: Str | speed: F32 {
  paused       | "Pause"    | 0
  gentle       | "½×"       | 0.5
  usual        | "1×"       | 1
  brisk        | "5×"       | 5
}

pub var pace = Pace.usual
var waiting: List<Wish> = []

pub fn set_pace(chosen: Pace) { @pace = chosen }

pub fn ask(wish: Wish) { @waiting.push(wish) }
pub fn take_wishes() -> List<Wish> { replace(edit @waiting, []) }
