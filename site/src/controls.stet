// What the viewer has asked for.

pub table Pace | label: Str | speed: F32 {
  paused       | "Pause"    | 0
  gentle       | "½×"       | 0.5
  usual        | "1×"       | 1
  brisk        | "5×"       | 5
}

pub var pace = Pace.usual

pub fn set_pace(chosen: Pace) { @pace = chosen }
