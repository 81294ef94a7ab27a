// A hand is a way of driving, and so a way of painting. Speeds are in metres a second. `gauge` is
// the distance between two back wheels, and is 0 for a trike that has only one.

pub table Hand | title: Str | count: Int | speed: F32 | skid_speed: F32 | tyre_width: F32
    | gauge: F32 {
  friend   | "Chatterbox"      | 52 | 13   | 11  | 0.44 | 0.8
  demon    | "Speed demon"     | 20 | 25   | 20  | 1.15 | 1.1
  cruiser  | "Sunday driver"   | 56 | 14   | 9   | 1    | 0
  surveyor | "Stickler"        | 42 | 15   | 9   | 0.34 | 0
  dabber   | "Brake tapper"    | 33 | 13   | 5   | 0.6  | 0
  dancer   | "Ballroom dancer" | 20 | 13   | 7   | 0.6  | 0
  parker   | "Space hunter"    | 16 | 13   | 5   | 0.85 | 0
  slowest  | "The slowest"     | 1  | 1.05 | 0.7 | 0.85 | 0
}

// Friends ride this far apart, which spaces their four tracks evenly.
pub const abreast: F32 = 1.6

pub table habit(hand: Hand) -> Str {
  :friend   => "Rides abreast with a friend, and hatches the tablecloth without noticing."
  :demon    => "Lays broad gravy and whole walls, flat out, on a pair of racing slicks."
  :cruiser  => "Takes the scenic way round everything, which gives the dinner its shape."
  :surveyor => "Keeps exactly to the line, on a very thin tyre. Somebody has to."
  :dabber   => "Brakes for leaves, shadows and sudden thoughts. Each dab is a highlight."
  :dancer   => "Can only travel in waltz time, which whips the mash beautifully."
  :parker   => "Circles the empty car park, looking for a space. Hence the peas."
  :slowest  => "Has one small thing to do today, and won't be hurried."
}

// How far to the right of the scooter's middle each back wheel runs.
pub fn Hand.wheel_offsets(self) -> List<F32> {
  if @gauge == 0 { [0] } else { [-@gauge / 2, @gauge / 2] }
}
