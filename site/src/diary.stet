// All that it takes to paint an afternoon again: its seed, and what the viewer did.
import ./rules/ground { Spot }
import ./rules/seating { RiderId }

// A lift has the cone's own spot and not the tap's, so there's one way to write each afternoon.
pub type Deed = drop(Spot) | lift(Spot) | clear | cheer(RiderId)

// The deed was done once `ticks` ticks had gone by, and before the next.
pub data Entry { ticks: Size, deed: Deed }

pub data Diary { seed: u32, entries: List<Entry> = [] }
