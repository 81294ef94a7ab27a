// When things happen, in seconds from the start of the afternoon.

pub const sign_flips: F32 = 1.5
pub const garages_open: F32 = 2.3
pub const first_away: F32 = 3.5
pub const last_away: F32 = 12
pub const first_colour: F32 = 20
pub const last_chalk: F32 = 50
pub const last_colour: F32 = 100
pub const first_hungry: F32 = 150
pub const last_hungry: F32 = 186

// The diner's clock runs twenty times too fast.
pub fn minutes_past_four(seconds: F32) -> F32 { (seconds - sign_flips) / 3 }
