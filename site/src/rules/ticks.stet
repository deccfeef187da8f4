// The game moves in fixed ticks, so that a flight is the same on any screen.
pub const ticks_per_second = 120
pub const tick_seconds = 1.0 / F64(ticks_per_second)
