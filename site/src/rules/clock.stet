// The desert's time passes in ticks, which are counted from the midnight before the holiday.

pub const tick_seconds = 6
pub const ticks_per_minute = 60 / tick_seconds
pub const ticks_per_hour = 60 * ticks_per_minute
pub const ticks_per_day = 24 * ticks_per_hour
