// Time is counted in whole ticks. The caller chooses what a tick is, such as a nanosecond.

// This is 36 years of nanoseconds, and leaves room to add several times together in an Int.
pub const max_ticks = 1 << 60

// A time since the scheduler was made, or a length of time.
pub type Ticks = Int where 0 <= it <= max_ticks

// A time that may be after the last tick, such as when an overrun would end.
pub type Time = Int where it >= 0

// The longest that an effect may take on one buffer.
pub type Cost = Int where 1 <= it <= max_ticks

// The time from one of a mix's buffers to the next, which is also each buffer's deadline.
pub type Period = Int where 1 <= it <= max_ticks
