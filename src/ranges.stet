// The ranges of the options' values. One that comes from a single part of the design, such as the
// ring's capacity, is with that part.

pub type Positive = Int where 1 <= it < 1 << 32, "has to be at least 1, and fit in 32 bits"
pub type Count = Int where it >= 0, "can't be negative"
pub type Delay = Duration where it >= 0s, "can't be negative"
pub type Jitter = Int where 0 <= it <= 99, "has to be from 0 to 99"
