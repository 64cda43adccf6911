// The ranges of the numbers in a scenario and in the options.

// The largest of them, apart from the seed. Any product of two fits in an Int, with room to add.
pub const max_number = 1_000_000_000

pub type Count = Int where 0 <= it <= max_number
pub type Positive = Int where 1 <= it <= max_number
pub type Percent = Int where 0 <= it <= 100
