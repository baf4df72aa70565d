// The quantities that the other modules share.

// The limit is a petabyte, which no phone reaches. It keeps totals from overflowing.
pub const max_mb = 1_000_000_000
pub type Mb = Int where 0 <= it <= max_mb

// A day of the billing month, which needn't be a calendar month. Its first day is 1.
pub type Day = Int where 1 <= it <= 31

pub type Money = Decimal(2)
pub type Price = Money where it >= 0
