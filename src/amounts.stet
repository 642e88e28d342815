// The kinds of number that terms and offers are written in. Their limits are far beyond any real
// book, and keep every payment within an i128.

pub type Money = Decimal(2)
pub type Amount = Money where 0 <= it <= 10_000_000_000
pub type Price = Money where 0.01 <= it <= 1_000_000

pub type Percent = Decimal(2) where 0 <= it <= 100
pub type Share = Int where 0 <= it <= 100  // in whole percent

pub const max_copies = 100_000_000
pub type Copies = Int where 0 <= it <= max_copies

// A projection takes the territories', the statements' and a format's share of the copies, so it
// counts in parts of a copy, and never has to round.
pub const parts_per_copy = 1_000_000
pub type Parts = Int where 0 <= it <= max_copies * parts_per_copy
