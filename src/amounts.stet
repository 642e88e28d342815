// The kinds of number that terms and offers are written in. Their limits are far beyond any real
// book, and keep every payment within an i128. units.stet has those that they're valued in.

pub type Money = Decimal(2)
pub type Amount = Money where 0 <= it <= 10_000_000_000
pub type Price = Money where 0.01 <= it <= 1_000_000

pub type Percent = Decimal(2) where 0 <= it <= 100
pub type Share = Int where 0 <= it <= 100  // in whole percent

pub const max_copies = 100_000_000
pub type Copies = Int where 0 <= it <= max_copies
