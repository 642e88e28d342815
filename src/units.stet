// The units in which an offer is valued. Each is just small enough that no step has to round, so
// a figure is rounded once, to a cent, as it's shown.
//
// A royalty is copies times a rate times a price, and each of those is a whole number:
// - Copies are in millionths. A scenario's are cut by three whole percentages: the share of the
//   offer's territories, of the statements so far, and of a format.
// - A rate is in ten-thousandths, since it's a percentage with two decimal places.
// - A price is in ten-thousandths of a cent, since a net price is such a percentage of the cents in
//   a list price.
//
// The unit of their product is called a grain, so a cent has 1,000,000 * 10,000 * 10,000 of them.
// For example, one copy at 10% of 20.00 earns 1,000,000 * 1,000 * 20,000,000 grains, or 200 cents.
//
// Discounting multiplies a payment by a fraction, `worth / full_worth`. The `worth` depends on its
// day, and all of an auction's days share one `full_worth` (see discount.stet). So a discounted
// amount is kept as grains times worth, and is divided by `full_worth` only as it's shown.
import ./amounts { Money, max_copies }

// The publisher's sales in all formats, in ten-thousandths of a copy. A format's share is still to
// be taken.
pub type Sold = Int where 0 <= it <= max_copies * 10_000

pub const millionths_per_copy = 1_000_000

// The sales that climb one royalty scale, in millionths of a copy.
pub type Millionths = Int where 0 <= it <= max_copies * millionths_per_copy

// The price that a rate is a percentage of, in ten-thousandths of a cent.
pub type Base = Int where 0 <= it <= 1_000_000_000_000

pub const grains_per_cent = millionths_per_copy * 10_000 * 10_000

pub fn grains(amount: Money) -> i128 { i128(amount.units) * grains_per_cent }

// Rounds down.
pub fn grains_to_cents(amount: i128) -> Money { Money.units(Int(amount / grains_per_cent)) }
