// One book's auction: who takes part, and on what terms.
import ./amounts { Percent }
import ./terms { Terms }

// An account. Its name never changes.
pub data Party { id: Text, name: Text }

pub type Hours = Int where 1 <= it <= 8760

// The previous publisher has this many hours after closing to beat the leader by the margin.
pub data ToppingRight { holder: Party, margin_percent: Percent, hours: Hours }

// All that the agent decides.
pub data Setup { terms: Terms, publishers: List<Party>, topping: ToppingRight? }

pub data Auction { agent: Party, setup: Setup }
