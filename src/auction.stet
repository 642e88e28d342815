// One book's auction.

pub type Name = Text where not it.is_blank() and it.size <= 200, "must have 1 to 200 bytes"

pub data Auction { agent_id: Text, title: Name }
