// One book's auction.
import ./terms { Name }

pub data Auction { agent_id: Text, title: Name }
