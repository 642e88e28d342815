// The agent's terms: when offers close, and the forecast under which all of them are valued.
import json { Json }
import time { Date }
import server/store
import ./amounts { Amount, Copies, Percent, Price, Share }
import ./discount { Days, Discounting }

pub type Name = Text where not it.is_blank() and it.size <= 200, "must have 1 to 200 bytes"

pub type Currency = Text
  where it.size == 3 and it.bytes.all(byte => byte is 'A'..='Z'), "must be a code such as USD"

// `unsold_value` is what the agent expects from selling the territory separately, as of closing.
pub data Territory { name: Name, sales_percent: Share, unsold_value: Amount }

pub data Format {
  name: Name,
  list_price: Price,
  net_percent: Percent,  // the part of the list price that the publisher receives
  sales_percent: Share,  // of the copies, in every territory and on every statement
  unsold_value: Amount,  // from selling the format separately in all territories, as of closing
}

// A day on which royalties are paid, for the share of all sales that were made since the last one.
pub data Statement { date: Date, sales_percent: Share }

// `copies` counts the book's sales in all of the territories, up to the last statement.
pub data Scenario { name: Name, copies: Copies, chance_percent: Share }

pub type Territories = List<Territory>
  where it.size <= 100
      and it.sum(territory => territory.sales_percent) == 100
      and are_distinct(it.map(territory => territory.name)),
    "must be at most 100, with different names and sales_percent that adds up to 100"

pub type Formats = List<Format>
  where it.size <= 8
      and it.sum(format => format.sales_percent) == 100
      and are_distinct(it.map(format => format.name)),
    "must be 1 to 8, with different names and sales_percent that adds up to 100"

pub type Statements = List<Statement>
  where it.size <= 40
      and it.sum(statement => statement.sales_percent) == 100
      and every i in 1..it.size { it[i - 1].date < it[i].date },
    "must be at most 40, in order of date, with sales_percent that adds up to 100"

pub type Scenarios = List<Scenario>
  where it.size <= 20
      and it.sum(scenario => scenario.chance_percent) == 100
      and are_distinct(it.map(scenario => scenario.name)),
    "must be at most 20, with different names and chance_percent that adds up to 100"

pub data Terms {
  title: Name,
  closes_at: Moment,  // before any extension, so take a deadline from `Auction.closes_at`
  currency: Currency,
  list_price: Price? = none,
  formats: Formats? = none,
  discount_percent: Percent,  // a year
  territories: Territories,
  statements: Statements,
  scenarios: Scenarios,
  discounting: Discounting = :exact,
}
  where (list_price is none) != (formats is none), "must have either list_price or formats",
    statements.all(statement => days_after(closes_at, statement.date) is not none),
    "statements must fall on the closing day or in the 100 years after it"

// The discounting is saved, but an agent can't choose it.
pub Terms is Json { skip discounting }
pub Terms is store.Row

// Returns none if `date` is before the closing day in UTC, or too long after it.
pub fn days_after(closes_at: Moment, date: Date) -> Days? {
  Days.of(time.days_between(time.date(closes_at), date))
}

pub fn are_distinct(names: [Text]) -> Bool { Set.of(names).size == names.size }
