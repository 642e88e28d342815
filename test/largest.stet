// The largest terms and offers that the limits allow, for the scripts here.
import json { Json }
import time
import /src/amounts { Money, Percent, max_copies }
import /src/offer { Installment, Offer, TakenFormat }
import /src/royalty { Scale, Tier }
import /src/terms { Format, Scenario, Statement, Terms, Territory }

pub data Right { publisher: Text, margin_percent: Int, hours: Int }
pub data Draft is Json { terms: Terms, publishers: List<Text>, topping: Right }

pub fn long_name(number: Int) -> Text { "{number}".pad_start(200, 'x') }

fn days_on(closes_at: Moment, days: Int) -> time.Date {
  time.date(closes_at).plus_days(days) else panic("that's within a century")
}

pub fn largest_terms(closes_at: Moment, last_day: Int = 36_525) -> Terms {
  Terms {
    title: long_name(0),
    closes_at,
    currency: "USD",
    list_price: 1_000_000,
    discount_percent: 0.01,
    territories: List.filled_by(100, i => Territory {
      name: long_name(i),
      sales_percent: 1,
      unsold_value: 10_000_000_000,
    }),
    statements: List.filled_by(40, i => Statement {
      date: days_on(closes_at, last_day - 39 + i),
      sales_percent: 2 + i % 2,
    }),
    scenarios: List.filled_by(20, i => Scenario {
      name: long_name(i),
      copies: max_copies - i,
      chance_percent: 5,
    }),
  }
}

// Each statement brings the sales to another percentage, so that each reaches a tier by itself.
pub fn largest_format_terms(closes_at: Moment) -> Terms {
  Terms {
    ..largest_terms(closes_at),
    list_price: none,
    formats: List.filled_by(8, i => Format {
      name: long_name(i),
      list_price: 1_000_000,
      net_percent: 99.99,
      sales_percent: 12 + i % 2,
      unsold_value: 10_000_000_000,
    }),
    statements: List.filled_by(40, i => Statement {
      date: days_on(closes_at, 36_525 - 39 + i),
      sales_percent: if i == 0 { 61 } else { 1 },
    }),
  }
}

pub fn largest_offer(
  closes_at: Moment,
  installment: Money,
  tier_size: Int,
  lowest_rate: Int,
) -> Offer {
  Offer {
    advance: installment * 24,
    installments: List.filled_by(24, i => Installment {
      date: days_on(closes_at, 3650 - i),
      amount: installment,
    }),
    territories: List.filled_by(100, i => long_name(i)),
    royalties: List.filled_by(10, i => Tier {
      above: i * tier_size,
      percent: Percent.units(lowest_rate + i * 500),
    }),
  }
}

pub fn with_formats(offer: Offer, scale_for: fn(Int) -> Scale) -> Offer {
  formats =
    List.filled_by(8, i => TakenFormat { name: long_name(i), basis: :net, royalties: scale_for(i) })
  Offer { ..offer, royalties: none, formats }
}
