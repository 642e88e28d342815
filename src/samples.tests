// Terms and offers that several modules' tests share. The numbers are round, so that the expected
// values can be worked out by hand.
import time { Date }
import ./amounts { Amount, Money, Percent, Price, Share }
import ./auction { Auction, Party, Setup, ToppingRight }
import ./offer { Installment, Offer, TakenFormat, TakenFormats, TerritoryNames }
import ./royalty { Scale, Tier }
import ./terms { Format, Scenario, Statement, Terms, Territory }
import ./valuation { Outcome }

pub const closing_time = time.parse("2027-03-02T12:00:00Z") else panic("it's valid")

pub fn day(days_after_closing: Int) -> Date {
  time.date(closing_time).plus_days(days_after_closing) else panic("it's soon")
}

// At 25%, the first statement is worth 80%, and the second 64%.
pub fn sample_terms(closes_at: Moment = closing_time) -> Terms {
  Terms {
    title: "Tides",
    closes_at,
    currency: "USD",
    list_price: 20,
    discount_percent: 25,
    territories: [
      Territory { name: "US", sales_percent: 75, unsold_value: 0 },
      Territory { name: "UK", sales_percent: 25, unsold_value: 8000 },
    ],
    statements: [
      Statement { date: day(365), sales_percent: 60 },
      Statement { date: day(730), sales_percent: 40 },
    ],
    scenarios: [
      Scenario { name: "quiet", copies: 10_000, chance_percent: 70 },
      Scenario { name: "hit", copies: 100_000, chance_percent: 30 },
    ],
  }
}

// Few of the discounts at 5% are round numbers. The one statement is 365 days after closing.
pub fn plain_terms() -> Terms {
  Terms {
    ..sample_terms(),
    discount_percent: 5,
    territories: [Territory { name: "US", sales_percent: 100, unsold_value: 0 }],
    statements: [Statement { date: day(365), sales_percent: 100 }],
    scenarios: [Scenario { name: "only", copies: 1000, chance_percent: 100 }],
  }
}

// Royalties come to 2,000 at 10%, so an offer with a larger advance is worth just that advance.
pub fn undiscounted_terms() -> Terms { Terms { ..plain_terms(), discount_percent: 0 } }

// An offer at a flat rate. Each installment is an amount and its day.
pub fn plain_offer(
  installments: [(Money, Int)],
  percent: Percent = 10,
  take territories: TerritoryNames = ["US"],
) -> Offer {
  Offer {
    advance: installments.sum(((amount, _)) => amount),
    installments: installments.map(((amount, days)) => Installment { date: day(days), amount }),
    territories,
    royalties: [Tier { above: 0, percent }],
  }
}

// A plain offer whose whole advance is paid on one day.
pub fn paying(advance: Money, on_day: Int) -> Offer { plain_offer([(advance, on_day)]) }

// A large advance in two halves, for the US alone, with a flat rate.
pub fn cautious_offer(percent: Percent = 10, second_half_on_day: Int = 365) -> Offer {
  plain_offer([(25_000, 0), (25_000, second_half_on_day)], percent)
}

// A small advance at once, for the world, with a rate that rises.
pub fn hopeful_offer(advance: Money = 30_000, on_day: Int = 0) -> Offer {
  Offer {
    ..paying(advance, on_day),
    territories: ["US", "UK"],
    royalties: [Tier { above: 0, percent: 10 }, Tier { above: 20_000, percent: 15 }],
  }
}

// The sample terms with four formats, no discount, and a value for the US.
pub fn format_terms() -> Terms {
  var terms = Terms {
    ..sample_terms(),
    list_price: none,
    formats: [
      format("hardcover", 28, net_percent: 50, sales_percent: 40, unsold_value: 10_000),
      format("paperback", 18, net_percent: 50, sales_percent: 30, unsold_value: 5000),
      format("ebook", 12, net_percent: 70, sales_percent: 20, unsold_value: 4000),
      format("audio", 25, net_percent: 40, sales_percent: 10, unsold_value: 12_000),
    ],
    discount_percent: 0,
  }

  terms.territories[0].unsold_value = 20_000
  terms
}

pub fn format(
  name: Str,
  list_price: Price,
  net_percent: Percent,
  sales_percent: Share,
  unsold_value: Amount,
) -> Format {
  Format { name, list_price, net_percent, sales_percent, unsold_value }
}

// An advance on the closing day, for the world and all four formats.
pub fn usual_offer(advance: Money = 50_000) -> Offer {
  hardcover: Scale = [
    Tier { above: 0, percent: 10 },
    Tier { above: 5000, percent: 12.5 },
    Tier { above: 10_000, percent: 15 },
  ]
  Offer {
    advance,
    installments: [Installment { date: day(0), amount: advance }],
    territories: ["US", "UK"],
    formats: [
      TakenFormat { name: "hardcover", basis: :list, royalties: hardcover },
      TakenFormat { name: "paperback", basis: :list, royalties: [Tier { above: 0, percent: 7.5 }] },
      TakenFormat { name: "ebook", basis: :net, royalties: [Tier { above: 0, percent: 25 }] },
      TakenFormat { name: "audio", basis: :net, royalties: [Tier { above: 0, percent: 25 }] },
    ],
  }
}

pub fn formats_of(offer: Offer) -> TakenFormats { offer.formats else panic("it has formats") }

// The royalties that each format earns.
pub fn by_format(outcome: Outcome) -> List<Money> {
  some(some(formats)) = outcome.formats else panic("the auction has formats")
  formats.map(each => each.royalties_earned)
}

pub fn without_audio(offer: Offer) -> Offer {
  Offer { ..offer, formats: formats_of(offer).filter(taken => taken.name != "audio") }
}

// The usual offer, for the US alone and without audio.
pub fn narrow_offer(advance: Money = 40_000) -> Offer {
  Offer { ..without_audio(usual_offer(advance)), territories: ["US"] }
}

pub fn party(name: Str) -> Party { Party { id: name, name } }

// Ash and Birch are invited, and Prior may top.
pub fn sample_auction() -> Auction {
  topping = ToppingRight { holder: party("prior"), margin_percent: 10, hours: 48 }
  setup = Setup { terms: sample_terms(), publishers: [party("ash"), party("birch")], topping }
  Auction { agent: party("agent"), setup }
}
