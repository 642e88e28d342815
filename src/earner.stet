// The copies that climb one royalty scale. Those are a format's, or all of them in an auction that
// has no formats.
import ./amounts { Copies, Share }
import ./formula
import ./offer { Offer }
import ./royalty { Scale }
import ./terms { Format, Terms }
import ./units { Base, Millionths, Sold, millionths_per_copy }

pub data Earner { sales_percent: Share, base: Base, royalties: Scale }

pub spec fn Earner.earned_on(self, sold: Int) -> Int {
  royalty.earned_by_tier(@royalties, sold * @sales_percent) * @base
}

pub spec fn are_earners(earners: [Earner], terms: Terms, offer: Offer) -> Bool {
  every sold: Int {
    earners.sum(earner => earner.earned_on(sold)) == formula.earned_on(terms, offer, sold)
  }
}

// The offer has to fit the terms.
pub fn earners_of(terms: Terms, offer: Offer) -> List<Earner> {
  claim are_earners(result, terms, offer)

  if terms.formats is some(formats) {
    var earners = List<Earner>()
    for at, format in formats {
      invariant every sold: Int {
        earners.sum(earner => earner.earned_on(sold))
          == formats[..at].sum(each => formula.format_earned(each, offer, sold))
      }

      if for_format(format, offer) is some(earner) { earners.push(earner) }
    }

    return earners
  }

  list_price = terms.list_price else panic("terms have a list price or formats")
  royalties = offer.royalties else panic("offers are checked as they come in")
  [Earner { sales_percent: 100, base: list_price.units * 10_000, royalties }]
}

// Returns none if the offer leaves this format out.
pub fn for_format(format: Format, offer: Offer) -> Earner? {
  claim (result is none) == (formula.taken(offer, format) is none)
  claim if result is some(earner) {
    every sold: Int {
      earner.earned_on(sold) == formula.format_earned(format, offer, sold)
    }
  }

  taken = try offer.taken(format)
  hundredths = match taken.basis {
    :list => 10_000
    :net => format.net_percent.units
  }

  Earner {
    sales_percent: format.sales_percent,
    base: format.list_price.units * hundredths,
    royalties: taken.royalties,
  }
}

// In grains.
pub fn Earner.earned(self, sold: Sold) -> i128 {
  claim result == @earned_on(sold)

  i128(royalty.rates_earned(@royalties, Millionths(sold * @sales_percent))) * @base
}

// How far the book's sales can grow from `copies` before this reaches a new tier, if the publisher
// makes `per_copy` ten-thousandths of each. Returns none if it never does.
pub fn Earner.tier_ends(self, copies: Copies, per_copy: Int) -> Int? {
  millionths = per_copy * @sales_percent
  if millionths == 0 { return none }
  next = try @royalties.first_where(tier => tier.above * millionths_per_copy > copies * millionths)
  next.above * millionths_per_copy / millionths
}
