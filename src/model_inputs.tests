// How the two models of the valuation read the terms and an offer. They share this with each other,
// and not with the code that they check.
import time { Date }
import ./amounts { Percent }
import ./offer { Offer, TakenFormat }
import ./royalty { Scale }
import ./samples { formats_of }
import ./terms { Format, Terms }

pub fn days_until(terms: Terms, date: Date) -> Int {
  time.days_between(time.date(terms.closes_at), date)
}

// A format that the offer takes. Without formats, there's one for all of the copies.
pub data Edition { sales_percent: Int, price_cents: Int, basis_percent: Percent, tiers: Scale }

pub fn editions(terms: Terms, offer: Offer) -> List<Edition> {
  if terms.list_price is some(price) and offer.royalties is some(tiers) {
    return [Edition { sales_percent: 100, price_cents: price.units, basis_percent: 100, tiers }]
  }

  formats = terms.formats else panic("the offer fits the terms")
  formats.filter_map(format => find_taken(offer, format.name).map(taken => Edition {
    sales_percent: format.sales_percent,
    price_cents: format.list_price.units,
    basis_percent: if taken.basis is :net { format.net_percent } else { 100 },
    tiers: taken.royalties,
  }))
}

pub fn formats_left_out(terms: Terms, offer: Offer) -> List<Format> {
  formats = terms.formats else return []
  formats.filter(format => find_taken(offer, format.name) is none)
}

fn find_taken(offer: Offer, name: Str) -> TakenFormat? {
  formats_of(offer).last_where(taken => taken.name == name)
}
