// What a publisher offers.
import error
import json { Json }
import time { Date }
import ./amounts { Amount }
import ./royalty { Scale }
import ./terms { Name, Terms, are_distinct, days_after }

pub data Installment { date: Date, amount: Amount }

pub type Installments = List<Installment> where it.size <= 24, "must be at most 24"

pub type TerritoryNames = List<Name>
  where 1 <= it.size <= 100 and are_distinct(it), "must be 1 to 100 different names"

pub data Offer is Json {
  advance: Amount,
  installments: Installments,
  territories: TerritoryNames,
  royalties: Scale,
}
  where installments.sum(installment => installment.amount) == advance,
    "installments must add up to the advance"

// Fails with 400 unless this offer can be valued under these terms.
pub fn Offer.check_fits(self, terms: Terms) {
  error.check(
    @territories.all(name => terms.territories.any(territory => territory.name == name)),
    "Each territory has to be one of the auction's.",
    code: "unknown_territory",
  )

  error.check(
    @installments.all(installment => days_after(terms.closes_at, installment.date) is not none),
    "Installments have to fall on the closing day, or in the 100 years after it.",
    code: "installment_out_of_range",
  )

  error.check(
    terms.formats is none,
    "This auction has formats, so an offer needs `formats` in place of `royalties`.",
    code: "formats_required",
  )
}
