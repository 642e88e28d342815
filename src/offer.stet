// What a publisher offers.
import json { Json }
import time { Date }
import ./amounts { Amount }
import ./royalty { Scale }
import ./terms { Name, Terms, are_distinct, days_after }

pub data Installment { date: Date, amount: Amount }

pub type Installments = List<Installment> where it.size <= 24, "must be at most 24"

pub type TerritoryNames = List<Name>
  where 1 <= it.size <= 100 and are_distinct(it), "must be 1 to 100 different names"

pub data Offer is Json {
  advance: Amount,
  installments: Installments,
  territories: TerritoryNames,
  royalties: Scale,
}
  where installments.sum(installment => installment.amount) == advance,
    "installments must add up to the advance"

pub type Misfit = unknown_territory | installment_out_of_range

// Says why this offer can't be valued under these terms, or returns none if it can.
pub fn Offer.misfit(self, terms: Terms) -> Misfit? {
  if not @territories.all(name => terms.territories.any(territory => territory.name == name)) {
    return :unknown_territory
  }

  if @installments.any(installment => days_after(terms.closes_at, installment.date) is none) {
    return :installment_out_of_range
  }

  none
}
