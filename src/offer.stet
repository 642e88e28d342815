// What a publisher offers.
import error
import json { Json }
import time { Date }
import ./amounts { Amount }
import ./royalty { Scale }
import ./terms { Format, Name, Terms, are_distinct, days_after }

// After the closing day. An offer that was saved before this limit may go up to a hundred years, so
// the valuation still does.
const last_installment_day = 3650

pub data Installment { date: Date, amount: Amount }

pub type Installments = List<Installment> where it.size <= 24, "must be at most 24"

pub type TerritoryNames = List<Name>
  where 1 <= it.size <= 100 and are_distinct(it), "must be 1 to 100 different names"

// Rates are percentages of the list price, or of the part of it that the publisher receives.
pub type Basis = list | net

pub data TakenFormat { name: Text, basis: Basis, royalties: Scale }

pub type TakenFormats = List<TakenFormat>
  where not it.is_empty() and are_distinct(it.map(format => format.name)),
    "must be one or more, with different names"

pub data Offer is Json {
  advance: Amount,
  installments: Installments,
  territories: TerritoryNames,
  royalties: Scale? = none,
  formats: TakenFormats? = none,
}
  where (royalties is none) != (formats is none), "must have either royalties or formats",
    installments.sum(installment => installment.amount) == advance,
    "installments must add up to the advance"

// Returns none if the offer leaves this format out.
pub fn Offer.taken(self, format: Format) -> TakenFormat? {
  (try @formats).first_where(taken => taken.name == format.name)
}

// Fails with 400 unless this offer can be made under these terms.
pub fn Offer.check_fits(self, terms: Terms) {
  claim if succeeds {
    every installment in @installments {
      0 <= time.days_between(time.date(terms.closes_at), installment.date) <= 3650
    }
  }

  error.check(
    @territories.all(name => terms.territories.any(territory => territory.name == name)),
    "Each territory has to be one of the auction's.",
    code: "unknown_territory",
  )

  error.check(
    @installments.all(installment => {
      days_after(terms.closes_at, installment.date) is some(days) and days <= last_installment_day
    }),
    "Installments have to fall on the closing day, or in the 3,650 days after it.",
    code: "installment_out_of_range",
  )

  error.check(
    terms.formats is none or @formats is not none,
    "This auction has formats, so an offer needs `formats` in place of `royalties`.",
    code: "formats_required",
  )

  if @formats is some(formats) {
    error.check(
      terms.formats is some(known)
        and formats.all(taken => known.any(format => format.name == taken.name)),
      "Each format has to be one of the auction's.",
      code: "unknown_format",
    )
  }
}
