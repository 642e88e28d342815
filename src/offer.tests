import ./samples {
  cautious_offer, format_terms, formats_of, plain_offer, sample_terms, usual_offer,
}

const offer_json = """
  \{
    "advance": 50000,
    "installments": [
      \{"date": "2027-03-02", "amount": 25000},
      \{"date": "2028-03-01", "amount": 25000}
    ],
    "territories": ["US"],
    "royalties": [\{"above": 0, "percent": 10}]
  }
  """

test "an offer has to pay its whole advance, and name each territory once" {
  (good, bad) =
    each(("50000", "50000.01"), ("50000", "49999.99"), (`["US"]`, `[]`), (`["US"]`, `["US", "US"]`))

  expect json.try_decode<Offer>(offer_json) == cautious_offer()
  expect json.try_decode<Offer>(offer_json.replace(good, bad)) is none
}

// The code that the offer is refused with.
fn misfit(offer: Offer, terms: Terms = sample_terms()) -> Text? {
  offer.check_fits(terms) catch e { return e.code }
  none
}

test "an offer has to fit the terms" {
  expect misfit(Offer { ..cautious_offer(), territories: ["UK"] }) is none
  expect misfit(Offer { ..cautious_offer(), territories: ["us"] }) == "unknown_territory"
  expect misfit(plain_offer([(25_000, -1), (25_000, 365)])) == "installment_out_of_range"
  expect misfit(cautious_offer(second_half_on_day: 3650)) is none
  for days in [3651, 36_525, 36_526] {
    expect misfit(cautious_offer(second_half_on_day: days)) == "installment_out_of_range"
  }
}

test "an offer has formats just if the terms do, and only theirs" {
  expect misfit(usual_offer(), format_terms()) is none
  expect misfit(usual_offer(), sample_terms()) == "unknown_format"
  expect misfit(cautious_offer(), format_terms()) == "formats_required"

  var formats = formats_of(usual_offer())
  formats[3].name = each("vinyl", "Audio", "audio ", "")
  expect misfit(Offer { ..usual_offer(), formats }, format_terms()) == "unknown_format"
}
