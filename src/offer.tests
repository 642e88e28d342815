import ./samples { cautious_json, format_terms, read_offer, sample_terms, usual_offer }

test "an offer has to pay its whole advance, and name each territory once" {
  (good, bad) =
    each(("50000", "50000.01"), ("50000", "49999.99"), (`["US"]`, `[]`), (`["US"]`, `["US", "US"]`))

  expect json.try_decode<Offer>(cautious_json.replace(good, bad)) is none
}

// The code that the changed offer is refused with.
fn misfit_with(good: Str, changed: Str) -> Text? {
  misfit(read_offer(cautious_json.replace(good, changed)), sample_terms())
}

fn misfit(offer: Offer, terms: Terms) -> Text? {
  offer.check_fits(terms) catch e { return e.code }
  none
}

test "an offer has to fit the terms" {
  expect misfit_with("US", "UK") is none
  expect misfit_with("US", "us") == "unknown_territory"
  expect misfit_with("2027-03-02", "2027-03-01") == "installment_out_of_range"
  expect misfit_with("2028-03-01", "2037-02-27") is none
  for date in ["2037-02-28", "2127-03-03", "2127-03-04"] {
    expect misfit_with("2028-03-01", date) == "installment_out_of_range"
  }
}

test "an offer has formats just if the terms do, and only theirs" {
  expect misfit(usual_offer(), format_terms()) is none
  expect misfit(usual_offer(), sample_terms()) == "unknown_format"
  expect misfit(read_offer(cautious_json), format_terms()) == "formats_required"

  renamed = json.encode(usual_offer()).replace("audio", each("vinyl", "Audio", "audio ", ""))
  expect misfit(read_offer(renamed), format_terms()) == "unknown_format"
}
