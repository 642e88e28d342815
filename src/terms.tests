import ./samples { sample_terms, terms_json }

test "terms that don't add up, repeat a name or are out of order are refused" {
  (good, bad) = each(
    (`"sales_percent": 75`, `"sales_percent": 74`),
    (`"sales_percent": 60`, `"sales_percent": 61`),
    (`"chance_percent": 70`, `"chance_percent": 0`),
    (`"UK"`, `"US"`),
    (`"hit"`, `"quiet"`),
    ("2029-03-01", "2028-03-01"),
    ("2028-03-01", "2027-03-01"),
    ("2029-03-01", "9999-12-31"),
    (`"copies": 10000,`, `"copies": -1,`),
    (`"list_price": 20`, `"list_price": 0`),
    ("USD", "usd"),
    ("Tides", " "),
  )

  expect sample_terms().title == "Tides"
  expect json.try_decode<Terms>(terms_json.replace(good, bad)) is none
}
