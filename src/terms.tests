import ./samples { format_terms, sample_terms }

const terms_json = """
  \{
    "title": "Tides",
    "closes_at": "2027-03-02T12:00:00Z",
    "currency": "USD",
    "list_price": 20,
    "discount_percent": 25,
    "territories": [
      \{"name": "US", "sales_percent": 75, "unsold_value": 0},
      \{"name": "UK", "sales_percent": 25, "unsold_value": 8000}
    ],
    "statements": [
      \{"date": "2028-03-01", "sales_percent": 60},
      \{"date": "2029-03-01", "sales_percent": 40}
    ],
    "scenarios": [
      \{"name": "quiet", "copies": 10000, "chance_percent": 70},
      \{"name": "hit", "copies": 100000, "chance_percent": 30}
    ]
  }
  """

test "terms that don't add up, repeat a name or are out of order are refused" {
  (good, bad) = each(
    (`"sales_percent": 75`, `"sales_percent": 74`),
    (`"sales_percent": 60`, `"sales_percent": 61`),
    (`"chance_percent": 70`, `"chance_percent": 0`),
    (`"UK"`, `"US"`),
    (`"hit"`, `"quiet"`),
    ("2029-03-01", "2028-03-01"),
    ("2028-03-01", "2027-03-01"),
    ("2029-03-01", "9999-12-31"),
    (`"copies": 10000,`, `"copies": -1,`),
    (`"list_price": 20`, `"list_price": 0`),
    ("USD", "usd"),
    ("Tides", " "),
  )

  expect json.try_decode<Terms>(terms_json) == sample_terms()
  expect json.try_decode<Terms>(terms_json.replace(good, bad)) is none
}

test "terms have a list price or formats, and the formats differ and add up" {
  text = json.encode(format_terms())
  (good, bad) = each(
    (`"formats"`, `"list_price":28,"formats"`),
    ("audio", "ebook"),
    ("audio", " "),
    (`"sales_percent":10,`, `"sales_percent":9,`),
    (`"list_price":12.00`, `"list_price":0`),
    (`"net_percent":70.00`, `"net_percent":100.01`),
    (`"net_percent":70.00`, `"net_percent":52.125`),
    (`"net_percent":70.00,`, ""),
    (`"unsold_value":4000.00`, `"unsold_value":10000000000.01`),
  )

  expect json.try_decode<Terms>(text) == format_terms()
  expect json.try_decode<Terms>(text.replace(good, bad)) is none
  expect json.try_decode<Terms>(terms_json.replace(`"list_price": 20,`, "")) is none
}

test "terms have 1 to 8 formats" {
  count = each(0, 1, 8, 9)
  formats = List.filled_by(
    count,
    i => json.object()
      .put("name", "format {i}")
      .put("list_price", 10)
      .put("net_percent", 50)
      .put("sales_percent", if i == 0 { 100 } else { 0 })
      .put("unsold_value", 0)
      .finish(),
  )

  text = terms_json.replace(`"list_price": 20`, `"formats": [` + formats.join(",") + "]")
  expect (json.try_decode<Terms>(text) is not none) == (1 <= count <= 8)
}
