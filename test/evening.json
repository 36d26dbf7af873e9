{
  "events": [
    {"name": "drinks", "at": "17:00", "minutes": 45},
    {"name": "dinner", "at": "18:00", "minutes": 120, "after": [{"event": "drinks"}]},
    {"name": "dance", "minutes": 180, "after": [{"event": "dinner"}]}
  ],
  "contracts": [
    {
      "vendor": "photographer", "events": ["drinks", "dinner"],
      "base_price": 2000, "included_minutes": 195,
      "overtime": {"block_minutes": 30, "block_price": 150}
    },
    {
      "vendor": "band", "events": ["dance"],
      "base_price": 3000, "included_minutes": 210, "setup_minutes": 30,
      "overtime": {"block_minutes": 15, "block_price": 100}
    },
    {
      "vendor": "venue", "events": ["drinks", "dance"],
      "base_price": 5000, "included_minutes": 420, "teardown_minutes": 30,
      "overtime": {"block_minutes": 60, "block_price": 600},
      "curfew_fees": [{"after": "23:50", "price": 250}],
      "hard_curfew": "00:30+1"
    }
  ]
}
