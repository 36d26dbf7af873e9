{
  "events": [
    {"name": "dinner", "at": "18:00", "minutes": 120},
    {"name": "brunch", "at": "10:00+1", "minutes": 120}
  ],
  "contracts": [
    {
      "vendor": "caterer", "events": ["dinner", "brunch"],
      "base_price": 1000, "included_minutes": 180, "release_gap_minutes": 240,
      "overtime": {
        "block_minutes": 30, "block_price": 100,
        "late_night": [{"from": "23:00", "block_price": 150}]
      },
      "curfew_fees": [{"after": "23:00", "price": 400}]
    }
  ]
}
