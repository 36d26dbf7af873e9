{
  "budget": 23000,
  "hard_curfew": "00:30+1",
  "events": [
    {"name": "portraits", "at": "14:00", "minutes": 75},
    {"name": "ride in", "at": "15:00", "minutes": 30},
    {"name": "ceremony", "at": "16:00", "minutes": 40,
     "after": [{"event": "portraits", "gap_minutes": 20}, {"event": "ride in", "gap_minutes": 15}]},
    {"name": "cocktails", "shortest_minutes": 40, "minutes": 60, "after": [{"event": "ceremony", "gap_minutes": 10}]},
    {"name": "dinner", "shortest_minutes": 85, "at": "18:00", "minutes": 100, "after": [{"event": "cocktails"}]},
    {"name": "first dance", "minutes": 10, "after": [{"event": "dinner", "gap_minutes": 10}]},
    {"name": "party", "shortest_minutes": 120, "minutes": 160, "after": [{"event": "first dance"}]},
    {"name": "ride home", "minutes": 30, "after": [{"event": "party", "gap_minutes": 5}]}
  ],
  "contracts": [
    {
      "vendor": "venue", "events": ["ceremony", "cocktails", "dinner", "party"],
      "base_price": 8000, "included_minutes": 510, "setup_minutes": 60, "teardown_minutes": 30,
      "overtime": {"block_minutes": 60, "block_price": 750},
      "prebook_hour_price": 500,
      "curfew_fees": [{"after": "23:30", "price": 400}],
      "hard_curfew": "00:15+1"
    },
    {
      "vendor": "photographer", "events": ["portraits", "ceremony", "first dance"],
      "base_price": 3200, "included_minutes": 390, "setup_minutes": 15,
      "overtime": {"block_minutes": 30, "block_price": 225},
      "prebook_hour_price": 350,
      "meal_break": {"every_minutes": 300, "price": 45}
    },
    {
      "vendor": "band", "events": ["cocktails", "first dance", "party"],
      "base_price": 4500, "included_minutes": 420, "setup_minutes": 45, "teardown_minutes": 15,
      "overtime": {
        "block_minutes": 30, "block_price": 300,
        "late_night": [{"from": "23:30", "block_price": 450}]
      },
      "prebook_hour_price": 500
    },
    {
      "vendor": "caterer", "events": ["cocktails", "dinner"],
      "base_price": 5400, "included_minutes": 330, "setup_minutes": 60, "teardown_minutes": 45,
      "overtime": {"block_minutes": 15, "block_price": 90},
      "meal_break": {"every_minutes": 300, "price": 180}
    },
    {
      "vendor": "shuttle", "events": ["ride in", "ride home"],
      "base_price": 600, "included_minutes": 90, "setup_minutes": 15, "release_gap_minutes": 120,
      "overtime": {"block_minutes": 30, "block_price": 60}
    }
  ]
}
