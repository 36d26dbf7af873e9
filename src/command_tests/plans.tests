// The plans that the command's tests share, as JSON.

// wedding/samples.tests describes this plan.
pub const evening: Str = embed "../../test/evening.json"

// Returns the evening's JSON with another top-level field.
pub fn evening_with(field: Str) -> Text { "\{{field}," + evening.trim_prefix("\{") }

pub const garden: Str = embed "../../examples/garden.json"

// Cocktails may be cut from 60 minutes, dinner from 100 and the party from 160.
pub fn garden_with_cuts(shortest_dinner: Int = 85) -> Text {
  garden
    .replace(`"name": "cocktails",`, `"name": "cocktails", "shortest_minutes": 40,`)
    .replace(`"name": "dinner",`, "\"name\": \"dinner\", \"shortest_minutes\": {shortest_dinner},")
    .replace(`"name": "party",`, `"name": "party", "shortest_minutes": 120,`)
}

const example_with_cuts: Str = embed "../../examples/garden_with_cuts.json"

test "the two examples differ only in their shortest lengths" {
  expect garden_with_cuts() == example_with_cuts
}

// The caterer goes home at 20:00 and comes back for brunch. They have a rate and a fee from 23:00.
pub const weekend: Str = embed "../../test/weekend.json"

// The rides are out of order, and the shuttle goes off the clock between them.
pub const rides_with_every_charge = `{"events": [{"name": "home", "at": "22:00", "minutes": 45},`
  + `{"name": "a=b", "at": "15:00", "minutes": 40}],`
  + `"contracts": [{"vendor": "shuttle", "events": ["home", "a=b"], "base_price": 600,`
  + `"included_minutes": 30, "release_gap_minutes": 120, "prebook_hour_price": 100,`
  + `"overtime": {"block_minutes": 30, "block_price": 60,`
  + `"late_night": [{"from": "22:40", "block_price": 90}]},`
  + `"curfew_fees": [{"after": "22:54", "price": 20}],`
  + `"meal_break": {"every_minutes": 40, "price": 15}}]}`

// The shuttle's two spans become one if the ride in is more than 20 minutes late.
pub const rides_that_nearly_join = `{"events": [{"name": "ride in", "at": "15:00", "minutes": 40},`
  + `{"name": "ride home", "at": "17:00", "minutes": 40}],`
  + `"contracts": [{"vendor": "shuttle", "events": ["ride in", "ride home"],`
  + `"base_price": 500, "included_minutes": 0, "release_gap_minutes": 60,`
  + `"overtime": {"block_minutes": 30, "block_price": 100}}]}`

// With the ride in at its shortest, the shuttle's overtime begins at the late-night rate.
pub const rides_that_cost_more_if_cut =
  `{"events": [{"name": "ride in", "at": "15:00", "minutes": 60, "shortest_minutes": 45},`
    + `{"name": "ride home", "at": "22:30", "minutes": 45, "shortest_minutes": 30},`
    + `{"name": "party", "at": "23:00", "minutes": 60, "shortest_minutes": 50}],`
    + `"contracts": [{"vendor": "shuttle", "events": ["ride in", "ride home"], "base_price": 500,`
    + `"included_minutes": 75, "release_gap_minutes": 60,`
    + `"overtime": {"block_minutes": 30, "block_price": 100,`
    + `"late_night": [{"from": "23:00", "block_price": 150}]}},`
    + `{"vendor": "band", "events": ["party"], "base_price": 500, "included_minutes": 60,`
    + `"overtime": {"block_minutes": 30, "block_price": 150}}]}`

// With the photos 15 minutes late, the car's spans join. A cut of 10 parts them again.
pub const photos_and_send_off =
  `{"events": [{"name": "photos", "at": "15:00", "minutes": 30, "shortest_minutes": 10},`
    + `{"name": "send-off", "at": "15:45", "minutes": 5}],`
    + `"contracts": [{"vendor": "car", "events": ["photos", "send-off"], "base_price": 500,`
    + `"included_minutes": 30, "release_gap_minutes": 10,`
    + `"overtime": {"block_minutes": 30, "block_price": 150}},`
    + `{"vendor": "garden", "events": ["photos"], "base_price": 500, "included_minutes": 42,`
    + `"overtime": {"block_minutes": 30, "block_price": 150}}]}`
