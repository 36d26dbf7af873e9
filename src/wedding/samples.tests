// A small evening that's easy to work out by hand. As planned, it costs 10,000.
//
//   drinks  17:00-17:45   photographer  17:00-20:00, with 15 included minutes to spare
//   dinner  18:00-20:00   band          19:30-23:00, with none to spare
//   dance   20:00-23:00   venue         17:00-23:30, with 30 to spare, and a fee after 23:50

import json
import ./plan { Draft }

pub fn evening() -> Draft {
  json.decode_strict<Draft>(evening_json) catch e { panic("the sample is valid: {e}") }
}

const evening_json: [u8] = embed "../../test/evening.json"

pub const drinks = 0
pub const dinner = 1
pub const dance = 2
