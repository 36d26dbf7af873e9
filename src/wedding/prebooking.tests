import ./samples { evening }
import ./units { Price }

// The band has 180 included minutes of playing, and then each quarter hour is 100.
fn saving_at(price: Price?, minutes: Int) -> Money? {
  band = Contract { ..evening().contracts[1], prebook_hour_price: price }
  saving(band, [Span { start: 1200, end: 1200 + minutes }])
}

test "prebooking is advised once it's strictly cheaper" {
  expect saving_at(300, each(180, 210, 225)) is none
  expect saving_at(300, 226) == 100
}

test "only one hour is prebooked, however long the overtime is" {
  expect saving_at(300, 400) == 100
}

test "prebooking isn't advised if the vendor doesn't offer it" {
  expect saving_at(none, 400) is none
}

test "a window ends where the saving changes or stops" {
  expect windows([none, 5, 5, 7, none, 7]).map(run => (run.first_delay, run.last_delay))
    == [(1, 2), (3, 3), (5, 5)]
}
