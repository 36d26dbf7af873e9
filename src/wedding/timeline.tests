// Drinks end 20 minutes before dinner. The dance waits for dinner, and for the sound check.
const evening: List<Event> = [
  Event { name: "drinks", earliest: Time { minute: 1000 }, minutes: 60 },
  Event {
    name: "dinner",
    earliest: Time { minute: 1080 },
    minutes: 90,
    after: [Link { event: 0 }],
  },
  Event { name: "sound check", earliest: Time { minute: 1100 }, minutes: 30 },
  Event {
    name: "dance",
    earliest: Time { minute: 0 },
    minutes: 120,
    after: [Link { event: 1, gap: 10 }, Link { event: 2 }],
  },
]

fn starts(delays: [Delay]) -> List<Int> { schedule(evening, delays).map(time => time.start) }

test "an event waits for its own time and for each event that it follows" {
  expect starts([]) == [1000, 1080, 1100, 1180]
}

test "idle time absorbs a delay, and the rest is passed on" {
  expect starts([Delay { event: 0, minutes: 20 }]) == [1020, 1080, 1100, 1180]
  expect starts([Delay { event: 0, minutes: 25 }]) == [1025, 1085, 1100, 1185]
}

test "a delay doesn't move the events before it" {
  expect starts([Delay { event: 1, minutes: 30 }]) == [1000, 1110, 1100, 1210]
}

test "delays that meet don't add up" {
  expect starts([Delay { event: 0, minutes: 40 }, Delay { event: 1, minutes: 30 }])
    == [1040, 1110, 1100, 1210]
  expect starts([Delay { event: 1, minutes: 30 }, Delay { event: 2, minutes: 90 }])
    == [1000, 1110, 1190, 1220]
}
