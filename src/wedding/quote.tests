import ./plan { Budget, Draft }
import ./samples { dinner, evening }

fn late_dinner(draft: Draft, minutes: Int) -> Outcome {
  quote(Plan.of(draft), [Delay { event: dinner, minutes }]).outcome
}

test "one delay can bring charges from several vendors" {
  expect late_dinner(evening(), 0) is :possible(planned) and planned.total == 10_000
  expect late_dinner(evening(), 31) is :possible(bill)
    and bill.invoices.map(each => each.total()) == [2150, 3000, 5850]
    and bill.total == 11_000
}

test "a vendor may leave at their hard curfew, and no later, whatever the budget" {
  budget: Budget? = each(none, 0, 1_000_000_000)
  draft = Draft { ..evening(), budget }
  expect late_dinner(draft, 60) is :possible(_)
  expect late_dinner(draft, 61) == :impossible([
    Breach { by: :vendor("venue"), end: Time { minute: 1471 }, curfew: Time { minute: 1470 } },
  ])
}

test "the day's hard curfew holds for an event that has no vendor" {
  curfew = Time { minute: 1380 }
  draft = Draft { ..evening(), contracts: [], hard_curfew: curfew }
  expect late_dinner(draft, 0) is :possible(_)
  expect late_dinner(draft, 1)
    == :impossible([Breach { by: :event("dance"), end: Time { minute: 1381 }, curfew }])
}

test "a total that equals the budget is within it" {
  plan = Plan.of(Draft { ..evening(), budget: 10_000 })
  expect not plan.is_over_budget(10_000) and plan.is_over_budget(10_000.01)
}

test "an empty day costs nothing" {
  expect quote(Plan.of(Draft { events: [] }), []).outcome
    == :possible(Bill { invoices: [], prebooking_savings: [], total: 0 })
}
