test "no meal break is owed for a span of no length, or less" {
  meal_break = MealBreak { every_minutes: 300, price: 45 }
  expect meal_break.owed_in(each(0, -1, Int.min_value())) == 0
}
