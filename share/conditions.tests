fn march(day: Int) -> Date { Date.of(2027, 3, day) else panic("March has that day") }

test "a date is met on the day itself, and from then on" {
  condition = Condition { date: march(10) }
  expect not condition.is_met(march(9), 1_000)
  expect condition.is_met(march(each(10, 11, 31)), 1)
}

test "a number of companies is met when it's reached, whatever the day" {
  condition = Condition { companies: 3 }
  expect not condition.is_met(march(31), 2)
  expect condition.is_met(march(1), each(3, 4))
}

test "with both, either is enough" {
  condition = Condition { date: march(10), companies: 3 }
  expect not condition.is_met(march(9), 2)
  expect condition.is_met(march(10), 2) and condition.is_met(march(9), 3)
}

test "each company is listed once, in the order that they first asked" {
  expect different_companies([]).is_empty()
  expect different_companies(["birch", "acme", "birch", "cove", "acme"])
    == ["birch", "acme", "cove"]
}
