// The cycles start on days 10, 15, 20 and 25.
const four_cycles = Schedule { first_day: 10, last_day: 27, cycle_days: 5, grace_days: 0 }

test "a change replaces the steps from its own day on" {
  var rate = Rate(1)
  for (from, amount) in [(10, 2), (20, 3), (30, 4), (20, 5)] { rate.change(from, Money(amount)) }
  expect [9, 10, 19, 20, 30].map(day => rate.on(day)) == [1, 2, 2, 5, 5]
}

test "a cycle's fee is the rate on its first day" {
  var rate = Rate(1)
  rate.change(15, 2)
  rate.change(21, 3)
  expect [0, 1, 2, 3, 4, 5].map(cycle => rate.for_cycle(four_cycles, cycle)) == [0, 1, 2, 2, 3, 0]
  expect [1, 2, 3, 4].map(cycle => rate.last_cycle_like(four_cycles, cycle)) == [1, 3, 3, 4]
}

type Soon = Int where 0 <= it <= 30

test "a total agrees with a list of each day's amount" (changes: List<(Soon, u8)>) {
  var rate = Rate(7), amounts = List.filled(31, Money(7))
  for (from, amount) in changes {
    rate.change(from, Money(Int(amount)))
    for day in from..=30 { amounts[day] = Money(Int(amount)) }
  }

  fees = [10, 15, 20, 25].map(day => amounts[day])
  for first in 1..=5 {
    for last in first - 1..=4 {
      expect rate.total(four_cycles, first, last) == fees[first - 1..last].sum()
    }
  }
}

test "a total that's too large is none" {
  var rate = Rate(max_money)
  rate.change(20, 0.01)
  expect rate.total(four_cycles, 2, 2) == max_money
  expect rate.total(four_cycles, 1, 2) is none and rate.total(four_cycles, 2, 3) is none
}
