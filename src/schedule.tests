const schedule = Schedule { first_day: 100, last_day: 121, cycle_days: 10, grace_days: 3 }

test "cycles follow each other, and the last is cut short" {
  expect schedule.cycle_count() == 3
  expect [1, 2, 3].map(cycle => (schedule.start_of(cycle), schedule.end_of(cycle)))
    == [(100, 109), (110, 119), (120, 121)]
  expect schedule.cycle_on(109) == 1 and schedule.cycle_on(110) == 2
  expect not schedule.covers(99) and not schedule.covers(122)
}

test "a deadline comes after the days of grace, but never after the contract" {
  expect [1, 2, 3].map(cycle => schedule.deadline_of(cycle)) == [103, 113, 121]
}

test "a later end adds a cycle only once the short one is whole" {
  expect [122, 129, 130, 140].map(last_day => Schedule { ..schedule, last_day }.cycle_count())
    == [3, 3, 4, 5]
}

test "a cycle hasn't started before its own first day" {
  expect [100, 101, 110, 111, 130].map(day => schedule.cycles_started_before(day))
    == [0, 1, 1, 2, 3]
}

test "a cycle isn't due before its deadline, which the contract's end can bring forward" {
  expect [99, 102, 103, 112, 113, 120, 121, 130].map(day => schedule.cycles_due_by(day))
    == [0, 0, 1, 1, 2, 2, 3, 3]
}

test "a cycle may be far longer than the contract" {
  long = Schedule { ..schedule, cycle_days: Int.max_value(), grace_days: Int.max_value() - 1 }
  expect long.cycle_count() == 1 and long.end_of(1) == 121 and long.deadline_of(1) == 121
  expect [99, 120, 121].map(day => long.cycles_due_by(day)) == [0, 0, 1]
}
