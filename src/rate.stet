// One of a performer's two fees, as it changes from day to day.
part proving/lemmas/rate

import ./money { Amount, Money, max_money }
import ./schedule { Day, Schedule }

// It's the amount that was signed until the first step, and then that of the latest step so far.
pub type Rate { signed: Amount, pub readonly steps: List<Step> = [] }
  claim every at, step in @steps {
    every before in 0..at { @steps[before].from < step.from }
  }

pub data Step { from: Day, amount: Amount }

pub fn Rate.new(signed: Amount) -> Rate {
  claim every day: Day { result.on(day) == signed }

  Rate { signed }
}

pub fn Rate.on(self, day: Day) -> Amount {
  taken = @steps_by(day)
  if taken == 0 { @signed } else { @steps[taken - 1].amount }
}

// Counts the steps that have come by this day.
fn Rate.steps_by(self, day: Int) -> Int {
  claim 0 <= result <= @steps.size
  claim every at, step in @steps { (at < result) == (step.from <= day) }

  @steps.partition_point(step => step.from <= day)
}

// Says whether this is `before` with a new amount from a day on, if one is given.
pub spec fn Rate.follows_change(self, before: Rate, from: Day, given: Amount?) -> Bool {
  amount = given else return identical(self, before)
  every day: Day {
    @on(day) == if day >= from { amount } else { before.on(day) }
  }
}

// Sets the amount from a day on, in place of any steps from then on.
pub fn Rate.change(edit self, from: Day, amount: Amount) {
  claim @follows_change(old self, from, amount)

  @steps.truncate(@steps_by(from - 1))
  @steps.push(Step { from, amount })
}

// Returns a cycle's holding fee, which is the rate on its first day, or 0 if there's no such cycle.
pub fn Rate.for_cycle(self, schedule: Schedule, cycle: Int) -> Amount {
  if schedule.has_cycle(cycle) { @on(schedule.start_of(cycle)) } else { 0 }
}

// Returns the last cycle that starts before the next step. It lets a caller take all the cycles
// until then at once, since a contract with no end has tens of thousands.
pub fn Rate.last_cycle_like(self, schedule: Schedule, cycle: Int) -> Int {
  require schedule.has_cycle(cycle)

  claim cycle <= result <= schedule.cycle_count()
  claim every other in cycle..=result { @for_cycle(schedule, other) == @for_cycle(schedule, cycle) }

  next = @steps.get(@steps_by(schedule.start_of(cycle))) else return schedule.cycle_count()
  schedule.cycles_started_before(next.from)
}

// The holding fees of the cycles from `first` to `last`, added up with no limit on their size.
pub spec fn Rate.fees_in(self, schedule: Schedule, first: Int, last: Int) -> Money {
  require 1 <= first, last <= schedule.cycle_count()
  decreases max(last, 0)

  claim result >= 0

  if last < first { return 0 }
  @fees_in(schedule, first, last - 1) + @for_cycle(schedule, last)
}

// Works that out a step at a time. Returns none if it's too large.
pub fn Rate.total(self, schedule: Schedule, first: Int, last: Int) -> Money? {
  require 1 <= first, last <= schedule.cycle_count()

  claim if result is some(total) {
    total == @fees_in(schedule, first, last)
  } else {
    @fees_in(schedule, first, last) > max_money
  }

  var total: Money = 0, cycle = first
  while cycle <= last {
    invariant total == if cycle == first { 0 } else { @fees_in(schedule, first, cycle - 1) }

    until = min(@last_cycle_like(schedule, cycle), last)
    proof flat_fees(self, schedule, cycle, until, @for_cycle(schedule, cycle))
    proof fees_split(self, schedule, first, cycle - 1, until)
    proof fees_split(self, schedule, first, until, last)
    fees = try @for_cycle(schedule, cycle).units.checked_mul(until - cycle + 1)
    total = try total.checked_add(Money.units(fees))
    cycle = until + 1
  }

  total
}
