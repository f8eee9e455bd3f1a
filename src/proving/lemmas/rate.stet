// How a total of holding fees is taken apart.
part of rate

pub proof fn fees_split(rate: Rate, schedule: Schedule, first: Int, middle: Int, last: Int) {
  require 1 <= first <= middle + 1, middle <= last <= schedule.cycle_count()
  decreases last - middle

  claim rate.fees_in(schedule, first, last)
    == rate.fees_in(schedule, first, middle) + rate.fees_in(schedule, middle + 1, last)

  if middle < last { fees_split(rate, schedule, first, middle, last - 1) }
}

pub proof fn flat_fees(rate: Rate, schedule: Schedule, first: Int, last: Int, fee: Money) {
  require 1 <= first <= last + 1, last <= schedule.cycle_count()
  require every cycle in first..=last { rate.for_cycle(schedule, cycle) == fee }
  decreases max(last, 0)

  claim rate.fees_in(schedule, first, last) == fee * (last - first + 1)

  if first <= last { flat_fees(rate, schedule, first, last - 1, fee) }
}

pub proof fn same_fees(
  rate: Rate,
  schedule: Schedule,
  other: Rate,
  other_schedule: Schedule,
  last: Int,
) {
  require last <= schedule.cycle_count(), last <= other_schedule.cycle_count()
  require every cycle in 1..=last {
    rate.for_cycle(schedule, cycle) == other.for_cycle(other_schedule, cycle)
  }

  decreases max(last, 0)

  claim rate.fees_in(schedule, 1, last) == other.fees_in(other_schedule, 1, last)

  if last >= 1 { same_fees(rate, schedule, other, other_schedule, last - 1) }
}

// A change keeps the fees of the cycles that start before it, and replaces the rest.
pub proof fn fees_after_change(
  after: Rate,
  before: Rate,
  schedule: Schedule,
  from: Day,
  fee: Amount,
) {
  require after.follows_change(before, from, fee)

  spec kept = schedule.cycles_started_before(from)
  spec last = schedule.cycle_count()
  claim after.fees_in(schedule, 1, last)
    == before.fees_in(schedule, 1, last)
      - before.fees_in(schedule, kept + 1, last)
      + fee * (last - kept)

  // Both totals split at the same cycle.
  fees_split(before, schedule, 1, kept, last)
  fees_split(after, schedule, 1, kept, last)

  // Their first parts are equal, and the rest is all at the new fee.
  same_fees(after, schedule, before, schedule, kept)
  flat_fees(after, schedule, kept + 1, last, fee)
}
