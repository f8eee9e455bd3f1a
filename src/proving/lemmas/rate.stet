// How a total of holding fees is taken apart.
part of rate

pub proof fn fees_split(rate: Rate, terms: Schedule, first: Int, middle: Int, last: Int) {
  require 1 <= first <= middle + 1, middle <= last <= terms.cycle_count()
  decreases last - middle

  claim rate.fees_in(terms, first, last)
    == rate.fees_in(terms, first, middle) + rate.fees_in(terms, middle + 1, last)

  if middle < last { fees_split(rate, terms, first, middle, last - 1) }
}

pub proof fn flat_fees(rate: Rate, terms: Schedule, first: Int, last: Int, fee: Money) {
  require 1 <= first <= last + 1, last <= terms.cycle_count()
  require every cycle in first..=last { rate.for_cycle(terms, cycle) == fee }
  decreases max(last, 0)

  claim rate.fees_in(terms, first, last) == fee * (last - first + 1)

  if first <= last { flat_fees(rate, terms, first, last - 1, fee) }
}

pub proof fn same_fees(rate: Rate, terms: Schedule, other: Rate, others: Schedule, last: Int) {
  require last <= terms.cycle_count(), last <= others.cycle_count()
  require every cycle in 1..=last {
    rate.for_cycle(terms, cycle) == other.for_cycle(others, cycle)
  }

  decreases max(last, 0)

  claim rate.fees_in(terms, 1, last) == other.fees_in(others, 1, last)

  if last >= 1 { same_fees(rate, terms, other, others, last - 1) }
}

// A change keeps the fees of the cycles that start before it, and replaces the rest.
pub proof fn fees_after_change(after: Rate, before: Rate, terms: Schedule, from: Day, fee: Amount) {
  require after.follows_change(before, from, fee)

  spec kept = terms.cycles_started_before(from)
  spec last = terms.cycle_count()
  claim after.fees_in(terms, 1, last)
    == before.fees_in(terms, 1, last) - before.fees_in(terms, kept + 1, last) + fee * (last - kept)

  // Both totals split at the same cycle, and their first parts are equal.
  fees_split(before, terms, 1, kept, last)
  fees_split(after, terms, 1, kept, last)
  same_fees(after, terms, before, terms, kept)
  flat_fees(after, terms, kept + 1, last, fee)
}
