// Why a bill stays right as it's put together and sorted, why its cost needs no list, and why the
// two lists of fees have each next fee once.
part of upkeep

proof fn bills_join(fees: [Fee], theirs: [Fee], ad: Commercial, cast: [Text], at: Int, day: Int) {
  require 0 <= at < cast.size, can_cast(ad.accounts, cast), is_bill(fees, ad, cast[..at], day)
  require lists_all(theirs, cast[at], ad.accounts[cast[at]], day), has_no_repeats(theirs)
  require every fee in theirs {
    fee.performer == cast[at] and fee.is_owed_to(ad.accounts[cast[at]], day)
  }

  claim is_bill(fees + theirs, ad, cast[..at + 1], day)
}

proof fn bill_has_any_order(fees: [Fee], others: [Fee], ad: Commercial, cast: [Text], day: Int) {
  require is_permutation(fees, others), is_bill(others, ad, cast, day)

  claim is_bill(fees, ad, cast, day)
}

proof fn unpaid_is_fees_less_payments(account: Account, first: Int, last: Int) {
  require 1 <= first, last <= account.schedule.cycle_count()
  decreases max(last, 0)

  claim unpaid_in(account, first, last)
    == account.holding_rate.fees_in(account.schedule, first, last) - paid_in(account, first, last)

  if first <= last { unpaid_is_fees_less_payments(account, first, last - 1) }
}

proof fn paid_cycles_add_nothing(account: Account, first: Int, next: Int, last: Int) {
  require 1 <= first <= next, last <= account.schedule.cycle_count()
  require every cycle in next..=last { account.owed_for(cycle) == 0 }
  decreases max(last, 0)

  claim if next <= last {
    unpaid_in(account, first, last) == unpaid_in(account, first, next - 1)
  }

  if next <= last { paid_cycles_add_nothing(account, first, next, last - 1) }
}

proof fn bill_for_has_any_order(
  fees: [Fee],
  others: [Fee],
  ad: Commercial,
  needed: Map<Text, Day>,
) {
  require is_permutation(fees, others), is_bill_for(others, ad, needed)

  claim is_bill_for(fees, ad, needed)
}

proof fn bill_is_of_all(fees: [Fee], ad: Commercial, needed: Map<Text, Day>, horizon: Date?) {
  require is_bill_for(fees, ad, needed), has_needs(needed, ad, horizon)

  claim is_bill_of_all(fees, ad, horizon)
}

proof fn other_fees_have_any_order(fees: [Fee], others: [Fee], ad: Commercial, horizon: Date?) {
  require is_permutation(fees, others), are_other_fees(others, ad, horizon)

  claim are_other_fees(fees, ad, horizon)
}

pub proof fn lists_have_next_fee(
  due: [Fee],
  others: [Fee],
  ad: Commercial,
  horizon: Date?,
  name: Text,
  cycle: Int,
) {
  require is_bill_of_all(due, ad, horizon), are_other_fees(others, ad, horizon)
  require ad.accounts.has(name) and is_next_to_pay(ad.accounts[name], cycle)

  spec account = ad.accounts[name]
  spec deadline = account.schedule.deadline_of(cycle)
  claim (horizon is some(last) and last.day_number() < deadline) or any fee in due + others {
    fee.performer == name and fee.cycle == cycle and fee.is_owed_to(account, deadline)
  }

  if is_needed_until(ad, name, horizon, deadline) {
    prove lists_all(due, name, account, deadline)
  } else if horizon is not some(last) or deadline <= last.day_number() {
    prove is_other_fee(ad, name, cycle, horizon) and lists_other_fee(others, ad, name, horizon)
  }
}

pub proof fn lists_share_no_fee(due: [Fee], others: [Fee], ad: Commercial, horizon: Date?) {
  require is_bill_of_all(due, ad, horizon), are_other_fees(others, ad, horizon)

  claim has_no_repeats(due + others)

  prove every fee in due {
    is_needed_until(ad, fee.performer, horizon, fee.due.day_number())
  }
}
