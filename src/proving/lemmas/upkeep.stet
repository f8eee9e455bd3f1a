// Why a bill stays right as it's put together, why its cost needs no list, and why the
// two lists of fees have each next fee once.
part of upkeep

proof fn bills_join(fees: [Fee], theirs: [Fee], needs: [Need], at: Int) {
  require 0 <= at < needs.size, has_each_once(needs), is_bill_for(fees, needs[..at])
  require lists_all(theirs, needs[at].performer, needs[at].account, needs[at].through)
  require has_no_repeats(theirs), every fee in theirs { fee.meets(needs[at]) }

  claim is_bill_for(fees + theirs, needs[..at + 1])
}

proof fn unpaid_is_fees_less_payments(account: Account, first: Int, last: Int) {
  require 1 <= first, last <= account.schedule.cycle_count()
  decreases max(last, 0)

  claim unpaid_in(account, first, last)
    == account.holding_rate.fees_in(account.schedule, first, last) - paid_in(account, first, last)

  if first <= last { unpaid_is_fees_less_payments(account, first, last - 1) }
}

proof fn paid_cycles_add_nothing(account: Account, first: Int, next: Int, last: Int) {
  require 1 <= first <= next, last <= account.schedule.cycle_count()
  require every cycle in next..=last { account.owed_for(cycle) == 0 }
  decreases max(last, 0)

  claim if next <= last {
    unpaid_in(account, first, last) == unpaid_in(account, first, next - 1)
  }

  if next <= last { paid_cycles_add_nothing(account, first, next, last - 1) }
}

pub proof fn lists_have_next_fee(
  due: [Fee],
  others: [Fee],
  ad: Commercial,
  horizon: Date?,
  name: Text,
  cycle: Int,
) {
  require is_bill_of_all(due, ad, horizon), are_other_fees(others, ad, horizon)
  require ad.accounts.has(name) and is_next_to_pay(ad.accounts[name], cycle)

  spec account = ad.accounts[name]
  spec deadline = account.schedule.deadline_of(cycle)
  claim (horizon is some(last) and last.day_number() < deadline) or any fee in due + others {
    fee.performer == name and fee.cycle == cycle and fee.is_owed_to(account, deadline)
  }

  if is_needed_until(ad, name, horizon, deadline) {
    prove lists_all(due, name, account, deadline)
  } else if horizon is not some(last) or deadline <= last.day_number() {
    prove is_other_fee(ad, name, cycle, horizon) and lists_other_fee(others, ad, name, horizon)
  }
}

pub proof fn lists_share_no_fee(due: [Fee], others: [Fee], ad: Commercial, horizon: Date?) {
  require is_bill_of_all(due, ad, horizon), are_other_fees(others, ad, horizon)

  claim has_no_repeats(due + others)

  prove every fee in due {
    is_needed_until(ad, fee.performer, horizon, fee.due.day_number())
  }
}
