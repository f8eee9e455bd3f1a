// Why a bill stays right as it's put together and sorted, why its cost needs no list, and why the
// two lists of fees have each next fee once.
part of upkeep

proof fn bills_join(fees: [Fee], theirs: [Fee], ad: Commercial, cast: [Text], at: Int, day: Int) {
  require 0 <= at < cast.size, can_cast(ad.accounts, cast), is_bill(fees, ad, cast[..at], day)
  require lists_all(theirs, cast[at], ad.accounts[cast[at]], day), has_no_repeats(theirs)
  require every fee in theirs {
    fee.performer == cast[at] and fee.is_owed_to(ad.accounts[cast[at]], day)
  }

  claim is_bill(fees + theirs, ad, cast[..at + 1], day)
}

proof fn bill_has_any_order(fees: [Fee], others: [Fee], ad: Commercial, cast: [Text], day: Int) {
  require is_permutation(fees, others), is_bill(others, ad, cast, day)

  claim is_bill(fees, ad, cast, day)
}

spec fn paid_in(account: Account, first: Int, last: Int) -> Money {
  account.tallies.entry_list().sum(entry => {
    Money(if first <= entry.key <= last { account.paid_for(entry.key) } else { 0 })
  })
}

proof fn unpaid_is_fees_less_payments(account: Account, first: Int, last: Int) {
  require 1 <= first, last <= account.schedule.cycle_count()
  decreases max(last, 0)

  claim unpaid_in(account, first, last)
    == account.holding_rate.fees_in(account.schedule, first, last) - paid_in(account, first, last)

  if first <= last { unpaid_is_fees_less_payments(account, first, last - 1) }
}

proof fn paid_cycles_add_nothing(account: Account, first: Int, next: Int, last: Int) {
  require 1 <= first <= next, last <= account.schedule.cycle_count()
  require every cycle in next..=last { account.owed_for(cycle) == 0 }
  decreases max(last, 0)

  claim if next <= last {
    unpaid_in(account, first, last) == unpaid_in(account, first, next - 1)
  }

  if next <= last { paid_cycles_add_nothing(account, first, next, last - 1) }
}

spec fn reaches(needed: Map<Text, Day>, name: Text, day: Int) -> Bool {
  needed.get(name) is some(last) and day <= last
}

spec fn has_needs(needed: Map<Text, Day>, ad: Commercial, horizon: Date?) -> Bool {
  every name: Text {
    every day: Int {
      reaches(needed, name, day) == is_needed_until(ad, name, horizon, day)
    }
  }
}

spec fn unpaid_for(accounts: [MapEntry<Text, Account>], needed: Map<Text, Day>) -> Money {
  accounts.sum(entry => if needed.get(entry.key) is some(day) {
    unpaid_by(entry.value, day)
  } else {
    0
  })
}

spec fn are_needed(fees: [Fee], ad: Commercial, needed: Map<Text, Day>) -> Bool {
  every fee in fees {
    ad.accounts.get(fee.performer) is some(account)
      and needed.get(fee.performer) is some(day)
      and fee.is_owed_to(account, day)
  }
}

spec fn is_bill_for(fees: [Fee], ad: Commercial, needed: Map<Text, Day>) -> Bool {
  has_no_repeats(fees) and are_needed(fees, ad, needed) and every name, account in ad.accounts {
    if needed.get(name) is some(day) { lists_all(fees, name, account, day) }
  }
}

proof fn bill_for_has_any_order(
  fees: [Fee],
  others: [Fee],
  ad: Commercial,
  needed: Map<Text, Day>,
) {
  require is_permutation(fees, others), is_bill_for(others, ad, needed)

  claim is_bill_for(fees, ad, needed)
}

proof fn bill_is_of_all(fees: [Fee], ad: Commercial, needed: Map<Text, Day>, horizon: Date?) {
  require is_bill_for(fees, ad, needed), has_needs(needed, ad, horizon)

  claim is_bill_of_all(fees, ad, horizon)
}

proof fn other_fees_have_any_order(fees: [Fee], others: [Fee], ad: Commercial, horizon: Date?) {
  require is_permutation(fees, others), are_other_fees(others, ad, horizon)

  claim are_other_fees(fees, ad, horizon)
}

pub proof fn lists_have_next_fee(
  due: [Fee],
  others: [Fee],
  ad: Commercial,
  horizon: Date?,
  name: Text,
  cycle: Int,
) {
  require is_bill_of_all(due, ad, horizon), are_other_fees(others, ad, horizon)
  require ad.accounts.has(name) and is_next_to_pay(ad.accounts[name], cycle)

  spec account = ad.accounts[name]
  spec deadline = account.schedule.deadline_of(cycle)
  claim (horizon is some(last) and last.day_number() < deadline) or any fee in due + others {
    fee.performer == name and fee.cycle == cycle and fee.is_owed_to(account, deadline)
  }

  if is_needed_until(ad, name, horizon, deadline) {
    prove lists_all(due, name, account, deadline)
  } else if horizon is not some(last) or deadline <= last.day_number() {
    prove is_other_fee(ad, name, cycle, horizon) and lists_other_fee(others, ad, name, horizon)
  }
}

pub proof fn lists_share_no_fee(due: [Fee], others: [Fee], ad: Commercial, horizon: Date?) {
  require is_bill_of_all(due, ad, horizon), are_other_fees(others, ad, horizon)

  claim has_no_repeats(due + others)

  prove every fee in due {
    is_needed_until(ad, fee.performer, horizon, fee.due.day_number())
  }
}
