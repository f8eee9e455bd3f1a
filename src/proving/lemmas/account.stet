// How a performer's unapplied money adds up, one cycle at a time.
part of account

pub proof fn one_more_excess(account: Account, cycle: Int) {
  claim account.unapplied_before(cycle + 1)
    == account.unapplied_before(cycle) + account.excess_of(cycle)
}

proof fn no_excess_between(account: Account, first: Int, last: Int) {
  require first <= last, every cycle in first..last { account.excess_of(cycle) == 0 }

  claim account.unapplied_before(last) == account.unapplied_before(first)
}

proof fn no_excess_from(account: Account, first: Int) {
  require every cycle: Int { cycle < first or account.excess_of(cycle) == 0 }

  claim account.unapplied_before(first) == account.unapplied()
}

proof fn later_has_more_before(account: Account, first: Int) {
  claim every cycle: Int {
    cycle < first or account.unapplied_before(cycle) >= account.unapplied_before(first)
  }
}
