// The words that upkeep's claims are written in: which fees each list must have, and what they come
// to. Keep these apart from the code that they judge, however alike they look.
part of upkeep

// Says whether a cycle that isn't over, and is due by `day`, is still short of its fee.
pub spec fn needs_fee(account: Account, cycle: Int, day: Int) -> Bool {
  account.schedule.has_cycle(cycle)
    and account.today <= account.schedule.end_of(cycle)
    and account.schedule.deadline_of(cycle) <= day
    and account.paid_for(cycle) < account.fee_for(cycle)
}

// Says whether this is just what's missing from such a cycle's fee, with that cycle's deadline.
pub spec fn Fee.is_owed_to(self, account: Account, day: Int) -> Bool {
  needs_fee(account, @cycle, day)
    and @amount + account.paid_for(@cycle) == account.fee_for(@cycle)
    and @due.day_number() == account.schedule.deadline_of(@cycle)
}

pub spec fn lists_all(fees: [Fee], performer: Str, account: Account, day: Int) -> Bool {
  every cycle: Int {
    if needs_fee(account, cycle, day) {
      any fee in fees { fee.performer == performer and fee.cycle == cycle }
    }
  }
}

pub spec fn has_no_repeats(fees: [Fee]) -> Bool {
  every at, fee in fees {
    every before in 0..at {
      fees[before].performer != fee.performer or fees[before].cycle != fee.cycle
    }
  }
}

// Says whether these are the fees that a cast needs by `day`, once each, and no others.
pub spec fn is_bill(fees: [Fee], ad: Commercial, cast: [Text], day: Int) -> Bool {
  (every name in cast {
    ad.accounts.get(name) is some(account) and lists_all(fees, name, account, day)
  })
    and (every fee in fees {
      cast.has(fee.performer)
        and ad.accounts.get(fee.performer) is some(account)
        and fee.is_owed_to(account, day)
    })
    and has_no_repeats(fees)
}

// Says whether a cast is usable now, and its quote runs at least until `day`.
pub spec fn is_quoted_until(ad: Commercial, cast: [Text], horizon: Date?, day: Int) -> Bool {
  (horizon is not some(date) or day <= date.day_number()) and every name in cast {
    ad.accounts.get(name) is some(account)
      and account.standing() == :bound
      and day <= account.schedule.last_day
  }
}

// Says whether a performer is in any version whose quote does.
pub spec fn is_needed_until(ad: Commercial, performer: Text, horizon: Date?, day: Int) -> Bool {
  any _, cast in ad.casts {
    cast.has(performer) and is_quoted_until(ad, cast, horizon, day)
  }
}

// Says whether these are the fees that any version's quote needs, once each, and no others.
pub spec fn is_bill_of_all(fees: [Fee], ad: Commercial, horizon: Date?) -> Bool {
  (every name, account in ad.accounts {
    every day: Int {
      if is_needed_until(ad, name, horizon, day) { lists_all(fees, name, account, day) }
    }
  })
    and (every fee in fees {
      ad.accounts.get(fee.performer) is some(account) and any day: Int {
        is_needed_until(ad, fee.performer, horizon, day) and fee.is_owed_to(account, day)
      }
    })
    and has_no_repeats(fees)
}

// Says whether a performer is bound or yet to start, and this is their first unpaid cycle that
// isn't over.
pub spec fn is_next_to_pay(account: Account, cycle: Int) -> Bool {
  (account.standing() == :bound or account.standing() == :not_started)
    and needs_fee(account, cycle, account.schedule.last_day)
    and every earlier in 1..cycle { not needs_fee(account, earlier, account.schedule.last_day) }
}

// Says whether that cycle is due by the horizon, but no quote runs until then.
pub spec fn is_other_fee(ad: Commercial, performer: Text, cycle: Int, horizon: Date?) -> Bool {
  ad.accounts.get(performer) is some(account)
    and is_next_to_pay(account, cycle)
    and (horizon is not some(date) or account.schedule.deadline_of(cycle) <= date.day_number())
    and not is_needed_until(ad, performer, horizon, account.schedule.deadline_of(cycle))
}

// Says whether this is just what's missing from such a cycle's fee.
pub spec fn Fee.is_other(self, ad: Commercial, horizon: Date?) -> Bool {
  is_other_fee(ad, @performer, @cycle, horizon)
    and @is_owed_to(ad.accounts[@performer], @due.day_number())
}

pub spec fn lists_other_fee(fees: [Fee], ad: Commercial, performer: Text, horizon: Date?) -> Bool {
  every cycle: Int {
    if is_other_fee(ad, performer, cycle, horizon) {
      any fee in fees { fee.performer == performer and fee.cycle == cycle }
    }
  }
}

// Says whether these are the fees of all such cycles, once each, and no others.
pub spec fn are_other_fees(fees: [Fee], ad: Commercial, horizon: Date?) -> Bool {
  (every name, _ in ad.accounts { lists_other_fee(fees, ad, name, horizon) })
    and (every fee in fees { fee.is_other(ad, horizon) })
    and has_no_repeats(fees)
}

// Adds up what's missing from the fees of the cycles from `first` to `last`.
pub spec fn unpaid_in(account: Account, first: Int, last: Int) -> Money {
  require 1 <= first, last <= account.schedule.cycle_count()
  decreases max(last, 0)

  if last < first { return 0 }
  unpaid_in(account, first, last - 1) + account.fee_for(last) - account.paid_for(last)
}

// Does the same from the current cycle to the last one that's due by `day`.
pub spec fn unpaid_by(account: Account, day: Day) -> Money {
  unpaid_in(account, account.first_open_cycle(), account.schedule.cycles_due_by(day))
}

// Says whether a bound performer would still be bound on `day`, if they were paid nothing more.
pub spec fn lasts_unpaid(account: Account, day: Int) -> Bool {
  day <= account.schedule.last_day and every cycle: Int { not account.misses(cycle, day) }
}

// The rest are only for the claims of upkeep's helpers.

spec fn paid_in(account: Account, first: Int, last: Int) -> Money {
  account.tallies.entry_list().sum(entry => {
    Money(if first <= entry.key <= last { account.paid_for(entry.key) } else { 0 })
  })
}

spec fn has_item<T: Equal>(items: Map<Str, List<T>>, name: Str, item: T) -> Bool {
  items.get(name) is some(theirs) and theirs.has(item)
}

spec fn reaches(roles: Map<Str, List<Role>>, name: Str, day: Int) -> Bool {
  roles.get(name) is some(theirs) and any role in theirs { day <= role.through }
}

spec fn are_quoted_roles(roles: Map<Str, List<Role>>, ad: Commercial, horizon: Date?) -> Bool {
  every name: Text {
    every day: Int {
      reaches(roles, name, day) == is_needed_until(ad, name, horizon, day)
    }
  }
}

spec fn has_each_once(needs: [Need]) -> Bool {
  every at, need in needs {
    every before in 0..at { needs[before].performer != need.performer }
  }
}

spec fn Need.is_quoted(self, ad: Commercial, roles: Map<Str, List<Role>>) -> Bool {
  ad.accounts.get(@performer) is some(account)
    and identical(account, @account)
    and reaches(roles, @performer, @through)
}

spec fn keeps_long_enough(needs: [Need], roles: Map<Str, List<Role>>, performer: Str) -> Bool {
  every day: Int {
    if reaches(roles, performer, day) {
      any need in needs { need.performer == performer and day <= need.through }
    }
  }
}

// Says whether these have each performer whom any quote needs, for just as long as one does.
spec fn are_needs_of_all(needs: [Need], ad: Commercial, roles: Map<Str, List<Role>>) -> Bool {
  (every name, _ in ad.accounts { keeps_long_enough(needs, roles, name) })
    and (every need in needs { need.is_quoted(ad, roles) })
    and has_each_once(needs)
}

spec fn Fee.meets(self, need: Need) -> Bool {
  @performer == need.performer and @is_owed_to(need.account, need.through)
}

// Says whether these are the fees that some performers need, once each, and no others.
spec fn is_bill_for(fees: [Fee], needs: [Need]) -> Bool {
  (every need in needs { lists_all(fees, need.performer, need.account, need.through) })
    and (every fee in fees {
      any need in needs { fee.meets(need) }
    })
    and has_no_repeats(fees)
}

spec fn unpaid_for(needs: [Need]) -> Money {
  needs.sum(need => unpaid_by(need.account, need.through))
}
