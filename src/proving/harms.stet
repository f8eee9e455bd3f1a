// What must never happen to a performer, said of a dossier's entries and of what the library
// returns. Only the last rests on history.released_on, so the others check that too.
import time { Date }
import ../commercial { Commercial }
import ../dossier { Dossier, Entry }
import ../events { Contract }
import ./history {
  day_of, from_of, has_cast, has_consented, is_transfer_of, is_under_contract, kept_for,
  late_extension, moved_from, paid_in_time, paid_too_late, paid_toward, price_on, splits, terms_of,
}
import ../report { Report }
import ../schedule { Day }
import ../upkeep { fees_due, has_no_repeats, is_next_to_pay, other_fees_due }

// Nobody who was released is bound again, unless the history has their consent since that release.
pub proof fn rebinding_needs_consent(file: Dossier, name: Text, earlier: Date, later: Date) {
  require earlier.day_number() <= later.day_number()

  claim if file.as_of(earlier) returns before and file.as_of(later) returns after {
    if before.accounts.get(name) is some(account)
        and account.released_on is some(release)
        and after.is_bound(name) {
      has_consented(file.history, name, release, after.today)
    }
  }

  if file.as_of(earlier) returns before and file.as_of(later) returns after {
    if file.contracts.first_where(contract => contract.performer == name) is some(contract) {
      history.release_lasts(file.history, terms_of(contract), before.today, after.today)
    }
  }
}

// Nobody whose contract had no days left after one date is bound on a later one, unless the history
// has their consent from after that first date. So neither an extension nor an older consent will
// do.
pub proof fn outliving_a_contract_needs_consent(
  file: Dossier,
  name: Text,
  earlier: Date,
  later: Date,
) {
  require earlier.day_number() < later.day_number()

  claim if file.as_of(earlier) returns before and file.as_of(later) returns after {
    if before.accounts.get(name) is some(account)
        and account.schedule.last_day <= before.today
        and after.is_bound(name) {
      has_consented(file.history, name, before.today + 1, after.today)
    }
  }

  if file.as_of(earlier) returns before and file.as_of(later) returns after {
    if file.contracts.first_where(contract => contract.performer == name) is some(contract)
        and before.accounts[name].schedule.last_day <= before.today {
      history.end_lasts(file.history, terms_of(contract), before.today, after.today)
    }
  }
}

// Adding later entries, such as an extension, new rates or a transfer, anywhere in a history
// changes nobody's contract, rates, release or payments on an earlier date.
pub proof fn later_entries_leave_the_past(
  file: Dossier,
  longer: Dossier,
  added: [Entry],
  name: Text,
  date: Date,
) {
  require identical(longer.contracts, file.contracts)
  require splits(longer.history, file.history, added, date.day_number())

  claim if file.as_of(date) returns ad and longer.as_of(date) returns other {
    if ad.accounts.get(name) is some(account) {
      other.accounts.get(name) is some(same)
        and same.schedule == account.schedule
        and (every day: Day {
          same.holding_rate.on(day) == account.holding_rate.on(day)
            and same.use_rate.on(day) == account.use_rate.on(day)
        })
        and same.standing() == account.standing()
        and same.released_on == account.released_on
        and same.received() == account.received()
        and same.use_fees_paid == account.use_fees_paid
        and every cycle: Int { same.paid_for(cycle) == account.paid_for(cycle) }
    }
  }

  if file.as_of(date) returns ad and longer.as_of(date) returns _ {
    if file.contracts.first_where(contract => contract.performer == name) is some(contract) {
      history.explains_in_any_order(
        longer.history,
        file.history,
        added,
        terms_of(contract),
        ad.accounts[name],
      )
    }
  }
}

// The other claims take a cycle's fee and payment from its account, so here they're tied to the
// history. The fee is the rate on its first day, and all that came in time counts toward that,
// unless a transfer has taken it.
pub proof fn cycles_have_their_fees(file: Dossier, contract: Contract, date: Date, cycle: Int) {
  require file.contracts.has(contract)

  spec terms = terms_of(contract)
  claim if file.as_of(date) returns ad {
    if ad.accounts.get(contract.performer) is some(account) and account.schedule.has_cycle(cycle) {
      starts = account.schedule.start_of(cycle)
      fee = price_on(file.history, terms, :holding, starts, ad.today).amount
      account.fee_for(cycle) == fee
        and account.paid_for(cycle) == min(fee, kept_for(file.history, terms, cycle, ad.today))
        and account.use_fee() == price_on(file.history, terms, :use, ad.today, ad.today).amount
    }
  }
}

// Adding new rates anywhere in a history changes no rate before their `from`, and so the fee of no
// cycle that began before it, whatever the report's date.
pub proof fn new_rates_leave_earlier_fees(
  file: Dossier,
  longer: Dossier,
  added: Entry,
  name: Text,
  date: Date,
) {
  require identical(longer.contracts, file.contracts)
  require is_permutation(longer.history, file.history + [added])

  claim if file.as_of(date) returns ad and longer.as_of(date) returns other {
    if added.event.value is :rates(rates) and ad.accounts.get(name) is some(account) {
      other.accounts.get(name) is some(same)
        and same.schedule == account.schedule
        and (every day: Day {
          if day < from_of(added, rates) {
            same.holding_rate.on(day) == account.holding_rate.on(day)
              and same.use_rate.on(day) == account.use_rate.on(day)
          }
        })
        and every cycle in 1..=account.schedule.cycle_count() {
          account.schedule.start_of(cycle) >= from_of(added, rates)
            or same.fee_for(cycle) == account.fee_for(cycle)
        }
    }
  }

  if file.as_of(date) returns ad and longer.as_of(date) returns _ {
    if file.contracts.first_where(contract => contract.performer == name) is some(contract) {
      history.same_before_from(longer.history, file.history, added, terms_of(contract), ad.today)
    }
  }
}

// Adding a transfer anywhere in a history changes nobody's total, whatever the report's date.
pub proof fn transfers_leave_the_totals(
  file: Dossier,
  longer: Dossier,
  added: Entry,
  name: Text,
  date: Date,
) {
  require identical(longer.contracts, file.contracts)
  require is_permutation(longer.history, file.history + [added]), added.event.value is :transfer(_)

  claim if file.as_of(date) returns ad and longer.as_of(date) returns other {
    if ad.accounts.get(name) is some(account) {
      other.accounts.get(name) is some(same)
        and same.received() == account.received()
        and same.use_fees_paid == account.use_fees_paid
    }
  }
}

// Until a performer has a transfer, all their money stays where it was sent.
pub proof fn money_moves_only_by_transfer(file: Dossier, contract: Contract, date: Date) {
  require file.contracts.has(contract)
  require every entry in file.history {
    not (is_transfer_of(entry, terms_of(contract)) and day_of(entry) <= date.day_number())
  }

  spec terms = terms_of(contract)
  claim if file.as_of(date) returns ad {
    ad.accounts.get(contract.performer) is some(account)
      and account.sent_too_late == paid_too_late(file.history, terms, ad.today)
      and every cycle: Int {
        account.sent_for(cycle) == paid_in_time(file.history, terms, cycle, ad.today)
      }
  }

  history.nothing_moves_unasked(file.history, terms, date.day_number())
}

// Nobody is bound after a deadline that was missed, however much was paid later, unless the history
// has their consent from that cycle or a later one.
pub proof fn late_fee_binds_nobody(file: Dossier, name: Text, date: Date, cycle: Int) {
  claim if file.as_of(date) returns ad {
    if ad.is_bound(name)
        and ad.accounts.get(name) is some(account)
        and account.schedule.has_cycle(cycle) {
      deadline = account.schedule.deadline_of(cycle)
      ad.today <= deadline
        or paid_toward(file.history, name, cycle, deadline) >= account.fee_for(cycle)
        or has_consented(file.history, name, account.schedule.start_of(cycle), ad.today)
    }
  }

  if file.as_of(date) returns ad {
    if file.contracts.first_where(contract => contract.performer == name) is some(contract)
        and ad.is_bound(name)
        and ad.accounts[name].schedule.has_cycle(cycle) {
      history.short_fee_lasts(file.history, terms_of(contract), cycle, ad.today)
    }
  }
}

// Anyone whose fees were all paid by their deadlines is bound on every day of their contract,
// unless it had ended before it was extended. Money that was moved to another cycle counts there.
pub proof fn paying_on_time_binds(file: Dossier, contract: Contract, date: Date) {
  require file.contracts.has(contract)
  require late_extension(file.history, terms_of(contract), date.day_number()) is none

  spec name = contract.performer
  claim if file.as_of(date) returns ad {
    if ad.accounts.get(name) is some(account) and account.schedule.covers(ad.today) {
      ad.is_bound(name) or any cycle in 1..=account.schedule.cycle_count() {
        deadline = account.schedule.deadline_of(cycle)
        deadline < ad.today
          and paid_toward(file.history, name, cycle, deadline)
              - moved_from(file.history, terms_of(contract), cycle, deadline)
            < account.fee_for(cycle)
      }
    }
  }

  if file.as_of(date) returns ad {
    if ad.accounts.get(name) is some(account) and account.schedule.covers(ad.today) {
      history.release_has_short_fee(file.history, terms_of(contract), ad.today)
    }
  }
}

// Nobody's deadline is hidden, and no fee is asked for twice. Between them, the two lists have the
// next fee of everyone who is bound or yet to start, unless it's due after the horizon.
pub proof fn next_fee_is_listed_once(ad: Commercial, horizon: Date?, name: Text, cycle: Int) {
  require horizon is not some(last) or last.day_number() >= ad.today
  require ad.accounts.has(name) and is_next_to_pay(ad.accounts[name], cycle)

  spec account = ad.accounts[name]
  spec deadline = account.schedule.deadline_of(cycle)
  claim if fees_due(ad, horizon) returns due and other_fees_due(ad, horizon) returns others {
    listed = due + others
    has_no_repeats(listed)
      and ((horizon is some(last) and last.day_number() < deadline) or any fee in listed {
        fee.performer == name
          and fee.cycle == cycle
          and fee.due.day_number() == deadline
          and fee.amount == account.owed_for(cycle)
      })
  }

  if fees_due(ad, horizon) returns due and other_fees_due(ad, horizon) returns others {
    upkeep.lists_have_next_fee(due, others, ad, horizon, name, cycle)
    upkeep.lists_share_no_fee(due, others, ad, horizon)
  }
}

// The report calls an edit usable exactly when all of its latest cast are under contract that day,
// and its `bound` list has just those of them who are.
pub proof fn usable_means_under_contract(
  file: Dossier,
  date: Date,
  horizon: Date?,
  lists_fees: Bool,
) {
  require horizon is not some(last) or last >= date

  spec day = date.day_number()
  claim if Report.of(file, date, horizon, lists_fees) returns report {
    every row in report.edits {
      any cast: List<Text> {
        has_cast(file.history, row.name, cast, day)
          and row.is_usable == (every name in cast { is_under_contract(file, name, day) })
          and row.bound == cast.filter(name => is_under_contract(file, name, day))
      }
    }
  }

  if Report.of(file, date, horizon, lists_fees) returns report and file.as_of(date) returns ad {
    prove every name, _ in ad.accounts { ad.is_bound(name) == is_under_contract(file, name, day) }
    prove every row in report.edits { row.describes(ad, horizon, lists_fees) }
    prove every row in report.edits {
      has_cast(file.history, row.name, ad.casts[row.name], day)
        and row.is_usable
          == (every name in ad.casts[row.name] { is_under_contract(file, name, day) })
        and row.bound == ad.casts[row.name].filter(name => is_under_contract(file, name, day))
    }
  }
}
