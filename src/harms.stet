// What must never happen to a performer, said of a dossier's entries and of what the library
// returns. The first three don't mention history.released_on, so they check that too.
import time { Date }
import ./dossier { Dossier }
import ./history { has_cast, has_consented, is_under_contract, paid_toward, terms_of }
import ./report { Report }

// Nobody who was released is bound again, unless the history has their consent since that release.
pub proof fn rebinding_needs_consent(file: Dossier, name: Text, earlier: Date, later: Date) {
  require earlier.day_number() <= later.day_number()

  claim if file.as_of(earlier) returns before and file.as_of(later) returns after {
    if before.accounts.get(name) is some(account)
        and account.released_on is some(release)
        and after.is_bound(name) {
      has_consented(file.history, name, release, after.today)
    }
  }

  if file.as_of(earlier) returns before and file.as_of(later) returns after {
    if before.accounts.get(name) is some(account) and after.is_bound(name) {
      prove after.accounts[name].has_terms_of(account)
      history.release_lasts(file.history, terms_of(name, account), before.today, after.today)
    }
  }
}

// Nobody is bound after a deadline that was missed, however much was paid later, unless the history
// has their consent from that cycle or a later one.
pub proof fn late_fee_binds_nobody(file: Dossier, name: Text, date: Date, cycle: Int) {
  claim if file.as_of(date) returns ad {
    if ad.is_bound(name)
        and ad.accounts.get(name) is some(account)
        and account.schedule.has_cycle(cycle) {
      deadline = account.schedule.deadline_of(cycle)
      ad.today <= deadline
        or paid_toward(file.history, name, cycle, deadline) >= account.holding_fee
        or has_consented(file.history, name, account.schedule.start_of(cycle), ad.today)
    }
  }

  if file.as_of(date) returns ad {
    if ad.accounts.get(name) is some(account) and account.schedule.has_cycle(cycle) {
      history.miss_lasts(file.history, terms_of(name, account), cycle, ad.today)
    }
  }
}

// Anyone whose fees were all paid by their deadlines is bound on every day of their contract.
pub proof fn paying_on_time_binds(file: Dossier, name: Text, date: Date) {
  claim if file.as_of(date) returns ad {
    if ad.accounts.get(name) is some(account) and account.schedule.covers(ad.today) {
      ad.is_bound(name) or any cycle in 1..=account.schedule.cycle_count() {
        deadline = account.schedule.deadline_of(cycle)
        deadline < ad.today
          and paid_toward(file.history, name, cycle, deadline) < account.holding_fee
      }
    }
  }

  if file.as_of(date) returns ad {
    if ad.accounts.get(name) is some(account) {
      history.release_has_cause(file.history, terms_of(name, account), ad.today)
    }
  }
}

// The report calls an edit usable exactly when all of its latest cast are under contract that day,
// and its `bound` list has just those of them who are.
pub proof fn usable_means_under_contract(
  file: Dossier,
  date: Date,
  horizon: Date?,
  lists_fees: Bool,
) {
  require horizon is not some(last) or last >= date

  spec day = date.day_number()
  claim if Report.of(file, date, horizon, lists_fees) returns report {
    every row in report.edits {
      any cast: List<Text> {
        has_cast(file.history, row.name, cast, day)
          and row.is_usable == (every name in cast { is_under_contract(file, name, day) })
          and row.bound == cast.filter(name => is_under_contract(file, name, day))
      }
    }
  }

  if Report.of(file, date, horizon, lists_fees) returns report and file.as_of(date) returns ad {
    prove every name, _ in ad.accounts { ad.is_bound(name) == is_under_contract(file, name, day) }
    prove every row in report.edits { row.describes(ad, horizon, lists_fees) }
    prove every row in report.edits {
      has_cast(file.history, row.name, ad.casts[row.name], day)
        and row.is_usable
          == (every name in ad.casts[row.name] { is_under_contract(file, name, day) })
        and row.bound == ad.casts[row.name].filter(name => is_under_contract(file, name, day))
    }
  }
}
