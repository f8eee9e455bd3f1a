// What it is for an account, or a whole commercial, to agree with what its history means.
part of history

pub spec fn explains_all(contracts: [Contract], history: [Entry], ad: Commercial) -> Bool {
  every contract in contracts {
    ad.accounts.get(contract.performer) is some(account)
      and explains(history, terms_of(contract), account)
  }
}

// Says whether there's an account for each contract, and no other.
pub spec fn has_signed(contracts: [Contract], ad: Commercial) -> Bool {
  (every contract in contracts { ad.accounts.has(contract.performer) })
    and every name, _ in ad.accounts {
      any contract in contracts { contract.performer == name }
    }
}

pub spec fn explains(history: [Entry], terms: Terms, account: Account) -> Bool {
  has_terms(history, terms, account)
    and has_payments(history, terms, account)
    and has_standing(history, terms, account)
}

// Says whether an account has these terms, and the extensions and rates that the history gives it
// so far.
pub spec fn has_terms(history: [Entry], terms: Terms, account: Account) -> Bool {
  account.schedule == schedule_on(history, terms, account.today)
    and has_rates(history, terms, account)
}

// Says whether an account has the rates that the history gives it so far, on days past and to come.
pub spec fn has_rates(history: [Entry], terms: Terms, account: Account) -> Bool {
  every day: Day {
    account.holding_rate.on(day) == price_on(history, terms, :holding, day, account.today).amount
      and account.use_rate.on(day) == price_on(history, terms, :use, day, account.today).amount
  }
}

// Says whether an account has the payments that the history gives it so far, each in its cycle.
pub spec fn has_payments(history: [Entry], terms: Terms, account: Account) -> Bool {
  account.received() == holding_payments(history, terms.performer, account.today)
    and account.use_fees_paid == use_payments(history, terms.performer, account.today)
    and account.sent_too_late
      == paid_too_late(history, terms, account.today) - late_moved(history, terms, account.today)
    and every cycle: Int {
      account.sent_for(cycle) == kept_for(history, terms, cycle, account.today)
    }
}

// Says whether an account has the release and the consent that the history gives it so far.
pub spec fn has_standing(history: [Entry], terms: Terms, account: Account) -> Bool {
  account.released_on == released_on(history, terms, account.today)
    and if account.released_on is some(release) {
      account.has_consent() == consent_counts(history, terms, release, account.today)
    } else {
      true
    }
}

// Says whether a commercial has the versions that have been cut so far, each with its latest cast.
pub spec fn has_versions(history: [Entry], ad: Commercial) -> Bool {
  (every version, cast in ad.casts { has_cast(history, version, cast, ad.today) })
    and every entry in history {
      if entry.event.value is :version(cut) and day_of(entry) <= ad.today { ad.casts.has(cut.name) }
    }
}

// Says whether a version was given this cast by `day`, and hasn't been cut on a later day since.
pub spec fn has_cast(history: [Entry], version: Text, cast: [Text], day: Day) -> Bool {
  any entry in history { is_latest_cut(history, entry, version, cast, day) }
}

spec fn is_latest_cut(
  history: [Entry],
  entry: Entry,
  version: Text,
  cast: [Text],
  day: Day,
) -> Bool {
  entry.event.value is :version(cut)
    and cut.name == version
    and cast == cut.cast
    and day_of(entry) <= day
    and every other in history {
      not (cuts(other, version) and day_of(entry) < day_of(other) <= day)
    }
}

pub spec fn cuts(entry: Entry, version: Text) -> Bool {
  entry.event.value is :version(cut) and cut.name == version
}

// Says whether this is what an entry does to an account, as far as payments, transfers,
// consents, extensions and rates go.
pub spec fn is_entered(entry: Entry, performer: Text, before: Account, after: Account) -> Bool {
  match entry.event.value {
    :consent(consent) if consent.performer == performer => after.follows_consent(before)
    :holding_payment(payment) if payment.performer == performer =>
      after.follows_holding_payment(before, payment.cycle, payment.amount)
    :transfer(transfer) if transfer.performer == performer =>
      after.follows_transfer(before, transfer.cycle, transfer.amount)
    :use_payment(payment) if payment.performer == performer =>
      after.follows_use_payment(before, payment.amount)
    :extension(extension) if extension.performer == performer => after.follows_extension(
      before,
      extension.ends.day_number(),
    )
      and after.schedule.last_day > before.schedule.last_day
      and after.schedule.last_day >= before.today
    :rates(rates) if rates.performer == performer => from_of(entry, rates) >= before.today
      and after.follows_rates(before, from_of(entry, rates), rates.holding_fee, rates.use_fee)
    else => identical(after, before) or after.follows_airing(before)
  }
}
