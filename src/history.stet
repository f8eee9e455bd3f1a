// What a history means, worked out from its entries alone, in whatever order they're listed, and
// what it is for a commercial to agree with that. Only claims use this module. Keep it apart from
// the code that it judges: the two share only the calendar of cycles.
import ./account { Account }
import ./commercial { Commercial }
import ./dossier { Dossier, Entry }
import ./events { Contract }
import ./money { Money }
import ./schedule { Day, Schedule }

part lemmas/history

pub spec data Terms { performer: Text, schedule: Schedule, holding_fee: Money }

pub spec fn day_of(entry: Entry) -> Day { entry.date.day_number() }

// Adds up what was sent toward one cycle's holding fee, on or before `day`.
pub spec fn paid_toward(history: [Entry], performer: Text, cycle: Int, day: Day) -> Money {
  claim result >= 0

  history.sum(entry => match entry.event.value {
    :holding_payment(payment)
      if payment.performer == performer and payment.cycle == cycle and day_of(entry) <= day =>
        Money(payment.amount)
    else => 0
  })
}

pub spec fn holding_payments(history: [Entry], performer: Text, day: Day) -> Money {
  history.sum(entry => match entry.event.value {
    :holding_payment(payment) if payment.performer == performer and day_of(entry) <= day =>
      Money(payment.amount)
    else => 0
  })
}

pub spec fn use_payments(history: [Entry], performer: Text, day: Day) -> Money {
  history.sum(entry => match entry.event.value {
    :use_payment(payment) if payment.performer == performer and day_of(entry) <= day =>
      Money(payment.amount)
    else => 0
  })
}

// Says whether a consent of theirs is dated from `first` to `last`.
pub spec fn has_consented(history: [Entry], performer: Text, first: Day, last: Day) -> Bool {
  any entry in history {
    entry.event.value is :consent(consent)
      and consent.performer == performer
      and first <= day_of(entry) <= last
  }
}

// Says whether `day` is a deadline, and it ended without the whole fee.
pub spec fn misses_deadline(history: [Entry], terms: Terms, day: Day) -> Bool {
  if not terms.schedule.covers(day) { return false }
  cycle = terms.schedule.cycle_on(day)
  day == terms.schedule.deadline_of(cycle)
    and paid_toward(history, terms.performer, cycle, day) < terms.holding_fee
}

// Says whether they've consented since their release, and during the cycle that `day` is in.
pub spec fn consent_counts(history: [Entry], terms: Terms, release: Day, day: Day) -> Bool {
  terms.schedule.covers(day)
    and has_consented(
      history,
      terms.performer,
      max(release, terms.schedule.start_of(terms.schedule.cycle_on(day))),
      day,
    )
}

pub spec fn is_rebound(history: [Entry], terms: Terms, release: Day, day: Day) -> Bool {
  consent_counts(history, terms, release, day)
    and paid_toward(history, terms.performer, terms.schedule.cycle_on(day), day)
      >= terms.holding_fee
}

// Returns the day of their release, if they're released once this day's entries are in.
pub spec fn released_on(history: [Entry], terms: Terms, day: Day) -> Day? {
  decreases max(day - terms.schedule.first_day, 0)

  claim if result is some(release) { terms.schedule.first_day < release <= day }

  if day <= terms.schedule.first_day { return none }
  var release = released_on(history, terms, day - 1)
  if release is none and misses_deadline(history, terms, day - 1) { release = day }
  if release is some(since) and is_rebound(history, terms, since, day) { none } else { release }
}

// Says whether a performer's contract has begun and not ended, and they aren't released.
pub spec fn is_under_contract(file: Dossier, performer: Text, day: Day) -> Bool {
  any contract in file.contracts {
    terms = Terms { performer, schedule: contract.schedule(), holding_fee: contract.holding_fee }
    contract.performer == performer
      and contract.starts.day_number() <= day <= contract.ends.day_number()
      and released_on(file.history, terms, day) is none
  }
}

pub spec fn terms_of(performer: Text, account: Account) -> Terms {
  Terms { performer, schedule: account.schedule, holding_fee: account.holding_fee }
}

// Says whether an account has the payments that the history gives it so far, each in its cycle.
pub spec fn has_payments(history: [Entry], performer: Text, account: Account) -> Bool {
  account.received() == holding_payments(history, performer, account.today)
    and account.use_fees_paid == use_payments(history, performer, account.today)
    and every cycle in 1..=account.schedule.cycle_count() {
      account.paid_for(cycle) == min(
        Money(account.holding_fee),
        paid_toward(history, performer, cycle, min(account.today, account.schedule.end_of(cycle))),
      )
    }
}

// Says whether an account has the release and the consent that the history gives it so far.
pub spec fn has_standing(history: [Entry], performer: Text, account: Account) -> Bool {
  terms = terms_of(performer, account)
  account.released_on == released_on(history, terms, account.today)
    and if account.released_on is some(release) {
      account.has_consent() == consent_counts(history, terms, release, account.today)
    } else {
      true
    }
}

pub spec fn explains(history: [Entry], performer: Text, account: Account) -> Bool {
  has_payments(history, performer, account) and has_standing(history, performer, account)
}

// Says whether there's an account for each contract, on its terms, and no other.
pub spec fn has_signed(contracts: [Contract], ad: Commercial) -> Bool {
  (every contract in contracts {
    ad.accounts.get(contract.performer) is some(account) and account.is_under(contract)
  })
    and every name, _ in ad.accounts {
      any contract in contracts { contract.performer == name }
    }
}

pub spec fn explains_all(history: [Entry], ad: Commercial) -> Bool {
  every name, account in ad.accounts { explains(history, name, account) }
}

pub spec fn cuts(entry: Entry, version: Text) -> Bool {
  entry.event.value is :version(cut) and cut.name == version
}

// Says whether a version was given this cast by `day`, and hasn't been cut on a later day since.
pub spec fn has_cast(history: [Entry], version: Text, cast: [Text], day: Day) -> Bool {
  any entry in history { is_latest_cut(history, entry, version, cast, day) }
}

spec fn is_latest_cut(
  history: [Entry],
  entry: Entry,
  version: Text,
  cast: [Text],
  day: Day,
) -> Bool {
  entry.event.value is :version(cut)
    and cut.name == version
    and cast == cut.cast
    and day_of(entry) <= day
    and every other in history {
      not (cuts(other, version) and day_of(entry) < day_of(other) <= day)
    }
}

// Says whether a commercial has the versions that have been cut so far, each with its latest cast.
pub spec fn has_versions(history: [Entry], ad: Commercial) -> Bool {
  (every version, cast in ad.casts { has_cast(history, version, cast, ad.today) })
    and every entry in history {
      if entry.event.value is :version(cut) and day_of(entry) <= ad.today { ad.casts.has(cut.name) }
    }
}
