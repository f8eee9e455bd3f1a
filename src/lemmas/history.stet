// Why an account goes on agreeing with its history as days pass and entries are added.
part of history

pub spec fn ends_by(history: [Entry], day: Day) -> Bool {
  every entry in history { day_of(entry) <= day }
}

// Says whether two histories tell the same story of a performer's fees and consents, up to `day`.
spec fn agree_until(a: [Entry], b: [Entry], performer: Text, day: Day) -> Bool {
  every last: Day {
    if last <= day {
      (every cycle: Int {
        paid_toward(a, performer, cycle, last) == paid_toward(b, performer, cycle, last)
      })
        and every first: Day {
          has_consented(a, performer, first, last) == has_consented(b, performer, first, last)
        }
    }
  }
}

proof fn same_release(a: [Entry], b: [Entry], terms: Terms, day: Day) {
  require agree_until(a, b, terms.performer, day)
  decreases max(day - terms.schedule.first_day, 0)

  claim released_on(a, terms, day) == released_on(b, terms, day)

  if day > terms.schedule.first_day { same_release(a, b, terms, day - 1) }
}

proof fn stays_released(history: [Entry], performer: Text, account: Account, day: Day) {
  require ends_by(history, account.today), explains(history, performer, account)
  require account.today <= day, account.released_on is not none
  decreases day - account.today

  claim released_on(history, terms_of(performer, account), day) == account.released_on

  if day > account.today { stays_released(history, performer, account, day - 1) }
}

proof fn first_miss_releases(history: [Entry], performer: Text, account: Account, day: Day) {
  require ends_by(history, account.today), explains(history, performer, account)
  require account.today <= day, account.released_on is none
  decreases day - account.today

  claim account.is_first_miss(released_on(history, terms_of(performer, account), day), day)
  claim if released_on(history, terms_of(performer, account), day) is some(release) {
    release > account.today
  }

  if day > account.today { first_miss_releases(history, performer, account, day - 1) }
}

pub proof fn explains_wait(history: [Entry], performer: Text, before: Account, after: Account) {
  require ends_by(history, before.today), explains(history, performer, before)
  require before.today <= after.today, after.follows_wait(before, after.today)

  claim explains(history, performer, after)

  prove every cycle in 1..=after.schedule.cycle_count() {
    after.paid_for(cycle) == min(
      Money(after.holding_fee),
      paid_toward(history, performer, cycle, min(after.today, after.schedule.end_of(cycle))),
    )
  }

  if before.released_on is none {
    first_miss_releases(history, performer, before, after.today)
  } else {
    stays_released(history, performer, before, after.today)
  }
}

// Says whether this is what an entry does to an account, as far as payments and consents go.
pub spec fn is_entered(entry: Entry, performer: Text, before: Account, after: Account) -> Bool {
  match entry.event.value {
    :consent(consent) if consent.performer == performer => after.follows_consent(before)
    :holding_payment(payment) if payment.performer == performer =>
      after.follows_holding_payment(before, payment.cycle, payment.amount)
    :use_payment(payment) if payment.performer == performer =>
      after.follows_use_payment(before, payment.amount)
    else => identical(after, before) or after.follows_airing(before)
  }
}

proof fn one_more_entry(history: [Entry], entry: Entry, performer: Text) {
  claim every day: Day {
    every cycle: Int {
      paid_toward(history + [entry], performer, cycle, day)
        == paid_toward(history, performer, cycle, day) + match entry.event.value {
          :holding_payment(payment)
            if payment.performer == performer and payment.cycle == cycle and day_of(entry) <= day =>
              Money(payment.amount)
          else => 0
        }
    }
  }

  claim every first: Day {
    every last: Day {
      has_consented(history + [entry], performer, first, last)
        == (has_consented(history, performer, first, last)
          or (entry.event.value is :consent(consent)
            and consent.performer == performer
            and first <= day_of(entry) <= last))
    }
  }
}

proof fn entry_is_paid(
  history: [Entry],
  entry: Entry,
  performer: Text,
  before: Account,
  after: Account,
) {
  require day_of(entry) == before.today,
    has_payments(history, performer, before),
    is_entered(entry, performer, before, after)

  claim has_payments(history + [entry], performer, after)

  one_more_entry(history, entry, performer)
}

// An entry can end a release on its own day, and changes nothing before that.
proof fn release_after_entry(history: [Entry], entry: Entry, terms: Terms) {
  claim released_on(history + [entry], terms, day_of(entry))
    == if released_on(history, terms, day_of(entry)) is some(release)
        and not is_rebound(history + [entry], terms, release, day_of(entry)) {
          some(release)
        } else {
          none
        }

  one_more_entry(history, entry, terms.performer)
}

pub proof fn explains_entry(
  history: [Entry],
  entry: Entry,
  performer: Text,
  before: Account,
  after: Account,
) {
  require day_of(entry) == before.today,
    explains(history, performer, before),
    is_entered(entry, performer, before, after)

  claim explains(history + [entry], performer, after)

  spec terms = terms_of(performer, before)
  entry_is_paid(history, entry, performer, before, after)
  release_after_entry(history, entry, terms)
  one_more_entry(history, entry, performer)
  prove after.has_terms_of(before) and after.today == before.today
  if before.released_on is some(release) {
    prove not is_rebound(history, terms, release, before.today)
    if before.schedule.covers(before.today) {
      spec cycle = before.schedule.cycle_on(before.today)
      prove (before.paid_for(cycle) == before.holding_fee)
        == (paid_toward(history, performer, cycle, before.today) >= before.holding_fee)
      prove (after.paid_for(cycle) == before.holding_fee)
        == (paid_toward(history + [entry], performer, cycle, before.today) >= before.holding_fee)
      prove consent_counts(history + [entry], terms, release, before.today)
        == (before.has_consent()
          or (entry.event.value is :consent(consent) and consent.performer == performer))
    }
  }

  prove has_standing(history + [entry], performer, after)
}

proof fn release_if_never_paid(terms: Terms, day: Day) {
  decreases max(day - terms.schedule.first_day, 0)

  spec deadline = terms.schedule.deadline_of(1)
  claim if terms.holding_fee > 0 and deadline < day {
    released_on([], terms, day) == deadline + 1
  } else {
    released_on([], terms, day) is none
  }

  if day > terms.schedule.first_day { release_if_never_paid(terms, day - 1) }
}

pub proof fn explains_new(performer: Text, account: Account) {
  require account.is_new()

  claim explains([], performer, account)

  release_if_never_paid(terms_of(performer, account), account.today)
}

// Says whether a history has the entries of `done`, in any order, and otherwise only later ones.
pub spec fn splits(history: [Entry], done: [Entry], later: [Entry], day: Day) -> Bool {
  is_permutation(history, done + later) and every entry in later { day_of(entry) > day }
}

pub proof fn explains_in_any_order(
  history: [Entry],
  done: [Entry],
  later: [Entry],
  performer: Text,
  account: Account,
) {
  require splits(history, done, later, account.today), explains(done, performer, account)

  claim explains(history, performer, account)

  same_release(history, done, terms_of(performer, account), account.today)
}

// The next three follow a release from day to day, for harms.stet.
pub proof fn release_lasts(history: [Entry], terms: Terms, first: Day, day: Day) {
  require first <= day
  decreases day - first

  claim if released_on(history, terms, first) is some(release) {
    released_on(history, terms, day) == release
      or has_consented(history, terms.performer, release, day)
  }

  if day > first { release_lasts(history, terms, first, day - 1) }
}

pub proof fn miss_lasts(history: [Entry], terms: Terms, cycle: Int, day: Day) {
  require terms.schedule.has_cycle(cycle)
  decreases max(day - terms.schedule.first_day, 0)

  spec deadline = terms.schedule.deadline_of(cycle)
  claim if deadline < day
      and paid_toward(history, terms.performer, cycle, deadline) < terms.holding_fee {
    released_on(history, terms, day) is not none
      or has_consented(history, terms.performer, terms.schedule.start_of(cycle), day)
  }

  if day > deadline {
    miss_lasts(history, terms, cycle, day - 1)
    prove terms.schedule.cycle_on(deadline) == cycle
  }
}

pub proof fn release_has_cause(history: [Entry], terms: Terms, day: Day) {
  decreases max(day - terms.schedule.first_day, 0)

  claim if released_on(history, terms, day) is some(release) {
    misses_deadline(history, terms, release - 1)
  }

  if day > terms.schedule.first_day { release_has_cause(history, terms, day - 1) }
}

pub proof fn cast_after_entry(history: [Entry], entry: Entry, version: Text, cast: [Text]) {
  require ends_by(history, day_of(entry))
  require if entry.event.value is :version(cut) and cut.name == version {
    cast == cut.cast
  } else {
    has_cast(history, version, cast, day_of(entry))
  }

  claim has_cast(history + [entry], version, cast, day_of(entry))
}

pub proof fn versions_in_any_order(
  history: [Entry],
  done: [Entry],
  later: [Entry],
  ad: Commercial,
) {
  require splits(history, done, later, ad.today), has_versions(done, ad)

  claim has_versions(history, ad)
}
