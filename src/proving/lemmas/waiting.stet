// Why a new account agrees with an empty history, and why an account goes on agreeing as days pass.
part of history

proof fn release_if_never_paid(terms: Terms, day: Day) {
  decreases max(day - terms.schedule.first_day, 0)

  spec deadline = terms.schedule.deadline_of(1)
  claim if terms.holding_fee > 0 and deadline < day {
    released_on([], terms, day) == deadline + 1
  } else {
    released_on([], terms, day) is none
  }

  if day > terms.schedule.first_day {
    release_if_never_paid(terms, day - 1)
    nothing_moves_unasked([], terms, day - 1)
  }
}

pub proof fn explains_new(contract: Contract, account: Account) {
  require account.is_new(), account.is_under(contract)

  claim explains([], terms_of(contract), account)

  release_if_never_paid(terms_of(contract), account.today)
  nothing_moves_unasked([], terms_of(contract), account.today)
}

proof fn nothing_new(history: [Entry], terms: Terms, today: Day, day: Day) {
  require ends_by(history, today), today <= day
  decreases day - today

  claim last_day(history, terms, day) == last_day(history, terms, today)
  claim late_extension(history, terms, day) == late_extension(history, terms, today)
  claim paid_too_late(history, terms, day) == paid_too_late(history, terms, today)
  claim late_moved(history, terms, day) == late_moved(history, terms, today)
  claim every cycle: Int {
    kept_for(history, terms, cycle, day) == kept_for(history, terms, cycle, today)
  }

  no_new_moves(history, terms, today, day)
  if day > today { nothing_new(history, terms, today, day - 1) }
}

proof fn no_new_price(history: [Entry], terms: Terms, today: Day, day: Day) {
  require ends_by(history, today), today <= day

  claim every kind: Kind {
    every other: Int {
      price_on(history, terms, kind, other, day) == price_on(history, terms, kind, other, today)
    }
  }
}

proof fn has_fee(history: [Entry], terms: Terms, account: Account, day: Day) {
  require ends_by(history, account.today), has_terms(history, terms, account)
  require account.today <= day, account.schedule.covers(day)

  claim fee_on(history, terms, day) == account.fee_for(account.schedule.cycle_on(day))

  no_new_price(history, terms, account.today, day)
}

proof fn consent_waits(history: [Entry], terms: Terms, release: Day, today: Day, day: Day) {
  require ends_by(history, today), terms.schedule.first_day <= today <= day

  spec schedule = schedule_on(history, terms, today)
  claim consent_counts(history, terms, release, day)
    == (consent_counts(history, terms, release, today)
      and schedule.covers(day)
      and schedule.cycle_on(day) == schedule.cycle_on(today))

  nothing_new(history, terms, today, day)
}

proof fn stays_released(history: [Entry], terms: Terms, account: Account, day: Day) {
  require ends_by(history, account.today), explains(history, terms, account)
  require account.today <= day, account.released_on is not none
  decreases day - account.today

  claim released_on(history, terms, day) == account.released_on

  if day > account.today and account.released_on is some(release) {
    stays_released(history, terms, account, day - 1)
    nothing_new(history, terms, account.today, day)
    consent_waits(history, terms, release, account.today, day)
    if account.schedule.covers(account.today) and account.schedule.covers(day) {
      has_fee(history, terms, account, account.today)
      has_fee(history, terms, account, day)
    }

    prove not is_rebound(history, terms, release, account.today)
    prove not is_rebound(history, terms, release, day)
  }
}

proof fn first_miss_releases(history: [Entry], terms: Terms, account: Account, day: Day) {
  require ends_by(history, account.today), explains(history, terms, account)
  require account.today <= day, account.released_on is none
  decreases day - account.today

  claim account.is_first_miss(released_on(history, terms, day), day)
  claim if released_on(history, terms, day) is some(release) { release > account.today }

  if day > account.today {
    first_miss_releases(history, terms, account, day - 1)
    nothing_new(history, terms, account.today, day - 1)
    nothing_new(history, terms, account.today, day)
    prove not is_extended_late(history, terms, day)
    prove every release: Day {
      if release > account.today { not is_rebound(history, terms, release, day) }
    }

    if account.schedule.covers(day - 1) { has_fee(history, terms, account, day - 1) }
    prove misses_deadline(history, terms, day - 1)
      == (account.schedule.covers(day - 1)
        and account.schedule.deadline_of(account.schedule.cycle_on(day - 1)) == day - 1
        and account.misses(account.schedule.cycle_on(day - 1), day))
  }
}

pub proof fn explains_wait(history: [Entry], terms: Terms, before: Account, after: Account) {
  require ends_by(history, before.today), explains(history, terms, before)
  require before.today <= after.today, after.follows_wait(before, after.today)

  claim explains(history, terms, after)

  nothing_new(history, terms, before.today, after.today)
  no_new_price(history, terms, before.today, after.today)
  prove has_terms(history, terms, after) and has_payments(history, terms, after)
  if before.released_on is some(release) {
    stays_released(history, terms, before, after.today)
    consent_waits(history, terms, release, before.today, after.today)
  } else {
    first_miss_releases(history, terms, before, after.today)
  }
}
