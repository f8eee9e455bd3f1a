// Why a history means the same in any order, and with or without entries that count only later.
part of history

// Says whether two histories tell the same story of a performer's extensions, rates, payments,
// transfers and consents, up to `day`.
spec fn agree_until(a: [Entry], b: [Entry], terms: Terms, day: Int) -> Bool {
  every last: Day {
    if last <= day {
      last_day(a, terms, last) == last_day(b, terms, last)
        and fee_on(a, terms, last) == fee_on(b, terms, last)
        and (every cycle: Int {
          kept_for(a, terms, cycle, last) == kept_for(b, terms, cycle, last)
        })
        and every first: Day {
          has_consented(a, terms.performer, first, last)
            == has_consented(b, terms.performer, first, last)
        }
    }
  }
}

proof fn same_late_extension(a: [Entry], b: [Entry], terms: Terms, day: Day) {
  require every last: Day {
    if last <= day { last_day(a, terms, last) == last_day(b, terms, last) }
  }

  decreases max(day - terms.schedule.first_day, 0)

  claim late_extension(a, terms, day) == late_extension(b, terms, day)

  if day > terms.schedule.first_day { same_late_extension(a, b, terms, day - 1) }
}

proof fn same_release(a: [Entry], b: [Entry], terms: Terms, day: Day) {
  require agree_until(a, b, terms, day)
  decreases max(day - terms.schedule.first_day, 0)

  claim released_on(a, terms, day) == released_on(b, terms, day)

  if day > terms.schedule.first_day {
    same_release(a, b, terms, day - 1)
    same_late_extension(a, b, terms, day)
  }
}

proof fn same_end_in_any_order(
  history: [Entry],
  done: [Entry],
  later: [Entry],
  terms: Terms,
  day: Day,
) {
  require splits(history, done, later, day)

  claim every last: Day {
    if last <= day {
      last_day(history, terms, last) == last_day(done, terms, last)
    }
  }
}

proof fn same_pay_in_any_order(
  history: [Entry],
  done: [Entry],
  later: [Entry],
  terms: Terms,
  cycle: Int,
  day: Day,
) {
  require splits(history, done, later, day)

  claim paid_in_time(history, terms, cycle, day) == paid_in_time(done, terms, cycle, day)

  same_end_in_any_order(history, done, later, terms, day)
  prove every entry in history {
    part_in_time(entry, history, terms, cycle, day) == part_in_time(entry, done, terms, cycle, day)
  }

  prove paid_in_time(history, terms, cycle, day)
    == history.sum(entry => part_in_time(entry, done, terms, cycle, day))
  prove later.sum(entry => part_in_time(entry, done, terms, cycle, day)) == 0
}

proof fn same_price_in_any_order(
  history: [Entry],
  done: [Entry],
  later: [Entry],
  terms: Terms,
  today: Day,
) {
  require splits(history, done, later, today)

  claim every kind: Kind {
    every day: Int {
      every last: Day {
        if last <= today {
          price_on(history, terms, kind, day, last) == price_on(done, terms, kind, day, last)
        }
      }
    }
  }
}

pub proof fn explains_in_any_order(
  history: [Entry],
  done: [Entry],
  later: [Entry],
  terms: Terms,
  account: Account,
) {
  require splits(history, done, later, account.today), explains(done, terms, account)

  claim explains(history, terms, account)

  same_end_in_any_order(history, done, later, terms, account.today)
  same_price_in_any_order(history, done, later, terms, account.today)
  prove every last: Day {
    if last <= account.today { same_money_on(history, done, terms, last) }
  } by {
    same_money_in_any_order(history, done, later, terms, last)
  }

  prove every last: Day {
    every cycle: Int {
      if last <= account.today {
        kept_for(history, terms, cycle, last) == kept_for(done, terms, cycle, last)
      }
    }
  } by {
    if last <= account.today { same_moves(history, done, terms, last) }
  }

  same_moves(history, done, terms, account.today)
  prove agree_until(history, done, terms, account.today)
  same_release(history, done, terms, account.today)
  same_late_extension(history, done, terms, account.today)
}

pub proof fn same_before_from(
  longer: [Entry],
  history: [Entry],
  added: Entry,
  terms: Terms,
  today: Day,
) {
  require is_permutation(longer, history + [added])

  claim if added.event.value is :rates(_) {
    last_day(longer, terms, today) == last_day(history, terms, today)
  }

  claim every kind: Kind {
    every day: Int {
      if added.event.value is :rates(rates) and day < from_of(added, rates) {
        price_on(longer, terms, kind, day, today) == price_on(history, terms, kind, day, today)
      }
    }
  }
}

pub proof fn versions_in_any_order(
  history: [Entry],
  done: [Entry],
  later: [Entry],
  ad: Commercial,
) {
  require splits(history, done, later, ad.today), has_versions(done, ad)

  claim has_versions(history, ad)
}
