// Why the money that an account has moved is what its history says was moved.
part of history

// Says whether two histories give a performer the same fees, payments and transfers, up to `day`.
spec fn same_money_until(a: [Entry], b: [Entry], terms: Terms, day: Int) -> Bool {
  every last: Day { last > day or same_money_on(a, b, terms, last) }
}

spec fn same_money_on(a: [Entry], b: [Entry], terms: Terms, day: Day) -> Bool {
  transferred_on(a, terms.performer, day) == transferred_on(b, terms.performer, day)
    and paid_too_late(a, terms, day) == paid_too_late(b, terms, day)
    and every cycle: Int {
      paid_in_time(a, terms, cycle, day) == paid_in_time(b, terms, cycle, day)
        and fee_of(a, terms, cycle, day) == fee_of(b, terms, cycle, day)
    }
}

proof fn same_unapplied(a: [Entry], b: [Entry], terms: Terms, cycle: Int, day: Day) {
  require late_on(a, terms, day) == late_on(b, terms, day)
  require every other: Int {
    excess_on(a, terms, other, day) == excess_on(b, terms, other, day)
  }

  decreases max(cycle, 0)

  claim unapplied_before(a, terms, cycle, day) == unapplied_before(b, terms, cycle, day)

  if cycle > 1 { same_unapplied(a, b, terms, cycle - 1, day) }
}

proof fn same_moves(a: [Entry], b: [Entry], terms: Terms, day: Day) {
  require same_money_until(a, b, terms, day)
  decreases day - first_of_all_days

  claim late_moved(a, terms, day) == late_moved(b, terms, day)
  claim every cycle: Int {
    moved_from(a, terms, cycle, day) == moved_from(b, terms, cycle, day)
  }

  if day > first_of_all_days { same_moves(a, b, terms, day - 1) }
  prove every cycle: Int {
    moved_from(a, terms, cycle, day) == moved_from(b, terms, cycle, day)
  } by {
    same_unapplied(a, b, terms, cycle, day)
  }
}

proof fn no_new_moves(history: [Entry], terms: Terms, today: Day, day: Day) {
  require ends_by(history, today), today <= day
  decreases day - today

  claim late_moved(history, terms, day) == late_moved(history, terms, today)
  claim every cycle: Int {
    moved_from(history, terms, cycle, day) == moved_from(history, terms, cycle, today)
  }

  if day > today { no_new_moves(history, terms, today, day - 1) }
}

pub proof fn nothing_moves_unasked(history: [Entry], terms: Terms, day: Day) {
  require every last: Day {
    last > day or transferred_on(history, terms.performer, last) == 0
  }

  decreases day - first_of_all_days

  claim late_moved(history, terms, day) == 0
  claim every cycle: Int { moved_from(history, terms, cycle, day) == 0 }

  if day > first_of_all_days { nothing_moves_unasked(history, terms, day - 1) }
}

proof fn one_more_late(history: [Entry], entry: Entry, terms: Terms, day: Day) {
  require may_follow(history, entry)

  claim paid_too_late(history + [entry], terms, day)
    == paid_too_late(history, terms, day) + part_too_late(entry, history, terms, day)

  one_more_end(history, entry, terms)
  prove every other in history + [entry] {
    part_too_late(other, history + [entry], terms, day) == part_too_late(other, history, terms, day)
  }
}

// An entry changes no money before its own day, and none at all unless it's new rates, an
// extension, a holding payment or a transfer.
proof fn same_money(history: [Entry], entry: Entry, terms: Terms, day: Day) {
  require may_follow(history, entry)
  require day < day_of(entry) or not (goes_before_transfers(entry) or is_transfer_of(entry, terms))

  claim same_money_until(history + [entry], history, terms, day)

  prove every last: Day {
    if last <= day { same_money_on(history + [entry], history, terms, last) }
  } by {
    one_more_late(history, entry, terms, last)
    prove every cycle: Int {
      paid_in_time(history + [entry], terms, cycle, last)
        == paid_in_time(history, terms, cycle, last)
    } by {
      one_more_payment(history, entry, terms, cycle, last)
    }

    prove every cycle: Int {
      fee_of(history + [entry], terms, cycle, last) == fee_of(history, terms, cycle, last)
    }
  }
}

proof fn same_earlier_moves(history: [Entry], entry: Entry, terms: Terms) {
  require may_follow(history, entry)

  spec day = day_of(entry)
  claim late_moved_before(history + [entry], terms, day) == late_moved_before(history, terms, day)
  claim every cycle: Int {
    moved_before(history + [entry], terms, cycle, day) == moved_before(history, terms, cycle, day)
  }

  if day > first_of_all_days {
    same_money(history, entry, terms, day - 1)
    same_moves(history + [entry], history, terms, day - 1)
  }
}

// Any other entry either comes before its day's transfers, or has no bearing on them.
proof fn only_transfers_move(history: [Entry], entry: Entry, terms: Terms) {
  require may_follow(history, entry), not is_transfer_of(entry, terms)

  spec day = day_of(entry)
  claim late_moved(history + [entry], terms, day) == late_moved(history, terms, day)
  claim every cycle: Int {
    moved_from(history + [entry], terms, cycle, day) == moved_from(history, terms, cycle, day)
  }

  if goes_before_transfers(entry) {
    same_earlier_moves(history, entry, terms)
    prove transferred_on(history, terms.performer, day) == 0
  } else {
    same_money(history, entry, terms, day)
    same_moves(history + [entry], history, terms, day)
  }
}

// An account has what today's transfers have left of the unapplied money.
proof fn has_what_is_left(history: [Entry], terms: Terms, account: Account, cycle: Int) {
  require has_payments(history, terms, account)
  require every other: Int {
    account.fee_for(other) == fee_of(history, terms, other, account.today)
  }

  decreases max(cycle, 0)

  spec day = account.today
  claim account.unapplied_before(cycle) == max(
    unapplied_before(history, terms, cycle, day) - transferred_on(history, terms.performer, day),
    0,
  )

  if cycle > 1 {
    has_what_is_left(history, terms, account, cycle - 1)
    one_more_excess(account, cycle - 1)
    prove account.sent_for(cycle - 1) == kept_for(history, terms, cycle - 1, day)
  }
}

// A transfer fills no cycle past its fee, so it leaves its day with the same excess to draw on.
proof fn transfer_adds_no_excess(
  history: [Entry],
  entry: Entry,
  transfer: Transfer,
  terms: Terms,
  before: Account,
) {
  require day_of(entry) == before.today, may_follow(history, entry)
  require entry.event.value is :transfer(same) and same == transfer
  require has_terms(history, terms, before), has_payments(history, terms, before)
  require transfer.amount <= before.owed_for(transfer.cycle)

  spec day = before.today
  claim late_on(history + [entry], terms, day) == late_on(history, terms, day)
  claim every cycle: Int {
    excess_on(history + [entry], terms, cycle, day) == excess_on(history, terms, cycle, day)
  }

  same_earlier_moves(history, entry, terms)
  one_more_late(history, entry, terms, day)
  one_more_end(history, entry, terms)
  prove every cycle: Int {
    excess_on(history + [entry], terms, cycle, day) == excess_on(history, terms, cycle, day)
  } by {
    one_more_payment(history, entry, terms, cycle, day)
    prove fee_of(history + [entry], terms, cycle, day) == fee_of(history, terms, cycle, day)
    prove before.sent_for(cycle) == kept_for(history, terms, cycle, day)
  }
}

proof fn transfer_moves(
  history: [Entry],
  entry: Entry,
  transfer: Transfer,
  terms: Terms,
  before: Account,
) {
  require day_of(entry) == before.today, may_follow(history, entry)
  require entry.event.value is :transfer(same) and same == transfer
  require has_terms(history, terms, before), has_payments(history, terms, before)
  require transfer.performer == terms.performer, transfer.amount <= before.owed_for(transfer.cycle)

  spec day = before.today
  claim late_moved(history + [entry], terms, day)
    == late_moved(history, terms, day) + min(transfer.amount, before.sent_too_late)
  claim every cycle: Int {
    moved_from(history + [entry], terms, cycle, day)
      == moved_from(history, terms, cycle, day) + before.taken_from(cycle, transfer.amount)
  }

  same_earlier_moves(history, entry, terms)
  transfer_adds_no_excess(history, entry, transfer, terms, before)
  prove transferred_on(history + [entry], terms.performer, day)
    == transferred_on(history, terms.performer, day) + transfer.amount
  prove every cycle: Int {
    moved_from(history + [entry], terms, cycle, day)
      == moved_from(history, terms, cycle, day) + before.taken_from(cycle, transfer.amount)
  } by {
    same_unapplied(history + [entry], history, terms, cycle, day)
    has_what_is_left(history, terms, before, cycle)
  }
}

// Transfers take only an excess, so what they take on one day leaves no cycle short that day.
proof fn paid_up_either_way(history: [Entry], terms: Terms, cycle: Int, day: Day) {
  spec fee = fee_of(history, terms, cycle, day)
  claim (kept_for(history, terms, cycle, day) >= fee)
    == (paid_in_time(history, terms, cycle, day) - moved_before(history, terms, cycle, day) >= fee)
}

proof fn same_money_in_any_order(
  history: [Entry],
  done: [Entry],
  later: [Entry],
  terms: Terms,
  day: Day,
) {
  require splits(history, done, later, day)

  claim same_money_on(history, done, terms, day)

  same_end_in_any_order(history, done, later, terms, day)
  same_price_in_any_order(history, done, later, terms, day)
  prove transferred_on(later, terms.performer, day) == 0
  prove transferred_on(history, terms.performer, day) == transferred_on(done, terms.performer, day)
  prove every entry in history {
    part_too_late(entry, history, terms, day) == part_too_late(entry, done, terms, day)
  }

  prove paid_too_late(history, terms, day)
    == history.sum(entry => part_too_late(entry, done, terms, day))
  prove later.sum(entry => part_too_late(entry, done, terms, day)) == 0
  prove every cycle: Int {
    paid_in_time(history, terms, cycle, day) == paid_in_time(done, terms, cycle, day)
  } by {
    same_pay_in_any_order(history, done, later, terms, cycle, day)
  }

  prove every cycle: Int {
    fee_of(history, terms, cycle, day) == fee_of(done, terms, cycle, day)
  }
}
