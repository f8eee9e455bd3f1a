// Why an account goes on agreeing with its history as days pass and entries are added.
part of history

pub spec fn ends_by(history: [Entry], day: Day) -> Bool {
  every entry in history { day_of(entry) <= day }
}

// Says whether two histories tell the same story of a performer's extensions, rates, payments,
// transfers and consents, up to `day`.
spec fn agree_until(a: [Entry], b: [Entry], terms: Terms, day: Int) -> Bool {
  every last: Day {
    if last <= day {
      last_day(a, terms, last) == last_day(b, terms, last)
        and fee_on(a, terms, last) == fee_on(b, terms, last)
        and (every cycle: Int {
          kept_for(a, terms, cycle, last) == kept_for(b, terms, cycle, last)
        })
        and every first: Day {
          has_consented(a, terms.performer, first, last)
            == has_consented(b, terms.performer, first, last)
        }
    }
  }
}

proof fn same_late_extension(a: [Entry], b: [Entry], terms: Terms, day: Day) {
  require every last: Day {
    if last <= day { last_day(a, terms, last) == last_day(b, terms, last) }
  }

  decreases max(day - terms.schedule.first_day, 0)

  claim late_extension(a, terms, day) == late_extension(b, terms, day)

  if day > terms.schedule.first_day { same_late_extension(a, b, terms, day - 1) }
}

proof fn same_release(a: [Entry], b: [Entry], terms: Terms, day: Day) {
  require agree_until(a, b, terms, day)
  decreases max(day - terms.schedule.first_day, 0)

  claim released_on(a, terms, day) == released_on(b, terms, day)

  if day > terms.schedule.first_day {
    same_release(a, b, terms, day - 1)
    same_late_extension(a, b, terms, day)
  }
}

proof fn nothing_new(history: [Entry], terms: Terms, today: Day, day: Day) {
  require ends_by(history, today), today <= day
  decreases day - today

  claim last_day(history, terms, day) == last_day(history, terms, today)
  claim late_extension(history, terms, day) == late_extension(history, terms, today)
  claim paid_too_late(history, terms, day) == paid_too_late(history, terms, today)
  claim late_moved(history, terms, day) == late_moved(history, terms, today)
  claim every cycle: Int {
    kept_for(history, terms, cycle, day) == kept_for(history, terms, cycle, today)
  }

  no_new_moves(history, terms, today, day)
  if day > today { nothing_new(history, terms, today, day - 1) }
}

proof fn no_new_price(history: [Entry], terms: Terms, today: Day, day: Day) {
  require ends_by(history, today), today <= day

  claim every kind: Kind {
    every other: Int {
      price_on(history, terms, kind, other, day) == price_on(history, terms, kind, other, today)
    }
  }
}

// A day's price is settled once that day has come.
proof fn price_is_settled(history: [Entry], terms: Terms, kind: Kind, day: Day, today: Day) {
  require day <= today

  claim price_on(history, terms, kind, day, today) == price_on(history, terms, kind, day, day)
}

proof fn has_fee(history: [Entry], terms: Terms, account: Account, day: Day) {
  require ends_by(history, account.today), has_terms(history, terms, account)
  require account.today <= day, account.schedule.covers(day)

  claim fee_on(history, terms, day) == account.fee_for(account.schedule.cycle_on(day))

  no_new_price(history, terms, account.today, day)
}

proof fn consent_waits(history: [Entry], terms: Terms, release: Day, today: Day, day: Day) {
  require ends_by(history, today), terms.schedule.first_day <= today <= day

  spec schedule = schedule_on(history, terms, today)
  claim consent_counts(history, terms, release, day)
    == (consent_counts(history, terms, release, today)
      and schedule.covers(day)
      and schedule.cycle_on(day) == schedule.cycle_on(today))

  nothing_new(history, terms, today, day)
}

proof fn stays_released(history: [Entry], terms: Terms, account: Account, day: Day) {
  require ends_by(history, account.today), explains(history, terms, account)
  require account.today <= day, account.released_on is not none
  decreases day - account.today

  claim released_on(history, terms, day) == account.released_on

  if day > account.today and account.released_on is some(release) {
    stays_released(history, terms, account, day - 1)
    nothing_new(history, terms, account.today, day)
    consent_waits(history, terms, release, account.today, day)
    if account.schedule.covers(account.today) and account.schedule.covers(day) {
      has_fee(history, terms, account, account.today)
      has_fee(history, terms, account, day)
    }

    prove not is_rebound(history, terms, release, account.today)
    prove not is_rebound(history, terms, release, day)
  }
}

proof fn first_miss_releases(history: [Entry], terms: Terms, account: Account, day: Day) {
  require ends_by(history, account.today), explains(history, terms, account)
  require account.today <= day, account.released_on is none
  decreases day - account.today

  claim account.is_first_miss(released_on(history, terms, day), day)
  claim if released_on(history, terms, day) is some(release) { release > account.today }

  if day > account.today {
    first_miss_releases(history, terms, account, day - 1)
    nothing_new(history, terms, account.today, day - 1)
    nothing_new(history, terms, account.today, day)
    prove not is_extended_late(history, terms, day)
    prove every release: Day {
      if release > account.today { not is_rebound(history, terms, release, day) }
    }

    if account.schedule.covers(day - 1) { has_fee(history, terms, account, day - 1) }
    prove misses_deadline(history, terms, day - 1)
      == (account.schedule.covers(day - 1)
        and account.schedule.deadline_of(account.schedule.cycle_on(day - 1)) == day - 1
        and account.misses(account.schedule.cycle_on(day - 1), day))
  }
}

pub proof fn explains_wait(history: [Entry], terms: Terms, before: Account, after: Account) {
  require ends_by(history, before.today), explains(history, terms, before)
  require before.today <= after.today, after.follows_wait(before, after.today)

  claim explains(history, terms, after)

  nothing_new(history, terms, before.today, after.today)
  no_new_price(history, terms, before.today, after.today)
  prove has_terms(history, terms, after) and has_payments(history, terms, after)
  if before.released_on is some(release) {
    stays_released(history, terms, before, after.today)
    consent_waits(history, terms, release, before.today, after.today)
  } else {
    first_miss_releases(history, terms, before, after.today)
  }
}

// Says whether this is what an entry does to an account, as far as payments, transfers,
// consents, extensions and rates go.
pub spec fn is_entered(entry: Entry, performer: Text, before: Account, after: Account) -> Bool {
  match entry.event.value {
    :consent(consent) if consent.performer == performer => after.follows_consent(before)
    :holding_payment(payment) if payment.performer == performer =>
      after.follows_holding_payment(before, payment.cycle, payment.amount)
    :transfer(transfer) if transfer.performer == performer =>
      after.follows_transfer(before, transfer.cycle, transfer.amount)
    :use_payment(payment) if payment.performer == performer =>
      after.follows_use_payment(before, payment.amount)
    :extension(extension) if extension.performer == performer => after.follows_extension(
      before,
      extension.ends.day_number(),
    )
      and after.schedule.last_day > before.schedule.last_day
      and after.schedule.last_day >= before.today
    :rates(rates) if rates.performer == performer => from_of(entry, rates) >= before.today
      and after.follows_rates(before, from_of(entry, rates), rates.holding_fee, rates.use_fee)
    else => identical(after, before) or after.follows_airing(before)
  }
}

// An extension has to be entered before any consent or holding payment that's dated on or after it.
// New rates have to be entered before any such consent, and before the rates that outrank them.
// Both, and holding payments too, have to be entered before any such transfer.
pub spec fn may_precede(earlier: Entry, entry: Entry) -> Bool {
  day_of(earlier) < day_of(entry) or match (earlier.event.value, entry.event.value) {
    (:consent(_) | :holding_payment(_), :extension(_)) => false
    (:consent(_), :rates(_)) => false
    (:transfer(_), _) => not goes_before_transfers(entry)
    (:rates(older), :rates(rates)) => older.performer != rates.performer
      or identical(earlier, entry)
      or (day_of(earlier) == day_of(entry) and from_of(earlier, older) < from_of(entry, rates))
    else => true
  }
}

spec fn goes_before_transfers(entry: Entry) -> Bool {
  entry.event.value is (:rates(_) | :extension(_) | :holding_payment(_))
}

pub spec fn are_rivals(a: Entry, b: Entry) -> Bool {
  a.event.value is :rates(first)
    and b.event.value is :rates(second)
    and first.performer == second.performer
    and day_of(a) == day_of(b)
    and from_of(a, first) == from_of(b, second)
    and not identical(a, b)
}

pub spec fn has_no_rival_rates(history: [Entry]) -> Bool {
  every a in history {
    every b in history { not are_rivals(a, b) }
  }
}

pub spec fn may_follow(history: [Entry], entry: Entry) -> Bool {
  every earlier in history { may_precede(earlier, entry) }
}

pub spec fn is_in_turn(history: [Entry]) -> Bool {
  every at, entry in history {
    every before in 0..at { may_precede(history[before], entry) }
  }
}

proof fn one_more_end(history: [Entry], entry: Entry, terms: Terms) {
  claim every day: Int {
    last_day(history + [entry], terms, day)
      == max(last_day(history, terms, day), end_given(entry, terms, day))
  }
}

proof fn one_more_payment(history: [Entry], entry: Entry, terms: Terms, cycle: Int, day: Day) {
  require may_follow(history, entry)

  claim paid_in_time(history + [entry], terms, cycle, day)
    == paid_in_time(history, terms, cycle, day) + part_in_time(entry, history, terms, cycle, day)

  one_more_end(history, entry, terms)
  prove every other in history + [entry] {
    part_in_time(other, history + [entry], terms, cycle, day)
      == part_in_time(other, history, terms, cycle, day)
  }
}

proof fn one_more_price(
  history: [Entry],
  entry: Entry,
  terms: Terms,
  kind: Kind,
  day: Int,
  today: Int,
) {
  require may_follow(history, entry)

  spec given = price_given(entry, terms, kind, day, today)
  claim price_on(history + [entry], terms, kind, day, today)
    == if given == signed_price(terms, kind) {
      price_on(history, terms, kind, day, today)
    } else {
      given
    }
}

proof fn entry_is_priced(
  history: [Entry],
  entry: Entry,
  terms: Terms,
  before: Account,
  after: Account,
) {
  require day_of(entry) == before.today, may_follow(history, entry)
  require has_rates(history, terms, before), is_entered(entry, terms.performer, before, after)

  claim has_rates(history + [entry], terms, after)

  prove after.today == before.today
  prove every day: Day {
    after.holding_rate.on(day)
      == price_on(history + [entry], terms, :holding, day, after.today).amount
  } by {
    one_more_price(history, entry, terms, :holding, day, after.today)
  }

  prove every day: Day {
    after.use_rate.on(day) == price_on(history + [entry], terms, :use, day, after.today).amount
  } by {
    one_more_price(history, entry, terms, :use, day, after.today)
  }
}

// An entry leaves alone the fee of a cycle that began before its day.
proof fn same_fee(history: [Entry], entry: Entry, terms: Terms, day: Day) {
  require may_follow(history, entry), schedule_on(history, terms, day).covers(day)

  spec schedule = schedule_on(history, terms, day)
  spec start = schedule.start_of(schedule.cycle_on(day))
  claim if start < day_of(entry) or entry.event.value is not :rates(_) {
    fee_on(history + [entry], terms, day) == fee_on(history, terms, day)
  }
}

proof fn one_more_consent(history: [Entry], entry: Entry, performer: Text) {
  claim every first: Day {
    every last: Day {
      has_consented(history + [entry], performer, first, last)
        == (has_consented(history, performer, first, last)
          or (entry.event.value is :consent(consent)
            and consent.performer == performer
            and first <= day_of(entry) <= last))
    }
  }
}

proof fn entry_is_paid(
  history: [Entry],
  entry: Entry,
  terms: Terms,
  before: Account,
  after: Account,
) {
  require day_of(entry) == before.today, may_follow(history, entry)
  require has_terms(history, terms, before), has_payments(history, terms, before)
  require is_entered(entry, terms.performer, before, after)

  claim has_terms(history + [entry], terms, after) and has_payments(history + [entry], terms, after)

  one_more_end(history, entry, terms)
  entry_is_priced(history, entry, terms, before, after)
  prove after.today == before.today
  one_more_late(history, entry, terms, after.today)
  if entry.event.value is :transfer(transfer) and transfer.performer == terms.performer {
    transfer_moves(history, entry, transfer, terms, before)
  } else {
    only_transfers_move(history, entry, terms)
  }

  prove every cycle: Int {
    after.sent_for(cycle) == kept_for(history + [entry], terms, cycle, after.today)
  } by {
    one_more_payment(history, entry, terms, cycle, after.today)
  }
}

// An entry changes nothing before its own day.
proof fn same_past(history: [Entry], entry: Entry, terms: Terms, day: Day) {
  require may_follow(history, entry), day < day_of(entry)

  claim released_on(history + [entry], terms, day) == released_on(history, terms, day)
  claim late_extension(history + [entry], terms, day) == late_extension(history, terms, day)
  claim misses_deadline(history + [entry], terms, day) == misses_deadline(history, terms, day)
  claim last_day(history + [entry], terms, day) == last_day(history, terms, day)

  prove every last: Day {
    every cycle: Int {
      if last <= day {
        kept_for(history + [entry], terms, cycle, last) == kept_for(history, terms, cycle, last)
      }
    }
  } by {
    if last <= day {
      same_money(history, entry, terms, last)
      same_moves(history + [entry], history, terms, last)
    }
  }

  prove every last: Day {
    if last <= day {
      fee_on(history + [entry], terms, last) == fee_on(history, terms, last)
    }
  }

  same_release(history + [entry], history, terms, day)
}

// Says whether an entry extends a contract that has ended.
spec fn revives(history: [Entry], entry: Entry, terms: Terms) -> Bool {
  last_day(history, terms, day_of(entry)) < day_of(entry) <= end_given(entry, terms, day_of(entry))
}

proof fn release_after_revival(history: [Entry], entry: Entry, terms: Terms) {
  require may_follow(history, entry), revives(history, entry, terms)

  spec day = day_of(entry)
  claim released_on(history + [entry], terms, day)
    == (released_on(history, terms, day) else last_day(history, terms, day) + 1)
  claim every release: Day { not consent_counts(history + [entry], terms, release, day) }

  one_more_end(history, entry, terms)
  same_past(history, entry, terms, day - 1)
  prove last_day(history, terms, day - 1) == last_day(history, terms, day)
  prove late_extension(history + [entry], terms, day) == day
  prove every release: Day { not consent_counts(history + [entry], terms, release, day) }
}

// Any other entry can end a release on its own day, and can't start one.
proof fn release_after_entry(history: [Entry], entry: Entry, terms: Terms) {
  require may_follow(history, entry), not revives(history, entry, terms)

  spec day = day_of(entry)
  claim released_on(history + [entry], terms, day)
    == if released_on(history, terms, day) is some(release)
        and not is_rebound(history + [entry], terms, release, day) {
          some(release)
        } else {
          none
        }

  claim late_extension(history + [entry], terms, day) == late_extension(history, terms, day)

  one_more_end(history, entry, terms)
  one_more_consent(history, entry, terms.performer)
  if day > terms.schedule.first_day {
    same_past(history, entry, terms, day - 1)
    prove is_extended_late(history + [entry], terms, day) == is_extended_late(history, terms, day)
    prove late_extension(history + [entry], terms, day) == late_extension(history, terms, day)
    spec schedule = schedule_on(history, terms, day)
    if schedule.covers(day) {
      one_more_payment(history, entry, terms, schedule.cycle_on(day), day)
      same_fee(history, entry, terms, day)
      same_earlier_moves(history, entry, terms)
      paid_up_either_way(history, terms, schedule.cycle_on(day), day)
      paid_up_either_way(history + [entry], terms, schedule.cycle_on(day), day)
    }

    prove every release: Day {
      if is_rebound(history, terms, release, day) {
        is_rebound(history + [entry], terms, release, day)
      }
    }
  }
}

pub proof fn explains_entry(
  history: [Entry],
  entry: Entry,
  terms: Terms,
  before: Account,
  after: Account,
) {
  require day_of(entry) == before.today, may_follow(history, entry)
  require explains(history, terms, before), is_entered(entry, terms.performer, before, after)

  claim explains(history + [entry], terms, after)

  entry_is_paid(history, entry, terms, before, after)
  prove after.today == before.today
  if revives(history, entry, terms) {
    release_after_revival(history, entry, terms)
    prove has_standing(history + [entry], terms, after)
  } else {
    release_after_entry(history, entry, terms)
    one_more_consent(history, entry, terms.performer)
    prove after.current_cycle() == before.current_cycle()
    if before.released_on is some(release) {
      prove not is_rebound(history, terms, release, before.today)
      if before.schedule.covers(before.today) {
        spec cycle = before.schedule.cycle_on(before.today)
        prove fee_on(history, terms, before.today) == before.fee_for(cycle)
        prove fee_on(history + [entry], terms, before.today) == after.fee_for(cycle)
        prove (before.owed_for(cycle) == 0)
          == (kept_for(history, terms, cycle, before.today) >= before.fee_for(cycle))
        prove (after.owed_for(cycle) == 0)
          == (kept_for(history + [entry], terms, cycle, before.today) >= after.fee_for(cycle))
        prove consent_counts(history + [entry], terms, release, before.today)
          == (before.has_consent()
            or (entry.event.value is :consent(consent) and consent.performer == terms.performer))
      }
    }

    prove has_standing(history + [entry], terms, after)
  }
}

proof fn release_if_never_paid(terms: Terms, day: Day) {
  decreases max(day - terms.schedule.first_day, 0)

  spec deadline = terms.schedule.deadline_of(1)
  claim if terms.holding_fee > 0 and deadline < day {
    released_on([], terms, day) == deadline + 1
  } else {
    released_on([], terms, day) is none
  }

  if day > terms.schedule.first_day {
    release_if_never_paid(terms, day - 1)
    nothing_moves_unasked([], terms, day - 1)
  }
}

pub proof fn explains_new(contract: Contract, account: Account) {
  require account.is_new(), account.is_under(contract)

  claim explains([], terms_of(contract), account)

  release_if_never_paid(terms_of(contract), account.today)
  nothing_moves_unasked([], terms_of(contract), account.today)
}

// Says whether a history has the entries of `done`, in any order, and otherwise only later ones.
pub spec fn splits(history: [Entry], done: [Entry], later: [Entry], day: Day) -> Bool {
  is_permutation(history, done + later) and every entry in later { day_of(entry) > day }
}

proof fn same_end_in_any_order(
  history: [Entry],
  done: [Entry],
  later: [Entry],
  terms: Terms,
  day: Day,
) {
  require splits(history, done, later, day)

  claim every last: Day {
    if last <= day {
      last_day(history, terms, last) == last_day(done, terms, last)
    }
  }
}

proof fn same_pay_in_any_order(
  history: [Entry],
  done: [Entry],
  later: [Entry],
  terms: Terms,
  cycle: Int,
  day: Day,
) {
  require splits(history, done, later, day)

  claim paid_in_time(history, terms, cycle, day) == paid_in_time(done, terms, cycle, day)

  same_end_in_any_order(history, done, later, terms, day)
  prove every entry in history {
    part_in_time(entry, history, terms, cycle, day) == part_in_time(entry, done, terms, cycle, day)
  }

  prove paid_in_time(history, terms, cycle, day)
    == history.sum(entry => part_in_time(entry, done, terms, cycle, day))
  prove later.sum(entry => part_in_time(entry, done, terms, cycle, day)) == 0
}

proof fn same_price_in_any_order(
  history: [Entry],
  done: [Entry],
  later: [Entry],
  terms: Terms,
  today: Day,
) {
  require splits(history, done, later, today)

  claim every kind: Kind {
    every day: Int {
      every last: Day {
        if last <= today {
          price_on(history, terms, kind, day, last) == price_on(done, terms, kind, day, last)
        }
      }
    }
  }
}

pub proof fn explains_in_any_order(
  history: [Entry],
  done: [Entry],
  later: [Entry],
  terms: Terms,
  account: Account,
) {
  require splits(history, done, later, account.today), explains(done, terms, account)

  claim explains(history, terms, account)

  same_end_in_any_order(history, done, later, terms, account.today)
  same_price_in_any_order(history, done, later, terms, account.today)
  prove every last: Day {
    if last <= account.today { same_money_on(history, done, terms, last) }
  } by {
    same_money_in_any_order(history, done, later, terms, last)
  }

  prove every last: Day {
    every cycle: Int {
      if last <= account.today {
        kept_for(history, terms, cycle, last) == kept_for(done, terms, cycle, last)
      }
    }
  } by {
    if last <= account.today { same_moves(history, done, terms, last) }
  }

  same_moves(history, done, terms, account.today)
  prove agree_until(history, done, terms, account.today)
  same_release(history, done, terms, account.today)
  same_late_extension(history, done, terms, account.today)
}

pub proof fn same_before_from(
  longer: [Entry],
  history: [Entry],
  added: Entry,
  terms: Terms,
  today: Day,
) {
  require is_permutation(longer, history + [added])

  claim if added.event.value is :rates(_) {
    last_day(longer, terms, today) == last_day(history, terms, today)
  }

  claim every kind: Kind {
    every day: Int {
      if added.event.value is :rates(rates) and day < from_of(added, rates) {
        price_on(longer, terms, kind, day, today) == price_on(history, terms, kind, day, today)
      }
    }
  }
}

// The next few follow a release from day to day, for harms.stet.
pub proof fn release_lasts(history: [Entry], terms: Terms, first: Day, day: Day) {
  require first <= day
  decreases day - first

  claim if released_on(history, terms, first) is some(release) {
    released_on(history, terms, day) == release
      or has_consented(history, terms.performer, release, day)
  }

  if day > first { release_lasts(history, terms, first, day - 1) }
}

pub proof fn end_lasts(history: [Entry], terms: Terms, first: Day, day: Day) {
  require last_day(history, terms, first) <= first < day
  decreases day - first

  claim last_day(history, terms, day) < day
    or has_consented(history, terms.performer, first + 1, day)
    or (released_on(history, terms, day) is not none
      and late_extension(history, terms, day) is some(late)
      and late > first)

  if day > first + 1 { end_lasts(history, terms, first, day - 1) }
}

proof fn miss_lasts(history: [Entry], terms: Terms, deadline: Day, day: Day) {
  require misses_deadline(history, terms, deadline), deadline < day
  decreases day - deadline

  spec schedule = schedule_on(history, terms, deadline)
  claim released_on(history, terms, day) is not none
    or has_consented(history, terms.performer, schedule.start_of(schedule.cycle_on(deadline)), day)

  if day > deadline + 1 { miss_lasts(history, terms, deadline, day - 1) }
  spec now = schedule_on(history, terms, day)
  if now.covers(day) { prove now.cycle_on(deadline) == schedule.cycle_on(deadline) }
}

pub proof fn short_fee_lasts(history: [Entry], terms: Terms, cycle: Int, day: Day) {
  require schedule_on(history, terms, day).has_cycle(cycle), day <= last_day(history, terms, day)

  spec schedule = schedule_on(history, terms, day)
  spec deadline = schedule.deadline_of(cycle)
  spec fee = price_on(history, terms, :holding, schedule.start_of(cycle), day).amount
  claim if deadline < day and paid_toward(history, terms.performer, cycle, deadline) < fee {
    released_on(history, terms, day) is not none
      or has_consented(history, terms.performer, schedule.start_of(cycle), day)
  }

  if deadline < day and paid_toward(history, terms.performer, cycle, deadline) < fee {
    if last_day(history, terms, deadline) < deadline {
      end_lasts(history, terms, deadline, day)
    } else {
      prove schedule_on(history, terms, deadline).cycle_on(deadline) == cycle
      price_is_settled(history, terms, :holding, schedule.start_of(cycle), day)
      price_is_settled(history, terms, :holding, schedule.start_of(cycle), deadline)
      miss_lasts(history, terms, deadline, day)
    }
  }
}

proof fn has_no_gap(history: [Entry], terms: Terms, day: Day) {
  require late_extension(history, terms, day) is none, day <= last_day(history, terms, day)
  decreases max(day - terms.schedule.first_day, 0)

  claim every earlier: Day {
    if earlier < day { earlier < last_day(history, terms, earlier) }
  }

  if day > terms.schedule.first_day { has_no_gap(history, terms, day - 1) }
}

proof fn release_has_cause(history: [Entry], terms: Terms, day: Day) {
  decreases max(day - terms.schedule.first_day, 0)

  claim if released_on(history, terms, day) is some(release) {
    misses_deadline(history, terms, release - 1) or late_extension(history, terms, day) is not none
  }

  if day > terms.schedule.first_day { release_has_cause(history, terms, day - 1) }
}

pub proof fn release_has_short_fee(history: [Entry], terms: Terms, day: Day) {
  require late_extension(history, terms, day) is none, day <= last_day(history, terms, day)

  spec schedule = schedule_on(history, terms, day)
  claim if released_on(history, terms, day) is some(release) {
    cycle = schedule.cycle_on(release - 1)
    schedule.deadline_of(cycle) == release - 1
      and paid_toward(history, terms.performer, cycle, release - 1)
          - moved_from(history, terms, cycle, release - 1)
        < price_on(history, terms, :holding, schedule.start_of(cycle), day).amount
  }

  has_no_gap(history, terms, day)
  release_has_cause(history, terms, day)
  if released_on(history, terms, day) is some(release) {
    spec cycle = schedule.cycle_on(release - 1)
    prove schedule_on(history, terms, release - 1).cycle_on(release - 1) == cycle
    price_is_settled(history, terms, :holding, schedule.start_of(cycle), day)
    price_is_settled(history, terms, :holding, schedule.start_of(cycle), release - 1)
    prove every sent: Day {
      if sent < release { not is_over(schedule_on(history, terms, sent), cycle, sent) }
    }

    prove paid_in_time(history, terms, cycle, release - 1)
      == paid_toward(history, terms.performer, cycle, release - 1)
  }
}

pub proof fn cast_after_entry(history: [Entry], entry: Entry, version: Text, cast: [Text]) {
  require ends_by(history, day_of(entry))
  require if entry.event.value is :version(cut) and cut.name == version {
    cast == cut.cast
  } else {
    has_cast(history, version, cast, day_of(entry))
  }

  claim has_cast(history + [entry], version, cast, day_of(entry))
}

pub proof fn versions_in_any_order(
  history: [Entry],
  done: [Entry],
  later: [Entry],
  ad: Commercial,
) {
  require splits(history, done, later, ad.today), has_versions(done, ad)

  claim has_versions(history, ad)
}
