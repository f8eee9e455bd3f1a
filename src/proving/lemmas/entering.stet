// Why an account, and a version's cast, go on agreeing with a history as each entry is added.
part of history

// Says whether an entry extends a contract that has ended.
spec fn revives(history: [Entry], entry: Entry, terms: Terms) -> Bool {
  last_day(history, terms, day_of(entry)) < day_of(entry) <= end_given(entry, terms, day_of(entry))
}

proof fn one_more_end(history: [Entry], entry: Entry, terms: Terms) {
  claim every day: Int {
    last_day(history + [entry], terms, day)
      == max(last_day(history, terms, day), end_given(entry, terms, day))
  }
}

proof fn one_more_payment(history: [Entry], entry: Entry, terms: Terms, cycle: Int, day: Day) {
  require may_follow(history, entry)

  claim paid_in_time(history + [entry], terms, cycle, day)
    == paid_in_time(history, terms, cycle, day) + part_in_time(entry, history, terms, cycle, day)

  one_more_end(history, entry, terms)
  prove every other in history + [entry] {
    part_in_time(other, history + [entry], terms, cycle, day)
      == part_in_time(other, history, terms, cycle, day)
  }
}

proof fn one_more_price(
  history: [Entry],
  entry: Entry,
  terms: Terms,
  kind: Kind,
  day: Int,
  today: Int,
) {
  require may_follow(history, entry)

  spec given = price_given(entry, terms, kind, day, today)
  claim price_on(history + [entry], terms, kind, day, today)
    == if given == signed_price(terms, kind) {
      price_on(history, terms, kind, day, today)
    } else {
      given
    }
}

proof fn entry_is_priced(
  history: [Entry],
  entry: Entry,
  terms: Terms,
  before: Account,
  after: Account,
) {
  require day_of(entry) == before.today, may_follow(history, entry)
  require has_rates(history, terms, before), is_entered(entry, terms.performer, before, after)

  claim has_rates(history + [entry], terms, after)

  prove after.today == before.today
  prove every day: Day {
    after.holding_rate.on(day)
      == price_on(history + [entry], terms, :holding, day, after.today).amount
  } by {
    one_more_price(history, entry, terms, :holding, day, after.today)
  }

  prove every day: Day {
    after.use_rate.on(day) == price_on(history + [entry], terms, :use, day, after.today).amount
  } by {
    one_more_price(history, entry, terms, :use, day, after.today)
  }
}

// An entry leaves alone the fee of a cycle that began before its day.
proof fn same_fee(history: [Entry], entry: Entry, terms: Terms, day: Day) {
  require may_follow(history, entry), schedule_on(history, terms, day).covers(day)

  spec schedule = schedule_on(history, terms, day)
  spec start = schedule.start_of(schedule.cycle_on(day))
  claim if start < day_of(entry) or entry.event.value is not :rates(_) {
    fee_on(history + [entry], terms, day) == fee_on(history, terms, day)
  }
}

proof fn one_more_consent(history: [Entry], entry: Entry, performer: Text) {
  claim every first: Day {
    every last: Day {
      has_consented(history + [entry], performer, first, last)
        == (has_consented(history, performer, first, last)
          or (entry.event.value is :consent(consent)
            and consent.performer == performer
            and first <= day_of(entry) <= last))
    }
  }
}

proof fn entry_is_paid(
  history: [Entry],
  entry: Entry,
  terms: Terms,
  before: Account,
  after: Account,
) {
  require day_of(entry) == before.today, may_follow(history, entry)
  require has_terms(history, terms, before), has_payments(history, terms, before)
  require is_entered(entry, terms.performer, before, after)

  claim has_terms(history + [entry], terms, after) and has_payments(history + [entry], terms, after)

  one_more_end(history, entry, terms)
  entry_is_priced(history, entry, terms, before, after)
  prove after.today == before.today
  one_more_late(history, entry, terms, after.today)
  if entry.event.value is :transfer(transfer) and transfer.performer == terms.performer {
    transfer_moves(history, entry, transfer, terms, before)
  } else {
    only_transfers_move(history, entry, terms)
  }

  prove every cycle: Int {
    after.sent_for(cycle) == kept_for(history + [entry], terms, cycle, after.today)
  } by {
    one_more_payment(history, entry, terms, cycle, after.today)
  }
}

// An entry changes nothing before its own day.
proof fn same_past(history: [Entry], entry: Entry, terms: Terms, day: Day) {
  require may_follow(history, entry), day < day_of(entry)

  claim released_on(history + [entry], terms, day) == released_on(history, terms, day)
  claim late_extension(history + [entry], terms, day) == late_extension(history, terms, day)
  claim misses_deadline(history + [entry], terms, day) == misses_deadline(history, terms, day)
  claim last_day(history + [entry], terms, day) == last_day(history, terms, day)

  prove every last: Day {
    every cycle: Int {
      if last <= day {
        kept_for(history + [entry], terms, cycle, last) == kept_for(history, terms, cycle, last)
      }
    }
  } by {
    if last <= day {
      same_money(history, entry, terms, last)
      same_moves(history + [entry], history, terms, last)
    }
  }

  prove every last: Day {
    if last <= day {
      fee_on(history + [entry], terms, last) == fee_on(history, terms, last)
    }
  }

  same_release(history + [entry], history, terms, day)
}

proof fn release_after_revival(history: [Entry], entry: Entry, terms: Terms) {
  require may_follow(history, entry), revives(history, entry, terms)

  spec day = day_of(entry)
  claim released_on(history + [entry], terms, day)
    == (released_on(history, terms, day) else last_day(history, terms, day) + 1)
  claim every release: Day { not consent_counts(history + [entry], terms, release, day) }

  one_more_end(history, entry, terms)
  same_past(history, entry, terms, day - 1)
  prove last_day(history, terms, day - 1) == last_day(history, terms, day)
  prove late_extension(history + [entry], terms, day) == day
  prove every release: Day { not consent_counts(history + [entry], terms, release, day) }
}

// Any other entry can end a release on its own day, and can't start one.
proof fn release_after_entry(history: [Entry], entry: Entry, terms: Terms) {
  require may_follow(history, entry), not revives(history, entry, terms)

  spec day = day_of(entry)
  claim released_on(history + [entry], terms, day)
    == if released_on(history, terms, day) is some(release)
        and not is_rebound(history + [entry], terms, release, day) {
          some(release)
        } else {
          none
        }

  claim late_extension(history + [entry], terms, day) == late_extension(history, terms, day)

  one_more_end(history, entry, terms)
  one_more_consent(history, entry, terms.performer)
  if day > terms.schedule.first_day {
    same_past(history, entry, terms, day - 1)
    prove is_extended_late(history + [entry], terms, day) == is_extended_late(history, terms, day)
    prove late_extension(history + [entry], terms, day) == late_extension(history, terms, day)
    spec schedule = schedule_on(history, terms, day)
    if schedule.covers(day) {
      one_more_payment(history, entry, terms, schedule.cycle_on(day), day)
      same_fee(history, entry, terms, day)
      same_earlier_moves(history, entry, terms)
      paid_up_either_way(history, terms, schedule.cycle_on(day), day)
      paid_up_either_way(history + [entry], terms, schedule.cycle_on(day), day)
    }

    prove every release: Day {
      if is_rebound(history, terms, release, day) {
        is_rebound(history + [entry], terms, release, day)
      }
    }
  }
}

pub proof fn explains_entry(
  history: [Entry],
  entry: Entry,
  terms: Terms,
  before: Account,
  after: Account,
) {
  require day_of(entry) == before.today, may_follow(history, entry)
  require explains(history, terms, before), is_entered(entry, terms.performer, before, after)

  claim explains(history + [entry], terms, after)

  entry_is_paid(history, entry, terms, before, after)
  prove after.today == before.today
  if revives(history, entry, terms) {
    release_after_revival(history, entry, terms)
    prove has_standing(history + [entry], terms, after)
  } else {
    release_after_entry(history, entry, terms)
    one_more_consent(history, entry, terms.performer)
    prove after.current_cycle() == before.current_cycle()
    if before.released_on is some(release) {
      prove not is_rebound(history, terms, release, before.today)
      if before.schedule.covers(before.today) {
        spec cycle = before.schedule.cycle_on(before.today)
        prove fee_on(history, terms, before.today) == before.fee_for(cycle)
        prove fee_on(history + [entry], terms, before.today) == after.fee_for(cycle)
        prove (before.owed_for(cycle) == 0)
          == (kept_for(history, terms, cycle, before.today) >= before.fee_for(cycle))
        prove (after.owed_for(cycle) == 0)
          == (kept_for(history + [entry], terms, cycle, before.today) >= after.fee_for(cycle))
        prove consent_counts(history + [entry], terms, release, before.today)
          == (before.has_consent()
            or (entry.event.value is :consent(consent) and consent.performer == terms.performer))
      }
    }

    prove has_standing(history + [entry], terms, after)
  }
}

pub proof fn cast_after_entry(history: [Entry], entry: Entry, version: Text, cast: [Text]) {
  require ends_by(history, day_of(entry))
  require if entry.event.value is :version(cut) and cut.name == version {
    cast == cut.cast
  } else {
    has_cast(history, version, cast, day_of(entry))
  }

  claim has_cast(history + [entry], version, cast, day_of(entry))
}
