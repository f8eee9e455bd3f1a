// Follows a release from day to day, for harms.stet: why it lasts, and why it has a cause.
part of history

pub proof fn release_lasts(history: [Entry], terms: Terms, first: Day, day: Day) {
  require first <= day
  decreases day - first

  claim if released_on(history, terms, first) is some(release) {
    released_on(history, terms, day) == release
      or has_consented(history, terms.performer, release, day)
  }

  if day > first { release_lasts(history, terms, first, day - 1) }
}

pub proof fn end_lasts(history: [Entry], terms: Terms, first: Day, day: Day) {
  require last_day(history, terms, first) <= first < day
  decreases day - first

  claim last_day(history, terms, day) < day
    or has_consented(history, terms.performer, first + 1, day)
    or (released_on(history, terms, day) is not none
      and late_extension(history, terms, day) is some(late)
      and late > first)

  if day > first + 1 { end_lasts(history, terms, first, day - 1) }
}

proof fn miss_lasts(history: [Entry], terms: Terms, deadline: Day, day: Day) {
  require misses_deadline(history, terms, deadline), deadline < day
  decreases day - deadline

  spec schedule = schedule_on(history, terms, deadline)
  claim released_on(history, terms, day) is not none
    or has_consented(history, terms.performer, schedule.start_of(schedule.cycle_on(deadline)), day)

  if day > deadline + 1 { miss_lasts(history, terms, deadline, day - 1) }
  spec now = schedule_on(history, terms, day)
  if now.covers(day) { prove now.cycle_on(deadline) == schedule.cycle_on(deadline) }
}

// A day's price is settled once that day has come.
proof fn price_is_settled(history: [Entry], terms: Terms, kind: Kind, day: Day, today: Day) {
  require day <= today

  claim price_on(history, terms, kind, day, today) == price_on(history, terms, kind, day, day)
}

pub proof fn short_fee_lasts(history: [Entry], terms: Terms, cycle: Int, day: Day) {
  require schedule_on(history, terms, day).has_cycle(cycle), day <= last_day(history, terms, day)

  spec schedule = schedule_on(history, terms, day)
  spec deadline = schedule.deadline_of(cycle)
  spec fee = price_on(history, terms, :holding, schedule.start_of(cycle), day).amount
  claim if deadline < day and paid_toward(history, terms.performer, cycle, deadline) < fee {
    released_on(history, terms, day) is not none
      or has_consented(history, terms.performer, schedule.start_of(cycle), day)
  }

  if deadline < day and paid_toward(history, terms.performer, cycle, deadline) < fee {
    if last_day(history, terms, deadline) < deadline {
      end_lasts(history, terms, deadline, day)
    } else {
      prove schedule_on(history, terms, deadline).cycle_on(deadline) == cycle
      price_is_settled(history, terms, :holding, schedule.start_of(cycle), day)
      price_is_settled(history, terms, :holding, schedule.start_of(cycle), deadline)
      miss_lasts(history, terms, deadline, day)
    }
  }
}

proof fn has_no_gap(history: [Entry], terms: Terms, day: Day) {
  require late_extension(history, terms, day) is none, day <= last_day(history, terms, day)
  decreases max(day - terms.schedule.first_day, 0)

  claim every earlier: Day {
    if earlier < day { earlier < last_day(history, terms, earlier) }
  }

  if day > terms.schedule.first_day { has_no_gap(history, terms, day - 1) }
}

proof fn release_has_cause(history: [Entry], terms: Terms, day: Day) {
  decreases max(day - terms.schedule.first_day, 0)

  claim if released_on(history, terms, day) is some(release) {
    misses_deadline(history, terms, release - 1) or late_extension(history, terms, day) is not none
  }

  if day > terms.schedule.first_day { release_has_cause(history, terms, day - 1) }
}

pub proof fn release_has_short_fee(history: [Entry], terms: Terms, day: Day) {
  require late_extension(history, terms, day) is none, day <= last_day(history, terms, day)

  spec schedule = schedule_on(history, terms, day)
  claim if released_on(history, terms, day) is some(release) {
    cycle = schedule.cycle_on(release - 1)
    schedule.deadline_of(cycle) == release - 1
      and paid_toward(history, terms.performer, cycle, release - 1)
          - moved_from(history, terms, cycle, release - 1)
        < price_on(history, terms, :holding, schedule.start_of(cycle), day).amount
  }

  has_no_gap(history, terms, day)
  release_has_cause(history, terms, day)
  if released_on(history, terms, day) is some(release) {
    spec cycle = schedule.cycle_on(release - 1)
    prove schedule_on(history, terms, release - 1).cycle_on(release - 1) == cycle
    price_is_settled(history, terms, :holding, schedule.start_of(cycle), day)
    price_is_settled(history, terms, :holding, schedule.start_of(cycle), release - 1)
    prove every sent: Day {
      if sent < release { not is_over(schedule_on(history, terms, sent), cycle, sent) }
    }

    prove paid_in_time(history, terms, cycle, release - 1)
      == paid_toward(history, terms.performer, cycle, release - 1)
  }
}
