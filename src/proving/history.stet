// What a history means, worked out from its entries alone, in whatever order they're listed. Only
// claims use this module. Keep it apart from the code that it judges: the two share only the
// calendar of cycles.
import ../account { Account, one_more_excess }
import ../commercial { Commercial }
import ../dossier { Dossier, Entry }
import ../events { Contract, Rates, Transfer }
import ../money { Money }
import ../schedule { Day, Schedule }

part agreement, turns
part lemmas/waiting, lemmas/entering, lemmas/transfers, lemmas/any_order, lemmas/releases

// A contract as it was signed, before any extension or new rates.
pub spec data Terms { performer: Text, schedule: Schedule, holding_fee: Money, use_fee: Money }

pub spec fn terms_of(contract: Contract) -> Terms {
  Terms {
    performer: contract.performer,
    schedule: contract.schedule(),
    holding_fee: contract.holding_fee,
    use_fee: contract.use_fee,
  }
}

pub spec fn day_of(entry: Entry) -> Day { entry.date.day_number() }

// Returns the last day that an entry gives a contract, if it's an extension that's dated by `day`,
// or else the one that was signed.
pub spec fn end_given(entry: Entry, terms: Terms, day: Int) -> Day {
  match entry.event.value {
    :extension(extension)
      if extension.performer == terms.performer
        and day_of(entry) <= min(day, extension.ends.day_number()) => extension.ends.day_number()
    else => terms.schedule.last_day
  }
}

// Returns a contract's last day, as it stands once this day's entries are in.
pub spec fn last_day(history: [Entry], terms: Terms, day: Int) -> Day {
  claim result >= terms.schedule.last_day
  claim every entry in history { end_given(entry, terms, day) <= result }
  claim result == terms.schedule.last_day
    or any entry in history { end_given(entry, terms, day) == result }

  entry = history.last() else return terms.schedule.last_day
  max(last_day(history[..history.size - 1], terms, day), end_given(entry, terms, day))
}

pub spec fn schedule_on(history: [Entry], terms: Terms, day: Day) -> Schedule {
  Schedule { ..terms.schedule, last_day: last_day(history, terms, day) }
}

// Says whether a contract was over when this day began, and was then extended.
pub spec fn is_extended_late(history: [Entry], terms: Terms, day: Day) -> Bool {
  last_day(history, terms, day - 1) < day <= last_day(history, terms, day)
}

// Returns the latest such day so far.
pub spec fn late_extension(history: [Entry], terms: Terms, day: Day) -> Day? {
  decreases max(day - terms.schedule.first_day, 0)

  claim if result is some(late) { terms.schedule.first_day < late <= day }

  if day <= terms.schedule.first_day { return none }
  if is_extended_late(history, terms, day) { day } else { late_extension(history, terms, day - 1) }
}

pub type Kind = holding | use

// An amount for a fee, with the day that it was agreed and the day that it starts.
pub spec data Price { agreed: Int, from: Int, amount: Money }

// A contract's own prices rank as older than any entry's.
pub spec fn signed_price(terms: Terms, kind: Kind) -> Price {
  amount = if kind is :holding { terms.holding_fee } else { terms.use_fee }
  Price { agreed: Int.min_value(), from: Int.min_value(), amount }
}

// The later agreement wins, and then the later start. Only a refused file can tie on both.
pub spec fn Price.yields_to(self, other: Price) -> Bool {
  if @agreed != other.agreed { return @agreed < other.agreed }
  if @from != other.from { @from < other.from } else { @amount <= other.amount }
}

pub spec fn from_of(entry: Entry, rates: Rates) -> Day { (rates.from else entry.date).day_number() }

// Returns the price that an entry gives a fee on `day`, if it's new rates that are dated by `today`
// and have started by that day, or else the one that was signed.
pub spec fn price_given(entry: Entry, terms: Terms, kind: Kind, day: Int, today: Int) -> Price {
  signed = signed_price(terms, kind)
  :rates(rates) = entry.event.value else return signed
  amount = (if kind is :holding { rates.holding_fee } else { rates.use_fee }) else return signed
  agreed = day_of(entry)
  from = from_of(entry, rates)
  if rates.performer == terms.performer and agreed <= today and agreed <= from <= day {
    Price { agreed, from, amount }
  } else {
    signed
  }
}

// Returns a fee's price on `day`, as it stands once today's entries are in.
pub spec fn price_on(history: [Entry], terms: Terms, kind: Kind, day: Int, today: Int) -> Price {
  claim signed_price(terms, kind).yields_to(result)
  claim every entry in history {
    price_given(entry, terms, kind, day, today).yields_to(result)
  }

  claim result == signed_price(terms, kind)
    or any entry in history { price_given(entry, terms, kind, day, today) == result }

  entry = history.last() else return signed_price(terms, kind)
  others = price_on(history[..history.size - 1], terms, kind, day, today)
  given = price_given(entry, terms, kind, day, today)
  if others.yields_to(given) { given } else { others }
}

// Returns the holding fee of the cycle that `day` is in, which is the rate on its first day.
pub spec fn fee_on(history: [Entry], terms: Terms, day: Day) -> Money {
  schedule = schedule_on(history, terms, day)
  if not schedule.covers(day) { return 0 }
  price_on(history, terms, :holding, schedule.start_of(schedule.cycle_on(day)), day).amount
}

// Returns a cycle's holding fee as it stands on `day`, which is 0 if there's no such cycle yet.
pub spec fn fee_of(history: [Entry], terms: Terms, cycle: Int, day: Day) -> Money {
  schedule = schedule_on(history, terms, day)
  if not schedule.has_cycle(cycle) { return 0 }
  price_on(history, terms, :holding, schedule.start_of(cycle), day).amount
}

// Adds up what was sent or transferred toward one cycle's holding fee, on or before `day`.
pub spec fn paid_toward(history: [Entry], performer: Text, cycle: Int, day: Day) -> Money {
  claim result >= 0

  history.sum(entry => match entry.event.value {
    :holding_payment(payment)
      if payment.performer == performer and payment.cycle == cycle and day_of(entry) <= day =>
        Money(payment.amount)
    :transfer(transfer)
      if transfer.performer == performer and transfer.cycle == cycle and day_of(entry) <= day =>
        Money(transfer.amount)
    else => 0
  })
}

// Does the same, but leaves out what came when the cycle was over, as the contract then stood.
pub spec fn paid_in_time(history: [Entry], terms: Terms, cycle: Int, day: Day) -> Money {
  claim result >= 0

  history.sum(entry => part_in_time(entry, history, terms, cycle, day))
}

pub spec fn part_in_time(
  entry: Entry,
  history: [Entry],
  terms: Terms,
  cycle: Int,
  day: Day,
) -> Money {
  match entry.event.value {
    :holding_payment(payment)
      if payment.performer == terms.performer
        and payment.cycle == cycle
        and day_of(entry) <= day
        and not is_over(schedule_on(history, terms, day_of(entry)), cycle, day_of(entry)) =>
          Money(payment.amount)
    :transfer(transfer)
      if transfer.performer == terms.performer
        and transfer.cycle == cycle
        and day_of(entry) <= day => Money(transfer.amount)
    else => 0
  }
}

pub spec fn is_over(schedule: Schedule, cycle: Int, day: Day) -> Bool {
  schedule.has_cycle(cycle) and schedule.end_of(cycle) < day
}

// Adds up the holding payments that came when their cycles were over, on or before `day`.
pub spec fn paid_too_late(history: [Entry], terms: Terms, day: Day) -> Money {
  history.sum(entry => part_too_late(entry, history, terms, day))
}

pub spec fn part_too_late(entry: Entry, history: [Entry], terms: Terms, day: Day) -> Money {
  match entry.event.value {
    :holding_payment(payment)
      if payment.performer == terms.performer
        and day_of(entry) <= day
        and is_over(schedule_on(history, terms, day_of(entry)), payment.cycle, day_of(entry)) =>
          Money(payment.amount)
    else => 0
  }
}

pub spec fn is_transfer_of(entry: Entry, terms: Terms) -> Bool {
  entry.event.value is :transfer(transfer) and transfer.performer == terms.performer
}

// Adds up one day's transfers. They draw on the unapplied money together, so they need no order.
pub spec fn transferred_on(history: [Entry], performer: Text, day: Day) -> Money {
  claim result >= 0

  history.sum(entry => match entry.event.value {
    :transfer(transfer) if transfer.performer == performer and day_of(entry) == day =>
      Money(transfer.amount)
    else => 0
  })
}

const first_of_all_days = -719_528  // January 1 of the year 0

// Returns the late money that there is for this day's transfers to take.
pub spec fn late_on(history: [Entry], terms: Terms, day: Day) -> Money {
  decreases (day - first_of_all_days, 1)

  max(paid_too_late(history, terms, day) - late_moved_before(history, terms, day), 0)
}

// Adds up the late money that transfers have taken, on or before `day`. They take it first.
pub spec fn late_moved(history: [Entry], terms: Terms, day: Day) -> Money {
  decreases (day - first_of_all_days, 2)

  late_moved_before(history, terms, day)
    + min(transferred_on(history, terms.performer, day), late_on(history, terms, day))
}

pub spec fn late_moved_before(history: [Entry], terms: Terms, day: Day) -> Money {
  decreases (day - first_of_all_days, 0)

  if day == first_of_all_days { 0 } else { late_moved(history, terms, day - 1) }
}

// Returns what a cycle has beyond its fee, for this day's transfers to take.
pub spec fn excess_on(history: [Entry], terms: Terms, cycle: Int, day: Day) -> Money {
  decreases (day - first_of_all_days, 1, 0)

  claim result >= 0

  held = paid_in_time(history, terms, cycle, day) - moved_before(history, terms, cycle, day)
  max(held - fee_of(history, terms, cycle, day), 0)
}

// Adds up what they take before they come to this cycle: late money, and earlier cycles' excess.
pub spec fn unapplied_before(history: [Entry], terms: Terms, cycle: Int, day: Day) -> Money {
  decreases (day - first_of_all_days, 2, max(cycle, 0))

  claim result >= 0

  if cycle <= 1 { return late_on(history, terms, day) }
  unapplied_before(history, terms, cycle - 1, day) + excess_on(history, terms, cycle - 1, day)
}

// Adds up what transfers have taken from a cycle, on or before `day`.
pub spec fn moved_from(history: [Entry], terms: Terms, cycle: Int, day: Day) -> Money {
  decreases (day - first_of_all_days, 3, 0)

  claim result >= 0

  wanted =
    transferred_on(history, terms.performer, day) - unapplied_before(history, terms, cycle, day)
  moved_before(history, terms, cycle, day)
    + min(max(wanted, 0), excess_on(history, terms, cycle, day))
}

pub spec fn moved_before(history: [Entry], terms: Terms, cycle: Int, day: Day) -> Money {
  decreases (day - first_of_all_days, 0, 0)

  claim result >= 0

  if day == first_of_all_days { 0 } else { moved_from(history, terms, cycle, day - 1) }
}

// Returns what a cycle has toward its fee once this day's entries are in.
pub spec fn kept_for(history: [Entry], terms: Terms, cycle: Int, day: Day) -> Money {
  paid_in_time(history, terms, cycle, day) - moved_from(history, terms, cycle, day)
}

pub spec fn holding_payments(history: [Entry], performer: Text, day: Day) -> Money {
  history.sum(entry => match entry.event.value {
    :holding_payment(payment) if payment.performer == performer and day_of(entry) <= day =>
      Money(payment.amount)
    else => 0
  })
}

pub spec fn use_payments(history: [Entry], performer: Text, day: Day) -> Money {
  history.sum(entry => match entry.event.value {
    :use_payment(payment) if payment.performer == performer and day_of(entry) <= day =>
      Money(payment.amount)
    else => 0
  })
}

// Says whether a consent of theirs is dated from `first` to `last`.
pub spec fn has_consented(history: [Entry], performer: Text, first: Day, last: Day) -> Bool {
  any entry in history {
    entry.event.value is :consent(consent)
      and consent.performer == performer
      and first <= day_of(entry) <= last
  }
}

// Says whether `day` is a deadline, and it ended without the whole fee.
pub spec fn misses_deadline(history: [Entry], terms: Terms, day: Day) -> Bool {
  schedule = schedule_on(history, terms, day)
  if not schedule.covers(day) { return false }
  cycle = schedule.cycle_on(day)
  day == schedule.deadline_of(cycle)
    and kept_for(history, terms, cycle, day) < fee_on(history, terms, day)
}

// Says whether they've consented since their release and any late extension, and during the cycle
// that `day` is in.
pub spec fn consent_counts(history: [Entry], terms: Terms, release: Day, day: Day) -> Bool {
  schedule = schedule_on(history, terms, day)
  if not schedule.covers(day) { return false }
  since = max(release, late_extension(history, terms, day) else release)
  has_consented(
    history,
    terms.performer,
    max(since, schedule.start_of(schedule.cycle_on(day))),
    day,
  )
}

pub spec fn is_rebound(history: [Entry], terms: Terms, release: Day, day: Day) -> Bool {
  consent_counts(history, terms, release, day)
    and kept_for(history, terms, schedule_on(history, terms, day).cycle_on(day), day)
      >= fee_on(history, terms, day)
}

// Returns the day of their release, if they're released once this day's entries are in.
pub spec fn released_on(history: [Entry], terms: Terms, day: Day) -> Day? {
  decreases max(day - terms.schedule.first_day, 0)

  claim if result is some(release) { terms.schedule.first_day < release <= day }

  if day <= terms.schedule.first_day { return none }
  var release = released_on(history, terms, day - 1)
  if release is none and misses_deadline(history, terms, day - 1) { release = day }
  if release is none and is_extended_late(history, terms, day) {
    release = last_day(history, terms, day - 1) + 1
  }

  if release is some(since) and is_rebound(history, terms, since, day) { none } else { release }
}

// Says whether a performer's contract has begun and not ended, and they aren't released.
pub spec fn is_under_contract(file: Dossier, performer: Text, day: Day) -> Bool {
  any contract in file.contracts {
    contract.performer == performer
      and contract.starts.day_number() <= day <= last_day(file.history, terms_of(contract), day)
      and released_on(file.history, terms_of(contract), day) is none
  }
}
