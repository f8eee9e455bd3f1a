// Proves that paying a quote on time keeps its version usable. That's a rule about several calls in
// a row, so the functions here make the real calls, and their claims cover every way of making
// them. Nothing in the command uses them.
import time { Date }
import ../account { Account }
import ../commercial { Commercial }
import ../events { Event, HoldingPayment, Rates }
import ../money { Amount }
import ../upkeep { Fee, Quote }

// What a team might do next. `pay` picks one of the quoted fees that are left, by its position.
pub type Step = pay(position: Int) | wait_until(Date) | record(Event)

// Gets a quote, takes these steps, and says whether the version is still usable. It skips only a
// step that the quote doesn't cover: a recut of that version, a raise for a cycle that it quotes,
// or a wait past the quote's end or past the deadline of a quoted fee that it hasn't paid.
pub fn follow_quote(edit ad: Commercial, version: Str, horizon: Date?, steps: [Step]) -> Bool {
  require horizon is not some(date) or date.day_number() >= ad.today

  // Paying what's quoted, on time, keeps a version usable for as long as the quote says. The fees
  // may be paid in any order, and whatever else is recorded meanwhile.
  claim result == (old ad).is_usable(version)

  offer = upkeep.quote(ad, version, horizon) else return false
  through = last_day_of(offer)
  fees = offer.fees else panic("a quote lists its fees by default")
  prove every name in ad.casts[version] { keeps(fees, name, ad.accounts[name], through) } by {
    // These steps make the search shorter and steadier.
    spec account = ad.accounts[name]
    prove upkeep.lists_all(fees, name, account, through)
    prove every fee in fees { fee.performer != name or fee.is_owed_to(account, through) }
    prove every cycle: Int {
      if account.misses(cycle, through) { upkeep.needs_fee(account, cycle, through) }
    }
  }

  follow(edit ad, fees, version, through, steps)
  ad.is_usable(version)
}

// Does the same, but pays the fees due for all the versions in place of this one's quote.
pub fn follow_fees_due(edit ad: Commercial, version: Str, horizon: Date?, steps: [Step]) -> Bool {
  require horizon is not some(date) or date.day_number() >= ad.today

  // Paying the fees due, on time, keeps each version usable for as long as its quote says.
  claim result == (old ad).is_usable(version)

  through = last_day_of(upkeep.quote(ad, version, horizon) else return false)
  fees = upkeep.fees_due(ad, horizon)
  prove every name in ad.casts[version] { keeps(fees, name, ad.accounts[name], through) } by {
    prove upkeep.is_quoted_until(ad, ad.casts[version], horizon, through)
    prove upkeep.is_needed_until(ad, name, horizon, through)
    prove upkeep.lists_all(fees, name, ad.accounts[name], through)
  }

  follow(edit ad, fees, version, through, steps)
  ad.is_usable(version)
}

fn last_day_of(offer: Quote) -> Int {
  if offer.through is some(last) { last.day_number() } else { Int.max_value() }
}

fn follow(edit ad: Commercial, take unpaid: List<Fee>, version: Str, through: Int, steps: [Step]) {
  proved require keeps_cast(unpaid, ad, version, through)

  claim ad.is_usable(version)

  for step in steps {
    // The cast is bound, and the fees that are left are enough to keep it so.
    invariant keeps_cast(unpaid, ad, version, through)

    match step {
      :pay(position) => if 0 <= position < unpaid.size {
        pay(edit ad, edit unpaid, position, version, through)
      }
      :wait_until(date) => wait(edit ad, date, unpaid, version, through)
      :record(event) => record(edit ad, event, unpaid, version, through)
    }
  }
}

// Says whether a performer is bound, and these fees make up all that they could be released for by
// `through`.
spec fn keeps(fees: [Fee], name: Str, account: Account, through: Int) -> Bool {
  account.standing() == :bound and through <= account.schedule.last_day and every cycle: Int {
    if account.misses(cycle, through) {
      any fee in fees { makes_up(fee, name, account, cycle) }
    }
  }
}

spec fn makes_up(fee: Fee, name: Str, account: Account, cycle: Int) -> Bool {
  fee.performer == name
    and fee.cycle == cycle
    and account.schedule.has_cycle(cycle)
    and fee.due.day_number() == account.schedule.deadline_of(cycle)
    and fee.amount + account.sent_for(cycle) >= account.fee_for(cycle)
}

spec fn keeps_cast(fees: [Fee], ad: Commercial, version: Str, through: Int) -> Bool {
  ad.casts.get(version) is some(cast) and every name in cast {
    ad.accounts.get(name) is some(account) and keeps(fees, name, account, through)
  }
}

// A payment that's refused leaves its fee unpaid.
fn pay(edit ad: Commercial, edit unpaid: List<Fee>, position: Int, version: Str, through: Int) {
  proved require 0 <= position < unpaid.size and keeps_cast(unpaid, ad, version, through)

  claim keeps_cast(unpaid, ad, version, through)

  fee = unpaid[position]

  // allow(slow-guard): a name is short, and nothing ships this.
  ad.record(:holding_payment(HoldingPayment {
    performer: fee.performer,
    cycle: fee.cycle,
    amount: fee.amount,
  })) catch _ {
    return
  }

  _ = unpaid.remove(position)
  prove every name in ad.casts[version] { keeps(unpaid, name, ad.accounts[name], through) } by {
    keeps_after_payment(
      old unpaid,
      position,
      name,
      (old ad).accounts[name],
      ad.accounts[name],
      through,
    )
  }
}

proof fn keeps_after_payment(
  fees: [Fee],
  at: Int,
  name: Str,
  before: Account,
  after: Account,
  through: Int,
) {
  require 0 <= at < fees.size, keeps(fees, name, before, through)
  require if fees[at].performer == name {
    fees[at].amount >= 0 and after.follows_holding_payment(before, fees[at].cycle, fees[at].amount)
  } else {
    identical(after, before)
  }

  claim keeps(fees.without(at), name, after, through)
}

fn wait(edit ad: Commercial, date: Date, unpaid: [Fee], version: Str, through: Int) {
  proved require keeps_cast(unpaid, ad, version, through)

  claim keeps_cast(unpaid, ad, version, through)

  day = date.day_number()
  if day > through or unpaid.any(fee => fee.due.day_number() < day) { return }
  ad.advance_to(date) catch _ { return }
  prove every name in ad.casts[version] { keeps(unpaid, name, ad.accounts[name], through) } by {
    spec before = (old ad).accounts[name]
    prove every cycle: Int { not before.misses(cycle, day) }
  }
}

fn record(edit ad: Commercial, event: Event, unpaid: [Fee], version: Str, through: Int) {
  proved require keeps_cast(unpaid, ad, version, through)

  claim keeps_cast(unpaid, ad, version, through)

  if event is :version(recut) and recut.name == version { return }
  if event is :rates(rates)
      and ad.casts[version].has(rates.performer)
      and raises(rates, ad.accounts[rates.performer], through) {
    return
  }

  ad.record(event) catch _ { return }
  prove every name in ad.casts[version] { keeps(unpaid, name, ad.accounts[name], through) } by {
    spec before = (old ad).accounts[name]
    spec after = ad.accounts[name]
    prove keeps(unpaid, name, before, through)
    prove after.schedule.has_calendar_of(before.schedule)
    prove after.schedule.last_day >= before.schedule.last_day
    prove after.today == before.today and after.released_on is none
    prove keeps_its_fees(after, before)
    if event is :rates(rates) and rates.performer == name {
      prove after.follows_rates(
        before,
        rates.first_day(before.today),
        rates.holding_fee,
        rates.use_fee,
      )
    } else {
      prove identical(after.holding_rate, before.holding_rate)
    }

    keeps_unless_raised(unpaid, name, before, after, through)
  }
}

// Says whether each cycle has lost nothing, apart from an excess that a transfer took.
spec fn keeps_its_fees(after: Account, before: Account) -> Bool {
  every cycle: Int { after.sent_for(cycle) >= before.paid_for(cycle) }
}

spec fn costs_no_more(after: Account, before: Account, through: Int) -> Bool {
  every cycle in 1..=before.schedule.cycle_count() {
    start = before.schedule.start_of(cycle)
    before.schedule.deadline_of(cycle) > through
      or after.holding_rate.on(start) <= before.holding_rate.on(start)
  }
}

proof fn keeps_unless_raised(
  fees: [Fee],
  name: Str,
  before: Account,
  after: Account,
  through: Int,
) {
  require keeps(fees, name, before, through), costs_no_more(after, before, through)
  require after.schedule.has_calendar_of(before.schedule)
  require after.schedule.last_day >= before.schedule.last_day
  require after.today == before.today and after.released_on is none
  require keeps_its_fees(after, before)

  claim keeps(fees, name, after, through)
}

spec fn is_raised(account: Account, from: Int, holding_fee: Amount?, through: Int) -> Bool {
  fee = holding_fee else return false
  any cycle in 1..=account.schedule.cycle_count() {
    from <= account.schedule.start_of(cycle)
      and account.schedule.deadline_of(cycle) <= through
      and fee > account.fee_for(cycle)
  }
}

// Says whether new rates would raise the holding fee of a cycle that's due by `through`.
fn raises(rates: Rates, account: Account, through: Int) -> Bool {
  claim result == is_raised(account, rates.first_day(account.today), rates.holding_fee, through)

  fee = rates.holding_fee else return false
  from = rates.first_day(account.today)
  for cycle in 1..account.schedule.cycle_count() + 1 {
    if from <= account.schedule.start_of(cycle)
        and account.schedule.deadline_of(cycle) <= through
        and fee > account.fee_for(cycle) {
      return true
    }
  }

  false
}
