// What it would cost to keep versions usable. Use fees aren't part of that, since they depend on
// how often a version airs.
import time { Date }
import ./account { Account }
import ./commercial { Commercial }
import ./money { Money }
import ./schedule { Day }

// What is still to be paid of one holding fee.
pub data Fee { performer: Text, cycle: Int, due: Date, amount: Money }

// The dates are none for a version with nobody in it, which never runs out and costs nothing.
pub data Quote {
  // The last day on which it's usable if nothing more is paid.
  runs_until: Date?,
  // The last day on which it's usable whatever is paid, which is when its first contract ends.
  expires: Date?,
  // The day that the fees keep it usable through.
  through: Date?,
  // These are in the order that they fall due.
  fees: List<Fee>,
  cost: Money,
}

// Quotes for keeping a version until it expires, or until `horizon` if that's sooner. Returns none
// if it isn't usable now, since then money alone can't keep it.
pub fn quote(ad: Commercial, version: Str, horizon: Date? = none) -> Quote? {
  require horizon is not some(date) or date.day_number() >= ad.today

  claim (result is not none) == ad.is_usable(version)

  if not ad.is_usable(version) { return none }
  cast = ad.casts[version]
  if cast.is_empty() {
    return Quote { runs_until: none, expires: none, through: none, fees: [], cost: 0 }
  }

  through = last_day_quoted(ad, cast, horizon)
  fees = cast.flat_map(name => fees_through(name, ad.accounts[name], through))
  Quote {
    runs_until: Date.from_day_number(earliest(ad, cast, last_day_paid_for)),
    expires: Date.from_day_number(last_day_quoted(ad, cast, none)),
    through: Date.from_day_number(through),
    fees: fees.sorted_by(fee => fee.due),
    cost: fees.sum(fee => fee.amount),
  }
}

// Returns the cost of keeping every usable version for as long as its own quote does. A fee that
// several versions need is counted once.
pub fn cost_of_all(ad: Commercial, horizon: Date? = none) -> Money {
  require horizon is not some(date) or date.day_number() >= ad.today

  var needed_through = Map<Text, Day>()
  for version, cast in ad.casts {
    if cast.is_empty() or not ad.is_usable(version) { continue }
    through = last_day_quoted(ad, cast, horizon)
    for name in cast {
      needed_through[name] = max(through, needed_through.get(name) else through)
    }
  }

  needed_through
    .map((name, day) => fees_through(name, ad.accounts[name], day).sum(fee => fee.amount))
    .sum()
}

// Lists what's unpaid for each cycle from the current one to the one that `day` is in.
fn fees_through(performer: Str, account: Account, day: Day) -> List<Fee> {
  // No fee that could get the performer released by that day is left out.
  claim every cycle: Int {
    if account.misses(cycle, day) {
      any fee in result { fee.cycle == cycle }
    }
  }

  // Nothing is quoted that has been paid, or for a cycle that's over or isn't needed.
  claim every fee in result {
    account.schedule.has_cycle(fee.cycle)
      and account.today <= account.schedule.end_of(fee.cycle)
      and account.schedule.start_of(fee.cycle) <= day
      and fee.amount > 0
      and fee.amount + account.paid_for(fee.cycle) == account.holding_fee
  }

  terms = account.schedule
  var fees = List<Fee>()
  for cycle in terms.cycles_ended_before(account.today) + 1..terms.cycles_started_by(day) + 1 {
    amount = account.owed_for(cycle)
    due = Date.from_day_number(terms.deadline_of(cycle))
    if amount > 0 { fees.push(Fee { performer, cycle, due, amount }) }
  }

  fees
}

fn last_day_quoted(ad: Commercial, cast: [Text], horizon: Date?) -> Day {
  expiry = earliest(ad, cast, account => account.schedule.last_day)
  if horizon is some(date) { min(expiry, date.day_number()) } else { expiry }
}

// Returns the last day on which a bound performer stays bound if they're paid nothing more.
fn last_day_paid_for(account: Account) -> Day {
  cycle =
    account.first_unpaid_cycle(account.schedule.last_day) else return account.schedule.last_day
  account.schedule.deadline_of(cycle)
}

fn earliest(ad: Commercial, cast: [Text], day_of: fn(Account) -> Day) -> Day {
  cast.map(name => day_of(ad.accounts[name])).min() else panic("the cast isn't empty")
}
