// What it would cost to keep versions usable. Use fees aren't part of that, since they depend on
// how often a version airs.
part proving/fee_lists, proving/lemmas/upkeep

import json { Json }
import time { Date }
import ./account { Account }
import ./commercial { Commercial, can_cast }
import ./money { Money }
import ./schedule { Day, date_of }

// What is still to be paid of one holding fee.
pub data Fee {
  performer: Text,
  cycle: Int,
  due: Date,
  amount: Money,
  // Only fees_due and other_fees_due name versions, since a quote is for just one.
  edits: List<Text> = [],
}

pub Fee is Json { skip edits }

// The dates are none for a version with nobody in it, which never runs out and costs nothing.
pub data Quote {
  // The last day on which it's usable if nothing more is paid.
  runs_until: Date?,
  // The last day on which it's usable whatever is paid, which is when its first contract ends.
  expires: Date?,
  // The day that the fees keep it usable through.
  through: Date?,
  // These are in the order that they fall due, or are none if they weren't asked for.
  fees: List<Fee>?,
  cost: Money,
}

// Quotes for keeping a version until it expires, or until `horizon` if that's sooner. Returns none
// if it isn't usable now, since then money alone can't keep it. A contract with no end has tens
// of thousands of fees, so turn `lists_fees` off if their cost is all that you need.
pub fn quote(
  ad: Commercial,
  version: Str,
  horizon: Date? = none,
  lists_fees: Bool = true,
) -> Quote? {
  require horizon is not some(date) or date.day_number() >= ad.today

  claim (result is not none) == ad.is_usable(version)

  // It expires with the first of its cast's contracts, and is quoted until then or the horizon.
  claim if result is some(offer) {
    if ad.casts[version].is_empty() {
      offer.runs_until is none
        and offer.expires is none
        and offer.through is none
        and offer.cost == 0
        and (offer.fees is not some(fees) or fees.is_empty())
    } else {
      offer.expires is some(expiry)
        and offer.through is some(last)
        and (every name in ad.casts[version] {
          expiry.day_number() <= ad.accounts[name].schedule.last_day
        })
        and (any name in ad.casts[version] {
          expiry.day_number() == ad.accounts[name].schedule.last_day
        })
        and last.day_number() == min(expiry.day_number(), (horizon else expiry).day_number())
    }
  }

  // It lists every fee that its cast needs by then, once each, and no other.
  claim if result is some(offer) { (offer.fees is not none) == lists_fees }
  claim if result is some(offer) and offer.through is some(last) and offer.fees is some(fees) {
    is_bill(fees, ad, ad.casts[version], last.day_number())
  }

  // Nobody is asked for a fee that they could leave unpaid until the quote has run out.
  claim if result is some(offer) and offer.through is some(last) and offer.fees is some(fees) {
    every fee in fees { fee.due.day_number() <= last.day_number() }
  }

  // Its cost is the sum of those fees, whether or not it lists them.
  claim if result is some(offer) and offer.fees is some(fees) {
    offer.cost == fees.sum(fee => fee.amount)
  }

  claim if result is some(offer) and offer.through is some(last) {
    offer.cost == ad.casts[version].sum(name => unpaid_by(ad.accounts[name], last.day_number()))
  }

  // With nothing more paid, everyone lasts until `runs_until`, and someone lasts no longer.
  claim if result is some(offer) and not ad.casts[version].is_empty() {
    offer.runs_until is some(last)
      and (every name in ad.casts[version] { lasts_unpaid(ad.accounts[name], last.day_number()) })
      and any name in ad.casts[version] {
        not lasts_unpaid(ad.accounts[name], last.day_number() + 1)
      }
  }

  if not ad.is_usable(version) { return none }
  cast = ad.casts[version]
  if cast.is_empty() {
    fees: List<Fee>? = if lists_fees { [] } else { none }
    return Quote { runs_until: none, expires: none, through: none, fees, cost: 0 }
  }

  through = last_day_quoted(ad, cast, horizon)
  needs = cast.map(name => Need { performer: name, account: ad.accounts[name], through })
  Quote {
    runs_until: date_of(last_day_running(ad, cast)),
    expires: date_of(last_day_quoted(ad, cast, none)),
    through: date_of(through),
    fees: if lists_fees { bill(needs) } else { none },
    cost: cost_of(needs),
  }
}

// Returns the cost of keeping every usable version for as long as its own quote does. A fee that
// several versions need is counted once.
pub fn cost_of_all(ad: Commercial, horizon: Date? = none) -> Money {
  require horizon is not some(date) or date.day_number() >= ad.today

  cost_of(needs_of_all(ad, quoted_roles(ad, horizon)))
}

// Lists the fees that make up that cost, by deadline and then in the contracts' order. Each names
// the versions whose quotes need it.
pub fn fees_due(ad: Commercial, horizon: Date? = none) -> List<Fee> {
  require horizon is not some(date) or date.day_number() >= ad.today

  // It lists every fee that any version's quote needs, once each, and no other.
  claim is_bill_of_all(result, ad, horizon)

  // They add up to the cost of keeping them all.
  claim result.sum(fee => fee.amount) == cost_of_all(ad, horizon)

  roles = quoted_roles(ad, horizon)
  var fees = bill(needs_of_all(ad, roles))
  for edit fee in fees {
    day = fee.due.day_number()
    fee.edits =
      roles[fee.performer].filter(role => day <= role.through).map(role => Text(role.version))
  }

  fees
}

// Lists the other fees: the next fee of each performer who is bound or yet to start, but has none
// among the fees due, unless it's due after `horizon`. They're in the same order, and no cost
// includes them. Each names all the versions that its performer is in.
pub fn other_fees_due(ad: Commercial, horizon: Date? = none) -> List<Fee> {
  require horizon is not some(date) or date.day_number() >= ad.today

  claim are_other_fees(result, ad, horizon)

  roles = quoted_roles(ad, horizon)
  versions = by_performer(ad, (version, _) => some(Text(version)))
  var fees = List<Fee>()
  for name, account in ad.accounts {
    invariant has_no_repeats(fees)
    invariant every fee in fees { not _rest.has(fee.performer) and fee.is_other(ad, horizon) }
    invariant every other, _ in ad.accounts {
      _rest.has(other) or lists_other_fee(fees, ad, other, horizon)
    }

    fee = next_fee(name, account) else continue
    day = fee.due.day_number()
    is_quoted = last_day_needed(roles, name) is some(through) and day <= through
    is_too_late = horizon is some(date) and day > date.day_number()
    if is_quoted or is_too_late { continue }
    fees.push(Fee { ..fee, edits: versions.get(name) else [] })
  }

  sort_by_deadline(edit fees)
  fees
}

// Returns what's missing from the first unpaid cycle of a performer who is bound or yet to start.
fn next_fee(performer: Str, account: Account) -> Fee? {
  claim every cycle: Int { is_next_to_pay(account, cycle) == (result?.cycle == cycle) }
  claim if result is some(fee) {
    fee.performer == performer and fee.is_owed_to(account, fee.due.day_number())
  }

  if account.standing() is :released | :ended { return none }
  cycle = try account.first_unpaid_cycle(account.schedule.last_day)
  due = date_of(account.schedule.deadline_of(cycle))
  Fee { performer, cycle, due, amount: account.owed_for(cycle) }
}

// A usable version that a performer is in, and the last day of its quote.
data Role { version: Str, through: Day }

// Lists each performer's roles, in the versions' order.
fn quoted_roles(ad: Commercial, horizon: Date?) -> Map<Str, List<Role>> {
  claim are_quoted_roles(result, ad, horizon)

  roles = by_performer(ad, (version, cast) => role_in(ad, version, cast, horizon))
  prove every version, cast in ad.casts {
    every name in cast {
      every day: Int {
        if is_quoted_until(ad, cast, horizon, day) { reaches(roles, name, day) }
      }
    }
  } by {
    prove role_in(ad, version, cast, horizon) is not some(role) or has_item(roles, name, role)
  }

  roles
}

// Returns none if the version has no quote, or has nobody in it.
fn role_in(ad: Commercial, version: Str, cast: [Text], horizon: Date?) -> Role? {
  claim cast.is_empty() or every day: Int {
    is_quoted_until(ad, cast, horizon, day) == (result is some(role) and day <= role.through)
  }

  if cast.is_empty() or not cast.all(name => ad.is_bound(name)) { return none }
  Role { version, through: last_day_quoted(ad, cast, horizon) }
}

// Gives each performer an item for each version that they're in, unless `item_for` has none for it.
fn by_performer<T: Copy + Equal>(
  ad: Commercial,
  item_for: pure fn(Str, [Text]) -> T?,
) -> Map<Str, List<T>> {
  claim every name: Text {
    every item: T {
      has_item(result, name, item)
        == any version, cast in ad.casts { cast.has(name) and item_for(version, cast) == item }
    }
  }

  var items = Map<Str, List<T>>()
  for version, cast in ad.casts {
    invariant every name: Text {
      every item: T {
        has_item(items, name, item) == any other, theirs in ad.casts {
          not _rest.has(other) and theirs.has(name) and item_for(other, theirs) == item
        }
      }
    }

    given = item_for(version, cast) else continue
    spec before = items
    for at, performer in cast {
      invariant every name: Text {
        every item: T {
          has_item(items, name, item)
            == (has_item(before, name, item) or (cast[..at].has(name) and item == given))
        }
      }

      items.get_or_insert(performer, []).push(given)
    }
  }

  items
}

fn last_day_needed(roles: Map<Str, List<Role>>, performer: Str) -> Day? {
  claim every day: Int {
    reaches(roles, performer, day) == (result is some(last) and day <= last)
  }

  theirs = try roles.get(performer)
  theirs.max_by(role => role.through)?.through
}

// A performer who has to be kept, and the last day that they're needed for.
data Need { performer: Str, account: read Account, through: Day }

// Lists everyone whom a quote needs, in the contracts' order.
fn needs_of_all(ad: Commercial, roles: Map<Str, List<Role>>) -> List<Need> {
  claim are_needs_of_all(result, ad, roles)

  var needs = List<Need>()
  for name, account in ad.accounts {
    invariant has_each_once(needs)
    invariant every need in needs { not _rest.has(need.performer) and need.is_quoted(ad, roles) }
    invariant every other, _ in ad.accounts {
      _rest.has(other) or keeps_long_enough(needs, roles, other)
    }

    if last_day_needed(roles, name) is some(through) {
      needs.push(Need { performer: name, account, through })
    }
  }

  needs
}

// Adds up what `bill` would list.
fn cost_of(needs: [Need]) -> Money {
  claim result == unpaid_for(needs)

  needs.sum(need => cost_through(need.account, need.through))
}

// Lists the fees that these performers need, by deadline and then in their own order.
fn bill(needs: [Need]) -> List<Fee> {
  proved require has_each_once(needs)

  claim is_bill_for(result, needs)
  claim result.sum(fee => fee.amount) == unpaid_for(needs)

  var fees = List<Fee>()
  for at, need in needs {
    invariant is_bill_for(fees, needs[..at])
    invariant fees.sum(fee => fee.amount) == unpaid_for(needs[..at])

    theirs = fees_through(need.performer, need.account, need.through)
    proof bills_join(fees, theirs, needs, at)
    fees.append(theirs)
  }

  sort_by_deadline(edit fees)
  fees
}

// This is stable, so a day's fees stay in the order that they came in.
fn sort_by_deadline(edit fees: List<Fee>) {
  claim is_permutation(fees, old fees)
  claim if has_no_repeats(old fees) { has_no_repeats(fees) }

  fees.sort_by(fee => fee.due)
}

// Adds up what fees_through would list. It visits only the rate's steps and the cycles that have
// had a payment or an airing, so a long contract takes no longer than a short one.
fn cost_through(account: Account, day: Day) -> Money {
  claim result == unpaid_by(account, day)

  first = account.first_open_cycle()
  last = account.schedule.cycles_due_by(day)
  paid = account.tallies.entry_list().sum(entry => {
    Money(if first <= entry.key <= last { account.paid_for(entry.key) } else { 0 })
  })

  proof unpaid_is_fees_less_payments(account, first, last)
  account.fees_of_cycles(first, last) - paid
}

// Lists what's unpaid for each cycle from the current one to the last that's due by `day`.
fn fees_through(performer: Str, account: Account, day: Day) -> List<Fee> {
  // Nothing is quoted that has been paid, or for a cycle that's over or isn't needed.
  claim every fee in result { fee.performer == performer and fee.is_owed_to(account, day) }

  // No fee that could get the performer released by that day is left out.
  claim lists_all(result, performer, account, day) and has_no_repeats(result)
  claim result.sum(fee => fee.amount) == unpaid_by(account, day)

  first = account.first_open_cycle()
  last = account.schedule.cycles_due_by(day)
  var fees = List<Fee>(), next = first
  while account.first_unpaid_in(next, last) is some(cycle) {
    invariant first <= next and (next <= last + 1 or fees.is_empty())
    invariant every other: Int {
      if other < next and needs_fee(account, other, day) {
        any fee in fees { fee.cycle == other }
      }
    }

    invariant every fee in fees {
      fee.cycle < next and fee.performer == performer and fee.is_owed_to(account, day)
    }

    invariant fees.sum(fee => fee.amount) == unpaid_in(account, first, next - 1)

    proof paid_cycles_add_nothing(account, first, next, cycle - 1)
    due = date_of(account.schedule.deadline_of(cycle))
    fees.push(Fee { performer, cycle, due, amount: account.owed_for(cycle) })
    next = cycle + 1
  }

  proof paid_cycles_add_nothing(account, first, next, last)
  fees
}

fn last_day_quoted(ad: Commercial, cast: [Text], horizon: Date?) -> Day {
  expiry = earliest(ad, cast, account => account.schedule.last_day)
  if horizon is some(date) { min(expiry, date.day_number()) } else { expiry }
}

// Returns the last day on which a bound cast all stay bound if they're paid nothing more.
fn last_day_running(ad: Commercial, cast: [Text]) -> Day {
  proved require every name in cast { ad.is_bound(name) }

  claim every name in cast { lasts_unpaid(ad.accounts[name], result) }
  claim any name in cast { not lasts_unpaid(ad.accounts[name], result + 1) }

  earliest(ad, cast, last_day_paid_for)
}

// Returns the last day on which a bound performer stays bound if they're paid nothing more.
fn last_day_paid_for(account: Account) -> Day {
  claim if account.standing() == :bound {
    lasts_unpaid(account, result) and not lasts_unpaid(account, result + 1)
  }

  cycle =
    account.first_unpaid_cycle(account.schedule.last_day) else return account.schedule.last_day
  account.schedule.deadline_of(cycle)
}

fn earliest(ad: Commercial, cast: [Text], day_of: fn(Account) -> Day) -> Day {
  cast.map(name => day_of(ad.accounts[name])).min() else panic("the cast isn't empty")
}
