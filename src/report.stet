// Everything there is to say about a commercial on one date, as plain data.
import json { Json }
import time { Date }
import ./account { Account, Standing }
import ./commercial { Breach, Commercial }
import ./dossier { Dossier }
import ./money { Money }
import ./schedule { Day, date_of }
import ./upkeep { Fee, Quote }

pub data Report is Json {
  title: Text,
  date: Date,
  edits: List<VersionRow>,
  cost_of_all: Money,
  // The fees that make up that cost, or none if they weren't asked for.
  due: List<DueRow>? = none,
  // The other fees, one for each performer who has none in that list. No cost includes them.
  other_due: List<DueRow>? = none,
  performers: List<PerformerRow>,
  breaches: List<Breach>,
  // The number of entries that weren't counted, because they're dated after this report.
  later_entries: Int,
}

pub data VersionRow {
  name: Text,
  is_usable: Bool,
  bound: List<Text>,
  not_bound: List<Text>,
  upkeep: Quote?,
}

// The JSON of a listed fee begins with its deadline and names its edits, unlike that of a quote's.
pub data DueRow { due: Date, performer: Text, cycle: Int, amount: Money, edits: List<Text> }

pub data PerformerRow {
  name: Text,
  standing: Standing,
  starts: Date,
  ends: Date,
  current_cycle: Int?,
  released_on: Date?,
  to_rebind: Rebinding?,
  holding_fees_paid: Money,
  unapplied: Money,
  use_fees: Money,
  credit: Money,
  use_fees_paid: Money,
  use_fees_owed: Money,
  // These are the cycles that have had a payment, a transfer or an airing.
  cycles: List<CycleRow>,
  // This is none if they've had no new rates.
  rates: List<RateRow>? = none,
}

// What's still needed to bind a released performer again during the current cycle.
pub data Rebinding { needs_consent: Bool, cycle: Int, amount: Money, cycle_ends: Date }

pub data CycleRow {
  cycle: Int,
  starts: Date,
  ends: Date,
  holding_paid: Money,
  use_fees: Money,
  credit: Money,
}

pub data RateRow { from: Date, holding_fee: Money, use_fee: Money }

// Quotes run through `horizon`, if that's given. `lists_fees` is as in upkeep.quote, and
// `lists_due` adds upkeep.fees_due and upkeep.other_fees_due.
pub fn Report.of(
  file: Dossier,
  date: Date,
  horizon: Date? = none,
  lists_fees: Bool = true,
  lists_due: Bool = false,
) -> Report {
  require horizon is not some(last) or last >= date

  // It has a row for each version and each performer, in order, and those say what the fold does.
  claim succeeds == (file.as_of(date) succeeds)
  claim if succeeds {
    file.as_of(date) returns ad
      and result.date == date
      and result.describes(ad, horizon, lists_fees)
      and result.cost_of_all == upkeep.cost_of_all(ad, horizon)
      and if lists_due {
        result.due is some(due)
          and are_rows_of(due, upkeep.fees_due(ad, horizon))
          and result.other_due is some(others)
          and are_rows_of(others, upkeep.other_fees_due(ad, horizon))
      } else {
        result.due is none and result.other_due is none
      }
  }

  ad = file.as_of(date)
  Report {
    title: file.title,
    date,
    edits: ad.casts.map((name, _) => version_row(ad, name, horizon, lists_fees)),
    cost_of_all: upkeep.cost_of_all(ad, horizon),
    due: if lists_due { due_rows(upkeep.fees_due(ad, horizon)) } else { none },
    other_due: if lists_due { due_rows(upkeep.other_fees_due(ad, horizon)) } else { none },
    performers: ad.accounts.map((name, account) => performer_row(name, account)),
    breaches: ad.breaches,
    later_entries: file.history.count(entry => entry.date > date),
  }
}

pub spec fn Report.describes(self, ad: Commercial, horizon: Date?, lists_fees: Bool) -> Bool {
  @edits.size == ad.casts.size
    and (every at, version in ad.casts.entry_list() {
      @edits[at].name == version.key and @edits[at].describes(ad, horizon, lists_fees)
    })
    and @performers.size == ad.accounts.size
    and (every at, performer in ad.accounts.entry_list() {
      @performers[at].name == performer.key and @performers[at].describes(performer.value)
    })
    and @breaches == ad.breaches
}

pub spec fn VersionRow.describes(self, ad: Commercial, horizon: Date?, lists_fees: Bool) -> Bool {
  cast = ad.casts.get(@name) else return false
  @is_usable == (every name in cast { ad.is_bound(name) })
    and @bound == cast.filter(name => ad.is_bound(name))
    and @not_bound == cast.filter(name => not ad.is_bound(name))
    and (@upkeep is not none) == @is_usable
    and @upkeep == upkeep.quote(ad, @name, horizon, lists_fees)
}

pub spec fn are_rows_of(rows: [DueRow], fees: [Fee]) -> Bool {
  rows.size == fees.size and every at, row in rows { row.describes(fees[at]) }
}

pub spec fn DueRow.describes(self, fee: Fee) -> Bool {
  @due == fee.due
    and @performer == fee.performer
    and @cycle == fee.cycle
    and @amount == fee.amount
    and @edits == fee.edits
}

pub spec fn PerformerRow.describes(self, account: Account) -> Bool {
  @standing == account.standing()
    and @released_on?.day_number() == account.released_on
    and @holding_fees_paid == account.received()
    and @unapplied == account.unapplied()
    and @use_fees == account.charged()
    and @credit == account.credit()
    and @use_fees_paid == account.use_fees_paid
    and @use_fees_owed == @use_fees - @credit - @use_fees_paid
}

fn version_row(ad: Commercial, name: Str, horizon: Date?, lists_fees: Bool) -> VersionRow {
  claim result.name == name and result.describes(ad, horizon, lists_fees)

  VersionRow {
    name,
    is_usable: ad.is_usable(name),
    bound: ad.casts[name].filter(performer => ad.is_bound(performer)),
    not_bound: ad.casts[name].filter(performer => not ad.is_bound(performer)),
    upkeep: upkeep.quote(ad, name, horizon, lists_fees),
  }
}

fn due_rows(take fees: List<Fee>) -> List<DueRow> {
  claim are_rows_of(result, old fees)

  var rows = List<DueRow>()
  rows.reserve(fees.size)
  for fee in take fees {
    Fee { performer, cycle, due, amount, edits } = take fee
    rows.push(DueRow { due, performer, cycle, amount, edits })
  }

  rows
}

fn performer_row(name: Str, account: Account) -> PerformerRow {
  claim result.name == name and result.describes(account)

  PerformerRow {
    name,
    standing: account.standing(),
    starts: date_of(account.schedule.first_day),
    ends: date_of(account.schedule.last_day),
    current_cycle: account.current_cycle(),
    released_on: account.released_on.map(day => date_of(day)),
    to_rebind: rebinding(account),
    holding_fees_paid: account.holding_fees_paid(),
    unapplied: account.unapplied(),
    use_fees: account.use_fees(),
    credit: account.credit(),
    use_fees_paid: account.use_fees_paid,
    use_fees_owed: account.use_fees_owed(),
    cycles: account.tallies.keys().sorted().map(cycle => cycle_row(account, cycle)),
    rates: rate_rows(account),
  }
}

fn rebinding(account: Account) -> Rebinding? {
  if account.standing() != :released { return none }
  cycle = account.schedule.cycle_on(account.today)
  Rebinding {
    needs_consent: not account.has_consent(),
    cycle,
    amount: account.owed_for(cycle),
    cycle_ends: date_of(account.schedule.end_of(cycle)),
  }
}

fn cycle_row(account: Account, cycle: Int) -> CycleRow {
  tally = account.tally(cycle)
  CycleRow {
    cycle,
    starts: date_of(account.schedule.start_of(cycle)),
    ends: date_of(account.schedule.end_of(cycle)),
    holding_paid: account.paid_for(cycle),
    use_fees: tally.use_fees,
    credit: tally.credit(account.fee_for(cycle)),
  }
}

// There's a row for the contract's first day, and for each later day on which either rate changes.
fn rate_rows(account: Account) -> List<RateRow>? {
  steps = account.holding_rate.steps + account.use_rate.steps
  if steps.is_empty() { return none }
  starts = account.schedule.first_day
  days = [starts] + steps.map(step => step.from).filter(day => day > starts).sorted()
  var rows = days.map(day => rate_row(account, day))
  rows.dedup_by(row => (row.holding_fee, row.use_fee))
  rows
}

fn rate_row(account: Account, day: Day) -> RateRow {
  RateRow {
    from: date_of(day),
    holding_fee: account.holding_rate.on(day),
    use_fee: account.use_rate.on(day),
  }
}
