// A commercial's performers and versions as of one day. Sign contracts, and then record events and
// advance the date in the order that things happened.
import json { Json }
import time { Date }
import ./account { Account }
import ./events { Airing, Contract, Event, Extension, Rates, Transfer, Version }
import ./money { Money, max_money }
import ./schedule { Day, Schedule, date_of }
import ./spellings { Spellings, look_alike }

pub type Commercial {
  pub readonly today: Day,
  // These are keyed by the names of the performers and of the versions.
  pub readonly accounts: Map<Text, Account> = Map(),
  pub readonly casts: Map<Text, List<Text>> = Map(),
  pub readonly breaches: List<Breach> = [],
  // Every holding fee as it now stands, plus every use fee and payment so far. No total or quote
  // can be more than this, so it's the only sum that has to be checked for overflow.
  turnover: Money = 0,
  // The same names again, so that a look-alike is found without going through them all.
  performer_names: Spellings = Spellings(),
  version_names: Spellings = Spellings(),
}
  // No performer's cycles are left behind.
  claim every _, account in @accounts { account.today == @today }

  claim @turnover == turnover_of(@accounts)

  // Everyone in a cast has a contract, and is listed once.
  claim every _, cast in @casts { can_cast(@accounts, cast) }

  claim every name: Text { @performer_names.has(name) == @accounts.has(name) }
  claim every name: Text { @version_names.has(name) == @casts.has(name) }

  // No two performers, and no two versions, have names that look alike.
  claim every name, _ in @accounts { not @has_performer_like(name) }
  claim every name, _ in @casts { not @has_version_like(name) }

  // A version that has had a cast always has one, or it would be usable for ever and pay nobody.
  claim every method {
    every name, cast in old @casts {
      cast.is_empty() or (@casts.get(name) is some(latest) and not latest.is_empty())
    }
  }

pub spec fn Commercial.has_performer_like(self, name: Str) -> Bool {
  any other, _ in @accounts { look_alike(other, name) }
}

pub spec fn Commercial.has_version_like(self, name: Str) -> Bool {
  any other, _ in @casts { look_alike(other, name) }
}

spec fn turnover_of(accounts: Map<Text, Account>) -> Money {
  accounts.values().sum(account => account.turnover())
}

pub spec fn can_cast(accounts: Map<Text, Account>, cast: [Text]) -> Bool {
  every at, name in cast {
    accounts.has(name) and every before in 0..at { cast[before] != name }
  }
}

// An airing of a version that wasn't usable, with those in it who weren't under contract.
pub data Breach { date: Date, version: Text, performers: List<Text> }

pub Breach is Json { version as "edit" }

pub type Refusal =
  | second_contract(performer: Text)
  | look_alike(name: Text, twin: Text)
  | no_contract(performer: Text)
  | cast_twice(performer: Text)
  | cast_emptied(version: Text)
  | no_such_cycle(performer: Text, cycle: Int)
  | no_such_version(Text)
  | not_longer(performer: Text, ends: Date)
  | ends_in_the_past(Date)
  | no_new_fee
  | from_the_past(Date)
  | cycle_is_over(performer: Text, cycle: Int, ended: Date)
  | more_than_unapplied(performer: Text, unapplied: Money)
  | more_than_owed(performer: Text, cycle: Int, owed: Money)
  | in_the_past(Date)
  | too_much_money

Refusal is Shown {
  fn text(self) -> Text {
    match self {
      :second_contract(name) => "\"{name}\" already has a contract"
      :look_alike(name, twin) =>
        "\"{name}\" differs from \"{twin}\" only in {spellings.difference(name, twin)}"
      :no_contract(name) => "\"{name}\" has no contract"
      :cast_twice(name) => "\"{name}\" is in the cast twice"
      :cast_emptied(name) =>
        "the recut leaves nobody in \"{name}\", and a castless cut needs its own name"
      :no_such_cycle(name, cycle) => "the contract of \"{name}\" has no cycle {cycle}"
      :no_such_version(name) => "there's no edit \"{name}\" yet"
      :not_longer(name, ends) => "the contract of \"{name}\" already runs until {ends}"
      :ends_in_the_past(ends) => "the extension ends on {ends}, which is before its own date"
      :no_new_fee => "new rates need a holding_fee or a use_fee"
      :from_the_past(from) => "the rates start on {from}, which is before their own date"
      :cycle_is_over(name, cycle, ended) => "cycle {cycle} of \"{name}\" ended on {ended}"
      :more_than_unapplied(name, unapplied) =>
        "the transfer is more than the {unapplied} that \"{name}\" has unapplied"
      :more_than_owed(name, cycle, owed) =>
        "the transfer is more than the {owed} that cycle {cycle} of \"{name}\" still lacks"
      :in_the_past(date) => "{date} has already passed"
      :too_much_money => "the amounts are too large to add up"
    }
  }
}

pub fn Commercial.new(today: Date) -> Commercial { Commercial { today: today.day_number() } }

pub fn Commercial.date(self) -> Date { Date.from_day_number(@today) }

pub fn Commercial.is_bound(self, performer: Str) -> Bool {
  @accounts.get(performer) is some(account) and account.standing() == :bound
}

// Says whether this version may run today.
pub fn Commercial.is_usable(self, version: Str) -> Bool {
  claim result == (@casts.get(version) is some(cast) and every name in cast { @is_bound(name) })

  // Nobody goes on the air outside their contract, after a release, or with a fee overdue.
  claim if result {
    every name in @casts[version] {
      @accounts.get(name) is some(account)
        and account.schedule.first_day <= @today <= account.schedule.last_day
        and account.released_on is none
        and (@today <= account.schedule.deadline_of(account.schedule.cycle_on(@today))
          or account.paid_for(account.schedule.cycle_on(@today))
            == account.fee_for(account.schedule.cycle_on(@today)))
    }
  }

  @casts.get(version) is some(cast) and cast.all(name => @is_bound(name))
}

pub fn Commercial.sign(edit self, contract: Contract) {
  // A contract is refused only if it's their second, their name looks like another performer's, or
  // its fees are too large to add up.
  claim fails
    == ((old @accounts).has(contract.performer)
      or (old self).has_performer_like(contract.performer)
      or old @turnover + contract.holding_fee * contract.schedule().cycle_count() > max_money)
  claim if fails { identical(self, old self) }

  // It opens one account, on the contract's terms.
  claim identical(self, Commercial {
    ..old self,
    accounts: @accounts,
    turnover: @turnover,
    performer_names: @performer_names,
  })

  claim if succeeds {
    @accounts.get(contract.performer) is some(account)
      and account.is_under(contract)
      and account.is_new()
      and every name, _ in @accounts { name == contract.performer or (old @accounts).has(name) }
  }

  // A new contract can't be used to wipe out a release.
  claim every name, account in old @accounts { identical(@accounts.get(name), account) }

  if @accounts.has(contract.performer) { fail Refusal.second_contract(contract.performer) }
  check_spelling(@performer_names, contract.performer)
  schedule = contract.schedule()
  @turnover = plus(@turnover, fees_for(contract.holding_fee, schedule.cycle_count()))
  @accounts[contract.performer] = Account(schedule, contract.holding_fee, contract.use_fee, @today)
  @performer_names.add(contract.performer)
}

fn check_spelling(names: Spellings, name: Str) {
  if names.twin_of(name) is some(twin) { fail Refusal.look_alike(name, twin) }
}

// Moves every performer's cycles on to this date, and releases anyone who is left unpaid.
pub fn Commercial.advance_to(edit self, date: Date) {
  claim fails == (date.day_number() < old @today)
  claim if fails { identical(self, old self) } else { @today == date.day_number() }

  // The same time passes for everyone, and nothing else changes.
  claim identical(self, Commercial { ..old self, today: @today, accounts: @accounts })
  claim every name: Text { @accounts.has(name) == (old @accounts).has(name) }
  claim every name, before in old @accounts { @accounts[name].follows_wait(before, @today) }

  // Waiting rebinds nobody, and gives nobody's consent.
  claim every name, before in old @accounts {
    @accounts.get(name) is some(after)
      and after.consented_on == before.consented_on
      and (before.released_on is none or after.released_on == before.released_on)
  }

  day = date.day_number()
  if day < @today { fail Refusal.in_the_past(date) }
  if day == @today { return }
  for _, edit account in @accounts { account.advance_to(day) }
  @today = day
}

// Records something that happened today.
pub fn Commercial.record(edit self, event: Event) {
  // An event is refused only if it makes no sense, or its money is too large to add up.
  claim succeeds == old (@makes_sense_of(event) and @turnover + @exact_money_in(event) <= max_money)
  claim if fails { identical(self, old self) }
  claim @today == old @today
  claim every name: Text { @accounts.has(name) == (old @accounts).has(name) }

  // A payment, a transfer, a consent, an extension or new rates reach the performer that they name,
  // an airing is charged once to each of its cast, and nobody else's account is touched.
  claim if succeeds {
    every name, before in old @accounts {
      after = @accounts[name]
      match event {
        :consent(consent) if consent.performer == name => after.follows_consent(before)
        :holding_payment(payment) if payment.performer == name =>
          after.follows_holding_payment(before, payment.cycle, payment.amount)
        :transfer(transfer) if transfer.performer == name =>
          after.follows_transfer(before, transfer.cycle, transfer.amount)
        :use_payment(payment) if payment.performer == name =>
          after.follows_use_payment(before, payment.amount)
        :extension(extension) if extension.performer == name =>
          after.follows_extension(before, extension.ends.day_number())
        :rates(rates) if rates.performer == name =>
          after.follows_rates(before, rates.first_day(@today), rates.holding_fee, rates.use_fee)
        :airing(airing) if (old @casts)[airing.version].has(name) => after.follows_airing(before)
        else => identical(after, before)
      }
    }
  }

  // A transfer pays its cycle out of unapplied money alone, so no other cycle is left any shorter.
  claim if succeeds and event is :transfer(transfer) {
    before = (old @accounts)[transfer.performer]
    after = @accounts[transfer.performer]
    @turnover == old @turnover
      and after.unapplied() == before.unapplied() - transfer.amount
      and after.paid_for(transfer.cycle) == before.paid_for(transfer.cycle) + transfer.amount
      and every other: Int {
        other == transfer.cycle or after.paid_for(other) == before.paid_for(other)
      }
  }

  // A cast changes only when its own version is cut.
  claim if succeeds {
    every name: Text {
      if event is :version(version) and version.name == name {
        @casts.get(name) is some(cast) and cast == version.cast
      } else {
        @casts.get(name) == (old @casts).get(name)
      }
    }
  }

  // Unless this is their own consent, a released performer who hasn't given one stays that way.
  claim every name, before in old @accounts {
    if before.released_on is not none and not before.has_consent() {
      (event is :consent(consent) and consent.performer == name)
        or (@accounts.get(name) is some(after)
          and after.released_on == before.released_on
          and (after.consented_on == before.consented_on
            or (event is :extension(_) and after.consented_on is none)))
    }
  }

  // No event binds someone whose contract has ended, or leaves them a consent to be bound with.
  claim every name, before in old @accounts {
    if before.standing() == :ended { not @is_bound(name) and not @accounts[name].has_consent() }
  }

  // No event releases anyone who is bound.
  claim every name, before in old @accounts {
    if before.standing() == :bound { @is_bound(name) }
  }

  // Every airing of an unusable version is reported, and nothing else is.
  claim if succeeds {
    @breaches.size
      == old @breaches.size
        + Int(event is :airing(airing) and not (old self).is_usable(airing.version))
  }

  @check(event)
  turnover = plus(@turnover, @checked_money_in(event))
  match event {
    :version(version) => {
      @casts[version.name] = version.cast.map(name => Text(name))
      @version_names.add(version.name)
    }
    :consent(consent) => @accounts[consent.performer].give_consent()
    :holding_payment(payment) =>
      @accounts[payment.performer].pay_holding_fee(payment.cycle, payment.amount)
    :transfer(transfer) => @accounts[transfer.performer].transfer(transfer.cycle, transfer.amount)
    :use_payment(payment) => @accounts[payment.performer].pay_use_fees(payment.amount)
    :extension(extension) => @accounts[extension.performer].extend(extension.ends.day_number())
    :rates(rates) => @accounts[rates.performer].change_rates(
      rates.first_day(@today),
      rates.holding_fee,
      rates.use_fee,
    )
    // An airing that shouldn't have happened still did, so its cast is owed for it.
    :airing(airing) => {
      @note_any_breach(airing.version)
      charge_cast(edit @accounts, @casts[airing.version])
    }
  }

  @turnover = turnover
}

fn Commercial.note_any_breach(edit self, version: Str) {
  unbound = @casts[version].filter(name => not @is_bound(name))
  if not unbound.is_empty() {
    @breaches.push(Breach { date: @date(), version, performers: unbound })
  }
}

fn charge_cast(edit accounts: Map<Text, Account>, cast: [Text]) {
  proved require can_cast(accounts, cast)
  proved require turnover_of(accounts) + use_fees_of(accounts, cast) <= max_money

  claim turnover_of(accounts) == old (turnover_of(accounts) + use_fees_of(accounts, cast))
  claim has_charged(old accounts, accounts, cast)

  for at, name in cast {
    invariant has_charged(old accounts, accounts, cast[..at])
    invariant turnover_of(accounts)
      == turnover_of(old accounts) + use_fees_of(old accounts, cast[..at])

    prove accounts[name].use_fee() == (old accounts)[name].use_fee()
    prove use_fees_of(old accounts, cast[..at + 1])
      == use_fees_of(old accounts, cast[..at]) + accounts[name].use_fee()
    prove use_fees_of(old accounts, cast[..at + 1]) <= use_fees_of(old accounts, cast)
    prove every _, account in accounts { account.turnover() >= 0 }
    prove accounts[name].turnover() <= turnover_of(accounts)
    accounts[name].charge_use_fee()
  }
}

spec fn has_charged(before: Map<Text, Account>, after: Map<Text, Account>, cast: [Text]) -> Bool {
  (every name: Text { after.has(name) == before.has(name) }) and every name, account in before {
    if cast.has(name) {
      after[name].follows_airing(account)
    } else {
      identical(after[name], account)
    }
  }
}

// Says whether an event may be recorded, leaving aside the limit on money. Keep this and the rules
// below apart from `check`, which they judge.
pub spec fn Commercial.makes_sense_of(self, event: Event) -> Bool {
  match event {
    :version(version) => @allows_version(version)
    :consent(consent) => @accounts.has(consent.performer)
    :holding_payment(payment) => @accounts.get(payment.performer) is some(account)
      and account.schedule.has_cycle(payment.cycle)
    :use_payment(payment) => @accounts.has(payment.performer)
    :airing(airing) => @casts.has(airing.version)
    :extension(extension) => @allows_extension(extension)
    :rates(rates) => @allows_rates(rates)
    :transfer(transfer) => @allows_transfer(transfer)
  }
}

// A version has a valid cast, doesn't look like another, and doesn't lose its whole cast.
pub spec fn Commercial.allows_version(self, version: Version) -> Bool {
  can_cast(@accounts, version.cast)
    and not @has_version_like(version.name)
    and not (version.cast.is_empty() and @casts.get(version.name) is some(cast) and cast.size > 0)
}

// An extension ends later than its contract, and no earlier than today.
pub spec fn Commercial.allows_extension(self, extension: Extension) -> Bool {
  @accounts.get(extension.performer) is some(account)
    and extension.ends.day_number() > account.schedule.last_day
    and extension.ends.day_number() >= @today
}

// New rates have a fee, and start no earlier than today.
pub spec fn Commercial.allows_rates(self, rates: Rates) -> Bool {
  @accounts.has(rates.performer)
    and (rates.holding_fee is not none or rates.use_fee is not none)
    and (rates.from is not some(from) or from.day_number() >= @today)
}

// A transfer moves unapplied money to a cycle that can still use it.
pub spec fn Commercial.allows_transfer(self, transfer: Transfer) -> Bool {
  @accounts.get(transfer.performer) is some(account)
    and account.schedule.has_cycle(transfer.cycle)
    and account.schedule.end_of(transfer.cycle) >= @today
    and transfer.amount <= account.unapplied()
    and transfer.amount <= account.owed_for(transfer.cycle)
}

// Fails if the event can't be recorded.
fn Commercial.check(self, event: Event) {
  claim succeeds == @makes_sense_of(event)

  match event {
    :version(version) => @check_version(version)
    :consent(consent) => @check_signed(consent.performer)
    :holding_payment(payment) => @check_cycle(payment.performer, payment.cycle)
    :use_payment(payment) => @check_signed(payment.performer)
    :airing(airing) => @check_airing(airing)
    :extension(extension) => @check_extension(extension)
    :rates(rates) => @check_rates(rates)
    :transfer(transfer) => @check_transfer(transfer)
  }
}

fn Commercial.check_version(self, version: Version) {
  claim succeeds == @allows_version(version)

  check_spelling(@version_names, version.name)
  if version.cast.is_empty() and @casts.get(version.name) is some(cast) and cast.size > 0 {
    fail Refusal.cast_emptied(version.name)
  }

  var seen = Set<Text>()
  for at, name in version.cast {
    invariant every other: Text {
      seen.has(other) == version.cast[..at].any(listed => listed == other)
    }

    @check_signed(name)
    if not seen.add(name) { fail Refusal.cast_twice(name) }
  }
}

fn Commercial.check_signed(self, performer: Str) {
  if not @accounts.has(performer) { fail Refusal.no_contract(performer) }
}

fn Commercial.check_cycle(self, performer: Str, cycle: Int) {
  @check_signed(performer)
  if not @accounts[performer].schedule.has_cycle(cycle) {
    fail Refusal.no_such_cycle(performer, cycle)
  }
}

fn Commercial.check_airing(self, airing: Airing) {
  if not @casts.has(airing.version) { fail Refusal.no_such_version(airing.version) }
}

fn Commercial.check_extension(self, extension: Extension) {
  @check_signed(extension.performer)
  ends = extension.ends.day_number()
  last_day = @accounts[extension.performer].schedule.last_day
  if ends <= last_day {
    fail Refusal.not_longer(extension.performer, date_of(last_day))
  }

  if ends < @today { fail Refusal.ends_in_the_past(extension.ends) }
}

fn Commercial.check_rates(self, rates: Rates) {
  @check_signed(rates.performer)
  if rates.holding_fee is none and rates.use_fee is none { fail Refusal.no_new_fee }
  if rates.from is some(from) and from.day_number() < @today { fail Refusal.from_the_past(from) }
}

fn Commercial.check_transfer(self, transfer: Transfer) {
  Transfer { performer, cycle, amount } = transfer
  @check_cycle(performer, cycle)
  account = @accounts[performer]
  ends = account.schedule.end_of(cycle)
  if ends < @today { fail Refusal.cycle_is_over(performer, cycle, date_of(ends)) }
  unapplied = account.unapplied()
  if amount > unapplied { fail Refusal.more_than_unapplied(performer, unapplied) }
  owed = account.owed_for(cycle)
  if amount > owed { fail Refusal.more_than_owed(performer, cycle, owed) }
}

spec fn use_fees_of(accounts: Map<Text, Account>, cast: [Text]) -> Money {
  cast.sum(name => Money(accounts.get(name)?.use_fee() else 0))
}

// Returns what an event adds to the turnover, with no limit on its size. That's negative if it
// lowers a holding fee.
pub spec fn Commercial.exact_money_in(self, event: Event) -> Money {
  require @makes_sense_of(event)

  match event {
    :version(_) | :consent(_) | :transfer(_) => 0
    :holding_payment(payment) => payment.amount
    :use_payment(payment) => payment.amount
    :airing(airing) => use_fees_of(@accounts, @casts.get(airing.version) else [])
    :extension(extension) =>
      @accounts[extension.performer].fees_added_by(extension.ends.day_number())
    :rates(rates) =>
      @accounts[rates.performer].fees_changed_by(rates.first_day(@today), rates.holding_fee)
  }
}

// Works that out in code, which may fail if the turnover has no room for it.
fn Commercial.checked_money_in(self, event: Event) -> Money {
  proved require @makes_sense_of(event)

  claim if succeeds {
    result == @exact_money_in(event)
  } else {
    @turnover + @exact_money_in(event) > max_money
  }

  match event {
    :version(_) | :consent(_) | :transfer(_) => 0
    :holding_payment(payment) => payment.amount
    :use_payment(payment) => payment.amount
    :airing(airing) => @cost_of_airing(@casts[airing.version])
    :extension(extension) =>
      cost_of_extension(@accounts[extension.performer], extension.ends.day_number())
    :rates(rates) => cost_of_rates(@accounts[rates.performer], rates)
  }
}

fn Commercial.cost_of_airing(self, cast: [Text]) -> Money {
  proved require can_cast(@accounts, cast)

  claim if succeeds {
    result == use_fees_of(@accounts, cast)
  } else {
    use_fees_of(@accounts, cast) > max_money
  }

  var total: Money = 0
  for name in cast { total = plus(total, @accounts[name].use_fee()) }
  total
}

fn cost_of_extension(account: Account, last_day: Day) -> Money {
  longer = Schedule { ..account.schedule, last_day }
  account.holding_rate.total(longer, account.schedule.cycle_count() + 1, longer.cycle_count())
    else fail Refusal.too_much_money
}

// It adds up only the fees that are replaced, so that a long run of entries doesn't go back over
// the earlier ones.
fn cost_of_rates(account: Account, rates: Rates) -> Money {
  fee = rates.holding_fee else return 0
  kept = account.schedule.cycles_started_before(rates.first_day(account.today))
  last = account.schedule.cycle_count()
  fees_for(fee, last - kept) - account.fees_of_cycles(kept + 1, last)
}

fn fees_for(holding_fee: Money, cycles: Int) -> Money {
  Money.units(holding_fee.units.checked_mul(cycles) else fail Refusal.too_much_money)
}

fn plus(total: Money, amount: Money) -> Money {
  total.checked_add(amount) else fail Refusal.too_much_money
}
