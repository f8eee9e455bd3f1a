// One performer's side of a commercial: what they've been paid, and whether they're still bound.
part proving/lemmas/account

import ./events { Contract }
import ./money { Amount, Money, max_money }
import ./rate { Rate }
import ./schedule { Day, Schedule }

pub type Account {
  pub readonly schedule: Schedule,
  pub readonly holding_rate: Rate,
  pub readonly use_rate: Rate,
  pub readonly today: Day,
  // The first day on which they were free, if they're released now.
  pub readonly released_on: Day? = none,
  // The day of their latest consent to be rebound, if they've given one since that release.
  pub readonly consented_on: Day? = none,
  // The cycles that have had a payment, a transfer or an airing, by number.
  pub readonly tallies: Map<Int, Tally> = Map(),
  // Holding payments that came after their cycle had ended, and so never pay for it, less what
  // transfers have taken of them.
  pub readonly sent_too_late: Amount = 0,
  // Use fees for airings on days when they weren't bound. No holding fee offsets these.
  pub readonly unbound_use_fees: Amount = 0,
  pub readonly use_fees_paid: Amount = 0,
}
  // Its totals can't overflow. Whoever adds to them has to prove that there's room.
  claim @turnover() <= max_money

  // No money is kept under a number that comes before the first cycle's.
  claim every cycle, _ in @tallies { cycle >= 1 }

  // Nobody is held past a cycle's deadline without its whole fee.
  claim if @released_on is none and @current_cycle() is some(cycle) {
    @today <= @schedule.deadline_of(cycle) or @sent_for(cycle) >= @fee_for(cycle)
  }

  // A consent is never carried over from before a release.
  claim if @released_on is some(release) { release <= @today }
  claim if @consented_on is some(consent) {
    @released_on is some(release) and release <= consent <= @today
  }

pub type Standing = not_started | bound | released | ended

// What was sent for one cycle before it ended, with any transfers in or out, and the use fees that
// its airings ran up.
pub data Tally { holding_sent: Amount = 0, use_fees: Amount = 0 }

// A credit is worked out from the cycle's totals and never stored, so it can't be applied twice.
pub fn Tally.credit(self, holding_fee: Amount) -> Amount {
  claim result <= @holding_sent and result <= holding_fee and result <= @use_fees
  claim result == @holding_sent or result == holding_fee or result == @use_fees

  min(min(@holding_sent, holding_fee), @use_fees)
}

// Says whether nothing has happened to an account, apart from its first deadline passing.
pub spec fn Account.is_new(self) -> Bool {
  deadline = @schedule.deadline_of(1)
  @tallies.is_empty()
    and @consented_on is none
    and @sent_too_late == 0
    and @unbound_use_fees == 0
    and @use_fees_paid == 0
    and if @fee_for(1) > 0 and deadline < @today {
      @released_on == deadline + 1
    } else {
      @released_on is none
    }
}

// Opens an account with nothing paid, and catches it up with any deadlines that have passed.
pub fn Account.new(
  schedule: Schedule,
  holding_fee: Amount,
  use_fee: Amount,
  today: Day,
) -> Account {
  proved require holding_fee * schedule.cycle_count() <= max_money

  claim result.today == today and result.schedule == schedule
  claim result.has_flat_fees(holding_fee, use_fee)
  claim result.is_new() and result.turnover() == holding_fee * schedule.cycle_count()

  holding_rate = Rate(holding_fee)
  proof rate.flat_fees(holding_rate, schedule, 1, schedule.cycle_count(), holding_fee)
  var account = Account {
    schedule,
    holding_rate,
    use_rate: Rate(use_fee),
    today: min(today, schedule.first_day),
  }

  account.advance_to(today)
  account
}

pub spec fn Account.has_flat_fees(self, holding_fee: Money, use_fee: Money) -> Bool {
  every day: Day {
    @holding_rate.on(day) == holding_fee and @use_rate.on(day) == use_fee
  }
}

pub spec fn Account.has_terms_of(self, other: Account) -> Bool {
  @schedule == other.schedule
    and identical(@holding_rate, other.holding_rate)
    and identical(@use_rate, other.use_rate)
}

pub spec fn Account.is_under(self, contract: Contract) -> Bool {
  @schedule.first_day == contract.starts.day_number()
    and @schedule.last_day == contract.ends.day_number()
    and @schedule.cycle_days == contract.cycle_days
    and @schedule.grace_days == contract.grace_days
    and @has_flat_fees(contract.holding_fee, contract.use_fee)
}

pub fn Account.standing(self) -> Standing {
  if @today < @schedule.first_day { return :not_started }
  if @today > @schedule.last_day { return :ended }
  if @released_on is none { :bound } else { :released }
}

pub fn Account.current_cycle(self) -> Int? {
  if @schedule.covers(@today) { @schedule.cycle_on(@today) } else { none }
}

// Returns the first cycle that hasn't ended, or one past the last if they all have.
pub fn Account.first_open_cycle(self) -> Int {
  claim 1 <= result <= @schedule.cycle_count() + 1
  claim every cycle in 1..=@schedule.cycle_count() {
    (cycle >= result) == (@today <= @schedule.end_of(cycle))
  }

  @schedule.cycles_ended_before(@today) + 1
}

pub fn Account.tally(self, cycle: Int) -> Tally { @tallies.get(cycle) else Tally {} }

// Returns a cycle's holding fee, which is 0 if the contract has no such cycle.
pub fn Account.fee_for(self, cycle: Int) -> Amount { @holding_rate.for_cycle(@schedule, cycle) }

// Adds up the holding fees of the cycles from `first` to `last`, paid or not.
pub fn Account.fees_of_cycles(self, first: Int, last: Int) -> Money {
  require 1 <= first, last <= @schedule.cycle_count()

  claim result == @holding_rate.fees_in(@schedule, first, last)

  @holding_rate.total(@schedule, first, last) else panic("its fees are part of its turnover")
}

// Returns the fee for an airing today.
pub fn Account.use_fee(self) -> Amount { @use_rate.on(@today) }

pub fn Account.sent_for(self, cycle: Int) -> Amount { @tally(cycle).holding_sent }

// Returns the part of what was sent that counts toward a cycle's fee.
pub fn Account.paid_for(self, cycle: Int) -> Amount { min(@sent_for(cycle), @fee_for(cycle)) }

// Returns what is still to be paid of a cycle's holding fee.
pub fn Account.owed_for(self, cycle: Int) -> Amount { @fee_for(cycle) - @paid_for(cycle) }

// Returns what a cycle has beyond its fee.
pub fn Account.excess_of(self, cycle: Int) -> Amount { @sent_for(cycle) - @paid_for(cycle) }

// Says whether waiting until `day`, with no more payments, would miss this cycle's deadline.
pub spec fn Account.misses(self, cycle: Int, day: Int) -> Bool {
  @schedule.has_cycle(cycle)
    and @today <= @schedule.deadline_of(cycle) < day
    and @sent_for(cycle) < @fee_for(cycle)
}

// Says whether `release` is the day after the first deadline that waiting until `day` would miss,
// or is none if it would miss none.
pub spec fn Account.is_first_miss(self, release: Day?, day: Day) -> Bool {
  first = release else return every cycle: Int { not @misses(cycle, day) }
  (any cycle: Int {
    @misses(cycle, day) and first == @schedule.deadline_of(cycle) + 1
  })
    and every cycle: Int {
      if @misses(cycle, day) { first <= @schedule.deadline_of(cycle) + 1 }
    }
}

// Says whether this is what waiting until `day` makes of `before`.
pub spec fn Account.follows_wait(self, before: Account, day: Day) -> Bool {
  identical(self, Account { ..before, today: day, released_on: @released_on })
    and if before.released_on is none {
      // Anyone left unpaid is released, and nobody is for any other reason, or any sooner.
      before.is_first_miss(@released_on, day)
    } else {
      // Time alone never rebinds anyone.
      @released_on == before.released_on
    }
}

// Moves on to a later day, and releases the performer if a deadline passes unpaid on the way.
pub fn Account.advance_to(edit self, day: Day) {
  require day >= @today

  claim @follows_wait(old self, day)

  if @released_on is none and @first_unpaid_cycle(day) is some(cycle) {
    deadline = @schedule.deadline_of(cycle)
    if deadline < day { @released_on = deadline + 1 }
  }

  @today = day
}

// Returns the first cycle that isn't paid in full, from the current one to the one that `day` is
// in.
pub fn Account.first_unpaid_cycle(self, day: Day) -> Int? {
  @first_unpaid_in(@first_open_cycle(), @schedule.cycles_started_by(day))
}

pub fn Account.first_unpaid_in(self, first: Int, last: Int) -> Int? {
  require 1 <= first, last <= @schedule.cycle_count()

  claim if result is some(cycle) { first <= cycle <= last and @owed_for(cycle) > 0 }
  claim every cycle in first..(result else last + 1) { @owed_for(cycle) == 0 }

  var cycle = first
  while cycle <= last {
    if @owed_for(cycle) > 0 { return cycle }

    // With no fee, the search would go through every cycle of a long contract.
    if @fee_for(cycle) == 0 { cycle = @holding_rate.last_cycle_like(@schedule, cycle) }
    cycle += 1
  }

  none
}

// The rule for rebinding, which payments, transfers and new rates all follow. They release nobody,
// and never stand in for consent. They end a release exactly when the performer had consented and
// now has the current cycle's whole fee, and that uses the consent up.
pub spec fn Account.rebinds_only_with_consent(self, before: Account) -> Bool {
  is_rebound = before.has_consent() and @is_paid_up()
  @released_on == (if is_rebound { none } else { before.released_on })
    and @consented_on == if @released_on is none { none } else { before.consented_on }
}

// Says whether this is what a payment toward one cycle's holding fee makes of `before`.
pub spec fn Account.follows_holding_payment(
  self,
  before: Account,
  cycle: Int,
  amount: Money,
) -> Bool {
  @has_terms_of(before)
    and @today == before.today
    and before.schedule.has_cycle(cycle)
    // Every cent goes to the cycle that was named, or is set aside if that cycle is over.
    and @sent_for(cycle) + @sent_too_late == before.sent_for(cycle) + before.sent_too_late + amount
    and @sent_for(cycle)
      == before.sent_for(cycle) + (if @today > @schedule.end_of(cycle) { 0 } else { amount })
    and (every other: Int { other == cycle or @tally(other) == before.tally(other) })
    and @tally(cycle).use_fees == before.tally(cycle).use_fees
    and @received() == before.received() + amount
    and @charged() == before.charged()
    and @unbound_use_fees == before.unbound_use_fees
    and @use_fees_paid == before.use_fees_paid
    and @rebinds_only_with_consent(before)
}

// Records a payment, made today, toward one cycle's holding fee.
pub fn Account.pay_holding_fee(edit self, cycle: Int, amount: Amount) {
  require @schedule.has_cycle(cycle)
  proved require @turnover() + amount <= max_money

  claim never panics
  claim @follows_holding_payment(old self, cycle, amount)
  claim @unapplied() + @paid_for(cycle) == old (@unapplied() + @paid_for(cycle)) + amount

  is_over = @today > @schedule.end_of(cycle)
  in_time: Amount = if is_over { 0 } else { amount }
  @tallies.get_or_insert(cycle, Tally {}).holding_sent += in_time
  @sent_too_late += amount - in_time
  @rebind_if_settled()
}

// Adds up the unapplied money that a transfer takes before it comes to this cycle's excess.
pub spec fn Account.unapplied_before(self, cycle: Int) -> Money {
  claim result >= @sent_too_late

  @sent_too_late + @tallies.entry_list()
    .sum(entry => Money(if entry.key < cycle { @excess_of(entry.key) } else { 0 }))
}

// Returns how much of a cycle's excess a transfer of this amount takes.
pub spec fn Account.taken_from(self, cycle: Int, amount: Money) -> Money {
  min(max(amount - @unapplied_before(cycle), 0), @excess_of(cycle))
}

// Says whether this is what a transfer to one cycle makes of `before`.
pub spec fn Account.follows_transfer(self, before: Account, cycle: Int, amount: Money) -> Bool {
  identical(self, Account {
    ..before,
    tallies: @tallies,
    sent_too_late: @sent_too_late,
    released_on: @released_on,
    consented_on: @consented_on,
  })
    and amount <= before.owed_for(cycle)
    // No money changes hands. It leaves where it was, and goes to the cycle that was named.
    and @received() == before.received()
    and @charged() == before.charged()
    and @sent_too_late == max(before.sent_too_late - amount, 0)
    and (every other: Int {
      @tally(other).use_fees == before.tally(other).use_fees
        and @sent_for(other)
          == before.sent_for(other)
            - before.taken_from(other, amount)
            + (if other == cycle { amount } else { 0 })
    })
    and @rebinds_only_with_consent(before)
}

// Moves unapplied money to a cycle, where it counts as a holding payment made today.
pub fn Account.transfer(edit self, cycle: Int, amount: Amount) {
  proved require @schedule.has_cycle(cycle) and @today <= @schedule.end_of(cycle)
  proved require amount <= @unapplied() and amount <= @owed_for(cycle)

  claim @follows_transfer(old self, cycle, amount)
  claim @unapplied() == old @unapplied() - amount

  @take_unapplied(amount)
  @pay_holding_fee(cycle, amount)
}

// The money has to leave the cycle that it was sent for, or a raise there would count it again.
// What came too late goes first, and then the earliest cycle's, so what a raise could use goes
// last.
fn Account.take_unapplied(edit self, amount: Amount) {
  proved require amount <= @unapplied()

  claim @has_taken_from(old self, amount)
  claim @received() == old @received() - amount and @unapplied() == old @unapplied() - amount
  claim every cycle: Int {
    @sent_for(cycle) == (old self).sent_for(cycle) - (old self).taken_from(cycle, amount)
  }

  late = min(amount, @sent_too_late)
  @sent_too_late -= late
  var left = amount - late
  cycles = @overpaid_cycles()

  // The cycles before this one have given their share.
  spec var next = 1
  for at, cycle in cycles {
    invariant @has_taken_from(old self, amount)
    invariant @received() == old @received() - amount + left
    invariant @unapplied() == old @unapplied() - amount + left
    invariant left == max(amount - (old self).unapplied_before(next), 0)
    invariant every place, other in cycles { (other < next) == (place < at) }
    invariant next == if at == 0 { 1 } else { cycles[at - 1] + 1 }
    invariant every other: Int {
      @sent_for(other)
        == (old self).sent_for(other)
          - (if other < next { (old self).taken_from(other, amount) } else { 0 })
    }

    if left == 0 {
      proof later_has_more_before(old self, next)
      return
    }

    proof no_excess_between(old self, next, cycle)
    proof one_more_excess(old self, cycle)
    taken = min(left, @excess_of(cycle))
    @tallies[cycle].holding_sent -= taken
    left -= taken
    spec next = cycle + 1
  }

  proof no_excess_from(old self, next)
}

// Says whether this is `before` with its share of late money gone, and no other change but to what
// its cycles were sent.
spec fn Account.has_taken_from(self, before: Account, amount: Money) -> Bool {
  identical(self, Account { ..before, tallies: @tallies, sent_too_late: @sent_too_late })
    and @sent_too_late == max(before.sent_too_late - amount, 0)
    and @charged() == before.charged()
    and every cycle: Int { @tally(cycle).use_fees == before.tally(cycle).use_fees }
}

fn Account.overpaid_cycles(self) -> List<Int> {
  claim every cycle: Int { result.has(cycle) == (@excess_of(cycle) > 0) }
  claim every at, cycle in result {
    every before in 0..at { result[before] < cycle }
  }

  overpaid = @tallies.entry_list().filter(entry => entry.value.holding_sent > @fee_for(entry.key))
  overpaid.map(entry => entry.key).sorted()
}

// Says whether this is what the performer's consent makes of `before`.
pub spec fn Account.follows_consent(self, before: Account) -> Bool {
  if before.standing() != :released {
    identical(self, before)
  } else if before.is_paid_up() {
    identical(self, Account { ..before, released_on: none, consented_on: none })
  } else {
    identical(self, Account { ..before, consented_on: before.today })
  }
}

// Records that the performer agreed today to be bound again. It means nothing unless they're
// released.
pub fn Account.give_consent(edit self) {
  claim @follows_consent(old self)

  if @standing() != :released { return }
  @consented_on = @today
  @rebind_if_settled()
}

// Says whether a released performer has consented during the current cycle. An older consent has
// lapsed, since they may have signed with a rival while they waited to be paid.
pub fn Account.has_consent(self) -> Bool {
  claim result
    == (@schedule.covers(@today)
      and @consented_on is some(day)
      and @schedule.covers(day)
      and @schedule.cycle_on(day) == @schedule.cycle_on(@today))

  day = @consented_on else return false
  cycle = @current_cycle() else return false
  day >= @schedule.start_of(cycle)
}

fn Account.is_paid_up(self) -> Bool { @current_cycle() is some(cycle) and @owed_for(cycle) == 0 }

fn Account.rebind_if_settled(edit self) {
  if @has_consent() and @is_paid_up() {
    @released_on = none
    @consented_on = none
  }
}

// Says whether this is what extending the contract to `last_day` makes of `before`.
pub spec fn Account.follows_extension(self, before: Account, last_day: Day) -> Bool {
  old_end = before.schedule.last_day

  // The other terms stay, and so does all the money.
  @schedule.last_day == last_day
    and @schedule.has_calendar_of(before.schedule)
    and identical(self, Account {
      ..before,
      schedule: @schedule,
      released_on: @released_on,
      consented_on: @consented_on,
    })
    and if before.today <= old_end {
      @released_on == before.released_on and @consented_on == before.consented_on
    } else {
      @released_on == (before.released_on else old_end + 1) and @consented_on is none
    }
}

// Moves the contract's end to a later day, from today on.
pub fn Account.extend(edit self, last_day: Day) {
  require last_day > @schedule.last_day and last_day >= @today
  proved require @turnover() + @fees_added_by(last_day) <= max_money

  claim @follows_extension(old self, last_day)
  claim @turnover() == old (@turnover() + @fees_added_by(last_day))

  // They've been free since it ended, and may have signed with a rival, so it takes a new consent.
  if @standing() == :ended {
    @released_on = @released_on else @schedule.last_day + 1
    @consented_on = none
  }

  @schedule = Schedule { ..@schedule, last_day }

  // The old cycles keep their fees.
  spec kept = (old @schedule).cycle_count()
  proof rate.same_fees(@holding_rate, @schedule, @holding_rate, old @schedule, kept)

  // The new ones add theirs.
  proof rate.fees_split(@holding_rate, @schedule, 1, kept, @schedule.cycle_count())
}

pub spec fn Account.fees_added_by(self, last_day: Day) -> Money {
  require last_day >= @schedule.last_day

  longer = Schedule { ..@schedule, last_day }
  @holding_rate.fees_in(longer, @schedule.cycle_count() + 1, longer.cycle_count())
}

// Says whether this is what new rates make of `before`.
pub spec fn Account.follows_rates(
  self,
  before: Account,
  from: Day,
  holding_fee: Amount?,
  use_fee: Amount?,
) -> Bool {
  @holding_rate.follows_change(before.holding_rate, from, holding_fee)
    and @use_rate.follows_change(before.use_rate, from, use_fee)
    // The contract's days stay, and so does all that was sent or charged.
    and identical(self, Account {
      ..before,
      holding_rate: @holding_rate,
      use_rate: @use_rate,
      released_on: @released_on,
      consented_on: @consented_on,
    })
    and @rebinds_only_with_consent(before)
}

// Changes the fees that are given, from today or a later day on.
pub fn Account.change_rates(edit self, from: Day, holding_fee: Amount?, use_fee: Amount?) {
  require from >= @today
  proved require @turnover() + @fees_changed_by(from, holding_fee) <= max_money

  claim @follows_rates(old self, from, holding_fee, use_fee)
  claim @turnover() == old (@turnover() + @fees_changed_by(from, holding_fee))

  // A cycle that began before `from` keeps its fee.
  claim every cycle in 1..=@schedule.cycles_started_before(from) {
    @fee_for(cycle) == (old self).fee_for(cycle)
  }

  if holding_fee is some(fee) {
    @holding_rate.change(from, fee)
    proof rate.fees_after_change(@holding_rate, old @holding_rate, @schedule, from, fee)
  }

  if use_fee is some(fee) { @use_rate.change(from, fee) }

  // A lower fee can leave a performer who has consented with their whole fee.
  @rebind_if_settled()
}

// This is negative if the contract's holding fees would come to less.
pub spec fn Account.fees_changed_by(self, from: Day, holding_fee: Amount?) -> Money {
  fee = holding_fee else return 0
  kept = @schedule.cycles_started_before(from)
  last = @schedule.cycle_count()
  fee * (last - kept) - @holding_rate.fees_in(@schedule, kept + 1, last)
}

// Says whether this is what one airing makes of `before`.
pub spec fn Account.follows_airing(self, before: Account) -> Bool {
  // The fee meets only the holding fee of the cycle that today is in, and only if they're bound.
  charged_cycle = if before.standing() == :bound { before.current_cycle() } else { none }
  identical(self, Account { ..before, tallies: @tallies, unbound_use_fees: @unbound_use_fees })
    and @charged() == before.charged() + @use_fee()
    and @received() == before.received()
    and every cycle: Int {
      @sent_for(cycle) == before.sent_for(cycle)
        and @tally(cycle).use_fees - before.tally(cycle).use_fees
          == if cycle == charged_cycle { @use_fee() } else { 0 }
    }
}

// Charges the use fee for an airing today.
pub fn Account.charge_use_fee(edit self) {
  proved require @turnover() + @use_fee() <= max_money

  claim never panics
  claim @follows_airing(old self)

  fee = @use_fee()
  if @standing() == :bound {
    @tallies.get_or_insert(@schedule.cycle_on(@today), Tally {}).use_fees += fee
  } else {
    @unbound_use_fees += fee
  }
}

// Says whether this is what a payment of use fees makes of `before`.
pub spec fn Account.follows_use_payment(self, before: Account, amount: Money) -> Bool {
  @use_fees_paid == before.use_fees_paid + amount
    and identical(self, Account { ..before, use_fees_paid: @use_fees_paid })
}

pub fn Account.pay_use_fees(edit self, amount: Amount) {
  proved require @turnover() + amount <= max_money

  claim never panics
  claim @follows_use_payment(old self, amount)

  @use_fees_paid += amount
}

// The holding payments and the use fees so far, added up with no limit on their size.
pub spec fn Account.received(self) -> Money {
  @tallies.values().sum(tally => tally.holding_sent) + @sent_too_late
}

pub spec fn Account.charged(self) -> Money {
  @tallies.values().sum(tally => tally.use_fees) + @unbound_use_fees
}

// Every holding fee in the contract as it now stands, plus every use fee and payment so far.
pub spec fn Account.turnover(self) -> Money {
  claim result >= 0

  @holding_rate.fees_in(@schedule, 1, @schedule.cycle_count())
    + @received()
    + @charged()
    + @use_fees_paid
}

pub fn Account.holding_fees_paid(self) -> Money {
  claim never panics
  claim result == @received()

  @tallies.values().sum(tally => tally.holding_sent) + @sent_too_late
}

// Adds up the payments that pay for no cycle, because they're more than its fee or came too late.
pub fn Account.unapplied(self) -> Money {
  claim never panics
  claim result == @received() - @tallies.entry_list().sum(entry => Money(@paid_for(entry.key)))

  // The cycles never count more than was paid.
  claim result >= 0

  prove @tallies.entry_list()
      .sum(entry => Money(min(entry.value.holding_sent, @fee_for(entry.key))))
    <= @received()
  @holding_fees_paid()
    - @tallies.entry_list().sum(entry => Money(min(entry.value.holding_sent, @fee_for(entry.key))))
}

pub fn Account.use_fees(self) -> Money {
  claim never panics
  claim result == @charged()

  @tallies.values().sum(tally => tally.use_fees) + @unbound_use_fees
}

pub fn Account.credit(self) -> Money {
  claim never panics

  // Each cycle is credited once, and by itself.
  claim result
    == @tallies.entry_list().sum(entry => Money(min(@paid_for(entry.key), entry.value.use_fees)))

  // Nobody is docked for money that they never got, or left owing for being on the air.
  claim 0 <= result <= @holding_fees_paid() - @unapplied()
  claim result <= @use_fees() - @unbound_use_fees

  prove @tallies.entry_list().sum(entry => Money(entry.value.credit(@fee_for(entry.key))))
    <= @received()
  @tallies.entry_list().sum(entry => Money(entry.value.credit(@fee_for(entry.key))))
}

// This is negative if they've been overpaid.
pub fn Account.use_fees_owed(self) -> Money {
  claim never panics
  claim result == @charged() - @credit() - @use_fees_paid

  @use_fees() - @credit() - @use_fees_paid
}
