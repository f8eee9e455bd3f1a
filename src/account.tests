// The cycles start on days 100, 110 and 120, and their deadlines are 102, 112 and 122.
const three_cycles = Schedule { first_day: 100, last_day: 129, cycle_days: 10, grace_days: 2 }

// Returns an account on its first day, with its first holding fee of 500 paid. An airing costs 300.
fn signed() -> Account {
  var account = Account.new(three_cycles, 500, 300, 100)
  account.pay_holding_fee(1, 500)
  account
}

test "a performer who is paid on each deadline is bound for the whole contract" {
  var account = Account.new(three_cycles, 500, 300, 99)
  expect account.standing() == :not_started
  for day in 100..=129 {
    account.advance_to(day)
    if day % 10 == 2 { account.pay_holding_fee(three_cycles.cycle_on(day), 500) }
    expect account.standing() == :bound
  }

  account.advance_to(130)
  expect account.standing() == :ended
}

test "a performer who is a cent short is released the day after the deadline" {
  var account = signed()
  account.pay_holding_fee(2, 499.99)
  account.advance_to(112)
  expect account.standing() == :bound
  account.advance_to(113)
  expect account.standing() == :released and account.released_on == 113
}

test "paying a later cycle doesn't make up for a missed one" {
  var account = signed()
  account.pay_holding_fee(3, 500)
  account.advance_to(125)
  expect account.standing() == :released and account.released_on == 113
}

test "an account that's opened late has missed its first deadline" {
  expect Account.new(three_cycles, 500, 300, 115).released_on == 103
}

test "a contract with no holding fee never lapses" {
  expect Account.new(three_cycles, 0, 300, 129).standing() == :bound
}

test "installments add up, and what's too much or too late is set aside" {
  var account = signed()
  account.pay_holding_fee(2, 300)
  account.pay_holding_fee(2, 300)
  expect account.sent_for(2) == 600 and account.paid_for(2) == 500 and account.unapplied() == 100
  account.advance_to(130)
  account.pay_holding_fee(3, 500)
  expect account.paid_for(3) == 0 and account.unapplied() == 600
}

// Returns an account that missed its second deadline, on the day of its release.
fn lapsed() -> Account {
  var account = signed()
  account.advance_to(113)
  account
}

test "a late payment alone rebinds nobody" {
  var account = lapsed()
  account.pay_holding_fee(2, 500)
  account.pay_holding_fee(3, 500)
  account.advance_to(each(113..=129))
  expect account.standing() == :released
}

test "consent and the whole fee rebind a performer, in either order" {
  var account = lapsed()
  if each(true, false) {
    account.give_consent()
    account.advance_to(119)
    account.pay_holding_fee(2, 499.99)
    expect account.standing() == :released
    account.pay_holding_fee(2, 0.01)
  } else {
    account.pay_holding_fee(2, 500)
    account.advance_to(119)
    account.give_consent()
  }

  expect account.standing() == :bound
}

test "consent that was given before the release doesn't count" {
  var account = signed()
  account.advance_to(112)
  account.give_consent()
  account.advance_to(113)
  account.pay_holding_fee(2, 500)
  expect account.standing() == :released
}

test "consent lapses with its cycle, and a cycle that was sat out isn't owed" {
  var account = lapsed()
  account.give_consent()
  account.advance_to(120)
  account.pay_holding_fee(3, 500)
  expect account.standing() == :released
  account.give_consent()
  expect account.standing() == :bound
}

test "a second release needs a second consent" {
  var account = lapsed()
  account.give_consent()
  account.pay_holding_fee(2, 500)
  account.advance_to(123)
  account.pay_holding_fee(3, 500)
  expect account.standing() == :released and account.released_on == 123
}

test "consent doesn't extend a contract" {
  var account = lapsed()
  account.pay_holding_fee(3, 500)
  account.advance_to(130)
  account.give_consent()
  expect account.standing() == :ended
}

test "a holding fee is used up once, however many airings there are" {
  var account = signed()
  account.charge_use_fee()
  expect account.credit() == 300 and account.use_fees_owed() == 0
  account.charge_use_fee()
  account.charge_use_fee()
  expect account.credit() == 500 and account.use_fees_owed() == 400
  account.pay_use_fees(450)
  expect account.use_fees_owed() == -50
}

test "a holding fee isn't carried into the next cycle, or borrowed from it" {
  var account = signed()
  account.pay_holding_fee(2, 500)
  account.pay_holding_fee(3, 500)
  account.advance_to(119)
  for _ in 0..5 { account.charge_use_fee() }
  expect account.credit() == 500 and account.use_fees_owed() == 1000
}

test "an airing in the days of grace is credited once the fee is paid" {
  var account = signed()
  account.advance_to(110)
  account.charge_use_fee()
  expect account.credit() == 0
  account.advance_to(112)
  account.pay_holding_fee(2, 500)
  expect account.credit() == 300
}

test "an airing while released is owed in full, even after a rebinding" {
  var account = lapsed()
  account.charge_use_fee()
  account.advance_to(114)
  account.give_consent()
  account.pay_holding_fee(2, 500)
  expect account.credit() == 0 and account.use_fees_owed() == 300
}

// Returns an account on day 120, whose third cycle and its grace are cut short to days 120 and 121.
// The first two fees are paid.
fn ending() -> Account {
  var account = Account.new(Schedule { ..three_cycles, last_day: 121 }, 500, 300, 100)
  for cycle in [1, 2] { account.pay_holding_fee(cycle, 500) }
  account.advance_to(120)
  account
}

test "an extension in time gives a short cycle its days back, with no second fee" {
  var account = ending()
  account.pay_holding_fee(3, 500)
  account.advance_to(each(120, 121))
  account.extend(139)
  account.advance_to(132)
  expect account.standing() == :bound and account.owed_for(3) == 0
  account.advance_to(133)
  expect account.released_on == 133
}

test "an extension in time gives a deadline its grace back" {
  var account = ending()
  account.advance_to(121)
  account.extend(139)
  account.advance_to(122)
  expect account.standing() == :bound
  account.advance_to(123)
  expect account.released_on == 123
}

test "an extension in time leaves a release and a consent as they were" {
  var account = lapsed()
  account.advance_to(129)
  account.give_consent()
  account.extend(139)
  expect account.standing() == :released and account.released_on == 113
  account.pay_holding_fee(3, 500)
  expect account.standing() == :bound
}

test "a late extension releases even a performer who is paid up, until they consent" {
  fee = each(0, 500)
  var account = Account.new(Schedule { ..three_cycles, last_day: 101 }, Money(fee), 300, 100)
  account.pay_holding_fee(1, Money(fee))
  account.advance_to(each(102, 109))
  account.give_consent()
  account.extend(139)
  expect account.standing() == :released and account.released_on == 102
  account.give_consent()
  expect account.standing() == :bound
}

test "a late extension keeps an earlier release, but not an earlier consent" {
  var account = Account.new(Schedule { ..three_cycles, last_day: 105 }, 500, 300, 104)
  account.give_consent()
  account.advance_to(106)
  account.extend(139)
  account.pay_holding_fee(1, 500)
  expect account.standing() == :released and account.released_on == 103
}

test "what was paid or aired after the old end isn't credited after an extension" {
  var account = ending()
  account.pay_holding_fee(3, 100)
  account.advance_to(122)
  account.pay_holding_fee(3, 400)
  account.charge_use_fee()
  account.extend(139)
  account.give_consent()
  expect account.standing() == :released and account.owed_for(3) == 400
  account.pay_holding_fee(3, 400)
  expect account.standing() == :bound and account.unapplied() == 400 and account.credit() == 0
}

test "an airing costs its own day's use fee, bound or not" {
  var account = signed()
  account.change_rates(105, none, 350)
  for day in [104, 105, 113] {
    account.advance_to(day)
    account.charge_use_fee()
  }

  expect account.tally(1).use_fees == 650 and account.unbound_use_fees == 350
  expect account.fee_for(2) == 500
}

test "a raise leaves a prepaid cycle short, with the same deadline" {
  var account = signed()
  account.pay_holding_fee(2, 500)
  account.advance_to(each(100, 110))
  account.change_rates(110, 600, none)
  account.advance_to(112)
  expect account.standing() == :bound and account.owed_for(2) == 100
  account.advance_to(113)
  expect account.released_on == 113
}

test "a raise uses up an overpayment, and a lower fee leaves the excess unapplied" {
  var account = signed()
  account.pay_holding_fee(2, 700)
  account.change_rates(110, 600, none)
  expect account.paid_for(2) == 600 and account.unapplied() == 100
  account.change_rates(101, 100, none)
  account.advance_to(110)
  account.charge_use_fee()
  expect account.paid_for(1) == 500 and account.unapplied() == 600 and account.credit() == 100
}

test "a cycle under way keeps its fee, for rebinding too" {
  var account = lapsed()
  account.change_rates(113, Money(each(0, 900)), none)
  account.give_consent()
  expect account.standing() == :released and account.owed_for(2) == 500
  account.pay_holding_fee(2, 500)
  expect account.standing() == :bound
}

test "a cycle that an extension reopens keeps its fee, and one that it adds has the new one" {
  var account = ending()
  account.advance_to(123)
  account.change_rates(123, 900, none)
  expect account.standing() == :ended
  account.extend(139)
  expect account.owed_for(3) == 500 and account.owed_for(4) == 900
}

test "a cycle with no fee has no deadline, but the next with a fee has" {
  var account = signed()
  account.change_rates(101, 0, none)
  account.change_rates(111, 1, none)
  account.advance_to(129)
  expect account.released_on == 123
}

test "a lower fee rebinds only a performer who has consented" {
  var account = lapsed()
  account.advance_to(120)
  has_consented = each(true, false)
  if has_consented { account.give_consent() }
  account.change_rates(120, 0, none)
  expect (account.standing() == :bound) == has_consented
}

test "a transfer pays a cycle from an overpayment, and is credited there" {
  var account = signed()
  account.pay_holding_fee(1, 600)
  account.transfer(2, 500)
  expect account.unapplied() == 100 and account.holding_fees_paid() == 1100
  account.advance_to(113)
  account.charge_use_fee()
  expect account.standing() == :bound and account.paid_for(1) == 500 and account.credit() == 300
}

test "a transfer rebinds only a performer who has consented" {
  var account = lapsed()
  has_consented = each(true, false)
  if has_consented { account.give_consent() }
  account.pay_holding_fee(1, 500)
  account.transfer(2, 499.99)
  expect account.standing() == :released
  account.transfer(2, 0.01)
  expect (account.standing() == :bound) == has_consented
}

test "a raise can't use an overpayment that has been transferred" {
  var account = signed()
  account.pay_holding_fee(3, 900)
  account.transfer(2, 300)
  account.change_rates(120, 900, none)
  expect account.paid_for(2) == 300 and account.owed_for(3) == 300 and account.unapplied() == 0
}

test "a transfer takes late money first, and then the earliest cycle's excess" {
  (amount, late, second, third) =
    each((50, 50, 600, 600), (150, 0, 550, 600), (250, 0, 500, 550), (300, 0, 500, 500))
  var account = signed()
  account.extend(139)
  account.advance_to(110)
  for (cycle, sent) in [(3, 600), (2, 600), (1, 100)] {
    account.pay_holding_fee(cycle, Money(sent))
  }

  account.transfer(4, Money(amount))
  expect account.sent_too_late == Money(late)
  expect [1, 2, 3, 4].map(cycle => account.sent_for(cycle))
    == [500, second, third, amount].map(sent => Amount(Money(sent)))
}

test "a lower fee frees money that was transferred, which can then move again" {
  var account = signed()
  account.pay_holding_fee(1, 500)
  account.transfer(3, 500)
  account.change_rates(120, 100, none)
  account.transfer(2, 400)
  expect [1, 2, 3].map(cycle => account.paid_for(cycle)) == [500, 400, 100]
  expect account.unapplied() == 0 and account.holding_fees_paid() == 1000
}
