// Compares the library with a slow model, which lives through January one day at a time and calls
// none of the library's rules.
import random
import time { Date }
import ./account { Standing }
import ./commercial { Breach, Commercial }
import ./dossier { Dossier, Entry }
import ./events { Contract, Name }
import ./helpers {
  air, consent_of, cut, extension_of, hold, january, on, pay_use, rates_of, transfer_of,
}
import ./layout
import ./money { Amount, Money }
import ./report { CycleRow, PerformerRow, RateRow, Rebinding, Report }
import ./schedule
import ./upkeep

type Who = ana | ben
type Kind = holding | use
type Cut = solo | duet | ad_lib
type Day = Int where 1 <= it <= 16
type Few = Int where 0 <= it <= 4

// `prepaid` is the number of cycles paid on January 1, so that not everyone is released at once.
data Deal {
  start: Few,
  extra_days: Day,
  extra_cycle_days: Few,
  grace: Few,
  fee: Few,
  use_fee: Few,
  prepaid: Few,
}

type Step =
  | holding(Who, cycle: Few, amount: Few)
  | current_fee(Who)
  | consent(Who)
  | use_payment(Who, amount: Few)
  | airing(Cut)
  | recut(has_ana: Bool, has_ben: Bool)
  | extension(Who, extra_days: Few)
  | rates(Who, delay: Few?, holding_fee: Few?, use_fee: Few?)
  | transfer(Who, cycles_ahead: Few, amount: Few)

data World { ana: Deal, ben: Deal, steps: List<(Day, Step)> }

fn Deal.first_day(self) -> Int { 1 + @start }
fn Deal.signed_last_day(self) -> Int { @first_day() + @extra_days - 1 }
fn Deal.cycle_days(self) -> Int { 1 + @extra_cycle_days }
fn Deal.grace_days(self) -> Int { @grace % @cycle_days() }

// Returns the contract's last day, as it stands today.
fn last_day(history: [Entry], who: Who, deal: Deal, today: Int) -> Int {
  var latest = 0, ends = deal.signed_last_day()
  for entry in history {
    :extension(extension) = entry.event.value else continue
    if extension.performer == who.name and latest < entry.date.day <= today {
      latest = entry.date.day
      ends = extension.ends.day
    }
  }

  ends
}

// Says whether a day begins with the contract over, whether or not it's then extended.
fn wakes_up_free(history: [Entry], who: Who, deal: Deal, day: Int) -> Bool {
  day > last_day(history, who, deal, day - 1)
}

// Returns the days of each cycle, as they stand today.
fn cycles_on(history: [Entry], who: Who, deal: Deal, today: Int) -> List<List<Int>> {
  var cycles = List<List<Int>>()
  for day in deal.first_day()..=last_day(history, who, deal, today) {
    if cycles.last() is none or cycles.last()?.size == deal.cycle_days() { cycles.push([]) }
    cycles[cycles.size - 1].push(day)
  }

  cycles
}

// Returns a fee's rate on `day`, as it stands today.
fn rate(history: [Entry], who: Who, deal: Deal, kind: Kind, day: Int, today: Int) -> Money {
  var latest = (0, 0), amount = Money(if kind is :holding { deal.fee } else { deal.use_fee })
  for entry in history {
    :rates(rates) = entry.event.value else continue
    given = (if kind is :holding { rates.holding_fee } else { rates.use_fee }) else continue
    agreed = (Int(entry.date.day), Int((rates.from else entry.date).day))
    if rates.performer == who.name and agreed.0 <= today and agreed.1 <= day and agreed > latest {
      latest = agreed
      amount = given
    }
  }

  amount
}

fn cycle_fee(history: [Entry], who: Who, deal: Deal, cycle: Int, today: Int) -> Money {
  rate(history, who, deal, :holding, deal.first_day() + (cycle - 1) * deal.cycle_days(), today)
}

fn airing_fee(history: [Entry], who: Who, deal: Deal, day: Int) -> Money {
  rate(history, who, deal, :use, day, day)
}

fn World.deal(self, who: Who) -> Deal {
  if who is :ana { @ana } else { @ben }
}

// Each one is the shortest that's allowed, plus its extra days. None runs past January 30.
fn World.extensions(self) -> List<Entry> {
  var entries = List<Entry>(), taken = Set<(Int, Who)>()
  for (day, step) in @steps.sorted_by(dated => dated.0) {
    :extension(who, extra_days) = step else continue
    ends = max(last_day(entries, who, @deal(who), day) + 1, day) + extra_days
    if ends <= 30 and taken.add((day, who)) {
      entries.push(on(day, extension_of(who.name, january(ends))))
    }
  }

  entries
}

// These leave out the ones that would be refused.
fn World.rates(self) -> List<Entry> {
  var entries = List<Entry>(), taken = Set<(Int, Who, Int)>()
  for (day, step) in @steps {
    :rates(who, delay, holding_fee, use_fee) = step else continue
    if holding_fee is none and use_fee is none { continue }
    if not taken.add((day, who, delay else 0)) { continue }
    entries.push(
      on(
        day,
        rates_of(
          who.name,
          delay.map(days => january(day + days)),
          holding_fee.map(fee => Amount(Money(fee))),
          use_fee.map(fee => Amount(Money(fee))),
        ),
      )
    )
  }

  entries
}

// These leave out the ones that would be refused. The version starts with Ben, unless its first
// recut has nobody in it.
fn World.ad_lib_cuts(self) -> List<Entry> {
  var entries = List<Entry>(), taken = Set.of([1]), has_had_cast = false
  var first: List<Name> = ["ben"]
  for (day, step) in @steps.sorted_by(dated => dated.0) {
    :recut(has_ana, has_ben) = step else continue
    cast = Who.all.filter(who => if who is :ana { has_ana } else { has_ben })
    if (cast.is_empty() and has_had_cast) or not taken.add(day) { continue }
    if cast.is_empty() { first = [] } else { has_had_cast = true }
    entries.push(on(day, cut("ad_lib", cast.map(who => who.name))))
  }

  entries + [on(1, cut("ad_lib", first))]
}

fn World.dossier(self) -> Dossier {
  extensions = @extensions()
  rates = @rates()
  var file = Dossier { title: "Fizz", contracts: [] }
  for (day, step) in @steps {
    event = match step {
      :holding(who, cycle, amount) =>
        hold(who.name, 1 + cycle % cycles_on(extensions, who, @deal(who), day).size, Money(amount))
      :current_fee(who) => {
        at = cycles_on(extensions, who, @deal(who), day).find_where(days => days.has(day))
          else continue
        hold(who.name, at + 1, cycle_fee(rates, who, @deal(who), at + 1, day))
      }
      :consent(who) => consent_of(who.name)
      :use_payment(who, amount) => pay_use(who.name, Money(amount))
      :airing(version) => air(version.name)
      :recut(_, _) | :extension(_, _) | :rates(_, _, _, _) | :transfer(_, _, _) => continue
    }

    file.history.push(on(day, event))
  }

  file.history.extend(extensions + rates)

  for event in [cut("solo", ["ana"]), cut("duet", ["ana", "ben"])] {
    file.history.push(on(1, event))
  }

  file.history.extend(@ad_lib_cuts())

  for who in Who.all {
    deal = @deal(who)
    file.contracts.push(Contract {
      performer: who.name,
      starts: january(deal.first_day()),
      ends: january(deal.signed_last_day()),
      holding_fee: Money(deal.fee),
      use_fee: Money(deal.use_fee),
      cycle_days: deal.cycle_days(),
      grace_days: deal.grace_days(),
    })

    for cycle in 1..=min(deal.prepaid, cycles_on(extensions, who, deal, 1).size) {
      file.history.push(on(1, hold(who.name, cycle, Money(deal.fee))))
    }
  }

  @add_transfers(edit file.history)
  file
}

// Each is for a cycle that isn't over, and is cut down to the most that's allowed.
fn World.add_transfers(self, edit history: List<Entry>) {
  for (day, step) in @steps.sorted_by(dated => dated.0) {
    :transfer(who, cycles_ahead, amount) = step else continue
    cycles = cycles_on(history, who, @deal(who), day)
    first = cycles.find_where(days => days[days.size - 1] >= day) else continue
    cycle = 1 + first + cycles_ahead % (cycles.size - first)
    most = most_to_transfer(history, who, @deal(who), cycle, day)
    history.push(on(day, transfer_of(who.name, cycle, min(Money(amount), most))))
  }
}

// Adds up what was sent for a cycle by this day.
fn sent(history: [Entry], who: Who, cycle: Int, day: Int) -> Money {
  history.sum(entry => match entry.event.value {
    :holding_payment(payment)
      if payment.performer == who.name and payment.cycle == cycle and entry.date.day <= day =>
        Money(payment.amount)
    else => 0
  })
}

// Adds up the part of that which came while the contract hadn't ended.
fn sent_in_term(history: [Entry], who: Who, deal: Deal, cycle: Int, day: Int) -> Money {
  history.sum(entry => match entry.event.value {
    :holding_payment(payment)
      if payment.cycle == cycle
        and payment.performer == who.name
        and entry.date.day <= day
        and entry.date.day <= last_day(history, who, deal, entry.date.day) => Money(payment.amount)
    else => 0
  })
}

// One coin of a transfer. It comes from no cycle if it was paid too late.
data Move { day: Int, from: Int?, to: Int }

// Returns what the moves so far have added to a cycle, which is negative if they took from it.
fn gained(moves: [Move], cycle: Int, day: Int) -> Money {
  Money(moves.count(move => move.day <= day and move.to == cycle))
    - Money(moves.count(move => move.day <= day and move.from == cycle))
}

fn held(history: [Entry], moves: [Move], who: Who, deal: Deal, cycle: Int, day: Int) -> Money {
  sent_in_term(history, who, deal, cycle, day) + gained(moves, cycle, day)
}

// Returns the money that came too late and hasn't been moved, and then what each cycle has beyond
// its fee, which is negative if it's short.
fn balances(
  history: [Entry],
  moves: [Move],
  who: Who,
  deal: Deal,
  today: Int,
) -> (Money, List<Money>) {
  var late = -Money(moves.count(move => move.day <= today and move.from is none))
  var extras = List<Money>()
  for at, days in cycles_on(history, who, deal, today) {
    in_time = sent_in_term(history, who, deal, at + 1, min(today, days[days.size - 1]))
    late += sent(history, who, at + 1, today) - in_time
    fee = cycle_fee(history, who, deal, at + 1, today)
    extras.push(in_time + gained(moves, at + 1, today) - fee)
  }

  (late, extras)
}

// Carries out their transfers one coin at a time, since every amount here is whole.
fn moves_of(history: [Entry], who: Who, deal: Deal) -> List<Move> {
  var moves = List<Move>()
  transfers = history.filter(entry => entry.event.value is :transfer(_))
  for entry in transfers.sorted_by(entry => entry.date) {
    :transfer(transfer) = entry.event.value else continue
    if transfer.performer != who.name { continue }
    for _ in 0..transfer.amount.units / 100 {
      (late, extras) = balances(history, moves, who, deal, entry.date.day)
      from = if late > 0 { none } else { extras.find_where(extra => extra > 0).map(at => at + 1) }
      moves.push(Move { day: entry.date.day, from, to: transfer.cycle })
    }
  }

  moves
}

fn most_to_transfer(history: [Entry], who: Who, deal: Deal, cycle: Int, today: Int) -> Money {
  (late, extras) = balances(history, moves_of(history, who, deal), who, deal, today)
  min(late + extras.sum(extra => max(extra, 0)), max(-extras[cycle - 1], 0))
}

fn bound_days(history: [Entry], who: Who, deal: Deal) -> List<Int> {
  extensions = history.filter(entry => entry.event.value is :extension(_))
  rates = history.filter(entry => entry.event.value is :rates(_))
  moves = moves_of(history, who, deal)
  var bound = List<Int>(), is_free = false
  for at, days in cycles_on(extensions, who, deal, 31) {
    var has_consented = false
    for days_in, day in days {
      if wakes_up_free(extensions, who, deal, day) {
        is_free = true
        has_consented = false
      }

      if day > last_day(extensions, who, deal, day) { continue }
      is_paid =
        held(history, moves, who, deal, at + 1, day) >= cycle_fee(rates, who, deal, at + 1, day)
      if is_free and history.has(on(day, consent_of(who.name))) { has_consented = true }
      if has_consented and is_paid { is_free = false }
      if not is_free { bound.push(day) }
      if days_in == deal.grace_days() and not is_paid { is_free = true }
    }
  }

  bound
}

fn cast_on(history: [Entry], version: Str, day: Int) -> List<Who> {
  for cut_day in reverse 1..day + 1 {
    for entry in history {
      if entry.date.day == cut_day
          and entry.event.value is :version(made)
          and made.name == version {
        return Who.all.filter(who => made.cast.has(who.name))
      }
    }
  }

  panic("every version is cut on January 1")
}

fn World.may_run(self, history: [Entry], version: Str, day: Int) -> Bool {
  cast_on(history, version, day).all(who => bound_days(history, who, @deal(who)).has(day))
}

// Spends each cycle's holding fee on its airings one by one, until it's gone.
fn use_fees_owed(history: [Entry], who: Who, deal: Deal, today: Int) -> Money {
  bound = bound_days(history, who, deal)
  cycles = cycles_on(history, who, deal, today)
  moves = moves_of(history, who, deal)
  var unspent = List.filled_by(cycles.size, at => {
    min(
      cycle_fee(history, who, deal, at + 1, today),
      held(history, moves, who, deal, at + 1, min(today, cycles[at].max() else 0)),
    )
  })

  var owed: Money = 0
  for entry in history {
    day = entry.date.day
    if day > today { continue }
    if entry.event.value is :use_payment(payment) and payment.performer == who.name {
      owed -= payment.amount
    }

    :airing(airing) = entry.event.value else continue
    if not cast_on(history, airing.version, day).has(who) { continue }
    fee = airing_fee(history, who, deal, day)
    owed += fee
    if bound.has(day) and cycles.find_where(days => days.has(day)) is some(at) {
      spent = min(unspent[at], fee)
      unspent[at] -= spent
      owed -= spent
    }
  }

  owed
}

fn check_against_model(world: World) {
  file = world.dossier()
  for day in 1..=21 {
    ad = file.as_of(january(day))
    for who in Who.all {
      deal = world.deal(who)
      account = ad.accounts[who.name]
      expect ad.is_bound(who.name) == bound_days(file.history, who, deal).has(day)
      expect account.use_fees_owed() == use_fees_owed(file.history, who, deal, day)
      expect account.holding_fees_paid()
        == List
          .filled_by(
            cycles_on(file.history, who, deal, day).size,
            at => sent(file.history, who, at + 1, day),
          )
          .sum()
    }

    for version in Cut.all {
      expect ad.is_usable(version.name) == world.may_run(file.history, version.name, day)
    }

    expect ad.breaches.size == file.history.count(entry => {
      entry.date.day <= day
        and entry.event.value is :airing(airing)
        and not world.may_run(file.history, airing.version, entry.date.day)
    })
  }
}

// Returns the days so far on which they were on the air, once for each airing.
fn days_aired(history: [Entry], who: Who, today: Int) -> List<Int> {
  history
    .filter(entry => {
      entry.date.day <= today
        and entry.event.value is :airing(airing)
        and cast_on(history, airing.version, entry.date.day).has(who)
    })
    .map(entry => entry.date.day)
}

fn cycle_rows(history: [Entry], who: Who, deal: Deal, today: Int) -> List<CycleRow> {
  bound = bound_days(history, who, deal)
  aired = days_aired(history, who, today)
  moves = moves_of(history, who, deal)
  var rows = List<CycleRow>()
  for at, days in cycles_on(history, who, deal, today) {
    airings = aired.filter(day => days.has(day) and bound.has(day))
    has_payment = history.any(
      entry => entry.date.day <= today and match entry.event.value {
        :holding_payment(payment) => payment.performer == who.name and payment.cycle == at + 1
        :transfer(transfer) => transfer.performer == who.name and transfer.cycle == at + 1
        else => false
      }
    )

    if airings.is_empty() and not has_payment { continue }

    ends = days[days.size - 1]
    fee = cycle_fee(history, who, deal, at + 1, today)
    holding_paid = min(fee, held(history, moves, who, deal, at + 1, min(today, ends)))
    use_fees = airings.sum(day => airing_fee(history, who, deal, day))
    rows.push(CycleRow {
      cycle: at + 1,
      starts: january(days[0]),
      ends: january(ends),
      holding_paid,
      use_fees,
      credit: min(holding_paid, use_fees),
    })
  }

  rows
}

// Returns the day after they were last bound, if they've been let go. Missing a deadline on the
// contract's last day counts too.
fn release_day(history: [Entry], who: Who, deal: Deal, today: Int) -> Int? {
  last_bound = try bound_days(history, who, deal).last_where(day => day <= today)
  last_cycle = cycles_on(history, who, deal, today).size
  moves = moves_of(history, who, deal)
  is_paid_up = held(history, moves, who, deal, last_cycle, last_bound)
    >= cycle_fee(history, who, deal, last_cycle, today)
  has_served = last_bound == last_day(history, who, deal, today) and is_paid_up
  if last_bound == today or has_served { return none }
  last_bound + 1
}

fn to_rebind(history: [Entry], who: Who, deal: Deal, today: Int) -> Rebinding? {
  released = try release_day(history, who, deal, today)
  cycles = cycles_on(history, who, deal, today)
  at = try cycles.find_where(days => days.has(today))
  days = cycles[at]
  late_extension = days.last_where(day => day <= today and wakes_up_free(history, who, deal, day))
  since = max(released, late_extension else released)
  fee = cycle_fee(history, who, deal, at + 1, today)
  moves = moves_of(history, who, deal)
  Rebinding {
    needs_consent: not days.any(
      day => since <= day <= today and history.has(on(day, consent_of(who.name)))
    ),
    cycle: at + 1,
    amount: max(fee - held(history, moves, who, deal, at + 1, today), 0),
    cycle_ends: january(days[days.size - 1]),
  }
}

fn rate_rows(history: [Entry], who: Who, deal: Deal, today: Int) -> List<RateRow>? {
  theirs = history.filter(entry => {
    entry.date.day <= today and entry.event.value is :rates(rates) and rates.performer == who.name
  })

  if theirs.is_empty() { return none }
  var rows = List<RateRow>()
  for day in deal.first_day()..=31 {
    holding_fee = rate(theirs, who, deal, :holding, day, today)
    use_fee = rate(theirs, who, deal, :use, day, today)
    if rows.last()?.holding_fee != holding_fee or rows.last()?.use_fee != use_fee {
      rows.push(RateRow { from: january(day), holding_fee, use_fee })
    }
  }

  rows
}

fn performer_row(history: [Entry], who: Who, deal: Deal, today: Int) -> PerformerRow {
  var standing = Standing.released
  if bound_days(history, who, deal).has(today) { standing = :bound }
  if today < deal.first_day() { standing = :not_started }
  if today > last_day(history, who, deal, today) { standing = :ended }

  cycles = cycle_rows(history, who, deal, today)
  holding_fees_paid = cycles.sum(row => sent(history, who, row.cycle, today))
  PerformerRow {
    name: who.name,
    standing,
    starts: january(deal.first_day()),
    ends: january(last_day(history, who, deal, today)),
    current_cycle: cycles_on(history, who, deal, today)
      .find_where(days => days.has(today))
      .map(at => at + 1),
    released_on: release_day(history, who, deal, today).map(day => january(day)),
    to_rebind: to_rebind(history, who, deal, today),
    holding_fees_paid,
    unapplied: holding_fees_paid - cycles.sum(row => row.holding_paid),
    use_fees: days_aired(history, who, today).sum(day => airing_fee(history, who, deal, day)),
    credit: cycles.sum(row => row.credit),
    use_fees_paid: history.sum(entry => match entry.event.value {
      :use_payment(payment) if payment.performer == who.name and entry.date.day <= today =>
        Money(payment.amount)
      else => 0
    }),
    use_fees_owed: use_fees_owed(history, who, deal, today),
    cycles,
    rates: rate_rows(history, who, deal, today),
  }
}

// Returns the names of those in a version who are bound that day, and then of the others.
fn World.split_cast(self, history: [Entry], version: Str, day: Int) -> (List<Text>, List<Text>) {
  var bound = List<Text>(), not_bound = List<Text>()
  for who in cast_on(history, version, day) {
    edit names = if bound_days(history, who, @deal(who)).has(day) { bound } else { not_bound }
    names.push(who.name)
  }

  (bound, not_bound)
}

fn World.breaches(self, history: [Entry], today: Int) -> List<Breach> {
  var breaches = List<Breach>()
  for entry in history.sorted_by(entry => entry.date) {
    :airing(airing) = entry.event.value else continue
    (_, performers) = @split_cast(history, airing.version, entry.date.day)
    if entry.date.day <= today and not performers.is_empty() {
      breaches.push(Breach { date: entry.date, version: airing.version, performers })
    }
  }

  breaches
}

// Lists what's missing from the fee of each cycle that isn't over.
fn unpaid_fees(history: [Entry], who: Who, deal: Deal, today: Int) -> List<upkeep.Fee> {
  moves = moves_of(history, who, deal)
  var fees = List<upkeep.Fee>()
  for at, days in cycles_on(history, who, deal, today) {
    ends = days[days.size - 1]
    amount =
      cycle_fee(history, who, deal, at + 1, today) - held(history, moves, who, deal, at + 1, today)
    if ends >= today and amount > 0 {
      due = january(days.get(deal.grace_days()) else ends)
      fees.push(upkeep.Fee { performer: who.name, cycle: at + 1, due, amount })
    }
  }

  fees
}

// Returns the first of those, if they're bound or yet to start.
fn next_fee(history: [Entry], who: Who, deal: Deal, today: Int) -> upkeep.Fee? {
  if today >= deal.first_day() and not bound_days(history, who, deal).has(today) { return none }
  unpaid_fees(history, who, deal, today).first()
}

// Goes through each unpaid fee, and asks which usable versions reach its deadline.
fn World.fees_due(
  self,
  history: [Entry],
  versions: [Text],
  today: Int,
  horizon: Int,
) -> List<upkeep.DueFee> {
  usable = versions.filter(version => @may_run(history, version, today))
  var fees = List<upkeep.DueFee>()
  for who in Who.all {
    for fee in unpaid_fees(history, who, @deal(who), today) {
      due = fee.due.day
      edits = usable.filter(version => {
        cast = cast_on(history, version, today)
        cast.has(who) and cast.all(other => due <= last_day(history, other, @deal(other), today))
      })

      if due > horizon or edits.is_empty() { continue }
      fees.push(upkeep.DueFee {
        due: fee.due,
        performer: who.name,
        cycle: fee.cycle,
        amount: fee.amount,
        edits,
      })
    }
  }

  fees.sorted_by(fee => (fee.due, fee.performer == "ben"))
}

// Gives a row to each performer who has a next fee, and none in `due`.
fn World.other_fees_due(
  self,
  history: [Entry],
  versions: [Text],
  due: [upkeep.DueFee],
  today: Int,
  horizon: Int,
) -> List<upkeep.DueFee> {
  var fees = List<upkeep.DueFee>()
  for who in Who.all {
    fee = next_fee(history, who, @deal(who), today) else continue
    if fee.due.day > horizon or due.any(listed => listed.performer == who.name) { continue }
    edits = versions.filter(version => cast_on(history, version, today).has(who))
    fees.push(upkeep.DueFee {
      due: fee.due,
      performer: who.name,
      cycle: fee.cycle,
      amount: fee.amount,
      edits,
    })
  }

  fees.sorted_by(fee => (fee.due, fee.performer == "ben"))
}

// Checks every field that a user reads. The quotes are only matched with upkeep's, which
// check_quotes tries out.
fn check_report(world: World, horizon: Day?) {
  file = world.dossier()
  for day in 1..=21 {
    through = horizon.map(last => january(max(last, day)))
    report = Report.of(file, january(day), through)
    ad = file.as_of(january(day))
    expect report.title == "Fizz" and report.date == january(day)
    expect report.edits.map(row => row.name).sorted() == ["ad_lib", "duet", "solo"]
    for row in report.edits {
      expect row.is_usable == world.may_run(file.history, row.name, day)
      expect (row.bound, row.not_bound) == world.split_cast(file.history, row.name, day)
      expect row.upkeep == upkeep.quote(ad, row.name, through)
    }

    expect report.cost_of_all == upkeep.cost_of_all(ad, through)
    versions = report.edits.map(row => row.name)
    due = world.fees_due(file.history, versions, day, through?.day else 31)
    expect upkeep.fees_due(ad, through) == due and report.cost_of_all == due.sum(fee => fee.amount)
    expect upkeep.other_fees_due(ad, through)
      == world.other_fees_due(file.history, versions, due, day, through?.day else 31)
    expect report.performers
      == Who.all.map(who => performer_row(file.history, who, world.deal(who), day))
    expect report.breaches == world.breaches(file.history, day)
    expect report.later_entries == file.history.count(entry => entry.date.day > day)
  }
}

// Pays each fee on the day that it's due, and says whether the version was usable all along.
fn survives(take ad: Commercial, version: Cut, fees: [upkeep.Fee], through: Int) -> Bool {
  for day in ad.date().day..=through {
    ad.advance_to(january(day))
    if not ad.is_usable(version.name) { return false }
    for fee in fees {
      if fee.due == january(day) { ad.record(hold(fee.performer, fee.cycle, fee.amount)) }
    }
  }

  true
}

// Checks that paying a quote keeps a version usable, and that its dates are exact.
fn check_quotes(world: World, horizon: Day?) {
  file = world.dossier()
  for day in 1..=(horizon else 20) {
    ad = file.as_of(january(day))
    var all_fees = List<upkeep.Fee>()
    due = upkeep.fees_due(ad, horizon.map(last => january(last))).map(fee => fee.to_fee())
    for version in Cut.all {
      quote = upkeep.quote(ad, version.name, horizon.map(last => january(last))) else continue
      through = quote.through else continue
      fees = quote.fees else panic("a quote lists its fees by default")
      expect survives(ad, version, fees, through.day) and survives(ad, version, due, through.day)
      expect upkeep.quote(ad, version.name, through, lists_fees: false)
        == upkeep.Quote { ..quote, fees: none }
      expect quote.cost == fees.sum(fee => fee.amount)
      for fee in fees {
        all_fees.push_unique(fee)

        // Missing a fee that's due on the last day releases the performer only once that's over.
        expect fee.due == through
          or not survives(ad, version, fees.filter(other => other != fee), through.day)
      }

      unpaid_until = quote.runs_until?.day else panic("a cast has dates")
      expect survives(ad, version, [], unpaid_until)
        and not survives(ad, version, [], unpaid_until + 1)

      expiry = cast_on(file.history, version.name, day)
        .map(who => last_day(file.history, who, world.deal(who), day))
        .min()
      expect quote.expires?.day == expiry and through.day == min(expiry else 0, horizon else 31)
    }

    expect upkeep.cost_of_all(ad, horizon.map(last => january(last)))
      == all_fees.sum(fee => fee.amount)
  }
}

test "every day agrees with the model" (world: World) { check_against_model(world) }

test "every day's report agrees with the model" (world: World, horizon: Day?) {
  check_report(world, horizon)
}

test "quotes are enough, and no more than enough" (world: World, horizon: Day?) {
  check_quotes(world, horizon)
}

fn random_deal(edit rng: random.Rng) -> Deal {
  Deal {
    start: rng.below(3),
    extra_days: 8 + rng.below(9),
    extra_cycle_days: rng.below(5),
    grace: rng.below(5),
    fee: rng.below(5),
    use_fee: rng.below(5),
    prepaid: rng.below(3),
  }
}

fn random_step(edit rng: random.Rng) -> Step {
  who = Who.all[rng.below(2)]
  match rng.below(8) {
    0 => :holding(who, rng.below(5), rng.below(5))
    1 | 2 => :current_fee(who)
    3 => :consent(who)
    4 => :use_payment(who, rng.below(5))
    5 => :recut(rng.below(2) == 0, rng.below(2) == 0)
    else => :airing(Cut.all[rng.below(3)])
  }
}

// Generated histories are short, so they seldom have a release, a consent and a payment together.
fn busy_world(edit rng: random.Rng) -> World {
  var world = World { ana: random_deal(edit rng), ben: random_deal(edit rng), steps: [] }
  for _ in 0..50 { world.steps.push((1 + rng.below(16), random_step(edit rng))) }
  world
}

// The kinds of world that are drawn, and how many of each have their days and reports checked.
table Mix     | day_draws: Int | report_draws: Int {
  busy        | 200            | 100
  extended    | 200            | 100
  repriced    | 150            | 100
  transferred | 100            | 60
}

fn draw_world(mix: Mix, edit rng: random.Rng) -> World {
  match mix {
    :busy => busy_world(edit rng)
    :extended => extended_world(edit rng)
    :repriced => repriced_world(edit rng)
    :transferred => transferred_world(edit rng)
  }
}

fn draw_horizon(edit rng: random.Rng) -> Day? {
  if rng.below(2) == 0 { none } else { 1 + rng.below(16) }
}

test "drawn histories and their quotes agree with the model" {
  mix = each(Mix.all)
  var rng = random.new(each(0..mix.day_draws))
  world = draw_world(mix, edit rng)
  check_against_model(world)
  check_quotes(world, draw_horizon(edit rng))
}

test "the reports of drawn histories agree with the model" {
  mix = each(Mix.all)
  var rng = random.new(each(0..mix.report_draws))
  world = draw_world(mix, edit rng)
  check_report(world, draw_horizon(edit rng))
}

// Shortens a busy world's contracts and extends them, so that many end before they're extended.
fn extended_world(edit rng: random.Rng) -> World {
  var world = busy_world(edit rng)
  world.ana.extra_days = 1 + rng.below(8)
  world.ben.extra_days = 1 + rng.below(8)
  for _ in 0..8 {
    who = Who.all[rng.below(2)]
    world.steps.push((1 + rng.below(16), :extension(who, rng.below(5))))
    world.steps.push((1 + rng.below(16), :consent(who)))
  }

  world
}

// Later payments and extensions may rely on the one that's taken out, so they go with it.
test "an extension changes no earlier report, apart from the count of later entries" {
  var rng = random.new(each(0..100))
  file = extended_world(edit rng).dossier()
  for extension in file.history.filter(entry => entry.event.value is :extension(_)) {
    without = Dossier {
      ..file,
      history: file.history.filter(entry => {
        entry.date < extension.date
          or entry.event.value is not (:extension(_) | :holding_payment(_))
      }),
    }

    for day in 1..extension.date.day {
      before = Report.of(without, january(day))
      later_entries = before.later_entries + file.history.size - without.history.size
      expect Report.of(file, january(day)) == Report { ..before, later_entries }
    }
  }
}

fn few_or_none(edit rng: random.Rng) -> Few? {
  if rng.below(3) == 0 { none } else { rng.below(5) }
}

// Adds new rates to a busy or an extended world, with more payments and consents so that not
// everyone stays released.
fn repriced_world(edit rng: random.Rng) -> World {
  var world = if rng.below(2) == 0 { busy_world(edit rng) } else { extended_world(edit rng) }
  for _ in 0..12 {
    who = Who.all[rng.below(2)]
    step = Step.rates(who, few_or_none(edit rng), few_or_none(edit rng), few_or_none(edit rng))
    world.steps.push((1 + rng.below(16), step))
    day = 1 + rng.below(16)
    world.steps.push((day, :consent(who)))
    world.steps.push((day, :current_fee(who)))
  }

  world
}

test "new rates change no earlier report, and no fee from before their `from`" {
  var rng = random.new(each(0..40))
  file = repriced_world(edit rng).dossier()
  for entry in file.history {
    :rates(rates) = entry.event.value else continue
    without = Dossier { ..file, history: file.history.filter(other => other != entry) }
    for day in 1..entry.date.day {
      before = Report.of(without, january(day))
      later_entries = before.later_entries + 1
      expect Report.of(file, january(day)) == Report { ..before, later_entries }
    }

    from = (rates.from else entry.date).day_number()
    eve = schedule.date_of(from - 1)
    expect file.as_of(eve).accounts[rates.performer].use_fees()
      == without.as_of(eve).accounts[rates.performer].use_fees()

    account = file.as_of(january(31)).accounts[rates.performer]
    other = without.as_of(january(31)).accounts[rates.performer]
    for cycle in 1..=account.schedule.cycle_count() {
      expect account.schedule.start_of(cycle) >= from
        or account.fee_for(cycle) == other.fee_for(cycle)
    }
  }
}

// Adds transfers to a repriced world, with payments for its later cycles so that a raise often
// follows a transfer from the same cycle.
fn transferred_world(edit rng: random.Rng) -> World {
  var world = repriced_world(edit rng)
  for _ in 0..10 {
    who = Who.all[rng.below(2)]
    world.steps.push((1 + rng.below(4), :holding(who, rng.below(5), rng.below(5))))
    world.steps.push((1 + rng.below(12), :transfer(who, rng.below(5), rng.below(5))))
  }

  world
}

test "a transfer may be as large as the model allows, and not a cent more" {
  var rng = random.new(each(0..100))
  world = transferred_world(edit rng)
  file = world.dossier()
  who = Who.all[rng.below(2)]
  day = 1 + rng.below(16)
  history = file.history.filter(entry => entry.date.day <= day)
  for at, days in cycles_on(history, who, world.deal(who), day) {
    most = most_to_transfer(history, who, world.deal(who), at + 1, day)
    for amount in [most, most + 0.01] {
      longer = Dossier {
        ..file,
        history: history + [on(day, transfer_of(who.name, at + 1, amount))],
      }

      if amount == most and day <= days[days.size - 1] {
        expect longer.as_of(january(day)) succeeds
      } else {
        expect longer.as_of(january(day)) fails :entry(_, _)
      }
    }
  }
}

// Later transfers may rely on the one that's taken out, so they go with it.
test "a transfer changes no earlier report, and nobody's total on any date" {
  var rng = random.new(each(0..40))
  file = transferred_world(edit rng).dossier()
  for transfer in file.history.filter(entry => entry.event.value is :transfer(_)) {
    without = Dossier {
      ..file,
      history: file.history.filter(entry => {
        entry.date < transfer.date or entry.event.value is not :transfer(_)
      }),
    }

    for day in 1..=21 {
      before = Report.of(without, january(day))
      after = Report.of(file, january(day))
      later_entries = before.later_entries + file.history.size - without.history.size
      expect day >= transfer.date.day or after == Report { ..before, later_entries }
      expect after.performers.map(row => (row.holding_fees_paid, row.use_fees_paid))
        == before.performers.map(row => (row.holding_fees_paid, row.use_fees_paid))
    }
  }
}

// This reads the text, so it doesn't matter which section has the row.
test "whoever is bound or yet to start has their next fee printed once, unless it's too far off" {
  var rng = random.new(each(0..60))
  world = if rng.below(2) == 0 { busy_world(edit rng) } else { transferred_world(edit rng) }
  file = world.dossier()
  for day in 1..=21 {
    through: Date? = if rng.below(2) == 0 { none } else { january(day + rng.below(5)) }
    printed = layout.text(Report.of(file, january(day), through, lists_due: true))
    for who in Who.all {
      fee = next_fee(file.history, who, world.deal(who), day) else continue
      row = "{fee.due} {fee.performer} {fee.cycle} {fee.amount} "
      expect printed.lines().count(line => line.words().list().join(" ").starts_with(row))
        == Int(fee.due <= (through else fee.due))
    }
  }
}

// Which of a day's edits or breaches is listed first does follow the file, so those are sorted.
fn sorted_report(file: Dossier, day: Int) -> Report {
  var report = Report.of(file, january(day))
  report.edits.sort_by(row => row.name[..])
  report.breaches.sort_by(breach => (breach.date, breach.version[..]))
  report
}

test "the order of a history's entries doesn't matter" {
  var rng = random.new(each(0..100))
  world = draw_world(each(Mix.all), edit rng)
  file = world.dossier()
  var shuffled = copy file
  rng.shuffle(edit shuffled.history)
  for day in 1..=21 {
    expect sorted_report(shuffled, day) == sorted_report(file, day)
  }
}
