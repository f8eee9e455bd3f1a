// A slow model, which lives through January one day at a time. It borrows the library's types to
// give its answers in, and must call none of the library's rules.
import ../account { Standing }
import ../commercial { Breach }
import ../dossier { Entry }
import ../helpers { consent_of, january, on }
import ../money { Money }
import ../report { CycleRow, PerformerRow, RateRow, Rebinding }
import ../upkeep

pub type Who = ana | ben
pub type Day = Int where 1 <= it <= 16
pub type Few = Int where 0 <= it <= 4
type Kind = holding | use

// `prepaid` is the number of cycles paid on January 1, so that not everyone is released at once.
pub data Deal {
  start: Few,
  extra_days: Day,
  extra_cycle_days: Few,
  grace: Few,
  fee: Few,
  use_fee: Few,
  prepaid: Few,
}

pub fn Deal.first_day(self) -> Int { 1 + @start }
pub fn Deal.signed_last_day(self) -> Int { @first_day() + @extra_days - 1 }
pub fn Deal.cycle_days(self) -> Int { 1 + @extra_cycle_days }
pub fn Deal.grace_days(self) -> Int { @grace % @cycle_days() }

pub data Deals { ana: Deal, ben: Deal }

pub fn Deals.of(self, who: Who) -> Deal {
  if who is :ana { @ana } else { @ben }
}

// Returns the contract's last day, as it stands today.
pub fn last_day(history: [Entry], who: Who, deal: Deal, today: Int) -> Int {
  var latest = 0, ends = deal.signed_last_day()
  for entry in history {
    :extension(extension) = entry.event.value else continue
    if extension.performer == who.name and latest < entry.date.day <= today {
      latest = entry.date.day
      ends = extension.ends.day
    }
  }

  ends
}

// Says whether a day begins with the contract over, whether or not it's then extended.
fn wakes_up_free(history: [Entry], who: Who, deal: Deal, day: Int) -> Bool {
  day > last_day(history, who, deal, day - 1)
}

// Returns the days of each cycle, as they stand today.
pub fn cycles_on(history: [Entry], who: Who, deal: Deal, today: Int) -> List<List<Int>> {
  var cycles = List<List<Int>>()
  for day in deal.first_day()..=last_day(history, who, deal, today) {
    if cycles.last() is none or cycles.last()?.size == deal.cycle_days() { cycles.push([]) }
    cycles[cycles.size - 1].push(day)
  }

  cycles
}

// Returns a fee's rate on `day`, as it stands today.
fn rate(history: [Entry], who: Who, deal: Deal, kind: Kind, day: Int, today: Int) -> Money {
  var latest = (0, 0), amount = Money(if kind is :holding { deal.fee } else { deal.use_fee })
  for entry in history {
    :rates(rates) = entry.event.value else continue
    given = (if kind is :holding { rates.holding_fee } else { rates.use_fee }) else continue
    agreed = (Int(entry.date.day), Int((rates.from else entry.date).day))
    if rates.performer == who.name and agreed.0 <= today and agreed.1 <= day and agreed > latest {
      latest = agreed
      amount = given
    }
  }

  amount
}

pub fn cycle_fee(history: [Entry], who: Who, deal: Deal, cycle: Int, today: Int) -> Money {
  rate(history, who, deal, :holding, deal.first_day() + (cycle - 1) * deal.cycle_days(), today)
}

fn airing_fee(history: [Entry], who: Who, deal: Deal, day: Int) -> Money {
  rate(history, who, deal, :use, day, day)
}

// Adds up what was sent for a cycle by this day.
pub fn sent(history: [Entry], who: Who, cycle: Int, day: Int) -> Money {
  history.sum(entry => match entry.event.value {
    :holding_payment(payment)
      if payment.performer == who.name and payment.cycle == cycle and entry.date.day <= day =>
        Money(payment.amount)
    else => 0
  })
}

// Adds up the part of that which came while the contract hadn't ended.
fn sent_in_term(history: [Entry], who: Who, deal: Deal, cycle: Int, day: Int) -> Money {
  history.sum(entry => match entry.event.value {
    :holding_payment(payment)
      if payment.cycle == cycle
        and payment.performer == who.name
        and entry.date.day <= day
        and entry.date.day <= last_day(history, who, deal, entry.date.day) => Money(payment.amount)
    else => 0
  })
}

// One coin of a transfer. It comes from no cycle if it was paid too late.
data Move { day: Int, from: Int?, to: Int }

// Returns what the moves so far have added to a cycle, which is negative if they took from it.
fn gained(moves: [Move], cycle: Int, day: Int) -> Money {
  Money(moves.count(move => move.day <= day and move.to == cycle))
    - Money(moves.count(move => move.day <= day and move.from == cycle))
}

fn held(history: [Entry], moves: [Move], who: Who, deal: Deal, cycle: Int, day: Int) -> Money {
  sent_in_term(history, who, deal, cycle, day) + gained(moves, cycle, day)
}

// Returns the money that came too late and hasn't been moved, and then what each cycle has beyond
// its fee, which is negative if it's short.
fn balances(
  history: [Entry],
  moves: [Move],
  who: Who,
  deal: Deal,
  today: Int,
) -> (Money, List<Money>) {
  var late = -Money(moves.count(move => move.day <= today and move.from is none))
  var extras = List<Money>()
  for at, days in cycles_on(history, who, deal, today) {
    in_time = sent_in_term(history, who, deal, at + 1, min(today, days[days.size - 1]))
    late += sent(history, who, at + 1, today) - in_time
    fee = cycle_fee(history, who, deal, at + 1, today)
    extras.push(in_time + gained(moves, at + 1, today) - fee)
  }

  (late, extras)
}

// Carries out their transfers one coin at a time, since every amount here is whole.
fn moves_of(history: [Entry], who: Who, deal: Deal) -> List<Move> {
  var moves = List<Move>()
  transfers = history.filter(entry => entry.event.value is :transfer(_))
  for entry in transfers.sorted_by(entry => entry.date) {
    :transfer(transfer) = entry.event.value else continue
    if transfer.performer != who.name { continue }
    for _ in 0..transfer.amount.units / 100 {
      (late, extras) = balances(history, moves, who, deal, entry.date.day)
      from = if late > 0 { none } else { extras.find_where(extra => extra > 0).map(at => at + 1) }
      moves.push(Move { day: entry.date.day, from, to: transfer.cycle })
    }
  }

  moves
}

pub fn most_to_transfer(history: [Entry], who: Who, deal: Deal, cycle: Int, today: Int) -> Money {
  (late, extras) = balances(history, moves_of(history, who, deal), who, deal, today)
  min(late + extras.sum(extra => max(extra, 0)), max(-extras[cycle - 1], 0))
}

pub fn bound_days(history: [Entry], who: Who, deal: Deal) -> List<Int> {
  extensions = history.filter(entry => entry.event.value is :extension(_))
  rates = history.filter(entry => entry.event.value is :rates(_))
  moves = moves_of(history, who, deal)
  var bound = List<Int>(), is_free = false
  for at, days in cycles_on(extensions, who, deal, 31) {
    var has_consented = false
    for days_in, day in days {
      if wakes_up_free(extensions, who, deal, day) {
        is_free = true
        has_consented = false
      }

      if day > last_day(extensions, who, deal, day) { continue }
      is_paid =
        held(history, moves, who, deal, at + 1, day) >= cycle_fee(rates, who, deal, at + 1, day)
      if is_free and history.has(on(day, consent_of(who.name))) { has_consented = true }
      if has_consented and is_paid { is_free = false }
      if not is_free { bound.push(day) }
      if days_in == deal.grace_days() and not is_paid { is_free = true }
    }
  }

  bound
}

// Returns the day after they were last bound, if they've been let go. Missing a deadline on the
// contract's last day counts too.
fn release_day(history: [Entry], who: Who, deal: Deal, today: Int) -> Int? {
  last_bound = try bound_days(history, who, deal).last_where(day => day <= today)
  last_cycle = cycles_on(history, who, deal, today).size
  moves = moves_of(history, who, deal)
  is_paid_up = held(history, moves, who, deal, last_cycle, last_bound)
    >= cycle_fee(history, who, deal, last_cycle, today)
  has_served = last_bound == last_day(history, who, deal, today) and is_paid_up
  if last_bound == today or has_served { return none }
  last_bound + 1
}

fn to_rebind(history: [Entry], who: Who, deal: Deal, today: Int) -> Rebinding? {
  released = try release_day(history, who, deal, today)
  cycles = cycles_on(history, who, deal, today)
  at = try cycles.find_where(days => days.has(today))
  days = cycles[at]
  late_extension = days.last_where(day => day <= today and wakes_up_free(history, who, deal, day))
  since = max(released, late_extension else released)
  fee = cycle_fee(history, who, deal, at + 1, today)
  moves = moves_of(history, who, deal)
  Rebinding {
    needs_consent: not days.any(
      day => since <= day <= today and history.has(on(day, consent_of(who.name)))
    ),
    cycle: at + 1,
    amount: max(fee - held(history, moves, who, deal, at + 1, today), 0),
    cycle_ends: january(days[days.size - 1]),
  }
}

pub fn cast_on(history: [Entry], version: Str, day: Int) -> List<Who> {
  for cut_day in reverse 1..day + 1 {
    for entry in history {
      if entry.date.day == cut_day
          and entry.event.value is :version(made)
          and made.name == version {
        return Who.all.filter(who => made.cast.has(who.name))
      }
    }
  }

  panic("every version is cut on January 1")
}

pub fn Deals.may_run(self, history: [Entry], version: Str, day: Int) -> Bool {
  cast_on(history, version, day).all(who => bound_days(history, who, @of(who)).has(day))
}

// Returns the names of those in a version who are bound that day, and then of the others.
pub fn Deals.split_cast(
  self,
  history: [Entry],
  version: Str,
  day: Int,
) -> (List<Text>, List<Text>) {
  var bound = List<Text>(), not_bound = List<Text>()
  for who in cast_on(history, version, day) {
    edit names = if bound_days(history, who, @of(who)).has(day) { bound } else { not_bound }
    names.push(who.name)
  }

  (bound, not_bound)
}

pub fn Deals.breaches(self, history: [Entry], today: Int) -> List<Breach> {
  var breaches = List<Breach>()
  for entry in history.sorted_by(entry => entry.date) {
    :airing(airing) = entry.event.value else continue
    (_, performers) = @split_cast(history, airing.version, entry.date.day)
    if entry.date.day <= today and not performers.is_empty() {
      breaches.push(Breach { date: entry.date, version: airing.version, performers })
    }
  }

  breaches
}

// Returns the days so far on which they were on the air, once for each airing.
fn days_aired(history: [Entry], who: Who, today: Int) -> List<Int> {
  history
    .filter(entry => {
      entry.date.day <= today
        and entry.event.value is :airing(airing)
        and cast_on(history, airing.version, entry.date.day).has(who)
    })
    .map(entry => entry.date.day)
}

// Spends each cycle's holding fee on its airings one by one, until it's gone.
pub fn use_fees_owed(history: [Entry], who: Who, deal: Deal, today: Int) -> Money {
  bound = bound_days(history, who, deal)
  cycles = cycles_on(history, who, deal, today)
  moves = moves_of(history, who, deal)
  var unspent = List.filled_by(cycles.size, at => {
    min(
      cycle_fee(history, who, deal, at + 1, today),
      held(history, moves, who, deal, at + 1, min(today, cycles[at].max() else 0)),
    )
  })

  var owed: Money = 0
  for entry in history {
    day = entry.date.day
    if day > today { continue }
    if entry.event.value is :use_payment(payment) and payment.performer == who.name {
      owed -= payment.amount
    }

    :airing(airing) = entry.event.value else continue
    if not cast_on(history, airing.version, day).has(who) { continue }
    fee = airing_fee(history, who, deal, day)
    owed += fee
    if bound.has(day) and cycles.find_where(days => days.has(day)) is some(at) {
      spent = min(unspent[at], fee)
      unspent[at] -= spent
      owed -= spent
    }
  }

  owed
}

fn cycle_rows(history: [Entry], who: Who, deal: Deal, today: Int) -> List<CycleRow> {
  bound = bound_days(history, who, deal)
  aired = days_aired(history, who, today)
  moves = moves_of(history, who, deal)
  var rows = List<CycleRow>()
  for at, days in cycles_on(history, who, deal, today) {
    airings = aired.filter(day => days.has(day) and bound.has(day))
    has_payment = history.any(
      entry => entry.date.day <= today and match entry.event.value {
        :holding_payment(payment) => payment.performer == who.name and payment.cycle == at + 1
        :transfer(transfer) => transfer.performer == who.name and transfer.cycle == at + 1
        else => false
      }
    )

    if airings.is_empty() and not has_payment { continue }

    ends = days[days.size - 1]
    fee = cycle_fee(history, who, deal, at + 1, today)
    holding_paid = min(fee, held(history, moves, who, deal, at + 1, min(today, ends)))
    use_fees = airings.sum(day => airing_fee(history, who, deal, day))
    rows.push(CycleRow {
      cycle: at + 1,
      starts: january(days[0]),
      ends: january(ends),
      holding_paid,
      use_fees,
      credit: min(holding_paid, use_fees),
    })
  }

  rows
}

fn rate_rows(history: [Entry], who: Who, deal: Deal, today: Int) -> List<RateRow>? {
  theirs = history.filter(entry => {
    entry.date.day <= today and entry.event.value is :rates(rates) and rates.performer == who.name
  })

  if theirs.is_empty() { return none }
  var rows = List<RateRow>()
  for day in deal.first_day()..=31 {
    holding_fee = rate(theirs, who, deal, :holding, day, today)
    use_fee = rate(theirs, who, deal, :use, day, today)
    if rows.last()?.holding_fee != holding_fee or rows.last()?.use_fee != use_fee {
      rows.push(RateRow { from: january(day), holding_fee, use_fee })
    }
  }

  rows
}

pub fn performer_row(history: [Entry], who: Who, deal: Deal, today: Int) -> PerformerRow {
  var standing = Standing.released
  if bound_days(history, who, deal).has(today) { standing = :bound }
  if today < deal.first_day() { standing = :not_started }
  if today > last_day(history, who, deal, today) { standing = :ended }

  cycles = cycle_rows(history, who, deal, today)
  holding_fees_paid = cycles.sum(row => sent(history, who, row.cycle, today))
  PerformerRow {
    name: who.name,
    standing,
    starts: january(deal.first_day()),
    ends: january(last_day(history, who, deal, today)),
    current_cycle: cycles_on(history, who, deal, today)
      .find_where(days => days.has(today))
      .map(at => at + 1),
    released_on: release_day(history, who, deal, today).map(day => january(day)),
    to_rebind: to_rebind(history, who, deal, today),
    holding_fees_paid,
    unapplied: holding_fees_paid - cycles.sum(row => row.holding_paid),
    use_fees: days_aired(history, who, today).sum(day => airing_fee(history, who, deal, day)),
    credit: cycles.sum(row => row.credit),
    use_fees_paid: history.sum(entry => match entry.event.value {
      :use_payment(payment) if payment.performer == who.name and entry.date.day <= today =>
        Money(payment.amount)
      else => 0
    }),
    use_fees_owed: use_fees_owed(history, who, deal, today),
    cycles,
    rates: rate_rows(history, who, deal, today),
  }
}

// Lists what's missing from the fee of each cycle that isn't over.
fn unpaid_fees(history: [Entry], who: Who, deal: Deal, today: Int) -> List<upkeep.Fee> {
  moves = moves_of(history, who, deal)
  var fees = List<upkeep.Fee>()
  for at, days in cycles_on(history, who, deal, today) {
    ends = days[days.size - 1]
    amount =
      cycle_fee(history, who, deal, at + 1, today) - held(history, moves, who, deal, at + 1, today)
    if ends >= today and amount > 0 {
      due = january(days.get(deal.grace_days()) else ends)
      fees.push(upkeep.Fee { performer: who.name, cycle: at + 1, due, amount })
    }
  }

  fees
}

// Returns the first of those, if they're bound or yet to start.
pub fn next_fee(history: [Entry], who: Who, deal: Deal, today: Int) -> upkeep.Fee? {
  if today >= deal.first_day() and not bound_days(history, who, deal).has(today) { return none }
  unpaid_fees(history, who, deal, today).first()
}

// Goes through each unpaid fee, and asks which usable versions reach its deadline.
pub fn Deals.fees_due(
  self,
  history: [Entry],
  versions: [Text],
  today: Int,
  horizon: Int,
) -> List<upkeep.Fee> {
  usable = versions.filter(version => @may_run(history, version, today))
  var fees = List<upkeep.Fee>()
  for who in Who.all {
    for fee in unpaid_fees(history, who, @of(who), today) {
      due = fee.due.day
      edits = usable.filter(version => {
        cast = cast_on(history, version, today)
        cast.has(who) and cast.all(other => due <= last_day(history, other, @of(other), today))
      })

      if due > horizon or edits.is_empty() { continue }
      fees.push(upkeep.Fee { ..fee, edits })
    }
  }

  fees.sorted_by(fee => (fee.due, fee.performer == "ben"))
}

// Gives a row to each performer who has a next fee, and none in `due`.
pub fn Deals.other_fees_due(
  self,
  history: [Entry],
  versions: [Text],
  due: [upkeep.Fee],
  today: Int,
  horizon: Int,
) -> List<upkeep.Fee> {
  var fees = List<upkeep.Fee>()
  for who in Who.all {
    fee = next_fee(history, who, @of(who), today) else continue
    if fee.due.day > horizon or due.any(listed => listed.performer == who.name) { continue }
    edits = versions.filter(version => cast_on(history, version, today).has(who))
    fees.push(upkeep.Fee { ..fee, edits })
  }

  fees.sorted_by(fee => (fee.due, fee.performer == "ben"))
}
