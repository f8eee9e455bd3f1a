// Small histories for the model to follow: what one is made of, how it becomes a valid dossier, and
// how to draw one.
import random
import ../dossier { Dossier, Entry }
import ../events { Contract, Name }
import ../helpers {
  air, consent_of, cut, extension_of, hold, january, on, pay_use, rates_of, transfer_of,
}
import ../money { Amount, Money }
import ./slow { Day, Deal, Deals, Few, Who, cycle_fee, cycles_on, last_day, most_to_transfer }

pub type Cut = solo | duet | ad_lib

pub type Step =
  | holding(Who, cycle: Few, amount: Few)
  | current_fee(Who)
  | consent(Who)
  | use_payment(Who, amount: Few)
  | airing(Cut)
  | recut(has_ana: Bool, has_ben: Bool)
  | extension(Who, extra_days: Few)
  | rates(Who, delay: Few?, holding_fee: Few?, use_fee: Few?)
  | transfer(Who, cycles_ahead: Few, amount: Few)

pub data World { deals: Deals, steps: List<(Day, Step)> }

pub fn World.dossier(self) -> Dossier {
  extensions = @extensions()
  rates = @rates()
  var file = Dossier { title: "Fizz", contracts: [] }
  for (day, step) in @steps {
    event = match step {
      :holding(who, cycle, amount) => hold(
        who.name,
        1 + cycle % cycles_on(extensions, who, @deals.of(who), day).size,
        Money(amount),
      )
      :current_fee(who) => {
        at = cycles_on(extensions, who, @deals.of(who), day).find_where(days => days.has(day))
          else continue
        hold(who.name, at + 1, cycle_fee(rates, who, @deals.of(who), at + 1, day))
      }
      :consent(who) => consent_of(who.name)
      :use_payment(who, amount) => pay_use(who.name, Money(amount))
      :airing(version) => air(version.name)
      :recut(_, _) | :extension(_, _) | :rates(_, _, _, _) | :transfer(_, _, _) => continue
    }

    file.history.push(on(day, event))
  }

  file.history.extend(extensions + rates)

  for event in [cut("solo", ["ana"]), cut("duet", ["ana", "ben"])] {
    file.history.push(on(1, event))
  }

  file.history.extend(@ad_lib_cuts())

  for who in Who.all {
    deal = @deals.of(who)
    file.contracts.push(Contract {
      performer: who.name,
      starts: january(deal.first_day()),
      ends: january(deal.signed_last_day()),
      holding_fee: Money(deal.fee),
      use_fee: Money(deal.use_fee),
      cycle_days: deal.cycle_days(),
      grace_days: deal.grace_days(),
    })

    for cycle in 1..=min(deal.prepaid, cycles_on(extensions, who, deal, 1).size) {
      file.history.push(on(1, hold(who.name, cycle, Money(deal.fee))))
    }
  }

  @add_transfers(edit file.history)
  file
}

// Each one is the shortest that's allowed, plus its extra days. None runs past January 30.
fn World.extensions(self) -> List<Entry> {
  var entries = List<Entry>(), taken = Set<(Int, Who)>()
  for (day, step) in @steps.sorted_by(dated => dated.0) {
    :extension(who, extra_days) = step else continue
    ends = max(last_day(entries, who, @deals.of(who), day) + 1, day) + extra_days
    if ends <= 30 and taken.add((day, who)) {
      entries.push(on(day, extension_of(who.name, january(ends))))
    }
  }

  entries
}

// These leave out the ones that would be refused.
fn World.rates(self) -> List<Entry> {
  var entries = List<Entry>(), taken = Set<(Int, Who, Int)>()
  for (day, step) in @steps {
    :rates(who, delay, holding_fee, use_fee) = step else continue
    if holding_fee is none and use_fee is none { continue }
    if not taken.add((day, who, delay else 0)) { continue }
    entries.push(
      on(
        day,
        rates_of(
          who.name,
          delay.map(days => january(day + days)),
          holding_fee.map(fee => Amount(Money(fee))),
          use_fee.map(fee => Amount(Money(fee))),
        ),
      )
    )
  }

  entries
}

// These leave out the ones that would be refused. The version starts with Ben, unless its first
// recut has nobody in it.
fn World.ad_lib_cuts(self) -> List<Entry> {
  var entries = List<Entry>(), taken = Set.of([1]), has_had_cast = false
  var first: List<Name> = ["ben"]
  for (day, step) in @steps.sorted_by(dated => dated.0) {
    :recut(has_ana, has_ben) = step else continue
    cast = Who.all.filter(who => if who is :ana { has_ana } else { has_ben })
    if (cast.is_empty() and has_had_cast) or not taken.add(day) { continue }
    if cast.is_empty() { first = [] } else { has_had_cast = true }
    entries.push(on(day, cut("ad_lib", cast.map(who => who.name))))
  }

  entries + [on(1, cut("ad_lib", first))]
}

// Each is for a cycle that isn't over, and is cut down to the most that's allowed.
fn World.add_transfers(self, edit history: List<Entry>) {
  for (day, step) in @steps.sorted_by(dated => dated.0) {
    :transfer(who, cycles_ahead, amount) = step else continue
    cycles = cycles_on(history, who, @deals.of(who), day)
    first = cycles.find_where(days => days[days.size - 1] >= day) else continue
    cycle = 1 + first + cycles_ahead % (cycles.size - first)
    most = most_to_transfer(history, who, @deals.of(who), cycle, day)
    history.push(on(day, transfer_of(who.name, cycle, min(Money(amount), most))))
  }
}

// The kinds of world that are drawn, and how many of each have their days and reports checked.
pub table Mix | day_draws: Int | report_draws: Int {
  busy        | 200            | 100
  extended    | 200            | 100
  repriced    | 150            | 100
  transferred | 100            | 60
}

pub fn draw_world(mix: Mix, edit rng: random.Rng) -> World {
  match mix {
    :busy => busy_world(edit rng)
    :extended => extended_world(edit rng)
    :repriced => repriced_world(edit rng)
    :transferred => transferred_world(edit rng)
  }
}

pub fn draw_horizon(edit rng: random.Rng) -> Day? {
  if rng.below(2) == 0 { none } else { 1 + rng.below(16) }
}

// Generated histories are short, so they seldom have a release, a consent and a payment together.
fn busy_world(edit rng: random.Rng) -> World {
  deals = Deals { ana: random_deal(edit rng), ben: random_deal(edit rng) }
  var world = World { deals, steps: [] }
  for _ in 0..50 { world.steps.push((1 + rng.below(16), random_step(edit rng))) }
  world
}

// Shortens a busy world's contracts and extends them, so that many end before they're extended.
fn extended_world(edit rng: random.Rng) -> World {
  var world = busy_world(edit rng)
  world.deals.ana.extra_days = 1 + rng.below(8)
  world.deals.ben.extra_days = 1 + rng.below(8)
  for _ in 0..8 {
    who = Who.all[rng.below(2)]
    world.steps.push((1 + rng.below(16), :extension(who, rng.below(5))))
    world.steps.push((1 + rng.below(16), :consent(who)))
  }

  world
}

// Adds new rates to a busy or an extended world, with more payments and consents so that not
// everyone stays released.
fn repriced_world(edit rng: random.Rng) -> World {
  var world = if rng.below(2) == 0 { busy_world(edit rng) } else { extended_world(edit rng) }
  for _ in 0..12 {
    who = Who.all[rng.below(2)]
    step = Step.rates(who, few_or_none(edit rng), few_or_none(edit rng), few_or_none(edit rng))
    world.steps.push((1 + rng.below(16), step))
    day = 1 + rng.below(16)
    world.steps.push((day, :consent(who)))
    world.steps.push((day, :current_fee(who)))
  }

  world
}

// Adds transfers to a repriced world, with payments for its later cycles so that a raise often
// follows a transfer from the same cycle.
fn transferred_world(edit rng: random.Rng) -> World {
  var world = repriced_world(edit rng)
  for _ in 0..10 {
    who = Who.all[rng.below(2)]
    world.steps.push((1 + rng.below(4), :holding(who, rng.below(5), rng.below(5))))
    world.steps.push((1 + rng.below(12), :transfer(who, rng.below(5), rng.below(5))))
  }

  world
}

fn random_deal(edit rng: random.Rng) -> Deal {
  Deal {
    start: rng.below(3),
    extra_days: 8 + rng.below(9),
    extra_cycle_days: rng.below(5),
    grace: rng.below(5),
    fee: rng.below(5),
    use_fee: rng.below(5),
    prepaid: rng.below(3),
  }
}

fn random_step(edit rng: random.Rng) -> Step {
  who = Who.all[rng.below(2)]
  match rng.below(8) {
    0 => :holding(who, rng.below(5), rng.below(5))
    1 | 2 => :current_fee(who)
    3 => :consent(who)
    4 => :use_payment(who, rng.below(5))
    5 => :recut(rng.below(2) == 0, rng.below(2) == 0)
    else => :airing(Cut.all[rng.below(3)])
  }
}

fn few_or_none(edit rng: random.Rng) -> Few? {
  if rng.below(3) == 0 { none } else { rng.below(5) }
}
