// Compares the library with the slow model, on generated worlds and on drawn ones.
import random
import time { Date }
import ../commercial { Commercial }
import ../dossier { Dossier }
import ../helpers { hold, january, on, transfer_of }
import ../layout
import ../report { Report }
import ../upkeep
import ./slow {
  Day, Who, bound_days, cast_on, cycles_on, last_day, most_to_transfer, next_fee, performer_row,
  sent, use_fees_owed,
}
import ./worlds { Cut, Mix, World, draw_horizon, draw_world }

test "every day agrees with the model" (world: World) { check_days(world) }

test "every day's report agrees with the model" (world: World, horizon: Day?) {
  check_report(world, horizon)
}

test "quotes are enough, and no more than enough" (world: World, horizon: Day?) {
  check_quotes(world, horizon)
}

test "drawn histories and their quotes agree with the model" {
  mix = each(Mix.all)
  var rng = random.new(each(0..mix.day_draws))
  world = draw_world(mix, edit rng)
  check_days(world)
  check_quotes(world, draw_horizon(edit rng))
}

test "the reports of drawn histories agree with the model" {
  mix = each(Mix.all)
  var rng = random.new(each(0..mix.report_draws))
  world = draw_world(mix, edit rng)
  check_report(world, draw_horizon(edit rng))
}

test "a transfer may be as large as the model allows, and not a cent more" {
  var rng = random.new(each(0..100))
  world = draw_world(:transferred, edit rng)
  file = world.dossier()
  who = Who.all[rng.below(2)]
  day = 1 + rng.below(16)
  history = file.history.filter(entry => entry.date.day <= day)
  for at, days in cycles_on(history, who, world.deals.of(who), day) {
    most = most_to_transfer(history, who, world.deals.of(who), at + 1, day)
    for amount in [most, most + 0.01] {
      longer = Dossier {
        ..file,
        history: history + [on(day, transfer_of(who.name, at + 1, amount))],
      }

      if amount == most and day <= days[days.size - 1] {
        expect longer.as_of(january(day)) succeeds
      } else {
        expect longer.as_of(january(day)) fails :entry(_, _)
      }
    }
  }
}

// This reads the text, so it doesn't matter which section has the row.
test "whoever is bound or yet to start has their next fee printed once, unless it's too far off" {
  var rng = random.new(each(0..60))
  world = draw_world(if rng.below(2) == 0 { :busy } else { :transferred }, edit rng)
  file = world.dossier()
  for day in 1..=21 {
    through: Date? = if rng.below(2) == 0 { none } else { january(day + rng.below(5)) }
    printed = layout.text(Report.of(file, january(day), through, lists_due: true))
    for who in Who.all {
      fee = next_fee(file.history, who, world.deals.of(who), day) else continue
      row = "{fee.due} {fee.performer} {fee.cycle} {fee.amount} "
      expect printed.lines().count(line => line.words().list().join(" ").starts_with(row))
        == Int(fee.due <= (through else fee.due))
    }
  }
}

// Checks who is bound, what may run and what is owed, on each day.
fn check_days(world: World) {
  file = world.dossier()
  for day in 1..=21 {
    ad = file.as_of(january(day))
    for who in Who.all {
      deal = world.deals.of(who)
      account = ad.accounts[who.name]
      expect ad.is_bound(who.name) == bound_days(file.history, who, deal).has(day)
      expect account.use_fees_owed() == use_fees_owed(file.history, who, deal, day)
      expect account.holding_fees_paid()
        == List
          .filled_by(
            cycles_on(file.history, who, deal, day).size,
            at => sent(file.history, who, at + 1, day),
          )
          .sum()
    }

    for version in Cut.all {
      expect ad.is_usable(version.name) == world.deals.may_run(file.history, version.name, day)
    }

    expect ad.breaches.size == file.history.count(entry => {
      entry.date.day <= day
        and entry.event.value is :airing(airing)
        and not world.deals.may_run(file.history, airing.version, entry.date.day)
    })
  }
}

// Checks every field that a user reads. The quotes are only matched with upkeep's, which
// check_quotes tries out.
fn check_report(world: World, horizon: Day?) {
  file = world.dossier()
  for day in 1..=21 {
    through = horizon.map(last => january(max(last, day)))
    report = Report.of(file, january(day), through)
    ad = file.as_of(january(day))
    expect report.title == "Fizz" and report.date == january(day)
    expect report.edits.map(row => row.name).sorted() == ["ad_lib", "duet", "solo"]
    for row in report.edits {
      expect row.is_usable == world.deals.may_run(file.history, row.name, day)
      expect (row.bound, row.not_bound) == world.deals.split_cast(file.history, row.name, day)
      expect row.upkeep == upkeep.quote(ad, row.name, through)
    }

    expect report.cost_of_all == upkeep.cost_of_all(ad, through)
    versions = report.edits.map(row => row.name)
    due = world.deals.fees_due(file.history, versions, day, through?.day else 31)
    expect upkeep.fees_due(ad, through) == due and report.cost_of_all == due.sum(fee => fee.amount)
    expect upkeep.other_fees_due(ad, through)
      == world.deals.other_fees_due(file.history, versions, due, day, through?.day else 31)
    expect report.performers
      == Who.all.map(who => performer_row(file.history, who, world.deals.of(who), day))
    expect report.breaches == world.deals.breaches(file.history, day)
    expect report.later_entries == file.history.count(entry => entry.date.day > day)
  }
}

// Checks that paying a quote keeps a version usable, and that its dates are exact.
fn check_quotes(world: World, horizon: Day?) {
  file = world.dossier()
  for day in 1..=(horizon else 20) {
    ad = file.as_of(january(day))
    var all_fees = List<upkeep.Fee>()
    due = upkeep.fees_due(ad, horizon.map(last => january(last)))
    for version in Cut.all {
      quote = upkeep.quote(ad, version.name, horizon.map(last => january(last))) else continue
      through = quote.through else continue
      fees = quote.fees else panic("a quote lists its fees by default")
      expect survives(ad, version, fees, through.day) and survives(ad, version, due, through.day)
      expect upkeep.quote(ad, version.name, through, lists_fees: false)
        == upkeep.Quote { ..quote, fees: none }
      expect quote.cost == fees.sum(fee => fee.amount)
      for fee in fees {
        all_fees.push_unique(fee)

        // Missing a fee that's due on the last day releases the performer only once that's over.
        expect fee.due == through
          or not survives(ad, version, fees.filter(other => other != fee), through.day)
      }

      unpaid_until = quote.runs_until?.day else panic("a cast has dates")
      expect survives(ad, version, [], unpaid_until)
        and not survives(ad, version, [], unpaid_until + 1)

      expiry = cast_on(file.history, version.name, day)
        .map(who => last_day(file.history, who, world.deals.of(who), day))
        .min()
      expect quote.expires?.day == expiry and through.day == min(expiry else 0, horizon else 31)
    }

    expect upkeep.cost_of_all(ad, horizon.map(last => january(last)))
      == all_fees.sum(fee => fee.amount)
  }
}

// Pays each fee on the day that it's due, and says whether the version was usable all along.
fn survives(take ad: Commercial, version: Cut, fees: [upkeep.Fee], through: Int) -> Bool {
  for day in ad.date().day..=through {
    ad.advance_to(january(day))
    if not ad.is_usable(version.name) { return false }
    for fee in fees {
      if fee.due == january(day) { ad.record(hold(fee.performer, fee.cycle, fee.amount)) }
    }
  }

  true
}
