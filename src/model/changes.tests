// Changes a drawn history, and checks what has to stay the same. These compare the library with
// itself, and not with the model.
import random
import ../dossier { Dossier }
import ../helpers { january }
import ../report { Report }
import ../schedule
import ./worlds { Mix, draw_world }

// Later payments and extensions may rely on the one that's taken out, so they go with it.
test "an extension changes no earlier report, apart from the count of later entries" {
  var rng = random.new(each(0..100))
  file = draw_world(:extended, edit rng).dossier()
  for extension in file.history.filter(entry => entry.event.value is :extension(_)) {
    without = Dossier {
      ..file,
      history: file.history.filter(entry => {
        entry.date < extension.date
          or entry.event.value is not (:extension(_) | :holding_payment(_))
      }),
    }

    for day in 1..extension.date.day {
      before = Report.of(without, january(day))
      later_entries = before.later_entries + file.history.size - without.history.size
      expect Report.of(file, january(day)) == Report { ..before, later_entries }
    }
  }
}

test "new rates change no earlier report, and no fee from before their `from`" {
  var rng = random.new(each(0..40))
  file = draw_world(:repriced, edit rng).dossier()
  for entry in file.history {
    :rates(rates) = entry.event.value else continue
    without = Dossier { ..file, history: file.history.filter(other => other != entry) }
    for day in 1..entry.date.day {
      before = Report.of(without, january(day))
      later_entries = before.later_entries + 1
      expect Report.of(file, january(day)) == Report { ..before, later_entries }
    }

    from = (rates.from else entry.date).day_number()
    eve = schedule.date_of(from - 1)
    expect file.as_of(eve).accounts[rates.performer].use_fees()
      == without.as_of(eve).accounts[rates.performer].use_fees()

    account = file.as_of(january(31)).accounts[rates.performer]
    other = without.as_of(january(31)).accounts[rates.performer]
    for cycle in 1..=account.schedule.cycle_count() {
      expect account.schedule.start_of(cycle) >= from
        or account.fee_for(cycle) == other.fee_for(cycle)
    }
  }
}

// Later transfers may rely on the one that's taken out, so they go with it.
test "a transfer changes no earlier report, and nobody's total on any date" {
  var rng = random.new(each(0..40))
  file = draw_world(:transferred, edit rng).dossier()
  for transfer in file.history.filter(entry => entry.event.value is :transfer(_)) {
    without = Dossier {
      ..file,
      history: file.history.filter(entry => {
        entry.date < transfer.date or entry.event.value is not :transfer(_)
      }),
    }

    for day in 1..=21 {
      before = Report.of(without, january(day))
      after = Report.of(file, january(day))
      later_entries = before.later_entries + file.history.size - without.history.size
      expect day >= transfer.date.day or after == Report { ..before, later_entries }
      expect after.performers.map(row => (row.holding_fees_paid, row.use_fees_paid))
        == before.performers.map(row => (row.holding_fees_paid, row.use_fees_paid))
    }
  }
}

// Which of a day's edits or breaches is listed first does follow the file, so those are sorted.
fn sorted_report(file: Dossier, day: Int) -> Report {
  var report = Report.of(file, january(day))
  report.edits.sort_by(row => row.name[..])
  report.breaches.sort_by(breach => (breach.date, breach.version[..]))
  report
}

test "the order of a history's entries doesn't matter" {
  var rng = random.new(each(0..100))
  world = draw_world(each(Mix.all), edit rng)
  file = world.dossier()
  var shuffled = copy file
  rng.shuffle(edit shuffled.history)
  for day in 1..=21 {
    expect sorted_report(shuffled, day) == sorted_report(file, day)
  }
}
