// Whole reports, word for word, for contracts that are extended.
import ../dossier { Dossier, Entry }
import ../events { Contract }
import ../helpers { air, consent_of, cut, date, dated, extension_of, hold }
import ./fizz { ana, fizz, printed }

// Here Ana has ten days of grace, and a fifth cycle that's cut short to the contract's last day.
// Her first four fees are on time.
fn anas_year(then: List<Entry>) -> Dossier {
  history: List<Entry> = [
    dated("2026-01-01", hold("Ana", 1, 800)),
    dated("2026-04-02", hold("Ana", 2, 800)),
    dated("2026-07-02", hold("Ana", 3, 800)),
    dated("2026-10-01", hold("Ana", 4, 800)),
    dated("2026-01-05", cut("30s", ["Ana"])),
  ]
  fizz([Contract { ..ana, ends: date("2026-12-31"), grace_days: 10 }], history + then)
}

fn extended_in_time() -> Dossier {
  anas_year([
    dated("2026-12-31", extension_of("Ana", date("2027-06-30"))),
    dated("2027-01-04", hold("Ana", 5, 800)),
    dated("2027-01-06", air("30s")),
  ])
}

test "an extension on the last day keeps Ana bound, and her fee on time" {
  expect printed(extended_in_time(), "2027-01-20") == """
    Fizz Cola, as of 2027-01-20

    Usable edits
      edit  runs until  to keep until   costs  bound
      30s   2027-04-11  2027-06-30     800.00  Ana
      Keeping them all costs 800.00, with each fee counted once.

    Performers
      Ana  bound, in cycle 5 of a contract that ends on 2027-06-30

    Fees
      performer  holding paid  unapplied  use fees  credited  use paid  use owed
      Ana            4,000.00       0.00    300.00    300.00      0.00      0.00

    """
}

test "an extension counts for nothing until its date" {
  expect printed(extended_in_time(), "2026-12-30") == """
    Fizz Cola, as of 2026-12-30

    Usable edits
      edit  runs until  to keep until   costs  bound
      30s   2026-12-31  2026-12-31     800.00  Ana
      Keeping them all costs 800.00, with each fee counted once.

    Performers
      Ana  bound, in cycle 4 of a contract that ends on 2026-12-31

    Fees
      performer  holding paid  unapplied  use fees  credited  use paid  use owed
      Ana            3,200.00       0.00      0.00      0.00      0.00      0.00

    Not counted: 3 later entries.

    """
}

test "a late extension leaves the breach and the unapplied fee, and an earlier consent is no use" {
  file = anas_year([
    dated("2027-01-04", hold("Ana", 5, 800)),
    dated("2027-01-06", air("30s")),
    dated("2027-01-10", consent_of("Ana")),
    dated("2027-01-15", extension_of("Ana", date("2027-06-30"))),
  ])
  expect printed(file, "2027-01-20") == """
    Fizz Cola, as of 2027-01-20

    No edit is usable.

    Unusable edits
      edit  not under contract  bound
      30s   Ana                 -

    Performers
      Ana  released on 2027-01-01; rebinding needs consent and 800.00 for cycle 5 by 2027-03-31

    Fees
      performer  holding paid  unapplied  use fees  credited  use paid  use owed
      Ana            4,000.00     800.00    300.00      0.00      0.00    300.00

    Airings that weren't allowed
      2027-01-06  30s  not under contract: Ana

    """
}

test "Ana can be rebound and aired on the day of a late extension, and extended again" {
  file = anas_year([
    dated("2027-01-04", hold("Ana", 5, 800)),
    dated("2027-01-06", air("30s")),
    dated("2027-01-15", air("30s")),
    dated("2027-01-15", hold("Ana", 6, 800)),
    dated("2027-01-15", hold("Ana", 5, 800)),
    dated("2027-01-15", consent_of("Ana")),
    dated("2027-01-15", extension_of("Ana", date("2027-06-30"))),
    dated("2027-01-18", extension_of("Ana", date("2027-09-29"))),
  ])
  expect printed(file, "2027-01-20") == """
    Fizz Cola, as of 2027-01-20

    Usable edits
      edit  runs until  to keep until   costs  bound
      30s   2027-07-11  2027-09-29     800.00  Ana
      Keeping them all costs 800.00, with each fee counted once.

    Performers
      Ana  bound, in cycle 5 of a contract that ends on 2027-09-29

    Fees
      performer  holding paid  unapplied  use fees  credited  use paid  use owed
      Ana            5,600.00     800.00    600.00    300.00      0.00    300.00

    Airings that weren't allowed
      2027-01-06  30s  not under contract: Ana

    """
}

test "an extension that's one day late takes a new consent, whatever was paid or agreed before" {
  short = Contract {
    ..ana,
    ends: date("2026-01-25"),
    holding_fee: 100,
    use_fee: 40,
    cycle_days: 10,
  }

  ends = date("2026-02-28")
  file = fizz(
    [
      Contract { ..short, performer: "Ben" },
      Contract { ..short, performer: "Cy", holding_fee: 0 },
      Contract { ..short, performer: "Di" },
      Contract { ..short, performer: "Ed" },
    ],
    [
      dated("2026-01-01", cut("tag", ["Cy", "Ed"])),
      dated("2026-01-01", hold("Ben", 1, 100)),
      dated("2026-01-01", hold("Di", 1, 100)),
      dated("2026-01-01", hold("Ed", 1, 100)),
      dated("2026-01-01", hold("Ed", 2, 100)),
      dated("2026-01-01", hold("Ed", 3, 100)),
      dated("2026-01-22", consent_of("Ben")),
      dated("2026-01-22", consent_of("Di")),
      dated("2026-01-25", extension_of("Di", ends)),
      dated("2026-01-26", extension_of("Ben", ends)),
      dated("2026-01-26", extension_of("Cy", ends)),
      dated("2026-01-26", extension_of("Ed", ends)),
      dated("2026-01-26", air("tag")),
      dated("2026-01-27", consent_of("Ed")),
    ],
  )
  expect printed(file, "2026-01-28") == """
    Fizz Cola, as of 2026-01-28

    No edit is usable.

    Unusable edits
      edit  not under contract  bound
      tag   Cy                  Ed

    Performers
      Ben  released on 2026-01-12; rebinding needs consent and 100.00 for cycle 3 by 2026-01-30
      Cy   released on 2026-01-26; rebinding needs consent by 2026-01-30
      Di   released on 2026-01-12; rebinding needs 100.00 for cycle 3 by 2026-01-30
      Ed   bound, in cycle 3 of a contract that ends on 2026-02-28

    Fees
      performer  holding paid  unapplied  use fees  credited  use paid  use owed
      Ben              100.00       0.00      0.00      0.00      0.00      0.00
      Cy                 0.00       0.00     40.00      0.00      0.00     40.00
      Di               100.00       0.00      0.00      0.00      0.00      0.00
      Ed               300.00       0.00     40.00      0.00      0.00     40.00

    Airings that weren't allowed
      2026-01-26  tag  not under contract: Cy, Ed

    """
}

test "an extension can't shorten an earlier one" {
  file = anas_year([
    dated("2026-11-01", extension_of("Ana", date("2027-06-30"))),
    dated("2026-12-01", extension_of("Ana", date("2027-03-31"))),
  ])
  expect printed(file, "2026-10-15") fails :entry(6, :not_longer("Ana", _))
}

test "a cycle can't be paid for before the extension that adds it" {
  file = anas_year([
    dated("2026-12-15", extension_of("Ana", date("2027-06-30"))),
    dated("2026-12-14", hold("Ana", 6, 800)),
  ])
  expect printed(file, "2027-01-20") fails :entry(6, :no_such_cycle("Ana", 6))
}
