// Whole reports, word for word, for performers whose unapplied money is moved.
import ../dossier { Dossier }
import ../events { Contract }
import ../helpers { air, consent_of, cut, date, dated, extension_of, hold, rates_of, transfer_of }
import ../report { Report }
import ./fizz { ana, fizz, printed }

fn paid_twice() -> Dossier {
  fizz(
    [ana],
    [
      dated("2026-01-01", cut("30s", ["Ana"])),
      dated("2026-01-01", hold("Ana", 1, 800)),
      dated("2026-01-05", hold("Ana", 1, 800)),
      dated("2026-03-20", transfer_of("Ana", 2, 800)),
      dated("2026-04-10", air("30s")),
      dated("2026-04-17", air("30s")),
      dated("2026-04-24", air("30s")),
    ],
  )
}

test "a fee that was paid twice is kept as the next cycle's" {
  expect printed(paid_twice(), "2026-04-30") == """
    Fizz Cola, as of 2026-04-30

    Usable edits
      edit  runs until  to keep until     costs  bound
      30s   2026-07-02  2026-12-30     1,600.00  Ana
      Keeping them all costs 1,600.00, with each fee counted once.

    Performers
      Ana  bound, in cycle 2 of a contract that ends on 2026-12-30

    Fees
      performer  holding paid  unapplied  use fees  credited  use paid  use owed
      Ana            1,600.00       0.00    900.00    800.00      0.00    100.00

    """

  cycles = Report.of(paid_twice(), date("2026-04-30")).performers[0].cycles
  expect cycles.map(row => row.holding_paid) == [800, 800]
}

test "a transfer counts for nothing until its date" {
  expect printed(paid_twice(), "2026-03-19") == """
    Fizz Cola, as of 2026-03-19

    Usable edits
      edit  runs until  to keep until     costs  bound
      30s   2026-04-02  2026-12-30     2,400.00  Ana
      Keeping them all costs 2,400.00, with each fee counted once.

    Performers
      Ana  bound, in cycle 1 of a contract that ends on 2026-12-30

    Fees
      performer  holding paid  unapplied  use fees  credited  use paid  use owed
      Ana            1,600.00     800.00      0.00      0.00      0.00      0.00

    Not counted: 4 later entries.

    """
}

test "what a lower fee left over pays part of a later cycle" {
  file = fizz(
    [ana],
    [
      dated("2026-01-01", cut("30s", ["Ana"])),
      dated("2026-01-01", hold("Ana", 1, 800)),
      dated("2026-02-01", hold("Ana", 2, 800)),
      dated("2026-03-01", rates_of("Ana", date("2026-04-02"), holding_fee: 500)),
      dated("2026-04-10", transfer_of("Ana", 3, 250)),
    ],
  )
  expect printed(file, "2026-04-10", lists_due: true) == """
    Fizz Cola, as of 2026-04-10

    Usable edits
      edit  runs until  to keep until   costs  bound
      30s   2026-07-02  2026-12-30     750.00  Ana
      Keeping them all costs 750.00, with each fee counted once.

    Holding fees due
      due         performer  cycle  amount  edits
      2026-07-02  Ana            3  250.00  30s
      2026-10-01  Ana            4  500.00  30s

    Performers
      Ana  bound, in cycle 2 of a contract that ends on 2026-12-30

    Rates
      performer  from        holding fee  use fee
      Ana        2026-01-01       800.00   300.00
      Ana        2026-04-02       500.00   300.00

    Fees
      performer  holding paid  unapplied  use fees  credited  use paid  use owed
      Ana            1,600.00      50.00      0.00      0.00      0.00      0.00

    """
}

test "a late payment, a consent and a transfer rebind Ana in time for that day's airing" {
  file = fizz(
    [ana],
    [
      dated("2026-01-01", cut("30s", ["Ana"])),
      dated("2026-04-06", air("30s")),
      dated("2026-04-06", transfer_of("Ana", 2, 800)),
      dated("2026-04-06", consent_of("Ana")),
      dated("2026-04-06", hold("Ana", 1, 800)),
    ],
  )
  expect printed(file, "2026-04-06") == """
    Fizz Cola, as of 2026-04-06

    Usable edits
      edit  runs until  to keep until     costs  bound
      30s   2026-07-02  2026-12-30     1,600.00  Ana
      Keeping them all costs 1,600.00, with each fee counted once.

    Performers
      Ana  bound, in cycle 2 of a contract that ends on 2026-12-30

    Fees
      performer  holding paid  unapplied  use fees  credited  use paid  use owed
      Ana              800.00       0.00    300.00    300.00      0.00      0.00

    """
}

test "a transfer can't use money that has been moved, or someone else's, even after the report" {
  file = fizz(
    [ana, Contract { ..ana, performer: "Ben" }],
    [
      dated("2026-01-01", hold("Ana", 1, 900)),
      dated("2026-01-01", hold("Ben", 1, 1600)),
      dated("2026-02-01", transfer_of("Ana", 2, 60)),
      dated("2026-03-01", transfer_of("Ana", 3, 40.01)),
    ],
  )
  expect printed(file, "2026-02-15") fails :entry(3, :more_than_unapplied("Ana", _))
}

test "a transfer can't be more than its cycle lacks after that day's payments" {
  file = fizz(
    [ana],
    [
      dated("2026-01-01", hold("Ana", 1, 1600)),
      dated("2026-03-01", transfer_of("Ana", 2, 800)),
      dated("2026-03-01", hold("Ana", 2, 100)),
    ],
  )
  expect printed(file, "2026-03-01") fails :entry(1, :more_than_owed("Ana", 2, _))
}

test "a transfer can't pay a cycle that has ended" {
  file = fizz(
    [ana],
    [dated("2026-01-01", hold("Ana", 2, 1600)), dated("2026-04-02", transfer_of("Ana", 1, 800))],
  )
  expect printed(file, "2026-04-02") fails :entry(1, :cycle_is_over("Ana", 1, _))
}

test "a transfer takes late money and then the earliest excess, which a raise can't use" {
  file = fizz(
    [ana],
    [
      dated("2026-01-01", cut("30s", ["Ana"])),
      dated("2026-01-01", hold("Ana", 1, 800)),
      dated("2026-01-01", hold("Ana", 2, 800)),
      dated("2026-01-01", hold("Ana", 3, 1000)),
      dated("2026-01-01", hold("Ana", 4, 1000)),
      dated("2026-04-05", hold("Ana", 1, 50)),
      dated("2026-04-06", extension_of("Ana", date("2027-03-31"))),
      dated("2026-04-10", transfer_of("Ana", 5, 200)),
      dated("2026-05-01", rates_of("Ana", holding_fee: 1000)),
    ],
  )
  expect printed(file, "2026-05-01", lists_due: true) == """
    Fizz Cola, as of 2026-05-01

    Usable edits
      edit  runs until  to keep until   costs  bound
      30s   2026-07-02  2027-03-31     950.00  Ana
      Keeping them all costs 950.00, with each fee counted once.

    Holding fees due
      due         performer  cycle  amount  edits
      2026-07-02  Ana            3  150.00  30s
      2026-12-31  Ana            5  800.00  30s

    Performers
      Ana  bound, in cycle 2 of a contract that ends on 2027-03-31

    Rates
      performer  from        holding fee  use fee
      Ana        2026-01-01       800.00   300.00
      Ana        2026-05-01     1,000.00   300.00

    Fees
      performer  holding paid  unapplied  use fees  credited  use paid  use owed
      Ana            3,650.00       0.00      0.00      0.00      0.00      0.00

    """
}
