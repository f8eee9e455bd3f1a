// Whole reports, word for word, for performers whose fees change.
import ../dossier { Dossier }
import ../events { Contract }
import ../helpers { air, consent_of, cut, date, dated, extension_of, hold, rates_of }
import ./fizz { ana, fizz, printed }

fn second_term() -> Dossier {
  ben = Contract { ..ana, performer: "Ben", holding_fee: 500, use_fee: 100 }
  fizz(
    [Contract { ..ana, ends: date("2026-07-01") }, ben],
    [
      dated("2026-01-01", cut("30s", ["Ben", "Ana"])),
      dated("2026-01-01", cut("tag", ["Ben"])),
      dated("2026-01-01", hold("Ana", 1, 800)),
      dated("2026-01-01", hold("Ben", 1, 500)),
      dated("2026-04-02", hold("Ana", 2, 800)),
      dated("2026-04-02", hold("Ben", 2, 500)),
      dated("2026-05-01", air("30s")),
      dated("2026-06-01", extension_of("Ana", date("2026-09-30"))),
      dated("2026-06-01", rates_of("Ana", date("2026-07-02"), holding_fee: 1000, use_fee: 350)),
      dated("2026-06-10", air("30s")),
    ],
  )
}

test "a second term is quoted at its new fee, and leaves the first term's airings alone" {
  expect printed(second_term(), "2026-06-15", lists_due: true) == """
    Fizz Cola, as of 2026-06-15

    Usable edits
      edit  runs until  to keep until     costs  bound
      30s   2026-07-02  2026-09-30     1,500.00  Ben, Ana
      tag   2026-07-02  2026-12-30     1,000.00  Ben
      Keeping them all costs 2,000.00, with each fee counted once.

    Holding fees due
      due         performer  cycle    amount  edits
      2026-07-02  Ana            3  1,000.00  30s
      2026-07-02  Ben            3    500.00  30s, tag
      2026-10-01  Ben            4    500.00  tag

    Performers
      Ana  bound, in cycle 2 of a contract that ends on 2026-09-30
      Ben  bound, in cycle 2 of a contract that ends on 2026-12-30

    Rates
      performer  from        holding fee  use fee
      Ana        2026-01-01       800.00   300.00
      Ana        2026-07-02     1,000.00   350.00

    Fees
      performer  holding paid  unapplied  use fees  credited  use paid  use owed
      Ana            1,600.00       0.00    600.00    600.00      0.00      0.00
      Ben            1,000.00       0.00    200.00    200.00      0.00      0.00

    """
}

test "new rates count for nothing until their date" {
  expect printed(second_term(), "2026-05-31") == """
    Fizz Cola, as of 2026-05-31

    Usable edits
      edit  runs until  to keep until     costs  bound
      30s   2026-07-01  2026-07-01         0.00  Ben, Ana
      tag   2026-07-02  2026-12-30     1,000.00  Ben
      Keeping them all costs 1,000.00, with each fee counted once.

    Performers
      Ana  bound, in cycle 2 of a contract that ends on 2026-07-01
      Ben  bound, in cycle 2 of a contract that ends on 2026-12-30

    Fees
      performer  holding paid  unapplied  use fees  credited  use paid  use owed
      Ana            1,600.00       0.00    300.00    300.00      0.00      0.00
      Ben            1,000.00       0.00    100.00    100.00      0.00      0.00

    Not counted: 3 later entries.

    """
}

test "a raise leaves a prepaid cycle short, which releases Ana" {
  file = fizz(
    [ana],
    [
      dated("2026-01-01", cut("30s", ["Ana"])),
      dated("2026-01-01", hold("Ana", 1, 800)),
      dated("2026-01-01", hold("Ana", 2, 800)),
      dated("2026-02-28", air("30s")),
      dated("2026-03-01", air("30s")),
      dated("2026-03-01", rates_of("Ana", holding_fee: 1000, use_fee: 350)),
      dated("2026-04-02", air("30s")),
      dated("2026-04-03", air("30s")),
    ],
  )
  expect printed(file, "2026-04-03", lists_due: true) == """
    Fizz Cola, as of 2026-04-03

    No edit is usable.

    Unusable edits
      edit  not under contract  bound
      30s   Ana                 -

    Performers
      Ana  released on 2026-04-03; rebinding needs consent and 200.00 for cycle 2 by 2026-07-01

    Rates
      performer  from        holding fee  use fee
      Ana        2026-01-01       800.00   300.00
      Ana        2026-03-01     1,000.00   350.00

    Fees
      performer  holding paid  unapplied  use fees  credited  use paid  use owed
      Ana            1,600.00       0.00  1,350.00  1,000.00      0.00    350.00

    Airings that weren't allowed
      2026-04-03  30s  not under contract: Ana

    """
}

test "what was sent counts toward a cycle's fee as it now stands" {
  cy = Contract { ..ana, performer: "Cy", grace_days: 5 }
  file = fizz(
    [ana, Contract { ..ana, performer: "Ben" }, cy],
    [
      dated("2026-01-01", cut("30s", ["Ana", "Ben", "Cy"])),
      dated("2026-01-01", hold("Ana", 1, 800)),
      dated("2026-01-01", hold("Ben", 1, 800)),
      dated("2026-01-01", hold("Cy", 1, 800)),
      dated("2026-03-01", hold("Ana", 2, 800)),
      dated("2026-03-01", hold("Ben", 2, 1000)),
      dated("2026-03-01", hold("Cy", 2, 800)),
      dated("2026-03-15", rates_of("Ana", holding_fee: 600)),
      dated("2026-03-15", rates_of("Ben", holding_fee: 900)),
      dated("2026-04-02", rates_of("Cy", holding_fee: 850.5)),
    ],
  )
  expect printed(file, "2026-04-02", "2026-07-02", lists_due: true) == """
    Fizz Cola, as of 2026-04-02

    Usable edits
      edit  runs until  to keep until     costs  bound
      30s   2026-04-07  2026-07-02     1,550.50  Ana, Ben, Cy
      Keeping them all costs 1,550.50, with each fee counted once.

    Holding fees due
      due         performer  cycle  amount  edits
      2026-04-07  Cy             2   50.50  30s
      2026-07-02  Ana            3  600.00  30s
      2026-07-02  Ben            3  900.00  30s

    Performers
      Ana  bound, in cycle 2 of a contract that ends on 2026-12-30
      Ben  bound, in cycle 2 of a contract that ends on 2026-12-30
      Cy   bound, in cycle 2 of a contract that ends on 2026-12-30

    Rates
      performer  from        holding fee  use fee
      Ana        2026-01-01       800.00   300.00
      Ana        2026-03-15       600.00   300.00
      Ben        2026-01-01       800.00   300.00
      Ben        2026-03-15       900.00   300.00
      Cy         2026-01-01       800.00   300.00
      Cy         2026-04-02       850.50   300.00

    Fees
      performer  holding paid  unapplied  use fees  credited  use paid  use owed
      Ana            1,600.00     200.00      0.00      0.00      0.00      0.00
      Ben            1,800.00     100.00      0.00      0.00      0.00      0.00
      Cy             1,600.00       0.00      0.00      0.00      0.00      0.00

    """
}

test "a new agreement replaces the older steps of just the fee that it gives" {
  file = fizz(
    [Contract { ..ana, ends: date("2027-06-30") }],
    [
      dated("2026-01-01", cut("30s", ["Ana"])),
      dated("2026-01-01", hold("Ana", 1, 800)),
      dated("2026-01-10", rates_of("Ana", date("2026-10-01"), holding_fee: 1000, use_fee: 400)),
      dated("2026-01-10", rates_of("Ana", date("2026-04-03"), holding_fee: 900)),
      dated("2026-02-01", rates_of("Ana", date("2026-09-01"), holding_fee: 950)),
      dated("2026-02-10", rates_of("Ana", date("2027-04-01"), holding_fee: 0)),
    ],
  )
  expect printed(file, "2026-03-01", lists_due: true) == """
    Fizz Cola, as of 2026-03-01

    Usable edits
      edit  runs until  to keep until     costs  bound
      30s   2026-04-02  2027-06-30     3,600.00  Ana
      Keeping them all costs 3,600.00, with each fee counted once.

    Holding fees due
      due         performer  cycle  amount  edits
      2026-04-02  Ana            2  800.00  30s
      2026-07-02  Ana            3  900.00  30s
      2026-10-01  Ana            4  950.00  30s
      2026-12-31  Ana            5  950.00  30s

    Performers
      Ana  bound, in cycle 1 of a contract that ends on 2027-06-30

    Rates
      performer  from        holding fee  use fee
      Ana        2026-01-01       800.00   300.00
      Ana        2026-04-03       900.00   300.00
      Ana        2026-09-01       950.00   300.00
      Ana        2026-10-01       950.00   400.00
      Ana        2027-04-01         0.00   400.00

    Fees
      performer  holding paid  unapplied  use fees  credited  use paid  use owed
      Ana              800.00       0.00      0.00      0.00      0.00      0.00

    """
}

test "new rates aren't consent, and a cycle under way keeps its fee for rebinding" {
  ben = Contract { ..ana, performer: "Ben", holding_fee: 0, use_fee: 100 }
  file = fizz(
    [ana, ben, Contract { ..ana, performer: "Cy" }],
    [
      dated("2026-01-01", cut("30s", ["Ana"])),
      dated("2026-01-01", cut("tag", ["Ben"])),
      dated("2026-01-01", cut("6s", ["Cy"])),
      dated("2026-03-01", rates_of("Ana", holding_fee: 0)),
      dated("2026-03-01", rates_of("Ben", holding_fee: 200)),
      dated("2026-01-01", hold("Cy", 1, 800)),
      dated("2026-04-10", rates_of("Cy", holding_fee: 1000)),
      dated("2026-04-10", consent_of("Cy")),
      dated("2026-04-10", hold("Cy", 2, 800)),
    ],
  )
  expect printed(file, "2026-04-10") == """
    Fizz Cola, as of 2026-04-10

    Usable edits
      edit  runs until  to keep until     costs  bound
      6s    2026-07-02  2026-12-30     2,000.00  Cy
      Keeping them all costs 2,000.00, with each fee counted once.

    Unusable edits
      edit  not under contract  bound
      30s   Ana                 -
      tag   Ben                 -

    Performers
      Ana  released on 2026-01-02; rebinding needs consent by 2026-07-01
      Ben  released on 2026-04-03; rebinding needs consent and 200.00 for cycle 2 by 2026-07-01
      Cy   bound, in cycle 2 of a contract that ends on 2026-12-30

    Rates
      performer  from        holding fee  use fee
      Ana        2026-01-01       800.00   300.00
      Ana        2026-03-01         0.00   300.00
      Ben        2026-01-01         0.00   100.00
      Ben        2026-03-01       200.00   100.00
      Cy         2026-01-01       800.00   300.00
      Cy         2026-04-10     1,000.00   300.00

    Fees
      performer  holding paid  unapplied  use fees  credited  use paid  use owed
      Ana                0.00       0.00      0.00      0.00      0.00      0.00
      Ben                0.00       0.00      0.00      0.00      0.00      0.00
      Cy             1,600.00       0.00      0.00      0.00      0.00      0.00

    """
}

test "rates can't start before their own date" {
  file = fizz(
    [ana],
    [
      dated("2026-01-01", cut("30s", ["Ana"])),
      dated("2026-01-01", hold("Ana", 1, 800)),
      dated("2026-03-01", rates_of("Ana", date("2026-02-28"), use_fee: 350)),
    ],
  )
  expect printed(file, "2026-01-15") fails :entry(2, :from_the_past(_))
}
