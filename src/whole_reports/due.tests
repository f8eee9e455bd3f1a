// Whole reports, word for word, for which fees are quoted and which are listed.
import ../dossier { Dossier }
import ../events { Contract }
import ../helpers { cut, date, dated, hold }
import ./fizz { ana, fizz, printed }

// Ana's second cycle begins on April 2, and its fee is due on April 12.
fn expires_in_her_grace() -> Dossier {
  ben = Contract { ..ana, performer: "Ben", ends: date("2026-04-05"), holding_fee: 0 }
  fizz(
    [Contract { ..ana, grace_days: 10 }, ben],
    [dated("2026-01-01", cut("30s", ["Ana", "Ben"])), dated("2026-01-01", hold("Ana", 1, 800))],
  )
}

test "an edit doesn't cost a fee that's due after it expires" {
  expect printed(expires_in_her_grace(), "2026-03-01").contains("""
      edit  runs until  to keep until  costs  bound
      30s   2026-04-05  2026-04-05      0.00  Ana, Ben
      Keeping them all costs 0.00, with each fee counted once.
    """)
}

test "a fee that's due on the last day quoted is included, and a later one isn't" {
  cy = Contract { ..ana, performer: "Cy", holding_fee: 600, grace_days: 5 }
  file = fizz(
    [Contract { ..ana, grace_days: 10 }, cy],
    [
      dated("2026-01-01", cut("30s", ["Ana", "Cy"])),
      dated("2026-01-01", hold("Ana", 1, 800)),
      dated("2026-01-01", hold("Cy", 1, 600)),
    ],
  )
  expect printed(file, "2026-03-01", "2026-04-07", lists_due: true) == """
    Fizz Cola, as of 2026-03-01

    Usable edits
      edit  runs until  to keep until   costs  bound
      30s   2026-04-07  2026-04-07     600.00  Ana, Cy
      Keeping them all costs 600.00, with each fee counted once.

    Holding fees due
      due         performer  cycle  amount  edits
      2026-04-07  Cy             2  600.00  30s

    Performers
      Ana  bound, in cycle 1 of a contract that ends on 2026-12-30
      Cy   bound, in cycle 1 of a contract that ends on 2026-12-30

    Fees
      performer  holding paid  unapplied  use fees  credited  use paid  use owed
      Ana              800.00       0.00      0.00      0.00      0.00      0.00
      Cy               600.00       0.00      0.00      0.00      0.00      0.00

    """
}

test "the first fee of a performer who starts tomorrow is listed" {
  file = fizz(
    [ana, Contract { ..ana, performer: "Ben", starts: date("2026-02-01") }],
    [
      dated("2026-01-01", cut("30s", ["Ana"])),
      dated("2026-01-01", cut("60s", ["Ana", "Ben"])),
      dated("2026-01-01", hold("Ana", 1, 800)),
    ],
  )
  expect printed(file, "2026-01-31", lists_due: true) == """
    Fizz Cola, as of 2026-01-31

    Usable edits
      edit  runs until  to keep until     costs  bound
      30s   2026-04-02  2026-12-30     2,400.00  Ana
      Keeping them all costs 2,400.00, with each fee counted once.

    Holding fees due
      due         performer  cycle  amount  edits
      2026-04-02  Ana            2  800.00  30s
      2026-07-02  Ana            3  800.00  30s
      2026-10-01  Ana            4  800.00  30s

    Next fees that no quote includes
      due         performer  cycle  amount  edits
      2026-02-01  Ben            1  800.00  60s

    Unusable edits
      edit  not under contract  bound
      60s   Ben                 Ana

    Performers
      Ana  bound, in cycle 1 of a contract that ends on 2026-12-30
      Ben  starts on 2026-02-01

    Fees
      performer  holding paid  unapplied  use fees  credited  use paid  use owed
      Ana              800.00       0.00      0.00      0.00      0.00      0.00
      Ben                0.00       0.00      0.00      0.00      0.00      0.00

    """
}

// Ben is released, and Cy's next fee is due after June 30.
test "bound performers who are in no usable edit have their next fees listed" {
  file = fizz(
    [
      Contract { ..ana, performer: "Di", holding_fee: 500, grace_days: 5 },
      ana,
      Contract { ..ana, performer: "Ben" },
      Contract { ..ana, performer: "Cy", holding_fee: 600 },
    ],
    [
      dated("2026-01-01", cut("60s", ["Ana", "Ben", "Cy"])),
      dated("2026-01-01", cut("30s", ["Ana", "Ben"])),
      dated("2026-01-01", hold("Ana", 1, 800)),
      dated("2026-03-01", hold("Ana", 2, 300)),
      dated("2026-01-01", hold("Cy", 1, 600)),
      dated("2026-01-01", hold("Cy", 2, 600)),
      dated("2026-01-01", hold("Di", 1, 500)),
    ],
  )
  expect printed(file, "2026-04-01", "2026-06-30", lists_due: true) == """
    Fizz Cola, as of 2026-04-01

    No edit is usable.

    Next fees that no quote includes
      due         performer  cycle  amount  edits
      2026-04-02  Ana            2  500.00  60s, 30s
      2026-04-07  Di             2  500.00  -

    Unusable edits
      edit  not under contract  bound
      60s   Ben                 Ana, Cy
      30s   Ben                 Ana

    Performers
      Di   bound, in cycle 1 of a contract that ends on 2026-12-30
      Ana  bound, in cycle 1 of a contract that ends on 2026-12-30
      Ben  released on 2026-01-02; rebinding needs consent and 800.00 for cycle 1 by 2026-04-01
      Cy   bound, in cycle 1 of a contract that ends on 2026-12-30

    Fees
      performer  holding paid  unapplied  use fees  credited  use paid  use owed
      Di               500.00       0.00      0.00      0.00      0.00      0.00
      Ana            1,100.00       0.00      0.00      0.00      0.00      0.00
      Ben                0.00       0.00      0.00      0.00      0.00      0.00
      Cy             1,200.00       0.00      0.00      0.00      0.00      0.00

    """
}

test "a fee that's due after its performer's only edit expires is still listed" {
  expect printed(expires_in_her_grace(), "2026-03-01", lists_due: true) == """
    Fizz Cola, as of 2026-03-01

    Usable edits
      edit  runs until  to keep until  costs  bound
      30s   2026-04-05  2026-04-05      0.00  Ana, Ben
      Keeping them all costs 0.00, with each fee counted once.

    Next fees that no quote includes
      due         performer  cycle  amount  edits
      2026-04-12  Ana            2  800.00  30s

    Performers
      Ana  bound, in cycle 1 of a contract that ends on 2026-12-30
      Ben  bound, in cycle 1 of a contract that ends on 2026-04-05

    Fees
      performer  holding paid  unapplied  use fees  credited  use paid  use owed
      Ana              800.00       0.00      0.00      0.00      0.00      0.00
      Ben                0.00       0.00      0.00      0.00      0.00      0.00

    """
}
