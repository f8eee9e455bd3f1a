// Whole reports, word for word, for edits: their casts and their names.
import ../events { Contract }
import ../helpers { air, cut, date, dated, hold, pay_use }
import ./fizz { ana, fizz, printed }

test "an edit that has never had a cast can be recut, and costs nothing" {
  file = fizz(
    [ana],
    [
      dated("2026-01-01", cut("pack shot", [])),
      dated("2026-01-01", cut("packshot", ["Ana"])),
      dated("2026-01-01", hold("Ana", 1, 800)),
      dated("2026-02-01", cut("pack shot", [])),
      dated("2026-02-02", air("pack shot")),
    ],
  )
  expect printed(file, "2026-02-03") == """
    Fizz Cola, as of 2026-02-03

    Usable edits
      edit       runs until  to keep until     costs  bound
      pack shot  -           -                  0.00  -
      packshot   2026-04-02  2026-12-30     2,400.00  Ana
      Keeping them all costs 2,400.00, with each fee counted once.

    Performers
      Ana  bound, in cycle 1 of a contract that ends on 2026-12-30

    Fees
      performer  holding paid  unapplied  use fees  credited  use paid  use owed
      Ana              800.00       0.00      0.00      0.00      0.00      0.00

    """
}

test "an edit can't differ from another only in how an accent is encoded" {
  file = fizz(
    [ana, Contract { ..ana, performer: "Ben" }],
    [
      dated("2026-01-01", cut("Caf\u{e9}", ["Ana"])),
      dated("2026-01-02", cut("Cafe\u{301}", ["Ana", "Ben"])),
    ],
  )
  expect printed(file, "2026-01-15") fails :entry(1, :look_alike(_, _))
}

test "a recut covers its own day's airing, so there's no breach and Ben isn't owed for it" {
  file = fizz(
    [
      ana,
      Contract {
        ..ana,
        performer: "Ben",
        ends: date("2026-02-28"),
        holding_fee: 200,
        use_fee: 125.5,
      },
    ],
    [
      dated("2026-01-01", cut("30s", ["Ana", "Ben"])),
      dated("2026-01-01", hold("Ana", 1, 500)),
      dated("2026-01-01", hold("Ana", 1, 300)),
      dated("2026-01-01", hold("Ben", 1, 200)),
      dated("2026-02-01", air("30s")),
      dated("2026-02-28", air("30s")),
      dated("2026-03-01", air("30s")),
      dated("2026-03-01", cut("30s", ["Ana"])),
      dated("2026-03-02", pay_use("Ana", 150)),
      dated("2026-03-02", pay_use("Ben", 20)),
    ],
  )
  expect printed(file, "2026-03-02") == """
    Fizz Cola, as of 2026-03-02

    Usable edits
      edit  runs until  to keep until     costs  bound
      30s   2026-04-02  2026-12-30     2,400.00  Ana
      Keeping them all costs 2,400.00, with each fee counted once.

    Performers
      Ana  bound, in cycle 1 of a contract that ends on 2026-12-30
      Ben  contract ended on 2026-02-28

    Fees
      performer  holding paid  unapplied  use fees  credited  use paid  use owed
      Ana              800.00       0.00    900.00    800.00    150.00    -50.00
      Ben              200.00       0.00    251.00    200.00     20.00     31.00

    """
}

test "an edit can't be cut twice on one day, even after the report" {
  file = fizz(
    [ana, Contract { ..ana, performer: "Ben" }],
    [
      dated("2026-01-01", cut("30s", ["Ana"])),
      dated("2026-06-01", cut("30s", ["Ben"])),
      dated("2026-06-01", cut("30s", ["Ana", "Ben"])),
    ],
  )
  expect printed(file, "2026-01-01") fails :cut_twice(2, "30s")
}
