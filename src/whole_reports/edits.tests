// Whole reports, word for word, for edits: their casts and their names.
import ../events { Contract }
import ../helpers { air, cut, dated, hold }
import ./fizz { ana, fizz, printed }

test "an edit that has never had a cast can be recut, and costs nothing" {
  file = fizz(
    [ana],
    [
      dated("2026-01-01", cut("pack shot", [])),
      dated("2026-01-01", cut("packshot", ["Ana"])),
      dated("2026-01-01", hold("Ana", 1, 800)),
      dated("2026-02-01", cut("pack shot", [])),
      dated("2026-02-02", air("pack shot")),
    ],
  )
  expect printed(file, "2026-02-03") == """
    Fizz Cola, as of 2026-02-03

    Usable edits
      edit       runs until  to keep until     costs  bound
      pack shot  -           -                  0.00  -
      packshot   2026-04-02  2026-12-30     2,400.00  Ana
      Keeping them all costs 2,400.00, with each fee counted once.

    Performers
      Ana  bound, in cycle 1 of a contract that ends on 2026-12-30

    Fees
      performer  holding paid  unapplied  use fees  credited  use paid  use owed
      Ana              800.00       0.00      0.00      0.00      0.00      0.00

    """
}

test "an edit can't differ from another only in how an accent is encoded" {
  file = fizz(
    [ana, Contract { ..ana, performer: "Ben" }],
    [
      dated("2026-01-01", cut("Caf\u{e9}", ["Ana"])),
      dated("2026-01-02", cut("Cafe\u{301}", ["Ana", "Ben"])),
    ],
  )
  expect printed(file, "2026-01-15") fails :entry(1, :look_alike(_, _))
}
