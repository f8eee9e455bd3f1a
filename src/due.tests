// Whole reports, word for word, for which fees are quoted and which are listed.
import ./dossier { Dossier, Entry }
import ./events { Contract }
import ./helpers { cut, date, dated, hold }
import ./layout
import ./report { Report }

const ana = Contract {
  performer: "Ana",
  starts: date("2026-01-01"),
  ends: date("2026-12-30"),
  holding_fee: 800,
  use_fee: 300,
}

fn fizz(contracts: List<Contract>, history: List<Entry>) -> Dossier {
  Dossier { title: "Fizz Cola", contracts, history }
}

fn printed(file: Dossier, day: Str, through: Str? = none, lists_due: Bool = true) -> Text {
  layout.text(Report.of(file, date(day), through.map(last => date(last)), lists_due: lists_due))
}

// Ana's second cycle begins on April 2, and its fee is due on April 12.
fn expires_in_her_grace() -> Dossier {
  ben = Contract { ..ana, performer: "Ben", ends: date("2026-04-05"), holding_fee: 0 }
  fizz(
    [Contract { ..ana, grace_days: 10 }, ben],
    [dated("2026-01-01", cut("30s", ["Ana", "Ben"])), dated("2026-01-01", hold("Ana", 1, 800))],
  )
}

test "an edit doesn't cost a fee that's due after it expires" {
  expect printed(expires_in_her_grace(), "2026-03-01", lists_due: false).contains("""
      edit  runs until  to keep until  costs  bound
      30s   2026-04-05  2026-04-05      0.00  Ana, Ben
      Keeping them all costs 0.00, with each fee counted once.
    """)
}

test "a fee that's due on the last day quoted is included, and a later one isn't" {
  cy = Contract { ..ana, performer: "Cy", holding_fee: 600, grace_days: 5 }
  file = fizz(
    [Contract { ..ana, grace_days: 10 }, cy],
    [
      dated("2026-01-01", cut("30s", ["Ana", "Cy"])),
      dated("2026-01-01", hold("Ana", 1, 800)),
      dated("2026-01-01", hold("Cy", 1, 600)),
    ],
  )
  expect printed(file, "2026-03-01", "2026-04-07") == """
    Fizz Cola, as of 2026-03-01

    Usable edits
      edit  runs until  to keep until   costs  bound
      30s   2026-04-07  2026-04-07     600.00  Ana, Cy
      Keeping them all costs 600.00, with each fee counted once.

    Holding fees due
      due         performer  cycle  amount  edits
      2026-04-07  Cy             2  600.00  30s

    Performers
      Ana  bound, in cycle 1 of a contract that ends on 2026-12-30
      Cy   bound, in cycle 1 of a contract that ends on 2026-12-30

    Fees
      performer  holding paid  unapplied  use fees  credited  use paid  use owed
      Ana              800.00       0.00      0.00      0.00      0.00      0.00
      Cy               600.00       0.00      0.00      0.00      0.00      0.00

    """
}
