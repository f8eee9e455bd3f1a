// Whole reports, word for word, for performers who agree to be bound again.
import ../events { Contract }
import ../helpers { consent_of, cut, dated, hold }
import ./fizz { ana, fizz, printed }

// Ana consents on her deadline, Ben on the last day of cycle 2, and Cy on the first of cycle 3.
test "consent counts only once a performer is released, and only in its own cycle" {
  file = fizz(
    [ana, Contract { ..ana, performer: "Ben" }, Contract { ..ana, performer: "Cy" }],
    [
      dated("2026-01-01", cut("30s", ["Ana", "Ben", "Cy"])),
      dated("2026-01-01", hold("Ana", 1, 800)),
      dated("2026-01-01", hold("Ana", 2, 800)),
      dated("2026-01-01", hold("Ben", 1, 800)),
      dated("2026-01-01", hold("Cy", 1, 800)),
      dated("2026-07-02", consent_of("Ana")),
      dated("2026-07-03", hold("Ana", 3, 800)),
      dated("2026-07-01", consent_of("Ben")),
      dated("2026-07-02", hold("Ben", 3, 800)),
      dated("2026-07-02", consent_of("Cy")),
      dated("2026-07-03", hold("Cy", 3, 800)),
    ],
  )
  expect printed(file, "2026-07-03", lists_due: true) == """
    Fizz Cola, as of 2026-07-03

    No edit is usable.

    Next fees that no quote includes
      due         performer  cycle  amount  edits
      2026-10-01  Cy             4  800.00  30s

    Unusable edits
      edit  not under contract  bound
      30s   Ana, Ben            Cy

    Performers
      Ana  released on 2026-07-03; rebinding needs consent by 2026-09-30
      Ben  released on 2026-04-03; rebinding needs consent by 2026-09-30
      Cy   bound, in cycle 3 of a contract that ends on 2026-12-30

    Fees
      performer  holding paid  unapplied  use fees  credited  use paid  use owed
      Ana            2,400.00       0.00      0.00      0.00      0.00      0.00
      Ben            1,600.00       0.00      0.00      0.00      0.00      0.00
      Cy             1,600.00       0.00      0.00      0.00      0.00      0.00

    """
}
