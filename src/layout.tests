// The columns of this report all differ, so a value in the wrong one shows.
import ./helpers { january }
import ./report { RateRow }
import ./upkeep { Quote }

fn bound_row(name: Text) -> PerformerRow {
  PerformerRow {
    name,
    standing: :bound,
    starts: january(1),
    ends: january(30),
    current_cycle: 2,
    released_on: none,
    to_rebind: none,
    holding_fees_paid: 1001,
    unapplied: 2.02,
    use_fees: 303,
    credit: 44,
    use_fees_paid: 555,
    use_fees_owed: -296,
    cycles: [],
  }
}

fn released_row(name: Text, needs_consent: Bool, amount: Money) -> PerformerRow {
  PerformerRow {
    ..bound_row(name),
    standing: :released,
    released_on: january(4),
    to_rebind: Rebinding { needs_consent, cycle: 2, amount, cycle_ends: january(20) },
  }
}

fn usable_row(name: Text, bound: List<Text>, upkeep: Quote) -> VersionRow {
  VersionRow { name, is_usable: true, bound, not_bound: [], upkeep }
}

test "each value is printed under its own heading" {
  quote = Quote {
    runs_until: january(21),
    expires: january(29),
    through: january(25),
    fees: [],
    cost: 1200,
  }

  free = Quote { runs_until: none, expires: none, through: none, fees: [], cost: 0 }
  summary = Report {
    title: "Fizz",
    date: january(15),
    edits: [
      usable_row("solo", ["Ana"], quote),
      VersionRow {
        name: "trio",
        is_usable: false,
        bound: ["Ana"],
        not_bound: ["Ben", "Cy"],
        upkeep: none,
      },
      usable_row("logo", [], free),
    ],
    cost_of_all: 3400,
    performers: [
      bound_row("Ana"),
      released_row("Ben", true, 0),
      released_row("Cy", false, 70),
      released_row("Di", true, 80),
      PerformerRow {
        ..bound_row("Ed"),
        standing: :not_started,
        rates: [
          RateRow { from: january(1), holding_fee: 1111, use_fee: 22 },
          RateRow { from: january(9), holding_fee: 3, use_fee: 4.44 },
        ],
      },
      PerformerRow { ..bound_row("Flo"), standing: :ended },
    ],
    breaches: [Breach { date: january(12), version: "trio", performers: ["Ben", "Cy"] }],
    later_entries: 3,
  }

  expect text(summary) == """
    Fizz, as of 2027-01-15

    Usable edits
      edit  runs until  to keep until     costs  bound
      solo  2027-01-21  2027-01-25     1,200.00  Ana
      logo  -           -                  0.00  -
      Keeping them all costs 3,400.00, with each fee counted once.

    Unusable edits
      edit  not under contract  bound
      trio  Ben, Cy             Ana

    Performers
      Ana  bound, in cycle 2 of a contract that ends on 2027-01-30
      Ben  released on 2027-01-04; rebinding needs consent by 2027-01-20
      Cy   released on 2027-01-04; rebinding needs 70.00 for cycle 2 by 2027-01-20
      Di   released on 2027-01-04; rebinding needs consent and 80.00 for cycle 2 by 2027-01-20
      Ed   starts on 2027-01-01
      Flo  contract ended on 2027-01-30

    Rates
      performer  from        holding fee  use fee
      Ed         2027-01-01     1,111.00    22.00
      Ed         2027-01-09         3.00     4.44

    Fees
      performer  holding paid  unapplied  use fees  credited  use paid  use owed
      Ana            1,001.00       2.02    303.00     44.00    555.00   -296.00
      Ben            1,001.00       2.02    303.00     44.00    555.00   -296.00
      Cy             1,001.00       2.02    303.00     44.00    555.00   -296.00
      Di             1,001.00       2.02    303.00     44.00    555.00   -296.00
      Ed             1,001.00       2.02    303.00     44.00    555.00   -296.00
      Flo            1,001.00       2.02    303.00     44.00    555.00   -296.00

    Airings that weren't allowed
      2027-01-12  trio  not under contract: Ben, Cy

    Not counted: 3 later entries.

    """
}
